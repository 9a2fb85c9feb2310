// The page: it steps the world 60 times a second.
import ./world { World, step_seconds }

var evening = 1

task play {
  var world = World(1, :crimson)
  var last_frame = await Window.next_frame(), unspent = step_seconds / 4
  loop {
    now = await Window.next_frame()

    // Steps are all the same length. A hidden tab gets no frames, so the gap is limited.
    unspent += min(F32(now - last_frame) / 1000, 0.1)
    last_frame = now
    while unspent >= step_seconds {
      world.step()
      unspent -= step_seconds
    }

    @evening = world.dyes.size
  }
}

view Page() {
  <main><p>"Evening {@evening}"</p></main>
}
