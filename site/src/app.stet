// The page: it steps the world 60 times a second, and draws it on each frame.
import browser
import gpu
import graphics
import ./picture/coat { Coat }
import ./picture/picture
import ./world { World, step_seconds }

// The first thing that a visitor sees is a bottle with some history.
const earlier_evenings = 3

var evening = 1
var screen: HTMLCanvasElement? = none
var has_gpu: Bool? = none

// A browser may take its GPU away, as after a long sleep, and then have none for a while.
task find_gpu {
  loop {
    @has_gpu = await gpu.start()
    if @has_gpu == true {
      await gpu.lost()
      @has_gpu = none
    }

    await sleep(2s)
  }
}

task play {
  run while @screen is some(canvas)

  var world = World.well_used(u32(Random.below(1_000_000)), earlier_evenings), coat: Coat? = none
  var last_frame = await Window.next_frame(), unspent = step_seconds / 4
  loop {
    now = await Window.next_frame()

    // Steps are all the same length. A hidden tab gets no frames, so the gap is limited.
    unspent += min(F32(now - last_frame) / 1000, 0.1)
    last_frame = now
    while unspent >= step_seconds {
      world.step()
      unspent -= step_seconds
    }

    @evening = world.dyes.size
    if @has_gpu != true { coat = none } else if coat is none { coat = Coat() }
    if edit coat is some(set_wax) {
      graphics.resize_to_display(canvas)
      picture.draw(canvas, world, edit set_wax)
    }
  }
}

view Page() {
  <main>
    <canvas role="img" aria-label="A candle in a wine bottle" on.mount={@screen = element}></canvas>
    <p>
      if @has_gpu == false { "This page needs WebGPU." } else { "Evening {@evening}" }
    </p>
  </main>
}
