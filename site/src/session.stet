// Runs the frames. Each one carries out what the visitor has asked for, steps the world 60 times a
// second, and draws it.
import browser
import graphics
import page
import runs
import shading { Vec2, vec2 }
import ./changeover
import ./gpu_finder
import ./input { Order }
import ./keeper
import ./parcel { OpenBottle }
import ./picture/area { Area }
import ./picture/camera { Camera }
import ./picture/clearing
import ./picture/coat { Coat }
import ./picture/layout { Layout }
import ./picture/picture
import ./status { Status }
import ./tabs
import ./world { step_seconds }

// After a longer wait for a frame, the world goes on by only this much.
const longest_frame_seconds: F32 = 0.1

pub var status: Status? = none
var times_restored = 0
var screen: HTMLCanvasElement? = none

pub fn draw_on(canvas: HTMLCanvasElement) { @screen = canvas }

// Back or Forward may restore the page as it was left, and other visits may have had the bottles
// since. So it starts over, unless that would lose a bottle that isn't being kept.
task start_over_when_restored {
  window.on_pageshow(event => {
    if event.persisted and not keeper.on_table.is_unkept {
      @status = none
      input.forget_all()
      @times_restored += 1
    }
  })

  await until false
}

// The world and the camera are on the CPU, so they outlast a lost GPU. They wait while they can't
// be seen.
task play {
  run while @screen is some(canvas)
  restart on @times_restored

  // The browser's storage draws random numbers too, which would change a test's bottle.
  seed = changeover.new_seed()

  // A page that can't show the bottles leaves them alone.
  await until gpu_finder.has_gpu == true
  await keeper.take_over()

  // Burning the earlier evenings takes a while, so the page finishes loading first.
  _ = await Window.next_frame()
  var bottle = await changeover.opening_bottle(seed), camera = Camera()
  loop {
    if gpu_finder.has_gpu == true {
      await play_until_gpu_is_lost(canvas, edit bottle, edit camera)
    }

    _ = await next_frame(edit bottle)
  }
}

// Waits for a frame, and gives its time. A hidden tab gets no frames, so any amount of time may
// pass, and even a GPU may go and another come. The bottle is kept all the while.
fn next_frame(edit bottle: OpenBottle) -> F64 {
  loop {
    keeper.keep_when_due(edit bottle)
    frame = await runs.race(
      () => some(await Window.next_frame()),
      () => {
        await sleep(1s)
        none
      },
    )

    if frame is some(now) { return now }
  }
}

fn play_until_gpu_is_lost(canvas: HTMLCanvasElement, edit bottle: OpenBottle, edit camera: Camera) {
  lost_before = gpu_finder.times_lost
  var coat = Coat()
  var last_frame = await next_frame(edit bottle), unspent = step_seconds / 4
  loop {
    now = await next_frame(edit bottle)
    if gpu_finder.times_lost != lost_before { return }

    seconds = min(F32(now - last_frame) / 1000, longest_frame_seconds)
    last_frame = now
    for wanted in input.take_orders() {
      if still_applies(wanted) { await carry_out(wanted, edit bottle, edit coat, edit camera) }
    }

    edit world = bottle.world
    if tabs.is_elsewhere {
      if not world.is_out() { world.blow_out_or_light() }
      input.forget_pointers()
    }

    graphics.resize_to_display(canvas)
    window = (area_of("canvas")?.size() else Vec2.zero()).max(vec2(1, 1))
    view = camera.shot(window, coat.thickest.max() else 0).view
    input.stir(edit world.draft, view, window)

    unspent += seconds
    while unspent >= step_seconds {
      world.advance()
      unspent -= step_seconds
    }

    @status = Status.of(world, camera)
    coat.catch_up(world)

    // The words and the controls aren't there until the first frame has given them a status.
    (some(words), some(tray)) = (area_of("main > header"), area_of(".tray")) else continue
    free = clearing.left_by(words, tray, window)
    reach = coat.reach(world.flow.icicles.roots)
    camera.glide(world.pool_y(), Layout.of(world, coat.widest), reach, free, window, seconds)
    picture.draw(canvas, world, coat, camera.shot(window, coat.thickest.max() else 0))
  }
}

fn area_of(selector: Str) -> Area? {
  box = try page.rect(selector)
  low = vec2(F32(box.x), F32(box.y))
  Area { low, high: low + vec2(F32(box.width), F32(box.height)) }
}

// The bottles may have changed tabs since an order was given, even by the order before it. Only a
// tab that has lost them can take them back, and it can do nothing else.
fn still_applies(wanted: Order) -> Bool {
  if wanted is :take_back(_) { tabs.is_elsewhere } else { not tabs.is_elsewhere }
}

fn carry_out(wanted: Order, edit bottle: OpenBottle, edit coat: Coat, edit camera: Camera) {
  // Short of leaving for another bottle, nothing that the visitor asks for recolors any wax, and
  // only a nick in a burning candle moves any.
  claim if wanted is not :leave(_, _) | :take_back(_) {
    (identical(bottle.world.wax, old bottle.world.wax)
        or (wanted is :nick and old bottle.world.phase == :burning))
      and bottle.world.dyes == old bottle.world.dyes
  }

  // Only these can light a candle that's out.
  claim if old bottle.world.is_out()
      and wanted is not :blow_out_or_light | :next_candle | :leave(_, _) | :take_back(_) {
    bottle.world.is_out()
  }

  match wanted {
    :choose(choice) => bottle.world.next_dye = choice
    :next_candle => bottle.world.hurry()
    :puff(toward) => bottle.world.draft.puff(toward)
    :turn(notches) => bottle.world.turn_by(notches)
    :nick => bottle.world.nick()
    :blow_out_or_light => bottle.world.blow_out_or_light()
    :leave(next, is_sure) => {
      bottle = await changeover.leave(bottle, next, is_sure) else return
      coat = Coat()
      camera.start_over()
    }
    :take_back(is_sure) => {
      bottle = await changeover.take_back(is_sure) else return
      coat = Coat()
      camera.start_over()
    }
    :zoom => camera.is_close = not camera.is_close
    :slice => {
      camera.start_or_stop_slicing()
      if camera.is_slicing { bottle.world.turn_for_slicing() }
    }
  }
}
