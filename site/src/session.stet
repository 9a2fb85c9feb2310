// Keeps the world going: it passes on what the visitor does, steps the world 60 times a second, and
// draws it on each frame.
import browser
import gpu
import graphics
import page
import runs
import shading { Vec2, vec2 }
import ./commands
import ./dye { Dye }
import ./keeper
import ./parcel { OpenBottle }
import ./picture/area { Area }
import ./picture/camera { Camera }
import ./picture/clearing
import ./picture/coat { Coat }
import ./picture/layout { Layout }
import ./picture/picture
import ./pointers { Pointers }
import ./shelf_sheet
import ./status { Status }
import ./tabs
import ./world { World, step_seconds }

// The first thing that a visitor sees is a bottle with some history. An address such as
// `?evenings=12` asks for more or less, up to what can be burned in a few seconds.
const usual_history = 3
const longest_history = 20

fn earlier_evenings(asked: Str?) -> Size {
  (asked?.to_int() else usual_history).clamp(0, longest_history)
}

fn new_seed() -> u32 { u32(Random.below(1_000_000)) }

pub type NextBottle = new_bottle | from_shelf(Size)

// Something that the visitor has asked for, which is done at the next frame. They're `is_sure` if
// they've agreed to leave a bottle that isn't being kept.
pub type Order =
  | choose(Dye)
  | next_candle
  | puff(Vec2)
  | turn(Int)
  | nick
  | blow_out_or_light
  | leave(NextBottle, is_sure: Bool)
  | take_back(is_sure: Bool)
  | slice
  | zoom

pub var status: Status? = none
pub var has_gpu: Bool? = none
var gpus_lost = 0
var times_restored = 0
var screen: HTMLCanvasElement? = none
var pointing = Pointers()
var orders: List<Order> = []

pub fn order(wanted: Order) { @orders.push(wanted) }

pub fn draw_on(canvas: HTMLCanvasElement) { @screen = canvas }

fn place_of(event: PointerEvent) -> Vec2 { vec2(F32(event.x), F32(event.y)) }

pub fn move_pointer(event: PointerEvent) { @pointing.move(event.id, place_of(event)) }

pub fn press_pointer(event: PointerEvent, is_pressed: Bool) {
  @pointing.press(event.id, place_of(event), is_pressed and event.button == 0)
}

pub fn lose_pointer(event: PointerEvent) { @pointing.lose(event.id) }

// A browser may take its GPU away, as after a long sleep, and then have none for a while.
task find_gpu {
  loop {
    @has_gpu = await gpu.start()
    if @has_gpu == true {
      await gpu.lost()
      @has_gpu = none
      @gpus_lost += 1
    }

    await sleep(2s)
  }
}

// Back or Forward may restore the page as it was left, and other visits may have had the bottles
// since. So it starts over, unless that would lose a bottle that isn't being kept.
task start_over_when_restored {
  window.on_pageshow(event => {
    if event.persisted and not keeper.on_table.is_unkept {
      (@status, @orders, @pointing) = (none, [], Pointers())
      @times_restored += 1
    }
  })

  await until false
}

// The world and the camera are on the CPU, so they outlast a lost GPU. They wait while they can't
// be seen.
task play {
  run while @screen is some(canvas)
  restart on @times_restored

  // The browser's storage draws random numbers too, which would change a test's bottle.
  seed = new_seed()

  // A page that can't show the bottles leaves them alone.
  await until @has_gpu == true
  await keeper.take_over()

  // Burning the earlier evenings takes a while, so the page finishes loading first.
  _ = await Window.next_frame()
  var bottle = await opening_bottle(seed), camera = Camera()
  loop {
    if @has_gpu == true {
      await play_until_gpu_is_lost(canvas, edit bottle, edit camera)
    }

    _ = await next_frame(edit bottle)
  }
}

// The bottle that was on the table, unless there's none or the address asks for another.
fn opening_bottle(seed: u32) -> OpenBottle {
  // `location` leaves out any name and password, and the history refuses an address without them.
  address = URL(document.url) catch _ { panic("the page has an address") }
  asked = address.search_params.get("evenings")
  last = await keeper.open()
  if asked is none and last is some(number) and await keeper.fetch(number) is some(kept) {
    return kept
  }

  var bottle = OpenBottle { world: World.well_used(seed, earlier_evenings(asked)) }
  bottle.packer.catch_up(bottle.world)
  _ = await keeper.keep_now(bottle)
  if asked is not none {
    address.search_params.delete("evenings")
    window.history.replace_state(window.history.state, "", address)
  }

  bottle
}

// A hidden tab gets no frames, and its bottle has to be kept all the same.
fn next_frame(edit bottle: OpenBottle) -> F64 {
  loop {
    keeper.keep_when_due(edit bottle)
    frame = await runs.race(
      () => some(await Window.next_frame()),
      () => {
        await sleep(1s)
        none
      },
    )

    if frame is some(now) { return now }
  }
}

fn play_until_gpu_is_lost(canvas: HTMLCanvasElement, edit bottle: OpenBottle, edit camera: Camera) {
  // A hidden tab gets no frames, so a GPU may have gone and another come between two of them.
  lost_before = @gpus_lost
  var coat = Coat()
  var last_frame = await next_frame(edit bottle), unspent = step_seconds / 4
  loop {
    now = await next_frame(edit bottle)
    if @gpus_lost != lost_before { return }

    // A hidden tab gets no frames, so the gap is limited.
    seconds = min(F32(now - last_frame) / 1000, 0.1)
    last_frame = now
    for wanted in replace(edit @orders, []) {
      if still_applies(wanted) { await carry_out(wanted, edit bottle, edit coat, edit camera) }
    }

    edit world = bottle.world
    if tabs.is_elsewhere {
      if not world.is_out() { world.blow_out_or_light() }
      @pointing = Pointers()
    }

    graphics.resize_to_display(canvas)
    window = (area_of("canvas")?.size() else Vec2.zero()).max(vec2(1, 1))
    view = camera.shot(window, coat.thickest.max() else 0).view
    @pointing.stir(edit world.draft, view, window)

    unspent += seconds
    while unspent >= step_seconds {
      world.advance()
      unspent -= step_seconds
    }

    @status = Status.of(world, camera)
    coat.catch_up(world)

    // The words and the controls aren't there until the first frame has given them a status.
    (some(words), some(tray)) = (area_of("main > header"), area_of(".tray")) else continue
    free = clearing.left_by(words, tray, window)
    reach = coat.reach(world.flow.icicles.roots)
    camera.glide(world.pool_y(), Layout.of(world, coat.widest), reach, free, window, seconds)
    picture.draw(canvas, world, coat, camera.shot(window, coat.thickest.max() else 0))
  }
}

fn area_of(selector: Str) -> Area? {
  box = try page.rect(selector)
  low = vec2(F32(box.x), F32(box.y))
  Area { low, high: low + vec2(F32(box.width), F32(box.height)) }
}

// The bottles may have changed tabs since an order was given, even by the order before it. Only a
// tab that has lost them can take them back, and it can do nothing else.
fn still_applies(wanted: Order) -> Bool {
  if wanted is :take_back(_) { tabs.is_elsewhere } else { not tabs.is_elsewhere }
}

fn carry_out(wanted: Order, edit bottle: OpenBottle, edit coat: Coat, edit camera: Camera) {
  // Short of leaving for another bottle, nothing that the visitor asks for recolors any wax, and
  // only a nick in a burning candle moves any.
  claim if wanted is not :leave(_, _) | :take_back(_) {
    (identical(bottle.world.wax, old bottle.world.wax)
        or (wanted is :nick and old bottle.world.phase == :burning))
      and bottle.world.dyes == old bottle.world.dyes
  }

  // Only these can light a candle that's out.
  claim if old bottle.world.is_out()
      and wanted is not :blow_out_or_light | :next_candle | :leave(_, _) | :take_back(_) {
    bottle.world.is_out()
  }

  match wanted {
    :choose(choice) => bottle.world.next_dye = choice
    :next_candle => bottle.world.hurry()
    :puff(toward) => bottle.world.draft.puff(toward)
    :turn(notches) => bottle.world.turn_by(notches)
    :nick => bottle.world.nick()
    :blow_out_or_light => bottle.world.blow_out_or_light()
    :leave(next, is_sure) => {
      bottle = await leave(bottle, next, is_sure) else return
      coat = Coat()
      camera.start_over()
    }
    :take_back(is_sure) => {
      bottle = await take_back(is_sure) else return
      coat = Coat()
      camera.start_over()
    }
    :zoom => camera.is_close = not camera.is_close
    :slice => {
      camera.start_or_stop_slicing()
      if camera.is_slicing { bottle.world.turn_for_slicing() }
    }
  }
}

// Puts the bottle on the shelf, and gives the one that takes its place. It's none if it has to
// stay.
fn leave(bottle: OpenBottle, next: NextBottle, is_sure: Bool) -> OpenBottle? {
  is_kept = await keeper.keep_now(bottle)

  // Another tab may have taken the bottles meanwhile.
  if tabs.is_elsewhere { return none }
  if next == :new_bottle and keeper.stored.shelf.is_full() {
    shelf_sheet.open()
    return none
  }

  if not is_kept and not is_sure {
    commands.ask_to_leave(:leave(next, true))
    return none
  }

  match next {
    :from_shelf(number) => await keeper.fetch(number)
    :new_bottle => {
      keeper.set_table(none)
      OpenBottle { world: World(new_seed(), bottle.world.next_dye) }
    }
  }
}

// Takes the bottles from another tab, and gives the one that's to be on the table. It's too late to
// keep the one that's here, so it's none if that would be lost unasked.
fn take_back(is_sure: Bool) -> OpenBottle? {
  if keeper.on_table.is_unkept and not is_sure {
    commands.ask_to_leave(:take_back(true))
    return none
  }

  await keeper.take_over()
  await opening_bottle(new_seed())
}
