import shading { vec2 }
import ./bottle
import ./drip { Drip }
import ./helpers { Steering, depth_of_dip, steered }
import ./icicles { IcicleId }
import ./sheet

// These are the world's own seconds, which a hurry doesn't multiply.
pub fn run_for(edit world: World, seconds: Int) {
  for _ in 0..seconds * 60 { world.step() }
}

fn finish_evening(edit world: World) {
  evening = world.wax.evening
  for _ in 0..120 * 60 {
    world.step()
    if world.wax.evening > evening { return }
  }

  panic("an evening is over in two minutes")
}

test "one candle follows another, in the color that was chosen or else the next in line" {
  var world = World(1, :teal)
  world.next_dye = :plum
  finish_evening(edit world)
  finish_evening(edit world)
  expect world.dyes == [Dye.teal, :plum, :ivory]
}

test "a spent candle leaves no wax standing in the air above the bottle" {
  var world = World(each(1, 2, 3), :teal)
  run_for(edit world, 20)
  expect world.wax.crust.piles[..sheet.candle_sites].any(pile => pile.amount > 0)
  finish_evening(edit world)
  expect world.wax.crust.piles[..sheet.candle_sites].count(pile => pile.amount > 0) == 0
}

// The share of the set wax that's within an eighth of a turn of an angle on the sheet.
fn share_near(world: World, angle: F32) -> F64 {
  var near = 0, all = 0
  for site, pile in world.wax.crust.piles {
    lane = site % sheet.lane_count
    if lane >= sheet.wall_lanes { continue }
    all += pile.amount
    if sheet.turn_between(angle, sheet.middle_of_lane(lane)).abs() < 0.79 { near += pile.amount }
  }

  F64(near) / F64(all)
}

test "wax runs toward a hand that's held down, however the bottle is turned" {
  (at, facing) =
    each((vec2(90, 30), 1.57), (vec2(-90, 140), -1.57), (vec2(0, 140), 0.0), (vec2(0, -40), 3.14))
  var world = World(1, :teal)
  world.turn_by(each(0, 4))
  world.draft.held_at = at
  run_for(edit world, 15)
  expect share_near(world, F32(facing) - world.turn) > 0.9
}

test "a held hand leans the flame toward the wax that's under it, whatever the mound's shape" {
  set_time_limit(300s)
  var world = steered(each(Steering.alone, :to_the_right), each(0, 5, 20))
  run_for(edit world, 2)
  world.blow_out_or_light()
  run_for(edit world, 30)
  for notches in [0, -2, 5] {
    world.turn_by(notches)
    for y in [F32(75), 95, 135] {
      for facing in [F32(-1), -0.5, 0, 0.3, 0.8] {
        run_for(edit world, 2)
        x = bottle.wall_radius(world.wax.crust, facing - world.turn, y) * facing.sin()
        world.draft.held_at = vec2(x, y)
        run_for(edit world, 2)

        // A ridge may hide that wax, so this asks where the wax that it leans toward is seen.
        aim = world.draft.lean.y.atan2(world.draft.lean.x)
        seen_at = bottle.wall_radius(world.wax.crust, aim - world.turn, y) * aim.sin()
        expect (seen_at - x).abs() < 6
      }
    }
  }
}

test "a wave of the hand leans the flame the same way, and then dies down" {
  side: F32 = each(-1.0, 1.0)
  var world = World(1, :teal)
  for _ in 0..30 {
    world.draft.wave(vec2(side * 6, 0))
    world.step()
  }

  expect world.draft.lean.y * side > 0.9
  run_for(edit world, 8)
  expect world.draft.lean.length() < 0.65
}

test "a candle that's blown out keeps its wax, while its last drips set" {
  var world = World.well_used(1, 0)
  world.blow_out_or_light()
  before = copy world.wax.candle
  run_for(edit world, 30)
  expect world.wax.candle == before and world.wax.drips.is_empty()

  world.blow_out_or_light()
  run_for(edit world, 1)
  expect world.wax.candle.weight() < before.weight()
}

type Button = blow_out_or_light | next_candle
data Press { button: Button, steps_after: u8 }

test "whenever it's blown out, no wax burns until it's lit or hurried, and then some does" (
  is_after_first_candle: Bool,
  presses: [Press; 4],
) {
  set_time_limit(300s)

  // The presses begin as a candle arrives or goes, and reach into the pause or the flame after it.
  var world = World(1, :ivory), is_out = false
  while is_after_first_candle and world.phase != :spent { world.step() }
  for Press { button, steps_after } in presses {
    match button {
      :blow_out_or_light => world.blow_out_or_light()
      :next_candle => world.hurry()
    }

    is_out = button == :blow_out_or_light and not is_out
    before = world.wax.burned
    for _ in 0..steps_after { world.advance() }
    expect world.is_out() == is_out
    if is_out { expect world.wax.burned == before }
  }

  burned = world.wax.burned
  run_for(edit world, 30)
  expect (world.wax.burned == burned) == is_out
}

test "Blow out between candles stops a hurry, and the next one stands whole, with no smoke" {
  var world = World(1, :ivory)
  world.hurry()
  while world.phase != :spent { world.advance() }
  world.next_dye = :plum
  world.blow_out_or_light()
  time = world.time()
  for _ in 0..60 { world.advance() }
  expect (world.time() - time - 1).abs() < 0.01

  run_for(edit world, 60)
  expect world.dyes == [Dye.ivory, :plum] and world.wax.drips.is_empty()
  expect world.wax.candle == candle.Candle() and world.arrival() == 1
  expect world.flame == 0 and world.smoke() == 0
}

test "Next candle cancels the wait, and then hurries just as if there had been none" {
  var world = World(1, :ivory)
  is_after_first_candle = each(false, true)
  while is_after_first_candle and world.phase != :spent { world.step() }
  var waited = copy world
  waited.blow_out_or_light()
  waited.hurry()
  world.hurry()
  for _ in 0..300 {
    waited.advance()
    world.advance()
  }

  expect waited.wax == world.wax and waited.dyes.size == 2 and waited.phase == :burning
}

test "after nine evenings, the knife finds a slice that shows them all" {
  var world = World.well_used(each(1, 2, 3), 9)
  world.blow_out_or_light()
  world.turn_for_slicing()
  run_for(edit world, 3)

  var seen = Set<Int>()
  for facing in [tau / 4, -tau / 4] {
    for row in sheet.candle_rows..sheet.row_count {
      pile = world.wax.crust.piles[sheet.site_at(sheet.lane_at(F32(facing) - world.turn), row)]
      expect pile.layers.is_sorted_by(layer => layer.evening)
      for layer in pile.layers { seen.add(layer.evening) }
    }
  }

  for evening in 0..9 { expect seen.has(evening) }
}

test "a whole box burns to the end and stops, even if it all runs down one side" {
  set_time_limit(180s)
  var world = World(1, :ivory)
  if each(false, true) { world.draft.held_at = vec2(90, 30) }
  for _ in 1..candles_in_box { finish_evening(edit world) }
  run_for(edit world, 200)

  tally = world.wax.tally()
  expect world.phase == :spent and world.dyes.size == 60
  expect tally.unburned == 0 and tally.running == 0 and tally.burned + tally.set == 1_440_000_000
}

test "new icicles still form in the last evenings of a box" {
  set_time_limit(180s)
  var world = steered(:to_the_right, 56)
  before = world.flow.icicles.roots.size
  for _ in 0..3 { finish_evening(edit world) }
  expect world.flow.icicles.roots.size > before
}

// How far an icicle's line is inside the wall or any other icicle, at this height, in millimeters.
fn depth_in_other_wax(world: World, id: IcicleId, y: F32) -> F32 {
  (crust, roots) = (world.wax.crust, world.flow.icicles.roots)
  line = direction(roots[id].angle) * roots[id].radius
  var depth = bottle.wall_radius(crust, roots[id].angle, y) - roots[id].radius
  for other, root in roots {
    if other == id { continue }
    radius = bottle.site_radius(crust, icicles.lane_of(other), sheet.row_at(y))
    depth = max(depth, radius - (direction(root.angle) * root.radius - line).length())
  }

  depth
}

test "no drop ever falls through set wax, however the mound was built" {
  set_time_limit(600s)
  var world = steered(each(Steering.alone, :to_the_right, :spinning, :drip_by_drip), each(8, 30))
  var seen = 0
  for _ in 0..240 * 60 {
    world.step()
    for drip in world.wax.drips {
      :air(id) = drip.motion.course else continue
      expect depth_in_other_wax(world, id, drip.motion.y) < 1.5
      seen += 1
    }
  }

  expect seen > 100
}

type Fiddle =
  | hold(i8, u8)
  | let_go
  | wave(i8, i8)
  | puff(i8)
  | turn(i8)
  | blow
  | nick
  | slice
  | hurry
  | wait(u8)

fn play(edit world: World, fiddle: Fiddle) {
  match fiddle {
    :hold(x, y) => world.draft.held_at = vec2(F32(x) * 3, F32(y) - 48)
    :let_go => world.draft.held_at = none
    :wave(x, y) => world.draft.wave(vec2(F32(x) * 6, F32(y) * 2))
    :puff(angle) => world.draft.puff(direction(F32(angle)))
    :turn(notches) => world.turn_by(notches)
    :blow => world.blow_out_or_light()
    :nick => world.nick()
    :slice => world.turn_for_slicing()
    :hurry => world.hurry()
    :wait(steps) => for _ in 0..steps { world.advance() }
  }

  world.advance()
}

test "no fiddling stops an evening from ending with all its wax below the mouth" (
  fiddles: [Fiddle; 12],
) {
  set_time_limit(300s)
  var world = World.well_used(1, 0)
  for fiddle in fiddles {
    play(edit world, fiddle)
    expect world.draft.lean.length() < 1.001
  }

  world.hurry()
  finish_evening(edit world)
  expect world.wax.crust.piles[..sheet.candle_sites].all(pile => pile.amount == 0)
}

// Presses Slice, and gives each finished evening's greatest thickness in it, in millimeters.
fn bands_in_slice(edit world: World) -> List<F32> {
  finished = world.wax.evening
  world.turn_for_slicing()
  run_for(edit world, 2)

  var thickest = List.filled(finished, F32(0))
  for cut in slice.wall_cuts(world.turn) {
    for radii in slice.rings(world.wax.crust, cut, finished).chunks(finished + 1) {
      for evening in 0..finished {
        thickest[evening] = max(thickest[evening], radii[evening + 1] - radii[evening])
      }
    }
  }

  thickest
}

test "a slice has a band for every evening, and the sheet a lane for every icicle, up to a whole box" {
  set_time_limit(600s)
  (steering, evenings): (Steering, Int) = each(
    (:stripes(2), 20),
    (:alone, 59),
    (:to_the_right, 59),
    (:stripes(1), 59),
    (:spinning, 59),
    (:drip_by_drip, 59),
    (:nicking(0), 59),
    (:nicking(1), 59),
  )
  var world = steered(steering, evenings)
  expect bands_in_slice(edit world).count(thickness => thickness >= 2) == evenings

  // Once the lanes run out no more wax hangs, so there must be plenty left for other steering.
  expect world.flow.icicles.roots.size < sheet.icicle_lanes - 30

  // The level cut leaves out the icicles' lanes, so they must have nothing that high.
  for lane in sheet.wall_lanes..sheet.lane_count {
    expect world.wax.crust.piles[sheet.site_at(lane, slice.level_row)].amount == 0
  }
}

data Evening { notches: i8, hand_x: i8, fiddles: [Fiddle; 2] }

test "a slice has a band for every evening, however each was steered" (evenings: [Evening; 4]) {
  set_time_limit(600s)
  var world = World(1, :ivory)
  for evening in evenings {
    play(edit world, :turn(evening.notches))
    play(edit world, :hold(evening.hand_x, 180))
    for fiddle in evening.fiddles { play(edit world, fiddle) }
    world.hurry()
    finish_evening(edit world)
  }

  expect bands_in_slice(edit world).count(thickness => thickness >= 2) == world.wax.evening
}

fn running_wax_down_to(y: F32, drips: [Drip]) -> Int {
  drips.sum(drip => if drip.motion.y <= y { drip.amount } else { 0 })
}

fn expect_no_drip_to_rise_this_evening(edit world: World) {
  evening = world.wax.evening
  while world.wax.evening == evening {
    before = copy world.wax.drips
    world.step()

    // One that has just spilled hasn't moved yet. The others keep their order.
    after = world.wax.drips.filter(drip => drip.motion.speed != 0)
    for k, drip in after {
      y = drip.motion.y
      if after.size == before.size { expect y >= before[k].motion.y }

      // This follows their wax, so it holds even as drips set or run together.
      expect running_wax_down_to(y, after) <= running_wax_down_to(y, before)
    }
  }
}

test "no drip is ever higher than it was a step before, in a room's own air" {
  set_time_limit(120s)
  var world = World(1, :ivory)
  for _ in 0..3 { expect_no_drip_to_rise_this_evening(edit world) }
}

test "no drip is ever higher than it was a step before, however it's steered" (
  seed: u8,
  hands: [(i8, i8); 2],
) {
  set_time_limit(600s)
  var world = World(seed, :ivory)
  for (x, notches) in hands {
    play(edit world, :turn(notches))
    play(edit world, :hold(x, 180))
    expect_no_drip_to_rise_this_evening(edit world)
  }
}

test "slicing a cold bottle and turning it all the way around leaves its wax as it was" {
  var world = World.well_used(1, 2)
  world.blow_out_or_light()
  run_for(edit world, 30)
  before = copy world.wax
  world.turn_for_slicing()
  for _ in 0..12 {
    world.turn_by(1)
    run_for(edit world, 1)
  }

  expect world.wax == before
}

// ## Nicking the rim

// This changes if a microgram sets somewhere else.
fn fingerprint(crust: Crust) -> Int {
  var sum = 0
  for site, pile in crust.piles { sum += site * pile.amount }
  sum
}

// These figures were taken before the rim could be nicked.
test "candles that are never nicked burn just as they always have" {
  set_time_limit(120s)
  ends = [Steering.alone, :to_the_right, :spinning, :drip_by_drip].map(steering => {
    world = steered(steering, 3)
    (world.wax.burned, fingerprint(world.wax.crust))
  })

  expect ends == [
    (20_144_308, 8_323_919_052_632), (20_886_422, 8_030_614_910_021),
    (19_696_389, 8_024_112_567_724), (20_854_888, 7_465_989_987_504),
  ]
}

const pool_per_mm = post_per_mm * candle.post_count

// Both are in millimeters above the pool's floor.
fn with_level_rim(rim: Size, pool: Size) -> World {
  var wax = Wax()
  wax.melt_core(rim * pool_per_mm)
  wax.burn((rim - pool) * pool_per_mm)
  World { ..World(1, :ivory), wax, phase: :burning }
}

// Each post that's lower than a new candle's, and by how many millimeters.
fn dips(world: World) -> List<(Int, F32)> {
  List.filled_by(24, post => (post, candle.y_of(world.wax.candle.rim[post]))).filter(it => it.1 > 0)
}

test "a nick is five millimeters deep, and a deep pool drains down to it" {
  var world = with_level_rim(7, 6)
  before = world.wax.tally()
  world.nick()
  after = world.wax.tally()
  expect dips(world) == [(0, 5)] and world.wax.candle.pool == 2 * pool_per_mm
  expect before.unburned - after.unburned == 40_000 and after.running - before.running == 40_000
  expect world.wax.drips is [drip] and drip.motion.angle == 0 and drip.motion.y == 5
}

test "each press deepens a nick, until it's at the pool's floor" {
  var world = with_level_rim(12, 1)
  world.nick()
  expect dips(world) == [(0, 5)] and world.wax.drips.is_empty()
  world.nick()
  expect dips(world) == [(0, 10)] and world.wax.drips.is_empty()
  world.nick()
  expect dips(world) == [(0, 12)] and world.wax.drips.size == 1

  before = copy world.wax
  world.nick()
  expect world.wax == before
}

test "a nick that leaves another part of the rim lower doesn't take the spill from it" {
  var world = with_level_rim(12, 5)
  world.wax.melt_rim(12, 7 * post_per_mm + post_per_mm / 8)
  world.nick()
  expect dips(world) == [(0, 5), (12, 7.125)]
  expect world.wax.drips.map(it => it.motion.angle) == [candle.angle_of(12)]
  world.nick()
  expect world.wax.drips.map(it => it.motion.angle) == [candle.angle_of(12), 0]
}

// How far around from the viewer an angle on the sheet is seen, in posts.
fn posts_from_front(world: World, angle: F32) -> F32 {
  sheet.turn_between(0, angle + world.turn).abs() / tau * 24
}

test "a nick is in the bit that faces the visitor, even while the bottle is turning" (
  notches: i8,
  steps: u8,
) {
  var turning = World(1, :ivory)
  turning.turn_by(notches)
  for _ in 0..steps % 60 { turning.step() }

  var world = World { ..with_level_rim(7, 1), turn: turning.turn, wanted_turn: turning.wanted_turn }
  world.nick()
  expect dips(world) is [(post, _)] and posts_from_front(world, candle.angle_of(post)) < 0.501
}

// A drip that has just spilled hasn't moved yet.
fn fresh_drip(world: World) -> Drip? { world.wax.drips.last_where(it => it.motion.speed == 0) }

test "a nick in a new candle goes to the floor, and soon a drip runs down the front" {
  set_time_limit(120s)
  var world = World(u32(each(0..20)), :ivory)
  world.turn_by(each(0, 3))
  while not world.is_burning() { world.step() }
  run_for(edit world, 4)
  world.nick()
  expect world.wax.candle.rim[world.facing_post()] == world.wax.candle.floor()

  for _ in 0..2 * 60 {
    if fresh_drip(world) is none { world.step() }
  }

  expect fresh_drip(world) is some(drip) and posts_from_front(world, drip.motion.angle) < 0.01
  run_for(edit world, 3)
  expect List.filled_by(sheet.wall_lanes, lane => lane).any(lane => {
    posts_from_front(world, sheet.middle_of_lane(lane)) < 2
      and world.wax.crust.piles[sheet.site_at(lane, sheet.row_at(50))].amount > 0
  })
}

// For as long as spills run through it, they keep it about a millimeter deep, like any notch.
test "a nick evens out, well before the candle has gone" {
  var world = World(u32(each(0..8)), :ivory)
  run_for(edit world, 15)
  world.nick()
  expect depth_of_dip(world, 0) > 2
  while depth_of_dip(world, 0) > 0.5 { world.step() }
  expect world.wax.candle.floor() > 5 * post_per_mm
}

test "a nick does nothing, then or later, to a candle that's arriving, blown out or gone" {
  var world = World(1, :ivory)
  phase = each(Phase.arriving, :blown_out, :spent)
  if phase == :blown_out {
    run_for(edit world, 10)
    world.blow_out_or_light()
  }

  while world.phase != phase { world.step() }
  var pressed = copy world
  pressed.nick()
  expect pressed.wax == world.wax

  pressed.hurry()
  world.hurry()
  run_for(edit pressed, 20)
  run_for(edit world, 20)
  expect pressed.wax == world.wax and pressed.is_burning()
}

test "a hurry goes on through nicks, to the end of its evening" {
  var world = World(1, :ivory)
  world.hurry()
  for _ in 0..5 * 60 {
    world.nick()
    world.advance()
  }

  expect world.dyes.size == 2
}
