import ./candle
import ./shapes { Bead }
import ./sheet { mouth_y }

// Spills a drip, and carries it to where a test wants it. What's spilled beyond the amount that's
// asked for is set out of the way, on the candle.
fn pour(edit wax: Wax, amount: Size, motion: Motion) {
  for post in 0..candle.post_count { wax.melt_rim(post, amount / 48 + 1) }
  wax.melt_core(amount)
  spilled = wax.spill(0) else panic("the pool is over the rim")
  index = wax.drips.size - 1
  wax.set(index, 0, spilled.amount - amount)
  wax.move_drip(index, motion)
}

fn run_until_set(edit flow: Flow, edit wax: Wax) {
  for _ in 0..40 * 60 { flow.step(edit wax, 1.0 / 60.0) }
  expect wax.drips.is_empty()
}

// Lays a cold ridge about 1.5 mm high down the neck, which may slant around it.
fn lay_ridge(edit wax: Wax, angle: F32, turn_per_row: F32) {
  pour(edit wax, 50 * 2500, Motion { angle, y: 0 })
  for k in 0..50 {
    spot = Spot { angle: angle + F32(k) * turn_per_row, y: mouth_y + 8 + F32(k) / 2, radius: 14 }
    for portion in shapes.trail(2500, spot, 2.5) { wax.set(0, portion.site, portion.amount) }
  }

  wax.forget_empty_drips()
}

// The angle at which a drip that's let go under the lip gets to the bottom of the neck.
fn angle_after_neck(take wax: Wax, angle: F32) -> F32 {
  var flow = Flow()
  pour(edit wax, 150_000, Motion { angle, y: mouth_y + 8 })
  while wax.drips[0].motion.y < mouth_y + 30 { flow.step(edit wax, 1.0 / 60.0) }
  wax.drips[0].motion.angle
}

fn lowest_wax_y(wax: Wax) -> F32 {
  site = wax.crust.piles.find_last_where(pile => pile.amount > 0) else panic("some wax has set")
  sheet.middle_of_row(site / sheet.lane_count)
}

fn reach_of(amount: Size, heat: F32) -> F32 {
  var wax = Wax(), flow = Flow()
  pour(edit wax, amount, Motion { angle: 1, y: mouth_y, heat })
  run_until_set(edit flow, edit wax)
  lowest_wax_y(wax) - mouth_y
}

test "on bare glass a drip runs nearly straight down" {
  expect (angle_after_neck(Wax(), 1) - 1).abs() < 0.1
}

test "a drip follows a groove that slants either way" {
  slant: F32 = each(-0.01, 0.01)
  var wax = Wax()
  lay_ridge(edit wax, 0.78, slant)
  lay_ridge(edit wax, 1.22, slant)
  expect (angle_after_neck(wax, 1) - (1 + 44 * slant)).abs() < 0.08
}

test "a drip goes around a cold ridge, on the side that it came down" {
  side: F32 = each(-1.0, 1.0)
  var wax = Wax()
  lay_ridge(edit wax, 1, 0)
  expect (angle_after_neck(wax, 1 + side * 0.04) - 1) * side > 0.2
}

test "a drip with more heat or more wax gets farther before it sets" {
  expect 3 < reach_of(150_000, 0.3) < reach_of(150_000, 1) - 15
  expect 10 < reach_of(50_000, 1) < reach_of(150_000, 1) - 15
}

test "a drip gets farther on a track that's still warm" {
  var wax = Wax(), flow = Flow()
  for _ in 0..2 {
    pour(edit wax, 60_000, Motion { angle: 1, y: mouth_y })
    while not wax.drips.is_empty() { flow.step(edit wax, 1.0 / 60.0) }
  }

  expect lowest_wax_y(wax) - mouth_y > reach_of(60_000, 1) + 4
}

// The lane and the height of each site below the candle that has wax.
fn set_sites(wax: Wax) -> List<(sheet.Lane, F32)> {
  var sites = List<(sheet.Lane, F32)>()
  for site in sheet.candle_sites..sheet.site_count {
    if wax.crust.piles[site].amount == 0 { continue }
    sites.push((sheet.Lane(site % sheet.lane_count), sheet.middle_of_row(site / sheet.lane_count)))
  }

  sites
}

// How far it is around the glass from an angle to a lane, in millimeters.
fn distance_around(angle: F32, lane: sheet.Lane, y: F32) -> F32 {
  sheet.turn_between(angle, sheet.middle_of_lane(lane)) * bottle.glass_radius(y)
}

type Milligrams = Int where 10 <= it <= 400
type DownTheNeck = Int where 14 <= it <= 36

test "a cool drip that stops on the bare neck leaves all its wax in one bead, just where it was" (
  hundredths: i16,
  depth: DownTheNeck,
  milligrams: Milligrams,
) {
  set_time_limit(120s)
  (angle, y, amount) = (F32(hundredths) / 100, mouth_y + F32(depth), milligrams * 1000)
  var wax = Wax(), flow = Flow()
  pour(edit wax, amount, Motion { angle, y, heat: 0 })
  flow.step(edit wax, 1.0 / 60.0)
  expect wax.drips.is_empty()
  expect wax.crust.piles[sheet.candle_sites..].sum(pile => pile.amount) == amount
  expect has_wax(wax, sheet.lane_at(angle), y)

  // Its middle is a row under the drip, and its edges are rounded to whole rows.
  bead = Bead.of(amount)
  for (lane, site_y) in set_sites(wax) {
    expect lane < sheet.wall_lanes and distance_around(angle, lane, y).abs() <= bead.radius
    expect y - bead.tail <= site_y <= y + bead.nose() + 1
    expect has_wax(wax, sheet.lane_at(angle), site_y)
  }
}

// A bead is at most 2.5 millimeters to each side and 12 long, and a puddle spreads 6 to each side.
fn is_beside(motion: Motion, lane: sheet.Lane, y: F32) -> Bool {
  if (y - motion.y).abs() > 12 { return false }
  if lane >= sheet.wall_lanes { return motion.icicle().map(icicles.lane_of) == lane }
  distance_around(motion.angle, lane, y).abs() <= (if motion.y == sheet.table_y { 6 } else { 3 })
}

test "a drip's wax sets where the drip is, in a trail, a bead, an icicle or a puddle" (
  hundredths: i16,
  depth: u8,
  warmth: u8,
  milligrams: Milligrams,
) {
  set_time_limit(300s)
  y = mouth_y + 12 + F32(depth) * 0.53
  var wax = Wax(), flow = Flow(), path = List<Motion>()
  pour(edit wax, milligrams * 1000, Motion {
    angle: F32(hundredths) / 100,
    y,
    heat: F32(warmth) / 255,
  })

  while wax.drips.first() is some(drip) {
    path.push(drip.motion)
    flow.step(edit wax, 1.0 / 60.0)
  }

  expect wax.crust.piles[sheet.candle_sites..].sum(pile => pile.amount) == milligrams * 1000
  for (lane, site_y) in set_sites(wax) { expect path.any(it => is_beside(it, lane, site_y)) }
}

test "a hot drip that catches up with a cool one carries it on" {
  var wax = Wax(), flow = Flow()
  pour(edit wax, 100_000, Motion { angle: 1, y: 20, heat: 0.1 })
  pour(edit wax, 100_000, Motion { angle: 1, y: 15 })
  for _ in 0..60 { flow.step(edit wax, 1.0 / 60.0) }
  expect wax.drips.size == 1
  expect wax.drips[0].amount > 190_000 and 0.45 < wax.drips[0].motion.heat < 0.55
}

test "two drips run together at the lower one, whichever of them spilled first" {
  (first_y, second_y): (F32, F32) = each((20, 21.5), (21.5, 20))
  var wax = Wax(), flow = Flow()
  for y in [first_y, second_y] { pour(edit wax, 100_000, Motion { angle: 1, y }) }
  flow.step(edit wax, 1.0 / 60.0)
  expect wax.drips is [joined] and joined.motion.y >= 21.5
}

fn has_wax(wax: Wax, lane: sheet.Lane, y: F32) -> Bool {
  wax.crust.piles[sheet.site_at(lane, sheet.row_at(y))].amount > 0
}

test "wax that runs over the shoulder hangs clear of the glass, and drops fall to the table" {
  var wax = Wax(), flow = Flow()
  pour(edit wax, 30_000, Motion { angle: 1, y: bottle.shoulder_y + 6, heat: 0 })
  run_until_set(edit flow, edit wax)
  for _ in 0..4 {
    pour(edit wax, 120_000, Motion { angle: 1, y: bottle.shoulder_y })
    run_until_set(edit flow, edit wax)
  }

  [root] = flow.icicles.roots else panic("there's one icicle")
  expect root.radius > bottle.glass_radius(root.y + 14) + 3
  lane = icicles.lane_of(0)
  for row in 1..28 { expect has_wax(wax, lane, root.y + F32(row) / 2) }
  expect not has_wax(wax, lane, sheet.table_y - 20)
  expect has_wax(wax, lane, sheet.table_y)
}

test "a drop that falls on another icicle's puddle sets over it, and not inside it" {
  var wax = Wax(), flow = Flow()
  pour(edit wax, 300_000, Motion { angle: 1, y: bottle.shoulder_y })
  run_until_set(edit flow, edit wax)
  pour(edit wax, 4_000_000, Motion { angle: 1, y: sheet.table_y, course: :icicle(0) })
  run_until_set(edit flow, edit wax)

  before = bottle.site_radius(wax.crust, icicles.lane_of(0), sheet.row_count - 1)
  pour(edit wax, 300_000, Motion { angle: 1.25, y: bottle.shoulder_y })
  run_until_set(edit flow, edit wax)

  [first, second] = flow.icicles.roots else panic("there are two icicles")
  expect (second.angle - first.angle) * first.radius < before - 2
  expect not has_wax(wax, icicles.lane_of(1), sheet.table_y)
  expect bottle.site_radius(wax.crust, icicles.lane_of(0), sheet.row_count - 1) > before
}

test "wax that runs all the way down spreads into a puddle that's wider than it's deep" {
  var wax = Wax(), flow = Flow()
  pour(edit wax, 300_000, Motion { angle: 1, y: sheet.table_y })
  run_until_set(edit flow, edit wax)
  expect wall_radius(wax.crust, 1, sheet.table_y) > bottle.glass_radius(sheet.table_y) + 9
  expect not has_wax(wax, sheet.lane_at(1), sheet.table_y - 6)
}
