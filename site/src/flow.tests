import ./candle
import ./sheet { mouth_y }

// Spills a drip, and carries it to where a test wants it. What's spilled beyond the amount that's
// asked for is set out of the way, on the candle.
fn pour(edit wax: Wax, amount: Size, motion: Motion) {
  for post in 0..candle.post_count { wax.melt_rim(post, amount / 48 + 1) }
  wax.melt_core(amount)
  spilled = wax.spill(0) else panic("the pool is over the rim")
  index = wax.drips.size - 1
  wax.set(index, 0, spilled.amount - amount)
  wax.move_drip(index, motion)
}

fn run_until_set(edit flow: Flow, edit wax: Wax) {
  for _ in 0..40 * 60 { flow.step(edit wax, 1.0 / 60.0) }
  expect wax.drips.is_empty()
}

// Lays a cold ridge about 1.5 mm high down the neck, which may slant around it.
fn lay_ridge(edit wax: Wax, angle: F32, turn_per_row: F32) {
  pour(edit wax, 50 * 2500, Motion { angle, y: 0 })
  for k in 0..50 {
    spot = Spot { angle: angle + F32(k) * turn_per_row, y: mouth_y + 8 + F32(k) / 2, radius: 14 }
    for portion in shapes.trail(2500, spot, 2.5) { wax.set(0, portion.site, portion.amount) }
  }

  wax.forget_empty_drips()
}

// The angle at which a drip that's let go under the lip gets to the bottom of the neck.
fn angle_after_neck(take wax: Wax, angle: F32) -> F32 {
  var flow = Flow()
  pour(edit wax, 150_000, Motion { angle, y: mouth_y + 8 })
  while wax.drips[0].motion.y < mouth_y + 30 { flow.step(edit wax, 1.0 / 60.0) }
  wax.drips[0].motion.angle
}

fn lowest_wax_y(wax: Wax) -> F32 {
  site = wax.crust.piles.find_last_where(pile => pile.amount > 0) else panic("some wax has set")
  sheet.middle_of_row(site / sheet.lane_count)
}

fn reach_of(amount: Size, heat: F32) -> F32 {
  var wax = Wax(), flow = Flow()
  pour(edit wax, amount, Motion { angle: 1, y: mouth_y, heat })
  run_until_set(edit flow, edit wax)
  lowest_wax_y(wax) - mouth_y
}

test "on bare glass a drip runs nearly straight down" {
  expect (angle_after_neck(Wax(), 1) - 1).abs() < 0.1
}

test "a drip follows a groove that slants either way" {
  slant: F32 = each(-0.01, 0.01)
  var wax = Wax()
  lay_ridge(edit wax, 0.78, slant)
  lay_ridge(edit wax, 1.22, slant)
  expect (angle_after_neck(wax, 1) - (1 + 44 * slant)).abs() < 0.08
}

test "a drip goes around a cold ridge, on the side that it came down" {
  side: F32 = each(-1.0, 1.0)
  var wax = Wax()
  lay_ridge(edit wax, 1, 0)
  expect (angle_after_neck(wax, 1 + side * 0.04) - 1) * side > 0.2
}

test "a drip with more heat or more wax gets farther before it sets" {
  expect 3 < reach_of(150_000, 0.3) < reach_of(150_000, 1) - 15
  expect 10 < reach_of(50_000, 1) < reach_of(150_000, 1) - 15
}

test "a drip gets farther on a track that's still warm" {
  var wax = Wax(), flow = Flow()
  for _ in 0..2 {
    pour(edit wax, 60_000, Motion { angle: 1, y: mouth_y })
    while not wax.drips.is_empty() { flow.step(edit wax, 1.0 / 60.0) }
  }

  expect lowest_wax_y(wax) - mouth_y > reach_of(60_000, 1) + 4
}

test "a hot drip that catches up with a cool one carries it on" {
  var wax = Wax(), flow = Flow()
  pour(edit wax, 100_000, Motion { angle: 1, y: 20, heat: 0.1 })
  pour(edit wax, 100_000, Motion { angle: 1, y: 15 })
  for _ in 0..60 { flow.step(edit wax, 1.0 / 60.0) }
  expect wax.drips.size == 1
  expect wax.drips[0].amount > 190_000 and 0.45 < wax.drips[0].motion.heat < 0.55
}

fn has_wax(wax: Wax, lane: sheet.Lane, y: F32) -> Bool {
  wax.crust.piles[sheet.site_at(lane, sheet.row_at(y))].amount > 0
}

test "wax that runs over the shoulder hangs clear of the glass, and drops fall to the table" {
  var wax = Wax(), flow = Flow()
  pour(edit wax, 30_000, Motion { angle: 1, y: bottle.shoulder_y + 6, heat: 0 })
  run_until_set(edit flow, edit wax)
  for _ in 0..4 {
    pour(edit wax, 120_000, Motion { angle: 1, y: bottle.shoulder_y })
    run_until_set(edit flow, edit wax)
  }

  [root] = flow.icicles.roots else panic("there's one icicle")
  expect root.radius > bottle.glass_radius(root.y + 14) + 3
  lane = icicles.lane_of(0)
  for row in 1..28 { expect has_wax(wax, lane, root.y + F32(row) / 2) }
  expect not has_wax(wax, lane, sheet.table_y - 20)
  expect has_wax(wax, lane, sheet.table_y)
}

test "a drop that falls on another icicle's puddle sets over it, and not inside it" {
  var wax = Wax(), flow = Flow()
  pour(edit wax, 300_000, Motion { angle: 1, y: bottle.shoulder_y })
  run_until_set(edit flow, edit wax)
  pour(edit wax, 4_000_000, Motion { angle: 1, y: sheet.table_y, course: :icicle(0) })
  run_until_set(edit flow, edit wax)

  before = bottle.site_radius(wax.crust, icicles.lane_of(0), sheet.row_count - 1)
  pour(edit wax, 300_000, Motion { angle: 1.25, y: bottle.shoulder_y })
  run_until_set(edit flow, edit wax)

  [first, second] = flow.icicles.roots else panic("there are two icicles")
  expect (second.angle - first.angle) * first.radius < before - 2
  expect not has_wax(wax, icicles.lane_of(1), sheet.table_y)
  expect bottle.site_radius(wax.crust, icicles.lane_of(0), sheet.row_count - 1) > before
}

test "wax that runs all the way down spreads into a puddle that's wider than it's deep" {
  var wax = Wax(), flow = Flow()
  pour(edit wax, 300_000, Motion { angle: 1, y: sheet.table_y })
  run_until_set(edit flow, edit wax)
  expect wall_radius(wax.crust, 1, sheet.table_y) > bottle.glass_radius(sheet.table_y) + 9
  expect not has_wax(wax, sheet.lane_at(1), sheet.table_y - 6)
}
