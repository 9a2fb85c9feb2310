fn burned_for(seconds: Int, lean: Vec2) -> Wax {
  var wax = Wax(), melting = Melting(1)
  for _ in 0..seconds * 60 { melting.step(edit wax, lean, 1.0 / 60.0) }
  wax
}

test "the rim gives way on the side that the flame leans to, and stands on the other" {
  post = each(0, 5, 12, 23)
  angle = candle.angle_of(post)
  wax = burned_for(10, direction(angle))
  expect wax.drips.size > 5
  expect wax.drips.all(drip => sheet.turn_between(angle, drip.motion.angle).abs() < 0.3)
  expect wax.candle.rim[(post + 12) % 24] - wax.candle.rim[post] > 4 * post_per_mm
}

test "a draft spills wax sooner than still air does" {
  expect burned_for(2, Vec2.zero()).drips.is_empty()
  expect not burned_for(2, direction(1)).drips.is_empty()
}

test "a candle is gone in little over a minute, and about a quarter of it has burned" {
  lean = each(Vec2.zero(), direction(2))
  expect burned_for(60, lean).candle.weight() > 0
  wax = burned_for(75, lean)
  expect wax.candle.weight() == 0
  expect 6_000_000 < wax.burned < 7_500_000
}

test "wax on the candle's side melts again when the rim comes down to it" {
  var wax = burned_for(5, direction(0)), melting = Melting(1)
  (high, low) = (sheet.site_at(200, 20), sheet.site_at(200, 100))
  wax.set(0, high, 100)
  wax.set(0, low, 100)
  for _ in 0..20 * 60 { melting.step(edit wax, Vec2.zero(), 1.0 / 60.0) }
  expect wax.crust.piles[high].amount == 0 and wax.crust.piles[low].amount == 100
}

test "the last of the candle's side spills as it falls in, and never stands as a pool with no rim" {
  var wax = burned_for(10, direction(0)), melting = Melting(1)
  stub = sheet.site_at(sheet.wall_lanes, sheet.candle_rows - 1)
  for index in 0..wax.drips.size { wax.set(index, stub, candle.full_weight) }
  expect wax.crust.weight > 1_000_000

  while wax.crust.weight > 0 { melting.step(edit wax, Vec2.zero(), 1.0 / 60.0) }
  expect wax.candle.unburned() == 0 and wax.candle.pool == 0
}

test "wax on the candle's side goes into the pool with a nick, however deep that is" {
  var wax = burned_for(20, direction(candle.angle_of(12))), melting = Melting(1)
  row = sheet.row_at(Crown.of(wax.candle).rim_y(0)) + 2
  sites = [sheet.site_at(0, row), sheet.site_at(383, row), sheet.site_at(0, 100)]
  for site in sites { wax.set(0, site, 100) }
  for _ in 0..each(1, 3) { melting.nick(edit wax, 0) }
  expect sites.map(site => wax.crust.piles[site].amount) == [0, 0, 100]
}
