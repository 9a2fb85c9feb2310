test "wax passes through each of its four states" {
  var wax = Wax()
  wax.melt_core(1_000_000)
  wax.melt_rim(6, 8000)
  wax.burn(50_000)
  expect wax.spill(0) == Spill { post: 6, amount: 150_000 }
  wax.set(0, sheet.site_at(96, 200), 30_000)
  expect wax.tally()
    == Tally { unburned: 22_992_000, burned: 50_000, running: 928_000, set: 30_000 }
}

test "a drip starts in the notch that let it out" {
  var wax = Wax()
  wax.melt_rim(6, 16_000)
  _ = wax.spill(0)
  expect (wax.drips[0].motion.angle - 1.5708).abs() < 0.001
  expect wax.drips[0].motion.y == 2
}

test "the next candle waits until the last drip has set" {
  var wax = Wax()
  wax.melt_core(full_weight)
  for post in 0..candle.post_count { wax.melt_rim(post, full_weight) }
  _ = wax.spill(0)
  wax.replace_candle()
  expect wax.evening == 0

  wax.set(0, sheet.site_at(0, 200), full_weight)
  wax.forget_empty_drips()
  wax.replace_candle()
  expect wax.tally() == Tally { unburned: 24_000_000, burned: 0, running: 0, set: 24_000_000 }
}

test "wax that sets on an earlier evening's makes a layer of its own" {
  var wax = Wax()
  site = sheet.site_at(0, 200)
  for _ in 0..2 {
    wax.melt_core(full_weight)
    for post in 0..candle.post_count { wax.melt_rim(post, full_weight) }
    wax.burn(full_weight - 700_000)
    _ = wax.spill(0)
    wax.set(0, site, 300_000)
    wax.set(0, site, full_weight)
    wax.forget_empty_drips()
    wax.replace_candle()
  }

  pile = wax.crust.piles[site]
  expect pile.layers.map(it => (it.evening, it.from)) == [(0, 0), (1, 700_000)]
  expect pile.amount == 1_400_000
}
