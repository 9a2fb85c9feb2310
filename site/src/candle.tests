test "a whole rim holds all that melts inside it" {
  var candle = Candle()
  candle.melt_core(1_000_000)
  expect candle.spill(0) is none
  expect candle.pool == 1_000_000
}

test "the pool drains through the deeper of two notches, down to its sill" {
  var candle = Candle()
  candle.melt_core(1_000_000)
  candle.melt_rim(3, 4000)
  candle.melt_rim(17, 8000)
  expect candle.spill(0) == Spill { post: 17, amount: 12_000 + 24 * 8000 }
  expect candle.spill(0) is none
}

test "of two equal notches, the first takes the spill" {
  var candle = Candle()
  candle.melt_rim(20, 8000)
  candle.melt_rim(5, 8000)
  expect candle.spill(0) == Spill { post: 5, amount: 16_000 }
}

test "surface tension holds a pool that's only just over the rim" {
  var candle = Candle()
  candle.melt_rim(9, 2400)
  expect candle.spill(2500) is none
  expect candle.spill(2499) is not none
}
