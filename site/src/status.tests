test "as a candle burns, Burned never falls and Unburned never rises" {
  var world = World(1, :ivory), before = Status.of(world, Camera()).tally
  while world.phase != :spent {
    world.advance()
    now = Status.of(world, Camera()).tally
    expect now.burned >= before.burned and now.unburned <= before.unburned
    before = now
  }

  expect before.burned > 60
}
