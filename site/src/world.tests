import ./sheet

fn run_for(edit world: World, seconds: Int) {
  for _ in 0..seconds * 60 { world.step() }
}

fn finish_evening(edit world: World) {
  evening = world.wax.evening
  for _ in 0..120 * 60 {
    world.step()
    if world.wax.evening > evening { return }
  }

  panic("an evening is over in two minutes")
}

test "one candle follows another, in the color that was chosen or else the next in line" {
  var world = World(1, :teal)
  world.next_dye = :plum
  finish_evening(edit world)
  finish_evening(edit world)
  expect world.dyes == [Dye.teal, :plum, :ivory]
}

test "a spent candle leaves no wax standing in the air above the bottle" {
  var world = World(each(1, 2, 3), :teal)
  run_for(edit world, 20)
  expect world.wax.crust.piles[..sheet.candle_sites].any(pile => pile.amount > 0)
  finish_evening(edit world)
  expect world.wax.crust.piles[..sheet.candle_sites].count(pile => pile.amount > 0) == 0
}
