test "a shape has just the wax that it was given, wherever it lies" (
  amount: u16,
  angle: i8,
  y: u8,
  thickness: u8,
) {
  spot = Spot { angle: F32(angle) / 10, y: min(F32(y), sheet.table_y), radius: 11 + F32(thickness) }
  expect hanging_bead(amount, wall_lanes, spot.y).sum(it => it.amount) == amount
  expect trail(amount, spot, 2).sum(it => it.amount) == amount
  expect frozen_bead(amount, spot, 30).sum(it => it.amount) == amount
}

test "a trail is highest in its middle, and wraps around the seam" {
  portions = trail(1000, Spot { angle: 0, y: 0, radius: 50 }, 1.6)
  expect portions.map(it => (it.site, it.amount)) == [(382, 153), (383, 347), (0, 347), (1, 153)]
}
