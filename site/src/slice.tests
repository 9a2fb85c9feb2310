test "the knife finds the one cut that has every evening, though another has more wax" {
  var crust = Crust()
  row = candle_rows + 40
  crust.lay(sheet.site_at(10, row), 9000, 0)
  crust.lay(sheet.site_at(10, row), 9000, 1)
  crust.lay(sheet.site_at(50, row), 20, 0)
  crust.lay(sheet.site_at(50 + 192, row), 20, 1)
  crust.lay(sheet.site_at(50, row), 20, 2)
  expect sheet.lane_at(best_angle(crust, 3)) == 50
}

test "an icicle's rings run outward, and an evening that missed it has no width" {
  var crust = Crust()
  site = sheet.site_at(wall_lanes, candle_rows + 1)
  crust.lay(site, 1571, 0)
  crust.lay(site, 4712, 2)
  expect rings(crust, wall_lanes, 3)[4..8].map(it => F64(it).to_fixed(2))
    == ["0.00", "1.00", "1.00", "2.00"]
}
