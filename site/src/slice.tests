test "the knife finds the one cut that has every evening, though another has more wax" {
  var crust = Crust()
  row = candle_rows + 40
  crust.lay(sheet.site_at(10, row), 9000, 0)
  crust.lay(sheet.site_at(10, row), 9000, 1)
  crust.lay(sheet.site_at(50, row), 20, 0)
  crust.lay(sheet.site_at(50 + 192, row), 20, 1)
  crust.lay(sheet.site_at(50, row), 20, 2)
  expect sheet.lane_at(best_angle(crust, 3)) == 50
}

test "an icicle's rings run outward, and an evening that missed it has no width" {
  var crust = Crust()
  site = sheet.site_at(wall_lanes, candle_rows + 1)
  crust.lay(site, 1571, 0)
  crust.lay(site, 4712, 2)
  expect rings(crust, :upright(wall_lanes), 3)[4..8].map(it => F64(it).to_fixed(2))
    == ["0.00", "1.00", "1.00", "2.00"]
}

// The glass is 15.25 millimeters from the axis here. 96 micrograms reach 16, and 278 more reach 18.
test "the level cut has each evening in its own lane, as thick as it is, and nothing from other rows" {
  var crust = Crust()
  crust.lay(sheet.site_at(5, level_row), 96, 0)
  crust.lay(sheet.site_at(5, level_row + 1), 900, 1)
  crust.lay(sheet.site_at(5, level_row), 278, 2)
  crust.lay(sheet.site_at(6, level_row), 96, 2)
  radii = rings(crust, :level, 3).map(it => F64(it).to_fixed(2))
  expect radii[20..28] == ["15.25", "16.00", "16.00", "18.00", "15.25", "15.25", "15.25", "16.00"]
  expect radii.size == wall_lanes * 4 and radii.count(it => it != "15.25") == 4
}
