test "the knife finds the one cut that has every evening, though another has more wax" {
  var crust = Crust()
  row = candle_rows + 40
  crust.lay(sheet.site_at(10, row), 9000, 0)
  crust.lay(sheet.site_at(10, row), 9000, 1)
  crust.lay(sheet.site_at(50, row), 20, 0)
  crust.lay(sheet.site_at(50 + 192, row), 20, 1)
  crust.lay(sheet.site_at(50, row), 20, 2)
  expect sheet.lane_at(best_angle(crust, 3)) == 50
}

test "an icicle's rings run outward, and an evening that missed it has no width" {
  var crust = Crust()
  site = sheet.site_at(wall_lanes, candle_rows + 1)
  crust.lay(site, 1571, 0)
  crust.lay(site, 4712, 2)
  expect rings(crust, :upright(wall_lanes), 3)[4..8].map(it => F64(it).to_fixed(2))
    == ["0.00", "1.00", "1.00", "2.00"]
}

// The glass is 15.25 millimeters from the axis here. 96 micrograms reach 16, and 278 more reach 18.
test "the level cut has each evening in its own lane, as thick as it is, and nothing from other rows" {
  var crust = Crust()
  crust.lay(sheet.site_at(5, level_row), 96, 0)
  crust.lay(sheet.site_at(5, level_row + 1), 900, 1)
  crust.lay(sheet.site_at(5, level_row), 278, 2)
  crust.lay(sheet.site_at(6, level_row), 96, 2)
  radii = rings(crust, :level, 3).map(it => F64(it).to_fixed(2))
  expect radii[20..28] == ["15.25", "16.00", "16.00", "18.00", "15.25", "15.25", "15.25", "16.00"]
  expect radii.size == wall_lanes * 4 and radii.count(it => it != "15.25") == 4
}

data Deposit { place: u8, amount: u16, is_new_evening: Bool }

// A band is half a millimeter of a ring, or of one lane's share of it, and a cubic millimeter
// weighs 1000 micrograms.
fn weight_between(inner: F32, outer: F32, is_icicle: Bool) -> F64 {
  (F64(outer).powi(2) - F64(inner).powi(2)) * 3.14159265 * 500 / (if is_icicle { 1 } else { 384 })
}

test "each band has room for just the wax that its evening left there" (deposits: [Deposit; 8]) {
  cut: Cut = each(:level, :upright(7), :upright(wall_lanes + 3))
  var crust = Crust(), evening = 0, laid = Map<(Int, Int), Int>()
  for deposit in deposits {
    if deposit.is_new_evening { evening += 1 }
    place = Int(deposit.place % 3) * 147
    site = if cut is :upright(lane) {
      sheet.site_at(lane, candle_rows + place)
    } else {
      sheet.site_at(place, level_row)
    }

    crust.lay(site, deposit.amount, evening)
    laid.get_or_insert((place, evening), 0) += deposit.amount
  }

  for place, radii in rings(crust, cut, evening + 1).chunks(evening + 2).list() {
    for band in 0..=evening {
      weight = weight_between(radii[band], radii[band + 1], cut == :upright(wall_lanes + 3))
      expect (weight - F64(laid.get((place, band)) else 0)).abs() < 0.5
    }
  }
}
