test "a stratum has one evening's wax, and counts the sites that it passes over" {
  var crust = Crust()
  crust.lay(0, 5, 0)
  crust.lay(7, 20, 0)
  crust.lay(7, 30, 2)
  crust.lay(8, 40, 2)
  expect Stratum.of(crust, 0).dabs
    == [Dab { skipped: 0, amount: 5 }, Dab { skipped: 6, amount: 20 }]
  expect Stratum.of(crust, 1).dabs == []
  expect Stratum.of(crust, 2).dabs
    == [Dab { skipped: 7, amount: 30 }, Dab { skipped: 0, amount: 40 }]
}

test "laying each evening's stratum in turn gives the crust back" (evenings: [List<(u8, u16)>; 3]) {
  set_time_limit(300s)
  var crust = Crust()
  for evening, dabs in evenings {
    for (place, amount) in dabs {
      crust.lay((site_count - 1) * (place % 8) / 7, amount, evening)
    }
  }

  var again = Crust()
  for evening in 0..3 { expect Stratum.of(crust, evening).lay_on(edit again) }

  expect again == crust
}

test "a stratum that runs off the sheet is refused" {
  var crust = Crust()
  last = Dab { skipped: site_count - 1, amount: 1 }
  expect not Stratum { evening: 0, dabs: [last, Dab { skipped: 0, amount: 1 }] }.lay_on(edit crust)
}
