test "a pile keeps one layer for each evening that reached it" {
  var crust = Crust()
  site = sheet.site_at(7, 300)
  crust.lay(site, 40, 0)
  crust.lay(site, 2, 0)
  crust.lay(site, 0, 1)
  crust.lay(site, 100, 2)

  pile = crust.piles[site]
  expect pile.layers == [Layer { evening: 0, from: 0 }, Layer { evening: 2, from: 42 }]
  expect [-1, 0, 1, 2].map(evening => pile.amount_after(evening)) == [0, 42, 42, 142]
}

test "wax on the candle melts off whole, and the rest is left" {
  var crust = Crust()
  crust.lay(candle_sites - 1, 30, 0)
  crust.lay(candle_sites, 500, 0)
  expect crust.melt(candle_sites - 1) == 30
  expect crust.piles[candle_sites - 1] == Pile {}
  expect crust.weight == 500
}
