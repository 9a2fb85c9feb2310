// All the wax that set on one evening, which is the form that a crust is kept in. Laying each
// evening's in turn on bare glass gives the crust back.
import bytes { Bytes }
import ./crust { Crust }
import ./sheet { candle_sites, site_count }

// `amount` micrograms, at the site that comes after `skipped` others which got none.
pub data Dab { skipped: u32, amount: u32 }

// The dabs are in the order of their sites.
pub data Stratum is Bytes { evening: Size, dabs: List<Dab> }

pub fn Stratum.of(crust: Crust, evening: Size) -> Stratum {
  var dabs = List<Dab>(), next = 0
  for site, pile in crust.piles {
    // Most piles have nothing this new, which is quick to see.
    if pile.layers.is_empty() or pile.layers[pile.layers.size - 1].evening < evening { continue }
    amount = pile.amount_after(evening) - pile.amount_after(evening - 1)
    if amount == 0 { continue }
    dabs.push(Dab { skipped: u32(site - next), amount: u32(amount) })
    next = site + 1
  }

  Stratum { evening, dabs }
}

pub fn Stratum.is_below_candle(self) -> Bool {
  @dabs.is_empty() or @dabs[0].skipped >= candle_sites
}

// Returns false if it runs off the end of the sheet.
pub fn Stratum.lay_on(self, edit crust: Crust) -> Bool {
  var next = 0
  for dab in @dabs {
    site = next + dab.skipped
    if site >= site_count { return false }
    crust.lay(site, dab.amount, @evening)
    next = site + 1
  }

  true
}
