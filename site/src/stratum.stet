// All the wax that set on one evening, which is the form that a crust is kept in. Laying each
// evening's in turn on bare glass gives the crust back.
import bytes { Bytes }
import ./crust { Crust, Layer, Pile, bands_are_layers, is_layered }
import ./sheet { candle_sites, site_count }

// `amount` micrograms, at the site that comes after `skipped` others which got none.
pub data Dab { skipped: u32, amount: u32 }

// The dabs are in the order of their sites.
pub data Stratum is Bytes { evening: Size, dabs: List<Dab> }

// The site after the last dab's.
pub spec fn end_of(dabs: [Dab]) -> Int { dabs.sum(dab => dab.skipped + 1) }

pub spec fn amount_at(dabs: [Dab], site: Int) -> Int {
  claim result >= 0
  claim if site >= end_of(dabs) { result == 0 }

  last = dabs.last() else return 0
  if site == end_of(dabs) - 1 { last.amount } else { amount_at(dabs[..dabs.size - 1], site) }
}

pub spec fn laid_on(pile: Pile, evening: Int) -> Int {
  pile.amount_after(evening) - pile.amount_after(evening - 1)
}

// Whether it has just what that evening left at each site.
pub spec fn is_stratum_of(stratum: Stratum, crust: Crust, evening: Int) -> Bool {
  stratum.evening == evening
    and end_of(stratum.dabs) <= site_count
    and every site in 0..site_count {
      amount_at(stratum.dabs, site) == laid_on(crust.piles[site], evening)
    }
}

pub fn Stratum.of(crust: Crust, evening: Size) -> Stratum {
  proved require any latest: Size {
    every pile in crust.piles { is_layered(pile, latest) }
  }

  claim is_stratum_of(result, crust, evening)

  var dabs = List<Dab>(), next = 0
  for site, pile in crust.piles {
    invariant next == end_of(dabs) and next <= site
    invariant every done in 0..site { amount_at(dabs, done) == laid_on(crust.piles[done], evening) }

    // Most piles have nothing this new, which is quick to see.
    if pile.layers.is_empty() or pile.layers[pile.layers.size - 1].evening < evening { continue }
    amount = pile.amount_after(evening) - pile.amount_after(evening - 1)
    if amount == 0 { continue }
    dabs.push(Dab { skipped: u32(site - next), amount: u32(amount) })
    next = site + 1
  }

  Stratum { evening, dabs }
}

pub fn Stratum.is_below_candle(self) -> Bool {
  @dabs.is_empty() or @dabs[0].skipped >= candle_sites
}

// Whether the pile is the earlier one, with this much more in a layer of its own.
pub spec fn is_topped(pile: Pile, earlier: Pile, amount: Int, evening: Size) -> Bool {
  pile.amount == earlier.amount + amount
    and if amount == 0 {
      pile.layers == earlier.layers
    } else {
      pile.layers == earlier.layers + [Layer { evening, from: earlier.amount }]
    }
}

pub spec fn is_laid_on(stratum: Stratum, earlier: Crust, crust: Crust) -> Bool {
  every site in 0..site_count {
    is_topped(
      crust.piles[site],
      earlier.piles[site],
      amount_at(stratum.dabs, site),
      stratum.evening,
    )
  }
}

// Returns false if it runs off the end of the sheet.
pub fn Stratum.lay_on(self, edit crust: Crust) -> Bool {
  proved require every pile in crust.piles { is_layered(pile, @evening - 1) }
  claim result == (end_of(@dabs) <= site_count)
  claim every pile in crust.piles { is_layered(pile, @evening) }
  claim if result { is_laid_on(self, old crust, crust) }

  var next = 0
  for k, dab in @dabs {
    invariant next == end_of(@dabs[..k]) and 0 <= next <= site_count
    invariant every site in 0..site_count {
      is_topped(crust.piles[site], (old crust.piles)[site], amount_at(@dabs[..k], site), @evening)
    }

    site = next + dab.skipped
    if site >= site_count { return false }
    crust.lay(site, dab.amount, @evening)
    next = site + 1
  }

  true
}

// Whether the pile is as the whole one was at the end of an evening.
spec fn is_as_after(pile: Pile, whole: Pile, evening: Int) -> Bool {
  pile.amount == whole.amount_after(evening)
    and pile.layers.is_prefix_of(whole.layers)
    and every k, layer in whole.layers { (k < pile.layers.size) == (layer.evening <= evening) }
}

pub spec fn was_once(whole: Crust, crust: Crust, evening: Int) -> Bool {
  every site in 0..site_count { is_as_after(crust.piles[site], whole.piles[site], evening) }
}

// So laying every stratum in turn gives the whole crust.
pub proof fn laying_adds_an_evening(
  stratum: Stratum,
  earlier: Crust,
  crust: Crust,
  whole: Crust,
  latest: Size,
) {
  require every pile in whole.piles { is_layered(pile, latest) }
  require is_stratum_of(stratum, whole, stratum.evening) and is_laid_on(stratum, earlier, crust)
  require was_once(whole, earlier, stratum.evening - 1)
  claim was_once(whole, crust, stratum.evening)
}
