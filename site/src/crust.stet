// The wax that has set, in whole micrograms. Each site of the sheet has a pile, which grows
// outward and remembers the evening on which each part of it was laid.
import ./sheet { CandleSite, Site, candle_sites, site_count }

// A layer begins `from` micrograms out from the glass, and ends where the next one begins.
pub data Layer { evening: Size, from: Size }

pub data Pile { amount: Size = 0, layers: List<Layer> = [] }

// Whether all the wax of the earlier pile is still at the same depth, in the same layer.
pub spec fn is_built_on(pile: Pile, earlier: Pile) -> Bool {
  pile.amount >= earlier.amount
    and pile.layers.size >= earlier.layers.size
    and every k in 0..pile.layers.size {
      if k < earlier.layers.size {
        pile.layers[k] == earlier.layers[k]
      } else {
        pile.layers[k].from >= earlier.amount
      }
    }
}

// Whether all the wax that has been added to the earlier pile is in layers of `evening` or later.
// If the earlier pile's outermost layer is older than that, it has to end where it did.
pub spec fn has_grown_since(pile: Pile, earlier: Pile, evening: Int) -> Bool {
  (every k in earlier.layers.size..pile.layers.size { pile.layers[k].evening >= evening })
    and ((earlier.layers.last() is some(outermost) and outermost.evening >= evening)
      or (pile.layers.get(earlier.layers.size)?.from else pile.amount) == earlier.amount)
}

// Whether the layers fill the pile from the glass outward, each with some wax, and each from a
// later evening than those under it, up to `latest`.
pub spec fn is_layered(pile: Pile, latest: Int) -> Bool {
  (pile.layers.first()?.from else pile.amount) == 0
    and (every layer in pile.layers { layer.evening <= latest and layer.from < pile.amount })
    and every outer in 0..pile.layers.size {
      every inner in 0..outer {
        pile.layers[inner].evening < pile.layers[outer].evening
          and pile.layers[inner].from < pile.layers[outer].from
      }
    }
}

// How much of the pile had been laid by the end of an evening.
pub fn Pile.amount_after(self, evening: Int) -> Size {
  @layers.get(@layers.partition_point(layer => layer.evening <= evening))?.from else @amount
}

// A slice draws an evening's band from the amount before that evening to the amount after it.
pub proof fn bands_are_layers(pile: Pile, latest: Size, evening: Size) {
  require is_layered(pile, latest)

  // Bands run outward in order, and stay within the wax.
  claim pile.amount_after(evening - 1) <= pile.amount_after(evening) <= pile.amount
  claim pile.amount_after(-1) == 0 and pile.amount_after(latest) == pile.amount

  // An evening has a band just if it left wax here, and the band begins and ends with that wax.
  claim (pile.amount_after(evening - 1) < pile.amount_after(evening))
    == (any layer in pile.layers { layer.evening == evening })
  claim every k, layer in pile.layers {
    if layer.evening == evening {
      pile.amount_after(evening - 1) == layer.from
        and pile.amount_after(evening) == (pile.layers.get(k + 1)?.from else pile.amount)
    }
  }
}

pub type Crust { pub readonly piles: List<Pile>, pub readonly weight: Size }
  where piles.size == site_count
  claim @weight == @piles.sum(pile => pile.amount)

// Whether all the wax that had set below the candle has stayed put, and no evening before this one
// has gained any.
pub spec fn preserves(crust: Crust, earlier: Crust, evening: Int) -> Bool {
  every site in candle_sites..site_count {
    is_built_on(crust.piles[site], earlier.piles[site])
      and has_grown_since(crust.piles[site], earlier.piles[site], evening)
  }
}

pub fn Crust.new() -> Crust {
  claim result.weight == 0

  Crust { piles: List.filled(site_count, Pile {}), weight: 0 }
}

pub fn Crust.lay(edit self, site: Site, amount: Size, evening: Size) {
  claim @weight == old @weight + amount
  claim @piles[site].amount == old @piles[site].amount + amount
  claim if amount > 0 { @piles[site].layers.last()?.evening == evening }
  claim every other in 0..site_count { other == site or @piles[other] == (old @piles)[other] }
  claim preserves(self, old self, evening)

  if amount == 0 { return }
  edit pile = @piles[site]
  if pile.layers.last()?.evening != evening {
    pile.layers.push(Layer { evening, from: pile.amount })
  }

  pile.amount += amount
  @weight += amount
}

// Clears a site on the side of the candle, and returns what it held. No other site can be cleared.
pub fn Crust.melt(edit self, site: CandleSite) -> Size {
  claim result == old @piles[site].amount and @weight == old @weight - result
  claim every other in 0..site_count { other == site or @piles[other] == (old @piles)[other] }

  melted = @piles[site].amount
  if melted > 0 { @piles[site] = Pile {} }
  @weight -= melted
  melted
}
