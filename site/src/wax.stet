// The account of all the wax that has been brought to one bottle. Other modules decide when wax
// melts, runs and sets, but they can only move it by these methods, so none is ever made or lost.
import ./candle { Bulge, Candle, Post, Spill, full_weight, holds_pool }
import ./crust { Crust, has_grown_since, is_layered, preserves }
import ./drip { Drip, Motion }
import ./sheet { CandleSite, Site }

// `evening` counts the candles before this one.
pub type Wax {
  pub readonly evening: Size = 0,
  pub readonly candle: Candle,
  pub readonly burned: Size = 0,
  pub readonly drips: List<Drip> = [],
  pub readonly crust: Crust,
}
  // All wax is unburned, burned, running or set, and the total never drifts.
  claim @candle.unburned() + @burned + @candle.pool + @drips.sum(it => it.amount) + @crust.weight
    == (@evening + 1) * full_weight
  // What has burned never comes back, and melted wax never becomes candle again.
  claim every method { @burned >= old @burned }
  claim every method except [burn] { @burned == old @burned }
  claim every method except [replace_candle] {
    @evening == old @evening and @candle.unburned() <= old @candle.unburned()
  }
  // Wax leaves the candle only by burning or by a spill, and only a spill begins a drip.
  claim every method except [burn, spill] {
    @candle.unburned() + @candle.pool >= old @candle.unburned() + old @candle.pool
  }
  claim every method except [spill] { @drips.size <= old @drips.size }
  // Older wax is always nearer the glass.
  claim every pile in @crust.piles { is_layered(pile, @evening) }
  // Wax that has set below the candle stays put, and only this evening's layer grows.
  claim every method { preserves(@crust, old @crust, old @evening) }

// In micrograms. The pool counts as running.
pub data Tally { unburned: Int, burned: Int, running: Int, set: Int }

pub fn Tally.total(self) -> Int { @unburned + @burned + @running + @set }

pub fn Wax.new() -> Wax { Wax { candle: Candle(), crust: Crust() } }

// Puts a kept account together again, unless it doesn't add up.
pub fn Wax.restored(
  evening: Size,
  take candle: Candle,
  burned: Size,
  take drips: List<Drip>,
  take crust: Crust,
) -> Wax? {
  proved require every pile in crust.piles { is_layered(pile, evening) }
  claim (result is not none)
    == (candle.weight() + burned + drips.sum(it => it.amount) + crust.weight
      == (evening + 1) * full_weight)
  claim if result is some(wax) {
    identical(
      (wax.evening, wax.candle, wax.burned, wax.drips, wax.crust),
      (evening, candle, burned, drips, crust),
    )
  }

  // A damaged amount may be enormous.
  running = drips.sum(it => i128(it.amount))
  if running + candle.weight() + burned + crust.weight != (evening + 1) * full_weight {
    return none
  }

  Wax { evening, candle, burned, drips, crust }
}

pub fn Wax.tally(self) -> Tally {
  claim result.unburned + result.burned + result.running + result.set
    == (@evening + 1) * full_weight
  claim result.unburned == @candle.core + @candle.rim.sum() and result.burned == @burned
  claim result.running == @candle.pool + @drips.sum(it => it.amount)
  claim result.set == @crust.piles.sum(pile => pile.amount)

  Tally {
    unburned: @candle.unburned(),
    burned: @burned,
    running: @candle.pool + @drips.sum(it => it.amount),
    set: @crust.weight,
  }
}

// Whether the candle is all gone, and its last drip has set.
pub fn Wax.is_spent(self) -> Bool { @candle.weight() == 0 and @drips.is_empty() }

// This does nothing until the last candle is spent, so evenings never mix.
pub fn Wax.replace_candle(edit self) {
  claim @evening == old @evening + (if old @is_spent() { 1 } else { 0 })
  claim identical(@crust, old @crust)

  if not @is_spent() { return }
  @candle = Candle()
  @evening += 1
}

// ## In the candle

pub fn Wax.melt_core(edit self, most: Size) { @candle.melt_core(most) }

pub fn Wax.melt_rim(edit self, post: Post, most: Size) { @candle.melt_rim(post, most) }

// Wax that set on the candle's own side goes back to the pool when the flame comes down to it.
pub fn Wax.melt_side(edit self, site: CandleSite) { @candle.add_to_pool(@crust.melt(site)) }

pub fn Wax.burn(edit self, most: Size) {
  claim @burned == old @burned + min(most, old @candle.pool)

  @burned += @candle.draw_from_pool(most)
}

// This is the only way that a drip begins.
pub fn Wax.spill(edit self, bulge: Bulge) -> Spill? {
  claim if result is some(spilled) {
    spec sill = @candle.rim[spilled.post]
    (every height in @candle.rim { sill <= height })
      and @drips.size == old @drips.size + 1
      and identical(@drips[@drips.size - 1].motion, Motion.over_rim(spilled.post, sill))
      and @drips[@drips.size - 1].amount == old @candle.pool - @candle.pool
  } else {
    identical(@drips, old @drips)
  }

  // It spills just when it stands too high, and no liquid is left towering over a gap.
  claim (result is none) == holds_pool(old @candle, bulge)
  claim holds_pool(@candle, bulge)
  claim if result is not none { holds_pool(@candle, 0) }

  spilled = try @candle.spill(bulge)
  motion = Motion.over_rim(spilled.post, @candle.rim[spilled.post])
  @drips.push(Drip { amount: spilled.amount, motion })
  spilled
}

// ## On the way down

pub fn Wax.move_drip(edit self, index: Size, motion: Motion) { @drips[index].motion = motion }

// Sets some of a drip's wax at a site.
pub fn Wax.set(edit self, index: Size, site: Site, most: Size) {
  claim @crust.piles[site].amount
    == old @crust.piles[site].amount + min(most, old @drips[index].amount)
  claim every other in 0..sheet.site_count {
    other == site or @crust.piles[other] == (old @crust.piles)[other]
  }

  // It joins this evening's layer, and no earlier one.
  claim if min(most, old @drips[index].amount) > 0 {
    @crust.piles[site].layers.last()?.evening == @evening
  }

  claim has_grown_since(@crust.piles[site], (old @crust.piles)[site], @evening)

  amount = min(most, @drips[index].amount)
  @drips[index].amount -= amount
  @crust.lay(site, amount, @evening)
}

pub fn Wax.merge_drips(edit self, from: Size, into: Size) {
  amount = replace(edit @drips[from].amount, 0)
  @drips[into].amount += amount
}

pub fn Wax.forget_empty_drips(edit self) { @drips.retain(it => it.amount > 0) }
