// What the flame does to the candle: it sinks the pool, wears down the rim that it leans toward,
// and burns a share of the wax.
import random { Rng }
import shading { Vec2, direction, exp }
import ./candle { Bulge, Candle, Post, holds_pool, post_count, post_per_mm }
import ./crown { Crown }
import ./crust { preserves }
import ./drip { Drip }
import ./sheet { CandleSite }
import ./wax { Wax }

// The pool's floor sinks by this many millimeters a second, so a candle lasts about a minute.
const sinking: F32 = 1

// In still air, the rim keeps pace with the floor once it stands this many millimeters above it.
const calm_rim: F32 = 4.5
const micrograms_burned_a_second: F32 = 100_000

// Hot wax deepens the notch that it runs through, so the next spill tends to follow it.
const scouring = post_per_mm / 8

const nick_depth = 5 * post_per_mm

// `bulge` is how far the pool can rise over the rim before its next spill. The candle's side is
// melted a few lanes at each step, beginning with `next_lane`.
pub type Melting { bulge: Bulge = post_per_mm / 2, next_lane: FirstLane = 0, rng: Rng }

pub type FirstLane = Int where 0 <= it <= sheet.wall_lanes - lanes_melted_a_step

pub fn Melting.new(seed: u32) -> Melting { Melting { rng: random.stream(seed, 0) } }

// A Melting as it's kept. Spills that are yet to come are left to chance, from a new seed.
pub data KeptMelting { bulge: Bulge, next_lane: FirstLane, seed: u64 }

pub fn Melting.kept(self) -> KeptMelting {
  var rng = copy @rng
  KeptMelting { bulge: @bulge, next_lane: @next_lane, seed: rng.next() }
}

pub fn Melting.restored(kept: KeptMelting) -> Melting {
  Melting { bulge: kept.bulge, next_lane: kept.next_lane, rng: random.new(kept.seed) }
}

pub spec fn is_at_lowest_post(drip: Drip, burning: Candle) -> Bool {
  any post in 0..post_count {
    identical(drip.motion.angle, candle.angle_of(post))
      and every height in burning.rim { burning.rim[post] <= height }
  }
}

// `lean` points at the angle on the sheet that the flame leans toward, and is up to 1 long.
pub fn Melting.step(edit self, edit wax: Wax, lean: Vec2, seconds: F32) {
  claim preserves(wax.crust, old wax.crust, wax.evening)
  claim wax.evening == old wax.evening and wax.burned >= old wax.burned
  claim wax.candle.unburned() <= old wax.candle.unburned()

  // The pool ends each step within what its rim can hold, and any new drip is at the lowest post.
  claim holds_pool(wax.candle, @bulge)
  claim every k in old wax.drips.size..wax.drips.size {
    is_at_lowest_post(wax.drips[k], wax.candle)
  }

  // A candle that's gone leaves no wax standing in the air.
  claim if wax.candle.weight() == 0 {
    every site in 0..sheet.candle_sites { wax.crust.piles[site].amount == 0 }
  }

  wax.melt_core(wax_in_height(sinking * seconds) * post_count)
  for post in 0..post_count {
    wax.melt_rim(post, wax_in_height(rim_speed(wax.candle, post, lean) * seconds))
  }

  @melt_side(edit wax)
  wax.burn((micrograms_burned_a_second * seconds).to_int_clamped(0, candle.full_weight))
  @spill(edit wax)

  // With nothing left to stand on, the last of the candle's side falls in and runs off.
  if wax.candle.weight() == 0 {
    melt_whole_side(edit wax)
    @spill(edit wax)
  }
}

// Whether just this post has gone down, by five millimeters or to the floor if that was nearer.
pub spec fn is_nicked(now: Candle, earlier: Candle, post: Post) -> Bool {
  height = earlier.rim[post]
  now.core == earlier.core
    and now.rim[post] == max(height - 5 * post_per_mm, min(height, earlier.core / post_count))
    and every other in 0..post_count { other == post or now.rim[other] == earlier.rim[other] }
}

// Presses one post down into the pool.
pub fn Melting.nick(edit self, edit wax: Wax, post: Post) {
  claim is_nicked(wax.candle, old wax.candle, post)
  claim preserves(wax.crust, old wax.crust, wax.evening)
  claim wax.evening == old wax.evening and wax.burned == old wax.burned

  // The pool stays within what its rim can hold, and any new drip is at the lowest post.
  claim holds_pool(wax.candle, @bulge) or identical(wax, old wax)
  claim every k in old wax.drips.size..wax.drips.size {
    is_at_lowest_post(wax.drips[k], wax.candle)
  }

  pressed = min(nick_depth, wax.candle.height_above_floor(post))
  if pressed == 0 { return }
  wax.melt_rim(post, pressed)

  // A few quick presses take the rim down by more rows than a step looks at.
  melt_above_rim(edit wax, 0, sheet.wall_lanes, sheet.candle_rows)

  // The candle may be blown out before its next step, so the spill can't wait for that. It doesn't
  // scour the rim, which has gone as far down as one press may take it.
  if wax.spill(@bulge) is none { return }

  // The pool has drained, so it's within whatever bulge comes next.
  prove holds_pool(wax.candle, 0)
  @vary_bulge()
}

// Whether all that has changed is the wax on the candle's side, and the pool.
spec fn has_only_lost_side(wax: Wax, earlier: Wax) -> Bool {
  wax.evening == earlier.evening
    and wax.burned == earlier.burned
    and wax.candle.rim == earlier.candle.rim
    and wax.candle.core == earlier.candle.core
    and identical(wax.drips, earlier.drips)
    and every site in sheet.candle_sites..sheet.site_count {
      wax.crust.piles[site] == earlier.crust.piles[site]
    }
}

fn melt_whole_side(edit wax: Wax) {
  claim every site in 0..sheet.candle_sites { wax.crust.piles[site].amount == 0 }
  claim has_only_lost_side(wax, old wax)

  for site in 0..sheet.candle_sites { wax.melt_side(site) }
}

fn wax_in_height(millimeters: F32) -> Size {
  (millimeters * F32(post_per_mm)).to_int_clamped(0, candle.full_post)
}

// A tall post stands nearer to the flame, and so melts faster. When the core has gone, the flame
// gutters and takes down what's left.
fn rim_speed(burning: Candle, post: Post, lean: Vec2) -> F32 {
  facing = lean.dot(direction(candle.angle_of(post)))
  under_tip = max(facing / max(lean.length(), 0.01), 0).powi(20) * lean.length().powi(4)
  exposure = exp(facing * 0.9) + under_tip * 3
  height = F32(burning.rim[post] - burning.floor()) / F32(post_per_mm)
  guttering: F32 = if burning.core == 0 { 1 } else { 0 }
  sinking * (exposure * height / calm_rim + guttering)
}

fn Melting.spill(edit self, edit wax: Wax) {
  claim holds_pool(wax.candle, @bulge)
  claim every k in old wax.drips.size..wax.drips.size {
    is_at_lowest_post(wax.drips[k], wax.candle)
  }

  claim wax.candle.unburned() <= old wax.candle.unburned()
  claim identical(wax.crust, old wax.crust) and wax.drips.size >= old wax.drips.size
  claim every k in 0..old wax.drips.size { identical(wax.drips[k], (old wax.drips)[k]) }

  spilled = wax.spill(@bulge) else return
  wax.melt_rim(spilled.post, min(scouring, wax.candle.height_above_floor(spilled.post)))

  // What's scoured from the notch is too little to spill again.
  prove every height in wax.candle.rim { wax.candle.rim[spilled.post] <= height }
  prove wax.candle.pool == 0 or wax.candle.level() <= wax.candle.rim[spilled.post] + 2 * scouring
  @vary_bulge()
}

fn Melting.vary_bulge(edit self) {
  @bulge = post_per_mm / 4 + @rng.below(1 + @rng.below(2 * post_per_mm))
}

const lanes_melted_a_step = 32

// The flame can't sink the rim by this many rows before a lane's turn comes again.
const rows_melted = 12

fn Melting.melt_side(edit self, edit wax: Wax) {
  claim has_only_lost_side(wax, old wax)

  melt_above_rim(edit wax, @next_lane, lanes_melted_a_step, rows_melted)
  @next_lane = (@next_lane + lanes_melted_a_step) % sheet.wall_lanes
}

// Melts what has set on the candle's side, in some lanes and up to some rows above the rim.
fn melt_above_rim(edit wax: Wax, first_lane: FirstLane, lanes: Size, rows: Size) {
  claim has_only_lost_side(wax, old wax)

  crown = Crown.of(wax.candle)
  for lane in first_lane..first_lane + lanes {
    invariant has_only_lost_side(wax, old wax)

    rim_row = sheet.row_at(crown.rim_y(sheet.middle_of_lane(lane)))
    for row in max(rim_row - rows, 0)..rim_row {
      wax.melt_side(CandleSite(sheet.site_at(lane, row)))
    }
  }
}
