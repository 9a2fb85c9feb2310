// One candle, in whole micrograms of wax. Seen from above, it's a ring of equal posts, which make
// the rim, around a core that covers as much ground as all of them together. The pool lies on the
// core. So a post's wax is also its height, and the core's and the pool's are shared out among
// `post_count` to give theirs.
import bytes { Bytes }
import math { tau }
import shading { modulo }
import ./sheet

pub const post_count = 24
pub const full_post = 500_000
pub const full_weight = 2 * post_count * full_post

// A post holds this much wax for each millimeter of its height.
pub const post_per_mm = 8000
pub const radius: F32 = 11

pub type Post = Int where 0 <= it < post_count

// How far surface tension lets the pool stand above the rim, which is 2.25 millimeters at most.
pub type Bulge = Int where 0 <= it <= post_per_mm * 9 / 4

// The wax that has left the pool, and the post that it ran over.
pub data Spill { post: Post, amount: Size }

pub type Candle { pub readonly rim: List<Size>, pub readonly core: Size, pub readonly pool: Size }
  where rim.size == post_count

pub Candle is Bytes

pub fn angle_of(post: Post) -> F32 { F32(post) * tau / F32(post_count) }

// Halfway between two posts, this is either of them.
pub fn post_nearest(angle: F32) -> Post {
  (modulo(angle, tau) / tau * F32(post_count)).round().to_int_clamped(0, post_count) % post_count
}

expect post_nearest(0.13) == 0 and post_nearest(0.14) == 1 and post_nearest(2.5 * tau) == 12
expect post_nearest(-0.13) == 0 and post_nearest(-0.14) == 23

// Where on the sheet the top of a post is, if it holds this much wax.
pub fn y_of(height: Int) -> F32 { sheet.mouth_y - F32(height) / F32(post_per_mm) }

pub fn Candle.new() -> Candle {
  claim result.unburned() == full_weight and result.pool == 0

  Candle { rim: List.filled(post_count, full_post), core: post_count * full_post, pool: 0 }
}

pub fn Candle.unburned(self) -> Int { @core + @rim.sum() }

pub fn Candle.weight(self) -> Int { @unburned() + @pool }

// The height of the pool's bottom, to compare with a post's.
pub fn Candle.floor(self) -> Int { @core / post_count }

// The height of the pool's surface, to compare with a post's.
pub fn Candle.level(self) -> Int { (@core + @pool) / post_count }

pub fn Candle.height_above_floor(self, post: Post) -> Size { max(@rim[post] - @floor(), 0) }

// Whether no liquid stands more than `bulge` above any part of the rim.
pub spec fn holds_pool(candle: Candle, bulge: Int) -> Bool {
  candle.pool == 0
    or every height in candle.rim { (candle.core + candle.pool) / post_count <= height + bulge }
}

// If several posts are equally low, this is the first of them.
pub fn Candle.lowest_post(self) -> Post {
  claim every height in @rim { @rim[result] <= height }

  var lowest: Post = 0
  for post in 0..post_count {
    if @rim[post] < @rim[lowest] { lowest = post }
  }

  lowest
}

pub fn Candle.melt_core(edit self, most: Size) {
  claim @weight() == old @weight()
  claim @core == max(old @core - most, 0) and @rim == old @rim

  melted = min(most, @core)
  @core -= melted
  @pool += melted
}

pub fn Candle.melt_rim(edit self, post: Post, most: Size) {
  claim @weight() == old @weight()
  claim @rim[post] == max(old @rim[post] - most, 0) and @core == old @core
  claim every other in 0..post_count { other == post or @rim[other] == (old @rim)[other] }

  melted = min(most, @rim[post])
  @rim[post] -= melted
  @pool += melted
}

// Takes wax up the wick, and returns how much there was to take.
pub fn Candle.draw_from_pool(edit self, most: Size) -> Size {
  claim result == min(most, old @pool) and @pool == old @pool - result
  claim @unburned() == old @unburned()

  drawn = min(most, @pool)
  @pool -= drawn
  drawn
}

pub fn Candle.add_to_pool(edit self, amount: Size) {
  claim @pool == old @pool + amount and @unburned() == old @unburned()

  @pool += amount
}

pub fn Candle.would_spill(self, bulge: Bulge) -> Bool {
  claim result == not holds_pool(self, bulge)

  @pool > 0 and @level() - @rim[@lowest_post()] > bulge
}

// Surface tension lets the pool stand as much as `bulge` above the rim. Past that, it breaks.
pub fn Candle.spill(edit self, bulge: Bulge) -> Spill? {
  // It spills just when it stands too high above some part of the rim.
  claim (result is not none)
    == (old @pool > 0 and any height in @rim { old @level() > height + bulge })

  // It leaves by the lowest point, and drains down to that point unless it runs dry first.
  claim if result is some(spilled) {
    (every height in @rim { @rim[spilled.post] <= height })
      and @pool == old @pool - spilled.amount
      and @level() == max(@rim[spilled.post], @floor())
  } else {
    @pool == old @pool
  }

  // No liquid is left towering over a gap, and nothing solid is carried off.
  claim holds_pool(self, bulge)
  claim @rim == old @rim and @core == old @core

  if not @would_spill(bulge) { return none }
  post = @lowest_post()
  amount = min(@pool, @core + @pool - @rim[post] * post_count)
  @pool -= amount
  Spill { post, amount }
}
