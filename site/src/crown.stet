// The top of the candle as a smooth shape on the sheet.
import math { tau }
import shading { floor, modulo }
import ./candle { Candle, post_count }

pub data Crown { posts_y: [F32; post_count], pool_y: F32 }

pub fn Crown.of(burning: Candle) -> Crown {
  var posts_y = [F32(0); post_count]
  for post in 0..post_count { posts_y[post] = candle.y_of(burning.rim[post]) }
  Crown { posts_y, pool_y: candle.y_of(burning.level()) }
}

// The rim is a curve that rounds off the tops of the posts.
pub fn Crown.rim_y(self, angle: F32) -> F32 {
  place = modulo(angle, tau) / tau * F32(post_count) + 0.5
  nearest = floor(place).to_int_clamped(0, post_count)
  t = place - floor(place)
  before = @posts_y[(nearest + post_count - 1) % post_count]
  here = @posts_y[nearest % post_count]
  after = @posts_y[(nearest + 1) % post_count]
  here + (before - here) * (1 - t) * (1 - t) / 2 + (after - here) * t * t / 2
}

test "a notch in the first post dips the rim on both sides of the seam" {
  var notched = Candle()
  notched.melt_rim(0, 4 * candle.post_per_mm)
  crown = Crown.of(notched)
  expect crown.rim_y(0) == 3 and crown.rim_y(3) == 0
  expect crown.rim_y(0.1) > 2 and (crown.rim_y(-0.1) - crown.rim_y(0.1)).abs() < 0.001
}
