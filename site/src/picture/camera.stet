// Chooses the part of the world that the window shows, and glides from one view to the next.
import shading { Camera2d, Vec2, exp, mix, saturate, sqrt, vec2 }
import ../bottle
import ../sheet { mouth_y, table_y }

const slicing_seconds: F32 = 1.8

// A span is the y at the top of the window, and the height that's shown.
const whole_span = vec2(-48, 295)

// `cut` goes from 0 to 1 as the knife comes down.
pub type Camera {
  pub is_close: Bool = false,
  pub is_slicing: Bool = false,
  span: Vec2 = whole_span,
  cut: F32 = 0,
}

pub fn Camera.new() -> Camera { Camera {} }

pub fn Camera.glide(edit self, pool_y: F32, seconds: F32) {
  wanted = match (@is_slicing, @is_close) {
    (false, false) => whole_span
    (false, true) => vec2(pool_y * 0.85 - 38, 175)
    (true, false) => vec2(mouth_y - 18, 198)
    (true, true) => vec2(mouth_y - 8, 110)
  }

  @span = wanted.mix(@span, exp(-seconds * 4))
  @cut = saturate(@cut + seconds / slicing_seconds * (if @is_slicing { 1 } else { -3 }))
}

// The bottle is shown cut open above this.
pub fn Camera.knife_y(self) -> F32 { mix(mouth_y - 30, table_y + 30, @cut) }

// `aspect` is the window's width over its height. A narrow window draws back until the whole mound
// fits, whose wax is `thickest` at its thickest.
pub fn Camera.view(self, aspect: F32, thickest: F32) -> Camera2d {
  least_width = 2 * (bottle.shoulder_radius + max(thickest + 12, 38)) * sqrt(@span.y / whole_span.y)
  size = vec2(aspect, 1) * max(@span.y, least_width / aspect)
  Camera2d { top_left: vec2(0, @span.x + @span.y / 2) - size / 2, size }
}
