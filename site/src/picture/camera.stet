// Chooses the part of the world that the window shows, and glides from one view to the next.
import shading { Camera2d, Vec2, exp, mix, saturate, sqrt, vec2 }
import ../bottle
import ../sheet { mouth_y, table_y }
import ./area { Area }
import ./clearing { gap }
import ./layout { Layout }

const slicing_seconds: F32 = 1.8

// A span is the y at the top of the window, and the height that's shown.
const whole_span = vec2(-48, 295)

// `cut` goes from 0 to 1 as the knife comes down. `opening` and `closeness` glide between 0 and 1,
// after `is_slicing` and `is_close`. The slice is fitted into `clearing`, which is in pixels.
pub type Camera {
  pub is_close: Bool = false,
  pub readonly is_slicing: Bool = false,
  span: Vec2 = whole_span,
  cut: F32 = 0,
  opening: F32 = 0,
  closeness: F32 = 0,
  faces: Layout = layout.bare,
  clearing: Area = Area { low: vec2(0, 0), high: vec2(1, 1) },
}

// What one frame shows, in millimeters. The bottle is cut open above `knife_y`. `upright` and
// `level` are where the slice's faces lie, with their margins. A bottle that's cut fades out over
// `fringe` as it leaves the `clearing`.
pub data Shot {
  view: Camera2d,
  knife_y: F32,
  upright: Area,
  level: Area,
  level_axis: Vec2,
  clearing: Area,
  fringe: F32,
}

pub fn Camera.new() -> Camera { Camera {} }

// A slice begins with all of it in view.
pub fn Camera.start_or_stop_slicing(edit self) {
  @is_slicing = not @is_slicing
  if @is_slicing { @is_close = false }
}

pub fn Camera.glide(edit self, pool_y: F32, faces: Layout, free: Area, seconds: F32) {
  share = 1 - exp(-seconds * 4)
  @span = @span.mix(if @is_close { vec2(pool_y * 0.85 - 38, 175) } else { whole_span }, share)
  @opening = mix(@opening, if @is_slicing { 1 } else { 0 }, share)
  @closeness = mix(@closeness, if @is_close { 1 } else { 0 }, share)
  @faces = @faces.following(faces, share)
  if @is_slicing { @clearing = free }
  @cut = saturate(@cut + seconds / slicing_seconds * (if @is_slicing { 1 } else { -3 }))
}

// `window` is its size in pixels, and the mound's wax is `thickest` at its thickest.
pub fn Camera.shot(self, window: Vec2, thickest: F32) -> Shot {
  level_axis = @faces.level_axis(@clearing.size().x > @clearing.size().y)
  upright = @faces.upright.grown(layout.margin)
  level = @faces.level.grown(layout.margin).moved(level_axis)
  shoulders = Area {
    low: vec2(@faces.upright.low.x, mouth_y - 8),
    high: vec2(@faces.upright.high.x, mouth_y + 102),
  }

  sliced = @fitting(upright.joined(level), window).mix(@fitting(shoulders, window), @closeness)
  seen = @uncut_view(window.x / window.y, thickest).mix(sliced, @opening)
  pixel = seen.size().y / window.y
  Shot {
    view: Camera2d { top_left: seen.low, size: seen.size() },
    knife_y: mix(mouth_y - 30, table_y + 30, @cut),
    upright,
    level,
    level_axis,
    clearing: Area { low: @clearing.low * pixel, high: @clearing.high * pixel }.moved(seen.low),
    fringe: gap * pixel,
  }
}

// A narrow window draws back until the whole mound fits.
fn Camera.uncut_view(self, aspect: F32, thickest: F32) -> Area {
  least_width = 2 * (bottle.shoulder_radius + max(thickest + 12, 38)) * sqrt(@span.y / whole_span.y)
  size = vec2(aspect, 1) * max(@span.y, least_width / aspect)
  Area { low: size / -2, high: size / 2 }.moved(vec2(0, @span.x + @span.y / 2))
}

// What the whole window shows when `wanted` just fits in the clearing.
fn Camera.fitting(self, wanted: Area, window: Vec2) -> Area {
  pixel = wanted.size().over(@clearing.size()).max_abs_component()
  low = wanted.middle() - @clearing.middle() * pixel
  Area { low, high: low + window * pixel }
}
