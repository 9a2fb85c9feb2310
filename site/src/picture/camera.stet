// Chooses the part of the world that the window shows, and glides from one view to the next.
import shading { Camera2d, Vec2, exp, mix, saturate, sqrt, vec2 }
import ../bottle
import ../sheet { mouth_y, table_y }
import ./area { Area }
import ./clearing { gap }
import ./layout { Layout }
import ./stage { sag }

const slicing_seconds: F32 = 1.8

// A span is the y at the top of the window, and the height that's shown.
const whole_span = vec2(-48, 295)

fn span_around(pool_y: F32) -> Vec2 { vec2(pool_y * 0.85 - 38, 175) }

// `cut` goes from 0 to 1 as the knife comes down. `opening` and `closeness` glide between 0 and 1,
// after `is_slicing` and `is_close`. The slice is fitted into `clearing`, and the `close_span` into
// `below_words` if those run along the top. Both are in pixels. `from_seat` is what a visitor who's
// sitting back sees, in a `window` of that size.
pub type Camera {
  pub is_close: Bool = false,
  pub readonly is_slicing: Bool = false,
  from_seat: Area = Area.around(Vec2.zero(), 1),
  window: Vec2? = none,
  close_span: Vec2 = span_around(0),
  cut: F32 = 0,
  opening: F32 = 0,
  closeness: F32 = 0,
  faces: Layout = layout.bare,
  clearing: Area = Area { low: vec2(0, 0), high: vec2(1, 1) },
  below_words: Area? = none,
}

// What one frame shows, in millimeters. The bottle is cut open above `knife_y`. `upright` and
// `level` are where the slice's faces lie, with their margins. A bottle that's cut fades out over
// `fringe` as it leaves the `clearing`.
pub data Shot {
  view: Camera2d,
  knife_y: F32,
  upright: Area,
  level: Area,
  level_axis: Vec2,
  clearing: Area,
  fringe: F32,
}

pub fn Camera.new() -> Camera { Camera {} }

// A new bottle is seen uncut and from the seat, which glides back in from where the old mound left
// it.
pub fn Camera.start_over(edit self) { self = Camera { from_seat: @from_seat, window: @window } }

// A slice begins with all of it in view.
pub fn Camera.start_or_stop_slicing(edit self) {
  @is_slicing = not @is_slicing
  if @is_slicing { @is_close = false }
}

// The bottle and its wax `reach` this far from its axis, and the `free` part of the window is clear
// of the words and the controls.
pub fn Camera.glide(
  edit self,
  pool_y: F32,
  faces: Layout,
  reach: F32,
  free: Area,
  window: Vec2,
  seconds: F32,
) {
  share = 1 - exp(-seconds * 4)
  under_row = if free.low.y > gap { some(free) } else { none }
  wanted =
    keeping_in_sight(room_for(reach), framing(whole_span, 0, under_row, window), free, window)

  // A window that changes its size has moved the words already, and the view goes with them.
  @from_seat = if window == @window { @from_seat.mix(wanted, share) } else { wanted }
  @window = window
  @close_span = @close_span.mix(span_around(pool_y), share)
  @opening = mix(@opening, if @is_slicing { 1 } else { 0 }, share)
  @closeness = mix(@closeness, if @is_close { 1 } else { 0 }, share)
  @faces = @faces.following(faces, share)
  if @is_slicing {
    @clearing = free
  } else {
    @below_words = under_row.map(it => (@below_words else it).mix(it, share))
  }

  @cut = saturate(@cut + seconds / slicing_seconds * (if @is_slicing { 1 } else { -3 }))
}

// `window` is its size in pixels, and the mound's wax is `thickest` at its thickest.
pub fn Camera.shot(self, window: Vec2, thickest: F32) -> Shot {
  level_axis = @faces.level_axis(@clearing.size().x > @clearing.size().y)
  upright = @faces.upright.grown(layout.margin)
  level = @faces.level.grown(layout.margin).moved(level_axis)
  shoulders = Area {
    low: vec2(@faces.upright.low.x, mouth_y - 8),
    high: vec2(@faces.upright.high.x, mouth_y + 102),
  }

  sliced = fitting(upright.joined(level), @clearing, window)
    .mix(fitting(shoulders, @clearing, window), @closeness)
  uncut = @from_seat.mix(framing(@close_span, thickest, @below_words, window), @closeness)
  seen = uncut.mix(sliced, @opening)
  pixel = seen.size().y / window.y
  Shot {
    view: Camera2d { top_left: seen.low, size: seen.size() },
    knife_y: mix(mouth_y - 30, table_y + 30, @cut),
    upright,
    level,
    level_axis,
    clearing: Area { low: @clearing.low * pixel, high: @clearing.high * pixel }.moved(seen.low),
    fringe: gap * pixel,
  }
}

// The bottom of a span is only cloth, which is there for the controls to lie on.
const share_for_controls: F32 = 0.09

// Shows a span with the bottle in the middle. A narrow window draws back to leave room beside it.
fn framing(span: Vec2, thickest: F32, below_words: Area?, window: Vec2) -> Area {
  reach = (bottle.shoulder_radius + max(thickest + 12, 38)) * sqrt(span.y / whole_span.y)
  wanted = Area { low: vec2(-reach, span.x), high: vec2(reach, span.x + span.y) }
  free = below_words else return fitting(wanted, Area { low: Vec2.zero(), high: window }, window)
  fitting(Area { ..wanted, high: wanted.high - vec2(0, span.y * share_for_controls) }, free, window)
}

// The tip of a new candle's flame is never higher than this.
const flame_top: F32 = -36

// The view takes a moment to follow the wax, so it keeps this many millimeters in hand.
const slack: F32 = 6

// All that a bottle can cover as it's turned, so that turning it never moves the view.
fn room_for(reach: F32) -> Area {
  radius = reach + slack
  Area { low: vec2(-radius, flame_top), high: vec2(radius, table_y + radius * sag) }
}

// Draws the `usual` view back and shifts it, by the least that puts `needed` in the `free` part.
fn keeping_in_sight(needed: Area, usual: Area, free: Area, window: Vec2) -> Area {
  pixel = max(usual.size().y / window.y, needed.size().over(free.size()).max_abs_component())
  low = (usual.middle() - window * (pixel / 2)).min(needed.low - free.low * pixel)
    .max(needed.high - free.high * pixel)
  Area { low, high: low + window * pixel }
}

// What the whole window shows when `wanted` just fits in the part of it that's `free`.
fn fitting(wanted: Area, free: Area, window: Vec2) -> Area {
  pixel = wanted.size().over(free.size()).max_abs_component()
  low = wanted.middle() - free.middle() * pixel
  Area { low, high: low + window * pixel }
}
