// A drip is wax that has spilled and hasn't set yet. This is how one cools, slows and steers.
import shading { clamp, mix, noise, saturate, sqrt, vec2 }
import ./bottle { micrograms_per_mm3, wall_radius }
import ./candle { Post }
import ./crust { Crust }
import ./icicles { IcicleId }
import ./shapes { Bead }
import ./sheet { row_height }
import ./tracks { Tracks }

// `amount` is in micrograms.
pub data Drip { amount: Size, motion: Motion }

// A drip that's `dangling` has passed the tip of an icicle, and drawn it out by some rows.
pub type Course = wall | icicle(IcicleId) | dangling(IcicleId, rows: Int) | air(IcicleId)

// `speed` is in millimeters a second, and `veer` is how far the drip goes sideways for each
// millimeter that it goes down. `heat` falls from 1 in the pool to 0, where the wax sets.
pub data Motion {
  angle: F32,
  y: F32,
  speed: F32 = 0,
  veer: F32 = 0,
  heat: F32 = 1,
  course: Course = :wall,
}

const usual_amount: F32 = 150_000
const smallest_amount = 24_000

// A drop falls far more slowly than a real one, so that the eye can follow it.
const gravity: F32 = 700
const most_dangling_rows = 14

pub fn Motion.over_rim(post: Post, height: Int) -> Motion {
  Motion { angle: candle.angle_of(post), y: candle.y_of(height) }
}

// The icicle whose line the drip is on, if it has left the wall.
pub fn Motion.icicle(self) -> IcicleId? {
  match @course {
    :wall => none
    :icicle(id) | :dangling(id, _) | :air(id) => id
  }
}

pub fn Drip.is_on_table(self) -> Bool { @motion.y >= sheet.table_y }

// Even a cold drip slides off a knob and sets under it, and none sets in the air.
pub fn Drip.has_frozen(self, crust: Crust) -> Bool {
  if @motion.heat > 0 and @amount >= smallest_amount { return false }
  match @motion.course {
    :wall => @prominence(crust) < 0.7
    :icicle(_) => @amount < smallest_amount / 2
    :dangling(_, rows) => rows > most_dangling_rows / 2
    :air(_) => false
  }
}

fn Drip.size(self) -> F32 {
  (F32(max(@amount, smallest_amount)) / usual_amount).pow(0.333)
}

fn Drip.is_on_candle(self) -> Bool { @motion.y < sheet.mouth_y }

// This is 1 where the bottle is upright, and less on the slope of its shoulder.
fn steepness(y: F32) -> F32 {
  (row_above, row_below) = (sheet.row_at(y - 3), sheet.row_at(y + 3))
  slope = (bottle.bare_radius_in_row(row_below) - bottle.bare_radius_in_row(row_above)) / 6
  1 / sqrt(1 + slope * slope)
}

// Cools the drip, and works out its speed.
pub fn Drip.age(edit self, tracks: Tracks, seconds: F32) {
  match @motion.course {
    :wall => @creep(tracks, seconds)
    :icicle(_) => @hang(18, seconds)
    :dangling(_, _) => @hang(3, seconds)
    :air(_) => @motion.speed += gravity * seconds
  }
}

fn Drip.hang(edit self, speed: F32, seconds: F32) {
  @motion.heat -= seconds * 0.08 / @size().powi(2)
  @motion.speed = mix(@motion.speed, speed, saturate(seconds * 12))
}

// A large drip holds its heat longer, as does one on a warm track or near the flame.
fn Drip.creep(edit self, tracks: Tracks, seconds: F32) {
  wetness = tracks.wetness(@motion.angle, @motion.y + 3)
  shelter = if @is_on_candle() { 0.85 } else { wetness * 0.55 }
  @motion.heat -= seconds * 0.16 * (1 - shelter) / @size().powi(2)

  // On a dry surface a drip catches and lets go again.
  catching = noise(vec2(@motion.angle * 9, @motion.y * 0.22))
  ease = mix(0.25 + catching * 0.9, 1.3, wetness)
  wanted = 2.5 + 30 * saturate(@motion.heat) * @size() * ease * steepness(@motion.y)
  @motion.speed = mix(@motion.speed, wanted, saturate(seconds * 5))
}

// Moves sideways by one row's worth. The drip feels the surface just ahead on each side, and turns
// toward the lower, so it keeps to a groove and shies from a ridge. A wet track draws it in,
// and holds it.
pub fn Drip.steer(edit self, crust: Crust, tracks: Tracks) {
  (angle, ahead) = (@motion.angle, @motion.y + 2)
  radius = wall_radius(crust, angle, @motion.y)
  reach = Bead.of(@amount).radius * 0.7
  (left, right) = (angle - reach / radius, angle + reach / radius)
  downhill = (wall_radius(crust, left, ahead) - wall_radius(crust, right, ahead)) / (2 * reach)
  wetter = tracks.wetness(right, ahead) - tracks.wetness(left, ahead)
  wander = noise(vec2(angle * 5 + F32(tracks.time) * 0.4, ahead * 0.1)) - 0.5
  freedom = mix(0.9, 0.24, saturate(tracks.wetness(angle, ahead) * 3))
  wanted = clamp(downhill * freedom + wetter * 0.25 + wander * 0.3, -0.7, 0.7)
  @motion.veer = mix(@motion.veer, wanted, 0.3)
  @motion.angle += @motion.veer * row_height / radius
}

// How far the surface under the drip stands out from that just above and below it.
fn Drip.prominence(self, crust: Crust) -> F32 {
  (angle, y) = (@motion.angle, @motion.y)
  wall_radius(crust, angle, y)
    - (wall_radius(crust, angle, y - 4) + wall_radius(crust, angle, y + 4)) / 2
}

pub fn Drip.trail_half_width(self) -> F32 { Bead.of(@amount).radius * 0.8 }

// How much sets in each row that the drip crosses. It leaves more as it cools.
pub fn Drip.trail_amount(self) -> Size {
  chill = 1 - saturate(@motion.heat)

  // The bottle's mouth stays warm, so the mound is rounded there.
  rounding = sqrt(saturate((@motion.y - sheet.mouth_y) / 16))
  area = if @is_on_candle() { 0.4 } else { (1.7 + 1.2 * chill) * @size() * rounding }
  volume = area * row_height / steepness(@motion.y)
  (volume * micrograms_per_mm3).to_int_clamped(0, @amount)
}

// Moves one row down an icicle's line, and returns how much sets in that row. `has_wax_ahead` is
// whether the next row has any.
pub fn Drip.descend(edit self, has_wax_ahead: Bool) -> Size {
  (course, amount): (Course, Size) = match @motion.course {
    :wall => return 0
    :air(id) => if has_wax_ahead { (:icicle(id), 0) } else { (:air(id), 0) }
    :icicle(id) | :dangling(id, _) if has_wax_ahead => (:icicle(id), 600)
    :icicle(id) => (:dangling(id, 1), 1400)
    :dangling(id, rows) if rows < most_dangling_rows => (:dangling(id, rows + 1), 1400)
    :dangling(id, _) => (:air(id), 400)
  }

  @motion.course = course
  amount
}
