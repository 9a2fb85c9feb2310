// A drip is wax that has spilled and hasn't set yet. This is how one cools, slows and steers.
import shading { clamp, mix, noise, saturate, sqrt, vec2 }
import ./bottle { micrograms_per_mm3, wall_radius }
import ./candle { Post }
import ./crust { Crust }
import ./shapes { Bead }
import ./sheet { row_height }
import ./tracks { Tracks }

// `amount` is in micrograms.
pub data Drip { amount: Size, motion: Motion }

// `speed` is in millimeters a second, and `veer` is how far the drip goes sideways for each
// millimeter that it goes down. `heat` falls from 1 in the pool to 0, where the wax sets.
pub data Motion { angle: F32, y: F32, speed: F32 = 0, veer: F32 = 0, heat: F32 = 1 }

const usual_amount: F32 = 150_000
const smallest_amount = 24_000

pub fn Motion.over_rim(post: Post, height: Int) -> Motion {
  Motion { angle: candle.angle_of(post), y: candle.y_of(height) }
}

pub fn Drip.has_frozen(self) -> Bool { @motion.heat <= 0 or @amount < smallest_amount }

fn Drip.size(self) -> F32 {
  (F32(max(@amount, smallest_amount)) / usual_amount).pow(0.333)
}

fn Drip.is_on_candle(self) -> Bool { @motion.y < sheet.mouth_y }

// This is 1 where the bottle is upright, and less on the slope of its shoulder.
fn steepness(y: F32) -> F32 {
  slope = (bottle.bare_radius(sheet.row_at(y + 3)) - bottle.bare_radius(sheet.row_at(y - 3))) / 6
  1 / sqrt(1 + slope * slope)
}

// A large drip holds its heat longer, as does one on a warm track or near the flame.
pub fn Drip.cool(edit self, tracks: Tracks, seconds: F32) {
  wetness = tracks.wetness(@motion.angle, @motion.y + 3)
  shelter = if @is_on_candle() { 0.85 } else { wetness * 0.55 }
  @motion.heat -= seconds * 0.19 * (1 - shelter) / @size().powi(2)

  // On a dry surface a drip catches and lets go again.
  catching = noise(vec2(@motion.angle * 9, @motion.y * 0.22))
  ease = mix(0.25 + catching * 0.9, 1.3, wetness)
  wanted = 2.5 + 30 * saturate(@motion.heat) * @size() * ease * steepness(@motion.y)
  @motion.speed = mix(@motion.speed, wanted, saturate(seconds * 5))
}

// Moves sideways by one row's worth. The drip feels the surface just ahead on each side, and turns
// toward the lower, so it keeps to a groove and shies from a ridge. A wet track draws it in,
// and holds it.
pub fn Drip.steer(edit self, crust: Crust, tracks: Tracks) {
  (angle, ahead) = (@motion.angle, @motion.y + 2)
  radius = wall_radius(crust, angle, @motion.y)
  reach = Bead.of(@amount).radius * 0.7
  (left, right) = (angle - reach / radius, angle + reach / radius)
  downhill = (wall_radius(crust, left, ahead) - wall_radius(crust, right, ahead)) / (2 * reach)
  wetter = tracks.wetness(right, ahead) - tracks.wetness(left, ahead)
  wander = noise(vec2(angle * 5 + F32(tracks.time) * 0.4, ahead * 0.1)) - 0.5
  freedom = mix(0.9, 0.35, saturate(tracks.wetness(angle, ahead) * 3))
  wanted = clamp(downhill * freedom + wetter * 0.25 + wander * 0.3, -0.7, 0.7)
  @motion.veer = mix(@motion.veer, wanted, 0.3)
  @motion.angle += @motion.veer * row_height / radius
}

// How far the surface under the drip stands out from that just above and below it.
fn Drip.prominence(self, crust: Crust) -> F32 {
  (angle, y) = (@motion.angle, @motion.y)
  wall_radius(crust, angle, y)
    - (wall_radius(crust, angle, y - 4) + wall_radius(crust, angle, y + 4)) / 2
}

// Even a cold drip slides off a knob, and sets under it.
pub fn Drip.is_perched(self, crust: Crust) -> Bool {
  @prominence(crust) > 0.7 and @motion.y < sheet.table_y
}

// How much sets in each row that the drip crosses. It leaves more as it cools, and more in a hollow
// than on a knob.
pub fn Drip.trail_amount(self, crust: Crust) -> Size {
  chill = 1 - saturate(@motion.heat)

  // The bottle's mouth stays warm, so the mound is rounded there.
  rounding = sqrt(saturate((@motion.y - sheet.mouth_y) / 16))
  area = if @is_on_candle() { 0.5 } else { (1.7 + 1.2 * chill) * @size() * rounding }
  leveling = clamp(1 - @prominence(crust) * 0.25, 0.4, 1.6)
  volume = area * leveling * row_height / steepness(@motion.y)
  (volume * micrograms_per_mm3).to_int_clamped(0, @amount)
}
