// The air around the flame. Its vectors are seen from above: x is toward the viewer, and y is to
// the viewer's right.
import shading { Vec2, direction, noise, vec2 }

// `lean` is where the flame points, and is never more than 1 long.
pub type Draft { pub readonly lean: Vec2 = Vec2.zero(), swing: Vec2 = Vec2.zero(), seed: F32 }

pub fn Draft.new(seed: u32) -> Draft { Draft { seed: F32(seed % 1000) } }

// The flame is on a spring, so it overshoots a little before it settles.
pub fn Draft.step(edit self, time: F32, seconds: F32) {
  wind = @room_air(time)
  @swing += ((wind - @lean) * 70 - @swing * 9) * seconds
  @lean += @swing * seconds
  @lean = @lean / max(@lean.length(), 1)
}

const seconds_between_shifts: F32 = 14

// Turning by this much each time comes back to the same side as seldom as possible.
const golden_angle: F32 = 2.4

// Doors open and waiters pass, so a candle that's left alone still drips on every side in time.
fn Draft.room_air(self, time: F32) -> Vec2 {
  shifts = (time / seconds_between_shifts).floor()
  heading = shifts * golden_angle + noise(vec2(time * 0.2, @seed)) - 0.5

  // The air favors the viewer's side, where there's more to watch.
  direction(heading - 0.55 * heading.sin()) * (0.3 + 0.3 * noise(vec2(time * 0.4, @seed + 7)))
}
