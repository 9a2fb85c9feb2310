// The air around the flame. Its vectors are seen from above: x is toward the viewer, and y is to
// the viewer's right.
import bytes { Bytes }
import shading { Vec2, direction, noise, saturate, sign, sin, smoothstep, sqrt, vec2 }
import ./bottle
import ./crust { Crust }
import ./sheet

// `lean` is where the flame points, and is never more than 1 long. `held_at` is where a hand is
// held down, in millimeters to the right of the bottle's axis and down the sheet. `traveled` is how
// far the air has moved to the right, in millimeters.
pub type Draft {
  pub readonly lean: Vec2 = Vec2.zero(),
  pub held_at: Vec2? = none,
  pub readonly traveled: F32 = 0,
  gust: Vec2 = Vec2.zero(),
  swing: Vec2 = Vec2.zero(),
  seed: F32,
}

pub Draft is Bytes

pub fn Draft.new(seed: u32) -> Draft { Draft { seed: F32(seed % 1000) } }

// A hand that moves by this many millimeters drags the air along with it.
pub fn Draft.wave(edit self, moved: Vec2) {
  @gust = at_most(@gust + vec2(moved.y * 0.5, moved.x) / 60, 2)
}

pub fn Draft.puff(edit self, heading: Vec2) { @gust = at_most(@gust * 0.5 + heading * 2, 2) }

// The flame is on a spring, so it overshoots a little before it settles. `pull` is where a hand
// that's held down draws it.
pub fn Draft.step(edit self, pull: Vec2?, time: F32, seconds: F32) {
  wind = pull else (@gust + @room_air(time) * saturate(1 - @gust.length()))
  @swing += ((at_most(wind, 1) - @lean) * 70 - @swing * 9) * seconds
  @lean = at_most(@lean + @swing * seconds, 1)
  @gust *= 1 - seconds * 0.9
  @traveled += @lean.y.powi(3) * 120 * seconds
}

fn at_most(vector: Vec2, length: F32) -> Vec2 { vector / max(vector.length() / length, 1) }

// A hand that's held on the bottle draws the flame toward that part of its face, so the wax runs
// where the hand is. One that's held above the flame draws it toward the back.
pub fn toward(at: Vec2, crust: Crust, turn: F32, flame_y: F32) -> Vec2 {
  right = sign(at.x) * share_across(at, crust, turn)
  forward = smoothstep(-20, 0, at.y - flame_y) * 2 - 1
  vec2(forward * sqrt(1 - right * right), right)
}

// A hand has to be this many millimeters past the bottle's edge to draw the flame fully sideways.
const margin: F32 = 6

// Goes around the wax from the front until it's under the hand. The answer is 1 if it never is.
fn share_across(at: Vec2, crust: Crust, turn: F32) -> F32 {
  for lanes in 0..sheet.wall_lanes / 4 {
    facing = F32(lanes) * sheet.lane_angle
    radius = bottle.wall_radius(crust, sign(at.x) * facing - turn, max(at.y, sheet.mouth_y))
    if (radius + margin) * sin(facing) >= at.x.abs() { return sin(facing) }
  }

  1
}

const seconds_between_shifts: F32 = 14

// Turning by this much each time comes back to the same side as seldom as possible.
const golden_angle: F32 = 2.4

// Doors open and waiters pass, so a candle that's left alone still drips on every side in time.
fn Draft.room_air(self, time: F32) -> Vec2 {
  shifts = (time / seconds_between_shifts).floor()
  heading = (shifts + @seed) * golden_angle + noise(vec2(time * 0.2, @seed)) - 0.5

  // The air favors the viewer's side, where there's more to watch.
  direction(heading - 0.55 * heading.sin()) * (0.3 + 0.3 * noise(vec2(time * 0.4, @seed + 7)))
}
