// The flame, its halo, and the smoke that rises when it has gone out. These all add light.
import shading { Quad, Rgb, Vec2, black, exp, noise, rgb, saturate, sin, smoothstep, sqrt, vec2 }
import ./stage { Stage }

const full_height: F32 = 31
const full_width: F32 = 5

fn base(stage: Stage) -> Vec2 { vec2(0, stage.drawn_crown.pool_y - 1.8) }

pub fn bounds(stage: Stage) -> Quad { Quad.square(base(stage) - vec2(0, 46), 50) }

pub fn color_at(at: Vec2, stage: Stage) -> Rgb {
  from_base = at - base(stage)
  fire(from_base, stage) + smoke(from_base + vec2(-1.3, 6), stage)
}

fn fire(at: Vec2, stage: Stage) -> Rgb {
  if stage.glow == 0 { return black }

  // A draft flattens the flame, and sends ripples up it.
  wind = stage.lean.length_squared()
  height = full_height * max(stage.glow, 0.01) * (1 - wind * 0.33)
  up = -at.y / height
  if up <= 0 or up >= 1 { return black }
  flutter =
    sin(up * 5 - stage.time * 17) * wind * 1.1 + noise(vec2(stage.time * 2.5 - up, 5)) * 2 - 1
  spine = stage.lean.y * (up * 11 + up * up * 9) + flutter * up
  width = full_width * sqrt(max(stage.glow, 0.01)) * 2.1 * sqrt(up) * (1 - up.pow(1.4))
    * (1 + stage.lean.y.powi(2) * 0.25)
  across = (at.x - spine).abs() / max(width, 0.01)

  // It's blue at the root, dim around the wick, and white above that.
  body = smoothstep(1.1, 0.75, across) * smoothstep(0.03, 0.3, up) * smoothstep(1, 0.85, up)
  heart = smoothstep(0.95, 0.3, across) * smoothstep(0.95, 0.5, up)
  around_wick = smoothstep(0.7, 1.25, vec2(across * 1.2, (up - 0.08) * 4.2).length())
  root = smoothstep(0.25, 0.02, up) * smoothstep(0.3, 0.85, across) * smoothstep(1.2, 0.9, across)
  (rgb(2.4, 0.7, 0.08) + rgb(4, 3.2, 1.5) * (heart * around_wick))
      * (body * (0.3 + 0.7 * around_wick))
    + rgb(0.05, 0.16, 0.9) * (root * saturate(stage.glow))
}

// A thread of smoke climbs from the wick, and curls and widens as it goes.
fn smoke(at: Vec2, stage: Stage) -> Rgb {
  risen = -at.y
  if stage.smoke == 0 or risen < 0 { return black }
  drift = risen * 0.11 - stage.time * 3
  curl = (sin(drift) * 0.6 + sin(drift * 0.43 + 1) + stage.lean.y * 1.5) * risen * 0.1
  width = 0.6 + risen * 0.05 * (0.5 + noise(vec2(drift, 2)))
  front = (1 - stage.smoke) * 220
  density =
    exp(-((at.x - curl) / width).powi(2)) / sqrt(width) * smoothstep(front + 1, front * 0.5, risen)
  rgb(0.3, 0.32, 0.38) * (density * stage.smoke * smoothstep(85, 20, risen))
}

pub fn halo_at(at: Vec2, stage: Stage) -> Rgb {
  distance = ((at - stage.light_at) * vec2(1, 0.7)).length()
  rgb(1, 0.45, 0.12) * (stage.glow * (exp(-distance / 7) * 0.6 + exp(-distance / 26) * 0.07))
}
