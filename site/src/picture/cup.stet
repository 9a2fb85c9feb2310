// The hollow in the top of the candle: the far side of the rim, the pool and the wick. The near
// side of the rim belongs to the wall, which is drawn over this.
import math { pi }
import shading { Quad, Rgb, Rgba, Vec2, clamp, exp, rgb, saturate, sin, smoothstep, vec2 }
import ../candle { radius }
import ./stage { Stage, candlelight, lamplight, tilt }

const wick_length: F32 = 8

pub fn bounds(stage: Stage) -> Quad {
  Quad.square(vec2(0, stage.drawn_crown.pool_y - stage.lift), 20)
}

// The answer is premultiplied.
pub fn color_at(seen_at: Vec2, stage: Stage) -> Rgba {
  at = seen_at + vec2(0, stage.lift)
  facing = clamp(at.x / radius, -1, 1).asin()
  below_far_rim = at.y - stage.rim_y(pi - facing)
  inside = min(radius - at.x.abs(), min(below_far_rim, stage.rim_y(facing) + 8 - at.y))
  from_wick = at - vec2(0, stage.drawn_crown.pool_y)
  hollow = shaded_by_nick(hollow_color(from_wick, below_far_rim, stage), at.y, facing, stage)
      .opaque()
    * stage.coverage(inside)
  wick = wick_color(from_wick, stage)
  hollow.mix(wick.rgb().opaque(), wick.a) * stage.presence
}

fn hollow_color(from_wick: Vec2, below_rim: F32, stage: Stage) -> Rgb {
  light = candlelight * (stage.glow * 1.5) + lamplight * 0.3
  rim = (stage.dye + 0.05) * light * (0.75 + 0.9 * exp(-max(below_rim, 0)))

  // Molten wax is clear, and mirrors the flame in faint rings.
  out = (from_wick / vec2(1, tilt)).length() / radius
  mirrored = exp(-((from_wick.x - stage.light_at.x * 0.4) / 3.5).powi(2))
  ripple = 1 + 0.12 * sin(out * 14 - stage.time * 5)
  pool = stage.dye * light * 1.3 + candlelight * (stage.glow * (0.25 + mirrored * 0.7) * ripple)

  // On the near side, all that shows through a notch is wax on its way out.
  rim.mix(pool, max(smoothstep(0.95, 0.87, out), smoothstep(0, 2, from_wick.y)))
}

// What shows through a nick in the near rim lies in its shadow.
fn shaded_by_nick(color: Rgb, y: F32, facing: F32, stage: Stage) -> Rgb {
  depth = stage.nick_depth(facing)
  into_nick = min(y - (stage.rim_y(facing) - depth), depth)
  color.mix(color * candlelight * 0.09, smoothstep(0, 1, into_nick))
}

// The wick curls over, and its tip glows.
fn wick_color(from_wick: Vec2, stage: Stage) -> Rgba {
  along = saturate(-from_wick.y / wick_length)
  middle = vec2(along * along * (1.3 + stage.lean.y), -along * wick_length)
  soaked = stage.dye * (0.4 * smoothstep(0.3, 0, along))
  ember = rgb(3, 0.5, 0.03) * (smoothstep(0.8, 1, along) * max(stage.glow, stage.smoke))
  (soaked + ember + 0.01).with_alpha(stage.coverage(0.6 - (from_wick - middle).length()))
}
