// Dust in the candlelight, which is drawn out into streaks by a draft. It has no state of its own.
import shading { Quad, Rgba, Vec2, modulo, random, sin, smoothstep, vec2 }
import ../draft { Draft }
import ./stage { Stage, candlelight }

const mote_count = 110
const span: F32 = 260

pub data Mote { at: Vec2, size: Vec2, brightness: F32 }

pub fn floating_in(air: Draft, stage: Stage) -> List<Mote> {
  wind = air.lean.y.abs().powi(4)
  List.filled_by(mote_count, k => {
    (across, down, nearness) = (random(3 * k), random(3 * k + 1), random(3 * k + 2))
    x = across * span + air.traveled * (0.6 + nearness) + sin(stage.time * 0.3 + F32(k)) * 5
    y = down * span - stage.time * (1 + nearness * 2) + sin(x * 0.03 + F32(k)) * 3
    at = vec2(modulo(x, span) - span / 2, modulo(y, span) - 110)
    lit = smoothstep(110, 20, (at - stage.light_at).length()) * stage.glow
    size = vec2(1 + wind * 18, 1) * (0.7 + nearness * 0.8)
    Mote { at, size, brightness: lit * (0.06 + nearness * 0.16) }
  })
}

pub fn Mote.quad(self) -> Quad { Quad.rectangle(@at, @size, 0) }

pub fn Mote.color_at(self, uv: Vec2) -> Rgba {
  candlelight.with_alpha(@brightness * smoothstep(0.5, 0.1, (uv - 0.5).length()))
}
