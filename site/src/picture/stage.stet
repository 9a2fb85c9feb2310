// What every shader knows about one frame, and the light that they all share.
//
// The picture is flat, and is seen from the side. Its x is in millimeters from the bottle's axis,
// and its y is the sheet's. For lighting, a z says how far a thing stands out toward the viewer.
import shading { Camera2d, Rgb, Vec2, Vec3, noise, rgb, saturate, smoothstep, vec2, vec3 }
import ../bottle
import ../candle
import ../crown { Crown }
import ../sheet
import ../slice
import ../world { World }
import ./dents

pub const candlelight = rgb(1, 0.66, 0.34)
pub const lamplight = rgb(1, 0.86, 0.7)
pub const moonlight = rgb(0.3, 0.45, 0.85)

// The candle's top is drawn as if seen from a little above, so that its pool shows.
pub const tilt: F32 = 0.3

// `pixel` is a pixel's width in millimeters. `glow` is the flame's brightness, which flickers
// around 1 while it burns. As a new candle is lowered, its `lift` falls to 0 millimeters and its
// `presence` rises to 1. The bottle is cut open above `knife_y`.
//
// Neither crown is the candle's true top. `drawn_crown` is the one in the picture, whose nicks
// `dents.widened` has redrawn so that they show from the side. `unnicked_crown` has them filled in.
pub data Stage {
  view: Camera2d,
  pixel: F32,
  time: F32,
  turn: F32,
  light_at: Vec2,
  glow: F32,
  lean: Vec2,
  smoke: F32,
  drawn_crown: Crown,
  unnicked_crown: Crown,
  dye: Rgb,
  lift: F32,
  presence: F32,
  knife_y: F32,
}

pub fn Stage.of(shown: World, view: Camera2d, rows: Int, knife_y: F32) -> Stage {
  lean = shown.draft.lean
  flicker = (noise(vec2(shown.time() * 7, 0)) - 0.5) * (0.08 + 0.25 * lean.length_squared())
  top = Crown.of(shown.wax.candle)
  Stage {
    view,
    knife_y,
    pixel: view.size.y / F32(rows),
    time: shown.time(),
    turn: shown.turn,
    light_at: vec2(lean.y * 7, shown.pool_y() - 17 + lean.length_squared() * 5),
    glow: shown.flame * (1 + flicker),
    lean,
    smoke: shown.smoke(),
    drawn_crown: dents.widened(top, shown.turn),
    unnicked_crown: dents.filled(top),
    dye: shown.dye().color(),
    lift: 30 * (1 - shown.arrival()).powi(3),
    presence: smoothstep(
      0,
      0.4,
      if shown.phase == :spent { shown.smoke() } else { shown.arrival() },
    ),
  }
}

// Where the rim is in the picture, at this angle from the viewer.
pub fn Stage.rim_y(self, facing: F32) -> F32 {
  @drawn_crown.rim_y(facing - @turn) + tilt * candle.radius * facing.cos()
}

// How far a nick has lowered the rim, at this angle from the viewer.
pub fn Stage.nick_depth(self, facing: F32) -> F32 {
  @drawn_crown.rim_y(facing - @turn) - @unnicked_crown.rim_y(facing - @turn)
}

// Things that stand nearer to the viewer meet the cloth lower in the picture, by this much for each
// millimeter.
pub const sag: F32 = 0.15

// Takes that out of a pixel's y, to give the sheet's.
pub fn without_sag(y: F32, nearness: F32) -> F32 {
  y - nearness * sag * smoothstep(bottle.shoulder_y + 18, sheet.table_y - 5, y)
}

// The level face fades in as the knife passes it.
pub fn Stage.level_presence(self) -> F32 { smoothstep(0, 40, @knife_y - slice.level_y) }

// How much of a pixel a shape covers, if the pixel's middle is this far inside it.
pub fn Stage.coverage(self, inside: F32) -> F32 { saturate(inside / @pixel + 0.5) }

// How much of the flame's light reaches a place.
pub fn Stage.flame_reach(self, at: Vec2) -> F32 {
  @glow / (1 + (at - @light_at).length_squared() / 16_000)
}

// The flame is treated as if it stood well forward, or it would only graze the bottle's face.
fn Stage.toward_flame(self, at: Vec2) -> Vec3 { Vec3.of(@light_at - at, 42).normalize_or_zero() }

const toward_lamp = vec3(0.6, -0.36, 0.71)
const toward_window = vec3(-0.93, -0.3, 0.2)

// The light that a matte surface gets from the flame, the room's lamps and the window.
pub fn Stage.light_on(self, at: Vec2, normal: Vec3) -> Rgb {
  from_flame = saturate(normal.dot(@toward_flame(at)) * 0.8 + 0.2)
  candlelight * (from_flame * @flame_reach(at) * 0.95)
    + lamplight * (0.08 + 0.5 * saturate(normal.dot(toward_lamp)).powi(2))
    + moonlight * (0.3 * saturate(normal.dot(toward_window)).powi(2))
}

// The glints of those lights, on a surface whose `polish` is from 0 to 1.
pub fn Stage.glints(self, at: Vec2, normal: Vec3, polish: F32) -> Rgb {
  mirrored = normal * (2 * normal.z) - vec3(0, 0, 1)
  edge = 0.72 + polish * 0.25
  flame = smoothstep(edge, 1, mirrored.dot(@toward_flame(at))).powi(2) * @flame_reach(at)
  lamp = smoothstep(edge, 1, mirrored.dot(toward_lamp)).powi(2)
  window = smoothstep(edge, 1, mirrored.dot(toward_window)).powi(2)
  (candlelight * (flame * 1.6) + lamplight * lamp + moonlight * window) * (0.1 + polish * 0.9)
}

// Light soaks into wax, so its shadows keep their color. It's glossy while wet, and dulls as it
// dries.
pub fn Stage.shade_wax(self, dye: Rgb, at: Vec2, normal: Vec3, openness: F32, wetness: F32) -> Rgb {
  soaked =
    dye * (dye * 0.6 + 0.4) * lamplight * (0.04 + @flame_reach(at) * (0.1 + wetness.powi(3) * 0.2))
  lit = dye * @light_on(at, normal)
    + @glints(at, normal, 0.15 + wetness * 0.6) * (0.4 + wetness * 0.6)
  soaked + lit * (0.15 + 0.85 * openness)
}
