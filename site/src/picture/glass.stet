// The bottle itself: green glass with the last of the wine in it, and a paper label.
import shading { Rgb, Rgba, Vec2, Vec3, exp, noise, rgb, saturate, smoothstep, sqrt, vec2, vec3 }
import ../bottle
import ../sheet { mouth_y, table_y }
import ../slice { level_y }
import ./stage { Stage, candlelight, lamplight, moonlight }

const label_y = table_y - 30
const wine_y = table_y - 24

// `angle` is the sheet's, so the label goes around when the bottle is turned.
pub fn color_at(at: Vec2, angle: F32, normal: Vec3, stage: Stage) -> Rgb {
  on_label = vec2(sheet.turn_between(0, angle) * 37, at.y - label_y)
  inside_label = (1 - (on_label / vec2(22, 17)).length()) * 20
  paper = label(on_label, inside_label) * stage.light_on(at, normal) * 1.3
  bare_glass(at, normal, stage).mix(paper, stage.coverage(inside_label))
}

// The flame shines down through the glass, and is caught where the wall is seen edge on.
fn light_within(at: Vec2, normal: Vec3, stage: Stage) -> Rgb {
  edge = 1 - saturate(normal.z)
  caught =
    0.1 + 0.5 * exp(-((edge - 0.5) / 0.16).powi(2)) + 0.3 * exp(-((normal.x + 0.45) / 0.3).powi(2))
  contents =
    rgb(0.035, 0.14, 0.03).mix(rgb(0.11, 0.006, 0.012), smoothstep(-0.4, 0.4, at.y - wine_y))
  through = contents * (caught * (0.16 + stage.flame_reach(at) * 0.9))
  meniscus = candlelight * (exp(-((at.y - wine_y) / 0.4).powi(2)) * 0.03)
  through + meniscus + candlelight * (edge.powi(5) * 0.1)
}

// The room's lamps and its window show as long streaks.
fn bare_glass(at: Vec2, normal: Vec3, stage: Stage) -> Rgb {
  upright = smoothstep(0.75, 0.2, normal.y.abs())
  streaks = lamplight * (smoothstep(0.09, 0, (normal.x - 0.62).abs()) * 0.14)
    + moonlight * (smoothstep(0.08, 0, (normal.x + 0.8).abs()) * 0.14)
  light_within(at, normal, stage) + streaks * upright + stage.glints(at, normal, 1) * 0.5
}

fn label(at: Vec2, inside: F32) -> Rgb {
  paper = rgb(0.8, 0.68, 0.46) * (0.85 + 0.2 * noise(at * 0.3))
  border = smoothstep(0.55, 0.3, (inside - 1.8).abs()) + smoothstep(0.3, 0.1, (inside - 3).abs())
  leaf = max((at - vec2(5.5, -6.2)).length(), (at - vec2(3.5, -11.3)).length()) - 4.9
  stalk = max(((at - vec2(-4, -7)).length() - 4).abs() - 0.4, max(-at.x - 3, at.y + 6))
  paper
    .mix(rgb(0.3, 0.03, 0.03), border)
    .mix(rgb(0.1, 0.2, 0.04), smoothstep(0.2, -0.2, min(leaf, stalk)))
    .mix(rgb(0.17, 0.02, 0.1), smoothstep(1.9, 1.55, distance_to_grape(at)))
}

// The bunch has rows of four, three, two and one.
fn distance_to_grape(at: Vec2) -> F32 {
  var nearest: F32 = 99
  for row in 0..4 {
    for grape in 0..4 - row {
      middle = vec2((F32(grape) - F32(3 - row) / 2) * 3.9, F32(row) * 3.5 - 3.6)
      nearest = min(nearest, (at - middle).length())
    }
  }

  nearest
}

const glass_thickness: F32 = 2.6

// The far half of the bottle, seen from inside. The candle stands on what's left of the cork.
pub fn cut_open(at: Vec2, stage: Stage) -> Rgba {
  radius = bottle.glass_radius(at.y)
  slope = bottle.glass_radius(at.y + 0.5) - bottle.glass_radius(at.y - 0.5)
  inside = min((radius - at.x.abs()) / vec2(1, slope).length(), table_y - at.y)
  across = at.x / radius
  normal = vec3(-across, slope, sqrt(saturate(1 - across * across))).normalize_or_zero()
  cork = rgb(0.36, 0.2, 0.09)
    * (0.4 + 0.3 * noise(at.rotate(vec2(1.2, 0.9))) + 0.3 * noise(at.rotate(vec2(0.3, 0.5))))
  hollow = (light_within(at, normal, stage) * 0.6).mix(cork, stage.coverage(mouth_y + 17 - at.y))
  cut_edge(inside, hollow, stage)
}

// The neck, seen from above, with the wine far down inside it.
pub fn cut_across(from_axis: Vec2, stage: Stage) -> Rgba {
  inside = bottle.glass_radius(level_y) - from_axis.length()
  cut = cut_edge(inside, rgb(0.03, 0.002, 0.004) * smoothstep(0, 12, inside), stage)
  cut.rgb().with_alpha(cut.a * stage.level_presence())
}

fn cut_edge(inside: F32, hollow: Rgb, stage: Stage) -> Rgba {
  edge = rgb(0.04, 0.2, 0.07) * (0.6 + 0.5 * (inside / glass_thickness * 2 - 1).powi(2))
  color = if inside > glass_thickness + stage.pixel {
    hollow
  } else {
    edge.mix(hollow, stage.coverage(inside - glass_thickness))
  }

  color.with_alpha(stage.coverage(inside + stage.pixel / 2))
}
