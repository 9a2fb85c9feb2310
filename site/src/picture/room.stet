// The restaurant behind the bottle, which is out of focus, and the table under it.
import math { pi }
import shading {
  Rgb, Vec2, black, exp, floor, fract, mix, noise, random, rgb, saturate, sin, smoothstep, vec2,
}
import ../sheet { table_y }
import ./stage { Stage, candlelight, lamplight, moonlight }

const window_middle = vec2(-150, 62)
const window_radius: F32 = 46

pub fn color_at(at: Vec2, stage: Stage, evening: F32) -> Rgb {
  outside = outside_window(at - window_middle)
  var color = wall(at, stage) * mix(0.35, 1, smoothstep(3, 9, outside))
  if outside < 2 {
    color = color.mix(night_sky(at - window_middle, evening), smoothstep(2, -2, outside))
  }

  color += moonlight * (exp(-max(outside, 0) / 22) * 0.008) + string_of_lights(at, stage.time)
  if at.y < horizon_y + 10 { return color }
  on_table = place_on_table(at)
  color.mix(
    tablecloth(on_table, stage),
    smoothstep(table_radius + 22, table_radius - 22, on_table.length()),
  )
}

fn wall(at: Vec2, stage: Stage) -> Rgb {
  course = floor(at.y / 17)
  along = at.x / 44 + course * 0.5
  to_mortar =
    min((0.5 - (fract(along) - 0.5).abs()) * 44, (0.5 - (fract(at.y / 17) - 0.5).abs()) * 17)
  firing = random((floor(along) + course * 97).to_int_clamped(-9999, 9999))
  brick = rgb(0.3, 0.13, 0.08).mix(rgb(0.4, 0.22, 0.13), firing)
  surface =
    rgb(0.22, 0.13, 0.1).mix(brick, smoothstep(0, 4.5, to_mortar)) * (0.7 + 0.5 * noise(at * 0.03))
  pool_of_light = stage.glow / (1 + (at - stage.light_at).length_squared() / 15_000).powi(2)
  surface * (candlelight * (pool_of_light * 0.3) + rgb(0.018, 0.02, 0.032))
}

// The window is an arch. This is the distance outside it.
fn outside_window(at: Vec2) -> F32 {
  max(vec2(at.x, min(at.y + 15, 0)).length() - window_radius, at.y - 78)
}

// The moon waxes and wanes as the evenings pass.
fn night_sky(at: Vec2, evening: F32) -> Rgb {
  dusk = rgb(0.008, 0.018, 0.07).mix(rgb(0.05, 0.07, 0.17), smoothstep(-50, 40, at.y))
    + rgb(0.2, 0.07, 0.03) * smoothstep(10, 70, at.y)
  from_moon = at - vec2(19, -31)
  shadow_x = (fract(evening / 14 + 0.2) - 0.5) * 26
  shadow =
    smoothstep(10.5, 7.5, (from_moon - vec2(shadow_x - 17 * shading.sign(shadow_x), -1)).length())
  moon =
    smoothstep(9, 6.5, from_moon.length()) * (1 - shadow) + exp(-from_moon.length() / 12) * 0.12
  sky = dusk + rgb(0.6, 0.62, 0.6) * moon
  roofs_y = 40 + 20 * smoothstep(0.3, 0.7, noise(vec2(at.x * 0.07, 3)))
  homes = candlelight * (lit_windows(at) * smoothstep(3, 9, at.y - roofs_y) * 0.3)
  view = sky.mix(rgb(0.006, 0.007, 0.018) + homes, smoothstep(-3, 3, at.y - roofs_y))
  to_bar = min(at.x.abs(), min((at.y + 12).abs(), (at.y - 33).abs()))
  view.mix(rgb(0.008, 0.005, 0.005), smoothstep(3.2, 0.2, to_bar))
}

fn lit_windows(at: Vec2) -> F32 {
  house = (at / 7).map(floor)
  chance = random((house.x + house.y * 31).to_int_clamped(-999, 999))
  middle = house + vec2(0.3 + fract(chance * 9) * 0.4, 0.3 + fract(chance * 31) * 0.4)
  smoothstep(0.3, 0.1, (at / 7 - middle).length()) * smoothstep(0.5, 1, chance)
}

const bulb_spacing: F32 = 27

// Two strings hang in swags. Each bulb is blurred into a disk.
fn string_of_lights(at: Vec2, time: F32) -> Rgb {
  var light = black
  for string in 0..2 {
    depth = F32(string)
    spacing = bulb_spacing - depth * 7
    number = floor(at.x / spacing)
    x = (number + 0.5) * spacing
    y = -62 + (66 + depth * 22) * sin((x + 10 - depth * 45) * pi / (330 + depth * 130)).abs()
    chance = random(number.to_int_clamped(-999, 999) * 2 + string)
    distance = (at - vec2(x, y + chance * 4)).length() / spacing
    disk = smoothstep(0.24, 0.2, distance) * (0.75 + distance * 1.5)
      + smoothstep(0.5, 0.1, distance) * 0.15
    tint = rgb(1, 0.42, 0.1).mix(rgb(1, 0.68, 0.3), chance)
    light += tint * (disk * (0.2 - depth * 0.13) * (1 + 0.2 * sin(time * (0.4 + chance) + number)))
  }

  light
}

// The cloth is painted in shallow perspective, as if seen from this height and this far away.
const horizon_y = table_y - 80
const viewer_distance: F32 = 520
const table_radius: F32 = 310

// The answer's y is toward the viewer.
fn place_on_table(at: Vec2) -> Vec2 {
  scale = (table_y - horizon_y) / (at.y - horizon_y)
  vec2(at.x * scale, viewer_distance * (1 - scale))
}

fn tablecloth(at: Vec2, stage: Stage) -> Rgb {
  woven = at.rotate(shading.direction(0.7)) * (pi / 30)
  blur = 0.15 + at.y.abs() / 240
  stripes = smoothstep(-blur, blur, sin(woven.x)) + smoothstep(-blur, blur, sin(woven.y))
  cloth = rgb(0.8, 0.72, 0.62)
    .mix(rgb(0.62, 0.17, 0.14), saturate(stripes))
    .mix(rgb(0.42, 0.02, 0.025), saturate(stripes - 1))

  // The bottle's shadow swings away from the flame as that leans.
  shadow = 0.3 * smoothstep(26, 52, at.length())
    + 0.7 * smoothstep(45, 100, (at + vec2(stage.light_at.x * 2, 0)).length())
  from_flame = stage.glow * shadow / (1 + at.length_squared() / 42_000).powi(2)
  cloth
    * (candlelight * (from_flame * 0.55) + lamplight * (0.035 * smoothstep(22, 40, at.length())))
}
