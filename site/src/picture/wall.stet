// The candle and the bottle with the wax that's on them, which is the sheet's wall rolled up.
import gpu
import graphics { RenderPass }
import math { pi }
import shading { Quad, Rgb, Rgba, Vec2, Vec3, cos, exp, mix, saturate, sin, smoothstep, vec2, vec3 }
import ../bottle
import ../candle
import ../sheet { mouth_y, table_y }
import ./glass
import ./relief { Relief, Surface, place_on_wall }
import ./stage { Stage, candlelight, without_sag }

pub fn draw(edit pass: RenderPass, stage: Stage, wax: Relief, thickest: [F32]) {
  width = 2 * (bottle.shoulder_radius + (thickest.max() else 0) + relief.tallest_drip + 1)
  bounds = Quad.rectangle(vec2(0, table_y / 2), vec2(width, table_y + 2 * stage.lift + 30), 0)
  limits = gpu.Buffer.of(search_limits(thickest))
  pass.draw_quads(
    gpu.Buffer.of([bounds]),
    :alpha,
    it => it,
    (pixel, _) => color_at(pixel.position_2d(), stage, wax, limits.items()),
  )
}

// Rows are blended, so the wax in one may seem as thick as in the next.
fn search_limits(thickest: [F32]) -> List<F32> {
  List.filled_by(thickest.size, row => {
    (thickest[max(row - 1, 0)..min(row + 2, thickest.size)].max() else 0) + relief.tallest_drip
  })
}

fn bare_radius_at_height(y: F32) -> F32 {
  if y < mouth_y { candle.radius } else { bottle.glass_radius(y) }
}

// A new candle is drawn a little above its place while it's being lowered, and the bottle's foot
// curves toward the viewer.
fn sheet_y(seen_at: Vec2, stage: Stage) -> F32 {
  if seen_at.y < mouth_y { return min(seen_at.y + stage.lift, mouth_y - 0.8) }
  without_sag(seen_at.y, 32 * saturate(1 - (seen_at.x / 38).powi(2)))
}

fn color_at(seen_at: Vec2, stage: Stage, wax: Relief, limits: [F32]) -> Rgba? {
  is_candle = seen_at.y < mouth_y
  if not is_candle and seen_at.y < stage.knife_y { return none }
  at = vec2(seen_at.x, sheet_y(seen_at, stage))
  thickest = limits.get(sheet.row_at(at.y)) else 0
  if at.x.abs() > bare_radius_at_height(at.y) + thickest { return none }

  sight = find_facing_part(at, stage, wax, thickest)
  surface = wax.surface_at(place_on_wall(sight.facing - stage.turn, at.y))
  if is_candle {
    // Wax that stands out from the candle is rounded off where it comes over the rim.
    below_rim =
      at.y - stage.rim_y(sight.facing) - min(surface.thickness * 0.6, (mouth_y - at.y) * 0.5)
    coverage =
      stage.coverage(min(sight.inside, min(below_rim, mouth_y + 12 - stage.lift - seen_at.y)))
    return candle_color(at, below_rim, sight.facing, surface, stage)
      .with_alpha(coverage * stage.presence)
  }

  bottle_color(at, sight.facing, surface, stage)
    .with_alpha(stage.coverage(min(sight.inside, table_y - at.y)))
}

// `facing` is the angle from the viewer, and `inside` is how far inside the outline the pixel is.
data Sight { facing: F32, inside: F32 }

const most_search_steps = 96

// Goes around the row from the front, to the first part that reaches as far sideways as the pixel.
// So a ridge hides what's behind it. If nothing reaches, the answer is what came closest.
fn find_facing_part(at: Vec2, stage: Stage, wax: Relief, thickest: F32) -> Sight {
  (bare, wanted) = (bare_radius_at_height(at.y), at.x.abs())
  side: F32 = if at.x < 0 { -1 } else { 1 }
  first = saturate(wanted / (bare + thickest)).asin()
  last = if wanted < bare { (wanted / bare).asin() } else { pi - first }
  var found: F32? = none
  var nearest = Sight { facing: last, inside: -99 }
  var before = Sight { facing: first, inside: -0.001 }
  steps = ((last - first) / sheet.lane_angle * 1.3).to_int_clamped(6, most_search_steps)
  for k in 0..=steps {
    facing = mix(first, last, F32(k) / F32(steps))
    radius = bare + wax.thickness_at(place_on_wall(side * facing - stage.turn, at.y))
    here = Sight { facing, inside: radius * sin(facing) - wanted }
    if found is none and here.inside >= 0 {
      found = mix(before.facing, facing, before.inside / (before.inside - here.inside))
    }

    if here.inside > nearest.inside { nearest = here }
    if nearest.inside > stage.pixel { break }
    before = here
  }

  Sight { facing: side * (found else nearest.facing), inside: max(nearest.inside, bare - wanted) }
}

// `slope` is in millimeters outward, for each millimeter around and each one down.
pub fn normal_at(facing: F32, slope: Vec2) -> Vec3 {
  vec3(sin(facing) - cos(facing) * slope.x, -slope.y, cos(facing) + sin(facing) * slope.x)
    .normalize_or_zero()
}

// The flame shines through the top of the candle.
fn candle_color(at: Vec2, below_rim: F32, facing: F32, surface: Surface, stage: Stage) -> Rgb {
  normal = normal_at(facing, surface.slope / vec2(candle.radius + surface.thickness, 1))
  depth = max(at.y - stage.drawn_crown.pool_y, 0) + max(below_rim, 0) * 0.5 + surface.thickness * 2
  shining = (stage.dye * 1.9 + 0.07) * candlelight * (stage.glow * exp(-depth / 11))
  stage.shade_wax(stage.dye, at, normal, surface.openness, surface.wetness * surface.paint.a)
    + shining
}

fn bottle_color(at: Vec2, facing: F32, surface: Surface, stage: Stage) -> Rgb {
  glass_slope = vec2(0, bottle.glass_radius(at.y + 0.5) - bottle.glass_radius(at.y - 0.5))
  under = glass.color_at(at, facing - stage.turn, normal_at(facing, glass_slope), stage)
  slope = glass_slope + surface.slope / vec2(bare_radius_at_height(at.y) + surface.thickness, 1)
  over =
    stage.shade_wax(surface.dye(), at, normal_at(facing, slope), surface.openness, surface.wetness)
  (under * min(0.35 + surface.openness * 0.8, 1)).mix(over, smoothstep(0.35, 0.65, surface.paint.a))
}
