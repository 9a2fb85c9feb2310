// The icicles, the drops that fall from them, and the puddles under them.
import gpu
import graphics { RenderPass }
import shading { Quad, Rgba, Vec2, black, clamp, cos, saturate, sin, smoothstep, sqrt, vec2 }
import ../bottle
import ../sheet { table_y }
import ../shapes { Spot }
import ./relief { Relief, place_on_icicle, place_on_wall }
import ./stage { Stage, without_sag }
import ./wall

const shadow_width: F32 = 2.2

// One icicle's line in the picture. `nearness` is how far it hangs in front of the bottle's axis.
pub data Strand { id: u32, x: F32, nearness: F32, top: F32, half_width: F32 }

// They're in order from far to near.
pub fn strands(roots: [Spot], widest: [F32], turn: F32) -> List<Strand> {
  unsorted = List.filled_by(roots.size, id => Strand {
    id: u32(id),
    x: roots[id].radius * sin(roots[id].angle + turn),
    nearness: roots[id].radius * cos(roots[id].angle + turn),
    top: roots[id].y,
    half_width: widest[id] + relief.tallest_drip + shadow_width,
  })

  unsorted.sorted_by(it => it.nearness)
}

pub fn draw(edit pass: RenderPass, chosen: [Strand], stage: Stage, wax: Relief) {
  pass.draw_quads(
    gpu.Buffer.of(chosen),
    :premultiplied,
    strand => strand.quad(),
    (pixel, strand) => strand.color_at(pixel.position_2d(), stage, wax),
  )
}

fn Strand.quad(self) -> Quad {
  bottom = table_y + 25
  Quad.rectangle(vec2(@x, (@top + bottom) / 2), vec2(2 * @half_width, bottom - @top), 0)
}

fn Strand.color_at(self, seen_at: Vec2, stage: Stage, wax: Relief) -> Rgba? {
  is_in_front = @nearness >= 0 or seen_at.y > table_y
  if is_in_front and seen_at.y < stage.knife_y { return none }

  across = seen_at.x - @x
  puddle = wax.thickness_at(place_on_icicle(@id, table_y))
  puddle_front = sqrt(max(puddle * puddle - across * across, 0))
  at = vec2(seen_at.x, without_sag(seen_at.y, @nearness))
  place = place_on_icicle(@id, at.y)
  radius = wax.thickness_at(place)
  inside = min(radius - across.abs(), table_y - without_sag(seen_at.y, @nearness + puddle_front))
  if radius < 0.1 or inside < -shadow_width { return none }

  facing = clamp(across / radius, -1, 1).asin()
  from_above = vec2(at.x, @nearness + radius * cos(facing))
  wall_angle = from_above.x.atan2(from_above.y) - stage.turn
  outside_wall = from_above.length()
    - bottle.glass_radius(at.y)
    - wax.thickness_at(place_on_wall(wall_angle, at.y))

  surface = wax.surface_at(place)
  color =
    stage.shade_wax(surface.dye(), at, wall.normal_at(facing, surface.slope), 1, surface.wetness)

  // A soft shadow sets it off from whatever is behind it.
  shadow = 0.55 * smoothstep(-shadow_width, 0.5, inside) * smoothstep(1, 5, outside_wall)
    * saturate(radius) * smoothstep(2, 12, at.y - @top)
  black.with_alpha(shadow).mix(color.opaque(), stage.coverage(min(inside, outside_wall)))
}
