// How far the running drips stand out from the set wax, at each site of the sheet.
import gpu
import graphics { Frame, Texture }
import shading { Quad, Vec2, modulo, rgba, sign, smoothstep, sqrt, transparent, vec2 }
import ../bottle
import ../crown { Crown }
import ../crust { Crust }
import ../drip { Drip }
import ../icicles
import ../shapes { Bead }
import ../sheet { lane_angle, lane_count, row_count, row_height, wall_lanes }
import ../wax { Wax }

pub fn render(edit frame: Frame, shown: Wax) -> Texture {
  all = gpu.Buffer.of(shown.drips.flat_map(it => swellings_of(it, shown.crust)))
  top = Crown.of(shown.candle)
  frame.render_to_texture(lane_count, row_count, transparent, format: :r16_float, (edit pass) => {
    pass.draw_quads(
      all,
      :max,
      it => it.quad(),
      (pixel, it) => rgba(it.height_at(pixel.position_2d(), top), 0, 0, 1),
    )
  })
}

// `middle` is in lanes and rows, and `scale` is how many of each there are to a millimeter.
data Swelling { middle: Vec2, scale: Vec2, bead: Bead, veer: F32 = 0, is_on_wall: Bool }

fn swellings_of(running: Drip, crust: Crust) -> List<Swelling> {
  (motion, bead) = (running.motion, Bead.of(running.amount))
  row = motion.y / row_height
  if motion.icicle() is some(id) {
    middle = vec2(F32(icicles.lane_of(id)) + 0.5, row)
    return [
      Swelling { middle, scale: vec2(0.25 / bead.radius, 1 / row_height), bead, is_on_wall: false },
    ]
  }

  // A second copy, one turn away, supplies any part that lies across the seam.
  lane = modulo(motion.angle / lane_angle, F32(wall_lanes))
  other_lane = lane + F32(wall_lanes) * sign(F32(wall_lanes / 2) - lane)
  lane_width = bottle.wall_radius(crust, motion.angle, motion.y) * lane_angle
  scale = vec2(1 / lane_width, 1 / row_height)
  [lane, other_lane].map(x => Swelling {
    middle: vec2(x, row),
    scale,
    bead,
    veer: motion.veer,
    is_on_wall: true,
  })
}

fn Swelling.quad(self) -> Quad {
  Quad.rectangle(@middle, vec2(@bead.radius * 4, @bead.tail * 2) * @scale, 0)
}

fn Swelling.height_at(self, at: Vec2, top: Crown) -> F32 {
  offset = (at - @middle) / @scale
  girth = @bead.girth(offset.y)
  if not @is_on_wall { return @bead.radius * 0.8 * sqrt(girth) }
  if at.x > F32(wall_lanes) { return 0 }
  across = (offset.x - offset.y * @veer * 0.4) / @bead.radius

  // It swells as it comes over the rim.
  swollen = smoothstep(-1, 5, at.y * row_height - top.rim_y(at.x * lane_angle))
  @bead.radius * 0.85 * swollen * max(girth - across * across, 0).pow(0.75)
}
