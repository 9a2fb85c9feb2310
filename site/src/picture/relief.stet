// The surface of the wax in one frame, laid out flat as on the sheet. The running drips are added
// to the set wax here, so that they're lit as one thing and a drip freezes without a jump.
import gpu
import graphics { Fragment, Frame, Grid, Output, Texture }
import shading {
  Quad, Rgb, Rgba, Vec2, Vec4, modulo, rgba, saturate, smoothstep, sqrt, transparent, vec2, vec4,
}
import ../bottle
import ../crust { Crust }
import ../drip { Drip }
import ../shapes { Bead }
import ../sheet { lane_angle, row_count, row_height, wall_lanes }
import ../tracks
import ../world { World }
import ./coat { Cell, Coat }

// The wall's first lane is repeated after its last, so that sampling blends across the seam.
const column_count = sheet.lane_count + 1

// No running drip stands higher than this above the set wax.
pub const tallest_drip: F32 = 2.5

pub type Relief { form: Texture, paint: Texture, sheen: Texture }

// `slope` is how fast the thickness grows for each radian around and each millimeter down.
// `openness` is 0 at the bottom of a crease and 1 on a ridge, and `paint` is premultiplied.
pub data Surface { thickness: F32, slope: Vec2, openness: F32, paint: Rgba, wetness: F32 }

pub fn place_on_wall(angle: F32, y: F32) -> Vec2 {
  column = modulo(angle / lane_angle - 0.5, F32(wall_lanes)) + 0.5
  vec2(column / F32(column_count), y / sheet.table_y)
}

pub fn Relief.thickness_at(self, place: Vec2) -> F32 { @form.sample(place).r }

pub fn Relief.surface_at(self, place: Vec2) -> Surface {
  form = @form.sample(place)
  Surface {
    thickness: form.r,
    slope: form.gb(),
    openness: form.a,
    paint: @paint.sample(place),
    wetness: @sheen.sample(place).r,
  }
}

pub fn Relief.render(edit frame: Frame, shown: World, set_wax: Coat) -> Relief {
  drips = render_drips(edit frame, shown)
  (color, time) = (shown.dye().color(), shown.time())
  formats: [graphics.Format; 3] = [:rgba16_float, :rgba16_float, :r16_float]
  textures = frame.render_to_textures(column_count, row_count, formats, (edit pass) => {
    pass.fill_with_output(:replace, pixel => describe(set_wax.grid, drips, pixel, color, time))
  })

  Relief { form: textures[0], paint: textures[1], sheen: textures[2] }
}

fn describe(cells: Grid<Cell>, drips: Texture, pixel: Fragment, running: Rgb, time: F32) -> Output {
  (lane, row) = (pixel.column() % wall_lanes, pixel.row())
  cell = cells.at(lane, row)
  liquid = saturate(drips.load(lane, row).r * 4)
  Output {
    color: form_of_wall(cells, drips, lane, row),
    second: cell.paint.mix(running.opaque(), liquid),
    third: rgba(max(liquid, tracks.wetness_after(time - cell.wetted_at) * 0.85), 0, 0, 1),
  }
}

fn thickness(cells: Grid<Cell>, drips: Texture, lane: Int, row: Int) -> F32 {
  cells.at(lane, row).thickness + drips.load(lane, row).r
}

// The thickness this many sites to the left, to the right, above and below.
fn neighbors(cells: Grid<Cell>, drips: Texture, lane: Int, row: Int, apart: Int) -> Vec4 {
  vec4(
    thickness(cells, drips, (lane - apart + wall_lanes) % wall_lanes, row),
    thickness(cells, drips, (lane + apart) % wall_lanes, row),
    thickness(cells, drips, lane, row - apart),
    thickness(cells, drips, lane, row + apart),
  )
}

fn form_of_wall(cells: Grid<Cell>, drips: Texture, lane: Int, row: Int) -> Rgba {
  here = thickness(cells, drips, lane, row)
  (near, far) = (neighbors(cells, drips, lane, row, 1), neighbors(cells, drips, lane, row, 4))

  // The step from the candle to the bottle's mouth isn't a crease.
  is_at_mouth = (row - sheet.candle_rows).abs() <= 4
  openness = if is_at_mouth {
    0.85
  } else {
    smoothstep(-0.9, 0.3, here - (far.x + far.y + far.z + far.w) / 4)
  }

  rgba(here, (near.y - near.x) / (2 * lane_angle), (near.w - near.z) / (2 * row_height), openness)
}

// `middle` is in lanes and rows, and `scale` is how many of each there are to a millimeter.
data Swelling { middle: Vec2, scale: Vec2, bead: Bead, veer: F32 }

fn Swelling.of(running: Drip, crust: Crust) -> Swelling {
  (angle, y) = (running.motion.angle, running.motion.y)
  Swelling {
    middle: vec2(modulo(angle / lane_angle, F32(wall_lanes)), y / row_height),
    scale: vec2(1 / (bottle.wall_radius(crust, angle, y) * lane_angle), 1 / row_height),
    bead: Bead.of(running.amount),
    veer: running.motion.veer,
  }
}

fn Swelling.quad(self) -> Quad {
  Quad.rectangle(@middle, vec2(@bead.radius * 4, @bead.tail * 2) * @scale, 0)
}

fn Swelling.height_at(self, at: Vec2) -> F32 {
  offset = (at - @middle) / @scale
  girth = @bead.girth(offset.y)
  across = (offset.x - offset.y * @veer * 0.4) / @bead.radius
  if at.x > F32(wall_lanes) { return 0 }
  @bead.radius * 0.85 * max(girth - across * across, 0).pow(0.75)
}

fn render_drips(edit frame: Frame, shown: World) -> Texture {
  var swellings = List<Swelling>()
  for running in shown.wax.drips {
    // A second copy, one turn away, supplies any part that lies across the seam.
    swelling = Swelling.of(running, shown.wax.crust)
    turn = F32(wall_lanes) * shading.sign(F32(wall_lanes / 2) - swelling.middle.x)
    swellings += [swelling, Swelling { ..swelling, middle: swelling.middle + vec2(turn, 0) }]
  }

  frame.render_to_texture(
    sheet.lane_count,
    row_count,
    transparent,
    format: :r16_float,
    (edit pass) => {
      pass.draw_quads(
        gpu.Buffer.of(swellings),
        :max,
        it => it.quad(),
        (pixel, it) => rgba(it.height_at(pixel.position_2d()), 0, 0, 1),
      )
    },
  )
}
