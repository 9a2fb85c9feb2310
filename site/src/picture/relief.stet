// The surface of the wax in one frame, laid out flat as on the sheet. The running drips are added
// to the set wax here, so that they're lit as one thing and a drip freezes without a jump.
import graphics { Fragment, Frame, Grid, Output, Texture }
import shading { Rgb, Rgba, Vec2, Vec4, modulo, rgba, saturate, smoothstep, vec2, vec4 }
import ../sheet { lane_angle, row_count, row_height, wall_lanes }
import ../tracks
import ../world { World }
import ./coat { Cell, Coat }
import ./swellings

// The wall's first lane is repeated after its last, so that sampling blends across the seam.
const column_count = sheet.lane_count + 1

// No running drip stands higher than this above the set wax.
pub const tallest_drip: F32 = 2.5

pub type Relief { form: Texture, paint: Texture, sheen: Texture }

// `slope` is how fast the thickness grows for each radian around and each millimeter down.
// `openness` is 0 at the bottom of a crease and 1 on a ridge, and `paint` is premultiplied.
pub data Surface { thickness: F32, slope: Vec2, openness: F32, paint: Rgba, wetness: F32 }

pub fn Surface.dye(self) -> Rgb { @paint.rgb() / max(@paint.a, 0.01) }

pub fn place_on_wall(angle: F32, y: F32) -> Vec2 {
  column = modulo(angle / lane_angle - 0.5, F32(wall_lanes)) + 0.5
  vec2(column / F32(column_count), y / sheet.table_y)
}

pub fn place_on_icicle(id: u32, y: F32) -> Vec2 {
  vec2((F32(wall_lanes) + F32(id) + 1.5) / F32(column_count), y / sheet.table_y)
}

pub fn Relief.thickness_at(self, place: Vec2) -> F32 { @form.sample(place).r }

pub fn Relief.surface_at(self, place: Vec2) -> Surface {
  form = @form.sample(place)
  Surface {
    thickness: form.r,
    slope: form.gb(),
    openness: form.a,
    paint: @paint.sample(place),
    wetness: @sheen.sample(place).r,
  }
}

pub fn Relief.render(edit frame: Frame, shown: World, coat: Coat) -> Relief {
  drips = swellings.render(edit frame, shown.wax)
  (color, time) = (shown.dye().color(), shown.time())
  formats: [graphics.Format; 3] = [:rgba16_float, :rgba16_float, :r16_float]
  textures = frame.render_to_textures(column_count, row_count, formats, (edit pass) => {
    pass.fill_with_output(:replace, pixel => describe(coat.grid, drips, pixel, color, time))
  })

  Relief { form: textures[0], paint: textures[1], sheen: textures[2] }
}

fn describe(cells: Grid<Cell>, drips: Texture, pixel: Fragment, running: Rgb, time: F32) -> Output {
  (column, row) = (pixel.column(), pixel.row())
  lane = if column > wall_lanes { column - 1 } else { column % wall_lanes }
  cell = cells.at(lane, row)
  liquid = saturate(drips.load(lane, row).r * 4)
  Output {
    color: if lane < wall_lanes {
      form_of_wall(cells, drips, lane, row)
    } else {
      form_of_icicle(cells, drips, lane, row)
    },
    second: cell.paint.mix(running.opaque(), liquid),
    third: rgba(max(liquid, tracks.wetness_after(time - cell.wetted_at) * 0.85), 0, 0, 1),
  }
}

fn thickness(cells: Grid<Cell>, drips: Texture, lane: Int, row: Int) -> F32 {
  cells.at(lane, row).thickness + drips.load(lane, row).r
}

// The thickness this many sites to the left, to the right, above and below.
fn neighbors(cells: Grid<Cell>, drips: Texture, lane: Int, row: Int, apart: Int) -> Vec4 {
  vec4(
    thickness(cells, drips, (lane - apart + wall_lanes) % wall_lanes, row),
    thickness(cells, drips, (lane + apart) % wall_lanes, row),
    thickness(cells, drips, lane, row - apart),
    thickness(cells, drips, lane, row + apart),
  )
}

fn form_of_wall(cells: Grid<Cell>, drips: Texture, lane: Int, row: Int) -> Rgba {
  here = thickness(cells, drips, lane, row)
  (near, far) = (neighbors(cells, drips, lane, row, 1), neighbors(cells, drips, lane, row, 4))

  // The step from the candle to the bottle's mouth isn't a crease.
  is_at_mouth = (row - sheet.candle_rows).abs() <= 4
  openness = if is_at_mouth {
    0.85
  } else {
    smoothstep(-0.9, 0.3, here - far.dot(vec4(0.32, 0.32, 0.24, 0.12)))
  }

  rgba(here, (near.y - near.x) / (2 * lane_angle), (near.w - near.z) / (2 * row_height), openness)
}

// A drip wraps around an icicle, so it's their cross-sections that add up.
fn icicle_radius(cells: Grid<Cell>, drips: Texture, lane: Int, row: Int) -> F32 {
  vec2(cells.at(lane, row).thickness, drips.load(lane, row).r).length()
}

fn form_of_icicle(cells: Grid<Cell>, drips: Texture, lane: Int, row: Int) -> Rgba {
  (above, below) =
    (icicle_radius(cells, drips, lane, row - 1), icicle_radius(cells, drips, lane, row + 1))
  rgba(icicle_radius(cells, drips, lane, row), 0, (below - above) / (2 * row_height), 1)
}
