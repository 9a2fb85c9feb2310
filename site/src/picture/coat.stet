// The GPU's copy of the crust, with one cell for each site. Only the sites that have changed are
// sent to it. It can be thrown away at any time, since a new one catches up in a single frame.
import gpu
import graphics { Grid }
import shading { Rgb, Rgba, exp, transparent }
import ../bottle
import ../crust { Pile }
import ../shapes { Spot }
import ../sheet { Lane, Row, lane_count, row_count, wall_lanes }
import ../world { World }

// `paint` is premultiplied.
pub data Cell { thickness: F32 = 0, wetted_at: F32 = -99, paint: Rgba = transparent }

// `amounts` is what each site held when it was last sent. `thickest` is the most that each row of
// the wall has had on it, and `widest` is the same for each icicle.
pub type Coat {
  pub readonly grid: Grid<Cell>,
  pub readonly thickest: List<F32>,
  pub readonly widest: List<F32>,
  amounts: List<Size>,
}

data Patch { site: u32, cell: Cell }

pub fn Coat.new() -> Coat {
  Coat {
    grid: Grid.filled(lane_count, row_count, Cell {}),
    thickest: List.filled(row_count, F32(0)),
    widest: List.filled(sheet.icicle_lanes, F32(0)),
    amounts: List.filled(sheet.site_count, 0),
  }
}

pub fn Coat.catch_up(edit self, shown: World) {
  changes = @find_changes(shown)
  if changes.is_empty() { return }
  sent = gpu.Buffer.of(changes)
  @grid.cells.each((site, edit cell) => {
    patches = sent.items()
    if patches.get(patches.partition_point(it => it.site < site)) is some(patch)
        and patch.site == site {
      cell = patch.cell
    }
  })
}

// How far from the bottle's axis its glass and wax extend, on whichever side that's farthest.
pub fn Coat.reach(self, roots: [Spot]) -> F32 {
  var reach: F32 = 0
  for row in 0..row_count {
    reach = max(reach, bottle.bare_radius_in_row(row) + @thickest[row])
  }

  for id, root in roots { reach = max(reach, root.radius + @widest[id]) }
  reach
}

// The patches are in the order of their sites.
fn Coat.find_changes(edit self, shown: World) -> List<Patch> {
  // No change is left unsent, and the GPU's search can find each one.
  claim every site, pile in shown.wax.crust.piles {
    @amounts.get(site) == pile.amount
      and ((old @amounts).get(site) == pile.amount or any patch in result { patch.site == site })
  }

  claim every k in 1..result.size { result[k - 1].site < result[k].site }

  colors = shown.dyes.map(it => it.color())
  var patches = List<Patch>()
  for site, pile in shown.wax.crust.piles {
    if pile.amount == @amounts[site] { continue }
    @amounts[site] = pile.amount
    (lane, row) = (Lane(site % lane_count), Row(site / lane_count))
    thickness = bottle.radius_with(pile.amount, lane, row) - bottle.radius_with(0, lane, row)
    edit most = if lane < wall_lanes { @thickest[row] } else { @widest[lane - wall_lanes] }
    most = max(most, thickness)
    wetted_at = shown.flow.tracks.wetted_at[site]
    cell = Cell { thickness, wetted_at, paint: color_of(pile, thickness, colors) }
    patches.push(Patch { site: u32(site), cell })
  }

  patches
}

// A layer this many millimeters thick hides most of what's under it.
const hiding_depth: F32 = 0.09

fn color_of(pile: Pile, thickness: F32, colors: [Rgb]) -> Rgba {
  var color = transparent, top = pile.amount
  for layer in reverse pile.layers {
    depth = thickness * F32(top - layer.from) / F32(pile.amount)
    color += colors[layer.evening].opaque() * ((1 - color.a) * (1 - exp(-depth / hiding_depth)))
    if color.a > 0.995 { break }
    top = layer.from
  }

  color
}
