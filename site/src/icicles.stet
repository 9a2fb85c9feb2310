// Where wax hangs from the bottle's shoulder. Each icicle is a plumb line with its own lane of the
// sheet, which also holds whatever falls from it and piles up on the table.
import bytes { Bytes }
import shading { Vec2, direction }
import ./bottle { shoulder_y, site_radius, wall_radius }
import ./crust { Crust }
import ./shapes { Spot }
import ./sheet { Lane, Row, icicle_lanes, table_y }

pub type IcicleId = Int where 0 <= it < icicle_lanes

pub fn lane_of(id: IcicleId) -> Lane { sheet.wall_lanes + id }

// These are in millimeters. A drip that passes within `catching_distance` of a root runs onto it.
const catching_distance: F32 = 3.5
const least_spacing: F32 = 10
const least_overhang: F32 = 1.9

// A large mound makes a shoulder of its own, above the glass's.
const highest_root_y = shoulder_y - 30
const lowest_root_y = shoulder_y + 18

// Each root is the place that an icicle hangs from. Roots are only ever added.
pub type Icicles { pub readonly roots: List<Spot> = [] } where roots.size <= icicle_lanes
  claim every method { keeps_roots(self, old self) }

pub Icicles is Bytes

// An icicle's wax is wherever its root is, so it only stays put if that does.
pub spec fn keeps_roots(icicles: Icicles, earlier: Icicles) -> Bool {
  icicles.roots.size >= earlier.roots.size
    and every id in 0..earlier.roots.size { identical(icicles.roots[id], earlier.roots[id]) }
}

pub fn Icicles.new() -> Icicles { Icicles {} }

// The icicle that a drip at this spot leaves the wall by, which may be a new one.
pub fn Icicles.catch_drip(edit self, spot: Spot, crust: Crust) -> IcicleId? {
  if not (highest_root_y < spot.y < lowest_root_y) { return none }
  if @roots.find_where(root => catches(root, spot)) is some(id) { return id }
  if @roots.any(root => crowds(root, spot)) or not overhangs(spot, crust) { return none }

  id = try IcicleId.of(@roots.size)
  @roots.push(Spot { ..spot, radius: spot.radius - 1.1 })
  id
}

fn distance_around(root: Spot, spot: Spot) -> F32 {
  sheet.turn_between(root.angle, spot.angle).abs() * spot.radius
}

// The mound may grow out over a root, which then no longer counts.
fn is_buried(root: Spot, spot: Spot) -> Bool { spot.radius > root.radius + 4 }

fn catches(root: Spot, spot: Spot) -> Bool {
  root.y == spot.y and distance_around(root, spot) < catching_distance and not is_buried(root, spot)
}

fn crowds(root: Spot, spot: Spot) -> Bool {
  distance_around(root, spot) < least_spacing and not is_buried(root, spot)
}

// Whether there's a clear drop from here to near the table.
fn overhangs(spot: Spot, crust: Crust) -> Bool {
  for row in sheet.row_at(spot.y + 6)..sheet.row_at(table_y - 15) by 8 {
    below = wall_radius(crust, spot.angle, sheet.middle_of_row(row))
    if below > spot.radius - least_overhang { return false }
  }

  true
}

// Whether the wall has since grown out across an icicle's line, at this height.
pub fn Icicles.meets_wall(self, id: IcicleId, y: F32, crust: Crust) -> Bool {
  root = @roots[id]
  y > root.y + 8 and wall_radius(crust, root.angle, y) > root.radius + 1
}

fn from_above(root: Spot) -> Vec2 { direction(root.angle) * root.radius }

// The icicle whose wax a drip on this one's line would touch, in this row. It's another one if that
// has grown all around this one, as a puddle may.
pub fn Icicles.outermost(self, id: IcicleId, row: Row, crust: Crust) -> IcicleId {
  (line, inner) = (from_above(@roots[id]), site_radius(crust, lane_of(id), row))
  var found = id, widest = inner
  for other, root in @roots {
    radius = site_radius(crust, lane_of(other), row)
    if radius > widest and (from_above(root) - line).length() + inner < radius {
      (found, widest) = (other, radius)
    }
  }

  found
}
