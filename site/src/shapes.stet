// The shapes that wax sets in, as portions for the sites that they cover.
import shading { clamp, sqrt }
import ./bottle { micrograms_per_mm3 }
import ./crust { Crust }
import ./sheet { Lane, Row, Site, lane_angle, row_count, wall_lanes }

pub data Portion { site: Site, amount: Size }

data Share { site: Site, weight: F32 }

// Divides an amount in proportion to the weights. What's lost to rounding at one site is carried
// to the next, and the last takes all that's left.
fn divide(amount: Size, shares: [Share]) -> List<Portion> {
  var portions = List<Portion>(), left = amount, weight_left = shares.sum(it => F64(it.weight))
  for index, share in shares {
    fair = (F64(left) * F64(share.weight) / weight_left).round().to_int_clamped(0, left)
    given = if index == shares.size - 1 { left } else { fair }
    portions.push(Portion { site: share.site, amount: given })
    left -= given
    weight_left -= F64(share.weight)
  }

  portions
}

// A teardrop, which is round below its middle and tapers off above it.
pub data Bead { radius: F32, tail: F32 }

// A large drip gets longer, and no wider.
pub fn Bead.of(amount: Size) -> Bead {
  volume = F32(amount) / micrograms_per_mm3
  radius = clamp((volume / 3.5).pow(0.333), 1.1, 2.5)
  Bead { radius, tail: clamp(volume / radius.powi(2), radius * 3, 12) }
}

// How far the bead reaches below its middle.
pub fn Bead.nose(self) -> F32 { @radius * 1.5 }

// How much of its greatest cross-section the bead has, this far below its middle.
pub fn Bead.girth(self, below: F32) -> F32 {
  if below > 0 { return max(1 - (below / @nose()).powi(2), 0) }
  max(1 - (below / @tail).powi(2), 0).powi(2)
}

// A place on the wall, and how far from the bottle's axis the surface is there.
pub data Spot { angle: F32, y: F32, radius: F32 }

// One row of the rounded ridge that a drip leaves behind it.
pub fn trail(amount: Size, spot: Spot, half_width: F32) -> List<Portion> {
  divide(amount, arch(spot, sheet.row_at(spot.y), half_width, 1))
}

// Where a drip stops or leaves the wall, its trail tapers off over some rows. `amount` is what a
// full row would get.
pub fn end_of_trail(amount: Size, spot: Spot, half_width: F32, rows: Size) -> List<Portion> {
  var portions = List<Portion>()
  for row in 0..rows {
    below = Spot { ..spot, y: spot.y + F32(row) * sheet.row_height }
    narrowing = sqrt(1 - F32(row) / F32(rows))
    portions += trail(amount * (rows - row) / rows, below, half_width * narrowing)
  }

  portions
}

const smoothing_rows = 5

// Liquid wax fills small dents and runs thin over small bumps, so each coat leaves the wall
// smoother.
pub fn smoothed(portions: [Portion], crust: Crust, radius: F32) -> List<Portion> {
  per_mm = radius * lane_angle * sheet.row_height * micrograms_per_mm3
  portions.map(portion => {
    share = clamp(0.85 + dent_at(portion.site, crust) / per_mm * 1.3, 0.3, 1.7)
    Portion {
      ..portion,
      amount: (F32(portion.amount) * share).to_int_clamped(0, 2 * portion.amount),
    }
  })
}

// How much less wax a site has than the average of those just above and below it.
fn dent_at(site: Site, crust: Crust) -> F32 {
  here = crust.piles[site].amount
  var missing = 0
  for rows in -smoothing_rows..=smoothing_rows {
    if crust.piles.get(site + rows * sheet.lane_count) is some(pile) {
      missing += pile.amount - here
    }
  }

  F32(missing) / F32(2 * smoothing_rows)
}

// A drip that has stopped on the wall. Its tail is cut off above `top_y`.
pub fn frozen_bead(amount: Size, spot: Spot, top_y: F32) -> List<Portion> {
  bead = Bead.of(amount)
  middle = max(spot.y, top_y)
  var shares = List<Share>()
  for row in sheet.row_at(max(middle - bead.tail, top_y))..=sheet.row_at(middle + bead.nose()) {
    girth = bead.girth(sheet.middle_of_row(row) - middle)
    if girth > 0 { shares += arch(spot, row, bead.radius * sqrt(girth), girth) }
  }

  divide(amount, shares)
}

// A drip that has stopped on an icicle.
pub fn hanging_bead(amount: Size, lane: Lane, y: F32) -> List<Portion> {
  bead = Bead.of(amount)
  var shares = List<Share>()
  for row in sheet.row_at(y - bead.tail)..=sheet.row_at(y + bead.nose()) {
    weight = bead.girth(sheet.middle_of_row(row) - y)
    if weight > 0 {
      shares.push(Share { site: sheet.site_at(lane, row), weight })
    }
  }

  divide(amount, shares)
}

const deepest_puddle_rows = 60

// Wax on the table makes a low dome. This finds the row that falls the farthest short of it.
pub fn puddle_row(crust: Crust, lane: Lane) -> Row {
  var found: Row = row_count - 1, least: F32? = none
  for row in reverse row_count - deepest_puddle_rows..row_count {
    height = sheet.table_y - sheet.middle_of_row(row)
    spread =
      max(bottle.site_radius(crust, lane, row) - bottle.radius_with(0, lane, row_count - 1), 0)
    fullness = spread * spread + 24 * height
    if fullness < (least else fullness + 1) { (found, least) = (row, fullness) }
  }

  found
}

// An arch is never so narrow that it falls between two lanes.
fn arch(spot: Spot, row: Row, half_width: F32, height: F32) -> List<Share> {
  half_angle = max(half_width / spot.radius, lane_angle)
  middle = sheet.lane_at(spot.angle)
  reach = (half_angle / lane_angle + 1).to_int_clamped(1, wall_lanes / 4)
  var shares = List<Share>()
  for lane in middle - reach..=middle + reach {
    across = sheet.turn_between(spot.angle, sheet.middle_of_lane(lane)) / half_angle
    if across.abs() >= 1 { continue }
    site = sheet.site_at(lane.floor_mod(wall_lanes), row)
    shares.push(Share { site, weight: height * (1 - across * across) })
  }

  shares
}
