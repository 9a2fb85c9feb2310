// The shape of the bottle, and how far out a given amount of wax stands on it.
import math { pi }
import shading { exp, mix, saturate, smoothstep, sqrt }
import ./candle
import ./crust { Crust }
import ./sheet { Lane, Row, lane_angle, mouth_y, row_height, table_y }

pub const micrograms_per_mm3: F32 = 1000
pub const shoulder_y = mouth_y + 78
pub const shoulder_radius: F32 = 49
const neck_radius: F32 = 12.8

// The bottle narrows below its shoulder, which gives drips an edge to hang from.
pub fn glass_radius(y: F32) -> F32 {
  depth = y - mouth_y
  lip = 1.5 * smoothstep(-0.5, 2.5, depth) * smoothstep(11, 7.5, depth)
  neck = neck_radius + lip + depth * 0.02 - 1.3 * smoothstep(2, -1, depth)
  taper = shoulder_radius - 21 * (1 - exp((6 - sqrt((y - shoulder_y).powi(2) + 36)) / 34))
  heel = 4 * saturate(1 - (table_y - y) / 7).powi(3)
  if y > shoulder_y { return taper - heel }
  flare = saturate((depth - 16) / (shoulder_y - mouth_y - 16))
  mix(neck, shoulder_radius, smoothstep(0, 1, flare.pow(2.2) * (2.1 - 1.1 * flare)))
}

// The radius of whatever a row's wax sets on, which is the candle or the glass.
const bare_radii: List<F32> = List.filled_by(sheet.row_count, row => {
  if row < sheet.candle_rows { candle.radius } else { glass_radius(sheet.middle_of_row(row)) }
})

pub fn bare_radius_in_row(row: Row) -> F32 { bare_radii[row] }

// A site on the wall is a thin wedge around the bottle's axis, and a site on an icicle is a whole
// disk around the icicle's own.
pub fn radius_with(amount: Size, lane: Lane, row: Row) -> F32 {
  area = F32(amount) / micrograms_per_mm3 / row_height
  if lane >= sheet.wall_lanes { return sqrt(area / pi) }
  sqrt(bare_radii[row].powi(2) + 2 * area / lane_angle)
}

pub fn site_radius(crust: Crust, lane: Lane, row: Row) -> F32 {
  radius_with(crust.piles[sheet.site_at(lane, row)].amount, lane, row)
}

pub fn wall_radius(crust: Crust, angle: F32, y: F32) -> F32 {
  site_radius(crust, sheet.lane_at(angle), sheet.row_at(y))
}

test "the glass is widest at its shoulder, and has no steps" {
  for row in sheet.candle_rows..sheet.row_count {
    expect bare_radii[row] <= shoulder_radius
    expect (bare_radii[row] - bare_radii[row - 1]).abs() < 1.5
  }

  expect glass_radius(shoulder_y) == shoulder_radius
}

// A disk of radius 2 that's half a millimeter thick weighs 6.283 milligrams.
expect (radius_with(6283, sheet.wall_lanes, 300) - 2).abs() < 0.001

// A ring from 11 to 12 millimeters weighs 36.13 milligrams, and a lane has one part in 384.
expect (radius_with(94, 0, 0) - 12).abs() < 0.01
