// The world is a flat sheet of sites where wax can set. Its rows run from the top of a new candle
// down to the table. Its first lanes wrap once around the candle and the bottle, like a label, and
// each of the others belongs to one icicle.
//
// Lengths are in millimeters, y runs down from the top row, and angles are in radians.
import math { tau }
import shading { floor, modulo }

pub const wall_lanes = 384

// A whole box has been seen to make from 200 to 288 icicles.
pub const icicle_lanes = 320
pub const lane_count = wall_lanes + icicle_lanes
pub const candle_rows = 125
pub const row_count = 420
pub const site_count = lane_count * row_count

// The sites before this one are on the candle, and the rest are below it.
pub const candle_sites = lane_count * candle_rows

pub type Lane = Int where 0 <= it < lane_count
pub type Row = Int where 0 <= it < row_count
pub type Site = Int where 0 <= it < site_count
pub type CandleSite = Int where 0 <= it < candle_sites

pub const row_height: F32 = 0.5
pub const lane_angle: F32 = tau / F32(wall_lanes)
pub const mouth_y = F32(candle_rows) * row_height
pub const table_y = F32(row_count) * row_height

pub fn site_at(lane: Lane, row: Row) -> Site { row * lane_count + lane }

// Above the sheet this is its first row, and below the sheet its last.
pub fn row_at(y: F32) -> Row { (y / row_height).to_int_clamped(0, row_count - 1) }

pub fn middle_of_row(row: Int) -> F32 { (F32(row) + 0.5) * row_height }

pub fn lane_at(angle: F32) -> Lane {
  floor(modulo(angle, tau) / lane_angle).to_int_clamped(0, wall_lanes - 1)
}

pub fn middle_of_lane(lane: Int) -> F32 { (F32(lane) + 0.5) * lane_angle }

// The shorter way around from one angle to another.
pub fn turn_between(from: F32, to: F32) -> F32 { modulo(to - from + tau / 2, tau) - tau / 2 }

expect lane_at(-0.001) == wall_lanes - 1 and lane_at(tau + 0.001) == 0
expect row_at(-3) == 0 and row_at(mouth_y) == candle_rows and row_at(table_y) == row_count - 1
expect (turn_between(6.2, 0.1) - 0.183).abs() < 0.001
