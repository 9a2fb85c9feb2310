// A slice is two cuts: an upright one through the middle of the bottle, and a level one through its
// neck. It's only a way of looking, and moves no wax.
import math { pi }
import ./bottle
import ./crust { Crust }
import ./sheet { Lane, Row, candle_rows, row_count, wall_lanes }

// Wax can be steered away from any upright cut, but it has to run down through a level one. This
// row is low enough for trails to have their full thickness, and is above every icicle.
pub const level_row: Row = candle_rows + 70
pub const level_y = sheet.middle_of_row(level_row)

pub type Cut = upright(Lane) | level

// Where the knife goes through the wall of a bottle that has been turned by `turn`: on the left, on
// the right, and across.
pub fn wall_cuts(turn: F32) -> [Cut; 3] {
  [:upright(sheet.lane_at(-pi / 2 - turn)), :upright(sheet.lane_at(pi / 2 - turn)), :level]
}

// From the mouth down, or once around.
fn Cut.places(self) -> List<(Lane, Row)> {
  match self {
    :upright(lane) => List.filled_by(row_count - candle_rows, k => (lane, Row(candle_rows + k)))
    :level => List.filled_by(wall_lanes, lane => (Lane(lane), level_row))
  }
}

// The outer radius of the wax at the end of each evening, for one place after another along a cut.
// Each place begins with its radius before the first evening.
pub fn rings(crust: Crust, cut: Cut, evenings: Size) -> List<F32> {
  var radii = List<F32>()
  for (lane, row) in cut.places() {
    pile = crust.piles[sheet.site_at(lane, row)]
    for evening in -1..evenings {
      radii.push(bottle.radius_with(pile.amount_after(evening), lane, row))
    }
  }

  radii
}

// The radius of the wax's surface at each place along a cut.
pub fn outline(crust: Crust, cut: Cut) -> List<F32> {
  cut.places().map(((lane, row)) => bottle.site_radius(crust, lane, row))
}

// An evening's wax may all have run down one side, so the knife looks for the upright cut that
// shows the most evenings, and then for the one that shows the scarcest of those best.
pub fn best_angle(crust: Crust, evenings: Size) -> F32 {
  lanes = List.filled_by(wall_lanes / 2, lane => Lane(lane))
  best = lanes.max_by(lane => {
    shown = amounts_in_cut(crust, lane, evenings).filter(amount => amount > 0)
    (shown.size, shown.min() else 0)
  })

  sheet.middle_of_lane(best else 0)
}

// Every fourth row is enough to judge by.
fn amounts_in_cut(crust: Crust, lane: Lane, evenings: Size) -> List<Int> {
  var amounts = List.filled(evenings, 0)
  for side in [lane, Lane(lane + wall_lanes / 2)] {
    for row in candle_rows..row_count by 4 {
      pile = crust.piles[sheet.site_at(side, row)]
      for layer in pile.layers {
        amounts[layer.evening] += pile.amount_after(layer.evening) - layer.from
      }
    }
  }

  amounts
}
