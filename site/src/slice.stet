// A slice through the middle of the bottle. It's only a way of looking, and moves no wax.
import math { pi }
import ./bottle
import ./crust { Crust }
import ./sheet { Lane, candle_rows, row_count, wall_lanes }

// Where the knife goes through the wall of a bottle that has been turned by `turn`.
pub fn wall_cuts(turn: F32) -> List<Lane> {
  [sheet.lane_at(-pi / 2 - turn), sheet.lane_at(pi / 2 - turn)]
}

// The outer radius of the wax in a lane at the end of each evening, row after row from the mouth
// down. Each row begins with its radius before the first evening.
pub fn rings(crust: Crust, lane: Lane, evenings: Size) -> List<F32> {
  var radii = List<F32>()
  for row in candle_rows..row_count {
    pile = crust.piles[sheet.site_at(lane, row)]
    for evening in -1..evenings {
      radii.push(bottle.radius_with(pile.amount_after(evening), lane, row))
    }
  }

  radii
}

// An evening's wax may all have run down one side, so the knife looks for the cut that shows the
// most evenings, and then for the one that shows the scarcest of those best.
pub fn best_angle(crust: Crust, evenings: Size) -> F32 {
  lanes = List.filled_by(wall_lanes / 2, lane => Lane(lane))
  best = lanes.max_by(lane => {
    shown = amounts_in_cut(crust, lane, evenings).filter(amount => amount > 0)
    (shown.size, shown.min() else 0)
  })

  sheet.middle_of_lane(best else 0)
}

// Every fourth row is enough to judge by.
fn amounts_in_cut(crust: Crust, lane: Lane, evenings: Size) -> List<Int> {
  var amounts = List.filled(evenings, 0)
  for side in [lane, Lane(lane + wall_lanes / 2)] {
    for row in candle_rows..row_count by 4 {
      pile = crust.piles[sheet.site_at(side, row)]
      for layer in pile.layers {
        amounts[layer.evening] += pile.amount_after(layer.evening) - layer.from
      }
    }
  }

  amounts
}
