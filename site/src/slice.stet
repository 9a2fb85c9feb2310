// A slice is two cuts: an upright one through the middle of the bottle, and a level one through its
// neck. It's only a way of looking, and moves no wax.
import math { pi }
import ./bottle
import ./crust { Crust, bands_are_layers }
import ./sheet { Lane, Row, candle_rows, row_count, wall_lanes }
import ./wax { Wax }

// Wax can be steered away from any upright cut, but it has to run down through a level one. This
// row is low enough for trails to have their full thickness, and is above every icicle.
pub const level_row: Row = candle_rows + 70
pub const level_y = sheet.middle_of_row(level_row)

pub type Cut = upright(Lane) | level

// Where the knife goes through the wall of a bottle that has been turned by `turn`: on the left, on
// the right, and across.
pub fn wall_cuts(turn: F32) -> [Cut; 3] {
  [:upright(sheet.lane_at(-pi / 2 - turn)), :upright(sheet.lane_at(pi / 2 - turn)), :level]
}

spec fn place_count(cut: Cut) -> Int {
  if cut == :level { wall_lanes } else { row_count - candle_rows }
}

spec fn is_place_of(cut: Cut, place: Int, lane: Lane, row: Row) -> Bool {
  match cut {
    :upright(cut_lane) => lane == cut_lane and row == candle_rows + place
    :level => lane == place and row == level_row
  }
}

// From the mouth down, or once around.
fn Cut.places(self) -> List<(Lane, Row)> {
  claim result.size == place_count(self)
  claim every place, site in result { is_place_of(self, place, site.0, site.1) }

  match self {
    :upright(lane) => List.filled_by(row_count - candle_rows, k => (lane, Row(candle_rows + k)))
    :level => List.filled_by(wall_lanes, lane => (Lane(lane), level_row))
  }
}

// Whether `radii` has a site's first `count` rings, beginning at `first`.
spec fn has_rings(
  radii: [F32],
  first: Int,
  count: Size,
  crust: Crust,
  lane: Lane,
  row: Row,
) -> Bool {
  pile = crust.piles[row * sheet.lane_count + lane]
  0 <= first and first + count <= radii.size and every ring in 0..count {
    identical(radii[first + ring], bottle.radius_with(pile.amount_after(ring - 1), lane, row))
  }
}

// The outer radius of the wax at the end of each evening, for one place after another along a cut.
// Each place begins with its radius before the first evening.
pub fn rings(crust: Crust, cut: Cut, evenings: Size) -> List<F32> {
  claim result.size == place_count(cut) * (evenings + 1)
  claim every place, site in cut.places() {
    has_rings(result, place * (evenings + 1), evenings + 1, crust, site.0, site.1)
  }

  var radii = List<F32>()
  for place, (lane, row) in cut.places() {
    invariant radii.size == place * (evenings + 1)

    pile = crust.piles[sheet.site_at(lane, row)]
    spec before = radii
    for evening in -1..evenings {
      invariant every k in 0..before.size { identical(radii[k], before[k]) }
      invariant has_rings(radii, before.size, evening + 1, crust, lane, row)

      radii.push(bottle.radius_with(pile.amount_after(evening), lane, row))
    }
  }

  radii
}

// The picture draws an evening's band between two rings, at each place along a cut.
pub proof fn rings_are_layers(
  wax: Wax,
  cut: Cut,
  evenings: Size,
  place: Size,
  lane: Lane,
  row: Row,
  evening: Size,
) {
  require evenings == wax.evening + 1 and evening < evenings
  require place < place_count(cut) and is_place_of(cut, place, lane, row)

  spec pile = wax.crust.piles[row * sheet.lane_count + lane]
  spec radii = rings(wax.crust, cut, evenings)
  spec first = place * (evenings + 1)

  // The rings begin at the glass, and end at the wax's surface.
  claim identical(radii[first], bottle.radius_with(0, lane, row))
  claim identical(radii[first + evenings], bottle.radius_with(pile.amount, lane, row))

  // An evening's two rings are at the two ends of its layer. If it has none, they're the same.
  claim every k, layer in pile.layers {
    if layer.evening == evening {
      identical(radii[first + evening], bottle.radius_with(layer.from, lane, row))
        and identical(
          radii[first + evening + 1],
          bottle.radius_with(pile.layers.get(k + 1)?.from else pile.amount, lane, row),
        )
    }
  }

  claim identical(radii[first + evening], radii[first + evening + 1])
    or any layer in pile.layers { layer.evening == evening }

  // Each ring is the radius of an `amount_after`, and this says what those amounts are.
  bands_are_layers(pile, wax.evening, evening)
}

// The radius of the wax's surface at each place along a cut.
pub fn outline(crust: Crust, cut: Cut) -> List<F32> {
  cut.places().map(((lane, row)) => bottle.site_radius(crust, lane, row))
}

// An evening's wax may all have run down one side, so the knife looks for the upright cut that
// shows the most evenings, and then for the one that shows the scarcest of those best.
pub fn best_angle(crust: Crust, evenings: Size) -> F32 {
  lanes = List.filled_by(wall_lanes / 2, lane => Lane(lane))
  best = lanes.max_by(lane => {
    shown = amounts_in_cut(crust, lane, evenings).filter(amount => amount > 0)
    (shown.size, shown.min() else 0)
  })

  sheet.middle_of_lane(best else 0)
}

// Every fourth row is enough to judge by.
fn amounts_in_cut(crust: Crust, lane: Lane, evenings: Size) -> List<Int> {
  var amounts = List.filled(evenings, 0)
  for side in [lane, Lane(lane + wall_lanes / 2)] {
    for row in candle_rows..row_count by 4 {
      pile = crust.piles[sheet.site_at(side, row)]
      for layer in pile.layers {
        amounts[layer.evening] += pile.amount_after(layer.evening) - layer.from
      }
    }
  }

  amounts
}
