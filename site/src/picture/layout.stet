// How much room the slice's two faces take, and where the level one is laid.
import shading { Vec2, cos, sin, vec2 }
import ../bottle
import ../sheet { mouth_y, table_y }
import ../slice { level_y }
import ../world { World }
import ./area { Area }
import ./hanging

// The dashed line shows in this many millimeters around each face.
pub const margin: F32 = 7

// `upright` is where the bottle stands. `level` is seen from above, with the axis at (0, 0).
pub data Layout { upright: Area, level: Area }

pub const bare = Layout {
  upright: Area {
    low: vec2(-bottle.shoulder_radius, mouth_y),
    high: vec2(bottle.shoulder_radius, table_y),
  },
  level: Area.around(Vec2.zero(), bottle.bare_radius_in_row(slice.level_row)),
}

// The room that the wax needs now. `widest` is the greatest radius of each icicle.
pub fn Layout.of(shown: World, widest: [F32]) -> Layout {
  var upright = bare.upright, level = bare.level
  for lane, radius in slice.outline(shown.wax.crust, :level) {
    facing = sheet.middle_of_lane(lane) + shown.turn
    level = level.joined(Area.around(vec2(sin(facing), cos(facing)) * radius, 0))
  }

  // This takes in the whole mound and its puddles, so that it changes smoothly as the bottle turns.
  [left, right, _] = slice.wall_cuts(shown.turn)
  var edges: List<F32> = [level.low.x, level.high.x]
  edges += slice.outline(shown.wax.crust, left).map(radius => -radius)
  edges += slice.outline(shown.wax.crust, right)
  for strand in hanging.strands(shown.flow.icicles.roots, widest, shown.turn) {
    edges += [strand.x - widest[strand.id], strand.x + widest[strand.id]]
  }

  for x in edges { upright = upright.joined(Area.around(vec2(x, level_y), 0)) }

  Layout { upright, level }
}

// It keeps this much in hand, so that the picture doesn't twitch with every drip.
const slack: F32 = 2

// Moves a share of the way toward what's needed, but never leaves any of that out.
pub fn Layout.following(self, needed: Layout, share: F32) -> Layout {
  Layout {
    upright: @upright.mix(needed.upright.grown(slack), share).joined(needed.upright),
    level: @level.mix(needed.level.grown(slack), share).joined(needed.level),
  }
}

// Where the level face's axis goes: to the left of the bottle, at the height where it was cut, or
// else below the bottle.
pub fn Layout.level_axis(self, is_beside: Bool) -> Vec2 {
  if is_beside {
    return vec2(@upright.low.x - 2 * margin - @level.high.x, level_y)
  }

  vec2(0, @upright.high.y + 2 * margin - @level.low.y)
}
