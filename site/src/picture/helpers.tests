import shading { Camera2d, Vec2, cos, sin, vec2 }
import ../bottle
import ../icicles
import ../sheet
import ../world { World }
import ./area { Area }
import ./camera { Camera }
import ./clearing
import ./coat { Coat }
import ./layout { Layout }
import ./stage { without_sag }

// Where the page has put things, in pixels.
pub data Screen { window: Vec2, words: Area, tray: Area }

// Moves the camera as a frame of the page does, and gives what it then shows.
pub fn look(
  edit camera: Camera,
  shown: World,
  coat: Coat,
  screen: Screen,
  seconds: F32,
) -> Camera2d {
  free = clearing.left_by(screen.words, screen.tray, screen.window)
  reach = coat.reach(shown.flow.icicles.roots)
  camera.glide(shown.pool_y(), Layout.of(shown, coat.widest), reach, free, screen.window, seconds)
  camera.shot(screen.window, coat.thickest.max() else 0).view
}

// The part of the picture that the flame, the candle, the glass and the set wax are drawn in. It's
// worked out from each site of the crust, and not from anything that the camera goes by.
pub fn all_there_is_to_see(shown: World) -> Area {
  crust = shown.wax.crust
  var all = Area { low: vec2(-26, shown.pool_y() - 35), high: vec2(26, lowest_y(32)) }
  for lane in 0..sheet.wall_lanes {
    var radius: F32 = 0
    for row in 0..sheet.row_count { radius = max(radius, bottle.site_radius(crust, lane, row)) }
    x = radius * sin(sheet.middle_of_lane(lane) + shown.turn)
    all = all.joined(Area.around(vec2(x, sheet.table_y), 0))
  }

  for id, root in shown.flow.icicles.roots {
    var radius: F32 = 0
    for row in 0..sheet.row_count {
      radius = max(radius, bottle.site_radius(crust, icicles.lane_of(id), row))
    }

    line = vec2(sin(root.angle + shown.turn), cos(root.angle + shown.turn)) * root.radius
    low = vec2(line.x - radius, root.y)
    all = all.joined(Area { low, high: vec2(line.x + radius, lowest_y(line.y + radius)) })
  }

  all
}

// Where something meets the cloth in the picture, if it stands this far toward the viewer.
fn lowest_y(nearness: F32) -> F32 { 2 * sheet.table_y - without_sag(sheet.table_y, nearness) }

pub fn are_apart(a: Area, b: Area) -> Bool {
  a.high.x <= b.low.x or b.high.x <= a.low.x or a.high.y <= b.low.y or b.high.y <= a.low.y
}

pub fn is_within(part: Area, whole: Area) -> Bool { whole.joined(part) == whole }

// Whether a part of the picture is inside the window, and clear of the words and the controls.
pub fn Screen.shows(self, part: Area, view: Camera2d) -> Bool {
  scale = @window.over(view.size)
  seen = Area { low: (part.low - view.top_left) * scale, high: (part.high - view.top_left) * scale }
  is_within(seen, Area { low: Vec2.zero(), high: @window })
    and are_apart(seen, @words)
    and are_apart(seen, @tray)
}
