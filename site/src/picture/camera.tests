import shading { cos, sin }
import ../helpers { Steering, steered }
import ../icicles
import ../slice
import ../world { World }
import ./coat { Coat }
import ./helpers as sight { Screen, all_there_is_to_see, look }

// Points all along the outer edge of the cut wax: the wall's, the icicles' and the level face's.
fn edge_of_cut_wax(shown: World, shot: Shot) -> List<Vec2> {
  crust = shown.wax.crust
  var points = List<Vec2>()
  for row in sheet.candle_rows..sheet.row_count {
    y = sheet.middle_of_row(row)
    for side in [F32(-1), 1] {
      points.push(vec2(side * bottle.wall_radius(crust, side * 1.5708 - shown.turn, y), y))
    }

    for id, root in shown.flow.icicles.roots {
      from_above = vec2(sin(root.angle + shown.turn), cos(root.angle + shown.turn)) * root.radius
      chord = bottle.site_radius(crust, icicles.lane_of(id), row).powi(2) - from_above.y.powi(2)
      if chord > 0 {
        points += [-sqrt(chord), sqrt(chord)].map(x => vec2(from_above.x + x, y))
      }
    }
  }

  for degrees in 0..360 {
    facing = F32(degrees) / 57.296
    radius = bottle.wall_radius(crust, facing - shown.turn, slice.level_y)
    points.push(shot.level_axis + vec2(sin(facing), cos(facing)) * radius)
  }

  points
}

// A window, and its clearing when the legend is full.
const screens: List<(Vec2, Area)> = [
  (vec2(1100, 700), Area { low: vec2(8, 8), high: vec2(828, 632) }),
  (vec2(375, 740), Area { low: vec2(8, 227), high: vec2(367, 600) }),
  (vec2(740, 375), Area { low: vec2(8, 8), high: vec2(388, 307) }),
]

test "all the cut wax is in the clearing, and large enough to see, even as the bottle turns" {
  set_time_limit(600s)
  (steering, evenings): (Steering, Int) = each((:stripes(2), 6), (:alone, 59), (:to_the_right, 59))
  var shown = steered(steering, evenings), coat = Coat()
  for _ in 0..80 { shown.advance() }
  shown.blow_out_or_light()
  coat.catch_up(shown)
  for (window, free) in screens {
    var camera = Camera()
    camera.start_or_stop_slicing()
    for tenths in 0..60 {
      if tenths >= 24 and tenths % 3 == 0 { shown.turn_by(1) }
      for _ in 0..6 { shown.advance() }
      camera.glide(
        shown.pool_y(),
        Layout.of(shown, coat.widest),
        coat.reach(shown.flow.icicles.roots),
        free,
        window,
        0.1,
      )
      if tenths < 20 { continue }

      shot = camera.shot(window, 0)
      pixels_per_mm = window.over(shot.view.size)
      pixels = edge_of_cut_wax(shown, shot).map(at => (at - shot.view.top_left) * pixels_per_mm)
      expect pixels.count(at => free.distance_to(at) > 0) == 0
      expect pixels_per_mm.x > 0.8 and (pixels_per_mm.x - pixels_per_mm.y).abs() < 0.001
    }
  }
}

// The page's layout when it isn't sliced.
const uncut_screens: List<Screen> = [
  Screen {
    window: vec2(1100, 700),
    words: Area { low: vec2(772, 172), high: vec2(1028, 459) },
    tray: Area { low: vec2(223, 640), high: vec2(877, 692) },
  },
  Screen {
    window: vec2(375, 740),
    words: Area { low: vec2(0, 0), high: vec2(375, 119) },
    tray: Area { low: vec2(8, 608), high: vec2(367, 732) },
  },
  Screen {
    window: vec2(740, 375),
    words: Area { low: vec2(445, 8), high: vec2(702, 198) },
    tray: Area { low: vec2(43, 315), high: vec2(697, 367) },
  },
]

// How far any corner of the picture has moved between two views, in pixels.
fn pixels_moved(from: Camera2d, to: Camera2d, window: Vec2) -> F32 {
  shift = to.top_left - from.top_left
  max(shift.length(), (shift + to.size - from.size).length()) * window.y / to.size.y
}

// Hurries through some evenings at ten frames a second, which is the fastest that wax can grow.
fn expect_in_sight_at_every_frame(hands: [(Vec2, Int)]) {
  var shown = World(1, :ivory), coat = Coat(), cameras = uncut_screens.map(_ => Camera())
  var views = List<Camera2d>()
  for k, screen in uncut_screens { views.push(look(edit cameras[k], shown, coat, screen, 10)) }

  for evening, (hand, notches) in hands {
    shown.draft.held_at = hand
    shown.turn_by(notches)
    shown.hurry()
    while shown.wax.evening == evening {
      for _ in 0..6 { shown.advance() }
      coat.catch_up(shown)
      all = all_there_is_to_see(shown)
      for k, screen in uncut_screens {
        view = look(edit cameras[k], shown, coat, screen, 0.1)
        expect screen.shows(all, view)
        expect pixels_moved(views[k], view, screen.window) < 10
        views[k] = view
      }
    }
  }
}

test "the view glides, and keeps up with a whole box that's hurried down one side" {
  set_time_limit(900s)
  expect_in_sight_at_every_frame(List.filled(59, (each(vec2(200, 30), vec2(0, 140)), 0)))
}

test "the view glides, and keeps up with the wax, however it's steered and turned" (
  hands: [(i8, i8); 2],
) {
  set_time_limit(900s)
  expect_in_sight_at_every_frame(hands.map(((x, notches)) => (vec2(F32(x), 140), Int(notches))))
}

test "the view glides back in for a new bottle, which is seen just as the first one was" {
  set_time_limit(300s)
  var shown = steered(:to_the_right, 40), coat = Coat()
  coat.catch_up(shown)
  (clean, no_wax) = (World(1, :ivory), Coat())
  for screen in uncut_screens {
    var camera = Camera(), first_camera = Camera()
    first = look(edit first_camera, clean, no_wax, screen, 10)
    var view = look(edit camera, shown, coat, screen, 10)
    distance = pixels_moved(view, first, screen.window)
    expect distance > 20

    camera.start_over()
    for _ in 0..180 {
      next = look(edit camera, clean, no_wax, screen, 1.0 / 60.0)
      expect pixels_moved(view, next, screen.window) < distance / 10
      view = next
    }

    expect pixels_moved(view, first, screen.window) < 0.1
  }
}
