import shading { Camera2d, transparent }
import ../helpers { Steering, steered }
import ./coat { Coat }
import ./hanging

// The upright cut as it's drawn, without the flame's light, at points two millimeters apart. Its
// pixels are so small that each is one color.
fn upright_cut(shown: World, turn: F32) -> List<Rgba> {
  var coat = Coat()
  coat.catch_up(shown)
  all = Area.around(Vec2.zero(), 300)
  view = Camera2d { top_left: all.low, size: all.size() }
  shot = Shot {
    view,
    knife_y: 300,
    upright: all,
    level: Area.around(all.low, 100),
    level_axis: all.low,
    clearing: all,
    fringe: 1,
  }

  stage = Stage { ..Stage.of(shown, view, 1, shot.knife_y), turn, glow: 0, pixel: 0.0001 }
  strands = hanging.strands(shown.flow.icicles.roots, coat.widest, turn)
  (faces, radii) = lay_out(shown, strands, shot, stage)
  colors = shown.dyes.map(it => it.color())
  List.filled_by(160 * 73, k => {
    at = vec2(F32(k % 160) * 2 - 159, mouth_y + F32(k / 160) * 2 + 1.1)
    var seen = transparent
    for face in faces {
      if face.bounds.distance_to(at) > 0 { continue }
      if face.color_at(at, faces, radii, colors, stage) is some(color) and color.a > 0.5 {
        seen = color
      }
    }

    seen
  })
}

fn count_repainted(before: [Rgba], after: [Rgba]) -> Int {
  List.filled_by(before.size, k => k).count(k => {
    off = (before[k].rgb() - after[k].rgb()).map(part => part.abs())
    before[k].a > 0.99 and (after[k].a < 0.99 or off.r + off.g + off.b > 0.01)
  })
}

test "wax that's in the upright cut stays just as it is, wherever the cut and whatever comes later" {
  set_time_limit(600s)
  steering: Steering = each(:alone, :to_the_right, :spinning)
  (early, middle, late) = (steered(steering, 3), steered(steering, 12), steered(steering, 30))
  var points = 0, repainted = 0
  for notch in 0..6 {
    turn = F32(notch) * 0.52
    (first, second) = (upright_cut(early, turn), upright_cut(middle, turn))
    points += second.count(color => color.a > 0.99)
    repainted += count_repainted(first, second) + count_repainted(second, upright_cut(late, turn))
  }

  expect points > 500
  expect repainted == 0
}

test "two evenings of one color have a dark pixel between them, at any scale and wherever the pixels fall" (
  scale: u8,
  phase: u8,
) {
  pixel = 0.05 + F32(scale) / 100
  view = Camera2d { top_left: Vec2.zero(), size: vec2(pixel, pixel) }
  stage = Stage.of(World(1, :ivory), view, 1, table_y)
  face = Face { bounds: Area.around(Vec2.zero(), 300) }
  (rings, colors) = ([F32(15), 60, 105, 15, 60, 105], [shading.white, shading.white])
  greens = List.filled_by(12, k => {
    at = vec2(60 + (F32(k - 6) + F32(phase) / 256) * pixel, mouth_y)
    (face.color_at(at, [face], rings, colors, stage) else panic("it's in the wax")).g
  })

  expect greens.any(green => green < greens[0] / 2)
}
