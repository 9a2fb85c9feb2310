// What shows where the slice was cut: a slate for the level face to lie on, and a dashed line
// across each face where the other one meets it. The line is never drawn over cut wax.
import gpu
import graphics { RenderPass }
import shading { Quad, fract, rgb, step, vec2 }
import ../bottle
import ../slice { level_y }
import ./camera { Shot }
import ./stage { Stage }

const slate = rgb(0.008, 0.007, 0.008)
const chalk = rgb(0.75, 0.8, 0.85)
const corner_radius: F32 = 5

pub fn draw_behind_wax(edit pass: RenderPass, shot: Shot, stage: Stage) {
  pass.draw_quads(
    gpu.Buffer.of([shot.level]),
    :alpha,
    it => it.quad(),
    (pixel, it) => {
      inside = corner_radius - it.grown(-corner_radius).distance_to(pixel.position_2d())
      slate.with_alpha(stage.coverage(inside) * stage.level_presence())
    },
  )
  lines = [
    line(shot.upright.low.x, shot.upright.high.x, level_y, stage),
    line(shot.level.low.x, shot.level.high.x, shot.level_axis.y, stage),
  ]
  draw_dashed(edit pass, lines, stage)
}

pub fn draw_inside_glass(edit pass: RenderPass, shot: Shot, stage: Stage) {
  radius = bottle.glass_radius(level_y)
  lines =
    [vec2(0, level_y), shot.level_axis].map(at => line(at.x - radius, at.x + radius, at.y, stage))
  draw_dashed(edit pass, lines, stage)
}

fn line(left: F32, right: F32, y: F32, stage: Stage) -> Quad {
  Quad.rectangle(vec2((left + right) / 2, y), vec2(right - left, max(0.5, stage.pixel)), 0)
}

fn draw_dashed(edit pass: RenderPass, lines: [Quad], stage: Stage) {
  pass.draw_quads(
    gpu.Buffer.of(lines),
    :alpha,
    it => it,
    (pixel, _) => chalk.with_alpha(
      step(0.4, fract(pixel.position_2d().x / 4)) * stage.level_presence()
    ),
  )
}
