// The face that the knife leaves, with a band for each evening.
import gpu
import graphics { RenderPass }
import shading { Quad, Rgb, Rgba, Vec2, exp, fract, mix, rgb, saturate, smoothstep, vec2 }
import ../bottle
import ../icicles { IcicleId }
import ../sheet { Lane, candle_rows, mouth_y, row_count, row_height, table_y }
import ../slice
import ../world { World }
import ./glass
import ./hanging { Strand }
import ./stage { Stage }

const cut_rows = row_count - candle_rows

// Where the knife has gone through one lane. It lies from `left` to `right`, and its rings are
// around an axis that's `nearness` in front of the cut.
data Face {
  lane: Lane,
  left: F32,
  right: F32,
  axis_x: F32 = 0,
  nearness: F32 = 0,
  first_ring: u32 = 0,
}

pub fn draw(edit pass: RenderPass, shown: World, strands: [Strand], stage: Stage) {
  if stage.knife_y < mouth_y { return }
  var faces = faces_of(strands, stage), radii = List<F32>()
  for edit face in faces {
    face.first_ring = u32(radii.size)
    radii += slice.rings(shown.wax.crust, face.lane, shown.dyes.size)
  }

  (rings, colors) = (gpu.Buffer.of(radii), gpu.Buffer.of(shown.dyes.map(it => it.color())))
  pass.draw_quads(
    gpu.Buffer.of(faces),
    :alpha,
    face => between(face.left, face.right, stage),
    (pixel, face) => face.color_at(pixel.position_2d(), rings.items(), colors.items(), stage),
  )
  pass.draw_quads(
    gpu.Buffer.of([between(-bottle.shoulder_radius - 1, bottle.shoulder_radius + 1, stage)]),
    :alpha,
    it => it,
    (pixel, _) => glass.cut_open(pixel.position_2d(), stage),
  )
}

fn between(left: F32, right: F32, stage: Stage) -> Quad {
  bottom = min(stage.knife_y, table_y)
  Quad.rectangle(vec2(left + right, mouth_y + bottom) / 2, vec2(right - left, bottom - mouth_y), 0)
}

fn faces_of(strands: [Strand], stage: Stage) -> List<Face> {
  edge = stage.view.size.x / 2
  cuts = slice.wall_cuts(stage.turn)
  var faces: List<Face> = [
    Face { lane: cuts[0], left: -edge, right: 0 },
    Face { lane: cuts[1], left: 0, right: edge },
  ]
  for strand in strands {
    if strand.nearness.abs() > strand.half_width { continue }
    faces.push(Face {
      lane: icicles.lane_of(IcicleId(Int(strand.id))),
      left: strand.x - strand.half_width,
      right: strand.x + strand.half_width,
      axis_x: strand.x,
      nearness: strand.nearness,
    })
  }

  faces
}

// The radius of one of `count` rings, blended between the rows above and below y.
fn Face.ring_at(self, rings: [F32], count: Size, ring: Int, y: F32) -> F32 {
  place = max((y - mouth_y) / row_height - 0.5, 0)
  above = @first_ring + place.to_int_clamped(0, cut_rows - 1) * count + ring
  below = @first_ring + (place + 1).to_int_clamped(0, cut_rows - 1) * count + ring
  mix(rings[above], rings[below], fract(place))
}

fn Face.color_at(self, at: Vec2, rings: [F32], colors: [Rgb], stage: Stage) -> Rgba? {
  (out, count) = (vec2(at.x - @axis_x, @nearness).length(), colors.size + 1)
  (bare, outermost) = (@ring_at(rings, count, 0, at.y), @ring_at(rings, count, colors.size, at.y))
  if out < bare - stage.pixel or out > outermost + stage.pixel { return none }

  // Each band counts for as much of the pixel as it covers. It darkens toward its inner edge, which
  // tells two evenings of one color apart.
  var sum = shading.transparent, inner = bare
  for evening, color in colors {
    outer = @ring_at(rings, count, evening + 1, at.y)
    share = stage.coverage(outer - out)
      - (if inner == 0 and outer > 0 { 0 } else { stage.coverage(inner - out) })
    sum += (color * mix(0.62, 1, smoothstep(0, 0.5, out - inner))).opaque() * share
    inner = outer
  }

  light = rgb(1, 0.93, 0.85) * (0.8 + 0.25 * stage.flame_reach(at))
  (sum.rgb() / max(sum.a, 0.001) * light).with_alpha(sum.a)
}

// The knife is a hot wire, which is seen only while it's cutting.
pub fn wire_at(at: Vec2, stage: Stage) -> Rgb {
  cutting = saturate(min(stage.knife_y - mouth_y + 25, table_y + 10 - stage.knife_y) / 10)
  away = (at.y - stage.knife_y).abs()
  rgb(1, 0.5, 0.15)
    * ((exp(-away / 0.35) * 4 + exp(-away / 3) * 0.2) * cutting * smoothstep(130, 60, at.x.abs()))
}
