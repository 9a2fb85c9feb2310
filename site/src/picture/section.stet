// The faces that the knife leaves, with a band for each evening.
import gpu
import graphics { RenderPass }
import shading { Quad, Rgb, Rgba, Vec2, exp, fract, mix, modulo, rgb, saturate, smoothstep, vec2 }
import ../bottle
import ../icicles { IcicleId }
import ../sheet { candle_rows, lane_angle, mouth_y, row_count, row_height, table_y, wall_lanes }
import ../slice { Cut, level_y }
import ../world { World }
import ./area { Area }
import ./camera { Shot }
import ./glass
import ./guides
import ./hanging { Strand }
import ./stage { Stage }

const cut_rows = row_count - candle_rows

// Where one cut is drawn. Its rings are around an axis, which is `nearness` in front of an upright
// cut. A level one is seen from above, with the viewer's side at the bottom.
data Face {
  bounds: Area,
  axis: Vec2 = Vec2.zero(),
  nearness: F32 = 0,
  is_level: Bool = false,
  first_ring: u32 = 0,
}

pub fn draw(edit pass: RenderPass, shown: World, strands: [Strand], shot: Shot, stage: Stage) {
  // The rings are those of this world's wax, with none of its evenings left out.
  claim before slice.rings(crust, _, evenings) {
    identical(crust, shown.wax.crust) and evenings == shown.wax.evening + 1
  }

  if stage.knife_y < mouth_y { return }
  (laid_out, radii) = lay_out(shown, strands, shot, stage)
  guides.draw_behind_wax(edit pass, shot, stage)
  (faces, rings) = (gpu.Buffer.of(laid_out), gpu.Buffer.of(radii))
  colors = gpu.Buffer.of(shown.dyes.map(it => it.color()))
  pass.draw_quads(
    faces,
    :alpha,
    face => face.bounds.quad(),
    (pixel, face) => face.color_at(
      pixel.position_2d(),
      faces.items(),
      rings.items(),
      colors.items(),
      stage,
    ),
  )
  draw_glass(edit pass, shot.level_axis, stage)
  guides.draw_inside_glass(edit pass, shot, stage)
}

// The faces, and the rings of one after another.
fn lay_out(shown: World, strands: [Strand], shot: Shot, stage: Stage) -> (List<Face>, List<F32>) {
  var faces = List<Face>(), radii = List<F32>()
  for (cut, face) in faces_of(strands, shot, stage) {
    faces.push(Face { ..face, first_ring: u32(radii.size) })
    radii += slice.rings(shown.wax.crust, cut, shown.dyes.size)
  }

  (faces, radii)
}

fn draw_glass(edit pass: RenderPass, level_axis: Vec2, stage: Stage) {
  pass.draw_quads(
    gpu.Buffer.of([between(-bottle.shoulder_radius - 1, bottle.shoulder_radius + 1, stage).quad()]),
    :alpha,
    it => it,
    (pixel, _) => glass.cut_open(pixel.position_2d(), stage),
  )
  pass.draw_quads(
    gpu.Buffer.of([Quad.square(level_axis, bottle.glass_radius(level_y) + 2)]),
    :alpha,
    it => it,
    (pixel, it) => glass.cut_across(pixel.position_2d() - it.center, stage),
  )
}

fn between(left: F32, right: F32, stage: Stage) -> Area {
  Area { low: vec2(left, mouth_y), high: vec2(right, min(stage.knife_y, table_y)) }
}

fn faces_of(strands: [Strand], shot: Shot, stage: Stage) -> List<(Cut, Face)> {
  [left, right, across] = slice.wall_cuts(stage.turn)
  var faces: List<(Cut, Face)> = [
    (left, Face { bounds: between(shot.upright.low.x, 0, stage) }),
    (right, Face { bounds: between(0, shot.upright.high.x, stage) }),
    (across, Face { bounds: shot.level, axis: shot.level_axis, is_level: true }),
  ]
  for strand in strands {
    if strand.nearness.abs() > strand.half_width { continue }
    face = Face {
      bounds: between(strand.x - strand.half_width, strand.x + strand.half_width, stage),
      axis: vec2(strand.x, 0),
      nearness: strand.nearness,
    }

    faces.push((:upright(icicles.lane_of(IcicleId(Int(strand.id)))), face))
  }

  faces
}

// A point of a face is `out` from the axis, and a `share` of the way from one of the cut's places
// to the next, which are `apart` by some millimeters.
data Point { out: F32, before: u32, after: u32, share: F32, apart: F32 }

fn Face.point_at(self, at: Vec2, turn: F32) -> Point {
  offset = at - @axis
  if @is_level {
    lane = modulo((offset.x.atan2(offset.y) - turn) / lane_angle - 0.5, F32(wall_lanes))
    before = u32(lane.to_int_clamped(0, wall_lanes - 1))
    out = offset.length()
    return Point {
      out,
      before,
      after: (before + 1) % wall_lanes,
      share: fract(lane),
      apart: out * lane_angle,
    }
  }

  row = max((at.y - mouth_y) / row_height - 0.5, 0)
  Point {
    out: vec2(offset.x, @nearness).length(),
    before: u32(row.to_int_clamped(0, cut_rows - 1)),
    after: u32((row + 1).to_int_clamped(0, cut_rows - 1)),
    share: fract(row),
    apart: row_height,
  }
}

data Ring { radius: F32, slope: F32 }

// One of `count` rings, as it passes a point.
fn Face.ring_at(self, rings: [F32], count: Size, ring: Int, point: Point) -> Ring {
  before = rings[@first_ring + point.before * count + ring]
  after = rings[@first_ring + point.after * count + ring]
  Ring { radius: mix(before, after, point.share), slope: (after - before) / max(point.apart, 0.01) }
}

// How much of a pixel the other faces' wax had covered before an evening began.
fn Face.taken_by_others(
  self,
  evening: Int,
  at: Vec2,
  faces: [Face],
  rings: [F32],
  count: Size,
  stage: Stage,
) -> F32 {
  var taken: F32 = 0
  for other in faces {
    if other.first_ring == @first_ring or other.bounds.distance_to(at) > 0 { continue }
    point = other.point_at(at, stage.turn)
    radius = other.ring_at(rings, count, evening, point).radius
    if radius > 0 { taken = max(taken, stage.coverage(radius - point.out)) }
  }

  taken
}

fn Face.color_at(
  self,
  at: Vec2,
  faces: [Face],
  rings: [F32],
  colors: [Rgb],
  stage: Stage,
) -> Rgba? {
  (point, count) = (@point_at(at, stage.turn), colors.size + 1)
  (bare, outermost) = (@ring_at(rings, count, 0, point), @ring_at(rings, count, colors.size, point))
  out = point.out
  if out < bare.radius - stage.pixel or out > outermost.radius + stage.pixel { return none }

  // Each band counts for as much of the pixel as it covers.
  var sum = shading.transparent, inner = bare, under = shading.black
  for evening, color in colors {
    outer = @ring_at(rings, count, evening + 1, point)
    if outer.radius <= inner.radius { continue }
    var share = stage.coverage(outer.radius - out)
      - (if inner.radius == 0 { 0 } else { stage.coverage(inner.radius - out) })

    // An icicle or a puddle may have grown into other wax, and then the older is the one that
    // shows.
    if share > 0 {
      share *= 1 - @taken_by_others(evening, at, faces, rings, count, stage)
    }

    sum += (color * edge_shade(out, inner, color == under, stage)).opaque() * share

    // A trace that's too thin to see doesn't part the bands on either side of it.
    if outer.radius - inner.radius > stage.pixel / 2 { under = color }
    inner = outer
  }

  light = rgb(1, 0.93, 0.85) * (0.8 + 0.25 * stage.flame_reach(at))
  presence = if @is_level { stage.level_presence() } else { 1 }
  (sum.rgb() / max(sum.a, 0.001) * light).with_alpha(sum.a * presence)
}

// A band darkens toward its inner edge. Where it lies on its own color, that's all that parts the
// two, so it's a stronger line, whose darkest part is a pixel wide at any scale and any slope.
fn edge_shade(out: F32, inner: Ring, is_on_own_color: Bool, stage: Stage) -> F32 {
  if not is_on_own_color { return mix(0.62, 1, smoothstep(0, 0.5, out - inner.radius)) }
  width = max(0.5, 2 * stage.pixel)
  mix(0.3, 1, smoothstep(width / 2, width, (out - inner.radius) / vec2(1, inner.slope).length()))
}

// The knife is a hot wire, which is seen only while it's cutting.
pub fn wire_at(at: Vec2, stage: Stage) -> Rgb {
  cutting = saturate(min(stage.knife_y - mouth_y + 25, table_y + 10 - stage.knife_y) / 10)
  away = (at.y - stage.knife_y).abs()
  rgb(1, 0.5, 0.15)
    * ((exp(-away / 0.35) * 4 + exp(-away / 3) * 0.2) * cutting * smoothstep(130, 60, at.x.abs()))
}
