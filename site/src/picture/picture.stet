// Draws the world, from back to front.
import browser
import gpu
import graphics { Frame, RenderPass, Texture }
import shading { black, exp, random, saturate, smoothstep, transparent, vec2 }
import ../sheet { mouth_y }
import ../world { World }
import ./camera { Shot }
import ./coat { Coat }
import ./cup
import ./flame
import ./hanging
import ./motes
import ./relief { Relief }
import ./room
import ./section
import ./stage { Stage }
import ./wall

pub fn draw(canvas: HTMLCanvasElement, shown: World, coat: Coat, shot: Shot) {
  var frame = Frame.new(canvas)
  stage = Stage.of(shown, shot.view, frame.height, shot.knife_y)
  wax = Relief.render(edit frame, shown, coat)
  scene = frame.render_to_texture(frame.width, frame.height, transparent, (edit pass) => {
    pass.camera = stage.view
    draw_room(edit pass, shown, stage)
    draw_cup_and_flame(edit pass, stage)
    strands = hanging.strands(shown.flow.icicles.roots, coat.widest, stage.turn)
    hanging.draw(edit pass, strands.filter(it => it.nearness < 0), stage, wax)
    wall.draw(edit pass, stage, wax, coat.thickest)
    hanging.draw(edit pass, strands.filter(it => it.nearness >= 0), stage, wax)
    section.draw(edit pass, shown, strands, shot, stage)
    hide_outside_clearing(edit pass, shown, shot, stage)
  })

  frame.render_to_screen(black, (edit pass) => develop(edit pass, scene, stage))
}

fn draw_room(edit pass: RenderPass, shown: World, stage: Stage) {
  evening = F32(shown.wax.evening)
  pass.fill(pixel => room.color_at(pixel.position_2d(), stage, evening))
  pass.draw_quads(
    gpu.Buffer.of(motes.floating_in(shown.draft, stage)),
    :add,
    mote => mote.quad(),
    (pixel, mote) => mote.color_at(pixel.uv),
  )
}

// Paints the room back over whatever part of a cut bottle would lie under the words or the
// controls. It's done by the time that the knife reaches the wax.
fn hide_outside_clearing(edit pass: RenderPass, shown: World, shot: Shot, stage: Stage) {
  (hiding, evening) = (smoothstep(mouth_y - 30, mouth_y, shot.knife_y), F32(shown.wax.evening))
  if hiding == 0 { return }
  pass.fill_with_alpha(:alpha, pixel => {
    at = pixel.position_2d()
    outside = saturate(shot.clearing.distance_to(at) / shot.fringe)
    if outside == 0 { return transparent }
    room.color_at(at, stage, evening).with_alpha(outside * hiding)
  })
}

fn draw_cup_and_flame(edit pass: RenderPass, stage: Stage) {
  pass.draw_quads(
    gpu.Buffer.of([cup.bounds(stage)]),
    :premultiplied,
    it => it,
    (pixel, _) => cup.color_at(pixel.position_2d(), stage),
  )
  pass.draw_quads(
    gpu.Buffer.of([flame.bounds(stage)]),
    :add,
    it => it,
    (pixel, _) => flame.color_at(pixel.position_2d(), stage).opaque(),
  )
}

// Adds the glows that lie over everything, and turns light into the screen's colors.
fn develop(edit pass: RenderPass, scene: Texture, stage: Stage) {
  pass.camera = stage.view
  pass.fill(pixel => {
    at = pixel.position_2d()
    light =
      pixel.sample(scene, pixel.uv).rgb() + flame.halo_at(at, stage) + section.wire_at(at, stage)
    vignette = 1 - (pixel.uv - vec2(0.5, 0.45)).length_squared() * 1.1

    // A little grain hides the bands in dark gradients.
    grain = 0.975 + 0.05 * random(pixel.row() *% 4099 +% pixel.column())
    (light * (vignette * grain)).map(expose)
  })
}

// Bright light fades gently to white, as it does on film.
fn expose(light: F32) -> F32 { 1 - exp(-light * 1.5) }
