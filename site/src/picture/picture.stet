// Draws the world, from back to front.
import browser
import gpu
import graphics { Frame, RenderPass }
import shading { Camera2d, Quad, Rgb, black, exp, random, sqrt, transparent, vec2, vec3 }
import ../world { World }
import ./coat { Coat }
import ./cup
import ./flame
import ./hanging
import ./motes
import ./relief { Relief }
import ./wall
import ./room
import ./stage { Stage }

pub fn draw(canvas: HTMLCanvasElement, shown: World, view: Camera2d, edit set_wax: Coat) {
  set_wax.catch_up(shown)
  var frame = Frame.new(canvas)
  wax = Relief.render(edit frame, shown, set_wax)
  stage = Stage.of(shown, view, frame.height)
  evening = F32(shown.wax.evening)
  scene = frame.render_to_texture(frame.width, frame.height, transparent, (edit pass) => {
    pass.camera = stage.view
    pass.fill(pixel => room.color_at(pixel.position_2d(), stage, evening))
    pass.draw_quads(
      gpu.Buffer.of(motes.floating_in(shown.draft, stage)),
      :add,
      mote => mote.quad(),
      (pixel, mote) => mote.color_at(pixel.uv),
    )
    draw_cup_and_flame(edit pass, stage)
    strands = hanging.strands(shown.flow.icicles.roots, set_wax.widest, stage.turn)
    hanging.draw(edit pass, strands.filter(it => it.nearness < 0), stage, wax)
    wall.draw(edit pass, stage, wax, set_wax.thickest)
    hanging.draw(edit pass, strands.filter(it => it.nearness >= 0), stage, wax)
  })

  frame.render_to_screen(black, (edit pass) => pass.fill(pixel => {
    vignette = 1 - (pixel.uv - vec2(0.5, 0.45)).length_squared() * 1.1

    // A little grain hides the bands in dark gradients.
    grain = 0.975 + 0.05 * random(pixel.row() *% 4099 +% pixel.column())
    halo = flame.halo_at(stage.view.top_left + pixel.uv * stage.view.size, stage)
    ((pixel.sample(scene, pixel.uv).rgb() + halo) * (vignette * grain)).map(expose)
  }))
}

// Bright light fades gently to white, as it does on film.
fn expose(light: F32) -> F32 { 1 - exp(-light * 1.5) }

fn draw_cup_and_flame(edit pass: RenderPass, stage: Stage) {
  pass.draw_quads(
    gpu.Buffer.of([cup.bounds(stage)]),
    :premultiplied,
    it => it,
    (pixel, _) => cup.color_at(pixel.position_2d(), stage),
  )
  pass.draw_quads(
    gpu.Buffer.of([flame.bounds(stage)]),
    :add,
    it => it,
    (pixel, _) => flame.color_at(pixel.position_2d(), stage).opaque(),
  )
}
