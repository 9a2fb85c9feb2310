// Draws the world, from back to front.
import browser
import graphics { Frame, RenderPass }
import shading { Camera2d, Quad, Rgb, black, exp, random, sqrt, transparent, vec2, vec3 }
import ../bottle
import ../sheet { mouth_y, table_y }
import ../world { World }
import ./glass
import ./room
import ./stage { Stage }

pub fn draw(canvas: HTMLCanvasElement, shown: World) {
  var frame = Frame.new(canvas)
  size = vec2(F32(frame.width) / F32(frame.height), 1) * 295
  stage = Stage.of(shown, Camera2d { top_left: vec2(-size.x / 2, -48), size }, frame.height)
  evening = F32(shown.wax.evening)
  scene = frame.render_to_texture(frame.width, frame.height, transparent, (edit pass) => {
    pass.camera = stage.view
    pass.fill(pixel => room.color_at(pixel.position_2d(), stage, evening))
    draw_bottle(edit pass, stage)
  })

  frame.render_to_screen(black, (edit pass) => pass.fill(pixel => {
    vignette = 1 - (pixel.uv - vec2(0.5, 0.45)).length_squared() * 1.1

    // A little grain hides the bands in dark gradients.
    grain = 0.975 + 0.05 * random(pixel.row() *% 4099 +% pixel.column())
    (pixel.sample(scene, pixel.uv).rgb() * (vignette * grain)).map(expose)
  }))
}

// Bright light fades gently to white, as it does on film.
fn expose(light: F32) -> F32 { 1 - exp(-light * 1.5) }

fn draw_bottle(edit pass: RenderPass, stage: Stage) {
  pass.fill_with_alpha(:alpha, pixel => {
    at = pixel.position_2d()
    radius = bottle.glass_radius(at.y)
    inside = min(radius - at.x.abs(), min(at.y - mouth_y, table_y - at.y))
    if inside < -1 { return transparent }
    facing = shading.clamp(at.x / radius, -1, 1).asin()
    slope = bottle.glass_radius(at.y + 0.5) - bottle.glass_radius(at.y - 0.5)
    normal = vec3(facing.sin(), -slope, facing.cos()).normalize_or_zero()
    glass.color_at(at, facing - stage.turn, normal, stage).with_alpha(stage.coverage(inside))
  })
}
