// Chooses the part of the world that the window shows.
import shading { Camera2d, vec2 }

const top: F32 = -48
const height: F32 = 295
const least_width: F32 = 150

// `aspect` is the window's width over its height. A narrow window shows more above and below.
pub fn view_for(aspect: F32) -> Camera2d {
  size = vec2(aspect, 1) * max(height, least_width / aspect)
  Camera2d { top_left: vec2(0, top + height / 2) - size / 2, size }
}
