// The mouse or the fingers that are on the picture, and the draft that they make. Places are in CSS
// pixels from the picture's top left corner.
import shading { Camera2d, Vec2 }
import ./draft { Draft }

data Pointer { at: Vec2, is_pressed: Bool }

// `moved` is how far they've gone since the last frame.
pub type Pointers { latest: Pointer? = none, moved: Vec2 = Vec2.zero() }

pub fn Pointers.new() -> Pointers { Pointers {} }

// One that has just appeared hasn't moved.
pub fn Pointers.move(edit self, id: Int, at: Vec2) {
  if @latest is some(before) { @moved += at - before.at }
  @latest = Pointer { at, is_pressed: @latest?.is_pressed == true }
}

pub fn Pointers.press(edit self, id: Int, at: Vec2, is_pressed: Bool) {
  @move(id, at)
  @latest = Pointer { at, is_pressed }
}

pub fn Pointers.lose(edit self, id: Int) { @latest = none }

// Passes on what they've done since the last frame. A `window` of this size shows the `view`.
pub fn Pointers.stir(edit self, edit air: Draft, view: Camera2d, window: Vec2) {
  air.wave(replace(edit @moved, Vec2.zero()).over(window) * view.size)
  air.held_at = if @latest is some(it) and it.is_pressed {
    view.top_left + it.at.over(window) * view.size
  } else {
    none
  }
}
