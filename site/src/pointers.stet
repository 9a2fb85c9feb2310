// The mouse or the fingers that are on the picture, and the draft that they make. Places are in CSS
// pixels from the picture's top left corner.
import shading { Camera2d, Vec2 }
import ./draft { Draft, Hand }

data Pointer { at: Vec2, is_pressed: Bool }

pub type Pointers { latest: Pointer? = none }

pub fn Pointers.new() -> Pointers { Pointers {} }

pub fn Pointers.move(edit self, at: Vec2) {
  @latest = Pointer { at, is_pressed: @latest?.is_pressed == true }
}

pub fn Pointers.press(edit self, at: Vec2, is_pressed: Bool) {
  @latest = Pointer { at, is_pressed }
}

pub fn Pointers.lose(edit self) { @latest = none }

// Passes on what they've done since the last frame. A `window` of this size shows the `view`.
pub fn Pointers.stir(edit self, edit air: Draft, view: Camera2d, window: Vec2) {
  air.follow(@latest.map(it => Hand {
    at: view.top_left + it.at.over(window) * view.size,
    is_pressed: it.is_pressed,
  }))
}
