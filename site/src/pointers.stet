// The mouse or the fingers that are on the picture, and the draft that they make. Places are in CSS
// pixels from the picture's top left corner.
import shading { Camera2d, Vec2 }
import ./draft { Draft }

// `pressed` has the ids of those that are down, in the order that they came down. `moved` is how
// far they've all gone since the last frame.
pub type Pointers {
  places: Map<Int, Vec2> = Map(),
  pressed: List<Int> = [],
  moved: Vec2 = Vec2.zero(),
}

pub fn Pointers.new() -> Pointers { Pointers {} }

// One that has just appeared hasn't moved.
pub fn Pointers.move(edit self, id: Int, at: Vec2) {
  @moved += at - (@places.get(id) else at)
  @places[id] = at
}

pub fn Pointers.press(edit self, id: Int, at: Vec2, is_pressed: Bool) {
  @move(id, at)
  @pressed.retain(other => other != id)
  if is_pressed { @pressed.push(id) }
}

pub fn Pointers.lose(edit self, id: Int) {
  _ = @places.swap_remove(id)
  @pressed.retain(other => other != id)
}

// Passes on what they've done since the last frame. A `window` of this size shows the `view`.
pub fn Pointers.stir(edit self, edit air: Draft, view: Camera2d, window: Vec2) {
  air.wave(replace(edit @moved, Vec2.zero()).over(window) * view.size)
  air.held_at = @pressed.last().map(id => view.top_left + @places[id].over(window) * view.size)
}
