import shading { Camera2d }
import ../parcel
import ../world { World }
import ./motes

// A candle that has just gone out, or been blown out after so many steps.
fn just_out(seed: u32, steps: Int) -> World {
  var shown = World(seed, :ivory)
  while not shown.is_burning() { shown.advance() }
  for _ in 0..steps {
    if shown.is_burning() { shown.advance() }
  }

  shown.blow_out_or_light()
  shown
}

// Whether the flame or its smoke adds any light. It looks a tenth of a millimeter apart at the
// wick, which is finer than any view's pixels, and more coarsely toward the edges.
fn gives_light(shown: World) -> Bool {
  stage = Stage.of(shown, Camera2d { top_left: Vec2.zero(), size: vec2(100, 100) }, 100, 0)
  offsets = List.filled_by(101, k => F32(k - 50) / 10 + (F32(k - 50) / 50).powi(5) * 90)
  places = offsets.flat_map(x => offsets.map(y => base(stage) + vec2(x, y)))
  places.any(at => color_at(at, stage) + halo_at(at, stage) != black)
    or motes.floating_in(shown.draft, stage).any(mote => mote.brightness != 0)
}

test "once the smoke has gone, nothing of the flame shows, in any draft" (
  seed: u32,
  steps: u8,
  hand: (i8, i8),
) {
  set_time_limit(300s)
  var shown = just_out(seed, Int(steps) * 20)
  shown.draft.held_at = vec2(F32(hand.0), F32(hand.1))
  expect gives_light(shown)
  while shown.smoke() > 0 { shown.advance() }
  expect not gives_light(shown)
}

// Otherwise the copy that's kept would smoke and glow again at each visit.
test "a bottle whose smoke has gone is kept again" {
  var shown = just_out(1, each(30, 600, 9999))
  smoking = parcel.gist(shown.standing())
  while shown.smoke() > 0 { shown.advance() }
  expect parcel.gist(shown.standing()) != smoking
}
