// What the controls show of the world.
import ./dye { Dye }
import ./picture/camera { Camera }
import ./wax { Tally }
import ./world { Phase, World }

const micrograms_per_tenth = 100_000

// `tally` is in tenths of a gram.
pub data Status {
  dyes: List<Dye>,
  next_dye: Dye,
  phase: Phase,
  has_more_candles: Bool,
  tally: Tally,
  is_slicing: Bool,
  is_close: Bool,
}

pub fn Status.of(shown: World, camera: Camera) -> Status {
  Status {
    dyes: shown.dyes,
    next_dye: shown.next_dye,
    phase: shown.phase,
    has_more_candles: shown.has_more_candles(),
    tally: in_tenths(shown.wax.tally()),
    is_slicing: camera.is_slicing,
    is_close: camera.is_close,
  }
}

// The figures have to add up on the screen too, so they can't each be rounded alone. Running takes
// up the difference, since it rises and falls anyway.
fn in_tenths(exact: Tally) -> Tally {
  claim result.total() == exact.total() / micrograms_per_tenth

  unburned = exact.unburned / micrograms_per_tenth
  burned = exact.burned / micrograms_per_tenth
  all_but_set = (exact.unburned + exact.burned + exact.running) / micrograms_per_tenth
  Tally {
    unburned,
    burned,
    running: all_but_set - unburned - burned,
    set: exact.total() / micrograms_per_tenth - all_but_set,
  }
}

expect in_tenths(Tally { unburned: 150_000, burned: 250_000, running: 460_000, set: 840_000 })
  == Tally { unburned: 1, burned: 2, running: 5, set: 9 }
