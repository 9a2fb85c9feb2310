// What the controls show of the world.
import ./dye { Dye }
import ./picture/camera { Camera }
import ./wax { Tally }
import ./world { World }

const micrograms_per_tenth = 100_000

// `tally` is in tenths of a gram.
pub data Status {
  dyes: List<Dye>,
  next_dye: Dye,
  is_burning: Bool,
  is_out: Bool,
  is_finished: Bool,
  has_more_candles: Bool,
  tally: Tally,
  is_slicing: Bool,
  is_close: Bool,
}

pub fn Status.of(shown: World, camera: Camera) -> Status {
  spec wax = shown.wax
  spec figures = result.tally

  // The figures are in tenths of a gram, and add up to 24 grams for each evening that's shown.
  claim figures.unburned + figures.burned + figures.running + figures.set == 240 * result.dyes.size
  claim result.dyes == shown.dyes

  // Unburned and Burned are rounded down, and Set up. So none moves against its true weight.
  claim figures.unburned == (wax.candle.core + wax.candle.rim.sum()) / 100_000
  claim figures.burned == wax.burned / 100_000
  claim figures.set == (wax.crust.piles.sum(pile => pile.amount) + 99_999) / 100_000

  // Running is never negative, and is less than two tenths off.
  spec running = wax.candle.pool + wax.drips.sum(drip => drip.amount)
  claim figures.running >= 0 and -100_000 < figures.running * 100_000 - running < 200_000

  Status {
    dyes: shown.dyes,
    next_dye: shown.next_dye,
    is_burning: shown.is_burning(),
    is_out: shown.is_out(),
    is_finished: shown.is_finished(),
    has_more_candles: shown.has_more_candles(),
    tally: in_tenths(shown.wax.tally()),
    is_slicing: camera.is_slicing,
    is_close: camera.is_close,
  }
}

// The figures have to add up on the screen too, so they can't each be rounded alone. Running takes
// up the difference, since it rises and falls anyway.
pub fn in_tenths(exact: Tally) -> Tally {
  claim result.total() == exact.total() / micrograms_per_tenth

  unburned = exact.unburned / micrograms_per_tenth
  burned = exact.burned / micrograms_per_tenth
  all_but_set = (exact.unburned + exact.burned + exact.running) / micrograms_per_tenth
  Tally {
    unburned,
    burned,
    running: all_but_set - unburned - burned,
    set: exact.total() / micrograms_per_tenth - all_but_set,
  }
}

expect in_tenths(Tally { unburned: 150_000, burned: 250_000, running: 460_000, set: 840_000 })
  == Tally { unburned: 1, burned: 2, running: 5, set: 9 }
