// Brings a bottle to the table: as a visit begins, in place of another, or back from another tab.
import ./address { Address }
import ./commands
import ./keeper
import ./parcel { OpenBottle }
import ./shelf_sheet
import ./tabs
import ./world { World }

pub type NextBottle = new_bottle | from_shelf(Size)

pub fn new_seed() -> u32 { u32(Random.below(1_000_000)) }

// The bottle that was on the table, unless there's none or the address asks for another.
pub fn opening_bottle(seed: u32) -> OpenBottle {
  here = Address.now()
  last = await keeper.open()
  if not here.asks_for_a_bottle()
      and last is some(number)
      and await keeper.fetch(number) is some(kept) {
    return kept
  }

  var bottle = OpenBottle { world: World.well_used(seed, here.earlier_evenings()) }
  bottle.packer.catch_up(bottle.world)
  _ = await keeper.keep_now(bottle)
  if here.asks_for_a_bottle() { here.stop_asking() }
  bottle
}

// Puts the bottle on the shelf, and gives the one that takes its place. It's none if it has to
// stay.
pub fn leave(bottle: OpenBottle, next: NextBottle, is_sure: Bool) -> OpenBottle? {
  is_kept = await keeper.keep_now(bottle)

  // Another tab may have taken the bottles meanwhile.
  if tabs.is_elsewhere { return none }
  if next == :new_bottle and keeper.stored.shelf.is_full() {
    shelf_sheet.open()
    return none
  }

  if not is_kept and not is_sure {
    commands.ask_to_leave(:leave(next, true))
    return none
  }

  match next {
    :from_shelf(number) => await keeper.fetch(number)
    :new_bottle => {
      keeper.set_table(none)
      OpenBottle { world: World(new_seed(), bottle.world.next_dye) }
    }
  }
}

// Takes the bottles from another tab, and gives the one that's to be on the table. It's too late to
// keep the one that's here, so it's none if that would be lost unasked.
pub fn take_back(is_sure: Bool) -> OpenBottle? {
  if keeper.on_table.is_unkept and not is_sure {
    commands.ask_to_leave(:take_back(true))
    return none
  }

  await keeper.take_over()
  await opening_bottle(new_seed())
}
