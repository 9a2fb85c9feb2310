// Keeps the bottle that's on the table, and fetches others from the shelf.
import worker
import ./cellar { Ledger }
import ./parcel { OpenBottle, Parcel }
import ./shelf { Label, Look, Shelf, Trouble }
import ./tabs

// A reload may lose ten seconds, and the rest of those are for a slow disk.
const time_between_copies = 5s

// What this tab knows of the browser's storage. The shelf looks empty until it `is_read`. A reload
// would return to `last_on_table`, which stays the same until another bottle has been kept.
pub type Stored {
  pub readonly shelf: Shelf = Shelf([], 0),
  is_read: Bool = false,
  last_on_table: Size? = none,
}

// What's forgotten when another bottle comes to the table.
pub type OnTable {
  // A bottle gets its number when it's first kept.
  pub readonly number: Size? = none,
  pub readonly is_unkept: Bool = false,
  // A bottle that should have come in this one's place, and why it didn't.
  pub readonly unopened: (Size, Trouble)? = none,
  // The gist of the copy that's stored, if that's known.
  stored_gist: List<u8>? = none,
  // When `keep_when_due` last looked for a change.
  checked_at: MonotonicTime? = none,
}

pub var stored = Stored {}
pub var on_table = OnTable {}

fn read_shelf() -> Bool {
  (numbers, ledger) = await cellar.contents() else return false
  last_on_table = if numbers.any(it => it == ledger.on_table) {
    ledger.on_table
  } else {
    numbers.max()
  }

  @stored = Stored { shelf: Shelf(numbers, ledger.named), is_read: true, last_on_table }
  look_over_shelf()
  true
}

// Each bottle is unpacked in full, so that any damage shows. That would hold up the picture here.
action look_over_shelf() {
  restart if running

  for number in @stored.shelf.newest_first() {
    look: Look = match await cellar.read_bottle(number) {
      :found(packed) => await worker.run(() => Look.of(packed)) else Look.of(packed)
      :trouble(why) => :unopened(why)
    }

    if @stored.shelf.bottles.get(number) == :unchecked { @stored.shelf.put(number, look) }
  }
}

// Takes the bottles from any other tab, once nothing is left to write from an earlier time here.
pub fn take_over() {
  await until not store_soon.running
  await tabs.take_bottles()
}

// Clears the table and reads the shelf, and gives the number of the bottle that was on the table.
pub fn open() -> Size? {
  (@stored, @on_table) = (Stored {}, OnTable {})
  _ = await tabs.in_turn(() => await read_shelf())
  @stored.last_on_table
}

// From now on the table has this bottle, or else a new one.
pub fn set_table(number: Size?) { @on_table = OnTable { number } }

// Puts a bottle on the table, unless it's damaged or can't be read.
pub fn fetch(number: Size) -> OpenBottle? {
  trouble: Trouble = match await cellar.read_bottle(number) {
    :found(packed) => {
      if parcel.unpack(packed) is some(bottle) {
        mark(number, :sound(Label.of(bottle.world)))
        set_table(number)
        return bottle
      }

      :damaged
    }
    :trouble(why) => why
  }

  mark(number, :unopened(trouble))
  @on_table.unopened = (number, trouble)
  none
}

// The bottle may have been thrown away while it was being read.
fn mark(number: Size, take look: Look) {
  if @stored.shelf.bottles.has(number) { @stored.shelf.put(number, look) }
}

pub action throw_away(number: Size) {
  queue if running

  is_gone = await tabs.in_turn(
    () => await tabs.has_bottles()
      and number != @on_table.number
      and await cellar.erase_bottle(number)
  )
  if is_gone {
    @stored.shelf.throw_away(number)
    if @on_table.unopened is some((it, _)) and it == number { @on_table.unopened = none }
  }
}

// This is called at every frame, and doesn't wait for the disk.
pub fn keep_when_due(edit bottle: OpenBottle) {
  if tabs.is_elsewhere { return }
  bottle.packer.catch_up(bottle.world)
  now = Clock.monotonic()
  is_too_soon = @on_table.checked_at is some(then) and now - then < time_between_copies
  if store_soon.running or is_too_soon { return }

  @on_table.checked_at = now
  if copy_if_changed(bottle) is some(fresh) { store_soon(fresh) }
}

// Gives true once the bottle is kept as it stands.
pub fn keep_now(bottle: OpenBottle) -> Bool {
  fresh = copy_if_changed(bottle) else return true
  await store(fresh)
}

// This much has to be taken in one frame. Making a file of it is left for later.
data BottleCopy { packed: Parcel, label: Label, gist: List<u8> }

// A cold bottle may stand there for days, and needn't be written again and again.
fn copy_if_changed(bottle: OpenBottle) -> BottleCopy? {
  OpenBottle { world, packer } = bottle
  standing = world.standing()
  gist = parcel.gist(standing)
  if @on_table.stored_gist == gist { return none }
  BottleCopy { packed: packer.pack(world, standing), label: Label.of(world), gist }
}

action store_soon(take fresh: BottleCopy) {
  skip if running

  _ = await store(fresh)
}

fn store(fresh: BottleCopy) -> Bool {
  // The old copy is about to be written over. If the bottle changed back to match it meanwhile, it
  // mustn't pass for kept.
  @on_table.stored_gist = none
  is_stored = await tabs.in_turn(() => await tabs.has_bottles() and await write(fresh))
  if is_stored or not tabs.is_elsewhere { @on_table.is_unkept = not is_stored }
  @on_table.stored_gist = if is_stored { fresh.gist } else { none }
  is_stored
}

// The page may close between any two of these writes.
fn write(fresh: BottleCopy) -> Bool {
  // A shelf that can't be read may have bottles on it, which mustn't be written over.
  if not @stored.is_read and not await read_shelf() { return false }
  number = @on_table.number else await name_bottle() else return false
  if not @stored.shelf.has_room_for(number) or not await cellar.write_bottle(number, fresh.packed) {
    return false
  }

  @stored.shelf.put(number, :sound(fresh.label))
  if not await cellar.write_ledger(Ledger { named: @stored.shelf.named, on_table: number }) {
    return false
  }

  @stored.last_on_table = number
  true
}

// A name is written down before it's used, so that it can't be given out again.
fn name_bottle() -> Size? {
  ledger = Ledger { named: @stored.shelf.named + 1, on_table: @stored.last_on_table }
  if @stored.shelf.is_full() or not await cellar.write_ledger(ledger) { return none }
  @on_table.number = @stored.shelf.new_name()
  @on_table.number
}
