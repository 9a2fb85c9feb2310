// Keeps the bottle that's on the table, and fetches others from the shelf.
import worker
import ./cellar { Ledger }
import ./parcel { Packer, Parcel }
import ./shelf { Label, Look, Shelf, Trouble }
import ./tabs
import ./world { World }

// A reload may lose ten seconds, and the rest of those are for a slow disk.
const time_between_copies = 5s

pub var kept = Shelf([], 0)
var is_shelf_read = false

// The number of the bottle on the table, which it gets when it's first kept.
pub var on_table: Size? = none
pub var is_unkept = false

// A bottle that should have come to the table, and why it didn't.
pub var unopened: (Size, Trouble)? = none

// The bottle that a reload would return to, which stays the same until another has been kept.
var last_on_table: Size? = none
var last_copy: List<u8>? = none
var last_look: MonotonicTime? = none

fn read_shelf() -> Bool {
  (numbers, ledger) = await cellar.contents() else return false
  (@kept, @is_shelf_read) = (Shelf(numbers, ledger.named), true)
  look_over_shelf()
  @last_on_table = if numbers.any(it => it == ledger.on_table) {
    ledger.on_table
  } else {
    numbers.max()
  }

  true
}

// Each bottle is unpacked in full, so that any damage shows. That would hold up the picture here.
action look_over_shelf() {
  restart if running

  for number in @kept.newest_first() {
    look: Look = match await cellar.read_bottle(number) {
      :found(packed) => await worker.run(() => Look.of(packed)) else Look.of(packed)
      :missing => :unopened(:damaged)
      :failed => :unopened(:unread)
    }

    if @kept.bottles.get(number) == :unchecked { @kept.put(number, look) }
  }
}

// Takes the bottles from any other tab, once nothing is left to write from an earlier time here.
pub fn take_over() {
  await until not store_soon.running
  await tabs.take_bottles()
}

// Clears the table and reads the shelf, and gives the number of the bottle that was on the table.
pub fn open() -> Size? {
  set_table(none)
  (@kept, @is_shelf_read, @last_on_table) = (Shelf([], 0), false, none)
  _ = await tabs.in_turn(() => await read_shelf())
  @last_on_table
}

// From now on the table has this bottle, or else a new one.
pub fn set_table(number: Size?) {
  (@on_table, @is_unkept, @unopened) = (number, false, none)
  (@last_copy, @last_look) = (none, none)
}

// Puts a bottle on the table, unless it's damaged or can't be read.
pub fn fetch(number: Size) -> (World, Packer)? {
  reading = await cellar.read_bottle(number)
  if reading is :found(packed) and parcel.unpack(packed) is some(bottle) {
    mark(number, :sound(Label.of(bottle.0)))
    set_table(number)
    return bottle
  }

  trouble: Trouble = if reading is :failed { :unread } else { :damaged }
  mark(number, :unopened(trouble))
  @unopened = (number, trouble)
  none
}

// The bottle may have been thrown away while it was being read.
fn mark(number: Size, take look: Look) {
  if @kept.bottles.has(number) { @kept.put(number, look) }
}

pub action throw_away(number: Size) {
  queue if running

  is_gone = await tabs.in_turn(
    () => await tabs.has_bottles() and number != @on_table and await cellar.erase_bottle(number)
  )
  if is_gone {
    @kept.throw_away(number)
    if @unopened is some((it, _)) and it == number { @unopened = none }
  }
}

// This is called at every frame, and doesn't wait for the disk.
pub fn keep_when_due(world: World, edit packer: Packer) {
  if tabs.is_elsewhere { return }
  packer.catch_up(world)
  now = Clock.monotonic()
  if store_soon.running or (@last_look is some(then) and now - then < time_between_copies) {
    return
  }

  @last_look = now
  if copy_if_changed(world, packer) is some(fresh) { store_soon(fresh) }
}

// Gives true once the bottle is kept as it stands.
pub fn keep_now(world: World, packer: Packer) -> Bool {
  fresh = copy_if_changed(world, packer) else return true
  await store(fresh)
}

// This much has to be taken in one frame. Making a file of it is left for later.
data BottleCopy { packed: Parcel, label: Label, gist: List<u8> }

// A cold bottle may stand there for days, and needn't be written again and again.
fn copy_if_changed(world: World, packer: Packer) -> BottleCopy? {
  standing = world.standing()
  gist = parcel.gist(standing)
  if @last_copy == gist { return none }
  @last_copy = none
  BottleCopy { packed: packer.pack(world, standing), label: Label.of(world), gist }
}

action store_soon(take fresh: BottleCopy) {
  skip if running

  _ = await store(fresh)
}

fn store(fresh: BottleCopy) -> Bool {
  is_stored = await tabs.in_turn(() => await tabs.has_bottles() and await write(fresh))
  if is_stored or not tabs.is_elsewhere { @is_unkept = not is_stored }
  @last_copy = if is_stored { fresh.gist } else { none }
  is_stored
}

// The page may close between any two of these writes.
fn write(fresh: BottleCopy) -> Bool {
  // A shelf that can't be read may have bottles on it, which mustn't be written over.
  if not @is_shelf_read and not await read_shelf() { return false }
  number = @on_table else await name_bottle() else return false
  if not @kept.has_room_for(number) or not await cellar.write_bottle(number, fresh.packed) {
    return false
  }

  @kept.put(number, :sound(fresh.label))
  if not await cellar.write_ledger(Ledger { named: @kept.named, on_table: number }) { return false }
  @last_on_table = number
  true
}

// A name is written down before it's used, so that it can't be given out again.
fn name_bottle() -> Size? {
  ledger = Ledger { named: @kept.named + 1, on_table: @last_on_table }
  if @kept.is_full() or not await cellar.write_ledger(ledger) { return none }
  @on_table = @kept.new_name()
  @on_table
}
