// Which bottles are kept, and what they're called. A bottle's name is its number.
import ./dye { Dye }
import ./parcel
import ./status
import ./world { World }

pub const capacity = 12

// What the shelf says of a bottle. `set` is in tenths of a gram.
pub data Label { dyes: List<Dye>, set: Int }

pub fn Label.of(world: World) -> Label {
  Label { dyes: world.dyes, set: status.in_tenths(world.wax.tally()).set }
}

// Why a bottle didn't open. One that's unread may be sound.
pub type Trouble = damaged | unread

// It takes a while to unpack a bottle, and until then nobody knows what's in it.
pub type Look = unchecked | unopened(Trouble) | sound(Label)

pub fn Look.of(packed: [u8]) -> Look {
  bottle = parcel.unpack(packed) else return :unopened(:damaged)
  :sound(Label.of(bottle.world))
}

// `named` is the highest number that any bottle has had.
pub type Shelf { pub readonly bottles: Map<Size, Look>, pub readonly named: Size }
  // No name is ever used twice.
  claim every number, _ in @bottles { number <= @named }
  claim every method { @named >= old @named }
  // A bottle goes only when it's thrown away, and none is added to twelve.
  claim every method except [throw_away] {
    every number, _ in old @bottles { @bottles.has(number) }
  }
  claim every method { @bottles.size <= max(old @bottles.size, 12) }

// The shelf that has these bottles. `named` is too low if the record of it was lost.
pub fn Shelf.new(numbers: [Size], named: Size) -> Shelf {
  claim every number in numbers { result.bottles.has(number) }
  claim result.named >= named

  var shelf = Shelf { bottles: Map(), named }
  for number in numbers {
    shelf.named = max(shelf.named, number)
    shelf.bottles[number] = :unchecked
  }

  shelf
}

pub fn Shelf.is_full(self) -> Bool { @bottles.size >= capacity }

pub fn Shelf.has_room_for(self, number: Size) -> Bool { @bottles.has(number) or not @is_full() }

pub fn Shelf.newest_first(self) -> List<Size> {
  claim is_permutation(result, @bottles.keys())
  claim every k in 1..result.size { result[k - 1] >= result[k] }

  @bottles.keys().sorted_by(number => -number)
}

pub fn Shelf.new_name(edit self) -> Size {
  claim result == old @named + 1 and @named == result and not @bottles.has(result)

  @named += 1
  @named
}

pub fn Shelf.put(edit self, number: Size, take look: Look) {
  require number <= @named and @has_room_for(number)
  claim @bottles.get(number) == look

  @bottles[number] = look
}

pub fn Shelf.throw_away(edit self, number: Size) {
  claim not @bottles.has(number)
  claim every other, look in old @bottles { other == number or @bottles.get(other) == look }

  _ = @bottles.swap_remove(number)
}
