test "the shelf lists the newest first, and doesn't reuse the name of one that's thrown away" {
  var shelf = Shelf([10, 2, 9], 0)
  shelf.throw_away(10)
  shelf.put(shelf.new_name(), :unopened(:damaged))
  expect shelf.newest_first() == [11, 9, 2]
}

test "twelve fill the shelf, which then has room only for those" {
  var shelf = Shelf(List.filled_by(11, k => Size(k + 1)), 20)
  expect not shelf.is_full()
  shelf.put(shelf.new_name(), :unchecked)
  expect shelf.is_full() and shelf.has_room_for(21) and not shelf.has_room_for(20)
}

test "a bottle's label has its evenings' colors, and its set wax rounded up" {
  world = World.well_used(1, 2)
  packed = parcel.Packer().pack(world, world.standing()).to_bytes()
  set = (world.wax.crust.weight + 99_999) / 100_000
  expect Look.of(packed) == :sound(Label { dyes: [:ivory, :crimson, :saffron], set })
  expect Look.of(packed[..packed.size / 2]) == :unopened(:damaged)
}
