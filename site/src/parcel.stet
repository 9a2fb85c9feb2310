// Packs a bottle into bytes, and unpacks it again.
import bytes { Bytes }
import crc
import ./crust { Crust }
import ./draft { Draft }
import ./stratum { Stratum }
import ./world { Standing, World }

// `strata` has the bytes of a Stratum for each evening.
pub data Parcel is Bytes { standing: Standing, strata: List<List<u8>> }

// A whole box has a million layers, which are too many to go through between two frames. But a
// finished evening's wax stays as it is, so a packer remembers those strata. It serves one bottle.
pub type Packer { finished: List<List<u8>> = [] }

pub fn Packer.new() -> Packer { Packer {} }

pub fn Packer.catch_up(edit self, world: World) {
  for evening in @finished.size..world.wax.evening {
    stratum = Stratum.of(world.wax.crust, evening)

    // Wax on the candle's side could still melt.
    if not stratum.is_below_candle() { return }
    @finished.push(bytes.encode(stratum))
  }
}

pub fn Packer.pack(self, world: World) -> List<u8> {
  var strata = copy @finished
  for evening in @finished.size..=world.wax.evening {
    strata.push(bytes.encode(Stratum.of(world.wax.crust, evening)))
  }

  sealed(bytes.encode(Parcel { standing: world.standing(), strata }))
}

// These few bytes change whenever a bottle does, but for its clocks and the air around it. No wax
// sets or melts without a change to the drips or the candle.
pub fn gist(world: World) -> List<u8> {
  bytes.encode(Standing { ..world.standing(), time: 0, seconds_in_phase: 0, draft: Draft(0) })
}

// Gives the bottle and a packer for it, or none if it's damaged.
pub fn unpack(packed: [u8]) -> (World, Packer)? {
  Parcel { standing, strata } = try bytes.try_decode<Parcel>(try unsealed(packed))
  if strata.size != standing.dyes.size { return none }
  var crust = Crust(), packer = Packer()
  for evening, kept in strata {
    stratum = try bytes.try_decode<Stratum>(kept)
    if not stratum.lay_on(edit crust, evening) { return none }
    if packer.finished.size == evening < strata.size - 1 and stratum.is_below_candle() {
      packer.finished.push(kept)
    }
  }

  (try World.restored(standing, crust), packer)
}

// A checksum catches the damage that would still add up, such as wax that has moved.
pub fn sealed(take contents: List<u8>) -> List<u8> {
  contents.put_le32(crc.crc32(0, contents))
  contents
}

pub fn unsealed(packed: [u8]) -> [u8]? {
  if packed.size < 4 { return none }
  contents = packed[..packed.size - 4]
  if packed.le32(contents.size) != crc.crc32(0, contents) { return none }
  contents
}
