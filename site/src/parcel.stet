// Packs a bottle into bytes, and unpacks it again.
import bytes { Bytes }
import ./crust { Crust }
import ./draft { Draft }
import ./sealed { Sealed, seal, unseal }
import ./stratum { Stratum }
import ./world { Standing, World }

// It has a Standing, and a Stratum for each evening. Each is sealed by itself, so that a checksum
// needn't be worked out twice.
pub data Parcel is Bytes { standing: Sealed, strata: List<Sealed> }

// A whole box has a million layers, which are too many to go through between two frames. But a
// finished evening's wax stays as it is, so a packer remembers those strata. It serves one bottle.
pub type Packer { finished: List<Sealed> = [] }

pub fn Packer.new() -> Packer { Packer {} }

pub fn Packer.catch_up(edit self, world: World) {
  for evening in @finished.size..world.wax.evening {
    stratum = Stratum.of(world.wax.crust, evening)

    // Wax on the candle's side could still melt.
    if not stratum.is_below_candle() { return }
    @finished.push(seal(stratum))
  }
}

pub fn Packer.pack(self, world: World) -> List<u8> {
  var strata = copy @finished
  for evening in @finished.size..=world.wax.evening {
    strata.push(seal(Stratum.of(world.wax.crust, evening)))
  }

  bytes.encode(Parcel { standing: seal(world.standing()), strata })
}

// These few bytes change whenever a bottle does, but for its clocks and the air around it. No wax
// sets or melts without a change to the drips or the candle.
pub fn gist(world: World) -> List<u8> {
  bytes.encode(Standing { ..world.standing(), time: 0, seconds_in_phase: 0, draft: Draft(0) })
}

// Gives the bottle and a packer for it, or none if it's damaged.
pub fn unpack(packed: [u8]) -> (World, Packer)? {
  parcel = try bytes.try_decode<Parcel>(packed)
  (standing, strata) = (try unseal<Standing>(parcel.standing), parcel.strata)
  if strata.size != standing.dyes.size { return none }
  var crust = Crust(), packer = Packer()
  for evening, kept in strata {
    stratum = try unseal<Stratum>(kept)
    if stratum.evening != evening or not stratum.lay_on(edit crust) { return none }
    if packer.finished.size == evening < strata.size - 1 and stratum.is_below_candle() {
      packer.finished.push(kept)
    }
  }

  (try World.restored(standing, crust), packer)
}
