// Packs a bottle into bytes, and unpacks it again.
import bytes { Bytes }
import ./crust { Crust, is_layered }
import ./draft { Draft }
import ./sealed { Sealed, is_sealed, seal, unseal }
import ./stratum { Stratum, is_stratum_of, laying_adds_an_evening, was_once }
import ./world { Standing, World, are_supported, is_same_bottle, is_standing_of, smoking_seconds }

// It has a Standing, and a Stratum for each evening. Each is sealed by itself, so that a checksum
// needn't be worked out twice.
pub data Parcel is Bytes { standing: Sealed, strata: List<Sealed> }

// Whether these are the crust's first strata.
spec fn are_strata_of(strata: [Sealed], crust: Crust) -> Bool {
  every evening, kept in strata {
    any stratum: Stratum {
      is_sealed(kept, stratum) and is_stratum_of(stratum, crust, evening)
    }
  }
}

spec fn is_parcel_of(parcel: Parcel, world: World) -> Bool {
  (any standing: Standing {
    is_sealed(parcel.standing, standing) and is_standing_of(standing, world)
  })
    and parcel.strata.size == world.dyes.size
    and are_strata_of(parcel.strata, world.wax.crust)
}

// A whole box has a million layers, which are too many to go through between two frames. But a
// finished evening's wax stays as it is, so a packer remembers those strata. It serves one bottle.
pub type Packer { finished: List<Sealed> = [] }

spec fn is_true_to(packer: Packer, world: World) -> Bool {
  packer.finished.size <= world.wax.evening and are_strata_of(packer.finished, world.wax.crust)
}

pub fn Packer.new() -> Packer { Packer {} }

pub fn Packer.catch_up(edit self, world: World) {
  claim if is_true_to(old self, world) { is_true_to(self, world) }

  for evening in @finished.size..world.wax.evening {
    stratum = Stratum.of(world.wax.crust, evening)

    // Wax on the candle's side could still melt.
    if not stratum.is_below_candle() { return }
    @finished.push(seal(stratum))
  }
}

pub fn Packer.pack(self, world: World, standing: Standing) -> Parcel {
  proved require is_standing_of(standing, world)
  claim if is_true_to(self, world) { is_parcel_of(result, world) }

  var strata = copy @finished
  for evening in @finished.size..=world.wax.evening {
    invariant if is_true_to(self, world) { are_strata_of(strata, world.wax.crust) }

    strata.push(seal(Stratum.of(world.wax.crust, evening)))
  }

  Parcel { standing: seal(standing), strata }
}

// A bottle that isn't packed away, and the packer that serves it. They come and go together.
pub data OpenBottle { world: World, packer: Packer = Packer() }

pub fn Parcel.to_bytes(self) -> List<u8> {
  claim bytes.spells(result, self)

  bytes.encode(self)
}

// These few bytes change whenever a bottle does, but for its clocks and the air around it. No wax
// sets or melts without a change to the drips or the candle.
pub fn gist(standing: Standing) -> List<u8> {
  // This clock counts until any smoke has gone.
  seconds_in_phase = min(standing.seconds_in_phase, smoking_seconds)
  bytes.encode(Standing { ..standing, time: 0, seconds_in_phase, draft: Draft(0) })
}

// Gives none if the bottle is damaged.
pub fn unpack(packed: [u8]) -> OpenBottle? {
  // A bottle comes back exactly as it was packed, and its candle is out.
  claim every parcel: Parcel, left: World {
    if bytes.spells(packed, parcel)
        and is_parcel_of(parcel, left)
        and are_supported(left.wax.drips, left.flow.icicles) {
      result is some(back)
        and is_same_bottle(back.world, left)
        and is_true_to(back.packer, back.world)
    }
  }

  claim if result is some(back) { back.world.is_out() or back.world.is_finished() }

  parcel = try bytes.try_decode<Parcel>(packed)
  standing = try unseal<Standing>(parcel.standing)
  if parcel.strata.size != standing.dyes.size { return none }
  (crust, packer) = try rebuilt(parcel.strata)
  OpenBottle { world: try World.restored(standing, crust), packer }
}

spec fn are_all_strata_of(strata: [Sealed], crust: Crust) -> Bool {
  strata.size > 0
    and are_strata_of(strata, crust)
    and every pile in crust.piles { is_layered(pile, strata.size - 1) }
}

fn rebuilt(strata: [Sealed]) -> (Crust, Packer)? {
  claim if result is some((crust, packer)) {
    (every pile in crust.piles { is_layered(pile, strata.size - 1) })
      and packer.finished.is_prefix_of(strata)
      and packer.finished.size <= max(strata.size - 1, 0)
  }

  claim every whole: Crust {
    if are_all_strata_of(strata, whole) { result is some((crust, _)) and crust == whole }
  }

  var crust = Crust(), packer = Packer()
  for evening, kept in strata {
    invariant packer.finished.is_prefix_of(strata)
      and packer.finished.size <= max(strata.size - 1, 0)
    invariant every pile in crust.piles { is_layered(pile, evening - 1) }
    invariant every whole: Crust {
      if are_all_strata_of(strata, whole) { was_once(whole, crust, evening - 1) }
    }

    stratum = try unseal<Stratum>(kept)
    spec earlier = crust
    if stratum.evening != evening or not stratum.lay_on(edit crust) { return none }
    prove every whole: Crust {
      if are_all_strata_of(strata, whole) { was_once(whole, crust, evening) }
    } by {
      if are_all_strata_of(strata, whole) {
        laying_adds_an_evening(stratum, earlier, crust, whole, strata.size - 1)
      }
    }

    if packer.finished.size == evening < strata.size - 1 and stratum.is_below_candle() {
      packer.finished.push(kept)
    }
  }

  (crust, packer)
}
