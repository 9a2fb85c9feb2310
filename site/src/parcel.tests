import shading { vec2 }
import ./candle { Candle, post_per_mm }
import ./drip { Drip, Motion }
import ./dye { Dye }
import ./helpers { Steering, steered }
import ./sheet
import ./stratum { Dab }
import ./wax { Tally }
import ./world { run_for }

pub fn bytes_of(world: World) -> List<u8> { Packer().pack(world, world.standing()).to_bytes() }

pub fn opened(packed: [u8]) -> OpenBottle { unpack(packed) else panic("it's sound") }

fn expect_same_bottle(back: World, kept: World) {
  expect back.wax == kept.wax and back.flow.icicles == kept.flow.icicles
  expect back.dyes == kept.dyes and back.next_dye == kept.next_dye
  expect back.turn == kept.turn and back.time() == kept.time()
}

data Visit { steps: u8, is_hurried: Bool, notches: i8, next_dye: Dye, comes_back: Bool }

// The packer is kept up as the page keeps it, so this also tries what it remembers.
test "a bottle comes back as it stood, whenever it's kept and however often" (visits: [Visit; 4]) {
  set_time_limit(600s)
  var world = World.well_used(1, 0), packer = Packer()
  for visit in visits {
    if visit.is_hurried { world.hurry() } else if world.is_out() { world.blow_out_or_light() }
    world.turn_by(visit.notches)
    world.next_dye = visit.next_dye
    for _ in 0..visit.steps {
      world.advance()
      packer.catch_up(world)
    }

    back = opened(packer.pack(world, world.standing()).to_bytes())
    expect_same_bottle(back.world, world)
    expect back.world.is_out() and back.world.flame == 0
    if visit.comes_back { (world, packer) = (back.world, back.packer) }
  }
}

test "a bottle that has come back goes on just as if it had been blown out" {
  set_time_limit(120s)
  var stayed = World.well_used(each(1, 2), 2)
  stayed.turn_by(2)
  stayed.draft.held_at = vec2(90, 30)
  stayed.hurry()
  for _ in 0..each(1, 90) { stayed.advance() }
  var back = opened(bytes_of(stayed)).world
  expect not back.wax.drips.is_empty()

  burned = stayed.wax.burned
  stayed.draft.held_at = none
  stayed.blow_out_or_light()
  run_for(edit stayed, 30)
  run_for(edit back, 30)
  expect_same_bottle(back, stayed)
  expect back.wax.burned == burned and back.wax.drips.is_empty()

  // Once they're lit, they're alike up to their first spill. Later ones are left to chance.
  stayed.blow_out_or_light()
  back.blow_out_or_light()
  while stayed.wax.drips.is_empty() {
    stayed.advance()
    back.advance()
  }

  expect_same_bottle(back, stayed)
  expect back.wax.burned > burned
}

test "a bottle that's kept between two candles stands the next one unlit, in the picked color" {
  var world = World(1, :ivory)
  world.next_dye = :plum
  world.hurry()
  while world.phase != :spent { world.advance() }
  if each(false, true) {
    while world.phase != :arriving { world.advance() }
  }

  var back = opened(bytes_of(world)).world
  run_for(edit back, 60)
  expect back.dyes == [Dye.ivory, :plum] and back.wax.candle == Candle() and back.is_out()
}

test "a whole box takes under 10 MB however it was steered, and comes back finished" {
  set_time_limit(900s)
  world = steered(each(Steering.alone, :to_the_right, :nicking(1), :spinning, :drip_by_drip), 60)
  packed = bytes_of(world)
  expect packed.size < 10_000_000

  back = opened(packed).world
  expect_same_bottle(back, world)
  expect back.is_finished() and not back.is_out()
}

const before_nicks: [u8] = embed "golden/before_nicks.bottle"

test "a bottle that was kept before the rim could be nicked opens just as it was" {
  back = opened(before_nicks).world
  expect back.wax.tally()
    == Tally { unburned: 22_332_216, burned: 598_094, running: 1_014_070, set: 55_620 }
  expect back.wax.candle.rim[5..8] == [473_322, 469_848, 474_257] and back.wax.drips.size == 4
  expect back.dyes == [Dye.ivory] and back.next_dye == :plum
  expect back.turn == 1.0465845 and back.is_out()
}

test "a bottle that's kept straight after a nick comes back with it" {
  var world = World.well_used(each(1, 2, 3), 0)
  world.turn_by(each(0, 6))
  run_for(edit world, 4)
  world.nick()
  expect_same_bottle(opened(bytes_of(world)).world, world)
}

fn small_parcel() -> List<u8> { bytes_of(World.well_used(1, 1)) }

test "a bottle that's cut short, or has a changed or an extra byte, can't be opened" {
  set_time_limit(120s)
  whole = small_parcel()
  expect unpack(whole) is not none and unpack(whole + [0]) is none
  for at in List.filled_by(200, k => k * (whole.size - 1) / 199) {
    var changed = copy whole
    changed[at] ^= 1
    expect unpack(whole[..at]) is none and unpack(changed) is none
  }
}

type Forgery =
  | nothing
  | burned(more: Int)
  | set(more: Int)
  | enormous_drips
  | lost_stratum
  | extra_stratum
  | out_of_order
  | unreadable_stratum
  | off_the_sheet
  | no_evenings
  | more_than_a_box
  | unknown_icicle
  | towering_pool

fn forge(edit parcel: Parcel, forgery: Forgery) {
  var standing = unseal<Standing>(parcel.standing) else panic("it's sound")
  var first = unseal<Stratum>(parcel.strata[0]) else panic("it's sound")
  second = unseal<Stratum>(parcel.strata[1]) else panic("it's sound")
  motion = Motion { angle: 0, y: 150 }
  match forgery {
    :nothing => {}
    :burned(more) => standing.burned += more
    :set(more) => first.dabs[0].amount = u32(Int(first.dabs[0].amount) + more)
    :enormous_drips => standing.drips += List.filled(256, Drip { amount: 1 << 56, motion })
    :lost_stratum => _ = parcel.strata.pop()
    :extra_stratum => parcel.strata.push(seal(Stratum { evening: 2, dabs: [] }))
    :out_of_order => (parcel.strata[1], first) = (parcel.strata[0], second)
    :unreadable_stratum => parcel.strata[1] = seal(standing)
    :off_the_sheet => first.dabs[0].skipped += u32(sheet.site_count)
    :no_evenings => (standing.dyes, parcel.strata) = ([], [])
    :more_than_a_box => {
      standing.dyes += List.filled(59, Dye.plum)
      standing.burned += 59 * candle.full_weight
      parcel.strata += List.filled_by(59, k => seal(Stratum { evening: k + 2, dabs: [] }))
    }
    :unknown_icicle => standing.drips[0].motion.course = :air(sheet.icicle_lanes - 1)
    :towering_pool => standing.candle.melt_rim(0, 20 * post_per_mm)
  }

  parcel.standing = seal(standing)
  if not parcel.strata.is_empty() { parcel.strata[0] = seal(first) }
}

test "a bottle that's whole, but breaks a rule of the wax, can't be opened" {
  set_time_limit(120s)
  packed = small_parcel()
  forgeries: List<Forgery> = [
    :nothing, :burned(1), :burned(-1), :set(1), :set(-1), :enormous_drips, :lost_stratum,
    :extra_stratum, :out_of_order, :unreadable_stratum, :off_the_sheet, :no_evenings,
    :more_than_a_box, :unknown_icicle, :towering_pool,
  ]
  opens = forgeries.filter(forgery => {
    var parcel = bytes.try_decode<Parcel>(packed) else panic("it's sound")
    forge(edit parcel, forgery)
    unpack(bytes.encode(parcel)) is not none
  })

  expect opens == [Forgery.nothing]
}
