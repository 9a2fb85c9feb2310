// One bottle, and the candles that are burned in it, evening after evening. Nothing here draws.
import bytes { Bytes }
import math { tau }
import shading { direction, saturate }
import ./candle { Candle, Post, holds_pool, post_per_mm }
import ./crust { Crust, is_layered, preserves }
import ./draft { Draft, toward }
import ./drip { Drip }
import ./dye { Dye }
import ./flow { Flow }
import ./icicles { Icicles, keeps_roots }
import ./melting { KeptMelting, Melting, is_at_lowest_post, is_nicked }
import ./sheet
import ./slice
import ./tracks { Tracks, WetSite }
import ./wax { Wax }

pub const step_seconds: F32 = 1.0 / 60.0

// Every layer is kept, so a page that's left open has to stop somewhere.
pub const candles_in_box = 60

const notches_in_a_turn: F32 = 12
const hurried_steps = 20
pub const smoking_seconds: F32 = 2.5
const arriving_seconds: F32 = 1.2

// An evening goes from arriving to burning to spent. The candle may be blown out on the way.
pub type Phase = arriving | burning | blown_out | spent

// `dyes` has the color of each evening so far. `flame` is the flame's size, from 0 to 1. The bottle
// has been turned by `turn`, so an angle on the sheet faces the viewer when the two add up to 0.
// While it `is_waiting`, the candle that comes next isn't lit.
pub type World {
  pub readonly wax: Wax,
  pub readonly flow: Flow,
  pub readonly dyes: List<Dye>,
  pub readonly phase: Phase = :arriving,
  pub readonly seconds_in_phase: F32 = 0,
  pub readonly flame: F32 = 0,
  pub next_dye: Dye,
  pub draft: Draft,
  pub readonly turn: F32 = 0,
  wanted_turn: F32 = 0,
  melting: Melting,
  is_hurrying: Bool = false,
  is_waiting: Bool = false,
}
  // The pool never stands more than 2.25 millimeters above any part of its rim.
  claim holds_pool(@wax.candle, post_per_mm * 9 / 4)
  // Each evening has one dye, which never changes, so set wax keeps its color.
  claim @dyes.size == @wax.evening + 1 and @dyes.size <= candles_in_box
  claim every method { (old @dyes).is_prefix_of(@dyes) }
  // Wax that has set below the candle stays put, and no finished evening gains any.
  claim every method { preserves(@wax.crust, old @wax.crust, old @wax.evening) }
  claim every method { keeps_roots(@flow.icicles, old @flow.icicles) }
  // The burned weight never falls, and the unburned weight rises only with a new candle.
  claim every method { @wax.burned >= old @wax.burned }
  claim every method {
    @wax.evening > old @wax.evening or @wax.candle.unburned() <= old @wax.candle.unburned()
  }
  // After Blow out, no more wax burns until the visitor lights the candle or asks for the next.
  claim if @is_waiting { @phase is :arriving | :spent }
  claim every pub method except [blow_out_or_light, hurry] {
    if old @phase == :blown_out or old @is_waiting {
      (@phase == :blown_out or @is_waiting) and @wax.burned == old @wax.burned
    }
  }
  // Only time and a nick move wax. Hurrying, blowing out, turning and slicing leave it as it is.
  claim every pub method except [advance, nick] { identical(@wax, old @wax) }
  claim every pub method except [advance] { @dyes == old @dyes }

pub fn World.new(seed: u32, dye: Dye) -> World {
  claim result.dyes == [dye]

  World {
    wax: Wax(),
    flow: Flow(),
    dyes: [dye],
    next_dye: dye.following(),
    draft: Draft(seed),
    melting: Melting(seed),
  }
}

// A bottle that has already stood on the table for some evenings, and whose candle is dripping.
pub fn World.well_used(seed: u32, evenings: Size) -> World {
  require evenings < candles_in_box

  var world = World(seed, :ivory)
  while world.wax.evening < evenings or world.wax.drips.size < 3 { world.step() }
  world
}

// How a bottle stood when it was kept: all of it but its set wax, its flame and any hurry.
pub data Standing is Bytes {
  candle: Candle,
  burned: Size,
  drips: List<Drip>,
  icicles: Icicles,
  time: F64,
  wet_sites: List<WetSite>,
  dyes: List<Dye>,
  next_dye: Dye,
  phase: Phase,
  seconds_in_phase: F32,
  draft: Draft,
  turn: F32,
  wanted_turn: F32,
  melting: KeptMelting,
}

pub spec fn is_standing_of(kept: Standing, world: World) -> Bool {
  kept.candle == world.wax.candle
    and kept.burned == world.wax.burned
    and identical(kept.drips, world.wax.drips)
    and identical(kept.icicles, world.flow.icicles)
    and identical(kept.time, world.flow.tracks.time)
    and (kept.dyes, kept.next_dye, kept.phase) == (world.dyes, world.next_dye, world.phase)
    and identical((kept.turn, kept.wanted_turn), (world.turn, world.wanted_turn))
}

// Whether every microgram is in the same state, place and color, at the same time and turn.
pub spec fn is_same_bottle(back: World, left: World) -> Bool {
  identical(back.wax, left.wax)
    and identical(back.flow.icicles, left.flow.icicles)
    and back.dyes == left.dyes
    and back.next_dye == left.next_dye
    and identical(back.turn, left.turn)
    and identical(back.wanted_turn, left.wanted_turn)
    and identical(back.flow.tracks.time, left.flow.tracks.time)
    and back.is_finished() == left.is_finished()
}

// Whether no drip is on an icicle that isn't there.
pub fn are_supported(drips: [Drip], icicles: Icicles) -> Bool {
  not drips.any(it => it.motion.icicle() is some(id) and id >= icicles.roots.size)
}

pub fn World.standing(self) -> Standing {
  claim is_standing_of(result, self)

  Standing {
    candle: @wax.candle,
    burned: @wax.burned,
    drips: @wax.drips,
    icicles: @flow.icicles,
    time: @flow.tracks.time,
    wet_sites: @flow.tracks.wet_sites(),
    dyes: @dyes,
    next_dye: @next_dye,
    phase: @phase,
    seconds_in_phase: @seconds_in_phase,
    draft: @draft,
    turn: @turn,
    wanted_turn: @wanted_turn,
    melting: @melting.kept(),
  }
}

// The bottle as it comes back, with its candle out. It's none if it would break a rule of the wax.
pub fn World.restored(kept: Standing, take crust: Crust) -> World? {
  proved require every pile in crust.piles { is_layered(pile, kept.dyes.size - 1) }
  claim if result is some(back) {
    (back.is_out() or back.is_finished()) and not back.is_hurrying and back.flame == 0
  }

  claim every left: World {
    if is_standing_of(kept, left)
        and crust == left.wax.crust
        and are_supported(kept.drips, kept.icicles) {
      result is some(back) and is_same_bottle(back, left)
    }
  }

  if not 1 <= kept.dyes.size <= candles_in_box { return none }
  if not are_supported(kept.drips, kept.icicles) { return none }
  wax = try Wax.restored(kept.dyes.size - 1, kept.candle, kept.burned, kept.drips, crust)
  if wax.candle.would_spill(post_per_mm * 9 / 4) { return none }

  var world = World {
    wax,
    flow: Flow.restored(Tracks.restored(kept.time, kept.wet_sites), kept.icicles),
    dyes: kept.dyes,
    phase: kept.phase,
    seconds_in_phase: kept.seconds_in_phase,
    next_dye: kept.next_dye,
    draft: kept.draft,
    turn: kept.turn,
    wanted_turn: kept.wanted_turn,
    melting: Melting.restored(kept.melting),
  }

  world.draft.held_at = none
  if not world.is_out() { world.blow_out_or_light() }
  world
}

pub fn World.time(self) -> F32 { F32(@flow.tracks.time) }

pub fn World.pool_y(self) -> F32 { candle.y_of(@wax.candle.level()) }

pub fn World.dye(self) -> Dye {
  claim result == @dyes.last()

  @dyes[@wax.evening]
}

// This goes from 0 to 1 as a new candle is put in the bottle.
pub fn World.arrival(self) -> F32 {
  if @phase == :arriving { saturate(@seconds_in_phase / arriving_seconds) } else { 1 }
}

// This falls from 1 to 0 after the flame goes out.
pub fn World.smoke(self) -> F32 {
  if @phase is :spent | :blown_out { saturate(1 - @seconds_in_phase / smoking_seconds) } else { 0 }
}

pub fn World.has_more_candles(self) -> Bool { @dyes.size < candles_in_box }

pub fn World.is_burning(self) -> Bool { @phase == :burning }

// Whether there will be no flame until the visitor asks for one.
pub fn World.is_out(self) -> Bool { @phase == :blown_out or @is_waiting }

// Whether the box's last candle has gone.
pub fn World.is_finished(self) -> Bool { @phase == :spent and not @has_more_candles() }

// Makes the rest of the evening pass in a few seconds.
pub fn World.hurry(edit self) {
  claim if @has_more_candles() { not @is_out() } else { identical(self, old self) }

  if not @has_more_candles() { return }
  @is_waiting = false
  if @phase == :blown_out { @enter(:burning) }
  @is_hurrying = true
}

pub fn World.blow_out_or_light(edit self) {
  // It works whenever it's pressed, until the box is finished.
  claim if old @is_finished() { identical(self, old self) } else { @is_out() != old @is_out() }

  if @is_finished() { return }
  @is_hurrying = false
  match @phase {
    :burning => @enter(:blown_out)
    :blown_out => @enter(:burning)
    :arriving | :spent => @is_waiting = not @is_waiting
  }
}

// This goes by how the bottle is seen, which lags behind a turn that's been asked for.
pub fn World.facing_post(self) -> Post { candle.post_nearest(-@turn) }

pub fn World.nick(edit self) {
  claim if old @phase == :burning {
    is_nicked(@wax.candle, old @wax.candle, old @facing_post())
  } else {
    identical(self, old self)
  }

  // It never leaves a hole under the pool, or starts a drip anywhere but at the lowest point.
  claim every post, height in @wax.candle.rim {
    height == (old @wax.candle.rim)[post] or height >= @wax.candle.floor()
  }

  claim every k in old @wax.drips.size..@wax.drips.size {
    is_at_lowest_post(@wax.drips[k], @wax.candle)
  }

  // It burns nothing, and ends neither the flame nor a hurry.
  claim @wax.burned == old @wax.burned and @phase == old @phase and @is_hurrying == old @is_hurrying

  if @is_burning() { @melting.nick(edit @wax, @facing_post()) }
}

// A positive number carries the bottle's face to the right.
pub fn World.turn_by(edit self, notches: Int) {
  @wanted_turn += F32(notches) * tau / notches_in_a_turn
}

// Turns the bottle, by a quarter turn at most, until its best upright cut lies across the picture.
pub fn World.turn_for_slicing(edit self) {
  best = tau / 4 - slice.best_angle(@wax.crust, @dyes.size)
  @wanted_turn += sheet.turn_between(2 * @wanted_turn, 2 * best) / 2
}

// Moves on by one step of the visitor's time.
pub fn World.advance(edit self) {
  // A slice shows each finished evening's band just where it was, and just as thick.
  claim every site in sheet.candle_sites..sheet.site_count {
    every finished in 0..old @wax.evening {
      @wax.crust.piles[site].amount_after(finished)
        == (old @wax.crust.piles)[site].amount_after(finished)
    }
  }

  for _ in 0..(if @is_hurrying { hurried_steps } else { 1 }) { @step() }
}

fn World.step(edit self) {
  // The pool is checked for a spill at each step in which the candle burns. At any other, the
  // candle is left as it is, unless it's replaced.
  claim if old @phase == :burning { Wax.spill called }
  claim if old @phase != :burning and @wax.evening == old @wax.evening {
    identical(@wax.candle, old @wax.candle)
  }

  // A new candle has the color that was picked for it.
  claim @dyes == old @dyes or @dyes == old @dyes + [old @next_dye]

  @seconds_in_phase += step_seconds
  @flame = saturate(@flame + step_seconds * (if @phase == :burning { 1.5 } else { -3 }))
  @turn += (@wanted_turn - @turn) * step_seconds * 7
  pull = @draft.held_at.map(at => toward(at, @wax.crust, @turn, @pool_y()))
  @draft.step(pull, @time(), step_seconds)
  @flow.step(edit @wax, step_seconds)
  match @phase {
    :arriving => if @seconds_in_phase > arriving_seconds and not @is_waiting { @enter(:burning) }
    :burning => @burn()
    :blown_out => {}
    :spent => if @seconds_in_phase > smoking_seconds { @bring_candle() }
  }
}

fn World.enter(edit self, phase: Phase) {
  proved require if @is_waiting { phase is :arriving | :spent }

  (@phase, @seconds_in_phase) = (phase, 0)
}

fn World.burn(edit self) {
  @melting.step(edit @wax, @draft.lean.rotate(direction(-@turn)), step_seconds)
  if @wax.candle.weight() == 0 { @enter(:spent) }
}

fn World.bring_candle(edit self) {
  if not @wax.is_spent() or not @has_more_candles() { return }
  @wax.replace_candle()
  @dyes.push(@next_dye)
  @next_dye = @next_dye.following()
  @is_hurrying = false
  @enter(:arriving)
}
