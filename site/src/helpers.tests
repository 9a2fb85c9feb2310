import shading { vec2 }
import ./candle { post_per_mm }
import ./world { World }

// The last two spread each evening thin, and give each drip a cold track.
pub type Steering =
  | alone
  | to_the_right
  | stripes(notches: Int)
  | nicking(notches: Int)
  | spinning
  | drip_by_drip

pub fn steered(steering: Steering, evenings: Int) -> World {
  var world = World(1, :ivory)
  at = if steering == :to_the_right { vec2(90, 30) } else { vec2(0, 140) }
  if steering is not :alone | :nicking(_) { world.draft.held_at = at }
  for evening in 0..evenings {
    while world.wax.evening == evening and not (world.is_finished() and world.wax.is_spent()) {
      for _ in 0..20 { world.advance() }
      if steering is :nicking(notches) {
        world.nick()
        world.turn_by(notches)
      }

      if steering == :spinning { world.turn_by(1) }
      if steering == :drip_by_drip and world.wax.drips.is_empty() == world.is_out() {
        world.blow_out_or_light()
      }
    }

    if steering is :stripes(notches) { world.turn_by(notches) }
  }

  world
}

// How far a post of the rim is below those on either side, in millimeters.
pub fn depth_of_dip(world: World, post: Int) -> F64 {
  rim = world.wax.candle.rim
  F64((rim[(post + 23) % 24] + rim[(post + 1) % 24]) / 2 - rim[post]) / F64(post_per_mm)
}
