// Runs the drips down the sheet, and sets their wax as they go.
import ./bottle { wall_radius }
import ./crown { Crown }
import ./crust { Crust }
import ./drip { Drip, Motion }
import ./shapes { Bead, Portion, Spot }
import ./sheet { Row }
import ./tracks { Tracks }
import ./wax { Wax }

// Drips that come this close, in millimeters, run together.
const merging_distance: F32 = 2

pub type Flow { pub readonly tracks: Tracks }

pub fn Flow.new() -> Flow { Flow { tracks: Tracks() } }

pub fn Flow.step(edit self, edit wax: Wax, seconds: F32) {
  @tracks.dry(seconds)
  crown = Crown.of(wax.candle)
  for index in 0..wax.drips.size {
    if wax.drips[index].has_frozen() and not wax.drips[index].is_perched(wax.crust) {
      @freeze(edit wax, index, crown)
    } else {
      @run(edit wax, index, crown, seconds)
      merge_with_neighbor(edit wax, index)
    }
  }

  wax.forget_empty_drips()
}

// A drip visits every row on its way, however fast it's going.
fn Flow.run(edit self, edit wax: Wax, index: Size, crown: Crown, seconds: F32) {
  var drip = copy wax.drips[index]
  drip.cool(@tracks, seconds)

  // If the rim overtakes a slow drip, it carries it down.
  drip.motion.y = max(drip.motion.y, crown.rim_y(drip.motion.angle))
  from_row = sheet.row_at(drip.motion.y)
  drip.motion.y = min(drip.motion.y + drip.motion.speed * seconds, sheet.table_y)
  wax.move_drip(index, drip.motion)
  for row in from_row + 1..=sheet.row_at(drip.motion.y) { @cross_wall(edit wax, index, row) }
}

fn Flow.cross_wall(edit self, edit wax: Wax, index: Size, row: Row) {
  var drip = copy wax.drips[index]
  drip.steer(wax.crust, @tracks)
  wax.move_drip(index, drip.motion)
  spot = spot_on(wax.crust, drip.motion.angle, sheet.middle_of_row(row))
  @set(
    edit wax,
    index,
    shapes.trail(drip.trail_amount(wax.crust), spot, Bead.of(drip.amount).radius * 0.8),
  )
}

fn Flow.freeze(edit self, edit wax: Wax, index: Size, crown: Crown) {
  Drip { amount, motion } = wax.drips[index]
  spot = spot_on(wax.crust, motion.angle, motion.y)
  @set(edit wax, index, shapes.frozen_bead(amount, spot, crown.rim_y(motion.angle)))
}

fn Flow.set(edit self, edit wax: Wax, index: Size, portions: [Portion]) {
  for portion in portions {
    wax.set(index, portion.site, portion.amount)
    @tracks.wet(portion.site)
  }
}

fn spot_on(crust: Crust, angle: F32, y: F32) -> Spot {
  Spot { angle, y, radius: wall_radius(crust, angle, y) }
}

fn merge_with_neighbor(edit wax: Wax, index: Size) {
  drip = wax.drips[index]
  into = wax.drips[..index].find_where(other => are_touching(wax.crust, drip, other)) else return
  other = wax.drips[into]
  heat = (drip.motion.heat * F32(drip.amount) + other.motion.heat * F32(other.amount))
    / F32(drip.amount + other.amount)
  wax.move_drip(into, Motion { ..other.motion, heat })
  wax.merge_drips(index, into)
}

fn are_touching(crust: Crust, drip: Drip, other: Drip) -> Bool {
  (a, b) = (drip.motion, other.motion)
  other.amount > 0
    and (a.y - b.y).abs() < merging_distance
    and sheet.turn_between(a.angle, b.angle).abs() * wall_radius(crust, a.angle, a.y)
      < merging_distance
}
