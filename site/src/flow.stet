// Runs the drips down the sheet, and sets their wax as they go.
import ./bottle { wall_radius }
import ./crown { Crown }
import ./crust { Crust, preserves }
import ./drip { Drip, Motion }
import ./icicles { IcicleId, Icicles, keeps_roots }
import ./shapes { Portion, Spot }
import ./sheet { Row }
import ./tracks { Tracks }
import ./wax { Wax }

// Drips that come this close, in millimeters, run together.
const merging_distance: F32 = 2

// A drip that has reached the table spreads this much of itself at each step.
const puddling_amount = 3000

pub type Flow { pub readonly tracks: Tracks, pub readonly icicles: Icicles }
  claim every method { keeps_roots(@icicles, old @icicles) }

pub fn Flow.new() -> Flow { Flow { tracks: Tracks(), icicles: Icicles() } }

pub fn Flow.restored(take tracks: Tracks, take icicles: Icicles) -> Flow {
  Flow { tracks, icicles }
}

pub fn Flow.step(edit self, edit wax: Wax, seconds: F32) {
  claim preserves(wax.crust, old wax.crust, wax.evening)
  claim identical(wax.candle, old wax.candle)

  @tracks.dry(seconds)
  crown = Crown.of(wax.candle)
  for index in 0..wax.drips.size {
    invariant preserves(wax.crust, old wax.crust, wax.evening)

    drip = wax.drips[index]
    if drip.is_on_table() {
      @set(edit wax, index, puddle_of(drip, wax.crust))
    } else if drip.has_frozen(wax.crust) {
      @set(edit wax, index, bead_of(drip, wax.crust, crown))
    } else {
      @run(edit wax, index, crown, seconds)
      merge_with_neighbor(edit wax, index)
    }
  }

  wax.forget_empty_drips()
}

// A drip visits every row on its way, however fast it's going.
fn Flow.run(edit self, edit wax: Wax, index: Size, crown: Crown, seconds: F32) {
  claim preserves(wax.crust, old wax.crust, wax.evening) and wax.evening == old wax.evening

  var drip = copy wax.drips[index]
  drip.age(@tracks, seconds)

  // If the rim overtakes a slow drip, it carries it down.
  drip.motion.y = max(drip.motion.y, crown.rim_y(drip.motion.angle))
  from_row = sheet.row_at(drip.motion.y)
  drip.motion.y = min(drip.motion.y + drip.motion.speed * seconds, sheet.table_y)
  wax.move_drip(index, drip.motion)
  for row in from_row + 1..=sheet.row_at(drip.motion.y) {
    if wax.drips[index].motion.icicle() is some(id) {
      @cross_icicle(edit wax, index, id, row)
    } else {
      @cross_wall(edit wax, index, row)
    }
  }
}

fn Flow.cross_wall(edit self, edit wax: Wax, index: Size, row: Row) {
  var drip = copy wax.drips[index]
  drip.steer(wax.crust, @tracks)
  spot = spot_on(wax.crust, drip.motion.angle, sheet.middle_of_row(row))
  (amount, half_width) = (drip.trail_amount(), drip.trail_half_width())
  portions = if @icicles.catch_drip(spot, wax.crust) is some(id) {
    drip.motion.course = :icicle(id)
    shapes.end_of_trail(amount, spot, half_width, 12)
  } else {
    shapes.smoothed(shapes.trail(amount, spot, half_width), wax.crust, spot.radius)
  }

  wax.move_drip(index, drip.motion)
  @set(edit wax, index, portions)
}

fn Flow.cross_icicle(edit self, edit wax: Wax, index: Size, own: IcicleId, row: Row) {
  var drip = copy wax.drips[index]
  id = @icicles.outermost(own, row, wax.crust)
  if id != own {
    (drip.motion.course, drip.motion.angle) = (:icicle(id), @icicles.roots[id].angle)
  }

  lane = icicles.lane_of(id)
  ahead = sheet.site_at(lane, min(row + 1, sheet.row_count - 1))

  // Little sets just under the root, which gives the icicle a rounded top.
  rows_from_root = max(row - sheet.row_at(@icicles.roots[id].y), 1)
  amount = min(drip.descend(wax.crust.piles[ahead].amount > 0), rows_from_root * 200)
  if @icicles.meets_wall(id, sheet.middle_of_row(row), wax.crust) { drip.motion.course = :wall }
  wax.move_drip(index, drip.motion)
  @set(edit wax, index, [Portion { site: sheet.site_at(lane, row), amount }])
}

fn bead_of(drip: Drip, crust: Crust, crown: Crown) -> List<Portion> {
  Drip { amount, motion } = drip
  if motion.icicle() is some(id) {
    return shapes.hanging_bead(amount, icicles.lane_of(id), motion.y)
  }

  spot = spot_on(crust, motion.angle, motion.y + sheet.row_height)
  end = shapes.end_of_trail(drip.trail_amount(), spot, drip.trail_half_width(), 4)
  rest = max(amount - end.sum(it => it.amount), 0)
  end + shapes.frozen_bead(rest, spot, crown.rim_y(motion.angle))
}

fn puddle_of(drip: Drip, crust: Crust) -> List<Portion> {
  amount = min(drip.amount, puddling_amount)
  if drip.motion.icicle() is some(id) {
    lane = icicles.lane_of(id)
    return [Portion { site: sheet.site_at(lane, shapes.puddle_row(crust, lane)), amount }]
  }

  row = shapes.puddle_row(crust, sheet.lane_at(drip.motion.angle))
  shapes.trail(amount, spot_on(crust, drip.motion.angle, sheet.middle_of_row(row)), 6)
}

fn Flow.set(edit self, edit wax: Wax, index: Size, portions: [Portion]) {
  claim preserves(wax.crust, old wax.crust, wax.evening) and wax.evening == old wax.evening

  for portion in portions {
    wax.set(index, portion.site, portion.amount)
    @tracks.wet(portion.site)
  }
}

fn spot_on(crust: Crust, angle: F32, y: F32) -> Spot {
  Spot { angle, y, radius: wall_radius(crust, angle, y) }
}

fn merge_with_neighbor(edit wax: Wax, index: Size) {
  drip = wax.drips[index]
  into = wax.drips[..index].find_where(other => are_touching(wax.crust, drip, other)) else return
  other = wax.drips[into]
  heat = (drip.motion.heat * F32(drip.amount) + other.motion.heat * F32(other.amount))
    / F32(drip.amount + other.amount)

  // They meet at the lower one, so that no wax goes uphill.
  lower = if drip.motion.y > other.motion.y { drip.motion } else { other.motion }
  wax.move_drip(into, Motion { ..lower, heat })
  wax.merge_drips(index, into)
}

fn are_touching(crust: Crust, drip: Drip, other: Drip) -> Bool {
  (a, b) = (drip.motion, other.motion)
  other.amount > 0
    and a.icicle() == b.icicle()
    and (a.y - b.y).abs() < merging_distance
    and sheet.turn_between(a.angle, b.angle).abs() * wall_radius(crust, a.angle, a.y)
      < merging_distance
}
