// Lemmas for the proofs about rolls. Most are about rounding.
part of heeling

proof fn sign_undoes_itself(side: Side, angle: F64) {
  require -90.0 <= angle <= 90.0

  claim side.sign * (side.sign * angle) == angle and -90.0 <= side.sign * angle <= 90.0

  prove identical(-1.0 * (-1.0 * angle), angle)
  prove identical(1.0 * (1.0 * angle), angle)
}

proof fn middle_is_between(low: F64, high: F64) {
  require -90.0 <= low < high <= 90.0, not (high - low <= precision)

  claim low < (low + high) / 2.0 < high
}

proof fn short_step_is_just_beyond(side: Side, last: Position, heel: F64, angle: F64) {
  require side.sign * heel == angle
  require -90.0 <= side.angle(last) < angle <= 90.0, angle - side.angle(last) <= precision

  claim is_just_beyond(side, last, heel)
}

proof fn step_is_near(side: Side, last: Position, next: Position, start: F64, degree: F64) {
  require -90.0 <= last.heel <= 90.0, -90.0 <= next.heel <= 90.0
  require -90.0 <= start <= side.angle(last) < side.angle(next) <= degree <= 90.0
  require degree - start <= 1.0015

  claim is_near(last, next)
}

pub proof fn just_beyond_is_near(side: Side, last: Position, next: Position) {
  require -90.0 <= last.heel <= 90.0, -90.0 <= next.heel <= 90.0
  require is_just_beyond(side, last, next.heel)

  claim is_near(last, next)
}

// Upright can stand in for a position that's within a degree of it.
pub proof fn upright_is_near(side: Side, last: Position, next: Position, upright: Position) {
  require -90.0 <= last.heel <= 90.0, -90.0 <= next.heel <= 90.0
  require is_just_beyond(side, last, next.heel)

  claim if upright.heel == 0.0 and next.heel.abs() < 1.0 { is_near(last, upright) }
}

pub proof fn last_is_farthest(side: Side, way: [Position], i: Int) {
  require is_unbroken(side, way), 0 <= i < way.size

  claim i == way.size - 1 or side.angle(way[i]) < side.angle(way[way.size - 1])
  decreases way.size - i

  if i < way.size - 1 { last_is_farthest(side, way, i + 1) }
}

proof fn fall_goes_on(body: Body, load: Load, side: Side, way: [Position], more: [Position]) {
  require is_fall(body, load, way), more.size > 0, identical(more[0], way[way.size - 1])
  require is_unbroken(side, more)
  require every position in more {
    balance.is_floating(body, load, position) and yields(body, load, position, side)
  }

  claim is_fall(body, load, way + more[1..])
  claim identical((way + more[1..])[way.size + more.size - 2], more[more.size - 1])
}

proof fn fall_stops(body: Body, load: Load, side: Side, way: [Position], next: Position) {
  require is_fall(body, load, way), yields(body, load, way[way.size - 1], side)
  require balance.is_floating(body, load, next), is_just_beyond(side, way[way.size - 1], next.heel)

  claim is_fall(body, load, way + [next])

  just_beyond_is_near(side, way[way.size - 1], next)
}
