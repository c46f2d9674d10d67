// Rolls a ship a degree at a time, and finds where she comes to rest.
import ./balance { Forces, Load, Position, Unsolved }
import ./body { Body }
import ./sample { Sample }

part proofs/heeling

pub table Side | sign: F64 {
  starboard    | 1.0
  port         | -1.0
}

// Degrees from upright toward this side.
pub fn Side.angle(self, position: Position) -> F64 { @sign * position.heel }

// The radians from one position to another, toward this side.
pub fn Side.reach(self, near: Position, far: Position) -> F64 {
  (@angle(far) - @angle(near)).to_radians()
}

// The lever that resists a roll toward this side.
pub fn Side.righting_lever(self, position: Position) -> F64 { @sign * position.lever }

// The same, with how fast it grows as she rolls that way.
pub fn Side.righting_sample(self, position: Position) -> Sample {
  Sample { value: @righting_lever(position), slope: position.stiffness }
}

pub type Stop =
  | at(Position)       // the first position in which the roll's condition no longer holds
  | lurched(Position)  // she lost her balance fore and aft, and found this one at another trim
  | upended            // she lost it, and found no other
  | on_her_side        // she reached 90 degrees

// The positions that a roll passed through, beginning with its start, and why it went no further.
pub data Roll { passed: List<Position>, stop: Stop }

// A roll finds the angle at which it has to stop to within this many degrees.
const precision = 1e-9

// A step is at most about a degree long.
pub spec fn is_near(one: Position, other: Position) -> Bool {
  opaque
  (other.heel - one.heel).abs() <= 1.002
}

// Each position is a step further toward the side than the one before it.
pub spec fn is_unbroken(side: Side, way: [Position]) -> Bool {
  every i in 1..way.size {
    side.angle(way[i - 1]) < side.angle(way[i]) and is_near(way[i - 1], way[i])
  }
}

// Her trim changes by at most a degree at each step, so no swing fore and aft is left out.
pub spec fn is_steady(way: [Position]) -> Bool {
  every i in 1..way.size { (way[i].trim() - way[i - 1].trim()).abs() <= 1.0 }
}

// Positions that she passes through in turn.
pub spec data Way { positions: List<Position> }

// These lead from one position to another in short steps, and she floats in each.
pub spec fn leads(body: Body, load: Load, way: [Position], from: Position, to: Position) -> Bool {
  way.size > 0
    and identical(way[0], from)
    and identical(way[way.size - 1], to)
    and (every position in way { balance.is_floating(body, load, position) })
    and (every i in 1..way.size { is_near(way[i - 1], way[i]) })
}

// The heel is further toward the side, by no more than a billionth of a degree.
pub spec fn is_just_beyond(side: Side, last: Position, heel: F64) -> Bool {
  opaque
  side.angle(last) < side.sign * heel <= 90.0 and side.sign * heel - side.angle(last) <= 1e-9
}

// Just beyond this position, the search for a trim finds none.
pub spec fn upends_beyond(body: Body, load: Load, side: Side, last: Position) -> Bool {
  any heel: F64 {
    is_just_beyond(side, last, heel) and balance.float_at(body, load, heel, last) returns none
  }
}

// An angle toward the side of a roll, and her position there unless she goes down by one end.
data Trial { angle: F64, position: Position? }

spec fn Trial.is_real(self, body: Body, load: Load, side: Side) -> Bool {
  opaque
  if @position is some(position) {
    side.angle(position) == @angle and balance.is_floating(body, load, position)
  }
}

fn Trial.at(body: Body, load: Load, side: Side, angle: F64, near: Position) -> Trial {
  proved require -90.0 <= angle <= 90.0

  claim if succeeds {
    identical(result.angle, angle) and result.is_real(body, load, side)
  }

  proof sign_undoes_itself(side, angle)
  Trial { angle, position: balance.float_at(body, load, side.sign * angle, near) }
}

// Whether the lever could turn against the sign that it has at `far`, on the way there from `near`.
// The allowance keeps a step that starts from a balance from being halved down into rounding.
fn lever_may_turn(body: Body, near: Position, far: Position) -> Bool {
  (sign, allowance) = (1.0.copysign(far.lever), balance.rounding_allowance(body))
  sample.may_dip_to_zero(
    Sample { value: sign * near.lever + allowance, slope: sign * near.stiffness },
    Sample { value: sign * far.lever + allowance, slope: sign * far.stiffness },
    (far.heel - near.heel).to_radians(),
  )
}

pub fn keeps_trim(near: Position, far: Position) -> Bool { (far.trim() - near.trim()).abs() <= 1.0 }

// Her position at a share of a step toward a side. Returns none if the step is too short to divide,
// or she wouldn't keep her trim.
pub fn float_between(
  body: Body,
  load: Load,
  side: Side,
  near: Position,
  far: Position,
  share: F64,
) -> Position? {
  proved require balance.is_floating(body, load, near) and balance.is_floating(body, load, far)

  claim if succeeds and result is some(middle) {
    balance.is_floating(body, load, middle)
      and side.angle(near) < side.angle(middle) < side.angle(far)
  }

  angle = side.angle(near) + share * (side.angle(far) - side.angle(near))
  if not (side.angle(near) < angle < side.angle(far)) { return none }
  middle = try Trial.at(body, load, side, angle, near).position
  if keeps_trim(near, middle) { middle } else { none }
}

// Rolls toward a side, through each whole degree, for as long as `holds` is true. It halves a step
// if that's false at the step's end, if on the way it `may_lapse` or the lever may turn, or if her
// trim changes by over a degree.
pub fn roll(
  body: Body,
  load: Load,
  from: Position,
  side: Side,
  holds: fn(Position) -> Bool,
  may_lapse: fn(Position, Position) -> Bool,
) -> Roll {
  proved require balance.is_floating(body, load, from)

  claim if succeeds {
    result.passed.size > 0
      and identical(result.passed[0], from)
      and is_unbroken(side, result.passed)
      and is_steady(result.passed)
  }

  claim if succeeds {
    every position in result.passed { balance.is_floating(body, load, position) }
  }

  claim if succeeds {
    every i in 1..result.passed.size { holds(result.passed[i]) }
  }

  // It stops only where it has to.
  claim if succeeds and result.passed.last() is some(end) {
    match result.stop {
      :at(next) => not holds(next)
        and balance.is_floating(body, load, next)
        and is_just_beyond(side, end, next.heel)
      :lurched(next) => not keeps_trim(end, next)
        and balance.is_floating(body, load, next)
        and is_just_beyond(side, end, next.heel)
      :upended => upends_beyond(body, load, side, end)
      :on_her_side => side.angle(end) == 90.0
    }
  }

  var passed: List<Position> = [from], last = from
  while side.angle(last) < 90.0 {
    invariant passed.size > 0
      and identical(passed[0], from)
      and identical(passed[passed.size - 1], last)
    invariant is_unbroken(side, passed) and is_steady(passed)
    invariant -90.0 <= side.angle(last) <= 90.0
    invariant every position in passed { balance.is_floating(body, load, position) }
    invariant every i in 1..passed.size { holds(passed[i]) }

    // Right beside a balance, the lever's sign is only rounding, so a first step isn't too short.
    degree = min((side.angle(last) + 1.001).floor(), 90.0)
    spec start = side.angle(last)
    prove start < degree <= 90.0 and degree - start <= 1.0015

    // The nearest trial is on top.
    var ahead: List<Trial> = [Trial.at(body, load, side, degree, last)]
    while ahead.pop() is some(trial) {
      invariant passed.size > 0
        and identical(passed[0], from)
        and identical(passed[passed.size - 1], last)
      invariant is_unbroken(side, passed) and is_steady(passed)
      invariant start <= side.angle(last) <= 90.0
      invariant every position in passed { balance.is_floating(body, load, position) }
      invariant every i in 1..passed.size { holds(passed[i]) }

      invariant every each in ahead {
        side.angle(last) < each.angle <= degree and each.is_real(body, load, side)
      }

      invariant every i in 0..ahead.size {
        every j in 0..i { ahead[i].angle < ahead[j].angle }
      }

      prove trial.is_real(body, load, side) and side.angle(last) < trial.angle <= degree
      prove every each in ahead { trial.angle < each.angle }
      is_short = trial.angle - side.angle(last) <= precision
      if trial.position is some(next)
          and keeps_trim(last, next)
          and holds(next)
          and (is_short or not (may_lapse(last, next) or lever_may_turn(body, last, next))) {
        prove side.angle(next) == trial.angle
          and -90.0 <= next.heel <= 90.0
          and balance.is_floating(body, load, next)
        proof step_is_near(side, last, next, start, degree)
        passed.push(next)
        last = next
      } else if not is_short {
        proof middle_is_between(side.angle(last), trial.angle)
        ahead.push(trial)
        ahead.push(Trial.at(body, load, side, (side.angle(last) + trial.angle) / 2.0, last))
      } else if trial.position is some(next) and keeps_trim(last, next) {
        prove side.angle(next) == trial.angle
        proof short_step_is_just_beyond(side, last, next.heel, trial.angle)
        return Roll { passed, stop: :at(next) }
      } else {
        // That search may have started too far away to find her trim.
        again = Trial.at(body, load, side, trial.angle, last)
        proof sign_undoes_itself(side, trial.angle)
        proof short_step_is_just_beyond(side, last, side.sign * trial.angle, trial.angle)
        found = again.position else return Roll { passed, stop: :upended }
        prove side.angle(found) == trial.angle
        proof short_step_is_just_beyond(side, last, found.heel, trial.angle)
        if not keeps_trim(last, found) { return Roll { passed, stop: :lurched(found) } }
        ahead.push(again)
      }
    }
  }

  Roll { passed, stop: :on_her_side }
}

// Lets her fall toward a side, until her lever stops her. She may start just short of a crest, and
// the lever that's dying away there doesn't.
pub fn fall(
  body: Body,
  load: Load,
  from: Position,
  side: Side,
  may_lapse: fn(Position, Position) -> Bool,
) -> Roll {
  proved require balance.is_floating(body, load, from)

  roll(
    body,
    load,
    from,
    side,
    next => side.righting_lever(next) < 0.0 or balance.is_on_crest(body, load, next),
    // A step that ends on a later crest has passed over a place of rest.
    (near, far) => may_lapse(near, far)
      or side.righting_lever(near) < 0.0 <= side.righting_lever(far),
  )
}

// Why a ship has no floating balance.
pub type Loss = sinks | upends | capsizes

pub type Rest = afloat(upright: Position, rest: Position) | lost(Loss)

// Whether buoyancy equals weight and acts straight through the center of gravity.
pub fn is_balanced(body: Body, load: Load, position: Position) -> Bool {
  forces = Forces.at(body, load, position.water, position.surfaces)
  balance.carries(body, load, forces, position.water.slope)
    and (forces.displaced.u / load.volume).abs() <= balance.allowed_error * body.bounds.y.size()
}

// A waterplane jumps at a flat deck or floor, so exactly upright, rounding could decide its size.
// GM is therefore taken from the slightest heel, to whichever side is worse.
fn float_upright(body: Body, load: Load) -> Position? {
  claim if succeeds and result is some(position) {
    position.heel == 0.0 and balance.is_floating(body, load, position)
  }

  claim if succeeds and result is none { upends_upright(body, load) }

  upright = try balance.float_at(body, load, 0.0, none)
  to_starboard = try balance.float_at(body, load, 1e-4, upright)
  to_port = try balance.float_at(body, load, -1e-4, upright)
  Position { ..upright, stiffness: min(to_starboard.stiffness, to_port.stiffness) }
}

spec fn can_carry(body: Body, load: Load) -> Bool {
  capacity = body.volume()
  load.volume < capacity and capacity - load.volume > 1e-6 * capacity
}

// She's lost only for the reason that's given.
pub spec fn is_lost(body: Body, load: Load, loss: Loss) -> Bool {
  opaque
  has_reserve = can_carry(body, load)
  match loss {
    :sinks => not has_reserve
    :capsizes => has_reserve and any way: Way {
      is_fall(body, load, way.positions)
        and not (way.positions[way.positions.size - 1].heel.abs() <= 89.0)
    }
    :upends => has_reserve
      and (upends_upright(body, load) or any way: Way {
        is_fall(body, load, way.positions)
          and falls_until_upended(body, load, way.positions[way.positions.size - 1])
      })
  }
}

// From upright, she passes through these in short steps, and her lever resists none of them.
spec fn is_fall(body: Body, load: Load, way: [Position]) -> Bool {
  way.size > 0
    and way[0].heel == 0.0
    and (every position in way { balance.is_floating(body, load, position) })
    and (every i in 1..way.size { falls_to(body, load, way[i - 1], way[i]) })
}

spec fn falls_to(body: Body, load: Load, last: Position, next: Position) -> Bool {
  opaque
  is_near(last, next) and any side: Side {
    side.angle(last) < side.angle(next) and yields(body, load, last, side)
  }
}

spec fn yields(body: Body, load: Load, position: Position, side: Side) -> Bool {
  side.righting_lever(position) <= 0.0
    or not (position.lever.abs() > 1e-9 * body.bounds.y.size())
    or (position.stiffness < 0.0
      and not (position.lever.abs() > balance.cutting_allowance(body, load)))
}

spec fn falls_until_upended(body: Body, load: Load, last: Position) -> Bool {
  any side: Side {
    yields(body, load, last, side) and upends_beyond(body, load, side, last)
  }
}

// The search for a trim finds none, when she's upright or at the slightest heel.
spec fn upends_upright(body: Body, load: Load) -> Bool {
  balance.float_at(body, load, 0.0, none) returns found
    and if found is some(upright) {
      balance.float_at(body, load, 1e-4, upright) returns none
        or balance.float_at(body, load, -1e-4, upright) returns none
    }
}

// A lurch can leave her out of balance, and then she rolls again.
const max_rolls = 20

// Lets the ship go from upright. In a tie, starboard is tried first.
pub fn settle(body: Body, load: Load) -> Rest {
  claim if succeeds and result is :afloat(_, rest) { is_balanced(body, load, rest) }
  claim if succeeds and result is :afloat(upright, rest) {
    upright.heel == 0.0
      and balance.is_floating(body, load, upright)
      and balance.is_floating(body, load, rest)
  }

  claim if succeeds and result is :afloat(_, _) { load.volume < body.volume() }
  claim if succeeds and result is :lost(loss) { is_lost(body, load, loss) }

  // With nothing in reserve, she could hang at any depth.
  capacity = body.volume()
  has_reserve = load.volume < capacity and capacity - load.volume > balance.allowed_error * capacity
  if not has_reserve { return :lost(:sinks) }

  upright = float_upright(body, load) else return :lost(:upends)
  outcome = let_go(body, load, upright, :starboard)
  if outcome is :lost(_) and balance.is_tie_in_heel(body, load, upright) {
    let_go(body, load, upright, :port)
  } else {
    outcome
  }
}

// In a tie, she rolls to the favored side.
fn let_go(body: Body, load: Load, upright: Position, favored: Side) -> Rest {
  proved require upright.heel == 0.0 and balance.is_floating(body, load, upright)
  proved require can_carry(body, load)

  claim if succeeds and result is :afloat(start, rest) {
    identical(start, upright)
      and is_balanced(body, load, rest)
      and balance.is_floating(body, load, rest)
  }

  claim if succeeds and result is :lost(loss) { is_lost(body, load, loss) }

  var position = upright
  spec var way = Way { positions: [upright] }
  for rolls in 0..max_rolls {
    invariant is_fall(body, load, way.positions)
      and identical(way.positions[way.positions.size - 1], position)
    invariant balance.is_floating(body, load, position)

    is_tie = balance.is_tie_in_heel(body, load, position)
    is_still = rolls > 0 or (is_tie and upright.stiffness > 0.0)
    if is_still and is_balanced(body, load, position) { return :afloat(upright, position) }

    side: Side = if is_tie { favored } else if position.lever > 0.0 { :port } else { :starboard }

    fallen = fall(body, load, position, side, (_, _) => false)
    prove yields(body, load, position, side)
    prove every passed in fallen.passed { yields(body, load, passed, side) }
    proof fall_goes_on(body, load, side, way.positions, fallen.passed)
    spec way = Way { positions: way.positions + fallen.passed[1..] }
    spec end = fallen.passed[fallen.passed.size - 1]
    prove if fallen.stop is :upended { falls_until_upended(body, load, end) }
    if fallen.stop is :at(next) | :lurched(next) {
      proof fall_stops(body, load, side, way.positions, next)
      spec way = Way { positions: way.positions + [next] }
    }

    match fallen.stop {
      :at(next) | :lurched(next) if next.heel.abs() <= balance.steepest => position = next
      :at(_) | :lurched(_) | :on_her_side => return :lost(:capsizes)
      :upended => return :lost(:upends)
    }
  }

  fail Unsolved {}
}
