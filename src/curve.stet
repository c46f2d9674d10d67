// The curve of righting levers, as far as it earns credit.
import ./balance { Load, Position }
import ./body { Body }
import ./flop
import ./heeling { Roll, Side, Way }
import ./judged { AreaSpan, LeverSpan }
import ./opening { Opening, any_may_dip, first_under, is_watertight }
import ./sample

part area, top

// She has met no tie fore and aft, and every unsealed opening is above the surface by more than
// rounding.
pub spec fn is_safe_rest(openings: [Opening], position: Position) -> Bool {
  not position.is_past_tie and is_watertight(openings, position) and every opening in openings {
    opening.is_sealed or not (position.freeboard(opening.place).value <= 1e-6)
  }
}

// Why no more stability is credited.
pub type End = floods(opening: Text) | vanishes | pitches | upends | on_her_side

// The positions run from rest toward one side, at most a degree apart. There are none if she can't
// even rest there safely. Only this module makes a curve, so there's no other to take credit from.
pub type Curve {
  pub readonly side: Side,
  pub readonly rest: Position,
  pub readonly positions: List<Position>,
  pub readonly end: End,
  // Where her lever is greatest, which may be between two positions.
  pub readonly tops: List<Position>,
}
  claim if @positions.size > 0 { identical(@positions[0], @rest) }
  claim heeling.is_unbroken(@side, @positions)
  claim heeling.is_steady(@positions)
  claim every i in 1..@positions.size { @side.righting_lever(@positions[i]) > 0.0 }
  claim every top in @tops { is_reached(@side, @positions, top) }
  claim (@tops.size > 0) == (@positions.size > 0)

fn Curve.without_credit(side: Side, rest: Position, end: End) -> Curve {
  Curve { side, rest, positions: [], end, tops: [] }
}

// The position isn't past the last of these.
spec fn is_reached(side: Side, way: [Position], position: Position) -> Bool {
  way.size > 0 and side.angle(position) <= side.angle(way[way.size - 1])
}

// She floats in each of these positions, with her unsealed openings dry.
pub spec fn is_dry_in(body: Body, load: Load, openings: [Opening], way: [Position]) -> Bool {
  every position in way {
    balance.is_floating(body, load, position) and is_watertight(openings, position)
  }
}

// She can get from one position to the other with her unsealed openings dry at each step.
pub spec fn is_dry_between(
  body: Body,
  load: Load,
  openings: [Opening],
  from: Position,
  to: Position,
) -> Bool {
  opaque
  any way: Way {
    heeling.leads(body, load, way.positions, from, to)
      and is_dry_in(body, load, openings, way.positions)
  }
}

// The credit isn't cut short: what's said to end it is found just beyond its last position.
pub spec fn ends_as_it_says(curve: Curve, body: Body, load: Load, openings: [Opening]) -> Bool {
  opaque
  last = curve.positions.last() else return true
  match curve.end {
    :floods(_) | :vanishes | :pitches => any next: Position {
      heeling.is_just_beyond(curve.side, last, next.heel)
        and balance.is_floating(body, load, next)
        and match curve.end {
          :vanishes => not (curve.side.righting_lever(next) > 0.0)
          :pitches => next.is_past_tie or not heeling.keeps_trim(last, next)
          else => not is_watertight(openings, next)
        }
    }
    :upends => heeling.upends_beyond(body, load, curve.side, last)
    :on_her_side => curve.side.angle(last) == 90.0
  }
}

// Traces the curve toward one side, for a ship that `settle` found afloat.
pub fn follow(
  body: Body,
  load: Load,
  openings: [Opening],
  upright: Position,
  rest: Position,
  side: Side,
) -> Curve {
  proved require balance.is_floating(body, load, upright) and balance.is_floating(body, load, rest)
  proved require upright.heel == 0.0

  claim if succeeds {
    result.side == side and is_dry_in(body, load, openings, result.positions)
  }

  claim if succeeds { is_dry_in(body, load, openings, result.tops) }
  claim if succeeds { ends_as_it_says(result, body, load, openings) }

  // A curve doesn't begin on the far side of an opening that goes under.
  claim if succeeds and result.positions.size > 0 {
    is_dry_between(body, load, openings, rest, result.rest)
  }

  // Unless she may flop over to this side, she's credited from her rest, if that's a safe one.
  claim if succeeds and (upright.stiffness >= 0.0 or side.angle(rest) >= 0.0) {
    identical(result.rest, rest) and (result.positions.size > 0) == is_safe_rest(openings, rest)
  }

  var start = rest, way_there: List<Position> = [rest]
  if flop.way_over(body, load, openings, upright, rest, side) is some(fall) {
    if fall.stop is :lurched(_) { return Curve.without_credit(side, rest, :pitches) }
    :at(loll) = fall.stop else return Curve.without_credit(side, rest, :vanishes)
    start = loll
    way_there = fall.passed
  }

  for position in way_there {
    if first_under(openings, position) is some(opening) {
      return Curve.without_credit(side, start, :floods(opening.name))
    }
  }

  prove every position in way_there { is_watertight(openings, position) }
  spec way = Way { positions: way_there + [start] }
  prove heeling.leads(body, load, way.positions, rest, start)
  resist(body, load, openings, start, side)
}

fn earns_credit(openings: [Opening], side: Side, position: Position) -> Bool {
  side.righting_lever(position) > 0.0
    and not position.is_past_tie
    and first_under(openings, position) is none
}

// The curve from a place of rest.
fn resist(body: Body, load: Load, openings: [Opening], rest: Position, side: Side) -> Curve {
  proved require balance.is_floating(body, load, rest)

  claim if succeeds { result.side == side and identical(result.rest, rest) }
  claim if succeeds { is_dry_in(body, load, openings, result.positions) }
  claim if succeeds { is_dry_in(body, load, openings, result.tops) }
  claim if succeeds { ends_as_it_says(result, body, load, openings) }
  claim if succeeds { (result.positions.size > 0) == is_safe_rest(openings, rest) }

  if openings.first_where(each => each.is_awash(rest)) is some(opening) {
    return Curve.without_credit(side, rest, :floods(opening.name))
  }

  // After a tie fore and aft, her openings have been tried with only one of her ends down.
  if rest.is_past_tie { return Curve.without_credit(side, rest, :pitches) }

  var traced = trace_levers(body, load, openings, rest, side, is_fine: false)
  if has_rough_area(side, traced.passed) {
    traced = trace_levers(body, load, openings, rest, side, is_fine: true)
  }

  Roll { passed, stop } = take traced
  end: End = match stop {
    :at(next) if first_under(openings, next) is some(opening) => :floods(opening.name)
    :at(next) if next.is_past_tie => :pitches
    :at(_) => :vanishes
    :lurched(_) => :pitches
    :upended => :upends
    :on_her_side => :on_her_side
  }

  tops = find_tops(body, load, openings, side, passed)
  Curve { side, rest, positions: passed, end, tops }
}

// Rolls her for as long as she earns credit. A fine trace has shorter steps wherever it bends.
fn trace_levers(
  body: Body,
  load: Load,
  openings: [Opening],
  rest: Position,
  side: Side,
  is_fine: Bool,
) -> Roll {
  proved require balance.is_floating(body, load, rest)

  heeling.roll(
    body,
    load,
    rest,
    side,
    next => earns_credit(openings, side, next),
    (near, far) => any_may_dip(openings, near, far) or (is_fine and is_bent(side, near, far)),
  )
}

// The angle at which the credit ends.
pub fn Curve.last_angle(self) -> F64 {
  claim identical(
    result,
    @side.angle(if @positions.size > 0 { @positions[@positions.size - 1] } else { @rest }),
  )

  @side.angle(@positions.last() else @rest)
}

// The degrees through which she resists.
pub fn Curve.range(self) -> F64 {
  claim if @positions.last() is some(last) {
    identical(result, @side.angle(last) - @side.angle(@positions[0]))
  } else {
    not (result > 0.0)
  }

  @last_angle() - @side.angle(@rest)
}
