// The top of a curve, which seldom falls on one of its positions.
part of curve

// The greatest lever in a span, which is zero if none is credited there.
pub fn Curve.greatest_lever(self, span: LeverSpan) -> F64 {
  claim if result > 0.0 {
    any position in @positions + @tops {
      @side.angle(position) >= span.from and @side.righting_lever(position) == result
    }
  }

  claim every position in @positions + @tops {
    not (@side.angle(position) >= span.from and @side.righting_lever(position) > result)
  }

  max(greatest_among(@side, @positions, span.from), greatest_among(@side, @tops, span.from))
}

fn greatest_among(side: Side, positions: [Position], from: F64) -> F64 {
  var greatest = 0.0
  for position in positions {
    if side.angle(position) >= from { greatest = max(greatest, side.righting_lever(position)) }
  }

  greatest
}

// The angle of the greatest credited lever.
pub fn Curve.peak_angle(self) -> F64 {
  claim not (result > @last_angle())

  top = @tops.max_by(position => @side.righting_lever(position)) else return @last_angle()
  @side.angle(top)
}

// She has her greatest lever in each judged span in one of these positions.
fn find_tops(
  body: Body,
  load: Load,
  openings: [Opening],
  side: Side,
  way: [Position],
) -> List<Position> {
  proved require is_dry_in(body, load, openings, way) and heeling.is_unbroken(side, way)

  claim if succeeds {
    is_dry_in(body, load, openings, result) and every top in result { is_reached(side, way, top) }
  }

  claim if succeeds and way.size > 0 { result.size > 0 }

  var tops = List<Position>()
  for span in LeverSpan.all {
    from = span.from
    if tops.any(top => side.angle(top) >= from) { continue }
    first = way.find_where(position => side.angle(position) >= from) else continue
    highest = way[first..].find_max_by(position => side.righting_lever(position)) else continue
    var top = way[first + highest]
    proof heeling.last_is_farthest(side, way, first + highest)
    for i in first + 1..way.size {
      invariant is_dry_in(body, load, openings, [top]) and is_reached(side, way, top)

      top = top_between(body, load, openings, side, way[i - 1], way[i], top)
    }

    tops.push(top)
  }

  tops
}

// Returns the credited position within a step that has the greatest lever, or else `best`.
fn top_between(
  body: Body,
  load: Load,
  openings: [Opening],
  side: Side,
  near: Position,
  far: Position,
  best: Position,
) -> Position {
  proved require balance.is_floating(body, load, near) and balance.is_floating(body, load, far)

  claim if succeeds and not identical(result, best) {
    balance.is_floating(body, load, result)
      and is_watertight(openings, result)
      and side.angle(result) < side.angle(far)
  }

  share = where_to_look(side, near, far, side.righting_lever(best)) else return best
  middle = heeling.float_between(body, load, side, near, far, share) else return best
  if not earns_credit(openings, side, middle) { return best }

  higher = if side.righting_lever(middle) > side.righting_lever(best) { middle } else { best }
  highest = top_between(body, load, openings, side, near, middle, higher)
  top_between(body, load, openings, side, middle, far, highest)
}

// The share of a step at which the lever may be above `greatest`, or none if it can't be.
fn where_to_look(side: Side, near: Position, far: Position, greatest: F64) -> F64? {
  (first, second) = (side.righting_sample(near), side.righting_sample(far))
  reach = side.reach(near, far)
  if sample.may_rise_to(greatest + 1e-4, first, second, reach) { return 0.5 }
  if not sample.may_rise_to(greatest + 1e-11, first, second, reach) { return none }

  // So near to the top, a cubic shows where it is. Keeping off the ends makes each look count.
  (try sample.top_of_cubic(first, second, reach)).clamp(1.0 / 64.0, 63.0 / 64.0)
}
