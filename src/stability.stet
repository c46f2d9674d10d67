// How one case floats and resists capsizing, and whether that meets the yard's criteria.
import ./balance { Load, Position }
import ./body { Body }
import ./curve { Curve }
import ./heeling { Loss, Side }
import ./opening { Opening }

pub data Afloat { upright: Position, rest: Position, starboard: Curve, port_side: Curve }

// A lost case holds no position, so there are no drafts to print for it.
pub type Outcome = afloat(Afloat) | lost(Loss)

// A ship that's called afloat can carry her weight and is in balance, and wherever her stability is
// credited, her unsealed openings are dry. One that's called lost was found to be.
pub spec fn is_sound(outcome: Outcome, body: Body, load: Load, openings: [Opening]) -> Bool {
  opaque
  :afloat(ship) = outcome else return outcome is :lost(loss) and heeling.is_lost(body, load, loss)
  load.volume < body.volume()
    and heeling.is_balanced(body, load, ship.rest)
    and balance.is_floating(body, load, ship.rest)
    and ship.starboard.side == :starboard
    and ship.port_side.side == :port
    and is_earned(ship.starboard, ship.rest, body, load, openings)
    and is_earned(ship.port_side, ship.rest, body, load, openings)
}

spec fn is_earned(
  levers: Curve,
  rest: Position,
  body: Body,
  load: Load,
  openings: [Opening],
) -> Bool {
  curve.is_dry_in(body, load, openings, levers.positions)
    and curve.is_dry_in(body, load, openings, levers.tops)
    and curve.ends_as_it_says(levers, body, load, openings)
    and (levers.positions.size == 0
      or curve.is_dry_between(body, load, openings, rest, levers.rest))
}

pub fn assess(body: Body, load: Load, openings: [Opening]) -> Outcome {
  claim if succeeds { is_sound(result, body, load, openings) }

  // She's said to fail at rest just when that rest isn't safe.
  claim if succeeds and result is :afloat(ship) {
    (ship.lack_of_credit() is some(:unsafe_rest(_))) == not curve.is_safe_rest(openings, ship.rest)
  }

  match heeling.settle(body, load) {
    :lost(loss) => :lost(loss)
    :afloat(upright, rest) => {
      starboard = curve.follow(body, load, openings, upright, rest, :starboard)
      port_side = curve.follow(body, load, openings, upright, rest, :port)
      :afloat(Afloat { upright, rest, starboard, port_side })
    }
  }
}

pub table Unit  | symbol: Str | places: u8 {
  meters        | "m"         | 3
  degrees       | "deg"       | 2
  meter_radians | "m rad"     | 4
}

// A design file calls each measure by its case's name.
pub table Measure   | title: Str                | unit: Unit     | is_maximum: Bool {
  min_gm            | "GM upright"              | :meters        | false
  min_area_to_30    | "Area to 30 deg"          | :meter_radians | false
  min_area_to_40    | "Area to 40 deg"          | :meter_radians | false
  min_area_30_to_40 | "Area from 30 to 40 deg"  | :meter_radians | false
  min_lever_from_30 | "Greatest GZ from 30 deg" | :meters        | false
  min_peak_angle    | "Angle of greatest GZ"    | :degrees       | false
  max_heel          | "Heel at rest"            | :degrees       | true
  max_trim          | "Trim at rest"            | :degrees       | true
  min_range         | "Range of stability"      | :degrees       | false
  min_lever         | "Greatest GZ"             | :meters        | false
  min_area          | "Area under the curve"    | :meter_radians | false
}

pub data Criterion { measure: Measure, threshold: F64 }

fn Criterion.allows(self, value: F64) -> Bool {
  if @measure.is_maximum { value <= @threshold } else { value >= @threshold }
}

// The general criteria of the IMO's 2008 Intact Stability Code, and our own on trim.
pub const usual_intact: List<Criterion> = [
  Criterion { measure: :min_gm, threshold: 0.15 },
  Criterion { measure: :min_area_to_30, threshold: 0.055 },
  Criterion { measure: :min_area_to_40, threshold: 0.09 },
  Criterion { measure: :min_area_30_to_40, threshold: 0.03 },
  Criterion { measure: :min_lever_from_30, threshold: 0.2 },
  Criterion { measure: :min_peak_angle, threshold: 25.0 },
  Criterion { measure: :max_trim, threshold: 10.0 },
]

// Our own choice, after the figures that tankers have to meet.
pub const usual_damaged: List<Criterion> = [
  Criterion { measure: :max_heel, threshold: 25.0 },
  Criterion { measure: :max_trim, threshold: 10.0 },
  Criterion { measure: :min_range, threshold: 20.0 },
  Criterion { measure: :min_lever, threshold: 0.1 },
  Criterion { measure: :min_area, threshold: 0.0175 },
]

// A ship is only as good as her worse side.
pub fn Afloat.measure(self, measure: Measure) -> F64 {
  (one, other) = (@measure_on(@starboard, measure), @measure_on(@port_side, measure))
  if measure.is_maximum { max(one, other) } else { min(one, other) }
}

fn Afloat.measure_on(self, side: Curve, measure: Measure) -> F64 {
  match measure {
    :min_gm => @upright.stiffness
    :min_area_to_30 => side.area(:to_30)
    :min_area_to_40 => side.area(:to_40)
    :min_area_30_to_40 => side.area(:from_30_to_40)
    :min_lever_from_30 => side.greatest_lever(:from_30)
    :min_peak_angle => side.peak_angle()
    :max_heel => side.rest.heel.abs()
    :max_trim => side.rest.trim().abs()
    :min_range => side.range()
    :min_lever => side.greatest_lever(:whole)
    :min_area => side.area(:whole)
  }
}

pub fn Afloat.meets(self, criterion: Criterion) -> Bool {
  claim result == every side in [@starboard, @port_side] {
    if criterion.measure is :max_heel | :max_trim {
      @measure_on(side, criterion.measure) <= criterion.threshold
    } else {
      @measure_on(side, criterion.measure) >= criterion.threshold
    }
  }

  criterion.allows(@measure(criterion.measure))
}

// The first reason that a case fails.
pub type Fault =
  | lost(Loss)
  | unsafe_rest(curve.End)  // she gets no credit where she's printed as resting
  | unsafe_flop(curve.End)  // she's safe there, but not at her other loll or on the way to it
  | misses(Criterion)

// Returns none if the case passes.
pub fn Outcome.fault(self, criteria: [Criterion]) -> Fault? {
  // However lax the criteria, a ship that's lost or that has no safe rest doesn't pass.
  claim (result is none)
    == (self is :afloat(ship)
      and ship.starboard.positions.size > 0
      and ship.port_side.positions.size > 0
      and every criterion in criteria { ship.meets(criterion) })

  match self {
    :lost(loss) => :lost(loss)
    :afloat(ship) if ship.lack_of_credit() is some(fault) => fault
    :afloat(ship) => :misses(try criteria.first_where(criterion => not ship.meets(criterion)))
  }
}

// The curve to her low side always begins at her rest, so only the other can be lost in a flop.
fn Afloat.lack_of_credit(self) -> Fault? {
  (low, high): (Side, Side) = if @rest.heel < 0.0 {
    (:port, :starboard)
  } else {
    (:starboard, :port)
  }

  if @curve_to(low).positions.is_empty() { return :unsafe_rest(@curve_to(low).end) }
  if @curve_to(high).positions.is_empty() { return :unsafe_flop(@curve_to(high).end) }
  none
}

// Whether both are lost, or on the same side both have no credit or miss the same criterion.
pub fn share_a_fault(one: Outcome, other: Outcome, criteria: [Criterion]) -> Bool {
  (:afloat(first), :afloat(second)) = (one, other) else return one is :lost(_) and other is :lost(_)
  Side.all.any(side => {
    (first.curve_to(side).positions.is_empty() and second.curve_to(side).positions.is_empty())
      or criteria.any(criterion => first.misses(side, criterion) and second.misses(side, criterion))
  })
}

fn Afloat.curve_to(self, side: Side) -> read Curve {
  if side == :starboard { @starboard } else { @port_side }
}

// Whether she has a curve to this side, and it falls short.
fn Afloat.misses(self, side: Side, criterion: Criterion) -> Bool {
  levers = @curve_to(side)
  not levers.positions.is_empty() and not criterion.allows(@measure_on(levers, criterion.measure))
}
