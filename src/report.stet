// Words the results for a terminal.
import unicode
import ./balance { Position }
import ./body { Stretch }
import ./curve { Curve, End }
import ./damage { Row }
import ./design { Design }
import ./heeling { Loss }
import ./limit { Failing, Limit }
import ./stability { Afloat, Criterion, Fault, Outcome, Unit }
import ./survey { Failure, Survey }
import ./tank { Tank }

part sheet

// The highest center of gravity. There's none for `damaged` if the design has no compartments.
pub data Limits { intact: Limit, damaged: Limit? }

pub fn text(design: Design, survey: Survey, limits: Limits, shows_every_curve: Bool) -> Text {
  paragraphs(design, survey, limits, shows_every_curve).join("\n")
}

fn paragraphs(
  design: Design,
  survey: Survey,
  limits: Limits,
  shows_every_curve: Bool,
) -> List<Text> {
  // If any stretch is blended, the report says so just before its verdict.
  claim if design.hull.stretches.any(stretch => stretch.is_blended) {
    result.size >= 2 and result[result.size - 2] == blending_warning(design.hull.stretches)
  }

  var parts: List<Text> = [design.name + "\n", loading(design)]
  if not design.load.tanks.is_empty() { parts.push(tank_table(design.load.tanks)) }
  for row in survey.rows {
    if shows_every_curve or row.case is :intact { parts.push(case_in_full(design, row)) }
  }

  if not survey.damaged().is_empty() { parts.push(damage_table(design, survey.damaged())) }
  parts.push(highest_center(design, limits))
  if blending_warning(design.hull.stretches) is some(warning) { parts.push(warning) }
  parts.push(match survey.first_failure(design) {
    none => "As loaded, she meets every criterion.\n"
    some(failure) => "As loaded, she FAILS {failing(design, failure)}.\n"
  })

  parts
}

fn loading(design: Design) -> Text {
  (center, tanks) = (design.load.center, design.load.tanks)
  var rows: List<List<Text>> = [
    ["Weight", "{design.mass.to_fixed(3)} t, in water of {design.water_density} t/m3"],
    ["Center of gravity", "x {meters(center.x)}, y {meters(center.y)}, z {meters(center.z)} (KG)"],
  ]
  if not tanks.is_empty() {
    allowance = tanks.sum(tank => tank.free_surface_moment()) / design.mass
    rows.push(["Free surface", "{meters(allowance)}, already counted in GM"])
  }

  "Loading\n" + listing(rows)
}

fn tank_table(tanks: [Tank]) -> Text {
  var rows: List<List<Text>> = [
    ["Tank", "Fill %", "Mass t", "x m", "y m", "z m", "Free surface t m"],
  ]
  for tank in tanks {
    rows.push([
      tank.name,
      fixed(100.0 * tank.fill, 1),
      fixed(tank.mass(), 3),
      fixed(tank.center.x, 3),
      fixed(tank.center.y, 3),
      fixed(tank.center.z, 3),
      fixed(tank.free_surface_moment(), 1),
    ])
  }

  "Tanks\n" + listing(rows, [:left, :right, :right, :right, :right, :right, :right])
}

fn case_in_full(design: Design, row: Row) -> Text {
  (name, criteria) = (row.case.name(design.compartments), design.criteria_for(row.case))
  title = if row.case is :intact { name } else { "Flooded: {name}" }
  match row.outcome {
    :lost(loss) => "{title}\n  {lost(loss)}\n"
    :afloat(ship) => "{title}\n{floating(design, ship)}\n{curves(ship)}{checks(ship, criteria)}"
  }
}

fn floating(design: Design, ship: Afloat) -> Text {
  [aft, middle, fore] = drafts(design, ship.rest)
  listing([
    ["Draft", "{meters(aft)} aft, {meters(middle)} midships, {meters(fore)} forward"],
    ["Trim", leaning(ship.rest.trim(), "by the bow", "by the stern")],
    ["Heel", heel_text(ship)],
    ["GM upright", meters(ship.upright.stiffness)],
  ])
}

fn heel_text(ship: Afloat) -> Text {
  resting = leaning(ship.rest.heel, "to starboard", "to port")
  other = if ship.rest.heel > 0.0 { ship.port_side.rest } else { ship.starboard.rest }
  if other.heel == ship.rest.heel { return resting }
  "{resting}, in a loll that can flop over: {leaning(other.heel, "to starboard", "to port")}"
}

// A ship that's the same on both sides gets one curve.
fn curves(ship: Afloat) -> Text {
  greatest = max(ship.starboard.greatest_lever(:whole), ship.port_side.greatest_lever(:whole))
  (starboard, port_side) = (plot(ship.starboard, greatest), plot(ship.port_side, greatest))
  if starboard == port_side { return "  Righting levers, to either side\n{starboard}" }
  "  Righting levers, to starboard\n{starboard}\n  Righting levers, to port\n{port_side}"
}

const longest_bar = 40

// Shows the curve at its two ends, and at every fifth degree between them.
fn plot(levers: Curve, greatest: F64) -> Text {
  if levers.positions.is_empty() { return "  No credit: {ending(levers.end)}.\n" }

  var rows: List<List<Text>> = [["Heel deg", "GZ m"]]
  for i, position in levers.positions {
    (angle, lever) = (levers.side.angle(position), levers.side.righting_lever(position))
    if i == 0 or i == levers.positions.size - 1 or angle.floor_mod(5.0) == 0.0 {
      bar = (F64(longest_bar) * lever / greatest).round().to_int_clamped(0, longest_bar)
      rows.push([
        fixed(angle, 2),
        fixed(lever, 3),
        "#".repeat(if greatest > 0.0 { bar } else { 0 }),
      ])
    }
  }

  rows.dedup()  // An end may fall on a fifth degree.
  listing(rows, [:right, :right]) + "  Credit ends here: {ending(levers.end)}.\n"
}

fn ending(end: End) -> Text {
  match end {
    :floods(opening) => "\"{opening}\" goes under"
    :vanishes => "the lever vanishes"
    :pitches => "she is unstable fore and aft"
    :upends => "she goes down by one end"
    :on_her_side => "she is on her side"
  }
}

fn checks(ship: Afloat, criteria: [Criterion]) -> Text {
  if criteria.is_empty() { return "" }

  var rows: List<List<Text>> = [["Criterion", "Worse side", "Required"]]
  for criterion in criteria {
    measure = criterion.measure
    rows.push([
      measure.title,
      quantity(ship.measure(measure), measure.unit),
      requirement(criterion),
      if ship.meets(criterion) { "ok" } else { "FAILS" },
    ])
  }

  "\n" + listing(rows)
}

fn requirement(criterion: Criterion) -> Text {
  bound = if criterion.measure.is_maximum { "at most" } else { "at least" }
  "{bound} {criterion.threshold} {criterion.measure.unit.symbol}"
}

fn damage_table(design: Design, cases: [Row]) -> Text {
  heading: List<Text> = [
    "Flooded", "Aft m", "Fwd m", "Heel deg", "Range deg", "GZ m", "Area m rad", "Result",
  ]
  rows = [heading] + damage_rows(design, cases)
  required: List<List<Text>> =
    design.damage_criteria.map(criterion => [criterion.measure.title, requirement(criterion)])
  "Damage\n"
    + listing(rows, [:left, :right, :right, :right, :right, :right, :right])
    + if required.is_empty() { "" } else { "\n  Required of each case\n" + listing(required) }
}

fn damage_rows(design: Design, cases: [Row]) -> List<List<Text>> {
  // Each case has one line under its own name, and a lost one has no figures.
  claim result.size == cases.size
  claim every i, row in cases { shows(design, row, result[i]) }

  cases.map(row => damage_row(design, row))
}

fn damage_row(design: Design, row: Row) -> List<Text> {
  name = row.case.name(design.compartments)
  Figures { aft, fore, heel, range, lever, area, .. } =
    Figures.of(design, row.outcome, if_lost: "-")
  [name, aft, fore, heel, range, lever, area, case_result(design, row)]
}

spec fn shows(design: Design, row: Row, cells: [Text]) -> Bool {
  cells.size == 8
    and cells[0] == row.case.name(design.compartments)
    and cells[7] == case_result(design, row)
    and match row.outcome {
      :afloat(ship) => {
        Figures { aft, fore, heel, range, lever, area, .. } = Figures.afloat(design, ship)
        every i, figure in [aft, fore, heel, range, lever, area] { cells[1 + i] == figure }
      }
      :lost(loss) => (every i in 1..7 { cells[i] == "-" }) and cells[7] == lost(loss)
    }
}

// A case's figures as they're printed. The damage table and the rows of --csv each take their own.
data Figures {
  aft: Text,
  fore: Text,
  trim: Text,
  heel: Text,
  gm: Text,
  range: Text,
  lever: Text,
  area: Text,
}

fn Figures.of(design: Design, outcome: Outcome, if_lost: Str) -> Figures {
  match outcome {
    :afloat(ship) => Figures.afloat(design, ship)
    :lost(_) => Figures {
      aft: if_lost,
      fore: if_lost,
      trim: if_lost,
      heel: if_lost,
      gm: if_lost,
      range: if_lost,
      lever: if_lost,
      area: if_lost,
    }
  }
}

fn Figures.afloat(design: Design, ship: Afloat) -> Figures {
  [aft, _, fore] = drafts(design, ship.rest)
  Figures {
    aft: fixed(aft, 3),
    fore: fixed(fore, 3),
    trim: fixed(ship.rest.trim(), 2),
    heel: fixed(ship.rest.heel, 2),
    gm: fixed(ship.upright.stiffness, 3),
    range: fixed(ship.measure(:min_range), 2),
    lever: fixed(ship.measure(:min_lever), 3),
    area: fixed(ship.measure(:min_area), 4),
  }
}

fn case_result(design: Design, row: Row) -> Text {
  match row.outcome.fault(design.criteria_for(row.case)) {
    none => "ok"
    some(:lost(loss)) => lost(loss)
    some(fault) => "FAILS: {fault_text(fault)}"
  }
}

fn highest_center(design: Design, limits: Limits) -> Text {
  var rows = limit_rows(design, "Intact", limits.intact)
  if limits.damaged is some(damaged) { rows += limit_rows(design, "Intact and damaged", damaged) }
  "Highest center of gravity (KG)\n" + listing(rows)
}

fn limit_rows(design: Design, title: Str, found: Limit) -> List<List<Text>> {
  match found {
    :nowhere(lowest) => [[title, "none", "Even {failing_at(design, lowest)}"]]
    :at(height, above, at_keel) => {
      figure = meters(limit.meters(height))
      var rows: List<List<Text>> = [[title, figure, "Above it, she fails {failing(design, above)}"]]
      if at_keel is some(lowest) {
        rows.push(["", "", "Lower isn't always safe: {failing_at(design, lowest)}"])
      }

      rows
    }
  }
}

// Names the longest blended stretch, or the aftmost of those that differ only by rounding.
pub fn blending_warning(stretches: [Stretch]) -> Text? {
  claim (result is none) == every stretch in stretches { not stretch.is_blended }

  blended = stretches.filter(stretch => stretch.is_blended)
  var longest = (try blended.first()).x
  for stretch in blended {
    if stretch.x.size() > longest.size() + 1e-9 { longest = stretch.x }
  }

  "Warning: sections are blended in {blended.size} of {stretches.size} stretches, "
    + "the longest from x {fixed(longest.low, 3)} to {meters(longest.high)}.\n"
}

fn failing_at(design: Design, trial: Failing) -> Text {
  "at {meters(limit.meters(trial.height))}, she fails {failing(design, trial.failure)}"
}

fn failing(design: Design, failure: Failure) -> Text {
  name = failure.case.name(design.compartments)
  state = if failure.case is :intact { "intact" } else { "with {name} flooded" }
  "{state}: {fault_text(failure.fault)}"
}

fn fault_text(fault: Fault) -> Text {
  match fault {
    :lost(loss) => "she {fate(loss)}"
    :unsafe_rest(end) => "{ending(end)} at rest"
    :unsafe_flop(end) => "{ending(end)} as she flops over"
    :misses(criterion) => criterion.measure.name
  }
}

fn lost(loss: Loss) -> Text { "LOST: {fate(loss)}" }

table fate(loss: Loss) -> Str {
  :sinks    => "sinks"
  :upends   => "goes down by one end"
  :capsizes => "capsizes"
}

// At the aftmost section, halfway along, and at the foremost section.
fn drafts(design: Design, rest: Position) -> [F64; 3] {
  ends = design.hull.bounds.x
  [rest.draft_at(ends.low), rest.draft_at(ends.middle()), rest.draft_at(ends.high)]
}

fn leaning(angle: F64, if_positive: Str, if_negative: Str) -> Text {
  size = fixed(angle.abs(), 2)
  if size == "0.00" {
    "none"
  } else {
    "{size} deg {if angle > 0.0 { if_positive } else { if_negative }}"
  }
}

fn meters(length: F64) -> Text { quantity(length, :meters) }

fn quantity(value: F64, unit: Unit) -> Text { "{fixed(value, unit.places)} {unit.symbol}" }

// A value that rounds to zero has no sign.
fn fixed(value: F64, places: u8) -> Text {
  size = value.abs().to_fixed(places)
  if value < 0.0 and size != 0.0.to_fixed(places) { "-{size}" } else { size }
}

fn listing(rows: [List<Text>], alignments: [unicode.Align] = []) -> Text {
  unicode.format_table(rows, alignments).lines().map(line => "  {line.trim_end()}\n").join("")
}

test fixed {
  -0.0004, 3 => "0.000"
  -0.0006, 3 => "-0.001"
  12.5, 2    => "12.50"
}
