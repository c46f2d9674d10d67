// Reads a design file, and refuses one that doesn't describe a ship.
import json { Json }
import scan
import ./balance { Load }
import ./body { Body, Section }
import ./compartment { Compartment }
import ./damage { Case }
import ./opening { Opening }
import ./outline { Outline, Point }
import ./space { Block, Place, Span }
import ./stability { Criterion, Measure }
import ./tank { Liquid, Tank }

pub data Design {
  name: Text,
  hull: Body,
  // Of her weights and her liquids together.
  mass: F64,
  water_density: F64,
  load: Load,
  compartments: List<Compartment>,
  openings: List<Opening>,
  intact_criteria: List<Criterion>,
  damage_criteria: List<Criterion>,
}

pub fn Design.criteria_for(self, case: Case) -> [Criterion] {
  claim if case is :intact { identical(result, @intact_criteria[..]) }
  claim if case is not :intact { identical(result, @damage_criteria[..]) }

  if case is :intact { @intact_criteria } else { @damage_criteria }
}

pub data Invalid { reason: Text }

// These ranges are far beyond any ship's, and keep the arithmetic finite.
type Meters = F64 where -10_000.0 <= it <= 10_000.0, "must be within 10,000 m of the origin"
type Tonnes = F64 where 0.0 <= it <= 1e12, "must be from 0 to 1e12 tonnes"
type Density = F64 where 0.1 <= it <= 20.0, "must be from 0.1 to 20 tonnes per cubic meter"

type Name = Text where is_name(it), "can't be blank or hold a control character"

fn is_name(text: Str) -> Bool {
  not text.is_blank() and not text.chars.any(c => c is '\n' | '\t' or c.is_unsafe_to_print())
}

data File is Json {
  name: Name,
  water_density: Density = 1.025,
  sections: List<SectionEntry>,
  weights: List<WeightEntry>,
  compartments: List<CompartmentEntry> = [],
  openings: List<OpeningEntry> = [],
  intact_criteria: CriteriaEntry?,
  damage_criteria: CriteriaEntry?,
}

type Points = List<(Meters, Meters)> where not it.is_empty(), "needs at least one point"

data SectionEntry is Json { x: Meters, half: Points?, outline: Points? }

data WeightEntry is Json { name: Name, mass: Tonnes, x: Meters, y: Meters = 0.0, z: Meters }

type Extent = (Meters, Meters) where it.0 < it.1, "must run from low to high"
type Share = F64 where 0.0 <= it <= 1.0, "must be from 0 to 1"

data CompartmentEntry is Json {
  name: Name,
  x: Extent,
  y: Extent?,
  z: Extent?,
  permeability: Share = 0.95,
  liquid: LiquidEntry?,
}

data LiquidEntry is Json { density: Density, fill: Share }

data OpeningEntry { name: Name, x: Meters, y: Meters = 0.0, z: Meters, is_sealed: Bool = false }

OpeningEntry is Json { is_sealed as "sealed" }

type Threshold = F64 where it.is_finite(), "must be a finite number"
type CriteriaEntry = Map<Text, Threshold>

// Each is in the hull, and no two share a name or any of the hull.
spec fn can_be_built(compartments: [Compartment], hull: Body) -> Bool {
  every i, one in compartments {
    compartment.is_in_hull(hull, one.block) and 0.0 <= one.permeability <= 1.0 and every j in 0..i {
      compartments[j].name != one.name
        and not compartment.overlap(hull, compartments[j].block, one.block)
    }
  }
}

// No narrow gap keeps a pair out of the damage table.
spec fn has_no_narrow_gap(compartments: [Compartment], hull: Body) -> Bool {
  every i, one in compartments {
    every j in 0..i {
      compartment.narrow_gap(hull, compartments[j].block, one.block, compartments) is none
    }
  }
}

// Each of these cases has a name that none of the others has, and only the intact one is "Intact".
spec fn are_named_apart(cases: [Case], compartments: [Compartment]) -> Bool {
  every i, case in cases {
    (case.name(compartments) == "Intact") == (case is :intact)
      and every j in 0..i { cases[j].name(compartments) != case.name(compartments) }
  }
}

pub fn read(source: [u8]) -> Design {
  claim if succeeds { result.mass > 0.0 and result.hull.volume() > 1e-9 }
  claim if succeeds {
    0.1 <= result.water_density <= 20.0
      and identical(result.load.volume, result.mass / result.water_density)
  }

  claim if succeeds { can_be_built(result.compartments, result.hull) }
  claim if succeeds { has_no_narrow_gap(result.compartments, result.hull) }
  claim if succeeds {
    are_named_apart(damage.cases(result.hull, result.compartments), result.compartments)
  }

  // Liquid alone isn't enough.
  claim if succeeds and json.decode_strict<File>(source) returns written {
    written.weights.sum(weight => weight.mass) > 0.0
  }

  // No compartment or opening is left out, and an opening is sealed only if the file says so.
  claim if succeeds and json.decode_strict<File>(source) returns written {
    result.compartments.size == written.compartments.size
      and result.openings.size == written.openings.size
      and every i, entry in written.openings { result.openings[i].is_sealed == entry.is_sealed }
  }

  file = json.decode_strict<File>(source) catch e { fail located(e, source) }
  hull = read_hull(file.sections)

  solid_mass = file.weights.sum(weight => weight.mass)
  if not (solid_mass > 0.0) { fail Invalid { reason: "the weights add up to nothing" } }

  compartments = read_compartments(file.compartments, hull)
  refuse_shared_names(damage.cases(hull, compartments), compartments)
  tanks = read_tanks(file, compartments, hull)
  var mass = solid_mass
  for tank in tanks { mass += tank.mass() }
  center = Place {
    x: moment(file.weights, tanks, place => place.x) / mass,
    y: moment(file.weights, tanks, place => place.y) / mass,
    z: moment(file.weights, tanks, place => place.z) / mass,
  }

  Design {
    name: file.name,
    hull,
    mass,
    water_density: file.water_density,
    load: Load { volume: mass / file.water_density, center, tanks },
    compartments,
    openings: file.openings.map(entry => entry.opening()),
    intact_criteria: read_criteria(file.intact_criteria, stability.usual_intact),
    damage_criteria: read_criteria(file.damage_criteria, stability.usual_damaged),
  }
}

fn read_tanks(file: File, compartments: [Compartment], hull: Body) -> List<Tank> {
  claim every tank in result { tank.mass() > 0.0 }

  var tanks = List<Tank>()
  for i, entry in file.compartments {
    LiquidEntry { density, fill } = entry.liquid else continue
    liquid = Liquid { density, fill }
    if Tank.of(hull, compartments[i], liquid, file.water_density) is some(tank) { tanks.push(tank) }
  }

  tanks
}

// In tonne-meters, about the origin.
fn moment(weights: [WeightEntry], tanks: [Tank], arm: fn(Place) -> F64) -> F64 {
  weights.sum(weight => weight.mass * arm(Place { x: weight.x, y: weight.y, z: weight.z }))
    + tanks.sum(tank => tank.mass() * arm(tank.center))
}

fn read_compartments(entries: [CompartmentEntry], hull: Body) -> List<Compartment> {
  claim if succeeds { result.size == entries.size and can_be_built(result, hull) }
  claim if succeeds { has_no_narrow_gap(result, hull) }

  var compartments = List<Compartment>()
  for i, entry in entries {
    invariant compartments.size == i and can_be_built(compartments, hull)

    name = entry.name
    block = Block {
      x: span(entry.x),
      y: entry.y.map(span) else hull.bounds.y,
      z: entry.z.map(span) else hull.bounds.z,
    }

    if not compartment.is_in_hull(hull, block) {
      fail Invalid { reason: "compartment \"{name}\" is outside the hull" }
    }

    for earlier in compartments {
      if earlier.name == name {
        fail Invalid { reason: "two compartments are called \"{name}\"" }
      }

      if compartment.overlap(hull, earlier.block, block) {
        fail Invalid { reason: "compartments \"{earlier.name}\" and \"{name}\" overlap" }
      }
    }

    compartments.push(Compartment { name, block, permeability: entry.permeability })
  }

  refuse_narrow_gaps(compartments, hull)
  compartments
}

fn refuse_narrow_gaps(compartments: [Compartment], hull: Body) {
  claim succeeds == has_no_narrow_gap(compartments, hull)

  for i, later in compartments {
    for earlier in compartments[..i] {
      if compartment.narrow_gap(hull, earlier.block, later.block, compartments) is some(width) {
        both = "compartments \"{earlier.name}\" and \"{later.name}\""
        fail Invalid { reason: "{both} have a gap of {width} mm between them" }
      }
    }
  }
}

fn refuse_shared_names(cases: [Case], compartments: [Compartment]) {
  proved require cases.size > 0 and cases[0] is :intact

  claim succeeds == are_named_apart(cases, compartments)

  var names = List<Text>()
  for i, case in cases {
    invariant names.size == i and every j in 0..i { names[j] == cases[j].name(compartments) }

    name = case.name(compartments)
    if names.has(name) {
      fail Invalid { reason: "two cases would be called \"{name}\"" }
    }

    names.push(name)
  }
}

fn span(extent: Extent) -> Span { Span { low: extent.0, high: extent.1 } }

fn OpeningEntry.opening(self) -> Opening {
  Opening { name: @name, place: Place { x: @x, y: @y, z: @z }, is_sealed: @is_sealed }
}

// A yard's own list replaces the usual one whole.
fn read_criteria(given: CriteriaEntry?, usual: [Criterion]) -> List<Criterion> {
  thresholds = given else return copy usual
  thresholds.map((name, threshold) => {
    measure = Measure.from_name(name) else {
      known = Measure.all.map(measure => measure.name).join(", ")
      fail Invalid { reason: "there's no criterion called {name}, only {known}" }
    }

    Criterion { measure, threshold }
  })
}

fn located(error: json.Error, source: [u8]) -> Invalid {
  offset = error.offset else return Invalid { reason: explained(error) }
  Invalid { reason: "line {scan.position(source.utf8_lossy(), offset).line}: {explained(error)}" }
}

// The library's message leaves an unknown member's name out of the path, but a liquid's is named.
fn explained(error: json.Error) -> Text {
  if error.logged_path().ends_with(".liquid") and error.path != error.logged_path() {
    "\"{error.path}\": isn't allowed, as a liquid has only a density and a fill"
  } else {
    "{error}"
  }
}

fn read_hull(entries: [SectionEntry]) -> Body {
  claim if succeeds { result.volume() > 1e-9 }

  if entries.size < 2 {
    fail Invalid { reason: "a hull needs at least two sections" }
  }

  var sections = List<Section>()
  for entry in entries {
    if sections.last() is some(previous) and entry.x < previous.x {
      fail entry.invalid("is out of order, as sections run from aft to fore")
    }

    sections.push(Section { x: entry.x, outline: entry.read_outline() })
  }

  hull = Body.of(sections)
  if not (hull.volume() > body.negligible_volume) {
    fail Invalid { reason: "the sections enclose no volume" }
  }

  hull
}

fn SectionEntry.read_outline(self) -> Outline {
  drawn = match (@half, @outline) {
    (some(half), none) => {
      if half.any(((y, _)) => y < 0.0) { fail @invalid("has a negative y in its half") }
      Outline.mirrored(half.map(((y, z)) => Point { y, z }))
    }
    (none, some(whole)) => Outline.through(whole.map(((y, z)) => Point { y, z }))
    else => fail @invalid(`needs either a "half" or an "outline"`)
  }

  drawn else fail @invalid("crosses itself")
}

fn SectionEntry.invalid(self, fault: Str) -> Invalid {
  Invalid { reason: "the section at x = {@x} {fault}" }
}
