import ./damage
import ./design_file { DesignFile, judged_by, prism, river_barge }
import ./shapes { at, block, is_close }

fn refusal_of_text(source: Str) -> Text {
  _ = read(source) catch e { return e.reason }
  "accepted"
}

fn refusal(file: DesignFile) -> Text { refusal_of_text(file.text()) }

// Why the barge is refused if a part of her file is mistyped.
fn refusal_if_mistyped(part: Str, typed: Str) -> Text {
  refusal_of_text(river_barge.text().replace(part, typed))
}

fn with_sections(sections: List<Text>) -> DesignFile { DesignFile { ..river_barge, sections } }

fn with_half(half: Str) -> DesignFile { with_sections(prism(half, 60.0)) }

test "weights combine at their center, in sea water unless the file says otherwise" {
  source = `
    {
      "name": "Wedge",
      "sections": [{"x": 0, "outline": [[0, 0], [4, 0], [4, 3]]}, {"x": 10, "half": [[0, 3]]}],
      "weights": [
        {"name": "a", "mass": 3, "x": 2, "z": 1},
        {"name": "b", "mass": 1, "x": 6, "y": -2, "z": 5}
      ]
    }
    `
  ship = read(source)
  expect ship.hull.volume() == 30.0
  expect ship.load == Load { volume: 4.0 / 1.025, center: at(3.0, -0.5, 2.0) }
}

test "sections that make no hull are refused" {
  (box_half, fore) = ("[[5, 0], [5, 6]]", river_barge.sections[1])
  expect refusal(with_sections([fore])) == "a hull needs at least two sections"
  expect refusal(with_sections(prism(box_half, 0.0))) == "the sections enclose no volume"
  expect refusal(with_sections(prism(box_half, -1.0)))
    == "the section at x = -1 is out of order, as sections run from aft to fore"

  aft = each(`{"x": 0}`, `{"x": 0, "half": [[1, 1]], "outline": [[1, 1]]}`)
  expect refusal(with_sections([aft, fore]))
    == `the section at x = 0 needs either a "half" or an "outline"`
  expect refusal(with_half("[[-5, 0], [5, 6]]"))
    == "the section at x = 0 has a negative y in its half"
  expect refusal(with_half("[[5, 0], [5, 6], [6, 3], [1, 3]]"))
    == "the section at x = 0 crosses itself"
}

test "a number out of range or a misspelled member is refused, with its line" {
  expect refusal(DesignFile { ..river_barge, mass: 0.0 }) == "the weights add up to nothing"
  expect refusal_if_mistyped("1800", each("-1", "-0.001", "1e13", `"NaN"`))
    .starts_with(`line 5: "weights[0].mass"`)
  expect refusal(with_half("[[5, 0], [5, 1e9]]")).contains("must be within 10,000 m of the origin")
  expect refusal(DesignFile { ..river_barge, water_density: 1025.0 })
    .contains("must be from 0.1 to 20")
  expect refusal_if_mistyped("water_density", "density").starts_with("line 3: ")
  expect refusal(DesignFile { ..river_barge, name: each(" ", `a\nb`, `\u001b[2J`) })
    .contains("can't be blank or hold")
}

test "an opening is unsealed unless it says otherwise" {
  openings: List<Text> = [
    `{"name": "a", "x": 1, "y": 2, "z": 3}`,
    `{"name": "b", "x": 4, "z": 5, "sealed": true}`,
  ]
  expect read(DesignFile { ..river_barge, openings }.text()).openings == [
    Opening { name: "a", place: at(1.0, 2.0, 3.0), is_sealed: false },
    Opening { name: "b", place: at(4.0, 0.0, 5.0), is_sealed: true },
  ]
}

test "a yard's criteria replace the usual ones" {
  expect read(river_barge.text()).intact_criteria == stability.usual_intact
  expect read(judged_by(`{"min_range": 50}`).text()).intact_criteria
    == [Criterion { measure: :min_range, threshold: 50.0 }]
  expect refusal(judged_by(`{"gm": 1}`))
    .starts_with("there's no criterion called gm, only min_gm, ")
  expect refusal(judged_by(`{"min_gm": 1, "min_gm": 2}`)).starts_with("line 6: ")
  expect refusal(judged_by(`{"min_gm": "NaN"}`)).starts_with("line 6: ")
}

test "the usual criteria are those that README.md lists" {
  file = DesignFile {
    ..river_barge,
    intact_criteria: `
      {
        "min_gm": 0.15, "min_area_to_30": 0.055, "min_area_to_40": 0.09, "min_area_30_to_40": 0.03,
        "min_lever_from_30": 0.2, "min_peak_angle": 25, "max_trim": 10
      }
      `,
    damage_criteria: `
      {"max_heel": 25, "max_trim": 10, "min_range": 20, "min_lever": 0.1, "min_area": 0.0175}
      `,
  }

  (listed, usual) = (read(file.text()), read(river_barge.text()))
  expect usual.intact_criteria == listed.intact_criteria
  expect usual.damage_criteria == listed.damage_criteria
}

fn with_compartments(compartments: List<Text>) -> DesignFile {
  DesignFile { ..river_barge, compartments }
}

test "a compartment has the hull's whole breadth and depth unless it says otherwise" {
  ship = read(with_compartments([`{"name": "a", "x": [0, 9], "z": [1, 2]}`]).text())
  expect ship.compartments == [
    Compartment {
      name: "a",
      block: block((0.0, 9.0), (-5.0, 5.0), (1.0, 2.0)),
      permeability: 0.95,
    },
  ]
}

test "compartments that can't be built are refused" {
  (second, reason) = each(
    (`{"name": "b", "x": [8, 20]}`, `compartments "a" and "b" overlap`),
    (`{"name": "a", "x": [9, 20]}`, `two compartments are called "a"`),
    (`{"name": "b", "x": [60, 70]}`, `compartment "b" is outside the hull`),
    (`{"name": "b", "x": [9, 20], "y": [5, 6]}`, `compartment "b" is outside the hull`),
    (`{"name": "b", "x": [20, 9]}`, "must run from low to high"),
    (`{"name": "b", "x": [9, 20], "permeability": 95}`, "must be from 0 to 1"),
  )
  expect refusal(with_compartments([`{"name": "a", "x": [0, 9]}`, second])).ends_with(reason)
}

fn with_liquid(members: Str) -> DesignFile {
  with_compartments([`{"name": "a", "x": [0, 10], "y": [0, 5], "liquid": {` + members + "}}"])
}

test "a liquid is added to the weights" {
  // That's 285 t, with its center at 5, 2.5 and 1.5.
  ship = read(with_liquid(`"density": 2, "fill": 0.5`).text())
  expect is_close(ship.mass, 2085.0) and is_close(ship.load.volume, 2085.0)
  expect is_close(ship.load.center.x, 30.0 - 25.0 * 285.0 / 2085.0)
  expect is_close(ship.load.center.y, 2.5 * 285.0 / 2085.0)
  expect is_close(ship.load.center.z, 3.0 - 1.5 * 285.0 / 2085.0)
}

test "a tank that holds nothing is just a compartment" {
  expect read(with_liquid(`"density": 2, "fill": 0`).text())
    == read(with_compartments([`{"name": "a", "x": [0, 10], "y": [0, 5]}`]).text())
}

test "a liquid's missing, unknown or out-of-range member is refused by name" {
  (members, name) = each(
    (`"fill": 0.4`, "density"),
    (`"density": 1`, "fill"),
    (`"density": 1, "fill": 0.4, "level": 2`, "level"),
    (`"density": 1, "full": 0.4`, "full"),
    (`"density": 1, "fill": 1.001`, "fill"),
    (`"density": 1, "fill": -0.001`, "fill"),
    (`"density": 1, "fill": "NaN"`, "fill"),
    (`"density": 0.099, "fill": 0`, "density"),
    (`"density": 20.001, "fill": 0.4`, "density"),
  )
  expect refusal(with_liquid(members)).contains("liquid.{name}")
  expect refusal(with_liquid(each(`"density": 0.1, "fill": 1`, `"density": 20, "fill": 0`)))
    == "accepted"
}

test "liquid doesn't make up for weights that add up to nothing" {
  expect refusal(DesignFile { ..with_liquid(`"density": 1, "fill": 1`), mass: 0.0 })
    == "the weights add up to nothing"
}

type Axis = x | y | z

// Two compartments that face each other along an axis, with the first one's wall at `wall`.
fn facing(axis: Axis, wall: F64, apart: F64, is_swapped: Bool = false) -> DesignFile {
  length = if axis == :x { "" } else { `"x": [10, 20], ` }
  one = "\{\"name\": \"a\", {length}\"{axis.name}\": [-9, {wall}]}"
  other = "\{\"name\": \"b\", {length}\"{axis.name}\": [{wall + apart}, 9]}"
  with_compartments(if is_swapped { [other, one] } else { [one, other] })
}

// Walls that are this many tenths of a millimeter apart are a pair, are refused, or are parted.
fn expect_no_hidden_pair(axis: Axis, wall: F64, tenths: Int, is_swapped: Bool) {
  file = facing(axis, wall, F64(tenths) / 10_000.0, is_swapped)
  if 505 <= tenths < 4995 {
    reason = refusal(file)
    expect reason.contains("gap") and reason.contains(`"a"`) and reason.contains(`"b"`)
  } else {
    ship = read(file.text())
    expect damage.cases(ship.hull, ship.compartments).has(:pair(0, 1)) == (tenths < 505)
  }
}

// Further out, the second compartment could be outside the hull.
type Centimeters = Int where 10 <= it <= 439
type Tenths = Int where 0 <= it <= 6000

test "walls under half a meter apart make a pair, or else the design is refused" (
  axis: Axis,
  wall: Centimeters,
  tenths: Tenths,
  is_swapped: Bool,
) {
  for apart in [tenths, 500, 504, 505, 510, 4990, 4994, 4995, 5000] {
    expect_no_hidden_pair(axis, F64(wall) / 100.0, apart, is_swapped)
  }
}

// Pairs of these can be taken for one of them, or for another pair.
table Called   | written: Str {
  a            | "A"
  b            | "B"
  c            | "C"
  a_and_b      | "A + B"
  b_and_a      | "B + A"
  b_and_c      | "B + C"
  intact       | "Intact"
  lower_intact | "intact"
}

test "a design is accepted just when every case has a name of its own" (
  holds: List<(Called, Bool)>,
) {
  // The holds run forward, and each adjoins the last or is well clear of it.
  var entries = List<Text>(), names: List<Text> = ["Intact"], used = List<Called>(), x = 0
  for (called, adjoins) in holds {
    if used.has(called) { continue }
    names.push(called.written)
    if adjoins and used.last() is some(last) {
      names.push("{last.written} + {called.written}")
    } else {
      x += 2
    }

    entries.push("\{\"name\": \"{called.written}\", \"x\": [{x}, {x + 5}]}")
    used.push(called)
    x += 5
  }

  shared = names.filter(name => names.count(each => each == name) > 1)
  reason = refusal(with_compartments(entries))
  expect if shared.is_empty() {
    reason == "accepted"
  } else {
    shared.any(name => reason == "two cases would be called \"{name}\"")
  }
}
