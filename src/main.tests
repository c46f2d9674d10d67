// These tests run the real main on a simulated machine.
import server/scenarios { CommandResult, run_command, start_command, write_file }
import ./damage
import ./design_file { DesignFile }
import ./shapes { at, barge_file }

pub fn with_tool(scene: fn()) { scenarios.run(main, autostart: false, scene) }

// Gives the tool a design on standard input.
pub fn run_on(file: DesignFile, options: Str = "") -> CommandResult {
  run_command("- {options}", input: file.text())
}

// Its lines, with one space between the words of each.
pub fn squeezed(text: Str) -> List<Text> { text.lines().map(line => line.words().list().join(" ")) }

pub fn report_lines(file: DesignFile) -> List<Text> { squeezed(run_on(file).stdout) }

pub fn expect_lines(lines: [Text], expected: [Str]) {
  for line in expected { expect lines.has(line) }
}

pub const csv_heading =
  "Design,Case,Aft m,Fwd m,Trim deg,Heel deg,GM m,Range deg,GZ m,Area m rad,Result"

// `--csv` prints just the heading and these rows.
pub fn expect_rows(file: DesignFile, exit_code: Int, rows: [Str]) {
  stdout = "{csv_heading}\n" + rows.map(row => "{row}\n").join("")
  with_tool(() => {
    expect run_on(file, "--csv") == CommandResult { exit_code, stdout }
  })
}

fn text_lines(source: Str) -> List<Text> { squeezed(run_command("-", input: source).stdout) }

test "a design that can't be used gets a reason and no report" with scenarios {
  with_tool(() => {
    expect run_command("x")
      == CommandResult { exit_code: 2, stderr: "hull: \"x\": no such file or folder\n" }
    expect run_command("-", input: barge_file(0.0, at(30.0, 0.0, 3.0)))
      == CommandResult { exit_code: 2, stderr: "hull: the weights add up to nothing\n" }
    expect run_command("-", input: barge_file(1e-30, at(30.0, 0.0, 3.0)))
      == CommandResult { exit_code: 2, stderr: "hull: {unsolved}\n" }
    expect run_command("--help").stdout.contains("usage")
  })
}

test "a reader that goes away ends the tool with 141" with scenarios {
  with_tool(() => {
    write_file("barge.json", barge_file(1800.0, at(30.0, 0.0, 3.0)))
    process = start_command("barge.json")
    process.close_output()
    expect process.wait_for_exit(1m) == 141
  })
}

// A design in sea water, with more members after its weight.
fn ship_file(sections: Str, mass: F64, x: F64, z: F64, more: Str = "") -> Text {
  weight = "\{\"name\": \"all\", \"mass\": {mass}, \"x\": {x}, \"z\": {z}}"
  rest = if more.is_empty() { "" } else { ", {more}" }
  "\{\"name\": \"Ship\", \"sections\": [{sections}], \"weights\": [{weight}]{rest}}"
}

// A barge in sea water with a vent on each side, and these compartments.
fn tanker_file(mass: F64, z: F64, compartments: Str) -> Text {
  ship_file(box_hull, mass, 30.0, z, "\"compartments\": [{compartments}], {vents_and_criteria}")
}

const box_hull = `{"x": 0, "half": [[5, 0], [5, 6]]}, {"x": 60, "half": [[5, 0], [5, 6]]}`

const vents_and_criteria = `
  "openings": [
    {"name": "Vent S", "x": 30, "y": 4, "z": 6.6}, {"name": "Vent P", "x": 30, "y": -4, "z": 6.6}
  ],
  "intact_criteria": {"min_gm": 0.15, "min_area_to_30": 0.055, "min_lever_from_30": 0.2}
  `

const wide_tank = `{"name": "Oil", "x": [18, 42], "liquid": {"density": 0.85, "fill": 0.4}}`

test "a fill in percent, or a liquid with no density, is refused" with scenarios {
  (part, replacement, reason) = each(
    ("0.4", "40", `"compartments[0].liquid.fill": must be from 0 to 1`),
    (`"density": 0.85, `, "", `"compartments[0].liquid.density": is needed`),
  )
  with_tool(() => {
    expect run_command("-", input: tanker_file(1380.0, 4.3, wide_tank.replace(part, replacement)))
      == CommandResult { exit_code: 2, stderr: "hull: line 1: {reason}\n" }
  })
}

const coaster: [u8] = embed "../examples/coaster.json"

test "the example's damage table floods each compartment and adjoining pair once" {
  ship = design.read(coaster)
  names = damage.cases(ship.hull, ship.compartments)
    .map(case => case.flooded(ship.compartments).map(room => room.name).join("+"))
  expect names == [
    "Aft peak",
    "Aft peak+Engine room",
    "Engine room",
    "Engine room+Hold 3",
    "Hold 3",
    "Hold 3+Hold 2",
    "Hold 3+Wing S",
    "Hold 3+Wing P",
    "Hold 2",
    "Hold 2+Wing S",
    "Hold 2+Wing P",
    "Hold 2+Hold 1",
    "Wing S",
    "Wing S+Hold 1",
    "Wing P",
    "Wing P+Hold 1",
    "Hold 1",
    "Hold 1+Fore peak",
    "Fore peak",
  ]
}

const tanker: [u8] = embed "../examples/tanker.json"

test "the example tanker passes, with the figures that README.md shows" with scenarios {
  set_time_limit(120s)

  with_tool(() => {
    expect_lines(text_lines(tanker.utf8_lossy()), [
      "Weight 1164.562 t, in water of 1.025 t/m3",
      "Free surface 0.433 m, already counted in GM",
      "Cargo 2 S 98.0 196.454 24.500 2.470 2.480 84.6",
      "As loaded, she meets every criterion.",
    ])
  })
}

test "--csv with --curves is refused" with scenarios {
  with_tool(() => {
    result =
      run_command(each("- --csv --curves", "--curves --csv -"), input: tanker_file(1845.0, 3.5, ""))
    expect result.exit_code == 2 and result.stdout == ""
    expect result.stderr.contains("--csv and --curves can't be used together")
  })
}

test "a refused design gets no rows, not even the first" with scenarios {
  rooms = `{"name": "A", "x": [10, 20]}, {"name": "B", "x": [15, 25]}`
  (source, reason): (Text, Str) = each(
    (tanker_file(1845.0, 3.5, rooms), `compartments "A" and "B" overlap`),
    (tanker_file(1e-30, 3.5, ""), unsolved),
  )
  with_tool(() => {
    expect run_command("- --csv", input: source)
      == CommandResult { exit_code: 2, stderr: "hull: {reason}\n" }
  })
}

test "the example tanker's rows begin as README.md shows" with scenarios {
  name = `"50 m bunker tanker, part loaded"`
  with_tool(() => {
    expect run_command("- --csv", input: tanker.utf8_lossy()).stdout.lines()[..3] == [
      csv_heading,
      "{name},Intact,2.555,3.053,0.57,0.00,1.526,60.52,0.962,0.6795,ok",
      "{name},Aft peak,2.868,2.869,0.00,0.00,1.350,53.72,0.869,0.5457,ok",
    ]
  })
}

test "a design is refused if two of its cases would have one name" with scenarios {
  (rooms, name) = each(
    (
      `{"name": "A", "x": [10, 15]}, {"name": "B", "x": [15, 20]}, {"name": "A + B", "x": [40, 45]}`,
      "A + B",
    ),
    (`{"name": "Intact", "x": [24, 36]}`, "Intact"),
  )
  source = ship_file(box_hull, 1845.0, 30.0, 3.5, "\"compartments\": [{rooms}]")
  with_tool(() => {
    expect run_command(each("-", "- --csv"), input: source)
      == CommandResult { exit_code: 2, stderr: "hull: two cases would be called \"{name}\"\n" }
  })
}
