// These tests run the real main on a simulated machine.
import server/scenarios { CommandResult, run_command, start_command, write_file }
import ./damage
import ./design_file { DesignFile }
import ./shapes { at, barge_file }

pub fn with_tool(scene: fn()) { scenarios.run(main, autostart: false, scene) }

// Gives the tool a design on standard input.
pub fn run_on(file: DesignFile, options: Str = "") -> CommandResult {
  run_command("- {options}", input: file.text())
}

// Its lines, with one space between the words of each.
pub fn squeezed(text: Str) -> List<Text> { text.lines().map(line => line.words().list().join(" ")) }

pub fn report_lines(file: DesignFile) -> List<Text> { squeezed(run_on(file).stdout) }

pub fn expect_lines(lines: [Text], expected: [Str]) {
  for line in expected { expect lines.has(line) }
}

pub const csv_heading =
  "Design,Case,Aft m,Fwd m,Trim deg,Heel deg,GM m,Range deg,GZ m,Area m rad,Result"

// `--csv` prints just the heading and these rows.
pub fn expect_rows(file: DesignFile, exit_code: Int, rows: [Str]) {
  stdout = "{csv_heading}\n" + rows.map(row => "{row}\n").join("")
  with_tool(() => {
    expect run_on(file, "--csv") == CommandResult { exit_code, stdout }
  })
}

fn text_lines(source: Str) -> List<Text> { squeezed(run_command("-", input: source).stdout) }

fn expect_text_rows(source: Str, exit_code: Int, rows: [Str]) {
  stdout = "{csv_heading}\n" + rows.map(row => "{row}\n").join("")
  with_tool(() => {
    expect run_command("- --csv", input: source) == CommandResult { exit_code, stdout }
  })
}

test "a design that can't be used gets a reason and no report" with scenarios {
  with_tool(() => {
    expect run_command("x")
      == CommandResult { exit_code: 2, stderr: "hull: \"x\": no such file or folder\n" }
    expect run_command("-", input: barge_file(0.0, at(30.0, 0.0, 3.0)))
      == CommandResult { exit_code: 2, stderr: "hull: the weights add up to nothing\n" }
    expect run_command("-", input: barge_file(1e-30, at(30.0, 0.0, 3.0)))
      == CommandResult { exit_code: 2, stderr: "hull: {unsolved}\n" }
    expect run_command("--help").stdout.contains("usage")
  })
}

test "a reader that goes away ends the tool with 141" with scenarios {
  with_tool(() => {
    write_file("barge.json", barge_file(1800.0, at(30.0, 0.0, 3.0)))
    process = start_command("barge.json")
    process.close_output()
    expect process.wait_for_exit(1m) == 141
  })
}

const two_holds = `
  "compartments": [
    {"name": "Middle", "x": [24, 36], "permeability": 1},
    {"name": "Bow", "x": [36, 60], "permeability": 1}
  ]
  `

test "the damage table has a row for each case, and no figures for a lost one" with scenarios {
  with_tool(() => {
    write_file("barge.json", barge_file(1800.0, at(30.0, 0.0, 3.0), two_holds))
    result = run_command("barge.json")
    (_, some(damage)) = result.stdout.cut_text("Damage\n") else panic("a damage table")
    rows = damage.lines()[1..5].map(line => line.words().list().join(" "))
    expect rows[0].starts_with("Middle 3.750 3.750 0.00 90.00 ") and rows[0].ends_with(" ok")
    expect rows[1] == "Middle + Bow - - - - - - LOST: sinks"
    expect rows[2] == "Bow - - - - - - LOST: goes down by one end"
    expect rows[3] == ""
    expect result.exit_code == 1 and not result.stdout.contains("Flooded: ")

    in_full = run_command("barge.json --curves").stdout
    expect in_full.contains("Flooded: Middle\n  Draft       3.750 m aft")
    expect in_full.contains("Flooded: Middle + Bow\n  LOST: sinks\n\n")
  })
}

// A barge in sea water, that sinks if both of her holds are flooded.
fn barge_with_fore_hold_from(x: F64) -> Text {
  holds = """
    "compartments": [\{"name": "Aft hold", "x": [18, 30]}, \{"name": "Fore hold", "x": [{x}, 44]}]
    """
  barge_file(2200.0, at(30.0, 0.0, 3.0), holds).replace(`"water_density": 1,`, "")
}

test "a slip of 6 cm between two holds is refused, and half a meter parts them" with scenarios {
  with_tool(() => {
    expect text_lines(barge_with_fore_hold_from(30.0))
      .has("Aft hold + Fore hold - - - - - - LOST: sinks")

    reason = `compartments "Aft hold" and "Fore hold" have a gap of 60 mm between them`
    expect run_command("-", input: barge_with_fore_hold_from(30.06))
      == CommandResult { exit_code: 2, stderr: "hull: {reason}\n" }

    apart = text_lines(barge_with_fore_hold_from(30.5))
    expect apart.has("Aft hold 4.968 3.914 0.00 90.00 0.513 0.5194 ok")
    expect apart.has("Fore hold 3.844 5.355 0.00 90.00 0.460 0.4664 ok")
    expect apart.has("As loaded, she meets every criterion.")
  })
}

test "the report gives the highest center of gravity, or says that there's none" with scenarios {
  more = `"intact_criteria": {"min_gm": 0.5}, ` + two_holds
  with_tool(() => {
    lines = run_command("-", input: barge_file(1800.0, at(30.0, 0.0, 3.0), more)).stdout
      .lines()
      .map(line => line.words().list().join(" "))
    expect lines.has("Intact 3.777 m Above it, she fails intact: min_gm")
    expect lines.has(
      "Intact and damaged none Even at 0.000 m, she fails with Middle + Bow flooded: she sinks"
    )
  })
}

test "the report warns when a lower center of gravity would fail" with scenarios {
  more =
    `"intact_criteria": {"min_range": 20}, "openings": [{"name": "Vent", "x": 30, "y": -5, "z": 4}]`
  with_tool(() => {
    result = run_command("-", input: barge_file(1800.0, at(30.0, 0.2, 2.0), more))
    expect result.stdout.contains(
      "Lower isn't always safe: at 0.000 m, she fails intact: min_range\n"
    )
    expect result.exit_code == 1
  })
}

test "a damaged case has its own trim, side and criteria in the report" with scenarios {
  more = `
    "compartments": [{"name": "Wing", "x": [0, 12], "y": [-5, -3]}],
    "damage_criteria": {"max_heel": 1, "min_range": 20}
    `
  with_tool(() => {
    result = run_command("- --curves", input: barge_file(1800.0, at(30.0, 0.0, 3.0), more))
    (_, some(damaged)) = result.stdout.cut_text("Flooded: Wing\n") else panic("a damaged case")
    lines = damaged.lines().map(line => line.words().list().join(" "))
    ["Draft", aft, _, _, _, _, _, fore, ..] = lines[0].words().list() else panic("drafts")
    ["Heel", heel, "deg", "to", "port"] = lines[2].words().list() else panic("a list to port")
    expect (aft.to_float() else 0.0) > 3.0 and (fore.to_float() else 9.0) < 3.0
    expect lines[1].ends_with("by the stern")
    expect lines.has("Heel at rest {heel} deg at most 1 deg FAILS")
    expect lines.any(line => line.starts_with("Range of stability ") and line.ends_with(" ok"))
    expect lines.any(line => line.starts_with("Wing {aft} {fore} -{heel} "))
    expect result.exit_code == 1
  })
}

test "a row's figures stop at a vent, on the worse side" with scenarios {
  // Flooded, she draws 3.75 m. With wall sides, GM is 1.097 m and BM 2.222 m, so at the vent's
  // slope of 0.25 the lever is 0.283 m and the work done is 0.0338 m rad.
  more = `
    "compartments": [{"name": "Hold", "x": [24, 36], "permeability": 1}],
    "openings": [{"name": "Vent", "x": 9, "y": Y, "z": 5}]
    `.replace("Y", each("5", "-5"))
  with_tool(() => {
    lines = text_lines(barge_file(1800.0, at(30.0, 0.0, 3.0), more))
    expect lines.has("Hold 3.750 3.750 0.00 14.04 0.283 0.0338 FAILS: min_range")
  })
}

test "loaded to the KG that's printed she passes, and a millimeter higher she fails"
    with scenarios {
  (title, more) = each(
    ("Intact", ""),
    ("Intact and damaged", `"compartments": [{"name": "Hold", "x": [6, 18], "y": [0, 5]}]`),
  )
  with_tool(() => {
    line = text_lines(barge_file(1500.0, at(30.0, 0.0, 3.0), more))
        .last_where(line => line.starts_with("{title} "))
      else panic("a limit")
    height = line.trim_prefix("{title} ").cut(' ').0.to_float() else panic("a figure")
    for (z, exit_code) in [(height, 0), (height + 0.001, 1)] {
      expect run_command("-", input: barge_file(1500.0, at(30.0, 0.0, z), more)).exit_code
        == exit_code
    }
  })
}

// A design in sea water, with more members after its weight.
fn ship_file(sections: Str, mass: F64, x: F64, z: F64, more: Str = "") -> Text {
  weight = "\{\"name\": \"all\", \"mass\": {mass}, \"x\": {x}, \"z\": {z}}"
  rest = if more.is_empty() { "" } else { ", {more}" }
  "\{\"name\": \"Ship\", \"sections\": [{sections}], \"weights\": [{weight}]{rest}}"
}

// A barge in sea water with a vent on each side, and these compartments.
fn tanker_file(mass: F64, z: F64, compartments: Str) -> Text {
  ship_file(box_hull, mass, 30.0, z, "\"compartments\": [{compartments}], {vents_and_criteria}")
}

const box_hull = `{"x": 0, "half": [[5, 0], [5, 6]]}, {"x": 60, "half": [[5, 0], [5, 6]]}`

const vents_and_criteria = `
  "openings": [
    {"name": "Vent S", "x": 30, "y": 4, "z": 6.6}, {"name": "Vent P", "x": 30, "y": -4, "z": 6.6}
  ],
  "intact_criteria": {"min_gm": 0.15, "min_area_to_30": 0.055, "min_lever_from_30": 0.2}
  `

const wide_tank = `{"name": "Oil", "x": [18, 42], "liquid": {"density": 0.85, "fill": 0.4}}`

test "a fill in percent, or a liquid with no density, is refused" with scenarios {
  (part, replacement, reason) = each(
    ("0.4", "40", `"compartments[0].liquid.fill": must be from 0 to 1`),
    (`"density": 0.85, `, "", `"compartments[0].liquid.density": is needed`),
  )
  with_tool(() => {
    expect run_command("-", input: tanker_file(1380.0, 4.3, wide_tank.replace(part, replacement)))
      == CommandResult { exit_code: 2, stderr: "hull: line 1: {reason}\n" }
  })
}

const coaster: [u8] = embed "../examples/coaster.json"

test "the example's damage table floods each compartment and adjoining pair once" {
  ship = design.read(coaster)
  names = damage.cases(ship.hull, ship.compartments)
    .map(case => case.flooded(ship.compartments).map(room => room.name).join("+"))
  expect names == [
    "Aft peak",
    "Aft peak+Engine room",
    "Engine room",
    "Engine room+Hold 3",
    "Hold 3",
    "Hold 3+Hold 2",
    "Hold 3+Wing S",
    "Hold 3+Wing P",
    "Hold 2",
    "Hold 2+Wing S",
    "Hold 2+Wing P",
    "Hold 2+Hold 1",
    "Wing S",
    "Wing S+Hold 1",
    "Wing P",
    "Wing P+Hold 1",
    "Hold 1",
    "Hold 1+Fore peak",
    "Fore peak",
  ]
}

const tanker: [u8] = embed "../examples/tanker.json"

test "the example tanker passes, with the figures that README.md shows" with scenarios {
  set_time_limit(120s)

  with_tool(() => {
    expect_lines(text_lines(tanker.utf8_lossy()), [
      "Weight 1164.562 t, in water of 1.025 t/m3",
      "Free surface 0.433 m, already counted in GM",
      "Cargo 2 S 98.0 196.454 24.500 2.470 2.480 84.6",
      "As loaded, she meets every criterion.",
    ])
  })
}

// Gives another name to a design from `ship_file`.
fn named(name: Str, source: Str) -> Text { source.replace(`"Ship"`, "\"{name}\"") }

test "--csv with --curves is refused" with scenarios {
  with_tool(() => {
    result =
      run_command(each("- --csv --curves", "--curves --csv -"), input: tanker_file(1845.0, 3.5, ""))
    expect result.exit_code == 2 and result.stdout == ""
    expect result.stderr.contains("--csv and --curves can't be used together")
  })
}

test "a refused design gets no rows, not even the first" with scenarios {
  rooms = `{"name": "A", "x": [10, 20]}, {"name": "B", "x": [15, 25]}`
  (source, reason): (Text, Str) = each(
    (tanker_file(1845.0, 3.5, rooms), `compartments "A" and "B" overlap`),
    (tanker_file(1e-30, 3.5, ""), unsolved),
  )
  with_tool(() => {
    expect run_command("- --csv", input: source)
      == CommandResult { exit_code: 2, stderr: "hull: {reason}\n" }
  })
}

test "the example tanker's rows begin as README.md shows" with scenarios {
  name = `"50 m bunker tanker, part loaded"`
  with_tool(() => {
    expect run_command("- --csv", input: tanker.utf8_lossy()).stdout.lines()[..3] == [
      csv_heading,
      "{name},Intact,2.555,3.053,0.57,0.00,1.526,60.52,0.962,0.6795,ok",
      "{name},Aft peak,2.868,2.869,0.00,0.00,1.350,53.72,0.869,0.5457,ok",
    ]
  })
}

test "a pair is flooded though its walls overlap by a rounding error" with scenarios {
  rooms =
    `"compartments": [{"name": "A", "x": [0, 6.6000000000000005]}, {"name": "B", "x": [6.6, 15]}]`
  expect_text_rows(named("Barge", ship_file(box_hull, 1845.0, 30.0, 3.5, rooms)), 1, [
    "Barge,Intact,3.000,3.000,0.00,0.00,0.778,75.10,0.808,0.5650,ok",
    "Barge,A,4.816,2.160,-2.53,0.00,0.733,71.77,0.583,0.4142,ok",
    "Barge,A + B,14.878,-1.228,-15.03,0.00,0.162,25.72,0.025,0.0074,FAILS: max_trim",
    "Barge,B,4.686,2.454,-2.13,0.00,0.694,71.20,0.557,0.3902,ok",
  ])
}

test "a design is refused if two of its cases would have one name" with scenarios {
  (rooms, name) = each(
    (
      `{"name": "A", "x": [10, 15]}, {"name": "B", "x": [15, 20]}, {"name": "A + B", "x": [40, 45]}`,
      "A + B",
    ),
    (`{"name": "Intact", "x": [24, 36]}`, "Intact"),
  )
  source = ship_file(box_hull, 1845.0, 30.0, 3.5, "\"compartments\": [{rooms}]")
  with_tool(() => {
    expect run_command(each("-", "- --csv"), input: source)
      == CommandResult { exit_code: 2, stderr: "hull: two cases would be called \"{name}\"\n" }
  })
}
