// Runs the real main on a simulated machine. These are the helpers for that, and the tests of how
// the tool stops or refuses a design. Those of what it reports are in scenes/, by subject.
import server/scenarios { CommandResult, run_command, start_command, write_file }
import ./design_file { DesignFile, river_barge, vented_barge }
import ./shapes { at }

pub fn with_tool(scene: fn()) { scenarios.run(main, autostart: false, scene) }

// Gives the tool a design on standard input.
pub fn run_on(file: DesignFile, options: Str = "") -> CommandResult {
  run_command("- {options}", input: file.text())
}

// Its lines, with one space between the words of each.
pub fn squeezed(text: Str) -> List<Text> { text.lines().map(line => line.words().list().join(" ")) }

pub fn report_lines(file: DesignFile) -> List<Text> { squeezed(run_on(file).stdout) }

pub fn expect_lines(lines: [Text], expected: [Str]) {
  for line in expected { expect lines.has(line) }
}

pub const csv_heading =
  "Design,Case,Aft m,Fwd m,Trim deg,Heel deg,GM m,Range deg,GZ m,Area m rad,Result"

// `--csv` prints just the heading and these rows.
pub fn expect_rows(file: DesignFile, exit_code: Int, rows: [Str]) {
  stdout = "{csv_heading}\n" + rows.map(row => "{row}\n").join("")
  with_tool(() => {
    expect run_on(file, "--csv") == CommandResult { exit_code, stdout }
  })
}

test "a reader that goes away ends the tool with 141" with scenarios {
  with_tool(() => {
    write_file("barge.json", river_barge.text())
    process = start_command("barge.json")
    process.close_output()
    expect process.wait_for_exit(1m) == 141
  })
}

test "--csv with --curves is refused" with scenarios {
  input = vented_barge(1845.0, 3.5).text()
  with_tool(() => {
    result = run_command(each("- --csv --curves", "--curves --csv -"), input: input)
    expect result.exit_code == 2 and result.stdout == ""
    expect result.stderr.contains("--csv and --curves can't be used together")
  })
}

test "a design that can't be used gets a reason and no report" with scenarios {
  with_tool(() => {
    expect run_command("x")
      == CommandResult { exit_code: 2, stderr: "hull: \"x\": no such file or folder\n" }
    expect run_on(DesignFile { ..river_barge, mass: 0.0 })
      == CommandResult { exit_code: 2, stderr: "hull: the weights add up to nothing\n" }
    expect run_on(DesignFile { ..river_barge, mass: 1e-30 })
      == CommandResult { exit_code: 2, stderr: "hull: {unsolved}\n" }
    expect run_command("--help").stdout.contains("usage")
  })
}

test "a crossed outline or a misspelled criterion is refused" with scenarios {
  barge = DesignFile { mass: 1845.0, center: at(30.0, 0.0, 3.5) }
  crossed = `{"x": 0, "outline": [[-5, 0], [5, 0], [-5, 6], [5, 6]]}`
  (file, reason) = each(
    (DesignFile { ..barge, sections: [crossed, barge.sections[1]] }, "at x = 0 crosses itself"),
    (DesignFile { ..barge, intact_criteria: `{"min_gz": 0.2}` }, "no criterion called min_gz"),
  )
  with_tool(() => {
    result = run_on(file)
    expect result.exit_code == 2 and result.stdout == "" and result.stderr.contains(reason)
  })
}

test "a fill in percent, or a liquid with no density, is refused" with scenarios {
  (liquid, reason) = each(
    (`{"density": 0.85, "fill": 40}`, `"compartments[0].liquid.fill": must be from 0 to 1`),
    (`{"fill": 0.4}`, `"compartments[0].liquid.density": is needed`),
  )
  tank = "\{\"name\": \"Oil\", \"x\": [18, 42], \"liquid\": {liquid}}"
  with_tool(() => {
    expect run_on(vented_barge(1380.0, 4.3, [tank]))
      == CommandResult { exit_code: 2, stderr: "hull: line 5: {reason}\n" }
  })
}

test "a refused design gets no rows, not even the first" with scenarios {
  rooms: List<Text> = [`{"name": "A", "x": [10, 20]}`, `{"name": "B", "x": [15, 25]}`]
  (file, reason): (DesignFile, Str) = each(
    (vented_barge(1845.0, 3.5, rooms), `compartments "A" and "B" overlap`),
    (vented_barge(1e-30, 3.5), unsolved),
  )
  with_tool(() => {
    expect run_on(file, "--csv") == CommandResult { exit_code: 2, stderr: "hull: {reason}\n" }
  })
}

test "a design is refused if two of its cases would have one name" with scenarios {
  (compartments, name) = each<(List<Text>, Str)>(
    (
      [
        `{"name": "A", "x": [10, 15]}`,
        `{"name": "B", "x": [15, 20]}`,
        `{"name": "A + B", "x": [40, 45]}`,
      ],
      "A + B",
    ),
    ([`{"name": "Intact", "x": [24, 36]}`], "Intact"),
  )
  file = DesignFile { mass: 1845.0, center: at(30.0, 0.0, 3.5), compartments }
  with_tool(() => {
    expect run_on(file, each("", "--csv"))
      == CommandResult { exit_code: 2, stderr: "hull: two cases would be called \"{name}\"\n" }
  })
}
