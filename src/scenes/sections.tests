// Stretches that are joined or blended, as the tool reports them.
import server/scenarios
import ../design_file { DesignFile, wedge_bow }
import ../main { csv_heading, report_lines, run_on, with_tool }
import ../shapes { at }

const wedge_barge = DesignFile { sections: wedge_bow, mass: 1600.0, center: at(26.4, 0.0, 3.4) }

// With a point more at her stem, her bow can't be joined.
const blended_barge = DesignFile {
  ..wedge_barge,
  sections: [wedge_bow[0], wedge_bow[1], `{"x": 60, "half": [[0, 0], [0, 3], [0, 6]]}`],
}

test "a wedge bow that's drawn only at its ends has its true GM, and fails" with scenarios {
  with_tool(() => {
    lines = report_lines(DesignFile { ..wedge_barge, center: at(26.4, 0.0, 4.0) })
    expect lines.has("Draft 2.983 m aft, 2.972 m midships, 2.961 m forward")
    expect lines.has("GM upright 0.089 m") and lines.has("58.10 0.000")
    expect lines.has("Area to 30 deg 0.0390 m rad at least 0.055 m rad FAILS")
    expect lines.last_items(6)[0] == "Trim at rest 0.02 deg at most 10 deg ok"
    expect lines.last_items(3) == [
      "Intact 3.880 m Above it, she fails intact: min_area_to_30",
      "",
      "As loaded, she FAILS intact: min_gm.",
    ]
  })
}

test "rakes that are drawn only at their ends give the true draft" with scenarios {
  rakes: List<Text> = [
    `{"x": 0, "half": [[5, 6], [5, 6]]}`,
    `{"x": 10, "half": [[5, 0], [5, 6]]}`,
    `{"x": 50, "half": [[5, 0], [5, 6]]}`,
    `{"x": 60, "half": [[5, 6], [5, 6]]}`,
  ]
  with_tool(() => {
    lines = report_lines(DesignFile { sections: rakes, mass: 1537.5, center: at(30.0, 0.0, 3.5) })
    expect lines.has("Draft 3.297 m aft, 3.297 m midships, 3.297 m forward")
    expect lines.has("GM upright 1.048 m") and lines.has("81.03 0.000")
    expect lines.last_items(3) == [
      "Intact 4.347 m Above it, she fails intact: min_area_to_30",
      "",
      "As loaded, she meets every criterion.",
    ]
  })
}

test "compartments are cut from the joined hull" with scenarios {
  compartments: List<Text> = [
    `{"name": "Hold", "x": [40, 51]}`,
    `{"name": "Peak", "x": [51, 60], "y": [0, 5]}`,
  ]
  with_tool(() => {
    lines = report_lines(DesignFile { ..wedge_barge, compartments })
    expect lines.has("Hold 1.919 6.470 0.00 71.95 0.475 0.3519 ok")
    expect lines.has("Hold + Peak 1.134 8.592 3.34 61.40 0.289 0.1953 ok")
    expect lines.has("Peak 2.809 3.367 2.16 74.23 0.732 0.5131 ok")
    expect lines.has(
      "Intact and damaged 3.771 m Above it, she fails with Hold + Peak flooded: min_lever"
    )
  })
}

test "a bow whose points don't match is blended, with a warning before the verdict" with scenarios {
  with_tool(() => {
    result = run_on(blended_barge)
    expect result.exit_code == 0 and result.stdout.contains("GM upright  0.889 m\n")
    expect result.stdout.lines().last_items(5) == [
      "  Intact  4.095 m  Above it, she fails intact: min_area_to_30",
      "",
      "Warning: sections are blended in 1 of 2 stretches, the longest from x 45.000 to 60.000 m.",
      "",
      "As loaded, she meets every criterion.",
    ]
  })
}

test "rows that rest on a blended stretch come with the warning, on standard error" with scenarios {
  with_tool(() => {
    result = run_on(blended_barge, "--csv")
    [heading, intact] = result.stdout.lines() else panic("two rows")
    expect result.exit_code == 0 and heading == csv_heading
    expect intact == "Barge,Intact,2.983,2.961,-0.02,0.00,0.889,78.13,0.882,0.6503,ok"
    expect result.stderr
      == "Warning: sections are blended in 1 of 2 stretches, the longest from x 45.000 to 60.000 m.\n"
    expect run_on(blended_barge).stderr == ""
  })
}

// Ways to draw a section. The first three are the same box.
table Drawn       | member: Str {
  box_half        | `"half": [[5, 0], [5, 6]]`
  box_with_repeat | `"half": [[5, 0], [5, 0], [5, 6]]`
  box_whole       | `"outline": [[-5, 6], [5, 6], [5, 0], [-5, 0]]`
  vee             | `"half": [[0, 0], [5, 6]]`
  chined          | `"half": [[0, 0], [4, 1], [5, 6]]`
}

fn Drawn.section_at(self, x: F64) -> Text { "\{\"x\": {x}, {@member}}" }

fn is_blended(one: Drawn, other: Drawn) -> Bool {
  joins = [(Drawn.box_half, Drawn.vee), (Drawn.box_with_repeat, Drawn.chined)]
  not (one == other
    or max(Int(one), Int(other)) < 3
    or joins.has((one, other))
    or joins.has((other, one)))
}

// A length of 0 makes a step.
type Length = Int where 0 <= it <= 3
type Stretches = List<(Length, Drawn)> where it.size <= 6

test "the warning counts just the blended stretches, and names the aftmost of the longest" (
  stretches: Stretches,
) with scenarios {
  // Each length is so many times 3.3 m, so those that are equal differ by rounding.
  var sections = [-20.0, 0.0].map(x => Drawn.box_half.section_at(x))
  var last = Drawn.box_half, x = 0, total = 1, blended = List<(Int, Int)>()
  for (length, drawn) in stretches {
    if length > 0 { total += 1 }
    if length > 0 and is_blended(last, drawn) { blended.push((x, x + 33 * length)) }
    x += 33 * length
    last = drawn
    sections.push(drawn.section_at(F64(x) / 10.0))
  }

  var expected = List<Text>()
  if blended.min_by(((aft, fore)) => (aft - fore, aft)) is some((aft, fore)) {
    (from, to) = ((F64(aft) / 10.0).to_fixed(3), (F64(fore) / 10.0).to_fixed(3))
    count = "{blended.size} of {total} stretches"
    expected.push("Warning: sections are blended in {count}, the longest from x {from} to {to} m.")
  }

  // She's warned of even though she sinks.
  with_tool(() => {
    lines = report_lines(DesignFile { sections, mass: 9000.0, center: at(0.0, 0.0, 3.0) })
    expect lines.filter(line => line.starts_with("Warning")) == expected
  })
}
