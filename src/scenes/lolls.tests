// A ship that's unstable upright, as the tool reports her.
import csv
import server/scenarios
import ../design
import ../design_file { DesignFile, hold, prism, river_barge }
import ../main { expect_lines, expect_rows, report_lines, run_on, with_tool }
import ../shapes { Percent, at }
import ../survey { Survey }

const scuttle = `{"name": "Scuttle", "x": 30, "y": -5, "z": 4}`

test "a loll is reported on both sides" with scenarios {
  with_tool(() => {
    result = run_on(DesignFile { ..river_barge, center: at(30.0, 0.0, 78.0 / 18.0) })
    expect result.stdout.contains(
      "11.31 deg to starboard, in a loll that can flop over: 11.31 deg to port\n"
    )
    expect result.stdout.contains("GM upright  -0.056 m\n")
    expect result.exit_code == 1
  })
}

test "a scuttle that's dry at the printed heel goes under as she flops over" with scenarios {
  file = DesignFile { ..river_barge, center: at(30.0, 0.0, 4.4), openings: [scuttle] }
  with_tool(() => {
    expect_lines(report_lines(file), [
      "Heel 16.52 deg to starboard, in a loll that can flop over: 16.52 deg to port",
      `No credit: "Scuttle" goes under.`,
      `As loaded, she FAILS intact: "Scuttle" goes under as she flops over.`,
    ])
  })
}

test "the damage table and the highest KG say when she flops over" with scenarios {
  file = DesignFile {
    ..river_barge,
    center: at(30.0, 0.0, 4.2),
    compartments: [hold],
    openings: [scuttle],
    intact_criteria: `{}`,
    damage_criteria: `{}`,
  }

  fault = `"Scuttle" goes under as she flops over`
  with_tool(() => {
    lines = report_lines(file)
    expect lines.any(line => line.starts_with("Hold ") and line.ends_with(" FAILS: {fault}"))
    expect lines.has("Intact 4.333 m Above it, she fails intact: {fault}")
    expect lines.has("Intact and damaged 4.099 m Above it, she fails with Hold flooded: {fault}")
    expect lines.has("As loaded, she FAILS with Hold flooded: {fault}.")
  })
}

test "what's said to happen at rest does, and any other loss of credit is put down to a flop" (
  height: Percent,
  left: Percent,
  right: Percent,
) with scenarios {
  // She lolls to the side of her weight. With wall sides, the surface turns about her centerline.
  center = at(30.0, each(1e-4, -1e-4), 4.3 + F64(height) / 250.0)
  (port_z, starboard_z) = (3.1 + F64(left) / 25.0, 3.1 + F64(right) / 25.0)
  file = DesignFile {
    ..river_barge,
    center,
    openings: [
      "\{\"name\": \"P\", \"x\": 30, \"y\": -5, \"z\": {port_z}}",
      "\{\"name\": \"S\", \"x\": 30, \"y\": 5, \"z\": {starboard_z}}",
    ],
    intact_criteria: `{}`,
  }

  ship = design.read(file.text())
  :afloat(afloat) = Survey.of(ship, ship.load).rows[0].outcome else panic("it should float")
  (low, low_z) = if center.y > 0.0 { ("S", starboard_z) } else { ("P", port_z) }
  is_under = low_z <= 3.0 + 5.0 * afloat.rest.heel.abs().to_radians().tan()
  has_credit = not (afloat.starboard.positions.is_empty() or afloat.port_side.positions.is_empty())
  with_tool(() => {
    verdict = report_lines(file).last() else panic("a verdict")
    if is_under {
      expect verdict == "As loaded, she FAILS intact: \"{low}\" goes under at rest."
    } else {
      expect verdict.ends_with(if has_credit { "every criterion." } else { "as she flops over." })
    }
  })
}

// With her hold flooded she has a little less than no GM, and her chine is just under water.
const lolling_barge = DesignFile {
  name: "Loll",
  sections: prism("[[5, 0], [6, 3], [6, 7]]", 60.0),
  mass: 1870.0,
  center: at(30.0, 0.0002, 5.587),
  compartments: [`{"name": "Hold", "x": [24, 36]}`],
}

test "a vent that goes under on the way to her real loll fails her" with scenarios {
  file = DesignFile {
    ..lolling_barge,
    openings: [`{"name": "Port vent", "x": 10, "y": -6, "z": 5}`],
    intact_criteria: `{"min_gm": 0.15}`,
    damage_criteria: `{"max_heel": 25}`,
  }

  expect_rows(file, 1, [
    "Loll,Intact,2.783,2.783,0.00,0.03,0.410,21.00,0.140,0.0243,ok",
    `Loll,Hold,3.343,3.343,0.00,18.67,-0.007,0.00,0.000,0.0000,"FAILS: ""Port vent"" goes under as she flops over"`,
  ])
}

test "a lolling ship has her range from her real loll on each side" with scenarios {
  expect_rows(lolling_barge, 0, [
    "Loll,Intact,2.783,2.783,0.00,0.03,0.410,50.20,0.302,0.1361,ok",
    "Loll,Hold,3.343,3.343,0.00,18.67,-0.007,25.95,0.152,0.0335,ok",
  ])
}

test "a pair that floods her evenly lolls her to starboard, as one compartment would"
    with scenarios {
  (compartments, name) = each<(List<Text>, Str)>(
    ([`{"name": "A", "x": [40, 46]}`], "A"),
    (
      [`{"name": "A", "x": [40, 46], "y": [-5, -2]}`, `{"name": "B", "x": [40, 46], "y": [-2, 5]}`],
      "A + B",
    ),
  )
  file = DesignFile {
    sections: [`{"x": 0, "half": [[5, 0], [5, 6]]}`, `{"x": 60, "half": [[0, 0], [5, 6]]}`],
    mass: 1300.0,
    center: at(27.0, 0.0, 4.2),
    compartments,
  }

  with_tool(() => {
    rows = csv.rows(run_on(file, "--csv").stdout, ',') catch e { panic("{e}") }
    expect rows.any(row => row[1] == name and row[5] == "13.91")
  })
}
