// Where a ship comes to rest, or how she's lost, as the tool reports it.
import server/scenarios { run_command, write_file }
import ../design_file { DesignFile, fresh, hold, river_barge }
import ../main { expect_rows, report_lines, run_on, with_tool }
import ../shapes { at }

test "a trimmed barge's report" with scenarios {
  with_tool(() => {
    write_file("barge.json", DesignFile { ..river_barge, center: at(34.9, 0.0, 3.625) }.text())
    result = run_command("barge.json")
    expect result.exit_code == 0
    expect result.stdout.contains("1.500 m aft, 3.000 m midships, 4.500 m forward\n")
    expect result.stdout.contains("2.86 deg by the bow\n")
  })
}

test "a listing ship's drafts are those of her rest, and not of her upright" with scenarios {
  // At rest her wet section is a triangle 6 m along the bottom and 5 m up the side. Upright she'd
  // draw 1.5 m. With a fifth of her flooded, it's the same at four fifths of the weight.
  file = DesignFile { ..river_barge, mass: 900.0, center: at(30.0, 3.0 - 5.0 / 18.0, 2.0) }
  with_tool(() => {
    intact = report_lines(file)
    expect intact.has("Draft 0.833 m aft, 0.833 m midships, 0.833 m forward")
    expect intact.has("Heel 39.81 deg to starboard")
    expect report_lines(DesignFile { ..file, mass: 720.0, compartments: [hold] }).any(
      line => line.starts_with("Hold 0.833 0.833 39.81 ") and line.ends_with(" FAILS: max_heel")
    )
  })
}

test "a pontoon is reported at the first stable trim that she comes to" with scenarios {
  low = `"half": [[20, 0], [20, 4]]`
  tall = `"half": [[20, 0], [20, 4], [1, 4], [1, 5], [20, 5], [20, 8]]`
  sections = [(0, low), (2, low), (2, tall), (10, tall)].map(((x, half)) => "\{\"x\": {x}, {half}}")
  file = DesignFile {
    water_density: fresh,
    sections,
    mass: 1280.0,
    center: at(5.001, 0.0, 4.23),
    intact_criteria: `{"max_trim": 10}`,
  }

  with_tool(() => {
    lines = report_lines(file)
    expect lines.has("Draft 2.414 m aft, 3.200 m midships, 3.986 m forward")
    expect lines.has("Trim 8.94 deg by the bow")
    expect lines.has("Intact 4.231 m Above it, she fails intact: max_trim")
    expect lines.has("As loaded, she meets every criterion.")
  })
}

test "a barge that stands on her bow fails" with scenarios {
  expect_rows(DesignFile { name: "Bow heavy", mass: 1845.0, center: at(55.0, 0.0, 2.595) }, 1, [
    "Bow heavy,Intact,-745.154,751.154,87.70,0.00,0.412,63.80,0.365,0.2284,FAILS: max_trim",
  ])
}

test "a lost ship has no drafts" with scenarios {
  (mass, center, loss) = each(
    (4000.0, at(30.0, 0.0, 3.0), "sinks"),
    (1800.0, at(50.0, 0.0, 3.5), "goes down by one end"),
    (1800.0, at(30.0, 0.0, 6.0), "capsizes"),
  )
  with_tool(() => {
    result = run_on(DesignFile { ..river_barge, mass, center })
    expect result.exit_code == 1
    expect result.stdout.contains("Intact\n  LOST: {loss}\n")
    expect not result.stdout.contains("Draft")
  })
}

test "a ship with a vent under water has drafts and no credit, and fails any criteria"
    with scenarios {
  file = DesignFile {
    ..river_barge,
    compartments: [hold],
    openings: [`{"name": "Vent", "x": 9, "z": 2}`],
    intact_criteria: `{}`,
    damage_criteria: `{}`,
  }

  with_tool(() => {
    lines = report_lines(file)
    expect lines.has("Draft 3.000 m aft, 3.000 m midships, 3.000 m forward")
    expect lines.has(`No credit: "Vent" goes under.`)
    expect lines.has(`Hold 3.750 3.750 0.00 0.00 0.000 0.0000 FAILS: "Vent" goes under at rest`)
    expect lines.has(`As loaded, she FAILS intact: "Vent" goes under at rest.`)
  })
}
