// The highest center of gravity, as the tool reports it.
import server/scenarios
import ../design_file { DesignFile, judged_by, river_barge, two_holds }
import ../main { report_lines, run_on, with_tool }
import ../shapes { at }

test "the report gives the highest center of gravity, or says that there's none" with scenarios {
  file = DesignFile { ..judged_by(`{"min_gm": 0.5}`), compartments: two_holds }
  with_tool(() => {
    lines = report_lines(file)
    expect lines.has("Intact 3.777 m Above it, she fails intact: min_gm")
    expect lines.has(
      "Intact and damaged none Even at 0.000 m, she fails with Middle + Bow flooded: she sinks"
    )
  })
}

test "the report warns when a lower center of gravity would fail" with scenarios {
  file = DesignFile {
    ..judged_by(`{"min_range": 20}`),
    center: at(30.0, 0.2, 2.0),
    openings: [`{"name": "Vent", "x": 30, "y": -5, "z": 4}`],
  }

  with_tool(() => {
    result = run_on(file)
    expect result.stdout.contains(
      "Lower isn't always safe: at 0.000 m, she fails intact: min_range\n"
    )
    expect result.exit_code == 1
  })
}

test "loaded to the KG that's printed she passes, and a millimeter higher she fails"
    with scenarios {
  (title, compartments) = each<(Str, List<Text>)>(
    ("Intact", []),
    ("Intact and damaged", [`{"name": "Hold", "x": [6, 18], "y": [0, 5]}`]),
  )
  file = DesignFile { ..river_barge, mass: 1500.0, compartments }
  with_tool(() => {
    line = report_lines(file).last_where(line => line.starts_with("{title} ")) else panic("a limit")
    height = line.trim_prefix("{title} ").cut(' ').0.to_float() else panic("a figure")
    for (z, exit_code) in [(height, 0), (height + 0.001, 1)] {
      expect run_on(DesignFile { ..file, center: at(30.0, 0.0, z) }).exit_code == exit_code
    }
  })
}
