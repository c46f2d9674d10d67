// A ship with liquid in her tanks, as the tool reports her.
import server/scenarios
import ../design_file { DesignFile, vented_barge, wedge_bow }
import ../main { expect_lines, report_lines, run_on, squeezed, with_tool }
import ../shapes { at }

test "a wide tank makes her loll, and has its own table" with scenarios {
  tank = `{"name": "Oil", "x": [18, 42], "liquid": {"density": 0.85, "fill": 0.4}}`
  with_tool(() => {
    result = run_on(vented_barge(1395.0, 4.3, [tank]))
    expect result.exit_code == 1
    expect result.stdout.lines()[2..16] == [
      "Loading",
      "  Weight             1860.120 t, in water of 1.025 t/m3",
      "  Center of gravity  x 30.000 m, y 0.000 m, z 3.525 m (KG)",
      "  Free surface       0.868 m, already counted in GM",
      "",
      "Tanks",
      "  Tank  Fill %   Mass t     x m    y m    z m  Free surface t m",
      "  Oil     40.0  465.120  30.000  0.000  1.200            1615.0",
      "",
      "Intact",
      "  Draft       3.025 m aft, 3.025 m midships, 3.025 m forward",
      "  Trim        none",
      "  Heel        20.04 deg to starboard, in a loll that can flop over: 20.04 deg to port",
      "  GM upright  -0.126 m",
    ]
    expect_lines(squeezed(result.stdout), [
      "41.70 0.147 ################################",
      "Area to 30 deg 0.0070 m rad at least 0.055 m rad FAILS",
      "Oil 3.659 3.659 22.37 12.82 0.053 0.0087 FAILS: min_range",
      "Intact 3.137 m Above it, she fails intact: min_area_to_30",
      "Intact and damaged 3.137 m Above it, she fails intact: min_area_to_30",
      "As loaded, she FAILS intact: min_gm.",
    ])
  })
}

test "when one of two tanks is flooded, the other's liquid still moves" with scenarios {
  tanks: List<Text> = [
    `{"name": "Oil S", "x": [18, 42], "y": [0, 5], "liquid": {"density": 0.85, "fill": 0.4}}`,
    `{"name": "Oil P", "x": [18, 42], "y": [-5, 0], "liquid": {"density": 0.85, "fill": 0.4}}`,
  ]
  with_tool(() => {
    lines = report_lines(vented_barge(1380.0, 4.3, tanks))
    expect lines[9..11] == [
      "Oil S 40.0 232.560 30.000 2.500 1.200 201.9",
      "Oil P 40.0 232.560 30.000 -2.500 1.200 201.9",
    ]
    expect_lines(lines, [
      "Free surface 0.219 m, already counted in GM",
      "GM upright 0.540 m",
      "Oil S 3.551 3.551 27.94 7.55 0.057 0.0048 FAILS: max_heel",
      "Oil S + Oil P 3.619 3.619 22.00 13.57 0.065 0.0110 FAILS: min_range",
      "Oil P 3.551 3.551 -27.94 7.55 0.057 0.0048 FAILS: max_heel",
      "Intact 3.846 m Above it, she fails intact: min_area_to_30",
      "Intact and damaged 2.979 m Above it, she fails with Oil S flooded: min_range",
    ])
  })
}

test "she lists away from a flooded tank that was full of mud" with scenarios {
  tanks: List<Text> = [
    `{"name": "Mud S", "x": [25, 35], "y": [3, 5], "liquid": {"density": 2, "fill": 1}}`,
    `{"name": "Mud P", "x": [25, 35], "y": [-5, -3], "liquid": {"density": 2, "fill": 1}}`,
  ]
  with_tool(() => {
    expect_lines(report_lines(vented_barge(1500.0, 3.6, tanks)), [
      "Free surface 0.000 m, already counted in GM",
      "Mud S 100.0 228.000 30.000 4.000 3.000 0.0",
      "GM upright 0.750 m",
      "Mud S 2.847 2.847 -22.70 21.64 0.466 0.1156 ok",
      "Mud P 2.847 2.847 22.70 21.64 0.466 0.1156 ok",
      "Intact 4.002 m Above it, she fails intact: min_area_to_30",
      "Intact and damaged 3.559 m Above it, she fails with Mud S flooded: min_range",
      "As loaded, she meets every criterion.",
    ])
  })
}

test "a nearly full tank's surface narrows, so she lolls only a little" with scenarios {
  tank =
    `{"name": "Cargo", "x": [15, 45], "permeability": 1, "liquid": {"density": 0.9, "fill": 0.98}}`
  with_tool(() => {
    expect_lines(report_lines(vented_barge(500.0, 4.7, [tank])), [
      "Cargo 98.0 1587.600 30.000 0.000 2.940 2250.0",
      "Heel 3.12 deg to starboard, in a loll that can flop over: 3.12 deg to port",
      "GM upright -0.287 m",
      "Area to 30 deg 0.1024 m rad at least 0.055 m rad ok",
      "Cargo 1.626 1.626 0.00 52.44 0.571 0.2981 ok",
      "Intact and damaged 2.924 m Above it, she fails intact: min_gm",
    ])
  })
}

test "a very long tank's tie fore and aft costs all credit, however slight the trim"
    with scenarios {
  (fill, trim) = each((0.5, "2.53 deg by the bow"), (0.99, "0.07 deg by the bow"), (0.9999, "none"))
  tank = """
    \{"name": "Mud", "x": [0, 60], "z": [0, 1], "liquid": \{"density": 2, "fill": {fill}}}
    """
  with_tool(() => {
    expect_lines(report_lines(vented_barge(1000.0, 2.0, [tank])), [
      "Trim {trim}",
      "No credit: she is unstable fore and aft.",
      "As loaded, she FAILS intact: she is unstable fore and aft at rest.",
    ])
  })
}

test "a tank in the bow has the bow's shape, as she lists and trims" with scenarios {
  rooms: List<Text> = [
    `{"name": "Hold", "x": [43, 47]}`,
    `{"name": "Peak", "x": [47, 60], "permeability": 0.98, "liquid": {"density": 1.025, "fill": 0.3}}`,
  ]
  file = DesignFile {
    ..vented_barge(1362.0, 3.2, rooms),
    sections: wedge_bow,
    center: at(25.5, 0.05, 3.2),
  }

  with_tool(() => {
    expect_lines(report_lines(file), [
      "Center of gravity x 27.298 m, y 0.047 m, z 3.040 m (KG)",
      "Peak 30.0 101.856 51.333 0.000 0.900 177.1",
      "Draft 2.453 m aft, 2.756 m midships, 3.060 m forward",
      "Heel 2.53 deg to starboard",
      "GM upright 1.048 m",
      "Hold 2.184 3.960 2.71 38.94 0.846 0.2928 ok",
      "Hold + Peak 1.410 6.000 2.39 31.95 0.721 0.2082 ok",
      "Peak 2.089 3.977 2.43 39.19 0.978 0.3466 ok",
      "Intact and damaged 3.736 m Above it, she fails intact: min_area_to_30",
    ])
    expect run_on(file, "--curves").stdout.contains("GM upright  0.979 m\n")
  })
}

test "a full tank floats her as a solid weight at its center does" with scenarios {
  // It holds 228 t, and the hold isn't next to it.
  hold = `{"name": "Hold", "x": [40, 48]}`
  tank = vented_barge(1500.0, 3.6, [
    hold,
    `{"name": "Mud", "x": [20, 30], "y": [1, 3], "liquid": {"density": 2, "fill": 1}}`,
  ])
  solid = DesignFile {
    ..vented_barge(1500.0, 3.6, [hold, `{"name": "Mud", "x": [20, 30], "y": [1, 3]}`]),
    more_weights: [`{"name": "Mud", "mass": 228, "x": 25, "y": 2, "z": 3}`],
  }

  with_tool(() => {
    [one, other] = [tank, solid].map(file => {
      report = run_on(file, "--curves").stdout
      (_, some(cases)) = report.cut_text("\nIntact\n") else panic("an intact case")
      copy cases.cut_text("Flooded: Mud").0
    }) else panic("two reports")

    expect one == other and one.contains("Flooded: Hold")
  })
}

test "an empty tank leaves no mark on the report" with scenarios {
  (empty, plain) = (
    `{"name": "Oil", "x": [24, 36], "liquid": {"density": 0.85, "fill": 0}}`,
    `{"name": "Oil", "x": [24, 36]}`,
  )
  with_tool(() => {
    lines = report_lines(vented_barge(1860.0, 3.3, [empty]))
    expect lines == report_lines(vented_barge(1860.0, 3.3, [plain]))
    expect lines[4..7] == ["Center of gravity x 30.000 m, y 0.000 m, z 3.300 m (KG)", "", "Intact"]
    expect lines.has("Oil 3.734 3.734 0.00 34.47 0.585 0.1721 ok")
  })
}
