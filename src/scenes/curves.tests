// The curve of righting levers, as the tool reports it.
import server/scenarios
import ../design_file { DesignFile, prism, river_barge }
import ../main { expect_lines, report_lines, run_on, with_tool }
import ../shapes { at }

test "the printed curve stops at a vent, on the vent's side" with scenarios {
  vent = `{"name": "Vent", "x": 9, "y": -4, "z": 5}`
  with_tool(() => {
    result = run_on(DesignFile { ..river_barge, openings: [vent] })
    (starboard, some(port_side)) = result.stdout.cut_text("to port\n") else panic("two curves")
    expect starboard.contains("30.00  0.870") and not port_side.contains("30.00")
    expect port_side.contains("26.57  0.727")
    expect port_side.contains("Credit ends here: \"Vent\" goes under.\n")
    expect port_side.contains("she FAILS intact: min_area_30_to_40")
    expect result.exit_code == 1
  })
}

test "a sharp first hump is the top of the curve, and the bars are scaled to it" with scenarios {
  file = DesignFile {
    sections: prism("[[12, 0], [12, 5], [4.8, 5], [4.8, 13]]", 80.0),
    mass: 9053.0,
    center: at(40.0, 0.0, 6.49),
    intact_criteria: `{"min_peak_angle": 25}`,
  }

  with_tool(() => {
    expect_lines(report_lines(file), [
      "35.00 0.271 {"#".repeat(40)}",
      "50.00 0.168 {"#".repeat(24)}",
      "Angle of greatest GZ 3.51 deg at least 25 deg FAILS",
      "Intact 6.485 m Above it, she fails intact: min_peak_angle",
      "As loaded, she FAILS intact: min_peak_angle.",
    ])
  })
}

fn deep_barge(mass: F64, z: F64) -> DesignFile {
  DesignFile {
    sections: prism("[[15, 0], [15, 4]]", 90.0),
    mass,
    center: at(45.0, 0.0, z),
    intact_criteria: `{"min_lever": 0.255}`,
  }
}

test "a short curve has its true greatest lever" with scenarios {
  with_tool(() => {
    expect_lines(report_lines(deep_barge(10_516.5, 8.0)), [
      "5.00 0.051 ########",
      "Greatest GZ 0.256 m at least 0.255 m ok",
      "Intact 8.025 m Above it, she fails intact: min_lever",
      "As loaded, she meets every criterion.",
    ])
  })
}

test "a short curve has its true area" with scenarios {
  (mass, z, figures) = each((10_516.5, 8.0, ",0.256,0.0153,"), (10_793.25, 12.0, ",0.075,0.0011,"))
  with_tool(() => {
    expect run_on(deep_barge(mass, z), "--csv").stdout.contains(figures)
  })
}
