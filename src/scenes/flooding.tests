// The damage table, and each damaged case in full.
import server/scenarios { CommandResult, run_command, write_file }
import ../design_file { DesignFile, hold, river_barge, two_holds }
import ../main { expect_rows, report_lines, run_on, squeezed, with_tool }
import ../shapes { at }

test "the damage table has a row for each case, and no figures for a lost one" with scenarios {
  with_tool(() => {
    write_file("barge.json", DesignFile { ..river_barge, compartments: two_holds }.text())
    result = run_command("barge.json")
    (_, some(damage)) = result.stdout.cut_text("Damage\n") else panic("a damage table")
    rows = squeezed(damage)[1..5]
    expect rows[0].starts_with("Middle 3.750 3.750 0.00 90.00 ") and rows[0].ends_with(" ok")
    expect rows[1] == "Middle + Bow - - - - - - LOST: sinks"
    expect rows[2] == "Bow - - - - - - LOST: goes down by one end"
    expect rows[3] == ""
    expect result.exit_code == 1 and not result.stdout.contains("Flooded: ")

    in_full = run_command("barge.json --curves").stdout
    expect in_full.contains("Flooded: Middle\n  Draft       3.750 m aft")
    expect in_full.contains("Flooded: Middle + Bow\n  LOST: sinks\n\n")
  })
}

test "a damaged case has its own trim, side and criteria in the report" with scenarios {
  file = DesignFile {
    ..river_barge,
    compartments: [`{"name": "Wing", "x": [0, 12], "y": [-5, -3]}`],
    damage_criteria: `{"max_heel": 1, "min_range": 20}`,
  }

  with_tool(() => {
    result = run_on(file, "--curves")
    (_, some(damaged)) = result.stdout.cut_text("Flooded: Wing\n") else panic("a damaged case")
    lines = squeezed(damaged)
    ["Draft", aft, _, _, _, _, _, fore, ..] = lines[0].words().list() else panic("drafts")
    ["Heel", heel, "deg", "to", "port"] = lines[2].words().list() else panic("a list to port")
    expect (aft.to_float() else 0.0) > 3.0 and (fore.to_float() else 9.0) < 3.0
    expect lines[1].ends_with("by the stern")
    expect lines.has("Heel at rest {heel} deg at most 1 deg FAILS")
    expect lines.any(line => line.starts_with("Range of stability ") and line.ends_with(" ok"))
    expect lines.any(line => line.starts_with("Wing {aft} {fore} -{heel} "))
    expect result.exit_code == 1
  })
}

test "a row's figures stop at a vent, on the worse side" with scenarios {
  // Flooded, she draws 3.75 m. With wall sides, GM is 1.097 m and BM 2.222 m, so at the vent's
  // slope of 0.25 the lever is 0.283 m and the work done is 0.0338 m rad.
  vent =
    each(`{"name": "Vent", "x": 9, "y": 5, "z": 5}`, `{"name": "Vent", "x": 9, "y": -5, "z": 5}`)
  with_tool(() => {
    lines = report_lines(DesignFile { ..river_barge, compartments: [hold], openings: [vent] })
    expect lines.has("Hold 3.750 3.750 0.00 14.04 0.283 0.0338 FAILS: min_range")
  })
}

// A barge in sea water, that sinks if both of her holds are flooded.
fn barge_with_fore_hold_from(x: F64) -> DesignFile {
  DesignFile {
    mass: 2200.0,
    center: at(30.0, 0.0, 3.0),
    compartments: [
      `{"name": "Aft hold", "x": [18, 30]}`,
      "\{\"name\": \"Fore hold\", \"x\": [{x}, 44]}",
    ],
  }
}

test "a slip of 6 cm between two holds is refused, and half a meter parts them" with scenarios {
  with_tool(() => {
    expect report_lines(barge_with_fore_hold_from(30.0))
      .has("Aft hold + Fore hold - - - - - - LOST: sinks")

    reason = `compartments "Aft hold" and "Fore hold" have a gap of 60 mm between them`
    expect run_on(barge_with_fore_hold_from(30.06))
      == CommandResult { exit_code: 2, stderr: "hull: {reason}\n" }

    apart = report_lines(barge_with_fore_hold_from(30.5))
    expect apart.has("Aft hold 4.968 3.914 0.00 90.00 0.513 0.5194 ok")
    expect apart.has("Fore hold 3.844 5.355 0.00 90.00 0.460 0.4664 ok")
    expect apart.has("As loaded, she meets every criterion.")
  })
}

test "a pair is flooded though its walls overlap by a rounding error" with scenarios {
  compartments: List<Text> = [
    `{"name": "A", "x": [0, 6.6000000000000005]}`,
    `{"name": "B", "x": [6.6, 15]}`,
  ]
  expect_rows(DesignFile { mass: 1845.0, center: at(30.0, 0.0, 3.5), compartments }, 1, [
    "Barge,Intact,3.000,3.000,0.00,0.00,0.778,75.10,0.808,0.5650,ok",
    "Barge,A,4.816,2.160,-2.53,0.00,0.733,71.77,0.583,0.4142,ok",
    "Barge,A + B,14.878,-1.228,-15.03,0.00,0.162,25.72,0.025,0.0074,FAILS: max_trim",
    "Barge,B,4.686,2.454,-2.13,0.00,0.694,71.20,0.557,0.3902,ok",
  ])
}

test "a cofferdam parts two rooms, and a name may hold a plus if it clashes with nothing"
    with scenarios {
  file = DesignFile {
    name: "Cofferdam",
    mass: 1845.0,
    center: at(30.0, 0.0, 3.3),
    compartments: [
      `{"name": "Fuel + lube", "x": [13, 20]}`,
      `{"name": "Dam", "x": [20, 20.04]}`,
      `{"name": "Hold", "x": [20.04, 29]}`,
    ],
  }

  expect_rows(file, 0, [
    "Cofferdam,Intact,3.000,3.000,0.00,0.00,0.978,80.99,0.938,0.7235,ok",
    "Cofferdam,Fuel + lube,3.962,2.848,-1.06,0.00,0.873,79.50,0.766,0.5919,ok",
    "Cofferdam,Fuel + lube + Dam,3.968,2.848,-1.07,0.00,0.872,79.48,0.764,0.5910,ok",
    "Cofferdam,Dam,3.004,3.000,0.00,0.00,0.977,80.99,0.937,0.7229,ok",
    "Cofferdam,Dam + Hold,3.791,3.223,-0.54,0.00,0.836,79.07,0.726,0.5594,ok",
    "Cofferdam,Hold,3.786,3.223,-0.54,0.00,0.836,79.08,0.727,0.5603,ok",
  ])
}
