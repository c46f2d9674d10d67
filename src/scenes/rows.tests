// The rows of --csv.
import csv
import server/scenarios
import ../design_file { DesignFile, fresh, river_barge, vented_barge }
import ../main { expect_rows, run_on, squeezed, with_tool }
import ../shapes { Percent, at }

test "a barge with no compartments has just the intact row" with scenarios {
  expect_rows(DesignFile { ..vented_barge(1845.0, 3.5), name: "Bare barge" }, 0, [
    "Bare barge,Intact,3.000,3.000,0.00,0.00,0.778,41.99,0.808,0.2918,ok",
  ])
}

test "the rows are in the damage table's order, with signs for trim and heel" with scenarios {
  rooms: List<Text> = [
    `{"name": "Aft void", "x": [0, 5]}`,
    `{"name": "Wing P", "x": [5, 15], "y": [-5, -3]}`,
    `{"name": "Fore void", "x": [55, 60]}`,
  ]
  file = DesignFile {
    ..vented_barge(1510.0, 3.2, rooms),
    name: "Departure",
    center: at(29.5, 0.0, 3.2),
  }

  expect_rows(file, 0, [
    "Departure,Intact,2.580,2.331,-0.24,0.00,1.423,49.34,1.179,0.6036,ok",
    "Departure,Aft void,3.654,1.823,-1.75,0.00,1.303,45.28,1.064,0.4746,ok",
    "Departure,Aft void + Wing P,4.251,1.597,-2.50,-9.21,1.150,32.92,0.772,0.2481,ok",
    "Departure,Wing P,2.890,2.225,-0.63,-6.41,1.240,40.16,0.975,0.3988,ok",
    "Departure,Fore void,2.117,3.310,1.14,0.00,1.277,45.62,1.096,0.4859,ok",
  ])
}

test "the intact row is judged by the intact criteria, and the rest by the damage criteria"
    with scenarios {
  tanks: List<Text> = [
    `{"name": "Mud S", "x": [25, 35], "y": [3, 5], "liquid": {"density": 2, "fill": 1}}`,
    `{"name": "Oil", "x": [35, 45], "liquid": {"density": 0.85, "fill": 0.4}}`,
  ]
  expect_rows(DesignFile { ..vented_barge(1300.0, 3.5, tanks), name: "Arrival" }, 1, [
    "Arrival,Intact,2.479,3.120,0.55,25.49,0.817,18.98,0.408,0.0919,FAILS: min_area_to_30",
    "Arrival,Mud S,2.207,2.850,0.61,8.72,0.820,38.24,0.674,0.2704,ok",
    "Arrival,Mud S + Oil,2.211,3.121,0.86,9.67,0.884,35.26,0.727,0.2613,ok",
    "Arrival,Oil,2.476,3.492,0.87,25.98,0.890,16.20,0.407,0.0734,FAILS: max_heel",
  ])
}

test "a cell with a comma or a double quote is quoted" with scenarios {
  rooms: List<Text> = [
    `{"name": "Store, aft", "x": [0, 9]}`,
    `{"name": "The \"long\" hold", "x": [9, 51]}`,
  ]
  file = DesignFile {
    ..vented_barge(2200.0, 3.0, rooms),
    name: "Barge 7, laden",
    openings: [`{"name": "Hatch", "x": 2, "z": 6.2}`],
  }

  expect_rows(file, 1, [
    `"Barge 7, laden",Intact,3.577,3.577,0.00,0.00,1.118,73.27,0.897,0.7438,ok`,
    `"Barge 7, laden","Store, aft",6.997,2.069,-4.69,0.00,1.118,0.00,0.000,0.0000,"FAILS: ""Hatch"" goes under at rest"`,
    `"Barge 7, laden","Store, aft + The ""long"" hold",,,,,,,,,LOST: sinks`,
    `"Barge 7, laden","The ""long"" hold",,,,,,,,,LOST: sinks`,
  ])
}

test "a lolling ship's row has her GM upright" with scenarios {
  bottom = `{"name": "Bottom", "x": [24, 36], "z": [0, 1]}`
  expect_rows(DesignFile { ..vented_barge(1845.0, 4.35, [bottom]), name: "Deck cargo" }, 1, [
    "Deck cargo,Intact,3.000,3.000,0.00,12.85,-0.072,29.14,0.284,0.0745,FAILS: min_gm",
    "Deck cargo,Bottom,3.190,3.190,0.00,0.00,0.092,40.20,0.331,0.0963,ok",
  ])
}

test "a lost case's figures are empty cells" with scenarios {
  hold = `{"name": "Hold", "x": [24, 36]}`
  expect_rows(DesignFile { ..vented_barge(4000.0, 3.0, [hold]), name: "Overloaded" }, 1, [
    "Overloaded,Intact,,,,,,,,,LOST: sinks",
    "Overloaded,Hold,,,,,,,,,LOST: sinks",
  ])
}

test "a trim or heel that rounds to zero has no sign in the rows" with scenarios {
  file = DesignFile { ..river_barge, center: at(29.9999, -0.00001, 3.0) }
  with_tool(() => {
    rows = run_on(file, "--csv").stdout
    expect rows.lines()[1].starts_with("Barge,Intact,3.000,3.000,0.00,0.00,1.278,")
  })
}

// The cells from "Aft m" to "GM m", as they're worded under a case's title in the full report.
fn rest_in_report(lines: [Text], title: Str) -> List<Text> {
  below = lines[(lines.find(title) else panic("no case called {title}")) + 1..]
  if below[0].starts_with("LOST") { return List.filled(5, "") }
  ["Draft", aft, _, _, _, _, _, fore, ..] = below[0].words().list() else panic("drafts")
  ["GM", "upright", gm, "m"] = below[3].words().list() else panic("a GM")
  [aft, fore, signed_angle(below[1]), signed_angle(below[2]), gm]
}

fn signed_angle(line: Str) -> Text {
  match line.cut(',').0.words().list() {
    [_, "none"] => "0.00"
    [_, size, "deg", "by", "the", "bow"] | [_, size, "deg", "to", "starboard"] => size
    [_, size, "deg", "by", "the", "stern"] | [_, size, "deg", "to", "port"] => "-{size}"
    else => panic("no angle in {line}")
  }
}

type Offset = Int where -5 <= it <= 5

test "what's in both the rows and the full report is the same in both" (
  mass: Percent,
  height: Percent,
  fill: Percent,
  ahead: Offset,
  aside: Offset,
) with scenarios {
  liquid = "\"liquid\": \{\"density\": 0.9, \"fill\": {F64(fill) / 100.0}}"
  file = DesignFile {
    water_density: fresh,
    mass: 1200.0 + 24.0 * F64(mass),
    center: at(30.0 + F64(ahead), F64(aside) / 20.0, 2.5 + F64(height) / 40.0),
    compartments: [
      `{"name": "Oil, \"aft\"", "x": [0, 12], "y": [-5, 1], ` + liquid + "}",
      `{"name": "Hold", "x": [12, 30]}`,
    ],
    openings: [`{"name": "Vent, S", "x": 9, "y": 4, "z": 6.2}`],
    // These make the report print the intact row's range, lever and area.
    intact_criteria: `{"min_range": 30, "min_lever": 0.3, "min_area": 0.1}`,
  }

  with_tool(() => {
    (short, full) = (run_on(file, "--csv"), run_on(file, "--curves"))
    lines = squeezed(full.stdout)
    rows = csv.rows(short.stdout, ',') catch e { panic("{e}") }
    expect short.exit_code == full.exit_code and rows.size == 5

    intact = rows[1]
    expect intact[2..7] == rest_in_report(lines, "Intact")
    if intact[10].starts_with("LOST") {
      expect full.stdout.contains("Intact\n  {intact[10]}\n")
    } else {
      for i, title in ["Range of stability", "Greatest GZ", "Area under the curve"] {
        line = lines.first_where(line => line.starts_with(title)) else panic("a criterion")
        expect line.starts_with("{title} {intact[7 + i]} ")
      }
    }

    verdict = lines.last()?.strip_prefix("As loaded, she FAILS intact: ")
    expect verdict
      == if intact[10] == "ok" {
        none
      } else {
        intact[10].replace("LOST:", "she").trim_prefix("FAILS: ") + "."
      }

    damage_table = lines[(lines.find("Damage") else panic("a damage table")) + 2..]
    for i, row in rows[2..] {
      expect row[2..7] == rest_in_report(lines, "Flooded: {row[1]}")
      cells = [1, 2, 3, 5, 7, 8, 9, 10].map(at => if row[at] == "" { "-" } else { row[at][..] })
      expect damage_table[i] == cells.join(" ")
    }
  })
}
