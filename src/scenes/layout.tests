// Whole reports, to the letter.
import server/scenarios { CommandResult }
import ../design_file { DesignFile, fresh }
import ../main { run_on, with_tool }
import ../shapes { at }

fn expect_report(file: DesignFile, exit_code: Int, report: Str) {
  with_tool(() => {
    expect run_on(file) == CommandResult { exit_code, stdout: "{report}\n" }
  })
}

test "a ship with a vent on each side has a curve to each" with scenarios {
  outline = `"outline": [[-5, 0], [5, 0], [5, 6], [-5, 6]]`
  file = DesignFile {
    name: "River barge",
    water_density: fresh,
    sections: [0, 60].map(x => "\{\"x\": {x}, {outline}}"),
    mass: 500.0,
    center: at(29.0, 0.0, 3.0),
    more_weights: [`{"name": "Cargo", "mass": 1150, "x": 31, "z": 3.4}`],
    openings: [
      `{"name": "Hatch", "x": 30, "y": 4.5, "z": 4, "sealed": true}`,
      `{"name": "Vent S", "x": 30, "y": 3, "z": 7}`,
      `{"name": "Vent P", "x": 30, "y": -3, "z": 7}`,
    ],
  }

  expect_report(file, 0, """
    River barge

    Loading
      Weight             1650.000 t, in water of 1 t/m3
      Center of gravity  x 30.394 m, y 0.000 m, z 3.279 m (KG)

    Intact
      Draft       2.640 m aft, 2.750 m midships, 2.860 m forward
      Trim        0.21 deg by the bow
      Heel        none
      GM upright  1.127 m

      Righting levers, to starboard
      Heel deg   GZ m
          0.00  0.000
          5.00  0.099  ####
         10.00  0.204  ########
         15.00  0.320  ############
         20.00  0.454  #################
         25.00  0.616  ########################
         30.00  0.812  ###############################
         35.00  0.975  ######################################
         40.00  1.037  ########################################
         45.00  1.023  #######################################
         50.00  0.958  #####################################
         55.00  0.857  #################################
         57.14  0.805  ###############################
      Credit ends here: "Vent S" goes under.

      Righting levers, to port
      Heel deg   GZ m
          0.00  0.000
          5.00  0.099  ####
         10.00  0.204  ########
         15.00  0.320  ############
         20.00  0.454  #################
         25.00  0.616  ########################
         30.00  0.812  ###############################
         35.00  0.975  ######################################
         40.00  1.037  ########################################
         45.00  1.023  #######################################
         50.00  0.958  #####################################
         55.00  0.857  #################################
         57.14  0.805  ###############################
      Credit ends here: "Vent P" goes under.

      Criterion                Worse side    Required
      GM upright               1.127 m       at least 0.15 m       ok
      Area to 30 deg           0.1824 m rad  at least 0.055 m rad  ok
      Area to 40 deg           0.3494 m rad  at least 0.09 m rad   ok
      Area from 30 to 40 deg   0.1669 m rad  at least 0.03 m rad   ok
      Greatest GZ from 30 deg  1.039 m       at least 0.2 m        ok
      Angle of greatest GZ     41.30 deg     at least 25 deg       ok
      Trim at rest             0.21 deg      at most 10 deg        ok

    Highest center of gravity (KG)
      Intact  4.229 m  Above it, she fails intact: min_area_to_30

    As loaded, she meets every criterion.
    """)
}

test "a ship that capsizes still has a highest KG" with scenarios {
  file = DesignFile { name: "Top heavy", mass: 1845.0, center: at(30.0, 0.0, 5.5) }
  expect_report(file, 1, """
    Top heavy

    Loading
      Weight             1845.000 t, in water of 1.025 t/m3
      Center of gravity  x 30.000 m, y 0.000 m, z 5.500 m (KG)

    Intact
      LOST: capsizes

    Highest center of gravity (KG)
      Intact  4.082 m  Above it, she fails intact: min_area_to_30

    As loaded, she FAILS intact: she capsizes.
    """)
}

test "a listing ship's curve to her high side begins at a negative angle" with scenarios {
  file = DesignFile {
    name: "Low vent",
    mass: 1845.0,
    center: at(30.0, 0.21, 2.1),
    openings: [`{"name": "Vent", "x": 30, "y": -5, "z": 4}`],
    intact_criteria: `{"min_range": 20}`,
  }

  expect_report(file, 1, """
    Low vent

    Loading
      Weight             1845.000 t, in water of 1.025 t/m3
      Center of gravity  x 30.000 m, y 0.210 m, z 2.100 m (KG)

    Intact
      Draft       3.000 m aft, 3.000 m midships, 3.000 m forward
      Trim        none
      Heel        5.48 deg to starboard
      GM upright  2.178 m

      Righting levers, to starboard
      Heel deg   GZ m
          5.48  0.000
         10.00  0.179  ####
         15.00  0.387  #########
         20.00  0.610  ###############
         25.00  0.858  #####################
         30.00  1.139  ############################
         35.00  1.399  ##################################
         40.00  1.547  ######################################
         45.00  1.619  #######################################
         50.00  1.640  ########################################
         55.00  1.622  ########################################
         60.00  1.574  ######################################
         65.00  1.502  #####################################
         70.00  1.410  ##################################
         75.00  1.301  ################################
         80.00  1.178  #############################
         85.00  1.044  #########################
         90.00  0.900  ######################
      Credit ends here: she is on her side.

      Righting levers, to port
      Heel deg   GZ m
         -5.48  0.000
         -5.00  0.018
          0.00  0.210  #####
          5.00  0.400  ##########
         10.00  0.592  ##############
         11.31  0.644  ################
      Credit ends here: "Vent" goes under.

      Criterion           Worse side  Required
      Range of stability  16.79 deg   at least 20 deg  FAILS

    Highest center of gravity (KG)
      Intact  4.292 m  Above it, she fails intact: min_range
                       Lower isn't always safe: at 0.000 m, she fails intact: min_range

    As loaded, she FAILS intact: min_range.
    """)
}

test "a ship that's lost when flooded has a highest KG only intact" with scenarios {
  file = DesignFile {
    name: "Long bow",
    mass: 1845.0,
    center: at(30.0, 0.0, 3.3),
    compartments: [`{"name": "Bow", "x": [36, 60], "permeability": 1}`],
  }

  expect_report(file, 1, """
    Long bow

    Loading
      Weight             1845.000 t, in water of 1.025 t/m3
      Center of gravity  x 30.000 m, y 0.000 m, z 3.300 m (KG)

    Intact
      Draft       3.000 m aft, 3.000 m midships, 3.000 m forward
      Trim        none
      Heel        none
      GM upright  0.978 m

      Righting levers, to either side
      Heel deg   GZ m
          0.00  0.000
          5.00  0.086  ####
         10.00  0.177  ########
         15.00  0.279  ############
         20.00  0.397  #################
         25.00  0.541  #######################
         30.00  0.720  ###############################
         35.00  0.883  ######################################
         40.00  0.936  ########################################
         45.00  0.919  #######################################
         50.00  0.856  #####################################
         55.00  0.760  ################################
         60.00  0.640  ###########################
         65.00  0.504  #####################
         70.00  0.354  ###############
         75.00  0.196  ########
         80.00  0.033  #
         80.99  0.000
      Credit ends here: the lever vanishes.

      Criterion                Worse side    Required
      GM upright               0.978 m       at least 0.15 m       ok
      Area to 30 deg           0.1598 m rad  at least 0.055 m rad  ok
      Area to 40 deg           0.3106 m rad  at least 0.09 m rad   ok
      Area from 30 to 40 deg   0.1508 m rad  at least 0.03 m rad   ok
      Greatest GZ from 30 deg  0.938 m       at least 0.2 m        ok
      Angle of greatest GZ     40.98 deg     at least 25 deg       ok
      Trim at rest             0.00 deg      at most 10 deg        ok

    Damage
      Flooded  Aft m  Fwd m  Heel deg  Range deg  GZ m  Area m rad  Result
      Bow          -      -         -          -     -           -  LOST: goes down by one end

      Required of each case
      Heel at rest          at most 25 deg
      Trim at rest          at most 10 deg
      Range of stability    at least 20 deg
      Greatest GZ           at least 0.1 m
      Area under the curve  at least 0.0175 m rad

    Highest center of gravity (KG)
      Intact              4.082 m  Above it, she fails intact: min_area_to_30
      Intact and damaged  none     Even at 0.000 m, she fails with Bow flooded: max_trim

    As loaded, she FAILS with Bow flooded: she goes down by one end.
    """)
}
