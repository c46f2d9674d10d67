// The designs in examples/, and what README.md shows of them.
import server/scenarios { run_command }
import ../damage
import ../design
import ../main { csv_heading, expect_lines, squeezed, with_tool }

const readme: [u8] = embed "../../README.md"
const barge: [u8] = embed "../../examples/barge.json"

test "README.md shows the example barge, and the whole of her report" with scenarios {
  with_tool(() => {
    result = run_command("-", input: barge.utf8_lossy())
    expect result.exit_code == 0
    expect readme.contains("```json\n{barge.utf8_lossy()}```\n")
    expect readme.contains("```text\n{result.stdout}```\n")
  })
}

const coaster: [u8] = embed "../../examples/coaster.json"

test "the example's damage table floods each compartment and adjoining pair once" {
  ship = design.read(coaster)
  names = damage.cases(ship.hull, ship.compartments).map(case => case.name(ship.compartments))
  expect names == [
    "Intact",
    "Aft peak",
    "Aft peak + Engine room",
    "Engine room",
    "Engine room + Hold 3",
    "Hold 3",
    "Hold 3 + Hold 2",
    "Hold 3 + Wing S",
    "Hold 3 + Wing P",
    "Hold 2",
    "Hold 2 + Wing S",
    "Hold 2 + Wing P",
    "Hold 2 + Hold 1",
    "Wing S",
    "Wing S + Hold 1",
    "Wing P",
    "Wing P + Hold 1",
    "Hold 1",
    "Hold 1 + Fore peak",
    "Fore peak",
  ]
}

const tanker: [u8] = embed "../../examples/tanker.json"

test "the example tanker passes, with the figures that README.md shows" with scenarios {
  set_time_limit(120s)

  with_tool(() => {
    expect_lines(squeezed(run_command("-", input: tanker.utf8_lossy()).stdout), [
      "Weight 1164.562 t, in water of 1.025 t/m3",
      "Free surface 0.433 m, already counted in GM",
      "Cargo 2 S 98.0 196.454 24.500 2.470 2.480 84.6",
      "As loaded, she meets every criterion.",
    ])
  })
}

test "the example tanker's rows begin as README.md shows" with scenarios {
  name = `"50 m bunker tanker, part loaded"`
  with_tool(() => {
    expect run_command("- --csv", input: tanker.utf8_lossy()).stdout.lines()[..3] == [
      csv_heading,
      "{name},Intact,2.555,3.053,0.57,0.00,1.526,60.52,0.962,0.6795,ok",
      "{name},Aft peak,2.868,2.869,0.00,0.00,1.350,53.72,0.869,0.5457,ok",
    ]
  })
}
