// Writes the design files that the tests read.
import ./space { Place }

// Unless a test says otherwise, she's a box 60 m by 10 m by 6 m in sea water, judged by the usual
// criteria. Each entry of a list, and each set of criteria, is JSON as a designer would write it.
pub data DesignFile {
  name: Text = "Barge",
  water_density: F64? = none,
  sections: List<Text> = prism("[[5, 0], [5, 6]]", 60.0),
  // Of her first weight.
  mass: F64,
  center: Place,
  more_weights: List<Text> = [],
  compartments: List<Text> = [],
  openings: List<Text> = [],
  intact_criteria: Text? = none,
  damage_criteria: Text? = none,
}

// In fresh water, 1,800 t floats the box at just 3 m.
pub const fresh = 1.0

// The sections of a hull that's the same from end to end.
pub fn prism(half: Str, length: F64) -> List<Text> {
  [0.0, length].map(x => "\{\"x\": {x}, \"half\": {half}}")
}

// Each member has a line of its own, from line 2 on. One that's none or empty is left out.
pub fn DesignFile.text(self) -> Text {
  Place { x, y, z } = @center
  weight: Text = "\{\"name\": \"all\", \"mass\": {@mass}, \"x\": {x}, \"y\": {y}, \"z\": {z}}"
  members: List<(Str, Text?)> = [
    ("name", "\"{@name}\""),
    ("water_density", @water_density.map(density => "{density}")),
    ("sections", listed(@sections)),
    ("weights", listed([weight] + @more_weights)),
    ("compartments", listed(@compartments)),
    ("openings", listed(@openings)),
    ("intact_criteria", @intact_criteria),
    ("damage_criteria", @damage_criteria),
  ]
  lines = members.filter_map(((name, value)) => value.map(json => "  \"{name}\": {json}"))
  "\{\n{lines.join(",\n")}\n}\n"
}

fn listed(entries: [Text]) -> Text? {
  if entries.is_empty() { none } else { "[{entries.join(", ")}]" }
}

// A box in fresh water, floating at 3 m with her weight at half of her depth.
pub const river_barge = DesignFile {
  water_density: fresh,
  mass: 1800.0,
  center: Place { x: 30.0, y: 0.0, z: 3.0 },
}

// The same, with a yard's own intact criteria.
pub fn judged_by(intact_criteria: Str) -> DesignFile {
  DesignFile { ..river_barge, intact_criteria }
}

// The middle fifth of the box, all of which floods.
pub const hold = `{"name": "Hold", "x": [24, 36], "permeability": 1}`

// The box goes down by the bow if the second is flooded, and sinks if both are.
pub const two_holds: List<Text> = [
  `{"name": "Middle", "x": [24, 36], "permeability": 1}`,
  `{"name": "Bow", "x": [36, 60], "permeability": 1}`,
]

// The box in sea water, with a vent on each side and only three intact criteria.
pub fn vented_barge(mass: F64, z: F64, compartments: List<Text> = []) -> DesignFile {
  DesignFile {
    mass,
    center: Place { x: 30.0, y: 0.0, z },
    compartments,
    openings: [
      `{"name": "Vent S", "x": 30, "y": 4, "z": 6.6}`,
      `{"name": "Vent P", "x": 30, "y": -4, "z": 6.6}`,
    ],
    intact_criteria: `{"min_gm": 0.15, "min_area_to_30": 0.055, "min_lever_from_30": 0.2}`,
  }
}

// The box's sections, with her last 15 m drawn in to a stem.
pub const wedge_bow: List<Text> = [
  `{"x": 0, "half": [[5, 0], [5, 6]]}`,
  `{"x": 45, "half": [[5, 0], [5, 6]]}`,
  `{"x": 60, "half": [[0, 0], [0, 6]]}`,
]
