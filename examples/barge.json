{
  "name": "Barge",
  "sections": [
    {"x": 0, "half": [[5, 0], [5, 6]]},
    {"x": 60, "half": [[5, 0], [5, 6]]}
  ],
  "weights": [{"name": "Everything", "mass": 1845, "x": 30, "z": 3.5}],
  "compartments": [
    {"name": "Store", "x": [18, 24]},
    {"name": "Hold", "x": [24, 36], "permeability": 0.6}
  ],
  "openings": [{"name": "Vent", "x": 30, "z": 6.5}]
}
