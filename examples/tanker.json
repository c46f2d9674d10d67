{
  "name": "50 m bunker tanker, part loaded",
  "sections": [
    {"x": 0, "half": [[0, 2.2], [3.6, 2.4], [4.4, 3.2], [4.6, 5]]},
    {"x": 8, "half": [[0, 0], [4.2, 0], [5, 0.8], [5, 5]]},
    {"x": 39, "half": [[0, 0], [4.2, 0], [5, 0.8], [5, 5]]},
    {"x": 46, "half": [[0, 0], [1.8, 0], [2.7, 1], [3.4, 5.4]]},
    {"x": 50, "half": [[0, 1], [0, 1], [0, 2], [0.6, 5.8]]}
  ],
  "weights": [
    {"name": "Lightship", "mass": 410, "x": 23.5, "z": 3.6},
    {"name": "Crew and stores", "mass": 15, "x": 6, "z": 6}
  ],
  "compartments": [
    {"name": "Aft peak", "x": [0, 4]},
    {"name": "Engine room", "x": [4, 11], "permeability": 0.85},
    {"name": "Cargo 3 S", "x": [11, 20], "y": [0, 5], "liquid": {"density": 0.85, "fill": 0.3}},
    {"name": "Cargo 3 P", "x": [11, 20], "y": [-5, 0], "liquid": {"density": 0.85, "fill": 0.3}},
    {"name": "Cargo 2 S", "x": [20, 29], "y": [0, 5], "liquid": {"density": 0.95, "fill": 0.98}},
    {"name": "Cargo 2 P", "x": [20, 29], "y": [-5, 0], "liquid": {"density": 0.95, "fill": 0.98}},
    {"name": "Cargo 1 S", "x": [29, 38], "y": [0, 5], "liquid": {"density": 0.85, "fill": 0.6}},
    {"name": "Cargo 1 P", "x": [29, 38], "y": [-5, 0], "liquid": {"density": 0.85, "fill": 0.6}},
    {"name": "Pump room", "x": [38, 45]},
    {"name": "Fore peak", "x": [45, 50], "liquid": {"density": 1.025, "fill": 0.25}}
  ],
  "openings": [
    {"name": "Engine room vent, starboard", "x": 7, "y": 3, "z": 7.5},
    {"name": "Engine room vent, port", "x": 7, "y": -3, "z": 7.5}
  ]
}
