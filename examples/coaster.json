{
  "name": "60 m coaster, loaded",
  "sections": [
    {"x": 0, "half": [[0, 3.6], [2.6, 3.9], [4.2, 4.9], [4.6, 6]]},
    {"x": 3, "half": [[0, 2.2], [1.2, 2.6], [4, 3.8], [5.1, 4.9], [5.3, 6]]},
    {"x": 7, "half": [[0, 0], [0.6, 0.1], [2.4, 1.4], [5, 3], [5.7, 4.4], [5.8, 6]]},
    {"x": 12, "half": [[0, 0], [2.2, 0.1], [4.6, 1], [5.7, 2.4], [6, 4], [6, 6]]},
    {"x": 20, "half": [[0, 0], [4.6, 0], [5.6, 0.4], [6, 1.4], [6, 6]]},
    {"x": 42, "half": [[0, 0], [4.6, 0], [5.6, 0.4], [6, 1.4], [6, 6]]},
    {"x": 48, "half": [[0, 0], [3.2, 0], [4.8, 0.7], [5.5, 2], [5.8, 6.1]]},
    {"x": 53, "half": [[0, 0], [1.4, 0.1], [3, 1.1], [4, 3], [4.9, 6.4]]},
    {"x": 57, "half": [[0, 0], [0.8, 0.6], [1.7, 3], [3.1, 6.7]]},
    {"x": 60, "half": [[0, 2.5], [0.2, 5], [0.8, 7]]}
  ],
  "weights": [
    {"name": "Lightship", "mass": 620, "x": 27.5, "z": 4.6},
    {"name": "Cargo", "mass": 1050, "x": 32.5, "z": 3.7},
    {"name": "Fuel and stores", "mass": 60, "x": 12, "z": 2.5}
  ],
  "compartments": [
    {"name": "Aft peak", "x": [0, 4]},
    {"name": "Engine room", "x": [4, 13], "permeability": 0.85},
    {"name": "Hold 3", "x": [13, 21], "permeability": 0.6},
    {"name": "Hold 2", "x": [21, 38], "y": [-4.5, 4.5], "permeability": 0.6},
    {"name": "Wing S", "x": [21, 38], "y": [4.5, 6]},
    {"name": "Wing P", "x": [21, 38], "y": [-6, -4.5]},
    {"name": "Hold 1", "x": [38, 53], "permeability": 0.6},
    {"name": "Fore peak", "x": [53, 60]}
  ],
  "openings": [
    {"name": "Engine room vent, starboard", "x": 9, "y": 4.2, "z": 8.4},
    {"name": "Engine room vent, port", "x": 9, "y": -4.2, "z": 8.4},
    {"name": "Forecastle hatch", "x": 55, "z": 6.9, "sealed": true}
  ]
}
