# Reviews

## 2027-01-09, at 6bebc5d

### What was tried
- About 29,000 intact and damaged cases against a separately written slicing model: boxes, twisted
  and blended hulls, catamarans, steps, tanks, openings and lolls, with random and with round
  numbers. The differences that were followed up came from the model's own steps, but for bug 1.
  Those at steep trims, near 90 degrees of heel or with no reserve of buoyancy weren't pursued.
- 700 generated designs, with `--csv` against the damage table and the exit code. For those without
  tanks, the highest KG was tried at its figure, a millimeter higher and 25 heights above. All agreed.
- Odd names, repeated members, a file that's cut short, doubled or empty, extreme masses and heights,
  gaps at the edges of 5 and 50 cm, and a full or closed output. Nothing panicked.
- Large ships: 177 damage cases, 20 slack tanks, and 300 sections of 200 points. Each report took
  under 15 s, and each `--csv` under 1 s.

### Bug 1: a lolling ship can be judged from an unstable balance, and so wrongly pass or fail

```json
{"name": "Loll",
 "sections": [{"x": 0, "half": [[5, 0], [6, 3], [6, 7]]},
              {"x": 60, "half": [[5, 0], [6, 3], [6, 7]]}],
 "weights": [{"name": "All", "mass": 1870, "x": 30, "y": 0.0002, "z": 5.587}],
 "compartments": [{"name": "Hold", "x": [24, 36]}]}
```

**Right answer.** With Hold flooded she lolls 18.67 degrees to starboard, and her other loll is 18.5
to port. NOTES.md says that she's "judged from her loll on each side". The model gives a range of
25.95, a GZ of 0.151 and an area of 0.0335 on her worse side, which is "ok" and exit 0. The program
gives nearly those with `y` 0.0003, or with `z` 5.588.

**What it did.** `--curves` says "in a loll that can flop over: 6.14 deg to port". She can't rest
there: just past it her lever pushes her on to port (0.0024 m at 10 degrees, 0.0039 m at 15). The
port curve is that one point, and it exits with 1:

    Loll,Hold,3.343,3.343,0.00,18.67,-0.007,0.00,0.000,0.0000,FAILS: min_range

**It can also pass a ship that floods.** Add these members:

```json
"openings": [{"name": "Port vent", "x": 10, "y": -6, "z": 5}],
"intact_criteria": {"min_gm": 0.15}, "damage_criteria": {"max_heel": 25}
```

The vent goes under at 15.3 degrees to port, on the way to her other loll, so NOTES.md has her fail.
At `z` 5.588 the program does say `"Port vent" goes under as she flops over`. At 5.587 it says "ok"
and "As loaded, she meets every criterion", and exits with 0.

The wrong failure was seen in 59 loadings of a search among barges with a chine or a knuckle, whose
GM with the hold flooded was -0.001 to -0.03 m and whose weight was up to 2 mm off the centerline.

### Bug 2: a short curve's greatest lever and area come out too low, even for a box

```json
{"name": "Deep barge",
 "sections": [{"x": 0, "half": [[15, 0], [15, 4]]}, {"x": 90, "half": [[15, 0], [15, 4]]}],
 "weights": [{"name": "All", "mass": 10516.5, "x": 45, "z": 8}],
 "intact_criteria": {"min_lever": 0.255}}
```

**Right answer.** README.md says that flat plating gives exact figures. In steps of 0.005 degrees,
the greatest lever is 0.2557 m, at 1.67 degrees, and the area is 0.0153, so she passes.

**What it did.** It gives 0.251 m and 0.0149, "FAILS intact: min_lever", and a highest KG of 7.893 m.
With `mass` 10793.25 and `z` 12 it gives 0.051 m and 0.0006, for 0.075 m and 0.0011. Each error that
was seen is on the safe side, and is small unless the freeboard is very low.

### For the owner to decide
Each was tried. All but the first and the last are gaps that README.md or NOTES.md already named.
- **Should the report warn when a KG below the highest fails?** Bug 1's design gets a highest KG of
  5.592 m with no warning, yet fails at 5.580 to 5.586 m and at 5.589 to 5.591 m, where she has a
  small loll with little range. Only a failure at the keel is warned of.
- **Should a tiny compartment excuse a narrow gap?** In a 60 x 10 x 6 m box of 1845 t with a KG of
  3.5 m, compartments at x 0 to 6 and 6 to 15 fail as a pair. Start the second at 6.1 and put a 10 cm
  cube in the gap, and the pair isn't tried: she passes, with no warning.
- **Should the rows of `--csv` carry the blending warning?** A wedge bow on that box gave a GM of
  -0.011 m blended and -0.211 m joined. A saved file shows no sign of which it rests on. If standard
  error is full or closed, the warning is lost, and the rows are printed as usual.
- **Should a stretch that crosses itself away from halfway be refused?** The halves
  `[[0,0],[1,2],[1,0],[1,5],[0,6]]` and `[[0,0],[5,0],[4,5],[2,3],[0,6]]` get figures and "ok" with no
  warning, though the section a quarter of the way along is refused.
- **Should `--csv` guard a name such as `=1+1`?** It's written as it is, so someone else's design can
  put a formula in your spreadsheet.
- **Should names that make two rows alike be refused?** A compartment called `Intact`, or one called
  `A + B` beside the pair A and B, gives two rows with one case name, which a lookup would confuse.
