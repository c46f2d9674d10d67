# Reviews

Bugs 1 to 4 below are fixed. The owner has answered the questions: a design in which two cases would
have one name is now refused, and the rest stay as the program has them.

## 2027-01-09, at 6bebc5d

### What was tried
- About 29,000 intact and damaged cases against a separately written slicing model: boxes, twisted
  and blended hulls, catamarans, steps, tanks, openings and lolls, with random and with round
  numbers. The differences that were followed up came from the model's own steps, but for bug 1.
  Those at steep trims, near 90 degrees of heel or with no reserve of buoyancy weren't pursued.
- 700 generated designs, with `--csv` against the damage table and the exit code. For those without
  tanks, the highest KG was tried at its figure, a millimeter higher and 25 heights above. All agreed.
- Odd names, repeated members, a file that's cut short, doubled or empty, extreme masses and heights,
  gaps at the edges of 5 and 50 cm, and a full or closed output. Nothing panicked.
- Large ships: 177 damage cases, 20 slack tanks, and 300 sections of 200 points. Each report took
  under 15 s, and each `--csv` under 1 s.

### Bug 1: a lolling ship can be judged from an unstable balance, and so wrongly pass or fail

```json
{"name": "Loll",
 "sections": [{"x": 0, "half": [[5, 0], [6, 3], [6, 7]]},
              {"x": 60, "half": [[5, 0], [6, 3], [6, 7]]}],
 "weights": [{"name": "All", "mass": 1870, "x": 30, "y": 0.0002, "z": 5.587}],
 "compartments": [{"name": "Hold", "x": [24, 36]}]}
```

**Right answer.** With Hold flooded she lolls 18.67 degrees to starboard, and her other loll is 18.5
to port. NOTES.md says that she's "judged from her loll on each side". The model gives a range of
25.95, a GZ of 0.151 and an area of 0.0335 on her worse side, which is "ok" and exit 0. The program
gives nearly those with `y` 0.0003, or with `z` 5.588.

**What it did.** `--curves` says "in a loll that can flop over: 6.14 deg to port". She can't rest
there: just past it her lever pushes her on to port (0.0024 m at 10 degrees, 0.0039 m at 15). The
port curve is that one point, and it exits with 1:

    Loll,Hold,3.343,3.343,0.00,18.67,-0.007,0.00,0.000,0.0000,FAILS: min_range

**It can also pass a ship that floods.** Add these members:

```json
"openings": [{"name": "Port vent", "x": 10, "y": -6, "z": 5}],
"intact_criteria": {"min_gm": 0.15}, "damage_criteria": {"max_heel": 25}
```

The vent goes under at 15.3 degrees to port, on the way to her other loll, so NOTES.md has her fail.
At `z` 5.588 the program does say `"Port vent" goes under as she flops over`. At 5.587 it says "ok"
and "As loaded, she meets every criterion", and exits with 0.

The wrong failure was seen in 59 loadings of a search among barges with a chine or a knuckle, whose
GM with the hold flooded was -0.001 to -0.03 m and whose weight was up to 2 mm off the centerline.

### Bug 2: a short curve's greatest lever and area come out too low, even for a box

```json
{"name": "Deep barge",
 "sections": [{"x": 0, "half": [[15, 0], [15, 4]]}, {"x": 90, "half": [[15, 0], [15, 4]]}],
 "weights": [{"name": "All", "mass": 10516.5, "x": 45, "z": 8}],
 "intact_criteria": {"min_lever": 0.255}}
```

**Right answer.** README.md says that flat plating gives exact figures. In steps of 0.005 degrees,
the greatest lever is 0.2557 m, at 1.67 degrees, and the area is 0.0153, so she passes.

**What it did.** It gives 0.251 m and 0.0149, "FAILS intact: min_lever", and a highest KG of 7.893 m.
With `mass` 10793.25 and `z` 12 it gives 0.051 m and 0.0006, for 0.075 m and 0.0011. Each error that
was seen is on the safe side, and is small unless the freeboard is very low.

### For the owner to decide
Each was tried. All but the first and the last are gaps that README.md or NOTES.md already named.
- **Should the report warn when a KG below the highest fails?** Bug 1's design gets a highest KG of
  5.592 m with no warning, yet fails at 5.580 to 5.586 m and at 5.589 to 5.591 m, where she has a
  small loll with little range. Only a failure at the keel is warned of.
- **Should a tiny compartment excuse a narrow gap?** In a 60 x 10 x 6 m box of 1845 t with a KG of
  3.5 m, compartments at x 0 to 6 and 6 to 15 fail as a pair. Start the second at 6.1 and put a 10 cm
  cube in the gap, and the pair isn't tried: she passes, with no warning.
- **Should the rows of `--csv` carry the blending warning?** A wedge bow on that box gave a GM of
  -0.011 m blended and -0.211 m joined. A saved file shows no sign of which it rests on. If standard
  error is full or closed, the warning is lost, and the rows are printed as usual.
- **Should a stretch that crosses itself away from halfway be refused?** The halves
  `[[0,0],[1,2],[1,0],[1,5],[0,6]]` and `[[0,0],[5,0],[4,5],[2,3],[0,6]]` get figures and "ok" with no
  warning, though the section a quarter of the way along is refused.
- **Should `--csv` guard a name such as `=1+1`?** It's written as it is, so someone else's design can
  put a formula in your spreadsheet.
- **Should names that make two rows alike be refused?** A compartment called `Intact`, or one called
  `A + B` beside the pair A and B, gives two rows with one case name, which a lookup would confuse.

## 2027-01-09, second review, at 1b7a29a

The code hasn't changed since the first review, so its two bugs are still open.

### What was tried
- What the first review left: 15,700 cases against a new, exact model of flat-plated hulls, with 2,100
  trimmed over 15 degrees and 300 heeled over 70. They included docks, hoppers, catamarans, spars and
  columns on pontoons. The only faults were bugs 1 and 2. Two tall boxes showed bug 1, one with its
  weight 5 cm off the centerline, so that isn't confined to 2 mm.
- 5,700 loadings with the waterline near a deck, little GM, or tanks nearly full or empty. The eight
  differences were at the model's own limits: a range of 0.05 degrees or less, or a trim near 89.
- 72,000 cases, each mirrored both ways and moved, or reordered, redrawn backward and given an extra
  section. Seven differed, all failing either way: five only in which loll is printed, and two
  at heels near 80 degrees or more, which weren't traced.
- The highest KG of 2,000 designs, with tanks and with odd criteria, tried just under its figure and
  at 29 heights above. All agreed, and none was stopped by rounding.
- The pairs of 3,000 randomly divided hulls, against sampling. With exact walls, none was missing.
- Nulls and wrong types, fills a hair from 0 and 1, neutral cylinders, a byte-order mark, UTF-16, a
  link, a pipe, a folder, and repeated runs on one core and on four. Nothing panicked or varied.

### Bug 3: a pair is left out of the damage table if its walls overlap by a rounding error

```json
{"name": "Barge",
 "sections": [{"x": 0, "half": [[5, 0], [5, 6]]}, {"x": 60, "half": [[5, 0], [5, 6]]}],
 "weights": [{"name": "All", "mass": 1845, "x": 30, "z": 3.5}],
 "compartments": [{"name": "A", "x": [0, 6.6000000000000005]}, {"name": "B", "x": [6.6, 15]}]}
```

6.6000000000000005 is what a script writes for `3 * 2.2`.

**Right answer.** A and B share a whole bulkhead, and SPEC.md has each adjoining pair flooded exactly
once. Together they trim her 15.03 degrees by the stern, so she fails, has no highest KG with damage,
and exits with 1. The program says just that if A ends at 6.6 or at 6.599999999999999:

    Barge,A + B,14.878,-1.228,-15.03,0.00,0.162,25.72,0.025,0.0074,FAILS: max_trim

**What it did.** It accepts the design, and lists A and B but not `A + B`, in the report and in
`--csv`. With no warning, it gives a highest KG of 4.082 m "Intact and damaged", says "As loaded, she
meets every criterion", and exits with 0.

It's the same at 6.600000000001, and across a deck or a fore-and-aft wall. At 6.6000000001 the design
is refused for an overlap. A script meets it easily: ten holds written as `[i * s, i * s + s]` lost at
least one pair for 42 of the 91 lengths `s` from 3.0 to 12.0 m.

### Bug 4: with two humps in her curve, a ship can wrongly pass `min_peak_angle`

This is akin to bug 2, but it's on the unsafe side, and her curve isn't short.

```json
{"name": "Trunk barge",
 "sections": [{"x": 0, "half": [[12, 0], [12, 5], [4.8, 5], [4.8, 13]]},
              {"x": 80, "half": [[12, 0], [12, 5], [4.8, 5], [4.8, 13]]}],
 "weights": [{"name": "All", "mass": 9053, "x": 40, "z": 6.49}]}
```

**Right answer.** Her plating is flat, so README.md promises exact figures. In steps of 0.005 degrees,
her greatest lever is 0.2739 m at 3.51 degrees, and her second hump is 0.2717 m at 34.3. So she fails
the default of 25 degrees, and her highest KG is 6.485 m.

**What it did.** It gives "Angle of greatest GZ 34.29 deg", "ok", a highest KG of 6.491 m, and exit 0.
It finds the 3.51 degrees only from `z` 6.492.

Of 340 such barges, 14 failed that criterion at their printed highest KG, which breaks rule 5 in
NOTES.md. The KG was never more than 6 mm too high.

### For the owner to decide
- **Is two minutes too long for a ship with many slack tanks?** One of 41 sections and 50
  compartments, with 161 damage cases, took 34 s dry on four cores. With all 50 slack, her report
  took 112 s, with nothing printed meanwhile. `--csv` took 7 s.
- **Should a ship with no freeboard pass?** A 60 x 10 x 6 m box of 3689.99 t, with a KG of 2 m and no
  openings, floats at 6.000 m and meets every criterion, though 10 kg more sinks her. No criterion
  can ask for freeboard or a reserve of buoyancy.
