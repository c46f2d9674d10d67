# How a Hull Floats

This command tells a hull's designer how a ship will sit in the water and how well she resists
capsizing. You give it her cross-sections, weights, watertight compartments and openings. It floats
her intact, and then with each compartment and each adjoining pair of them flooded. It says whether
she meets your criteria, and how high her center of gravity may be.

## A first report

examples/barge.json is a box 60 m long, 10 m wide and 6 m deep, with two compartments and a vent:

```json
{
  "name": "Barge",
  "sections": [
    {"x": 0, "half": [[5, 0], [5, 6]]},
    {"x": 60, "half": [[5, 0], [5, 6]]}
  ],
  "weights": [{"name": "Everything", "mass": 1845, "x": 30, "z": 3.5}],
  "compartments": [
    {"name": "Store", "x": [18, 24]},
    {"name": "Hold", "x": [24, 36], "permeability": 0.6}
  ],
  "openings": [{"name": "Vent", "x": 30, "z": 6.5}]
}
```

Build the command, and run it on that file:

```sh
stet build
tmp/main examples/barge.json
```

It prints this report:

```text
Barge

Loading
  Weight             1845.000 t, in water of 1.025 t/m3
  Center of gravity  x 30.000 m, y 0.000 m, z 3.500 m (KG)

Intact
  Draft       3.000 m aft, 3.000 m midships, 3.000 m forward
  Trim        none
  Heel        none
  GM upright  0.778 m

  Righting levers, to either side
  Heel deg   GZ m
      0.00  0.000
      5.00  0.069  ###
     10.00  0.143  #######
     15.00  0.227  ###########
     20.00  0.329  ################
     25.00  0.456  #######################
     30.00  0.620  ###############################
     35.00  0.768  ######################################
     40.00  0.808  ########################################
     45.00  0.778  #######################################
     50.00  0.703  ###################################
     55.00  0.596  ##############################
     60.00  0.467  #######################
     65.00  0.322  ################
     70.00  0.166  ########
     75.00  0.003
     75.10  0.000
  Credit ends here: the lever vanishes.

  Criterion                Worse side    Required
  GM upright               0.778 m       at least 0.15 m       ok
  Area to 30 deg           0.1330 m rad  at least 0.055 m rad  ok
  Area to 40 deg           0.2639 m rad  at least 0.09 m rad   ok
  Area from 30 to 40 deg   0.1308 m rad  at least 0.03 m rad   ok
  Greatest GZ from 30 deg  0.808 m       at least 0.2 m        ok
  Angle of greatest GZ     39.97 deg     at least 25 deg       ok
  Trim at rest             0.00 deg      at most 10 deg        ok

Damage
  Flooded       Aft m  Fwd m  Heel deg  Range deg   GZ m  Area m rad  Result
  Store         3.622  3.027      0.00      73.25  0.675      0.4648  ok
  Store + Hold  4.178  3.490      0.00      68.33  0.448      0.3134  ok
  Hold          3.409  3.409      0.00      72.70  0.641      0.4390  ok

  Required of each case
  Heel at rest          at most 25 deg
  Trim at rest          at most 10 deg
  Range of stability    at least 20 deg
  Greatest GZ           at least 0.1 m
  Area under the curve  at least 0.0175 m rad

Highest center of gravity (KG)
  Intact              4.082 m  Above it, she fails intact: min_area_to_30
  Intact and damaged  4.082 m  Above it, she fails intact: min_area_to_30

As loaded, she meets every criterion.
```

## How to read the report

The barge floats level at 3 m, and would right herself from a heel of up to 75 degrees. She meets
every criterion, even with both compartments flooded, and would do so with her center of gravity
raised from 3.5 m to 4.082 m. The report and this page use these words:

- A **draft** is the water's height above the baseline, on the centerline. Drafts are given at the
  first section, at the last, and halfway between.
- **Trim** is her tilt fore and aft, and **heel** is her tilt to one side. In the damage table, a
  positive heel is to starboard. Her **rest** is where she settles if she's let go from upright.
- **KG** is the height of her center of gravity above the baseline.
- The **righting lever**, or **GZ**, is the sideways distance between her weight and her buoyancy
  when she's heeled. The longer it is, the harder she's pushed back. Her **curve** is that lever at
  each heel, from rest to each side, with her trim left free. A full bar of 40 marks is her greatest
  lever to either side.
- **GM**, the metacentric height, is how fast the lever grows as she first heels from upright, in
  meters per radian. If it's negative, she can't stay upright.
- **Credit** is the part of the curve that counts toward the criteria, and her **range** is its
  length in degrees. It ends where an unsealed opening goes under, the lever vanishes, she turns
  unstable fore and aft or goes down by one end, or she reaches 90 degrees. The greatest lever and
  its angle are those of the whole credited curve, and may fall between two printed angles.
- A **loll** is the heel at which a ship with a negative GM comes to rest. If she's pushed back past
  upright, she may **flop over** to a loll on her other side. So a lolling ship that's safe at her
  printed rest may still fail "as she flops over", which is at that other loll or on the way there.
- A **tie** is an unstable balance from which nothing favors either way out. In a tie between her
  sides, she's judged from her loll on each. A tie fore and aft ends her credit.
- A **case** is the intact ship, or the ship with one compartment or one pair flooded. A case with
  no floating balance is **lost**, and gets no drafts.

## Other ways to run it

    tmp/main examples/coaster.json             # a ship with a shaped hull
    tmp/main examples/coaster.json --curves    # also each damaged case in full, with its curve
    tmp/main examples/tanker.json              # a ship with liquids in her tanks
    tmp/main examples/tanker.json --csv        # a row for each case, for a spreadsheet

The command exits with 0 if the ship as loaded meets every criterion, 1 if she doesn't, 2 if the
design can't be used, and 3 if the report can't be written, or 141 if that's because a pipe was
closed. A design named `-` is read from standard input.

## How far to trust it

It's proved that no point of a curve has an unsealed opening under water, that each compartment and
each pair that's found to adjoin is flooded exactly once, and that a lost case has no figures in the
damage table. It's also proved that she passes at the highest KG that's found, and fails a millimeter
higher. That buoyancy balances weight at her rest is checked on every run.

The geometry is only tested. That includes the volume under a waterline, finding which compartments
adjoin, and the figures that are printed. [The last section](#whats-proved-and-whats-only-tested)
says exactly where the proofs stop. To run them and the tests, use `stet prove --thorough` and
`stet test --thorough --scripts`.

## Writing a design

A design is a JSON file. Its units are meters, tonnes and degrees. x runs forward, y to starboard,
and z up from the baseline. The barge's sections could also be drawn whole, and she could have a
double bottom and criteria of her own:

```json
"sections": [
  {"x": 0, "outline": [[-5, 0], [5, 0], [5, 6], [-5, 6]]},
  {"x": 60, "outline": [[-5, 0], [5, 0], [5, 6], [-5, 6]]}
],
"compartments": [
  {"name": "Hold", "x": [24, 36], "z": [1, 6], "permeability": 0.6},
  {"name": "Double bottom", "x": [24, 36], "z": [0, 1]}
],
"damage_criteria": {"max_heel": 15, "min_range": 20}
```

| Member | What it holds |
|-|-|
| `name` | The report's title. |
| `water_density` | Optional. In t/m3, and 1.025 by default. |
| `sections` | Two or more, from aft to fore, around all that's watertight. Each has `[y, z]` points, either as a whole `outline` or as a starboard `half` from keel to deck, which is mirrored. Two sections at one x make a step. |
| `weights` | Each has a `name`, a `mass` and a center. `y` is 0 by default. |
| `compartments` | Optional. Each is the part of the hull within ranges of `x`, `y` and `z`. Leave out `y` or `z` for the whole breadth or depth. `permeability` is the share that water can fill, 0.95 by default. With a `liquid`, it's a tank. |
| `openings` | Optional. Each is one named point, and isn't mirrored. `y` is 0 by default. With `"sealed": true` it lets no water in. |
| `intact_criteria`, `damage_criteria` | Optional. Any of the criteria below, which then replace that whole column of defaults. |

## Criteria

A design that gives no criteria is judged by these defaults.

| Criterion | Intact | Damaged | What's measured, on the ship's worse side |
|-|-|-|-|
| `min_gm` | 0.15 | | GM when upright |
| `min_area_to_30` | 0.055 | | The area under the curve from rest to 30 degrees, in meter-radians |
| `min_area_to_40` | 0.09 | | The same, to 40 degrees |
| `min_area_30_to_40` | 0.03 | | The same, from 30 to 40 degrees |
| `min_lever_from_30` | 0.2 | | The greatest lever at 30 degrees or more |
| `min_peak_angle` | 25 | | The angle of the greatest lever |
| `max_heel` | | 25 | The heel at rest |
| `max_trim` | 10 | 10 | The trim at rest, in degrees |
| `min_range` | | 20 | The degrees from rest to the end of the curve |
| `min_lever` | | 0.1 | The greatest lever |
| `min_area` | | 0.0175 | The area under the whole curve |

The intact defaults follow the general criteria of the IMO's 2008 code, except for `max_trim`, which
isn't the IMO's. That and the damage defaults are this program's own, and aren't any authority's rule.

No criterion asks for freeboard. A ship with no openings can pass with her deck at the water, though
a few more kilograms would sink her.

## Flooding

A flooded compartment stops giving buoyancy and adds no weight, which is the method of lost buoyancy.
`weights` don't shift, so enter fuel and ballast as tanks.

Compartments whose walls are up to 5 cm apart adjoin, and from 50 cm they don't. A gap between those
may be a slip that hides a pair, so the design is refused unless there's a compartment in it.
That has a limit: any compartment there shows that the gap is meant, however little of it that takes
up, and the two on either side are then not a pair. An overlap is refused too, unless it's only a
cubic millimeter or less, as from a script's rounding. That counts as a shared wall.

A pair's case is called `A + B`, with its compartments in the file's order. A design is refused if
two cases, counting `Intact`, would have exactly the same name. A name such as `Fuel + lube` is fine
if it clashes with nothing.

## Tanks

A compartment with a `liquid` is a tank:

```json
{"name": "Cargo 3 S", "x": [11, 20], "y": [0, 5], "liquid": {"density": 0.85, "fill": 0.3}}
```

Its capacity is its volume within the hull times its permeability. `fill` is the share of that
capacity that's liquid, from 0 to 1, and `density` is in t/m3, from 0.1 to 20. Both are needed. The
liquid's mass is added to `weights`, so don't list it there too. A tank that holds nothing is just a
compartment.

- **The liquid moves.** At every heel and trim it keeps its volume and lies under one surface,
  parallel to the sea, in the tank's real shape. Every figure counts that, intact and damaged. A
  full tank acts as a solid weight.
- **A flooded tank loses all of its liquid,** and is open to the sea like any compartment. She may
  then rise, or list away from the damage. The other tanks keep theirs.
- **KG** is the whole intact ship's, with her liquids as they lie at no heel and no trim, and with
  no allowance for free surface. To find the highest KG, only `weights` are moved. Both limits are
  this intact KG, even if the case that sets one has lost liquid.

examples/tanker.json is a small tanker with seven slack tanks, which are tanks that are partly full.
After its title, her report begins:

    Loading
      Weight             1164.562 t, in water of 1.025 t/m3
      Center of gravity  x 25.191 m, y 0.000 m, z 2.561 m (KG)
      Free surface       0.433 m, already counted in GM

    Tanks
      Tank       Fill %   Mass t     x m     y m    z m  Free surface t m
      Cargo 3 S    30.0   53.809  15.500   2.403  0.794              75.7
      Cargo 3 P    30.0   53.809  15.500  -2.403  0.794              75.7
      Cargo 2 S    98.0  196.454  24.500   2.470  2.480              84.6

Those figures are for no heel and no trim, and the weight and center include the liquids. A tank's
free surface moment is density times permeability times the second moment of its surface, about a
fore-and-aft line through that surface's center. "Free surface" is their sum, divided by her weight.
Don't take it off GM again. It's no guide to larger angles, since a surface narrows when it meets
its tank's top or bottom.

Very long tanks have a limit. One that's nearly as long as the ship, of a liquid that's denser than
the sea, can leave her unstable fore and aft at no trim, even if it's almost full or almost empty.
If nothing favors an end, that's a tie fore and aft, which costs all credit however slight the trim.
She fails with "she is unstable fore and aft at rest", even where her trim prints as none.

## Between sections

A stretch is the hull between two neighboring sections at different x, and its plating is the
surface that runs from one to the other.

- If both are a `half` with the same number of points, they're **joined**: each point runs in a
  straight line to the one in the same place in the other list. Repeated points count.
  Compartments are cut from this same hull.
- Flat plating gives exact figures, except that an area under the curve may be out by 0.0002 m rad,
  or by 0.2 percent if that's more. Twisted plating may put a draft, GM or lever out by a centimeter
  at most.
- Any other stretch is **blended**: the two sections' immersed areas and moments are mixed evenly,
  as in the trapezoidal rule. So is one whose joined outline would cross itself halfway along, or
  turn inside out. Blending can overstate stability: a 60 m barge with a 15 m wedge bow gets a GM
  that's 0.2 m too high.
- Only the halfway outline is tried for a crossing. A stretch that crosses itself somewhere else is
  joined, and adding a section there may bring a warning or a refusal.
- If any are blended, a warning just before the verdict counts them and names the longest. It
  doesn't change the exit code, and leaves out a stretch whose two outlines have the same points.

To be rid of the warning, draw both sections as a `half`, from keel to deck, and repeat points in
the shorter list until they're equally long, so that keel meets keel and chine meets chine. If they
would cross halfway, match the points differently or add a section. Where the shape really does
change at once, make a step. A section that isn't symmetrical can't be joined. The example coaster
has halves of different lengths, and so gets the warning.

## Rows for a spreadsheet

`--csv` prints a short form of the report as comma-separated rows, and nothing else on standard
output. It's much quicker, since it finds no highest KG.

    tmp/main examples/tanker.json --csv > tanker.csv

That file begins:

    Design,Case,Aft m,Fwd m,Trim deg,Heel deg,GM m,Range deg,GZ m,Area m rad,Result
    "50 m bunker tanker, part loaded",Intact,2.555,3.053,0.57,0.00,1.526,60.52,0.962,0.6795,ok
    "50 m bunker tanker, part loaded",Aft peak,2.868,2.869,0.00,0.00,1.350,53.72,0.869,0.5457,ok

- After `Intact` come the damage table's cases, with its names and in its order.
- Figures are rounded as in the report. Trim is positive by the bow, and heel to starboard. GM is
  the report's "GM upright". A lost case's eight figures are empty cells.
- Range, GZ, Area and Result are as in the damage table, so they're for her worse side. The intact
  row is judged by the intact criteria.
- The rows are UTF-8, and each ends with a line feed. A cell is quoted only if it holds a comma or
  a double quote. Names are otherwise left as they are, so a spreadsheet may take one that begins
  with `=`, `+`, `-` or `@` for a formula.
- If any stretches are blended, the warning goes to standard error, and so isn't in the file.
- The exit codes mean the same. A design that's refused gets no rows, not even the first, and
  `--csv` with `--curves` is refused with 2.

## What's proved, and what's only tested

The proofs cover every design that gets a report. They take the clipping as given, so it's only
tested that it finds the right volume and center, under a waterline or inside a compartment.

### Balance
- Balance is checked on every run. At the drafts that are printed, buoyancy equals weight and acts
  through the center of gravity, to a millionth of the weight and of the hull's size. If rounding
  prevents that, the command says so and prints no report.
- It's proved that no ship is found afloat without that check. Turning her waterline into drafts is
  only tested.

### Curves and openings
These are proved:
- A curve's points run in order from rest, at most about a degree apart in heel and in trim. At each,
  she's floating with every unsealed opening above the water, and after the first her lever is
  righting.
- If a lolling ship's curve begins on her other side, her unsealed openings are dry at each step on
  the way there.
- A curve that has any points goes on to 90 degrees, unless within a billionth of a degree of its end
  an opening is under, the lever has vanished, no trim is found, her trim jumps, or there's a tie
  fore and aft.
- The range, the areas, the greatest lever and its angle take in nothing past the last point. The
  greatest lever is one that she has while she floats with her unsealed openings dry, and no point
  has a greater one.

These are only tested:
- A curve that begins on a lolling ship's other side begins at her real loll there.
- No lever between two points is greater than her greatest, the angle is that lever's, and an area's
  error is within its limit. These go by the slopes at each step's ends, so they could miss a hump
  where the curve changes its bend twice within a degree, or one that's under 0.1 mm high.
- Nothing that would end the credit happens between two points. A step is halved while the slopes at
  its ends show that an opening may dip or the lever may turn. That could miss a dip if the opening's
  height changes its bend twice within a degree, or if it's within the solver's rounding, about
  0.001 mm.

### Lost cases
These are proved:
- A ship that weighs as much as her remaining hull can displace is never found afloat, and one is
  said to sink only if her reserve of buoyancy is a millionth or less.
- One is said to capsize only if her lever gave way at each step from upright to past 89 degrees.
  Where she's unstable, a lever counts as giving way if it's within the error of cutting her
  compartments from twisted plating. Working that error out is only tested.
- She's said to go down by one end only if no trim was found, upright or as she rolled over.
- A lost case's line in the damage table has no figures.

It's only tested that no balance lies between two of those steps, that the search for a trim finds
one if there is one, and that both ways out of a tie are tried.

### The damage table
These are proved:
- There's exactly one case for the intact ship, for each compartment and for each pair that's found
  to adjoin, and there are no others. Each damaged case is made into one line under its own name.
- In a design that's accepted, no two cases have one name, and no damaged one is called `Intact`.

Finding which compartments adjoin is only tested, even if their walls are rounded. So are taking a
case's compartments out of the hull, and laying the lines out.

### The verdict and the highest KG
These are proved:
- A design passes just when every case is afloat, has a curve to both sides and meets each of its
  criteria on both.
- Her printed rest is found unsafe just when it has an unsealed opening under, or comes at or after a
  tie fore and aft.
- At each highest KG that's found, intact and with damage, she passes, and a millimeter higher she
  fails. That doesn't mean that she passes at every lower KG, so run the loading itself.
- She fails at every trial height above the highest KG, and the answer is "none" only if she fails at
  them all. The trials are 20 even steps from the keel to a height at which she's lost, and her
  present KG, rounded down to a millimeter, if it's below that height.

These are only tested:
- GM is right, and each criterion reads the right figure from a case.
- The verdict becomes the report's last line and the exit code, and a loss of credit is rightly
  worded as "at rest" or "as she flops over".
- No other KG above the highest passes. From the top down, the search halves the gap between two
  trials unless a case has the same fault at both ends. So it could miss a passing band that has the
  same fault above and below it.

### Liquids
It's checked on every run that wherever she's found to float, each slack tank has its liquid's volume
under a surface that's parallel to the sea, to a millionth of the tank and a cubic millimeter.

These are proved:
- No rest and no point of a curve is accepted without that check.
- A damaged case has just the tanks that aren't flooded, each with all that it held. If it floods no
  tank, her load is unchanged. Trying another KG changes nothing in any tank.
- If all her tanks are full, they add nothing to the forces on her but their weight.

The rest is only tested. That's which compartments are tanks, each liquid's mass and center, her
weight and center with it and once it's lost, the turning effect of its shift, a full tank among
slack ones, and the free surface moments.

### Stretches
It's proved that if any stretch is found to be blended, the warning is the full report's last
paragraph but one.

Finding which are joined or blended is only tested, and so are the warning's figures. It's also only
tested that flat plating is exact, that twisted plating is within a centimeter, and that a section on
a joined stretch's straight lines changes no figure.

### The rows of `--csv`
These are proved:
- The rows are made from the design as loaded, with one for the intact case and then one for each
  damaged case, in order. A lost case has no figures, and a case is "ok" just when it passes.
- A damaged case's row has the same name, figures and result as its line in the damage table.
- No highest KG is sought, and if any stretch is found to be blended, the warning is sent to standard
  error first.

It's only tested that trim, GM and the intact row agree with the full report. The heading, quoting
the cells and joining them into lines are only tested too.

### Reading the design
The range of each number is checked as it's read.

These are proved:
- A design that's accepted has some volume, and some weight besides its liquids. Each of its
  compartments is at least partly in the hull, and no two overlap there or share a name.
- It has as many compartments and openings as the file lists, and an opening is sealed just when the
  file says so. The report is given the results for that design, as loaded.
- Every two of its compartments were tried for a narrow gap, and none was found. Finding one is only
  tested.

It's only tested that the file's positions, weights and criteria are taken as written, and that a good
design is accepted. So are the other refusals, such as for an outline that crosses itself, and the
report's figures and wording.

### What the tests compare with
The tests compare with formulas for boxes, a V, a pyramid, a twisted V, a cylinder and a Wigley
hull, with mirror images, and with a slow model of a damaged hull, joined and blended, with and
without liquids, both afloat and lost.
