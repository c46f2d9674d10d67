# Notes

## Open questions
- **Has a ship a second loll if the crest on her high side is further from upright than her rest?**
  She's taken to have none. Her curve to that side runs from her rest and ends at the crest, so a
  balance beyond it gets no credit, and an opening that goes under beyond it doesn't fail her.

## Rules that must always hold
1. Drafts are printed only for a position in which buoyancy balances weight.
2. A case with no floating balance is reported as lost, without drafts.
3. No stability is credited beyond the angle at which an unsealed opening goes under.
4. Each compartment and each adjoining pair is flooded exactly once in the damage table, under a
   name that no other case has. In a design that's accepted, any two compartments that share a wall
   adjoin, however that wall was rounded.
5. Loaded to the highest center of gravity that's printed, the ship meets every criterion, and a
   millimeter higher she doesn't.
6. A design that makes no sense is refused with the reason, and never given numbers.
7. Adding a section that lies on the straight lines of a joined stretch changes no figure, beyond
   rounding and the allowance for twist, unless the stretch crosses itself.
8. A hull made only of unchanging stretches and steps has the same figures, joined or blended.
9. No report rests on a blended stretch without saying so.
10. No liquid is gained or lost as she heels or trims. It leaves only when its own tank is flooded.
11. Until it's flooded, a full tank floats her exactly as a solid weight at its center would.
12. A design with no liquid pays nothing for tanks, in its report or in time.
13. Any figure or result that's in both the rows of `--csv` and the full report is the same in both.
14. `--csv` changes no report that's printed without it. With it, standard output holds only rows.
15. A tie fore and aft costs all credit from there on, however slight the trim.
16. A lolling ship is judged only from lolls at which she can really rest, and fails if an opening
    goes under on the way between them.
17. No credited lever is greater than the one that's judged as her greatest on that side.

## Other rules
- A design that lists no criteria is judged by the defaults in README.md.
- Every unsealed opening counts in every case, even if its own compartment is flooded.
- A ship that balances with an unsealed opening under isn't lost. She has drafts, gets no credit,
  and fails.
- An opening that's under only between upright and her list ends just the curve that leads there.
- A ship is let go from upright. She's lost if she sinks, or if she would roll or pitch past 89
  degrees, even if she could float upside down or on end. A reserve of buoyancy under a millionth
  counts as none.
- A ship that balances isn't lost, even if her lever is righting for only part of a degree.
- Whatever the criteria, a case fails if it's lost or has an unsealed opening under water at rest.
  An opening that's exactly at the surface is under, and at rest so is one within 0.001 mm of it.
- An opening that dips and comes out again ends the credit, even if it's under for only part of
  a degree.
- Stability that returns after the lever has vanished gets no credit.
- A lolling ship is judged from her loll on each side, and fails if either puts an opening under. If
  nothing favors a side, her drafts are given for starboard, or for port if she'd be lost to
  starboard. A lever doesn't favor a side if it could come just from cutting her compartments from
  twisted plating, which is seldom over a tenth of a millimeter.
- A side's credit is said to be lost "at rest" only if her printed rest is unsafe, and then that's
  the fault that's named. Otherwise it's lost "as she flops over".
- If she's unstable fore and aft, with nothing to favor either end, her drafts are given bow down, or
  stern down if she'd go down by the bow. She gets no credit past that tie, so if it comes at or
  before her rest, she fails.
- A curve ends where she lurches, which is where her trim jumps by over a degree. If she would lurch
  as she flops from one loll to the other, she gets no credit on that side.
- She goes down by one end if she has no trim at a heel of 0.0001 degrees, even with one upright.
- Criteria are judged on unrounded figures, so one that prints as its limit may fail.
- GM is taken at the slightest heel to the worse side, which matters only if the waterline or a
  liquid's surface is at a flat deck or floor, to about a hundredth of a millimeter.
- A tank's liquid lies under one surface, parallel to the sea, even if the tank is in separate
  pieces. In a blended stretch, the tank is blended as the hull is.
- A tank holds nothing if its fill or its permeability is 0, or it's no bigger than a cubic
  millimeter. Any other is listed, however little it holds, and only a fill of exactly 1 is full.
- The Tanks table and the "Free surface" line are for no heel and no trim. GM counts the surfaces as
  they lie at her real trim. If a surface is exactly at a ledge, the table gives the greater moment.
- A flooded tank loses all of its liquid, even if it's above the sea.
- Compartments adjoin if they share some area of bulkhead or deck inside the hull. Walls drawn up to
  5 cm apart count as one, unless other compartments fill the gap. So do walls that overlap by a
  cubic millimeter of hull or less, and any more is refused. Meeting along an edge isn't enough, nor
  is overlapping in open water.
- Two outlines that link the same points into different shapes count as blended. So do two of the
  same shape, if one has a point that the other lacks. Stretches within a nanometer are equally long.
- Halves that would turn inside out are blended, with the warning.
- A stretch that crosses itself, but not halfway along, is joined, and the crossed part counts
  against her buoyancy. Adding a section there may bring a warning or a refusal.
- Any compartment in a narrow gap shows that the gap is meant, however little of it that takes up.
- A gap's width is rounded to the nearest millimeter, with a half going up. Open water, as between
  a catamaran's hulls, isn't a gap.
- A design is refused if an outline crosses itself, or if compartments overlap, share a name or lie
  outside the hull. So is one with an unknown member, a coordinate beyond 10 km, a mass that's
  negative or over 1e12 t, or a water density outside 0.1 to 20.
- KG is the whole intact ship's, with her liquids as they lie at no heel and no trim. The highest KG
  moves only `weights`, straight up or down, even if that takes them below the keel.
- The highest KG is in whole millimeters. The search tries the present KG and 20 even steps from the
  keel to a height at which she's lost. From the top down, it halves each gap unless a case has the
  same fault at both ends. So it could miss a passing band that has the same fault above and below
  it.
- If rounding prevents a balance at any heel or KG that's tried, the design gets no report. That can
  happen when a flooded tank's liquid was all but a few kilograms of her weight. `--csv` tries only
  her own KG, so it may give rows for a design that gets no full report.
- If she fails with her KG at the keel but passes higher up, the report warns of it.
