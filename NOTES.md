# Notes

## Open questions
There are none.

## Rules that must always hold
1. Drafts are printed only for a position in which buoyancy balances weight. A case with no floating
   balance is reported as lost, without drafts.
2. No stability is credited beyond the angle at which an unsealed opening goes under.
3. Each compartment and each adjoining pair is flooded exactly once in the damage table, under a
   name that no other case has. In a design that's accepted, any two compartments that share a wall
   adjoin, however that wall was rounded.
4. Loaded to the highest center of gravity that's printed, the ship meets every criterion, and a
   millimeter higher she doesn't.
5. A design that makes no sense is refused with the reason, and never given numbers.
6. Adding a section that lies on the straight lines of a joined stretch changes no figure, beyond
   rounding and the allowance for twist, unless the stretch crosses itself. A hull made only of
   unchanging stretches and steps has the same figures, joined or blended.
7. No report rests on a blended stretch without saying so.
8. No liquid is gained or lost as she heels or trims. A tank loses its liquid only when it's flooded
   itself, and then loses all of it, even if it's above the sea.
9. Until it's flooded, a full tank floats her exactly as a solid weight at its center would. A design
   with no liquid pays nothing for tanks, in its report or in time.
10. With `--csv`, standard output holds only rows. Any figure or result that's in both those rows and
    the full report is the same in both.
11. A tie fore and aft costs all credit from there on, however slight the trim, so if it comes at or
    before her rest, she fails. Her drafts are given bow down, or stern down if she'd go down by
    the bow.
12. A lolling ship is judged from her loll on each side, and only from lolls at which she can really
    rest. She fails if an opening goes under at either, or on the way between them. If the crest on
    her high side is further from upright than her rest, her curve ends there and she has no second
    loll, so a balance beyond that crest gets no credit and an opening beyond it doesn't fail her.
13. No credited lever is greater than the one that's judged as her greatest on that side.

## Other rules

### Rest and loss
- A ship is let go from upright. She's lost if she sinks, or if she would roll or pitch past 89
  degrees, even if she could float upside down or on end. One that balances isn't lost, even if her
  lever is righting for only part of a degree. A reserve of buoyancy under a millionth counts as none.
- She goes down by one end if she has no trim at a heel of 0.0001 degrees, even with one upright.
- If nothing favors a side, a lolling ship's drafts are given for starboard, or for port if she'd be
  lost to starboard. A lever doesn't favor a side if it could come just from cutting her compartments
  from twisted plating, which is seldom over a tenth of a millimeter.
- GM is taken at the slightest heel to the worse side, which matters only if the waterline or a
  liquid's surface is at a flat deck or floor, to about a hundredth of a millimeter.
- If rounding prevents a balance at any heel or KG that's tried, the design gets no report. That can
  happen when a flooded tank's liquid was all but a few kilograms of her weight. `--csv` tries only
  her own KG, so it may give rows for a design that gets no full report.

### Credit and criteria
- Every unsealed opening counts in every case, even if its own compartment is flooded. One that's
  exactly at the surface is under, and at rest so is one within 0.001 mm of it.
- A ship that balances with an unsealed opening under isn't lost. She has drafts, gets no credit, and
  fails whatever the criteria. An opening that's under only between upright and her list ends just
  the curve that leads there.
- Credit never returns once it has ended, even if an opening is under or the lever has vanished for
  only part of a degree.
- A curve ends where she lurches, which is where her trim jumps by over a degree. If she would lurch
  as she flops from one loll to the other, she gets no credit on that side.
- If her printed rest is unsafe, the fault that's named is "at rest", even if she would also fail as
  she flops over.
- Criteria are judged on unrounded figures, so one that prints as its limit may fail.
- The highest KG is in whole millimeters. It moves `weights` straight up or down, even if that takes
  them below the keel. If she fails with her KG at the keel but passes higher up, the report warns
  of it.

### Tanks
- A tank's liquid has one surface even if the tank is in separate pieces. In a blended stretch, the
  tank is blended as the hull is.
- A tank holds nothing if its fill or its permeability is 0, or it's no bigger than a cubic
  millimeter. Any other is listed, however little it holds, and only a fill of exactly 1 is full.
- GM counts the surfaces as they lie at her real trim. If a surface is exactly at a ledge, the Tanks
  table gives the greater moment.

### The design
- Compartments adjoin only if they share some area of bulkhead or deck inside the hull, and other
  compartments don't fill the gap between their walls. Meeting along an edge isn't enough, nor is
  overlapping in open water.
- A gap's width is rounded to the nearest millimeter, with a half going up. Open water, as between
  a catamaran's hulls, isn't a gap.
- Two outlines that link the same points into different shapes count as blended. So do two of the
  same shape, if one has a point that the other lacks. Stretches within a nanometer are equally long.
- Where a joined stretch crosses itself, the crossed part counts against her buoyancy.
- A design is refused if it has an unknown member, a coordinate beyond 10 km, a mass that's negative
  or over 1e12 t, or a water density outside 0.1 to 20.
