# Notes

## Open questions
- **What are the yard's criteria?** SPEC.md gives none. A design file may list its own, and
  README.md gives the ones that apply when it doesn't.
- **Does a vent count when its own compartment is already flooded?** Some rules let it off. SPEC.md
  makes no exception, so every unsealed opening counts in every case.
- **Is a ship lost if she balances with an unsealed opening under water?** She has a floating
  balance, so her drafts are printed. She is credited with no stability, and fails.

## Rules that must always hold
1. Drafts are printed only for a position in which buoyancy balances weight.
2. A case with no floating balance is reported as lost, without drafts.
3. No stability is credited beyond the angle at which an unsealed opening goes under.
4. Each compartment and each adjoining pair is flooded exactly once in the damage table.
5. Loaded to the highest center of gravity that's printed, the ship meets every criterion, and a
   millimeter higher she doesn't.
6. A design that makes no sense is refused with the reason, and never given numbers.
