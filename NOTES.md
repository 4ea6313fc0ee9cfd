# Notes

## Open questions
- **How badly may a pair agree?** SPEC.md gives no limit on a residual. A pair that overlaps is
  shifted however large its residual is, and the technician judges it.
- **Must the reference be a measured temperature?** Its shift is exactly zero and the others chain
  to it, so it has to be one of the sweeps' temperatures.

## Rules that must always hold
1. My reference temperature's shift is exactly zero.
2. Every other shift is the sum of the pairwise shifts between it and the reference, taken between
   adjacent temperatures in order.
3. No pair is shifted unless, once shifted, their log-frequency ranges share at least three points
   of each sweep. If a pair doesn't overlap I get no curve, and I'm told its two temperatures.
4. A sweep with fewer than five points is refused, and so is a second one at the same temperature.
5. A stored result names the exact uploads that it was built from. It never changes, and I can get
   those files back for as long as I keep it.
6. Nobody else can see or change my data.
