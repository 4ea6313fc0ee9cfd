# Notes

## Open questions
- Should a header's cell be allowed to span a line that looks like a reading? If the last heading is a
  lone `"`, and so is the first row's last cell, that row is read as part of the heading, and the file is
  accepted without it. The ticket lets a header's cell span lines, so rule 16 only starts below that.

## Rules that must always hold
1. My reference temperature's shift is exactly zero.
2. Every other shift is the sum of the pairwise shifts between it and the reference, taken between
   adjacent temperatures in order.
3. No pair is shifted unless, once shifted, their log-frequency ranges share at least three points
   of each sweep. If a pair doesn't overlap I get no curve, and I'm told its two temperatures.
4. A sweep with fewer than five points is refused, and so is a second one at the same temperature. No
   curve is built from fewer than five of a sweep's readings, whatever my window.
5. A stored result names the exact uploads that it was built from. It never changes, and I can get
   those files back for as long as I keep it.
6. Nobody else can see or change my data.
7. If a pair isn't in my result's `doubtful_pairs`, it has no rival, and no other shift fits it
   better.
8. A doubt never changes a shift, a residual, the WLF constants or a refusal.
9. A stored result's doubts never change, and results stored earlier can still be fetched, with their
   files.
10. A sample's sweeps all have one modulus, or all have storage and loss moduli.
11. A reading's two moduli move together, so their ratio in my master curve is exactly as I measured
    it.
12. My reference sweep's readings inside my window appear exactly as measured. Another reference only
    moves the whole curve: no pair's distance, residuals, doubt or refusal changes at all, even with
    the correction.
13. Curves stored earlier keep every value, and an uncorrected build from one modulus gives the
    answers that it gave before there were two, but for the doubts that have been added since.
14. A reading outside my window has no effect on any shift, and isn't in my master curve. Every reading
    inside it is there.
15. A window belongs to its one build. My sweeps and files stay whole, and a build with no window gives
    the answers that it gave before there were windows, but for the doubts that have been added since.
16. Each line below my file's header that isn't blank is one reading, with that line's own numbers, or
    the file is refused.
17. In a new curve, every pair with no doubt has its warmer sweep shifted below its colder one.

## Other rules
- A pair's shift is the one with the least mean squared gap in log modulus over the frequencies that
  they then share, with straight lines between points on log-log axes. Means that differ by under a
  millionth part, or by under 10⁻¹², may count as equal. A wide overlap isn't favored.
- A pair's search has 10,240 tries, of which up to 8,192 may go to finding the best shift, and the
  rest to finding a rival. If they run out, the pair gets the best shift of those tried, and is
  `search_cut_short` unless a rival had been found.
- A shift whose residual is up to 0.5% over a rival's limit may count as a rival. One that's under
  the limit is never ruled out.
- A pair whose ranges of modulus don't meet is refused as `no_common_modulus`. One that agrees best
  with under three shared points is refused as `too_few_shared_points`, and is never pulled closer.
- A sweep whose modulus never changes suits any shift, so its pairs are refused, as `flat` if their
  ranges of modulus meet.
- A residual has no limit. A pair that overlaps is shifted however large its residual is.
- `same_readings` compares rounded logarithms, and both moduli whatever the `fit`.
- A `fit` of `storage` or `loss` gives the shifts, residuals, doubts and refusals that this modulus
  alone would, but for two doubts that look at the other: `same_readings` and `other_modulus_apart`.
- With `both`, a pair's one shift has the least average of the two moduli's mean squared gaps.
  `residual` is that average's square root, and rivals are judged by it. The pair is
  `no_common_modulus` only if neither modulus's ranges meet, and otherwise `flat` only if both moduli
  of one sweep never change.
- Any other `fit` gets 400, and so does null. Any `fit` for sweeps with one modulus gets 422
  `no_loss_modulus`, unless the build is an `unknown_reference`.
- The correction for temperature is added to a sweep's log moduli before any rule about pairs applies.
  The logarithm of each temperature in kelvin is rounded before one is taken from the other.
- A window's bounds are compared with the frequencies as measured, by their rounded logarithms, and a
  reading at a bound is kept. Every rule about pairs applies to the readings that remain.
- A bound that's null or isn't a positive number gets 400. So does a minimum above the maximum, by
  however little, since those two are compared as they were given.
- A build whose window leaves any sweep with under five readings gets 422 `too_few_points`, which names
  each such temperature. That comes after `unknown_reference` and `no_loss_modulus`, and before
  `no_overlap`.
- A window gives what editing the files would, but for a refused pair's advice. That's "Try a wider
  window first." if the window left out any reading of the pair, even if no wider one would join them.
- The reference has to be the temperature of one of the sweeps, or the build gets 422
  `unknown_reference`.
- If the WLF constants can't be fitted, the curve is still stored, with `wlf` null. The reason is
  `too_few_temperatures` with under three sweeps. It's `not_wlf_shaped` if the best fit has no
  positive c1, or its pole isn't from 0.001 to a million degrees below the coldest sweep, as when the
  shifts lie straight or bend the wrong way.
- A point exactly at the end of the other sweep's range is shared. Logarithms and shifts are rounded
  to nine places, and the rules apply to those.
- A temperature is above −273.15 and at most 10,000, with up to three decimal places. Others get
  400. Two are duplicates only if they're equal and in the same sample.
- A duplicate gets 409 `duplicate_temperature`, and so does a retry of an upload that was saved. To
  replace a sweep, delete it first.
- A sweep of the other kind than its sample's gets 409 `mixed_sweeps`, unless it's a duplicate. A
  sample with no sweeps left takes either kind.
- A row is one point in every rule and limit, whether it has one modulus or two.
- A sweep of under five points gets 422 `too_few_points`. A file gets 422 `bad_file` if it has a
  frequency twice, a value that isn't a positive number, or a row with more or fewer cells than the
  header. A decimal comma isn't read. Rows may come in any order, and blank ones are skipped.
- A lone CR in a quoted cell counts as a line break, and a row of blank cells may not span lines
  either. If an earlier line has another fault, that one is named instead.
- A file's separator is the first of comma, semicolon, tab and bar with which all of it can be read.
  One that gives it a `modulus` column comes before any that gives it two moduli.
- A build gets 409 `sweeps_changed` if a sweep was added or deleted while it ran.
- A build gets 503, and stores nothing, if it's still fitting after a minute.
- A build that repeats an `idempotency-key` within a day isn't stored twice. It gets the first reply,
  or 409 `already_done` if that was too large to keep.
- Deleting an account ends it at once. Its samples, sweeps and curves are then deleted a few at a
  time, so that nobody else waits, and that goes on after a restart.
- A file may have 1 MiB, 1,000 points and 1,000 columns, and a sample 100 sweeps and a name of 200
  characters. A technician may keep 10,000 samples, 10,000 curves, 100,000 files of 1 GiB in all, and
  5,000,000 points, counting each curve's own copy of those inside its window.
