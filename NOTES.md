# Notes

## Rules that must always hold
1. My reference temperature's shift is exactly zero.
2. Every other shift is the sum of the pairwise shifts between it and the reference, taken between
   adjacent temperatures in order.
3. No pair is shifted unless, once shifted, their log-frequency ranges share at least three points
   of each sweep. If a pair doesn't overlap I get no curve, and I'm told its two temperatures.
4. A sweep with fewer than five points is refused, and so is a second one at the same temperature. No
   curve is built from fewer than five of a sweep's readings, whatever my window.
5. A stored curve names the exact uploads that it was built from. Its values and doubts never change,
   even in a later release, and I can fetch it and those files for as long as I keep it.
6. Nobody else can see or change my data.
7. If a pair isn't in my curve's `doubtful_pairs`, it has no rival, and no other shift fits it better.
   In a new curve, its warmer sweep is also shifted below its colder one.
8. A doubt never changes a shift, a residual, the WLF constants or a refusal.
9. A sample's sweeps all have one modulus, or all have storage and loss moduli.
10. A reading's two moduli move together, so their ratio in my curve is exactly as I measured it.
11. My reference sweep's readings inside my window appear exactly as measured. Another reference only
    moves the whole curve: no pair's distance, residuals, doubt or refusal changes at all, even with
    the correction.
12. Every reading inside my window is in my curve. One outside it isn't, and has no effect on any shift.
    A window belongs to its one build, so my sweeps and files stay whole.
13. Each line below my file's header that isn't blank is one reading, with that line's own numbers, or
    the file is refused.

## Other rules
These are the ones that neither SPEC.md nor README.md gives.

### Uploads
- A temperature is above −273.15 and at most 10,000, with up to three decimal places. Others get 400.
- A second sweep at an equal temperature in the same sample gets 409 `duplicate_temperature`, and so
  does a retry of an upload that was saved. To replace a sweep, delete it first.
- A sweep of the other kind than its sample's gets 409 `mixed_sweeps`, unless it's a duplicate. A
  sample with no sweeps left takes either kind.
- A row is one point in every rule and limit, whether it has one modulus or two. Rows may come in any
  order, and blank ones are skipped.
- A sweep of under five points gets 422 `too_few_points`. A file gets 422 `bad_file` if it has a
  frequency twice, a value that isn't a positive number, or a row with more or fewer cells than the
  header. A decimal comma isn't read.
- A lone CR in a quoted cell counts as a line break, and a row of blank cells may not span lines
  either. If an earlier line has another fault, that one is named instead.
- A file's separator is the first of comma, semicolon, tab and bar with which all of it can be read.
  One that gives it a `modulus` column comes before any that gives it two moduli.

### Pairs
- A pair's shift is the one with the least mean squared gap in log modulus over the frequencies that
  they then share, with straight lines between points on log-log axes. Means that differ by under a
  millionth part, or by under 10⁻¹², may count as equal. A wide overlap isn't favored.
- With `both`, a pair's one shift has the least average of the two moduli's mean squared gaps.
  `residual` is that average's square root, and rivals are judged by it.
- A `fit` of `storage` or `loss` gives the shifts, residuals, doubts and refusals that this modulus
  alone would, but for two doubts that look at both moduli: `same_readings` and `other_modulus_apart`.
- A pair is refused as `no_common_modulus` if its ranges of values don't meet for any fitted modulus.
  Otherwise it's refused as `flat` if every fitted modulus is constant in one of its sweeps, which
  then suits any shift.
- A pair that agrees best with under three shared points is refused as `too_few_shared_points`, and is
  never pulled closer. A point exactly at the end of the other sweep's range is shared.
- A residual has no limit. A pair that overlaps is shifted however large its residual is.
- A pair's search has 10,240 probes, of which up to 8,192 may go to finding the best shift, and the
  rest to finding a rival. If they run out, the pair gets the best shift of those probed.
- A shift whose residual is up to 0.5% over a rival's limit may count as a rival. One that's under
  the limit is never ruled out.
- Shifts are rounded to nine places, and so is the logarithm of each reading, each bound of a window
  and each temperature in kelvin. The rules apply to those, including `same_readings` and the
  correction.

### Builds
- A `fit` other than `both`, `storage` or `loss` gets 400, and so does null. So does a bound that's null
  or isn't a positive number, and a minimum above the maximum by however little, since those two are
  compared as they were given.
- A build gets 422 for the first of these that applies:
  1. `unknown_reference`, if the reference isn't the temperature of one of the sweeps.
  2. `no_loss_modulus`, if it gives any `fit` for sweeps with one modulus.
  3. `too_few_points`, which names each sweep that the window leaves too short.
  4. `no_overlap`.
- A window gives what editing the files would, but for a refused pair's advice. That may be to try a
  wider window even if no wider one would join the pair.
- If the WLF constants can't be fitted, the curve is still stored. Its `no_wlf_reason` is
  `too_few_temperatures` with under three sweeps. It's `not_wlf_shaped` if the best fit has no
  positive c1, or its pole isn't from 0.001 to a million degrees below the coldest sweep, as when the
  shifts lie straight or bend the wrong way.
- A build gets 409 `sweeps_changed` if a sweep was added or deleted while it ran.
- A build gets 503, and stores nothing, if it's still running after a minute.
- A build that repeats an `idempotency-key` within a day isn't stored twice. It gets the first reply,
  or 409 `already_done` if that was too large to keep.

### Accounts and limits
- Deleting an account ends it at once. Its samples, sweeps and curves are then deleted a few at a
  time, so that nobody else waits, and that goes on after a restart.
- A file may have 1 MiB, 1,000 points and 1,000 columns, and a sample 100 sweeps and a name of 200
  characters. A technician may keep 10,000 samples, 10,000 curves, 100,000 files of 1 GiB in all, and
  5,000,000 points, counting each curve's own copy of those inside its window.
