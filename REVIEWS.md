# Reviews

## 2027-01-07, after windows were added (59af40d)
**No bug found.** Six cases could hurt a technician, and are listed below for the owner to decide.

### What was tried
All of it was on the built server.
- 900 noisy pairs from two made-up polymers, with and without windows, with each `fit` and with the
  correction. Shifts, residuals, missed rivals and refusals were checked against a separate scan, and
  so were 200 WLF fits. None disagreed.
- Odd bounds, references, temperatures and files, an upload that's cut off, and README.md's commands.
- A stranger on each route of a sample, a name that's reused after its account is deleted, repeated
  idempotency keys, racing uploads, and deleting a sweep during a build.
- Stopping and killing the server during a build, a second server on one folder, a changed file, a log
  that's cut short, and the three old data folders. Nothing was lost or served wrongly.
- The largest sample, which took 1.2 s when smooth, 3.7 s when noisy, and under 7 s for six at once.
  Then filling the quota of points, restarting, and deleting that account.

### For the owner to decide
The rules as written allow each of these. The worst is first. The reference is 20 °C.

1. **A narrow window can give a wrong shift with no doubt.** At frequencies 0.01, 0.03, 0.1, 0.3, 1,
   1.3, 1.6, 2, 2.5, the modulus is 100, 170, 195, 200, 198, 203, 198, 198, 203 at 20 °C, and 10, 30,
   100, 170, 196, 197, 197, 196, 199 at 30 °C. With no window the shift is −0.9995. With
   `"min_frequency":1` only a noisy plateau is left, and the shift is +0.1833, with a residual of 0.0062
   and no doubt. A rival has to be half a decade away, and this window has no room for one. It
   happened for 12 of 40 draws of such noise. Should a pair that's too narrow to have a rival be doubted?
2. **Ditto marks drop readings without warning.** Upload a file with the header
   `frequency,modulus,note`, the row `1,1,dry`, and the eight rows `2,2,"` to `9,9,"`. It gets 201 with
   5 points, and the readings at 3, 5, 7 and 9 are in no curve, because two marks make one quoted
   cell. That's ordinary CSV. Should a cell that spans lines be refused?
3. **A file that was cut inside its last number is accepted.** examples/25.csv without its last five
   bytes ends in `100,1.560`. It gets 201, and its curve has `log_modulus` 0.19 where it should have
   8.19. Should a file have to end its last line? Some exports don't.
4. **A pair that overlaps well is refused if its far ends happen to match.** At frequencies 1, 10, …,
   1e6, the modulus is 5, 5.1, 7, 9, 7, 5.1, 5 at 20 °C, and 5.1, 5, 5, 7.1, 9, 7, 5.05 at 30 °C. They
   agree within 2% at a shift of −1, on six points. The build gets `too_few_shared_points`, and "Add a
   sweep between them". So do two identical files of 1, 1, 5, 9, 5, 1, 1. On the made-up polymers, 2 of
   the 900 pairs were refused like this, both with `"fit":"loss"`. Should a wide overlap be favored?
5. **`no_overlap` gives the wrong advice when the window is the cause.** The ticket's case 4 is told
   "Delete the flat sweep, or measure it over more frequencies", though both sweeps join with no
   window. A technician who obeys loses a good upload. README.md warns of this, but the reply doesn't.
6. **A window can't leave out a reading that's zero or negative.** The ticket's case 1, with −5 as the
   modulus at 1e6, gets `bad_file` when it's uploaded. If the resonance spoils readings that badly, the
   files still have to be edited.
