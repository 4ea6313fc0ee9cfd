# Reviews
The owner has since decided every case below. The first review's cases 2 and 5, and the second's 2 and
3, are fixed. The rest get no rule of their own.

## 2027-01-07, after windows were added (59af40d)
**No bug found.** Six cases could hurt a technician, and are listed below for the owner to decide.

### What was tried
All of it was on the built server.
- 900 noisy pairs from two made-up polymers, with and without windows, with each `fit` and with the
  correction. Shifts, residuals, missed rivals and refusals were checked against a separate scan, and
  so were 200 WLF fits. None disagreed.
- Odd bounds, references, temperatures and files, an upload that's cut off, and README.md's commands.
- A stranger on each route of a sample, a name that's reused after its account is deleted, repeated
  idempotency keys, racing uploads, and deleting a sweep during a build.
- Stopping and killing the server during a build, a second server on one folder, a changed file, a log
  that's cut short, and the three old data folders. Nothing was lost or served wrongly.
- The largest sample, which took 1.2 s when smooth, 3.7 s when noisy, and under 7 s for six at once.
  Then filling the quota of points, restarting, and deleting that account.

### For the owner to decide
The rules as written allow each of these. The worst is first. The reference is 20 °C.

1. **A narrow window can give a wrong shift with no doubt.** At frequencies 0.01, 0.03, 0.1, 0.3, 1,
   1.3, 1.6, 2, 2.5, the modulus is 100, 170, 195, 200, 198, 203, 198, 198, 203 at 20 °C, and 10, 30,
   100, 170, 196, 197, 197, 196, 199 at 30 °C. With no window the shift is −0.9995. With
   `"min_frequency":1` only a noisy plateau is left, and the shift is +0.1833, with a residual of 0.0062
   and no doubt. A rival has to be half a decade away, and this window has no room for one. It
   happened for 12 of 40 draws of such noise. Should a pair that's too narrow to have a rival be doubted?
2. **Ditto marks drop readings without warning.** Upload a file with the header
   `frequency,modulus,note`, the row `1,1,dry`, and the eight rows `2,2,"` to `9,9,"`. It gets 201 with
   5 points, and the readings at 3, 5, 7 and 9 are in no curve, because two marks make one quoted
   cell. That's ordinary CSV. Should a cell that spans lines be refused?
3. **A file that was cut inside its last number is accepted.** examples/25.csv without its last five
   bytes ends in `100,1.560`. It gets 201, and its curve has `log_modulus` 0.19 where it should have
   8.19. Should a file have to end its last line? Some exports don't.
4. **A pair that overlaps well is refused if its far ends happen to match.** At frequencies 1, 10, …,
   1e6, the modulus is 5, 5.1, 7, 9, 7, 5.1, 5 at 20 °C, and 5.1, 5, 5, 7.1, 9, 7, 5.05 at 30 °C. They
   agree within 2% at a shift of −1, on six points. The build gets `too_few_shared_points`, and "Add a
   sweep between them". So do two identical files of 1, 1, 5, 9, 5, 1, 1. On the made-up polymers, 2 of
   the 900 pairs were refused like this, both with `"fit":"loss"`. Should a wide overlap be favored?
5. **`no_overlap` gives the wrong advice when the window is the cause.** The ticket's case 4 is told
   "Delete the flat sweep, or measure it over more frequencies", though both sweeps join with no
   window. A technician who obeys loses a good upload. README.md warns of this, but the reply doesn't.
6. **A window can't leave out a reading that's zero or negative.** The ticket's case 1, with −5 as the
   modulus at 1e6, gets `bad_file` when it's uploaded. If the resonance spoils readings that badly, the
   files still have to be edited.

## 2027-01-07, a second look at the same program (c5c61c5)
**No bug found.** Five more cases are listed below for the owner to decide.

### What was tried
All of it was on the built server, and aimed at what the review above left out.
- 6,000 hostile pairs against a separate scan: ties, steps, holes, unlike grids, nearly equal
  frequencies, and values from 1e-300 to 1e300. No residual was wrong, and no undoubted pair had a rival
  or a better shift. Two pairs with nearly equal frequencies were refused though a shift with three
  shared points fitted better, by under 0.1%.
- 3,000 pairs against their true shifts, with each `fit`. Half were too far apart to overlap. With
  `both`, none got a wrong shift without a doubt. With one modulus fitted, 37 did, as in cases 1 and 2.
- 1,110 WLF fits against a scan, with temperatures that were 0.001 apart or at their limits, and with
  straight or scattered shifts. None disagreed.
- Misspelled and repeated fields, odd temperatures and names, 33 odd files of up to 1 MiB, a resumed
  download, paging while deleting, and a logout followed by a kill. One idempotency key was reused for
  another window, sample and technician, after a refusal, and by three builds at once.
- The quotas of sweeps, samples, curves and file bytes, the last in a linked data folder. A file that
  two curves held outlasted one of them and a kill, and was freed with the other. Killing the server
  just after an account was deleted left none of its files, of which there were over 800.
- The largest sample with two noisy moduli and nearly equal frequencies, which took 30 s. Of twelve such
  builds at once, nine got 503 after a minute and stored nothing. Another technician's builds took
  under 0.2 s meanwhile.

### For the owner to decide
The rules as written allow each of these. The worst is first. Unless a case names the files in
examples/, the frequencies are 1, 2, 5, 10, 20, 50, 100 and the reference is 20 °C.

1. **A noisy plateau can get a wrong shift with no doubt, even with no window.** The modulus is 997, 997,
   997, 998, 997, 1000, 994 at 20 °C, and 998, 1000, 997, 1010, 1010, 998, 993 at 30 °C. The true shift
   is −0.3. The build gives +1.2953 with a residual of 0.0005, since three points at the ends match by
   luck. Unlike in the first review's case 1, there's room for a rival, but the lucky residual makes its
   limit too tight. Should a pair be doubted if the modulus hardly changes where they overlap?
2. **`"fit":"loss"` can join a pair that never overlaps, with no doubt.** At 20 °C, storage is 235, 240,
   251, 264, 283, 325, 376 and loss is 20.4, 23.4, 35.6, 52.4, 78.7, 136, 206. At 30 °C they're 3.95, 6.52,
   11.6, 17.4, 25.6, 41.8, 59.9 and 5.99, 8.5, 13.3, 18.4, 25.3, 37.6, 49.4. The true shift is −4.2, with
   a loss peak in the gap. The build gives −0.9814, and only its `storage_residual` of 0.896 shows the
   error. `both` refuses the pair. This happened to 34 of 739 such pairs from a made-up melt. Should
   a pair be doubted if the ranges of the modulus that's carried along don't meet?
3. **A mixed-up upload gives wrong WLF constants with no doubt.** At reference 25, the four files in
   examples/ give c1 8.86 and c2 101.6. Upload 35.csv at both 35 °C and 45 °C, and they're 2.53 and 35.5,
   from two sweeps with one hash and a pairwise shift of 0. Swap 35.csv and 45.csv, and they're 3.75 and
   45.0, with the warmer sweep shifted the wrong way. Only the WLF residuals, 0.15 and 0.50, hint at it.
   Should one file at two temperatures be refused, and a shift that doesn't fall with warming be doubted?
4. **Thousands separators give a wrong curve with no doubt.** In files with semicolons, the modulus is
   1.000, 2.000, 5.000, 10.000, 20.000, 50.000, 100.000 at 20 °C, and 100, 200, 500, 1.000, 2.000, 5.000,
   10.000 at 30 °C. The shift is −1 with a residual of 0, but the curve ends at `log_modulus` 2 and not 5.
   README.md warns of this, but the reply doesn't.
5. **Repeated readings often get a needless doubt.** Take 31 frequencies, each read several times and
   logged about 0.002% apart, with 1% noise in the modulus. With two readings of each, as when sweeping
   up and back down, 31 of 80 pairs were `search_cut_short`. With five, 75 were. Every shift was within
   0.1 of the true one. README.md's cure is to edit the files. Should such readings be averaged?
