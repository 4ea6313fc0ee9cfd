# Master Curve Builder

An HTTP service that builds time-temperature master curves. A technician uploads a material's
frequency sweeps and picks a reference temperature. The service slides each sweep along the
log-frequency axis against its neighbor, chains the shifts to the reference, fits the WLF constants,
and stores the result along with the files that it came from.

## Running it

    stet build
    tmp/main

It listens on `HOST` and `PORT` (127.0.0.1 and 8080), and keeps its data in the folder `DATA` (data).

The service belongs on a lab's own network. Anyone who can reach it may sign up, and one account can
fill the machine: its quotas allow about 630 MB of memory and 1 GiB of disk, and when either runs
short, everyone's writes are refused. Technicians share no data, but can notice each other's load.

    TOKEN=$(curl -s 127.0.0.1:8080/join --json '{"name":"ann","password":"a long password"}' |
      sed 's/.*"token":"\([^"]*\)".*/\1/')
    api() { path=$1; shift; curl -s "127.0.0.1:8080$path" -H "Authorization: Bearer $TOKEN" "$@"; }
    ID=$(api /samples --json '{"name":"rubber"}' | sed 's/.*"id":"\([^"]*\)".*/\1/')

    for t in 15 25 35 45; do
      api "/samples/$ID/sweeps?temperature=$t" --data-binary @examples/$t.csv
    done

    api /samples/$ID/curves --json '{"reference":25}'

A sweep's file is CSV, separated by commas, semicolons, tabs or bars. Its first row names the columns
`frequency` and `modulus` once each, and other columns are ignored. A file with no `modulus` column
may name `frequency`, `storage` and `loss` instead, and its sweep then has `has_loss` true. Use any
units, as long as a sample's sweeps all have the same. Temperatures are in °C.
- A quote is ordinary text, as in `G"` or `1" plate`, unless it's a cell's very first character. Such
  a cell has to end with a quote too, and to double any inside it.
- Only a header's cell may span lines. Below it, a quoted cell with a line break gets `bad_file`, which
  names the line where it begins. A ditto mark (`"`) begins such a cell, so write the note out, or write
  `""""`. Sweeps that were stored before this was checked stay as they were read, so if one has fewer
  `points` than its file has rows, replace it.
- A point is always a decimal point, so `1.000` is one. Export without thousands separators.
- A file is refused as `bad_file` if it's UTF-16, has a title above its header or a row of units below
  it, or ends its lines with a lone CR.

| Route | What it does |
|-|-|
| `POST /join`, `POST /login`, `POST /logout`, `DELETE /me` | Accounts. The first two take `name` and `password` |
| `POST /samples`, `GET /samples` | Adds a material by its `name`, or lists yours |
| `DELETE /samples/:id` | Deletes a sample and its sweeps, once it has no curves |
| `POST /samples/:id/sweeps?temperature=25` | Uploads the body as a sweep |
| `GET /samples/:id/sweeps` | Lists the sweeps, coldest first |
| `GET`, `DELETE /samples/:id/sweeps/:sweep` | Downloads or deletes one |
| `POST /samples/:id/curves` | Builds a master curve from all of the sample's sweeps, at `reference`. It may also give `fit`, `correct_for_temperature`, `min_frequency` and `max_frequency` |
| `GET /samples/:id/curves` | Lists the stored curves |
| `GET`, `DELETE /samples/:id/curves/:curve` | Returns or deletes one |
| `GET /samples/:id/curves/:curve/sweeps/:sweep` | Downloads a file that it was built from, even if that sweep was deleted |

Samples and curves are listed in pages. Pass a page's `next` as `?from=` to get the following one.

## Storage and loss moduli
Storage alone can't place a sweep on a plateau, so upload both moduli if you have them. A sample's
sweeps all have one modulus, or all have both.

    ID=$(api /samples --json '{"name":"soft rubber"}' | sed 's/.*"id":"\([^"]*\)".*/\1/')
    for t in 15 25 35 45; do
      api "/samples/$ID/sweeps?temperature=$t" --data-binary @examples/both/$t.csv
    done

    api /samples/$ID/curves --json '{"reference":25,"fit":"both","correct_for_temperature":true}'

| `fit` | Each pair's shift is the one that best suits |
|-|-|
| `both`, the default | Storage against storage and loss against loss, with equal weight |
| `storage` or `loss` | That modulus alone. The other is carried along |

Leave `fit` out for sweeps with one modulus. If `storage_residual` or `loss_residual` is well above
your noise, one shift can't suit both.

## Correcting for temperature
A rubber's moduli rise with absolute temperature, which a sideways shift can't take out. With
`"correct_for_temperature":true`, each sweep's moduli are multiplied by T<sub>ref</sub> / T, both in
kelvin, before any pair is compared. The master curve shows the corrected values. It works with one
modulus or two, and is off by default.

The correction suits rubbers and melts, and may not suit a glass. It's never fitted, and density is
left out.

## A window of frequencies
If one end of every sweep is spoiled, as when a clamp resonates, give `min_frequency`, `max_frequency`
or both, in your files' own units. The build leaves out the readings outside them, in every sweep.

    api /samples/$ID/curves --json '{"reference":25,"max_frequency":16}'

The bounds are on the frequency as measured, before any shift, and a reading at a bound is kept. They
work with any `fit` and with the correction. Your sweeps and files stay whole, so you can try another
window straight away.

A window has to leave at least five readings of each sweep, or nothing is stored and the reply is a 422:

    {"error":"too_few_points",
     "message":"A sweep needs at least 5 points, and the window leaves fewer at 15 °C. Widen it.",
     "temperatures":[15.000]}

Pairs are judged by the readings that remain. So if a build with a window gets `no_overlap` or a doubt,
try a wider one before you delete a sweep or measure again. If the window left out a reading of either
sweep in a refused pair, that pair's advice is "Try a wider window first.", whatever the reason.

## A result
Every logarithm is to base 10.

| Field | Meaning |
|-|-|
| `fit`, `correct_for_temperature` | How it was built. `fit` is null with one modulus |
| `min_frequency`, `max_frequency` | The window's bounds. Each is null if it wasn't given |
| `shifts[].temperature`, `sweep_id`, `sha256` | The upload, and its whole file's hash |
| `shifts[].points_left_out` | How many of that sweep's readings were outside the window |
| `shifts[].log_shift` | log a<sub>T</sub>, which is added to that sweep's log frequencies |
| `shifts[].log_vertical_shift` | log T<sub>ref</sub> − log T, which is added to that sweep's log moduli. It's 0 without the correction |
| `shifts[].pair` | Its `log_shift` against its `neighbor` toward the reference, and the `residual`: the root mean square gap in log modulus where the two overlap, over the moduli that were fitted. It's null for the reference |
| `shifts[].pair.storage_residual`, `loss_residual` | Each modulus's own root mean square gap at that shift, fitted or not. They're null with one modulus |
| `shifts[].wlf_residual` | Its shift less the WLF equation's |
| `wlf` | `c1` and `c2` in log a<sub>T</sub> = −c1 (T − T<sub>ref</sub>) / (c2 + T − T<sub>ref</sub>), and the root mean square `residual` of the other temperatures. If it's null, `no_wlf_reason` says why |
| `doubtful_pairs[]` | The adjacent pairs whose shift may be wrong, coldest first. It's empty if there are none, and null in a curve that was stored before pairs were checked. Build that again to check it |
| `points[]` | The master curve: each point's reduced `log_frequency`, its `log_modulus` and its sweep's `temperature` |
| `points[].log_loss` | Its loss modulus, and `log_modulus` is then its storage modulus. It's null with one modulus |

Sweeps and curves from before there were loss moduli count as having one modulus, uncorrected.
Curves from before there were windows have null bounds, and 0 left out.

If any adjacent pair can't be joined, nothing is stored, and the reply is a 422 that lists them all:

    {"error":"no_overlap",
     "message":"-5 °C and 25 °C can't be joined: their curves never overlap. Add a sweep between them.",
     "pairs":[{"colder":-5.000,"warmer":25.000,"reason":"no_common_modulus"}]}

NOTES.md has the other refusals and the limits.

## Doubtful pairs
A small residual doesn't show that a shift is right. On a noisy plateau, shifts a decade apart can
fit almost equally well, and mixed-up files can fit perfectly. Such a curve is still stored, with the
shift that fits best, and says which pairs to doubt. A pair gets the first reason below that applies.
The list doesn't depend on the reference.

    "doubtful_pairs":[{"colder":20.000,"warmer":30.000,"reason":"ambiguous"}]

| Reason | Meaning | What to do |
|-|-|-|
| `ambiguous` | The pair has a *rival*: a shift half a decade or more from the chosen one, at which they also share at least three points of each, and whose residual is at most three times the chosen one's, plus 0.000001 | Measure both over more frequencies, so that they share a stretch where the modulus clearly changes. Less noise or a sweep between them can help too |
| `search_cut_short` | No rival was found, but the search ran out of tries before it had ruled out both a rival and a better shift | Look for two readings at almost the same frequency, and remove one. Or measure again with less noise |
| `same_readings` | Inside the window, the two sweeps have the same frequencies and all the same moduli, before any correction | One file was probably uploaded at both temperatures. Delete the wrong sweep, and upload the right file |
| `wrong_direction` | The warmer sweep's `log_shift` isn't below the colder's | Check whether two files were swapped, or a temperature was mistyped. If not, noise may be larger than the true shift, so measure over more frequencies, or at temperatures further apart |
| `other_modulus_apart` | `fit` is `storage` or `loss`, and the ranges of the modulus that's carried along don't meet, inside the window and after any correction. Ranges that touch do meet | The sweeps may not overlap at all, as on either side of a loss peak. Build with `both`, and add a sweep between them if that's refused or its residual is large. Drift on a plateau can cause this too, and the shift may then be right. For a rubber, try the correction |

Then build again. Until then, don't rely on the WLF constants, or on any shift that's on the far side of
that pair from the reference, since they inherit its error.

These are rules of thumb. They can miss a wrong shift, and they can doubt a right one, so look at the
master curve either way.

A stored curve keeps its doubts. One from before the last three reasons were added wasn't checked for
them, even if its list is empty. Build it again to check it.

## Known limits
- A file that was cut inside its last number can't be told from a whole one.
- A heading that begins with a quote runs to its closing quote, so a ditto mark there and another below
  can hide the rows between. Compare a sweep's `points` with its file's rows.
- A window can't rescue a file with a zero or negative reading. The file is refused when it's uploaded.
- A peak's two tails can match, so that a pair which overlaps is refused.
- On a noisy plateau, or in a narrow window, a wrong shift can still go undoubted.

## How it's checked
**Proved**

Sweeps and windows
- Readings make a sweep just if there are at least five, and no frequency comes twice.
- A build keeps just the readings at or between its window's bounds, and counts the rest. With no
  window it keeps them all. The rules below for pairs and curves are about the readings that it keeps.
- Readings outside the window have no effect on any shift.
- A build is refused as `no_loss_modulus` just if it gives a `fit` for sweeps with one modulus.
  Otherwise it's refused as `too_few_points` just if its window leaves a sweep under five readings.
  Both rules assume that the reference is one of the sweeps' temperatures.

Pairs
- A pair is refused as `no_common_modulus` just if, after any correction, the two sweeps' ranges of
  values don't meet for any fitted modulus. Otherwise it's refused as `flat` just if every fitted
  modulus is constant in one of the two.
- Any other pair is joined at the shift that the search finds, if they share three points of each
  there, and is refused if they don't.
- The search for a rival is asked to try just the shifts that are half a decade or more from the chosen
  one and share three points of each.
- A joined pair is `ambiguous` just if that search reports a rival. Otherwise it's `search_cut_short`
  unless both searches report that they finished.
- Any other joined pair gets the first of `same_readings`, `wrong_direction` and `other_modulus_apart`
  that applies, and has no doubt just if none does.

Curves
- The reference's shift is exactly zero, and every other is exactly its neighbor's plus their pairwise
  shift. Adjacent sweeps share at least three points of each.
- Each pair is shown with its own residuals. A new curve lists just its doubted pairs, once each, with
  their reasons, coldest first.
- In a new curve, a pair with no doubt has its warmer sweep shifted below its colder one, and the two
  don't have the same readings. If `fit` is `storage` or `loss`, their ranges meet for both moduli.
- With two moduli, a curve's `fit` is `both` unless the build names another.
- With the correction, a sweep's vertical shift is log T<sub>ref</sub> − log T. Without it, and always
  for the reference, it's exactly zero.
- Another reference only moves the whole curve. Every pair keeps its distance, sideways and vertically,
  and its residuals, doubt or refusal.
- The master curve's points are just the kept readings, each moved by its sweep's two shifts, in order
  of frequency. Each keeps its ratio of loss to storage exactly.
- The WLF fit is given every shift but the reference's. Each `wlf_residual` is that sweep's shift less
  the equation's, and `wlf.residual` is their root mean square, leaving out the reference.

Replies
- If a build succeeds and its sweeps haven't changed meanwhile, its curve is handed to the store, which
  can still refuse it, as for a quota. The reply has that curve's values, and so does fetching it later.
- A refused build stores nothing. A `no_overlap` reply lists just the pairs that couldn't be joined,
  with their reasons, and a `too_few_points` reply just the sweeps that are too short.

Stored data
- No route gives a sample two sweeps at one temperature, or mixes sweeps of one modulus and of two. Any
  other sweep passes those two checks.
- A stored curve names just the uploads that its sample had then. For each it holds the file, the
  readings inside the window, and the count of the rest.
- No route edits a stored upload or curve, leaves one without its sample, or changes another
  technician's samples, uploads or curves.
- A stored sample, sweep or curve is only opened for its owner, or to index it. Looking one up by its id
  gives the same answer or refusal whatever other technicians have stored.

**Where the proofs stop**
- They don't show that a shift, a residual, a WLF constant or the search's doubt is right. The searches
  and the residuals of pairs are only tested. So is giving them the moduli that `fit` names, with the
  correction.
- Taking the logarithm of a reading, a bound or a temperature is only tested.
- Those about builds and replies end at the functions that the handlers call. That a handler passes
  them the request's own sample, file, temperature, reference, window and options, and sends what they
  return, is only tested.
- They take sign-in, the store and the HTTP library on trust, and don't cover a request that panics
  or runs out of time or memory.
- The rules about what a route may store are about each change, and don't look at what was already
  saved.

**Checked at run time, and tested**
- The quotas on samples, sweeps, curves and points, at every change. Each proved rule about what a
  route may store is checked there too.
- That no change touches more than 200 samples, sweeps and curves, since other writers wait for it.

**Only tested**
- That the search finds the shift that agrees best, and so that a pair which overlaps enough is
  accepted. It's compared with a slow model, with a far finer scan, with stretches cut from one curve,
  and with a made-up polymer whose true shifts are known. It goes on until it has ruled out every
  other shift, or has run out of tries.
- That a pair with no doubt has no rival and no better shift, and that an `ambiguous` one has a rival.
  It's compared with a slow model, and with a fine scan of long sweeps.
- That both of those hold with two moduli and with the correction, by the slow model, and that a
  `fit` of one modulus gives just what that modulus alone would, but for the doubts that look at both.
- That a pair inside a window agrees with the slow model, that a window gives just what editing the
  files would but for a refusal's advice, and which bounds get 400.
- That a curve from before pairs were checked, or from before there were loss moduli or windows, keeps
  its values and files, and that building it again gives those values. The test opens data folders
  that the earlier releases wrote. So too that a curve from before the last three doubts keeps its
  list, and that a sweep which was stored with ditto marks still builds and downloads as it did.
- That a refused pair is told to try a wider window just if the window left out one of its readings.
- A pair's residuals, that the WLF constants fit best, and when they're refused as `not_wlf_shaped`.
- That each line below a file's header is one reading with its own numbers, or the file is refused. It's
  tried on files whose notes have stray quotes.
- Reading a file and taking its logarithms, downloads, lists, and the wording of a refusal.
- That lists and writes tell a technician nothing about another's data. How long a request takes is
  neither proved nor tested, and an id shows when it was made.
- That results and their files outlast crashes, disk faults, races and shutdowns, and that deleting
  an account deletes its files.
- The largest sample: 100 sweeps of 1,000 points, which takes about a second to build. Timed by hand,
  it takes several if its sweeps are mostly noise, and about fifteen if every search runs out of
  tries. Fitting both moduli takes up to twice as long.
