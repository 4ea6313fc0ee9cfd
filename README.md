# Master Curve Builder

A polymer lab measures a material's stiffness across frequencies, at several temperatures. Each such
measurement is a *sweep*. This HTTP service joins a material's sweeps into one *master curve*, which
predicts its stiffness over far more frequencies than any one sweep covers.

A technician uploads the sweeps and picks a reference temperature. The service slides each sweep along
the log-frequency axis until it agrees with its neighbor, and adds up those shifts from the reference.
It then fits the Williams-Landel-Ferry (WLF) equation to the shifts, and stores the curve with the files
that it came from. If two neighbors never overlap, it builds nothing and names their temperatures.

## Building a first curve
Build the server and start it, from the top of this project:

    stet build
    tmp/main

Leave it running while you make the calls below. Make them in a second terminal, also from the top of
the project, and in order, since later ones use what earlier ones set. They need curl 7.82 or later.

First sign up, and define two helpers. `api` makes a call as you, and `new_sample` adds a *sample*,
which holds one material's sweeps and curves.

    TOKEN=$(curl -s 127.0.0.1:8080/join --json '{"name":"ann","password":"a long password"}' |
      sed 's/.*"token":"\([^"]*\)".*/\1/')
    api() { route=$1; shift; curl -s "127.0.0.1:8080$route" -H "Authorization: Bearer $TOKEN" "$@"; echo; }
    new_sample() { api /samples --json "{\"name\":\"$1\"}" | sed 's/.*"id":"\([^"]*\)".*/\1/'; }

If you've signed up before, use `/login` in place of `/join`. Then upload four sweeps, and build their
curve at 25 °C:

    RUBBER=$(new_sample rubber)
    for t in 15 25 35 45; do
      api "/samples/$RUBBER/sweeps?temperature=$t" --data-binary @examples/$t.csv
    done

    api /samples/$RUBBER/curves --json '{"reference":25}'

The last reply is the curve. It has 40 `points`, and these `shifts`, here rounded to four places:

| `temperature` | 15 | 25 | 35 | 45 |
|-|-|-|-|-|
| `log_shift` | 0.9673 | 0 | −0.7940 | −1.4574 |

A shift is how many decades that sweep was moved along the frequency axis. So the rubber is as stiff at
15 °C and 1 Hz as it is at 25 °C and 10<sup>0.9673</sup> Hz, which is about 9 Hz. Warmer sweeps move the
other way, and the reference stays where it is.

Its `wlf` has `c1` 8.86 and `c2` 101.6. They give the shift at a temperature T that you didn't measure:

> log a<sub>T</sub> = −c1 (T − T<sub>ref</sub>) / (c2 + T − T<sub>ref</sub>)

At 30 °C that's −0.42. Here c2 is how many degrees below the reference the shifts would grow without
limit, and −c1 is the shift that they approach as the rubber gets hotter. The curve's `doubtful_pairs`
is empty, so the service found no reason to doubt a shift.

## Running it for a lab
The server listens on `HOST` and `PORT` (127.0.0.1 and 8080), and keeps its data in the folder `DATA`
(data).

It belongs on a lab's own network. Anyone who can reach it may sign up, and one account can fill the
machine: its quotas allow about 630 MB of memory and 1 GiB of disk, and when either runs short,
everyone's writes are refused. Technicians share no data, but can notice each other's load.

## Routes
| Route | What it does |
|-|-|
| `POST /join`, `POST /login`, `POST /logout`, `DELETE /me` | Accounts. The first two take `name` and `password` |
| `POST /samples`, `GET /samples` | Adds a material by its `name`, or lists yours |
| `DELETE /samples/:id` | Deletes a sample and its sweeps, once it has no curves |
| `POST /samples/:id/sweeps?temperature=25` | Uploads the body as a sweep |
| `GET /samples/:id/sweeps` | Lists the sweeps, coldest first |
| `GET`, `DELETE /samples/:id/sweeps/:sweep` | Downloads or deletes one |
| `POST /samples/:id/curves` | Builds a master curve from all of the sample's sweeps, at `reference`. It may also give `fit`, `correct_for_temperature`, `min_frequency` and `max_frequency` |
| `GET /samples/:id/curves` | Lists each stored curve's `id`, `built_at` and `reference` |
| `GET`, `DELETE /samples/:id/curves/:curve` | Returns or deletes one |
| `GET /samples/:id/curves/:curve/sweeps/:sweep` | Downloads a file that it was built from, even if that sweep was deleted |

Samples and curves are listed oldest first, in pages of 50, or of any `?limit=` from 1 to 200. Pass a
page's `next` as `?from=` to get the following one. It's null on the last.

## A sweep's file
A sweep's file is CSV, separated by commas, semicolons, tabs or bars. Its first row names the columns
`frequency` and `modulus` once each, and other columns are ignored. A file with no `modulus` column
may name `frequency`, `storage` and `loss` instead, and its sweep then has `has_loss` true. Use any
units, as long as a sample's sweeps all have the same. Temperatures are in °C.
- A quote is ordinary text, as in `G"` or `1" plate`, unless it's a cell's very first character. Such
  a cell has to end with a quote too, and to double any inside it.
- Only a header's cell may span lines. Below it, a quoted cell with a line break gets `bad_file`, which
  names the line where it begins. A ditto mark (`"`) begins such a cell, so write the note out, or write
  `""""`.
- A point is always a decimal point, so `1.000` is one. Export without thousands separators.
- A file is refused as `bad_file` if it's UTF-16, has a title above its header or a row of units below
  it, or ends its lines with a lone CR.

## Storage and loss moduli
Storage alone can't place a sweep on a plateau, so upload both moduli if you have them. A sample's
sweeps all have one modulus, or all have both.

    SOFT=$(new_sample "soft rubber")
    for t in 15 25 35 45; do
      api "/samples/$SOFT/sweeps?temperature=$t" --data-binary @examples/both/$t.csv
    done

    api /samples/$SOFT/curves --json '{"reference":25,"fit":"both","correct_for_temperature":true}'

This soft rubber also gets c1 8.86 and c2 101.6. It needs the correction, which the next section explains.

| `fit` | Each pair's shift is the one that best suits |
|-|-|
| `both`, the default | Storage against storage and loss against loss, with equal weight |
| `storage` or `loss` | That modulus alone. The other is carried along |

Leave `fit` out for sweeps with one modulus. If `storage_residual` or `loss_residual` is well above
your noise, one shift can't suit both.

## Correcting for temperature
A rubber's moduli rise with absolute temperature, which a sideways shift can't take out. With
`"correct_for_temperature":true`, each sweep's moduli are multiplied by T<sub>ref</sub> / T, both in
kelvin, before any pair is compared. The master curve shows the corrected values. It works with one
modulus or two, and is off by default.

The correction suits rubbers and melts, and may not suit a glass. It's never fitted, and density is
left out.

## A window of frequencies
If one end of every sweep is spoiled, as when a clamp resonates, give `min_frequency`, `max_frequency`
or both, in your files' own units. The build leaves out the readings outside them, in every sweep.

    api /samples/$SOFT/curves --json '{"reference":25,"correct_for_temperature":true,"max_frequency":16}'

That leaves out three readings of each of the soft rubber's sweeps, and c1 is still 8.86.

The bounds are on the frequency as measured, before any shift, and a reading at a bound is kept. They
work with any `fit` and with the correction. Your sweeps and files stay whole, so you can try another
window straight away.

A window has to leave at least five readings of each sweep. This one leaves four:

    api /samples/$SOFT/curves --json '{"reference":25,"correct_for_temperature":true,"max_frequency":1}'

So nothing is stored, and the reply is a 422:

    {"error":"too_few_points",
     "message":"A sweep needs at least 5 points, and the window leaves fewer at 15 °C, 25 °C, 35 °C, 45 °C. Widen it.",
     "temperatures":[15.000,25.000,35.000,45.000]}

Pairs are judged by the readings that remain. So if a build with a window gets `no_overlap` or a doubt,
try a wider one before you delete a sweep or measure again. If the window left out a reading of either
sweep in a refused pair, that pair's advice is "Try a wider window first.", whatever the reason.

## What a curve has
Every logarithm is to base 10.

| Field | Meaning |
|-|-|
| `fit`, `correct_for_temperature` | How it was built. `fit` is null with one modulus |
| `min_frequency`, `max_frequency` | The window's bounds. Each is null if it wasn't given |
| `shifts[].temperature`, `sweep_id`, `sha256` | The upload, and its whole file's hash |
| `shifts[].points_left_out` | How many of that sweep's readings were outside the window |
| `shifts[].log_shift` | log a<sub>T</sub>, which is added to that sweep's log frequencies |
| `shifts[].log_vertical_shift` | log T<sub>ref</sub> − log T, which is added to that sweep's log moduli. It's 0 without the correction |
| `shifts[].pair` | Its `log_shift` against its `neighbor` toward the reference, and the `residual`: the root mean square gap in log modulus where the two overlap, over the moduli that were fitted. It's null for the reference |
| `shifts[].pair.storage_residual`, `loss_residual` | Each modulus's own root mean square gap at that shift, fitted or not. They're null with one modulus |
| `shifts[].wlf_residual` | Its shift less the WLF equation's. It's null if `wlf` is |
| `wlf` | The WLF equation's `c1` and `c2`, and the root mean square `residual` of the other temperatures. If it's null, `no_wlf_reason` says why |
| `doubtful_pairs[]` | The adjacent pairs whose shift may be wrong, coldest first. It's empty if there are none |
| `points[]` | The master curve: each point's reduced `log_frequency`, its `log_modulus` and its sweep's `temperature` |
| `points[].log_loss` | Its loss modulus, and `log_modulus` is then its storage modulus. It's null with one modulus |

## Pairs that can't be joined
Once they're shifted, two adjacent sweeps have to share at least three points of each. The first
rubber's coldest and warmest sweeps don't:

    GAPPED=$(new_sample gapped)
    for t in 15 45; do
      api "/samples/$GAPPED/sweeps?temperature=$t" --data-binary @examples/$t.csv
    done

    api /samples/$GAPPED/curves --json '{"reference":15}'

So nothing is stored, and the reply is a 422 that lists every such pair:

    {"error":"no_overlap",
     "message":"15 °C and 45 °C can't be joined: where they agree best, they share fewer than three points of each. Add a sweep between them.",
     "pairs":[{"colder":15.000,"warmer":45.000,"reason":"too_few_shared_points"}]}

NOTES.md has the other refusals and the limits.

## Doubtful pairs
A small residual doesn't show that a shift is right. On a noisy plateau, shifts a decade apart can
fit almost equally well, and mixed-up files can fit perfectly. Such a curve is still stored, with the
shift that fits best, and says which pairs to doubt. A pair gets the first reason below that applies.
The list doesn't depend on the reference. Here two files are swapped:

    SWAPPED=$(new_sample swapped)
    api "/samples/$SWAPPED/sweeps?temperature=25" --data-binary @examples/35.csv
    api "/samples/$SWAPPED/sweeps?temperature=35" --data-binary @examples/25.csv
    api /samples/$SWAPPED/curves --json '{"reference":25}'

The curve has this:

    "doubtful_pairs":[{"colder":25.000,"warmer":35.000,"reason":"wrong_direction"}]

| Reason | Meaning | What to do |
|-|-|-|
| `ambiguous` | The pair has a *rival*: a shift half a decade or more from the chosen one, at which they also share at least three points of each, and whose residual is at most three times the chosen one's, plus 0.000001 | Measure both over more frequencies, so that they share a stretch where the modulus clearly changes. Less noise or a sweep between them can help too |
| `search_cut_short` | No rival was found, but the search ran out of *probes*, which are the shifts that it may look at, before it had ruled out both a rival and a better shift | Look for two readings at almost the same frequency, and remove one. Or measure again with less noise |
| `same_readings` | Inside the window, the two sweeps have the same frequencies and all the same moduli, before any correction | One file was probably uploaded at both temperatures. Delete the wrong sweep, and upload the right file |
| `wrong_direction` | The warmer sweep's `log_shift` isn't below the colder's | Check whether two files were swapped, or a temperature was mistyped. If not, noise may be larger than the true shift, so measure over more frequencies, or at temperatures further apart |
| `other_modulus_apart` | `fit` is `storage` or `loss`, and the ranges of the modulus that's carried along don't meet, inside the window and after any correction. Ranges that touch do meet | The sweeps may not overlap at all, as on either side of a loss peak. Build with `both`, and add a sweep between them if that's refused or its residual is large. Drift on a plateau can cause this too, and the shift may then be right. For a rubber, try the correction |

Then build again. Until then, don't rely on the WLF constants, or on any shift that's on the far side of
that pair from the reference, since they inherit its error.

These are rules of thumb. They can miss a wrong shift, and they can doubt a right one, so look at the
master curve either way.

## Data from earlier releases
Data that an earlier release stored still opens, and keeps its values, its doubts and its files.
- Sweeps and curves from before there were loss moduli count as having one modulus, uncorrected.
- A curve from before there were windows has null bounds, and 0 readings left out.
- A curve from before pairs were checked has null for `doubtful_pairs`. One from before
  `same_readings`, `wrong_direction` and `other_modulus_apart` wasn't checked for those, even if its
  list is empty. Build either kind again to check it.
- A sweep that was stored before ditto marks were refused stays as it was read. If it has fewer `points`
  than its file has rows, replace it.

## Known limits
- A file that was cut inside its last number can't be told from a whole one.
- A heading that begins with a quote runs to its closing quote, over any lines. So a ditto mark there
  and another below can hide the rows between. Compare a sweep's `points` with its file's rows.
- A window can't rescue a file with a zero or negative reading. The file is refused when it's uploaded.
- A peak's two tails can match, so that a pair which overlaps is refused.
- On a noisy plateau, or in a narrow window, a wrong shift can still go undoubted.

## How it's checked
`stet prove` checks what's proved, for every input, and `stet test --scripts` runs the tests. The numbers
are those of the rules that must always hold, in NOTES.md.

| Rule | Proved | Only tested |
|-|-|-|
| 1, 2. Shifts | The reference's shift is exactly zero, and every other is its neighbor's plus their pairwise shift. | The search finds the pairwise shift that agrees best. |
| 3. Overlap | Adjacent sweeps in a curve share three points of each. A refused build stores nothing, and `no_overlap` lists just the pairs that couldn't be joined. | A pair that overlaps enough is accepted, and a refused one gets the right advice. |
| 4. Short and duplicate sweeps | No sweep has under five readings, even inside a curve's window. No route gives a sample two at one temperature. | Their uploads get the right refusals. |
| 5. Stored curves | A curve names just the uploads that its sample had, and holds their files. No route edits it, and fetching it gives its stored values. | Curves and files outlast crashes, disk faults, races and shutdowns. Data folders that earlier releases wrote still open. |
| 6. Privacy | No route changes another technician's samples, sweeps or curves. One is only opened for its owner or to index it, and looking it up by id gives the same answer whatever others have stored. | Lists and writes tell a technician nothing about another's data. |
| 7. Doubts | Given what its search reports, each pair is listed with the first reason that applies. In a new curve, a pair with no doubt has its warmer sweep shifted lower. | The search reports truly, so a pair with no doubt has no rival and no better shift. |
| 8. A doubt changes nothing | Whatever the doubts, each pair has the shift that its search found, and the WLF fit is given every shift but the reference's. | A doubted pair's residuals are right. |
| 9. One kind of sweep | No route mixes sweeps of one modulus and of two in a sample. | A file's kind is read from its header. |
| 10. Ratios | Each point keeps the distance between its two moduli's logarithms exactly. | Those logarithms are right. |
| 11. The reference | The reference's readings aren't moved. Another reference changes no pair's distance, residuals, doubt or refusal. | |
| 12. Windows | A curve has just the readings inside its window, and the others have no effect on any shift. No route edits an upload. | A window gives what editing the files would, but for a refusal's advice. |
| 13. Lines of a file | | Each line is one reading or the file is refused, on files whose notes have stray quotes. |

The searches are compared with slow models, with fine scans, and with a made-up polymer whose true
shifts are known. The quotas are checked at every change, as the server runs. A script builds the largest
sample, of 100 sweeps of 1,000 points. Timed by hand, that takes about a second, or about fifteen if
every search runs out of probes, and up to twice as long with both moduli.

**Where the proofs stop**
- They don't show that a shift, a residual, a WLF constant or a search's report is right. That's only
  tested, and so is giving the search the moduli that `fit` names, with the correction.
- Reading a file, taking a logarithm, downloads, lists and the wording of a refusal are only tested.
- Those about builds and replies end at the functions that the handlers call. That a handler passes
  them the request's own values, and sends what they return, is only tested.
- They take sign-in, the store and the HTTP library on trust, and don't cover a request that panics or
  runs out of time or memory.
- The rules about what a route may store are about each change, and don't look at what was already saved.
- How long a request takes is neither proved nor tested to be private, and an id shows when it was made.
