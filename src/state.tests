// These tests break each rule in `State.rules` on purpose. The routes never do, so nothing else
// would notice if a rule were weakened or removed.

import ./master_curve
import ./polymer { sweep_from }
import ./sweep { Celsius, Point }
import ./window { Window }

// Ann has one sample with one upload, and the id of each is "0".
fn anns_state() -> State {
  var state = State {}
  add_sample(edit state, "ann", 0)
  add_upload(edit state, "ann", 0)
  state
}

// Returns whether the rules let `user_id` make this edit to Ann's state.
fn is_allowed(user_id: Str, make_edit: fn(edit State)) -> Bool {
  allows(anns_state(), user_id, make_edit)
}

fn allows(before: State, user_id: Str, make_edit: fn(edit State)) -> Bool {
  var after = copy before, tx = saved_state.fake_tx(user_id, Moment.epoch())
  make_edit(edit after)
  saved_state.run_rules(before, after, edit tx)
  tx.broken_rule is none
}

fn add_sample(edit state: State, owner: Str, number: Int) {
  state.samples.put((owner, "{number}"), Private(owner, Sample { name: "rubber" }))
}

fn upload_at(temperature: Celsius, size: Int = 5) -> Upload {
  points =
    List.filled_by(size, i => Point { log_frequency: sweep.Decades.units(i), log_modulus: 6 })
  measured = sweep_from(temperature, points)
  Upload { sweep: measured, file: attachments.fake_file("sweep at {temperature}") }
}

// Adds an upload to sample "0", whose number is both its id and its temperature.
fn add_upload(edit state: State, owner: Str, number: Int, size: Int = 5) {
  state.uploads.put((owner, "0", "{number}"), Private(owner, upload_at(Celsius(number), size)))
}

// A curve of the one upload that `anns_state` has.
fn first_curve() -> StoredCurve { curve_from("0", upload_at(0)) }

fn curve_from(upload_id: Str, upload: Upload, window: Window = Window {}) -> StoredCurve {
  curve = master_curve.build([upload.sweep], 0, window: window) catch _ {
    panic("one sweep makes a curve")
  }

  StoredCurve {
    built_at: Moment.epoch(),
    curve,
    sources: [Source { upload_id, file: upload.file }],
  }
}

fn add_curve(edit state: State, owner: Str, number: Int, built: StoredCurve) {
  state.curves.put((owner, "0", "{number}"), Private(owner, built))
}

test "a technician changes only their own samples" {
  expect is_allowed("ann", state => add_sample(edit state, "ann", 1))
  expect not is_allowed("bo", state => state.samples.remove(("ann", "0")))
  expect not is_allowed("bo", state => add_sample(edit state, "ann", 1))

  anns = Private("ann", Sample { name: "rubber" })
  expect not is_allowed("bo", state => state.samples.insert(("bo", "1"), anns))
}

test "a technician changes only their own uploads" {
  expect is_allowed("ann", state => state.uploads.remove(("ann", "0", "0")))
  expect not is_allowed("bo", state => state.uploads.remove(("ann", "0", "0")))
  expect not is_allowed("bo", state => add_upload(edit state, "ann", 1))

  bos = Private("bo", upload_at(1))
  expect not is_allowed("ann", state => state.uploads.insert(("ann", "0", "1"), bos))
}

test "a deleted sample leaves no uploads or curves behind" {
  expect not is_allowed("ann", state => state.samples.remove(("ann", "0")))

  var before = anns_state()
  before.uploads.clear()
  expect allows(before, "ann", state => state.samples.remove(("ann", "0")))
  expect not allows(before, "bo", state => state.samples.remove(("ann", "0")))
  add_curve(edit before, "ann", 0, first_curve())
  expect not allows(before, "ann", state => state.samples.remove(("ann", "0")))
}

test "an upload is never edited" {
  expect not is_allowed("ann", state => add_upload(edit state, "ann", 0, size: 6))
}

test "a sample never has two sweeps at one temperature" {
  second = Private("ann", upload_at(0, size: 6))
  expect not is_allowed("ann", state => state.uploads.insert(("ann", "0", "1"), second))
  expect is_allowed("ann", state => {
    state.uploads.remove(("ann", "0", "0"))
    state.uploads.insert(("ann", "0", "1"), second)
  })

  expect is_allowed("ann", state => {
    add_sample(edit state, "ann", 1)
    state.uploads.insert(("ann", "1", "1"), second)
  })
}

test "a sample's sweeps are all of one kind" {
  plain = upload_at(1)
  points = plain.sweep.points.map(point => Point { ..point, log_loss: 5 })
  with_loss = Private("ann", Upload { ..plain, sweep: Sweep(1, points) })
  expect not is_allowed("ann", state => state.uploads.insert(("ann", "0", "1"), with_loss))
  expect is_allowed("ann", state => {
    add_sample(edit state, "ann", 1)
    state.uploads.insert(("ann", "1", "1"), with_loss)
  })

  for adds_plain in [false, true] {
    is_kept = is_allowed("ann", state => {
      state.uploads.remove(("ann", "0", "0"))
      state.uploads.insert(("ann", "0", "1"), with_loss)
      if adds_plain { add_upload(edit state, "ann", 2) }
    })

    expect is_kept == not adds_plain
  }
}

test "an upload belongs to a sample" {
  expect not is_allowed("bo", state => add_upload(edit state, "bo", 0))
}

test "a curve is never edited, and only its owner removes it" {
  var before = anns_state()
  add_curve(edit before, "ann", 0, first_curve())
  redated = StoredCurve { ..first_curve(), built_at: Moment.epoch() + 1s }
  expect not allows(before, "ann", state => add_curve(edit state, "ann", 0, redated))
  expect not allows(before, "bo", state => state.curves.remove(("ann", "0", "0")))
  expect allows(before, "ann", state => state.curves.remove(("ann", "0", "0")))
}

test "a curve names the exact uploads that it was built from" {
  expect is_allowed("ann", state => add_curve(edit state, "ann", 0, first_curve()))

  other_id = curve_from("1", upload_at(0))
  other_sweep = curve_from("0", upload_at(0, size: 6))
  other_file = curve_from("0", Upload { ..upload_at(0), file: attachments.fake_file("other") })
  for wrong in [other_id, other_sweep, other_file] {
    expect not is_allowed("ann", state => add_curve(edit state, "ann", 0, wrong))
  }

  expect not is_allowed("ann", state => {
    add_upload(edit state, "ann", 1)  // The curve leaves this one out.
    add_curve(edit state, "ann", 0, first_curve())
  })
}

// Each point's logarithm is a billionth above the last, so this window has the first five.
test "a curve has just what its window leaves of an upload, and counts the rest" {
  window = Window { max_frequency: 1.000000009 }
  var before = anns_state()
  add_upload(edit before, "ann", 0, size: 7)
  whole = upload_at(0, size: 7)
  cropped = curve_from("0", whole, window)
  expect cropped.curve.placed[0].points_left_out == 2
  expect allows(before, "ann", state => add_curve(edit state, "ann", 0, cropped))

  points = whole.sweep.points.map(point => Point { ..point, log_modulus: 5 })
  other_readings = curve_from("0", Upload { ..whole, sweep: Sweep(0, points) }, window)
  miscounted = curve_from("0", upload_at(0, size: 6), window)
  for wrong in [other_readings, miscounted, first_curve()] {
    expect not allows(before, "ann", state => add_curve(edit state, "ann", 0, wrong))
  }
}

test "a technician has at most 10,000 curves" {
  built = first_curve()
  var before = anns_state()
  for i in 1..10_000 { add_curve(edit before, "ann", i, built) }
  expect allows(before, "ann", state => add_curve(edit state, "ann", 0, built))
  add_curve(edit before, "ann", 10_000, built)
  expect not allows(before, "ann", state => add_curve(edit state, "ann", 0, built))
}

test "a sample has at most 100 sweeps" {
  expect is_allowed("ann", state => for i in 1..100 { add_upload(edit state, "ann", i) })
  expect not is_allowed("ann", state => for i in 1..101 { add_upload(edit state, "ann", i) })
}

test "a technician stores at most 5,000,000 points" {
  var before = anns_state()
  add_curve(edit before, "ann", 0, first_curve())
  large = upload_at(1, size: 4_999)
  for i in 1..=1_000 {
    before.uploads.put(("ann", "{i}", "0"), Private("ann", large))
  }

  expect allows(before, "ann", state => add_upload(edit state, "ann", 1, size: 990))
  expect not allows(before, "ann", state => add_upload(edit state, "ann", 1, size: 991))
}

test "a technician has at most 10,000 samples" {
  var before = anns_state()
  for i in 2..10_000 { add_sample(edit before, "ann", i) }
  expect allows(before, "ann", state => add_sample(edit state, "ann", 1))
  add_sample(edit before, "ann", 10_000)
  expect not allows(before, "ann", state => add_sample(edit state, "ann", 1))
}

test "a change touches at most 200 rows, whichever tables they're in" {
  var before = anns_state()
  for i in 1..100 { add_upload(edit before, "ann", i) }
  for i in 0..60 { add_curve(edit before, "ann", i, first_curve()) }

  new_samples = each(40, 41)
  is_small = allows(before, "ann", state => {
    _ = state.uploads.remove_range(:under("ann"))
    _ = state.curves.remove_range(:under("ann"))
    for i in 1..=new_samples { add_sample(edit state, "ann", i) }
  })

  expect is_small == (new_samples == 40)
}

test "a removed member's rows are deleted within the rules, and nobody else's are" {
  var state = anns_state(), tx = saved_state.fake_tx("ann", Moment.epoch())
  for i in 1..each(1, 200, 201, 450) {
    add_sample(edit state, "ann", i)
    state.uploads.put(("ann", "{i}", "0"), Private("ann", upload_at(0)))
    state.curves.put(("ann", "{i}", "0"), Private("ann", first_curve()))
  }

  add_sample(edit state, "bo", 0)
  add_upload(edit state, "bo", 0)
  for owner in ["ann", "bo"] { add_curve(edit state, owner, 0, first_curve()) }
  loop {
    before = copy state
    has_more = state.remove_some_rows(edit tx, "ann")
    saved_state.run_rules(before, state, edit tx)
    expect tx.broken_rule is none
    if not has_more { break }
  }

  expect state.curves.all().keys() == [("bo", "0", "0")]
  expect state.uploads.all().keys() == [("bo", "0", "0")]
  expect state.samples.all().keys() == [("bo", "0")]
}
