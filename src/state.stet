// The stored data, and the rules that it follows. Rows are kept in memory, and each change is
// synced to a log on disk before its response is sent.
import server/attachments
import server/private_rows { Private }
import server/saved_state { Tx }
import server/store
import ./access { Viewer }
import ./master_curve { MasterCurve }
import ./sweep { Celsius, Sweep }

const max_samples_per_owner = 10_000
const max_curves_per_owner = 10_000
const max_sweeps_per_sample = 100
const max_points_per_owner = 5_000_000

// Every other writer waits for a change. This is room for a sample and all of its sweeps.
const max_rows_per_change = 200

pub type SampleName = Text where 1 <= it.char_count() <= 200
pub data Sample { name: SampleName }

// A sweep, and the file that it was read from.
pub data Upload { sweep: Sweep, file: attachments.File }

// An upload that a curve was built from. Holding the file keeps it after the upload is deleted.
pub data Source { upload_id: Text, file: attachments.File }

// A curve has its own copy of the readings that it used, and `sources[i]` is where
// `curve.placed[i]` is from.
pub data StoredCurve { built_at: Moment, curve: MasterCurve, sources: List<Source> }
  where sources.size == curve.placed.size

// The key of a row that belongs to a sample: its owner, the sample's id and its own.
pub type PartKey = (Text, Text, Text)

pub data UploadIndexes { temperature: store.Index<(Text, Text, Int)>, points: store.Index<Text> }

pub UploadIndexes is store.Indexes<PartKey, Private<Upload>> {
  fn add_keys(edit self, key: PartKey, stored: Private<Upload>) {
    measured = stored.read_for_index(@temperature).sweep
    @temperature.add_unique((key.0, key.1, measured.temperature.units))
    @points.add_amount(key.0, measured.points.size)
  }
}

pub data CurveIndexes { points: store.Index<Text> }

pub CurveIndexes is store.Indexes<PartKey, Private<StoredCurve>> {
  fn add_keys(edit self, key: PartKey, stored: Private<StoredCurve>) {
    placed = stored.read_for_index(@points).curve.placed
    @points.add_amount(key.0, placed.sum(each => each.sweep.points.size))
  }
}

pub type State {
  pub samples: store.Table<(Text, Text), Private<Sample>> = store.Table(),  // by owner and id
  pub uploads: store.Table<PartKey, Private<Upload>, store.InMemory, UploadIndexes> = store.Table(),
  pub curves: store.Table<PartKey, Private<StoredCurve>, store.InMemory, CurveIndexes> =
    store.Table(),
}

pub State is store.Tables

pub const database = saved_state.Database<State>.new()

// Deletes some of a removed member's rows, and returns false once there are none. The library calls
// it as that member until then. Samples go last, so that no row is ever left without its sample.
pub fn State.remove_some_rows(edit self, edit tx: Tx, _member_id: Str) -> Bool {
  claim result
    or (@samples.count_under(tx.user_id) == 0
      and @uploads.count_under(tx.user_id) == 0
      and @curves.count_under(tx.user_id) == 0)

  // A new table won't compile until it's listed here.
  State { samples: _, uploads: _, curves: _ } = self
  if not @curves.remove_range(:under(tx.user_id), max_rows_per_change).is_empty() { return true }
  if not @uploads.remove_range(:under(tx.user_id), max_rows_per_change).is_empty() { return true }
  not @samples.remove_range(:under(tx.user_id), max_rows_per_change).is_empty()
}

pub State is saved_state.Stored {
  keeps_members = true
  keeps_files = true

  // This runs after every change. If a rule is broken, nothing is saved.
  fn rules(before: State, after: State, edit tx: Tx) {
    // A new table won't compile until it's listed here.
    State { samples: _, uploads: _, curves: _ } = after

    kept_own_samples = tx.keeps_rule(
      "a technician changes only their own samples",
      changes_own_samples(before, after, tx.user_id),
    )
    proved require kept_own_samples

    kept_own_parts = tx.keeps_rule(
      "a technician changes only their own uploads and curves",
      changes_own_parts(before, after, tx.user_id),
    )
    proved require kept_own_parts

    kept_fixed = tx.keeps_rule("an upload or a curve is never edited", edits_no_part(before, after))
    proved require kept_fixed

    kept_in_sample =
      tx.keeps_rule("every upload and curve belongs to a sample", leaves_no_orphans(before, after))
    proved require kept_in_sample

    viewer = access.writer_for(tx)
    kept_distinct = tx.keeps_rule(
      "a sample never has two sweeps at one temperature",
      adds_no_duplicate(before, after, viewer),
    )
    proved require kept_distinct

    kept_one_kind = tx.keeps_rule(
      "a sample's sweeps are all of one kind",
      adds_no_other_kind(before, after, viewer),
    )
    proved require kept_one_kind

    kept_traceable = tx.keeps_rule(
      "a curve names the exact uploads that it was built from",
      adds_only_traceable_curves(before, after, viewer),
    )
    proved require kept_traceable

    rows = count_changes(before.samples, after.samples)
      + count_changes(before.uploads, after.uploads)
      + count_changes(before.curves, after.curves)
    tx.guard_rule("a change is too small to hold up other technicians", rows <= max_rows_per_change)

    check_quotas(before, after, edit tx)
  }
}

fn count_changes<K: store.SavedKey, V: Equal + Copy + Owned, In: store.Place<V>, By: store.Indexes<K, V>>(
  before: store.Table<K, V, In, By>,
  after: store.Table<K, V, In, By>,
) -> Int {
  var count = 0
  _ = after.all_changes(before, (_, _, _) => {
    count += 1
    true
  })

  count
}

fn changes_own_samples(before: State, after: State, user_id: Str) -> Bool {
  after.samples.all_changes(before.samples, (key, _, row) => is_own(key.0, row, user_id))
}

fn changes_own_parts(before: State, after: State, user_id: Str) -> Bool {
  after.uploads.all_changes(before.uploads, (key, _, row) => is_own(key.0, row, user_id))
    and after.curves.all_changes(before.curves, (key, _, row) => is_own(key.0, row, user_id))
}

// `row` is none if it was removed.
fn is_own<T>(key_owner: Str, row: Private<T>?, user_id: Str) -> Bool {
  key_owner == user_id and if row is some(stored) { stored.owner == user_id } else { true }
}

fn edits_no_part(before: State, after: State) -> Bool {
  after.uploads.all_changes(before.uploads, (_, was, now) => was is none or now is none)
    and after.curves.all_changes(before.curves, (_, was, now) => was is none or now is none)
}

fn leaves_no_orphans(before: State, after: State) -> Bool {
  uploads_have_samples = after.uploads.all_changes(before.uploads, (key, _, row) => {
    row is none or after.samples.has((key.0, key.1))
  })

  curves_have_samples = after.curves.all_changes(before.curves, (key, _, row) => {
    row is none or after.samples.has((key.0, key.1))
  })

  nothing_is_left = after.samples.all_changes(before.samples, (key, _, row) => {
    row is not none or (after.uploads.count_under(key) == 0 and after.curves.count_under(key) == 0)
  })

  uploads_have_samples and curves_have_samples and nothing_is_left
}

fn adds_no_duplicate(before: State, after: State, viewer: Viewer) -> Bool {
  after.uploads.all_changes(before.uploads, (key, _, row) => {
    stored = row else return true
    viewer.read(stored) is some(added) and is_alone_at(after, viewer, key, added.sweep.temperature)
  })
}

// Whether the viewer has an upload under this key, at this temperature.
pub spec fn State.has_sweep_at(self, viewer: Viewer, key: PartKey, temperature: Celsius) -> Bool {
  @uploads.row(key) is some(stored)
    and viewer.read(stored) is some(upload)
    and upload.sweep.temperature == temperature
}

// This reads the rows themselves, so it would notice a mistake in the index of temperatures.
fn is_alone_at(state: State, viewer: Viewer, key: PartKey, temperature: Celsius) -> Bool {
  claim result == every id: Text {
    id == key.2 or not state.has_sweep_at(viewer, (key.0, key.1, id), temperature)
  }

  for other_key in state.uploads.keys_in(:under((key.0, key.1))) {
    stored = state.uploads.get(other_key) else continue
    other = viewer.read(stored) else continue
    if other_key != key and other.sweep.temperature == temperature { return false }
  }

  true
}

fn adds_no_other_kind(before: State, after: State, viewer: Viewer) -> Bool {
  after.uploads.all_changes(before.uploads, ((_, sample_id, _), _, row) => {
    stored = row else return true
    viewer.read(stored) is some(added)
      and not after.has_other_kind(viewer, sample_id, added.sweep.has_loss())
  })
}

// Whether every sweep in the viewer's sample has a loss modulus, or every one lacks it.
pub spec fn State.has_only_kind(self, viewer: Viewer, sample_id: Str, has_loss: Bool) -> Bool {
  every id: Text {
    if @uploads.row(viewer.part_key(sample_id, id)) is some(stored)
        and viewer.read(stored) is some(upload) {
      upload.sweep.has_loss() == has_loss
    }
  }
}

pub fn State.has_other_kind(self, viewer: Viewer, sample_id: Str, has_loss: Bool) -> Bool {
  claim result == not @has_only_kind(viewer, sample_id, has_loss)

  for key in @uploads.keys_in(:under(viewer.key(sample_id))) {
    stored = @uploads.get(key) else continue
    other = viewer.read(stored) else continue
    if other.sweep.has_loss() != has_loss { return true }
  }

  false
}

fn adds_only_traceable_curves(before: State, after: State, viewer: Viewer) -> Bool {
  after.curves.all_changes(before.curves, ((_, sample_id, _), _, row) => {
    stored = row else return true
    viewer.read(stored) is some(built) and names_its_uploads(after, viewer, sample_id, built)
  })
}

pub spec fn State.has_upload(self, key: PartKey, upload: Upload) -> Bool {
  @uploads.row(key) == some(Private(key.0, upload))
}

// Whether the curve has each of its sample's uploads, with that upload's own file and what the
// window leaves of its sweep. None can stand in for another, since no two of a curve's sweeps have
// one temperature.
pub spec fn State.has_just_the_sources(
  self,
  viewer: Viewer,
  sample_id: Str,
  built: StoredCurve,
) -> Bool {
  built.sources.size == @uploads.count_in(:under(viewer.key(sample_id)))
    and every i, source in built.sources {
      @uploads.row(viewer.part_key(sample_id, source.upload_id)) is some(stored)
        and viewer.read(stored) is some(upload)
        and upload.file == source.file
        and built.curve.placed[i].is_cropped_from(upload.sweep, built.curve.window)
    }
}

fn names_its_uploads(state: State, viewer: Viewer, sample_id: Str, built: StoredCurve) -> Bool {
  claim result == state.has_just_the_sources(viewer, sample_id, built)

  if built.sources.size != state.uploads.count_under(viewer.key(sample_id)) { return false }
  for i, source in built.sources {
    stored = state.uploads.get(viewer.part_key(sample_id, source.upload_id)) else return false
    upload = viewer.read(stored) else return false
    if upload.file != source.file { return false }
    if not built.curve.placed[i].matches(upload.sweep, built.curve.window) { return false }
  }

  true
}

// A request may break these. They have messages, so it gets 409 and that text.
fn check_quotas(before: State, after: State, edit tx: Tx) {
  samples = after.samples.count_under(tx.user_id)
  tx.guard_rule(
    "a technician has at most 10,000 samples",
    samples <= max(max_samples_per_owner, before.samples.count_under(tx.user_id)),
    message: "You have too many samples.",
  )

  curves = after.curves.count_under(tx.user_id)
  tx.guard_rule(
    "a technician has at most 10,000 curves",
    curves <= max(max_curves_per_owner, before.curves.count_under(tx.user_id)),
    message: "You have too many curves.",
  )

  few_sweeps = after.uploads.all_changes(before.uploads, ((owner, sample_id, _), _, row) => {
    row is none or after.uploads.count_under((owner, sample_id)) <= max_sweeps_per_sample
  })

  tx.guard_rule(
    "a sample has at most 100 sweeps",
    few_sweeps,
    message: "This sample has too many sweeps.",
  )

  tx.guard_rule(
    "a technician stores at most 5,000,000 points",
    after.points_of(tx.user_id) <= max(max_points_per_owner, before.points_of(tx.user_id)),
    message: "You have stored too many points.",
  )
}

fn State.points_of(self, owner: Str) -> Int {
  @uploads.sum_by(it => it.points, owner) + @curves.sum_by(it => it.points, owner)
}
