// Proves that looking up a sample, a sweep or a curve says nothing about anyone else's rows, even
// by its refusal. Nothing calls this code. The lists are tested in main.tests, in two worlds.
import error
import server/private_rows { Private }
import ./access { Viewer }
import ./state { PartKey, Sample, State, StoredCurve, Upload }

// Every route that takes an id starts with one of these.
pub type Lookup = sample(Text) | upload(Text, Text) | curve(Text, Text)

type Answer = sample(Sample) | upload(Upload) | curve(StoredCurve) | refused(error.Error)

fn answer(state: State, viewer: Viewer, lookup: Lookup) -> Answer {
  match lookup {
    :sample(id) => Answer.sample(access.sample(state, viewer, id))
    :upload(sample_id, id) => Answer.upload(access.upload(state, viewer, sample_id, id))
    :curve(sample_id, id) => Answer.curve(access.curve(state, viewer, sample_id, id))
  } catch refusal {
    :refused(refusal)
  }
}

// What to put under a key, or none to remove its row.
pub type RowEdit =
  | sample(Private<Sample>?)
  | upload(Private<Upload>?)
  | curve(Private<StoredCurve>?)

// Adding, changing or removing any row under another technician's key makes no difference.
pub fn others_rows_change_no_answer(
  edit state: State,
  viewer: Viewer,
  lookup: Lookup,
  key: PartKey,
  row_edit: RowEdit,
) -> ProofOnly<Bool> fails nothing {
  claim result

  // A new table won't compile until it's listed here.
  State { samples: _, uploads: _, curves: _ } = state

  if key.0 == viewer.owner() { return proof_only(true) }
  before = answer(state, viewer, lookup)
  match row_edit {
    :sample(some(row)) => state.samples.put((key.0, key.1), row)
    :sample(none) => state.samples.remove((key.0, key.1))
    :upload(some(row)) => state.uploads.put(key, row)
    :upload(none) => state.uploads.remove(key)
    :curve(some(row)) => state.curves.put(key, row)
    :curve(none) => state.curves.remove(key)
  }

  after = answer(state, viewer, lookup)
  proof_only(identical(before, after))
}
