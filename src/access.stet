// Who may do what. A technician may do anything with their own rows, and nothing with anyone
// else's. Handlers look inside rows only through these functions.

import error
import server/http
import server/private_rows { Private, Reader }
import server/saved_state { Tx }
import ./state { PartKey, Sample, State, StoredCurve, Upload }

// Who is asking. The field is private, so that handlers can't read a row themselves.
pub check Viewer { reader: Reader }

pub fn viewer_for(caller: http.SignedIn<Text>) -> Viewer {
  claim result.reader.owner == caller.id

  Viewer { reader: private_rows.read_as(caller.id) }
}

// Who a change is for, which a handler can't set. Use this inside a change, so that a proof of the
// rules knows it too.
pub fn writer_for(tx: Tx) -> Viewer {
  claim result.reader.owner == tx.user_id

  Viewer { reader: private_rows.read_as(tx.user_id) }
}

// The technician whose rows the viewer works with.
pub fn Viewer.owner(self) -> Str { @reader.owner }

// The key of one of their samples.
pub fn Viewer.key(self, sample_id: Str) -> (Text, Text) { (@owner(), sample_id) }

// The key of a row that belongs to that sample.
pub fn Viewer.part_key(self, sample_id: Str, id: Str) -> PartKey { (@owner(), sample_id, id) }

// Returns none if the row is someone else's.
pub fn Viewer.read<T>(self, stored: Private<T>) -> read T? {
  claim if result is not none { stored.owner == @reader.owner }

  stored.read(@reader)
}

// Someone else's sample gets 404, as if it didn't exist.
pub fn sample(state: State, viewer: Viewer, id: Str) -> Sample {
  stored = error.found(state.samples.get(viewer.key(id)))
  error.found(viewer.read(stored))
}

pub fn upload(state: State, viewer: Viewer, sample_id: Str, id: Str) -> Upload {
  stored = error.found(state.uploads.get(viewer.part_key(sample_id, id)))
  error.found(viewer.read(stored))
}

pub fn curve(state: State, viewer: Viewer, sample_id: Str, id: Str) -> StoredCurve {
  stored = error.found(state.curves.get(viewer.part_key(sample_id, id)))
  error.found(viewer.read(stored))
}

// A sample's uploads with their ids, coldest first.
pub fn uploads_of(state: State, viewer: Viewer, sample_id: Str) -> List<(Text, Upload)> {
  claim succeeds == (sample(state, viewer, sample_id) succeeds)
  claim if succeeds {
    result.size == state.uploads.count_under(viewer.key(sample_id))
  }

  claim if succeeds {
    every (id, listed) in result { state.has_upload(viewer.part_key(sample_id, id), listed) }
  }

  _ = sample(state, viewer, sample_id)
  var found = List<(Text, Upload)>()
  for key in state.uploads.keys_in(:under(viewer.key(sample_id))) {
    invariant every (id, listed) in found {
      state.has_upload(viewer.part_key(sample_id, id), listed)
    }

    stored = state.uploads.get(key) else panic("the key was just listed")
    found.push((key.2, viewer.read(stored) else panic("a row is under its owner's key")))
  }

  found.sort_by(((_, each)) => each.sweep.temperature)
  found
}
