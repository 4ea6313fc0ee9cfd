// Who may do what. A technician may do anything with their own rows, and nothing with anyone
// else's. Handlers look inside rows only through these functions.

import server/http
import server/private_rows { Private, Reader }
import server/saved_state { Tx }

// Who is asking. The field is private, so that handlers can't read a row themselves.
pub check Viewer { reader: Reader }

pub fn viewer_for(caller: http.SignedIn<Text>) -> Viewer {
  claim result.reader.owner == caller.id

  Viewer { reader: private_rows.read_as(caller.id) }
}

// Who a change is for, which a handler can't set. Use this inside a change, so that a proof of the
// rules knows it too.
pub fn writer_for(tx: Tx) -> Viewer {
  claim result.reader.owner == tx.user_id

  Viewer { reader: private_rows.read_as(tx.user_id) }
}

// The technician whose rows the viewer works with.
pub fn Viewer.owner(self) -> Str { @reader.owner }

// The key of one of their samples.
pub fn Viewer.key(self, sample_id: Str) -> (Text, Text) { (@owner(), sample_id) }

// Returns none if the row is someone else's.
pub fn Viewer.read<T>(self, stored: Private<T>) -> read T? {
  claim if result is not none { stored.owner == @reader.owner }

  stored.read(@reader)
}
