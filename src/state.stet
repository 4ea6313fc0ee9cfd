// The stored data, and the rules that it follows. Rows are kept in memory, and each change is
// synced to a log on disk before its response is sent.
import server/attachments
import server/private_rows { Private }
import server/saved_state { Tx }
import server/store
import ./sweep { Sweep }

const max_samples_per_owner = 10_000
const max_sweeps_per_sample = 100
const max_points_per_owner = 5_000_000

pub type SampleName = Text where 1 <= it.char_count() <= 200
pub data Sample { name: SampleName }

// A sweep, and the file that it was read from.
pub data Upload { sweep: Sweep, file: attachments.File }

// The key of a row that belongs to a sample: its owner, the sample's id and its own.
pub type PartKey = (Text, Text, Text)

pub data UploadIndexes { temperature: store.Index<(Text, Text, Int)>, points: store.Index<Text> }

pub UploadIndexes is store.Indexes<PartKey, Private<Upload>> {
  fn add_keys(edit self, key: PartKey, stored: Private<Upload>) {
    measured = stored.read_for_index(@temperature).sweep
    @temperature.add_unique((key.0, key.1, measured.temperature.units))
    @points.add_amount(key.0, measured.points.size)
  }
}

pub type State {
  pub samples: store.Table<(Text, Text), Private<Sample>> = store.Table(),  // by owner and id
  pub uploads: store.Table<PartKey, Private<Upload>, store.InMemory, UploadIndexes> = store.Table(),
}

pub State is store.Tables

pub const database = saved_state.Database<State>.new()

// Deletes a removed member's rows. The library calls it as that member.
pub fn State.remove_member(edit self, edit tx: Tx, _member_id: Str) {
  State { samples: _, uploads: _ } = self  // A new table won't compile until it's listed here.
  _ = @uploads.remove_range(:under(tx.user_id))
  _ = @samples.remove_range(:under(tx.user_id))
}

pub State is saved_state.Stored {
  keeps_members = true
  keeps_files = true

  // This runs after every change. If a rule is broken, nothing is saved.
  fn rules(before: State, after: State, edit tx: Tx) {
    State { samples: _, uploads: _ } = after  // A new table won't compile until it's listed here.
    check_owners(before, after, edit tx)
    check_uploads(before, after, edit tx)
    check_quotas(before, after, edit tx)
  }
}

fn check_owners(before: State, after: State, edit tx: Tx) {
  own_samples = after.samples.all_changes(before.samples, (key, _, row) => {
    key.0 == tx.user_id and is_absent_or_owned(row, tx.user_id)
  })

  tx.guard_rule("a technician changes only their own samples", own_samples)

  own_uploads = after.uploads.all_changes(before.uploads, (key, _, row) => {
    key.0 == tx.user_id and is_absent_or_owned(row, tx.user_id)
  })

  tx.guard_rule("a technician changes only their own uploads", own_uploads)
}

fn is_absent_or_owned<T>(row: Private<T>?, owner: Str) -> Bool {
  if row is some(stored) { stored.owner == owner } else { true }
}

fn check_uploads(before: State, after: State, edit tx: Tx) {
  is_fixed = after.uploads.all_changes(before.uploads, (_, was, now) => was is none or now is none)
  tx.guard_rule("an upload is never edited", is_fixed)

  has_sample = after.uploads.all_changes(before.uploads, ((owner, sample_id, _), _, row) => {
    row is none or after.samples.has((owner, sample_id))
  })

  tx.guard_rule("an upload belongs to a sample", has_sample)
}

// A request may break these. They have messages, so it gets 409 and that text.
fn check_quotas(before: State, after: State, edit tx: Tx) {
  samples = after.samples.count_under(tx.user_id)
  tx.guard_rule(
    "a technician has at most 10,000 samples",
    samples <= max(max_samples_per_owner, before.samples.count_under(tx.user_id)),
    message: "You have too many samples.",
  )

  few_sweeps = after.uploads.all_changes(before.uploads, ((owner, sample_id, _), _, row) => {
    row is none or after.uploads.count_under((owner, sample_id)) <= max_sweeps_per_sample
  })

  tx.guard_rule(
    "a sample has at most 100 sweeps",
    few_sweeps,
    message: "This sample has too many sweeps.",
  )

  tx.guard_rule(
    "a technician stores at most 5,000,000 points",
    after.points_of(tx.user_id) <= max(max_points_per_owner, before.points_of(tx.user_id)),
    message: "You have stored too many points.",
  )
}

fn State.points_of(self, owner: Str) -> Int { @uploads.sum_by(it => it.points, owner) }
