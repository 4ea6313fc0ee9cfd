// The stored data, and the rules that it follows. Rows are kept in memory, and each change is
// synced to a log on disk before its response is sent.
import server/private_rows { Private }
import server/saved_state { Tx }
import server/store

const max_samples_per_owner = 10_000

pub type SampleName = Text where 1 <= it.char_count() <= 200
pub data Sample { name: SampleName }

pub type State {
  // By owner and id.
  pub samples: store.Table<(Text, Text), Private<Sample>> = store.Table(),
}

pub State is store.Tables

pub const database = saved_state.Database<State>.new()

// Deletes a removed member's rows. The library calls it as that member.
pub fn State.remove_member(edit self, edit tx: Tx, _member_id: Str) {
  State { samples: _ } = self  // A new table won't compile until it's listed here.
  _ = @samples.remove_range(:under(tx.user_id))
}

pub State is saved_state.Stored {
  keeps_members = true

  // This runs after every change. If a rule is broken, nothing is saved.
  fn rules(before: State, after: State, edit tx: Tx) {
    State { samples: _ } = after  // A new table won't compile until it's listed here.
    check_owners(before, after, edit tx)
    check_quotas(before, after, edit tx)
  }
}

fn check_owners(before: State, after: State, edit tx: Tx) {
  own_samples = after.samples.all_changes(before.samples, (key, _, row) => {
    key.0 == tx.user_id and is_absent_or_owned(row, tx.user_id)
  })

  tx.guard_rule("a technician changes only their own samples", own_samples)
}

fn is_absent_or_owned<T>(row: Private<T>?, owner: Str) -> Bool {
  if row is some(stored) { stored.owner == owner } else { true }
}

// A request may break these. They have messages, so it gets 409 and that text.
fn check_quotas(before: State, after: State, edit tx: Tx) {
  samples = after.samples.count_under(tx.user_id)
  tx.guard_rule(
    "a technician has at most 10,000 samples",
    samples <= max(max_samples_per_owner, before.samples.count_under(tx.user_id)),
    message: "You have too many samples.",
  )
}
