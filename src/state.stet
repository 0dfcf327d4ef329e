// The stored data, and the rules that every change to it follows.
import server/saved_state { Tx }
import server/store
import ./values { UploadLimit, Values }

pub data Spacecraft { upload_limit: UploadLimit, values: Values }

pub type State { pub spacecraft: store.Table<Text, Spacecraft> = store.Table() }
pub State is store.Tables

pub const database = saved_state.Database<State>.new()

pub State is saved_state.Stored {
  keeps_members = true

  fn rules(before: State, after: State, edit tx: Tx) {
    State { spacecraft } = after  // A new table won't compile until it's listed here.

    within_quota = spacecraft.size() <= 1_000 or spacecraft.size() <= before.spacecraft.size()
    tx.guard_rule(
      "there are at most 1,000 spacecraft",
      within_quota,
      message: "There are too many spacecraft.",
    )
  }
}
