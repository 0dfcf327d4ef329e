// The stored data, and the rules that every change to it follows.
import server/saved_state { Tx }
import server/store
import ./configuration { Configuration }

// A revision stands for one configuration, and is never used for another.
pub data Spacecraft { revision: Int, configuration: Configuration }

pub fn Spacecraft.revise(edit self, take configuration: Configuration) {
  if configuration == @configuration { return }
  @configuration = configuration
  @revision += 1
}

pub type State { pub spacecraft: store.Table<Text, Spacecraft> = store.Table() }
pub State is store.Tables

pub const database = saved_state.Database<State>.new()

pub State is saved_state.Stored {
  keeps_members = true

  fn rules(before: State, after: State, edit tx: Tx) {
    State { spacecraft } = after  // A new table won't compile until it's listed here.

    is_revised = spacecraft.all_changes(before.spacecraft, (_, was, now) => {
      old_craft = was else return true
      craft = now else return false
      craft.revision > old_craft.revision
        or (craft.revision == old_craft.revision and craft.configuration == old_craft.configuration)
    })

    tx.guard_rule("a configuration never changes without a new revision", is_revised)

    within_quota = spacecraft.size() <= 1_000 or spacecraft.size() <= before.spacecraft.size()
    tx.guard_rule(
      "there are at most 1,000 spacecraft",
      within_quota,
      message: "There are too many spacecraft.",
    )
  }
}
