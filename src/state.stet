// The stored data, and the rules that every change to it has to follow.
import server/private_rows { Private }
import server/saved_state { Tx }
import server/store

pub type ProjectName = Text where not it.is_blank() and it.size <= 200

pub data Project { name: ProjectName }

// The owner of a `Private` row is its project. Only access.stet can look inside one.
pub type State { pub projects: store.Table<Text, Private<Project>> = store.Table() }
pub State is store.Tables

pub const database = saved_state.Database<State>.new()

pub State is saved_state.Stored {
  keeps_members = true

  fn rules(before: State, after: State, edit tx: Tx) {
    // A new table won't compile until it's listed here.
    State { projects } = after

    owned = projects.all_changes(before.projects, (id, _, row) => row?.owner == id)
    tx.guard_rule("a row belongs to the project in its key", owned)
  }
}
