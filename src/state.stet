// The stored data, and the rules that every change to it has to pass.
import server/private_rows { Private }
import server/saved_state { Tx }
import server/store

pub type Name = Text where 1 <= it.size <= 400 and not it.is_blank(), "needs 1 to 400 bytes of text"

pub data Project { name: Name, created_by: Text }

pub data ProjectIndexes { creator: store.Index<Text> }

pub ProjectIndexes is store.Indexes<Text, Private<Project>> {
  fn add_keys(edit self, _id: Text, stored: Private<Project>) {
    @creator.add(stored.read_for_index(@creator).created_by)
  }
}

// Each `Private` row is owned by its project, whose id begins its key.
pub type State {
  pub projects: store.Table<Text, Private<Project>, store.InMemory, ProjectIndexes> = store.Table(),
}

pub State is store.Tables

pub const database = saved_state.Database<State>.new()

pub State is saved_state.Stored {
  keeps_members = true

  fn rules(before: State, after: State, edit tx: Tx) {
    State { projects } = after  // A new table won't compile until it's listed here.

    projects_stay = projects.all_changes(before.projects, (id, _, row) => row?.owner == some(id))
    tx.guard_rule("a project owns its row, and is never deleted", projects_stay)
  }
}
