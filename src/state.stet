// All that's saved.
import server/saved_state
import server/store
import ./cursors { Runs }
import ./dictionary { Dictionary }

pub data State { dictionary: Dictionary = Dictionary(), runs: Runs = Runs() }

pub State is store.Tables

pub const database = saved_state.Database<State>.new()

pub State is saved_state.Stored {
  fn rules(_before: State, _after: State, edit _tx: saved_state.Tx) {}
}
