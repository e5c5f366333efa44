// All that's saved.
import server/saved_state
import server/store
import ./cursors { Runs, Secret }
import ./dictionary { Dictionary, Push }

pub data State { dictionary: Dictionary = Dictionary(), runs: Runs = Runs() }

pub State is store.Tables

// Merges a push that came during the run `run`. If this fails, discard the state.
pub fn State.merge(edit self, run: Secret, push: Push) {
  @runs.record(run, @dictionary.latest)
  @dictionary.apply_all(push.sender, push.changes)
  @dictionary.prefer_all(push.sender, push.preferences)
}

pub const database = saved_state.Database<State>.new()

pub State is saved_state.Stored {
  // This runs after every change, and nothing is saved if the rule is broken.
  fn rules(before: State, after: State, edit tx: saved_state.Tx) {
    only_grows = after.dictionary.builds_on(before.dictionary)
    kept_only_grows = tx.keeps_rule("no use, forget or private mark is ever undone", only_grows)
    proved require kept_only_grows

    winners_stay = after.dictionary.keeps_preferences_of(before.dictionary)
    kept_winners_stay = tx.keeps_rule("a preference only gives way to a winner", winners_stay)
    proved require kept_winners_stay

    // The claims about pulls rely on this. It's proved of every change, and never runs.
    proved require if before.dictionary.is_valid() {
      after.dictionary.is_valid() and after.dictionary.announces_all_since(before.dictionary)
    }
  }
}

pub proof fn new_state_is_valid() { claim State {}.dictionary.is_valid() }
