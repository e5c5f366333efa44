// Carries out a signed-in device's requests.
import error
import server/rules
import ./dictionary { Change }
import ./names { Device }
import ./protocol { Ranking, Refusal, Reply, Request }
import ./ranking
import ./state { database }

pub fn answer(caller: Device, request: Request) -> Reply {
  match request {
    :push(push) => {
      save(push.changes.map(change => change_from(caller, change)))
      :saved
    }
    :rank(rank) => {
      usages = database.state().dictionary.usages(caller.typist, rank.reading)
      :ranking(Ranking { candidates: ranking.rank(usages) })
    }
  }
}

// A device can only report its own uses.
fn change_from(caller: Device, change: protocol.Change) -> Change {
  match change {
    :use(use) => Change {
      key: (use.reading, caller.typist, use.spelling),
      action: :use(caller.name, use.count),
    }
  }
}

// Saves all of the changes or none, and returns once they're on disk.
fn save(changes: [Change]) {
  database.change(rules.no_caller(), (state, _) => {
    for change in changes { state.dictionary.apply(change) }
  }) catch error.Error(failure) {
    Log.line("can't save a push: {failure}")
    fail Refusal { code: :unavailable, message: "the push may not have been saved" }
  }
}
