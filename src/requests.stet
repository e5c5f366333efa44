// Carries out a signed-in device's requests.
import error
import server/rules
import ./dictionary { Change, Update, Version }
import ./names { Device }
import ./protocol { Ranking, Refusal, Reply, Request }
import ./ranking
import ./state { database }

const page_size = 500

pub fn answer(caller: Device, request: Request) -> Reply {
  match request {
    :push(push) => {
      save(push.changes.map(change => change_from(caller, change)))
      :saved
    }
    :pull(pull) => :changes(page_after(pull.after else 0))
    :rank(rank) => {
      usages = database.state().dictionary.usages(caller.typist, rank.reading)
      :ranking(Ranking { candidates: ranking.rank(usages) })
    }
  }
}

// ## Pushing

// A device can only report its own uses.
fn change_from(caller: Device, change: protocol.Change) -> Change {
  match change {
    :use(use) => Change {
      key: (use.reading, caller.typist, use.spelling),
      action: :use(caller.name, use.count),
    }
    :forget(forget) => Change {
      key: (forget.reading, forget.typist, forget.spelling),
      action: :forget(forget.device, forget.count),
    }
  }
}

// Saves all of the changes or none, and returns once they're on disk.
fn save(changes: [Change]) {
  database.change(rules.no_caller(), (state, _) => {
    for change in changes { state.dictionary.apply(change) }
  }) catch error.Error(failure) {
    Log.line("can't save a push: {failure}")
    fail Refusal { code: :unavailable, message: "the push may not have been saved" }
  }
}

// ## Pulling

fn page_after(after: Version) -> protocol.Page {
  state = database.state()
  if after > state.dictionary.latest {
    fail Refusal { code: :bad_cursor, message: "push everything again, and pull from the start" }
  }

  page = state.dictionary.changes(after, page_size)
  protocol.Page {
    habits: page.updates.map(update => describe(update)),
    cursor: page.through,
    more: page.through < state.dictionary.latest,
  }
}

fn describe(update: Update) -> protocol.Habit {
  (reading, typist, spelling) = update.key
  var tallies = update.habit.tallies.map((device, tally) => protocol.Tally {
    device,
    uses: tally.uses,
    forgotten: tally.forgotten,
  })

  // The Map is in the order that the devices reported, which mustn't show.
  tallies.sort_by(tally => tally.device[..])
  protocol.Habit { reading, spelling, typist, tallies }
}
