// Carries out a signed-in device's requests.
import error
import server/rules
import server/saved_state
import ./cursors { Runs }
import ./dictionary { Change, Dictionary, HabitKey, OverQuota, Update }
import ./names { Device }
import ./protocol { Ranking, Refusal, Reply, Request }
import ./ranking
import ./receipts { Signer }
import ./state { database }

pub fn answer(signer: Signer, caller: Device, request: Request) -> Reply fails Refusal {
  carry_out(signer, caller, request) catch receipts.Unavailable(_) {
    fail Refusal { code: :unavailable, message: "receipts can't be signed or checked" }
  }
}

fn carry_out(signer: Signer, caller: Device, request: Request) -> Reply {
  // What's merged is the push's changes, with none added, altered or left out.
  claim before Dictionary.apply_all(sender: sender, changes: merged) {
    request is :push(push)
      and sender == caller.typist
      and merged.size == push.changes.size
      and every at in 0..merged.size { means(caller, push.changes[at], merged[at]) }
  }

  // A push is confirmed only after the store has said that it's saved.
  claim if succeeds and request is :push(_) {
    Dictionary.apply_all returned _ and saved_state.Database.change returned _
  }

  // The dictionary is read as the caller's own typist.
  claim before Dictionary.changes(viewer: viewer) { viewer == caller.typist }
  claim before Dictionary.usages(viewer: viewer, reading: reading) {
    viewer == caller.typist and request is :rank(rank) and reading == rank.reading
  }

  // A pull is answered with the page after its own cursor.
  claim if succeeds and request is :pull(pull) {
    result is :changes(sent)
      and any page_after(cursor: cursor) returned page { cursor == pull.after and page == sent }
  }

  // A ranking is made from the dictionary's counts, and is sent as it's made.
  claim before ranking.rank(usages) {
    any Dictionary.usages returned counts { identical(counts, usages) }
  }

  claim if succeeds and request is :rank(_) {
    result is :ranking(sent)
      and any ranking.rank returned candidates { candidates == sent.candidates }
  }

  match request {
    :push(push) => {
      save(caller, push.changes.map(change => authorize(signer, caller, change)))
      :saved
    }
    :pull(pull) => :changes(page_after(signer, caller, pull.after))
    :rank(rank) => {
      usages = database.state().dictionary.usages(caller.typist, rank.reading)
      :ranking(Ranking { candidates: ranking.rank(usages) })
    }
  }
}

// ## Pushing

// Whether `change` has the kind, word and count that the caller sent. A use is the caller's own,
// and a mark is on their own typist's word.
spec fn means(caller: Device, sent: protocol.Change, change: Change) -> Bool {
  match sent {
    :use(it) => change.key == (it.reading, caller.typist, it.spelling)
      and change.action == :use(caller.name, it.count)
    :forget(it) => change.key == (it.reading, it.typist, it.spelling)
      and change.action == :forget(it.device, it.count)
    :private(it) =>
      change.key == (it.reading, caller.typist, it.spelling) and change.action == :mark_private
  }
}

// A device can only report its own uses, only forget those that it has seen, and only mark its own
// typist's words.
fn authorize(signer: Signer, caller: Device, change: protocol.Change) -> Change {
  claim if succeeds { means(caller, change, result) }

  // Only a forget of another device's uses can be refused, and its receipt decides that.
  claim if change is :forget(it) and (it.typist != caller.typist or it.device != caller.name) {
    if succeeds {
      Signer.has_issued(habit: result.key, device: it.device, uses: it.count) returned true
    } else {
      it.receipt is none or (Signer.has_issued called and not Signer.has_issued returned true)
    }
  } else {
    succeeds
  }

  match change {
    :use(use) => Change {
      key: (use.reading, caller.typist, use.spelling),
      action: :use(caller.name, use.count),
    }
    :forget(forget) => {
      key: HabitKey = (forget.reading, forget.typist, forget.spelling)
      is_own = forget.typist == caller.typist and forget.device == caller.name
      has_seen = is_own
        or (forget.receipt is some(receipt)
          and signer.has_issued(receipt, key, forget.device, forget.count))
      if not has_seen {
        fail Refusal { code: :bad_receipt, message: "a forget needs the receipt for its count" }
      }

      Change { key, action: :forget(forget.device, forget.count) }
    }
    :private(word) => Change {
      key: (word.reading, caller.typist, word.spelling),
      action: :mark_private,
    }
  }
}

// Saves all of the changes or none, and returns once they're on disk.
fn save(caller: Device, changes: [Change]) {
  database.change(rules.no_caller(), (state, tx) => {
    // A typist can still forget or hide a word when the peer is short of room.
    if not changes.any(change => change.action is :use(_, _)) { tx.allow_when_full() }
    state.dictionary.apply_all(caller.typist, changes)
  }) catch e {
    match e {
      OverQuota(_) => fail Refusal { code: :over_quota, message: "the typist has too many words" }
      error.Error(failure) => {
        Log.line("can't save a push: {failure}")
        fail Refusal { code: :unavailable, message: "the push may not have been saved" }
      }
    }
  }
}

// ## Pulling

fn page_after(signer: Signer, caller: Device, cursor: Text?) -> protocol.Page {
  // The page is read from the start, or from the version that the cursor stands for.
  claim before Dictionary.changes(after: after) {
    if cursor is some(text) {
      any Runs.version_at(cursor: asked) returned version { asked == text and version == after }
    } else {
      after == 0
    }
  }

  // The reply has all of that page, and says that there's more unless the page reached the end.
  claim if succeeds { Dictionary.changes returned _ }
  claim if succeeds {
    every Dictionary.changes(dictionary) returned page {
      result.withdrawn == page.withdrawn
        and result.more == (page.through != dictionary.latest)
        and result.habits.size == page.updates.size
        and every at in 0..page.updates.size { describes(result.habits[at], page.updates[at]) }
    }
  }

  // Its cursor is made for the version where the page ends.
  claim before Runs.cursor_at(version: version) {
    any Dictionary.changes returned page { version == page.through }
  }

  state = database.state()
  latest = state.dictionary.latest
  after = match cursor {
    none => 0
    some(text) => state.runs.version_at(text, latest) else fail Refusal {
      code: :bad_cursor,
      message: "push everything again, and pull from the start",
    }
  }

  page = state.dictionary.changes(caller.typist, after)
  protocol.Page {
    habits: describe_all(signer, page.updates),
    withdrawn: page.withdrawn,
    cursor: state.runs.cursor_at(page.through),
    more: page.through < latest,
  }
}

// Whether `sent` has the habit's id, word and mark, and just its counts.
spec fn describes(sent: protocol.Habit, update: Update) -> Bool {
  opaque
  (sent.reading, sent.typist, sent.spelling) == update.key
    and sent.id == update.id
    and sent.private == update.habit.is_private
    and sent.tallies.size == update.habit.tallies.size
    and every device, tally in update.habit.tallies {
      any it in sent.tallies {
        it.device == device and it.uses == tally.uses and it.forgotten == tally.forgotten
      }
    }
}

fn describe_all(signer: Signer, updates: [Update]) -> List<protocol.Habit> {
  claim if succeeds {
    result.size == updates.size
      and every at in 0..updates.size { describes(result[at], updates[at]) }
  }

  updates.map(update => describe(signer, update))
}

fn describe(signer: Signer, update: Update) -> protocol.Habit {
  claim if succeeds { describes(result, update) }

  // A receipt is only made for a count that's being sent.
  claim before Signer.issue(habit: key, device: device, uses: uses) {
    key == update.key and update.habit.tallies.get(device)?.uses == uses
  }

  (reading, typist, spelling) = update.key
  var tallies = List<protocol.Tally>()
  for device, tally in update.habit.tallies {
    receipt = signer.issue(update.key, device, tally.uses)
    tallies.push(protocol.Tally { device, uses: tally.uses, forgotten: tally.forgotten, receipt })
  }

  // The Map is in the order that the devices reported, which mustn't show.
  tallies.sort_by(tally => tally.device[..])
  protocol.Habit {
    id: update.id,
    reading,
    spelling,
    typist,
    private: update.habit.is_private,
    tallies,
  }
}
