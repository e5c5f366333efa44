// Carries out a signed-in device's requests.
import error
import server/rules
import server/saved_state
import ./cursors { Runs, Secret }
import ./dictionary {
  Change, Dictionary, HabitKey, OverQuota, Progress, Push, Quota, Scope, Update, WordPreference,
}
import ./names { Device }
import ./preference { Preference }
import ./protocol { Code, Ranking, Refusal, Reply, Request }
import ./ranking
import ./receipts { Signer }
import ./room
import ./state { database }

// Why a request can be refused. The wording is fixed, so that it can't name a word.
table Reason | code: Code   | message: Str {
  no_receipt | :bad_receipt | "a forget needs the receipt for its count"
  over_quota | :over_quota  | "the typist has too many words"
  bad_cursor | :bad_cursor  | "push everything again, and pull from the start"
  no_room    | :unavailable | "the peer is short of memory"
  not_saved  | :unavailable | "the push may not have been saved"
  no_key     | :unavailable | "receipts can't be signed or checked"
}

pub fn answer(signer: Signer, run: Secret, caller: Device, request: Request) -> Reply
    fails Refusal {
  // The outcome of the caller's own request is passed on, with nothing added.
  claim before carry_out(caller: device, request: asked) { device == caller and asked == request }
  claim if succeeds {
    any carry_out returned reply { reply == result }
  }

  claim if fails Refusal(refusal) {
    (any carry_out failed Reason(reason) { is_worded_as(refusal, reason) })
      or (carry_out failed receipts.Unavailable(_) and is_worded_as(refusal, :no_key))
  }

  carry_out(signer, run, caller, request) catch failure {
    reason: Reason = match failure {
      Reason(given) => given
      receipts.Unavailable(_) => :no_key
    }

    fail Refusal { code: reason.code, message: reason.message }
  }
}

spec fn is_worded_as(refusal: Refusal, reason: Reason) -> Bool {
  refusal.code == reason.code and refusal.message == reason.message
}

fn carry_out(signer: Signer, run: Secret, caller: Device, request: Request) -> Reply {
  // What's merged is the push's changes, with none added, altered or left out.
  claim before Dictionary.apply_all(sender: sender, changes: merged) {
    request is :push(push)
      and sender == caller.typist
      and pushed_changes_match(
        caller,
        push.changes.filter(change => change is not :prefer(_)),
        merged,
      )
  }

  claim before Dictionary.prefer_all(sender: sender, preferences: merged) {
    request is :push(push)
      and sender == caller.typist
      and pushed_preferences_match(push.changes.filter(change => change is :prefer(_)), merged)
  }

  // A push is confirmed only after the store has said that it's saved.
  claim if succeeds and request is :push(_) {
    Dictionary.apply_all returned _
      and Dictionary.prefer_all returned _
      and saved_state.Database.change returned _
  }

  // The dictionary is read as the caller's own typist.
  claim before Dictionary.changes(viewer: viewer) { viewer == caller.typist }
  claim before Dictionary.usages(viewer: viewer, reading: reading) {
    viewer == caller.typist and request is :rank(rank) and reading == rank.reading
  }

  claim before Dictionary.choices(viewer: viewer, reading: reading) {
    viewer == caller.typist and request is :rank(rank) and reading == rank.reading
  }

  // The limits are the same for everyone, so they can't tell of anything.
  claim before Dictionary.apply_all(quota: quota) { quota == Quota {} }
  claim before Dictionary.prefer_all(quota: quota) { quota == Quota {} }
  claim before Dictionary.changes(limit: limit) { limit == dictionary.page_size }

  // A pull is answered with the page after its own cursor, in the scope that it asked for.
  claim if succeeds and request is :pull(pull) {
    result is :changes(sent) and any page_after(cursor: cursor, scope: scope) returned page {
      cursor == pull.after and (scope is :own) == pull.mine and page == sent
    }
  }

  // A device that asks for only its own is sent no colleague's habit or withdrawal.
  claim if succeeds and request is :pull(pull) and pull.mine {
    result is :changes(sent)
      and sent.withdrawn.is_empty()
      and every habit in sent.habits { habit.typist == caller.typist }
  }

  // A ranking is made from the dictionary's counts and choices, and is sent as it's made.
  claim before ranking.rank(usages) {
    any Dictionary.usages returned counts { identical(counts, usages) }
  }

  claim before ranking.rank(choices: choices) {
    any Dictionary.choices returned own { identical(own, choices) }
  }

  claim if succeeds and request is :rank(_) {
    result is :ranking(sent)
      and any ranking.rank returned candidates { candidates == sent.candidates }
  }

  // **Privacy.** Only a receipt, a cursor, the key or a save can cause a refusal, so a ranking has
  // none.
  claim if request is :rank(_) { succeeds }
  claim if fails Reason(reason) {
    match reason {
      :no_receipt => authorize failed Reason.no_receipt
      :bad_cursor => Runs.progress_at returned none
      :over_quota | :no_room | :not_saved => saved_state.Database.change failed
      :no_key => false
    }
  }

  claim if fails receipts.Unavailable(_) { Signer.issue failed or Signer.has_issued failed }

  match request {
    :push(push) => {
      changes = push.changes.filter_map(change => authorize(signer, caller, change))
      preferences = push.changes.filter_map(change => preference_in(change))
      save_or_refuse(run, Push { sender: caller.typist, changes, preferences })
      :saved
    }
    :pull(pull) =>
      :changes(page_after(signer, caller, pull.after, if pull.mine { :own } else { :office }))
    :rank(rank) => {
      state = database.state()
      usages = state.dictionary.usages(caller.typist, rank.reading)
      choices = state.dictionary.choices(caller.typist, rank.reading)
      :ranking(Ranking { candidates: ranking.rank(usages, choices) })
    }
  }
}

// ## Pushing

// Whether `change` has the kind, word and count that the caller sent. A use is the caller's own,
// and a mark is on their own typist's word.
spec fn pushed_change_matches(caller: Device, sent: protocol.Change, change: Change) -> Bool {
  match sent {
    :use(it) => change.key == (it.reading, caller.typist, it.spelling)
      and change.action == :use(caller.name, it.count)
    :forget(it) => change.key == (it.reading, it.typist, it.spelling)
      and change.action == :forget(it.device, it.count)
    :private(it) =>
      change.key == (it.reading, caller.typist, it.spelling) and change.action == :mark_private
    :prefer(_) => false
  }
}

spec fn pushed_changes_match(caller: Device, sent: [protocol.Change], merged: [Change]) -> Bool {
  merged.size == sent.size
    and every at in 0..sent.size { pushed_change_matches(caller, sent[at], merged[at]) }
}

// Whether `merged` has the words, choices and turns that were sent.
spec fn pushed_preferences_match(sent: [protocol.Change], merged: [WordPreference]) -> Bool {
  merged.size == sent.size and every at in 0..sent.size {
    sent[at] is :prefer(it)
      and (merged[at].reading, merged[at].spelling) == (it.reading, it.spelling)
      and merged[at].preference == Preference { choice: it.choice, turn: it.turn }
  }
}

// A device can only report its own uses, only forget those that it has seen, and only mark its own
// typist's words. Returns none for a preference, which changes no habit.
fn authorize(signer: Signer, caller: Device, change: protocol.Change) -> Change? {
  claim if succeeds {
    if result is some(merged) {
      pushed_change_matches(caller, change, merged)
    } else {
      change is :prefer(_)
    }
  }

  // Only a forget of another device's uses can be refused, and its receipt alone decides that.
  claim never uses saved_state.Store
  claim if change is :forget(it) and (it.typist != caller.typist or it.device != caller.name) {
    seen = it.seen else it.count
    if succeeds {
      it.count <= seen
        and result is some(merged)
        and Signer.has_issued(habit: merged.key, device: it.device, uses: seen) returned true
    } else {
      it.receipt is none
        or it.count > seen
        or (Signer.has_issued called and not Signer.has_issued returned true)
    }
  } else {
    succeeds
  }

  match change {
    :use(use) => Change {
      key: (use.reading, caller.typist, use.spelling),
      action: :use(caller.name, use.count),
    }
    :forget(forget) => {
      key: HabitKey = (forget.reading, forget.typist, forget.spelling)
      is_own = forget.typist == caller.typist and forget.device == caller.name
      seen = forget.seen else forget.count
      has_seen = is_own
        or (forget.count <= seen
          and forget.receipt is some(receipt)
          and signer.has_issued(receipt, key, forget.device, seen))
      if not has_seen { fail Reason.no_receipt }

      Change { key, action: :forget(forget.device, forget.count) }
    }
    :private(word) => Change {
      key: (word.reading, caller.typist, word.spelling),
      action: :mark_private,
    }
    :prefer(_) => none
  }
}

fn preference_in(change: protocol.Change) -> WordPreference? {
  :prefer(it) = change else return none
  WordPreference {
    reading: it.reading,
    spelling: it.spelling,
    preference: Preference { choice: it.choice, turn: it.turn },
  }
}

data NoRoom {}

// Saves all of the push or none, and returns once it's on disk.
fn save(run: Secret, push: Push) {
  room_left = room.measure(push, database.state().dictionary.latest)
  database.change(rules.no_caller(), (state, tx) => {
    // Only the lack of room or the merge can refuse the change.
    claim fails
      == (room.Room.refuses returned true
        or Dictionary.apply_all failed
        or Dictionary.prefer_all failed)

    if room_left.refuses(push, state.dictionary) { fail NoRoom {} }
    if room_left.may_pass_store_limit() { tx.allow_when_full() }
    state.merge(run, push)
  })
}

// Turns a failed save into the reason that the device is given, and logs what an operator can mend.
fn save_or_refuse(run: Secret, push: Push) {
  save(run, push) catch e {
    match e {
      OverQuota(_) => fail Reason.over_quota
      NoRoom(_) => {
        Log.line("can't save a push: memory is short")
        fail Reason.no_room
      }
      error.Error(failure) => {
        Log.line("can't save a push: {failure}")
        fail Reason.not_saved
      }
    }
  }
}

// ## Pulling

fn page_after(signer: Signer, caller: Device, cursor: Text?, scope: Scope) -> protocol.Page {
  claim before Dictionary.changes(scope: asked) { asked == scope }
  claim if succeeds and scope is :own {
    result.withdrawn.is_empty() and every habit in result.habits { habit.typist == caller.typist }
  }

  // The page is read from the start, or from the version that the cursor has for its scope.
  claim before Dictionary.changes(after: after) {
    if cursor is some(text) {
      any Runs.progress_at(cursor: asked) returned some(progress) {
        asked == text and progress.start(scope) == after
      }
    } else {
      after == 0
    }
  }

  // The reply has all of that page, and says whether there's more.
  claim if succeeds { Dictionary.changes returned _ }
  claim if succeeds {
    every Dictionary.changes returned page {
      result.more == page.more and any runs: Runs { sent_page_matches(result, runs, page) }
    }
  }

  claim if succeeds {
    every Dictionary.changes returned page {
      result.preferences.size == page.preferences.size and every at in 0..page.preferences.size {
        sent_preference_matches(result.preferences[at], page.preferences[at])
      }
    }
  }

  // Its cursor is made for where the page ends, and for the whole feed that it was read from.
  claim before Runs.cursor_at(progress: reached, latest: feed_end) {
    any Dictionary.changes(saved) returned page {
      feed_end == saved.latest
        and if cursor is some(text) {
          any Runs.progress_at(cursor: asked) returned some(progress) {
            asked == text and reached == progress.advanced(scope, page.through)
          }
        } else {
          reached == Progress {}.advanced(scope, page.through)
        }
    }
  }

  claim if succeeds {
    any Runs.cursor_at returned made { made == result.cursor }
  }

  state = database.state()
  latest = state.dictionary.latest
  progress = match cursor {
    none => Progress {}
    some(text) => state.runs.progress_at(text, latest) else fail Reason.bad_cursor
  }

  page = state.dictionary.changes(caller.typist, progress.start(scope), scope: scope)
  protocol.Page {
    habits: describe_all(signer, state.runs, page.updates),
    withdrawn: page.withdrawn.map(id => state.runs.public_id(id)),
    preferences: page.preferences.map(it => protocol.Preference {
      reading: it.reading,
      spelling: it.spelling,
      choice: it.preference.choice,
      turn: it.preference.turn,
    }),
    cursor: state.runs.cursor_at(progress.advanced(scope, page.through), latest),
    more: page.more,
  }
}

// Whether `sent` has the page's habits and withdrawals, under the ids that `runs` gives them.
spec fn sent_page_matches(sent: protocol.Page, runs: Runs, page: dictionary.Page) -> Bool {
  sent.withdrawn == page.withdrawn.map(id => runs.public_id(id))
    and sent.habits.size == page.updates.size
    and every at in 0..page.updates.size {
      sent_habit_matches(sent.habits[at], runs, page.updates[at])
    }
}

spec fn sent_preference_matches(sent: protocol.Preference, it: WordPreference) -> Bool {
  (sent.reading, sent.spelling) == (it.reading, it.spelling)
    and Preference { choice: sent.choice, turn: sent.turn } == it.preference
}

// Whether `sent` has the habit's id, word and mark, and just its counts.
spec fn sent_habit_matches(sent: protocol.Habit, runs: Runs, update: Update) -> Bool {
  opaque
  (sent.reading, sent.typist, sent.spelling) == update.key
    and sent.id == runs.public_id(update.id)
    and sent.private == update.habit.is_private
    and sent.tallies.size == update.habit.tallies.size
    and every device, tally in update.habit.tallies {
      any it in sent.tallies {
        it.device == device and it.uses == tally.uses and it.forgotten == tally.forgotten
      }
    }
}

fn describe_all(signer: Signer, runs: Runs, updates: [Update]) -> List<protocol.Habit> {
  claim if succeeds {
    result.size == updates.size
      and every at in 0..updates.size { sent_habit_matches(result[at], runs, updates[at]) }
  }

  updates.map(update => describe(signer, runs, update))
}

fn describe(signer: Signer, runs: Runs, update: Update) -> protocol.Habit {
  claim if succeeds { sent_habit_matches(result, runs, update) }

  // A receipt is only made for a count that's being sent.
  claim before Signer.issue(habit: key, device: device, uses: uses) {
    key == update.key and update.habit.tallies.get(device)?.uses == uses
  }

  (reading, typist, spelling) = update.key
  var tallies = List<protocol.Tally>()
  for device, tally in update.habit.tallies {
    receipt = signer.issue(update.key, device, tally.uses)
    tallies.push(protocol.Tally { device, uses: tally.uses, forgotten: tally.forgotten, receipt })
  }

  // The Map is in the order that the devices reported, which mustn't show.
  tallies.sort_by(tally => tally.device[..])
  protocol.Habit {
    id: runs.public_id(update.id),
    reading,
    spelling,
    typist,
    private: update.habit.is_private,
    tallies,
  }
}
