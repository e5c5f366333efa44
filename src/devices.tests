// Devices that follow README.md, and talk to the real peer in a scene. They keep their own cursors,
// receipts, marks and preferences, and every reply is compared with the model.
import json
import random
import runtime
import server/scenarios
import ./main { with_server }
import ./model { Facts, Machine, Use, Word, count_of, readings }
import ./names { Name, WordText }
import ./preference { Choice, Preference, Turn }
import ./protocol { Change, Forget, Prefer, Private, Reply, Request }
import ./scene { Backup, ask, forget_tally }

with scenarios

pub type Action = choose | forget | mark_private | prefer(Choice)

pub type Step =
  | act(Machine, Word, Action)          // It pushes at once, and hasn't necessarily caught up.
  | act_offline(Machine, Word, Action)  // It writes the push, and doesn't send it yet.
  | deliver(u8)                         // Any push arrives, perhaps not for the first time.
  | catch_up(Machine)
  | catch_up_own(Machine)
  | power_loss
  | restart_when_full(Machine)  // It still has to get its rankings.
  | back_up
  | back_up_while_running
  | restore

type Steps = List<Step> where it.size <= 24

data Push { sender: Machine, changes: List<Change>, facts: Facts }

// The sets of uses are the model's idea of the machine, and the rest is what a real one would keep.
data Computer {
  known: Set<Use> = Set(),
  cancelled: Set<Use> = Set(),  // the forgotten ones that it has pulled
  marks: Set<Word> = Set(),
  replica: Map<Text, protocol.Habit> = Map(),
  preferences: Map<(WordText, WordText), Preference> = Map(),  // those that it has pulled
  turns: Map<Word, Int> = Map(),                               // the last that it sent
  cursor: Text? = none,
  pending: List<Push> = [],  // the pushes that its cursor doesn't cover yet
}

data Office {
  model: Facts = Facts {},
  confirmed: Facts = Facts {},  // all that was ever saved, even if a restore has lost it since
  computers: List<Computer> = Machine.all.map(_ => Computer {}),
  pushes: List<Push> = [],
  backup: (Backup, Facts),
  has_restored: Bool = false,
}

fn name_of(machine: Machine) -> Text { "{machine.typist}/{machine.label}" }

fn is_for(habit: protocol.Habit, word: Word) -> Bool {
  habit.reading == word.reading and habit.spelling == word.spelling
}

// ## Pushing

fn Computer.write_push(edit self, machine: Machine, word: Word, action: Action) -> Push {
  reading = names.Reading(word.reading)
  spelling = names.Spelling(word.spelling)
  var push = Push { sender: machine, changes: [], facts: Facts {} }
  match action {
    :choose => {
      @known.add(Use { machine, word, number: count_of(@known, machine, word) })
      count = count_of(@known, machine, word)
      push.changes.push(:use(protocol.Use { reading, spelling, count }))
      push.facts.uses = @known.filter(use => use.machine == machine and use.word == word)
    }
    :forget => {
      own = Forget {
        reading,
        spelling,
        typist: machine.typist,
        device: machine.label,
        count: count_of(@known, machine, word),
        receipt: none,
      }

      push.changes.push(:forget(own))
      for habit in @replica.values().filter(habit => is_for(habit, word)) {
        for tally in habit.tallies { push.changes.push(:forget(forget_tally(habit, tally))) }
      }

      seen = @known.filter(use => use.word == word)
      push.facts = Facts { uses: seen, cancelled: seen }
    }
    :mark_private => { @marks.add(word) }
    :prefer(choice) => {
      pulled = @preferences.get((word.reading, word.spelling))
      turn = Turn(max(pulled?.turn else 0, @turns.get(word) else 0) + 1)
      @turns[word] = turn
      push.add_preference(word, Preference { choice, turn })
      return push
    }
  }

  if @marks.has(word) {
    push.changes.push(:private(Private { reading, spelling }))
    push.facts.private.add((machine.typist, word))
  }

  push
}

fn Push.add_preference(edit self, word: Word, preference: Preference) {
  @changes.push(:prefer(Prefer {
    reading: names.Reading(word.reading),
    spelling: names.Spelling(word.spelling),
    choice: preference.choice,
    turn: preference.turn,
  }))

  @facts.preferences[(@sender.typist, word)] = preference
}

// A push of every forget and preference that the machine has pulled, whoever made it.
fn Computer.pulled_changes(self, machine: Machine) -> Push {
  var push = Push { sender: machine, changes: [], facts: Facts {} }
  for word in Word.all {
    (reading, spelling) = (names.Reading(word.reading), names.Spelling(word.spelling))
    for habit in @replica.values().filter(habit => is_for(habit, word)) {
      for tally in habit.tallies.filter(tally => tally.forgotten > 0) {
        repeated = Forget { ..forget_tally(habit, tally), count: tally.forgotten, seen: tally.uses }
        push.changes.push(:forget(repeated))
      }
    }

    if @marks.has(word) {
      push.changes.push(:private(Private { reading, spelling }))
      push.facts.private.add((machine.typist, word))
    }

    if @preferences.get((word.reading, word.spelling)) is some(it) { push.add_preference(word, it) }
  }

  push.facts.uses = @cancelled
  push.facts.cancelled = @cancelled
  push
}

fn send(push: Push) {
  line = json.encode(Request.push(protocol.Push { changes: protocol.Changes(push.changes) }))
  expect ask(name_of(push.sender), line) == scene.saved
}

fn Office.deliver(edit self, push: Push) {
  send(push)
  @model.add(push.sender, push.facts)
  @confirmed.add(push.sender, push.facts)
  @computers[Int(push.sender)].pending.push(push)
}

// ## Pulling and ranking

// The machine reconnects. Afterward it has to have all that it asked for and may see, and no more.
fn Office.catch_up(edit self, machine: Machine, mine: Bool = false) {
  @resend_pending(machine)
  @pull_pages(machine, mine)
  @computers[Int(machine)].learn_from(@model, machine, mine)
  @computers[Int(machine)].expect_to_match(@model, machine, mine)
}

fn Office.resend_pending(edit self, machine: Machine) {
  for push in copy @computers[Int(machine)].pending { @deliver(push) }
}

// Pulls until there's no more. Only a restore may have made the cursor bad.
fn Office.pull_pages(edit self, machine: Machine, mine: Bool) {
  loop {
    reply = ask(name_of(machine), scene.pull_line(@computers[Int(machine)].cursor, mine))
    :changes(page) = json.decode<Reply>(reply) else {
      expect scene.code_of(reply) == "bad_cursor" and @has_restored
      @recover(machine)
      continue
    }

    if mine {
      expect page.habits.all(habit => habit.typist == machine.typist) and page.withdrawn.is_empty()
    }

    @computers[Int(machine)].take_in(page)
    if not page.more { return }
  }
}

fn Computer.take_in(edit self, page: protocol.Page) {
  for habit in page.habits { @replica[habit.id] = habit }
  for id in page.withdrawn { @replica.swap_remove(id) }
  for it in page.preferences {
    @preferences[(it.reading, it.spelling)] = Preference { choice: it.choice, turn: it.turn }
  }

  @cursor = page.cursor
  @pending.clear()
}

// Brings the model's idea of a machine up to date, once that has caught up.
fn Computer.learn_from(edit self, peer: Facts, machine: Machine, mine: Bool) {
  @known = peer.known_after_pull(machine, mine, @known)
  @cancelled.retain(use => not use.is_asked_for(machine.typist, mine))
  @cancelled.add_all(peer.pulled_by(machine.typist, mine).intersection(peer.cancelled))
  @marks.extend(Word.all.filter(word => peer.private.has((machine.typist, word))))
}

// Checks the counts, marks and preferences that a machine has pulled.
fn Computer.expect_to_match(self, peer: Facts, machine: Machine, mine: Bool) {
  expect @preferences == peer.preferences_of(machine.typist)

  shown = peer.pulled_by(machine.typist, mine)
  for word in Word.all {
    for user in Machine.all.filter(user => not mine or user.typist == machine.typist) {
      habit = @replica.values().first_where(it => is_for(it, word) and it.typist == user.typist)
      tally = habit?.tallies.first_where(it => it.device == user.label)
      expect (tally?.uses else 0) == count_of(shown, user, word)
      expect (tally?.forgotten else 0) == count_of(@cancelled, user, word)

      is_private = peer.private.has((user.typist, word))
      if user.typist == machine.typist {
        expect (habit?.private else false) == is_private
      } else if is_private {
        expect habit is none
      }
    }
  }
}

// What README.md says to do after `bad_cursor`.
fn Office.recover(edit self, machine: Machine) {
  for word in copy @computers[Int(machine)].marks {
    @deliver(@computers[Int(machine)].write_push(machine, word, :mark_private))
  }

  for push in @pushes.filter(push => push.sender == machine) { @deliver(push) }

  // It keeps these like its own, since a pull may not bring them back.
  repeated = @computers[Int(machine)].pulled_changes(machine)
  if not repeated.changes.is_empty() { @pushes.push(repeated) }
  @deliver(repeated)
  edit computer = @computers[Int(machine)]
  computer.known.retain(use => use.machine == machine)
  computer.cancelled.clear()
  computer.replica.clear()
  computer.cursor = none
}

fn Office.expect_rankings_match(self, typist: Name) {
  for reading in readings {
    line = json.encode(Request.rank(protocol.Rank { reading: names.Reading(reading) }))
    expected = protocol.Ranking { candidates: @model.ranking(typist, reading) }
    expect ask("{typist}/pc", line) == json.encode(Reply.ranking(expected))
  }
}

// ## Playing

fn Office.take_step(edit self, step: Step) {
  match step {
    :act(machine, word, action) => {
      @take_offline_step(machine, word, action)
      @deliver(@pushes[@pushes.size - 1])
    }
    :act_offline(machine, word, action) => @take_offline_step(machine, word, action)
    :deliver(n) => if not @pushes.is_empty() { @deliver(@pushes[Int(n) % @pushes.size]) }
    :catch_up(machine) => {
      @catch_up(machine)
      @expect_rankings_match(machine.typist)
    }
    :catch_up_own(machine) => @catch_up(machine, mine: true)
    :power_loss => scene.restart_after_power_loss()
    :restart_when_full(machine) => {
      runtime.simulate_memory_shortage(true)
      scene.restart_after_crash()
      @expect_rankings_match(machine.typist)
      runtime.simulate_memory_shortage(false)
    }
    :back_up => @backup = (scene.back_up(), @model)
    :back_up_while_running => @backup = (scene.copy_data(), @model)
    :restore => {
      scene.restore(@backup.0)
      @model = @backup.1
      @has_restored = true
    }
  }
}

fn Office.take_offline_step(edit self, machine: Machine, word: Word, action: Action) {
  @pushes.push(@computers[Int(machine)].write_push(machine, word, action))
}

// Every word is used again, so that each forget is of only some of a tally's uses. Then every
// machine has to recover what a restore has lost.
fn Office.recover_from_restore(edit self) {
  for machine in Machine.all {
    for word in Word.all { @take_step(:act(machine, word, :choose)) }
  }

  for machine in Machine.all { @catch_up(machine) }
  @take_step(:restore)
  for machine in Machine.all { @take_step(:catch_up(machine)) }
}

// Takes the steps and a restore, and then sends every push to an empty peer in the order that
// `seed` gives.
pub fn play(steps: [Step], seed: u64) {
  var office = Office { backup: (scene.back_up(), Facts {}) }
  for step in steps { office.take_step(step) }

  // Once every machine has reconnected, with either kind of pull, nothing that was confirmed is
  // lost.
  mine = seed % 2 == 1
  for machine in Machine.all { office.catch_up(machine, mine) }
  expect office.model == office.confirmed
  if mine {
    for machine in Machine.all { office.catch_up(machine) }
  }

  for push in copy office.pushes { office.deliver(push) }
  for machine in Machine.all { office.catch_up(machine) }
  for typist in ["ann", "bob", "cho"] { office.expect_rankings_match(Name(typist)) }

  office.recover_from_restore()

  scene.lose_data()
  var pushes = copy office.pushes, rng = random.new(seed)
  rng.shuffle(edit pushes)
  for push in pushes { send(push) }
  for typist in ["ann", "bob", "cho"] { office.expect_rankings_match(Name(typist)) }
}

test "devices that follow README.md agree with the model, in any order" (steps: Steps, seed: u64) {
  with_server(() => play(steps, seed))
}
