// Plays a small office against the dictionary, and compares it with the model.
import random
import ./dictionary { Change, Dictionary, HabitKey, Progress, Scope, WordPreference }
import ./habit
import ./model { Facts, Machine, Use, Word, count_of, readings }
import ./names { Name, WordText }
import ./preference { Choice, Preference, Turn }
import ./ranking
import ./replica { Replica }

type EarlyTurn = Turn where it <= 3  // so that turns often tie

type Step =
  | choose(Machine, Word)
  | forget(Machine, Word)
  | mark_private(Machine, Word)
  | prefer(Machine, Word, Choice, EarlyTurn)
  | deliver(u8)  // Any push that has been written so far arrives, perhaps not for the first time.
  | deliver_latest
  | pull(Machine, Scope)
  | pull_page(Machine, Scope)  // It stops there, even if there's more.
  | lose_data

data Push {
  sender: Machine,
  changes: List<Change> = [],
  preferences: List<WordPreference> = [],
  facts: Facts,
}

// `known` is the model's idea of the machine, and the rest is what a real one would keep.
data Computer {
  known: Set<Use> = Set(),
  replica: Replica = Replica {},
  cursor: Progress = Progress {},
}

data Office {
  peer: Dictionary = Dictionary(),
  model: Facts = Facts {},
  computers: List<Computer> = Machine.all.map(_ => Computer {}),
  pushes: List<Push> = [],
}

fn change_to(machine: Machine, word: Word, action: habit.Edit) -> Change {
  Change { key: (word.reading, machine.typist, word.spelling), action }
}

fn Office.take_step(edit self, step: Step) {
  match step {
    :choose(machine, word) => {
      edit known = @computers[Int(machine)].known
      known.add(Use { machine, word, number: count_of(known, machine, word) })
      @pushes.push(Push {
        sender: machine,
        changes: [change_to(machine, word, :use(machine.label, count_of(known, machine, word)))],
        facts: Facts { uses: known.filter(use => use.machine == machine and use.word == word) },
      })
    }
    :forget(machine, word) => {
      seen = @computers[Int(machine)].known.filter(use => use.word == word)
      @pushes.push(Push {
        sender: machine,
        changes: Machine.all.map(
          user => change_to(user, word, :forget(user.label, count_of(seen, user, word)))
        ),
        facts: Facts { uses: seen, cancelled: seen },
      })
    }
    :mark_private(machine, word) => @pushes.push(Push {
      sender: machine,
      changes: [change_to(machine, word, :mark_private)],
      facts: Facts { private: Set.of([(machine.typist, word)]) },
    })
    :prefer(machine, word, choice, turn) => {
      preference = Preference { choice, turn }
      @pushes.push(Push {
        sender: machine,
        preferences: [
          WordPreference { reading: word.reading, spelling: word.spelling, preference },
        ],
        facts: Facts { preferences: Map.of_pairs([((machine.typist, word), preference)]) },
      })
    }
    :deliver(n) => if not @pushes.is_empty() { @deliver(Int(n) % @pushes.size) }
    :deliver_latest => if not @pushes.is_empty() { @deliver(@pushes.size - 1) }
    :pull(machine, scope) => @pull(machine, scope)
    :pull_page(machine, scope) => { _ = @pull_page(machine, scope) }
    :lose_data => {
      @peer = Dictionary()
      @model = Facts {}
      for edit computer in @computers { computer = Computer { known: computer.known } }
    }
  }
}

fn Office.deliver(edit self, index: Int) {
  push = @pushes[index]
  {
    @peer.apply_all(push.sender.typist, push.changes)
    @peer.prefer_all(push.sender.typist, push.preferences)
  } catch _ {
    panic("this office is far below its quotas")
  }

  @model.add(push.sender, push.facts)
}

// Returns whether there's more.
fn Office.pull_page(edit self, machine: Machine, scope: Scope) -> Bool {
  edit computer = @computers[Int(machine)]
  page = @peer.changes(machine.typist, computer.cursor.start(scope), 2, scope)
  if scope is :own {
    expect page.updates.all(update => update.key.1 == machine.typist) and page.withdrawn.is_empty()
  }

  computer.replica.take_in(page)
  computer.cursor = computer.cursor.advanced(scope, page.through)
  page.more
}

// Catches up in small pages, and checks that the machine then has all that it asked for and may
// see, and no more.
fn Office.pull(edit self, machine: Machine, scope: Scope = :office) {
  while @pull_page(machine, scope) {}

  mine = scope is :own
  edit computer = @computers[Int(machine)]
  expect computer.replica.preferences == @model.preferences_of(machine.typist)

  computer.known = @model.known_after_pull(machine, mine, computer.known)

  shown = @model.pulled_by(machine.typist, mine)
  for user in Machine.all.filter(user => not mine or user.typist == machine.typist) {
    for word in Word.all {
      update = computer.replica.habits.values()
        .first_where(it => it.key == (word.reading, user.typist, word.spelling))
      tally = update?.habit.tally(user.label) else habit.Tally {}
      expect tally.uses == count_of(shown, user, word)
      expect tally.forgotten == count_of(shown.intersection(@model.cancelled), user, word)
    }
  }
}

test "the peer and every device that catches up agree with the model" (steps: List<Step>) {
  var office = Office {}
  for step in steps {
    office.take_step(step)
    for viewer in ["ann", "bob", "cho"] {
      for reading in readings {
        expect office.peer.usages(Name(viewer), reading)
          == office.model.usages(Name(viewer), reading)
        expect ranking_in(office.peer, Name(viewer), reading)
          == office.model.ranking(Name(viewer), reading)
      }
    }
  }

  for index in 0..office.pushes.size { office.deliver(index) }
  for machine in Machine.all {
    office.pull(machine, :own)
    office.pull(machine)
  }
}

// Every machine has seen a use of every word, so that any forget that's drawn has some to cancel.
fn busy_office() -> Office {
  var office = Office {}
  for machine in Machine.all {
    for word in Word.all {
      office.take_step(:choose(machine, word))
      office.take_step(:deliver_latest)
    }
  }

  for machine in Machine.all { office.pull(machine) }
  office
}

test "after a loss, everyone is shown what the model says, whichever pushes come back first" (
  steps: List<Step>,
) {
  var office = busy_office()
  office.take_step(:lose_data)
  for step in steps {
    office.take_step(step)
    var watched = copy office
    for machine in Machine.all { watched.pull(machine) }
  }
}

fn habits_shown(peer: Dictionary, viewer: Name) -> Map<HabitKey, habit.Habit> {
  Map.of(peer.changes(viewer, 0).updates, it => (it.key, it.habit))
}

fn ranking_in(peer: Dictionary, viewer: Name, reading: WordText) -> List<ranking.Candidate> {
  ranking.rank(peer.usages(viewer, reading), peer.choices(viewer, reading))
}

test "shuffled changes give the same habits and rankings" (steps: List<Step>, seed: u64) {
  var office = Office {}
  for step in steps { office.take_step(step) }
  for index in 0..office.pushes.size { office.deliver(index) }

  var changes = office.pushes.flat_map(push => push.changes.map(change => (push.sender, change)))
  var other = Dictionary(), rng = random.new(seed)
  rng.shuffle(edit changes)
  for (sender, change) in changes { other.apply_all(sender.typist, [change]) }

  var pushes = copy office.pushes
  rng.shuffle(edit pushes)
  for push in pushes { other.prefer_all(push.sender.typist, push.preferences) }

  viewer = Name(each("ann", "bob", "cho"))
  expect Set.of(other.changes(viewer, 0).preferences)
    == Set.of(office.peer.changes(viewer, 0).preferences)
  expect habits_shown(other, viewer) == habits_shown(office.peer, viewer)

  reading = each(readings)
  expect ranking_in(other, viewer, reading) == ranking_in(office.peer, viewer, reading)
}
