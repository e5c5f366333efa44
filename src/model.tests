// A model of the spec's words, for a small office. It has no counters. It keeps each use as a
// separate event, and sets of those.
import ./habit
import ./names { Name, WordText }
import ./preference { Preference }
import ./ranking { Candidate, Usage }

pub table Machine | typist: Name | label: Name {
  ann_pc          | "ann"        | "pc"
  ann_laptop      | "ann"        | "laptop"
  bob_pc          | "bob"        | "pc"
}

// One reading begins with the other, and they have a spelling in common.
pub table Word | reading: WordText | spelling: WordText {
  kanji        | "かんじ"          | "漢字"
  secretary    | "かんじ"          | "幹事"
  clipped      | "かん"            | "漢字"
}

pub const readings: List<WordText> = ["かんじ", "かん"]

// The `number`th time that a word was chosen on a machine.
pub data Use { machine: Machine, word: Word, number: Int }

// What the model knows, at the peer or in a push.
pub data Facts {
  uses: Set<Use> = Set(),
  cancelled: Set<Use> = Set(),
  private: Set<(Name, Word)> = Set(),
  vouched: Set<(Name, Word)> = Set(),  // The typist's own devices have told of a use of the word.
  preferences: Map<(Name, Word), Preference> = Map(),
}

fn Facts.shows(self, viewer: Name, use: Use) -> Bool {
  owned = (use.machine.typist, use.word)
  use.machine.typist == viewer or (@vouched.has(owned) and not @private.has(owned))
}

// Whether a pull asks for the use. With `mine`, it only asks for those of the viewer's own devices.
pub fn Use.is_asked_for(self, viewer: Name, mine: Bool) -> Bool {
  not mine or @machine.typist == viewer
}

// The uses that a viewer has once they've caught up.
pub fn Facts.pulled_by(self, viewer: Name, mine: Bool) -> Set<Use> {
  @uses.filter(use => @shows(viewer, use) and use.is_asked_for(viewer, mine))
}

// The uses that a machine knows of once it has caught up. It keeps those that it made itself, and
// those that it didn't ask for.
pub fn Facts.known_after_pull(self, machine: Machine, mine: Bool, known: Set<Use>) -> Set<Use> {
  kept = known.filter(use => use.machine == machine or not use.is_asked_for(machine.typist, mine))
  kept.union(@pulled_by(machine.typist, mine))
}

pub fn count_of(uses: Set<Use>, machine: Machine, word: Word) -> habit.Count {
  habit.Count(uses.count(use => use.machine == machine and use.word == word))
}

// The highest turn wins. At the same turn, a block beats a pin, and a pin beats none.
fn winner(one: Preference, other: Preference) -> Preference {
  if one.turn != other.turn {
    return if one.turn > other.turn { one } else { other }
  }

  match (one.choice, other.choice) {
    (:block, _) | (_, :neither) => one
    else => other
  }
}

pub fn Facts.add(edit self, sender: Machine, push: Facts) {
  @uses.add_all(push.uses)
  @cancelled.add_all(push.cancelled)
  @private.add_all(push.private)
  for owned, it in push.preferences {
    @preferences[owned] = winner(it, @preferences.get(owned) else it)
  }

  for use in push.uses {
    if use.machine.typist == sender.typist { @vouched.add((sender.typist, use.word)) }
  }
}

pub fn Facts.usages(self, viewer: Name, reading: WordText) -> Map<WordText, Usage> {
  var usages = Map<WordText, Usage>()
  for use in @uses {
    if use.word.reading != reading or @cancelled.has(use) or not @shows(viewer, use) { continue }
    edit usage = usages.get_or_insert(use.word.spelling, Usage {})
    if use.machine.typist == viewer { usage.personal += 1 } else { usage.office += 1 }
  }

  usages
}

// The viewer's preferences, by reading and spelling.
pub fn Facts.preferences_of(self, viewer: Name) -> Map<(WordText, WordText), Preference> {
  var own = Map<(WordText, WordText), Preference>()
  for (typist, word), it in @preferences {
    if typist == viewer { own[(word.reading, word.spelling)] = it }
  }

  own
}

// README.md's formula, on the model's counts and preferences.
pub fn Facts.ranking(self, viewer: Name, reading: WordText) -> List<Candidate> {
  usages = @usages(viewer, reading)
  var offered = List<Candidate>()
  for word in Word.all.filter(word => word.reading == reading) {
    choice = @preferences.get((viewer, word))?.choice
    if choice == :pin or (usages.has(word.spelling) and choice != :block) {
      usage = usages.get(word.spelling) else Usage {}
      offered.push(Candidate {
        spelling: word.spelling,
        score: 0,
        personal: usage.personal,
        office: usage.office,
        pinned: choice == :pin,
      })
    }
  }

  total = max(offered.sum(it => it.office), 1)
  for edit it in offered { it.score = 1_000 * it.personal + 10_000 * it.office / total }
  offered.sort_by(it => (-it.score, -it.personal, -it.office, it.spelling[..]))
  offered.filter(it => it.pinned) + offered.filter(it => not it.pinned)
}
