// A model of the spec's words, for a small office. It has no counters. It keeps each use as a
// separate event, and sets of those.
import ./habit
import ./names { Name, WordText }
import ./ranking { Usage }

pub table Machine | typist: Name | label: Name {
  ann_pc          | "ann"        | "pc"
  ann_laptop      | "ann"        | "laptop"
  bob_pc          | "bob"        | "pc"
}

// One reading begins with the other, and they have a spelling in common.
pub table Word | reading: WordText | spelling: WordText {
  kanji        | "かんじ"          | "漢字"
  secretary    | "かんじ"          | "幹事"
  clipped      | "かん"            | "漢字"
}

pub const readings: List<WordText> = ["かんじ", "かん"]

// The `number`th time that a word was chosen on a machine.
pub data Use { machine: Machine, word: Word, number: Int }

// What the model knows, at the peer or in a push.
pub data Facts {
  uses: Set<Use> = Set(),
  cancelled: Set<Use> = Set(),
  private: Set<(Name, Word)> = Set(),
  vouched: Set<(Name, Word)> = Set(),  // The typist's own devices have told of a use of the word.
}

pub fn Facts.shows(self, viewer: Name, use: Use) -> Bool {
  owned = (use.machine.typist, use.word)
  use.machine.typist == viewer or (@vouched.has(owned) and not @private.has(owned))
}

pub fn count_of(uses: Set<Use>, machine: Machine, word: Word) -> habit.Count {
  habit.Count(uses.count(use => use.machine == machine and use.word == word))
}

pub fn Facts.add(edit self, sender: Machine, push: Facts) {
  @uses.add_all(push.uses)
  @cancelled.add_all(push.cancelled)
  @private.add_all(push.private)
  for use in push.uses {
    if use.machine.typist == sender.typist { @vouched.add((sender.typist, use.word)) }
  }
}

pub fn Facts.usages(self, viewer: Name, reading: WordText) -> Map<WordText, Usage> {
  var usages = Map<WordText, Usage>()
  for use in @uses {
    if use.word.reading != reading or @cancelled.has(use) or not @shows(viewer, use) { continue }
    edit usage = usages.get_or_insert(use.word.spelling, Usage {})
    if use.machine.typist == viewer { usage.personal += 1 } else { usage.office += 1 }
  }

  usages
}
