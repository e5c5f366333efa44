// A typist's pin or block of one word, and which of two such preferences wins.
import json { Json }

// `neither` takes off a pin or a block.
pub type Choice = neither | pin | block
pub Choice is Json { neither as "none" }

pub type Turn = Int where 1 <= it <= 1_000_000_000

pub data Preference { choice: Choice, turn: Turn }

table precedence(choice: Choice) -> Int {
  :neither => 0
  :pin     => 1
  :block   => 2
}

pub fn Preference.beats(self, other: Preference) -> Bool {
  claim result == (@level() > other.level())

  (@turn, precedence(@choice)) > (other.turn, precedence(other.choice))
}

// Merging keeps the preference with the higher level, and no two have the same one.
pub spec fn Preference.level(self) -> Int {
  3 * @turn + match @choice {
    :block => 2
    :pin => 1
    :neither => 0
  }
}
