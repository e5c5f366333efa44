// The terms that the claims about merging use, and the proof that the order of changes doesn't
// matter.
part of dictionary

pub spec fn Dictionary.habit_at(self, key: HabitKey) -> Habit {
  if @habits.row(key) is some(entry) { entry.habit } else { Habit() }
}

pub spec fn Dictionary.level(self, key: HabitKey, part: Part) -> Int { @habit_at(key).level(part) }

// The highest level that any of the changes gives to one part of one habit.
pub spec fn highest(changes: [Change], key: HabitKey, part: Part) -> Int {
  claim result >= 0
  claim every change in changes { change.key != key or change.action.level(part) <= result }
  claim result == 0
    or any change in changes { change.key == key and change.action.level(part) == result }

  last = changes.last() else return 0
  earlier = highest(changes[..changes.size - 1], key, part)
  if last.key == key { max(earlier, last.action.level(part)) } else { earlier }
}

// Whether the habit at `key` has lost nothing since `before`.
spec fn Dictionary.keeps(self, before: Dictionary, key: HabitKey) -> Bool {
  if before.habits.row(key) is some(earlier) {
    @habits.row(key) is some(later) and later.habit.includes(earlier.habit)
  }
}

// Two peers that start alike and get the same changes, in any order and with any repeats, end with
// the same counts and marks, and give each typist the same ranking for each reading.
pub fn order_does_not_matter(
  edit one: Dictionary,
  edit other: Dictionary,
  senders: (Name, Name),
  first: [Change],
  second: [Change],
  viewer: Name,
  reading: WordText,
) -> Bool {
  proved require every key: HabitKey, part: Part { one.level(key, part) == other.level(key, part) }
  proved require every change in first { second.has(change) }
  proved require every change in second { first.has(change) }
  claim if succeeds {
    every key: HabitKey, part: Part { one.level(key, part) == other.level(key, part) }
  }

  claim if succeeds { result }

  one.apply_all(senders.0, first)
  other.apply_all(senders.1, second)
  prove every key: HabitKey { one.level(key, :mark) == other.level(key, :mark) }
  same_visible_counts_rank_alike(one, other, viewer, reading)
}
