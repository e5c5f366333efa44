// The terms that the claims about merging use, and the proof that the order of changes doesn't
// matter.
part of dictionary

pub spec fn Dictionary.habit_at(self, key: HabitKey) -> Habit {
  if @habits.row(key) is some(entry) { entry.habit } else { Habit() }
}

pub spec fn Dictionary.level(self, key: HabitKey, part: Part) -> Int { @habit_at(key).level(part) }

// The highest level that any of the changes gives to one part of one habit.
pub spec fn highest(changes: [Change], key: HabitKey, part: Part) -> Int {
  claim result >= 0
  claim every change in changes { change.key != key or change.action.level(part) <= result }
  claim result == 0
    or any change in changes { change.key == key and change.action.level(part) == result }

  last = changes.last() else return 0
  earlier = highest(changes[..changes.size - 1], key, part)
  if last.key == key { max(earlier, last.action.level(part)) } else { earlier }
}

// Whether the habit at `key` has lost nothing since `before`.
spec fn Dictionary.keeps(self, before: Dictionary, key: HabitKey) -> Bool {
  if before.habits.row(key) is some(earlier) {
    @habits.row(key) is some(later) and later.habit.includes(earlier.habit)
  }
}

// Two peers that start alike and get the same changes, in any order and with any repeats, end with
// the same counts and marks, and give each typist the same ranking for each reading.
pub fn order_does_not_matter(
  edit one: Dictionary,
  edit other: Dictionary,
  senders: (Name, Name),
  first: [Change],
  second: [Change],
  viewer: Name,
  reading: WordText,
) -> Bool {
  proved require every key: HabitKey, part: Part { one.level(key, part) == other.level(key, part) }
  proved require every change in first { second.has(change) }
  proved require every change in second { first.has(change) }
  claim if succeeds {
    every key: HabitKey, part: Part { one.level(key, part) == other.level(key, part) }
  }

  claim if succeeds { result }

  one.apply_all(senders.0, first)
  other.apply_all(senders.1, second)
  prove every key: HabitKey { one.level(key, :mark) == other.level(key, :mark) }
  same_visible_counts_rank_alike(one, other, viewer, reading)
}

// Whether this is `start` with each of the changes merged in turn.
spec fn Dictionary.comes_from(self, start: Dictionary, sender: Name, changes: [Change]) -> Bool {
  last = changes.last() else return identical(self, start)
  any midway: Dictionary {
    midway.comes_from(start, sender, changes[..changes.size - 1])
      and @follows(midway, sender, last, start.latest)
  }
}

// Whether this is `before` with one change merged, and with just the notices that it calls for.
spec fn Dictionary.follows(
  self,
  before: Dictionary,
  sender: Name,
  change: Change,
  published: Version,
) -> Bool {
  opaque
  entry = before.habits.row(change.key)
  known = before.habit_at(change.key)
  if not (known.merged(change.action) returns _) { return false }

  merged = known.merged(change.action)
  if merged == known and (sender == change.key.1 or not known.is_private) {
    return identical(self, before)
  }

  withdraws =
    merged.is_private and not known.is_private and entry is some(was) and was.id <= published
  @latest == before.latest + (if withdraws { 2 } else { 1 })
    and @habits.differs_only_at(before.habits, change.key)
    and identical(
      @habits.row(change.key),
      some(Entry { id: entry?.id else @latest, habit: merged, version: @latest }),
    )
    and every viewer: Name, version: Version {
      is_new = withdraws and version == before.latest + 1 and viewer != change.key.1
      @withdrawal_at(viewer, version)
        == if is_new { entry?.id } else { before.withdrawal_at(viewer, version) }
    }
}
