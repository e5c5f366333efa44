// The terms that the dictionary's claims use, and the proof that the order of changes doesn't
// matter.
part of dictionary

pub spec fn Dictionary.habit_at(self, key: HabitKey) -> Habit {
  if @habits.row(key) is some(entry) { entry.habit } else { Habit() }
}

pub spec fn Dictionary.level(self, key: HabitKey, part: Part) -> Int { @habit_at(key).level(part) }

// The highest level that any of the changes gives to one part of one habit.
pub spec fn highest(changes: [Change], key: HabitKey, part: Part) -> Int {
  claim result >= 0
  claim every change in changes { change.key != key or change.action.level(part) <= result }
  claim result == 0
    or any change in changes { change.key == key and change.action.level(part) == result }

  last = changes.last() else return 0
  earlier = highest(changes[..changes.size - 1], key, part)
  if last.key == key { max(earlier, last.action.level(part)) } else { earlier }
}

// Whether the habit at `key` has lost nothing since `before`.
spec fn Dictionary.keeps(self, before: Dictionary, key: HabitKey) -> Bool {
  if before.habits.row(key) is some(earlier) {
    @habits.row(key) is some(later) and later.habit.includes(earlier.habit)
  }
}

// Two peers that start alike and get the same changes, in any order and with any repeats, end with
// the same counts and marks.
pub fn order_does_not_matter(
  edit one: Dictionary,
  edit other: Dictionary,
  first: [Change],
  second: [Change],
) {
  proved require every key: HabitKey, part: Part { one.level(key, part) == other.level(key, part) }
  proved require every change in first { second.has(change) }
  proved require every change in second { first.has(change) }
  claim if succeeds {
    every key: HabitKey, part: Part { one.level(key, part) == other.level(key, part) }
  }

  one.apply_all(first)
  other.apply_all(second)
}

// Whether the feed and the habits agree. `State.rules` requires every save to keep this true.
pub spec fn Dictionary.is_valid(self) -> Bool {
  @lists_every_habit() and @has_no_stray_notice() and @has_distinct_ids()
}

// Every habit has a notice in the feed, at the version of its last change.
spec fn Dictionary.lists_every_habit(self) -> Bool {
  every key: HabitKey {
    if @habits.row(key) is some(entry) {
      0 < entry.id <= entry.version <= @latest
        and @feed.row(entry.version) is some(:changed(listed))
        and listed == key
    }
  }
}

// The feed has no other notices, apart from withdrawals of habits that are private.
spec fn Dictionary.has_no_stray_notice(self) -> Bool {
  every version: Version {
    match @feed.row(version) {
      none => true
      some(:changed(key)) => @habits.row(key) is some(entry) and entry.version == version
      some(:withdrawn(id, typist)) => id < version <= @latest and every key: HabitKey {
        if @habits.row(key) is some(entry) and entry.id == id {
          entry.habit.is_private and key.1 == typist
        }
      }
    }
  }
}

spec fn Dictionary.has_distinct_ids(self) -> Bool {
  every a: HabitKey, b: HabitKey {
    if @habits.row(a) is some(one) and @habits.row(b) is some(other) and one.id == other.id {
      a == b
    }
  }
}
