// The terms that the claims about merging use, and the proof that the order of changes doesn't
// matter.
part of dictionary

pub spec fn Dictionary.habit_at(self, key: HabitKey) -> Habit {
  if @habits.row(key) is some(entry) { entry.habit } else { Habit() }
}

pub spec fn Dictionary.level(self, key: HabitKey, part: Part) -> Int { @habit_at(key).level(part) }

// The least that a part has to be once this change is in. Only a habit's own typist vouches for it.
pub spec fn Change.level(self, sender: Name, part: Part) -> Int {
  if part is :vouched and sender == @key.1 and @action.says_something() {
    1
  } else {
    @action.level(part)
  }
}

// The highest level that any of the sender's changes gives to one part of one habit.
pub spec fn highest(sender: Name, changes: [Change], key: HabitKey, part: Part) -> Int {
  claim result >= 0
  claim every change in changes { change.key != key or change.level(sender, part) <= result }
  claim result == 0
    or any change in changes { change.key == key and change.level(sender, part) == result }

  last = changes.last() else return 0
  earlier = highest(sender, changes[..changes.size - 1], key, part)
  if last.key == key { max(earlier, last.level(sender, part)) } else { earlier }
}

// Whether the habit at `key` has lost nothing since `before`.
spec fn Dictionary.keeps(self, before: Dictionary, key: HabitKey) -> Bool {
  if before.habits.row(key) is some(earlier) {
    @habits.row(key) is some(later) and later.habit.includes(earlier.habit)
  }
}

// Whether each change and preference in `pushes` is somewhere in `others` too, from the same
// typist.
spec fn are_among(pushes: [Push], others: [Push]) -> Bool {
  every push in pushes {
    (every change in push.changes {
      any other in others { other.sender == push.sender and other.changes.has(change) }
    })
      and every it in push.preferences {
        any other in others { other.sender == push.sender and other.preferences.has(it) }
      }
  }
}

// Two peers that start alike and get the same changes, in any order, in any pushes and with any
// repeats, end with the same counts, marks and preferences, share the same habits, and give each
// typist the same ranking for each reading.
pub fn order_does_not_matter(
  edit one: Dictionary,
  edit other: Dictionary,
  first: [Push],
  second: [Push],
  viewer: Name,
  reading: WordText,
) -> Bool {
  proved require every key: HabitKey, part: Part { one.level(key, part) == other.level(key, part) }
  proved require every key: PreferenceKey { one.preference_at(key) == other.preference_at(key) }
  proved require are_among(first, second) and are_among(second, first)
  claim if succeeds {
    every key: HabitKey, part: Part { one.level(key, part) == other.level(key, part) }
  }

  claim if succeeds {
    every key: HabitKey {
      one.habit_at(key).is_shared() == other.habit_at(key).is_shared()
    }
  }

  claim if succeeds {
    every key: PreferenceKey { one.preference_at(key) == other.preference_at(key) }
  }

  claim if succeeds { result }

  one.apply_each(first)
  other.apply_each(second)
  prove every key: HabitKey, part: Part { one.level(key, part) == other.level(key, part) }

  prove every key: HabitKey {
    one.level(key, :mark) == other.level(key, :mark)
      and one.level(key, :vouched) == other.level(key, :vouched)
  }

  prove every key: PreferenceKey { one.preference_level(key) == other.preference_level(key) }
  same_visible_counts_rank_alike(one, other, viewer, reading)
}

fn Dictionary.apply_each(edit self, pushes: [Push]) {
  claim if succeeds {
    every key: HabitKey, part: Part {
      @level(key, part) == max((old self).level(key, part), highest_of_all(pushes, key, part))
    }
  }

  claim if succeeds {
    every key: PreferenceKey {
      @preference_level(key) == max((old self).preference_level(key), strongest_of_all(pushes, key))
    }
  }

  for push in pushes {
    @apply_all(push.sender, push.changes)
    @prefer_all(push.sender, push.preferences)
  }
}

spec fn strongest_of_all(pushes: [Push], key: PreferenceKey) -> Int {
  claim result >= 0
  claim every push in pushes { strongest(push.sender, push.preferences, key) <= result }
  claim result == 0
    or any push in pushes { strongest(push.sender, push.preferences, key) == result }

  last = pushes.last() else return 0
  max(
    strongest_of_all(pushes[..pushes.size - 1], key),
    strongest(last.sender, last.preferences, key),
  )
}

spec fn highest_of_all(pushes: [Push], key: HabitKey, part: Part) -> Int {
  claim result >= 0
  claim every push in pushes { highest(push.sender, push.changes, key, part) <= result }
  claim result == 0
    or any push in pushes { highest(push.sender, push.changes, key, part) == result }

  last = pushes.last() else return 0
  max(
    highest_of_all(pushes[..pushes.size - 1], key, part),
    highest(last.sender, last.changes, key, part),
  )
}

// Whether this is `start` with each of the changes merged in turn.
spec fn Dictionary.comes_from(self, start: Dictionary, sender: Name, changes: [Change]) -> Bool {
  last = changes.last() else return identical(self, start)
  any midway: Dictionary {
    midway.comes_from(start, sender, changes[..changes.size - 1])
      and @follows(midway, sender, last, start)
  }
}

// Whether this is `before` with one change merged, and with just the notices that it calls for.
spec fn Dictionary.follows(
  self,
  before: Dictionary,
  sender: Name,
  change: Change,
  published: Dictionary,
) -> Bool {
  opaque
  if not change.action.says_something() { return identical(self, before) }

  entry = before.habits.row(change.key)
  known = before.habit_at(change.key)
  if not (known.merged(change.action) returns _) { return false }

  counted = known.merged(change.action)
  merged = if sender == change.key.1 { counted.vouched() } else { counted }
  if merged == known and is_visible(sender, change.key, known) { return identical(self, before) }

  withdraws = merged.is_private and known.is_shared() and published.habit_at(change.key).is_shared()
  @latest == before.latest + (if withdraws { 2 } else { 1 })
    and identical(@preferences, before.preferences)
    and @habits.differs_only_at(before.habits, change.key)
    and identical(
      @habits.row(change.key),
      some(Entry { id: entry?.id else @latest, habit: merged, version: @latest }),
    )
    and every version: Version {
      @withdrawals.row(version)
        == if withdraws and version == before.latest + 1 and entry is some(earlier) {
          some(Withdrawal { id: earlier.id, typist: change.key.1 })
        } else {
          before.withdrawals.row(version)
        }
    }
}
