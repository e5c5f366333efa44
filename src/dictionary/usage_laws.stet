// What a ranking's counts are, and the proof that a ranking depends on nothing else.
part of dictionary

spec fn Dictionary.keys(self) -> [HabitKey] {
  claim sums.has_no_repeats(result)
  claim every key: HabitKey { result.has(key) == (@habits.row(key) is not none) }

  @habits.entries().map(entry => entry.0)
}

type Column = personal | office

// One number in a typist's ranking.
spec data Cell { viewer: Name, reading: WordText, spelling: WordText, column: Column }

// What one habit adds to that number. A colleague's hidden habit adds nothing.
spec fn Dictionary.contribution(self, key: HabitKey, cell: Cell) -> Int {
  claim result >= 0

  habit = @habit_at(key)
  counts = match cell.column {
    :personal => key.1 == cell.viewer
    :office => key.1 != cell.viewer and habit.is_shared()
  }

  if counts and key.0 == cell.reading and key.2 == cell.spelling {
    habit.remembered_uses()
  } else {
    0
  }
}

spec fn Dictionary.total(self, keys: [HabitKey], cell: Cell) -> Int {
  keys.sum(key => @contribution(key, cell))
}

// Whether `usages` has the totals of the habits at `keys`, for just the spellings that have any.
spec fn Dictionary.adds_up_to(
  self,
  usages: Map<WordText, Usage>,
  keys: [HabitKey],
  viewer: Name,
  reading: WordText,
) -> Bool {
  every spelling: WordText {
    personal = @total(keys, Cell { viewer, reading, spelling, column: :personal })
    office = @total(keys, Cell { viewer, reading, spelling, column: :office })
    match usages.get(spelling) {
      some(usage) => usage.personal == personal and usage.office == office and personal + office > 0
      none => personal == 0 and office == 0
    }
  }
}

// Whether there's a habit at `key` that has this reading, and one of these audiences.
spec fn Dictionary.is_for(self, audiences: [Text], reading: WordText, key: HabitKey) -> Bool {
  key.0 == reading
    and @habits.row(key) is some(entry)
    and audiences.has(if entry.habit.is_shared() { everyone } else { key.1 })
}

proof fn Dictionary.other_habits_add_nothing(
  self,
  usages: Map<WordText, Usage>,
  keys: [HabitKey],
  viewer: Name,
  reading: WordText,
) {
  require sums.has_no_repeats(keys)
  require every key: HabitKey {
    keys.has(key) == (key.0 == reading and @visible_entry(viewer, key) is not none)
  }

  require @adds_up_to(usages, keys, viewer, reading)
  claim @adds_up_to(usages, @keys(), viewer, reading)

  prove every spelling: WordText, column: Column {
    @total(keys, Cell { viewer, reading, spelling, column })
      == @total(@keys(), Cell { viewer, reading, spelling, column })
  } by {
    sums.ignores_order_and_zeros(keys, @keys(), key => @contribution(key, Cell {
      viewer,
      reading,
      spelling,
      column,
    }))
  }
}

// A ranking depends only on the counts that its viewer may see, and their own preferences. So
// neither the order in which those arrived, nor a colleague's private words or preferences, make
// any difference to its counts, scores or order.
pub fn same_visible_counts_rank_alike(
  one: Dictionary,
  other: Dictionary,
  viewer: Name,
  reading: WordText,
) -> Bool {
  proved require every key: HabitKey, part: Part {
    one.visible_habit(viewer, key).level(part) == other.visible_habit(viewer, key).level(part)
  }

  proved require every key: PreferenceKey {
    key.0 != viewer or one.preference_at(key) == other.preference_at(key)
  }

  claim result

  first = one.usages(viewer, reading)
  second = other.usages(viewer, reading)
  prove every spelling: WordText { first.get(spelling) == second.get(spelling) } by {
    totals_agree(one, other, Cell { viewer, reading, spelling, column: :personal })
    totals_agree(one, other, Cell { viewer, reading, spelling, column: :office })
  }

  choices = one.choices(viewer, reading)
  other_choices = other.choices(viewer, reading)

  proof ranking.same_usages_rank_alike(first, second, choices, other_choices)
  ranking.rank(first, choices) == ranking.rank(second, other_choices)
}

proof fn totals_agree(one: Dictionary, other: Dictionary, cell: Cell) {
  require every key: HabitKey, part: Part {
    one.visible_habit(cell.viewer, key).level(part)
      == other.visible_habit(cell.viewer, key).level(part)
  }

  claim one.total(one.keys(), cell) == other.total(other.keys(), cell)

  prove every key: HabitKey { one.contribution(key, cell) == other.contribution(key, cell) } by {
    contributions_agree(one, other, key, cell)
  }

  sums.ignores_order_and_zeros(one.keys(), other.keys(), key => one.contribution(key, cell))
}

proof fn contributions_agree(one: Dictionary, other: Dictionary, key: HabitKey, cell: Cell) {
  require every part: Part {
    one.visible_habit(cell.viewer, key).level(part)
      == other.visible_habit(cell.viewer, key).level(part)
  }

  claim one.contribution(key, cell) == other.contribution(key, cell)

  habit.same_counts_weigh_alike(
    one.visible_habit(cell.viewer, key),
    other.visible_habit(cell.viewer, key),
  )
}
