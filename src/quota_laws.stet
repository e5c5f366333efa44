// When a push goes over a quota, and the proof that colleagues' words play no part in that.
part of dictionary

spec fn Dictionary.word_count(self, typist: Name) -> Int {
  min(@habits.rows_with(it => it.typist, typist).size(), 1 << 50)  // as far as the store counts
}

spec fn Dictionary.spelling_count(self, reading: WordText, typist: Name) -> Int {
  @habits.count_in(:under((reading, typist)))
}

// Whether the key is for a word of the sender's own that's neither here nor among `added`.
spec fn Dictionary.is_new_word(self, sender: Name, key: HabitKey, added: [HabitKey]) -> Bool {
  key.1 == sender and @habits.row(key) is none and not added.has(key)
}

// The sender's own words that the changes would add.
spec fn Dictionary.new_words(self, sender: Name, changes: [Change]) -> [HabitKey] {
  last = changes.last() else return []
  added = @new_words(sender, changes[..changes.size - 1])
  if @is_new_word(sender, last.key, added) and last.action.says_something() {
    added + [last.key]
  } else {
    added
  }
}

// Whether some change adds a new word of the sender's own, once one of their quotas is full.
spec fn Dictionary.goes_over(self, sender: Name, changes: [Change], quota: Quota) -> Bool {
  last = changes.last() else return false
  earlier = changes[..changes.size - 1]
  added = @new_words(sender, earlier)
  reading = last.key.0
  words = @word_count(sender) + added.size
  spellings = @spelling_count(reading, sender) + added.count(key => key.0 == reading)
  @goes_over(sender, earlier, quota)
    or (@is_new_word(sender, last.key, added)
      and last.action.says_something()
      and (words >= quota.words or spellings >= quota.spellings))
}

// Whether the sender's words are those that they had in `before`, and `added`.
spec fn Dictionary.has_added(self, added: [HabitKey], before: Dictionary, sender: Name) -> Bool {
  (every reading: WordText {
    @spelling_count(reading, sender)
      == before.spelling_count(reading, sender) + added.count(key => key.0 == reading)
  })
    and every key: HabitKey {
      if key.1 == sender {
        (@habits.row(key) is none) == before.is_new_word(sender, key, added)
      }
    }
}

proof fn additions_add_up(
  start: Dictionary,
  midway: Dictionary,
  end: Dictionary,
  sender: Name,
  changes: [Change],
) {
  require not changes.is_empty()

  spec last = changes[changes.size - 1]

  require midway.has_added(start.new_words(sender, changes[..changes.size - 1]), start, sender)
  require end.habits.differs_only_at(midway.habits, last.key)
  require (end.habits.row(last.key) is none)
    == (midway.habits.row(last.key) is none and not last.action.says_something())

  claim end.has_added(start.new_words(sender, changes), start, sender)
}

proof fn stays_over(
  dictionary: Dictionary,
  sender: Name,
  changes: [Change],
  count: Int,
  quota: Quota,
) {
  require 0 <= count <= changes.size and dictionary.goes_over(sender, changes[..count], quota)
  claim dictionary.goes_over(sender, changes, quota)

  if count < changes.size {
    stays_over(dictionary, sender, changes[..changes.size - 1], count, quota)
  }
}

// Adding, replacing or removing any habit of a colleague's makes no difference to whether a push
// is refused.
pub fn refusal_ignores_colleagues_words(
  edit one: Dictionary,
  sender: Name,
  changes: [Change],
  quota: Quota,
  key: HabitKey,
  other_habit: Habit?,
) -> Bool fails nothing {
  proved require key.1 != sender
  claim result

  var other = copy one
  match other_habit {
    // allow(lost-edit): the copy is only there to be compared
    some(habit) => other.habits.put(key, Entry { id: 0, habit, version: 0 })
    none => other.habits.remove(key)
  }

  proof same_own_words_go_over_alike(one, other, sender, changes, quota)
  is_refused(edit one, sender, changes, quota) == is_refused(edit other, sender, changes, quota)
}

fn is_refused(edit dictionary: Dictionary, sender: Name, changes: [Change], quota: Quota) -> Bool {
  dictionary.apply_all(sender, changes, quota) catch OverQuota(_) { return true }
  false
}

proof fn same_own_words_go_over_alike(
  one: Dictionary,
  other: Dictionary,
  sender: Name,
  changes: [Change],
  quota: Quota,
) {
  require other.has_added([], one, sender) and one.word_count(sender) == other.word_count(sender)
  claim one.new_words(sender, changes) == other.new_words(sender, changes)
  claim one.goes_over(sender, changes, quota) == other.goes_over(sender, changes, quota)

  if not changes.is_empty() {
    same_own_words_go_over_alike(one, other, sender, changes[..changes.size - 1], quota)
  }
}
