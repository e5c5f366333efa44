// When a push goes over a quota, and the proofs that colleagues' words and preferences play no part
// in that.
part of dictionary

spec fn Dictionary.word_count(self, typist: Name) -> Int {
  min(@habits.rows_with(it => it.typist, typist).size(), 1 << 50)  // as far as the store counts
}

spec fn Dictionary.spelling_count(self, reading: WordText, typist: Name) -> Int {
  @habits.count_in(:under((reading, typist)))
}

// Whether the key is for a word of the sender's own that's neither here nor among `added`.
spec fn Dictionary.is_new_word(self, sender: Name, key: HabitKey, added: [HabitKey]) -> Bool {
  key.1 == sender and @habits.row(key) is none and not added.has(key)
}

// The sender's own words that the changes would add.
spec fn Dictionary.new_words(self, sender: Name, changes: [Change]) -> [HabitKey] {
  last = changes.last() else return []
  added = @new_words(sender, changes[..changes.size - 1])
  if @is_new_word(sender, last.key, added) and last.action.says_something() {
    added + [last.key]
  } else {
    added
  }
}

// Whether some change adds a new word of the sender's own, once one of their quotas is full.
spec fn Dictionary.goes_over(self, sender: Name, changes: [Change], quota: Quota) -> Bool {
  last = changes.last() else return false
  earlier = changes[..changes.size - 1]
  added = @new_words(sender, earlier)
  reading = last.key.0
  words = @word_count(sender) + added.size
  spellings = @spelling_count(reading, sender) + added.count(key => key.0 == reading)
  @goes_over(sender, earlier, quota)
    or (@is_new_word(sender, last.key, added)
      and last.action.says_something()
      and (words >= quota.words or spellings >= quota.spellings))
}

// Whether the sender's words are those that they had in `before`, and `added`.
spec fn Dictionary.has_added(self, added: [HabitKey], before: Dictionary, sender: Name) -> Bool {
  (every reading: WordText {
    @spelling_count(reading, sender)
      == before.spelling_count(reading, sender) + added.count(key => key.0 == reading)
  })
    and every key: HabitKey {
      if key.1 == sender {
        (@habits.row(key) is none) == before.is_new_word(sender, key, added)
      }
    }
}

proof fn additions_add_up(
  start: Dictionary,
  midway: Dictionary,
  end: Dictionary,
  sender: Name,
  changes: [Change],
) {
  require not changes.is_empty()

  spec last = changes[changes.size - 1]

  require midway.has_added(start.new_words(sender, changes[..changes.size - 1]), start, sender)
  require end.habits.differs_only_at(midway.habits, last.key)
  require (end.habits.row(last.key) is none)
    == (midway.habits.row(last.key) is none and not last.action.says_something())

  claim end.has_added(start.new_words(sender, changes), start, sender)
}

proof fn stays_over(
  dictionary: Dictionary,
  sender: Name,
  changes: [Change],
  count: Int,
  quota: Quota,
) {
  require 0 <= count <= changes.size and dictionary.goes_over(sender, changes[..count], quota)
  claim dictionary.goes_over(sender, changes, quota)

  if count < changes.size {
    stays_over(dictionary, sender, changes[..changes.size - 1], count, quota)
  }
}

// Adding, replacing or removing any habit of a colleague's makes no difference to whether a push
// is refused.
pub fn refusal_ignores_colleagues_words(
  edit one: Dictionary,
  push: Push,
  quota: Quota,
  key: HabitKey,
  other_habit: Habit?,
) -> Bool fails nothing {
  proved require key.1 != push.sender
  claim result

  var other = copy one
  match other_habit {
    // allow(lost-edit): the copy is only there to be compared
    some(habit) => other.habits.put(key, Entry { id: 0, habit, version: 0 })
    none => other.habits.remove(key)
  }

  proof same_own_words_go_over_alike(one, other, push.sender, push.changes, quota)
  is_refused(edit one, push, quota) == is_refused(edit other, push, quota)
}

fn is_refused(edit dictionary: Dictionary, push: Push, quota: Quota) -> Bool {
  dictionary.apply_all(push.sender, push.changes, quota) catch OverQuota(_) { return true }
  dictionary.prefer_all(push.sender, push.preferences, quota) catch OverQuota(_) { return true }
  false
}

proof fn same_own_words_go_over_alike(
  one: Dictionary,
  other: Dictionary,
  sender: Name,
  changes: [Change],
  quota: Quota,
) {
  require other.has_added([], one, sender) and one.word_count(sender) == other.word_count(sender)
  claim one.new_words(sender, changes) == other.new_words(sender, changes)
  claim one.goes_over(sender, changes, quota) == other.goes_over(sender, changes, quota)

  if not changes.is_empty() {
    same_own_words_go_over_alike(one, other, sender, changes[..changes.size - 1], quota)
  }
}

// ## Preferences
// These terms take just the one table, since no habit has any bearing on its quota.

// The sender's words that would get their first preference.
spec fn newly_preferred(
  saved: Preferences,
  sender: Name,
  preferences: [WordPreference],
) -> [PreferenceKey] {
  last = preferences.last() else return []
  added = newly_preferred(saved, sender, preferences[..preferences.size - 1])
  key = last.key(sender)
  if saved.row(key) is none and not added.has(key) { added + [key] } else { added }
}

spec fn prefers_too_many(
  saved: Preferences,
  sender: Name,
  preferences: [WordPreference],
  quota: Quota,
) -> Bool {
  added = newly_preferred(saved, sender, preferences).size
  added > 0 and saved.count_in(:under(sender)) + added > quota.preferences
}

// Whether the sender has preferences for the words that they had them for in `before`, and `added`.
spec fn has_added_preferences(
  now: Preferences,
  before: Preferences,
  sender: Name,
  added: [PreferenceKey],
) -> Bool {
  now.count_in(:under(sender)) == before.count_in(:under(sender)) + added.size
    and every key: PreferenceKey {
      if key.0 == sender {
        (now.row(key) is none) == (before.row(key) is none and not added.has(key))
      }
    }
}

proof fn new_preferences_only_grow(
  saved: Preferences,
  sender: Name,
  preferences: [WordPreference],
  count: Int,
) {
  require 0 <= count <= preferences.size
  claim newly_preferred(saved, sender, preferences[..count]).size
    <= newly_preferred(saved, sender, preferences).size

  if count < preferences.size {
    new_preferences_only_grow(saved, sender, preferences[..preferences.size - 1], count)
  }
}

// Adding, replacing or removing any preference of a colleague's makes no difference to whether a
// push is refused, by any quota.
pub fn refusal_ignores_colleagues_preferences(
  edit one: Dictionary,
  push: Push,
  quota: Quota,
  key: PreferenceKey,
  other_preference: Preference?,
) -> Bool fails nothing {
  proved require key.0 != push.sender
  claim result

  var other = copy one
  match other_preference {
    // allow(lost-edit): the copy is only there to be compared
    some(preference) => other.preferences.put(key, PreferenceEntry { preference, version: 0 })
    none => other.preferences.remove(key)
  }

  proof same_own_preferences_add_alike(
    one.preferences, other.preferences, push.sender, push.preferences,
  )
  is_refused(edit one, push, quota) == is_refused(edit other, push, quota)
}

proof fn same_own_preferences_add_alike(
  one: Preferences,
  other: Preferences,
  sender: Name,
  preferences: [WordPreference],
) {
  require has_added_preferences(other, one, sender, [])
  claim newly_preferred(one, sender, preferences) == newly_preferred(other, sender, preferences)

  if not preferences.is_empty() {
    same_own_preferences_add_alike(one, other, sender, preferences[..preferences.size - 1])
  }
}
