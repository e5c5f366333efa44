// The checks that nothing has been undone, which `State.rules` runs before every save.
part of dictionary

// Whether every habit in `before` is still here, with no count lower and no mark taken off.
pub fn Dictionary.builds_on(self, before: Dictionary) -> Bool {
  @habits.all_changes(before.habits, (_, was, now) => match (was, now) {
    (none, _) => true
    (some(_), none) => false
    (some(earlier), some(later)) => later.habit.includes(earlier.habit)
  })
}

// Whether every preference in `before` is still here, or has given way to one that beats it.
pub fn Dictionary.keeps_preferences_of(self, before: Dictionary) -> Bool {
  @preferences.all_changes(before.preferences, (_, was, now) => match (was, now) {
    (none, _) => true
    (some(_), none) => false
    (some(earlier), some(later)) => not earlier.preference.beats(later.preference)
  })
}
