// What a viewer may see, in the terms that all of the other laws use.
//
// The claims on `changes` and `usages` say it again in their own words, so that a slip here can't
// change what they promise.
part of dictionary

// A viewer may see their own typist's habits, and their colleagues' shared ones.
spec fn is_visible(viewer: Name, key: HabitKey, habit: Habit) -> Bool {
  key.1 == viewer or habit.is_shared()
}

// Whether a pull in this scope is sent the habit.
spec fn is_visible_in(scope: Scope, viewer: Name, key: HabitKey, habit: Habit) -> Bool {
  is_visible(viewer, key, habit) and (scope is :office or key.1 == viewer)
}

// The row at `key`. To the viewer, a colleague's hidden habit is like no habit.
pub spec fn Dictionary.visible_entry(self, viewer: Name, key: HabitKey) -> Entry? {
  if is_visible(viewer, key, @habit_at(key)) { @habits.row(key) } else { none }
}

// That row's counts and flags, which are all 0 if there's none.
pub spec fn Dictionary.visible_habit(self, viewer: Name, key: HabitKey) -> Habit {
  if @visible_entry(viewer, key) is some(entry) { entry.habit } else { Habit() }
}

// That row as a page would give it.
pub spec fn Dictionary.visible_update(self, viewer: Name, key: HabitKey) -> Update? {
  entry = @visible_entry(viewer, key) else return none
  Update { id: entry.id, key, habit: entry.habit }
}
