// Every typist's habits. Nothing here waits, so its tests need no fakes.
import server/store
import ./habit { Edit, Habit }
import ./names { Name, WordText }

// In this order, the habits that one ranking needs are next to each other.
pub data HabitKey is Ordered { reading: WordText, typist: Name, spelling: WordText }

pub data Change { key: HabitKey, action: Edit }

pub type Dictionary { habits: store.Table<HabitKey, Habit> = store.Table() }

pub Dictionary is store.Tables

pub fn Dictionary.new() -> Dictionary { Dictionary {} }

pub fn Dictionary.apply(edit self, change: Change) {
  known = @habits.get(change.key) else Habit()
  merged = known.merged(change.action)
  if merged != known { @habits.put(change.key, merged) }
}
