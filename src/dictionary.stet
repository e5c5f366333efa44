// Every typist's habits. Nothing here waits, so its tests need no fakes.
import server/store
import ./habit { Edit, Habit }
import ./names { Name, WordText }
import ./ranking { Usage }

// A reading, a typist and a spelling. In this order, the habits that a ranking needs are together.
pub type HabitKey = (WordText, Name, WordText)

pub data Change { key: HabitKey, action: Edit }

pub type Dictionary { habits: store.Table<HabitKey, Habit> = store.Table() }

pub Dictionary is store.Tables

pub fn Dictionary.new() -> Dictionary { Dictionary {} }

pub fn Dictionary.apply(edit self, change: Change) {
  known = @habits.get(change.key) else Habit()
  merged = known.merged(change.action)
  if merged != known { @habits.put(change.key, merged) }
}

// Adds up the uses of each of a reading's spellings, for one typist.
pub fn Dictionary.usages(self, viewer: Name, reading: WordText) -> Map<WordText, Usage> {
  var usages = Map<WordText, Usage>()
  for row in @habits.all().under(reading) {
    (_, typist, spelling) = row.key()
    weight = row.value().weight()
    if weight == 0 { continue }

    edit usage = usages.get_or_insert(spelling, Usage {})
    if typist == viewer { usage.personal += weight } else { usage.office += weight }
  }

  usages
}
