// Every typist's habits, and a feed of their changes for devices to catch up from. Nothing here
// waits, so its tests need no fakes.
import server/store
import ./habit { Edit, Habit }
import ./names { Name, WordText }
import ./ranking { Usage }

// A reading, a typist and a spelling. In this order, the habits that a ranking needs are together.
pub type HabitKey = (WordText, Name, WordText)

pub data Change { key: HabitKey, action: Edit }

// A position in the feed. The first notice is at 1.
pub type Version = Size

// `version` is where the habit's notice is in the feed.
data Entry { habit: Habit, version: Version }

type Notice = changed(HabitKey)

pub type Dictionary {
  habits: store.Table<HabitKey, Entry> = store.Table(),
  // Only a habit's latest change is here, so the feed doesn't grow with the amount of typing.
  feed: store.Table<Version, Notice> = store.Table(),
  pub readonly latest: Version = 0,
}

pub Dictionary is store.Tables

pub fn Dictionary.new() -> Dictionary { Dictionary {} }

// ## Merging

pub fn Dictionary.apply(edit self, change: Change) {
  entry = @habits.get(change.key)
  known = entry?.habit else Habit()
  merged = known.merged(change.action)
  if merged == known { return }

  if entry is some(earlier) { @feed.remove(earlier.version) }
  version = @announce(:changed(change.key))
  @habits.put(change.key, Entry { habit: merged, version })
}

fn Dictionary.announce(edit self, notice: Notice) -> Version {
  @latest += 1
  @feed.put(@latest, notice)
  @latest
}

// ## Reading

pub data Update { key: HabitKey, habit: Habit }

// What has changed up to the version `through`.
pub data Page { updates: List<Update> = [], through: Version }

// Returns the first `limit` changes that come after the version `after`.
pub fn Dictionary.changes(self, after: Version, limit: Size) -> Page {
  var page = Page { through: after }
  for (version, notice) in @feed.all().after(after).limit(limit).to_list() {
    page.through = version
    match notice {
      :changed(key) => {
        entry = @habits.get(key) else panic("a habit is never removed")
        page.updates.push(Update { key, habit: entry.habit })
      }
    }
  }

  page
}

// Adds up the uses of each of a reading's spellings, for one typist.
pub fn Dictionary.usages(self, viewer: Name, reading: WordText) -> Map<WordText, Usage> {
  var usages = Map<WordText, Usage>()
  for row in @habits.all().under(reading) {
    (_, typist, spelling) = row.key()
    weight = row.value().habit.weight()
    if weight == 0 { continue }

    edit usage = usages.get_or_insert(spelling, Usage {})
    if typist == viewer { usage.personal += weight } else { usage.office += weight }
  }

  usages
}
