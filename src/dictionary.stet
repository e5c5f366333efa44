// Every typist's habits, and a feed of their changes for devices to catch up from. Nothing here
// waits, so its tests need no fakes.
import server/store
import ./habit { Edit, Habit }
import ./names { Name, WordText }
import ./ranking { Usage }

// A reading, a typist and a spelling. In this order, the habits that a ranking needs are together.
pub type HabitKey = (WordText, Name, WordText)

pub data Change { key: HabitKey, action: Edit }

// A position in the feed. The first notice is at 1.
pub type Version = Size

// Stands for a habit without giving its word away. It's the version at which the habit was added.
pub type HabitId = Version

// `version` is where the habit's notice is in the feed.
data Entry { id: HabitId, habit: Habit, version: Version }

type Notice =
  | changed(HabitKey)
  | withdrawn(id: HabitId, typist: Name)  // The typist has made a shared habit private.

data HabitIndexes { typist: store.Index<Name> }

HabitIndexes is store.Indexes<HabitKey, Entry> {
  fn add_keys(edit self, key: HabitKey, _entry: Entry) { @typist.add(key.1) }
}

pub type Dictionary {
  habits: store.Table<HabitKey, Entry, store.InMemory, HabitIndexes> = store.Table(),
  // Only a habit's latest change is here, so the feed doesn't grow with the amount of typing.
  feed: store.Table<Version, Notice> = store.Table(),
  pub readonly latest: Version = 0,
}

pub Dictionary is store.Tables

pub fn Dictionary.new() -> Dictionary { Dictionary {} }

// ## Merging

// How many words one typist may have, in all and for one reading.
pub data Quota { words: Size = 200_000, spellings: Size = 1_000 }

pub data OverQuota {}

// If this fails, discard the dictionary, since the earlier changes have been applied.
pub fn Dictionary.apply_all(edit self, changes: [Change], quota: Quota = Quota {}) {
  for change in changes {
    if not @has_room_for(change.key, quota) { fail OverQuota {} }
    @apply(change)
  }
}

// A word that's already here always has room, so a quota never stops it being forgotten or hidden.
fn Dictionary.has_room_for(self, key: HabitKey, quota: Quota) -> Bool {
  (reading, typist, _) = key
  @habits.has(key)
    or (@habits.count_by(it => it.typist, typist) < quota.words
      and @habits.count_under((reading, typist)) < quota.spellings)
}

fn Dictionary.apply(edit self, change: Change) {
  entry = @habits.get(change.key)
  known = entry?.habit else Habit()
  merged = known.merged(change.action)
  if merged == known { return }

  if entry is some(earlier) {
    @feed.remove(earlier.version)

    // This notice is never moved, so colleagues can't tell when the word is used again.
    if merged.is_private and not known.is_private {
      (_, typist, _) = change.key
      _ = @announce(:withdrawn(earlier.id, typist))
    }
  }

  version = @announce(:changed(change.key))
  @habits.put(change.key, Entry { id: entry?.id else version, habit: merged, version })
}

fn Dictionary.announce(edit self, notice: Notice) -> Version {
  @latest += 1
  @feed.put(@latest, notice)
  @latest
}

// ## Reading

fn may_see(viewer: Name, typist: Name, habit: Habit) -> Bool {
  viewer == typist or not habit.is_private
}

pub data Update { id: HabitId, key: HabitKey, habit: Habit }

// What has changed up to the version `through`.
pub data Page { updates: List<Update> = [], withdrawn: List<HabitId> = [], through: Version }

// Returns what the viewer may see of the first `limit` changes after the version `after`.
pub fn Dictionary.changes(self, viewer: Name, after: Version, limit: Size) -> Page {
  var page = Page { through: after }
  for (version, notice) in @feed.all().after(after).limit(limit).to_list() {
    page.through = version
    match notice {
      :changed(key) => {
        entry = @habits.get(key) else panic("a habit is never removed")
        (_, typist, _) = key
        if may_see(viewer, typist, entry.habit) {
          page.updates.push(Update { id: entry.id, key, habit: entry.habit })
        }
      }
      :withdrawn(id, typist) => if typist != viewer { page.withdrawn.push(id) }
    }
  }

  page
}

// Adds up the uses of each of a reading's spellings, for one typist.
pub fn Dictionary.usages(self, viewer: Name, reading: WordText) -> Map<WordText, Usage> {
  var usages = Map<WordText, Usage>()
  for row in @habits.all().under(reading) {
    (_, typist, spelling) = row.key()
    habit = row.value().habit
    weight = habit.weight()
    if weight == 0 or not may_see(viewer, typist, habit) { continue }

    edit usage = usages.get_or_insert(spelling, Usage {})
    if typist == viewer { usage.personal += weight } else { usage.office += weight }
  }

  usages
}
