// Every typist's habits and preferences, and a feed of their changes for devices to catch up from.
// Nothing here waits, so its tests need no fakes.
//
// This file has the tables. Each job has a part of its own, and the parts named `*_laws` have the
// terms that the claims use, and the proofs that compare two runs.
part dictionary/merging, dictionary/quotas, dictionary/save_checks
part dictionary/paging, dictionary/usages
part dictionary/feed_laws, dictionary/merging_laws, dictionary/preference_laws
part dictionary/privacy_laws, dictionary/quota_laws, dictionary/replica_laws, dictionary/usage_laws
part dictionary/visibility_laws

import server/store
import ./habit { Edit, Habit, Part }
import ./names { Name, WordText }
import ./preference { Choice, Preference }
import ./ranking { Usage }
import ./sums

// A reading, a typist and a spelling. In this order, a typist's words for a reading are together.
pub type HabitKey = (WordText, Name, WordText)

pub data Change { key: HabitKey, action: Edit }

// A typist, a reading and a spelling. In this order, a search for a reading doesn't come near a
// colleague's preferences for it.
type PreferenceKey = (Name, WordText, WordText)

// It names no typist, since a device only ever sends or gets its own typist's.
pub data WordPreference { reading: WordText, spelling: WordText, preference: Preference }

// All that a push from one of the typist `sender`'s devices asks for.
pub data Push { sender: Name, changes: List<Change>, preferences: List<WordPreference> }

// Each change takes the next of these numbers, starting from 1. The *feed* is the latest change to
// each habit and preference, and every withdrawal, in that order.
pub type Version = Size

// The version at which a habit was added. Devices only get a hash of it.
pub type HabitId = Version

// `version` is that of the habit's latest change.
data Entry { id: HabitId, habit: Habit, version: Version }

data PreferenceEntry { preference: Preference, version: Version }

// The typist has made a shared habit private.
data Withdrawal { id: HabitId, typist: Name }

data HabitIndexes {
  typist: store.Index<Name>,
  // Who may see the habit, which is `everyone` or else just its typist, and then its reading. In
  // this order, a search for a reading doesn't come near a colleague's hidden habits for it.
  audience: store.Index<(Text, WordText)>,
  // For pulls: each typist's habits, and the shared ones, in the order of their latest changes.
  own: store.Index<(Name, Version)>,
  shared: store.Index<Version>,
}

const everyone = "*"  // This can't be a typist's name.

HabitIndexes is store.Indexes<HabitKey, Entry> {
  fn add_keys(edit self, key: HabitKey, entry: Entry) {
    (reading, typist, _) = key
    @typist.add(typist)
    @audience.add((if entry.habit.is_shared() { everyone } else { typist }, reading))
    @own.add((typist, entry.version))
    if entry.habit.is_shared() { @shared.add(entry.version) }
  }
}

data PreferenceIndexes { own: store.Index<(Name, Version)> }

PreferenceIndexes is store.Indexes<PreferenceKey, PreferenceEntry> {
  fn add_keys(edit self, key: PreferenceKey, entry: PreferenceEntry) {
    (typist, _, _) = key
    @own.add((typist, entry.version))
  }
}

type Preferences = store.Table<PreferenceKey, PreferenceEntry, store.InMemory, PreferenceIndexes>

pub type Dictionary {
  habits: store.Table<HabitKey, Entry, store.InMemory, HabitIndexes> = store.Table(),
  preferences: Preferences = store.Table(),
  withdrawals: store.Table<Version, Withdrawal> = store.Table(),
  pub readonly latest: Version = 0,
}

// Earlier versions saved the feed as a table. No cursor of theirs is good, so no device needs the
// withdrawals in it.
pub Dictionary is store.Tables { removed = ["feed"] }

pub fn Dictionary.new() -> Dictionary { Dictionary {} }

fn Dictionary.next_version(edit self) -> Version {
  @latest += 1
  @latest
}

// These three tell room.stet what a push would add. They see hidden words too.
pub fn Dictionary.has_habit(self, key: HabitKey) -> Bool { @habits.has(key) }

pub fn Dictionary.has_tally(self, key: HabitKey, device: Name) -> Bool {
  @habits.get(key)?.habit.tallies.get(device) is not none
}

pub fn Dictionary.has_preference(self, typist: Name, word: WordPreference) -> Bool {
  @preferences.has((typist, word.reading, word.spelling))
}
