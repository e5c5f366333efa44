// The limits on what one typist may add, however much memory there is.
part of dictionary

// How many words one typist may have, in all and for one reading, and apart from those, how many
// they may have preferences for.
pub data Quota { words: Size = 200_000, spellings: Size = 1_000, preferences: Size = 10_000 }

pub data OverQuota {}

// `words` is how many the key's typist has in all.
fn Dictionary.has_quota_for_word(self, key: HabitKey, words: Int, quota: Quota) -> Bool {
  (reading, typist, _) = key
  words < quota.words and @habits.count_under((reading, typist)) < quota.spellings
}

fn Dictionary.has_quota_for_preference(self, typist: Name, quota: Quota) -> Bool {
  @preferences.count_under(typist) < quota.preferences
}
