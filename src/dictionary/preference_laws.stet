// The terms that the claims about preferences use, and the proof that a block holds.
part of dictionary

pub spec fn Dictionary.preference_at(self, key: PreferenceKey) -> Preference? {
  @preferences.row(key)?.preference
}

pub spec fn Dictionary.preference_level(self, key: PreferenceKey) -> Int {
  if @preference_at(key) is some(preference) { preference.level() } else { 0 }
}

spec fn WordPreference.key(self, sender: Name) -> PreferenceKey { (sender, @reading, @spelling) }

// The highest level that any of the sender's preferences gives to `key`.
pub spec fn strongest(sender: Name, preferences: [WordPreference], key: PreferenceKey) -> Int {
  claim result >= 0
  claim every it in preferences { it.key(sender) != key or it.preference.level() <= result }
  claim result == 0
    or any it in preferences { it.key(sender) == key and it.preference.level() == result }

  last = preferences.last() else return 0
  earlier = strongest(sender, preferences[..preferences.size - 1], key)
  if last.key(sender) == key { max(earlier, last.preference.level()) } else { earlier }
}

// Whether this is `start` with each of the preferences merged in turn.
spec fn Dictionary.prefers_from(
  self,
  start: Dictionary,
  sender: Name,
  preferences: [WordPreference],
) -> Bool {
  last = preferences.last() else return identical(self, start)
  any midway: Dictionary {
    midway.prefers_from(start, sender, preferences[..preferences.size - 1])
      and @follows_preference(midway, last.key(sender), last.preference)
  }
}

// Whether this is `before` with one preference merged. One that loses takes no version.
spec fn Dictionary.follows_preference(
  self,
  before: Dictionary,
  key: PreferenceKey,
  preference: Preference,
) -> Bool {
  opaque
  if preference.level() <= before.preference_level(key) { return identical(self, before) }

  @latest == before.latest + 1
    and identical(@habits, before.habits)
    and @preferences.differs_only_at(before.preferences, key)
    and @preferences.row(key) == PreferenceEntry { preference, version: @latest }
    and identical(@withdrawals, before.withdrawals)
}

// A blocked word isn't offered after any push, unless that push is its typist's own, and has a
// preference for the word that beats the block.
pub fn block_holds(
  edit dictionary: Dictionary,
  push: Push,
  viewer: Name,
  block: WordPreference,
) -> List<ranking.Candidate> {
  proved require block.preference.choice is :block
  proved require dictionary.preference_at(block.key(viewer)) == block.preference
  proved require every it in push.preferences {
    it.key(push.sender) != block.key(viewer) or it.preference.level() <= block.preference.level()
  }

  claim if succeeds {
    dictionary.preference_at(block.key(viewer)) == block.preference
      and every it in result { it.spelling != block.spelling }
  }

  dictionary.apply_all(push.sender, push.changes)
  dictionary.prefer_all(push.sender, push.preferences)
  ranking.rank(dictionary.usages(viewer, block.reading), dictionary.choices(viewer, block.reading))
}
