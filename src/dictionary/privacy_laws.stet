// Proves that a colleague's private words and preferences make no difference to what a typist is
// sent. The proof about refusals is in quota_laws.stet.
part of dictionary

// Whether two dictionaries differ only in the feed's length, and in colleagues' preferences and
// hidden habits, which are those that are private or not vouched for: which words those are, whose,
// how many, and their counts and versions. They agree on which shared habits have been withdrawn.
spec fn same_view(one: Dictionary, other: Dictionary, viewer: Name) -> Bool {
  (every key: HabitKey {
    identical(one.visible_entry(viewer, key), other.visible_entry(viewer, key))
  })
    and (every key: PreferenceKey {
      key.0 != viewer or one.preferences.row(key) == other.preferences.row(key)
    })
    and every version: Version {
      one.withdrawals.row(version) == other.withdrawals.row(version)
    }
}

// Whether their feeds are as long too, so that the next change takes the same version in both.
pub spec fn same_view_and_length(one: Dictionary, other: Dictionary, viewer: Name) -> Bool {
  one.latest == other.latest and same_view(one, other, viewer)
}

// Two dictionaries that give a viewer the same view give them the same pages.
// That covers the page's habits, their order, its withdrawals, its preferences and where it ends,
// from any version and in either scope.
pub fn pages_ignore_private_words(
  one: Dictionary,
  other: Dictionary,
  viewer: Name,
  scope: Scope,
  after: Version,
  limit: Limit,
) -> ProofOnly<Bool> {
  proved require one.is_valid() and other.is_valid() and same_view(one, other, viewer)
  claim result

  first = one.changes(viewer, after, limit, scope)
  second = other.changes(viewer, after, limit, scope)
  proof {
    news_agrees(one, other, viewer, scope, after, first.through)
    news_agrees(one, other, viewer, scope, after, second.through)
    prove every version: Version {
      one.has_news_at(viewer, scope, version) == other.has_news_at(viewer, scope, version)
    } by {
      notices_agree(one, other, viewer, scope, version)
    }

    if first.through < second.through {
      news_only_grows(other, viewer, scope, after, first.through, second.through - 1)
    }

    if second.through < first.through {
      news_only_grows(one, viewer, scope, after, second.through, first.through - 1)
    }
  }

  proof_only(identical(first, second))
}

pub fn rankings_ignore_private_words(
  one: Dictionary,
  other: Dictionary,
  viewer: Name,
  reading: WordText,
) -> Bool {
  proved require same_view(one, other, viewer)
  claim result

  same_visible_counts_rank_alike(one, other, viewer, reading)
}

proof fn news_agrees(
  one: Dictionary,
  other: Dictionary,
  viewer: Name,
  scope: Scope,
  after: Version,
  through: Version,
) {
  require one.is_valid() and other.is_valid() and same_view(one, other, viewer)
  decreases through
  claim identical(
    one.updates_in(viewer, scope, after, through),
    other.updates_in(viewer, scope, after, through),
  )
  claim one.withdrawals_in(viewer, scope, after, through)
    == other.withdrawals_in(viewer, scope, after, through)
  claim one.preferences_in(viewer, after, through) == other.preferences_in(viewer, after, through)
  claim one.news_count(viewer, scope, after, through)
    == other.news_count(viewer, scope, after, through)

  if after < through {
    notices_agree(one, other, viewer, scope, through)
    news_agrees(one, other, viewer, scope, after, through - 1)
  }
}

proof fn notices_agree(
  one: Dictionary,
  other: Dictionary,
  viewer: Name,
  scope: Scope,
  version: Version,
) {
  require one.is_valid() and other.is_valid() and same_view(one, other, viewer)
  claim one.has_news_at(viewer, scope, version) == other.has_news_at(viewer, scope, version)
  claim if one.has_news_at(viewer, scope, version) {
    identical(one.notice_at(version), other.notice_at(version))
  }
}

proof fn news_only_grows(
  dictionary: Dictionary,
  viewer: Name,
  scope: Scope,
  after: Version,
  start: Version,
  end: Version,
) {
  require start <= end
  decreases end
  claim dictionary.news_count(viewer, scope, after, start)
    <= dictionary.news_count(viewer, scope, after, end)

  if start < end {
    news_only_grows(dictionary, viewer, scope, after, start, end - 1)
  }
}

// A push that only has a colleague's private words changes nothing that the viewer may see, apart
// from the feed's length. Each word may be private already, or else not yet shared, and marked
// anywhere in the push.
pub fn private_push_shows_nothing(
  edit dictionary: Dictionary,
  viewer: Name,
  sender: Name,
  changes: [Change],
) {
  proved require dictionary.is_valid()
  proved require every change in changes {
    change.key.1 != viewer
      and (dictionary.habit_at(change.key).is_private
        or (not dictionary.habit_at(change.key).is_shared()
          and changes.has(Change { key: change.key, action: :mark_private })))
  }

  claim if succeeds { same_view(dictionary, old dictionary, viewer) }

  dictionary.apply_all(sender, changes)
  prove every change in changes { dictionary.level(change.key, :mark) == 1 }
}

// A push that has a word's mark leaves that word hidden, whatever the dictionary had before. So a
// device that repeats its marks is safe from a restore that it hasn't heard of.
pub fn repeated_mark_hides_word(
  edit dictionary: Dictionary,
  sender: Name,
  changes: [Change],
  key: HabitKey,
) {
  proved require changes.has(Change { key, action: :mark_private })
  claim if succeeds {
    every viewer: Name {
      viewer == key.1 or dictionary.visible_entry(viewer, key) is none
    }
  }

  dictionary.apply_all(sender, changes)
  prove dictionary.level(key, :mark) == 1
}

// Whether a change to this habit is the same event in both dictionaries. Only a typist's change to
// a habit of their own needs it to be the same in both, since they may be sharing it.
spec fn is_no_secret(one: Dictionary, other: Dictionary, sender: Name, key: HabitKey) -> Bool {
  key.1 != sender or identical(one.habits.row(key), other.habits.row(key))
}

// Nobody's push brings a private word to light. Whatever it uses, forgets or marks, dictionaries
// with the same view and length still have those, and so the same new ids, versions and
// withdrawals.
pub fn push_shows_nothing(
  edit one: Dictionary,
  edit other: Dictionary,
  viewer: Name,
  sender: Name,
  changes: [Change],
) {
  proved require one.is_valid() and other.is_valid() and same_view_and_length(one, other, viewer)
  proved require every change in changes { is_no_secret(one, other, sender, change.key) }
  claim if succeeds { same_view_and_length(one, other, viewer) }

  one.apply_all(sender, changes)
  other.apply_all(sender, changes)
  proof pushes_agree(old one, old other, one, other, viewer, sender, changes)
}

// Whether `first` and `second` keep all that `one` and `other` had in common.
spec fn habits_stay_alike(
  one: Dictionary,
  other: Dictionary,
  first: Dictionary,
  second: Dictionary,
  viewer: Name,
  sender: Name,
) -> Bool {
  same_view_and_length(first, second, viewer) and every key: HabitKey {
    if is_no_secret(one, other, sender, key) { is_no_secret(first, second, sender, key) }
  }
}

proof fn pushes_agree(
  one: Dictionary,
  other: Dictionary,
  first: Dictionary,
  second: Dictionary,
  viewer: Name,
  sender: Name,
  changes: [Change],
) {
  require same_view_and_length(one, other, viewer)
  require every change in changes { is_no_secret(one, other, sender, change.key) }
  require first.comes_from(one, sender, changes) and second.comes_from(other, sender, changes)
  claim habits_stay_alike(one, other, first, second, viewer, sender)

  if changes.last() is some(last) {
    spec earlier = changes[..changes.size - 1]
    prove every a: Dictionary, b: Dictionary {
      if a.comes_from(one, sender, earlier)
          and b.comes_from(other, sender, earlier)
          and first.follows(a, sender, last, one)
          and second.follows(b, sender, last, other) {
        habits_stay_alike(one, other, first, second, viewer, sender)
      }
    } by {
      pushes_agree(one, other, a, b, viewer, sender, earlier)
      changes_agree(a, b, first, second, viewer, sender, last, (one, other))
    }
  }
}

proof fn changes_agree(
  one: Dictionary,
  other: Dictionary,
  first: Dictionary,
  second: Dictionary,
  viewer: Name,
  sender: Name,
  change: Change,
  published: (Dictionary, Dictionary),
) {
  require same_view_and_length(published.0, published.1, viewer)
  require is_no_secret(published.0, published.1, sender, change.key)
  require same_view_and_length(one, other, viewer) and is_no_secret(one, other, sender, change.key)
  require first.follows(one, sender, change, published.0)
  require second.follows(other, sender, change, published.1)
  claim habits_stay_alike(one, other, first, second, viewer, sender)
}

// The same goes for a push's preferences, if the sender's own for those words are the same in both.
// They always are if the sender is the viewer.
pub fn preferences_show_nothing(
  edit one: Dictionary,
  edit other: Dictionary,
  viewer: Name,
  sender: Name,
  preferences: [WordPreference],
) {
  proved require one.is_valid() and other.is_valid() and same_view_and_length(one, other, viewer)
  proved require every it in preferences {
    one.preference_at(it.key(sender)) == other.preference_at(it.key(sender))
  }

  claim if succeeds { same_view_and_length(one, other, viewer) }

  one.prefer_all(sender, preferences)
  other.prefer_all(sender, preferences)
  proof preferences_agree(old one, old other, one, other, viewer, sender, preferences)
}

// Whether `first` and `second` have the same view and length, and agree on each preference that
// `one` and `other` did.
spec fn preferences_stay_alike(
  one: Dictionary,
  other: Dictionary,
  first: Dictionary,
  second: Dictionary,
  viewer: Name,
) -> Bool {
  same_view_and_length(first, second, viewer) and every key: PreferenceKey {
    if one.preference_at(key) == other.preference_at(key) {
      first.preference_at(key) == second.preference_at(key)
    }
  }
}

proof fn preferences_agree(
  one: Dictionary,
  other: Dictionary,
  first: Dictionary,
  second: Dictionary,
  viewer: Name,
  sender: Name,
  preferences: [WordPreference],
) {
  require same_view_and_length(one, other, viewer)
  require every it in preferences {
    one.preference_at(it.key(sender)) == other.preference_at(it.key(sender))
  }

  require first.prefers_from(one, sender, preferences)
    and second.prefers_from(other, sender, preferences)
  claim preferences_stay_alike(one, other, first, second, viewer)

  if preferences.last() is some(last) {
    spec earlier = preferences[..preferences.size - 1]
    prove every a: Dictionary, b: Dictionary {
      if a.prefers_from(one, sender, earlier)
          and b.prefers_from(other, sender, earlier)
          and first.follows_preference(a, last.key(sender), last.preference)
          and second.follows_preference(b, last.key(sender), last.preference) {
        preferences_stay_alike(one, other, first, second, viewer)
      }
    } by {
      preferences_agree(one, other, a, b, viewer, sender, earlier)
      one_preference_agrees(a, b, first, second, viewer, last.key(sender), last.preference)
    }
  }
}

proof fn one_preference_agrees(
  one: Dictionary,
  other: Dictionary,
  first: Dictionary,
  second: Dictionary,
  viewer: Name,
  key: PreferenceKey,
  preference: Preference,
) {
  require same_view_and_length(one, other, viewer)
    and one.preference_at(key) == other.preference_at(key)
  require first.follows_preference(one, key, preference)
    and second.follows_preference(other, key, preference)
  claim preferences_stay_alike(one, other, first, second, viewer)
}
