// Pushes: how each change is merged into the tables, and takes its place in the feed.
part of dictionary

// ## Uses, forgets and marks

// Merges a push from one of the typist `sender`'s devices. If this fails, discard the dictionary,
// since some of the changes have been applied.
pub fn Dictionary.apply_all(edit self, sender: Name, changes: [Change], quota: Quota = Quota {}) {
  claim if succeeds {
    every key: HabitKey, part: Part {
      @level(key, part) == max((old self).level(key, part), highest(sender, changes, key, part))
    }
  }

  // No use, forget or mark changes a preference.
  claim identical(@preferences, old @preferences)

  // Nothing is undone, and the feed tells of whatever has changed.
  claim @builds_on(old self)
  claim if (old self).is_valid() { @is_valid() and @announces_all_since(old self) }

  // **Privacy.** A push never shows a colleague's habit to anyone who couldn't see it before, even
  // if the dictionary has lost that habit.
  claim every viewer: Name, key: HabitKey {
    if key.1 != sender and key.1 != viewer and (old self).visible_entry(viewer, key) is none {
      @visible_entry(viewer, key) is none
    }
  }

  // **Privacy.** Only a habit that was shared before this push is ever withdrawn.
  claim if (old self).is_valid() { @withdraws_only_what_was_shared(old self) }

  // This says exactly what the push does, for the proof that compares two of them.
  claim if succeeds and (old self).is_valid() { @comes_from(old self, sender, changes) }

  // A habit that the push doesn't name is left as it was, and so is its place in the feed.
  claim every key: HabitKey {
    changes.any(change => change.key == key) or identical(@habits.row(key), (old @habits).row(key))
  }

  // A quota never stops a push that would give its sender no new word, such as one that forgets a
  // colleague's, or hides one that's already here.
  claim if fails {
    any change in changes {
      change.key.1 == sender
        and (old @habits).row(change.key) is none
        and any part: Part { change.action.level(part) > 0 }
    }
  }

  // Only the sender's own words decide whether the push is refused.
  claim fails == (old self).goes_over(sender, changes, quota)

  published = copy self
  var words = @habits.count_by(it => it.typist, sender)
  for done, change in changes {
    // Each level is the highest that any change so far has given it, whichever of them came first.
    invariant every key: HabitKey, part: Part {
      @level(key, part)
        == max((old self).level(key, part), highest(sender, changes[..done], key, part))
    }

    invariant every key: HabitKey { @keeps(old self, key) }
    invariant if (old self).is_valid() {
      @is_valid() and @comes_from(old self, sender, changes[..done])
    }

    // No change so far has met a full quota, and the sender's counts have followed their new words.
    invariant not (old self).goes_over(sender, changes[..done], quota)
    invariant words
      == (old self).word_count(sender) + (old self).new_words(sender, changes[..done]).size
    invariant @has_added((old self).new_words(sender, changes[..done]), old self, sender)

    // A colleague's forget only adds a word that the peer once had, and has lost in a restore.
    // Refusing it would tell them how many private words the typist has.
    is_new = change.key.1 == sender and not @habits.has(change.key)
    is_full = is_new and not @has_quota_for_word(change.key, words, quota)

    spec midway = self
    @apply(sender, change, published)

    // A count of 0 adds no word, and so needs no quota.
    if is_new and @habits.has(change.key) {
      if is_full {
        proof habit.saying_something_raises_a_level(change.action)
        proof stays_over(old self, sender, changes, done + 1, quota)
        fail OverQuota {}
      }

      words += 1
    }

    proof additions_add_up(old self, midway, self, sender, changes[..done + 1])
  }
}

// `published` is the dictionary as it was before the push, which devices may have pulled.
fn Dictionary.apply(edit self, sender: Name, change: Change, published: Dictionary) {
  claim @habits.differs_only_at(old @habits, change.key)
  claim every part: Part {
    @level(change.key, part) == max((old self).level(change.key, part), change.level(sender, part))
  }

  claim (@habits.row(change.key) is none)
    == ((old @habits).row(change.key) is none and not change.action.says_something())
  claim @keeps(old self, change.key)
  claim if (old self).is_valid() {
    @is_valid() and @follows(old self, sender, change, published)
  }

  claim if published.is_valid()
      and (old self).is_valid()
      and (old self).announces_all_since(published)
      and (old self).keeps(published, change.key) {
    @announces_all_since(published)
      and if (old self).withdraws_only_what_was_shared(published) {
        @withdraws_only_what_was_shared(published)
      }
  }

  if change.action.is_zero_count() { return }

  (_, typist, _) = change.key
  entry = @habits.get(change.key)
  known = entry?.habit else Habit()
  var merged = known.merged(change.action)
  if sender == typist { merged = merged.vouched() }

  // A colleague's forget of a hidden habit takes a version even if it changes nothing. Otherwise
  // their cursor would show whether the peer had the habit, with those uses forgotten already.
  if merged == known and may_see(sender, typist, known) { return }

  // A withdrawal is never moved, so colleagues can't tell when the word is used again. A habit that
  // this same push shared needs none, since no colleague has seen it.
  if entry is some(earlier)
      and merged.is_private
      and known.is_shared()
      and published.shares(change.key) {
    withdrawn_at = @next_version()
    @withdrawals.put(withdrawn_at, Withdrawal { id: earlier.id, typist })
  }

  version = @next_version()
  @habits.put(change.key, Entry { id: entry?.id else version, habit: merged, version })
}

fn may_see(viewer: Name, typist: Name, habit: Habit) -> Bool {
  viewer == typist or habit.is_shared()
}

fn Dictionary.shares(self, key: HabitKey) -> Bool {
  @habits.get(key) is some(entry) and entry.habit.is_shared()
}

// ## Preferences

// Merges the preferences in a push from one of the typist `sender`'s devices. If this fails,
// discard the dictionary, since some of them have been applied.
pub fn Dictionary.prefer_all(
  edit self,
  sender: Name,
  preferences: [WordPreference],
  quota: Quota = Quota {},
) {
  claim if succeeds {
    every key: PreferenceKey {
      @preference_level(key)
        == max((old self).preference_level(key), strongest(sender, preferences, key))
    }
  }

  // A preference makes no habit, shares or withdraws none, and changes no count.
  claim identical(@habits, old @habits)

  // **Privacy.** Nor does it change anything else that a colleague may see.
  claim if (old self).is_valid() {
    every viewer: Name { viewer == sender or same_view(self, old self, viewer) }
  }

  // No winner is undone, and the feed tells of whatever has changed.
  claim @keeps_preferences_of(old self)
  claim if (old self).is_valid() { @is_valid() and @announces_all_since(old self) }

  // This says exactly what the push does, for the proof that compares two of them.
  claim if succeeds and (old self).is_valid() { @prefers_from(old self, sender, preferences) }

  // Only the sender's own preferences decide whether the push is refused.
  claim fails == prefers_too_many(old @preferences, sender, preferences, quota)

  for done, it in preferences {
    invariant every key: PreferenceKey {
      @preference_level(key)
        == max((old self).preference_level(key), strongest(sender, preferences[..done], key))
    }

    invariant every key: PreferenceKey {
      key.0 == sender or @preferences.row(key) == (old @preferences).row(key)
    }

    invariant if (old self).is_valid() {
      @is_valid()
        and @announces_all_since(old self)
        and identical(@withdrawals, old @withdrawals)
        and @prefers_from(old self, sender, preferences[..done])
    }

    invariant not prefers_too_many(old @preferences, sender, preferences[..done], quota)
    invariant has_added_preferences(
      @preferences,
      old @preferences,
      sender,
      newly_preferred(old @preferences, sender, preferences[..done]),
    )

    key: PreferenceKey = (sender, it.reading, it.spelling)
    if not @preferences.has(key) and not @has_quota_for_preference(sender, quota) {
      proof new_preferences_only_grow(old @preferences, sender, preferences, done + 1)
      fail OverQuota {}
    }

    @prefer(key, it.preference)
  }
}

fn Dictionary.prefer(edit self, key: PreferenceKey, preference: Preference) {
  claim @preferences.differs_only_at(old @preferences, key)
  claim @preference_level(key) == max((old self).preference_level(key), preference.level())
  claim if (old self).is_valid() {
    @is_valid()
      and @announces_all_since(old self)
      and identical(@withdrawals, old @withdrawals)
      and @follows_preference(old self, key, preference)
  }

  if @preferences.get(key) is some(earlier) and not preference.beats(earlier.preference) { return }

  version = @next_version()
  @preferences.put(key, PreferenceEntry { preference, version })
}
