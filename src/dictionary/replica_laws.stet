// Proves that a device which pulls as README.md says ends up with just the habits that it may see,
// and its own typist's preferences, whatever is saved between its pages, and whichever scope it
// asks for in each.
//
// The proof is an induction on "the device is in step with the dictionary". That's so of a new
// device, and stays so after each save and each page.
part of dictionary

// What a device has pulled.
pub spec data Replica {
  habits: SpecMap<HabitId, Update>,
  preferences: SpecMap<(WordText, WordText), Preference>,
  cursor: Progress,
}

// Whether this is `before` once it has taken in the page.
pub spec fn Replica.has_taken(self, page: Page, scope: Scope, before: Replica) -> Bool {
  @cursor == before.cursor.advanced(scope, page.through)
    and @has_taken_preferences(page, before)
    and every id: HabitId {
      if page.withdrawn.has(id) {
        @habits.get(id) is none
      } else if page.updates.any(update => update.id == id) {
        any update in page.updates { update.id == id and identical(@habits.get(id), some(update)) }
      } else {
        identical(@habits.get(id), before.habits.get(id))
      }
    }
}

spec fn Replica.has_taken_preferences(self, page: Page, before: Replica) -> Bool {
  every word: (WordText, WordText) {
    if page.preferences.any(it => (it.reading, it.spelling) == word) {
      any it in page.preferences {
        (it.reading, it.spelling) == word and @preferences.get(word) == it.preference
      }
    } else {
      @preferences.get(word) == before.preferences.get(word)
    }
  }
}

pub spec fn Replica.is_in_step(self, dictionary: Dictionary, viewer: Name) -> Bool {
  @cursor.own <= dictionary.latest
    and @lacks_only_later_changes(dictionary, viewer)
    and @will_drop_what_it_may_not_see(dictionary, viewer)
    and @lacks_only_later_preferences(dictionary, viewer)
}

spec fn Replica.lacks_only_later_preferences(self, dictionary: Dictionary, viewer: Name) -> Bool {
  every word: (WordText, WordText) {
    match dictionary.preferences.row((viewer, word.0, word.1)) {
      some(entry) => @cursor.own < entry.version or @preferences.get(word) == entry.preference
      none => @preferences.get(word) is none
    }
  }
}

spec fn Replica.lacks_only_later_changes(self, dictionary: Dictionary, viewer: Name) -> Bool {
  every key: HabitKey {
    if dictionary.habits.row(key) is some(entry)
        and ((key.1 == viewer and entry.version <= @cursor.own)
          or (entry.habit.is_shared() and entry.version <= @cursor.office)) {
      identical(@habits.get(entry.id), some(Update { id: entry.id, key, habit: entry.habit }))
    }
  }
}

spec fn Replica.will_drop_what_it_may_not_see(self, dictionary: Dictionary, viewer: Name) -> Bool {
  every id: HabitId {
    if @habits.get(id) is some(held) {
      dictionary.habits.row(held.key) is some(entry)
        and entry.id == id
        and (is_visible(viewer, held.key, entry.habit)
          or dictionary.withdraws(id, held.key.1, @cursor.office))
    }
  }
}

pub proof fn new_device_is_in_step(dictionary: Dictionary, viewer: Name) {
  require dictionary.is_valid()
  claim Replica {
    habits: SpecMap<HabitId, Update>(),
    preferences: SpecMap<(WordText, WordText), Preference>(),
    cursor: Progress {},
  }.is_in_step(dictionary, viewer)
}

pub proof fn save_keeps_device_in_step(
  replica: Replica,
  viewer: Name,
  before: Dictionary,
  after: Dictionary,
) {
  require after.is_valid() and after.announces_all_since(before)
  require replica.is_in_step(before, viewer)
  claim replica.is_in_step(after, viewer)
}

pub proof fn page_keeps_device_in_step(
  before: Replica,
  after: Replica,
  viewer: Name,
  dictionary: Dictionary,
  limit: Limit,
  scope: Scope,
) {
  require dictionary.is_valid() and before.is_in_step(dictionary, viewer)
  claim if dictionary.changes(viewer, before.cursor.start(scope), limit, scope) returns page
      and after.has_taken(page, scope, before) {
    after.is_in_step(dictionary, viewer)
  }
}

// Once a page for the office says that there's no more, the device has every habit that it may see,
// as it's stored. It has no others, so it has dropped any that a colleague has made private. It
// also has just its own typist's preferences.
pub proof fn caught_up_device_has_just_what_it_may_see(
  replica: Replica,
  viewer: Name,
  dictionary: Dictionary,
) {
  require dictionary.is_valid() and replica.is_in_step(dictionary, viewer)
  require dictionary.has_no_news(viewer, :office, replica.cursor.office)
  claim every key: HabitKey {
    if dictionary.visible_update(viewer, key) is some(update) {
      identical(replica.habits.get(update.id), some(update))
    }
  }

  claim every id: HabitId {
    if replica.habits.get(id) is some(held) {
      identical(dictionary.visible_update(viewer, held.key), some(held))
    }
  }

  claim every word: (WordText, WordText) {
    replica.preferences.get(word) == dictionary.preference_at((viewer, word.0, word.1))
  }
}

// Once a page of either scope says that there's no more, the device has every habit of its own
// typist's, as it's stored, and just their preferences.
pub proof fn caught_up_device_has_all_its_own(
  replica: Replica,
  viewer: Name,
  scope: Scope,
  dictionary: Dictionary,
) {
  require dictionary.is_valid() and replica.is_in_step(dictionary, viewer)
  require dictionary.has_no_news(viewer, scope, replica.cursor.start(scope))
  claim every key: HabitKey {
    if key.1 == viewer and dictionary.habits.row(key) is some(entry) {
      identical(
        replica.habits.get(entry.id),
        some(Update { id: entry.id, key, habit: entry.habit }),
      )
    }
  }

  claim every word: (WordText, WordText) {
    replica.preferences.get(word) == dictionary.preference_at((viewer, word.0, word.1))
  }
}
