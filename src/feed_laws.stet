// What the feed has to hold, and what a page of it has, in the terms that the claims use.
part of dictionary

// ## A valid feed

// Whether the feed agrees with the habits and the preferences. `State.rules` requires every save to
// keep this true.
pub spec fn Dictionary.is_valid(self) -> Bool {
  @lists_every_habit()
    and @lists_every_preference()
    and @has_no_stray_notice()
    and @has_distinct_ids()
}

// Every habit has a notice in the feed, at the version of its last change.
spec fn Dictionary.lists_every_habit(self) -> Bool {
  every key: HabitKey {
    if @habits.row(key) is some(entry) {
      0 < entry.id <= entry.version <= @latest
        and @feed.row(entry.version) is some(:changed(listed))
        and listed == key
    }
  }
}

spec fn Dictionary.lists_every_preference(self) -> Bool {
  every key: PreferenceKey {
    if @preferences.row(key) is some(entry) {
      0 < entry.version <= @latest
        and @feed.row(entry.version) is some(:preferred(listed))
        and listed == key
    }
  }
}

// The feed has no other notices, apart from withdrawals of habits that are private.
spec fn Dictionary.has_no_stray_notice(self) -> Bool {
  every version: Version {
    match @feed.row(version) {
      none => true
      some(:changed(key)) => @habits.row(key) is some(entry) and entry.version == version
      some(:preferred(key)) => @preferences.row(key) is some(entry) and entry.version == version
      some(:withdrawn(id, typist)) => id < version <= @latest and every key: HabitKey {
        if @habits.row(key) is some(entry) and entry.id == id {
          entry.habit.is_private and key.1 == typist
        }
      }
    }
  }
}

spec fn Dictionary.has_distinct_ids(self) -> Bool {
  every a: HabitKey, b: HabitKey {
    if @habits.row(a) is some(one) and @habits.row(b) is some(other) and one.id == other.id {
      a == b
    }
  }
}

// Whether the feed tells of all that has happened since `before`. `State.rules` requires this of
// every save.
pub spec fn Dictionary.announces_all_since(self, before: Dictionary) -> Bool {
  before.latest <= @latest
    and @keeps_withdrawals_of(before)
    and @announces_preferences_since(before)
    and every key: HabitKey { @announces_change_since(before, key) }
}

// A preference is never removed, and gets a new version whenever it changes.
spec fn Dictionary.announces_preferences_since(self, before: Dictionary) -> Bool {
  every key: PreferenceKey {
    @preferences.row(key) == before.preferences.row(key)
      or (@preferences.row(key) is some(now) and before.latest < now.version)
  }
}

spec fn Dictionary.keeps_withdrawals_of(self, before: Dictionary) -> Bool {
  every version: Version {
    if before.feed.row(version) is some(:withdrawn(id, typist)) {
      @feed.row(version) == some(:withdrawn(id, typist))
    }
  }
}

// A habit keeps its id, and gets a new version whenever it changes. If it was shared and is now
// private, there's a new withdrawal too.
spec fn Dictionary.announces_change_since(self, before: Dictionary, key: HabitKey) -> Bool {
  match (before.habits.row(key), @habits.row(key)) {
    (none, none) => true
    (none, some(now)) => before.latest < now.id
    (some(_), none) => false
    (some(was), some(now)) => now.id == was.id
      and (identical(now, was) or before.latest < now.version)
      and (not was.habit.is_shared()
        or now.habit.is_shared()
        or @withdraws(was.id, key.1, before.latest))
  }
}

// Whether the habit's withdrawal comes later in the feed than `after`.
spec fn Dictionary.withdraws(self, id: HabitId, typist: Name, after: Version) -> Bool {
  any version: Version {
    after < version and @feed.row(version) == some(:withdrawn(id, typist))
  }
}

// Whether each withdrawal that's new since `before` is of a habit that was shared then.
spec fn Dictionary.withdraws_only_what_was_shared(self, before: Dictionary) -> Bool {
  every version: Version {
    if @feed.row(version) is some(:withdrawn(id, typist))
        and before.feed.row(version) != some(:withdrawn(id, typist)) {
      any key: HabitKey {
        before.habits.row(key) is some(was) and was.id == id and was.habit.is_shared()
      }
    }
  }
}

// ## Pages

// The habit whose notice is at `version`, if the viewer may see it and has asked for it.
spec fn Dictionary.update_at(self, viewer: Name, scope: Scope, version: Version) -> Update? {
  if @feed.row(version) is some(:changed(key))
      and @habits.row(key) is some(entry)
      and (key.1 == viewer or (scope is :office and entry.habit.is_shared())) {
    Update { id: entry.id, key, habit: entry.habit }
  } else {
    none
  }
}

// The habit that a colleague of the viewer withdrew at `version`.
spec fn Dictionary.withdrawal_at(self, viewer: Name, version: Version) -> HabitId? {
  if @feed.row(version) is some(:withdrawn(id, typist)) and typist != viewer { id } else { none }
}

// The preference whose notice is at `version`, if it's the viewer's own.
spec fn Dictionary.preferred_at(self, viewer: Name, version: Version) -> WordPreference? {
  if @feed.row(version) is some(:preferred(key))
      and key.0 == viewer
      and @preferences.row(key) is some(entry) {
    WordPreference { reading: key.1, spelling: key.2, preference: entry.preference }
  } else {
    none
  }
}

spec fn Dictionary.updates_in(
  self,
  viewer: Name,
  scope: Scope,
  after: Version,
  through: Version,
) -> [Update] {
  decreases through
  claim every update in result {
    any version in after + 1..=through {
      identical(@update_at(viewer, scope, version), some(update))
    }
  }

  claim every version: Version {
    if after < version <= through and @update_at(viewer, scope, version) is some(update) {
      any listed in result { identical(listed, update) }
    }
  }

  if through <= after { return [] }
  earlier = @updates_in(viewer, scope, after, through - 1)
  if @update_at(viewer, scope, through) is some(update) { earlier + [update] } else { earlier }
}

spec fn Dictionary.withdrawals_in(
  self,
  viewer: Name,
  scope: Scope,
  after: Version,
  through: Version,
) -> [HabitId] {
  decreases through
  claim every id in result {
    scope is :office
      and any version in after + 1..=through { @withdrawal_at(viewer, version) == id }
  }

  claim every version: Version {
    if scope is :office
        and after < version <= through
        and @withdrawal_at(viewer, version) is some(id) {
      result.has(id)
    }
  }

  if scope is :own or through <= after { return [] }
  earlier = @withdrawals_in(viewer, scope, after, through - 1)
  if @withdrawal_at(viewer, through) is some(id) { earlier + [id] } else { earlier }
}

spec fn Dictionary.preferences_in(
  self,
  viewer: Name,
  after: Version,
  through: Version,
) -> [WordPreference] {
  decreases through
  claim every it in result {
    any version in after + 1..=through { @preferred_at(viewer, version) == it }
  }

  claim every version: Version {
    if after < version <= through and @preferred_at(viewer, version) is some(it) { result.has(it) }
  }

  if through <= after { return [] }
  earlier = @preferences_in(viewer, after, through - 1)
  if @preferred_at(viewer, through) is some(it) { earlier + [it] } else { earlier }
}

// Whether the page has just what the viewer may see of the scope, in the stretch that it covers, in
// order.
spec fn Dictionary.has_news(self, page: Page, viewer: Name, scope: Scope, after: Version) -> Bool {
  identical(page.updates[..], @updates_in(viewer, scope, after, page.through))
    and page.withdrawn == @withdrawals_in(viewer, scope, after, page.through)
    and page.preferences == @preferences_in(viewer, after, page.through)
}

spec fn Dictionary.news_count(
  self,
  viewer: Name,
  scope: Scope,
  after: Version,
  through: Version,
) -> Int {
  @updates_in(viewer, scope, after, through).size
    + @withdrawals_in(viewer, scope, after, through).size
    + @preferences_in(viewer, after, through).size
}

// Whether the page also ends at the first version where it reaches a limit, or the feed's end.
spec fn Dictionary.is_next_page(
  self,
  page: Page,
  viewer: Name,
  scope: Scope,
  after: Version,
  limits: PageLimits,
) -> Bool {
  last = min(after + limits.versions, @latest)
  @has_news(page, viewer, scope, after)
    and after <= page.through <= last
    and (page.through == last or @news_count(viewer, scope, after, page.through) == limits.items)
    and (page.through == after
      or @news_count(viewer, scope, after, page.through - 1) < limits.items)
}

proof fn Dictionary.gap_adds_nothing(
  self,
  viewer: Name,
  scope: Scope,
  after: Version,
  start: Version,
  end: Version,
) {
  require after <= start <= end
  require every version: Version {
    if start < version <= end { @feed.row(version) is none }
  }

  decreases end
  claim identical(@updates_in(viewer, scope, after, end), @updates_in(viewer, scope, after, start))
  claim @withdrawals_in(viewer, scope, after, end) == @withdrawals_in(viewer, scope, after, start)
  claim @preferences_in(viewer, after, end) == @preferences_in(viewer, after, start)

  if start < end { @gap_adds_nothing(viewer, scope, after, start, end - 1) }
}
