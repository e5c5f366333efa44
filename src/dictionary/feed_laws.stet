// What the feed has to hold, and what a page of it has, in the terms that the claims use.
part of dictionary

// ## A valid feed

// Whether every change has a version of its own, and every habit an id. `State.rules` requires
// every save to keep this true.
pub spec fn Dictionary.is_valid(self) -> Bool {
  @dates_every_habit()
    and @dates_every_preference()
    and @withdraws_only_private_habits()
    and @has_distinct_ids()
}

spec fn Dictionary.dates_every_habit(self) -> Bool {
  (every key: HabitKey {
    if @habits.row(key) is some(entry) {
      0 < entry.id <= entry.version <= @latest and @withdrawals.row(entry.version) is none
    }
  })
    and every a: HabitKey, b: HabitKey {
      if @habits.row(a) is some(one) and @habits.row(b) is some(other) {
        a == b or one.version != other.version
      }
    }
}

spec fn Dictionary.dates_every_preference(self) -> Bool {
  (every key: PreferenceKey {
    if @preferences.row(key) is some(entry) {
      0 < entry.version <= @latest and @withdrawals.row(entry.version) is none
    }
  })
    and (every a: PreferenceKey, b: PreferenceKey {
      if @preferences.row(a) is some(one) and @preferences.row(b) is some(other) {
        a == b or one.version != other.version
      }
    })
    and every a: PreferenceKey, b: HabitKey {
      if @preferences.row(a) is some(one) and @habits.row(b) is some(other) {
        one.version != other.version
      }
    }
}

spec fn Dictionary.withdraws_only_private_habits(self) -> Bool {
  every version: Version {
    if @withdrawals.row(version) is some(it) {
      it.id < version <= @latest and every key: HabitKey {
        if @habits.row(key) is some(entry) and entry.id == it.id {
          entry.habit.is_private and key.1 == it.typist
        }
      }
    }
  }
}

spec fn Dictionary.has_distinct_ids(self) -> Bool {
  every a: HabitKey, b: HabitKey {
    if @habits.row(a) is some(one) and @habits.row(b) is some(other) and one.id == other.id {
      a == b
    }
  }
}

// Whether the feed tells of all that has happened since `before`. `State.rules` requires this of
// every save.
pub spec fn Dictionary.announces_all_since(self, before: Dictionary) -> Bool {
  before.latest <= @latest
    and @keeps_withdrawals_of(before)
    and @announces_preferences_since(before)
    and every key: HabitKey { @announces_change_since(before, key) }
}

// A preference is never removed, and gets a new version whenever it changes.
spec fn Dictionary.announces_preferences_since(self, before: Dictionary) -> Bool {
  every key: PreferenceKey {
    @preferences.row(key) == before.preferences.row(key)
      or (@preferences.row(key) is some(now) and before.latest < now.version)
  }
}

spec fn Dictionary.keeps_withdrawals_of(self, before: Dictionary) -> Bool {
  every version: Version {
    if before.withdrawals.row(version) is some(it) { @withdrawals.row(version) == it }
  }
}

// A habit keeps its id, and gets a new version whenever it changes. If it was shared and is now
// private, there's a new withdrawal too.
spec fn Dictionary.announces_change_since(self, before: Dictionary, key: HabitKey) -> Bool {
  match (before.habits.row(key), @habits.row(key)) {
    (none, none) => true
    (none, some(now)) => before.latest < now.id
    (some(_), none) => false
    (some(was), some(now)) => now.id == was.id
      and (identical(now, was) or before.latest < now.version)
      and (not was.habit.is_shared()
        or now.habit.is_shared()
        or @withdraws(was.id, key.1, before.latest))
  }
}

// Whether the habit's withdrawal comes later in the feed than `after`.
spec fn Dictionary.withdraws(self, id: HabitId, typist: Name, after: Version) -> Bool {
  any version: Version {
    after < version and @withdrawals.row(version) == Withdrawal { id, typist }
  }
}

// Whether each withdrawal that's new since `before` is of a habit that was shared then.
spec fn Dictionary.withdraws_only_what_was_shared(self, before: Dictionary) -> Bool {
  every version: Version {
    if @withdrawals.row(version) is some(it) and before.withdrawals.row(version) != it {
      any key: HabitKey {
        before.habits.row(key) is some(was) and was.id == it.id and was.habit.is_shared()
      }
    }
  }
}

// ## Pages

spec fn Dictionary.has_notice(self, notice: Notice) -> Bool {
  match notice {
    :changed(key, entry) => identical(@habits.row(key), some(entry))
    :withdrawn(version, withdrawal) => @withdrawals.row(version) == withdrawal
    :preferred(key, entry) => @preferences.row(key) == entry
  }
}

// What the feed has at `version`. A valid one has one notice there at most.
spec fn Dictionary.notice_at(self, version: Version) -> Notice? {
  opaque

  claim if result is some(notice) { @has_notice(notice) and notice.version() == version }
  claim every notice: Notice {
    if @has_notice(notice) and notice.version() == version { result is not none }
  }

  if @withdrawals.row(version) is some(withdrawal) { return :withdrawn(version, withdrawal) }
  if @habits.entries().first_where(it => it.1.version == version) is some((key, entry)) {
    return :changed(key, entry)
  }

  (key, entry) = @preferences.entries().first_where(it => it.1.version == version) else return none
  :preferred(key, entry)
}

proof fn Dictionary.has_one_notice_at_a_version(self, notice: Notice) {
  require @is_valid() and @has_notice(notice)
  claim identical(@notice_at(notice.version()), some(notice))
}

spec fn Strand.has(self, viewer: Name, notice: Notice) -> Bool {
  match self {
    :own_habits => notice is :changed(key, _) and key.1 == viewer
    :own_preferences => notice is :preferred(key, _) and key.0 == viewer
    :shared_habits => notice is :changed(_, entry) and entry.habit.is_shared()
    :withdrawals => notice is :withdrawn(_, _)
  }
}

// Whether `head` is the strand's first notice after the version `after`, or none if it has none.
spec fn Dictionary.is_head(
  self,
  head: Notice?,
  strand: Strand,
  viewer: Name,
  after: Version,
) -> Bool {
  (if head is some(first) {
    @has_notice(first) and strand.has(viewer, first) and after < first.version()
  })
    and every notice: Notice {
      if @has_notice(notice) and strand.has(viewer, notice) and after < notice.version() {
        head is some(first) and first.version() <= notice.version()
      }
    }
}

spec fn Dictionary.are_heads(
  self,
  heads: [Notice?],
  viewer: Name,
  scope: Scope,
  after: Version,
) -> Bool {
  heads.size == strands(scope).size
    and every at in 0..heads.size { @is_head(heads[at], strands(scope)[at], viewer, after) }
}

// Whether the viewer may see the notice, and has asked for it.
spec fn Notice.is_news(self, viewer: Name, scope: Scope) -> Bool {
  match self {
    :changed(key, entry) => is_visible_in(scope, viewer, key, entry.habit)
    :withdrawn(_, _) => scope is :office
    :preferred(key, _) => key.0 == viewer
  }
}

spec fn Dictionary.has_news_at(self, viewer: Name, scope: Scope, version: Version) -> Bool {
  @notice_at(version) is some(notice) and notice.is_news(viewer, scope)
}

// Whether the viewer has nothing to pull after the version `after`.
pub spec fn Dictionary.has_no_news(self, viewer: Name, scope: Scope, after: Version) -> Bool {
  every version: Version {
    if after < version { not @has_news_at(viewer, scope, version) }
  }
}

// The habit whose notice is at `version`, if the viewer may see it and has asked for it.
spec fn Dictionary.update_at(self, viewer: Name, scope: Scope, version: Version) -> Update? {
  if @notice_at(version) is some(:changed(key, entry))
      and is_visible_in(scope, viewer, key, entry.habit) {
    Update { id: entry.id, key, habit: entry.habit }
  } else {
    none
  }
}

// The habit that a colleague of the viewer withdrew at `version`.
spec fn Dictionary.withdrawal_at(self, viewer: Name, version: Version) -> HabitId? {
  if @withdrawals.row(version) is some(it) and it.typist != viewer { it.id } else { none }
}

// The preference whose notice is at `version`, if it's the viewer's own.
spec fn Dictionary.preferred_at(self, viewer: Name, version: Version) -> WordPreference? {
  if @notice_at(version) is some(:preferred(key, entry)) and key.0 == viewer {
    WordPreference { reading: key.1, spelling: key.2, preference: entry.preference }
  } else {
    none
  }
}

spec fn Dictionary.updates_in(
  self,
  viewer: Name,
  scope: Scope,
  after: Version,
  through: Version,
) -> [Update] {
  decreases through
  claim every update in result {
    any version in after + 1..=through {
      identical(@update_at(viewer, scope, version), some(update))
    }
  }

  claim every version: Version {
    if after < version <= through and @update_at(viewer, scope, version) is some(update) {
      any listed in result { identical(listed, update) }
    }
  }

  if through <= after { return [] }
  earlier = @updates_in(viewer, scope, after, through - 1)
  if @update_at(viewer, scope, through) is some(update) { earlier + [update] } else { earlier }
}

spec fn Dictionary.withdrawals_in(
  self,
  viewer: Name,
  scope: Scope,
  after: Version,
  through: Version,
) -> [HabitId] {
  decreases through
  claim every id in result {
    scope is :office
      and any version in after + 1..=through { @withdrawal_at(viewer, version) == id }
  }

  claim every version: Version {
    if scope is :office
        and after < version <= through
        and @withdrawal_at(viewer, version) is some(id) {
      result.has(id)
    }
  }

  if scope is :own or through <= after { return [] }
  earlier = @withdrawals_in(viewer, scope, after, through - 1)
  if @withdrawal_at(viewer, through) is some(id) { earlier + [id] } else { earlier }
}

spec fn Dictionary.preferences_in(
  self,
  viewer: Name,
  after: Version,
  through: Version,
) -> [WordPreference] {
  decreases through
  claim every it in result {
    any version in after + 1..=through { @preferred_at(viewer, version) == it }
  }

  claim every version: Version {
    if after < version <= through and @preferred_at(viewer, version) is some(it) { result.has(it) }
  }

  if through <= after { return [] }
  earlier = @preferences_in(viewer, after, through - 1)
  if @preferred_at(viewer, through) is some(it) { earlier + [it] } else { earlier }
}

// Whether all that the page has is as it's stored, and is for the viewer.
spec fn Dictionary.may_send(self, page: Page, viewer: Name, scope: Scope) -> Bool {
  (every update in page.updates {
    identical(update.habit, @habit_at(update.key))
      and is_visible_in(scope, viewer, update.key, update.habit)
  })
    and (scope is :office or page.withdrawn.is_empty())
    and every it in page.preferences {
      @preference_at((viewer, it.reading, it.spelling)) == it.preference
    }
}

// Whether the page has just what the viewer may see of the scope, in the stretch that it covers, in
// order.
spec fn Dictionary.page_matches_feed(
  self,
  page: Page,
  viewer: Name,
  scope: Scope,
  after: Version,
) -> Bool {
  identical(page.updates[..], @updates_in(viewer, scope, after, page.through))
    and page.withdrawn == @withdrawals_in(viewer, scope, after, page.through)
    and page.preferences == @preferences_in(viewer, after, page.through)
}

spec fn Dictionary.news_count(
  self,
  viewer: Name,
  scope: Scope,
  after: Version,
  through: Version,
) -> Int {
  decreases through

  if through <= after { return 0 }
  @news_count(viewer, scope, after, through - 1)
    + if @has_news_at(viewer, scope, through) { 1 } else { 0 }
}

// Whether the page also ends at a notice that's news to the viewer, and is full if there's another.
// So neither its end nor `more` has anything to do with a hidden change.
spec fn Dictionary.is_next_page(
  self,
  page: Page,
  viewer: Name,
  scope: Scope,
  after: Version,
  limit: Limit,
) -> Bool {
  count = @news_count(viewer, scope, after, page.through)
  @page_matches_feed(page, viewer, scope, after)
    and (page.through == after
      or (after < page.through and @has_news_at(viewer, scope, page.through)))
    and page.more != @has_no_news(viewer, scope, page.through)
    and if page.more { count == limit } else { count <= limit }
}

proof fn Dictionary.gap_adds_nothing(
  self,
  viewer: Name,
  scope: Scope,
  after: Version,
  start: Version,
  end: Version,
) {
  require @is_valid() and after <= start <= end
  require every version: Version {
    if start < version <= end { not @has_news_at(viewer, scope, version) }
  }

  decreases end
  claim identical(@updates_in(viewer, scope, after, end), @updates_in(viewer, scope, after, start))
  claim @withdrawals_in(viewer, scope, after, end) == @withdrawals_in(viewer, scope, after, start)
  claim @preferences_in(viewer, after, end) == @preferences_in(viewer, after, start)
  claim @news_count(viewer, scope, after, end) == @news_count(viewer, scope, after, start)

  if start < end { @gap_adds_nothing(viewer, scope, after, start, end - 1) }
}
