// Pulls: the next page of the feed, with just what its viewer may see.
part of dictionary

// Whose changes a pull is for: everyone's, or only those of the viewer's own typist.
pub type Scope = office | own

// How far a device has pulled. It has its colleagues' changes up to the version `office`, and its
// own typist's up to `own`. They differ once it has pulled only its own.
pub data Progress { office: Version = 0, own: Version = 0 } where office <= own

// The version that the next page starts after. One for the office goes back for all that own pages
// have left out.
pub fn Progress.start(self, scope: Scope) -> Version {
  match scope {
    :office => @office
    :own => @own
  }
}

// The progress once the device has that page, which ends at `through`.
pub fn Progress.advanced(self, scope: Scope, through: Version) -> Progress {
  // The next page of this scope goes on from where this one ended.
  claim if @start(scope) <= through { result.start(scope) == through }

  Progress { office: if scope is :office { through } else { @office }, own: max(@own, through) }
}

pub data Update { id: HabitId, key: HabitKey, habit: Habit }

// What has changed up to the version `through`, and whether there's more for the viewer after that.
pub data Page {
  updates: List<Update> = [],
  withdrawn: List<HabitId> = [],
  preferences: List<WordPreference> = [],
  through: Version,
  more: Bool = false,
}

pub type Limit = Size where it > 0

// The most notices in a page. A typist's own withdrawals count, though they aren't sent.
pub const page_size: Limit = 500

// What the feed has at one version.
type Notice =
  | changed(HabitKey, Entry)
  | withdrawn(Version, Withdrawal)
  | preferred(PreferenceKey, PreferenceEntry)

fn Notice.version(self) -> Version {
  match self {
    :changed(_, entry) => entry.version
    :withdrawn(version, _) => version
    :preferred(_, entry) => entry.version
  }
}

// The parts of the feed that a viewer may see. Each has its own index or table, so a pull can find
// its next notice without passing over anything else.
type Strand = own_habits | own_preferences | shared_habits | withdrawals

table strands(scope: Scope) -> List<Strand> {
  :own    => [:own_habits, :own_preferences]
  :office => [:own_habits, :own_preferences, :shared_habits, :withdrawals]
}

// The strand's first notice after the version `after`.
fn Dictionary.next_in(self, strand: Strand, viewer: Name, after: Version) -> Notice? {
  // **Privacy.** The walk's very first row is in the strand, so nothing has been skipped.
  claim @is_head(result, strand, viewer, after)

  match strand {
    :own_habits => {
      (key, entry) = try @own_habits_after(viewer, after, 1).pop()
      :changed(key, entry)
    }
    :own_preferences => {
      (key, entry) = try @own_preferences_after(viewer, after, 1).pop()
      :preferred(key, entry)
    }
    :shared_habits => {
      (key, entry) = try @shared_habits_after(after, 1).pop()
      :changed(key, entry)
    }
    :withdrawals => {
      (version, withdrawal) = try @withdrawals.all().after(after).limit(1).to_list().pop()
      :withdrawn(version, withdrawal)
    }
  }
}

// These three return the first `count` rows of an index that come after a version. The prover only
// follows such a walk if its limit is a variable.
fn Dictionary.own_habits_after(
  self,
  typist: Name,
  after: Version,
  count: Size,
) -> List<(HabitKey, Entry)> {
  claim result.size <= count and every it in result {
    it.0.1 == typist and after < it.1.version and identical(@habits.row(it.0), some(it.1))
  }

  claim every key: HabitKey {
    if @habits.row(key) is some(entry) and key.1 == typist and after < entry.version {
      (any it in result { it.0 == key })
        or (result.size == count and every it in result { it.1.version <= entry.version })
    }
  }

  @habits.all_by(it => it.own).after((typist, after)).through(typist).limit(count).to_list()
}

fn Dictionary.own_preferences_after(
  self,
  typist: Name,
  after: Version,
  count: Size,
) -> List<(PreferenceKey, PreferenceEntry)> {
  claim result.size <= count and every it in result {
    it.0.0 == typist and after < it.1.version and @preferences.row(it.0) == it.1
  }

  claim every key: PreferenceKey {
    if @preferences.row(key) is some(entry) and key.0 == typist and after < entry.version {
      (any it in result { it.0 == key })
        or (result.size == count and every it in result { it.1.version <= entry.version })
    }
  }

  @preferences.all_by(it => it.own).after((typist, after)).through(typist).limit(count).to_list()
}

fn Dictionary.shared_habits_after(self, after: Version, count: Size) -> List<(HabitKey, Entry)> {
  claim result.size <= count and every it in result {
    it.1.habit.is_shared() and after < it.1.version and identical(@habits.row(it.0), some(it.1))
  }

  claim every key: HabitKey {
    if @habits.row(key) is some(entry) and entry.habit.is_shared() and after < entry.version {
      (any it in result { it.0 == key })
        or (result.size == count and every it in result { it.1.version <= entry.version })
    }
  }

  @habits.all_by(it => it.shared).after(after).limit(count).to_list()
}

// `heads` has the next notice of each of the scope's strands. Returns the first of those, and moves
// the heads past it.
fn Dictionary.take_next(
  self,
  edit heads: List<Notice?>,
  viewer: Name,
  scope: Scope,
  after: Version,
) -> Notice? {
  proved require @are_heads(heads, viewer, scope, after)
  claim if result is some(first) {
    @has_notice(first) and first.is_news(viewer, scope) and after < first.version()
  }

  claim if result is some(first) { @are_heads(heads, viewer, scope, first.version()) }
  claim every notice: Notice {
    if @has_notice(notice) and notice.is_news(viewer, scope) and after < notice.version() {
      result is some(first) and first.version() <= notice.version()
    }
  }

  earliest = try heads.find_min_by(head => head?.version() else Int.max_value())
  first = try copy heads[earliest]
  through = first.version()

  // The viewer's own shared habits are in two strands, so two heads may have this version.
  for at, strand in strands(scope) {
    invariant heads.size == strands(scope).size
    invariant every i in 0..at { @is_head(heads[i], strands(scope)[i], viewer, through) }

    if heads[at]?.version() == through { heads[at] = @next_in(strand, viewer, through) }
  }

  first
}

// Returns the next page of what the viewer may see within the scope, after the version `after`.
pub fn Dictionary.changes(
  self,
  viewer: Name,
  after: Version,
  limit: Limit = page_size,
  scope: Scope = :office,
) -> Page {
  require after <= @latest

  // **Privacy.** Each habit is sent as it's stored, and only to its own typist if it's private, or
  // if they haven't vouched for it.
  claim every update in result.updates {
    update.habit == @habit_at(update.key)
      and (update.key.1 == viewer or (update.habit.is_vouched and not update.habit.is_private))
  }

  // A page of the viewer's own has nothing of a colleague's.
  claim if scope is :own {
    result.withdrawn.is_empty() and every update in result.updates { update.key.1 == viewer }
  }

  // Among the habits whose last change it covers, the page has all of the viewer's own. One for the
  // office has all of the shared ones too.
  claim if @is_valid() {
    every key: HabitKey {
      if @habits.row(key) is some(entry)
          and after < entry.version <= result.through
          and (key.1 == viewer or (scope is :office and entry.habit.is_shared())) {
        any update in result.updates { update.key == key }
      }
    }
  }

  // **Privacy.** Each preference is the viewer's own, as it's stored.
  claim every it in result.preferences {
    @preference_at((viewer, it.reading, it.spelling)) == it.preference
  }

  // A page moves on whenever there's more, and says so until the device has caught up.
  claim after <= result.through and (after < result.through or not result.more)
  claim if @is_valid() {
    result.through <= @latest and result.more != @has_no_news(viewer, scope, result.through)
  }

  // This says exactly what the page is, for the proofs that compare two of them.
  claim if @is_valid() { @is_next_page(result, viewer, scope, after, limit) }

  prove if @is_valid() {
    every key: HabitKey {
      if @habits.row(key) is some(entry) {
        identical(@notice_at(entry.version), some(Notice.changed(key, entry)))
      }
    }
  }

  var heads = strands(scope).map(strand => @next_in(strand, viewer, after))
  var page = Page { through: after }
  for done in 0..limit {
    invariant @are_heads(heads, viewer, scope, page.through) and not page.more
    invariant if done == 0 { page.through == after } else { after < page.through }
    invariant @may_send(page, viewer, scope)
    invariant if @is_valid() {
      @page_matches_feed(page, viewer, scope, after)
        and @news_count(viewer, scope, after, page.through) == done
        and (done == 0 or @has_news_at(viewer, scope, page.through))
    }

    notice = @take_next(edit heads, viewer, scope, page.through) else return page
    proof if @is_valid() {
      @gap_adds_nothing(viewer, scope, after, page.through, notice.version() - 1)
      @has_one_notice_at_a_version(notice)
    }

    page.through = notice.version()
    page.add(viewer, notice)
  }

  next = @take_next(edit heads, viewer, scope, page.through)
  proof if @is_valid() and next is some(notice) { @has_one_notice_at_a_version(notice) }
  page.more = next is not none
  page
}

fn Page.add(edit self, viewer: Name, notice: Notice) {
  match notice {
    :changed(key, entry) => @updates.push(Update { id: entry.id, key, habit: entry.habit })
    :withdrawn(_, it) => if it.typist != viewer { @withdrawn.push(it.id) }
    :preferred((_, reading, spelling), entry) =>
      @preferences.push(WordPreference { reading, spelling, preference: entry.preference })
  }
}
