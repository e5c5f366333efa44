// Every typist's habits and preferences, and a feed of their changes for devices to catch up from.
// Nothing here waits, so its tests need no fakes.
part dictionary/merging_laws
part dictionary/feed_laws
part dictionary/preference_laws
part dictionary/privacy_laws
part dictionary/quota_laws
part dictionary/replica_laws
part dictionary/usage_laws

import server/store
import ./habit { Edit, Habit, Part }
import ./names { Name, WordText }
import ./preference { Choice, Preference }
import ./ranking { Usage }
import ./sums

// A reading, a typist and a spelling. In this order, a typist's words for a reading are together.
pub type HabitKey = (WordText, Name, WordText)

pub data Change { key: HabitKey, action: Edit }

// A typist, a reading and a spelling. In this order, a search for a reading doesn't come near a
// colleague's preferences for it.
type PreferenceKey = (Name, WordText, WordText)

// It names no typist, since a device only ever sends or gets its own typist's.
pub data WordPreference { reading: WordText, spelling: WordText, preference: Preference }

// Each change takes the next of these numbers, starting from 1. The *feed* is the latest change to
// each habit and preference, and every withdrawal, in that order.
pub type Version = Size

// The version at which a habit was added. Devices only get a hash of it.
pub type HabitId = Version

// `version` is that of the habit's latest change.
data Entry { id: HabitId, habit: Habit, version: Version }

data PreferenceEntry { preference: Preference, version: Version }

// The typist has made a shared habit private.
data Withdrawal { id: HabitId, typist: Name }

// What the feed has at one version.
type Notice =
  | changed(HabitKey, Entry)
  | withdrawn(Version, Withdrawal)
  | preferred(PreferenceKey, PreferenceEntry)

fn Notice.version(self) -> Version {
  match self {
    :changed(_, entry) => entry.version
    :withdrawn(version, _) => version
    :preferred(_, entry) => entry.version
  }
}

data HabitIndexes {
  typist: store.Index<Name>,
  // Who may see the habit, which is `everyone` or else just its typist, and then its reading. In
  // this order, a search for a reading doesn't come near a colleague's hidden habits for it.
  audience: store.Index<(Text, WordText)>,
  // For pulls: each typist's habits, and the shared ones, in the order of their latest changes.
  own: store.Index<(Name, Version)>,
  shared: store.Index<Version>,
}

const everyone = "*"  // This can't be a typist's name.

HabitIndexes is store.Indexes<HabitKey, Entry> {
  fn add_keys(edit self, key: HabitKey, entry: Entry) {
    (reading, typist, _) = key
    @typist.add(typist)
    @audience.add((if entry.habit.is_shared() { everyone } else { typist }, reading))
    @own.add((typist, entry.version))
    if entry.habit.is_shared() { @shared.add(entry.version) }
  }
}

data PreferenceIndexes { own: store.Index<(Name, Version)> }

PreferenceIndexes is store.Indexes<PreferenceKey, PreferenceEntry> {
  fn add_keys(edit self, key: PreferenceKey, entry: PreferenceEntry) {
    (typist, _, _) = key
    @own.add((typist, entry.version))
  }
}

type Preferences = store.Table<PreferenceKey, PreferenceEntry, store.InMemory, PreferenceIndexes>

pub type Dictionary {
  habits: store.Table<HabitKey, Entry, store.InMemory, HabitIndexes> = store.Table(),
  preferences: Preferences = store.Table(),
  withdrawals: store.Table<Version, Withdrawal> = store.Table(),
  pub readonly latest: Version = 0,
}

// Earlier versions saved the feed as a table. No cursor of theirs is good, so no device needs the
// withdrawals in it.
pub Dictionary is store.Tables { removed = ["feed"] }

pub fn Dictionary.new() -> Dictionary { Dictionary {} }

// ## Merging

// How many words one typist may have, in all and for one reading, and apart from those, how many
// they may have preferences for.
pub data Quota { words: Size = 200_000, spellings: Size = 1_000, preferences: Size = 10_000 }

pub data OverQuota {}

// Merges a push from one of the typist `sender`'s devices. If this fails, discard the dictionary,
// since some of the changes have been applied.
pub fn Dictionary.apply_all(edit self, sender: Name, changes: [Change], quota: Quota = Quota {}) {
  claim if succeeds {
    every key: HabitKey, part: Part {
      @level(key, part) == max((old self).level(key, part), highest(sender, changes, key, part))
    }
  }

  // No use, forget or mark changes a preference.
  claim identical(@preferences, old @preferences)

  // Nothing is undone, and the feed tells of whatever has changed.
  claim @builds_on(old self)
  claim if (old self).is_valid() { @is_valid() and @announces_all_since(old self) }

  // **Privacy.** A push never shows a colleague's habit to anyone who couldn't see it before, even
  // if the dictionary has lost that habit.
  claim every viewer: Name, key: HabitKey {
    if key.1 != sender and key.1 != viewer and (old self).shown(viewer, key) is none {
      @shown(viewer, key) is none
    }
  }

  // **Privacy.** Only a habit that was shared before this push is ever withdrawn.
  claim if (old self).is_valid() { @withdraws_only_what_was_shared(old self) }

  // This says exactly what the push does, for the proof that compares two of them.
  claim if succeeds and (old self).is_valid() { @comes_from(old self, sender, changes) }

  // A habit that the push doesn't name is left as it was, and so is its place in the feed.
  claim every key: HabitKey {
    changes.any(change => change.key == key) or identical(@habits.row(key), (old @habits).row(key))
  }

  // A quota never stops a push that would give its sender no new word, such as one that forgets a
  // colleague's, or hides one that's already here.
  claim if fails {
    any change in changes {
      change.key.1 == sender
        and (old @habits).row(change.key) is none
        and any part: Part { change.action.level(part) > 0 }
    }
  }

  // Only the sender's own words decide whether the push is refused.
  claim fails == (old self).goes_over(sender, changes, quota)

  published = copy self
  var words = @habits.count_by(it => it.typist, sender)
  for done, change in changes {
    // Each level is the highest that any change so far has given it, whichever of them came first.
    invariant every key: HabitKey, part: Part {
      @level(key, part)
        == max((old self).level(key, part), highest(sender, changes[..done], key, part))
    }

    invariant every key: HabitKey { @keeps(old self, key) }
    invariant if (old self).is_valid() {
      @is_valid() and @comes_from(old self, sender, changes[..done])
    }

    // No change so far has met a full quota, and the sender's counts have followed their new words.
    invariant not (old self).goes_over(sender, changes[..done], quota)
    invariant words
      == (old self).word_count(sender) + (old self).new_words(sender, changes[..done]).size
    invariant @has_added((old self).new_words(sender, changes[..done]), old self, sender)

    // A colleague's forget only adds a word that the peer once had, and has lost in a restore.
    // Refusing it would tell them how many private words the typist has.
    is_new = change.key.1 == sender and not @habits.has(change.key)
    is_full = is_new and not @has_room_for(change.key, words, quota)

    spec midway = self
    @apply(sender, change, published)

    // A count of 0 adds no word, and so needs no room.
    if is_new and @habits.has(change.key) {
      if is_full {
        proof habit.saying_something_raises_a_level(change.action)
        proof stays_over(old self, sender, changes, done + 1, quota)
        fail OverQuota {}
      }

      words += 1
    }

    proof additions_add_up(old self, midway, self, sender, changes[..done + 1])
  }
}

// `words` is how many the key's typist has in all.
fn Dictionary.has_room_for(self, key: HabitKey, words: Int, quota: Quota) -> Bool {
  (reading, typist, _) = key
  words < quota.words and @habits.count_under((reading, typist)) < quota.spellings
}

// `published` is the dictionary as it was before the push, which devices may have pulled.
fn Dictionary.apply(edit self, sender: Name, change: Change, published: Dictionary) {
  claim @habits.differs_only_at(old @habits, change.key)
  claim every part: Part {
    @level(change.key, part) == max((old self).level(change.key, part), change.level(sender, part))
  }

  claim (@habits.row(change.key) is none)
    == ((old @habits).row(change.key) is none and not change.action.says_something())
  claim @keeps(old self, change.key)
  claim if (old self).is_valid() {
    @is_valid() and @follows(old self, sender, change, published)
  }

  claim if published.is_valid()
      and (old self).is_valid()
      and (old self).announces_all_since(published)
      and (old self).keeps(published, change.key) {
    @announces_all_since(published)
      and if (old self).withdraws_only_what_was_shared(published) {
        @withdraws_only_what_was_shared(published)
      }
  }

  if change.action is :use(_, 0) | :forget(_, 0) { return }

  (_, typist, _) = change.key
  entry = @habits.get(change.key)
  known = entry?.habit else Habit()
  var merged = known.merged(change.action)
  if sender == typist { merged = merged.vouched() }

  // A colleague's forget of a hidden habit takes a version even if it changes nothing. Otherwise
  // their cursor would show whether the peer had the habit, with those uses forgotten already.
  if merged == known and may_see(sender, typist, known) { return }

  // A withdrawal is never moved, so colleagues can't tell when the word is used again. A habit that
  // this same push shared needs none, since no colleague has seen it.
  if entry is some(earlier)
      and merged.is_private
      and known.is_shared()
      and published.shares(change.key) {
    withdrawn_at = @next_version()
    @withdrawals.put(withdrawn_at, Withdrawal { id: earlier.id, typist })
  }

  version = @next_version()
  @habits.put(change.key, Entry { id: entry?.id else version, habit: merged, version })
}

fn Dictionary.shares(self, key: HabitKey) -> Bool {
  @habits.get(key) is some(entry) and entry.habit.is_shared()
}

// Merges the preferences in a push from one of the typist `sender`'s devices. If this fails,
// discard the dictionary, since some of them have been applied.
pub fn Dictionary.prefer_all(
  edit self,
  sender: Name,
  preferences: [WordPreference],
  quota: Quota = Quota {},
) {
  claim if succeeds {
    every key: PreferenceKey {
      @preference_level(key)
        == max((old self).preference_level(key), strongest(sender, preferences, key))
    }
  }

  // A preference makes no habit, shares or withdraws none, and changes no count.
  claim identical(@habits, old @habits)

  // **Privacy.** Nor does it change anything else that a colleague may see.
  claim if (old self).is_valid() {
    every viewer: Name { viewer == sender or show_alike(self, old self, viewer) }
  }

  // No winner is undone, and the feed tells of whatever has changed.
  claim @keeps_preferences_of(old self)
  claim if (old self).is_valid() { @is_valid() and @announces_all_since(old self) }

  // This says exactly what the push does, for the proof that compares two of them.
  claim if succeeds and (old self).is_valid() { @prefers_from(old self, sender, preferences) }

  // Only the sender's own preferences decide whether the push is refused.
  claim fails == prefers_too_many(old @preferences, sender, preferences, quota)

  for done, it in preferences {
    invariant every key: PreferenceKey {
      @preference_level(key)
        == max((old self).preference_level(key), strongest(sender, preferences[..done], key))
    }

    invariant every key: PreferenceKey {
      key.0 == sender or @preferences.row(key) == (old @preferences).row(key)
    }

    invariant if (old self).is_valid() {
      @is_valid()
        and @announces_all_since(old self)
        and @withdraws_the_same_as(old self)
        and @prefers_from(old self, sender, preferences[..done])
    }

    invariant not prefers_too_many(old @preferences, sender, preferences[..done], quota)
    invariant has_added_preferences(
      @preferences,
      old @preferences,
      sender,
      newly_preferred(old @preferences, sender, preferences[..done]),
    )

    key: PreferenceKey = (sender, it.reading, it.spelling)
    if not @preferences.has(key) and @preferences.count_under(sender) >= quota.preferences {
      proof new_preferences_only_grow(old @preferences, sender, preferences, done + 1)
      fail OverQuota {}
    }

    @prefer(key, it.preference)
  }
}

fn Dictionary.prefer(edit self, key: PreferenceKey, preference: Preference) {
  claim @preferences.differs_only_at(old @preferences, key)
  claim @preference_level(key) == max((old self).preference_level(key), preference.level())
  claim if (old self).is_valid() {
    @is_valid()
      and @announces_all_since(old self)
      and @withdraws_the_same_as(old self)
      and @follows_preference(old self, key, preference)
  }

  if @preferences.get(key) is some(earlier) and not preference.beats(earlier.preference) { return }

  version = @next_version()
  @preferences.put(key, PreferenceEntry { preference, version })
}

fn Dictionary.next_version(edit self) -> Version {
  @latest += 1
  @latest
}

// Whether a push would need more room for its sender: for a word, a preference, or a device's first
// use of a word. It reads nothing of a colleague's, so a refusal can't tell of that.
pub fn Dictionary.grows_by(
  self,
  sender: Name,
  changes: [Change],
  preferences: [WordPreference],
) -> Bool {
  preferences.any(it => not @preferences.has((sender, it.reading, it.spelling)))
    or changes.any(
      change => change.key.1 == sender and match change.action {
        :use(_, 0) | :forget(_, 0) => false
        :use(device, _) => @habits.get(change.key)?.habit.tallies.get(device) is none
        :forget(_, _) | :mark_private => not @habits.has(change.key)
      }
    )
}

// Whether every habit in `before` is still here, with no count lower and no mark taken off.
pub fn Dictionary.builds_on(self, before: Dictionary) -> Bool {
  @habits.all_changes(before.habits, (_, was, now) => match (was, now) {
    (none, _) => true
    (some(_), none) => false
    (some(earlier), some(later)) => later.habit.includes(earlier.habit)
  })
}

// Whether every preference in `before` is still here, or has given way to one that beats it.
pub fn Dictionary.keeps_preferences_of(self, before: Dictionary) -> Bool {
  @preferences.all_changes(before.preferences, (_, was, now) => match (was, now) {
    (none, _) => true
    (some(_), none) => false
    (some(earlier), some(later)) => not earlier.preference.beats(later.preference)
  })
}

// ## Reading

fn may_see(viewer: Name, typist: Name, habit: Habit) -> Bool {
  viewer == typist or habit.is_shared()
}

// Whose changes a pull is for: everyone's, or only those of the viewer's own typist.
pub type Scope = office | own

// How far a device has pulled. It has its colleagues' changes up to the version `office`, and its
// own typist's up to `own`. They differ once it has pulled only its own.
pub data Progress { office: Version = 0, own: Version = 0 } where office <= own

// The version that the next page starts after. One for the office goes back for all that own pages
// have left out.
pub fn Progress.start(self, scope: Scope) -> Version {
  match scope {
    :office => @office
    :own => @own
  }
}

// The progress once the device has that page, which ends at `through`.
pub fn Progress.advanced(self, scope: Scope, through: Version) -> Progress {
  // The next page of this scope goes on from where this one ended.
  claim if @start(scope) <= through { result.start(scope) == through }

  Progress { office: if scope is :office { through } else { @office }, own: max(@own, through) }
}

pub data Update { id: HabitId, key: HabitKey, habit: Habit }

// What has changed up to the version `through`, and whether there's more for the viewer after that.
pub data Page {
  updates: List<Update> = [],
  withdrawn: List<HabitId> = [],
  preferences: List<WordPreference> = [],
  through: Version,
  more: Bool = false,
}

pub type Limit = Size where it > 0

// The most notices in a page. A typist's own withdrawals count, though they aren't sent.
pub const page_size: Limit = 500

// The parts of the feed that a viewer may see. Each has its own index or table, so a pull can find
// its next notice without passing over anything else.
type Strand = own_habits | own_preferences | shared_habits | withdrawals

table strands(scope: Scope) -> List<Strand> {
  :own    => [:own_habits, :own_preferences]
  :office => [:own_habits, :own_preferences, :shared_habits, :withdrawals]
}

// The strand's first notice after the version `after`.
fn Dictionary.next_in(self, strand: Strand, viewer: Name, after: Version) -> Notice? {
  // **Privacy.** The walk's very first row is in the strand, so nothing has been skipped.
  claim @is_head(result, strand, viewer, after)

  match strand {
    :own_habits => {
      (key, entry) = try @own_habits_after(viewer, after, 1).pop()
      :changed(key, entry)
    }
    :own_preferences => {
      (key, entry) = try @own_preferences_after(viewer, after, 1).pop()
      :preferred(key, entry)
    }
    :shared_habits => {
      (key, entry) = try @shared_habits_after(after, 1).pop()
      :changed(key, entry)
    }
    :withdrawals => {
      (version, withdrawal) = try @withdrawals.all().after(after).limit(1).to_list().pop()
      :withdrawn(version, withdrawal)
    }
  }
}

// These three return the first `count` rows of an index that come after a version. The prover only
// follows such a walk if its limit is a variable.
fn Dictionary.own_habits_after(
  self,
  typist: Name,
  after: Version,
  count: Size,
) -> List<(HabitKey, Entry)> {
  claim result.size <= count and every it in result {
    it.0.1 == typist and after < it.1.version and identical(@habits.row(it.0), some(it.1))
  }

  claim every key: HabitKey {
    if @habits.row(key) is some(entry) and key.1 == typist and after < entry.version {
      (any it in result { it.0 == key })
        or (result.size == count and every it in result { it.1.version <= entry.version })
    }
  }

  @habits.all_by(it => it.own).after((typist, after)).through(typist).limit(count).to_list()
}

fn Dictionary.own_preferences_after(
  self,
  typist: Name,
  after: Version,
  count: Size,
) -> List<(PreferenceKey, PreferenceEntry)> {
  claim result.size <= count and every it in result {
    it.0.0 == typist and after < it.1.version and @preferences.row(it.0) == it.1
  }

  claim every key: PreferenceKey {
    if @preferences.row(key) is some(entry) and key.0 == typist and after < entry.version {
      (any it in result { it.0 == key })
        or (result.size == count and every it in result { it.1.version <= entry.version })
    }
  }

  @preferences.all_by(it => it.own).after((typist, after)).through(typist).limit(count).to_list()
}

fn Dictionary.shared_habits_after(self, after: Version, count: Size) -> List<(HabitKey, Entry)> {
  claim result.size <= count and every it in result {
    it.1.habit.is_shared() and after < it.1.version and identical(@habits.row(it.0), some(it.1))
  }

  claim every key: HabitKey {
    if @habits.row(key) is some(entry) and entry.habit.is_shared() and after < entry.version {
      (any it in result { it.0 == key })
        or (result.size == count and every it in result { it.1.version <= entry.version })
    }
  }

  @habits.all_by(it => it.shared).after(after).limit(count).to_list()
}

// `heads` has the next notice of each of the scope's strands. Returns the first of those, and moves
// the heads past it.
fn Dictionary.take_next(
  self,
  edit heads: List<Notice?>,
  viewer: Name,
  scope: Scope,
  after: Version,
) -> Notice? {
  proved require @are_heads(heads, viewer, scope, after)
  claim if result is some(first) {
    @has_notice(first) and first.is_news(viewer, scope) and after < first.version()
  }

  claim if result is some(first) { @are_heads(heads, viewer, scope, first.version()) }
  claim every notice: Notice {
    if @has_notice(notice) and notice.is_news(viewer, scope) and after < notice.version() {
      result is some(first) and first.version() <= notice.version()
    }
  }

  earliest = try heads.find_min_by(head => head?.version() else Int.max_value())
  first = try copy heads[earliest]
  through = first.version()

  // The viewer's own shared habits are in two strands, so two heads may have this version.
  for at, strand in strands(scope) {
    invariant heads.size == strands(scope).size
    invariant every i in 0..at { @is_head(heads[i], strands(scope)[i], viewer, through) }

    if heads[at]?.version() == through { heads[at] = @next_in(strand, viewer, through) }
  }

  first
}

// Returns the next page of what the viewer may see within the scope, after the version `after`.
pub fn Dictionary.changes(
  self,
  viewer: Name,
  after: Version,
  limit: Limit = page_size,
  scope: Scope = :office,
) -> Page {
  require after <= @latest

  // **Privacy.** Each habit is sent as it's stored, and only to its own typist if it's private, or
  // if they haven't vouched for it.
  claim every update in result.updates {
    update.habit == @habit_at(update.key)
      and (update.key.1 == viewer or (update.habit.is_vouched and not update.habit.is_private))
  }

  // A page of the viewer's own has nothing of a colleague's.
  claim if scope is :own {
    result.withdrawn.is_empty() and every update in result.updates { update.key.1 == viewer }
  }

  // Among the habits whose last change it covers, the page has all of the viewer's own. One for the
  // office has all of the shared ones too.
  claim if @is_valid() {
    every key: HabitKey {
      if @habits.row(key) is some(entry)
          and after < entry.version <= result.through
          and (key.1 == viewer or (scope is :office and entry.habit.is_shared())) {
        any update in result.updates { update.key == key }
      }
    }
  }

  // **Privacy.** Each preference is the viewer's own, as it's stored.
  claim every it in result.preferences {
    @preference_at((viewer, it.reading, it.spelling)) == it.preference
  }

  // A page moves on whenever there's more, and says so until the device has caught up.
  claim after <= result.through and (after < result.through or not result.more)
  claim if @is_valid() {
    result.through <= @latest and result.more != @has_no_news(viewer, scope, result.through)
  }

  // This says exactly what the page is, for the proofs that compare two of them.
  claim if @is_valid() { @is_next_page(result, viewer, scope, after, limit) }

  prove if @is_valid() {
    every key: HabitKey {
      if @habits.row(key) is some(entry) {
        identical(@notice_at(entry.version), some(Notice.changed(key, entry)))
      }
    }
  }

  var heads = strands(scope).map(strand => @next_in(strand, viewer, after))
  var page = Page { through: after }
  for done in 0..limit {
    invariant @are_heads(heads, viewer, scope, page.through) and not page.more
    invariant if done == 0 { page.through == after } else { after < page.through }
    invariant @may_send(page, viewer, scope)
    invariant if @is_valid() {
      @has_news(page, viewer, scope, after)
        and @news_count(viewer, scope, after, page.through) == done
        and (done == 0 or @has_news_at(viewer, scope, page.through))
    }

    notice = @take_next(edit heads, viewer, scope, page.through) else return page
    proof if @is_valid() {
      @gap_adds_nothing(viewer, scope, after, page.through, notice.version() - 1)
      @has_one_notice_at_a_version(notice)
    }

    page.through = notice.version()
    page.add(viewer, notice)
  }

  next = @take_next(edit heads, viewer, scope, page.through)
  proof if @is_valid() and next is some(notice) { @has_one_notice_at_a_version(notice) }
  page.more = next is not none
  page
}

fn Page.add(edit self, viewer: Name, notice: Notice) {
  match notice {
    :changed(key, entry) => @updates.push(Update { id: entry.id, key, habit: entry.habit })
    :withdrawn(_, it) => if it.typist != viewer { @withdrawn.push(it.id) }
    :preferred((_, reading, spelling), entry) =>
      @preferences.push(WordPreference { reading, spelling, preference: entry.preference })
  }
}

// Adds up the uses of each of a reading's spellings, for one typist.
pub fn Dictionary.usages(self, viewer: Name, reading: WordText) -> Map<WordText, Usage> {
  // **Privacy.** A spelling is only offered if the viewer has a habit for it, or someone shares
  // one.
  claim every spelling, _ in result {
    any typist: Name {
      @habits.row((reading, typist, spelling)) is some(entry)
        and (typist == viewer or (entry.habit.is_vouched and not entry.habit.is_private))
    }
  }

  // The counts are exact, and every spelling that has any is there.
  claim @adds_up_to(result, @keys(), viewer, reading)

  var usages = Map<WordText, Usage>()
  spec var walked: [HabitKey] = []
  audiences: List<Text> = [everyone, viewer]
  for done, audience in audiences {
    invariant sums.has_no_repeats(walked)
    invariant every key: HabitKey { walked.has(key) == @is_for(audiences[..done], reading, key) }
    invariant @adds_up_to(usages, walked, viewer, reading)

    for row in @habits.all_with_key(it => it.audience, (audience, reading)) {
      invariant sums.has_no_repeats(walked)
      invariant every key: HabitKey {
        walked.has(key)
          == (@is_for(audiences[..done + 1], reading, key) and not _rest.rows_left().has(key))
      }

      invariant @adds_up_to(usages, walked, viewer, reading)

      // **Privacy.** Even skipping a hidden habit would take time, and so give its reading away.
      prove @shown(viewer, row.key()) is not none by {
        prove @is_for(audiences[..done + 1], reading, row.key())
        prove audiences[..done + 1].all(it => it == everyone or it == viewer)
      }

      spec walked = walked + [row.key()]
      (_, typist, spelling) = row.key()
      weight = row.value().habit.weight()
      if weight == 0 { continue }

      edit usage = usages.get_or_insert(spelling, Usage {})
      if typist == viewer { usage.personal += weight } else { usage.office += weight }
    }
  }

  proof @other_habits_add_nothing(usages, walked, viewer, reading)
  usages
}

// The viewer's own choice for each of a reading's spellings that they have a preference for.
pub fn Dictionary.choices(self, viewer: Name, reading: WordText) -> Map<WordText, Choice> {
  claim every spelling: WordText {
    result.get(spelling) == @preference_at((viewer, reading, spelling))?.choice
  }

  var choices = Map<WordText, Choice>()
  for row in @preferences.all().under((viewer, reading)) {
    invariant every spelling: WordText {
      choices.get(spelling)
        == if _rest.rows_left().has((viewer, reading, spelling)) {
          none
        } else {
          @preference_at((viewer, reading, spelling))?.choice
        }
    }

    // **Privacy.** Even skipping a colleague's preference would take time.
    prove row.key().0 == viewer

    (_, _, spelling) = row.key()
    choices[spelling] = row.value().preference.choice
  }

  choices
}
