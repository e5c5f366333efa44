import ./preference { Turn }

const small_quota: Quota = Quota { words: 3, spellings: 2, preferences: 2 }

fn first_use(reading: WordText, typist: Name, spelling: WordText) -> Change {
  Change { key: (reading, typist, spelling), action: :use("pc", 1) }
}

// Ann has used up both of her quotas.
fn full_dictionary() -> Dictionary {
  var dictionary = Dictionary()
  changes = [
    first_use("あ", "ann", "亜"),
    first_use("あ", "ann", "阿"),
    first_use("い", "ann", "胃"),
  ]
  dictionary.apply_all("ann", changes, small_quota)
  dictionary
}

test "a typist can't add a word past either quota" {
  var dictionary = full_dictionary()
  expect dictionary.apply_all("ann", [first_use("う", "ann", "鵜")], small_quota) fails OverQuota {}
  expect dictionary.apply_all("ann", [first_use("あ", "ann", "吾")], Quota {
    spellings: 2,
  }) fails OverQuota {}
}

test "a typist's full quota stops neither their existing words nor a colleague" {
  var dictionary = full_dictionary()
  action = each(Edit.use("laptop", 1), Edit.forget("pc", 1), Edit.mark_private)
  dictionary.apply_all("ann", [Change { key: ("あ", "ann", "亜"), action }], small_quota)
  dictionary.apply_all("bob", [first_use("あ", "bob", "吾")], small_quota)
  expect dictionary.changes("ann", 3).updates.size == 2
}

test "the store's rule notices a lost habit, use, forget or mark" {
  key: HabitKey = ("あ", "ann", "亜")
  edits: List<Edit> = [:use("pc", 2), :forget("pc", 1), :mark_private]
  var before = Dictionary()
  before.apply_all("ann", edits.map(action => Change { key, action }))

  var emptied = copy before
  emptied.habits.remove(key)
  expect not emptied.builds_on(before)

  lost = each(edits)
  var habit = Habit().vouched(), after = copy before
  for action in edits.filter(it => it != lost) { habit = habit.merged(action) }
  _ = after.habits.update(key, entry => { entry.habit = habit })
  expect not after.builds_on(before)
}

test "the store's rule notices a shared habit that's no longer vouched for" {
  change = first_use("あ", "ann", "亜")
  before = dictionary_of([change])
  var after = copy before
  _ = after.habits.update(change.key, entry => { entry.habit = Habit().merged(change.action) })
  expect not after.builds_on(before)
}

fn pin(spelling: WordText, turn: Turn = 1) -> WordPreference {
  WordPreference { reading: "あ", spelling, preference: Preference { choice: :pin, turn } }
}

test "a typist's preferences have a quota of their own, which a word at none counts toward" {
  var dictionary = full_dictionary()
  unpin = WordPreference { ..pin("吾"), preference: Preference { choice: :neither, turn: 2 } }
  dictionary.prefer_all("ann", [pin("吾"), unpin, pin("唖"), pin("唖")], small_quota)
  dictionary.prefer_all("ann", [pin("吾", 3)], small_quota)
  dictionary.prefer_all("an", [pin("亜"), pin("阿")], small_quota)
  dictionary.apply_all(
    "an",
    [first_use("あ", "an", "吾"), first_use("あ", "an", "唖")],
    small_quota,
  )
  dictionary.prefer_all("ann", [WordPreference { ..unpin, spelling: "唖" }], small_quota)
  expect dictionary.prefer_all("ann", [pin("亜")], small_quota) fails OverQuota {}
}

test "the store's rule notices a preference that's lost, or replaced by a loser" {
  var before = Dictionary()
  before.prefer_all("ann", [pin("亜", 2)])
  var after = copy before
  after.preferences.remove(("ann", "あ", "亜"))
  expect not after.keeps_preferences_of(before)

  after.prefer_all("ann", [pin("亜", 1)])
  expect not after.keeps_preferences_of(before)
}

// ## What colleagues can tell

fn dictionary_of(changes: [Change]) -> Dictionary {
  var dictionary = Dictionary()
  for change in changes { dictionary.apply_all(change.key.1, [change]) }
  dictionary
}

fn change_to(typist: Name, spelling: WordText, action: Edit) -> Change {
  Change { key: ("あ", typist, spelling), action }
}

// A habit leaves a gap in the feed when it changes again.
test "where a page ends doesn't show which private word was used" {
  marks: List<Change> = [
    change_to("ann", "亜", :mark_private),
    change_to("ann", "阿", :mark_private),
  ]
  padding = [first_use("い", "bob", "胃"), first_use("う", "bob", "鵜")]
  one = dictionary_of(marks + padding + [change_to("ann", "亜", :use("pc", 1))])
  other = dictionary_of(marks + padding + [change_to("ann", "阿", :use("pc", 1))])
  after = Version(each(0..=5))
  limit = Limit(each(1, 2, 9))
  expect one.changes("bob", after, limit) == other.changes("bob", after, limit)
}

type Few = Int where 0 <= it <= 3

// Bob may see the first three, unless Ann has withdrawn the word. Cho's are always hidden.
type Event = ann_uses(Few) | ann_marks(Few) | bob_pins(Few) | cho_uses(Few) | cho_pins(Few)

// What Bob pulls with pages of this size: each page's spellings, and whether it says there's more.
fn pages_for_bob(events: [Event], items: Limit, scope: Scope) -> List<Text> {
  var dictionary = Dictionary()
  for at, event in events {
    used: Edit = :use("pc", habit.Count(at + 1))
    match event {
      :ann_uses(n) => dictionary.apply_all("ann", [change_to("ann", "字{n}", used)])
      :ann_marks(n) => dictionary.apply_all("ann", [change_to("ann", "字{n}", :mark_private)])
      :bob_pins(n) => dictionary.prefer_all("bob", [pin("字{n}", Turn(at + 1))])
      :cho_uses(n) => dictionary.apply_all("cho", [
        change_to("cho", "字{n}", used),
        change_to("cho", "字{n}", :mark_private),
      ])
      :cho_pins(n) => dictionary.prefer_all("cho", [pin("字{n}", Turn(at + 1))])
    }
  }

  var pages = List<Text>(), after: Version = 0
  loop {
    page = dictionary.changes("bob", after, items, scope)
    (habits, pins) = (page.updates.map(it => it.key.2), page.preferences.map(it => it.spelling))
    pages.push("{habits} {page.withdrawn.size} {pins} {page.through == after}")
    if not page.more { return pages }
    after = page.through
  }
}

test "pages have the same words, and end alike, as if there were no hidden changes" (
  events: List<Event>,
) {
  (items, scope) = (Limit(each(1, 2, 500)), each(Scope.all))
  visible = events.filter(event => event is not (:cho_uses(_) | :cho_pins(_)))
  expect pages_for_bob(events, items, scope) == pages_for_bob(visible, items, scope)
}

// Whether the cursor moves is all that the colleague sees.
test "a colleague's forget doesn't show whether a withdrawn word has been forgotten" {
  withdrawn: List<Change> = [
    change_to("ann", "亜", :use("pc", 2)),
    change_to("ann", "亜", :mark_private),
  ]
  forget = change_to("ann", "亜", :forget("pc", 2))
  var one = dictionary_of(withdrawn + [forget])
  var other = dictionary_of(withdrawn + [change_to("ann", "亜", :use("pc", 3))])
  one.apply_all("bob", [forget])
  other.apply_all("bob", [forget])
  expect one.changes("bob", 0) == other.changes("bob", 0) and one.latest == other.latest
}
