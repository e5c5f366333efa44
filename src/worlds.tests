// Plays one office in two worlds that differ only in Bob's colleagues' private words and
// preferences, and records what he's sent in each. The library's two_worlds doesn't compare raw
// connections.
import json
import ./model { Word, readings }
import ./names { Reading, Spelling }
import ./preference { Choice, Turn }
import ./protocol { Change, Forget, Prefer, Private, Reply, Request }
import ./scene { ask, forget_tally }
import ./habit

type Colleague = ann | cho

// Each is one hidden change, since Bob may know how many there are. With a choice, it's a
// preference. Without one, a new word is marked, and any other is used or forgotten.
data Secret { typist: Colleague, word: Word, forgets: Bool, choice: Choice? = none }

// Where a new private word goes, or else a block: in whose push, and after how many shared words.
data Slot { typist: Colleague, at: Position, blocks: Bool }

type Position = Size where it <= 2

pub type Step =
  | secretly(first_world: Secret, second_world: Secret)
  | upload(first_world: Slot, second_world: Slot)  // Ann and then Cho push two new shared words.
  | restore  // The backup is from just before the steps.
  | share(Word)  // Ann uses the word, which is shared unless it has been withdrawn.
  | withdraw(Word)  // Ann marks it.
  | bob_uses(Word)
  | bob_prefers(Word, Choice)
  | bob_forgets  // He forgets all that he has ever been shown, including withdrawn words.
  | bob_looks

pub type Steps = List<Step> where it.size <= 24

data World {
  counts: Map<(Text, Word), Int> = Map(),  // each typist's words, with their uses
  marked: Set<(Text, Word)> = Set(),
  turns: Map<Text, Int> = Map(),  // Each typist's only rises, so every preference wins.
  uploads: Int = 0,
  backup: scene.Backup = [],
  bobs_cursor: Text? = none,
  bobs_forgets: List<Change> = [],
  sent_to_bob: List<Text> = [],
}

fn World.ask_as_bob(edit self, request: Request) -> Reply {
  line = ask("bob/pc", json.encode(request))
  reply = json.decode<Reply>(line)
  expect reply is not :error(_)  // Two worlds that both refused him would look alike too.
  @sent_to_bob.push(line)
  reply
}

fn World.push(edit self, typist: Str, changes: List<Change>) {
  request = Request.push(protocol.Push { changes: protocol.Changes(changes) })
  if typist == "bob" {
    _ = @ask_as_bob(request)
  } else {
    expect ask("{typist}/pc", json.encode(request)) == scene.saved
  }
}

fn World.use(edit self, typist: Text, word: Word, forgets: Bool = false) {
  @counts.increment((typist, word))
  count = habit.Count(@counts[(typist, word)])
  (reading, spelling) = (Reading(word.reading), Spelling(word.spelling))
  change: Change = if forgets {
    :forget(Forget {
      reading,
      spelling,
      typist: names.Name(typist),
      device: "pc",
      count,
      receipt: none,
    })
  } else {
    :use(protocol.Use { reading, spelling, count })
  }

  @push(typist, [change])
}

fn World.mark(edit self, typist: Text, word: Word) {
  @marked.add((typist, word))
  @push(typist, [
    :private(Private { reading: Reading(word.reading), spelling: Spelling(word.spelling) }),
  ])
}

fn World.prefer(edit self, typist: Str, word: Word, choice: Choice) {
  @turns.increment(typist)
  (reading, spelling) = (Reading(word.reading), Spelling(word.spelling))
  @push(typist, [:prefer(Prefer { reading, spelling, choice, turn: Turn(@turns[typist]) })])
}

fn World.upload(edit self, slot: Slot) {
  @uploads += 1
  reading = Reading("よみ{@uploads}")
  hidden: Change = if slot.blocks {
    :prefer(Prefer { reading, spelling: "秘", choice: :block, turn: 1 })
  } else {
    :private(Private { reading, spelling: "秘" })
  }

  for typist in Colleague.all {
    var changes: List<Change> = [
      :use(protocol.Use { reading, spelling: "甲", count: 1 }),
      :use(protocol.Use { reading, spelling: "乙", count: 1 }),
    ]
    if typist == slot.typist { changes.insert(slot.at, hidden) }
    @push(typist.name, changes)
  }
}

fn World.look(edit self) {
  _ = @ask_as_bob(:pull(protocol.Pull { after: @bobs_cursor, mine: true }))
  _ = @ask_as_bob(:pull(protocol.Pull { after: @bobs_cursor }))
  :changes(page) = @ask_as_bob(:pull(protocol.Pull { after: none })) else panic("that isn't a page")
  @bobs_cursor = page.cursor
  for habit in page.habits {
    for tally in habit.tallies {
      @bobs_forgets.push_unique(:forget(forget_tally(habit, tally)))
    }
  }

  _ = @ask_as_bob(:pull(protocol.Pull { after: none, mine: true }))
  for reading in readings {
    _ = @ask_as_bob(:rank(protocol.Rank { reading: Reading(reading) }))
  }
}

fn World.take_step(edit self, step: Step, is_first: Bool) {
  match step {
    :secretly(first, second) => {
      secret = if is_first { first } else { second }
      if secret.choice is some(choice) { return @prefer(secret.typist.name, secret.word, choice) }

      // Ann's words are only secret once she has withdrawn them. All of Cho's are.
      is_anns = secret.typist is :ann and @marked.has(("ann", secret.word))
      typist: Text = if is_anns { "ann" } else { "cho" }
      if @marked.has((typist, secret.word)) {
        @use(typist, secret.word, secret.forgets)
      } else {
        @mark(typist, secret.word)
      }
    }
    :upload(first, second) => @upload(if is_first { first } else { second })
    :restore => {
      scene.restore(@backup)
      @marked.retain(it => it == ("ann", Word.kanji))
      @bobs_cursor = none
    }
    :share(word) => @use("ann", word)
    :withdraw(word) => @mark("ann", word)
    :bob_uses(word) => @use("bob", word)
    :bob_prefers(word, choice) => @prefer("bob", word, choice)
    :bob_forgets => @push("bob", @bobs_forgets)
    :bob_looks => @look()
  }
}

// Steps in which the worlds differ in a word, its reading, its typist or its counts.
pub fn differing_steps() -> List<Step> {
  first = Secret { typist: :cho, word: each(Word.secretary, Word.clipped), forgets: false }
  second = Secret { typist: each(Colleague.all), word: :kanji, forgets: each(true, false) }
  secret: Step = :secretly(first, second)
  [:bob_uses(first.word), secret, :bob_looks, secret, :bob_looks, :bob_forgets]
}

// Steps in which Ann has a preference for a word that she shares, but only in the first world.
pub fn differing_preferences() -> List<Step> {
  first = Secret { typist: :ann, word: :secretary, forgets: false, choice: each(Choice.all) }
  second = Secret { typist: :cho, word: :clipped, forgets: false }
  [
    :share(:secretary),
    :secretly(first, second),
    :bob_looks,
    :bob_prefers(:kanji, :pin),
    :share(:secretary),
    :bob_uses(:secretary),
  ]
}

// Steps in which a restore gives the same places in the feed to other changes.
pub fn differing_uploads() -> List<Step> {
  first = Slot { typist: :ann, at: 1, blocks: false }
  second = Slot { typist: each(Colleague.all), at: 2, blocks: true }
  [:upload(first, first), :bob_looks, :restore, :upload(first, second)]
}

// Returns every reply that Bob gets from a new peer.
pub fn play(steps: [Step], is_first: Bool) -> List<Text> {
  scene.lose_data()
  var world = World {}

  // So that Bob starts with a receipt for a withdrawn word.
  opening: List<Step> = [:share(:kanji), :bob_looks, :withdraw(:kanji)]
  for step in opening { world.take_step(step, is_first) }
  world.backup = scene.copy_data()
  for step in steps + [:bob_looks] { world.take_step(step, is_first) }
  world.sent_to_bob
}

// ## Comparing

const separators = ascii_set(`{}[]":,@/`)

fn parts_of(replies: [Text]) -> List<Text> {
  replies.join(",").split_in(separators).map(part => Text(part))
}

// `replies` returns what Bob gets from a new peer, in the first world or the second. They may
// differ only in what's drawn at random for each peer, which is whatever differs between two peers
// of the first world. Even those parts have to be as long, and repeat in the same places.
pub fn expect_same(replies: fn(Bool) -> List<Text>) {
  (first, again) = (parts_of(replies(true)), parts_of(replies(true)))
  second = parts_of(replies(false))
  expect first.size == again.size and first.size == second.size
  var renamed = Map<Text, Text>(), named_back = Map<Text, Text>()
  for at, part in first {
    if part == again[at] {
      expect second[at] == part
    } else {
      expect second[at].size == part.size
      expect renamed.get_or_insert(part, second[at]) == second[at]
      expect named_back.get_or_insert(second[at], part) == part
    }
  }
}
