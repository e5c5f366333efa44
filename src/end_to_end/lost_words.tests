// Words that the peer has lost, and then hears of from a colleague's old forget. Their marks may
// have been lost too, so they stay hidden until their own typist tells of them.
import tasks
import server/scenarios
import ../main { with_server }
import ../protocol { Forget }
import ../scene {
  encoded, fill_office, forget_word, is_empty, lose_data, mark_private, numbered, prefer,
  preferences_in, pull, pull_own, push, ranked, restart_after_crash, saved, tallies_in, use,
}

with scenarios

const job_change = "てんしょく"

fn anns_count(count: Int) -> Text { use("転職", count, job_change) }

fn anns_mark() -> Text { mark_private("転職", job_change) }

// Bob forgets Ann's first three uses, she pushes `later`, and the data is lost. Returns his forget.
fn forget_and_lose_data(later: [Text]) -> Forget {
  expect push("ann/pc", [anns_count(3)]) == saved
  forget = forget_word(pull("bob/pc"), "転職")
  expect push("bob/pc", [encoded(forget)]) == saved
  expect push("ann/pc", later) == saved
  lose_data()
  forget
}

test "a colleague's old forget doesn't give away a word whose mark was lost" {
  with_server(() => {
    forget = forget_and_lose_data([anns_mark(), anns_count(5)])
    expect push("bob/pc", [encoded(forget)]) == saved
    for _ in 0..2 {
      expect is_empty(pull("bob/pc")) and is_empty(pull("cho/pc"))
      expect tallies_in(pull("ann/laptop")) == "転職 ann/pc=3-3"
      restart_after_crash()
    }

    cursor = pull("cho/pc").cursor
    expect push("ann/pc", [anns_count(5), anns_mark()]) == saved
    expect is_empty(pull("cho/pc", cursor)) and ranked("cho/pc", job_change) == ""
    own = pull("ann/laptop")
    expect tallies_in(own) == "転職 ann/pc=5-3" and own.habits[0].private
    expect ranked("ann/pc", job_change) == "転職 2000 (2, 0)"
  })
}

test "a word is shared once its typist uses it, before or after a colleague's old forget" {
  with_server(() => {
    forget = forget_and_lose_data([anns_count(5)])
    is_bob_first = each(true, false)
    if is_bob_first { expect push("bob/pc", [encoded(forget)]) == saved }
    before = pull("cho/pc")
    expect is_empty(before)

    expect push("ann/pc", [anns_count(5)]) == saved
    if not is_bob_first { expect push("bob/pc", [encoded(forget)]) == saved }
    expect tallies_in(pull("cho/pc", before.cursor)) == "転職 ann/pc=5-3"
    expect ranked("cho/pc", job_change) == "転職 10000 (0, 2)"
  })
}

test "a typist's count above 0 shares their word, even if it changes no count" {
  with_server(() => {
    forget = forget_and_lose_data([anns_count(5)])
    expect push("bob/pc", [encoded(forget)]) == saved
    cursor = pull("cho/pc").cursor
    expect push("ann/pc", [anns_count(0), encoded(Forget { ..forget, count: 0 })]) == saved
    before = pull("cho/pc", cursor)
    expect is_empty(before)

    (device, next) = each(("ann/pc", anns_count(3)), ("ann/laptop", encoded(forget)))
    expect push(device, [next]) == saved
    expect tallies_in(pull("cho/pc", before.cursor)) == "転職 ann/pc=3-3"
    expect ranked("cho/pc", job_change) == ""
  })
}

test "a word that's marked before it's shared again leaves no withdrawal" {
  with_server(() => {
    forget = forget_and_lose_data([anns_mark()])
    expect push("bob/pc", [encoded(forget)]) == saved
    expect push("ann/pc", [anns_mark()]) == saved
    expect push("ann/pc", [anns_count(5)]) == saved
    expect is_empty(pull("cho/pc"))
  })
}

test "a colleague's old forget and its typist's mark at once show nothing" {
  with_server(() => {
    forget = forget_and_lose_data([anns_mark()])
    replies = simulate(
      only: [],
      () => tasks.all(
        () => push("bob/pc", [encoded(forget)]),
        () => push("ann/pc", [anns_count(5), anns_mark()]),
        () => pull("cho/pc"),
      ),
    )
    expect replies.0 == saved and replies.1 == saved and is_empty(replies.2)
    expect is_empty(pull("cho/pc"))
    expect tallies_in(pull("ann/laptop")) == "転職 ann/pc=5-3"
  })
}

test "a forget that a device has repeated and kept outlasts a second loss" {
  with_server(() => {
    expect push("ann/pc", [anns_count(3)]) == saved
    expect push("bob/pc", [encoded(forget_word(pull("bob/pc"), "転職"))]) == saved
    kept = forget_word(pull("cho/pc"), "転職")
    for _ in 0..2 {
      lose_data()
      expect push("cho/pc", [encoded(kept)]) == saved
      expect is_empty(pull("cho/pc"))
    }

    expect push("ann/pc", [anns_count(5)]) == saved
    expect tallies_in(pull("cho/pc")) == "転職 ann/pc=5-3"
  })
}

test "a colleague's forget of no uses doesn't show whether the peer has a hidden word" {
  with_server(() => {
    forget = forget_and_lose_data([anns_mark()])
    if each(true, false) { expect push("ann/pc", [anns_mark()]) == saved }
    cursor = pull("bob/pc").cursor
    expect push("bob/pc", [encoded(Forget { ..forget, count: 0, seen: 3 })]) == saved
    expect pull("bob/pc", cursor).cursor == cursor
  })
}

test "a preference doesn't share a word that only a colleague's forget tells of" {
  with_server(() => {
    _ = fill_office()
    (block, pin) = (prefer("転職", "block", 1, job_change), prefer("転職", "pin", 2, job_change))
    forget = forget_and_lose_data([block, pin])
    expect push("bob/pc", [encoded(forget)]) == saved
    expect push("ann/laptop", [pin]) == saved
    expect push("ann/pc", [block]) == saved
    expect is_empty(pull("cho/pc")) and ranked("cho/pc", job_change) == ""
    expect preferences_in(pull("ann/pc")) == "転職 pin@2"
    expect ranked("ann/pc", job_change) == "転職 0 (0, 0) pinned"
  })
}

test "an own pull has a habit that's known only from a colleague's forget" {
  with_server(() => {
    forget = forget_and_lose_data([])
    expect push("bob/pc", [encoded(forget)]) == saved
    expect tallies_in(pull_own("ann/laptop")) == "転職 ann/pc=3-3"
    expect is_empty(pull_own("bob/pc"))
  })
}

test "a colleague's forget isn't refused because of how many private words a typist has" {
  with_server(() => {
    expect push("ann/pc", [use("幹事", 2)]) == saved
    forget = forget_word(pull("bob/pc"), "幹事")

    lose_data()
    expect push("ann/pc", numbered(1_000).map(it => mark_private(it))) == saved
    expect push("bob/pc", [encoded(forget)]) == saved
    expect push("ann/pc", [use("幹事", 3)]) == saved
    expect ranked("bob/pc") == "幹事 10000 (0, 1)"
  })
}
