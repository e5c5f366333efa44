// Pulls for the whole office, and those with `mine`.
import tasks
import server/scenarios
import ../main { with_server }
import ../scene {
  ask, code_of, encoded, fill_office, first_uses, forget_word, is_empty, mark_private, numbered,
  page_in, prefer, preferences_in, pull, pull_own, push, ranked, restart_after_crash, saved,
  tallies_in, use,
}

with scenarios

// ## The whole office

test "a pull returns just what the device is missing, with a count for each device" {
  with_server(() => {
    expect push("ann/pc", [use("漢字", 3), use("感じ", 1)]) == saved
    first = pull("bob/pc")
    expect tallies_in(first) == "漢字 ann/pc=3, 感じ ann/pc=1"
    expect not first.more

    expect push("ann/pc", [use("漢字", 3), use("感じ", 1)]) == saved
    expect tallies_in(pull("bob/pc", first.cursor)) == ""

    expect push("ann/laptop", [use("漢字", 2)]) == saved
    expect tallies_in(pull("bob/pc", first.cursor)) == "漢字 ann/laptop=2, 漢字 ann/pc=3"
  })
}

test "a habit that changes between two pages comes again" {
  with_server(() => {
    expect push("ann/pc", first_uses(501)) == saved
    first = pull("bob/pc")
    expect first.habits.size == 500 and first.more

    expect push("ann/pc", [use("s000", 2)]) == saved
    second = pull("bob/pc", first.cursor)
    expect tallies_in(second) == "s500 ann/pc=1, s000 ann/pc=2"
    expect not second.more
  })
}

test "a typist's own withdrawals take room in their pages for the office, and aren't sent" {
  with_server(() => {
    expect push("ann/pc", first_uses(300, "あ")) == saved
    expect push("ann/pc", numbered(300).map(it => mark_private(it, "あ"))) == saved

    first = pull("ann/laptop")
    expect first.habits.size == 250 and first.withdrawn.is_empty() and first.more
    second = pull("ann/laptop", first.cursor)
    expect second.habits.size == 50 and second.withdrawn.is_empty() and not second.more

    own = pull_own("ann/laptop")
    expect own.habits == first.habits + second.habits and not own.more

    bobs = pull("bob/pc")
    expect bobs.habits.is_empty() and bobs.withdrawn.size == 300 and not bobs.more
  })
}

// ## Only one's own

test "an own pull has just the typist's habits, as any pull gives them" {
  with_server(() => {
    _ = fill_office()
    own = page_in(ask("ann/laptop", `{"type":"pull","mine":true}`))
    expect tallies_in(own) == "幹事 ann/pc=6, 監事 ann/pc=1" and not own.more

    whole = page_in(ask("ann/pc", each(`{"type":"pull"}`, `{"type":"pull","mine":false}`)))
    expect whole.habits.size == 5
    expect whole.habits.filter(habit => habit.typist == "ann") == own.habits
    expect ranked("ann/laptop") == "監事 9888 (1, 200), 幹事 6888 (6, 20), 感じ 222 (0, 5)"
  })
}

test "own pulls bring a typist's marks, preferences and forgets, and no colleague's changes" {
  with_server(() => {
    _ = fill_office()
    var page = pull_own("ann/laptop")
    changes = [mark_private("病", "やまい"), use("病", 2, "やまい"), prefer("監事", "block", 1)]
    expect push("ann/pc", changes) == saved
    expect push("bob/pc", [use("感じ", 9)]) == saved
    page = pull_own("ann/laptop", page.cursor)
    expect tallies_in(page) == "病 ann/pc=2" and page.habits[0].private
    expect preferences_in(page) == "監事 block@1"
    expect ranked("ann/laptop") == "幹事 12896 (6, 20), 感じ 3103 (0, 9)"
    bobs = pull_own("bob/pc")
    expect tallies_in(bobs) == "監事 bob/pc=200, 感じ bob/pc=9" and bobs.preferences.is_empty()

    anns = forget_word(pull("bob/pc"), "幹事", typist: "ann")
    expect push("bob/pc", [encoded(anns)]) == saved
    expect push("ann/pc", [use("幹事", 8)]) == saved
    page = pull_own("ann/laptop", page.cursor)
    expect tallies_in(page) == "幹事 ann/pc=8-6"
    expect push("ann/laptop", [encoded(forget_word(page, "幹事"))]) == saved
    page = pull_own("ann/laptop", page.cursor)
    expect tallies_in(page) == "幹事 ann/pc=8-8"

    expect push("cho/pc", [mark_private("幹事")]) == saved
    expect is_empty(pull_own("ann/laptop", page.cursor))
    expect ranked("ann/laptop") == "感じ 10000 (0, 9)"
  })
}

test "colleagues' habits take no room in an own page" {
  with_server(() => {
    _ = fill_office()
    for reading in ["あ", "い", "う"] { expect push("bob/pc", first_uses(1_000, reading)) == saved }
    expect push("ann/pc", [use("絵", 1, "え")]) == saved
    var page = pull_own("ann/laptop")
    expect tallies_in(page) == "幹事 ann/pc=6, 監事 ann/pc=1, 絵 ann/pc=1" and not page.more

    for reading in ["お", "か"] { expect push("ann/pc", first_uses(600, reading)) == saved }
    var pulled = List<Text>()
    for size in [500, 500, 200] {
      page = pull_own("ann/laptop", page.cursor)
      expect page.habits.size == size and page.more == (size == 500)
      expect page.withdrawn.is_empty() and page.preferences.is_empty()
      for it in page.habits {
        pulled.push(use(it.spelling, it.tallies[0].uses, it.reading))
      }
    }

    expect pulled == first_uses(600, "お") + first_uses(600, "か")
  })
}

test "a pull for the whole office brings the habits and withdrawals that own pulls left out" {
  with_server(() => {
    _ = fill_office()
    expect pull("ann/pc", pull_own("ann/pc").cursor) == pull("ann/pc")

    before = pull("ann/laptop")
    chos = before.habits.filter(habit => habit.typist == "cho").map(habit => habit.id)
    expect push("bob/pc", [use("感じ", 9)]) == saved
    expect push("cho/pc", [mark_private("幹事")]) == saved
    expect push("ann/pc", [use("幹事", 7)]) == saved
    own = pull_own("ann/laptop", before.cursor)
    expect tallies_in(own) == "幹事 ann/pc=7" and own.withdrawn.is_empty()

    restart_after_crash()
    whole = pull("ann/laptop", pull_own("ann/laptop", own.cursor).cursor)
    expect tallies_in(whole) == "感じ bob/pc=9, 幹事 ann/pc=7" and whole.withdrawn == chos
    expect is_empty(pull("ann/laptop", whole.cursor))
    expect is_empty(pull_own("ann/laptop", whole.cursor))
  })
}

test "an own pull between two of the office's pages sets neither kind of pull back" {
  with_server(() => {
    expect push("bob/pc", first_uses(1_000, "あ")) == saved
    expect push("bob/pc", [use("感じ", 1)]) == saved
    expect push("ann/pc", [use("幹事", 1)]) == saved
    var page = pull_own("ann/laptop")
    expect tallies_in(page) == "幹事 ann/pc=1"
    for first in ["s000", "s500"] {
      page = pull("ann/laptop", page.cursor)
      expect page.habits[0].spelling == first and page.more
      page = pull_own("ann/laptop", page.cursor)
      expect is_empty(page) and not page.more
    }

    expect tallies_in(pull("ann/laptop", page.cursor)) == "感じ bob/pc=1, 幹事 ann/pc=1"
  })
}

test "an own pull loses nothing that's pushed at the same time" {
  with_server(() => {
    cursor = fill_office()
    (first, anns, bobs) = simulate(
      only: [],
      () => tasks.all(
        () => pull_own("ann/laptop", cursor),
        () => push("ann/pc", [use("幹事", 7)]),
        () => push("bob/pc", [use("感じ", 9)]),
      ),
    )
    expect anns == saved and bobs == saved
    second = pull_own("ann/laptop", first.cursor)
    expect tallies_in(first) + tallies_in(second) == "幹事 ann/pc=7"
    expect pull("ann/laptop", second.cursor) == pull("ann/laptop", cursor)
  })
}

test "mine has to be true or false, and is only for a pull" {
  with_server(() => {
    for bad in [
      `{"type":"pull","mine":"yes"}`,
      `{"type":"pull","mine":"true"}`,
      `{"type":"pull","mine":1}`,
      `{"type":"pull","mine":null}`,
      `{"type":"rank","reading":"かんじ","mine":true}`,
      `{"type":"push","changes":[],"mine":true}`,
    ] {
      expect code_of(ask("ann/pc", bad)) == "bad_request"
    }
  })
}
