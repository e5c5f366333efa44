// Pins and blocks.
import tasks
import server/scenarios
import ../main { devices, with_server }
import ../protocol { Forget }
import ../scene {
  ask, change, code_of, encoded, fill_office, first_uses, forget_word, is_empty, mark_private,
  prefer, preferences_in, pull, pull_line, push, ranked, restart_after_crash,
  restart_after_power_loss, saved, tallies_in, use,
}

with scenarios

// ## Pushing and pulling them

test "a preference reaches the typist's other devices once, and nobody else's" {
  with_server(() => {
    cursor = fill_office()
    choice = each("pin", "block", "none")
    expect push("ann/pc", [prefer("監事", choice, 1_000_000_000)]) == saved
    expect ask("ann/laptop", pull_line(cursor)).contains(
      `"habits":[],"withdrawn":[],"preferences":[{"reading":"かんじ","spelling":"監事",`
        + `"choice":"`
        + choice
        + `","turn":1000000000}]`
    )
    expect is_empty(pull("bob/pc", cursor))

    later = pull("ann/laptop", cursor).cursor
    expect push("ann/pc", [prefer("監事", choice, 1_000_000_000), prefer("監事", "block", 1)])
      == saved
    expect is_empty(pull("ann/laptop", later))
  })
}

test "devices that set preferences at once end with each typist's own winner" {
  with_server(() => {
    replies = simulate(
      only: [],
      () => tasks.all(
        () => push("ann/pc", [prefer("感じ", "pin", 1), prefer("監事", "none", 2)]),
        () => push("ann/laptop", [prefer("感じ", "block", 1), prefer("監事", "block", 1)]),
        () => push("bob/pc", [prefer("感じ", "pin", 5)]),
      ),
    )
    expect replies.0 == saved and replies.1 == saved and replies.2 == saved
    expect preferences_in(pull("ann/pc")) is "感じ block@1, 監事 neither@2"
      | "監事 neither@2, 感じ block@1"
    expect preferences_in(pull("bob/pc")) == "感じ pin@5"
  })
}

test "a preference takes room in a page as a habit does" {
  with_server(() => {
    expect push("ann/pc", first_uses(499)) == saved
    expect push("ann/pc", [prefer("感じ", "pin", 1), prefer("監事", "block", 1)]) == saved
    first = pull("ann/laptop")
    expect first.habits.size == 499 and preferences_in(first) == "感じ pin@1" and first.more

    expect push("ann/pc", [prefer("感じ", "none", 2)]) == saved
    expect preferences_in(pull("ann/laptop", first.cursor)) == "監事 block@1, 感じ neither@2"
    expect not pull("bob/pc").more
  })
}

test "a bad preference refuses its whole push" {
  with_server(() => {
    for bad in [
      prefer("監事", "block", 0),
      prefer("監事", "block", 1_000_000_001),
      change("prefer", "かんじ", "監事").put("choice", "block").finish(),
      change("prefer", "かんじ", "監事").put("turn", 1).finish(),
      prefer("監事", "hide", 1),
      prefer("監事", "neither", 1),
      prefer("監事", "block", 1, "カンジ"),
      prefer("カ\u{3099}ン", "block", 1),
      prefer("監事", "block", 1).replace("}", `,"typist":"bob"}`),
    ] {
      expect code_of(push("ann/pc", [use("漢字", 1), prefer("感じ", "pin", 1), bad]))
        == "bad_request"
    }

    expect is_empty(pull("ann/pc")) and is_empty(pull("bob/pc"))
  })
}

// This runs many times, with a crash, a power loss or a bad disk at each write and sync in turn.
test "whatever fails, a push's use and its preference are saved together or not at all" {
  with_server(() => {
    reply = simulate(() => push("ann/pc", [use("監事", 2), prefer("監事", "block", 1)]))
    restart_after_power_loss()
    page = pull("ann/laptop")
    expect (tallies_in(page) == "監事 ann/pc=2" and preferences_in(page) == "監事 block@1")
      or (is_empty(page) and reply != saved)
  })
}

// ## What they do to a ranking

test "a block changes its typist's ranking alone, and costs nobody any counts" {
  with_server(() => {
    cursor = fill_office()
    expect ranked("ann/pc") == "監事 9888 (1, 200), 幹事 6888 (6, 20), 感じ 222 (0, 5)"
    expect push("ann/pc", [prefer("監事", "block", 1)]) == saved
    blocked = "幹事 14000 (6, 20), 感じ 2000 (0, 5)"
    expect ranked("ann/pc") == blocked and ranked("ann/laptop") == blocked
    page = pull("ann/laptop", cursor)
    expect preferences_in(page) == "監事 block@1" and page.habits.is_empty()
    expect is_empty(pull("bob/pc", cursor))
    expect ranked("bob/pc") == "監事 200370 (200, 1), 幹事 9629 (0, 26), 感じ 5000 (5, 0)"

    expect push("ann/pc", [use("監事", 3)]) == saved
    expect ranked("ann/pc") == blocked
    expect ranked("bob/pc").starts_with("監事 201034 (200, 3),")

    bobs = forget_word(pull("bob/pc"), "監事", typist: "bob")
    expect push("bob/pc", [encoded(Forget { ..bobs, count: 150, receipt: none })]) == saved
    expect push("ann/laptop", [prefer("監事", "none", 2)]) == saved
    expect push("ann/pc", [prefer("監事", "block", 1)]) == saved
    for _ in 0..2 {
      expect ranked("ann/pc") == "監事 9666 (3, 50), 幹事 8666 (6, 20), 感じ 666 (0, 5)"
      expect preferences_in(pull("ann/pc")) == "監事 neither@2"
      restart_after_crash()
    }
  })
}

test "a block beats a pin at the same turn in either order, and a later pin beats it" {
  with_server(() => {
    cursor = fill_office()
    pushes = [("ann/pc", prefer("感じ", "pin", 1)), ("ann/laptop", prefer("感じ", "block", 1))]
    first = each(0, 1)
    for (device, next) in [pushes[first], pushes[1 - first]] {
      expect push(device, [next]) == saved
    }

    for (device, _) in pushes {
      expect preferences_in(pull(device, cursor)) == "感じ block@1"
    }

    expect ranked("ann/pc") == "監事 10090 (1, 200), 幹事 6909 (6, 20)"

    expect push("ann/pc", [prefer("感じ", "pin", 2)]) == saved
    expect ranked("ann/pc") == "感じ 222 (0, 5) pinned, 監事 9888 (1, 200), 幹事 6888 (6, 20)"
  })
}

test "a block at the last turn is for good, and only a winner moves a colleague's cursor" {
  with_server(() => {
    last = 1_000_000_000
    expect push("ann/pc", [use("幹事", 3), prefer("幹事", "block", last)]) == saved
    cursor = pull("bob/pc").cursor
    expect push("ann/laptop", [prefer("幹事", "none", last), prefer("幹事", "pin", last)]) == saved
    expect push("ann/pc", [use("幹事", 2)]) == saved
    expect ranked("ann/pc") == "" and ranked("bob/pc") == "幹事 10000 (0, 3)"
    after_losers = pull("bob/pc", cursor)
    expect is_empty(after_losers) and after_losers.cursor == cursor

    expect push("ann/pc", [prefer("漢字", "pin", 1)]) == saved
    after_winner = pull("bob/pc", cursor)
    expect is_empty(after_winner) and after_winner.cursor != cursor
  })
}

test "a pinned spelling that nobody has used comes first, and makes no habit" {
  with_server(() => {
    _ = fill_office()
    expect push("ann/pc", [use("斉藤", 300, "さいとう"), prefer("齋藤", "pin", 1, "さいとう")])
      == saved
    expect ranked("ann/pc", "さいとう") == "齋藤 0 (0, 0) pinned, 斉藤 300000 (300, 0)"
    expect ask("bob/pc", `{"type":"rank","reading":"さいとう"}`)
      == `{"type":"ranking","candidates":[`
        + `{"spelling":"斉藤","score":10000,"personal":0,"office":300,"pinned":false}]}`
    for device in devices {
      expect pull(device).habits.all(habit => habit.spelling != "齋藤")
    }

    expect ranked("ann/pc", "さいと") == ""

    expect push("ann/pc", [prefer("斉藤", "pin", 1, "さいとう")]) == saved
    expect ranked("ann/pc", "さいとう") == "斉藤 300000 (300, 0) pinned, 齋藤 0 (0, 0) pinned"
  })
}

test "a pin stays when a colleague makes the word private, and shows none of their uses" {
  with_server(() => {
    cursor = fill_office()
    bobs = pull("ann/pc").habits.filter(habit => habit.spelling == "感じ").map(habit => habit.id)
    expect push("ann/pc", [prefer("感じ", "pin", 1), prefer("監事", "block", 1)]) == saved
    expect push("bob/pc", [mark_private("感じ")]) == saved
    expect ranked("ann/pc") == "感じ 0 (0, 0) pinned, 幹事 16000 (6, 20)"
    page = pull("ann/laptop", cursor)
    expect preferences_in(page) == "感じ pin@1, 監事 block@1" and page.withdrawn == bobs
    expect ranked("cho/pc") == "幹事 20289 (20, 6), 監事 9710 (0, 201)"
  })
}
