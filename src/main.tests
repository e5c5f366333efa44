// These tests run the real main on a simulated network, disk and clock.
import tasks
import server/scenarios { checkpoint, send_sigterm, stored_rows, write_bytes }
import ./devices as drawn
import ./protocol { Forget }
import ./scene {
  ask, code_of, encoded, fill_office, first_uses, forget_word, hello, is_empty, mark_private,
  page_in, prefer, preferences_in, pull, pull_own, push, push_line, ranked, restart_after_crash,
  restart_after_power_loss, saved, tallies_in, token_of, use,
}

with scenarios

pub const devices: List<Text> = ["ann/pc", "ann/laptop", "bob/pc", "cho/pc"]

pub const new_name = "ann/pc2"  // for Ann's pc, once it has been reset

pub fn with_server(scene: fn()) {
  tokens = (devices + [new_name]).map(device => "{device}:{token_of(device)}").join(",")
  scenarios.run(
    main,
    settings: [
      "--listen",
      "127.0.0.1:8090",
      "TOKENS={tokens}",
      "RECEIPT_KEY=a-key-for-signing-receipts",
    ],
    scene,
  )
}

// ## Connections

test "a token says which device is calling" {
  with_server(() => {
    reply = write_bytes("a", "{hello(token_of("ann/laptop"))}\n", 1s)
    expect reply.bytes() == `{"type":"welcome","typist":"ann","device":"laptop"}` + "\n"
  })
}

test "nothing is done for a caller without a good token" {
  with_server(() => {
    for (first, code) in [(hello("guess"), "bad_token"), (push_line([]), "bad_request")] {
      reply = write_bytes(code, "{first}\n{push_line([use("漢字", 1)])}\n", 1s)
      expect code_of(reply.bytes().utf8_lossy()) == code
      expect reply.is_closed()
    }

    expect stored_rows("dictionary.habits").is_empty()
  })
}

test "a bad change refuses its whole push, and the requests behind it" {
  with_server(() => {
    for bad in [use("漢字", -1), use("漢字", 1_000_000_001), use("", 1), `{"type":"use"}`, "x"] {
      lines = "{push_line([use("感じ", 1), bad])}\n{push_line([use("幹事", 1)])}"
      expect code_of(ask("ann/pc", lines)) == "bad_request"
    }

    expect stored_rows("dictionary.habits").is_empty()
  })
}

test "a shutdown doesn't wait for an idle device" {
  with_server(() => {
    _ = write_bytes("a", "{hello(token_of("ann/pc"))}\n", 1s)
    since = checkpoint()
    send_sigterm()
    expect since.exit_codes() == [0]
    expect checkpoint().at - since.at < 1000
  })
}

// ## Pushing

test "a confirmed push survives a power failure" {
  with_server(() => {
    expect push("ann/pc", [use("漢字", 3), use("感じ", 1)]) == saved
    restart_after_power_loss()
    expect ranked("ann/pc") == "漢字 3000 (3, 0), 感じ 1000 (1, 0)"
  })
}

test "devices that push at once lose nothing" {
  with_server(() => {
    replies = simulate(only: [], () => tasks.map(devices, device => push(device, [use("漢字", 2)])))
    expect replies.all(reply => reply == saved)
    expect ranked("ann/pc") == "漢字 14000 (4, 4)"
  })
}

// ## Ranking

test "each typist's ranking blends their devices' uses with the office's" {
  with_server(() => {
    expect push("ann/pc", [use("幹事", 6)]) == saved
    expect push("ann/laptop", [use("幹事", 4)]) == saved
    expect push("bob/pc", [use("漢字", 90), use("感じ", 20)]) == saved

    expect ranked("ann/pc") == "幹事 10000 (10, 0), 漢字 8181 (0, 90), 感じ 1818 (0, 20)"
    expect ranked("cho/pc") == "漢字 7500 (0, 90), 感じ 1666 (0, 20), 幹事 833 (0, 10)"
  })
}

test "a reading's candidates don't include those of a longer one" {
  with_server(() => {
    expect push("ann/pc", [use("漢字", 1)]) == saved
    expect ask("ann/pc", `{"type":"rank","reading":"かん"}`) == `{"type":"ranking","candidates":[]}`
  })
}

// ## Pulling

test "a pull returns just what the device is missing, with a count for each device" {
  with_server(() => {
    expect push("ann/pc", [use("漢字", 3), use("感じ", 1)]) == saved
    first = pull("bob/pc")
    expect tallies_in(first) == "漢字 ann/pc=3, 感じ ann/pc=1"
    expect not first.more

    expect push("ann/pc", [use("漢字", 3), use("感じ", 1)]) == saved
    expect tallies_in(pull("bob/pc", first.cursor)) == ""

    expect push("ann/laptop", [use("漢字", 2)]) == saved
    expect tallies_in(pull("bob/pc", first.cursor)) == "漢字 ann/laptop=2, 漢字 ann/pc=3"
  })
}

test "a habit that changes between two pages comes again" {
  with_server(() => {
    expect push("ann/pc", first_uses(501)) == saved
    first = pull("bob/pc")
    expect first.habits.size == 500 and first.more

    expect push("ann/pc", [use("s000", 2)]) == saved
    second = pull("bob/pc", first.cursor)
    expect tallies_in(second) == "s500 ann/pc=1, s000 ann/pc=2"
    expect not second.more
  })
}

// ## Forgetting

test "forgotten uses don't return when an old laptop reconnects" {
  with_server(() => {
    expect push("ann/laptop", [use("幹事", 5)]) == saved
    expect push("ann/pc", [encoded(forget_word(pull("ann/pc"), "幹事"))]) == saved
    expect ranked("ann/pc") == ""

    restart_after_power_loss()
    expect push("ann/laptop", [use("幹事", 5)]) == saved
    expect ranked("ann/laptop") == ""
    expect tallies_in(pull("ann/laptop")) == "幹事 ann/laptop=5-5"
  })
}

test "uses that the forgetter hadn't seen survive, even if the peer had them" {
  with_server(() => {
    expect push("bob/pc", [use("幹事", 2)]) == saved
    seen = pull("ann/pc")
    expect push("bob/pc", [use("幹事", 3)]) == saved
    expect push("ann/laptop", [use("幹事", 4)]) == saved

    expect push("ann/pc", [encoded(forget_word(seen, "幹事"))]) == saved
    expect ranked("ann/pc") == "幹事 14000 (4, 1)"
  })
}

test "two forgets and a use at once end the same in any order" {
  with_server(() => {
    expect push("bob/pc", [use("幹事", 2)]) == saved
    forget = forget_word(pull("ann/pc"), "幹事")
    replies = simulate(
      only: [],
      () => tasks.all(
        () => push("ann/pc", [encoded(forget)]),
        () => push("cho/pc", [encoded(forget)]),
        () => push("bob/pc", [use("幹事", 3)]),
      ),
    )
    expect replies.0 == saved and replies.1 == saved and replies.2 == saved
    expect tallies_in(pull("ann/pc")) == "幹事 bob/pc=3-2"
  })
}

test "a device can't forget uses that it hasn't been shown" {
  with_server(() => {
    expect push("bob/pc", [use("幹事", 2)]) == saved
    seen = forget_word(pull("ann/pc"), "幹事")
    expect push("bob/pc", [use("幹事", 3), use("漢字", 2)]) == saved
    expect push("ann/laptop", [use("幹事", 2)]) == saved

    for forged in [
      Forget { ..seen, count: 3 },
      Forget { ..seen, count: 3, seen: 2 },
      Forget { ..seen, count: 3, seen: 3 },
      Forget { ..seen, seen: 3 },
      Forget { ..seen, reading: "かんじん" },
      Forget { ..seen, spelling: "漢字" },
      Forget { ..seen, typist: "cho" },
      Forget { ..seen, device: "laptop" },
      Forget { ..seen, receipt: none },
      Forget { ..seen, receipt: some([]) },
      Forget { ..seen, typist: "ann", device: "laptop", receipt: none },
    ] {
      expect code_of(push("ann/pc", [encoded(seen), encoded(forged)])) == "bad_receipt"
    }

    expect ranked("ann/pc") == "幹事 8000 (2, 3), 漢字 4000 (0, 2)"
  })
}

test "a receipt doesn't fit a word that has the same letters, divided differently" {
  with_server(() => {
    expect push("bob/pc", [use("幹 事", 2)]) == saved
    seen = forget_word(pull("ann/pc"), "幹 事")
    forged = Forget { ..seen, reading: "かんじ 幹", spelling: "事" }
    expect code_of(push("ann/pc", [encoded(forged)])) == "bad_receipt"
  })
}

test "a device needs no receipt to forget its own uses, even those it hasn't pushed" {
  with_server(() => {
    own = Forget {
      reading: "かんじ",
      spelling: "幹事",
      typist: "ann",
      device: "pc",
      count: 4,
      receipt: none,
    }

    expect push("ann/pc", [encoded(own), use("幹事", 5)]) == saved
    expect ranked("ann/pc") == "幹事 1000 (1, 0)"
  })
}

// ## Pulling only one's own

test "an own pull has just the typist's habits, as any pull gives them" {
  with_server(() => {
    _ = fill_office()
    own = page_in(ask("ann/laptop", `{"type":"pull","mine":true}`))
    expect tallies_in(own) == "幹事 ann/pc=6, 監事 ann/pc=1" and not own.more

    whole = page_in(ask("ann/pc", each(`{"type":"pull"}`, `{"type":"pull","mine":false}`)))
    expect whole.habits.size == 5
    expect whole.habits.filter(habit => habit.typist == "ann") == own.habits
    expect ranked("ann/laptop") == "監事 9888 (1, 200), 幹事 6888 (6, 20), 感じ 222 (0, 5)"
  })
}

test "own pulls bring a typist's marks, preferences and forgets, and no colleague's changes" {
  with_server(() => {
    _ = fill_office()
    var page = pull_own("ann/laptop")
    changes = [mark_private("病", "やまい"), use("病", 2, "やまい"), prefer("監事", "block", 1)]
    expect push("ann/pc", changes) == saved
    expect push("bob/pc", [use("感じ", 9)]) == saved
    page = pull_own("ann/laptop", page.cursor)
    expect tallies_in(page) == "病 ann/pc=2" and page.habits[0].private
    expect preferences_in(page) == "監事 block@1"
    expect ranked("ann/laptop") == "幹事 12896 (6, 20), 感じ 3103 (0, 9)"
    bobs = pull_own("bob/pc")
    expect tallies_in(bobs) == "監事 bob/pc=200, 感じ bob/pc=9" and bobs.preferences.is_empty()

    anns = forget_word(pull("bob/pc"), "幹事", typist: "ann")
    expect push("bob/pc", [encoded(anns)]) == saved
    expect push("ann/pc", [use("幹事", 8)]) == saved
    page = pull_own("ann/laptop", page.cursor)
    expect tallies_in(page) == "幹事 ann/pc=8-6"
    expect push("ann/laptop", [encoded(forget_word(page, "幹事"))]) == saved
    page = pull_own("ann/laptop", page.cursor)
    expect tallies_in(page) == "幹事 ann/pc=8-8"

    expect push("cho/pc", [mark_private("幹事")]) == saved
    expect is_empty(pull_own("ann/laptop", page.cursor))
    expect ranked("ann/laptop") == "感じ 10000 (0, 9)"
  })
}

test "colleagues' habits take no room in an own page" {
  with_server(() => {
    _ = fill_office()
    for reading in ["あ", "い", "う"] { expect push("bob/pc", first_uses(1_000, reading)) == saved }
    expect push("ann/pc", [use("絵", 1, "え")]) == saved
    var page = pull_own("ann/laptop")
    expect tallies_in(page) == "幹事 ann/pc=6, 監事 ann/pc=1, 絵 ann/pc=1" and not page.more

    for reading in ["お", "か"] { expect push("ann/pc", first_uses(600, reading)) == saved }
    var pulled = List<Text>()
    for size in [500, 500, 200] {
      page = pull_own("ann/laptop", page.cursor)
      expect page.habits.size == size and page.more == (size == 500)
      expect page.withdrawn.is_empty() and page.preferences.is_empty()
      for it in page.habits {
        pulled.push(use(it.spelling, it.tallies[0].uses, it.reading))
      }
    }

    expect pulled == first_uses(600, "お") + first_uses(600, "か")
  })
}

test "a pull for the whole office brings the habits and withdrawals that own pulls left out" {
  with_server(() => {
    _ = fill_office()
    expect pull("ann/pc", pull_own("ann/pc").cursor) == pull("ann/pc")

    before = pull("ann/laptop")
    chos = before.habits.filter(habit => habit.typist == "cho").map(habit => habit.id)
    expect push("bob/pc", [use("感じ", 9)]) == saved
    expect push("cho/pc", [mark_private("幹事")]) == saved
    expect push("ann/pc", [use("幹事", 7)]) == saved
    own = pull_own("ann/laptop", before.cursor)
    expect tallies_in(own) == "幹事 ann/pc=7" and own.withdrawn.is_empty()

    restart_after_crash()
    whole = pull("ann/laptop", pull_own("ann/laptop", own.cursor).cursor)
    expect tallies_in(whole) == "感じ bob/pc=9, 幹事 ann/pc=7" and whole.withdrawn == chos
    expect is_empty(pull("ann/laptop", whole.cursor))
    expect is_empty(pull_own("ann/laptop", whole.cursor))
  })
}

test "an own pull between two of the office's pages sets neither kind of pull back" {
  with_server(() => {
    expect push("bob/pc", first_uses(1_000, "あ")) == saved
    expect push("bob/pc", [use("感じ", 1)]) == saved
    expect push("ann/pc", [use("幹事", 1)]) == saved
    var page = pull_own("ann/laptop")
    expect tallies_in(page) == "幹事 ann/pc=1"
    for first in ["s000", "s500"] {
      page = pull("ann/laptop", page.cursor)
      expect page.habits[0].spelling == first and page.more
      page = pull_own("ann/laptop", page.cursor)
      expect is_empty(page) and not page.more
    }

    expect tallies_in(pull("ann/laptop", page.cursor)) == "感じ bob/pc=1, 幹事 ann/pc=1"
  })
}

test "an own pull loses nothing that's pushed at the same time" {
  with_server(() => {
    cursor = fill_office()
    (first, anns, bobs) = simulate(
      only: [],
      () => tasks.all(
        () => pull_own("ann/laptop", cursor),
        () => push("ann/pc", [use("幹事", 7)]),
        () => push("bob/pc", [use("感じ", 9)]),
      ),
    )
    expect anns == saved and bobs == saved
    second = pull_own("ann/laptop", first.cursor)
    expect tallies_in(first) + tallies_in(second) == "幹事 ann/pc=7"
    expect pull("ann/laptop", second.cursor) == pull("ann/laptop", cursor)
  })
}

test "mine has to be true or false, and is only for a pull" {
  with_server(() => {
    for bad in [
      `{"type":"pull","mine":"yes"}`,
      `{"type":"pull","mine":"true"}`,
      `{"type":"pull","mine":1}`,
      `{"type":"pull","mine":null}`,
      `{"type":"rank","reading":"かんじ","mine":true}`,
      `{"type":"push","changes":[],"mine":true}`,
    ] {
      expect code_of(ask("ann/pc", bad)) == "bad_request"
    }
  })
}

// ## Running out of room

test "with a full disk, a push is refused and reads go on" {
  with_server(() => {
    expect push("ann/pc", [use("寛治", 1)]) == saved
    scenarios.set_disk_fault(:full)
    expect code_of(push("ann/pc", [use("漢字", 1)])) == "unavailable"
    expect ranked("ann/pc") == "寛治 1000 (1, 0)"

    scenarios.set_disk_fault(:ok)
    expect push("ann/pc", [mark_private("寛治")]) == saved
    expect ranked("ann/pc") == "寛治 1000 (1, 0)"
    expect ranked("bob/pc") == ""
  })
}

// ## Drawn offices

test "devices that follow README.md agree with the model, in any order" (
  steps: drawn.Steps,
  seed: u64,
) {
  with_server(() => drawn.play(steps, seed))
}
