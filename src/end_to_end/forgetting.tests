// A forget cancels the uses that its device had seen, for good, and no others.
import tasks
import server/scenarios { start }
import ../main { with_server }
import ../protocol { Forget }
import ../scene {
  code_of, encoded, forget_word, is_empty, pull, push, ranked, restart_after_power_loss, saved,
  tallies_in, use,
}

with scenarios

// ## What a forget cancels

test "forgotten uses don't return when an old laptop reconnects" {
  with_server(() => {
    expect push("ann/laptop", [use("幹事", 5)]) == saved
    expect push("ann/pc", [encoded(forget_word(pull("ann/pc"), "幹事"))]) == saved
    expect ranked("ann/pc") == ""

    restart_after_power_loss()
    expect push("ann/laptop", [use("幹事", 5)]) == saved
    expect ranked("ann/laptop") == ""
    expect tallies_in(pull("ann/laptop")) == "幹事 ann/laptop=5-5"
  })
}

test "uses that the forgetter hadn't seen survive, even if the peer had them" {
  with_server(() => {
    expect push("bob/pc", [use("幹事", 2)]) == saved
    seen = pull("ann/pc")
    expect push("bob/pc", [use("幹事", 3)]) == saved
    expect push("ann/laptop", [use("幹事", 4)]) == saved

    expect push("ann/pc", [encoded(forget_word(seen, "幹事"))]) == saved
    expect ranked("ann/pc") == "幹事 14000 (4, 1)"
  })
}

test "two forgets and a use at once end the same in any order" {
  with_server(() => {
    expect push("bob/pc", [use("幹事", 2)]) == saved
    forget = forget_word(pull("ann/pc"), "幹事")
    replies = simulate(
      only: [],
      () => tasks.all(
        () => push("ann/pc", [encoded(forget)]),
        () => push("cho/pc", [encoded(forget)]),
        () => push("bob/pc", [use("幹事", 3)]),
      ),
    )
    expect replies.0 == saved and replies.1 == saved and replies.2 == saved
    expect tallies_in(pull("ann/pc")) == "幹事 bob/pc=3-2"
  })
}

// ## Receipts

test "a device can't forget uses that it hasn't been shown" {
  with_server(() => {
    expect push("bob/pc", [use("幹事", 2)]) == saved
    seen = forget_word(pull("ann/pc"), "幹事")
    expect push("bob/pc", [use("幹事", 3), use("漢字", 2)]) == saved
    expect push("ann/laptop", [use("幹事", 2)]) == saved

    for forged in [
      Forget { ..seen, count: 3 },
      Forget { ..seen, count: 3, seen: 2 },
      Forget { ..seen, count: 3, seen: 3 },
      Forget { ..seen, seen: 3 },
      Forget { ..seen, reading: "かんじん" },
      Forget { ..seen, spelling: "漢字" },
      Forget { ..seen, typist: "cho" },
      Forget { ..seen, device: "laptop" },
      Forget { ..seen, receipt: none },
      Forget { ..seen, receipt: some([]) },
      Forget { ..seen, typist: "ann", device: "laptop", receipt: none },
    ] {
      expect code_of(push("ann/pc", [encoded(seen), encoded(forged)])) == "bad_receipt"
    }

    expect ranked("ann/pc") == "幹事 8000 (2, 3), 漢字 4000 (0, 2)"
  })
}

test "a receipt doesn't fit a word that has the same letters, divided differently" {
  with_server(() => {
    expect push("bob/pc", [use("幹 事", 2)]) == saved
    seen = forget_word(pull("ann/pc"), "幹 事")
    forged = Forget { ..seen, reading: "かんじ 幹", spelling: "事" }
    expect code_of(push("ann/pc", [encoded(forged)])) == "bad_receipt"
  })
}

test "a device needs no receipt to forget its own uses, even those it hasn't pushed" {
  with_server(() => {
    own = Forget {
      reading: "かんじ",
      spelling: "幹事",
      typist: "ann",
      device: "pc",
      count: 4,
      receipt: none,
    }

    expect push("ann/pc", [encoded(own), use("幹事", 5)]) == saved
    expect ranked("ann/pc") == "幹事 1000 (1, 0)"
  })
}

test "a new RECEIPT_KEY voids the old receipts, and leaves cursors and ids good" {
  with_server(() => {
    expect push("ann/pc", [use("幹事", 3)]) == saved
    before = pull("bob/pc")

    start(["RECEIPT_KEY=another-key-for-signing-receipts"])
    expect code_of(push("bob/pc", [encoded(forget_word(before, "幹事"))])) == "bad_receipt"
    expect is_empty(pull("bob/pc", before.cursor))

    after = pull("bob/pc")
    expect tallies_in(after) == "幹事 ann/pc=3" and after.habits[0].id == before.habits[0].id
    expect push("bob/pc", [encoded(forget_word(after, "幹事"))]) == saved
    expect ranked("ann/pc") == ""
  })
}
