// These tests run the real main on a simulated network, disk and clock.
import tasks
import server/scenarios { checkpoint, send_sigterm, stored_rows, write_bytes }
import ./devices as drawn
import ./protocol { Forget }
import ./scene {
  ask, code_of, encoded, forget_word, hello, mark_private, pull, push, push_line, ranked,
  restart_after_power_loss, saved, tallies_in, token_of, use,
}

with scenarios

pub const devices: List<Text> = ["ann/pc", "ann/laptop", "bob/pc", "cho/pc"]

pub const new_name = "ann/pc2"  // for Ann's pc, once it has been reset

pub fn with_server(scene: fn()) {
  tokens = (devices + [new_name]).map(device => "{device}:{token_of(device)}").join(",")
  scenarios.run(
    main,
    settings: [
      "--listen",
      "127.0.0.1:8090",
      "TOKENS={tokens}",
      "RECEIPT_KEY=a-key-for-signing-receipts",
    ],
    scene,
  )
}

// ## Connections

test "a token says which device is calling" {
  with_server(() => {
    reply = write_bytes("a", "{hello(token_of("ann/laptop"))}\n", 1s)
    expect reply.bytes() == `{"type":"welcome","typist":"ann","device":"laptop"}` + "\n"
  })
}

test "nothing is done for a caller without a good token" {
  with_server(() => {
    for (first, code) in [(hello("guess"), "bad_token"), (push_line([]), "bad_request")] {
      reply = write_bytes(code, "{first}\n{push_line([use("漢字", 1)])}\n", 1s)
      expect code_of(reply.bytes().utf8_lossy()) == code
      expect reply.is_closed()
    }

    expect stored_rows("dictionary.habits").is_empty()
  })
}

test "a bad change refuses its whole push, and the requests behind it" {
  with_server(() => {
    for bad in [use("漢字", -1), use("漢字", 1_000_000_001), use("", 1), `{"type":"use"}`, "x"] {
      lines = "{push_line([use("感じ", 1), bad])}\n{push_line([use("幹事", 1)])}"
      expect code_of(ask("ann/pc", lines)) == "bad_request"
    }

    expect stored_rows("dictionary.habits").is_empty()
  })
}

test "a shutdown doesn't wait for an idle device" {
  with_server(() => {
    _ = write_bytes("a", "{hello(token_of("ann/pc"))}\n", 1s)
    since = checkpoint()
    send_sigterm()
    expect since.exit_codes() == [0]
    expect checkpoint().at - since.at < 1000
  })
}

// ## Pushing

test "a confirmed push survives a power failure" {
  with_server(() => {
    expect push("ann/pc", [use("漢字", 3), use("感じ", 1)]) == saved
    restart_after_power_loss()
    expect ranked("ann/pc") == "漢字 3000 (3, 0), 感じ 1000 (1, 0)"
  })
}

test "devices that push at once lose nothing" {
  with_server(() => {
    replies = simulate(only: [], () => tasks.map(devices, device => push(device, [use("漢字", 2)])))
    expect replies.all(reply => reply == saved)
    expect ranked("ann/pc") == "漢字 14000 (4, 4)"
  })
}

// ## Forgetting

test "forgotten uses don't return when an old laptop reconnects" {
  with_server(() => {
    expect push("ann/laptop", [use("幹事", 5)]) == saved
    expect push("ann/pc", [encoded(forget_word(pull("ann/pc"), "幹事"))]) == saved
    expect ranked("ann/pc") == ""

    restart_after_power_loss()
    expect push("ann/laptop", [use("幹事", 5)]) == saved
    expect ranked("ann/laptop") == ""
    expect tallies_in(pull("ann/laptop")) == "幹事 ann/laptop=5-5"
  })
}

test "uses that the forgetter hadn't seen survive, even if the peer had them" {
  with_server(() => {
    expect push("bob/pc", [use("幹事", 2)]) == saved
    seen = pull("ann/pc")
    expect push("bob/pc", [use("幹事", 3)]) == saved
    expect push("ann/laptop", [use("幹事", 4)]) == saved

    expect push("ann/pc", [encoded(forget_word(seen, "幹事"))]) == saved
    expect ranked("ann/pc") == "幹事 14000 (4, 1)"
  })
}

test "two forgets and a use at once end the same in any order" {
  with_server(() => {
    expect push("bob/pc", [use("幹事", 2)]) == saved
    forget = forget_word(pull("ann/pc"), "幹事")
    replies = simulate(
      only: [],
      () => tasks.all(
        () => push("ann/pc", [encoded(forget)]),
        () => push("cho/pc", [encoded(forget)]),
        () => push("bob/pc", [use("幹事", 3)]),
      ),
    )
    expect replies.0 == saved and replies.1 == saved and replies.2 == saved
    expect tallies_in(pull("ann/pc")) == "幹事 bob/pc=3-2"
  })
}

test "a device can't forget uses that it hasn't been shown" {
  with_server(() => {
    expect push("bob/pc", [use("幹事", 2)]) == saved
    seen = forget_word(pull("ann/pc"), "幹事")
    expect push("bob/pc", [use("幹事", 3), use("漢字", 2)]) == saved
    expect push("ann/laptop", [use("幹事", 2)]) == saved

    for forged in [
      Forget { ..seen, count: 3 },
      Forget { ..seen, count: 3, seen: 2 },
      Forget { ..seen, count: 3, seen: 3 },
      Forget { ..seen, seen: 3 },
      Forget { ..seen, reading: "かんじん" },
      Forget { ..seen, spelling: "漢字" },
      Forget { ..seen, typist: "cho" },
      Forget { ..seen, device: "laptop" },
      Forget { ..seen, receipt: none },
      Forget { ..seen, receipt: some([]) },
      Forget { ..seen, typist: "ann", device: "laptop", receipt: none },
    ] {
      expect code_of(push("ann/pc", [encoded(seen), encoded(forged)])) == "bad_receipt"
    }

    expect ranked("ann/pc") == "幹事 8000 (2, 3), 漢字 4000 (0, 2)"
  })
}

test "a receipt doesn't fit a word that has the same letters, divided differently" {
  with_server(() => {
    expect push("bob/pc", [use("幹 事", 2)]) == saved
    seen = forget_word(pull("ann/pc"), "幹 事")
    forged = Forget { ..seen, reading: "かんじ 幹", spelling: "事" }
    expect code_of(push("ann/pc", [encoded(forged)])) == "bad_receipt"
  })
}

test "a device needs no receipt to forget its own uses, even those it hasn't pushed" {
  with_server(() => {
    own = Forget {
      reading: "かんじ",
      spelling: "幹事",
      typist: "ann",
      device: "pc",
      count: 4,
      receipt: none,
    }

    expect push("ann/pc", [encoded(own), use("幹事", 5)]) == saved
    expect ranked("ann/pc") == "幹事 1000 (1, 0)"
  })
}

// ## Running out of room

test "with a full disk, a push is refused and reads go on" {
  with_server(() => {
    expect push("ann/pc", [use("寛治", 1)]) == saved
    scenarios.set_disk_fault(:full)
    expect code_of(push("ann/pc", [use("漢字", 1)])) == "unavailable"
    expect ranked("ann/pc") == "寛治 1000 (1, 0)"

    scenarios.set_disk_fault(:ok)
    expect push("ann/pc", [mark_private("寛治")]) == saved
    expect ranked("ann/pc") == "寛治 1000 (1, 0)"
    expect ranked("bob/pc") == ""
  })
}

// ## Drawn offices

test "devices that follow README.md agree with the model, in any order" (
  steps: drawn.Steps,
  seed: u64,
) {
  with_server(() => drawn.play(steps, seed))
}
