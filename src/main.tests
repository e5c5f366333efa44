// Runs the real main on a simulated network, disk and clock, and tests its connections. The tests
// of each other rule are in a file of their own, in end_to_end/.
import server/scenarios { checkpoint, send_sigterm, start, stored_rows, write_bytes }
import ./scene {
  code_of, encoded, forget_word, hello, pull, push, push_line, ranked, saved, token_of, use,
}

with scenarios

pub const devices: List<Text> = ["ann/pc", "ann/laptop", "bob/pc", "cho/pc"]

pub const new_name = "ann/pc2"  // for Ann's pc, once it has been reset

fn tokens_setting(names: [Text]) -> Text {
  "TOKENS=" + names.map(device => "{device}:{token_of(device)}").join(",")
}

pub fn with_server(scene: fn()) {
  scenarios.run(
    main,
    settings: [
      "--listen",
      "127.0.0.1:8090",
      tokens_setting(devices + [new_name]),
      "RECEIPT_KEY=a-key-for-signing-receipts",
    ],
    scene,
  )
}

// ## Signing in

test "a token says which device is calling" {
  with_server(() => {
    reply = write_bytes("a", "{hello(token_of("ann/laptop"))}\n", 1s)
    expect reply.bytes() == `{"type":"welcome","typist":"ann","device":"laptop"}` + "\n"
  })
}

test "nothing is done for a caller without a good token" {
  with_server(() => {
    for (first, code) in [(hello("guess"), "bad_token"), (push_line([]), "bad_request")] {
      reply = write_bytes(code, "{first}\n{push_line([use("漢字", 1)])}\n", 1s)
      expect code_of(reply.bytes().utf8_lossy()) == code
      expect reply.is_closed()
    }

    expect stored_rows("dictionary.habits").is_empty()
  })
}

test "a retired device can't sign in, and its uses count until they're forgotten" {
  with_server(() => {
    expect push("ann/laptop", [use("幹事", 5)]) == saved
    start([tokens_setting(devices.filter(device => device != "ann/laptop"))])
    reply = write_bytes("a", "{hello(token_of("ann/laptop"))}\n", 1s)
    expect code_of(reply.bytes().utf8_lossy()) == "bad_token"
    expect ranked("ann/pc") == "幹事 5000 (5, 0)"

    expect push("ann/pc", [encoded(forget_word(pull("ann/pc"), "幹事"))]) == saved
    expect ranked("ann/pc") == ""
  })
}

test "a hello may be 1,000 bytes long, but not 1,100" {
  with_server(() => {
    good = hello(token_of("ann/pc"))
    short = write_bytes("a", "{good.pad_end(1_000)}\n", 1s)
    expect short.bytes() == `{"type":"welcome","typist":"ann","device":"pc"}` + "\n"
    long = write_bytes("b", "{good.pad_end(1_100)}\n", 1s)
    expect code_of(long.bytes().utf8_lossy()) == "bad_request"
  })
}

// ## Closing

// Signs in and sends `rest`. The peer has to close the connection after `limit`, with no reply.
fn expect_closed_after(limit: Duration, device: Str, rest: Str) {
  expect write_bytes(device, "{hello(token_of(device))}\n", 1s).contains("welcome")
  before = write_bytes(device, rest, limit - 2s)
  expect before.bytes().is_empty() and not before.is_closed()
  after = write_bytes(device, "", 4s)
  expect after.bytes().is_empty() and after.is_closed()
}

test "an idle connection is closed after five minutes" {
  with_server(() => expect_closed_after(5m, "ann/pc", ""))
}

test "a push that lacks its newline isn't saved, and its connection is closed after a minute" {
  with_server(() => {
    expect_closed_after(1m, "bob/pc", push_line([use("漢字", 1)]))
    expect stored_rows("dictionary.habits").is_empty()
  })
}

test "a shutdown doesn't wait for an idle device" {
  with_server(() => {
    _ = write_bytes("a", "{hello(token_of("ann/pc"))}\n", 1s)
    since = checkpoint()
    send_sigterm()
    expect since.exit_codes() == [0]
    expect checkpoint().at - since.at < 1000
  })
}
