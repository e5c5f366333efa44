// These tests run the real main on a simulated network, disk and clock.
import json
import server/scenarios { checkpoint, power_loss, send_sigterm, start, stored_rows, write_bytes }

with scenarios

const devices: List<Text> = ["ann/pc", "ann/laptop", "bob/pc", "cho/pc"]
const saved = `{"type":"saved"}`

fn token_of(device: Str) -> Text { "the-secret-token-of-{device}" }

fn with_server(scene: fn()) {
  tokens = devices.map(device => "{device}:{token_of(device)}").join(",")
  scenarios.run(main, settings: ["--listen", "127.0.0.1:8090", "TOKENS={tokens}"], scene)
}

fn hello(token: Str) -> Text {
  json.object().put("type", "hello").put("token", token).finish()
}

// Connects as the device, sends the lines, and returns the replies that follow the welcome.
fn ask(device: Str, lines: Str) -> Text {
  reply = scenarios.write_bytes_until(
    device,
    "{hello(token_of(device))}\n{lines}\n",
    10s,
    so_far => so_far.bytes().count(byte => byte == '\n') > lines.lines().size,
  )
  scenarios.close(device)
  (_, rest) = reply.bytes().utf8_lossy().cut('\n')
  (rest else "").trim_end()
}

fn push_line(changes: [Text]) -> Text { `{"type":"push","changes":[` + changes.join(",") + "]}" }

fn push(device: Str, changes: [Text]) -> Text { ask(device, push_line(changes)) }

fn change(kind: Str, spelling: Str) -> json.Writer {
  json.object().put("type", kind).put("reading", "かんじ").put("spelling", spelling)
}

fn use(spelling: Str, count: Int) -> Text { change("use", spelling).put("count", count).finish() }

fn code_of(reply: Str) -> Text { json.parse(reply).at("code").text() }

// ## Connections

test "a token says which device is calling" {
  with_server(() => {
    reply = write_bytes("a", "{hello(token_of("ann/laptop"))}\n", 1s)
    expect reply.bytes() == `{"type":"welcome","typist":"ann","device":"laptop"}` + "\n"
  })
}

test "nothing is done for a caller without a good token" {
  with_server(() => {
    for (first, code) in [(hello("guess"), "bad_token"), (push_line([]), "bad_request")] {
      reply = write_bytes(code, "{first}\n{push_line([use("漢字", 1)])}\n", 1s)
      expect code_of(reply.bytes().utf8_lossy()) == code
      expect reply.is_closed()
    }

    expect stored_rows("dictionary.habits").is_empty()
  })
}

test "a bad change refuses its whole push, and the requests behind it" {
  with_server(() => {
    for bad in [use("漢字", -1), use("漢字", 1_000_000_001), use("", 1), `{"type":"use"}`, "x"] {
      lines = "{push_line([use("感じ", 1), bad])}\n{push_line([use("幹事", 1)])}"
      expect code_of(ask("ann/pc", lines)) == "bad_request"
    }

    expect stored_rows("dictionary.habits").is_empty()
  })
}

test "a shutdown doesn't wait for an idle device" {
  with_server(() => {
    _ = write_bytes("a", "{hello(token_of("ann/pc"))}\n", 1s)
    since = checkpoint()
    send_sigterm()
    expect since.exit_codes() == [0]
    expect checkpoint().at - since.at < 1000
  })
}

// ## Pushing

test "a confirmed push survives a power failure" {
  with_server(() => {
    expect push("ann/pc", [use("漢字", 3), use("感じ", 1)]) == saved
    power_loss()
    start([])
    expect stored_rows("dictionary.habits").size == 2
  })
}
