// Runs the real main on a simulated network, disk and clock, and tests its connections. The tests
// of each other rule are in a file of their own, in end_to_end/.
import server/scenarios { checkpoint, send_sigterm, stored_rows, write_bytes }
import ./scene { code_of, hello, push_line, token_of, use }

with scenarios

pub const devices: List<Text> = ["ann/pc", "ann/laptop", "bob/pc", "cho/pc"]

pub const new_name = "ann/pc2"  // for Ann's pc, once it has been reset

pub fn with_server(scene: fn()) {
  tokens = (devices + [new_name]).map(device => "{device}:{token_of(device)}").join(",")
  scenarios.run(
    main,
    settings: [
      "--listen",
      "127.0.0.1:8090",
      "TOKENS={tokens}",
      "RECEIPT_KEY=a-key-for-signing-receipts",
    ],
    scene,
  )
}

// ## Connections

test "a token says which device is calling" {
  with_server(() => {
    reply = write_bytes("a", "{hello(token_of("ann/laptop"))}\n", 1s)
    expect reply.bytes() == `{"type":"welcome","typist":"ann","device":"laptop"}` + "\n"
  })
}

test "nothing is done for a caller without a good token" {
  with_server(() => {
    for (first, code) in [(hello("guess"), "bad_token"), (push_line([]), "bad_request")] {
      reply = write_bytes(code, "{first}\n{push_line([use("漢字", 1)])}\n", 1s)
      expect code_of(reply.bytes().utf8_lossy()) == code
      expect reply.is_closed()
    }

    expect stored_rows("dictionary.habits").is_empty()
  })
}

test "a shutdown doesn't wait for an idle device" {
  with_server(() => {
    _ = write_bytes("a", "{hello(token_of("ann/pc"))}\n", 1s)
    since = checkpoint()
    send_sigterm()
    expect since.exit_codes() == [0]
    expect checkpoint().at - since.at < 1000
  })
}
