// Handles one connection: it signs the device in, and then answers each line.
import net
import tls
import server/auth_throttle
import server/config
import server/listener
import ./cursors { Secret }
import ./names { Device }
import ./protocol { Greeting, Refusal, Reply, Request, Welcome }
import ./receipts { Signer }
import ./requests

const max_greeting_size = 1_024
const max_request_size = 4 << 20  // A full push fits, even if all of its text is escaped.

pub const options: listener.Options = listener.Options {
  idle_timeout: 5m,
  request_read_timeout: 60s,
  shutdown_timeout: 4s,
  files_per_connection: 0,
  memory_per_connection: 1 << 20,
}

// What the operator has configured, and the secret that's drawn for this run of the program.
pub data Secrets { tokens: config.Tokens, signer: Signer, identity: tls.Identity?, run: Secret }

// Any refusal ends the connection, since the requests behind it may rely on the one that failed.
pub fn handle_connection(edit connection: listener.Connection, secrets: Secrets) {
  converse(edit connection, secrets) catch Refusal(refusal) {
    connection.send(Reply.error(refusal).line())
  }
}

fn converse(edit connection: listener.Connection, secrets: Secrets) {
  // Every request is carried out as the device that signed in on this connection.
  claim before requests.answer(caller: device) {
    any sign_in returned signed_in { signed_in == device }
  }

  if secrets.identity is some(identity) {
    connection.start_tls(socket => Tls.accept(socket, identity, [], none) is :secured)
  }

  caller = sign_in(edit connection, secrets.tokens)
  connection.send(Reply.welcome(Welcome { typist: caller.typist, device: caller.name }).line())
  loop {
    request = protocol.decode<Request>(next_line(edit connection, max_request_size))
    connection.send(requests.answer(secrets.signer, secrets.run, caller, request).line())
  }
}

fn sign_in(edit connection: listener.Connection, tokens: config.Tokens) -> Device {
  // It's the device that the token's check named.
  claim if succeeds {
    any auth_throttle.verify_token_text returned :valid(name) { Device.parse(name) == result }
  }

  :hello(hello) = protocol.decode<Greeting>(next_line(edit connection, max_greeting_size))
  match auth_throttle.verify_token_text(connection.socket, hello.token, tokens) {
    :valid(name) => Device.parse(name) else panic("main has checked the tokens' names")
    :invalid => fail Refusal { code: :bad_token, message: "no device has that token" }
    :try_later => fail Refusal { code: :unavailable, message: "too many wrong tokens" }
  }
}

fn next_line(edit connection: listener.Connection, max_size: Int) -> List<u8> {
  connection.mark_idle()  // A shutdown doesn't wait for a connection that is between requests.
  connection.read_line(max_size)
}

// The listener calls this whenever a connection ends, unless handle_connection returned normally.
pub fn send_goodbye(socket: net.Conn, reason: listener.EndReason) {
  refusal = match reason {
    :full => Refusal { code: :unavailable, message: "the peer is busy" }
    :too_long => Refusal { code: :bad_request, message: "the line is too long" }
    :draining | :idle | :stopped(_) | :closed | :aborted => return
  }

  _ = Net.write(socket, Reply.error(refusal).line())
}
