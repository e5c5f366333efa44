// dictionary --listen HOST:PORT [--certificate FILE --key FILE]
//
// The peer that an office's computers share their typing habits through. README.md has its settings
// and its protocol.
import cli
import net
import settings
import system
import tasks
import tls
import server/config
import server/listener
import server/rules
import server/saved_state
import ./cursors
import ./names { Device }
import ./receipts { Signer }
import ./requests
import ./state { database }
import ./talk { Secrets }

data Options is cli.Cli {
  listen: net.Address,     // where devices connect
  certificate: cli.File?,  // a TLS certificate chain, in PEM
  key: cli.File?,          // its private key
}

fn read_tokens() -> config.Tokens {
  tokens = config.tokens_from_env("TOKENS")
  if tokens.names().any(name => Device.parse(name) is none) {
    fail settings.invalid("TOKENS", "each name must be TYPIST/DEVICE, such as ann/laptop")
  }

  tokens
}

fn read_identity(options: Options) -> tls.Identity? {
  match (options.certificate, options.key) {
    (some(certificate), some(key)) => config.load_identity(certificate.path(), key.path())
    (none, none) => none
    else => fail settings.invalid("--certificate and --key", "have to be given together")
  }
}

// Every cursor needs the first run's secret. Later runs are recorded by their pushes, so a restart
// saves nothing, and works however full the peer is.
fn record_first_run(run: cursors.Secret) {
  database.change(rules.no_caller(), (state, tx) => {
    tx.allow_when_full()  // The data may be from an earlier version.
    state.runs.record(run, state.dictionary.latest)
  })
}

fn serve(address: net.Address, secrets: Secrets) {
  // A connection has no way to the saved data that the claims about requests don't cover.
  claim never uses saved_state.Store except [requests.answer]
  claim never uses requests.answer except [talk.converse]

  has_listened = listener.serve(
    address.host,
    address.port,
    talk.options,
    port => Console.line("listening on {address.line_with_port(port)}"),
    connection => talk.handle_connection(edit connection, secrets),
    talk.send_goodbye,
  )
  if not has_listened { tasks.quit(1) }
}

fn main() {
  system.private_file_modes()  // so that this machine's other users can't read what it saves
  options = cli.read<Options>("dictionary")
  secrets = Secrets {
    tokens: read_tokens(),
    signer: Signer.from_env(),
    identity: read_identity(options),
    run: cursors.new_secret(),
  }

  with saved_state.Store = database.open() {
    if database.state().runs.is_empty() { record_first_run(secrets.run) }
    database.upkeep().run(() => serve(options.listen, secrets))
  }
}
