// dictionary --listen HOST:PORT
//
// The peer that an office's computers share their typing habits through. README.md has its settings
// and its protocol.
import cli
import net
import settings
import system
import tasks
import server/config
import server/listener
import server/saved_state
import ./names { Device }
import ./state { database }
import ./talk

data Options is cli.Cli {
  listen: net.Address,  // where devices connect
}

fn read_tokens() -> config.Tokens {
  tokens = config.tokens_from_env("TOKENS")
  if tokens.names().any(name => Device.parse(name) is none) {
    fail settings.invalid("TOKENS", "each name must be TYPIST/DEVICE, such as ann/laptop")
  }

  tokens
}

fn serve(address: net.Address, tokens: config.Tokens) {
  has_listened = listener.serve(
    address.host,
    address.port,
    talk.options,
    port => Console.line("listening on {address.line_with_port(port)}"),
    connection => talk.handle_connection(edit connection, tokens),
    talk.send_goodbye,
  )
  if not has_listened { tasks.quit(1) }
}

fn main() {
  system.private_file_modes()  // so that this machine's other users can't read what it saves
  options = cli.read<Options>("dictionary")
  tokens = read_tokens()
  with saved_state.Store = database.open() {
    database.upkeep().run(() => serve(options.listen, tokens))
  }
}
