// TOKENS=shelter/NAME:TOKEN,… meals --listen HOST:PORT
//
// A queue of relief meal orders, with a line-based protocol. README.md lists the commands.
import cli
import net
import system
import tasks
import server/config
import server/listener
import server/saved_state
import ./load/load_batch
import ./orders
import ./parties { Party }
import ./route/route_batch
import ./state { database }
import ./talk

// The data is only changed by a command from a connection that has signed in.
claim never uses saved_state.Database.change except [talk.respond]
claim never uses talk.respond except [talk.handle_connection]

// Food is only sent as its share of a batch, so the claims on sharing cover all of it.
claim never uses orders.Order.dispatch except [
  load_batch.load_from_batch,
  route_batch.load_for_stops,
]

data Options is cli.Cli {
  listen: net.Address,  // where clients connect
}

fn read_tokens() -> config.Tokens {
  tokens = config.tokens_from_env("TOKENS")
  if not tokens.names().all(owner => Party.parse(owner) is not none) {
    fail config.exit_error(
      2,
      "each owner in TOKENS has to be shelter/NAME, kitchen/NAME or driver/NAME",
    )
  }

  tokens
}

fn run_listener(address: net.Address, tokens: config.Tokens) {
  has_listened = listener.serve(
    address.host,
    address.port,
    talk.options,
    port => Console.line("listening on {address.line_with_port(port)}"),
    connection => talk.handle_connection(edit connection, tokens),
    talk.send_goodbye,
  )
  if not has_listened { tasks.quit(1) }
}

// The exit code is 2 for a bad setting, 3 if the data is in use, 4 if it's damaged, and 1 for any
// other failure.
fn main() {
  system.private_file_modes()  // so that this machine's other users can't read what it saves
  options = cli.read<Options>("meals")
  tokens = read_tokens()

  // A DIET saves again all the promises of each batch that it had one from, in one change. With
  // enough kitchens, that's more than the store allows by default.
  store_options = saved_state.Options { max_change_bytes: system.no_limit }
  with saved_state.Store = database.open(store_options) {
    database.upkeep().run(() => run_listener(options.listen, tokens))
  }
}
