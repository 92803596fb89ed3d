// Handles one connection. A write gets its reply only once it's safely on disk, and a read sees
// only what's on disk.
import error
import net
import server/auth_throttle
import server/config
import server/listener
import server/rules
import server/slots
import server/store
import ./commands
import ./parties { Party }
import ./protocol
import ./queries
import ./rejection { Rejection }
import ./state { database }

const max_line_size = 1_024

// So that one party can't take all of the listener's connections.
const per_party = slots.Limit { name: "connections", max_per_key: 100 }

pub const options: listener.Options = listener.Options {
  idle_timeout: 10m,
  request_read_timeout: 1m,
  shutdown_timeout: 4s,
  files_per_connection: 0,
}

pub fn handle_connection(edit connection: listener.Connection, tokens: config.Tokens) {
  // Each request is made as the party that signed in on this connection.
  claim before respond(sender, _) { last sign_in returned signed_in and signed_in == sender }

  party = sign_in(edit connection, tokens) else return
  served = slots.try_run(per_party, party.word(), () => serve(edit connection, party))
  if served is none { connection.send("ERR busy\n") }
}

fn serve(edit connection: listener.Connection, party: Party) {
  connection.send("OK {party.word()}\n")
  loop {
    line = next_line(edit connection)
    reply = respond(party, line) catch e {
      match e {
        // The client may be speaking another protocol, so its later lines mustn't run as commands.
        Rejection(:unknown) => return connection.send("ERR unknown\n")
        Rejection(reason) => "ERR {reason.name}"
        error.Error(failure) => {
          Log.line("the store failed: {failure}")
          "ERR down"
        }
      }
    }

    connection.send("{reply}\n")
  }
}

fn next_line(edit connection: listener.Connection) -> List<u8> {
  connection.mark_idle()  // A shutdown doesn't wait for a connection that is between requests.
  connection.read_line(max_line_size)
}

// Reads the connection's first line. If that doesn't sign anyone in, it says why and returns none.
fn sign_in(edit connection: listener.Connection, tokens: config.Tokens) -> Party? {
  claim if succeeds and result is some(party) {
    any auth_throttle.verify_token_text(_, _, _) returned outcome {
      outcome is :valid(owner) and Party.parse(owner) == party
    }
  }

  outcome: auth_throttle.Outcome<Text> = match protocol.parse_hello(next_line(edit connection)) {
    some(token) => auth_throttle.verify_token_text(connection.socket, token, tokens)
    none => :invalid
  }

  match outcome {
    :valid(owner) => return Party.parse(owner) else panic("main has checked each token's owner")
    :invalid => connection.send("ERR token\n")
    :try_later => connection.send("ERR busy\n")
  }

  none
}

fn respond(party: Party, line: [u8]) -> Text {
  claim before commands.run(_, sender, _) { sender == party }
  claim before queries.run(_, sender, _) { sender == party }

  match protocol.parse(line) {
    :query(query) => store.read_state(database.state(), state => queries.run(state, party, query))
    :command(command) =>
      database.change(rules.no_caller(), (state, _) => commands.run(edit state, party, command))
  }
}

pub fn send_goodbye(socket: net.Conn, reason: listener.EndReason) {
  match reason {
    :full => _ = Net.write(socket, "ERR busy\n")
    :too_long => _ = Net.write(socket, "ERR long\n")
    :draining | :idle | :stopped(_) | :closed | :aborted => {}
  }
}
