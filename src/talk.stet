// Handles one connection. A command gets its reply only once its change is on disk.
import error
import net
import server/listener
import server/rules
import server/store
import ./access { Caller, Tokens }
import ./commands
import ./protocol
import ./rejection { Rejection }
import ./replies
import ./state { database }

pub const options: listener.Options = listener.Options {
  request_read_timeout: 30s,
  shutdown_timeout: 4s,
  files_per_connection: 0,
}

pub fn handle_connection(edit connection: listener.Connection, tokens: Tokens) {
  first_line = read_request(edit connection)
  caller = tokens.sign_in(connection.socket, first_line) catch reason {
    return connection.send("{replies.rejected(reason)}\n")
  }

  connection.send("{replies.ok()}\n")
  loop {
    line = read_request(edit connection)
    reply = respond(caller, line) catch e {
      match e {
        // The client may be speaking another protocol, so its later lines mustn't run as commands.
        Rejection(:unknown_command) => return connection.send("ERR unknown_command\n")
        Rejection(reason) => replies.rejected(reason)
        error.Error(failure) => {
          Log.line("can't save a change: {failure}")
          if failure.had_no_effect() { "ERR not_saved" } else { "ERR maybe_saved" }
        }
      }
    }

    connection.send("{reply}\n")
    connection.flush()  // or it would be held back while the client's next request is saved
  }
}

fn read_request(edit connection: listener.Connection) -> List<u8> {
  connection.mark_idle()  // A shutdown doesn't wait for a connection that is between requests.
  connection.read_line(protocol.max_line_size)
}

fn respond(caller: Caller, line: [u8]) -> Text {
  match protocol.parse(caller.lathe(), line) {
    :query(query) => store.read_state(
      database.state(),
      state => commands.answer(state, query),
    ) catch error.Error(failure) {
      Log.line("can't read a job: {failure}")
      fail Rejection.try_later
    }
    :command(command) =>
      database.change(rules.no_caller(), (state, _) => commands.run(edit state, caller, command))
  }
}

pub fn send_goodbye(socket: net.Conn, reason: listener.EndReason) {
  match reason {
    :full => _ = Net.write(socket, "ERR try_later\n")
    :too_long => _ = Net.write(socket, "ERR line_too_long\n")
    :draining | :idle | :stopped(_) | :closed | :aborted => {}
  }
}
