// lathe-queue --listen HOST:PORT [--data DIR]
//
// A work queue that gives each lathe the job that needs the fewest tool changes. README.md
// describes the protocol.
import cli
import net
import system
import tasks
import server/listener
import server/saved_state
import server/saved_state_disk
import ./access { Tokens }
import ./state { database }
import ./talk

data Options is cli.Cli {
  listen: net.Address,  // where planners and terminals connect
  data: cli.File?,      // the folder that holds the queue (data by default)
}

fn main() {
  system.private_file_modes()  // so that this machine's other users can't read what it saves
  options = cli.read<Options>("lathe-queue")
  tokens = Tokens.from_env()
  folder: Path = options.data?.path() else "data"
  with saved_state.Store = saved_state_disk.open_in(database, folder) {
    database.upkeep().run(() => serve(options.listen, tokens))
  }
}

fn serve(address: net.Address, tokens: Tokens) {
  has_listened = listener.serve(
    address.host,
    address.port,
    talk.options,
    port => Console.line("listening on {address.line_with_port(port)}"),
    connection => talk.handle_connection(edit connection, tokens),
    talk.send_goodbye,
  )
  if not has_listened { tasks.quit(1) }
}
