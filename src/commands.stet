// Carries out requests, and returns their replies. Nothing here waits.
import ./protocol { Command, Query }
import ./replies
import ./state { State }

pub fn run(edit state: State, command: Command) -> Text {
  match command {
    :set_lathe(name, lathe) => state.set_lathe(name, lathe)
    :retire(lathe) => state.retire_lathe(lathe)
  }

  replies.ok()
}

pub fn answer(state: State, query: Query) -> Text {
  lines = match query {
    :lathes => state.lathes.all().map(row => replies.lathe_line(row.key(), row.value()))
  }

  replies.ok(lines)
}
