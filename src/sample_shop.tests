// Helpers that send lines of the protocol to a State, with no server.
import server/saved_state
import ./access { Caller }
import ./commands
import ./protocol
import ./replies
import ./shop { LatheName }
import ./state { State }

// Returns a shop in which a planner has sent these lines.
pub fn shop_with(lines: [Str]) -> State {
  var state = State.new()
  plan_all(edit state, lines)
  state
}

// Returns the usual shop, with these jobs and the shared tool X. L1 and L2 each have three
// positions, and only L1 takes bars over 20 mm.
pub fn two_lathes_with(jobs: [Str]) -> State {
  var state = shop_with(["LATHE L1 3 32 STEEL", "LATHE L2 3 20 STEEL", "SHARE X"])
  for job in jobs { expect plan(edit state, "ADD {job}") == "OK 0" }

  state
}

// Sends a planner's lines, each of which has to be accepted.
pub fn plan_all(edit state: State, lines: [Str]) {
  for line in lines { expect plan(edit state, line) == "OK 0" }
}

pub fn plan(edit state: State, line: Str) -> Text { send(edit state, :planner, line) }

pub fn ask(edit state: State, lathe: LatheName, line: Str) -> Text {
  send(edit state, :terminal(lathe), line)
}

// Like the store, this discards a change that fails, and checks the rules after one that doesn't.
fn send(edit state: State, caller: Caller, line: Str) -> Text {
  var draft = copy state, tx = saved_state.fake_tx("", Moment.epoch())
  reply = respond(edit draft, caller, line) catch reason { return replies.rejected(reason) }
  saved_state.run_rules(state, draft, edit tx)
  expect tx.broken_rule == none
  state = draft
  reply
}

fn respond(edit state: State, caller: Caller, line: Str) -> Text {
  match protocol.parse(caller.lathe(), line) {
    :query(query) => commands.answer(state, query)
    :command(command) => commands.run(edit state, caller, command)
  }
}
