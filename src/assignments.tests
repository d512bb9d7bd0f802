// Tests that a planner's DONE or RETURN ends the assignment that was meant, and no other.
import ./sample_shop { ask, plan, shop_with }
import ./shop { LatheName }
import ./state { State }

// A needs the shared tool X.
fn shop_with_a_on_l1() -> State {
  var shop = shop_with([
    "LATHE L1 4 32 STEEL",
    "LATHE L2 4 32 STEEL",
    "LATHE L3 4 32 STEEL",
    "SHARE X",
    "ADD A 9 STEEL X",
  ])
  take_a(edit shop, "L1")
  shop
}

fn take_a(edit shop: State, lathe: LatheName) {
  expect ask(edit shop, lathe, "NEXT -") == "OK 2\nRUN A 9 STEEL 0/3\nLOAD X"
}

// Returns what JOB says after the job's tools.
fn status(edit shop: State, job: Str) -> Text {
  plan(edit shop, "JOB {job}").lines()[1].words().list()[5..].join(" ")
}

// Returns a planner's line for the job's present assignment, with whatever JOB shows after the
// lathe.
fn line_to_end(edit shop: State, command: Str, job: Str) -> Text {
  "{command} {job} {status(edit shop, job).words().list()[2..].join(" ")}"
}

test "a planner's late request leaves a job with the lathe that has since taken it" {
  var shop = shop_with_a_on_l1()
  hand_back = line_to_end(edit shop, "RETURN", "A")
  late = line_to_end(edit shop, each("RETURN", "DONE"), "A")
  expect plan(edit shop, hand_back) == "OK 0"
  take_a(edit shop, "L2")

  expect plan(edit shop, late) == "ERR not_assigned"
  expect ask(edit shop, "L3", "NEXT -") == "OK 0"
  expect ask(edit shop, "L2", "DONE A") == "OK 0"
}
