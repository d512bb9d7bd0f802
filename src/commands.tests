import tasks
import ./sample_shop { ask, plan, plan_all, shop_with, two_lathes_with }
import ./shop { LatheName }

test "README.md's example runs as shown" {
  var shop = shop_with([
    "LATHE L1 3 32 BRASS,STEEL",
    "ADD SHAFT 25 STEEL TURN,THREAD,KNURL 1",
    "ADD BUSH 12.7 BRASS DRILL,REAM",
    "ADD SPACER 12.7 BRASS DRILL,REAM",
  ])
  expect ask(edit shop, "L1", "NEXT TURN,DRILL,GROOVE")
    == "OK 2\nRUN BUSH 12.7 BRASS 0/3\nSWAP GROOVE REAM"
  expect ask(edit shop, "L1", "JOB BUSH") == "OK 1\nBUSH 12.7 BRASS 0/3 DRILL,REAM ASSIGNED L1 1"
  expect ask(edit shop, "L1", "DONE BUSH 1") == "OK 0"
  expect ask(edit shop, "L1", "NEXT TURN,DRILL,REAM")
    == "OK 3\nRUN SHAFT 25 STEEL 1/1\nSWAP DRILL KNURL\nSWAP REAM THREAD"
}

// ## Planning

test "the queue lists jobs oldest first" {
  var shop = shop_with(["LATHE L1 3 20 STEEL", "ADD Z 20 STEEL B,A,C", "ADD Y 4.7625 STEEL A 0"])
  expect plan(edit shop, "QUEUE") == "OK 2\nZ 20 STEEL 0/3\nY 4.7625 STEEL 0/0"
  expect plan(edit shop, "JOB Z") == "OK 1\nZ 20 STEEL 0/3 A,B,C QUEUED"
  expect plan(edit shop, "ADD z 5 STEEL A") == "ERR job_exists"

  expect ask(edit shop, "L1", "CANCEL Z") == "ERR not_allowed"
  expect plan(edit shop, "CANCEL Z") == "OK 0"
  expect plan(edit shop, "CANCEL Z") == "ERR no_such_job"
  expect plan(edit shop, "QUEUE") == "OK 1\nY 4.7625 STEEL 0/0"
}

test "a repeated ADD is refused until its job is canceled, and then queues it again" {
  var shop = two_lathes_with(["A 9 STEEL U"])
  expect plan(edit shop, "ADD A 9 STEEL U") == "ERR job_exists"
  expect plan(edit shop, "CANCEL A") == "OK 0"
  expect plan(edit shop, "ADD A 9 STEEL U") == "OK 0"
  expect plan(edit shop, "QUEUE") == "OK 1\nA 9 STEEL 0/3"
}

test "a job that no one lathe fits is refused" {
  var shop = shop_with(["LATHE L1 2 20 STEEL", "LATHE L2 3 10 BRASS"])
  needs = each("20.0001 STEEL A", "11 BRASS A", "5 STEEL A,B,C", "5 STEAL A")
  expect plan(edit shop, "ADD J {needs}") == "ERR no_lathe_fits"
}

test "a terminal can't run any of a planner's commands" {
  var shop = shop_with(["LATHE L1 2 20 STEEL", "SHARE X", "ADD J 9 STEEL A"])
  line =
    each("LATHE L1 3 20 STEEL", "RETIRE L1", "SHARE A", "UNSHARE X", "ADD K 9 STEEL A", "CANCEL J")
  expect ask(edit shop, "L1", line) == "ERR not_allowed"
  expect plan(edit shop, line) == "OK 0"
}

// ## Assignments

// Asks for work, and returns the job's name, or "" if there's none.
fn next_job(edit shop: State, lathe: LatheName, mounted: Str) -> Text {
  reply = ask(edit shop, lathe, "NEXT {mounted}")
  match reply.words().list()[..] {
    ["OK", "0"] => ""
    ["OK", _, "RUN", job, ..] => job
    else => panic("NEXT was refused")
  }
}

test "a lathe gets the job with the fewest changes, and the oldest of those" {
  var shop = shop_with([
    "LATHE L1 3 20 STEEL",
    "ADD TWO 10 STEEL C,D",
    "ADD OLDER 10 STEEL A,B,C",
    "ADD NEWER 10 STEEL D",
  ])
  expect next_job(edit shop, "L1", "A,B") == "OLDER"
}

test "a lathe isn't given a job that it doesn't fit" {
  needs = each("20.0001 STEEL A", "5 BRASS A", "5 STEEL A,B,C")
  var shop = shop_with(["LATHE L1 2 20 STEEL", "LATHE L2 3 30 STEEL,BRASS", "ADD J {needs}"])
  expect next_job(edit shop, "L1", "A,B") == ""
  expect next_job(edit shop, "L2", "-") == "J"
}

test "a report has to suit a known lathe" {
  var shop = shop_with(["LATHE L1 2 20 STEEL"])
  expect ask(edit shop, "L1", "NEXT A,B,C") == "ERR too_many_tools"
  expect ask(edit shop, "L2", "NEXT A") == "ERR no_such_lathe"
  expect plan(edit shop, "NEXT A") == "ERR not_allowed"
}

// This is the usual shop, with J1 given out and J2 still queued.
fn shop_with_j1_on_l1() -> State {
  var shop = two_lathes_with(["J1 10 STEEL A", "J2 10 STEEL B"])
  expect next_job(edit shop, "L1", "A") == "J1"
  shop
}

test "a job stays with its lathe" {
  var shop = shop_with_j1_on_l1()
  expect next_job(edit shop, "L1", "B") == "J1"
  expect next_job(edit shop, "L2", "A") == "J2"
  expect ask(edit shop, "L2", "DONE J1") == "ERR not_assigned"
  expect ask(edit shop, "L2", "RETURN J1") == "ERR not_assigned"
  expect plan(edit shop, "CANCEL J1") == "ERR not_queued"
  expect plan(edit shop, "RETIRE L1") == "ERR lathe_busy"
  expect plan(edit shop, "LATHE L1 3 9 STEEL") == "ERR lathe_busy"
  expect plan(edit shop, "LATHES") == "OK 2\nL1 3 32 STEEL J1\nL2 3 20 STEEL J2"
}

test "a lathe can't lose positions until its job ends, though it can be changed in other ways" {
  var shop = two_lathes_with(["A 9 STEEL T"])
  expect ask(edit shop, "L1", "NEXT U,V") == "OK 2\nRUN A 9 STEEL 0/3\nLOAD T"
  expect plan(edit shop, "LATHE L1 2 40 STEEL") == "ERR lathe_busy"
  expect plan(edit shop, "LATHES") == "OK 2\nL1 3 32 STEEL A\nL2 3 20 STEEL -"

  expect plan(edit shop, "LATHE L1 3 12 STEEL") == "OK 0"
  expect plan(edit shop, "LATHE L1 4 32 STEEL") == "OK 0"
  expect plan(edit shop, "LATHE L1 3 32 STEEL") == "ERR lathe_busy"
  expect plan(edit shop, "LATHE L2 2 20 STEEL") == "OK 0"

  expect ask(edit shop, "L1", "RETURN A") == "OK 0"
  expect plan(edit shop, "LATHE L1 2 32 STEEL") == "OK 0"
}

test "a confirmed job is never run again" {
  var shop = shop_with_j1_on_l1()
  for _ in 0..2 { expect ask(edit shop, "L1", "DONE J1") == "OK 0" }
  expect ask(edit shop, "L1", "RETURN J1") == "ERR not_assigned"
  expect plan(edit shop, "ADD J1 10 STEEL A") == "ERR job_exists"
  expect plan(edit shop, "JOB J1") == "OK 1\nJ1 10 STEEL 0/3 A DONE L1"
  expect next_job(edit shop, "L1", "A") == "J2"
}

test "a job that's handed back has its old place" {
  var shop = shop_with_j1_on_l1()
  expect ask(edit shop, "L1", "RETURN J1") == "OK 0"
  expect ask(edit shop, "L1", "DONE J1") == "ERR not_assigned"
  expect plan(edit shop, "QUEUE") == "OK 2\nJ1 10 STEEL 0/3\nJ2 10 STEEL 0/3"
}

test "a planner can stand in for a terminal" {
  var shop = shop_with_j1_on_l1()
  (command, status) = each(("DONE", "DONE L1"), ("RETURN", "QUEUED"))
  expect plan(edit shop, "{command} J1 1") == "OK 0"
  expect plan(edit shop, "JOB J1") == "OK 1\nJ1 10 STEEL 0/3 A {status}"
}

// ## Skips

// Asks for work and confirms it, and returns the job's name.
fn run_job(edit shop: State, lathe: LatheName, mounted: Str) -> Text {
  job = next_job(edit shop, lathe, mounted)
  expect ask(edit shop, lathe, "DONE {job}") == "OK 0"
  job
}

test "an awkward job is passed over exactly as often as its limit allows" {
  limit = each(0..4)
  var shop = shop_with(["LATHE L1 2 20 STEEL", "ADD AWKWARD 10 STEEL C,D {limit}"])
  for i in 0..5 { expect plan(edit shop, "ADD EASY{i} 10 STEEL A") == "OK 0" }
  for i in 0..limit { expect run_job(edit shop, "L1", "A") == "EASY{i}" }
  expect run_job(edit shop, "L1", "A") == "AWKWARD"
}

test "only an older job that the lathe could have run gets a skip, and only one" {
  var shop = shop_with([
    "LATHE L1 2 20 STEEL",
    "LATHE L2 2 40 STEEL",
    "ADD WIDE 30 STEEL A 0",
    "ADD OLDER 10 STEEL B",
    "ADD EASY 10 STEEL A",
    "ADD NEWER 10 STEEL B",
  ])
  for _ in 0..2 { expect next_job(edit shop, "L1", "A") == "EASY" }
  expect plan(edit shop, "QUEUE")
    == "OK 3\nWIDE 30 STEEL 0/0\nOLDER 10 STEEL 1/3\nNEWER 10 STEEL 0/3"
}

test "jobs that reach their limits together go oldest first, and stay due if handed back" {
  var shop = shop_with([
    "LATHE L1 2 20 STEEL",
    "ADD FIRST 10 STEEL B,C 1",
    "ADD SECOND 10 STEEL B 1",
    "ADD EASY1 10 STEEL A",
    "ADD EASY2 10 STEEL A",
  ])
  expect run_job(edit shop, "L1", "A") == "EASY1"
  expect next_job(edit shop, "L1", "A") == "FIRST"
  expect ask(edit shop, "L1", "RETURN FIRST") == "OK 0"
  for job in ["FIRST", "SECOND", "EASY2"] { expect run_job(edit shop, "L1", "A") == job }
}

// ## Swaps

// Asks for work, and returns the tool changes.
fn changes_for(edit shop: State, lathe: LatheName, mounted: Str) -> Text {
  ask(edit shop, lathe, "NEXT {mounted}").lines()[2..].join("; ")
}

test "empty positions are used before a tool comes out" {
  var shop = shop_with(["LATHE L1 3 20 STEEL", "ADD J 10 STEEL C,D"])
  expect ask(edit shop, "L1", "NEXT A,B") == "OK 3\nRUN J 10 STEEL 0/3\nSWAP B C\nLOAD D"

  // Asking again partway through gives what's left to do.
  expect changes_for(edit shop, "L1", "A,C") == "LOAD D"
  expect changes_for(edit shop, "L1", "A,C,D") == ""
}

test "the tool that stays is the one that's likely to be wanted soonest" {
  (older, newer, changes) = each(
    ("10 STEEL A", "10 STEEL E", "SWAP B C"),        // Nothing wants B.
    ("10 STEEL B", "10 STEEL A", "SWAP A C"),        // The older job will go first.
    ("10 STEEL A,E", "10 STEEL B,C", "SWAP A C"),    // The newer needs fewer changes.
    ("10 STEEL A,C", "10 STEEL B,E 0", "SWAP A C"),  // The newer is due.
    ("30 STEEL A", "10 STEEL B,E", "SWAP A C"),      // The older is for another lathe.
  )
  var shop = shop_with([
    "LATHE L1 2 20 STEEL",
    "LATHE L2 2 40 STEEL",
    "ADD NOW 10 STEEL C 0",
    "ADD OLDER {older}",
    "ADD NEWER {newer}",
  ])
  expect changes_for(edit shop, "L1", "A,B") == changes
}

// ## Shared tools

test "a job waits for a shared tool until the job that has it ends" {
  limit = each(0, 3)
  var shop = two_lathes_with(["J1 10 STEEL X {limit}", "J2 10 STEEL x {limit}"])
  expect next_job(edit shop, "L1", "-") == "J1"
  (report, reply) = each(("-", "OK 0"), ("X", "OK 1\nCHECK X L1"))
  expect ask(edit shop, "L2", "NEXT {report}") == reply

  (ending, changes) = each(("DONE", "LOAD X FROM L1"), ("RETURN", "LOAD X"))
  expect ask(edit shop, "L1", "{ending} J1") == "OK 0"
  expect changes_for(edit shop, "L2", "-") == changes
}

test "a shared tool is looked for on the lathe that last reported it" {
  var shop = two_lathes_with([])
  expect plan(edit shop, "SHARE Y") == "OK 0"
  expect next_job(edit shop, "L1", "X,Y") == ""
  expect next_job(edit shop, "L1", "X") == ""
  expect plan(edit shop, "SHARE X") == "OK 0"
  expect plan(edit shop, "TOOLS") == "OK 2\nX L1\nY -"

  expect plan(edit shop, "ADD J 10 STEEL X,Y") == "OK 0"
  for _ in 0..2 {
    expect changes_for(edit shop, "L2", "A,B") == "SWAP B X FROM L1; LOAD Y"
  }
}

test "a tool can't become shared while two lathes are using it" {
  var shop = two_lathes_with(["J1 10 STEEL A", "J2 10 STEEL A"])
  expect next_job(edit shop, "L1", "-") == "J1"
  expect next_job(edit shop, "L2", "-") == "J2"
  expect plan(edit shop, "SHARE A") == "ERR tool_busy"

  expect ask(edit shop, "L2", "RETURN J2") == "OK 0"
  expect plan(edit shop, "SHARE A") == "OK 0"
  expect next_job(edit shop, "L2", "-") == ""

  expect plan(edit shop, "UNSHARE A") == "OK 0"
  expect plan(edit shop, "UNSHARE A") == "ERR not_shared"
  expect next_job(edit shop, "L2", "-") == "J2"
}

test "a shared tool comes out if the job doesn't need it, which counts as a change" {
  var shop = two_lathes_with(["WITHOUT 10 STEEL A", "WITH 10 STEEL X"])
  expect run_job(edit shop, "L1", "A,X") == "WITH"
  expect changes_for(edit shop, "L1", "A,X") == "UNLOAD X"
}

test "younger jobs can't starve one that needs two shared tools by taking turns with them" {
  // Two small lathes take the turns, while L1 is idle.
  var shop =
    two_lathes_with(["BOTH 30 STEEL X,Y 2", "X1 10 STEEL X", "Y1 10 STEEL Y", "X2 10 STEEL X"])
  plan_all(edit shop, ["LATHE L3 3 20 STEEL", "SHARE Y"])
  expect next_job(edit shop, "L2", "X") == "X1"
  expect next_job(edit shop, "L3", "Y") == "Y1"
  expect next_job(edit shop, "L1", "-") == ""

  // BOTH is now due, so X is reserved, even against a younger job that's due too.
  expect ask(edit shop, "L2", "DONE X1") == "OK 0"
  expect plan(edit shop, "ADD YOUNGER 10 STEEL X 0") == "OK 0"
  expect next_job(edit shop, "L2", "X") == ""

  expect ask(edit shop, "L3", "DONE Y1") == "OK 0"
  expect run_job(edit shop, "L1", "-") == "BOTH"
  expect next_job(edit shop, "L2", "-") == "YOUNGER"
}

test "a job that has lost its only lathe reserves nothing" {
  var shop = two_lathes_with(["WIDE 30 STEEL X 0", "NARROW 10 STEEL X"])
  expect next_job(edit shop, "L2", "-") == ""
  expect plan(edit shop, "RETIRE L1") == "OK 0"
  expect next_job(edit shop, "L2", "-") == "NARROW"
  expect plan(edit shop, "QUEUE") == "OK 1\nWIDE 30 STEEL 0/0"
}

test "the look ahead doesn't count on a shared tool that's coming out" {
  var shop = two_lathes_with(["NOW 10 STEEL C,D 0", "LAST 10 STEEL A,X", "SOON 10 STEEL B"])
  expect changes_for(edit shop, "L1", "A,B,X") == "SWAP A C; SWAP X D"
  expect ask(edit shop, "L1", "DONE NOW") == "OK 0"
  expect next_job(edit shop, "L1", "B,C,D") == "SOON"
}

// ## Memory

test "no request needs room for another copy of the queued jobs' tools" {
  tools = List.filled_by(100, i => "T{i.zero_pad(31)}").join(",")
  var shop = shop_with([
    "LATHE L1 100 20 STEEL",
    "LATHE L2 100 20 STEEL",
    "SHARE X",
    "ADD RUNNING 9 STEEL A",
  ])
  expect next_job(edit shop, "L2", "A") == "RUNNING"
  for i in 0..200 { expect plan(edit shop, "ADD J{i} 9 STEEL {tools}") == "OK 0" }
  expect plan(edit shop, "ADD EASY 9 STEEL A") == "OK 0"

  requests: List<(LatheName?, Text)> = [
    ("L1", "NEXT A"),  // This passes over all of the large jobs.
    ("L2", "NEXT A"),
    ("L2", "DONE RUNNING"),
    ("L2", "RETURN RUNNING"),
    (none, "DONE RUNNING 1"),
    (none, "RETURN RUNNING 1"),
    (none, "LATHE L3 1 20 STEEL"),
    (none, "RETIRE L1"),
    (none, "SHARE A"),
    (none, "UNSHARE X"),
    (none, "ADD NEW 9 STEEL A"),
    (none, "CANCEL J0"),
    (none, "HOLD J0 WHY"),
    (none, "RELEASE J0"),
    ("L2", "DECLINE RUNNING WHY"),
    (none, "RELEASE J0 L1"),
    (none, "RUSH J0"),
    (none, "UNRUSH J0"),
    (none, "QUEUE"),
    (none, "BLOCKED"),
    (none, "JOB J0"),
    (none, "LATHES"),
    (none, "TOOLS"),
  ]
  for (terminal, line) in requests {
    // The names of the tools alone take 640 KB.
    reply = tasks.isolated(limits: tasks.Limits { memory: 512 << 10 }, () => {
      var draft = copy shop
      if terminal is some(lathe) { ask(edit draft, lathe, line) } else { plan(edit draft, line) }
    })

    expect reply.starts_with("OK")
  }
}
