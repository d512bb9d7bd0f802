// Tests a terminal's DECLINE, and the ways that one is lifted.
import ./sample_shop { ask, plan, two_lathes_with }
import ./shop { LatheName }
import ./state { State }

fn take_and_decline(edit shop: State, lathe: LatheName, job: Str) {
  expect ask(edit shop, lathe, "NEXT -").contains("RUN {job} ")
  expect ask(edit shop, lathe, "DECLINE {job} chatter") == "OK 0"
}

test "a lathe that has declined a job only costs it a skip by taking its shared tool" {
  var shop = two_lathes_with(["A 9 STEEL X 1"])
  expect ask(edit shop, "L1", "NEXT X") == "OK 1\nRUN A 9 STEEL 0/1"
  expect ask(edit shop, "L1", "DECLINE A CHATTER") == "OK 0"

  expect plan(edit shop, "ADD B 9 STEEL T") == "OK 0"
  expect ask(edit shop, "L1", "NEXT T") == "OK 1\nRUN B 9 STEEL 0/3"
  expect ask(edit shop, "L1", "DONE B") == "OK 0"
  expect plan(edit shop, "QUEUE") == "OK 1\nA 9 STEEL 0/1"

  expect plan(edit shop, "ADD C 9 STEEL X") == "OK 0"
  expect ask(edit shop, "L1", "NEXT X") == "OK 1\nRUN C 9 STEEL 0/3"
  expect ask(edit shop, "L1", "DONE C") == "OK 0"

  // A is now due, and L2 could run it.
  expect plan(edit shop, "ADD D 9 STEEL X") == "OK 0"
  expect ask(edit shop, "L1", "NEXT X") == "OK 0"
  expect plan(edit shop, "BLOCKED") == "OK 1\nD RESERVED X A"
  expect plan(edit shop, "RELEASE A L1") == "OK 0"
  expect ask(edit shop, "L1", "NEXT X") == "OK 1\nRUN A 9 STEEL 1/1"
}

test "a job that its only lathe has declined reserves nothing, and gains no skips" {
  limit = each(0, 1)
  var shop = two_lathes_with(["A 25 STEEL X {limit}", "B 9 STEEL X"])
  take_and_decline(edit shop, "L1", "A")
  expect ask(edit shop, each("L1", "L2"), "NEXT X") == "OK 1\nRUN B 9 STEEL 0/3"
  expect plan(edit shop, "QUEUE") == "OK 1\nA 25 STEEL 0/{limit}"
}

test "RELEASE and RETIRE lift only what they name" {
  var shop = two_lathes_with(["A 9 STEEL T"])
  take_and_decline(edit shop, "L2", "A")
  take_and_decline(edit shop, "L1", "A")
  expect plan(edit shop, "HOLD A WHY") == "OK 0"

  (line, left) = each(
    ("RELEASE A", "DECLINED L1 CHATTER\nDECLINED L2 CHATTER"),
    ("RELEASE A L1", "HELD WHY\nDECLINED L2 CHATTER"),
    ("RETIRE L2", "HELD WHY\nDECLINED L1 CHATTER"),
  )
  expect plan(edit shop, line) == "OK 0"
  expect plan(edit shop, "JOB A") == "OK 3\nA 9 STEEL 0/3 T QUEUED\n{left}"
}

test "a lathe has at most 100 declines standing" {
  var shop = two_lathes_with([])
  for i in 1..=101 { expect plan(edit shop, "ADD J{i} 9 STEEL T") == "OK 0" }
  for i in 1..=100 { take_and_decline(edit shop, "L1", "J{i}") }

  expect ask(edit shop, "L1", "NEXT T") == "OK 1\nRUN J101 9 STEEL 0/3"
  expect ask(edit shop, "L1", "DECLINE J101 WHY") == "ERR full"
  expect ask(edit shop, "L1", "DECLINE J101 WHY 101") == "ERR full"
  expect ask(edit shop, "L1", "DECLINE J101 WHY 100") == "ERR not_assigned"
  expect ask(edit shop, "L1", "DECLINE J100 WHY") == "ERR not_assigned"
  expect plan(edit shop, "JOB J101") == "OK 1\nJ101 9 STEEL 0/3 T ASSIGNED L1 101"

  // Another lathe has a count of its own, and taking a job doesn't lower the first one's.
  take_and_decline(edit shop, "L2", "J1")
  expect ask(edit shop, "L2", "NEXT T") == "OK 1\nRUN J2 9 STEEL 0/3"
  expect ask(edit shop, "L1", "DECLINE J101 WHY") == "ERR full"

  expect plan(edit shop, each("CANCEL J1", "DONE J2 103", "RELEASE J2 L1")) == "OK 0"
  expect ask(edit shop, "L1", "DECLINE J101 WHY") == "OK 0"
  expect ask(edit shop, "L1", "NEXT T") == "OK 0"
}

test "a refused DECLINE, or RELEASE of one, gets the first reason that applies" {
  var shop = two_lathes_with(["OLD 9 STEEL T", "A 9 STEEL T", "B 9 STEEL T"])
  expect ask(edit shop, "L2", "NEXT T") == "OK 1\nRUN OLD 9 STEEL 0/3"
  expect ask(edit shop, "L2", "DONE OLD") == "OK 0"
  expect ask(edit shop, "L1", "NEXT T") == "OK 1\nRUN A 9 STEEL 0/3"

  (line, to_planner, to_terminal) = each(
    ("DECLINE -", "bad_arguments", "bad_arguments"),
    ("DECLINE A NO BAR 2", "bad_arguments", "bad_arguments"),
    ("DECLINE A NO BAR", "bad_number", "bad_number"),
    ("DECLINE A -", "bad_name", "bad_name"),
    ("DECLINE Z WHY", "not_allowed", "no_such_job"),
    ("DECLINE A WHY", "not_allowed", "not_assigned"),
    ("DECLINE B WHY", "not_allowed", "not_assigned"),
    ("DECLINE OLD WHY", "not_allowed", "not_assigned"),
    ("RELEASE A L1 L2", "bad_arguments", "bad_arguments"),
    ("RELEASE Z -", "bad_name", "bad_name"),
    ("RELEASE Z L9", "no_such_job", "not_allowed"),
    ("RELEASE OLD L9", "not_queued", "not_allowed"),
    ("RELEASE A L9", "no_such_lathe", "not_allowed"),
  )
  expect plan(edit shop, line) == "ERR {to_planner}"
  expect ask(edit shop, "L2", line) == "ERR {to_terminal}"
}
