// Tests a planner's HOLD, and the RELEASE that lifts it.
import ./sample_shop { ask, plan, two_lathes_with }

test "a held job that's due reserves nothing, and is still due once it's released" {
  var shop = two_lathes_with(["A 9 STEEL X 0", "B 9 STEEL X"])
  expect plan(edit shop, "HOLD A no_bar") == "OK 0"
  expect ask(edit shop, "L1", "NEXT -") == "OK 2\nRUN B 9 STEEL 0/3\nLOAD X"
  expect plan(edit shop, "QUEUE") == "OK 1\nA 9 STEEL 0/0"

  for _ in 0..2 { expect plan(edit shop, "RELEASE A") == "OK 0" }
  expect ask(edit shop, "L1", "DONE B") == "OK 0"
  expect ask(edit shop, "L2", "NEXT -") == "OK 2\nRUN A 9 STEEL 0/0\nLOAD X FROM L1"
}

test "a held job gains no skips, and is left out of the look ahead" {
  var shop = two_lathes_with(["A 9 STEEL P", "B 9 STEEL R,S", "C 9 STEEL Q,U,V"])
  expect plan(edit shop, "HOLD A NO_BAR") == "OK 0"
  expect ask(edit shop, "L1", "NEXT P,Q,R") == "OK 2\nRUN B 9 STEEL 0/3\nSWAP P S"
  expect plan(edit shop, "RELEASE A") == "OK 0"
  expect ask(edit shop, "L1", "NEXT P,Q,R") == "OK 2\nRUN B 9 STEEL 0/3\nSWAP Q S"
  expect plan(edit shop, "QUEUE") == "OK 2\nA 9 STEEL 0/3\nC 9 STEEL 0/3"
}

test "a job that's held while assigned can still be confirmed, which ends the hold" {
  var shop = two_lathes_with(["A 9 STEEL T"])
  expect ask(edit shop, "L1", "NEXT T") == "OK 1\nRUN A 9 STEEL 0/3"
  expect plan(edit shop, "HOLD A WHY") == "OK 1\nASSIGNED L1 1"
  expect plan(edit shop, "JOB A") == "OK 2\nA 9 STEEL 0/3 T ASSIGNED L1 1\nHELD WHY"

  expect ask(edit shop, "L1", "DONE A") == "OK 0"
  expect plan(edit shop, each("HOLD A WHY", "RELEASE A")) == "ERR not_queued"
  expect plan(edit shop, "JOB A") == "OK 1\nA 9 STEEL 0/3 T DONE L1"
}

test "a refused HOLD or RELEASE gets the first reason that applies" {
  var shop = two_lathes_with(["A 9 STEEL T"])
  (line, to_planner, to_terminal) = each(
    ("HOLD A", "bad_arguments", "bad_arguments"),
    ("HOLD - NO BAR", "bad_arguments", "bad_arguments"),
    ("RELEASE", "bad_arguments", "bad_arguments"),
    ("HOLD A -", "bad_name", "bad_name"),
    ("RELEASE -", "bad_name", "bad_name"),
    ("HOLD Z WHY", "no_such_job", "not_allowed"),
    ("RELEASE Z", "no_such_job", "not_allowed"),
  )
  expect plan(edit shop, line) == "ERR {to_planner}"
  expect ask(edit shop, "L1", line) == "ERR {to_terminal}"
  expect ask(edit shop, "L1", "RELEASE A") == "ERR not_allowed"
}
