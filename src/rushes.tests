// Tests a planner's RUSH, and the UNRUSH that takes it back.
import ./sample_shop { ask, plan, plan_all, two_lathes_with }

test "JOB shows a rush until a planner takes it back" {
  var shop = two_lathes_with(["A 9 STEEL T"])
  for _ in 0..2 { expect plan(edit shop, "rush a") == "OK 0" }
  expect ask(edit shop, "L1", "UNRUSH A") == "ERR not_allowed"
  expect ask(edit shop, "L1", "JOB A") == "OK 2\nA 9 STEEL 0/3 T QUEUED\nRUSHED"

  for _ in 0..2 { expect plan(edit shop, "UNRUSH A") == "OK 0" }
  expect plan(edit shop, "JOB A") == "OK 1\nA 9 STEEL 0/3 T QUEUED"
}

test "a refused RUSH or UNRUSH gets the first reason that applies" {
  var shop = two_lathes_with(["A 9 STEEL T"])
  command = each("RUSH", "UNRUSH")
  expect ask(edit shop, "L1", "{command} A") == "ERR not_allowed"
  expect ask(edit shop, "L1", "NEXT T") == "OK 1\nRUN A 9 STEEL 0/3"
  expect ask(edit shop, "L1", "{command} A") == "ERR not_allowed"
  expect ask(edit shop, "L1", "DONE A") == "OK 0"

  (arguments, to_planner, to_terminal) = each(
    ("", "bad_arguments", "bad_arguments"),
    (" A NOW", "bad_arguments", "bad_arguments"),
    (" - NOW", "bad_arguments", "bad_arguments"),
    (" -", "bad_name", "bad_name"),
    (" Z", "no_such_job", "not_allowed"),
    (" A", "not_queued", "not_allowed"),
  )
  expect plan(edit shop, "{command}{arguments}") == "ERR {to_planner}"
  expect ask(edit shop, "L1", "{command}{arguments}") == "ERR {to_terminal}"
  expect plan(edit shop, "JOB A") == "OK 1\nA 9 STEEL 0/3 T DONE L1"
}

// ## Picking

test "a rushed job goes ahead of easier ones, and older ones get their skips" {
  var shop = two_lathes_with(["A 9 STEEL T", "B 9 STEEL U,V", "C 9 STEEL T"])
  for _ in 0..2 { expect plan(edit shop, "RUSH B") == "OK 0" }
  expect plan(edit shop, "JOB B") == "OK 2\nB 9 STEEL 0/3 U,V QUEUED\nRUSHED"
  expect plan(edit shop, "QUEUE") == "OK 3\nA 9 STEEL 0/3\nB 9 STEEL 0/3\nC 9 STEEL 0/3"

  expect ask(edit shop, "L1", "NEXT T") == "OK 3\nRUN B 9 STEEL 0/3\nLOAD U\nLOAD V"
  expect plan(edit shop, "QUEUE") == "OK 2\nA 9 STEEL 1/3\nC 9 STEEL 0/3"
  expect ask(edit shop, "L1", "DONE B") == "OK 0"
  expect plan(edit shop, "JOB B") == "OK 1\nB 9 STEEL 0/3 U,V DONE L1"
}

test "a rush makes no lathe capable of a job, and takes none off its work" {
  var shop = two_lathes_with(["A 9 STEEL X"])
  expect ask(edit shop, "L1", "NEXT X") == "OK 1\nRUN A 9 STEEL 0/3"
  plan_all(edit shop, [
    "ADD B 9 STEEL T", "ADD C 9 STEEL X", "ADD D 25 STEEL T", "RUSH C", "RUSH D",
  ])

  expect plan(edit shop, "BLOCKED") == "OK 1\nC IN_USE X L1"
  expect ask(edit shop, "L2", "NEXT T") == "OK 1\nRUN B 9 STEEL 0/3"
  expect ask(edit shop, "L1", "NEXT X") == "OK 1\nRUN A 9 STEEL 0/3"
  expect ask(edit shop, "L1", "DONE A") == "OK 0"
  expect ask(edit shop, "L1", "NEXT T") == "OK 2\nRUN C 9 STEEL 0/3\nLOAD X"
}

test "a rush outlasts a decline and a hold, and overrides neither" {
  var shop = two_lathes_with(["A 9 STEEL T 9", "B 9 STEEL U"])
  expect plan(edit shop, "RUSH B") == "OK 0"
  expect ask(edit shop, "L1", "NEXT T") == "OK 2\nRUN B 9 STEEL 0/3\nLOAD U"
  expect ask(edit shop, "L1", "DECLINE B CHATTER") == "OK 0"
  expect plan(edit shop, "HOLD B DRAWING") == "OK 0"
  expect plan(edit shop, "JOB B")
    == "OK 4\nB 9 STEEL 0/3 U QUEUED\nRUSHED\nHELD DRAWING\nDECLINED L1 CHATTER"

  expect ask(edit shop, "L2", "NEXT T") == "OK 1\nRUN A 9 STEEL 1/9"
  expect ask(edit shop, "L2", "RETURN A") == "OK 0"
  expect plan(edit shop, "RELEASE B") == "OK 0"
  expect ask(edit shop, "L1", "NEXT U") == "OK 2\nRUN A 9 STEEL 1/9\nLOAD T"
  expect ask(edit shop, "L1", "RETURN A") == "OK 0"
  expect ask(edit shop, "L2", "NEXT T") == "OK 2\nRUN B 9 STEEL 0/3\nLOAD U"
}

test "an assigned job's rush counts once it's handed back, and goes when it's canceled" {
  var shop = two_lathes_with(["A 9 STEEL U"])
  expect ask(edit shop, "L1", "NEXT U") == "OK 1\nRUN A 9 STEEL 0/3"
  plan_all(edit shop, ["ADD B 9 STEEL T", "RUSH A"])
  expect plan(edit shop, "JOB A") == "OK 2\nA 9 STEEL 0/3 U ASSIGNED L1 1\nRUSHED"
  expect plan(edit shop, "RETURN A 1") == "OK 0"
  expect ask(edit shop, "L2", "NEXT T") == "OK 2\nRUN A 9 STEEL 0/3\nLOAD U"

  expect ask(edit shop, "L2", "RETURN A") == "OK 0"
  plan_all(edit shop, ["CANCEL A", "ADD A 9 STEEL U"])
  expect plan(edit shop, "JOB A") == "OK 1\nA 9 STEEL 0/3 U QUEUED"
  expect ask(edit shop, "L2", "NEXT T") == "OK 1\nRUN B 9 STEEL 0/3"
}

test "a rush reserves no tool" {
  var shop = two_lathes_with(["A 25 STEEL X", "B 9 STEEL X"])
  expect plan(edit shop, "RUSH A") == "OK 0"
  expect plan(edit shop, "BLOCKED") == "OK 0"
  expect ask(edit shop, "L2", "NEXT X") == "OK 1\nRUN B 9 STEEL 0/3"
  expect plan(edit shop, "QUEUE") == "OK 1\nA 25 STEEL 1/3"
  expect plan(edit shop, "BLOCKED") == "OK 1\nA IN_USE X L2"
}

test "the look ahead expects a rushed job before an easier one" {
  var shop = two_lathes_with(["A 9 STEEL R,S", "B 9 STEEL P,W", "C 9 STEEL Q,U,V"])
  expect ask(edit shop, "L1", "NEXT P,Q,R") == "OK 2\nRUN A 9 STEEL 0/3\nSWAP Q S"
  expect plan(edit shop, "RUSH C") == "OK 0"
  expect ask(edit shop, "L1", "NEXT P,Q,R") == "OK 2\nRUN A 9 STEEL 0/3\nSWAP P S"
  expect plan(edit shop, "QUEUE") == "OK 2\nB 9 STEEL 0/3\nC 9 STEEL 0/3"
}

// ## Skip limits

test "a job that's due goes ahead of a rushed one, whichever is older, unless it's held" {
  (older, newer, left) = each(
    ("DUE 9 STEEL U 0", "HOT 9 STEEL T", "HOT 9 STEEL 0/3"),
    ("HOT 9 STEEL T", "DUE 9 STEEL U 0", "HOT 9 STEEL 1/3"),
  )
  var shop = two_lathes_with([older, newer])
  expect plan(edit shop, "RUSH HOT") == "OK 0"
  expect ask(edit shop, "L1", "NEXT T") == "OK 2\nRUN DUE 9 STEEL 0/0\nLOAD U"
  expect plan(edit shop, "QUEUE") == "OK 1\n{left}"

  expect ask(edit shop, "L1", "RETURN DUE") == "OK 0"
  expect plan(edit shop, "HOLD DUE LATER") == "OK 0"
  expect ask(edit shop, "L1", "NEXT T") == "OK 1\nRUN {left}"
}

test "a rushed job that has reused a canceled name still waits for a younger one that's due" {
  var shop = two_lathes_with(["A 9 STEEL U"])
  plan_all(edit shop, ["CANCEL A", "ADD A 9 STEEL U", "RUSH A", "ADD B 9 STEEL T 0"])

  expect ask(edit shop, "L1", "NEXT U") == "OK 2\nRUN B 9 STEEL 0/0\nLOAD T"
  expect plan(edit shop, "QUEUE") == "OK 1\nA 9 STEEL 1/3"
}

test "of two due jobs the older goes first, even if the other is rushed" {
  var shop = two_lathes_with(["A 9 STEEL U 0", "B 9 STEEL T 0"])
  expect plan(edit shop, "RUSH B") == "OK 0"
  expect ask(edit shop, "L1", "NEXT T") == "OK 2\nRUN A 9 STEEL 0/0\nLOAD U"
}

test "one rush after another can't pass a job over more often than its limit" {
  var shop = two_lathes_with(["A 9 STEEL T 1", "B 9 STEEL T", "C 9 STEEL T"])
  plan_all(edit shop, ["RUSH B", "RUSH C"])
  expect ask(edit shop, "L1", "NEXT T") == "OK 1\nRUN B 9 STEEL 0/3"
  expect ask(edit shop, "L2", "NEXT T") == "OK 1\nRUN A 9 STEEL 1/1"
}

test "a due job that the lathe can't run delays a rushed one only by reserving its tool" {
  (tool, reply) = each(("T", "OK 1\nRUN B 9 STEEL 0/3"), ("X", "OK 0"))
  var shop = two_lathes_with(["A 25 STEEL X 0", "B 9 STEEL {tool}"])
  expect plan(edit shop, "RUSH B") == "OK 0"
  expect ask(edit shop, "L2", "NEXT {tool}") == reply
}

test "the look ahead expects a due job before a rushed one" {
  var shop = two_lathes_with(["A 9 STEEL R,S 0", "B 9 STEEL P", "C 9 STEEL Q,U,V 0"])
  expect plan(edit shop, "RUSH B") == "OK 0"
  expect ask(edit shop, "L1", "NEXT P,Q,R") == "OK 2\nRUN A 9 STEEL 0/0\nSWAP P S"
}
