// Tests a planner's RUSH, and the UNRUSH that takes it back.
import ./sample_shop { ask, plan, two_lathes_with }

test "JOB shows a rush until a planner takes it back" {
  var shop = two_lathes_with(["A 9 STEEL T"])
  for _ in 0..2 { expect plan(edit shop, "rush a") == "OK 0" }
  expect ask(edit shop, "L1", "UNRUSH A") == "ERR not_allowed"
  expect ask(edit shop, "L1", "JOB A") == "OK 2\nA 9 STEEL 0/3 T QUEUED\nRUSHED"

  for _ in 0..2 { expect plan(edit shop, "UNRUSH A") == "OK 0" }
  expect plan(edit shop, "JOB A") == "OK 1\nA 9 STEEL 0/3 T QUEUED"
}

test "a refused RUSH or UNRUSH gets the first reason that applies" {
  var shop = two_lathes_with(["A 9 STEEL T"])
  command = each("RUSH", "UNRUSH")
  expect ask(edit shop, "L1", "{command} A") == "ERR not_allowed"
  expect ask(edit shop, "L1", "NEXT T") == "OK 1\nRUN A 9 STEEL 0/3"
  expect ask(edit shop, "L1", "{command} A") == "ERR not_allowed"
  expect ask(edit shop, "L1", "DONE A") == "OK 0"

  (arguments, to_planner, to_terminal) = each(
    ("", "bad_arguments", "bad_arguments"),
    (" A NOW", "bad_arguments", "bad_arguments"),
    (" - NOW", "bad_arguments", "bad_arguments"),
    (" -", "bad_name", "bad_name"),
    (" Z", "no_such_job", "not_allowed"),
    (" A", "not_queued", "not_allowed"),
  )
  expect plan(edit shop, "{command}{arguments}") == "ERR {to_planner}"
  expect ask(edit shop, "L1", "{command}{arguments}") == "ERR {to_terminal}"
  expect plan(edit shop, "JOB A") == "OK 1\nA 9 STEEL 0/3 T DONE L1"
}
