// Tests the warnings in a reply to NEXT, and where TOOLS has a shared tool.
import ./sample_shop { ask, plan, two_lathes_with }

// ## CHECK

test "a lathe that goes on reporting a tool that was fetched from it is warned" {
  var shop = two_lathes_with([])
  expect ask(edit shop, "L1", "NEXT X") == "OK 0"
  expect plan(edit shop, "ADD A 9 STEEL X") == "OK 0"
  for _ in 0..2 {
    expect ask(edit shop, "L2", "NEXT -") == "OK 2\nRUN A 9 STEEL 0/3\nLOAD X FROM L1"
    expect plan(edit shop, "TOOLS") == "OK 1\nX L2"
  }

  for _ in 0..2 { expect ask(edit shop, "L1", "NEXT X") == "OK 1\nCHECK X L2" }
  expect plan(edit shop, "TOOLS") == "OK 1\nX L2"
  expect ask(edit shop, "L2", "NEXT X") == "OK 1\nRUN A 9 STEEL 0/3"
  expect ask(edit shop, "L2", "DONE A") == "OK 0"

  expect plan(edit shop, "ADD B 9 STEEL X") == "OK 0"
  expect ask(edit shop, "L1", "NEXT X") == "OK 2\nRUN B 9 STEEL 0/3\nCHECK X L2"
  expect plan(edit shop, "TOOLS") == "OK 1\nX L1"
}

test "a tool whose job is handed back is where it was last seen, and gets no warning there" {
  var shop = two_lathes_with(["B 9 STEEL X"])
  expect ask(edit shop, "L1", "NEXT X") == "OK 1\nRUN B 9 STEEL 0/3"
  expect ask(edit shop, "L1", "DONE B") == "OK 0"
  expect plan(edit shop, "ADD A 9 STEEL X") == "OK 0"
  expect ask(edit shop, "L2", "NEXT -") == "OK 2\nRUN A 9 STEEL 0/3\nLOAD X FROM L1"
  expect ask(edit shop, "L2", "RETURN A") == "OK 0"

  expect plan(edit shop, "TOOLS") == "OK 1\nX L1"
  expect ask(edit shop, "L1", "NEXT X") == "OK 1\nRUN A 9 STEEL 0/3"
}
