import ./sample_shop { ask, plan, plan_all, shop_with, two_lathes_with }

test "a job is listed while it's held, or its shared tool is reserved or in use" {
  var shop = two_lathes_with(["A 9 STEEL X 0", "B 9 STEEL X"])
  expect plan(edit shop, "BLOCKED") == "OK 1\nB RESERVED X A"
  expect plan(edit shop, "HOLD A no_bar") == "OK 0"
  expect plan(edit shop, "BLOCKED") == "OK 1\nA HELD NO_BAR"
  expect ask(edit shop, "L1", "NEXT -") == "OK 2\nRUN B 9 STEEL 0/3\nLOAD X"
  expect plan(edit shop, "QUEUE") == "OK 1\nA 9 STEEL 0/0"

  for _ in 0..2 { expect plan(edit shop, "RELEASE A") == "OK 0" }
  expect ask(edit shop, "L2", "BLOCKED") == "OK 1\nA IN_USE X L1"
  expect ask(edit shop, "L1", "DONE B") == "OK 0"
  expect plan(edit shop, "BLOCKED") == "OK 0"
  expect ask(edit shop, "L2", "NEXT -") == "OK 2\nRUN A 9 STEEL 0/0\nLOAD X FROM L1"
}

test "a job that its only lathe has declined is listed so until that lathe is retired" {
  var shop = two_lathes_with(["A 25 STEEL X 0", "B 9 STEEL X"])
  expect ask(edit shop, "L1", "NEXT X") == "OK 1\nRUN A 25 STEEL 0/0"
  expect ask(edit shop, "L1", "DECLINE A COLLET") == "OK 0"
  expect plan(edit shop, "BLOCKED") == "OK 1\nA DECLINED"
  expect plan(edit shop, "HOLD A DRAWING") == "OK 0"
  expect plan(edit shop, "JOB A")
    == "OK 3\nA 25 STEEL 0/0 X QUEUED\nHELD DRAWING\nDECLINED L1 COLLET"

  plan_all(edit shop, ["RELEASE A", "LATHE L1 4 32 STEEL"])
  expect plan(edit shop, "BLOCKED") == "OK 1\nA DECLINED"
  expect plan(edit shop, "RETIRE L1") == "OK 0"
  expect plan(edit shop, "BLOCKED") == "OK 1\nA NO_LATHE"
  expect plan(edit shop, "LATHE L1 3 32 STEEL") == "OK 0"
  expect plan(edit shop, "BLOCKED") == "OK 1\nB RESERVED X A"
}

test "a held job keeps its tool until it's declined, and then waits for a lathe that may take it" {
  var shop = two_lathes_with(["A 25 STEEL X"])
  expect ask(edit shop, "L1", "NEXT X") == "OK 1\nRUN A 25 STEEL 0/3"
  expect plan(edit shop, "HOLD A DRAWING") == "OK 1\nASSIGNED L1 1"
  expect plan(edit shop, "ADD B 9 STEEL X") == "OK 0"
  expect plan(edit shop, "BLOCKED") == "OK 1\nB IN_USE X L1"

  expect ask(edit shop, "L1", "DECLINE A CHATTER 1") == "OK 0"
  expect plan(edit shop, "BLOCKED") == "OK 1\nA HELD DRAWING"
  expect plan(edit shop, "RELEASE A") == "OK 0"
  expect plan(edit shop, "BLOCKED") == "OK 1\nA DECLINED"

  expect plan(edit shop, "LATHE L2 3 25 STEEL") == "OK 0"
  expect plan(edit shop, "BLOCKED") == "OK 0"
  expect ask(edit shop, "L2", "NEXT -") == "OK 2\nRUN A 25 STEEL 0/3\nLOAD X FROM L1"
}

test "a line names the first tool in TOOLS and its oldest reserver, but any in use comes first" {
  var shop = shop_with([
    "LATHE L1 3 20 STEEL",
    "SHARE T9",
    "SHARE T10",
    "SHARE T1_",
    "ADD Z 9 STEEL T9 0",
    "ADD Y 9 STEEL T1_,T10 0",
    "ADD B 9 STEEL T10 0",
    "ADD A 9 STEEL T9,T1_,T10",
  ])
  expect plan(edit shop, "TOOLS") == "OK 3\nT10 -\nT1_ -\nT9 -"
  expect plan(edit shop, "BLOCKED") == "OK 2\nB RESERVED T10 Y\nA RESERVED T10 Y"

  // Y then only waits for the busy lathe.
  expect ask(edit shop, "L1", "NEXT T9") == "OK 1\nRUN Z 9 STEEL 0/0"
  expect plan(edit shop, "BLOCKED") == "OK 2\nB RESERVED T10 Y\nA IN_USE T9 L1"
}
