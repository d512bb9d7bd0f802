import ./sample_shop { ask, plan, shop_with }

// ## Planning

test "the queue lists jobs oldest first" {
  var shop = shop_with(["LATHE L1 3 20 STEEL", "ADD Z 20 STEEL B,A,C", "ADD Y 4.7625 STEEL A 0"])
  expect plan(edit shop, "QUEUE") == "OK 2\nZ 20 STEEL 0/3\nY 4.7625 STEEL 0/0"
  expect plan(edit shop, "JOB Z") == "OK 1\nZ 20 STEEL 0/3 A,B,C QUEUED"
  expect plan(edit shop, "ADD z 5 STEEL A") == "ERR job_exists"

  expect ask(edit shop, "L1", "CANCEL Z") == "ERR not_allowed"
  expect plan(edit shop, "CANCEL Z") == "OK 0"
  expect plan(edit shop, "CANCEL Z") == "ERR no_such_job"
  expect plan(edit shop, "QUEUE") == "OK 1\nY 4.7625 STEEL 0/0"
}

test "a job that no one lathe fits is refused" {
  var shop = shop_with(["LATHE L1 2 20 STEEL", "LATHE L2 3 10 BRASS"])
  needs = each("20.0001 STEEL A", "11 BRASS A", "5 STEEL A,B,C", "5 STEAL A")
  expect plan(edit shop, "ADD J {needs}") == "ERR no_lathe_fits"
}
