// These tests break each rule in `State.rules` on purpose, which the commands never do.
import ./sample_shop { ask, plan, shop_with }

// J0 is done, J1 is on L1, and J2 is queued with one skip. J1 and J2 need the shared tool X.
fn sample_state() -> State {
  var before = shop_with([
    "LATHE L1 2 20 STEEL",
    "LATHE L2 2 20 STEEL",
    "SHARE X",
    "ADD J2 9 STEEL X,A",
    "ADD J1 9 STEEL X",
    "LATHE L0 2 20 BRASS",
    "ADD J0 9 BRASS A",
  ])
  expect ask(edit before, "L0", "NEXT A") == "OK 1\nRUN J0 9 BRASS 0/3"
  expect ask(edit before, "L0", "DONE J0") == "OK 0"
  expect ask(edit before, "L1", "NEXT X") == "OK 1\nRUN J1 9 STEEL 0/3"
  before
}

// Returns the rule that this edit of the sample breaks, if any.
fn broken_rule(make_edit: fn(edit State)) -> Text? {
  rule_broken_since(sample_state(), state => make_edit(edit state))
}

fn rule_broken_since(before: State, make_edit: fn(edit State)) -> Text? {
  var after = copy before, tx = saved_state.fake_tx("", Moment.epoch())
  make_edit(edit after)
  saved_state.run_rules(before, after, edit tx)
  (tx.broken_rule.map(failure => failure.text())).map(line => copy Str(line))
}

// The same, for an edit of one job.
fn rule_broken_by(name: JobName, make_edit: fn(edit Job)) -> Text? {
  broken_rule(state => { expect state.jobs.update(name, job => make_edit(edit job)) })
}

test "an assigned job can't be dropped, moved or finished by another lathe" {
  rule = "a job stays with its lathe until it's confirmed or handed back"
  expect rule_broken_by("J1", job => { job.status = :done("L1") }) == none
  expect rule_broken_by("J1", job => { job.status = :done("L2") }) == rule
  expect rule_broken_by("J1", job => { job.status = :assigned("L2") }) == rule
  expect broken_rule(state => { state.jobs.remove("J1") }) == rule
}

// Returns the rule that's broken by moving J1 to the done jobs, after this edit.
fn rule_broken_by_filing(make_edit: fn(edit Job)) -> Text? {
  broken_rule(state => {
    var job = state.jobs.get("J1") else panic("it's assigned")
    job.status = :done("L1")
    make_edit(edit job)
    state.jobs.remove("J1")
    state.done_jobs.put("J1", job)
  })
}

test "a job is filed just as it was, and only when its lathe is done with it" {
  expect rule_broken_by_filing(_ => {}) == none
  expect rule_broken_by_filing(job => { job.status = :done("L2") })
    == "a job stays with its lathe until it's confirmed or handed back"
  expect rule_broken_by_filing(job => { job.skip_limit = 4 })
    == "a job keeps its needs, its place and its limit"
  expect rule_broken_by_filing(job => { job.skips = 1 })
    == "a job gains one skip at a time, and only while queued"
}

test "a done job can't be forgotten, made up or queued again" {
  rule = "a job is filed once it's done, and stays filed"
  expect broken_rule(state => { state.done_jobs.remove("J0") }) == rule
  name: JobName = each("J1", "NEW")
  expect broken_rule(state => { state.done_jobs.put(name, done_job(state)) }) == rule
  expect broken_rule(state => {
    state.jobs.put("J0", Job { ..done_job(state), status: :queued })
  }) == "a job stays with its lathe until it's confirmed or handed back"
}

fn done_job(state: State) -> DoneJob { state.done_jobs.get("J0") else panic("it's done") }

test "a done job that an older release left in memory is still done" {
  var shop = shop_with(["LATHE L1 2 20 STEEL", "ADD J 9 STEEL A"])
  expect shop.jobs.update("J", job => { job.status = :done("L1") })
  expect ask(edit shop, "L1", "DONE J") == "OK 0"
  expect ask(edit shop, "L1", "NEXT A") == "OK 0"
  expect plan(edit shop, "ADD J 9 STEEL A") == "ERR job_exists"
  expect plan(edit shop, "JOB J") == "OK 1\nJ 9 STEEL 0/3 A DONE L1"
}

// Gives J2 to the lathe under this number, and sets the shop's last number, which was 2.
fn assign_j2(edit state: State, lathe: LatheName, number: Size = 3, last: Size = 3) {
  expect state.jobs.update("J2", job => {
    job.status = :assigned(lathe)
    job.assignment = number
  })

  state.assignments = last
}

fn rule_broken_by_numbering(number: Size, last: Size) -> Text? {
  broken_rule(state => {
    state.shared_tools.remove("X")
    assign_j2(edit state, "L2", number, last)
  })
}

test "an assignment's number can't be changed, used again or left for a later one to use" {
  rule = "an assignment takes a new number, and keeps it"
  expect rule_broken_by_numbering(number: 3, last: 3) == none
  expect rule_broken_by_numbering(number: each(0, 1, 2), last: 3) == rule
  expect rule_broken_by_numbering(number: 3, last: 2) == rule
  expect rule_broken_by("J1", job => { job.assignment = 1 }) == rule
  expect broken_rule(state => { state.assignments = 1 }) == rule
}

// Returns the rule that's broken by giving J2 to L2, after this edit has held or declined it.
fn rule_broken_by_assigning(set_aside: fn(edit Job)) -> Text? {
  var before = sample_state()
  before.shared_tools.remove("X")
  expect before.jobs.update("J2", job => set_aside(edit job))
  rule_broken_since(before, state => assign_j2(edit state, "L2"))
}

test "a job can't be given out while it's held, or to a lathe that has declined it" {
  rule = "a job isn't given out against a hold or a decline"
  expect rule_broken_by_assigning(job => { job.hold = "WHY" }) == rule
  expect rule_broken_by_assigning(job => { job.declines["L2"] = "WHY" }) == rule
  expect rule_broken_by_assigning(job => { job.declines["L1"] = "WHY" }) == none
  expect rule_broken_by("J1", job => { job.hold = "WHY" }) == none
}

test "a second lathe can't be given a shared tool" {
  expect broken_rule(state => assign_j2(edit state, "L2"))
    == "a shared tool is assigned to one lathe at most"
}

test "a job's needs, place and limit can't be changed" {
  rule = "a job keeps its needs, its place and its limit"
  name: JobName = each("J1", "J2")
  expect rule_broken_by(name, job => job.needs.edit_value(needs => { needs.diameter = 8 })) == rule
  expect rule_broken_by(name, job => job.needs.edit_value(needs => { needs.material = "BRASS" }))
    == rule
  expect rule_broken_by(name, job => job.needs.edit_value(needs => { needs.tools = Set() })) == rule
  expect rule_broken_by(name, job => { job.arrival = 7 }) == rule
  expect rule_broken_by(name, job => { job.skip_limit = 4 }) == rule
}

test "a skip can't be taken back, counted twice or given to a job that's running" {
  rule = "a job gains one skip at a time, and only while queued"
  expect rule_broken_by("J2", job => { job.skips = 2 }) == none
  expect rule_broken_by("J2", job => { job.skips = 0 }) == rule
  expect rule_broken_by("J2", job => { job.skips = 3 }) == rule
  expect rule_broken_by("J1", job => { job.skips = 1 }) == rule
}

// Returns the rule that's broken by adding a job, and setting the count of those that have arrived.
fn rule_broken_by_adding(arrival: Int, arrivals: Int, skips: Size = 0) -> Text? {
  broken_rule(state => {
    needs = Needs { diameter: 9, material: "STEEL", tools: Set() }
    state.jobs.put("NEW", Job { needs: Frozen.of(needs), arrival, skip_limit: 3, skips })
    state.arrivals = arrivals
  })
}

test "a new job can't jump the queue, or let a later one do so" {
  rule = "a new job joins the back of the queue"
  expect rule_broken_by_adding(arrival: 4, arrivals: 4) == none
  expect rule_broken_by_adding(arrival: 0, arrivals: 4) == rule
  expect rule_broken_by_adding(arrival: 4, arrivals: 3) == rule
  expect broken_rule(state => { state.arrivals = 0 }) == rule
  expect rule_broken_by_adding(arrival: 4, arrivals: 4, skips: 3)
    == "a job gains one skip at a time, and only while queued"
}

test "a job can't be put on a lathe that doesn't exist, or that doesn't fit it" {
  lathe: LatheName = each("SMALL", "UNKNOWN")
  rule = broken_rule(state => {
    state.shared_tools.remove("X")
    state.lathes.put("SMALL", Lathe {
      positions: 1,
      max_diameter: 20,
      materials: Set.of(["STEEL"]),
    })

    assign_j2(edit state, lathe)
  })

  expect rule == "an assigned job is on a lathe that fits it"
}

fn rule_broken_by_lathe(name: LatheName, make_edit: fn(edit Lathe)) -> Text? {
  broken_rule(state => {
    expect state.lathes.update(name, lathe => make_edit(edit lathe))
  })
}

test "a lathe can't be removed from under its job, or stop fitting it" {
  rule = "an assigned job is on a lathe that fits it"
  expect broken_rule(state => { state.lathes.remove("L2") }) == none
  expect broken_rule(state => { state.lathes.remove("L1") }) == rule
  expect rule_broken_by_lathe("L1", lathe => { lathe.max_diameter = 9 }) == none
  expect rule_broken_by_lathe("L1", lathe => { lathe.max_diameter = 8 }) == rule
  expect rule_broken_by_lathe("L1", lathe => { lathe.materials = Set() }) == rule
}

test "only an idle lathe can lose positions, even if a busy one's job would still fit" {
  expect rule_broken_by_lathe("L1", lathe => { lathe.positions = 1 })
    == "a lathe loses no positions while it has a job"
  expect rule_broken_by_lathe("L1", lathe => { lathe.positions = 3 }) == none
  expect rule_broken_by_lathe("L2", lathe => { lathe.positions = 1 }) == none
}
