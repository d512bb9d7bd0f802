// Compares the real shop with a plain model of the rules in README.md and NOTES.md, over a random
// day's work. The model sees only the protocol's text, and says exactly what each reply should be.
import random
import ./sample_shop { ask, plan }
import ./shop { LatheName }
import ./state { State }

// ## The model

data Machine { name: Text, positions: Int, diameter: Int, materials: List<Text> }

data Order {
  name: Text,
  diameter: Int,
  material: Text,
  tools: List<Text>,
  limit: Int,
  skips: Int = 0,
  lathe: Text? = none,
  hold: Text? = none,
  is_rushed: Bool = false,
}

data Decline { job: Text, lathe: Text, reason: Text }

data Model {
  machines: List<Machine> = [],
  orders: List<Order> = [],  // queued or assigned, oldest first
  finished: List<Order> = [],
  given_out: List<Text> = [],  // the job of each assignment that has been made, in order
  declines: List<Decline> = [],
  shared_tools: List<Text> = [],
  last_seen: Map<Text, Text> = Map(),  // the lathe that each shared tool was left on
}

fn Machine.fits(self, order: Order) -> Bool {
  order.diameter <= @diameter and order.tools.size <= @positions and @materials.has(order.material)
}

fn Order.is_due(self) -> Bool { @skips == @limit }

fn Order.line(self) -> Text { "{@name} {@diameter} {@material} {@skips}/{@limit}" }

fn listing(lines: [Text]) -> Text { "OK {lines.size}{lines.map(line => "\n{line}").join("")}" }

fn Model.order_on(self, lathe: Str) -> Order? { @orders.first_where(order => order.lathe == lathe) }

// Returns the job's place in `orders`, if it's queued or assigned.
fn Model.find_unfinished(self, job: Str) -> Int? { @orders.find_where(order => order.name == job) }

// This is the reply to a command that needs an unfinished job, and names one that isn't.
fn Model.refusal_of(self, job: Str) -> Text {
  if @finished.any(order => order.name == job) { "ERR not_queued" } else { "ERR no_such_job" }
}

fn Model.number_of(self, job: Str) -> Int {
  1 + (@given_out.find_last_where(name => name == job) else panic("it has been given out"))
}

fn Model.queued(self) -> List<Order> { @orders.filter(order => order.lathe is none) }

fn Model.counts_as_fitting(self, machine: Machine, order: Order) -> Bool {
  machine.fits(order)
    and not @declines.any(decline => decline.job == order.name and decline.lathe == machine.name)
}

fn Model.has_machine_for(self, order: Order) -> Bool {
  @machines.any(machine => @counts_as_fitting(machine, order))
}

fn Model.set_lathe(edit self, machine: Machine) -> Text {
  if @order_on(machine.name) is some(order) {
    shrinks = @machines.any(was => was.name == machine.name and was.positions > machine.positions)
    if shrinks or not machine.fits(order) { return "ERR lathe_busy" }
  }

  @machines.retain(other => other.name != machine.name)
  @machines.push(machine)
  "OK 0"
}

fn Model.retire(edit self, lathe: Str) -> Text {
  at = @machines.find_where(machine => machine.name == lathe) else return "ERR no_such_lathe"
  if @order_on(lathe) is not none { return "ERR lathe_busy" }
  _ = @machines.remove(at)
  @declines.retain(decline => decline.lathe != lathe)
  "OK 0"
}

fn Model.share(edit self, tool: Text) -> Text {
  users = @orders.count(order => order.lathe is not none and order.tools.has(tool))
  if users > 1 { return "ERR tool_busy" }
  _ = @shared_tools.push_unique(tool)
  "OK 0"
}

fn Model.unshare(edit self, tool: Text) -> Text {
  at = @shared_tools.find(tool) else return "ERR not_shared"
  _ = @shared_tools.remove(at)
  _ = @last_seen.swap_remove(tool)
  "OK 0"
}

fn Model.add(edit self, order: Order) -> Text {
  if @details(order.name) != "ERR no_such_job" { return "ERR job_exists" }
  if not @has_machine_for(order) { return "ERR no_lathe_fits" }
  @orders.push(order)
  "OK 0"
}

fn Model.cancel(edit self, job: Str) -> Text {
  at = @find_unfinished(job) else return @refusal_of(job)
  if @orders[at].lathe is not none { return "ERR not_queued" }
  _ = @orders.remove(at)
  @declines.retain(decline => decline.job != job)
  "OK 0"
}

// This is RELEASE if `reason` is none.
fn Model.hold(edit self, job: Str, reason: Text?) -> Text {
  at = @find_unfinished(job) else return @refusal_of(job)
  @orders[at].hold = reason
  if reason is not none and @orders[at].lathe is some(lathe) {
    return "OK 1\nASSIGNED {lathe} {@number_of(job)}"
  }

  "OK 0"
}

fn Model.decline(edit self, lathe: Text, job: Str, reason: Text, number: Int?) -> Text {
  reply = @end(lathe, "RETURN", job, number)
  if reply == "OK 0" { @declines.push(Decline { job, lathe, reason }) }
  reply
}

fn Model.lift_decline(edit self, job: Str, lathe: Str) -> Text {
  if @find_unfinished(job) is none { return @refusal_of(job) }
  if not @machines.any(machine => machine.name == lathe) { return "ERR no_such_lathe" }
  @declines.retain(decline => decline.job != job or decline.lathe != lathe)
  "OK 0"
}

// `command` is RUSH or UNRUSH, and `terminal` is none for a planner.
fn Model.rush(edit self, terminal: Text?, command: Str, job: Str) -> Text {
  if terminal is not none { return "ERR not_allowed" }
  at = @find_unfinished(job) else return @refusal_of(job)
  @orders[at].is_rushed = command == "RUSH"
  "OK 0"
}

// `command` is DONE or RETURN, and `terminal` is none for a planner.
fn Model.end(edit self, terminal: Text?, command: Str, job: Str, number: Int?) -> Text {
  if terminal is none and number is none { return "ERR bad_arguments" }
  if @finished.first_where(order => order.name == job) is some(order) {
    is_repeat = command == "DONE" and (terminal is none or terminal == order.lathe)
    return if is_repeat { "OK 0" } else { "ERR not_assigned" }
  }

  at = @find_unfinished(job) else return "ERR no_such_job"
  lathe = @orders[at].lathe else return "ERR not_assigned"
  if terminal is not none and terminal != lathe { return "ERR not_assigned" }
  if number is some(named) and named != @number_of(job) { return "ERR not_assigned" }
  if command == "DONE" {
    order = @orders.remove(at)
    @see(lathe, order.tools)
    @declines.retain(decline => decline.job != job)
    @finished.push(Order { ..order, hold: none, is_rushed: false })
  } else {
    @orders[at].lathe = none
  }

  "OK 0"
}

fn Model.see(edit self, lathe: Text, tools: [Text]) {
  @last_seen.retain((_, place) => place != lathe)
  for tool in tools {
    if @shared_tools.has(tool) { @last_seen[tool] = lathe }
  }
}

// Returns the lathe that TOOLS names for a shared tool.
fn Model.place_of(self, tool: Text) -> Text? {
  user = @orders.first_where(order => order.lathe is not none and order.tools.has(tool))
  user?.lathe else @last_seen.get(tool)
}

fn Model.next(edit self, lathe: Text, mounted: [Text]) -> Text {
  machine = @machines.first_where(other => other.name == lathe) else return "ERR no_such_lathe"
  if mounted.size > machine.positions { return "ERR too_many_tools" }

  var checks = List<Text>()
  for tool in @shared_tools.sorted() {
    if mounted.has(tool) and @place_of(tool) is some(other) and other != lathe {
      checks.push("CHECK {tool} {other}")
    }
  }

  @see(lathe, mounted)
  if @order_on(lathe) is none { @assign(machine, mounted) }

  order = @order_on(lathe) else return listing(checks)
  var lines: List<Text> = ["RUN {order.line()}"]
  if order.hold is some(reason) { lines.push("HELD {reason}") }
  listing(lines + checks + @instructions(machine, mounted, order))
}

fn Model.compete(self, a: Order, b: Order) -> Bool {
  @shared_tools.any(tool => a.tools.has(tool) and b.tools.has(tool))
}

// Whether `older` is waiting for a shared tool that `order` needs too.
fn Model.waits_behind(self, older: Order, order: Order) -> Bool {
  older.lathe is none and older.hold is none and @has_machine_for(older) and @compete(older, order)
}

fn Model.can_start(self, machine: Machine, at: Int) -> Bool {
  order = @orders[at]
  order.lathe is none
    and order.hold is none
    and @counts_as_fitting(machine, order)
    and not @orders.any(other => other.lathe is not none and @compete(order, other))
    and not @orders[..at].any(older => older.is_due() and @waits_behind(older, order))
}

fn Model.changes(self, order: Order, mounted: [Text]) -> Int {
  going_in = order.tools.count(tool => not mounted.has(tool))
  coming_out = @shared_tools.count(tool => mounted.has(tool) and not order.tools.has(tool))
  max(going_in, coming_out)
}

fn Model.assign(edit self, machine: Machine, mounted: [Text]) {
  possible = List.filled_by(@orders.size, at => at).filter(at => @can_start(machine, at))
  due = possible.filter(at => @orders[at].is_due())
  rushed = possible.filter(at => @orders[at].is_rushed)
  easiest_first = possible.sorted_by(at => @changes(@orders[at], mounted))
  chosen: Int = (due + rushed + easiest_first).first() else return
  for at in 0..chosen {
    if possible.has(at) or @waits_behind(@orders[at], @orders[chosen]) { @orders[at].skips += 1 }
  }

  @orders[chosen].lathe = machine.name
  @given_out.push(@orders[chosen].name)
}

// Fills the turret with the job's tools, and then with mounted ones as later jobs call for them.
fn Model.turret_for(self, machine: Machine, mounted: [Text], order: Order) -> List<Text> {
  spare = mounted.filter(tool => not @shared_tools.has(tool) and not order.tools.has(tool)).sorted()
  at_hand = spare + order.tools
  open = @queued().filter(other => other.hold is none and @counts_as_fitting(machine, other))
  later = open.filter(other => other.is_due())
    + open.filter(other => other.is_rushed)
    + open.sorted_by(other => @changes(other, at_hand))

  var turret = copy order.tools
  for other in later {
    for tool in spare.filter(each_tool => other.tools.has(each_tool)) {
      _ = turret.push_unique(tool)
    }
  }

  for tool in spare { _ = turret.push_unique(tool) }
  turret.first_items(machine.positions)
}

fn Model.instructions(self, machine: Machine, mounted: [Text], order: Order) -> List<Text> {
  turret = @turret_for(machine, mounted, order)
  coming_out = mounted.filter(tool => not turret.has(tool)).sorted()
  going_in = turret.filter(tool => not mounted.has(tool)).sorted().map(tool => @with_hint(tool))
  List.filled_by(@changes(order, mounted), i => match (coming_out.get(i), going_in.get(i)) {
    (some(out), some(tool)) => "SWAP {out} {tool}"
    (some(out), none) => "UNLOAD {out}"
    (none, some(tool)) => "LOAD {tool}"
    (none, none) => panic("the job was picked for more changes than it needs")
  })
}

fn Model.with_hint(self, tool: Text) -> Text {
  if @last_seen.get(tool) is some(lathe) { "{tool} FROM {lathe}" } else { tool }
}

fn Model.details(self, job: Str) -> Text {
  is_done = @finished.any(order => order.name == job)
  order =
    (@orders + @finished).first_where(other => other.name == job) else return "ERR no_such_job"

  status = match order.lathe {
    none => "QUEUED"
    some(lathe) => if is_done { "DONE {lathe}" } else { "ASSIGNED {lathe} {@number_of(job)}" }
  }

  var lines: List<Text> = ["{order.line()} {order.tools.sorted().join(",")} {status}"]
  if order.is_rushed { lines.push("RUSHED") }
  if order.hold is some(reason) { lines.push("HELD {reason}") }
  for decline in @declines.sorted_by(other => other.lathe) {
    if decline.job == job { lines.push("DECLINED {decline.lathe} {decline.reason}") }
  }

  listing(lines)
}

fn Model.obstacle(self, order: Order, older: [Order]) -> Text? {
  if order.hold is some(reason) { return "HELD {reason}" }
  if not @machines.any(machine => machine.fits(order)) { return "NO_LATHE" }
  if not @has_machine_for(order) { return "DECLINED" }

  tools = @shared_tools.sorted().filter(tool => order.tools.has(tool))
  for tool in tools {
    for other in @orders {
      if other.lathe is some(lathe) and other.tools.has(tool) { return "IN_USE {tool} {lathe}" }
    }
  }

  for tool in tools {
    for other in older {
      is_reserving = other.is_due() and @waits_behind(other, order)
      if is_reserving and other.tools.has(tool) { return "RESERVED {tool} {other.name}" }
    }
  }

  none
}

fn Model.blocked(self) -> Text {
  queue = @queued()
  var lines = List<Text>()
  for at, order in queue {
    if @obstacle(order, queue[..at]) is some(words) { lines.push("{order.name} {words}") }
  }

  listing(lines)
}

fn Machine.line(self) -> Text { "{@name} {@positions} {@diameter} {@materials.join(",")}" }

// ## A day's work

const machines: List<Machine> = [
  Machine { name: "L1", positions: 2, diameter: 20, materials: ["BRASS", "STEEL"] },
  Machine { name: "L2", positions: 3, diameter: 10, materials: ["STEEL"] },
  Machine { name: "L3", positions: 4, diameter: 30, materials: ["BRASS", "STEEL"] },
]

const lathe_names: List<Text> = ["L1", "L2", "L3", "L4"]
const all_tools: List<Text> = ["A", "B", "C", "D", "X", "Y"]

type Day { real: State, model: Model, rng: random.Rng, jobs_named: Int = 0 }

fn Day.new(seed: u64) -> Day {
  var day = Day { real: State.new(), model: Model {}, rng: random.new(seed) }
  for machine in machines {
    day.check(none, "LATHE {machine.line()}", day.model.set_lathe(machine))
  }

  for tool in ["X", "Y"] { day.check(none, "SHARE {tool}", day.model.share(tool)) }

  day
}

// Sends a line from a terminal, or from a planner if that's none.
fn Day.check(edit self, terminal: Text?, line: Str, expected: Text) {
  reply = match terminal {
    some(name) => ask(edit @real, LatheName.of(name) else panic("that isn't a name"), line)
    none => plan(edit @real, line)
  }

  expect "{line}: {reply}" == "{line}: {expected}"
}

fn Day.compare_lists(edit self) {
  lathes =
    @model.machines.map(lathe => "{lathe.line()} {@model.order_on(lathe.name)?.name else "-"}")
  tools = @model.shared_tools.map(tool => "{tool} {@model.place_of(tool) else "-"}")
  @check(none, "LATHES", listing(lathes.sorted()))
  @check(none, "TOOLS", listing(tools.sorted()))
  @check(none, "QUEUE", listing(@model.queued().map(order => order.line())))
  @check(none, "BLOCKED", @model.blocked())
}

fn Day.one_of(edit self, names: [Text]) -> Text { names[@rng.below(names.size)] }

fn Day.some_tools(edit self, count: Int) -> List<Text> {
  var tools = copy all_tools
  @rng.shuffle(edit tools)
  tools.first_items(count)
}

// This is usually a job that's queued or assigned, and otherwise may be done, canceled or unknown.
fn Day.some_job(edit self) -> Text {
  if @model.orders.is_empty() or @rng.below(3) == 0 { return "J{@rng.below(@jobs_named + 1)}" }
  @one_of(@model.orders.map(order => order.name))
}

// This is 0, or the number of a recent assignment or of the next.
fn Day.some_number(edit self) -> Int { max(@model.given_out.size + 1 - @rng.below(5), 0) }

// This is what a terminal gives for its own job: no number or the right one, and seldom any other.
fn Day.number_for_own(edit self, job: Str) -> Int? {
  match @rng.below(8) {
    0 => @some_number()
    1..=3 => @model.number_of(job)
    else => none
  }
}

fn Day.add_order(edit self, name: Text) {
  diameter = 10 + 10 * @rng.below(3)
  material = if @rng.below(4) == 0 { "BRASS" } else { "STEEL" }
  tools = @some_tools(1 + @rng.below(3))
  limit = @rng.below(5)
  expected = @model.add(Order { name, diameter, material, tools, limit })
  @check(none, "ADD {name} {diameter} {material} {tools.join(",")} {limit}", expected)
}

fn Day.ask_for_work(edit self, lathe: Text, mounted: [Text]) {
  report = if mounted.is_empty() { "-" } else { mounted.join(",") }
  reply = @model.next(lathe, mounted)
  @check(lathe, "NEXT {report}", reply)
  if not reply.contains("RUN") { return }

  // Whatever the model says, an operator who follows the reply has to end up ready for the job.
  machine = @model.machines.first_where(other => other.name == lathe) else panic("it has a job")
  order = @model.order_on(lathe) else panic("it has a job")
  turret = follow(machine, mounted, reply.lines()[2..])
  expect order.tools.all(tool => turret.has(tool))
  expect @model.shared_tools.all(tool => turret.has(tool) == order.tools.has(tool))
}

// Does as a reply says, one line at a time, and returns what's then mounted.
fn follow(machine: Machine, mounted: [Text], instructions: [Str]) -> Set<Text> {
  var turret = Set.of(mounted)
  for line in instructions {
    match line.words().list()[..] {
      ["SWAP", out, tool, ..] => expect turret.swap_remove(out) and turret.add(tool)
      ["UNLOAD", tool] => expect turret.swap_remove(tool)
      ["LOAD", tool, ..] => expect turret.add(tool)
      ["HELD", _] | ["CHECK", _, _] => {}
      else => panic("that isn't an instruction")
    }

    expect turret.size <= machine.positions
  }

  turret
}

fn Day.end_work(edit self, terminal: Text?, command: Str, job: Str, number: Int? = none) {
  line = if number is some(named) { "{command} {job} {named}" } else { "{command} {job}" }
  @check(terminal, line, @model.end(terminal, command, job, number))
  @check(terminal, "JOB {job}", @model.details(job))
}

fn Day.decline(edit self, lathe: Text, job: Str, reason: Text, number: Int?) {
  line = if number is some(named) { "{job} {reason} {named}" } else { "{job} {reason}" }
  @check(lathe, "DECLINE {line}", @model.decline(lathe, job, reason, number))
}

// A job is added, or a lathe asks for work or ends its own.
fn Day.take_usual_step(edit self) {
  machine = @rng.choice(@model.machines) else return
  match @rng.below(12) {
    0..=2 => {
      @add_order("J{@jobs_named}")
      @jobs_named += 1
    }
    3..=7 => @ask_for_work(machine.name, @some_tools(@rng.below(machine.positions + 1)))
    else => if @model.order_on(machine.name) is some(order) {
      command = if @rng.below(4) == 0 { "RETURN" } else { "DONE" }
      @end_work(machine.name, command, order.name, @number_for_own(order.name))
    }
  }
}

// A planner changes the shop, or anyone sends a command that may well be refused.
fn Day.take_unusual_step(edit self) {
  lathe = @one_of(lathe_names)
  tool = @one_of(all_tools)
  job = @some_job()
  ending = @one_of(["DONE", "RETURN"])
  match @rng.below(16) {
    0..=1 => {
      materials: List<Text> = if @rng.below(3) == 0 { ["STEEL"] } else { ["BRASS", "STEEL"] }
      positions = 1 + @rng.below(5)
      machine = Machine { name: lathe, positions, diameter: 10 + 10 * @rng.below(3), materials }
      @check(none, "LATHE {machine.line()}", @model.set_lathe(machine))
    }
    2 => @check(none, "RETIRE {lathe}", @model.retire(lathe))
    3 => @check(none, "SHARE {tool}", @model.share(tool))
    4..=5 => @check(none, "UNSHARE {tool}", @model.unshare(tool))
    6 => @check(none, "CANCEL {job}", @model.cancel(job))
    7 => @add_order(job)
    8 => @ask_for_work(lathe, @some_tools(@rng.below(6)))
    9..=11 => @end_work(none, ending, job, @some_number())
    12 => @end_work(none, ending, job)
    13 => @end_work(lathe, ending, job, @some_number())
    else => @end_work(lathe, ending, job)
  }
}

// A job is set aside, or released.
fn Day.take_step_aside(edit self) {
  job = @some_job()
  reason = @one_of(["NO_BAR", "CHATTER"])
  lathe = @one_of(lathe_names)
  match @rng.below(12) {
    0..=1 => @check(none, "HOLD {job} {reason}", @model.hold(job, reason))
    2..=4 => @check(none, "RELEASE {job}", @model.hold(job, none))
    5..=7 => @check(none, "RELEASE {job} {lathe}", @model.lift_decline(job, lathe))
    8 => @decline(lathe, job, reason, if @rng.below(2) == 0 { @some_number() } else { none })
    else => if @model.order_on(lathe) is some(own) {
      @decline(lathe, own.name, reason, @number_for_own(own.name))
    }
  }

  @check(none, "JOB {job}", @model.details(job))
}

// A job is rushed or that's taken back, now and then by a terminal.
fn Day.take_rush_step(edit self) {
  job = @some_job()
  command = @one_of(["RUSH", "RUSH", "UNRUSH"])
  terminal: Text? = if @rng.below(8) == 0 { @one_of(lathe_names) } else { none }
  @check(terminal, "{command} {job}", @model.rush(terminal, command, job))
  @check(none, "JOB {job}", @model.details(job))
}

// Compares the lists after each step, and at the end of the day every job that was named.
fn compare_day(seed: u64, steps: Int, take_step: fn(edit Day)) {
  var day = Day.new(seed)
  for _ in 0..steps {
    take_step(edit day)
    day.compare_lists()
  }

  for number in 0..=day.jobs_named {
    day.check(none, "JOB J{number}", day.model.details("J{number}"))
  }
}

test "the shop agrees with a plain model" (seed: u64) {
  compare_day(seed, 100, day => day.take_usual_step())
}

test "it also agrees while the shop is changed, and callers make mistakes" (seed: u64) {
  compare_day(seed, 150, day => match day.rng.below(3) {
    0 => day.take_unusual_step()
    else => day.take_usual_step()
  })
}

test "it also agrees while jobs are set aside" (seed: u64) {
  compare_day(seed, 150, day => match day.rng.below(6) {
    0 => day.take_unusual_step()
    1..=2 => day.take_step_aside()
    else => day.take_usual_step()
  })
}

test "it also agrees while jobs are rushed" (seed: u64) {
  compare_day(seed, 150, day => match day.rng.below(10) {
    0 => day.take_unusual_step()
    1 => day.take_step_aside()
    2..=3 => day.take_rush_step()
    else => day.take_usual_step()
  })
}
