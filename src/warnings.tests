// Tests the warnings in a reply to NEXT, and where TOOLS has a shared tool.
import random
import ./sample_shop { ask, plan, two_lathes_with }
import ./shop { LatheName }
import ./state { State }

// ## CHECK

test "a lathe that goes on reporting a tool that was fetched from it is warned" {
  var shop = two_lathes_with([])
  expect ask(edit shop, "L1", "NEXT X") == "OK 0"
  expect plan(edit shop, "ADD A 9 STEEL X") == "OK 0"
  for _ in 0..2 {
    expect ask(edit shop, "L2", "NEXT -") == "OK 2\nRUN A 9 STEEL 0/3\nLOAD X FROM L1"
    expect plan(edit shop, "TOOLS") == "OK 1\nX L2"
  }

  for _ in 0..2 { expect ask(edit shop, "L1", "NEXT X") == "OK 1\nCHECK X L2" }
  expect plan(edit shop, "TOOLS") == "OK 1\nX L2"
  expect ask(edit shop, "L2", "NEXT X") == "OK 1\nRUN A 9 STEEL 0/3"
  expect ask(edit shop, "L2", "DONE A") == "OK 0"

  expect plan(edit shop, "ADD B 9 STEEL X") == "OK 0"
  expect ask(edit shop, "L1", "NEXT X") == "OK 2\nRUN B 9 STEEL 0/3\nCHECK X L2"
  expect plan(edit shop, "TOOLS") == "OK 1\nX L1"
}

test "a tool whose job is handed back is where it was last seen, and gets no warning there" {
  var shop = two_lathes_with(["B 9 STEEL X"])
  expect ask(edit shop, "L1", "NEXT X") == "OK 1\nRUN B 9 STEEL 0/3"
  expect ask(edit shop, "L1", "DONE B") == "OK 0"
  expect plan(edit shop, "ADD A 9 STEEL X") == "OK 0"
  expect ask(edit shop, "L2", "NEXT -") == "OK 2\nRUN A 9 STEEL 0/3\nLOAD X FROM L1"
  expect ask(edit shop, "L2", "RETURN A") == "OK 0"

  expect plan(edit shop, "TOOLS") == "OK 1\nX L1"
  expect ask(edit shop, "L1", "NEXT X") == "OK 1\nRUN A 9 STEEL 0/3"
}

test "a tool that was last seen on a retired lathe is still looked for there" {
  var shop = two_lathes_with([])
  expect ask(edit shop, "L2", "NEXT X") == "OK 0"
  expect plan(edit shop, "RETIRE L2") == "OK 0"
  expect plan(edit shop, "TOOLS") == "OK 1\nX L2"

  expect plan(edit shop, "ADD A 9 STEEL X") == "OK 0"
  expect ask(edit shop, "L1", "NEXT -") == "OK 2\nRUN A 9 STEEL 0/3\nLOAD X FROM L2"
  expect plan(edit shop, "TOOLS") == "OK 1\nX L1"
  expect ask(edit shop, "L1", "RETURN A 1") == "OK 0"
  expect ask(edit shop, "L1", "NEXT X") == "OK 2\nRUN A 9 STEEL 0/3\nCHECK X L2"
  expect ask(edit shop, "L2", "NEXT -") == "ERR no_such_lathe"
}

test "a report that's corrected after a CHECK leaves the tool last seen on no lathe" {
  var shop = two_lathes_with([])
  expect ask(edit shop, "L2", "NEXT X") == "OK 0"
  expect plan(edit shop, "ADD A 25 STEEL X") == "OK 0"
  expect ask(edit shop, "L1", "NEXT X") == "OK 2\nRUN A 25 STEEL 0/3\nCHECK X L2"
  expect ask(edit shop, "L1", "NEXT -") == "OK 2\nRUN A 25 STEEL 0/3\nLOAD X"
  expect plan(edit shop, "TOOLS") == "OK 1\nX L1"

  expect ask(edit shop, "L1", "RETURN A 1") == "OK 0"
  expect plan(edit shop, "TOOLS") == "OK 1\nX -"
}

test "UNSHARE forgets where a tool was last seen" {
  var shop = two_lathes_with([])
  expect ask(edit shop, "L1", "NEXT X") == "OK 0"
  expect plan(edit shop, "UNSHARE X") == "OK 0"
  expect plan(edit shop, "TOOLS") == "OK 0"

  expect plan(edit shop, "SHARE X") == "OK 0"
  expect plan(edit shop, "TOOLS") == "OK 1\nX -"
  expect ask(edit shop, "L2", "NEXT X") == "OK 0"
  expect plan(edit shop, "TOOLS") == "OK 1\nX L2"
}

test "a tool that's shared while it sits in a running lathe is found by that lathe's next report" {
  var shop = two_lathes_with(["A 9 STEEL T"])
  expect ask(edit shop, "L1", "NEXT T,Y") == "OK 1\nRUN A 9 STEEL 0/3"
  expect plan(edit shop, "SHARE Y") == "OK 0"
  expect plan(edit shop, "TOOLS") == "OK 2\nX -\nY -"
  expect ask(edit shop, "L1", "NEXT T,Y") == "OK 2\nRUN A 9 STEEL 0/3\nUNLOAD Y"

  expect plan(edit shop, "ADD B 9 STEEL Y") == "OK 0"
  expect ask(edit shop, "L2", "NEXT -") == "OK 2\nRUN B 9 STEEL 0/3\nLOAD Y FROM L1"
  expect plan(edit shop, "TOOLS") == "OK 2\nX -\nY L2"
}

// ## HELD

test "a lathe that asks again for a job that has been held is told why, and keeps the job" {
  var shop = two_lathes_with([])
  expect ask(edit shop, "L2", "NEXT X") == "OK 0"
  expect plan(edit shop, "ADD A 25 STEEL T") == "OK 0"
  expect ask(edit shop, "L1", "NEXT T") == "OK 1\nRUN A 25 STEEL 0/3"
  expect plan(edit shop, "HOLD A DRAWING") == "OK 1\nASSIGNED L1 1"
  expect ask(edit shop, "L1", "NEXT X")
    == "OK 4\nRUN A 25 STEEL 0/3\nHELD DRAWING\nCHECK X L2\nSWAP X T"

  expect plan(edit shop, "RELEASE A") == "OK 0"
  expect ask(edit shop, "L1", "NEXT T") == "OK 1\nRUN A 25 STEEL 0/3"
  expect plan(edit shop, "HOLD A BAR") == "OK 1\nASSIGNED L1 1"
  expect ask(edit shop, "L1", "NEXT T") == "OK 2\nRUN A 25 STEEL 0/3\nHELD BAR"

  expect ask(edit shop, "L1", "DONE A") == "OK 0"
  expect plan(edit shop, "JOB A") == "OK 1\nA 25 STEEL 0/3 T DONE L1"
}

// ## What's really in the turrets

// A terminal only learns of a change that its own operator makes or notices.
data Bench { lathe: LatheName, turret: Set<Text> = Set(), report: Set<Text> = Set() }

fn Bench.ask_for_work(self, edit shop: State) -> Text {
  ask(edit shop, @lathe, "NEXT {if @report.is_empty() { "-" } else { @report.keys().join(",") }}")
}

fn Bench.unload(edit self, tool: Str) {
  @turret.swap_remove(tool)
  @report.swap_remove(tool)
}

fn Bench.load(edit self, tool: Str, edit other: Bench) {
  other.turret.swap_remove(tool)
  @turret.add(tool)
  @report.add(tool)
}

// Does as README.md tells an operator to, and returns the job that's then set up.
fn Bench.set_up(edit self, edit shop: State, edit other: Bench) -> Text? {
  var reply = @ask_for_work(edit shop)
  if reply.contains("CHECK") {
    @report = @turret
    reply = @ask_for_work(edit shop)
  }

  var job: Text? = none
  for line in reply.lines()[1..] {
    match line.words().list()[..] {
      ["RUN", name, ..] => job = name
      ["SWAP", out, tool, ..] => {
        @unload(out)
        @load(tool, edit other)
      }
      ["UNLOAD", tool] => @unload(tool)
      ["LOAD", tool, ..] => @load(tool, edit other)
      else => panic("a true report got {line}")
    }
  }

  job
}

// README.md says how a warning can be missed with a third lathe, or when a job is handed back.
test "an operator who heeds CHECK never runs a job whose tool is in the other lathe" (seed: u64) {
  var shop = two_lathes_with([]), rng = random.new(seed), tools_of = Map<Text, List<Text>>()
  for tool in ["Y", "Z"] { expect plan(edit shop, "SHARE {tool}") == "OK 0" }

  var here = Bench { lathe: "L1" }, there = Bench { lathe: "L2" }
  for step in 0..100 {
    if rng.below(2) == 0 { swap(edit here, edit there) }
    if rng.below(3) == 0 {
      var tools: List<Text> = ["X", "Y", "Z"]
      rng.shuffle(edit tools)
      tools.truncate(1 + rng.below(2))
      expect plan(edit shop, "ADD J{step} 9 STEEL {tools.join(",")}") == "OK 0"
      tools_of["J{step}"] = tools
    } else if here.set_up(edit shop, edit there) is some(job) {
      expect not tools_of[job].any(tool => there.turret.has(tool))
      if rng.below(2) == 0 { expect ask(edit shop, here.lathe, "DONE {job}") == "OK 0" }
    }
  }
}
