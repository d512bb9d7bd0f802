// Compares the real shop with a plain model of the rules in README.md, over a random day's work.
// The model sees only the protocol's text.
import random
import ./sample_shop { ask, plan, shop_with }
import ./shop { LatheName }
import ./state { State }

data Machine { name: LatheName, positions: Int, diameter: Int, materials: List<Text> }

const machines: List<Machine> = [
  Machine { name: "L1", positions: 2, diameter: 20, materials: ["STEEL", "BRASS"] },
  Machine { name: "L2", positions: 3, diameter: 10, materials: ["STEEL"] },
  Machine { name: "L3", positions: 4, diameter: 30, materials: ["STEEL", "BRASS"] },
]

const all_tools: List<Text> = ["A", "B", "C", "D", "X", "Y"]
const shared_tools: List<Text> = ["X", "Y"]

data Order {
  name: Text,
  diameter: Int,
  material: Text,
  tools: List<Text>,
  limit: Int,
  skips: Int = 0,
  lathe: Text? = none,
}

// The orders that are queued or assigned, oldest first.
data Model { orders: List<Order> = [] }

fn compete(a: Order, b: Order) -> Bool {
  shared_tools.any(tool => a.tools.has(tool) and b.tools.has(tool))
}

fn Model.can_start(self, machine: Machine, at: Int) -> Bool {
  order = @orders[at]
  order.lathe is none
    and order.diameter <= machine.diameter
    and order.tools.size <= machine.positions
    and machine.materials.has(order.material)
    and not @orders.any(other => other.lathe is not none and compete(order, other))
    and not @orders[..at].any(older => older.skips == older.limit and compete(order, older))
}

fn changes(order: Order, mounted: [Text]) -> Int {
  going_in = order.tools.count(tool => not mounted.has(tool))
  coming_out = shared_tools.count(tool => mounted.has(tool) and not order.tools.has(tool))
  max(going_in, coming_out)
}

fn Model.next(edit self, machine: Machine, mounted: [Text]) -> Order? {
  if @orders.first_where(order => order.lathe == machine.name) is some(held) { return held }

  possible = List.filled_by(@orders.size, at => at).filter(at => @can_start(machine, at))
  due = possible.filter(at => @orders[at].skips == @orders[at].limit)
  chosen: Int = try (due.first() else possible.min_by(at => changes(@orders[at], mounted)))
  for at in 0..chosen {
    if possible.has(at) or compete(@orders[at], @orders[chosen]) { @orders[at].skips += 1 }
  }

  @orders[chosen].lathe = machine.name
  @orders[chosen]
}

fn Order.line(self) -> Text { "{@name} {@diameter} {@material} {@skips}/{@limit}" }

// Does as a reply says, one line at a time, and returns what's then mounted.
fn follow(machine: Machine, mounted: [Text], instructions: [Str]) -> Set<Text> {
  var turret = Set.of(mounted)
  for line in instructions {
    match line.words().list()[..] {
      ["SWAP", out, tool, ..] => expect turret.swap_remove(out) and turret.add(tool)
      ["UNLOAD", tool] => expect turret.swap_remove(tool)
      ["LOAD", tool, ..] => expect turret.add(tool)
      else => panic("that isn't an instruction")
    }

    expect turret.size <= machine.positions
  }

  turret
}

fn some_tools(edit rng: random.Rng, count: Int) -> List<Text> {
  var tools = copy all_tools
  rng.shuffle(edit tools)
  tools.first_items(count)
}

fn add_order(edit real: State, edit model: Model, edit rng: random.Rng, name: Str) {
  diameter = 10 + 10 * rng.below(3)
  material = if rng.below(4) == 0 { "BRASS" } else { "STEEL" }
  tools = some_tools(edit rng, 1 + rng.below(3))
  limit = rng.below(5)
  expect plan(edit real, "ADD {name} {diameter} {material} {tools.join(",")} {limit}") == "OK 0"
  model.orders.push(Order { name, diameter, material, tools, limit })
}

fn ask_for_work(edit real: State, edit model: Model, machine: Machine, mounted: [Text]) {
  report = if mounted.is_empty() { "-" } else { mounted.join(",") }
  reply = ask(edit real, machine.name, "NEXT {report}")
  order = model.next(machine, mounted) else {
    expect reply == "OK 0"
    return
  }

  lines = reply.lines()
  expect lines[0] == "OK {1 + changes(order, mounted)}"
  expect lines[1] == "RUN {order.line()}"

  turret = follow(machine, mounted, lines[2..])
  expect order.tools.all(tool => turret.has(tool))
  expect shared_tools.all(tool => turret.has(tool) == order.tools.has(tool))
}

fn end_work(edit real: State, edit model: Model, machine: Machine, command: Str) {
  at = model.orders.find_where(order => order.lathe == machine.name) else return
  expect ask(edit real, machine.name, "{command} {model.orders[at].name}") == "OK 0"
  if command == "DONE" { _ = model.orders.remove(at) } else { model.orders[at].lathe = none }
}

test "the shop agrees with a plain model" (seed: u64) {
  var real = shop_with(["SHARE X", "SHARE Y"]), model = Model {}, rng = random.new(seed)
  for Machine { name, positions, diameter, materials } in machines {
    expect plan(edit real, "LATHE {name} {positions} {diameter} {materials.join(",")}") == "OK 0"
  }

  for step in 0..100 {
    machine = machines[rng.below(machines.size)]
    mounted = some_tools(edit rng, rng.below(machine.positions + 1))
    match rng.below(12) {
      0..=2 => add_order(edit real, edit model, edit rng, "J{step}")
      3..=7 => ask_for_work(edit real, edit model, machine, mounted)
      8 => end_work(edit real, edit model, machine, "RETURN")
      else => end_work(edit real, edit model, machine, "DONE")
    }

    queued = model.orders.filter(order => order.lathe is none).map(order => "\n{order.line()}")
    expect plan(edit real, "QUEUE") == "OK {queued.size}{queued.join("")}"
  }
}
