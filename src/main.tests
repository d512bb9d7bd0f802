// These tests run the real main on a simulated network, disk and clock.
import json
import random
import tasks
import server/scenarios {
  checkpoint, close, kill, power_loss, set_disk_fault, start, wait, write_bytes,
}

with scenarios

const planner_tokens = "PLANNER_TOKENS=ann:Secret-of-planner-ann"

const lathe_tokens =
  "LATHE_TOKENS=L1:Secret-of-lathe-L1,l2:Secret-of-lathe-L2,L3:Secret-of-lathe-L3"

const lathes: List<Text> = ["L1", "L2", "L3"]

// Starts the server, with everyone signed in.
fn with_server(scenario: fn()) {
  scenarios.run(
    main,
    settings: ["--listen", "127.0.0.1:8090", planner_tokens, lathe_tokens],
    () => {
      sign_in_everyone()
      scenario()
    },
  )
}

// Stops the server with `kill` or `power_loss`, starts it again, and signs everyone back in.
fn restart_after(stop: fn()) {
  stop()
  drop_connections()
  start_again()
}

fn start_again() {
  start([])
  sign_in_everyone()
}

// The planner is on the connection "ann", and each terminal is on one with its lathe's name.
fn sign_in_everyone() {
  sign_in_planner("ann")
  for lathe in lathes { sign_in_terminal(lathe) }
}

fn drop_connections() {
  close("ann")
  for lathe in lathes { close(lathe) }
}

fn sign_in_planner(connection: Str) {
  expect send(connection, "PLANNER Secret-of-planner-ann") == "OK 0"
}

fn sign_in_terminal(lathe: Str) {
  expect send(lathe, "TERMINAL Secret-of-lathe-{lathe}") == "OK 0"
}

// Sends a request on the named connection, which stays open. The reply is empty if none came.
fn send(connection: Str, request: Str) -> Text {
  write_bytes(connection, "{request}\n", 10s).bytes().utf8_lossy().trim_end()
}

test "lathes survive a power failure" {
  with_server(() => {
    expect send("ann", "LATHE L1 3 20.50 steel,brass") == "OK 0"
    expect send("ann", "LATHE L2 3 20 STEEL") == "OK 0"
    expect send("ann", "RETIRE L2") == "OK 0"
    expect send("ann", "RETIRE L2") == "ERR no_such_lathe"

    restart_after(power_loss)
    expect send("ann", "LATHES") == "OK 1\nL1 3 20.5 BRASS,STEEL -"
  })
}

test "a line that isn't a command closes the connection, and the lines after it aren't run" {
  with_server(() => {
    reply = write_bytes("ann", "HELLO\nLATHE L1 3 20 STEEL\n", 1s)
    expect reply.bytes() == "ERR unknown_command\n"
    expect reply.is_closed()
    sign_in_planner("other")
    expect send("other", "LATHES") == "OK 0"
  })
}

test "a line that's too long closes the connection" {
  with_server(() => {
    reply = write_bytes("ann", "RETIRE {"L".repeat(5000)}\n", 1s)
    expect reply.bytes() == "ERR line_too_long\n"
    expect reply.is_closed()
  })
}

test "nothing runs without the right kind of token" {
  (first_line, refusal) = each(
    ("LATHES", "ERR sign_in_first\n"),
    ("PLANNER Secret-of-somebody-else", "ERR bad_token\n"),
    ("PLANNER Secret-of-lathe-L1", "ERR bad_token\n"),
    ("TERMINAL Secret-of-planner-ann", "ERR bad_token\n"),
  )
  with_server(() => {
    reply = write_bytes("stranger", "{first_line}\nLATHE L1 3 20 STEEL\n", 5s)
    expect reply.bytes() == refusal
    expect reply.is_closed()
    expect send("ann", "LATHES") == "OK 0"
  })
}

test "a terminal may look, but not plan" {
  with_server(() => {
    expect send("L1", "LATHE L1 3 20 STEEL") == "ERR not_allowed"
    expect send("L1", "LATHES") == "OK 0"
  })
}

test "the server doesn't start with a token for two roles, or for a lathe that can't be named" {
  setting = each("LATHE_TOKENS=L1:Secret-of-planner-ann", "LATHE_TOKENS=L+1:Secret-of-lathe-L1")
  with_server(() => {
    kill()
    since = checkpoint()
    start([setting])
    expect since.exit_codes() == [2]
  })
}

// Starts the server again with these tokens in the list, and returns whether it listens. If it
// doesn't, it has to exit with 2 and name the list, without showing the secret.
fn starts_with_tokens(list: Str, tokens: Str, secret: Str) -> Bool {
  kill()
  since = checkpoint()
  start(["{list}={tokens}"])
  if since.output().contains("listening") { return true }

  expect since.exit_codes() == [2] and since.output() == ""
  for name in ["PLANNER_TOKENS", "LATHE_TOKENS"] { expect since.was_logged(name) == (name == list) }
  expect not since.was_logged(secret)
  false
}

test "the server doesn't start with a token of several words" {
  with_server(() => {
    list = each("PLANNER_TOKENS", "LATHE_TOKENS")
    expect not starts_with_tokens(list, "L1:example token for l1", secret: "example token")
  })
}

// Each list, the word that its tokens sign in with, and the bytes that this leaves on the line.
const token_lists: List<(Text, Text, Size)> = [
  ("PLANNER_TOKENS", "PLANNER", 4_088),
  ("LATHE_TOKENS", "TERMINAL", 4_087),
]

test "a token may fill its sign-in line, but the server doesn't start with a longer one" {
  (list, role, size) = each(token_lists)
  longest = "z".repeat(size)
  with_server(() => {
    expect starts_with_tokens(list, "L1:{longest}", secret: "zzzz")
    expect send("new", "{role} {longest}") == "OK 0"
    expect not starts_with_tokens(list, "L1:{longest}z", secret: "zzzz")
  })
}

test "the server starts just when every token in a list can sign in" (seed: u64) {
  var rng = random.new(seed)
  (list, role, max_size) = token_lists[rng.below(2)]
  odd = " \t\n\r\u{c}:,\"\\\{}=/é\u{a0}".char_list()
  var token = "Secret"
  for _ in 0..rng.below(4) { token.add("{odd[rng.below(odd.size)]}z") }
  if rng.below(2) == 0 { token.add("z".repeat(max_size - token.size + rng.below(2))) }

  owner = if role == "PLANNER" { "Ann Lee" } else { "L1" }
  var entries: List<(Text, Text)> = [
    (token, owner),
    ("Secret-of-a-second", "L2"),
    ("Secret-of-a-third", "L3"),
  ]
  rng.shuffle(edit entries)
  needs_json = token.has(',') or token.has('"')
  tokens = if needs_json or rng.below(2) == 0 {
    " ".repeat(rng.below(2)) + json.encode(Map.of_pairs(entries))
  } else {
    entries.map(((secret, name)) => "{name}:{secret}").join(",")
  }

  is_usable = token.words().count() == 1 and token.size <= max_size
  with_server(() => {
    expect starts_with_tokens(list, tokens, secret: "Secret") == is_usable
    if is_usable { expect send("new", "{role} {token}") == "OK 0" }
  })
}

// ## Races and failures

// Sets up three lathes, the shared tool X, and these jobs.
fn open_shop(jobs: [Str]) {
  for lathe in lathes { expect send("ann", "LATHE {lathe} 3 20 STEEL") == "OK 0" }
  expect send("ann", "SHARE X") == "OK 0"
  for job in jobs { expect send("ann", "ADD {job}") == "OK 0" }
}

test "of lathes that ask at once, one gets each job, and one the shared tool" {
  with_server(() => {
    open_shop(["J1 9 STEEL X", "J2 9 STEEL X", "J3 9 STEEL A"])
    replies = simulate(only: [], () => tasks.map(lathes, lathe => send(lathe, "NEXT -")))
    expect replies.sorted()
      == ["OK 0", "OK 2\nRUN J1 9 STEEL 0/3\nLOAD X", "OK 2\nRUN J3 9 STEEL 0/3\nLOAD A"]
  })
}

test "a tool is either shared or given to a second lathe, when both are tried at once" {
  with_server(() => {
    open_shop(["J1 9 STEEL A", "J2 9 STEEL A"])
    expect send("L1", "NEXT A") == "OK 1\nRUN J1 9 STEEL 0/3"
    replies =
      simulate(only: [], () => tasks.all(() => send("ann", "SHARE A"), () => send("L2", "NEXT A")))
    expect replies is ("OK 0", "OK 1\nCHECK A L1") | ("ERR tool_busy", "OK 1\nRUN J2 9 STEEL 0/3")
  })
}

test "a lathe either loses a position or is told to fill it, when both are tried at once" {
  with_server(() => {
    open_shop(["A 9 STEEL T"])
    replies = simulate(
      only: [],
      () => tasks.all(() => send("ann", "LATHE L1 2 20 STEEL"), () => send("L1", "NEXT U,V")),
    )
    expect replies == ("OK 0", "OK 2\nRUN A 9 STEEL 0/3\nSWAP V T")
      or replies == ("ERR lathe_busy", "OK 2\nRUN A 9 STEEL 0/3\nLOAD T")
  })
}

test "assignments and skips outlast a dropped connection, a long wait and a power failure" {
  with_server(() => {
    open_shop(["OLD 9 STEEL X,B 1", "NEW 9 STEEL X"])
    expect send("L1", "NEXT X") == "OK 1\nRUN NEW 9 STEEL 0/3"
    drop_connections()
    wait(72h)
    power_loss()
    start_again()

    expect send("L2", "NEXT B") == "OK 0"
    expect send("L1", "DONE NEW") == "OK 0"
    expect send("L2", "NEXT B") == "OK 2\nRUN OLD 9 STEEL 1/1\nLOAD X FROM L1"
  })
}

test "whatever fails, a job that was given out stays assigned, and a retry counts no second skip" {
  with_server(() => {
    open_shop(["OLD 9 STEEL B", "NEW 9 STEEL A"])
    reply = simulate(() => send("L1", "NEXT A"))

    close("L1")
    sign_in_terminal("L1")
    if reply.starts_with("OK") { expect send("L1", "JOB NEW").ends_with("ASSIGNED L1 1") }
    if reply == "ERR not_saved" { expect send("L1", "JOB NEW").ends_with("QUEUED") }

    expect send("L1", "NEXT A") == "OK 1\nRUN NEW 9 STEEL 0/3"
    expect send("L1", "QUEUE") == "OK 1\nOLD 9 STEEL 1/3"
  })
}

test "whatever fails, a confirmed job is either still assigned or done for good" {
  with_server(() => {
    open_shop(["J 9 STEEL A"])
    expect send("L1", "NEXT A") == "OK 1\nRUN J 9 STEEL 0/3"
    reply = simulate(() => send("L1", "DONE J"))

    restart_after(power_loss)
    status = send("ann", "JOB J").trim_prefix("OK 1\nJ 9 STEEL 0/3 A ")
    expect status is "ASSIGNED L1 1" | "DONE L1"
    if reply == "OK 0" { expect status == "DONE L1" }
    if reply == "ERR not_saved" { expect status == "ASSIGNED L1 1" }
    expect send("ann", "ADD J 9 STEEL A") == "ERR job_exists"
  })
}

test "no job is given out while the disk is full" {
  with_server(() => {
    open_shop(["J 9 STEEL A"])
    set_disk_fault(:full)
    expect send("L1", "NEXT A") == "ERR not_saved"
    set_disk_fault(:ok)
    expect send("L2", "NEXT A") == "OK 1\nRUN J 9 STEEL 0/3"
  })
}

test "a saved change's reply doesn't wait for the requests that were sent after it" {
  with_server(() => {
    open_shop([])
    set_disk_fault(:slow(1s))
    batch = List.filled_by(10, i => "ADD J{i} 9 STEEL A").join("\n")
    expect write_bytes("ann", "{batch}\n", 5s).bytes() == "OK 0\n"
  })
}

// A client that gets no reply may connect again and repeat itself while its first try is waiting
// for the disk. The second try changes nothing, but it mustn't report a change that is then lost.
test "a repeat isn't answered from a change that's still being saved" {
  (sign_in, request, status) = each(
    ("PLANNER Secret-of-planner-ann", "ADD NEW 9 STEEL A", "NEW 9 STEEL 0/3 A QUEUED"),
    ("TERMINAL Secret-of-lathe-L2", "NEXT B", "WAITING 9 STEEL 0/3 B ASSIGNED L2 2"),
    ("TERMINAL Secret-of-lathe-L1", "DONE RUNNING", "RUNNING 9 STEEL 0/3 A DONE L1"),
  )
  with_server(() => {
    open_shop(["RUNNING 9 STEEL A", "WAITING 9 STEEL B"])
    expect send("L1", "NEXT A") == "OK 1\nRUN RUNNING 9 STEEL 0/3"
    for connection in ["first", "second"] { expect send(connection, sign_in) == "OK 0" }

    set_disk_fault(:slow(3s))
    for connection in ["first", "second"] {
      expect write_bytes(connection, "{request}\n", 1s).bytes() == ""
    }

    expect write_bytes("second", "", 10s).bytes() != ""
    restart_after(() => {
      power_loss()
      set_disk_fault(:ok)
    })

    expect send("ann", "JOB {status.cut(' ').0}") == "OK 1\n{status}"
  })
}

// ## Assignment numbers

const run_a = "OK 2\nRUN A 9 STEEL 0/3\nLOAD X"

fn status_of_a() -> Text { send("ann", "JOB A").trim_prefix("OK 1\nA 9 STEEL 0/3 X ") }

test "a number isn't given again after its job is canceled and the server is killed" {
  with_server(() => {
    open_shop(["A 9 STEEL X"])
    expect send("L1", "NEXT -") == run_a
    expect send("L1", "RETURN A") == "OK 0"
    expect send("ann", "CANCEL A") == "OK 0"
    restart_after(kill)

    expect send("ann", "ADD A 9 STEEL X") == "OK 0"
    expect send("L1", "NEXT -") == run_a
    expect send("ann", "DONE A 1") == "ERR not_assigned"
    expect status_of_a() == "ASSIGNED L1 2"
  })
}

// If it were shown sooner, a power failure could let another assignment take the same number.
test "a number isn't shown until it's on disk" {
  with_server(() => {
    open_shop(["A 9 STEEL X"])
    set_disk_fault(:slow(3s))
    expect write_bytes("L1", "NEXT -\n", 1s).bytes() == ""
    expect status_of_a() == "QUEUED"
    expect write_bytes("L1", "", 10s).bytes() == "{run_a}\n"
    expect status_of_a() == "ASSIGNED L1 1"
  })
}

test "of planners who hand back a job at once, one does, and a lathe that takes it keeps it" {
  with_server(() => {
    open_shop(["A 9 STEEL X"])
    sign_in_planner("other")
    expect send("L1", "NEXT -") == run_a
    (first, work, second) = simulate(
      only: [],
      () => tasks.all(
        () => send("ann", "RETURN A 1"),
        () => send("L2", "NEXT -"),
        () => send("other", "RETURN A 1"),
      ),
    )

    expect (first, second) is ("OK 0", "ERR not_assigned") | ("ERR not_assigned", "OK 0")
    expect work == run_a or work == "OK 0"
    expect status_of_a() == if work == run_a { "ASSIGNED L2 2" } else { "QUEUED" }
  })
}

test "whenever a request from a terminal's old connection arrives, the lathe keeps its new job" {
  with_server(() => {
    open_shop(["A 9 STEEL X"])
    expect send("old", "TERMINAL Secret-of-lathe-L1") == "OK 0"
    expect send("old", "NEXT -") == run_a
    (late, (repeat, work)) = simulate(
      only: [],
      () => tasks.all(
        () => send("old", "RETURN A 1"),
        () => (send("L1", "RETURN A 1"), send("L1", "NEXT -")),
      ),
    )

    expect (late, repeat) is ("OK 0", "ERR not_assigned") | ("ERR not_assigned", "OK 0")
    expect work == run_a
    expect send("old", "RETURN A 1") == "ERR not_assigned"
    expect status_of_a() == "ASSIGNED L1 2"
  })
}

// ## Holds and declines

test "a decline outlasts a kill and another lathe's assignment, and goes when the job is done" {
  with_server(() => {
    open_shop(["A 9 STEEL T 0", "B 9 STEEL U"])
    expect send("L1", "NEXT T") == "OK 1\nRUN A 9 STEEL 0/0"
    expect send("L1", "DECLINE A CHATTER") == "OK 0"
    expect send("L1", "DECLINE A OTHER") == "ERR not_assigned"
    restart_after(kill)

    expect send("L1", "NEXT T") == "OK 2\nRUN B 9 STEEL 0/3\nLOAD U"
    expect send("ann", "BLOCKED") == "OK 0"
    expect send("L2", "NEXT T") == "OK 1\nRUN A 9 STEEL 0/0"
    expect send("ann", "JOB A") == "OK 2\nA 9 STEEL 0/0 T ASSIGNED L2 3\nDECLINED L1 CHATTER"
    expect send("L2", "DONE A") == "OK 0"
    expect send("ann", "JOB A") == "OK 1\nA 9 STEEL 0/0 T DONE L2"
  })
}

test "a hold outlasts a hand back and a kill, and goes when the job is canceled" {
  with_server(() => {
    open_shop(["A 9 STEEL T"])
    expect send("L1", "NEXT T") == "OK 1\nRUN A 9 STEEL 0/3"
    expect send("ann", "HOLD A DRAWING") == "OK 1\nASSIGNED L1 1"
    expect send("ann", "BLOCKED") == "OK 0"
    expect send("L1", "NEXT T") == "OK 2\nRUN A 9 STEEL 0/3\nHELD DRAWING"
    expect send("ann", "RETURN A 1") == "OK 0"
    restart_after(kill)

    expect send("L2", "NEXT T") == "OK 0"
    expect send("ann", "HOLD A CUSTOMER") == "OK 0"
    expect send("ann", "JOB A") == "OK 2\nA 9 STEEL 0/3 T QUEUED\nHELD CUSTOMER"
    expect send("ann", "CANCEL A") == "OK 0"
    expect send("ann", "ADD A 9 STEEL T") == "OK 0"
    expect send("L2", "NEXT T") == "OK 1\nRUN A 9 STEEL 0/3"
  })
}

test "a planner who holds a job as a lathe asks for it either stops it, or is told who has it" {
  with_server(() => {
    open_shop(["A 9 STEEL X"])
    replies = simulate(
      only: [],
      () => tasks.all(() => send("ann", "HOLD A WHY"), () => send("L1", "NEXT -")),
    )
    expect replies == ("OK 0", "OK 0") or replies == ("OK 1\nASSIGNED L1 1", run_a)
  })
}

test "whatever fails, a job is both handed back and declined, or neither" {
  with_server(() => {
    open_shop(["A 9 STEEL X"])
    expect send("L1", "NEXT -") == run_a
    reply = simulate(() => send("L1", "DECLINE A WHY"))

    restart_after(power_loss)
    job = send("ann", "JOB A")
    is_declined = job == "OK 2\nA 9 STEEL 0/3 X QUEUED\nDECLINED L1 WHY"
    expect is_declined or job == "OK 1\nA 9 STEEL 0/3 X ASSIGNED L1 1"
    if reply == "OK 0" { expect is_declined }
    if reply == "ERR not_saved" { expect not is_declined }
  })
}

// ## Rushes

test "rushes outlast a kill, and the oldest rushed job goes first" {
  with_server(() => {
    open_shop(["A 9 STEEL T", "B 9 STEEL U,V", "C 9 STEEL T"])
    for job in ["C", "B"] { expect send("ann", "RUSH {job}") == "OK 0" }
    restart_after(kill)

    expect send("L1", "NEXT T") == "OK 3\nRUN B 9 STEEL 0/3\nLOAD U\nLOAD V"
    for _ in 0..2 { expect send("ann", "UNRUSH C") == "OK 0" }
    expect send("ann", "JOB C") == "OK 1\nC 9 STEEL 0/3 T QUEUED"
    expect send("L2", "NEXT T") == "OK 1\nRUN A 9 STEEL 1/3"
  })
}

test "a job that's rushed as two lathes ask goes to one of them, and keeps its rush" {
  with_server(() => {
    open_shop(["EASY 9 STEEL T", "A 9 STEEL X"])
    (rush, first, second) = simulate(
      only: [],
      () => tasks.all(
        () => send("ann", "RUSH A"),
        () => send("L1", "NEXT T"),
        () => send("L2", "NEXT T"),
      ),
    )
    expect rush == "OK 0"

    // EASY is passed over just if the rush came before both of them.
    lathe = if first == run_a { "L1" } else { "L2" }
    (skips, number) = if [first, second].any(reply => reply.ends_with("1/3")) {
      (1, 1)
    } else {
      (0, 2)
    }

    expect [first, second].sorted() == ["OK 1\nRUN EASY 9 STEEL {skips}/3", run_a]
    expect send("ann", "JOB A") == "OK 2\nA 9 STEEL 0/3 X ASSIGNED {lathe} {number}\nRUSHED"
  })
}

test "whatever fails, a rush is saved or taken back just as the planner was told" {
  (earlier, command) = each(("UNRUSH", "RUSH"), ("RUSH", "UNRUSH"))
  with_server(() => {
    open_shop(["A 9 STEEL X"])
    expect send("ann", "{earlier} A") == "OK 0"
    reply = simulate(() => send("ann", "{command} A"))

    restart_after(power_loss)
    job = send("ann", "JOB A")
    is_rushed = job == "OK 2\nA 9 STEEL 0/3 X QUEUED\nRUSHED"
    expect is_rushed or job == "OK 1\nA 9 STEEL 0/3 X QUEUED"
    if reply == "OK 0" { expect is_rushed == (command == "RUSH") }
    if reply == "ERR not_saved" { expect is_rushed == (earlier == "RUSH") }
  })
}

// ## Warnings

test "where tools were seen outlasts a kill, and a refused report doesn't use up their warnings" {
  with_server(() => {
    open_shop([])
    for line in ["LATHE L1 3 32 STEEL", "SHARE W"] { expect send("ann", line) == "OK 0" }
    expect send("L2", "NEXT X,W") == "OK 0"
    restart_after(kill)

    expect send("ann", "ADD A 25 STEEL T") == "OK 0"
    expect send("L1", "NEXT X,W,T,U") == "ERR too_many_tools"
    expect send("L1", "NEXT X,W")
      == "OK 5\nRUN A 25 STEEL 0/3\nCHECK W L2\nCHECK X L2\nSWAP W T\nUNLOAD X"
    expect send("L1", "NEXT X,W") == "OK 3\nRUN A 25 STEEL 0/3\nSWAP W T\nUNLOAD X"
    expect send("ann", "TOOLS") == "OK 2\nW L1\nX L1"
  })
}

test "a planner's DONE leaves the job's tool on its lathe, which may repeat it after a kill" {
  with_server(() => {
    for line in ["LATHE L1 3 32 STEEL", "LATHE L2 3 20 STEEL", "SHARE X", "ADD A 9 STEEL X"] {
      expect send("ann", line) == "OK 0"
    }

    expect send("L1", "NEXT -") == run_a
    expect send("ann", "DONE A 1") == "OK 0"
    restart_after(kill)

    expect send("ann", "TOOLS") == "OK 1\nX L1"
    expect send("L1", "DONE A 1") == "OK 0"
    expect send("L1", "DECLINE A CHATTER 1") == "ERR not_assigned"
    expect send("ann", "ADD B 9 STEEL X") == "OK 0"
    expect send("L2", "NEXT -") == "OK 2\nRUN B 9 STEEL 0/3\nLOAD X FROM L1"
  })
}

test "of lathes that report one tool at once, each but the first is warned of the one before" {
  with_server(() => {
    open_shop([])
    replies = simulate(only: [], () => tasks.map(lathes, lathe => send(lathe, "NEXT X")))

    var reporter = lathes[replies.find("OK 0") else panic("one of them is first")]
    for _ in 0..2 {
      reporter = lathes[replies.find("OK 1\nCHECK X {reporter}") else panic("the next is warned")]
    }

    expect send("ann", "TOOLS") == "OK 1\nX {reporter}"
  })
}
