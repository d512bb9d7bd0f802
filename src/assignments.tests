// Tests that a request with a number ends the assignment that was meant, and no other.
import random
import ./sample_shop { ask, plan, shop_with, two_lathes_with }
import ./shop { LatheName }
import ./state { State }

// This is the usual shop, in which L1 has the job A and its shared tool, under the number 1.
fn shop_with_a_on_l1() -> State {
  var shop = two_lathes_with(["A 9 STEEL X"])
  take_a(edit shop, "L1")
  shop
}

fn take_a(edit shop: State, lathe: LatheName) {
  expect ask(edit shop, lathe, "NEXT -") == "OK 2\nRUN A 9 STEEL 0/3\nLOAD X"
}

// Returns what JOB says after the job's tools.
fn status(edit shop: State, job: Str) -> Text {
  plan(edit shop, "JOB {job}").lines()[1].words().list()[5..].join(" ")
}

test "a planner's late request leaves a job with the lathe that has since taken it" {
  var shop = shop_with_a_on_l1()
  expect plan(edit shop, "LATHE L3 3 20 STEEL") == "OK 0"
  expect plan(edit shop, "JOB A") == "OK 1\nA 9 STEEL 0/3 X ASSIGNED L1 1"
  expect plan(edit shop, "RETURN A 1") == "OK 0"
  take_a(edit shop, "L2")

  for late in ["RETURN A 1", "DONE A 1"] { expect plan(edit shop, late) == "ERR not_assigned" }
  expect ask(edit shop, "L3", "NEXT -") == "OK 0"
  expect status(edit shop, "A") == "ASSIGNED L2 2"
  expect ask(edit shop, "L2", "DONE A") == "OK 0"
}

test "a lathe that takes a job again gets a new number, but not one that's told of it again" {
  var shop = shop_with_a_on_l1()
  expect plan(edit shop, "RETURN A 1") == "OK 0"
  take_a(edit shop, "L1")
  expect plan(edit shop, "RETURN A 1") == "ERR not_assigned"

  expect ask(edit shop, "L1", "NEXT X") == "OK 1\nRUN A 9 STEEL 0/3"
  expect status(edit shop, "A") == "ASSIGNED L1 2"
  expect plan(edit shop, "RETURN A 2") == "OK 0"
}

test "numbers count across the shop, and any of them confirms a job that's already done" {
  var shop = shop_with_a_on_l1()
  expect plan(edit shop, "ADD B 9 STEEL T") == "OK 0"
  expect ask(edit shop, "L2", "NEXT T") == "OK 1\nRUN B 9 STEEL 0/3"
  expect status(edit shop, "B") == "ASSIGNED L2 2"
  expect plan(edit shop, "DONE A 2") == "ERR not_assigned"

  for number in [1, 1, 7] { expect plan(edit shop, "DONE A {number}") == "OK 0" }
  expect plan(edit shop, "RETURN A 1") == "ERR not_assigned"
  expect plan(edit shop, "JOB A") == "OK 1\nA 9 STEEL 0/3 X DONE L1"
}

test "a planner has to give a known job and its number" {
  var shop = shop_with_a_on_l1()
  (arguments, reason) = each(
    ("A", "bad_arguments"),
    ("Z", "bad_arguments"),
    ("-", "bad_arguments"),
    ("A 1 1", "bad_arguments"),
    ("- 1", "bad_name"),
    ("A L1", "bad_number"),
    ("A -1", "bad_number"),
    ("A 18446744073709551617", "bad_number"),
    ("A 0", "not_assigned"),
    ("Z 1", "no_such_job"),
  )
  expect plan(edit shop, "{each("RETURN", "DONE")} {arguments}") == "ERR {reason}"
  expect status(edit shop, "A") == "ASSIGNED L1 1"
}

test "a terminal needn't give a number, and can't end another lathe's assignment with one" {
  var shop = shop_with_a_on_l1()
  (arguments, reason) = each(
    ("A 1", "not_assigned"),
    ("A L1", "bad_number"),
    ("Z 1", "no_such_job"),
    ("- 1", "bad_name"),
    ("- L1", "bad_name"),
  )
  expect ask(edit shop, "L2", "{each("RETURN", "DONE")} {arguments}") == "ERR {reason}"
  expect ask(edit shop, "L2", "RETURN A") == "ERR not_assigned"
  expect ask(edit shop, "L1", "DONE A") == "OK 0"
}

test "a terminal's late request leaves it with the job that it has since taken again" {
  var shop = two_lathes_with(["A 9 STEEL X"])
  expect ask(edit shop, "L1", "NEXT X") == "OK 1\nRUN A 9 STEEL 0/3"
  expect ask(edit shop, "L1", "RETURN A 1") == "OK 0"
  expect ask(edit shop, "L1", "NEXT X") == "OK 1\nRUN A 9 STEEL 0/3"

  for late in ["RETURN A 1", "DECLINE A CHATTER 1", "DONE A 1"] {
    expect ask(edit shop, "L1", late) == "ERR not_assigned"
  }

  expect ask(edit shop, "L2", "RETURN A 2") == "ERR not_assigned"
  expect ask(edit shop, "L2", "NEXT -") == "OK 0"
  expect plan(edit shop, "JOB A") == "OK 1\nA 9 STEEL 0/3 X ASSIGNED L1 2"

  for number in [2, 7] { expect ask(edit shop, "L1", "DONE A {number}") == "OK 0" }
  expect ask(edit shop, "L2", "DONE A 2") == "ERR not_assigned"
}

test "a terminal's request with a number is refused for the first reason that applies" {
  var shop = two_lathes_with(["A 9 STEEL T"])
  expect ask(edit shop, "L1", "NEXT T") == "OK 1\nRUN A 9 STEEL 0/3"
  expect ask(edit shop, "L1", "DONE A 1 1") == "ERR bad_arguments"
  expect plan(edit shop, "RETURN A") == "ERR bad_arguments"
  expect ask(edit shop, "L1", "DECLINE A - ONE") == "ERR bad_name"
  expect ask(edit shop, "L1", "RETURN Z ONE") == "ERR bad_number"
  expect plan(edit shop, "DECLINE A CHATTER ONE") == "ERR bad_number"
  expect plan(edit shop, "DECLINE A CHATTER 1") == "ERR not_allowed"
  expect ask(edit shop, "L1", "RETURN Z 1") == "ERR no_such_job"

  expect ask(edit shop, "L1", "DECLINE A CHATTER 1") == "OK 0"
  expect plan(edit shop, "JOB A") == "OK 2\nA 9 STEEL 0/3 T QUEUED\nDECLINED L1 CHATTER"
}

test "nobody can confirm a job that has been handed back, even by its last number" {
  var shop = two_lathes_with(["A 9 STEEL T"])
  expect ask(edit shop, "L1", "NEXT T") == "OK 1\nRUN A 9 STEEL 0/3"
  expect plan(edit shop, "RETURN A 1") == "OK 0"
  expect ask(edit shop, "L1", "DONE A 1") == "ERR not_assigned"
  expect plan(edit shop, "DONE A 1") == "ERR not_assigned"
  expect plan(edit shop, "JOB A") == "OK 1\nA 9 STEEL 0/3 T QUEUED"

  expect plan(edit shop, "CANCEL A") == "OK 0"
  expect ask(edit shop, "L1", "DONE A 1") == "ERR no_such_job"
}

// ## Any delay, and any number of repeats

const lathes: List<LatheName> = ["L1", "L2", "L3"]

// A lathe's time with a job, known by the step at which it began.
data Spell { lathe: LatheName, job: Text, began: Int }

// A line that was written during a spell, to end it.
data Letter { line: Text, spell: Spell }

fn line_to_end(edit shop: State, command: Str, job: Str) -> Text {
  ["ASSIGNED", _, number] = status(edit shop, job).words().list() else panic("it's assigned")
  if command == "DECLINE" { "DECLINE {job} WHY {number}" } else { "{command} {job} {number}" }
}

test "a numbered request ends the assignment that it was written for, and no other" (seed: u64) {
  var shop = shop_with(["SHARE X"]), rng = random.new(seed)
  for lathe in lathes { expect plan(edit shop, "LATHE {lathe} 4 32 STEEL") == "OK 0" }

  var spells = Map<LatheName, Spell>(), letters = List<Letter>()
  for step in 0..300 {
    lathe = lathes[rng.below(lathes.size)]
    job = "J{step / 50 + rng.below(3)}"  // Names are used again, but done jobs don't use them up.
    ending = if rng.below(6) == 0 { "DONE" } else { "RETURN" }
    match rng.below(13) {
      0 => _ = plan(edit shop, "ADD {job} 9 STEEL {if rng.below(2) == 0 { "X" } else { "T" }}")
      1 => _ = plan(edit shop, "CANCEL {job}")
      2..=3 => if ask(edit shop, lathe, "NEXT -").words().get(3) is some(given) {
        _ = spells.get_or_insert(lathe, Spell { lathe, job: given, began: step })
      }
      4 => if spells.swap_remove(lathe) is some(spell) {
        expect ask(edit shop, lathe, "{ending} {spell.job}") == "OK 0"
      }
      5..=6 => if spells.get(lathe) is some(spell) {
        letters.push(Letter { line: line_to_end(edit shop, ending, spell.job), spell })
      }
      7 => if spells.get(lathe) is some(spell) {
        letters.push(Letter { line: line_to_end(edit shop, "DECLINE", spell.job), spell })
      }
      8..=10 => if rng.choice(letters) is some(letter) {
        _ = plan(edit shop, letter.line)
        if not letter.line.starts_with("DECLINE") {
          spells.retain((_, spell) => spell != letter.spell)
        }
      }
      else => if rng.choice(letters) is some(letter) {
        sender = if rng.below(2) == 0 { letter.spell.lathe } else { lathe }
        _ = ask(edit shop, sender, letter.line)
        if sender == letter.spell.lathe { spells.retain((_, spell) => spell != letter.spell) }
      }
    }

    expected = lathes.map(name => "{name} 4 32 STEEL {spells.get(name)?.job else "-"}")
    expect plan(edit shop, "LATHES") == "OK 3\n{expected.join("\n")}"
  }
}
