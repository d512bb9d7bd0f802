// These tests break each rule in `State.rules` on purpose, which the commands never do.
import ./sample_shop { ask, shop_with }

// Returns whether the rules allow this edit, while J1 is on L1 and J2 is queued. Both need X.
fn is_allowed(make_edit: fn(edit State)) -> Bool {
  var before = shop_with(["LATHE L1 2 20 STEEL", "SHARE X", "ADD J1 9 STEEL X", "ADD J2 9 STEEL X"])
  _ = ask(edit before, "L1", "NEXT -")

  var after = copy before, tx = saved_state.fake_tx("", Moment.epoch())
  make_edit(edit after)
  saved_state.run_rules(before, after, edit tx)
  tx.broken_rule is none
}

fn State.set_status(edit self, name: JobName, status: Status) {
  expect @jobs.update(name, job => { job.status = status })
}

test "an assigned job can't be dropped, moved or finished by another lathe" {
  expect is_allowed(state => state.set_status("J1", :done("L1")))
  expect not is_allowed(state => state.set_status("J1", :done("L2")))
  expect not is_allowed(state => state.set_status("J1", :assigned("L2")))
  expect not is_allowed(state => { state.jobs.remove("J1") })
}

test "a second lathe can't be given a shared tool" {
  expect not is_allowed(state => state.set_status("J2", :assigned("L2")))
}
