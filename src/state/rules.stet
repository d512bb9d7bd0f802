// The rules of the saved data. They're written apart from the code that makes the changes, so that
// a slip there doesn't change them too.
part of state

pub State is saved_state.Stored {
  // This runs after every change, and nothing is saved if a rule is broken.
  fn rules(before: State, after: State, edit tx: saved_state.Tx) {
    in_order = after.all_job_changes(before, (was, now) => may_follow(was?.status, now?.status))
    kept_in_order =
      tx.keeps_rule("a job stays with its lathe until it's confirmed or handed back", in_order)
    proved require kept_in_order

    filed_once = after.done_jobs.all_changes(
      before.done_jobs,
      (name, was, _) => was is none and before.jobs.has(name) and not after.jobs.has(name),
    )
    kept_filed_once = tx.keeps_rule("a job is filed once it's done, and stays filed", filed_once)
    proved require kept_filed_once

    same_terms = after.all_job_changes(before, (was, now) => has_same_terms(was, now))
    kept_same_terms = tx.keeps_rule("a job keeps its needs, its place and its limit", same_terms)
    proved require kept_same_terms

    skips_add_up = after.all_job_changes(before, (was, now) => skips_may_follow(was, now))
    kept_skips =
      tx.keeps_rule("a job gains one skip at a time, and only while queued", skips_add_up)
    proved require kept_skips

    joins_at_back = before.arrivals <= after.arrivals
      and after.jobs.all_new_values(
        before.jobs,
        job => job.arrival,
        arrival => before.arrivals < arrival <= after.arrivals,
      )
    kept_joins_at_back = tx.keeps_rule("a new job joins the back of the queue", joins_at_back)
    proved require kept_joins_at_back

    numbered_afresh = before.assignments <= after.assignments
      and after.all_job_changes(
        before,
        (was, now) => number_may_follow(was, now, before.assignments, after.assignments),
      )
    kept_numbers = tx.keeps_rule("an assignment takes a new number, and keeps it", numbered_afresh)
    proved require kept_numbers

    stays_aside = after.all_job_changes(before, (was, now) => respects_holds_and_declines(was, now))
    kept_aside = tx.keeps_rule("a job isn't given out against a hold or a decline", stays_aside)
    proved require kept_aside

    // A setup may fill every position, so it's not enough that the job's own tools still fit.
    has_room = after.lathes.all_changes(
      before.lathes,
      (name, was, now) => after.job_on(name) is none or not loses_positions(was, now),
    )
    kept_room = tx.keeps_rule("a lathe loses no positions while it has a job", has_room)
    proved require kept_room

    // This can be broken from either side, by saving a job or by changing or removing a lathe.
    jobs_fit = after.jobs.all_changes(before.jobs, (_, _, job) => after.suits_its_lathe(job))
      and after.lathes.all_changes(
        before.lathes,
        (name, _, _) => after.suits_its_lathe(after.job_on(name)?.1),
      )
    tx.guard_rule("an assigned job is on a lathe that fits it", jobs_fit)
    tx.guard_rule("a shared tool is assigned to one lathe at most", not after.has_tool_conflict())
    if not tx.skips_proof {
      proved require if before.shares_safely() { after.shares_safely() }
      proved require if before.assignments_fit() { after.assignments_fit() }
      proved require if before.assignments_fit() { jobs_fit }
    }
  }
}

// Tests each job that has changed, and follows one that moves from `jobs` to `done_jobs`.
inline fn State.all_job_changes(self, before: State, rule: fn(Job?, Job?) -> Bool) -> Bool {
  @jobs.all_changes(
    before.jobs,
    (name, was, now) => rule(was else before.done_jobs.get(name), now else @done_jobs.get(name)),
  )
}

fn may_follow(was: Status?, now: Status?) -> Bool {
  match (was, now) {
    (none, some(:queued)) | (some(:queued), none) => true
    (some(:queued), some(:assigned(_))) | (some(:assigned(_)), some(:queued)) => true
    (some(:assigned(lathe)), some(:done(maker))) => maker == lathe
    else => was == now
  }
}

fn has_same_terms(was: Job?, now: Job?) -> Bool {
  (some(earlier), some(later)) = (was, now) else return true
  earlier.needs == later.needs
    and earlier.arrival == later.arrival
    and earlier.skip_limit == later.skip_limit
}

fn skips_may_follow(was: Job?, now: Job?) -> Bool {
  later = now else return true
  earlier = was else return later.skips == 0
  stays_queued = earlier.status is :queued and later.status is :queued
  later.skips == earlier.skips or (stays_queued and later.skips == earlier.skips + 1)
}

// `last_before` and `last_after` are the shop's last numbers on each side of the change.
fn number_may_follow(was: Job?, now: Job?, last_before: Size, last_after: Size) -> Bool {
  later = now else return true
  earlier = was else return later.assignment == 0
  if earlier.status is :queued and later.status is :assigned(_) {
    last_before < later.assignment <= last_after
  } else {
    later.assignment == earlier.assignment
  }
}

fn respects_holds_and_declines(was: Job?, now: Job?) -> Bool {
  (some(earlier), some(later)) = (was, now) else return true
  (:queued, :assigned(lathe)) = (earlier.status, later.status) else return true
  earlier.hold is none and not earlier.declines.has(lathe)
}

fn loses_positions(was: Lathe?, now: Lathe?) -> Bool {
  (some(earlier), some(later)) = (was, now) else return false
  later.positions < earlier.positions
}

fn State.suits_its_lathe(self, job: Job?) -> Bool {
  some(Job { needs, status: :assigned(name), .. }) = job else return true
  @lathes.get(name) is some(lathe) and lathe.fits(needs)
}

fn State.has_tool_conflict(self) -> Bool {
  var seen = Set<Tool>()
  for job in @assigned_jobs() {
    for tool in job.needs.tools {
      if @shared_tools.has(tool) and not seen.add(tool) { return true }
    }
  }

  false
}
