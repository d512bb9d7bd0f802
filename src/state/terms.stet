// The terms that the claims about the saved data are written in. Nothing here runs.
part of state

pub spec fn State.saved_job(self, name: JobName) -> Job? {
  @jobs.row(name) else @done_jobs.row(name)
}

pub spec fn State.is_queued(self, name: JobName) -> Bool {
  @jobs.row(name)?.status is some(:queued)
}

pub spec fn State.has_ended_in_memory(self, name: JobName) -> Bool {
  @jobs.row(name) is some(job) and not (job.status is :queued | :assigned(_))
}

pub spec fn State.is_on(self, name: JobName, lathe: LatheName) -> Bool {
  @jobs.row(name)?.status is some(:assigned(owner)) and owner == lathe
}

pub spec fn State.is_idle(self, lathe: LatheName) -> Bool {
  every name: JobName { not @is_on(name, lathe) }
}

spec fn State.can_be_made(self, job: Job) -> Bool {
  any name: LatheName {
    @lathes.row(name) is some(lathe) and dispatch.is_open_to(Station { name, lathe }, job)
  }
}

// The job is queued, and it's held or every lathe that fits it has declined it.
pub spec fn State.is_set_aside(self, name: JobName) -> Bool {
  job = @jobs.row(name) else return false
  is_declined = every lathe_name: LatheName {
    if @lathes.row(lathe_name) is some(lathe) and dispatch.can_make(lathe, job) {
      job.declines.has(lathe_name)
    }
  }

  job.status is :queued and (job.hold is not none or is_declined)
}

// Any other job that needs one of this one's shared tools is set aside.
spec fn State.has_no_live_rival(self, name: JobName, job: Job) -> Bool {
  every tool in job.needs.tools {
    every other: JobName {
      if other != name and @jobs.row(other) is some(rival) and rival.needs.tools.has(tool) {
        not @is_shared(tool) or @is_set_aside(other)
      }
    }
  }
}

pub spec fn State.is_shared(self, tool: Tool) -> Bool { @shared_tools.row(tool) is not none }

spec fn State.is_in_use(self, tool: Tool) -> Bool {
  any name: JobName { @is_using(name, tool) }
}

// The job is assigned, and needs the tool.
spec fn State.is_using(self, name: JobName, tool: Tool) -> Bool {
  @jobs.row(name) is some(job) and job.status is :assigned(_) and job.needs.tools.has(tool)
}

spec fn State.is_needed_on(self, tool: Tool, lathe: LatheName) -> Bool {
  any name: JobName { @is_using(name, tool) and @is_on(name, lathe) }
}

// The tool is shared, and this lathe's job needs it, or no lathe's does and it was last seen here.
pub spec fn State.is_placed_on(self, tool: Tool, lathe: LatheName) -> Bool {
  shared = @shared_tools.row(tool) else return false
  @is_needed_on(tool, lathe) or (not @is_in_use(tool) and shared.last_seen_on == lathe)
}

// Whether `name` is a queued job that keeps the tool from those that arrived when `arrival` did.
spec fn State.reserves(self, name: JobName, tool: Tool, arrival: Int) -> Bool {
  job = @jobs.row(name) else return false
  job.status is :queued
    and job.arrival <= arrival
    and job.skips == job.skip_limit
    and job.needs.tools.has(tool)
    and @can_be_made(job)
}

// The job is queued, it's open to the lathe, and no other job has or reserves its shared tools.
spec fn State.could_start(self, station: Station, name: JobName) -> Bool {
  job = @jobs.row(name) else return false
  job.status is :queued and dispatch.is_open_to(station, job) and every tool in job.needs.tools {
    is_reserved = any other: JobName { other != name and @reserves(other, tool, job.arrival) }
    not (@is_shared(tool) and (@is_in_use(tool) or is_reserved))
  }
}

// The job isn't held, some lathe fits it and hasn't declined it, and none of its shared tools is in
// use or reserved by an older job.
spec fn State.is_ready(self, job: Job) -> Bool {
  @can_be_made(job) and every tool in job.needs.tools {
    is_reserved = any other: JobName {
      @jobs.row(other) is some(older)
        and older.arrival < job.arrival
        and @reserves(other, tool, job.arrival)
    }

    not (@is_shared(tool) and (@is_in_use(tool) or is_reserved))
  }
}

// No place in the queue comes twice. The store sees to that, since the queue's index is unique, but
// a proof isn't told so.
spec fn has_no_ties(queue: [(JobName, Job)]) -> Bool {
  every later in 0..queue.size {
    every earlier in 0..later { queue[earlier].1.arrival != queue[later].1.arrival }
  }
}

// A job at its limit only waits for an older one at its limit. A rushed one waits for any at its
// limit, or an older one that's rushed. Any other also waits for one that's rushed, needs fewer
// changes, or is older and needs as many.
spec fn State.may_go_before(self, first: Job, other: Job, mounted: Set<Tool>) -> Bool {
  is_due = first.skips == first.skip_limit
  is_older = first.arrival <= other.arrival
  if other.skips == other.skip_limit { return is_due and is_older }
  if other.is_rushed { return is_due or (first.is_rushed and is_older) }
  saving = @changes_for(other, mounted) - @changes_for(first, mounted)
  is_due or first.is_rushed or saving > 0 or (saving == 0 and is_older)
}

spec fn State.changes_for(self, job: Job, mounted: Set<Tool>) -> Int {
  going_in = job.needs.tools.keys().count(tool => not mounted.has(tool))
  coming_out = mounted.keys().count(tool => @is_shared(tool) and not job.needs.tools.has(tool))
  max(going_in, coming_out)
}

// The list has each queued job and no other, oldest first.
spec fn State.is_listed_by(self, queue: [(JobName, Job)]) -> Bool {
  has_no_other = every (name, job) in queue {
    identical(@jobs.row(name), some(job)) and job.status is :queued
  }

  has_each = every name: JobName {
    if @is_queued(name) {
      any entry in queue { entry.0 == name }
    }
  }

  is_in_order = every later in 0..queue.size {
    every earlier in 0..later { queue[earlier].1.arrival <= queue[later].1.arrival }
  }

  has_no_other and has_each and is_in_order
}

// The floor has all of the shop, and nothing that isn't in it.
spec fn State.is_shown_by(self, floor: Floor, queue: [(JobName, Job)]) -> Bool {
  has_queue = floor.queue.size == queue.size
    and every at, entry in queue { identical(floor.queue[at], entry.1) }
  has_lathes = every job: Job { floor.can_be_made(job) == @can_be_made(job) }
  has_tools = every tool: Tool {
    floor.shared_tools.has(tool) == @is_shared(tool)
      and floor.users.has(tool) == (@is_shared(tool) and @is_in_use(tool))
  }

  has_queue and has_lathes and has_tools
}

// No two assigned jobs need the same shared tool.
pub spec fn State.shares_safely(self) -> Bool {
  every tool: Tool {
    every first: JobName {
      every second: JobName {
        if @is_using(first, tool) and @is_using(second, tool) {
          first == second or not @is_shared(tool)
        }
      }
    }
  }
}

// Every assigned job is on a lathe that exists, and that can make it.
spec fn State.assignments_fit(self) -> Bool {
  every name: JobName {
    if @jobs.row(name) is some(job) and job.status is :assigned(lathe_name) {
      @lathes.row(lathe_name) is some(lathe) and dispatch.can_make(lathe, job)
    }
  }
}

pub spec fn State.has_one_job_per_lathe(self) -> Bool {
  every lathe: LatheName {
    every first: JobName {
      every second: JobName {
        if @is_on(first, lathe) and @is_on(second, lathe) { first == second }
      }
    }
  }
}

pub proof fn new_shop_is_safe() {
  claim State {}.shares_safely() and State {}.assignments_fit() and State {}.has_one_job_per_lathe()
}

// The job is as it was, but for one more skip if it was passed over.
spec fn only_skipped(was: Job?, now: Job?, is_passed_over: Bool) -> Bool {
  earlier = was else return now is none
  now is some(later)
    and identical(later.needs, earlier.needs)
    and later.arrival == earlier.arrival
    and later.skip_limit == earlier.skip_limit
    and later.status == earlier.status
    and later.assignment == earlier.assignment
    and later.hold == earlier.hold
    and identical(later.declines, earlier.declines)
    and later.is_rushed == earlier.is_rushed
    and later.skips == earlier.skips + if is_passed_over { 1 } else { 0 }
}

// The job is as it was, but for any decline by this lathe, which is gone.
spec fn only_decline_dropped(was: Job?, now: Job?, lathe: LatheName) -> Bool {
  (some(earlier), some(later)) = (was, now) else return was is none and now is none
  identical(later, Job { ..earlier, declines: later.declines }) and every other: LatheName {
    later.declines.get(other) == if other == lathe { none } else { earlier.declines.get(other) }
  }
}

// The job is as it was, but that it's now on the lathe, under this number. It wasn't held, and the
// lathe hadn't declined it.
spec fn only_assigned(was: Job?, now: Job?, lathe: LatheName, number: Size) -> Bool {
  was is some(job)
    and job.hold is none
    and not job.declines.has(lathe)
    and identical(now, some(Job { ..job, status: :assigned(lathe), assignment: number }))
}

// No job has changed, except that queued ones may have been passed over or given to this lathe.
spec fn State.only_dispatches_since(self, before: State, lathe: LatheName) -> Bool {
  every name: JobName {
    was = before.jobs.row(name)
    now = @jobs.row(name)
    only_skipped(was, now, false)
      or (before.is_queued(name)
        and (only_skipped(was, now, true) or only_assigned(was, now, lathe, @assignments)))
  }
}

// No job that was set aside has changed.
spec fn State.keeps_aside_since(self, before: State) -> Bool {
  every name: JobName {
    if before.is_set_aside(name) { only_skipped(before.jobs.row(name), @jobs.row(name), false) }
  }
}

// The shop has used one more number if the lathe has been given a job, and otherwise none.
spec fn State.counts_assignment_since(self, before: State, lathe: LatheName) -> Bool {
  is_given_job = before.is_idle(lathe) and not @is_idle(lathe)
  @assignments == before.assignments + if is_given_job { 1 } else { 0 }
}

// The chosen job is on the lathe, each that was passed over has one more skip, and no other job has
// changed.
spec fn State.saves_choice(self, before: State, picked: Choice?, lathe: LatheName) -> Bool {
  choice = picked else return identical(@jobs, before.jobs)
  queue = before.queue()
  every name: JobName {
    was = before.jobs.row(name)
    now = @jobs.row(name)
    if queue.get(choice.chosen)?.0 == name {
      only_assigned(was, now, lathe, @assignments)
    } else {
      only_skipped(was, now, any at in choice.passed_over { queue.get(at)?.0 == name })
    }
  }
}

// If there was a job that the lathe could start, it now has that one, or one that may go before it.
spec fn State.is_fair_since(self, before: State, station: Station, mounted: Set<Tool>) -> Bool {
  every rival: JobName {
    if before.jobs.row(rival) is some(waiting) and before.could_start(station, rival) {
      not @is_idle(station.name) and every name: JobName {
        if @jobs.row(name) is some(job) and @is_on(name, station.name) {
          before.may_go_before(job, waiting, mounted)
        }
      }
    }
  }
}
