// States the rules that `run` claims, under the same headings. They're written apart from the code,
// so that a slip there doesn't change them too. Nothing here runs.
part of commands

// What `run` was given. Each rule compares this with the shop that's left `after` it.
spec data Call { before: State, caller: Caller, command: Command }

// ## Jobs

// No command moves a job, unless it's the one for that move and its sender may make it.
spec fn Call.moves_jobs_only_as_asked(self, after: State) -> Bool {
  every name: JobName {
    was = @before.saved_job(name)
    now = after.saved_job(name)?.status
    was?.status == now or asks_for_move(@caller, @command, name, was, now)
  }
}

spec fn Call.counts_skips_only_for_next(self, after: State) -> Bool {
  every name: JobName {
    if @before.saved_job(name) is some(was) and after.saved_job(name) is some(now) {
      now.skips == was.skips or @command is :next(_)
    }
  }
}

// A job that was accepted is in the queue, just as it was asked for.
spec fn Call.queues_added_job(self, after: State, succeeded: Bool) -> Bool {
  if succeeded and @command is :add(name, needs, skip_limit) {
    after.saved_job(name) is some(job)
      and job.status is :queued
      and identical(job.needs, needs)
      and job.skip_limit == skip_limit
  }
}

// No job is stuck in the queue.
spec fn Call.lets_planner_cancel(self, after: State, succeeded: Bool) -> Bool {
  if @command is :cancel(name) and @caller is :planner and @before.is_queued(name) {
    succeeded and after.saved_job(name) is none
  }
}

// The shop's past doesn't pile up in memory. No command leaves a job there once it has ended.
spec fn Call.files_ended_jobs(self, after: State) -> Bool {
  every name: JobName {
    if after.has_ended_in_memory(name) { @before.has_ended_in_memory(name) }
  }
}

// ## Assignments and their numbers

// A job that's given out takes the shop's next number, and nothing else changes a job's number.
spec fn Call.numbers_new_assignment(self, after: State) -> Bool {
  every name: JobName {
    if @before.saved_job(name) is some(was) and after.saved_job(name) is some(now) {
      if was.status is :queued and now.status is :assigned(_) {
        now.assignment == @before.assignments + 1 and after.assignments == now.assignment
      } else {
        now.assignment == was.assignment
      }
    }
  }
}

// Nothing else uses a number up, or gives one back.
spec fn Call.uses_no_other_number(self, after: State) -> Bool {
  after.assignments == @before.assignments
    or (@caller is :terminal(lathe) and @before.is_idle(lathe) and not after.is_idle(lathe))
}

// No job is stuck on a lathe. A DONE or RETURN that names its present assignment always works.
spec fn Call.ends_named_assignment(self, after: State, succeeded: Bool) -> Bool {
  if @command is :confirm(name, which) | :hand_back(name, which) {
    was = @before.saved_job(name)
    if was?.status is some(:assigned(lathe)) and names_assignment(@caller, which, was) {
      wanted: Status = if @command is :confirm(_, _) { :done(lathe) } else { :queued }
      succeeded and after.saved_job(name)?.status == wanted
    }
  }
}

// A DONE, RETURN or DECLINE that doesn't name the job's present assignment changes nothing. It's
// refused, unless it confirms a job that's done, and is from a planner or the lathe that did it.
spec fn Call.ignores_wrong_assignment(self, after: State, succeeded: Bool) -> Bool {
  if @command is :confirm(name, which) | :hand_back(name, which) | :decline(name, _, which) {
    was = @before.saved_job(name)
    if not names_assignment(@caller, which, was) {
      identical(after, @before)
        and succeeded == (@command is :confirm(_, _) and may_confirm_again(@caller, which, was))
    }
  }
}

// Whenever it arrives and whoever sends it, a request that gives a number leaves every other job
// just as it was. The rule above doesn't say that of a request whose number is right.
spec fn Call.touches_only_numbered_job(self, after: State) -> Bool {
  every name: JobName {
    if number_given(@command) is some((named, number))
        and @before.saved_job(name) is some(job)
        and (name != named or job.assignment != number) {
      identical(after.saved_job(name), some(job))
    }
  }
}

// Nothing that a planner sends takes a job from an operator, but a DONE or RETURN with that job's
// name and number. Unlike the three rules above, this covers all of a planner's commands.
spec fn Call.keeps_planner_off_running_jobs(self, after: State) -> Bool {
  every name: JobName {
    if @caller is :planner and @before.saved_job(name) is some(job) and job.status is :assigned(_) {
      differs_only_in_hold_declines_or_rush(job, after.saved_job(name))
        or (@command is :confirm(named, which) | :hand_back(named, which)
          and named == name
          and which.lathe is none
          and which.number == job.assignment)
    }
  }
}

// ## Holds and declines

// A hold stands from a planner's HOLD until their RELEASE, or until the job is done or canceled.
spec fn Call.keeps_holds(self, after: State, succeeded: Bool) -> Bool {
  every name: JobName {
    was = @before.saved_job(name)
    now = after.saved_job(name)
    if succeeded and @command is :hold(named, reason) and named == name {
      @caller is :planner and now?.hold == reason
    } else if succeeded and @command == :lift_hold(name) {
      @caller is :planner and now?.hold is none
    } else {
      now?.hold == if has_just_ended(was, now) { none } else { was?.hold }
    }
  }
}

// So does a lathe's decline, except that it also goes when the lathe is retired.
spec fn Call.keeps_declines(self, after: State, succeeded: Bool) -> Bool {
  every name: JobName {
    every lathe: LatheName {
      was = @before.saved_job(name)
      now = after.saved_job(name)
      standing = now?.declines.get(lathe)
      if succeeded
          and @command is :decline(named, reason, _)
          and named == name
          and @caller == :terminal(lathe) {
        was?.status == :assigned(lathe) and now?.status == :queued and standing == reason
      } else if succeeded and @command == :lift_decline(name, lathe) {
        @caller is :planner and standing is none
      } else if succeeded and @command == :retire(lathe) {
        now?.status is some(:done(_)) or standing is none
      } else {
        standing == if has_just_ended(was, now) { none } else { was?.declines.get(lathe) }
      }
    }
  }
}

// A planner can always hold or release a job that isn't done, and lift a known lathe's decline.
spec fn Call.lets_planner_hold_and_release(self, after: State, succeeded: Bool) -> Bool {
  if @caller is :planner
      and @command is :hold(name, _) | :lift_hold(name) | :lift_decline(name, _)
      and @before.saved_job(name)?.status is some(:queued | :assigned(_)) {
    succeeded or (@command is :lift_decline(_, lathe) and after.lathes.row(lathe) is none)
  }
}

// No operator is newly given a job that's held, or that their lathe has declined.
spec fn Call.assigns_nothing_held_or_declined(self, after: State) -> Bool {
  every name: JobName {
    if @before.saved_job(name) is some(was)
        and after.saved_job(name)?.status is some(:assigned(lathe))
        and was.status != :assigned(lathe) {
      was.hold is none and not was.declines.has(lathe)
    }
  }
}

// A job that's set aside stays in its place with its skips, unless it's canceled.
spec fn Call.leaves_jobs_set_aside(self, after: State) -> Bool {
  every name: JobName {
    if @before.is_set_aside(name) and @command != :cancel(name) {
      @before.saved_job(name) is some(was)
        and after.saved_job(name) is some(now)
        and now.status is :queued
        and now.arrival == was.arrival
        and now.skips == was.skips
    }
  }
}

// ## Rushes

// A rush stands from a planner's RUSH until their UNRUSH, or until the job is done or canceled.
spec fn Call.keeps_rushes(self, after: State, succeeded: Bool) -> Bool {
  every name: JobName {
    was = @before.saved_job(name)
    now = after.saved_job(name)
    is_rushed = now?.is_rushed == true
    if succeeded and @command is :rush(named) | :unrush(named) and named == name {
      @caller is :planner and is_rushed == (@command is :rush(_))
    } else {
      is_rushed == (was?.is_rushed == true and not has_just_ended(was, now))
    }
  }
}

// A planner can always rush a job that isn't done, or take that back.
spec fn Call.lets_planner_rush_and_unrush(self, succeeded: Bool) -> Bool {
  if @caller is :planner
      and @command is :rush(name) | :unrush(name)
      and @before.saved_job(name)?.status is some(:queued | :assigned(_)) {
    succeeded
  }
}

// ## Lathes and shared tools
// These are just what planners have said, since a setup that's safe for any others could still be
// wrong for the real shop.

spec fn Call.keeps_lathes_as_planned(self, after: State, succeeded: Bool) -> Bool {
  every name: LatheName {
    now = after.lathes.row(name)
    if succeeded and @command is :set_lathe(named, lathe) and named == name {
      @caller is :planner and identical(now, some(lathe))
    } else if succeeded and @command == :retire(name) {
      @caller is :planner and now is none
    } else {
      identical(now, @before.lathes.row(name))
    }
  }
}

spec fn Call.keeps_sharing_as_planned(self, after: State, succeeded: Bool) -> Bool {
  every tool: Tool {
    if succeeded and @command is :share(named) | :unshare(named) and named == tool {
      @caller is :planner and after.is_shared(tool) == (@command is :share(_))
    } else {
      after.is_shared(tool) == @before.is_shared(tool)
    }
  }
}

// ## The words that those rules use

spec fn asks_for_move(
  caller: Caller,
  command: Command,
  name: JobName,
  was: Job?,
  now: Status?,
) -> Bool {
  match (was?.status, now) {
    (none, some(:queued)) => caller is :planner and command is :add(job, _, _) and job == name
    (some(:queued), none) => caller is :planner and command == :cancel(name)
    (some(:queued), some(:assigned(lathe))) => caller == :terminal(lathe) and command is :next(_)
    (some(:assigned(_)), some(:queued)) => match command {
      :hand_back(job, which) | :decline(job, _, which) =>
        job == name and names_assignment(caller, which, was)
      else => false
    }
    (some(:assigned(_)), some(:done(_))) =>
      command is :confirm(job, which) and job == name and names_assignment(caller, which, was)
    else => false
  }
}

spec fn differs_only_in_hold_declines_or_rush(was: Job, now: Job?) -> Bool {
  now is some(later) and identical(later, Job {
    ..was,
    hold: later.hold,
    declines: later.declines,
    is_rushed: later.is_rushed,
  })
}

// Whether the job has been canceled or confirmed between these.
spec fn has_just_ended(was: Job?, now: Job?) -> Bool {
  now is none or (was?.status is some(:assigned(_)) and now?.status is some(:done(_)))
}

// Whether the caller means the job's present assignment, and may end it.
spec fn names_assignment(caller: Caller, which: AssignmentRef, job: Job?) -> Bool {
  some(Job { status: :assigned(lathe), assignment, .. }) = job else return false
  match caller {
    :planner => which.lathe is none and which.number == assignment
    :terminal(own) =>
      own == lathe and which.lathe == own and (which.number is none or which.number == assignment)
  }
}

// Whether the job is done, and the caller is a planner or the lathe that did it.
spec fn may_confirm_again(caller: Caller, which: AssignmentRef, job: Job?) -> Bool {
  some(Job { status: :done(lathe), .. }) = job else return false
  match caller {
    :planner => which.lathe is none
    :terminal(own) => own == lathe and which.lathe == own
  }
}

// The job and the number of a request that gives one.
spec fn number_given(command: Command) -> (JobName, Int)? {
  match command {
    :confirm(job, which) | :hand_back(job, which) | :decline(job, _, which) =>
      (job, try which.number)
    else => none
  }
}
