// Carries out requests, and returns their replies. Nothing here waits.
import ./access { Caller }
import ./protocol { Command, Query }
import ./rejection { Rejection }
import ./replies
import ./shop { AssignmentRef, Job, JobName, LatheName, Status, Tool }
import ./state { State, is_same_but_for_marks }

pub fn run(edit state: State, caller: Caller, command: Command) -> Text {
  // No command moves a job, unless it's the one for that move and its sender may make it.
  claim every name: JobName {
    was = (old state).saved_job(name)
    now = state.saved_job(name)?.status
    was?.status == now or asks_for_move(caller, command, name, was, now)
  }

  // Only NEXT counts a skip.
  claim every name: JobName {
    if (old state).saved_job(name) is some(was) and state.saved_job(name) is some(now) {
      now.skips == was.skips or command is :next(_)
    }
  }

  // A job that was accepted is in the queue, just as it was asked for.
  claim if succeeds and command is :add(name, needs, skip_limit) {
    state.saved_job(name) is some(job)
      and job.status is :queued
      and identical(job.needs, needs)
      and job.skip_limit == skip_limit
  }

  // No job is stuck. A queued one can be canceled, and an assigned one confirmed or handed back.
  claim if command is :cancel(name) and caller is :planner and (old state).is_queued(name) {
    succeeds and state.saved_job(name) is none
  }

  claim if command is :confirm(name, which) | :hand_back(name, which) {
    was = (old state).saved_job(name)
    if was?.status is some(:assigned(lathe)) and names_assignment(caller, which, was) {
      wanted: Status = if command is :confirm(_, _) { :done(lathe) } else { :queued }
      succeeds and state.saved_job(name)?.status == wanted
    }
  }

  // Whenever it arrives, nothing that a planner sends takes a job from an operator, unless it has
  // that job's name and the number of that assignment. Only its hold, declines and rush may change.
  claim every name: JobName {
    if caller is :planner
        and (old state).saved_job(name) is some(job)
        and job.status is :assigned(_) {
      is_same_but_for_marks(some(job), state.saved_job(name))
        or (command is :confirm(named, which) | :hand_back(named, which)
          and named == name
          and which.lathe is none
          and which.number == job.assignment)
    }
  }

  // A DONE, RETURN or DECLINE that doesn't name the job's present assignment changes nothing. It's
  // refused, unless it confirms a job that's done, and is from a planner or the lathe that did it.
  claim if command is :confirm(name, which) | :hand_back(name, which) | :decline(name, _, which) {
    was = (old state).saved_job(name)
    if not names_assignment(caller, which, was) {
      identical(state, old state)
        and succeeds == (command is :confirm(_, _) and may_confirm_again(caller, which, was))
    }
  }

  // Whenever it arrives and whoever sends it, a request that gives a number leaves every other
  // assignment just as it was.
  claim every name: JobName {
    if number_given(command) is some((named, number))
        and (old state).saved_job(name) is some(job)
        and (name != named or job.assignment != number) {
      identical(state.saved_job(name), some(job))
    }
  }

  // No operator is newly given a job that's held, or that their lathe has declined.
  claim every name: JobName {
    if (old state).saved_job(name) is some(was)
        and state.saved_job(name)?.status is some(:assigned(lathe))
        and was.status != :assigned(lathe) {
      was.hold is none and not was.declines.has(lathe)
    }
  }

  // A hold stands from a planner's HOLD until their RELEASE, or until the job is done or canceled.
  claim every name: JobName {
    was = (old state).saved_job(name)
    now = state.saved_job(name)
    if succeeds and command is :hold(named, reason) and named == name {
      caller is :planner and now?.hold == reason
    } else if succeeds and command == :lift_hold(name) {
      caller is :planner and now?.hold is none
    } else {
      now?.hold == if has_just_ended(was, now) { none } else { was?.hold }
    }
  }

  // So does a lathe's decline, except that it also goes when the lathe is retired.
  claim every name: JobName {
    every lathe: LatheName {
      was = (old state).saved_job(name)
      now = state.saved_job(name)
      standing = now?.declines.get(lathe)
      if succeeds
          and command is :decline(named, reason, _)
          and named == name
          and caller == :terminal(lathe) {
        was?.status == :assigned(lathe) and now?.status == :queued and standing == reason
      } else if succeeds and command == :lift_decline(name, lathe) {
        caller is :planner and standing is none
      } else if succeeds and command == :retire(lathe) {
        now?.status is some(:done(_)) or standing is none
      } else {
        standing == if has_just_ended(was, now) { none } else { was?.declines.get(lathe) }
      }
    }
  }

  // A rush stands from a planner's RUSH until their UNRUSH, or until the job is done or canceled.
  claim every name: JobName {
    was = (old state).saved_job(name)
    now = state.saved_job(name)
    is_rushed = now?.is_rushed == true
    if succeeds and command is :rush(named) | :unrush(named) and named == name {
      caller is :planner and is_rushed == (command is :rush(_))
    } else {
      is_rushed == (was?.is_rushed == true and not has_just_ended(was, now))
    }
  }

  // A planner can always rush a job that isn't done, or take that back.
  claim if caller is :planner
      and command is :rush(name) | :unrush(name)
      and (old state).saved_job(name)?.status is some(:queued | :assigned(_)) {
    succeeds
  }

  // A job that's set aside stays in its place with its skips, unless it's canceled.
  claim every name: JobName {
    if (old state).is_set_aside(name) and command != :cancel(name) {
      (old state).saved_job(name) is some(was)
        and state.saved_job(name) is some(now)
        and now.status is :queued
        and now.arrival == was.arrival
        and now.skips == was.skips
    }
  }

  // A planner can always hold or release a job that isn't done, and lift a known lathe's decline.
  claim if caller is :planner
      and command is :hold(name, _) | :lift_hold(name) | :lift_decline(name, _)
      and (old state).saved_job(name)?.status is some(:queued | :assigned(_)) {
    succeeds or (command is :lift_decline(_, lathe) and state.lathes.row(lathe) is none)
  }

  // A job that's given out takes the shop's next number, and nothing else changes a job's number.
  claim every name: JobName {
    if (old state).saved_job(name) is some(was) and state.saved_job(name) is some(now) {
      if was.status is :queued and now.status is :assigned(_) {
        now.assignment == (old state).assignments + 1 and state.assignments == now.assignment
      } else {
        now.assignment == was.assignment
      }
    }
  }

  // Nothing else uses a number up, or gives one back.
  claim state.assignments == (old state).assignments
    or (caller is :terminal(lathe) and (old state).is_idle(lathe) and not state.is_idle(lathe))

  // The shop's past doesn't pile up in memory. No command leaves a job there once it has ended.
  claim every name: JobName {
    if state.has_ended_in_memory(name) { (old state).has_ended_in_memory(name) }
  }

  // The lathes and the shared tools are just what planners have said, since a setup that's safe for
  // any others could still be wrong for the real shop.
  claim every name: LatheName {
    now = state.lathes.row(name)
    if succeeds and command is :set_lathe(named, lathe) and named == name {
      caller is :planner and identical(now, some(lathe))
    } else if succeeds and command == :retire(name) {
      caller is :planner and now is none
    } else {
      identical(now, (old state).lathes.row(name))
    }
  }

  claim every tool: Tool {
    if succeeds and command is :share(named) | :unshare(named) and named == tool {
      caller is :planner and state.is_shared(tool) == (command is :share(_))
    } else {
      state.is_shared(tool) == (old state).is_shared(tool)
    }
  }

  // The reply to NEXT describes the work that was found for the caller's own lathe and report.
  claim if succeeds and command is :next(reported) {
    any State.next_work(_, asker, tools) returned found {
      caller == :terminal(asker)
        and identical(tools, reported)
        and result
          == replies.ok(replies.next_lines(found, (old state).disputed_tools(asker, reported)))
    }
  }

  // An operator is never told to run a job that isn't saved as their lathe's, or that there's no
  // work while one is.
  claim if succeeds and caller is :terminal(lathe) and command is :next(_) {
    any State.next_work(_, _, _) returned found {
      if found is some(work) { state.is_on(work.name, lathe) } else { state.is_idle(lathe) }
    }
  }

  // An operator whose job is held is always told so, and why.
  claim every name: JobName {
    if succeeds
        and caller is :terminal(lathe)
        and command is :next(_)
        and state.has_one_job_per_lathe()
        and state.is_on(name, lathe)
        and state.saved_job(name)?.hold is some(reason) {
      any replies.ok(lines) returned reply { result == reply and lines.has("HELD {reason}") }
    }
  }

  // An operator who reports a shared tool that the shop had on another lathe is always warned.
  claim if succeeds
      and caller is :terminal(lathe)
      and command is :next(reported)
      and (old state).shares_safely() {
    any replies.ok(lines) returned reply {
      result == reply and every tool in reported {
        every other: LatheName {
          if other != lathe and (old state).is_placed_on(tool, other) {
            lines.has("CHECK {tool} {other}")
          }
        }
      }
    }
  }

  claim if (old state).has_one_job_per_lathe() { state.has_one_job_per_lathe() }

  claim State.next_work.calls.size <= 1
  claim if caller is :terminal(_) and command is :next(_) { succeeds or State.next_work failed _ }

  if not caller.may_run(command) { fail Rejection.not_allowed }
  match command {
    :set_lathe(name, lathe) => state.set_lathe(name, lathe)
    :retire(lathe) => state.retire_lathe(lathe)
    :share(tool) => state.share_tool(tool)
    :unshare(tool) => state.unshare_tool(tool)
    :add(job, needs, skip_limit) => state.add_job(job, needs, skip_limit)
    :cancel(job) => state.cancel_job(job)
    :hold(job, reason) => {
      state.set_hold(job, reason)
      return replies.ok(replies.hold_lines(state.job(job)))
    }
    :lift_hold(job) => state.set_hold(job, none)
    :decline(job, reason, which) => state.decline(job, reason, which)
    :lift_decline(job, lathe) => state.lift_decline(job, lathe)
    :rush(job) => state.set_rush(job, true)
    :unrush(job) => state.set_rush(job, false)
    :confirm(job, which) => state.confirm(job, which)
    :hand_back(job, which) => state.hand_back(job, which)
    :next(mounted) => {
      lathe = caller.lathe() else panic("only a terminal may ask for work")
      disputed = state.disputed_tools(lathe, mounted)  // before the report is believed
      return replies.ok(replies.next_lines(state.next_work(lathe, mounted), disputed))
    }
  }

  replies.ok()
}

spec fn asks_for_move(
  caller: Caller,
  command: Command,
  name: JobName,
  was: Job?,
  now: Status?,
) -> Bool {
  match (was?.status, now) {
    (none, some(:queued)) => caller is :planner and command is :add(job, _, _) and job == name
    (some(:queued), none) => caller is :planner and command == :cancel(name)
    (some(:queued), some(:assigned(lathe))) => caller == :terminal(lathe) and command is :next(_)
    (some(:assigned(_)), some(:queued)) => command is :hand_back(job, which)
        | :decline(job, _, which)
      and job == name
      and names_assignment(caller, which, was)
    (some(:assigned(_)), some(:done(_))) =>
      command is :confirm(job, which) and job == name and names_assignment(caller, which, was)
    else => false
  }
}

// Whether the job has been canceled or confirmed between these.
spec fn has_just_ended(was: Job?, now: Job?) -> Bool {
  now is none or (was?.status is some(:assigned(_)) and now?.status is some(:done(_)))
}

// Whether the caller means the job's present assignment, and may end it.
spec fn names_assignment(caller: Caller, which: AssignmentRef, job: Job?) -> Bool {
  some(Job { status: :assigned(lathe), assignment, .. }) = job else return false
  match caller {
    :planner => which.lathe is none and which.number == assignment
    :terminal(own) =>
      own == lathe and which.lathe == own and (which.number is none or which.number == assignment)
  }
}

// Whether the job is done, and the caller is a planner or the lathe that did it.
spec fn may_confirm_again(caller: Caller, which: AssignmentRef, job: Job?) -> Bool {
  some(Job { status: :done(lathe), .. }) = job else return false
  match caller {
    :planner => which.lathe is none
    :terminal(own) => own == lathe and which.lathe == own
  }
}

// The job and the number of a request that gives one.
spec fn number_given(command: Command) -> (JobName, Int)? {
  match command {
    :confirm(job, which) | :hand_back(job, which) | :decline(job, _, which) =>
      (job, try which.number)
    else => none
  }
}

pub fn answer(state: State, query: Query) -> Text {
  // JOB describes the job as it's saved, so the number that it shows is the one that `run` takes.
  claim if query is :job(name) and state.saved_job(name) is some(job) {
    succeeds and result == replies.ok(replies.job_lines(name, job))
  }

  // TOOLS shows the places that `run` checks a report against.
  claim if query is :tools {
    succeeds
      and result
        == replies.ok(state.tool_places().map(((tool, place)) => replies.tool_line(tool, place)))
  }

  lines = match query {
    :lathes => state.lathes.all()
      .map(row => replies.lathe_line(row.key(), row.value(), state.job_on(row.key())?.0))
    :tools => state.tool_places().map(((tool, place)) => replies.tool_line(tool, place))
    :queue => state.queue().map(((name, job)) => replies.job_line(name, job))
    :blocked => state.blocked_jobs().map(((name, obstacle)) => replies.blocked_line(name, obstacle))
    :job(name) => replies.job_lines(name, state.job(name))
  }

  replies.ok(lines)
}
