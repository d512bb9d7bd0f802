// Carries out requests, and returns their replies. Nothing here waits.
part command_terms

import ./access { Caller }
import ./protocol { Command, Query }
import ./rejection { Rejection }
import ./replies
import ./shop { AssignmentRef, Job, JobName, LatheName, Status, Tool }
import ./state { State }

pub fn run(edit state: State, caller: Caller, command: Command) -> Text {
  // Each rule that is only named here is in src/command_terms.stet, under the same heading.
  spec call = Call { before: old state, caller, command }

  // ## Jobs
  claim call.moves_jobs_only_as_asked(state)
  claim call.counts_skips_only_for_next(state)
  claim call.queues_added_job(state, succeeds)
  claim call.lets_planner_cancel(state, succeeds)
  claim call.files_ended_jobs(state)

  // ## Assignments and their numbers
  claim call.numbers_new_assignment(state)
  claim call.uses_no_other_number(state)
  claim call.ends_named_assignment(state, succeeds)
  claim call.ignores_wrong_assignment(state, succeeds)
  claim call.touches_only_numbered_job(state)
  claim call.keeps_planner_off_running_jobs(state)

  // ## Holds and declines
  claim call.keeps_holds(state, succeeds)
  claim call.keeps_declines(state, succeeds)
  claim call.lets_planner_hold_and_release(state, succeeds)
  claim call.assigns_nothing_held_or_declined(state)
  claim call.leaves_jobs_set_aside(state)

  // ## Rushes
  claim call.keeps_rushes(state, succeeds)
  claim call.lets_planner_rush_and_unrush(succeeds)

  // ## Lathes and shared tools
  claim call.keeps_lathes_as_planned(state, succeeds)
  claim call.keeps_sharing_as_planned(state, succeeds)

  // ## NEXT
  // It's one call of `next_work`, and is only refused if that is. So the claims there hold for the
  // whole command: no skip is counted twice, and a known lathe's valid report is always answered.
  claim State.next_work.calls.size <= 1
  claim if caller is :terminal(_) and command is :next(_) { succeeds or State.next_work failed _ }

  // The reply to NEXT describes the work that was found for the caller's own lathe and report.
  claim if succeeds and command is :next(reported) {
    any State.next_work(_, asker, tools) returned found {
      caller == :terminal(asker)
        and identical(tools, reported)
        and result
          == replies.ok(replies.next_lines(found, (old state).disputed_tools(asker, reported)))
    }
  }

  // An operator is never told to run a job that isn't saved as their lathe's, or that there's no
  // work while one is.
  claim if succeeds and caller is :terminal(lathe) and command is :next(_) {
    any State.next_work(_, _, _) returned found {
      if found is some(work) { state.is_on(work.name, lathe) } else { state.is_idle(lathe) }
    }
  }

  // No lathe ever gets a second job, so "its job" can only mean one. The next claim relies on that.
  claim if (old state).has_one_job_per_lathe() { state.has_one_job_per_lathe() }

  // An operator whose job is held is always told so, and why.
  claim every name: JobName {
    if succeeds
        and caller is :terminal(lathe)
        and command is :next(_)
        and state.has_one_job_per_lathe()
        and state.is_on(name, lathe)
        and state.saved_job(name)?.hold is some(reason) {
      any replies.ok(lines) returned reply { result == reply and lines.has("HELD {reason}") }
    }
  }

  // An operator who reports a shared tool that the shop had on another lathe is always warned.
  claim if succeeds
      and caller is :terminal(lathe)
      and command is :next(reported)
      and (old state).shares_safely() {
    any replies.ok(lines) returned reply {
      result == reply and every tool in reported {
        every other: LatheName {
          if other != lathe and (old state).is_placed_on(tool, other) {
            lines.has("CHECK {tool} {other}")
          }
        }
      }
    }
  }

  if not caller.may_run(command) { fail Rejection.not_allowed }
  match command {
    :set_lathe(name, lathe) => state.set_lathe(name, lathe)
    :retire(lathe) => state.retire_lathe(lathe)
    :share(tool) => state.share_tool(tool)
    :unshare(tool) => state.unshare_tool(tool)
    :add(job, needs, skip_limit) => state.add_job(job, needs, skip_limit)
    :cancel(job) => state.cancel_job(job)
    :hold(job, reason) => {
      state.set_hold(job, reason)
      return replies.ok(replies.hold_lines(state.job(job)))
    }
    :lift_hold(job) => state.set_hold(job, none)
    :decline(job, reason, which) => state.decline(job, reason, which)
    :lift_decline(job, lathe) => state.lift_decline(job, lathe)
    :rush(job) => state.set_rush(job, true)
    :unrush(job) => state.set_rush(job, false)
    :confirm(job, which) => state.confirm(job, which)
    :hand_back(job, which) => state.hand_back(job, which)
    :next(mounted) => {
      lathe = caller.lathe() else panic("only a terminal may ask for work")
      disputed = state.disputed_tools(lathe, mounted)  // before the report is believed
      return replies.ok(replies.next_lines(state.next_work(lathe, mounted), disputed))
    }
  }

  replies.ok()
}

pub fn answer(state: State, query: Query) -> Text {
  // JOB describes the job as it's saved, so the number that it shows is the one that `run` takes.
  claim if query is :job(name) and state.saved_job(name) is some(job) {
    succeeds and result == replies.ok(replies.job_lines(name, job))
  }

  // TOOLS shows the places that `run` checks a report against.
  claim if query is :tools {
    succeeds
      and result
        == replies.ok(state.tool_places().map(((tool, place)) => replies.tool_line(tool, place)))
  }

  lines = match query {
    :lathes => state.lathes.all()
      .map(row => replies.lathe_line(row.key(), row.value(), state.job_on(row.key())?.0))
    :tools => state.tool_places().map(((tool, place)) => replies.tool_line(tool, place))
    :queue => state.queue().map(((name, job)) => replies.job_summary(name, job))
    :blocked => state.blocked_jobs().map(((name, obstacle)) => replies.blocked_line(name, obstacle))
    :job(name) => replies.job_lines(name, state.job(name))
  }

  replies.ok(lines)
}
