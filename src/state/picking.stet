// Answers a lathe that asks for work. It saves the choice that src/dispatch.stet makes, and has
// src/setup.stet plan the swaps.
part of state

pub data Work {
  name: JobName,
  job: Job,
  setup: Setup,
  fetch_from: Map<Tool, LatheName>,  // for each tool to load that was left on another lathe
}

// A lathe that already has a job gets the same one, so it's safe to ask again after a lost reply.
pub fn State.next_work(edit self, lathe_name: LatheName, mounted: Set<Tool>) -> Work? {
  // A known lathe is never refused, unless it reports more tools than it can hold.
  spec before = old self
  spec asker = before.lathes.row(lathe_name)
  claim succeeds == (asker is some(known) and mounted.size <= known.positions)

  // What's saved is the picker's choice, unless the lathe already had a job.
  claim if succeeds and asker is some(known) {
    if before.is_idle(lathe_name) {
      @saves_choice(
        before,
        before.floor().choose(Station { name: lathe_name, lathe: known }, mounted),
        lathe_name,
      )
    } else {
      identical(@jobs, before.jobs)
    }
  }

  // The lathe is told of the job that's saved as its own, if there is one.
  claim if succeeds {
    match result {
      some(work) =>
        @is_on(work.name, lathe_name) and identical(@jobs.row(work.name), some(work.job))
      none => @is_idle(lathe_name)
    }
  }

  // Whatever the picker says, an idle lathe never leaves a job that it could start for nothing, or
  // for one that should have waited.
  claim if succeeds and asker is some(known) and before.is_idle(lathe_name) {
    @is_fair_since(before, Station { name: lathe_name, lathe: known }, mounted)
  }

  // A job that's set aside gains no skips, and no other job waits for it or for its tools.
  claim @keeps_aside_since(before)
  claim if succeeds and asker is some(known) and before.is_idle(lathe_name) {
    every name: JobName {
      if before.jobs.row(name) is some(job)
          and job.status is :queued
          and dispatch.is_open_to(Station { name: lathe_name, lathe: known }, job)
          and before.has_no_live_rival(name, job) {
        result is some(work) and before.may_go_before(work.job, job, mounted)
      }
    }
  }

  // After the swaps the tools fit, the job has all of its own, and no other shared tool is left in.
  // There are as many swaps as the job was picked for.
  claim if succeeds and asker is some(known) and result is some(work) {
    turret = work.setup.applied_to(mounted)
    needed = work.job.needs.tools
    turret.size <= known.positions
      and every tool in needed { turret.has(tool) }
      and every tool in turret { needed.has(tool) or not before.is_shared(tool) }
      and work.setup.change_count() == before.changes_for(work.job, mounted)
  }

  // The proofs of `State.rules` and `commands.run` rest on these.
  claim if before.shares_safely() { @shares_safely() }
  claim if before.assignments_fit() { @assignments_fit() }
  claim identical(@lathes, old @lathes) and @arrivals == old @arrivals
  claim @only_dispatches_since(before, lathe_name)
  claim @counts_assignment_since(before, lathe_name)
  claim every tool: Tool { @is_shared(tool) == before.is_shared(tool) }

  lathe = @lathes.get(lathe_name) else fail Rejection.no_such_lathe
  if mounted.size > lathe.positions { fail Rejection.too_many_tools }
  station = Station { name: lathe_name, lathe }
  if @job_on(lathe_name) is none { @assign_job(station, mounted) }
  @record_sighting(lathe_name, mounted)

  (name, job) = try @job_on(lathe_name)
  shared_tools = @shared_tool_set()
  upcoming = dispatch.forecast(@queued_jobs(), shared_tools, station, mounted, job)
  changes = setup.plan(lathe.positions, mounted, job.needs.tools, shared_tools, upcoming)
  proof same_changes(before, shared_tools, job, mounted)
  Work { name, job, setup: changes, fetch_from: @find_elsewhere(changes.load, lathe_name) }
}

fn State.assign_job(edit self, station: Station, mounted: Set<Tool>) {
  proved require identical(@lathes.row(station.name), some(station.lathe))
    and @is_idle(station.name)
  claim if (old self).shares_safely() { @shares_safely() }
  claim if (old self).assignments_fit() { @assignments_fit() }
  claim identical(self, State { ..old self, jobs: @jobs, assignments: @assignments })
  claim @only_dispatches_since(old self, station.name)
  claim @counts_assignment_since(old self, station.name)
  claim @saves_choice(old self, (old self).floor().choose(station, mounted), station.name)
  claim @is_fair_since(old self, station, mounted)
  claim @keeps_aside_since(old self)

  picked = @floor().choose(station, mounted)
  spec floor = @floor()
  spec listed = @queue()
  prove every rival: JobName {
    if @jobs.row(rival) is some(waiting) and @could_start(station, rival) {
      picked is some(choice) and @may_go_before(listed[choice.chosen].1, waiting, mounted)
    }
  } by {
    choice_is_fair(self, listed, floor, station, mounted, picked?.chosen, rival)
  }

  choice = picked else return
  queue = @queue()
  (name, job) = queue[choice.chosen]
  prove every tool in job.needs.tools {
    every other: JobName {
      if @is_using(other, tool) { not @is_shared(tool) }
    }
  }

  @count_skips(Set.of(choice.passed_over.map(at => queue[at].0)))
  @assignments += 1
  @jobs.put(name, Job { ..job, status: :assigned(station.name), assignment: @assignments })
}

fn State.count_skips(edit self, names: Set<JobName>) {
  claim identical(self, State { ..old self, jobs: @jobs })
  claim every name: JobName {
    only_skipped((old @jobs).row(name), @jobs.row(name), names.has(name))
  }

  for name in names {
    job = @jobs.get(name) else panic("only a queued job is passed over")
    @jobs.put(name, Job { ..job, skips: job.skips + 1 })
  }
}
