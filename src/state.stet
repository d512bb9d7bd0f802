// The saved data, and the only code that can change it. A change runs on a draft, which is
// discarded if the change fails.
part state/lathes, state/tools, state/queue
part state/rules, state/terms, proofs/state

import server/saved_state
import server/store
import ./blocked { Obstacle }
import ./dispatch { Choice, Floor, Station }
import ./rejection { Rejection }
import ./setup { Setup }
import ./shop { AssignmentRef, Job, JobName, Lathe, LatheName, Needs, Reason, Status, Tool }

const max_declines_per_lathe = 100

// A shared tool stays in its lathe after a job ends, so the next operator has to be told where it
// is. This is only for hints and warnings, and doesn't decide who may use the tool.
pub data SharedTool { last_seen_on: LatheName? = none }

type DoneJob = Job where it.status is :done(_)

pub data JobIndexes { queue: store.Index<Int>, lathe: store.Index<LatheName> }

pub JobIndexes is store.Indexes<JobName, Job> {
  fn add_keys(edit self, _name: JobName, job: Job) {
    match job.status {
      :queued => @queue.add_unique(job.arrival)
      :assigned(lathe) => @lathe.add_unique(lathe)
      :done(_) => {}
    }
  }
}

pub type State {
  pub readonly lathes: store.Table<LatheName, Lathe> = store.Table(),
  jobs: store.Table<JobName, Job, store.InMemory, JobIndexes> = store.Table(),
  pub readonly shared_tools: store.Table<Tool, SharedTool> = store.Table(),
  arrivals: Int = 0,
  pub readonly assignments: Size = 0,  // the last number that an assignment took

  // A job moves here from `jobs` when it's done. These are kept forever, so they're on disk.
  done_jobs: store.Table<JobName, DoneJob, store.OnDisk> = store.Table(),
}

pub State is store.Tables

pub const database = saved_state.Database<State>.new()

pub fn State.new() -> State { State {} }

// ## Assignments

pub data Work {
  name: JobName,
  job: Job,
  setup: Setup,
  fetch_from: Map<Tool, LatheName>,  // for each tool to load that was left on another lathe
}

pub fn State.job_on(self, lathe: LatheName) -> (JobName, Job)? {
  claim match result {
    some((name, job)) => identical(@jobs.row(name), some(job)) and @is_on(name, lathe)
    none => @is_idle(lathe)
  }

  @jobs.find(it => it.lathe, lathe)
}

fn State.assigned_jobs(self) -> List<Job> { @jobs.all_by(it => it.lathe).values() }

// This moves each lathe out of its row, since a `map` would copy all of its materials again.
fn State.stations(self) -> List<Station> {
  claim every station in result { identical(@lathes.row(station.name), some(station.lathe)) }
  claim every name: LatheName {
    if @lathes.row(name) is not none {
      any station in result { station.name == name }
    }
  }

  rows = @lathes.all().to_list()
  var stations = List<Station>()
  for (name, lathe) in take rows { stations.push(Station { name, lathe }) }

  stations
}

fn State.floor(self) -> Floor {
  claim @is_shown_by(result, @queue())

  shared_tools = Set.of(@shared_tools.all().keys())
  users = @tool_users(tool => shared_tools.has(tool))  // This Set is faster to ask than the table.
  Floor { queue: @queue().map(((_, job)) => job), stations: @stations(), shared_tools, users }
}

// A lathe that already has a job gets the same one, so it's safe to ask again after a lost reply.
pub fn State.next_work(edit self, lathe_name: LatheName, mounted: Set<Tool>) -> Work? {
  // A known lathe is never refused, unless it reports more tools than it can hold.
  spec before = old self
  spec asker = before.lathes.row(lathe_name)
  claim succeeds == (asker is some(known) and mounted.size <= known.positions)

  // What's saved is the picker's choice, unless the lathe already had a job.
  claim if succeeds and asker is some(known) {
    if before.is_idle(lathe_name) {
      @saves_choice(
        before,
        before.floor().choose(Station { name: lathe_name, lathe: known }, mounted),
        lathe_name,
      )
    } else {
      identical(@jobs, before.jobs)
    }
  }

  // The lathe is told of the job that's saved as its own, if there is one.
  claim if succeeds {
    match result {
      some(work) =>
        @is_on(work.name, lathe_name) and identical(@jobs.row(work.name), some(work.job))
      none => @is_idle(lathe_name)
    }
  }

  // Whatever the picker says, an idle lathe never leaves a job that it could start for nothing, or
  // for one that should have waited.
  claim if succeeds and asker is some(known) and before.is_idle(lathe_name) {
    @is_fair_since(before, Station { name: lathe_name, lathe: known }, mounted)
  }

  // A job that's set aside gains no skips, and no other job waits for it or for its tools.
  claim @keeps_aside_since(before)
  claim if succeeds and asker is some(known) and before.is_idle(lathe_name) {
    every name: JobName {
      if before.jobs.row(name) is some(job)
          and job.status is :queued
          and dispatch.is_open_to(Station { name: lathe_name, lathe: known }, job)
          and before.has_no_live_rival(name, job) {
        result is some(work) and before.may_go_before(work.job, job, mounted)
      }
    }
  }

  // After the swaps the tools fit, the job has all of its own, and no other shared tool is left in.
  // There are as many swaps as the job was picked for.
  claim if succeeds and asker is some(known) and result is some(work) {
    turret = work.setup.applied_to(mounted)
    needed = work.job.needs.tools
    turret.size <= known.positions
      and every tool in needed { turret.has(tool) }
      and every tool in turret { needed.has(tool) or not before.is_shared(tool) }
      and work.setup.change_count() == before.changes_for(work.job, mounted)
  }

  // The proofs of `State.rules` and `commands.run` rest on these.
  claim if before.shares_safely() { @shares_safely() }
  claim if before.assignments_fit() { @assignments_fit() }
  claim identical(@lathes, old @lathes) and @arrivals == old @arrivals
  claim @only_dispatches_since(before, lathe_name)
  claim @counts_assignment_since(before, lathe_name)
  claim every tool: Tool { @is_shared(tool) == before.is_shared(tool) }

  lathe = @lathes.get(lathe_name) else fail Rejection.no_such_lathe
  if mounted.size > lathe.positions { fail Rejection.too_many_tools }
  station = Station { name: lathe_name, lathe }
  if @job_on(lathe_name) is none { @assign_job(station, mounted) }
  @record_sighting(lathe_name, mounted)

  (name, job) = try @job_on(lathe_name)
  floor = @floor()
  upcoming = floor.forecast(station, mounted, job)
  changes = setup.plan(lathe.positions, mounted, job.needs.tools, floor.shared_tools, upcoming)
  proof same_changes(before, floor.shared_tools, job, mounted)
  Work { name, job, setup: changes, fetch_from: @find_elsewhere(changes.load, lathe_name) }
}

fn State.assign_job(edit self, station: Station, mounted: Set<Tool>) {
  proved require identical(@lathes.row(station.name), some(station.lathe))
    and @is_idle(station.name)
  claim if (old self).shares_safely() { @shares_safely() }
  claim if (old self).assignments_fit() { @assignments_fit() }
  claim identical(self, State { ..old self, jobs: @jobs, assignments: @assignments })
  claim @only_dispatches_since(old self, station.name)
  claim @counts_assignment_since(old self, station.name)
  claim @saves_choice(old self, (old self).floor().choose(station, mounted), station.name)
  claim @is_fair_since(old self, station, mounted)
  claim @keeps_aside_since(old self)

  picked = @floor().choose(station, mounted)
  spec floor = @floor()
  spec listed = @queue()
  prove every rival: JobName {
    if @jobs.row(rival) is some(waiting) and @could_start(station, rival) {
      picked is some(choice) and @may_go_before(listed[choice.chosen].1, waiting, mounted)
    }
  } by {
    choice_is_fair(self, listed, floor, station, mounted, picked?.chosen, rival)
  }

  choice = picked else return
  queue = @queue()
  (name, job) = queue[choice.chosen]
  prove every tool in job.needs.tools {
    every other: JobName {
      if @holds(other, tool) { not @is_shared(tool) }
    }
  }

  @count_skips(Set.of(choice.passed_over.map(at => queue[at].0)))
  @assignments += 1
  @jobs.put(name, Job { ..job, status: :assigned(station.name), assignment: @assignments })
}

fn State.count_skips(edit self, names: Set<JobName>) {
  claim identical(self, State { ..old self, jobs: @jobs })
  claim every name: JobName {
    only_skipped((old @jobs).row(name), @jobs.row(name), names.has(name))
  }

  for name in names {
    job = @jobs.get(name) else panic("only a queued job is passed over")
    @jobs.put(name, Job { ..job, skips: job.skips + 1 })
  }
}

// Confirming a job again changes nothing. Its lathe or a planner may do that, by any number.
pub fn State.confirm(edit self, name: JobName, which: AssignmentRef) {
  job = @job(name)
  match job.status {
    :assigned(lathe) if which.matches(job) => {
      @jobs.remove(name)
      @done_jobs.insert(name, Job {
        ..job,
        status: :done(lathe),
        hold: none,
        declines: Map(),
        is_rushed: false,
      })

      @record_sighting(lathe, job.needs.tools)
    }
    :done(lathe) if which is :numbered(_) or (which is :on_lathe(own, _) and own == lathe) => {}
    else => fail Rejection.not_assigned
  }
}

// The job goes back to its old place in the queue, and keeps its skips.
pub fn State.hand_back(edit self, name: JobName, which: AssignmentRef) {
  job = @job(name)
  if not which.matches(job) { fail Rejection.not_assigned }
  @jobs.put(name, Job { ..job, status: :queued })
}

// ## Setting jobs aside

// Replaces the job's hold, or with none lifts it.
pub fn State.set_hold(edit self, name: JobName, hold: Reason?) {
  job = @unfinished_job(name)
  @jobs.put(name, Job { ..job, hold })
}

// Hands back the lathe's job, which it then isn't given again.
pub fn State.decline(edit self, name: JobName, lathe: LatheName, number: Size?, reason: Reason) {
  which: AssignmentRef = :on_lathe(lathe, number)
  if not which.matches(@job(name)) { fail Rejection.not_assigned }
  if @jobs_declined_by(lathe).size >= max_declines_per_lathe { fail Rejection.full }
  @hand_back(name, which)
  _ = @jobs.update(name, job => { job.declines[lathe] = reason })
}

pub fn State.lift_decline(edit self, name: JobName, lathe: LatheName) {
  _ = @unfinished_job(name)
  if not @lathes.has(lathe) { fail Rejection.no_such_lathe }
  @drop_decline(name, lathe)
}

fn State.drop_declines_by(edit self, lathe: LatheName) {
  claim identical(self, State { ..old self, jobs: @jobs })
  claim every name: JobName {
    only_decline_dropped((old @jobs).row(name), @jobs.row(name), lathe)
  }

  names = @jobs_declined_by(lathe)
  for done, declined in names {
    invariant every name: JobName {
      if names[..done].has(name) {
        only_decline_dropped((old @jobs).row(name), @jobs.row(name), lathe)
      } else {
        identical(@jobs.row(name), (old @jobs).row(name))
      }
    }

    @drop_decline(declined, lathe)
  }
}

fn State.drop_decline(edit self, name: JobName, lathe: LatheName) {
  claim identical(self, State { ..old self, jobs: @jobs })
  claim @jobs.differs_only_at(old @jobs, name)
  claim only_decline_dropped((old @jobs).row(name), @jobs.row(name), lathe)

  _ = @jobs.update(name, job => { job.declines.swap_remove(lathe) })
}

fn State.jobs_declined_by(self, lathe: LatheName) -> List<JobName> {
  claim every name: JobName {
    result.has(name) == (@jobs.row(name) is some(job) and job.declines.has(lathe))
  }

  @jobs.all().keys().filter(name => @jobs.read(name, job => job.declines.has(lathe)) == true)
}

// ## What's blocked

// Returns the queued jobs that no lathe could start, oldest first.
pub fn State.blocked_jobs(self) -> List<(JobName, Obstacle)> {
  claim if has_no_ties(@queue()) {
    every name: JobName {
      is_listed = any entry in result { entry.0 == name }
      is_listed == (@jobs.row(name) is some(job) and job.status is :queued and not @is_ready(job))
    }
  }

  queue = @queue()
  floor = @floor()
  names = queue.map(((name, _)) => name)
  obstacles = blocked.obstacles(floor, names)
  prove if has_no_ties(queue) {
    every at in 0..queue.size { floor.has_starter(at) == @is_ready(queue[at].1) }
  } by {
    prove every at in 0..queue.size { floor.has_starter(at) == @is_ready(queue[at].1) } by {
      same_readiness(self, queue, floor, at)
    }
  }

  var listed = List<(JobName, Obstacle)>()
  for at, name in names {
    invariant every entry in listed {
      any i in 0..at { names[i] == entry.0 and obstacles[i] is not none }
    }

    invariant every i in 0..at {
      if obstacles[i] is not none {
        any entry in listed { entry.0 == names[i] }
      }
    }

    if obstacles[at] is some(obstacle) { listed.push((name, obstacle)) }
  }

  listed
}
