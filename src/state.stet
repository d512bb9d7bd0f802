// The saved data, and the only code that can change it. A change runs on a draft, which is
// discarded if the change fails.
import server/saved_state
import server/store
import ./dispatch
import ./rejection { Rejection }
import ./setup { Setup }
import ./shop { Job, JobName, Lathe, LatheName, Needs, Status, Tool }

const max_lathes = 200
const max_queued_jobs = 5_000

pub data JobIndexes { queue: store.Index<Int>, lathe: store.Index<LatheName> }

pub JobIndexes is store.Indexes<JobName, Job> {
  fn add_keys(edit self, _name: JobName, job: Job) {
    match job.status {
      :queued => @queue.add_unique(job.arrival)
      :assigned(lathe) => @lathe.add_unique(lathe)
      :done(_) => {}
    }
  }
}

pub type State {
  pub readonly lathes: store.Table<LatheName, Lathe> = store.Table(),
  jobs: store.Table<JobName, Job, store.InMemory, JobIndexes> = store.Table(),
  arrivals: Int = 0,
}

pub State is store.Tables

pub const database = saved_state.Database<State>.new()

pub fn State.new() -> State { State {} }

pub State is saved_state.Stored {
  // This runs after every change, and nothing is saved if a rule is broken.
  fn rules(before: State, after: State, edit tx: saved_state.Tx) {
    in_order =
      after.jobs.all_changes(before.jobs, (_, was, now) => may_follow(was?.status, now?.status))
    tx.guard_rule("a job stays with its lathe until it's confirmed or handed back", in_order)
  }
}

fn may_follow(was: Status?, now: Status?) -> Bool {
  match (was, now) {
    (none, some(:queued)) | (some(:queued), none) => true
    (some(:queued), some(:assigned(_))) | (some(:assigned(_)), some(:queued)) => true
    (some(:assigned(lathe)), some(:done(maker))) => maker == lathe
    else => was == now
  }
}

// ## Lathes

// Adds a lathe, or replaces what's known about it.
pub fn State.set_lathe(edit self, name: LatheName, lathe: Lathe) {
  if not @lathes.has(name) and @lathes.size() >= max_lathes { fail Rejection.full }
  if @job_on(name) is some((_, job)) and not lathe.fits(job.needs) { fail Rejection.lathe_busy }
  @lathes.put(name, lathe)
}

pub fn State.retire_lathe(edit self, name: LatheName) {
  if not @lathes.has(name) { fail Rejection.no_such_lathe }
  if @job_on(name) is not none { fail Rejection.lathe_busy }
  @lathes.remove(name)
}

// ## The queue

pub fn State.job(self, name: JobName) -> Job { @jobs.get(name) else fail Rejection.no_such_job }

// Returns the queued jobs, oldest first.
pub fn State.queue(self) -> List<(JobName, Job)> { @jobs.all_by(it => it.queue).to_list() }

pub fn State.add_job(edit self, name: JobName, needs: Needs, skip_limit: Size) {
  if @jobs.has(name) { fail Rejection.job_exists }
  if not @lathes.all().any(row => row.value().fits(needs)) { fail Rejection.no_lathe_fits }
  if @jobs.all_by(it => it.queue).count() >= max_queued_jobs { fail Rejection.full }
  @arrivals += 1
  @jobs.insert(name, Job { needs, arrival: @arrivals, skip_limit })
}

pub fn State.cancel_job(edit self, name: JobName) {
  if @job(name).status is not :queued { fail Rejection.not_queued }
  @jobs.remove(name)
}

// ## Assignments

pub data Work { name: JobName, job: Job, setup: Setup }

pub fn State.job_on(self, lathe: LatheName) -> (JobName, Job)? { @jobs.find(it => it.lathe, lathe) }

// A lathe that already has a job gets the same one, so it's safe to ask again after a lost reply.
pub fn State.next_work(edit self, lathe_name: LatheName, mounted: Set<Tool>) -> Work? {
  lathe = @lathes.get(lathe_name) else fail Rejection.no_such_lathe
  if mounted.size > lathe.positions { fail Rejection.too_many_tools }
  if @job_on(lathe_name) is none { @assign_job(lathe_name, lathe, mounted) }

  (name, job) = try @job_on(lathe_name)
  queue = @queue().map(((_, queued)) => queued)
  upcoming = dispatch.forecast(queue, lathe, mounted.union(job.needs.tools))
  Work { name, job, setup: setup.plan(lathe.positions, mounted, job.needs.tools, upcoming) }
}

fn State.assign_job(edit self, lathe_name: LatheName, lathe: Lathe, mounted: Set<Tool>) {
  queue = @queue()
  choice = dispatch.choose(queue.map(((_, job)) => job), lathe, mounted) else return
  for at in choice.passed_over {
    (name, job) = queue[at]
    @jobs.put(name, Job { ..job, skips: job.skips + 1 })
  }

  (name, job) = queue[choice.chosen]
  @jobs.put(name, Job { ..job, status: :assigned(lathe_name) })
}

// `by` is the terminal's lathe, or none for a planner, who may act for any lathe. Confirming a job
// again changes nothing.
pub fn State.confirm(edit self, name: JobName, by: LatheName?) {
  job = @job(name)
  match job.status {
    :assigned(lathe) | :done(lathe) if acts_for(by, lathe) =>
      @jobs.put(name, Job { ..job, status: :done(lathe) })
    else => fail Rejection.not_assigned
  }
}

// The job goes back to its old place in the queue, and keeps its skips.
pub fn State.hand_back(edit self, name: JobName, by: LatheName?) {
  job = @job(name)
  :assigned(lathe) = job.status else fail Rejection.not_assigned
  if not acts_for(by, lathe) { fail Rejection.not_assigned }
  @jobs.put(name, Job { ..job, status: :queued })
}

fn acts_for(by: LatheName?, lathe: LatheName) -> Bool { by is none or by == lathe }
