// The saved data, and the only code that can change it. A change runs on a draft, which is
// discarded if the change fails.
import server/saved_state
import server/store
import ./rejection { Rejection }
import ./shop { Job, JobName, Lathe, LatheName, Needs }

const max_lathes = 200
const max_queued_jobs = 5_000

pub data JobIndexes { queue: store.Index<Int> }

pub JobIndexes is store.Indexes<JobName, Job> {
  fn add_keys(edit self, _name: JobName, job: Job) {
    if job.status is :queued { @queue.add_unique(job.arrival) }
  }
}

pub type State {
  pub readonly lathes: store.Table<LatheName, Lathe> = store.Table(),
  jobs: store.Table<JobName, Job, store.InMemory, JobIndexes> = store.Table(),
  arrivals: Int = 0,
}

pub State is store.Tables

pub const database = saved_state.Database<State>.new()

pub fn State.new() -> State { State {} }

pub State is saved_state.Stored {
  fn rules(_before: State, _after: State, edit _tx: saved_state.Tx) {}
}

// ## Lathes

// Adds a lathe, or replaces what's known about it.
pub fn State.set_lathe(edit self, name: LatheName, lathe: Lathe) {
  if not @lathes.has(name) and @lathes.size() >= max_lathes { fail Rejection.full }
  @lathes.put(name, lathe)
}

pub fn State.retire_lathe(edit self, name: LatheName) {
  if not @lathes.has(name) { fail Rejection.no_such_lathe }
  @lathes.remove(name)
}

// ## The queue

pub fn State.job(self, name: JobName) -> Job { @jobs.get(name) else fail Rejection.no_such_job }

// Returns the queued jobs, oldest first.
pub fn State.queue(self) -> List<(JobName, Job)> { @jobs.all_by(it => it.queue).to_list() }

pub fn State.add_job(edit self, name: JobName, needs: Needs, skip_limit: Size) {
  if @jobs.has(name) { fail Rejection.job_exists }
  if not @lathes.all().any(row => row.value().fits(needs)) { fail Rejection.no_lathe_fits }
  if @jobs.all_by(it => it.queue).count() >= max_queued_jobs { fail Rejection.full }
  @arrivals += 1
  @jobs.insert(name, Job { needs, arrival: @arrivals, skip_limit })
}

pub fn State.cancel_job(edit self, name: JobName) {
  if not @jobs.has(name) { fail Rejection.no_such_job }
  @jobs.remove(name)
}
