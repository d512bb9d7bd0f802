// Finds, adds, cancels and rushes jobs.
part of state

const max_queued_jobs = 5_000

pub fn State.job(self, name: JobName) -> Job {
  (@jobs.get(name) else @done_jobs.get(name)) else fail Rejection.no_such_job
}

fn State.unfinished_job(self, name: JobName) -> Job {
  job = @job(name)
  if job.status is :done(_) { fail Rejection.not_queued }
  job
}

// Returns the queued jobs, oldest first.
pub fn State.queue(self) -> List<(JobName, Job)> {
  claim @is_listed_by(result)

  @jobs.all_by(it => it.queue).to_list()
}

pub fn State.add_job(edit self, name: JobName, needs: Needs, skip_limit: Size) {
  if @jobs.has(name) or @done_jobs.has(name) { fail Rejection.job_exists }
  if not @lathes.all().any(row => row.value().fits(needs)) { fail Rejection.no_lathe_fits }
  if @jobs.all_by(it => it.queue).count() >= max_queued_jobs { fail Rejection.full }
  @arrivals += 1
  @jobs.insert(name, Job { needs: Frozen.of(needs), arrival: @arrivals, skip_limit })
}

pub fn State.cancel_job(edit self, name: JobName) {
  if @job(name).status is not :queued { fail Rejection.not_queued }
  if @done_jobs.has(name) { panic("a queued job isn't also filed as done") }
  @jobs.remove(name)
}

pub fn State.set_rush(edit self, name: JobName, is_rushed: Bool) {
  job = @unfinished_job(name)
  @jobs.put(name, Job { ..job, is_rushed })
}
