// Finds the jobs that lathes have, and ends their assignments.
part of state

pub fn State.job_on(self, lathe: LatheName) -> (JobName, Job)? {
  claim match result {
    some((name, job)) => identical(@jobs.row(name), some(job)) and @is_on(name, lathe)
    none => @is_idle(lathe)
  }

  @jobs.find(it => it.lathe, lathe)
}

fn State.assigned_jobs(self) -> List<Job> { @jobs.all_by(it => it.lathe).values() }

// Confirming a job again changes nothing. Its lathe or a planner may do that, by any number.
pub fn State.confirm(edit self, name: JobName, which: AssignmentRef) {
  job = @job(name)
  match job.status {
    :assigned(lathe) if which.matches(job) => {
      @jobs.remove(name)
      @done_jobs.insert(name, Job {
        ..job,
        status: :done(lathe),
        hold: none,
        declines: Map(),
        is_rushed: false,
      })

      @record_sighting(lathe, job.needs.tools)
    }
    :done(lathe) if which.acts_for(lathe) => {}
    else => fail Rejection.not_assigned
  }
}

// The job goes back to its old place in the queue, and keeps its skips.
pub fn State.hand_back(edit self, name: JobName, which: AssignmentRef) {
  job = @job(name)
  if not which.matches(job) { fail Rejection.not_assigned }
  @jobs.put(name, Job { ..job, status: :queued })
}
