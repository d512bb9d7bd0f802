// Sets jobs aside with holds and declines, and lifts those again.
part of state

const max_declines_per_lathe = 100

// Replaces the job's hold, or with none lifts it.
pub fn State.set_hold(edit self, name: JobName, hold: Reason?) {
  job = @unfinished_job(name)
  @jobs.put(name, Job { ..job, hold })
}

// Hands back the lathe's job, which it then isn't given again.
pub fn State.decline(edit self, name: JobName, reason: Reason, which: AssignmentRef) {
  lathe = which.lathe else panic("only a terminal may decline a job")
  if not which.matches(@job(name)) { fail Rejection.not_assigned }
  if @jobs_declined_by(lathe).size >= max_declines_per_lathe { fail Rejection.full }
  @hand_back(name, which)
  _ = @jobs.update(name, job => { job.declines[lathe] = reason })
}

pub fn State.lift_decline(edit self, name: JobName, lathe: LatheName) {
  _ = @unfinished_job(name)
  if not @lathes.has(lathe) { fail Rejection.no_such_lathe }
  @drop_decline(name, lathe)
}

fn State.drop_declines_by(edit self, lathe: LatheName) {
  claim identical(self, State { ..old self, jobs: @jobs })
  claim every name: JobName {
    only_decline_dropped((old @jobs).row(name), @jobs.row(name), lathe)
  }

  names = @jobs_declined_by(lathe)
  for done, declined in names {
    invariant every name: JobName {
      if names[..done].has(name) {
        only_decline_dropped((old @jobs).row(name), @jobs.row(name), lathe)
      } else {
        identical(@jobs.row(name), (old @jobs).row(name))
      }
    }

    @drop_decline(declined, lathe)
  }
}

fn State.drop_decline(edit self, name: JobName, lathe: LatheName) {
  claim identical(self, State { ..old self, jobs: @jobs })
  claim @jobs.differs_only_at(old @jobs, name)
  claim only_decline_dropped((old @jobs).row(name), @jobs.row(name), lathe)

  _ = @jobs.update(name, job => { job.declines.swap_remove(lathe) })
}

fn State.jobs_declined_by(self, lathe: LatheName) -> List<JobName> {
  claim every name: JobName {
    result.has(name) == (@jobs.row(name) is some(job) and job.declines.has(lathe))
  }

  @jobs.all().keys().filter(name => @jobs.read(name, job => job.declines.has(lathe)) == true)
}
