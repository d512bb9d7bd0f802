// Adds, changes and retires lathes.
part of state

const max_lathes = 200

// Adds a lathe, or replaces what's known about it.
pub fn State.set_lathe(edit self, name: LatheName, lathe: Lathe) {
  if not @lathes.has(name) and @lathes.size() >= max_lathes { fail Rejection.full }
  if @job_on(name) is some((_, job)) {
    has_fewer_positions = @lathes.get(name) is some(was) and lathe.positions < was.positions
    if has_fewer_positions or not lathe.fits(job.needs) { fail Rejection.lathe_busy }
  }

  @lathes.put(name, lathe)
}

pub fn State.retire_lathe(edit self, name: LatheName) {
  if not @lathes.has(name) { fail Rejection.no_such_lathe }
  if @job_on(name) is not none { fail Rejection.lathe_busy }
  @lathes.remove(name)
  @drop_declines_by(name)
}
