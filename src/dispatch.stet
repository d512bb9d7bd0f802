// Decides which job a lathe gets.
import ./shop { Job, Lathe, Tool }

// These are places in the queue.
pub data Choice { chosen: Int, passed_over: List<Int> }

// The queue is oldest first.
pub fn choose(queue: [Job], lathe: Lathe, mounted: Set<Tool>) -> Choice? {
  var candidates = List<Int>()
  for at, job in queue {
    if lathe.fits(job.needs) { candidates.push(at) }
  }

  chosen = try candidates.min_by(at => rank(queue[at], mounted))
  Choice { chosen, passed_over: candidates.filter(at => at < chosen) }
}

// Returns the tools of each queued job that fits the lathe, in the order that it would pick them if
// it had all of `at_hand` mounted. It's only a guess, since other lathes take jobs too.
pub fn forecast(queue: [Job], lathe: Lathe, at_hand: Set<Tool>) -> List<Set<Tool>> {
  var jobs = queue.filter(job => lathe.fits(job.needs))
  jobs.sort_by_int(job => rank(job, at_hand))
  jobs.map(job => job.needs.tools)
}

// The job with the lowest rank goes first, and the oldest wins a tie.
fn rank(job: Job, mounted: Set<Tool>) -> Int {
  if job.is_due() { -1 } else { job.needs.tools.count(tool => not mounted.has(tool)) }
}
