// Decides which job a lathe gets.
import ./setup
import ./shop { Job, Lathe, Tool }

// All that a choice depends on, apart from the lathe that's asking.
pub data Floor {
  queue: List<Job>,  // oldest first
  lathes: List<Lathe>,
  shared_tools: Set<Tool>,
  tools_in_use: Set<Tool>,  // the tools of every assigned job
}

// These are places in the queue.
pub data Choice { chosen: Int, passed_over: List<Int> }

pub fn Floor.choose(self, lathe: Lathe, mounted: Set<Tool>) -> Choice? {
  is_capable = @capabilities(lathe)
  chosen = try @best_job(is_capable, mounted)
  taken = @queue[chosen].needs.tools.intersection(@shared_tools)
  var passed_over = List<Int>()
  for at in 0..chosen {
    job = @queue[at]
    loses_tool = job.needs.tools.has_any(taken) and @has_lathe_for(job)
    if is_capable[at] or loses_tool { passed_over.push(at) }
  }

  Choice { chosen, passed_over }
}

// Says of each queued job whether the lathe could start it now. A job that's due reserves its
// shared tools, or younger jobs could keep them busy forever.
fn Floor.capabilities(self, lathe: Lathe) -> List<Bool> {
  var is_capable = List<Bool>(), unavailable = @tools_in_use.intersection(@shared_tools)
  for job in @queue {
    is_capable.push(lathe.fits(job.needs) and not job.needs.tools.has_any(unavailable))
    if job.is_due() and @has_lathe_for(job) {
      unavailable.add_all(job.needs.tools.intersection(@shared_tools))
    }
  }

  is_capable
}

// A job can be left with no lathe if one is retired or changed.
fn Floor.has_lathe_for(self, job: Job) -> Bool { @lathes.any(lathe => lathe.fits(job.needs)) }

fn Floor.best_job(self, is_capable: [Bool], mounted: Set<Tool>) -> Int? {
  var best: Int? = none, best_rank = 0
  for at, job in @queue {
    if not is_capable[at] { continue }
    rank = @rank(job, mounted)
    if best is none or rank < best_rank {
      best = at
      best_rank = rank
    }
  }

  best
}

// The job with the lowest rank goes first, and the oldest wins a tie.
fn Floor.rank(self, job: Job, mounted: Set<Tool>) -> Int {
  if job.is_due() { -1 } else { setup.count_changes(mounted, job.needs.tools, @shared_tools) }
}

// Returns the tools of each queued job that fits the lathe, in the order that it would pick them if
// it had all of `at_hand` mounted. It's only a guess, since other lathes take jobs too.
pub fn Floor.forecast(self, lathe: Lathe, at_hand: Set<Tool>) -> List<Set<Tool>> {
  var ranked = List<(Int, Int)>()
  for at, job in @queue {
    if lathe.fits(job.needs) { ranked.push((@rank(job, at_hand), at)) }
  }

  ranked.sorted().map(((_, at)) => @queue[at].needs.tools)
}
