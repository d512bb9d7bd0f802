// Decides which job a lathe gets.
import ./setup
import ./shop { Job, Lathe, LatheName, Needs, Tool }

// A lathe, with the name that its declines are under.
pub data Station { name: LatheName, lathe: Lathe }

// All that a choice depends on, apart from the lathe that's asking.
pub data Floor {
  queue: List<Job>,  // oldest first
  stations: List<Station>,
  shared_tools: Set<Tool>,
  users: Map<Tool, LatheName>,  // for each shared tool that's in use, the lathe whose job needs it
} where every tool, _ in users { shared_tools.has(tool) }

// These are places in the queue.
pub data Choice { chosen: Int, passed_over: List<Int> }

pub fn Floor.choose(self, station: Station, mounted: Set<Tool>) -> Choice? {
  // The lathe gets a job that it can start, if there is one.
  claim if result is some(choice) {
    0 <= choice.chosen < @queue.size and @can_start(station, choice.chosen)
  }

  claim if result is none {
    every at in 0..@queue.size { not @can_start(station, at) }
  }

  // If it can start a job that's due, it gets the oldest of those. Otherwise it gets the oldest
  // that's rushed, or failing that the one with the fewest changes.
  claim if result is some(choice) {
    every at in 0..@queue.size {
      if @can_start(station, at) { @goes_before(choice.chosen, at, mounted) }
    }
  }

  // Every skip is reported once, and none is of a job at its limit.
  claim if result is some(choice) { choice.passed_over.all_distinct(at => at) }
  claim if result is some(choice) {
    every at in 0..choice.chosen {
      if @loses_to(station, at, choice.chosen) { choice.passed_over.has(at) }
    }
  }

  claim if result is some(choice) {
    every at in choice.passed_over {
      0 <= at < choice.chosen and @loses_to(station, at, choice.chosen) and not at_limit(@queue[at])
    }
  }

  // Whatever those rules say, no operator is sent for a shared tool that another lathe is using,
  // and no job stays queued behind a younger one, or beside an idle lathe, when it's due and waits
  // for no tool.
  claim if result is some(choice) {
    every tool in @queue[choice.chosen].needs.tools { not @users.has(tool) }
  }

  claim every at, job in @queue {
    if at_limit(job) and is_open_to(station, job) and not job.needs.tools.has_any(@shared_tools) {
      result is some(choice) and choice.chosen <= at
    }
  }

  // What's mounted never decides against a rushed job. If the lathe could start one, it only gets
  // another that's due, or that's older and rushed too.
  claim every at, job in @queue {
    if job.is_rushed and @can_start(station, at) {
      result is some(choice)
        and (at_limit(@queue[choice.chosen])
          or (@queue[choice.chosen].is_rushed and choice.chosen <= at))
    }
  }

  is_capable = @capabilities(station)
  chosen = try @best_job(is_capable, mounted)
  taken = @queue[chosen].needs.tools.intersection(@shared_tools)
  var passed_over = List<Int>()
  for at in 0..chosen {
    invariant passed_over.all_distinct(older => older)
    invariant every older in passed_over {
      0 <= older < at and @loses_to(station, older, chosen) and not at_limit(@queue[older])
    }

    invariant every older in 0..at {
      if @loses_to(station, older, chosen) { passed_over.has(older) }
    }

    job = @queue[at]
    loses_tool = job.needs.tools.has_any(taken) and @has_lathe_for(job)
    if is_capable[at] or loses_tool { passed_over.push(at) }
  }

  Choice { chosen, passed_over }
}

// Says of each queued job whether the lathe could start it now. A job that's due reserves its
// shared tools, or younger jobs could keep them busy forever.
fn Floor.capabilities(self, station: Station) -> List<Bool> {
  claim result.size == @queue.size
  claim every at in 0..@queue.size { result[at] == @can_start(station, at) }

  var is_capable = List<Bool>(), unavailable = Set.of(@users.keys())
  for at, job in @queue {
    invariant every i in 0..at { is_capable[i] == @can_start(station, i) }
    invariant every tool: Tool { unavailable.has(tool) == @is_unavailable(tool, at) }

    is_capable.push(may_take(station, job) and not job.needs.tools.has_any(unavailable))
    if job.is_due() and @has_lathe_for(job) {
      unavailable.add_all(job.needs.tools.intersection(@shared_tools))
    }
  }

  is_capable
}

fn may_take(station: Station, job: Job) -> Bool {
  job.hold is none and station.lathe.fits(job.needs) and not job.declines.has(station.name)
}

// A job has no lathe while it's held, and can be left with none if one declines it, or is retired
// or changed.
pub fn Floor.has_lathe_for(self, job: Job) -> Bool {
  @stations.any(station => may_take(station, job))
}

fn Floor.best_job(self, is_capable: [Bool], mounted: Set<Tool>) -> Int? {
  require is_capable.size == @queue.size
  claim @is_best(result, is_capable, mounted, @queue.size)

  var best: Int? = none, best_rank = 0
  for at, job in @queue {
    // `best` is the answer for the jobs seen so far.
    invariant @is_best(best, is_capable, mounted, at)
    invariant if best is some(place) { best_rank == rank_of(@queue[place], mounted, @shared_tools) }

    if not is_capable[at] { continue }
    rank = rank_job(job, mounted, @shared_tools)
    if best is none or rank < best_rank {
      best = at
      best_rank = rank
    }
  }

  best
}

// The job with the lowest rank goes first, and the oldest wins a tie. A rush doesn't outrank a
// skip limit, since a job that's due has been promised the next capable lathe.
fn rank_job(job: Job, mounted: Set<Tool>, shared_tools: Set<Tool>) -> Int {
  claim result == rank_of(job, mounted, shared_tools)

  if job.is_due() { return -2 }
  if job.is_rushed { return -1 }
  setup.count_changes(mounted, job.needs.tools, shared_tools)
}

// Returns the needs of each queued job that the lathe may take, in the order that it would pick
// them after `current` if it never ran out of positions. It's only a guess, since other lathes take
// jobs too.
pub fn forecast(
  queue: [Job],
  shared_tools: Set<Tool>,
  station: Station,
  mounted: Set<Tool>,
  current: Job,
) -> List<Frozen<Needs>> {
  at_hand = mounted.difference(shared_tools).union(current.needs.tools)
  var ranked = List<(Int, Int)>()
  for at, job in queue {
    if may_take(station, job) { ranked.push((rank_job(job, at_hand, shared_tools), at)) }
  }

  ranked.sorted().map(((_, at)) => queue[at].needs)
}

// ## The terms of the claims
// These are written apart from the code above, so that a slip there doesn't change them too.

spec fn at_limit(job: Job) -> Bool { job.skips >= job.skip_limit }

pub spec fn can_make(lathe: Lathe, job: Job) -> Bool {
  job.needs.tools.size <= lathe.positions
    and job.needs.diameter <= lathe.max_diameter
    and lathe.materials.has(job.needs.material)
}

pub spec fn is_open_to(station: Station, job: Job) -> Bool {
  can_make(station.lathe, job) and job.hold is none and not job.declines.has(station.name)
}

pub spec fn Floor.can_be_made(self, job: Job) -> Bool {
  any station in @stations { is_open_to(station, job) }
}

pub spec fn Floor.reserves(self, job: Job, tool: Tool) -> Bool {
  at_limit(job) and @can_be_made(job) and job.needs.tools.has(tool)
}

pub spec fn Floor.is_unavailable(self, tool: Tool, at: Int) -> Bool {
  @shared_tools.has(tool)
    and (@users.has(tool) or any older in 0..at { @reserves(@queue[older], tool) })
}

pub spec fn Floor.can_start(self, station: Station, at: Int) -> Bool {
  is_open_to(station, @queue[at])
    and every tool in @queue[at].needs.tools { not @is_unavailable(tool, at) }
}

pub spec fn Floor.has_starter(self, at: Int) -> Bool {
  any station in @stations { @can_start(station, at) }
}

pub spec fn Floor.goes_before(self, first: Int, other: Int, mounted: Set<Tool>) -> Bool {
  if at_limit(@queue[other]) { return at_limit(@queue[first]) and first <= other }
  if at_limit(@queue[first]) { return true }
  if @queue[other].is_rushed { return @queue[first].is_rushed and first <= other }
  changes = setup.changes_needed(mounted, @queue[first].needs.tools, @shared_tools)
  other_changes = setup.changes_needed(mounted, @queue[other].needs.tools, @shared_tools)
  @queue[first].is_rushed
    or changes < other_changes
    or (changes == other_changes and first <= other)
}

// Whether the chosen job takes a lathe or a shared tool that an older one could have had.
spec fn Floor.loses_to(self, station: Station, older: Int, chosen: Int) -> Bool {
  wants_same_tool = any tool in @queue[older].needs.tools {
    @shared_tools.has(tool) and @queue[chosen].needs.tools.has(tool)
  }

  @can_start(station, older) or (wants_same_tool and @can_be_made(@queue[older]))
}

spec fn rank_of(job: Job, mounted: Set<Tool>, shared_tools: Set<Tool>) -> Int {
  if at_limit(job) {
    -2
  } else if job.is_rushed {
    -1
  } else {
    setup.changes_needed(mounted, job.needs.tools, shared_tools)
  }
}

// Whether `best` is the first of the lowest rank, among the capable jobs before `end`.
spec fn Floor.is_best(self, best: Int?, is_capable: [Bool], mounted: Set<Tool>, end: Int) -> Bool {
  place = best else return every at in 0..end { not is_capable[at] }
  lowest = rank_of(@queue[place], mounted, @shared_tools)
  0 <= place < end and is_capable[place] and every at in 0..end {
    rank = rank_of(@queue[at], mounted, @shared_tools)
    if is_capable[at] { lowest < rank or (lowest == rank and place <= at) }
  }
}
