// Works out why a queued job couldn't be started, even if every lathe were idle.
import ./dispatch { Floor }
import ./shop { Job, JobName, LatheName, Name, Reason, Tool }

pub type Obstacle =
  | held(Reason)
  | no_lathe
  | declined
  | in_use(tool: Tool, lathe: LatheName)
  | reserved(tool: Tool, older: JobName)

// Returns the obstacle of each job in the floor's queue. `names` has those jobs' names.
pub fn obstacles(floor: Floor, names: [JobName]) -> List<Obstacle?> {
  require names.size == floor.queue.size

  // A job has no obstacle exactly when the picker would let some lathe start it.
  claim result.size == floor.queue.size
  claim every at in 0..result.size { (result[at] is none) == floor.has_starter(at) }

  var found = List<Obstacle?>(), reservers = Map<Tool, JobName>()
  for at, job in floor.queue {
    invariant found.size == at
    invariant every i in 0..at { (found[i] is none) == floor.has_starter(i) }
    invariant every tool: Tool {
      (floor.users.has(tool) or reservers.has(tool)) == floor.is_unavailable(tool, at)
    }

    found.push(first_obstacle(floor, job, reservers))
    if job.is_due() and floor.has_lathe_for(job) {
      reserve(edit reservers, job.needs.tools.intersection(floor.shared_tools), names[at])
    }
  }

  found
}

// A tool stays with the first job that reserves it.
fn reserve(edit reservers: Map<Tool, JobName>, tools: Set<Tool>, name: JobName) {
  claim every tool: Tool {
    reservers.has(tool) == ((old reservers).has(tool) or tools.has(tool))
  }

  for tool in tools {
    if not reservers.has(tool) { reservers[tool] = name }
  }
}

fn first_obstacle(floor: Floor, job: Job, reservers: Map<Tool, JobName>) -> Obstacle? {
  spec has_tools = every tool in job.needs.tools {
    not floor.users.has(tool) and not reservers.has(tool)
  }

  claim (result is none) == (floor.can_be_made(job) and has_tools)

  if job.hold is some(reason) { return :held(reason) }
  if not floor.stations.any(station => station.lathe.fits(job.needs)) { return :no_lathe }
  if not floor.has_lathe_for(job) { return :declined }
  if first_taken(job.needs.tools, floor.users) is some(tool) {
    return :in_use(tool, floor.users[tool])
  }

  tool = try first_taken(job.needs.tools, reservers)
  :reserved(tool, reservers[tool])
}

// TOOLS lists tools by name, so this goes by name too.
fn first_taken(tools: Set<Tool>, takers: Map<Tool, Name>) -> Tool? {
  claim (result is none) == every tool in tools { not takers.has(tool) }

  tools.keys().filter(tool => takers.has(tool)).min()
}
