// Lays the shop out as the plain values that src/dispatch.stet and src/blocked.stet work on, and
// lists the jobs that are blocked.
part of state

fn State.floor(self) -> Floor {
  claim @is_shown_by(result, @queue())

  shared_tools = @shared_tool_set()
  users = @tool_users(tool => shared_tools.has(tool))  // This Set is faster to ask than the table.
  Floor { queue: @queued_jobs(), stations: @stations(), shared_tools, users }
}

fn State.queued_jobs(self) -> List<Job> { @queue().map(((_, job)) => job) }

fn State.shared_tool_set(self) -> Set<Tool> { Set.of(@shared_tools.all().keys()) }

// This moves each lathe out of its row, since a `map` would copy all of its materials again.
fn State.stations(self) -> List<Station> {
  claim every station in result { identical(@lathes.row(station.name), some(station.lathe)) }
  claim every name: LatheName {
    if @lathes.row(name) is not none {
      any station in result { station.name == name }
    }
  }

  rows = @lathes.all().to_list()
  var stations = List<Station>()
  for (name, lathe) in take rows { stations.push(Station { name, lathe }) }

  stations
}

// Returns the queued jobs that no lathe could start, oldest first.
pub fn State.blocked_jobs(self) -> List<(JobName, Obstacle)> {
  claim if has_no_ties(@queue()) {
    every name: JobName {
      is_listed = any entry in result { entry.0 == name }
      is_listed == (@jobs.row(name) is some(job) and job.status is :queued and not @is_ready(job))
    }
  }

  queue = @queue()
  floor = @floor()
  names = queue.map(((name, _)) => name)
  obstacles = blocked.obstacles(floor, names)

  // The picker goes by places in the list, and with no ties the earlier jobs are the older ones.
  prove if has_no_ties(queue) {
    every at in 0..queue.size { floor.has_starter(at) == @is_ready(queue[at].1) }
  }

  var listed = List<(JobName, Obstacle)>()
  for at, name in names {
    invariant every entry in listed {
      any i in 0..at { names[i] == entry.0 and obstacles[i] is not none }
    }

    invariant every i in 0..at {
      if obstacles[i] is not none {
        any entry in listed { entry.0 == names[i] }
      }
    }

    if obstacles[at] is some(obstacle) { listed.push((name, obstacle)) }
  }

  listed
}
