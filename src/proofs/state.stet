// Lemmas that carry the picker's claims, which are about places in a list, over to the saved jobs.
part of state

proof fn choice_is_fair(
  state: State,
  queue: [(JobName, Job)],
  floor: Floor,
  station: Station,
  mounted: Set<Tool>,
  chosen: Int?,
  rival: JobName,
) {
  require state.is_listed_by(queue), state.is_shown_by(floor, queue)
  require if chosen is some(place) { 0 <= place < queue.size }
  require every at in 0..queue.size {
    if floor.can_start(station, at) {
      chosen is some(place) and floor.goes_before(place, at, mounted)
    }
  }

  claim if state.jobs.row(rival) is some(waiting) and state.could_start(station, rival) {
    chosen is some(place) and state.may_go_before(queue[place].1, waiting, mounted)
  }

  if not state.could_start(station, rival) { return }
  if queue.find_where(entry => entry.0 == rival) is some(at) {
    picker_can_start(state, queue, floor, station, at)

    // Both jobs' changes are counted as the picker counts them.
    same_changes(state, floor.shared_tools, queue[at].1, mounted)
    if chosen is some(place) {
      same_changes(state, floor.shared_tools, queue[place].1, mounted)
    }
  }
}

proof fn picker_can_start(
  state: State,
  queue: [(JobName, Job)],
  floor: Floor,
  station: Station,
  at: Int,
) {
  require state.is_listed_by(queue), state.is_shown_by(floor, queue)
  require 0 <= at < queue.size, state.could_start(station, queue[at].0)
  require every older in 0..at { queue[older].0 != queue[at].0 }
  claim floor.can_start(station, at)

  // A reservation that the picker sees is also a saved job's, and `could_start` rules it out.
  prove every older in 0..at {
    every tool: Tool {
      if floor.reserves(floor.queue[older], tool) {
        state.reserves(queue[older].0, tool, queue[at].1.arrival)
      }
    }
  }
}

proof fn same_changes(state: State, shared_tools: Set<Tool>, job: Job, mounted: Set<Tool>) {
  require every tool: Tool { shared_tools.has(tool) == state.is_shared(tool) }
  claim state.changes_for(job, mounted)
    == setup.changes_needed(mounted, job.needs.tools, shared_tools)
}
