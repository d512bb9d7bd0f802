// Decides which tools to swap for a job.
import ./shop { Positions, Tool }

pub data Setup { unload: List<Tool>, load: List<Tool> }

// Returns how many changes `plan` would ask for. Swapping one tool for another is one change.
pub fn count_changes(mounted: Set<Tool>, needed: Set<Tool>, shared_tools: Set<Tool>) -> Int {
  missing = needed.count(tool => not mounted.has(tool))
  to_release = mounted.count(tool => shared_tools.has(tool) and not needed.has(tool))
  max(missing, to_release)
}

// A shared tool that the job doesn't need comes out, or it would be shut inside a running lathe.
// Any other comes out only if its position is needed, and those that stay are the ones that will be
// wanted soonest. `upcoming` has the tools of the jobs that are likely to follow, in order.
pub fn plan(
  positions: Positions,
  mounted: Set<Tool>,
  needed: Set<Tool>,
  shared_tools: Set<Tool>,
  upcoming: [Set<Tool>],
) -> Setup {
  require needed.size <= positions

  unneeded = mounted.keys().filter(tool => not needed.has(tool))
  may_stay = unneeded.filter(tool => not shared_tools.has(tool))
  kept = soonest_first(may_stay, upcoming).first_items(positions - needed.size)
  Setup {
    unload: unneeded.filter(tool => not kept.has(tool)).sorted(),
    load: needed.keys().filter(tool => not mounted.has(tool)).sorted(),
  }
}

fn soonest_first(tools: [Tool], upcoming: [Set<Tool>]) -> List<Tool> {
  waits = tools.map(tool => (upcoming.find_where(job => job.has(tool)) else upcoming.size, tool))
  waits.sorted().map(((_, tool)) => tool)
}
