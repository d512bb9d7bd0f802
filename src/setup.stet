// Decides which tools to swap for a job.
import ./shop { Positions, Tool }

pub data Setup { unload: List<Tool>, load: List<Tool> }

// `upcoming` has the tools of the jobs that are likely to follow, soonest first. A tool comes out
// only if its position is needed, and the ones that stay are those that will be wanted soonest.
pub fn plan(
  positions: Positions,
  mounted: Set<Tool>,
  needed: Set<Tool>,
  upcoming: [Set<Tool>],
) -> Setup {
  require needed.size <= positions

  spare = mounted.keys().filter(tool => not needed.has(tool))
  kept = soonest_first(spare, upcoming).first_items(positions - needed.size)
  Setup {
    unload: spare.filter(tool => not kept.has(tool)).sorted(),
    load: needed.keys().filter(tool => not mounted.has(tool)).sorted(),
  }
}

fn soonest_first(tools: [Tool], upcoming: [Set<Tool>]) -> List<Tool> {
  waits = tools.map(tool => (upcoming.find_where(job => job.has(tool)) else upcoming.size, tool))
  waits.sorted().map(((_, tool)) => tool)
}
