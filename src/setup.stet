// Decides which tools to swap for a job.
part proofs/setup

import ./shop { Needs, Positions, Tool }

pub data Setup { unload: List<Tool>, load: List<Tool> }

pub spec fn Setup.applied_to(self, mounted: Set<Tool>) -> [Tool] {
  mounted.keys().filter(tool => not @unload.has(tool)) + @load
}

pub spec fn Setup.change_count(self) -> Int { max(@unload.size, @load.size) }

// Each missing tool goes in, and each shared one that isn't needed comes out. Swapping one tool for
// another is one change.
pub spec fn changes_needed(mounted: Set<Tool>, needed: Set<Tool>, shared_tools: Set<Tool>) -> Int {
  claim result >= 0

  going_in = needed.keys().count(tool => not mounted.has(tool))
  coming_out = mounted.keys().count(tool => shared_tools.has(tool) and not needed.has(tool))
  max(going_in, coming_out)
}

// Returns how many changes `plan` would ask for.
pub fn count_changes(mounted: Set<Tool>, needed: Set<Tool>, shared_tools: Set<Tool>) -> Int {
  claim result == changes_needed(mounted, needed, shared_tools)

  missing = needed.count(tool => not mounted.has(tool))
  to_release = mounted.count(tool => shared_tools.has(tool) and not needed.has(tool))
  max(missing, to_release)
}

// A shared tool that the job doesn't need comes out, or it would be shut inside a running lathe.
// Any other comes out only if its position is needed, and those that stay are the ones that will be
// wanted soonest. `upcoming` has the needs of the jobs that are likely to follow, in order.
pub fn plan(
  positions: Positions,
  mounted: Set<Tool>,
  needed: Set<Tool>,
  shared_tools: Set<Tool>,
  upcoming: [Frozen<Needs>],
) -> Setup {
  require needed.size <= positions, mounted.size <= positions

  // It can be carried out. Only the job's tools go in, and none of them comes out.
  claim every tool in result.unload { mounted.has(tool) and not needed.has(tool) }
  claim every tool in result.load { needed.has(tool) and not mounted.has(tool) }
  claim result.unload.all_distinct(tool => tool) and result.load.all_distinct(tool => tool)

  // Afterward the tools fit, the job has all of its own, and no other shared tool is left in.
  spec turret = result.applied_to(mounted)
  claim turret.size <= positions
  claim every tool in needed { turret.has(tool) }
  claim every tool in turret { needed.has(tool) or not shared_tools.has(tool) }

  // A tool that isn't shared comes out only if there's no position left for it.
  claim every tool in result.unload { shared_tools.has(tool) or turret.size == positions }

  // It takes as many changes as the job was picked for.
  claim result.change_count() == changes_needed(mounted, needed, shared_tools)

  may_stay = mounted.keys().filter(tool => not needed.has(tool) and not shared_tools.has(tool))
  kept = soonest_first(may_stay, upcoming).first_items(positions - needed.size)
  wanted = needed.keys() + kept
  unload = sorted_difference(mounted, Set.of(wanted))
  load = sorted_difference(needed, mounted)

  prove every tool in kept { may_stay.has(tool) }
  prove every tool in kept {
    mounted.has(tool) and not needed.has(tool) and not shared_tools.has(tool)
  }

  proof filter_is_distinct(
    mounted.keys(),
    tool => not needed.has(tool) and not shared_tools.has(tool),
  )
  prove kept.all_distinct(tool => tool)
  prove kept.size == min(may_stay.size, positions - needed.size)
  proof count_setup(mounted, needed, kept, Setup { unload, load })
  proof count_mounted(mounted, needed, shared_tools)
  prove if kept.size == may_stay.size {
    every tool in may_stay { kept.has(tool) }
  }

  Setup { unload, load }
}

fn sorted_difference(tools: Set<Tool>, others: Set<Tool>) -> List<Tool> {
  claim every tool in result { tools.has(tool) and not others.has(tool) }
  claim every tool in tools { result.has(tool) or others.has(tool) }
  claim result.all_distinct(tool => tool)

  tools.difference(others).keys().sorted()
}

fn soonest_first(tools: [Tool], upcoming: [Frozen<Needs>]) -> List<Tool> {
  claim is_permutation(result, tools)

  waits = tools.map(
    tool => (upcoming.find_where(needs => needs.tools.has(tool)) else upcoming.size, tool)
  )
  waits.sorted().map(((_, tool)) => tool)
}
