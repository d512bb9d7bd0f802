// Says which tools are shared, which lathes' jobs have them, and where they were last seen.
part of state

const max_shared_tools = 1_000

pub fn State.share_tool(edit self, tool: Tool) {
  claim if (old self).shares_safely() { @shares_safely() }
  claim identical(self, State { ..old self, shared_tools: @shared_tools })
  claim every other: Tool {
    @is_shared(other) == ((old self).is_shared(other) or (succeeds and other == tool))
  }

  if @shared_tools.has(tool) { return }
  if @shared_tools.size() >= max_shared_tools { fail Rejection.full }
  if @assigned_jobs().count(job => job.needs.tools.has(tool)) > 1 { fail Rejection.tool_busy }
  @shared_tools.insert(tool, SharedTool {})
}

pub fn State.unshare_tool(edit self, tool: Tool) {
  if not @shared_tools.has(tool) { fail Rejection.not_shared }
  @shared_tools.remove(tool)
}

// Records that these tools, and no other shared ones, are on the lathe.
fn State.record_sighting(edit self, lathe: LatheName, mounted: Set<Tool>) {
  claim if (old self).shares_safely() { @shares_safely() }
  claim identical(self, State { ..old self, shared_tools: @shared_tools })
  claim every tool: Tool { @is_shared(tool) == (old self).is_shared(tool) }

  for (tool, shared) in @shared_tools.all().to_list() {
    was_here = shared.last_seen_on == lathe
    if mounted.has(tool) and not was_here {
      @shared_tools.put(tool, SharedTool { last_seen_on: lathe })
    } else if was_here and not mounted.has(tool) {
      @shared_tools.put(tool, SharedTool { last_seen_on: none })
    }
  }
}

// Of the tools that assigned jobs need, returns those that are wanted, each with its job's lathe.
// Picking, TOOLS, CHECK and BLOCKED all go by this, and want the shared ones.
fn State.tool_users(self, is_wanted: pure fn(Tool) -> Bool) -> Map<Tool, LatheName> {
  claim every tool: Tool { result.has(tool) == (is_wanted(tool) and @is_in_use(tool)) }
  claim every tool, lathe in result { @is_needed_on(tool, lathe) }

  assigned = @jobs.all_by(it => it.lathe).to_list()
  var users = Map<Tool, LatheName>()
  for done, (_, job) in assigned {
    invariant every tool: Tool {
      users.has(tool)
        == (is_wanted(tool) and any at in 0..done { assigned[at].1.needs.tools.has(tool) })
    }

    :assigned(lathe) = job.status else panic("only an assigned job is found by its lathe")
    spec earlier = users
    for tool in job.needs.tools {
      invariant every other: Tool {
        is_added = is_wanted(other) and job.needs.tools.has(other) and not _rest.has(other)
        users.has(other) == (earlier.has(other) or is_added)
      }

      if is_wanted(tool) { users[tool] = lathe }
    }
  }

  prove every name: JobName {
    every tool: Tool {
      if @is_using(name, tool) and is_wanted(tool) { users.has(tool) }
    }
  }

  users
}

// Returns each shared tool, in order, with the lathe whose job needs it, or else the one that it
// was last seen on.
pub fn State.tool_places(self) -> List<(Tool, LatheName?)> {
  claim every (tool, place) in result {
    @is_shared(tool) and if place is some(lathe) { @is_placed_on(tool, lathe) }
  }

  claim if @shares_safely() {
    every tool: Tool {
      every lathe: LatheName {
        if @is_placed_on(tool, lathe) { result.has((tool, some(lathe))) }
      }
    }
  }

  users = @tool_users(tool => @shared_tools.has(tool))
  @shared_tools.all()
    .to_list()
    .map(((tool, shared)) => (tool, users.get(tool) else shared.last_seen_on))
}

// Returns each of the mounted tools that `tool_places` has on another lathe, with that lathe.
pub fn State.disputed_tools(self, here: LatheName, mounted: Set<Tool>) -> List<(Tool, LatheName)> {
  claim every (tool, other) in result {
    mounted.has(tool) and other != here and @is_placed_on(tool, other)
  }

  claim if @shares_safely() {
    every tool in mounted {
      every other: LatheName {
        if other != here and @is_placed_on(tool, other) { result.has((tool, other)) }
      }
    }
  }

  @tool_places().filter_map(((tool, place)) => {
    other = try place
    if other != here and mounted.has(tool) { (tool, other) } else { none }
  })
}

// Says where to fetch the tools to load. `tool_places` would only name this lathe, since its job is
// now the one that needs them, so this goes by where each was last seen.
fn State.find_elsewhere(self, tools: [Tool], here: LatheName) -> Map<Tool, LatheName> {
  var places = Map<Tool, LatheName>()
  for tool in tools {
    if @shared_tools.get(tool)?.last_seen_on is some(lathe) and lathe != here {
      places[tool] = lathe
    }
  }

  places
}
