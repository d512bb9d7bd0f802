// Lemmas that count tools, for the proof of `plan`.
part of setup

// The sizes of a setup that loads what's missing, and unloads all that isn't needed or kept.
proof fn count_setup(mounted: Set<Tool>, needed: Set<Tool>, kept: [Tool], setup: Setup) {
  require kept.all_distinct(tool => tool)
  require setup.unload.all_distinct(tool => tool), setup.load.all_distinct(tool => tool)
  require every tool in kept { mounted.has(tool) and not needed.has(tool) }
  require every tool in setup.unload { mounted.has(tool) }
  require every tool in mounted {
    setup.unload.has(tool) != (needed.has(tool) or kept.has(tool))
  }

  require every tool in setup.load { needed.has(tool) and not mounted.has(tool) }
  require every tool in needed { setup.load.has(tool) or mounted.has(tool) }

  spec staying = mounted.keys().filter(tool => not setup.unload.has(tool))
  claim staying.size + setup.unload.size == mounted.size
  claim staying.size + setup.load.size == needed.size + kept.size
  claim setup.load.size == needed.keys().count(tool => not mounted.has(tool))

  size_is_count(setup.unload, mounted.keys(), tool => setup.unload.has(tool))
  size_is_count(setup.load, needed.keys(), tool => not mounted.has(tool))
  filter_is_distinct(mounted.keys(), tool => not setup.unload.has(tool))
  same_size(staying + setup.load, needed.keys() + kept)
}

// Each mounted tool is needed, has to come out, or may stay.
proof fn count_mounted(mounted: Set<Tool>, needed: Set<Tool>, shared_tools: Set<Tool>) {
  spec going_in = needed.keys().count(tool => not mounted.has(tool))
  spec coming_out = mounted.keys().count(tool => shared_tools.has(tool) and not needed.has(tool))
  spec may_stay = mounted.keys().count(tool => not needed.has(tool) and not shared_tools.has(tool))
  claim mounted.size == needed.size - going_in + coming_out + may_stay

  filter_is_distinct(mounted.keys(), tool => needed.has(tool))
  size_is_count(
    mounted.keys().filter(tool => needed.has(tool)),
    needed.keys(),
    tool => mounted.has(tool),
  )
  prove needed.keys().count(tool => mounted.has(tool)) + going_in == needed.size
}

proof fn size_is_count(picked: [Tool], tools: [Tool], test: fn(Tool) -> Bool) {
  require picked.all_distinct(tool => tool), tools.all_distinct(tool => tool)
  require every tool in picked { tools.has(tool) and test(tool) }
  require every tool in tools { picked.has(tool) or not test(tool) }
  claim picked.size == tools.count(test)

  same_size(picked, tools.filter(test))
}

proof fn same_size(tools: [Tool], others: [Tool]) {
  require tools.all_distinct(tool => tool), others.all_distinct(tool => tool)
  require every tool in tools { others.has(tool) }
  require every tool in others { tools.has(tool) }
  claim tools.size == others.size

  pigeonhole(tools, tool => tool, others)
  pigeonhole(others, tool => tool, tools)
}

proof fn filter_is_distinct(tools: [Tool], test: fn(Tool) -> Bool) {
  require tools.all_distinct(tool => tool)
  claim tools.filter(test).all_distinct(tool => tool)
}
