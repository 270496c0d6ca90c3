// Why freeing all that the pass didn't reach leaves nothing dangling.

part of unload

// These plug-ins and their types have gone, and nothing else has changed.
spec fn Graph.has_unloaded(self, before: Graph, versions: [Version]) -> Bool {
  identical(self, Graph { ..before, plugins: @plugins, types: @types })
    and @has_unloaded_from(before, versions)
}

spec fn Graph.has_unloaded_from(self, before: Graph, versions: [Version]) -> Bool {
  (every key: SlotKey {
    identical(@plugins.get(key), if lists(versions, key) { none } else { before.plugins.get(key) })
  })
    and (every key: SlotKey {
      if before.types.get(key) is some(entry) and not lists(versions, entry.plugin.key) {
        identical(@types.get(key), some(entry))
      } else {
        @types.get(key) is none
      }
    })
}

spec fn Graph.has_only_objects_in(self, before: Graph, queue: [Visit]) -> Bool {
  every number: u32 {
    @objects.is_live(number) == has_node(queue, :object(number))
      and if @objects.is_live(number) { @objects.has_same_object(before.objects, number) }
  }
}

spec fn Graph.has_only_plugins_in(self, before: Graph, queue: [Visit]) -> Bool {
  (every key: SlotKey {
    identical(
      @plugins.get(key),
      if has_node(queue, :plugin(key.number)) { before.plugins.get(key) } else { none },
    )
  })
    and (every key: SlotKey {
      if before.types.get(key) is some(entry)
          and has_node(queue, :plugin(entry.plugin.key.number)) {
        identical(@types.get(key), some(entry))
      } else {
        @types.get(key) is none
      }
    })
}

proof fn reached_objects_are_live(graph: Graph, queue: [Visit]) {
  require graph.is_sound(), graph.is_search(queue, queue.size)
  claim every number: u32 {
    if has_node(queue, :object(number)) { graph.objects.is_live(number) }
  }

  prove every place in 0..queue.size {
    if queue[place].node is :object(number) { graph.objects.is_live(number) }
  } by {
    visit_is_live(graph, queue, place)
  }
}

proof fn visit_is_live(graph: Graph, queue: [Visit], place: Int) {
  require graph.is_sound(), graph.is_search(queue, queue.size), 0 <= place < queue.size
  decreases place
  claim if queue[place].node is :object(number) { graph.objects.is_live(number) }

  visit = queue[place]
  if visit.holder < place and visit.node is :object(number) {
    visit_is_live(graph, queue, visit.holder)
    from = queue[visit.holder].node
    held_object_is_live(graph, from, link_between(from, visit), number)
  }
}

proof fn held_object_is_live(graph: Graph, from: Node, link: Link, number: u32) {
  require graph.is_sound(), graph.holds(from, link, :object(number))
  require if from is :object(holder) { graph.objects.is_live(holder) }
  claim graph.objects.is_live(number)

  if from is :pin(holder) {
    prove graph.pins.get(graph.pins.key_for(holder)) is some(pin) and pin.object == number
  }

  if from is :call(holder) {
    prove graph.calls.get(graph.calls.key_for(holder)) is some(call)
      and graph.can_run(call)
      and call.holds(link, :object(number))
  }

  if from is :plugin(holder) {
    prove graph.plugins.get(graph.plugins.key_for(holder)) is some(plugin)
      and graph.is_whole(plugin)
      and plugin.holds(link, :object(number))
  }
}

proof fn plugins_are_swept(before: Graph, after: Graph, trace: Trace, unloaded: [Version]) {
  require before.owns_its_types(), before.is_search(trace.queue, trace.queue.size)
  require after.has_unloaded_from(before, unloaded)
  require every key: SlotKey {
    lists(unloaded, key) == (before.is_retired(key) and not trace.plugins.has(key.number))
  }

  claim after.has_only_plugins_in(before, trace.queue)
}

// What a finished search has, it has all the references of.
proof fn search_is_closed(graph: Graph, queue: [Visit], from: Node, link: Link, to: Node) {
  require graph.is_search(queue, queue.size), has_node(queue, from), graph.holds(from, link, to)
  claim has_node(queue, to)
}

// `after` has just what a finished search of `before` reached, and the types of those plug-ins.
spec fn is_sweep(before: Graph, after: Graph, queue: [Visit]) -> Bool {
  before.is_search(queue, queue.size)
    and after.has_only_objects_in(before, queue)
    and after.has_only_plugins_in(before, queue)
    and identical(after.pins, before.pins)
    and identical(after.calls, before.calls)
}

proof fn sweep_is_sound(before: Graph, after: Graph, queue: [Visit]) {
  require before.is_sound(), is_sweep(before, after, queue)
  claim after.is_sound()

  prove every key: SlotKey {
    if after.pins.get(key) is some(pin) { after.objects.is_live(pin.object) }
  } by {
    if after.pins.get(key) is some(pin) {
      prove before.is_root(:pin(key.number))
      search_is_closed(before, queue, :pin(key.number), :pinned, :object(pin.object))
    }
  }

  prove every key: SlotKey {
    if after.calls.get(key) is some(call) { after.can_run(call) }
  } by {
    if after.calls.get(key) is some(call) {
      call_can_still_run(before, after, queue, key.number, call)
    }
  }

  reached_objects_are_live(before, queue)
  prove every number: u32 {
    if after.objects.is_live(number) { after.can_read(number) }
  } by {
    object_can_still_be_read(before, after, queue, number)
  }

  prove every key: SlotKey {
    if after.plugins.get(key) is some(plugin) { after.is_whole(plugin) }
  } by {
    if after.plugins.get(key) is some(plugin) {
      plugin_is_still_whole(before, after, queue, key.number, plugin)
    }
  }
}

proof fn call_can_still_run(before: Graph, after: Graph, queue: [Visit], number: u32, call: Call) {
  require is_sweep(before, after, queue),
    before.calls.numbered(number) == call,
    before.can_run(call)
  claim after.can_run(call)

  node: Node = :call(number)
  prove before.is_root(node)
  search_is_closed(before, queue, node, :running, :plugin(call.function.plugin.key.number))
  if call.receiver != no_object {
    search_is_closed(before, queue, node, :receiver, :object(call.receiver))
  }

  prove every at, local in call.locals { local == no_object or after.objects.is_live(local) } by {
    if local != no_object {
      search_is_closed(before, queue, node, :local(at), :object(local))
    }
  }
}

proof fn object_can_still_be_read(before: Graph, after: Graph, queue: [Visit], number: u32) {
  require is_sweep(before, after, queue), before.owns_its_types()
  require after.objects.is_live(number), before.can_read(number)
  claim after.can_read(number)

  node: Node = :object(number)
  prove has_node(queue, node) and after.objects.has_same_object(before.objects, number)
  if before.objects.type_number(number) is some(type_number)
      and before.types.numbered(type_number) is some(entry) {
    search_is_closed(before, queue, node, :instance_of, :object_type(type_number))
    search_is_closed(
      before,
      queue,
      :object_type(type_number),
      :defined_by,
      :plugin(entry.plugin.key.number),
    )
    prove after.types.get(before.types.key_for(type_number)) is not none
  }

  fields = before.objects.references(number)
  prove every at in 0..fields.size {
    fields[at] == no_object or has_node(queue, :object(fields[at]))
  } by {
    if fields[at] != no_object { field_is_reached(before, queue, number, at) }
  }

  prove can_follow(after.objects, fields)
}

proof fn field_is_reached(graph: Graph, queue: [Visit], number: u32, at: Size) {
  require graph.is_search(queue, queue.size), has_node(queue, :object(number))
  require at < graph.objects.references(number).size,
    graph.objects.references(number)[at] != no_object
  claim has_node(queue, :object(graph.objects.references(number)[at]))

  search_is_closed(
    graph,
    queue,
    :object(number),
    :field(at),
    :object(graph.objects.references(number)[at]),
  )
}

proof fn plugin_is_still_whole(
  before: Graph,
  after: Graph,
  queue: [Visit],
  number: u32,
  plugin: Plugin,
) {
  require is_sweep(before, after, queue), has_node(queue, :plugin(number))
  require identical(before.plugins.numbered(number), some(plugin)), before.is_whole(plugin)
  claim after.is_whole(plugin)

  node: Node = :plugin(number)
  prove every id in plugin.imports { after.plugins.get(id.key) is not none } by {
    search_is_closed(before, queue, node, :imports, :plugin(id.key.number))
  }

  prove every at, global in plugin.globals {
    global == no_object or after.objects.is_live(global)
  } by {
    if global != no_object {
      search_is_closed(before, queue, node, :global(at), :object(global))
    }
  }
}
