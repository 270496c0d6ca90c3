// Why freeing all that the pass didn't reach leaves nothing dangling.

part of unload

// These plug-ins and their types have gone, and nothing else has changed.
spec fn Graph.has_unloaded(self, before: Graph, versions: [Version]) -> Bool {
  identical(self, Graph { ..before, plugins: @plugins, types: @types })
    and @has_unloaded_from(before, versions)
}

spec fn Graph.has_unloaded_from(self, before: Graph, versions: [Version]) -> Bool {
  (every key: SlotKey {
    identical(@plugins.get(key), if lists(versions, key) { none } else { before.plugins.get(key) })
  })
    and (every key: SlotKey {
      if before.types.get(key) is some(object_type)
          and not lists(versions, object_type.plugin.key) {
        identical(@types.get(key), some(object_type))
      } else {
        @types.get(key) is none
      }
    })
}

spec fn Graph.has_only_objects_in(self, before: Graph, queue: [Visit]) -> Bool {
  every number: u32 {
    @objects.is_live(number) == has_node(queue, :object(number))
      and if @objects.is_live(number) { @objects.has_swept_object(before.objects, number) }
  }
}

// The fields at these places are empty unless their objects were reached, and no other has changed.
spec fn has_emptied(before: [u32], fields: [u32], places: [u32], reached: BitSet) -> Bool {
  fields.size == before.size and every place, was in before {
    fields[place]
      == if not reached.has(was) and any weak in places { weak == place } { no_object } else { was }
  }
}

// `moved` is the graph as the pass left it, and `kept_fields` has had its weak fields emptied.
proof fn objects_are_swept(
  before: Graph,
  moved: Graph,
  after: Graph,
  trace: Trace,
  kept_fields: [u32],
) {
  require moved.is_evacuated(before, trace, trace.queue.size)
  require trace.accounts_for_fields(trace.kept_fields.size)
  require has_emptied(trace.kept_fields, kept_fields, trace.weak_places, trace.objects)
  require after.objects.has_kept(moved.objects, trace.objects, kept_fields)
  claim after.has_only_objects_in(before, trace.queue)

  prove every number: u32 { after.objects.is_live(number) == trace.objects.has(number) }
}

// A table has gone if its plug-in wasn't reached, and otherwise has the entries whose keys were.
spec fn has_swept(before: Table?, after: Table?, plugins: Map<u32, u32>, objects: BitSet) -> Bool {
  was = before else return after is none
  if was.inside is some(plugin) and not plugins.has(plugin.key.number) { return after is none }
  after is some(table)
    and identical(table, Table { ..was, entries: table.entries })
    and every key: u32 {
      table.entries.get(key) == if objects.has(key) { was.entries.get(key) } else { none }
    }
}

// Each table was there before, in a plug-in that's in the queue, and so were its entries and keys.
spec fn Graph.has_only_entries_in(self, before: Graph, queue: [Visit]) -> Bool {
  every id: SlotKey {
    if @tables.get(id) is some(table) {
      before.tables.get(id) is some(was)
        and table.inside == was.inside
        and (if was.inside is some(plugin) { has_node(queue, :plugin(plugin.key.number)) })
        and every key, value in table.entries {
          was.entries.get(key) == value and has_node(queue, :object(key))
        }
    }
  }
}

proof fn tables_are_swept(before: Graph, after: Graph, trace: Trace) {
  require every key: SlotKey {
    has_swept(before.tables.get(key), after.tables.get(key), trace.plugins, trace.objects)
  }

  claim after.has_only_entries_in(before, trace.queue)
}

spec fn Graph.has_only_plugins_in(self, before: Graph, queue: [Visit]) -> Bool {
  (every key: SlotKey {
    identical(
      @plugins.get(key),
      if has_node(queue, :plugin(key.number)) { before.plugins.get(key) } else { none },
    )
  })
    and (every key: SlotKey {
      if before.types.get(key) is some(object_type)
          and has_node(queue, :plugin(object_type.plugin.key.number)) {
        identical(@types.get(key), some(object_type))
      } else {
        @types.get(key) is none
      }
    })
}

proof fn reached_objects_are_live(graph: Graph, queue: [Visit]) {
  require graph.is_sound(), graph.is_search(queue, queue.size)
  claim every number: u32 {
    if has_node(queue, :object(number)) { graph.objects.is_live(number) }
  }

  prove every place in 0..queue.size {
    if queue[place].node is :object(number) { graph.objects.is_live(number) }
  } by {
    visit_is_live(graph, queue, place)
  }
}

proof fn visit_is_live(graph: Graph, queue: [Visit], place: Int) {
  require graph.is_sound(), graph.is_search(queue, queue.size), 0 <= place < queue.size
  decreases place
  claim if queue[place].node is :object(number) { graph.objects.is_live(number) }

  visit = queue[place]
  if visit.holder < place and visit.node is :object(number) {
    visit_is_live(graph, queue, visit.holder)
    from = queue[visit.holder].node
    link = graph.link_of(from, visit)
    if link is not :entry(_) { held_object_is_live(graph, from, link, number) }
  }
}

proof fn held_object_is_live(graph: Graph, from: Node, link: Link, number: u32) {
  require graph.is_sound(), graph.holds(from, link, :object(number))
  require if from is :object(holder) { graph.objects.is_live(holder) }
  claim graph.objects.is_live(number)

  if from is :pin(holder) {
    prove graph.pins.get(graph.pins.key_for(holder)) is some(pin) and pin.object == number
  }

  if from is :call(holder) {
    prove graph.calls.get(graph.calls.key_for(holder)) is some(call)
      and graph.can_run(call)
      and call.holds(link, :object(number))
  }

  if from is :plugin(holder) {
    prove graph.plugins.get(graph.plugins.key_for(holder)) is some(plugin)
      and graph.is_whole(plugin)
      and plugin.holds(link, :object(number))
  }
}

proof fn plugins_are_swept(before: Graph, after: Graph, trace: Trace, unloaded: [Version]) {
  require before.owns_its_types(), before.is_search(trace.queue, trace.queue.size)
  require after.has_unloaded_from(before, unloaded)
  require every key: SlotKey {
    lists(unloaded, key) == (before.is_retired(key) and not trace.plugins.has(key.number))
  }

  claim after.has_only_plugins_in(before, trace.queue)
}

// What a finished search has, it has all the references of.
proof fn search_is_closed(graph: Graph, queue: [Visit], from: Node, link: Link, to: Node) {
  require graph.is_search(queue, queue.size), has_node(queue, from), graph.holds(from, link, to)
  claim has_node(queue, to)
}

proof fn search_has_all_held(
  graph: Graph,
  queue: [Visit],
  from: Node,
  partner: Node,
  link: Link,
  to: Node,
) {
  require graph.is_search(queue, queue.size), has_node(queue, from), has_node(queue, partner)
  require graph.holds_with(from, partner, link, to)
  claim has_node(queue, to)

  if queue.find_where(visit => visit.node == from) is some(at)
      and queue.find_where(visit => visit.node == partner) is some(other) {
    partners_change_places(graph, from, partner, link, to)
  }
}

// `after` has just what a finished search of `before` reached, and the types of those plug-ins.
spec fn is_sweep(before: Graph, after: Graph, queue: [Visit]) -> Bool {
  before.is_search(queue, queue.size)
    and after.has_only_objects_in(before, queue)
    and after.has_only_plugins_in(before, queue)
    and after.has_only_entries_in(before, queue)
    and identical(after.pins, before.pins)
    and identical(after.calls, before.calls)
}

proof fn sweep_is_sound(before: Graph, after: Graph, queue: [Visit]) {
  require before.is_sound(), is_sweep(before, after, queue)
  claim after.is_sound()

  prove every key: SlotKey {
    if after.pins.get(key) is some(pin) { after.objects.is_live(pin.object) }
  } by {
    if after.pins.get(key) is some(pin) {
      prove before.is_root(:pin(key.number))
      search_is_closed(before, queue, :pin(key.number), :pinned, :object(pin.object))
    }
  }

  prove every key: SlotKey {
    if after.calls.get(key) is some(call) { after.can_run(call) }
  } by {
    if after.calls.get(key) is some(call) {
      call_can_still_run(before, after, queue, key.number, call)
    }
  }

  reached_objects_are_live(before, queue)
  prove every number: u32 {
    if after.objects.is_live(number) { after.can_read(number) }
  } by {
    object_can_still_be_read(before, after, queue, number)
  }

  prove every key: SlotKey {
    if after.plugins.get(key) is some(plugin) { after.is_whole(plugin) }
  } by {
    if after.plugins.get(key) is some(plugin) {
      plugin_is_still_whole(before, after, queue, key.number, plugin)
    }
  }

  prove every key: SlotKey {
    if after.tables.get(key) is some(table) { after.can_look_in(table) }
  } by {
    table_keeps_its_values(before, after, queue, key)
  }
}

proof fn table_keeps_its_values(before: Graph, after: Graph, queue: [Visit], id: SlotKey) {
  require before.is_sound(), is_sweep(before, after, queue)
  claim if after.tables.get(id) is some(table) { after.can_look_in(table) }

  if after.tables.get(id) is some(table) and before.tables.get(id) is some(was) {
    prove every key, value in table.entries {
      after.objects.is_live(key) and after.objects.is_live(value)
    } by {
      partner: Node = if was.inside is some(plugin) {
        :plugin(plugin.key.number)
      } else {
        :object(key)
      }

      search_has_all_held(
        before,
        queue,
        :object(key),
        partner,
        :entry(TableId { key: id }),
        :object(value),
      )
    }
  }
}

proof fn strong_fields_are_kept(before: Graph, after: Graph, queue: [Visit]) {
  require before.is_search(queue, queue.size), after.has_only_objects_in(before, queue)
  claim every number: u32 {
    if after.objects.is_live(number) { after.keeps_strong_fields_of(before, number) }
  }

  prove every number: u32 {
    if after.objects.is_live(number) { after.keeps_strong_fields_of(before, number) }
  } by {
    prove after.objects.has_swept_object(before.objects, number)
    prove every at, was in before.objects.references(number) {
      if was != no_object and before.is_strong(number, at) { has_node(queue, :object(was)) }
    } by {
      search_is_closed(before, queue, :object(number), :field(at), :object(was))
    }
  }
}

proof fn call_can_still_run(before: Graph, after: Graph, queue: [Visit], number: u32, call: Call) {
  require is_sweep(before, after, queue),
    before.calls.numbered(number) == call,
    before.can_run(call)
  claim after.can_run(call)

  node: Node = :call(number)
  prove before.is_root(node)
  search_is_closed(before, queue, node, :running, :plugin(call.function.plugin.key.number))
  if call.receiver != no_object {
    search_is_closed(before, queue, node, :receiver, :object(call.receiver))
  }

  prove every at, local in call.locals { local == no_object or after.objects.is_live(local) } by {
    if local != no_object {
      search_is_closed(before, queue, node, :local(at), :object(local))
    }
  }
}

proof fn object_can_still_be_read(before: Graph, after: Graph, queue: [Visit], number: u32) {
  require is_sweep(before, after, queue), before.owns_its_types()
  require after.objects.is_live(number), before.can_read(number)
  claim after.can_read(number)

  node: Node = :object(number)
  prove has_node(queue, node) and after.objects.has_swept_object(before.objects, number)
  if before.objects.type_number(number) is some(type_number)
      and before.types.numbered(type_number) is some(object_type) {
    search_is_closed(before, queue, node, :instance_of, :object_type(type_number))
    search_is_closed(
      before,
      queue,
      :object_type(type_number),
      :defined_by,
      :plugin(object_type.plugin.key.number),
    )
    prove after.types.get(before.types.key_for(type_number)) is not none
  }

  prove can_follow(after.objects, after.objects.references(number))
}

proof fn plugin_is_still_whole(
  before: Graph,
  after: Graph,
  queue: [Visit],
  number: u32,
  plugin: Plugin,
) {
  require is_sweep(before, after, queue), has_node(queue, :plugin(number))
  require identical(before.plugins.numbered(number), some(plugin)), before.is_whole(plugin)
  claim after.is_whole(plugin)

  node: Node = :plugin(number)
  prove every id in plugin.imports { after.plugins.get(id.key) is not none } by {
    search_is_closed(before, queue, node, :imports, :plugin(id.key.number))
  }

  prove every at, global in plugin.globals {
    global == no_object or after.objects.is_live(global)
  } by {
    if global != no_object {
      search_is_closed(before, queue, node, :global(at), :object(global))
    }
  }
}
