// What the collector's pass has done partway through. It moves each object's fields as it comes to
// them, so the graph that it reads isn't quite the one that it began with.

part of unload

spec fn has_no_object_or_plugin_twice(queue: [Visit]) -> Bool {
  every later in 0..queue.size {
    every earlier in 0..later {
      queue[later].node is not :object(_) | :plugin(_) or queue[earlier].node != queue[later].node
    }
  }
}

spec fn object_count(queue: [Visit]) -> Int { queue.count(visit => visit.node is :object(_)) }

spec fn has_all(queue: [Visit], references: [u32]) -> Bool {
  every reference in references {
    reference == no_object or has_node(queue, :object(reference))
  }
}

spec fn has_all_strong(queue: [Visit], fields: [u32], weakness: Weakness) -> Bool {
  every position, reference in fields {
    reference == no_object or is_weak(weakness, position) or has_node(queue, :object(reference))
  }
}

spec fn is_from(references: [u32], visit: Visit) -> Bool {
  visit.via is :position(position) and refers_at(references, position, visit.node)
}

spec fn is_from_strong(fields: [u32], weakness: Weakness, visit: Visit) -> Bool {
  is_from(fields, visit) and visit.via is :position(position) and not is_weak(weakness, position)
}

// The visits from `start` on are of all that the node holds by itself and the queue lacked, and of
// no more.
spec fn Graph.has_followed(self, from: Node, queue: [Visit], start: Int) -> Bool {
  require start >= 0

  (every link: Link {
    every to: Node {
      if @holds(from, link, to) { has_node(queue, to) }
    }
  })
    and has_no_entry(queue, start)
    and every place in start..queue.size {
      @holds(from, link_between(from, queue[place]), queue[place].node)
    }
}

spec fn has_no_entry(queue: [Visit], start: Int) -> Bool {
  require start >= 0

  every place in start..queue.size { queue[place].via is not :entry(_) }
}

// Each field is empty, or its object has been reached, or it's noted as weak.
spec fn Trace.accounts_for_fields(self, count: Int) -> Bool {
  every place in 0..min(count, @kept_fields.size) {
    @kept_fields[place] == no_object
      or @objects.has(@kept_fields[place])
      or any weak in @weak_places { weak == place }
  }
}

spec fn Graph.has_only_moved_fields_of(self, before: Graph) -> Bool {
  identical(self, Graph { ..before, objects: @objects }) and @objects.has_objects_of(before.objects)
}

// The objects among the first `done` visits have moved, and no others have.
spec fn Graph.is_evacuated(self, before: Graph, trace: Trace, done: Int) -> Bool {
  require 0 <= done <= trace.queue.size

  @has_only_moved_fields_of(before) and every number: u32 {
    if any place in 0..done { trace.queue[place].node == :object(number) } {
      @objects.has_moved(before.objects, number, trace.kept_fields)
    } else {
      @objects.slot(number) == before.objects.slot(number)
    }
  }
}

// This node has moved if it's an object, and no other has.
spec fn Graph.has_evacuated(
  self,
  before: Graph,
  node: Node,
  kept_before: [u32],
  kept: [u32],
) -> Bool {
  @has_only_moved_fields_of(before) and kept_before.is_prefix_of(kept) and every number: u32 {
    if node == :object(number) {
      @objects.has_moved(before.objects, number, kept)
    } else {
      @objects.slot(number) == before.objects.slot(number)
    }
  }
}

// `start` is the graph that the pass began with, and the others are before and after one visit.
// `followed` is the queue before that visit's entries were added.
proof fn visit_advances(
  start: Graph,
  before: Graph,
  after: Graph,
  earlier: Trace,
  followed: [Visit],
  trace: Trace,
  at: u32,
) {
  require at < earlier.queue.size,
    has_grown(earlier.queue, followed, at),
    has_grown(followed, trace.queue, at)
  require start.has_followed_entries(trace.queue, at, followed.size)
  require start.is_search(earlier.queue, at), before.is_evacuated(start, earlier, at)
  require before.has_followed(earlier.queue[at].node, followed, earlier.queue.size)
  require after.has_evacuated(
    before,
    earlier.queue[at].node,
    earlier.kept_fields,
    trace.kept_fields,
  )
  claim start.is_search(trace.queue, at + 1), after.is_evacuated(start, trace, at + 1)

  node = earlier.queue[at].node
  prove every link: Link {
    every to: Node { before.holds(node, link, to) == start.holds(node, link, to) }
  }

  visit_is_complete(start, earlier.queue, followed, trace.queue, at)
  search_advances(start, earlier.queue, trace.queue, at)
}

proof fn visit_is_complete(
  graph: Graph,
  before: [Visit],
  followed: [Visit],
  queue: [Visit],
  at: u32,
) {
  require at < before.size, has_grown(before, followed, at), has_grown(followed, queue, at)
  require graph.has_followed(before[at].node, followed, before.size)
  require graph.has_followed_entries(queue, at, followed.size)
  claim has_grown(before, queue, at), graph.has_all_held_at(queue, at)
  claim every place in before.size..queue.size { graph.is_held_at(queue, at, queue[place]) }
}

proof fn root_is_current(graph: Graph, number: u32) {
  require graph.lists_current_versions(), graph.is_root(:plugin(number))
  claim any _, id in graph.current { id.key.number == number }

  key = graph.plugins.key_at(number)
  prove graph.plugins.get(key) is some(plugin)
    and graph.current.get(plugin.name) == PluginId { key }
}

spec fn Graph.adds_roots(self, before: [Visit], queue: [Visit]) -> Bool {
  before.is_prefix_of(queue) and every place in before.size..queue.size {
    queue[place].holder == place and queue[place].via is :direct and @is_root(queue[place].node)
  }
}

proof fn search_starts(graph: Graph, queue: [Visit]) {
  require graph.lists_current_versions(), graph.adds_roots([], queue)
  require every number: u32 {
    if graph.pins.has_number(number) { has_node(queue, :pin(number)) }
  }

  require every number: u32 {
    if graph.calls.has_number(number) { has_node(queue, :call(number)) }
  }

  require every _, id in graph.current { has_node(queue, :plugin(id.key.number)) }
  claim graph.is_search(queue, 0)

  prove every node: Node {
    if graph.is_root(node) { has_node(queue, node) }
  } by {
    if node is :plugin(number) { root_is_current(graph, number) }
  }
}
