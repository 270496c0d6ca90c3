// Why the steps that a report takes from the queue make real paths, which are as short as any.

part of unload

// The node that a step leads to, and how many steps it takes to get there that way.
spec data Arrival { node: Node, distance: Int }

spec fn is_real_step(
  graph: Graph,
  texts: Map<(Node, Link), Text>,
  arrivals: [Arrival],
  step: SharedStep,
  arrival: Arrival,
) -> Bool {
  graph.has(step.holder)
    and step.text < texts.size
    and graph.is_step(
      arrival.distance - 1,
      step.holder.node(),
      texts.keys()[step.text].1,
      arrival.node,
    )
    and can_precede(graph, arrivals, step.previous, step.holder.node())
    and arrival.distance == distance_after(arrivals, step.previous)
}

// The step before has to arrive at the holder. If there's none, the holder has to be a root.
spec fn can_precede(graph: Graph, arrivals: [Arrival], previous: u32?, holder: Node) -> Bool {
  if previous is some(at) {
    at < arrivals.size and arrivals[at].node == holder
  } else {
    graph.is_root(holder)
  }
}

spec fn distance_after(arrivals: [Arrival], previous: u32?) -> Int {
  if previous is some(at) and at < arrivals.size { arrivals[at].distance + 1 } else { 1 }
}

spec fn is_nearest_arrival(graph: Graph, arrival: Arrival, id: PluginId) -> Bool {
  arrival.node == :plugin(id.key.number) and not graph.is_within(arrival.distance - 1, arrival.node)
}

spec fn Graph.is_finished_search(self, visits: [Visit]) -> Bool {
  @is_search(visits, visits.size)
    and (every number: u32 {
      if has_node(visits, :object(number)) { @objects.is_live(number) }
    })
    and every key: SlotKey {
      if @tables.get(key) is some(table) and table.inside is some(plugin) {
        @plugins.get(plugin.key) is not none
      }
    }
}

spec fn Graph.has_numbered(self, node: Node) -> Bool {
  match node {
    :pin(number) => @pins.has_number(number)
    :call(number) => @calls.has_number(number)
    :object(number) => @objects.is_live(number)
    :object_type(number) => @types.has_number(number)
    :plugin(number) => @plugins.has_number(number)
  }
}

// Whether this step ends the path to the visit at this place. A root's path has no steps.
spec fn Paths.arrives_at(self, step: u32?, visits: [Visit], place: Int) -> Bool {
  0 <= place < visits.size
    and if step is some(at) {
      at < @arrivals.size
        and @arrivals[at] == Arrival { node: visits[place].node, distance: depth(visits, place) }
    } else {
      visits[place].holder == place
    }
}

// Each visit in the queue is as the pass left it, or else says which step it has become.
spec fn Paths.has_moved(self, visits: [Visit], queue: [Visit]) -> Bool {
  queue.size == visits.size and every place, visit in queue {
    visit.node == visits[place].node
      and if visit.holder == place {
        @arrives_at(visit.moved_to(), visits, place)
      } else {
        visit == visits[place]
      }
  }
}

// The places lead back from `end` by their holders, and the last one's holder is `next`.
spec fn is_walk(queue: [Visit], places: [u32], end: u32, next: u32) -> Bool {
  (places.first() else next) == end
    and (every at, place in places {
      next < place < queue.size and queue[place].holder == (places.get(at + 1) else next)
    })
    and every later in 0..places.size {
      every earlier in 0..later { places[later] < places[earlier] }
    }
}

// The first of these steps is from a root, and each of the others follows the one before it.
spec fn Paths.is_chain(self, chain: [u32]) -> Bool {
  chain.size > 0
    and (every at in chain { at < @steps.size })
    and @steps[chain[0]].previous is none
    and every at in 1..chain.size { @steps[chain[at]].previous == chain[at - 1] }
}

proof fn holders_come_first(graph: Graph, visits: [Visit]) {
  require graph.is_search(visits, visits.size)
  claim every place, visit in visits { visit.holder <= place }
}

proof fn holder_exists(graph: Graph, visits: [Visit], place: Int) {
  require graph.is_finished_search(visits), 0 <= place < visits.size, visits[place].holder < place
  claim graph.has_numbered(visits[visits[place].holder].node)

  prove graph.is_explained(visits, place)
}

proof fn visit_is_a_step(graph: Graph, visits: [Visit], place: Int) {
  require graph.is_search(visits, visits.size),
    0 <= place < visits.size,
    visits[place].holder < place

  spec visit = visits[place]
  spec from = visits[visit.holder].node
  claim graph.is_step(depth(visits, place) - 1, from, graph.link_of(from, visit), visit.node)

  no_arrival_is_nearer(graph, visits, visit.holder)
  prove every other in 0..=Int(visit.holder) {
    graph.is_within(depth(visits, visit.holder), visits[other].node)
  } by {
    depths_never_fall(graph, visits, other, visit.holder)
    visit_is_within(graph, visits, other, depth(visits, visit.holder))
  }
}

proof fn no_arrival_is_nearer(graph: Graph, visits: [Visit], place: Int) {
  require graph.is_search(visits, visits.size), 0 <= place < visits.size
  claim not graph.is_within(depth(visits, place) - 1, visits[place].node)

  steps = depth(visits, place) - 1
  if graph.is_within(steps, visits[place].node) {
    no_chain_is_shorter(graph, visits, steps, visits[place].node)
  }
}

proof fn chain_is_a_path(paths: Paths, chain: [u32], path: [Step]) {
  require paths.is_chain(chain), path.size == chain.size
  require every at, step in path {
    step.holder == paths.steps[chain[at]].holder
      and step.link == paths.texts.key_at(paths.steps[chain[at]].text).1
  }

  claim paths.graph.is_path(path, paths.arrivals[chain[chain.size - 1]].node)

  prove every at in 0..chain.size { paths.arrivals[chain[at]].distance == at + 1 }
}
