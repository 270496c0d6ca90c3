// Why a breadth-first queue ends up with all that's reachable and nothing else, and why its holders
// lead back to a root by a shortest path. These lemmas need nothing of `holds_with` but that a
// holder and its partner can change places.

part of unload

spec fn has_node(queue: [Visit], node: Node) -> Bool {
  any visit in queue { visit.node == node }
}

// The queue of a search that has followed the references of its first `done` visits.
spec fn Graph.is_search(self, queue: [Visit], done: Int) -> Bool {
  opaque
  0 <= done <= queue.size
    and (every node: Node {
      if @is_root(node) { has_node(queue, node) }
    })
    and (every place in 0..done { @has_all_held_at(queue, place) })
    and (every place in 0..queue.size { @is_explained(queue, place) })
    and (every place in 0..queue.size {
      queue[place].holder == place or queue[place].holder < done
    })
    and is_in_order(queue)
}

// The queue has all that the visit at this place holds with a partner that comes no later.
spec fn Graph.has_all_held_at(self, queue: [Visit], place: Int) -> Bool {
  require 0 <= place < queue.size

  every other in 0..=place {
    every link: Link {
      every to: Node {
        if @holds_with(queue[place].node, queue[other].node, link, to) { has_node(queue, to) }
      }
    }
  }
}

// A visit is of a root, or else its holder is the first in the queue that really holds it.
spec fn Graph.is_explained(self, queue: [Visit], place: Int) -> Bool {
  require 0 <= place < queue.size

  visit = queue[place]
  if visit.holder == place { return @is_root(visit.node) and visit.via is :direct }
  visit.holder < place
    and not @is_root(visit.node)
    and @is_held_at(queue, visit.holder, visit)
    and every earlier in 0..visit.holder {
      every other in 0..=earlier {
        every link: Link {
          not @holds_with(queue[earlier].node, queue[other].node, link, visit.node)
        }
      }
    }
}

// The visit at this place holds this one, with a partner that comes no later.
spec fn Graph.is_held_at(self, queue: [Visit], place: Int, visit: Visit) -> Bool {
  require 0 <= place < queue.size

  from = queue[place].node
  any other in 0..=place {
    @holds_with(from, queue[other].node, @link_of(from, visit), visit.node)
  }
}

spec fn Graph.link_of(self, from: Node, visit: Visit) -> Link {
  if visit.via is :entry(table) { @entry_link(table) } else { link_between(from, visit) }
}

spec fn Graph.entry_link(self, table: u32) -> Link {
  :entry(TableId { key: @tables.key_for(table) })
}

proof fn partners_change_places(graph: Graph, from: Node, partner: Node, link: Link, to: Node) {
  require graph.holds_with(from, partner, link, to)
  claim graph.holds_with(partner, from, link, to)
}

// The roots come first, and then the other visits in the order of their holders.
spec fn is_in_order(queue: [Visit]) -> Bool {
  every later in 0..queue.size {
    every earlier in 0..later {
      queue[earlier].holder == earlier
        or (queue[later].holder != later and queue[earlier].holder <= queue[later].holder)
    }
  }
}

// The queue has only gained visits of new nodes, which all have this holder.
spec fn has_grown(before: [Visit], queue: [Visit], holder: Int) -> Bool {
  before.size <= queue.size
    and (every place in 0..before.size { queue[place] == before[place] })
    and every place in before.size..queue.size {
      queue[place].holder == holder and not has_node(before, queue[place].node)
    }
}

proof fn search_advances(graph: Graph, before: [Visit], queue: [Visit], done: Size) {
  require done < before.size, graph.is_search(before, done), has_grown(before, queue, done)
  require graph.has_all_held_at(queue, done)
  require every place in before.size..queue.size { graph.is_held_at(queue, done, queue[place]) }
  claim graph.is_search(queue, done + 1)

  prove every place in 0..done { graph.has_all_held_at(queue, place) }
}

// How many holders there are between a visit and its root, counting the root.
spec fn depth(queue: [Visit], place: Int) -> Int {
  decreases max(place, 0)
  claim 0 <= result <= max(place, 0)

  if 0 <= place < queue.size and queue[place].holder < place {
    1 + depth(queue, queue[place].holder)
  } else {
    0
  }
}

proof fn depths_never_fall(graph: Graph, queue: [Visit], earlier: Int, later: Int) {
  require graph.is_search(queue, queue.size), 0 <= earlier <= later < queue.size
  decreases later
  claim depth(queue, earlier) <= depth(queue, later)

  if earlier < later and queue[earlier].holder < earlier {
    depths_never_fall(graph, queue, queue[earlier].holder, queue[later].holder)
  }
}

proof fn visit_is_within(graph: Graph, queue: [Visit], place: Int, steps: Int) {
  require graph.is_search(queue, queue.size), 0 <= place < queue.size, depth(queue, place) <= steps
  decreases place
  claim graph.is_within(steps, queue[place].node)

  holder = queue[place].holder
  if holder < place {
    prove every other in 0..=holder { graph.is_within(steps - 1, queue[other].node) } by {
      depths_never_fall(graph, queue, other, holder)
      visit_is_within(graph, queue, other, steps - 1)
    }
  }
}

proof fn no_chain_is_shorter(graph: Graph, queue: [Visit], steps: Int, node: Node) {
  require graph.is_search(queue, queue.size), graph.is_within(steps, node)
  decreases max(steps, 0)
  claim is_found_within(queue, steps, node)

  if not graph.is_root(node) {
    prove every from: Node {
      every partner: Node {
        every link: Link {
          if graph.holds_with(from, partner, link, node)
              and graph.is_within(steps - 1, from)
              and graph.is_within(steps - 1, partner) {
            is_found_within(queue, steps, node)
          }
        }
      }
    } by {
      no_chain_is_shorter(graph, queue, steps - 1, from)
      no_chain_is_shorter(graph, queue, steps - 1, partner)
      if queue.find_where(visit => visit.node == from) is some(at)
          and queue.find_where(visit => visit.node == partner) is some(other) {
        one_step_further(graph, queue, max(at, other), min(at, other), link, node)
      }
    }
  }
}

spec fn is_found_within(queue: [Visit], steps: Int, node: Node) -> Bool {
  has_node(queue, node) and every place in 0..queue.size {
    if queue[place].node == node { depth(queue, place) <= steps }
  }
}

proof fn one_step_further(
  graph: Graph,
  queue: [Visit],
  at: Int,
  other: Int,
  link: Link,
  node: Node,
) {
  require graph.is_search(queue, queue.size), 0 <= other <= at < queue.size
  require graph.holds_with(queue[at].node, queue[other].node, link, node)
  claim is_found_within(queue, depth(queue, at) + 1, node)

  prove every place in 0..queue.size {
    if queue[place].node == node { depth(queue, place) <= depth(queue, at) + 1 }
  } by {
    if queue[place].holder < place { depths_never_fall(graph, queue, queue[place].holder, at) }
  }
}

proof fn search_finds_the_reachable(graph: Graph, queue: [Visit]) {
  require graph.is_search(queue, queue.size), queue.size <= 1 << 56
  claim every node: Node { has_node(queue, node) == graph.is_reachable(node) }

  prove every place in 0..queue.size { graph.is_reachable(queue[place].node) } by {
    visit_is_within(graph, queue, place, depth(queue, place))
  }

  prove every node: Node {
    every steps: Size {
      if graph.is_within(steps, node) { has_node(queue, node) }
    }
  } by {
    no_chain_is_shorter(graph, queue, steps, node)
  }
}
