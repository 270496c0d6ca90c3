// Why a breadth-first queue ends up with all that's reachable and nothing else, and why its holders
// lead back to a root by a shortest path. These lemmas don't depend on what `holds` means.

part of unload

spec fn has_node(queue: [Visit], node: Node) -> Bool {
  any visit in queue { visit.node == node }
}

// The queue of a search that has followed the references of its first `done` visits.
spec fn Graph.is_search(self, queue: [Visit], done: Int) -> Bool {
  opaque
  0 <= done <= queue.size
    and (every node: Node {
      if @is_root(node) { has_node(queue, node) }
    })
    and (every place in 0..done { @has_all_held_by(queue, queue[place].node) })
    and (every place in 0..queue.size { @is_explained(queue, place) })
    and (every place in 0..queue.size {
      queue[place].holder == place or queue[place].holder < done
    })
    and is_in_order(queue)
}

spec fn Graph.has_all_held_by(self, queue: [Visit], from: Node) -> Bool {
  every link: Link {
    every to: Node {
      if @holds(from, link, to) { has_node(queue, to) }
    }
  }
}

// A visit is of a root, or else its holder is the first in the queue that really holds it.
spec fn Graph.is_explained(self, queue: [Visit], place: Int) -> Bool {
  require 0 <= place < queue.size

  visit = queue[place]
  if visit.holder == place { return @is_root(visit.node) and visit.position == 0 }
  visit.holder < place
    and not @is_root(visit.node)
    and @leads_to(queue[visit.holder].node, visit)
    and every earlier in 0..visit.holder {
      every link: Link { not @holds(queue[earlier].node, link, visit.node) }
    }
}

spec fn Graph.leads_to(self, from: Node, visit: Visit) -> Bool {
  @holds(from, link_between(from, visit), visit.node)
}

// The roots come first, and then the other visits in the order of their holders.
spec fn is_in_order(queue: [Visit]) -> Bool {
  every later in 0..queue.size {
    every earlier in 0..later {
      queue[earlier].holder == earlier
        or (queue[later].holder != later and queue[earlier].holder <= queue[later].holder)
    }
  }
}

// The queue has only gained visits of new nodes, which all have this holder.
spec fn has_grown(before: [Visit], queue: [Visit], holder: Int) -> Bool {
  before.size <= queue.size
    and (every place in 0..before.size { queue[place] == before[place] })
    and every place in before.size..queue.size {
      queue[place].holder == holder and not has_node(before, queue[place].node)
    }
}

// The visits from `start` on are of all that the node holds and the queue lacked, and of no more.
spec fn Graph.has_followed(self, from: Node, queue: [Visit], start: Size) -> Bool {
  @has_all_held_by(queue, from)
    and every place in start..queue.size { @leads_to(from, queue[place]) }
}

proof fn search_advances(graph: Graph, before: [Visit], queue: [Visit], done: Size) {
  require done < before.size, graph.is_search(before, done), has_grown(before, queue, done)
  require graph.has_followed(before[done].node, queue, before.size)
  claim graph.is_search(queue, done + 1)
}

// How many holders there are between a visit and its root, counting the root.
spec fn depth(queue: [Visit], place: Int) -> Int {
  decreases max(place, 0)
  claim 0 <= result <= max(place, 0)

  if 0 <= place < queue.size and queue[place].holder < place {
    1 + depth(queue, queue[place].holder)
  } else {
    0
  }
}

proof fn depths_never_fall(graph: Graph, queue: [Visit], earlier: Int, later: Int) {
  require graph.is_search(queue, queue.size), 0 <= earlier <= later < queue.size
  decreases later
  claim depth(queue, earlier) <= depth(queue, later)

  if earlier < later and queue[earlier].holder < earlier {
    depths_never_fall(graph, queue, queue[earlier].holder, queue[later].holder)
  }
}

proof fn visit_is_within_its_depth(graph: Graph, queue: [Visit], place: Int) {
  require graph.is_search(queue, queue.size), 0 <= place < queue.size
  decreases place
  claim graph.is_within(depth(queue, place), queue[place].node)

  if queue[place].holder < place { visit_is_within_its_depth(graph, queue, queue[place].holder) }
}

proof fn no_chain_is_shorter(graph: Graph, queue: [Visit], steps: Int, node: Node) {
  require graph.is_search(queue, queue.size), graph.is_within(steps, node)
  decreases max(steps, 0)
  claim is_found_within(queue, steps, node)

  if not graph.is_root(node) {
    prove every from: Node {
      every link: Link {
        if graph.holds(from, link, node) and graph.is_within(steps - 1, from) {
          is_found_within(queue, steps, node)
        }
      }
    } by {
      no_chain_is_shorter(graph, queue, steps - 1, from)
      if queue.find_where(visit => visit.node == from) is some(at) {
        one_step_further(graph, queue, at, link, node)
      }
    }
  }
}

spec fn is_found_within(queue: [Visit], steps: Int, node: Node) -> Bool {
  has_node(queue, node) and every place in 0..queue.size {
    if queue[place].node == node { depth(queue, place) <= steps }
  }
}

proof fn one_step_further(graph: Graph, queue: [Visit], at: Int, link: Link, node: Node) {
  require graph.is_search(queue, queue.size), 0 <= at < queue.size
  require graph.holds(queue[at].node, link, node)
  claim is_found_within(queue, depth(queue, at) + 1, node)

  prove every place in 0..queue.size {
    if queue[place].node == node { depth(queue, place) <= depth(queue, at) + 1 }
  } by {
    if queue[place].holder < place { depths_never_fall(graph, queue, queue[place].holder, at) }
  }
}

proof fn search_finds_the_reachable(graph: Graph, queue: [Visit]) {
  require graph.is_search(queue, queue.size), queue.size <= 1 << 56
  claim every node: Node { has_node(queue, node) == graph.is_reachable(node) }

  prove every place in 0..queue.size { graph.is_reachable(queue[place].node) } by {
    visit_is_within_its_depth(graph, queue, place)
  }

  prove every node: Node {
    every steps: Size {
      if graph.is_within(steps, node) { has_node(queue, node) }
    }
  } by {
    no_chain_is_shorter(graph, queue, steps, node)
  }
}
