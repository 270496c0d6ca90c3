// Why the pass adds an entry's value at the later of the visits to its key and its table's plug-in.

part of unload

// Each entry is listed under those of its key and its table's plug-in that aren't among the first
// `done` visits, and nothing else is listed.
spec fn Graph.is_waiting(self, waiting: Waiting, queue: [Visit], done: Int) -> Bool {
  opaque
  0 <= done <= queue.size
    and (every place in 0..done { not waiting.has(queue[place].node) })
    and @lists_only_entries(waiting)
    and every from: Node {
      every partner: Node {
        every id: TableId {
          every to: Node {
            if @holds_with(from, partner, :entry(id), to) {
              is_listed(waiting, from, partner, to)
                or any place in 0..done { queue[place].node == from }
            }
          }
        }
      }
    }
}

spec fn Graph.lists_only_entries(self, waiting: Waiting) -> Bool {
  every from: Node {
    if waiting.get(from) is some(entries) {
      every entry in entries {
        @holds_with(from, entry.partner, @entry_link(entry.table), :object(entry.value))
      }
    }
  }
}

spec fn is_listed(waiting: Waiting, from: Node, partner: Node, to: Node) -> Bool {
  waiting.get(from) is some(entries)
    and any entry in entries { entry.partner == partner and to == :object(entry.value) }
}

// The table's entry for this key is listed under both of its holders.
spec fn has_listed(waiting: Waiting, table: Table, key: u32, value: u32) -> Bool {
  if table.inside is some(plugin) {
    is_listed(waiting, :object(key), :plugin(plugin.key.number), :object(value))
      and is_listed(waiting, :plugin(plugin.key.number), :object(key), :object(value))
  } else {
    is_listed(waiting, :object(key), :object(key), :object(value))
  }
}

spec fn has_listed_all(waiting: Waiting, table: Table) -> Bool {
  every key, value in table.entries { has_listed(waiting, table, key, value) }
}

spec fn still_lists(waiting: Waiting, before: Waiting) -> Bool {
  every from: Node {
    every partner: Node {
      every to: Node {
        if is_listed(before, from, partner, to) { is_listed(waiting, from, partner, to) }
      }
    }
  }
}

proof fn all_entries_wait(graph: Graph, waiting: Waiting, queue: [Visit]) {
  require graph.lists_only_entries(waiting)
  require every key: SlotKey {
    if graph.tables.get(key) is some(table) { has_listed_all(waiting, table) }
  }

  claim graph.is_waiting(waiting, queue, 0)

  prove every from: Node {
    every partner: Node {
      every id: TableId {
        every to: Node {
          if graph.holds_with(from, partner, :entry(id), to) {
            is_listed(waiting, from, partner, to)
          }
        }
      }
    }
  }
}

// The node no longer waits. The visits from `start` on are the values of those of its entries whose
// partners don't either.
spec fn has_released(
  before: Waiting,
  waiting: Waiting,
  node: Node,
  queue: [Visit],
  start: Size,
) -> Bool {
  (every other: Node {
    waiting.get(other) == if other == node { none } else { before.get(other) }
  })
    and if before.get(node) is some(entries) {
      has_added_values(entries, waiting, queue, start)
    } else {
      start == queue.size
    }
}

spec fn has_added_values(
  entries: [WaitingEntry],
  waiting: Waiting,
  queue: [Visit],
  start: Size,
) -> Bool {
  (every entry in entries {
    waiting.has(entry.partner) or has_node(queue, :object(entry.value))
  })
    and every place in start..queue.size {
      any entry in entries {
        not waiting.has(entry.partner)
          and queue[place].node == :object(entry.value)
          and queue[place].via == :entry(entry.table)
      }
    }
}

// The visits from `start` on are of all that the queue lacked and the visit at `at` holds by an
// entry, with a partner that comes no later, and of no more.
spec fn Graph.has_followed_entries(self, queue: [Visit], at: u32, start: Int) -> Bool {
  require start >= 0

  at < queue.size
    and (every other in 0..=Int(at) {
      every id: TableId {
        every to: Node {
          if @holds_with(queue[at].node, queue[other].node, :entry(id), to) { has_node(queue, to) }
        }
      }
    })
    and every place in start..queue.size { @is_held_at(queue, at, queue[place]) }
}

proof fn release_advances(
  graph: Graph,
  before: Waiting,
  waiting: Waiting,
  earlier: [Visit],
  queue: [Visit],
  at: u32,
  start: Size,
) {
  require at < earlier.size <= start <= queue.size, has_no_object_or_plugin_twice(queue)
  require every place in 0..earlier.size { queue[place] == earlier[place] }
  require graph.is_waiting(before, earlier, at),
    has_released(before, waiting, queue[at].node, queue, start)
  claim graph.is_waiting(waiting, queue, at + 1), graph.has_followed_entries(queue, at, start)

  node = queue[at].node
  prove every other in 0..=Int(at) {
    every id: TableId {
      every to: Node {
        if graph.holds_with(node, queue[other].node, :entry(id), to) { has_node(queue, to) }
      }
    }
  } by {
    prove is_listed(before, node, queue[other].node, to) and not waiting.has(queue[other].node)
  }

  if before.get(node) is some(entries) {
    prove every entry in entries {
      waiting.has(entry.partner) or any other in 0..=Int(at) { queue[other].node == entry.partner }
    } by {
      partners_change_places(
        graph,
        node,
        entry.partner,
        graph.entry_link(entry.table),
        :object(entry.value),
      )
    }
  }
}
