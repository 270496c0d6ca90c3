// The entries that are waiting for the pass to come to their keys and their tables' plug-ins.

part of unload

// An entry waits for the pass to visit both its key and its table's plug-in, and is listed under
// each. `partner` is the other of the two, or the key again if the table is in no plug-in.
type WaitingEntry { partner: Node, table: u32, value: u32 }
type Waiting = Map<Node, List<WaitingEntry>>

fn Graph.waiting_entries(self) -> Waiting {
  claim @lists_only_entries(result)
  claim every key: SlotKey {
    if @tables.get(key) is some(table) { has_listed_all(result, table) }
  }

  var waiting: Waiting = Map()
  for number in 0..@tables.number_limit() {
    invariant every key: SlotKey {
      if key.number < number and @tables.get(key) is some(table) { has_listed_all(waiting, table) }
    }

    @list_entries(edit waiting, @tables.key_at(u32(number)))
  }

  waiting
}

fn Graph.list_entries(self, edit waiting: Waiting, id: SlotKey) {
  proved require @lists_only_entries(waiting)
  claim @lists_only_entries(waiting) and still_lists(waiting, old waiting)
  claim if @tables.get(id) is some(table) { has_listed_all(waiting, table) }

  table = @tables.get(id) else return
  for key, value in table.entries {
    invariant every done, held in table.entries {
      _rest.has(done) or has_listed(waiting, table, done, held)
    }

    entry = WaitingEntry { partner: :object(key), table: id.number, value }
    if table.inside is some(plugin) {
      @list_entry(edit waiting, :plugin(plugin.key.number), entry)
      @list_entry(edit waiting, :object(key), WaitingEntry {
        ..entry,
        partner: :plugin(plugin.key.number),
      })
    } else {
      @list_entry(edit waiting, :object(key), entry)
    }
  }
}

fn Graph.list_entry(self, edit waiting: Waiting, holder: Node, entry: WaitingEntry) {
  proved require @lists_only_entries(waiting)
  proved require @holds_with(holder, entry.partner, @entry_link(entry.table), :object(entry.value))
  claim @lists_only_entries(waiting) and still_lists(waiting, old waiting)
  claim is_listed(waiting, holder, entry.partner, :object(entry.value))

  waiting.get_or_insert(holder, []).push(entry)
}

// Adds the values of the entries that were waiting for nothing but the node at this place. A
// partner has to have been visited, and not just reached, so that the holder is the farther of the
// two.
fn Trace.reach_values(edit self, edit waiting: Waiting, at: u32) {
  require at < @queue.size
  claim has_grown(old @queue, @queue, at)
  claim has_released(old waiting, waiting, (old @queue)[at].node, @queue, old @queue.size)

  entries = waiting.swap_remove(@queue[at].node) else return
  for done, entry in entries {
    invariant has_grown(old @queue, @queue, at)
    invariant has_added_values(entries[..done], waiting, @queue, old @queue.size)

    if not waiting.has(entry.partner) and @objects.add(entry.value) {
      @queue.push(Visit { node: :object(entry.value), holder: at, via: :entry(entry.table) })
    }
  }
}
