// The collector. It makes one breadth-first pass from the roots, over objects, types and plug-ins
// alike, and then frees whatever it didn't reach. The pass notes how it first came to each thing,
// and since it's breadth first, those notes lead back to a root by a shortest path.

part of unload

// Something that can hold another, by the number of its slot.
type Node = pin(u32) | call(u32) | object(u32) | object_type(u32) | plugin(u32)

// `holder` is the place in the queue of what first led here, and a root is its own holder.
// `position` says which of the holder's fields, globals or locals it was. For an entry it's the
// table's number, and otherwise it's 0.
type Visit { node: Node, holder: u32, position: u32, is_entry: Bool = false }

// An entry waits for the pass to visit both its key and its table's plug-in, and is listed under
// each. `partner` is the other of the two, or the key again if the table is in no plug-in.
type WaitingEntry { partner: Node, table: u32, value: u32 }
type Waiting = Map<Node, List<WaitingEntry>>

// Stands for a call's receiver among the positions of its locals.
const receiver_position = u32.max_value()

// The queue says which objects come next, so their memory is fetched this many visits early.
const lookahead = 12

type Trace {
  // Everything that has been reached, nearest to the roots first. The order is what makes holding
  // paths shortest, so this can't become a stack.
  queue: List<Visit> = [],
  objects: BitSet = BitSet.new(),
  types: BitSet = BitSet.new(),
  // The place in the queue of each plug-in that has been reached, by its number.
  plugins: Map<u32, u32> = Map(),
  kept_fields: List<u32> = [],
  // Where in `kept_fields` the weak fields are, apart from the empty ones.
  weak_places: List<u32> = [],
}
  // The marks say just what's in the queue, and no object or plug-in is there twice.
  claim every number: u32 { @objects.has(number) == has_node(@queue, :object(number)) }
  claim every number: u32 { @types.has(number) == has_node(@queue, :object_type(number)) }
  claim every number: u32 { @plugins.has(number) == has_node(@queue, :plugin(number)) }
  claim every number, place in @plugins { @queue.get(place)?.node == :plugin(number) }
  claim has_no_object_or_plugin_twice(@queue)

// Frees the objects that nothing holds, and unloads the retired plug-ins that nothing holds.
// Nothing is ever freed at any other time.
pub fn Runtime.collect(edit self) -> Report {
  spec before = old @graph

  // A plug-in stays exactly if it can be reached, and the report says which retired ones did.
  claim every id: PluginId {
    @is_loaded(id) == ((old self).is_loaded(id) and before.is_reachable(:plugin(id.key.number)))
  }

  claim every id: PluginId {
    lists(result.unloaded, id.key) == ((old self).is_loaded(id) and not @is_loaded(id))
      and lists(result.lingering, id.key) == @graph.is_retired(id.key)
  }

  // A plug-in that stays keeps all of its code, globals and types, and one that goes leaves no
  // type.
  claim every id: PluginId {
    if @is_loaded(id) {
      identical(@graph.plugins.get(id.key), before.plugins.get(id.key))
    }
  }

  claim every key: SlotKey {
    if before.types.get(key) is some(object_type) and @is_loaded(object_type.plugin) {
      identical(@graph.types.get(key), some(object_type))
    } else {
      @graph.types.get(key) is none
    }
  }

  // An object stays exactly if it can be reached, and keeps its type, its value and its fields,
  // apart from emptying those that referred to what has gone.
  claim every id: ObjectId {
    @is_allocated(id)
      == ((old self).is_allocated(id) and before.is_reachable(:object(id.key.number)))
  }

  claim every id: ObjectId {
    if @is_allocated(id) {
      @graph.objects.has_swept_object(before.objects, id.key.number)
    }
  }

  // No strong field is emptied.
  claim every id: ObjectId {
    if @is_allocated(id) { @graph.keeps_strong_fields_of(before, id.key.number) }
  }

  // A table stays unless its plug-in goes, with just the entries whose keys stay.
  claim every key: SlotKey {
    if before.tables.get(key) is some(was) and @can_be_inside(was.inside) {
      @graph.tables.get(key) is some(table)
        and identical(table, Table { ..was, entries: table.entries })
        and every number: u32 {
          table.entries.get(number)
            == if @graph.objects.is_live(number) { was.entries.get(number) } else { none }
        }
    } else {
      @graph.tables.get(key) is none
    }
  }

  claim identical(@graph.pins, before.pins) and identical(@graph.calls, before.calls)

  // Each version that lingers has a holding path that's real, and as short as any.
  claim every id: PluginId {
    if result.holding_path(id) returns found {
      (found is not none) == @graph.is_retired(id.key)
        and if found is some(path) { before.is_shortest_path(path, id) }
    }
  }

  claim every id: PluginId {
    if @is_foreign(id.key) { not result.paths.endings.has(id) }
  }

  // No cached target is for a type that has gone, or points into a plug-in that has.
  claim @has_no_stale_target()

  // There's one pass over the heap, and nothing else reads a field from it.
  claim Graph.trace_from_roots.calls.size == 1
  claim never uses ObjectStore.evacuate except [Graph.trace_from_roots]
  claim never uses ObjectStore.fields_of except [ObjectStore.evacuate]

  var trace = @graph.roots()
  @graph.trace_from_roots(edit trace)
  spec queue = trace.queue
  proof search_finds_the_reachable(before, queue)
  proof reached_objects_are_live(before, queue)

  (lingering, unloaded) = @graph.retired_versions(trace)
  spec finished = trace
  emptied_fields = empty_weak_fields(edit trace.kept_fields, trace.weak_places, trace.objects)
  spec kept_fields = trace.kept_fields
  paths = @graph.paths_to(lingering, take trace.queue, trace.plugins, proof_only(before))
  objects_before = @graph.objects.size
  spec moved = @graph
  @graph.objects.keep_only(trace.objects, take trace.kept_fields)
  proof objects_are_swept(before, moved, @graph, finished, kept_fields)
  removed_entries = sweep_tables(edit @graph.tables, trace.plugins, trace.objects)
  cleared_targets = @graph.unload(unloaded, edit @dispatch)
  proof plugins_are_swept(before, @graph, finished, unloaded)
  proof tables_are_swept(before, @graph, finished)
  proof sweep_is_sound(before, @graph, queue)
  proof strong_fields_are_kept(before, @graph, queue)
  proof methods_match_after_sweep(before, @graph, old @dispatch, @dispatch, queue)
  proof no_target_is_stale(self)
  Report {
    unloaded,
    lingering,
    freed_objects: objects_before - @graph.objects.size,
    emptied_fields,
    removed_entries,
    cleared_targets,
    paths,
  }
}

fn Graph.roots(self) -> Trace {
  proved require @lists_current_versions()
  claim @is_search(result.queue, 0) and result.kept_fields.is_empty()

  var trace = Trace {}
  trace.add_pins(self)
  trace.add_calls(self)
  trace.add_current_versions(self)
  proof search_starts(self, trace.queue)
  trace
}

fn Trace.add_pins(edit self, graph: Graph) {
  claim graph.adds_roots(old @queue, @queue)
  claim every number: u32 {
    if graph.pins.has_number(number) { has_node(@queue, :pin(number)) }
  }

  graph.pins.each((key, _) => @add_root(:pin(key.number)))
}

fn Trace.add_calls(edit self, graph: Graph) {
  claim graph.adds_roots(old @queue, @queue)
  claim every number: u32 {
    if graph.calls.has_number(number) { has_node(@queue, :call(number)) }
  }

  graph.calls.each((key, _) => @add_root(:call(key.number)))
}

fn Trace.add_current_versions(edit self, graph: Graph) {
  proved require graph.lists_current_versions()
  claim graph.adds_roots(old @queue, @queue)
  claim every _, id in graph.current { @plugins.has(id.key.number) }

  for _, id in graph.current { @reach_plugin(id, @end()) }
}

fn Graph.trace_from_roots(edit self, edit trace: Trace) {
  proved require @is_search(trace.queue, 0) and trace.kept_fields.is_empty()
  claim (old self).is_search(trace.queue, trace.queue.size)
  claim @is_evacuated(old self, trace, trace.queue.size)
  claim trace.accounts_for_fields(trace.kept_fields.size)

  // It reads the fields of each object that it reaches just once.
  claim ObjectStore.evacuate.calls.size == object_count(trace.queue)

  var waiting = @waiting_entries()
  proof all_entries_wait(self, waiting, trace.queue)
  var at: u32 = 0
  while at < trace.queue.size {
    // The queue is a search of the graph as it was, though the objects before `at` have since
    // moved.
    invariant at <= trace.queue.size and (old self).is_search(trace.queue, at)

    // The objects before `at` have moved, and their fields are followed or noted as weak.
    invariant @is_evacuated(old self, trace, at)
      and trace.accounts_for_fields(trace.kept_fields.size)
    invariant (old self).is_waiting(waiting, trace.queue, at)
    invariant ObjectStore.evacuate.calls.size == object_count(trace.queue[..at])

    if trace.object_at(at + 2 * lookahead) is some(number) { @objects.prefetch_header(number) }
    if trace.object_at(at + lookahead) is some(number) { @objects.prefetch_fields(number) }

    spec graph = self
    spec earlier = trace
    @visit(edit trace, at)
    spec followed = trace.queue
    spec waited = waiting
    if not waiting.is_empty() { trace.reach_values(edit waiting, at) }
    proof release_advances(old self, waited, waiting, earlier.queue, trace.queue, at, followed.size)
    proof visit_advances(old self, graph, self, earlier, followed, trace, at)
    prove trace.queue[..at] == earlier.queue[..at]
    at += 1
  }
}

fn Graph.waiting_entries(self) -> Waiting {
  claim @lists_only_entries(result)
  claim every key: SlotKey {
    if @tables.get(key) is some(table) { has_listed_all(result, table) }
  }

  var waiting: Waiting = Map()
  for number in 0..@tables.number_limit() {
    invariant every key: SlotKey {
      if key.number < number and @tables.get(key) is some(table) { has_listed_all(waiting, table) }
    }

    @list_entries(edit waiting, @tables.key_at(u32(number)))
  }

  waiting
}

fn Graph.list_entries(self, edit waiting: Waiting, id: SlotKey) {
  proved require @lists_only_entries(waiting)
  claim @lists_only_entries(waiting) and still_lists(waiting, old waiting)
  claim if @tables.get(id) is some(table) { has_listed_all(waiting, table) }

  table = @tables.get(id) else return
  for key, value in table.entries {
    invariant every done, held in table.entries {
      _rest.has(done) or has_listed(waiting, table, done, held)
    }

    entry = WaitingEntry { partner: :object(key), table: id.number, value }
    if table.inside is some(plugin) {
      @list_entry(edit waiting, :plugin(plugin.key.number), entry)
      @list_entry(edit waiting, :object(key), WaitingEntry {
        ..entry,
        partner: :plugin(plugin.key.number),
      })
    } else {
      @list_entry(edit waiting, :object(key), entry)
    }
  }
}

fn Graph.list_entry(self, edit waiting: Waiting, holder: Node, entry: WaitingEntry) {
  proved require @lists_only_entries(waiting)
  proved require @holds_with(holder, entry.partner, @entry_link(entry.table), :object(entry.value))
  claim @lists_only_entries(waiting) and still_lists(waiting, old waiting)
  claim is_listed(waiting, holder, entry.partner, :object(entry.value))

  waiting.get_or_insert(holder, []).push(entry)
}

// Adds the values of the entries that were waiting for nothing but the node at this place. A
// partner has to have been visited, and not just reached, so that the holder is the farther of the
// two.
fn Trace.reach_values(edit self, edit waiting: Waiting, at: u32) {
  require at < @queue.size
  claim has_grown(old @queue, @queue, at)
  claim has_released(old waiting, waiting, (old @queue)[at].node, @queue, old @queue.size)

  entries = waiting.swap_remove(@queue[at].node) else return
  for done, entry in entries {
    invariant has_grown(old @queue, @queue, at)
    invariant has_added_values(entries[..done], waiting, @queue, old @queue.size)

    if not waiting.has(entry.partner) and @objects.add(entry.value) {
      @queue.push(Visit {
        node: :object(entry.value),
        holder: at,
        position: entry.table,
        is_entry: true,
      })
    }
  }
}

// Adds all that the node at this place holds to the queue.
inline fn Graph.visit(edit self, edit trace: Trace, at: u32) {
  require at < trace.queue.size
  spec node = (old trace.queue)[at].node
  claim has_grown(old trace.queue, trace.queue, at)
  claim (old self).has_followed(node, trace.queue, old trace.queue.size)
  claim @has_evacuated(old self, node, old trace.kept_fields, trace.kept_fields)
  claim if (old trace).accounts_for_fields(old trace.kept_fields.size) {
    trace.accounts_for_fields(trace.kept_fields.size)
  }

  claim ObjectStore.evacuate.calls.size == if node is :object(_) { 1 } else { 0 }

  match trace.queue[at].node {
    :object(number) => {
      header = @objects.evacuate(number, edit trace.kept_fields)
      if @types.at(header.type_number).weakness is some(weakness) {
        trace.reach_from_weak_object(header, weakness, at)
      } else {
        trace.reach_from_object(header, at)
      }
    }
    :object_type(number) => trace.reach_plugin(@types.at(number).plugin, at)
    :plugin(number) => trace.reach_from_plugin(@plugins.at(number), at)
    :pin(number) => trace.reach_object(@pins.at(number).object, at, 0)
    :call(number) => trace.reach_from_call(@calls.at(number), at)
  }
}

inline fn Trace.reach_from_object(edit self, header: Header, holder: u32) {
  spec fields = fields_in(old @kept_fields, header)
  claim has_grown(old @queue, @queue, holder) and @kept_fields == old @kept_fields
  claim has_node(@queue, :object_type(header.type_number)) and has_all(@queue, fields)
  claim every place in old @queue.size..@queue.size {
    @queue[place].node == :object_type(header.type_number) or is_from(fields, @queue[place])
  }

  claim has_no_entry(@queue, old @queue.size)

  proved require header.first_field + header.field_count <= @kept_fields.size

  @reach_type(header.type_number, holder)
  for position in 0..header.field_count {
    invariant has_all(@queue, fields[..position])

    @reach_object(@kept_fields[header.first_field + position], holder, position)
  }
}

// This is apart from `reach_from_object` so that other objects don't pay for a test on each field.
fn Trace.reach_from_weak_object(edit self, header: Header, weakness: Weakness, holder: u32) {
  spec fields = fields_in(old @kept_fields, header)
  claim has_grown(old @queue, @queue, holder) and @kept_fields == old @kept_fields
  claim has_node(@queue, :object_type(header.type_number)) and has_no_entry(@queue, old @queue.size)
  claim has_all_strong(@queue, fields, weakness)
  claim every place in old @queue.size..@queue.size {
    @queue[place].node == :object_type(header.type_number)
      or (is_from(fields, @queue[place]) and not is_weak(weakness, @queue[place].position))
  }

  claim if (old self).accounts_for_fields(header.first_field) {
    @accounts_for_fields(header.first_field + header.field_count)
  }

  proved require header.first_field + header.field_count <= @kept_fields.size

  @reach_type(header.type_number, holder)
  for position in 0..header.field_count {
    invariant has_all_strong(@queue, fields[..position], weakness)

    place = header.first_field + position
    if not weakness.has(position) {
      @reach_object(@kept_fields[place], holder, position)
    } else if @kept_fields[place] != no_object {
      @weak_places.push(place)
    }
  }
}

fn Trace.reach_from_plugin(edit self, plugin: Plugin, holder: u32) {
  claim has_grown(old @queue, @queue, holder) and has_all(@queue, plugin.globals)
  claim has_no_entry(@queue, old @queue.size)
  claim every imported in plugin.imports { has_node(@queue, :plugin(imported.key.number)) }
  claim every place in old @queue.size..@queue.size {
    is_from(plugin.globals, @queue[place]) or plugin.holds(:imports, @queue[place].node)
  }

  @reach_objects(plugin.globals, holder)
  for imported in plugin.imports { @reach_plugin(imported, holder) }
}

fn Trace.reach_from_call(edit self, call: Call, holder: u32) {
  claim has_grown(old @queue, @queue, holder) and has_no_entry(@queue, old @queue.size)
  claim every link: Link {
    every to: Node {
      if call.holds(link, to) { has_node(@queue, to) }
    }
  }

  claim every place in old @queue.size..@queue.size {
    call.holds(link_between(:call(0), @queue[place]), @queue[place].node)
  }

  @reach_plugin(call.function.plugin, holder)
  @reach_object(call.receiver, holder, receiver_position)
  @reach_objects(call.locals, holder)
}

fn Trace.object_at(self, place: Int) -> u32? {
  if (try @queue.get(place)).node is :object(number) { number } else { none }
}

// The place that the next visit will have.
fn Trace.end(self) -> u32 { u32(@queue.size) }

fn Trace.add_root(edit self, node: Node) {
  proved require node is :pin(_) | :call(_)

  @queue.push(Visit { node, holder: @end(), position: 0 })
}

fn Trace.reach_object(edit self, reference: u32, holder: u32, position: u32) {
  if reference != no_object and @objects.add(reference) {
    @queue.push(Visit { node: :object(reference), holder, position })
  }
}

fn Trace.reach_objects(edit self, references: [u32], holder: u32) {
  claim has_grown(old @queue, @queue, holder) and has_all(@queue, references)
  claim every place in old @queue.size..@queue.size { is_from(references, @queue[place]) }

  for position, reference in references { @reach_object(reference, holder, u32(position)) }
}

fn Trace.reach_type(edit self, number: u32, holder: u32) {
  if @types.add(number) {
    @queue.push(Visit { node: :object_type(number), holder, position: 0 })
  }
}

fn Trace.reach_plugin(edit self, id: PluginId, holder: u32) {
  number = id.key.number
  if @plugins.has(number) { return }
  @plugins[number] = @end()
  @queue.push(Visit { node: :plugin(number), holder, position: 0 })
}

// Empties those of these fields whose objects weren't reached, and returns how many there were.
fn empty_weak_fields(edit fields: [u32], places: [u32], reached: BitSet) -> Int {
  claim has_emptied(old fields, fields, places, reached)

  var emptied = 0
  for place in places {
    if not reached.has(fields[place]) {
      fields[place] = no_object
      emptied += 1
    }
  }

  emptied
}

// Frees the tables of the plug-ins that weren't reached. From the others it removes the entries
// whose keys weren't, and returns how many those were.
fn sweep_tables(edit tables: Slots<Table>, plugins: Map<u32, u32>, objects: BitSet) -> Int {
  claim every key: SlotKey {
    has_swept((old tables).get(key), tables.get(key), plugins, objects)
  }

  claim tables.revives_none_of(old tables) and tables.tag == old tables.tag

  var removed = 0
  for number in 0..tables.number_limit() {
    invariant every other: SlotKey {
      if other.number < number {
        has_swept((old tables).get(other), tables.get(other), plugins, objects)
      } else {
        identical(tables.get(other), (old tables).get(other))
      }
    }

    key = tables.key_at(u32(number))
    edit table = tables.get(key) else continue
    if table.inside is some(plugin) and not plugins.has(plugin.key.number) {
      _ = tables.remove(key)
    } else {
      size_before = table.entries.size
      table.entries.retain((object, _) => objects.has(object))
      removed += size_before - table.entries.size
    }
  }

  removed
}

// Returns the retired versions that were reached, and then those that weren't.
fn Graph.retired_versions(self, trace: Trace) -> (List<Version>, List<Version>) {
  claim every key: SlotKey {
    lists(result.0, key) == (@is_retired(key) and trace.plugins.has(key.number))
  }

  claim every key: SlotKey {
    lists(result.1, key) == (@is_retired(key) and not trace.plugins.has(key.number))
  }

  var reached = List<Version>(), unreached = List<Version>()
  @plugins.each((key, plugin) => {
    if plugin.is_retired {
      edit versions = if trace.plugins.has(key.number) { reached } else { unreached }
      versions.push(Version { id: PluginId { key }, name: plugin.name, version: plugin.version })
    }
  })

  (reached, unreached)
}

spec fn Graph.is_retired(self, key: SlotKey) -> Bool {
  @plugins.get(key) is some(plugin) and plugin.is_retired
}

// A Plugin owns its code and globals, and a type is only ever removed along with it.
// Returns how many cached targets were cleared.
fn Graph.unload(edit self, versions: [Version], edit dispatch: Dispatch) -> Int {
  proved require @owns_its_types()
  claim @has_unloaded(old self, versions)
  claim has_cleared(old dispatch, dispatch, old @types, @types)
  claim @plugins.revives_none_of(old @plugins) and @types.revives_none_of(old @types)
  claim dispatch.keeps_sites_of(old dispatch)

  if versions.is_empty() { return 0 }
  var plugins = BitSet.new(), types = BitSet.new()
  for done, version in versions {
    invariant @has_unloaded(old self, versions[..done])
    invariant @plugins.revives_none_of(old @plugins) and @types.revives_none_of(old @types)
    invariant notes_removals(old @types, @types, BitSet.new(), types)

    plugin = @plugins.remove(version.id.key) else panic("a plug-in is unloaded only once")
    plugins.add(version.id.key.number)
    remove_types(edit @types, plugin, edit types)
  }

  dispatch.unload(plugins, types)
}

// Adds the numbers of the plug-in's types to `numbers`, so that their cached targets can be
// cleared.
fn remove_types(edit types: Slots<Type>, plugin: Plugin, edit numbers: BitSet) {
  proved require every _, id in plugin.types { types.get(id.key) is not none }
  claim every key: SlotKey {
    identical(
      types.get(key),
      if any _, id in plugin.types { id.key == key } { none } else { (old types).get(key) },
    )
  }

  claim notes_removals(old types, types, old numbers, numbers) and types.revives_none_of(old types)

  for _, type_id in plugin.types {
    invariant every key: SlotKey {
      identical(
        types.get(key),
        if any name, id in plugin.types { id.key == key and not _rest.has(name) } {
          none
        } else {
          (old types).get(key)
        },
      )
    }

    prove types.has_number(type_id.key.number) == (types.get(type_id.key) is not none) by {
      prove identical(
        types.get(types.key_for(type_id.key.number)),
        types.numbered(type_id.key.number),
      )
    }

    _ = types.remove(type_id.key)
    numbers.add(type_id.key.number)
  }
}

spec fn lists(versions: [Version], key: SlotKey) -> Bool {
  any version in versions { version.id.key == key }
}
