// The collector's one pass from the roots, over objects, types and plug-ins alike. It notes how it
// first came to each thing, and since it's breadth first, those notes lead back to a root by a
// shortest path.

part of unload

// Something that can hold another, by the number of its slot.
type Node = pin(u32) | call(u32) | object(u32) | object_type(u32) | plugin(u32)

// `holder` is the place in the queue of what first led here, and a root is its own holder.
type Visit { node: Node, holder: u32, via: Via = :direct }

// Which of its holder's references led to a visit.
type Via =
  | direct         // the two nodes are enough to tell, or it's a root
  | position(u32)  // the field, the global or the local at this position
  | receiver       // a call's receiver
  | entry(u32)     // an entry in the table with this number
  | step(u32)      // the report's step with this number, which only `move_path` sets

// The queue says which objects come next, so their memory is fetched this many visits early.
const lookahead = 12

type Trace {
  // Everything that has been reached, nearest to the roots first. The order is what makes holding
  // paths shortest, so this can't become a stack.
  queue: List<Visit> = [],
  objects: BitSet = BitSet.new(),
  types: BitSet = BitSet.new(),
  // The place in the queue of each plug-in that has been reached, by its number.
  plugins: Map<u32, u32> = Map(),
  kept_fields: List<u32> = [],
  // Where in `kept_fields` the weak fields are, apart from the empty ones.
  weak_places: List<u32> = [],
}
  // The marks say just what's in the queue, and no object or plug-in is there twice.
  claim every number: u32 { @objects.has(number) == has_node(@queue, :object(number)) }
  claim every number: u32 { @types.has(number) == has_node(@queue, :object_type(number)) }
  claim every number: u32 { @plugins.has(number) == has_node(@queue, :plugin(number)) }
  claim every number, place in @plugins { @queue.get(place)?.node == :plugin(number) }
  claim has_no_object_or_plugin_twice(@queue)

fn Graph.roots(self) -> Trace {
  proved require @lists_current_versions()
  claim @is_search(result.queue, 0) and result.kept_fields.is_empty()

  var trace = Trace {}
  trace.add_pins(self)
  trace.add_calls(self)
  trace.add_current_versions(self)
  proof search_starts(self, trace.queue)
  trace
}

fn Trace.add_pins(edit self, graph: Graph) {
  claim graph.adds_roots(old @queue, @queue)
  claim every number: u32 {
    if graph.pins.has_number(number) { has_node(@queue, :pin(number)) }
  }

  graph.pins.each((key, _) => @add_root(:pin(key.number)))
}

fn Trace.add_calls(edit self, graph: Graph) {
  claim graph.adds_roots(old @queue, @queue)
  claim every number: u32 {
    if graph.calls.has_number(number) { has_node(@queue, :call(number)) }
  }

  graph.calls.each((key, _) => @add_root(:call(key.number)))
}

fn Trace.add_current_versions(edit self, graph: Graph) {
  proved require graph.lists_current_versions()
  claim graph.adds_roots(old @queue, @queue)
  claim every _, id in graph.current { @plugins.has(id.key.number) }

  for _, id in graph.current { @reach_plugin(id, @end()) }
}

fn Graph.trace_from_roots(edit self, edit trace: Trace) {
  proved require @is_search(trace.queue, 0) and trace.kept_fields.is_empty()
  claim (old self).is_search(trace.queue, trace.queue.size)
  claim @is_evacuated(old self, trace, trace.queue.size)
  claim trace.accounts_for_fields(trace.kept_fields.size)

  // It reads the fields of each object that it reaches just once.
  claim ObjectStore.evacuate.calls.size == object_count(trace.queue)

  var waiting = @waiting_entries()
  proof all_entries_wait(self, waiting, trace.queue)
  var at: u32 = 0
  while at < trace.queue.size {
    // The queue is a search of the graph as it was, though the objects before `at` have since
    // moved.
    invariant at <= trace.queue.size and (old self).is_search(trace.queue, at)

    // The objects before `at` have moved, and their fields are followed or noted as weak.
    invariant @is_evacuated(old self, trace, at)
      and trace.accounts_for_fields(trace.kept_fields.size)
    invariant (old self).is_waiting(waiting, trace.queue, at)
    invariant ObjectStore.evacuate.calls.size == object_count(trace.queue[..at])

    if trace.object_at(at + 2 * lookahead) is some(number) { @objects.prefetch_header(number) }
    if trace.object_at(at + lookahead) is some(number) { @objects.prefetch_fields(number) }

    spec graph = self
    spec earlier = trace
    @visit(edit trace, at)
    spec followed = trace.queue
    spec waited = waiting
    if not waiting.is_empty() { trace.reach_values(edit waiting, at) }
    proof release_advances(old self, waited, waiting, earlier.queue, trace.queue, at, followed.size)
    proof visit_advances(old self, graph, self, earlier, followed, trace, at)
    prove trace.queue[..at] == earlier.queue[..at]
    at += 1
  }
}

// Adds all that the node at this place holds to the queue.
inline fn Graph.visit(edit self, edit trace: Trace, at: u32) {
  require at < trace.queue.size
  spec node = (old trace.queue)[at].node
  claim has_grown(old trace.queue, trace.queue, at)
  claim (old self).has_followed(node, trace.queue, old trace.queue.size)
  claim @has_evacuated(old self, node, old trace.kept_fields, trace.kept_fields)
  claim if (old trace).accounts_for_fields(old trace.kept_fields.size) {
    trace.accounts_for_fields(trace.kept_fields.size)
  }

  claim ObjectStore.evacuate.calls.size == if node is :object(_) { 1 } else { 0 }

  match trace.queue[at].node {
    :object(number) => {
      header = @objects.evacuate(number, edit trace.kept_fields)
      if @types.at(header.type_number).weakness is some(weakness) {
        trace.reach_from_weak_object(header, weakness, at)
      } else {
        trace.reach_from_object(header, at)
      }
    }
    :object_type(number) => trace.reach_plugin(@types.at(number).plugin, at)
    :plugin(number) => trace.reach_from_plugin(@plugins.at(number), at)
    :pin(number) => trace.reach_object(@pins.at(number).object, at, :direct)
    :call(number) => trace.reach_from_call(@calls.at(number), at)
  }
}

inline fn Trace.reach_from_object(edit self, header: Header, holder: u32) {
  spec fields = fields_in(old @kept_fields, header)
  claim has_grown(old @queue, @queue, holder) and @kept_fields == old @kept_fields
  claim has_node(@queue, :object_type(header.type_number)) and has_all(@queue, fields)
  claim every place in old @queue.size..@queue.size {
    @queue[place] == Visit { node: :object_type(header.type_number), holder }
      or is_from(fields, @queue[place])
  }

  claim has_no_entry(@queue, old @queue.size)

  proved require header.first_field + header.field_count <= @kept_fields.size

  @reach_type(header.type_number, holder)
  for position in 0..header.field_count {
    invariant has_all(@queue, fields[..position])

    @reach_object(@kept_fields[header.first_field + position], holder, :position(position))
  }
}

// This is apart from `reach_from_object` so that other objects don't pay for a test on each field.
fn Trace.reach_from_weak_object(edit self, header: Header, weakness: Weakness, holder: u32) {
  spec fields = fields_in(old @kept_fields, header)
  claim has_grown(old @queue, @queue, holder) and @kept_fields == old @kept_fields
  claim has_node(@queue, :object_type(header.type_number)) and has_no_entry(@queue, old @queue.size)
  claim has_all_strong(@queue, fields, weakness)
  claim every place in old @queue.size..@queue.size {
    @queue[place] == Visit { node: :object_type(header.type_number), holder }
      or is_from_strong(fields, weakness, @queue[place])
  }

  claim if (old self).accounts_for_fields(header.first_field) {
    @accounts_for_fields(header.first_field + header.field_count)
  }

  proved require header.first_field + header.field_count <= @kept_fields.size

  @reach_type(header.type_number, holder)
  for position in 0..header.field_count {
    invariant has_all_strong(@queue, fields[..position], weakness)

    place = header.first_field + position
    if not weakness.has(position) {
      @reach_object(@kept_fields[place], holder, :position(position))
    } else if @kept_fields[place] != no_object {
      @weak_places.push(place)
    }
  }
}

fn Trace.reach_from_plugin(edit self, plugin: Plugin, holder: u32) {
  claim has_grown(old @queue, @queue, holder) and has_all(@queue, plugin.globals)
  claim has_no_entry(@queue, old @queue.size)
  claim every imported in plugin.imports { has_node(@queue, :plugin(imported.key.number)) }
  claim every place in old @queue.size..@queue.size {
    is_from(plugin.globals, @queue[place])
      or (@queue[place].via is :direct and plugin.holds(:imports, @queue[place].node))
  }

  @reach_objects(plugin.globals, holder)
  for imported in plugin.imports { @reach_plugin(imported, holder) }
}

fn Trace.reach_from_call(edit self, call: Call, holder: u32) {
  claim has_grown(old @queue, @queue, holder) and has_no_entry(@queue, old @queue.size)
  claim every link: Link {
    every to: Node {
      if call.holds(link, to) { has_node(@queue, to) }
    }
  }

  claim every place in old @queue.size..@queue.size {
    call.holds(link_from_call(@queue[place].via), @queue[place].node)
  }

  @reach_plugin(call.function.plugin, holder)
  @reach_object(call.receiver, holder, :receiver)
  @reach_objects(call.locals, holder)
}

fn Trace.object_at(self, place: Int) -> u32? {
  if (try @queue.get(place)).node is :object(number) { number } else { none }
}

// The place that the next visit will have.
fn Trace.end(self) -> u32 { u32(@queue.size) }

fn Trace.add_root(edit self, node: Node) {
  proved require node is :pin(_) | :call(_)

  @queue.push(Visit { node, holder: @end() })
}

fn Trace.reach_object(edit self, reference: u32, holder: u32, via: Via) {
  if reference != no_object and @objects.add(reference) {
    @queue.push(Visit { node: :object(reference), holder, via })
  }
}

fn Trace.reach_objects(edit self, references: [u32], holder: u32) {
  claim has_grown(old @queue, @queue, holder) and has_all(@queue, references)
  claim every place in old @queue.size..@queue.size { is_from(references, @queue[place]) }

  for position, reference in references {
    @reach_object(reference, holder, :position(u32(position)))
  }
}

fn Trace.reach_type(edit self, number: u32, holder: u32) {
  if @types.add(number) { @queue.push(Visit { node: :object_type(number), holder }) }
}

fn Trace.reach_plugin(edit self, id: PluginId, holder: u32) {
  number = id.key.number
  if @plugins.has(number) { return }
  @plugins[number] = @end()
  @queue.push(Visit { node: :plugin(number), holder })
}
