// The collector. It makes one breadth-first pass from the roots, over objects, types and plug-ins
// alike, and then frees whatever it didn't reach. The pass notes how it first came to each thing,
// and since it's breadth first, those notes lead back to a root by a shortest path.

part of unload

// Something that can hold another, by its number in its table.
type Node = pin(u32) | call(u32) | object(u32) | object_type(u32) | plugin(u32)

// `holder` is the place in the queue of what first led here, and a root is its own holder.
// `position` says which of the holder's fields, globals or locals it was, and is otherwise 0.
type Visit { node: Node, holder: u32, position: u32 }

// Stands for a call's receiver among the positions of its locals.
const receiver_position = u32.max_value()

// The queue says which objects come next, so their memory is fetched this many visits early.
const lookahead = 12

type Trace {
  // Everything that has been reached, nearest to the roots first. The order is what makes holding
  // paths shortest, so this can't become a stack.
  queue: List<Visit> = [],
  objects: BitSet = BitSet.new(),
  types: BitSet = BitSet.new(),
  // The place in the queue of each plug-in that has been reached, by its number.
  plugins: Map<u32, u32> = Map(),
  kept_fields: List<u32> = [],
}

// Frees the objects that nothing holds, and unloads the retired plug-ins that nothing holds.
// Nothing is ever freed at any other time.
pub fn Runtime.collect(edit self) -> Report {
  // Nothing that's left refers to anything that was freed, and no plug-in is left in part.
  tested claim @is_sound()

  // There's one pass over the heap, and nothing else reads a field from it.
  claim Graph.trace_from_roots.calls.size == 1
  claim never uses ObjectStore.evacuate except [Graph.trace_from_roots]
  claim never uses ObjectStore.fields_of except [ObjectStore.evacuate]

  var trace = @graph.roots()
  @graph.trace_from_roots(edit trace)

  (lingering, unloaded) = @graph.retired_versions(trace)
  paths = @graph.paths_to(lingering, edit trace)
  objects_before = @graph.objects.size
  @graph.objects.keep_only(trace.objects, take trace.kept_fields)
  cleared_targets = @graph.unload(unloaded, edit @dispatch)
  Report {
    unloaded,
    lingering,
    freed_objects: objects_before - @graph.objects.size,
    cleared_targets,
    paths,
  }
}

fn Graph.roots(self) -> Trace {
  var trace = Trace {}
  @pins.each((key, _) => trace.push(:pin(key.number), trace.end(), 0))
  @calls.each((key, _) => trace.push(:call(key.number), trace.end(), 0))
  for _, id in @current { trace.reach_plugin(id, trace.end()) }
  trace
}

fn Graph.trace_from_roots(edit self, edit trace: Trace) {
  var at: u32 = 0
  while at < trace.queue.size {
    if trace.object_at(at + 2 * lookahead) is some(number) { @objects.prefetch_header(number) }
    if trace.object_at(at + lookahead) is some(number) { @objects.prefetch_fields(number) }

    match trace.queue[at].node {
      :object(number) => {
        header = @objects.evacuate(number, edit trace.kept_fields)
        trace.reach_type(header.type_number, at)
        for position in 0..header.field_count {
          trace.reach_object(trace.kept_fields[header.first_field + position], at, position)
        }
      }
      :object_type(number) => trace.reach_plugin(@types.at(number).plugin, at)
      :plugin(number) => {
        plugin = @plugins.at(number)
        trace.reach_objects(plugin.globals, at)
        for imported in plugin.imports { trace.reach_plugin(imported, at) }
      }
      :pin(number) => trace.reach_object(@pins.at(number).object, at, 0)
      :call(number) => {
        call = @calls.at(number)
        trace.reach_plugin(call.function.plugin, at)
        trace.reach_object(call.receiver, at, receiver_position)
        trace.reach_objects(call.locals, at)
      }
    }

    at += 1
  }
}

fn Trace.object_at(self, place: Int) -> u32? {
  if (try @queue.get(place)).node is :object(number) { number } else { none }
}

// The place that the next visit will have.
fn Trace.end(self) -> u32 { u32(@queue.size) }

fn Trace.push(edit self, node: Node, holder: u32, position: u32) {
  @queue.push(Visit { node, holder, position })
}

fn Trace.reach_object(edit self, reference: u32, holder: u32, position: u32) {
  if reference != no_object and @objects.add(reference) {
    @push(:object(reference), holder, position)
  }
}

fn Trace.reach_objects(edit self, references: [u32], holder: u32) {
  for position, reference in references { @reach_object(reference, holder, u32(position)) }
}

fn Trace.reach_type(edit self, number: u32, holder: u32) {
  if @types.add(number) { @push(:object_type(number), holder, 0) }
}

fn Trace.reach_plugin(edit self, id: PluginId, holder: u32) {
  if @plugins.has(id.key.number) { return }
  @plugins[id.key.number] = @end()
  @push(:plugin(id.key.number), holder, 0)
}

// Returns the retired versions that were reached, and then those that weren't.
fn Graph.retired_versions(self, trace: Trace) -> (List<Version>, List<Version>) {
  claim every key: SlotKey {
    lists(result.0, key) == (@is_retired(key) and trace.plugins.has(key.number))
  }

  claim every key: SlotKey {
    lists(result.1, key) == (@is_retired(key) and not trace.plugins.has(key.number))
  }

  var reached = List<Version>(), unreached = List<Version>()
  @plugins.each((key, plugin) => {
    if plugin.is_retired {
      edit versions = if trace.plugins.has(key.number) { reached } else { unreached }
      versions.push(Version { id: PluginId { key }, name: plugin.name, version: plugin.version })
    }
  })

  (reached, unreached)
}

spec fn Graph.is_retired(self, key: SlotKey) -> Bool {
  @plugins.get(key) is some(plugin) and plugin.is_retired
}

// A plug-in's entry owns its code and globals, and this is the only place that removes a type.
// Returns how many cached targets were cleared.
fn Graph.unload(edit self, versions: [Version], edit dispatch: Dispatch) -> Int {
  claim every key: SlotKey {
    identical(@plugins.get(key), if lists(versions, key) { none } else { (old @plugins).get(key) })
  }

  if versions.is_empty() { return 0 }
  var plugins = BitSet.new(), types = BitSet.new()
  for done, version in versions {
    invariant every key: SlotKey {
      identical(
        @plugins.get(key),
        if lists(versions[..done], key) { none } else { (old @plugins).get(key) },
      )
    }

    plugin = @plugins.remove(version.id.key) else panic("a plug-in is unloaded only once")
    plugins.add(version.id.key.number)
    for _, type_id in plugin.types {
      _ = @types.remove(type_id.key)
      types.add(type_id.key.number)
    }
  }

  dispatch.unload(plugins, types)
}

spec fn lists(versions: [Version], key: SlotKey) -> Bool {
  any version in versions { version.id.key == key }
}
