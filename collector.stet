// The collector. It makes one breadth-first pass from the roots, over objects, types and plug-ins
// alike, and then frees whatever it didn't reach.

part of unload

// Something that can hold another, by its number in its table.
type Node = pin(u32) | call(u32) | object(u32) | object_type(u32) | plugin(u32)

type Trace {
  // Everything that has been reached, nearest to the roots first.
  queue: List<Node> = [],
  objects: BitSet = BitSet.new(),
  types: BitSet = BitSet.new(),
  plugins: BitSet = BitSet.new(),
  kept_fields: List<u32> = [],
}

// What one collection did.
pub type Report {
  pub readonly unloaded: List<Version>,
  // The retired versions that are still loaded.
  pub readonly lingering: List<Version>,
  pub readonly freed_objects: Size,
  // How many cached targets were cleared from the call sites that remain.
  pub readonly cleared_targets: Int,
}

// Frees the objects that nothing holds, and unloads the retired plug-ins that nothing holds.
// Nothing is ever freed at any other time.
pub fn Runtime.collect(edit self) -> Report {
  var trace = @roots()
  @trace_from_roots(edit trace)

  var unloaded = List<Version>(), lingering = List<Version>()
  @plugins.each((key, plugin) => {
    if plugin.is_retired {
      edit versions = if trace.plugins.has(key.number) { lingering } else { unloaded }
      versions.push(Version { id: PluginId { key }, name: plugin.name, version: plugin.version })
    }
  })

  objects_before = @objects.size
  @objects.keep_only(trace.objects, take trace.kept_fields)
  cleared_targets = @unload(unloaded)
  Report { unloaded, lingering, freed_objects: objects_before - @objects.size, cleared_targets }
}

fn Runtime.roots(self) -> Trace {
  var trace = Trace {}
  @pins.each((key, _) => trace.queue.push(:pin(key.number)))
  @calls.each((key, _) => trace.queue.push(:call(key.number)))
  for _, id in @current { trace.reach_plugin(id) }
  trace
}

fn Runtime.trace_from_roots(edit self, edit trace: Trace) {
  var at = 0
  while at < trace.queue.size {
    match trace.queue[at] {
      :object(number) => {
        header = @objects.evacuate(number, edit trace.kept_fields)
        trace.reach_type(header.type_number)
        for field in header.first_field..trace.kept_fields.size {
          trace.reach_object(trace.kept_fields[field])
        }
      }
      :object_type(number) => trace.reach_plugin(@types.at(number).plugin)
      :plugin(number) => {
        plugin = @plugins.at(number)
        for reference in plugin.globals { trace.reach_object(reference) }
        for imported in plugin.imports { trace.reach_plugin(imported) }
      }
      :pin(number) => trace.reach_object(@pins.at(number).object)
      :call(number) => {
        call = @calls.at(number)
        trace.reach_plugin(call.function.plugin)
        trace.reach_object(call.receiver)
        for reference in call.locals { trace.reach_object(reference) }
      }
    }

    at += 1
  }
}

fn Trace.reach_object(edit self, reference: u32) {
  if reference != no_object and @objects.add(reference) { @queue.push(:object(reference)) }
}

fn Trace.reach_type(edit self, number: u32) {
  if @types.add(number) { @queue.push(:object_type(number)) }
}

fn Trace.reach_plugin(edit self, id: PluginId) {
  if @plugins.add(id.key.number) { @queue.push(:plugin(id.key.number)) }
}

// A plug-in's entry owns its code and globals, and this is the only place that removes a type.
// Returns how many cached targets were cleared.
fn Runtime.unload(edit self, versions: [Version]) -> Int {
  if versions.is_empty() { return 0 }
  var plugins = BitSet.new(), types = BitSet.new()
  for version in versions {
    plugin = @plugins.remove(version.id.key) else panic("a plug-in is unloaded only once")
    plugins.add(version.id.key.number)
    for _, type_id in plugin.types {
      _ = @types.remove(type_id.key)
      types.add(type_id.key.number)
    }
  }

  @dispatch.unload(plugins, types)
}
