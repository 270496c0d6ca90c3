// A Runtime beside the plain model. The two are compared at each collection.

import unload { Entry, Holder, Manifest, PluginId, Report, Runtime, TableId }
import ../model as plain { Model }

pub data Pair {
  runtime: Runtime = Runtime.new(),
  model: Model = Model {},
  loads: Int = 0,
  // Every id that has been freed, which has to stay stale for good.
  freed: Set<Holder> = Set(),
  freed_tables: List<TableId> = [],
  longest_path: Int = 0,
  emptied_fields: Int = 0,
  removed_entries: Int = 0,
  removed_imports: Int = 0,
  imports_in_use: Int = 0,
  // How many steps on holding paths were entries, by their holder.
  steps_from_keys: Int = 0,
  steps_from_tables: Int = 0,
}

pub fn Pair.load(edit self, manifest: Manifest) {
  id = @runtime.load(manifest)
  for _, edit plugin in @model.plugins {
    if plugin.name == manifest.name { plugin.is_retired = true }
  }

  @model.plugins[id] = plain.Plugin {
    name: manifest.name,
    is_retired: false,
    imports: manifest.imports,
    globals: List.filled(manifest.globals.size, none),
    functions: Map.of(
      manifest.functions,
      function => (@runtime.function_named(id, function.name), function),
    ),
  }

  for type_spec in manifest.types {
    methods = Map.of(type_spec.methods, method => {
      (method.name, @model.function_named(method.from else id, method.function))
    })

    @model.types[@runtime.type_named(id, type_spec.name)] = plain.Type {
      plugin: id,
      declared: type_spec,
      methods,
    }
  }
}

pub fn Pair.collect(edit self) {
  before = copy @model
  cleared = @model.collect()
  report = @runtime.collect()
  unloaded = before.plugins.keys().filter(id => not @model.plugins.has(id))
  lingering = @model.plugins.filter((_, plugin) => plugin.is_retired).keys()
  expect report.unloaded.size == unloaded.size and report.lingering.size == lingering.size
  expect Set.of(report.unloaded.map(version => version.id)) == Set.of(unloaded)
  expect Set.of(report.lingering.map(version => version.id)) == Set.of(lingering)
  expect report.freed_objects == before.objects.size - @model.objects.size
  expect report.emptied_fields == cleared.fields and report.removed_entries == cleared.entries
  @emptied_fields += cleared.fields
  @removed_entries += cleared.entries

  for id in unloaded { @freed.add(:plugin(id)) }
  for id, _ in before.types {
    if not @model.types.has(id) { @freed.add(:object_type(id)) }
  }

  for id, _ in before.objects {
    if not @model.objects.has(id) { @freed.add(:object(id)) }
  }

  @freed_tables.extend(before.tables.keys().filter(id => not @model.tables.has(id)))
  for id in @freed_tables { expect @runtime.remove_table(id) fails :stale_table }

  @check_paths(report, lingering)
  @check_contents()
}

// Ties may be broken either way, so this asks for a real path of the least length.
fn Pair.check_paths(edit self, report: Report, lingering: [PluginId]) {
  distances = @model.distances()
  references = @model.references() + @model.entry_references(distances)
  for id in lingering {
    path = report.holding_path(id) else panic("a lingering version has no path")
    expect path.size == distances[:plugin(id)] and distances[path[0].holder] == 0
    for at, step in path {
      to: Holder = if at + 1 < path.size { path[at + 1].holder } else { :plugin(id) }
      expect references.has(plain.Reference { from: step.holder, link: step.link, to })
      expect distances[step.holder] == at
      if step.link is :entry(_) {
        if step.holder is :object(_) { @steps_from_keys += 1 } else { @steps_from_tables += 1 }
      }
    }

    expect report.explain(id) == plain.in_words(@runtime.version(id), path)
    @longest_path = max(@longest_path, path.size)
  }
}

fn Pair.check_contents(self) {
  usage = @runtime.usage()
  expect usage.plugins == @model.plugins.size and usage.types == @model.types.size
  expect usage.objects == @model.objects.size and usage.call_sites == @model.sites.size
  expect usage.tables == @model.tables.size
  expect usage.entries == @model.tables.values().sum(table => table.entries.size)
  plugins = @model.plugins.values()
  expect usage.globals == plugins.sum(plugin => plugin.globals.size)
  expect usage.code_bytes
    == plugins.sum(plugin => plugin.functions.values().sum(function => function.code.size))

  for id, plugin in @model.plugins {
    for function_id, function in plugin.functions {
      expect @runtime.function(function_id) == function
    }

    expect (@runtime.current_version(plugin.name) == id) == not plugin.is_retired
    for position, target in plugin.globals { expect @runtime.global(id, position) == target }
  }

  for id, object_type in @model.types { expect @runtime.plugin_of(id) == object_type.plugin }
  for id, call in @model.calls {
    for position, target in call.locals { expect @runtime.local(id, position) == target }
  }

  for id, object in @model.objects {
    expect @runtime.type_of(id) == object.type_id and @runtime.value(id) == object.value
    expect @runtime.field_count(id) == object.fields.size
    for position, target in object.fields { expect @runtime.field(id, position) == target }
  }

  for id, table in @model.tables {
    expect @runtime.entry_count(id) == table.entries.size
    listed = @runtime.entries(id)
    expect listed.size == table.entries.size
    expect table.entries.all((key, value) => listed.has(Entry { key, value }))
    for key, _ in @model.objects { expect @runtime.entry(id, key) == table.entries.get(key) }
  }

  for thing in @freed {
    if thing is :plugin(id) { expect not @runtime.is_loaded(id) }
    if thing is :object_type(id) { expect @runtime.plugin_of(id) fails :stale_type }
    if thing is :object(id) { expect not @runtime.is_allocated(id) }
  }
}
