// Loading and retiring plug-ins, and looking up what they declare.

part of unload

// Describes one version of a plug-in. The version is only a label for reports. Fields and globals
// are reached by their positions, and their names appear in holding paths.
pub data Manifest {
  name: Text,
  version: Text,
  imports: List<PluginId> = [],
  types: List<TypeSpec> = [],
  functions: List<Function> = [],
  globals: List<Text> = [],
}

// `weak_fields` names those of `fields` that are weak. A weak field holds nothing, and is emptied
// by the collection that frees its object.
pub data TypeSpec {
  name: Text,
  fields: List<Text> = [],
  methods: List<Method> = [],
  weak_fields: List<Text> = [],
  has_weak_extra_fields: Bool = false,
}

// Says which function a method runs. That's one of the plug-in's own, or one `from` an import.
pub data Method { name: Text, function: Text, from: PluginId? = none }

// The runtime stores the code and frees it. What the bytes mean is up to the host. Each call
// gets `local_count` places in which to hold objects.
pub data Function { name: Text, code: List<u8> = [], local_count: u32 = 0 }

pub data Version { id: PluginId, name: Text, version: Text }

Version is Shown {
  fn text(self) -> Text { one_line(version_title(@name, @version)) }
}

fn version_title(name: Str, version: Str) -> Text { "{name} {version}" }

type Plugin {
  name: Text,
  version: Text,
  is_retired: Bool,
  imports: Set<PluginId>,
  types: Map<Text, TypeId>,
  functions: List<Function>,
  function_positions: Map<Text, u32>,
  global_names: List<Text>,
  globals: List<u32>,
}
  claim are_positions_of(@function_positions, @functions)

fn Plugin.title(self) -> Text { version_title(@name, @version) }

// Calls use the targets that Dispatch has. `methods` is what the manifest said, for proofs.
type Type {
  name: Text,
  plugin: PluginId,
  field_names: List<Text>,
  // This is none if no field is weak.
  weakness: Weakness?,
  methods: ProofOnly<List<Method>>,
}

// Whether each named field is weak, and whether the extra ones are.
type Weakness { named: List<Bool>, extra: Bool }

fn Weakness.has(self, position: Int) -> Bool { @named.get(position) else @extra }

// Loads a plug-in, and retires the current version of the same name if there is one.
pub fn Runtime.load(edit self, take manifest: Manifest) -> PluginId fails Problem {
  claim if @names_a_foreign_id(manifest) { fails }

  // The plug-in has the functions and the imports that the manifest declares, and each of its
  // types.
  claim if succeeds {
    @graph.plugins.get(result.key) is some(plugin)
      and plugin.functions == manifest.functions
      and (every imported in manifest.imports { plugin.imports.has(imported) })
      and every type_spec in manifest.types { @graph.declares(result, type_spec) }
  }

  // It's current and holds nothing more, and it retires just the other versions of its name.
  claim if succeeds {
    @graph.plugins.get(result.key) is some(plugin)
      and plugin.name == manifest.name
      and not plugin.is_retired
      and (every imported in plugin.imports { manifest.imports.has(imported) })
      and plugin.globals.size == manifest.globals.size
      and every reference in plugin.globals { reference == no_object }
  }

  claim if succeeds { @graph.has_replaced(old @graph, manifest.name, result) }

  // Everything is checked first, so that a bad manifest leaves the old version in service.
  imports = Set.of(manifest.imports)
  function_positions = @check_manifest(manifest, imports)
  if not @graph.plugins.has_room(1) or not @graph.types.has_room(manifest.types.size) { fail :full }

  Manifest { name, version, types, functions, globals, .. } = take manifest
  id = @graph.add_plugin(Plugin {
    name,
    version,
    is_retired: false,
    imports,
    types: Map(),
    functions,
    function_positions,
    globals: List.filled(globals.size, no_object),
    global_names: globals,
  })

  proof methods_still_match(old @graph, @graph, @dispatch)
  @graph.add_types(id, types, edit @dispatch)
  id
}

// Returns the position of each of the manifest's functions.
fn Runtime.check_manifest(self, manifest: Manifest, imports: Set<PluginId>) -> Map<Text, u32>
    fails Problem {
  claim if succeeds {
    every imported in imports { @is_loaded(imported) }
  }

  claim if succeeds { has_no_name_twice(manifest.types) }
  claim if succeeds { are_positions_of(result, manifest.functions) }
  claim if succeeds {
    every type_spec in manifest.types { are_checked(type_spec.methods, imports) }
  }

  for imported in imports { _ = @plugin(imported) }
  function_positions = positions_by_name(manifest.functions.map(function => function.name))
  _ = positions_by_name(manifest.types.map(type_spec => type_spec.name))
  _ = positions_by_name(manifest.globals)
  for type_spec in manifest.types {
    check_fields(type_spec)
    _ = positions_by_name(type_spec.methods.map(method => method.name))
    for method in type_spec.methods { @check_method(method, imports, function_positions) }
  }

  function_positions
}

fn check_fields(type_spec: TypeSpec) fails Problem {
  positions = positions_by_name(type_spec.fields)
  for name in type_spec.weak_fields {
    if not positions.has(name) { fail :unknown_name(name) }
  }
}

spec fn has_no_name_twice(types: [TypeSpec]) -> Bool {
  every later in 0..types.size {
    every earlier in 0..later { types[earlier].name != types[later].name }
  }
}

// Makes the plug-in current, in place of any other version of it.
fn Graph.add_plugin(edit self, take plugin: Plugin) -> PluginId {
  proved require @is_sound() and @lists_current_versions()
  proved require not plugin.is_retired and plugin.types.is_empty() and @is_whole(plugin)
  claim @is_sound() and @lists_current_versions()
  claim @has_only_added_to(old self) and identical(@types, old @types)
  claim identical(@plugins.get(result.key), some(plugin))
    and @has_replaced(old self, plugin.name, result)

  name = plugin.name
  id = PluginId { key: @plugins.insert(plugin) }
  if @current.put(name, id) is some(replaced) { @plugins.at(replaced.key.number).is_retired = true }
  id
}

fn Graph.add_types(edit self, id: PluginId, take types: List<TypeSpec>, edit dispatch: Dispatch) {
  proved require @is_sound() and @lists_current_versions() and @matches(dispatch)
  proved require has_no_name_twice(types) and @can_add(id, types)
  claim @is_sound() and @lists_current_versions() and @matches(dispatch)
  claim dispatch.has_sites_of(old dispatch)
  claim @has_changed_only_types_of(old self, id)
  claim @has_only_added_to(old self) and every type_spec in types { @declares(id, type_spec) }

  for done, type_spec in take types {
    invariant @has_only_added_to(old self) and @can_add(id, (old types)[done..])
    invariant every earlier in 0..done { @declares(id, (old types)[earlier]) }

    spec before = self
    spec dispatch_before = dispatch
    object_type = Type {
      name: type_spec.name,
      plugin: id,
      field_names: type_spec.fields,
      weakness: type_spec.weakness(),
      methods: proof_only(type_spec.methods),
    }

    spec added = object_type
    key = @add_type(object_type)
    targets = @method_targets(id, type_spec.methods)
    spec defined = targets
    dispatch.define(key.number, targets)
    proof new_methods_match(before, self, dispatch_before, dispatch, key, added, defined)
  }
}

fn TypeSpec.weakness(self) -> Weakness? {
  claim every position: Size { is_weak(result, position) == @marks_as_weak(position) }

  if @weak_fields.is_empty() and not @has_weak_extra_fields { return none }
  names = Set.of(@weak_fields)
  Weakness { named: @fields.map(name => names.has(name)), extra: @has_weak_extra_fields }
}

fn Graph.add_type(edit self, take object_type: Type) -> SlotKey {
  proved require @is_sound() and @lists_current_versions()
  proved require @plugins.get(object_type.plugin.key) is some(plugin)
    and not plugin.types.has(object_type.name)
  claim @is_sound() and @lists_current_versions()
  claim @has_added_type(old self, result, object_type) and @has_only_added_to(old self)

  (name, owner) = (object_type.name, object_type.plugin)
  key = @types.insert(object_type)
  @plugins.at(owner.key.number).types[name] = TypeId { key }
  proof adding_a_type_is_sound(old self, self, key, old object_type)
  key
}

// Without an import, nothing would keep a borrowed function loaded for as long as the type.
fn Runtime.check_method(self, method: Method, imports: Set<PluginId>, own_functions: Map<Text, u32>)
    fails Problem {
  if method.from is some(lender) {
    if not imports.has(lender) {
      fail @problem_with(lender.key, :not_imported(method.function))
    }

    _ = @function_named(lender, method.function)
  } else if not own_functions.has(method.function) {
    fail :unknown_name(method.function)
  }
}

// The methods have to have passed `check_method`.
fn Graph.method_targets(self, owner: PluginId, methods: [Method]) -> Map<Text, Target> {
  proved require @is_sound()
    and @plugins.get(owner.key) is some(plugin)
    and not plugin.imports.has(owner)
    and are_checked(methods, plugin.imports)
  claim every method in methods {
    result.get(method.name) is some(target) and @is_target(owner, method, target)
  }

  claim every name, _ in result {
    any method in methods { method.name == name }
  }

  var targets = Map<Text, Target>()
  for done, method in methods {
    invariant every at in 0..done {
      targets.get(methods[at].name) is some(target) and @is_target(owner, methods[at], target)
    }

    plugin = (method.from else owner).key
    position = @plugins.at(plugin.number).function_positions[method.function]
    targets[method.name] = Target { plugin, position }
  }

  targets
}

fn positions_by_name(names: [Text]) -> Map<Text, u32> fails Problem {
  claim if succeeds {
    every position, name in names { result.get(name) == position }
  }

  claim if succeeds {
    every name, position in result { names.get(position) == name }
  }

  var positions = Map<Text, u32>()
  for position, name in names {
    number = u32.of(position) else fail :full
    if positions.put(name, number) is not none { fail :duplicate_name(name) }
  }

  positions
}

// Lets a collection unload this version once nothing holds it. Until then it works as before.
pub fn Runtime.retire(edit self, id: PluginId) fails Problem {
  claim if @is_foreign(id.key) { fails :foreign_id }
  claim succeeds == (old self).is_loaded(id)
  claim @graph.plugins.has_only_changed(old @graph.plugins, id.key)
  claim if (old @graph.plugins).get(id.key) is some(was) {
    identical(@graph.plugins.get(id.key), some(Plugin { ..was, is_retired: true }))
  }

  edit plugin = @plugin(id)
  if plugin.is_retired { return }
  plugin.is_retired = true
  @graph.current.swap_remove(plugin.name)
}

// Adds an import after loading, which is how two plug-ins come to import each other. An import
// lasts until it's removed or the importer is unloaded.
pub fn Runtime.add_import(edit self, importer: PluginId, imported: PluginId) fails Problem {
  claim if @is_foreign(importer.key) or @is_foreign(imported.key) { fails }
  claim succeeds == ((old self).is_loaded(importer) and (old self).is_loaded(imported))
  claim @graph.plugins.has_only_changed(old @graph.plugins, importer.key)
  claim if succeeds {
    (old @graph.plugins).get(importer.key) is some(was)
      and @graph.plugins.get(importer.key) is some(plugin)
      and identical(plugin, Plugin { ..was, imports: plugin.imports })
      and every id: PluginId {
        plugin.imports.has(id) == (was.imports.has(id) or id == imported)
      }
  }

  _ = @plugin(imported)
  @plugin(importer).imports.add(imported)
}

// Ends an import, however many times it was declared or added, and does nothing if it isn't there.
// It's refused if a method of the importer runs a function of the imported plug-in, since the
// import is what keeps that function loaded.
pub fn Runtime.remove_import(edit self, importer: PluginId, imported: PluginId) fails Problem {
  claim if @is_foreign(importer.key) or @is_foreign(imported.key) { fails }
  claim succeeds
    == ((old self).is_loaded(importer)
      and (old self).is_loaded(imported)
      and not (old @graph).borrows_from(importer, imported))

  // It ends this import and no other, and nothing else changes.
  claim identical(@graph, Graph { ..old @graph, plugins: @graph.plugins })
    and identical(@dispatch, old @dispatch)
  claim @graph.plugins.has_only_changed(old @graph.plugins, importer.key)
  claim if succeeds {
    (old @graph.plugins).get(importer.key) is some(was)
      and @graph.plugins.get(importer.key) is some(plugin)
      and identical(plugin, Plugin { ..was, imports: plugin.imports })
      and every id: PluginId {
        plugin.imports.has(id) == (was.imports.has(id) and id != imported)
      }
  }

  _ = @plugin(imported)
  if not @plugin(importer).imports.has(imported) { return }
  if @borrowed_method(importer, imported) is some(name) { fail :import_in_use(name) }
  @plugin(importer).imports.swap_remove(imported)
}

// Returns the name of the borrower's first method that runs a function of the lender. A plug-in may
// import itself, but it doesn't borrow its own functions.
fn Runtime.borrowed_method(self, borrower: PluginId, lender: PluginId) -> Str? {
  proved require @is_loaded(borrower)
  claim (result is not none) == @graph.borrows_from(borrower, lender)

  if borrower == lender { return none }
  for _, id in @graph.plugins.at(borrower.key.number).types {
    if @dispatch.method_into(id.key.number, lender.key) is some(name) { return name }
  }

  none
}

pub fn Runtime.current_version(self, name: Str) -> PluginId? { @graph.current.get(name) }

pub fn Runtime.is_loaded(self, id: PluginId) -> Bool {
  claim if @is_foreign(id.key) { not result }

  @graph.plugins.get(id.key) is not none
}

pub fn Runtime.version(self, id: PluginId) -> Version fails Problem {
  claim if @is_foreign(id.key) { fails :foreign_id }
  claim succeeds == @is_loaded(id)

  plugin = @plugin(id)
  Version { id, name: plugin.name, version: plugin.version }
}

pub fn Runtime.type_named(self, plugin: PluginId, name: Str) -> TypeId fails Problem {
  claim if @is_foreign(plugin.key) { fails :foreign_id }
  claim succeeds == (@graph.plugins.get(plugin.key) is some(owner) and owner.types.has(name))

  @plugin(plugin).types.get(name) else fail :unknown_name(name)
}

pub fn Runtime.function_named(self, plugin: PluginId, name: Str) -> FunctionId fails Problem {
  claim if @is_foreign(plugin.key) { fails :foreign_id }
  claim if succeeds {
    result.plugin == plugin and @graph.function_at(result)?.name == name
  }

  position = @plugin(plugin).function_positions.get(name) else fail :unknown_name(name)
  FunctionId { plugin, position }
}

pub fn Runtime.function(self, id: FunctionId) -> read Function fails Problem {
  claim if @is_foreign(id.plugin.key) { fails :foreign_id }
  claim succeeds == @is_loaded(id.plugin)
  claim if succeeds { @graph.function_at(id) == result }

  @plugin(id.plugin).functions[id.position]
}

pub fn Runtime.plugin_of(self, id: TypeId) -> PluginId fails Problem {
  claim if @is_foreign(id.key) { fails :foreign_id }
  claim succeeds == (@graph.types.get(id.key) is not none)

  @object_type(id).plugin
}

// The number that objects and caches store for this type. A later type may be given the same one.
pub fn TypeId.number(self) -> u32 { @key.number }

fn Runtime.plugin(self, id: PluginId) -> edit Plugin fails Problem {
  @graph.plugins.get(id.key) else fail @problem_with(id.key, :stale_plugin)
}

fn Runtime.object_type(self, id: TypeId) -> read Type fails Problem {
  @graph.types.get(id.key) else fail @problem_with(id.key, :stale_type)
}
