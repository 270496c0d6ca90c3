// Runs the same actions on a Runtime and on the plain model, and compares them at each collection.

import random
import unload {
  Entry, Function, FunctionId, Holder, Manifest, Method, ObjectId, PluginId, Report, Runtime,
  TableId, TypeId, TypeSpec,
}
import ./helpers { layout, numbered }
import ./model as plain { Model }

// The numbers choose among the things that exist at that point. A load's are its name and the seed
// of its shape.
type Action =
  | load(u8, u16)
  | retire(u8)
  | add_import(u8, u8)
  | remove_import(u8, u8)
  | allocate(u8, u8)
  | set_field(u8, u8, u8)
  | set_global(u8, u8, u8)
  | pin(u8)
  | unpin(u8)
  | begin_call(u8, u8, u8)
  | set_local(u8, u8, u8)
  | end_call(u8)
  | add_site(u8, u8)
  | remove_site(u8)
  | resolve(u8, u8)
  | add_table(u8)
  | remove_table(u8)
  | put_entry(u8, u8, u8)
  | remove_entry(u8, u8)
  | collect

const method_names: List<Text> = ["render", "measure", "wrap", "print"]

type Pair {
  runtime: Runtime = Runtime.new(),
  model: Model = Model {},
  loads: Int = 0,
  // Every id that has been freed, which has to stay stale for good.
  freed: Set<Holder> = Set(),
  freed_tables: List<TableId> = [],
  longest_path: Int = 0,
  emptied_fields: Int = 0,
  removed_entries: Int = 0,
  removed_imports: Int = 0,
  imports_in_use: Int = 0,
  // How many steps on holding paths were entries, by their holder.
  steps_from_keys: Int = 0,
  steps_from_tables: Int = 0,
}

fn pick<K: Key + Copy, V>(things: Map<K, V>, choice: u8) -> K? {
  if things.is_empty() { none } else { things.key_at(Int(choice) % things.size) }
}

fn pick_or_none<K: Key + Copy, V>(things: Map<K, V>, choice: u8) -> K? {
  if choice % 5 == 4 { none } else { pick(things, choice / 5) }
}

fn pick_position(places: [ObjectId?], choice: u8) -> Int? {
  if places.is_empty() { none } else { Int(choice) % places.size }
}

// Does nothing if there's nothing for one of the numbers to choose.
fn apply(edit pair: Pair, action: Action) {
  match action {
    :load(name, shape) => load(edit pair, name, shape)
    :retire(choice) => retire(edit pair, choice)
    :add_import(from, to) => add_import(edit pair, from, to)
    :remove_import(from, to) => remove_import(edit pair, from, to)
    :allocate(choice, value) => allocate(edit pair, choice, value)
    :set_field(from, place, to) => set_field(edit pair, from, place, to)
    :set_global(from, place, to) => set_global(edit pair, from, place, to)
    :pin(choice) => pin(edit pair, choice)
    :unpin(choice) => unpin(edit pair, choice)
    :begin_call(choice, which, on) => begin_call(edit pair, choice, which, on)
    :set_local(from, place, to) => set_local(edit pair, from, place, to)
    :end_call(choice) => end_call(edit pair, choice)
    :add_site(name, owner) => add_site(edit pair, name, owner)
    :remove_site(choice) => remove_site(edit pair, choice)
    :resolve(at, on) => resolve(edit pair, at, on)
    :add_table(owner) => add_table(edit pair, owner)
    :remove_table(choice) => remove_table(edit pair, choice)
    :put_entry(choice, from, to) => put_entry(edit pair, choice, from, to)
    :remove_entry(choice, from) => remove_entry(edit pair, choice, from)
    :collect => pair.collect()
  }
}

fn load(edit pair: Pair, name: u8, shape: u16) {
  pair.loads += 1
  pair.load(random_manifest(pair.model, "plug-in {name % 3}", "v{pair.loads}", shape))
}

fn retire(edit pair: Pair, choice: u8) {
  plugin = pick(pair.model.plugins, choice) else return
  pair.runtime.retire(plugin)
  pair.model.plugins[plugin].is_retired = true
}

fn add_import(edit pair: Pair, from: u8, to: u8) {
  importer = pick(pair.model.plugins, from) else return
  imported = pick(pair.model.plugins, to) else return
  pair.runtime.add_import(importer, imported)
  pair.model.plugins[importer].imports.push(imported)
}

fn remove_import(edit pair: Pair, from: u8, to: u8) {
  importer = pick(pair.model.plugins, from) else return

  // Two plug-ins that are picked at random seldom have an import between them.
  imports = pair.model.plugins[importer].imports
  imported = imports.get(to % 3) else pick(pair.model.plugins, to / 3) else return
  if pair.model.borrowed_methods(importer, imported).first() is some(method) {
    expect pair.runtime.remove_import(importer, imported) fails :import_in_use(name)
      and name == method
    pair.imports_in_use += 1
    return
  }

  pair.runtime.remove_import(importer, imported)
  if imports.has(imported) { pair.removed_imports += 1 }
  pair.model.plugins[importer].imports.retain(id => id != imported)
}

fn allocate(edit pair: Pair, choice: u8, value: u8) {
  type_id = pick(pair.model.types, choice) else return
  object = pair.runtime.allocate(type_id, value, extra_fields: value % 3)
  expect not pair.model.objects.has(object)
  pair.model.objects[object] = plain.Object {
    type_id,
    value,
    fields: List.filled(pair.model.types[type_id].declared.fields.size + value % 3, none),
  }
}

fn set_field(edit pair: Pair, from: u8, place: u8, to: u8) {
  object = pick(pair.model.objects, from) else return
  position = pick_position(pair.model.objects[object].fields, place) else return
  target = pick_or_none(pair.model.objects, to)
  pair.runtime.set_field(object, position, target)
  pair.model.objects[object].fields[position] = target
}

fn set_global(edit pair: Pair, from: u8, place: u8, to: u8) {
  plugin = pick(pair.model.plugins, from) else return
  position = pick_position(pair.model.plugins[plugin].globals, place) else return
  target = pick_or_none(pair.model.objects, to)
  pair.runtime.set_global(plugin, position, target)
  pair.model.plugins[plugin].globals[position] = target
}

fn pin(edit pair: Pair, choice: u8) {
  object = pick(pair.model.objects, choice) else return
  pair.model.pins[pair.runtime.pin("pin", object)] = object
}

fn unpin(edit pair: Pair, choice: u8) {
  pin = pick(pair.model.pins, choice) else return
  pair.runtime.unpin(pin)
  pair.model.pins.swap_remove(pin)
}

fn begin_call(edit pair: Pair, choice: u8, which: u8, on: u8) {
  plugin = pick(pair.model.plugins, choice) else return
  function = pick(pair.model.plugins[plugin].functions, which) else return
  receiver = pick_or_none(pair.model.objects, on)
  local_count = pair.model.plugins[plugin].functions[function].local_count
  call = pair.runtime.begin_call(function, receiver)
  pair.model.calls[call] = plain.Call { plugin, receiver, locals: List.filled(local_count, none) }
}

fn set_local(edit pair: Pair, from: u8, place: u8, to: u8) {
  call = pick(pair.model.calls, from) else return
  position = pick_position(pair.model.calls[call].locals, place) else return
  target = pick_or_none(pair.model.objects, to)
  pair.runtime.set_local(call, position, target)
  pair.model.calls[call].locals[position] = target
}

fn end_call(edit pair: Pair, choice: u8) {
  call = pick(pair.model.calls, choice) else return
  pair.runtime.end_call(call)
  pair.model.calls.swap_remove(call)
}

fn add_site(edit pair: Pair, name: u8, owner: u8) {
  method = method_names[Int(name) % method_names.size]
  inside = if owner % 2 == 0 { none } else { pick(pair.model.plugins, owner / 2) }
  pair.model.sites[pair.runtime.add_call_site(method, inside)] = plain.Site { method, inside }
}

fn remove_site(edit pair: Pair, choice: u8) {
  site = pick(pair.model.sites, choice) else return
  pair.runtime.remove_call_site(site)
  pair.model.sites.swap_remove(site)
}

fn resolve(edit pair: Pair, at: u8, on: u8) {
  site = pick(pair.model.sites, at) else return
  object = pick(pair.model.objects, on) else return
  methods = pair.model.types[pair.model.objects[object].type_id].methods
  if methods.get(pair.model.sites[site].method) is some(function) {
    expect pair.runtime.resolve(site, object) == function
  } else {
    expect pair.runtime.resolve(site, object) fails :unknown_name(_)
  }
}

fn add_table(edit pair: Pair, owner: u8) {
  inside = if owner % 4 == 0 { none } else { pick(pair.model.plugins, owner / 4) }
  id = pair.runtime.add_table("table", inside)
  expect not pair.model.tables.has(id)
  pair.model.tables[id] = plain.Table { inside }
}

fn remove_table(edit pair: Pair, choice: u8) {
  id = pick(pair.model.tables, choice) else return
  pair.runtime.remove_table(id)
  pair.model.tables.swap_remove(id)
  pair.freed_tables.push(id)
}

fn put_entry(edit pair: Pair, choice: u8, from: u8, to: u8) {
  id = pick(pair.model.tables, choice) else return
  key = pick(pair.model.objects, from) else return
  value = pick(pair.model.objects, to) else return
  pair.runtime.put_entry(id, key, value)
  pair.model.tables[id].entries[key] = value
}

fn remove_entry(edit pair: Pair, choice: u8, from: u8) {
  id = pick(pair.model.tables, choice) else return
  key = pick(pair.model.objects, from) else return
  expect pair.runtime.entry(id, key) == pair.model.tables[id].entries.get(key)
  pair.runtime.remove_entry(id, key)
  pair.model.tables[id].entries.swap_remove(key)
}

// Mostly a few, sometimes none, and now and then many.
fn random_count(edit rng: random.Rng) -> Int {
  if rng.below(8) == 0 { rng.below(12) } else { rng.below(4) }
}

// Each version has a shape of its own. The same names come up in each, but at other positions.
fn random_manifest(model: Model, name: Str, version: Str, seed: Int) -> Manifest {
  var rng = random.new(seed), manifest = Manifest { name, version }
  while rng.below(3) == 0 and pick(model.plugins, u8(rng.below(256))) is some(imported) {
    manifest.imports.push(imported)
  }

  for function in numbered("function", random_count(edit rng)) {
    code = copy "{function} of {version}".bytes
    local_count = u32(random_count(edit rng))
    manifest.functions.push(Function { name: function, code, local_count })
  }

  rng.shuffle(edit manifest.functions)
  for type_name in numbered("type", random_count(edit rng)) {
    fields = numbered("field", random_count(edit rng))
    methods = method_names.filter_map(method => random_method(model, edit rng, method, manifest))
    var weak_fields = fields.filter(_ => rng.below(4) == 0)
    rng.shuffle(edit weak_fields)
    has_weak_extra_fields = rng.below(4) == 0
    manifest.types.push(TypeSpec {
      name: type_name,
      fields,
      methods,
      weak_fields,
      has_weak_extra_fields,
    })
  }

  manifest.globals = numbered("global", random_count(edit rng))
  manifest
}

// A type lacks some methods, and borrows some from its imports.
fn random_method(model: Model, edit rng: random.Rng, name: Str, manifest: Manifest) -> Method? {
  if rng.below(4) == 0 { return none }
  from = manifest.imports.get(rng.below(manifest.imports.size + 1))
  functions = if from is some(lender) {
    model.plugins[lender].functions.values()
  } else {
    manifest.functions
  }

  Method { name, function: (try rng.choice(functions)).name, from }
}

fn Pair.load(edit self, manifest: Manifest) {
  id = @runtime.load(manifest)
  for _, edit plugin in @model.plugins {
    if plugin.name == manifest.name { plugin.is_retired = true }
  }

  @model.plugins[id] = plain.Plugin {
    name: manifest.name,
    is_retired: false,
    imports: manifest.imports,
    globals: List.filled(manifest.globals.size, none),
    functions: Map.of(
      manifest.functions,
      function => (@runtime.function_named(id, function.name), function),
    ),
  }

  for type_spec in manifest.types {
    methods = Map.of(type_spec.methods, method => {
      (method.name, @model.function_named(method.from else id, method.function))
    })

    @model.types[@runtime.type_named(id, type_spec.name)] = plain.Type {
      plugin: id,
      declared: type_spec,
      methods,
    }
  }
}

fn Pair.collect(edit self) {
  before = copy @model
  cleared = @model.collect()
  report = @runtime.collect()
  unloaded = before.plugins.keys().filter(id => not @model.plugins.has(id))
  lingering = @model.plugins.filter((_, plugin) => plugin.is_retired).keys()
  expect report.unloaded.size == unloaded.size and report.lingering.size == lingering.size
  expect Set.of(report.unloaded.map(version => version.id)) == Set.of(unloaded)
  expect Set.of(report.lingering.map(version => version.id)) == Set.of(lingering)
  expect report.freed_objects == before.objects.size - @model.objects.size
  expect report.emptied_fields == cleared.fields and report.removed_entries == cleared.entries
  @emptied_fields += cleared.fields
  @removed_entries += cleared.entries

  for id in unloaded { @freed.add(:plugin(id)) }
  for id, _ in before.types {
    if not @model.types.has(id) { @freed.add(:object_type(id)) }
  }

  for id, _ in before.objects {
    if not @model.objects.has(id) { @freed.add(:object(id)) }
  }

  @freed_tables.extend(before.tables.keys().filter(id => not @model.tables.has(id)))
  for id in @freed_tables { expect @runtime.remove_table(id) fails :stale_table }

  @check_paths(report, lingering)
  @check_contents()
}

// Ties may be broken either way, so this asks for a real path of the least length.
fn Pair.check_paths(edit self, report: Report, lingering: [PluginId]) {
  distances = @model.distances()
  references = @model.references() + @model.entry_references(distances)
  for id in lingering {
    path = report.holding_path(id) else panic("a lingering version has no path")
    expect path.size == distances[:plugin(id)] and distances[path[0].holder] == 0
    for at, step in path {
      to: Holder = if at + 1 < path.size { path[at + 1].holder } else { :plugin(id) }
      expect references.has(plain.Reference { from: step.holder, link: step.link, to })
      expect distances[step.holder] == at
      if step.link is :entry(_) {
        if step.holder is :object(_) { @steps_from_keys += 1 } else { @steps_from_tables += 1 }
      }
    }

    expect report.explain(id) == plain.in_words(@runtime.version(id), path)
    @longest_path = max(@longest_path, path.size)
  }
}

fn Pair.check_contents(self) {
  usage = @runtime.usage()
  expect usage.plugins == @model.plugins.size and usage.types == @model.types.size
  expect usage.objects == @model.objects.size and usage.call_sites == @model.sites.size
  expect usage.tables == @model.tables.size
  expect usage.entries == @model.tables.values().sum(table => table.entries.size)
  plugins = @model.plugins.values()
  expect usage.globals == plugins.sum(plugin => plugin.globals.size)
  expect usage.code_bytes
    == plugins.sum(plugin => plugin.functions.values().sum(function => function.code.size))

  for id, plugin in @model.plugins {
    for function_id, function in plugin.functions {
      expect @runtime.function(function_id) == function
    }

    expect (@runtime.current_version(plugin.name) == id) == not plugin.is_retired
    for position, target in plugin.globals { expect @runtime.global(id, position) == target }
  }

  for id, entry in @model.types { expect @runtime.plugin_of(id) == entry.plugin }
  for id, call in @model.calls {
    for position, target in call.locals { expect @runtime.local(id, position) == target }
  }

  for id, object in @model.objects {
    expect @runtime.type_of(id) == object.type_id and @runtime.value(id) == object.value
    expect @runtime.field_count(id) == object.fields.size
    for position, target in object.fields { expect @runtime.field(id, position) == target }
  }

  for id, table in @model.tables {
    expect @runtime.entry_count(id) == table.entries.size
    listed = @runtime.entries(id)
    expect listed.size == table.entries.size
    expect table.entries.all((key, value) => listed.has(Entry { key, value }))
    for key, _ in @model.objects { expect @runtime.entry(id, key) == table.entries.get(key) }
  }

  for thing in @freed {
    if thing is :plugin(id) { expect not @runtime.is_loaded(id) }
    if thing is :object_type(id) { expect @runtime.plugin_of(id) fails :stale_type }
    if thing is :object(id) { expect not @runtime.is_allocated(id) }
  }
}

// However tangled the heap was, nothing may be left once the roots have gone.
fn shut_down(edit pair: Pair) {
  pair.collect()
  while not pair.model.pins.is_empty() { apply(edit pair, :unpin(0)) }
  while not pair.model.calls.is_empty() { apply(edit pair, :end_call(0)) }
  for id, _ in pair.model.plugins { pair.runtime.retire(id) }
  _ = pair.runtime.collect()
  usage = pair.runtime.usage()
  expect usage.plugins == 0 and usage.types == 0 and usage.objects == 0
  expect usage.code_bytes == 0 and usage.globals == 0 and usage.cached_targets == 0
  expect usage.entries == 0
}

test "any list of actions agrees with the plain model" (actions: List<Action>, tag: u32) {
  var pair = Pair { runtime: Runtime.new(tag) }
  for action in actions { apply(edit pair, action) }
  shut_down(edit pair)
}

fn random_byte(edit rng: random.Rng) -> u8 { u8(rng.below(256)) }

// Generated lists are short. This mix keeps few roots and many links, so that paths get long and
// numbers are reused many times. Each action has a weight, and they needn't add up to anything.
fn random_action(edit rng: random.Rng) -> Action {
  (a, b, c) = (random_byte(edit rng), random_byte(edit rng), random_byte(edit rng))
  mix: List<(Action, F64)> = [
    (:load(a, u16(b) * 256 + c), 10),
    (:retire(a), 1),
    (:add_import(a, b), 1),
    (:allocate(a, b), 45),
    (:set_field(a, b, c), 75),
    (:set_global(a, b, c), 6),
    (:pin(a), 3),
    (:unpin(a), 4),
    (:begin_call(a, b, c), 3),
    (:set_local(a, b, c), 3),
    (:end_call(a), 4),
    (:add_site(a, b), 3),
    (:remove_site(a), 1),
    (:resolve(a, b), 37),
    (:add_table(a), 3),
    (:remove_table(a), 1),
    (:put_entry(a, b, c), 17),
    (:remove_entry(a, b), 3),
    (:remove_import(a, b), 6),
    (:collect, 4),
  ]

  chosen = rng.weighted(mix.map(((_, weight)) => weight)) else panic("the weights are positive")
  mix[chosen].0
}

fn long_run(seed: Int, length: Int) -> Pair {
  var pair = Pair {}, rng = random.new(seed)
  for _ in 0..length { apply(edit pair, random_action(edit rng)) }
  shut_down(edit pair)
  pair
}

test "a long random run agrees with the plain model" (seed: Int) { _ = long_run(seed, 600) }

test "random runs do reach long paths and unload many versions" {
  pair = long_run(1, 5000)
  expect pair.longest_path >= 8 and pair.freed.count(thing => thing is :plugin(_)) >= 100
  expect pair.emptied_fields >= 10 and pair.removed_entries >= 10
  expect pair.removed_imports >= 5 and pair.imports_in_use >= 5
}

// A heap that's held together mostly by entries, in the tables of many retired versions. It has few
// roots, so a key and its table's plug-in are often far from them, and either may be the farther.
fn tangle_of_tables(seed: Int) -> Pair {
  var pair = Pair {}, rng = random.new(seed)
  for n in 0..12 { pair.load(layout("v{n}")) }
  for _ in 0..12 { apply(edit pair, :add_table(random_byte(edit rng))) }
  for _ in 0..30 { apply(edit pair, :allocate(random_byte(edit rng), 0)) }
  for _ in 0..rng.below(200) {
    (a, b, c) = (random_byte(edit rng), random_byte(edit rng), random_byte(edit rng))
    apply(edit pair, if rng.below(8) == 0 { :set_field(a, b, c) } else { :put_entry(a, b, c) })
  }

  for _ in 0..3 { apply(edit pair, :pin(random_byte(edit rng))) }
  for _ in 0..3 {
    pair.collect()
    apply(edit pair, :unpin(0))
  }

  pair
}

test "any tangle of tables agrees with the plain model" (seed: Int) {
  var pair = tangle_of_tables(seed)
  shut_down(edit pair)
}

test "tangles do have paths through entries, from keys and from plug-ins" {
  pairs = List.filled_by(25, seed => tangle_of_tables(seed))
  expect pairs.sum(pair => pair.steps_from_keys) >= 50
  expect pairs.sum(pair => pair.steps_from_tables) >= 50
  expect pairs.sum(pair => pair.removed_entries) >= 50
}

test "the same calls list entries in the same order" (seed: Int) {
  var first = Pair {}, second = Pair {}, rng = random.new(seed)
  for _ in 0..400 {
    action = random_action(edit rng)
    apply(edit first, action)
    apply(edit second, action)
  }

  for id, _ in first.model.tables {
    expect first.runtime.entries(id) == second.runtime.entries(id)
  }
}

// Returns a random heap whose newest plug-in, object, call, site and table are good in any
// argument.
fn busy_pair(tag: u32, seed: Int) -> Pair {
  var pair = Pair { runtime: Runtime.new(tag) }, rng = random.new(seed)
  for _ in 0..200 { apply(edit pair, random_action(edit rng)) }
  pair.load(layout("newest"))
  apply(edit pair, :allocate(u8(pair.model.types.size - 1), 0))
  apply(edit pair, :pin(0))
  apply(edit pair, :begin_call(u8(pair.model.plugins.size - 1), 0, 0))
  apply(edit pair, :add_site(0, 0))
  apply(edit pair, :add_table(0))
  pair
}

fn newest<K: Key + Copy, V>(things: Map<K, V>) -> K { things.key_at(things.size - 1) }

// Tries each of the other's ids in each place that takes one, with nothing else wrong.
fn Pair.check_refusals(edit self, other: Model) {
  (plugin, object) = (newest(@model.plugins), newest(@model.objects))
  (call, site) = (newest(@model.calls), newest(@model.sites))
  own_table = newest(@model.tables)
  function = newest(@model.plugins[plugin].functions)
  for id, entry in other.plugins {
    expect not @model.plugins.has(id) and not @runtime.is_loaded(id)
    expect @runtime.version(id) fails :foreign_id
    expect @runtime.retire(id) fails :foreign_id
    expect @runtime.add_import(id, plugin) fails :foreign_id
    expect @runtime.add_import(plugin, id) fails :foreign_id
    expect @runtime.remove_import(id, plugin) fails :foreign_id
    expect @runtime.remove_import(plugin, id) fails :foreign_id
    expect @runtime.type_named(id, "Page") fails :foreign_id
    expect @runtime.function_named(id, "render") fails :foreign_id
    expect @runtime.global(id, 0) fails :foreign_id
    expect @runtime.set_global(id, 0, object) fails :foreign_id
    expect @runtime.add_call_site("render", inside: id) fails :foreign_id
    expect @runtime.add_table("table", inside: id) fails :foreign_id
    expect @runtime.load(Manifest { ..layout("next"), imports: [plugin, id] }) fails :foreign_id
    methods: List<Method> = [Method { name: "render", function: "render", from: id }]
    types: List<TypeSpec> = [TypeSpec { name: "Page", methods }]
    expect @runtime.load(Manifest { ..layout("next"), imports: [plugin], types }) fails :foreign_id

    for function_id, _ in entry.functions {
      expect function_id != function
      expect @runtime.function(function_id) fails :foreign_id
      expect @runtime.begin_call(function_id, object) fails :foreign_id
    }
  }

  for id, _ in other.types {
    expect not @model.types.has(id)
    expect @runtime.plugin_of(id) fails :foreign_id
    expect @runtime.allocate(id) fails :foreign_id
  }

  for id, _ in other.objects {
    expect not @model.objects.has(id) and not @runtime.is_allocated(id)
    expect @runtime.type_of(id) fails :foreign_id
    expect @runtime.value(id) fails :foreign_id
    expect @runtime.set_value(id, -1) fails :foreign_id
    expect @runtime.field_count(id) fails :foreign_id
    expect @runtime.field(id, 0) fails :foreign_id
    expect @runtime.set_field(id, 0, object) fails :foreign_id
    expect @runtime.set_field(object, 0, id) fails :foreign_id
    expect @runtime.set_global(plugin, 0, id) fails :foreign_id
    expect @runtime.set_local(call, 0, id) fails :foreign_id
    expect @runtime.pin("pin", id) fails :foreign_id
    expect @runtime.begin_call(function, id) fails :foreign_id
    expect @runtime.resolve(site, id) fails :foreign_id
    expect @runtime.put_entry(own_table, id, object) fails :foreign_id
    expect @runtime.put_entry(own_table, object, id) fails :foreign_id
    expect @runtime.entry(own_table, id) fails :foreign_id
    expect @runtime.remove_entry(own_table, id) fails :foreign_id
  }

  for id, _ in other.pins {
    expect not @model.pins.has(id)
    expect @runtime.unpin(id) fails :foreign_id
  }

  for id, _ in other.calls {
    expect not @model.calls.has(id)
    expect @runtime.local(id, 0) fails :foreign_id
    expect @runtime.set_local(id, 0, object) fails :foreign_id
    expect @runtime.end_call(id) fails :foreign_id
  }

  for id, _ in other.sites {
    expect not @model.sites.has(id)
    expect @runtime.resolve(id, object) fails :foreign_id
    expect @runtime.remove_call_site(id) fails :foreign_id
  }

  for id, _ in other.tables {
    expect not @model.tables.has(id)
    expect @runtime.put_entry(id, object, object) fails :foreign_id
    expect @runtime.entry(id, object) fails :foreign_id
    expect @runtime.remove_entry(id, object) fails :foreign_id
    expect @runtime.entry_count(id) fails :foreign_id
    expect @runtime.entries(id) fails :foreign_id
    expect @runtime.remove_table(id) fails :foreign_id
  }
}

// Tags that differ in just one bit are the easiest to confuse.
type Bit = Int where 0 <= it < 32

test "no call acts on an id with another tag" (tag: u32, bit: Bit, seed: Int) {
  var pair = busy_pair(tag, seed)

  // With the same seed, each id has a twin. With another, some match what's stale or isn't there.
  other = busy_pair(tag ^ (u32(1) << bit), each(seed, ~seed))
  pair.check_refusals(other.model)
  pair.collect()
  report = pair.runtime.collect()
  for id, _ in other.model.plugins {
    expect report.holding_path(id) is none and report.explain(id) is none
  }

  shut_down(edit pair)
}
