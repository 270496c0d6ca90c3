// Runs the same actions on a Runtime and on the plain model, and compares them at each collection.

import random
import unload {
  Entry, Function, FunctionId, Holder, Manifest, Method, ObjectId, PluginId, Report, Runtime,
  TableId, TypeId, TypeSpec,
}
import ./helpers { layout, numbered }
import ./model as plain { Model }

// The numbers choose among the things that exist at that point. A load's are its name and the seed
// of its shape.
type Action =
  | load(u8, u16)
  | retire(u8)
  | add_import(u8, u8)
  | remove_import(u8, u8)
  | allocate(u8, u8)
  | set_field(u8, u8, u8)
  | set_global(u8, u8, u8)
  | pin(u8)
  | unpin(u8)
  | begin_call(u8, u8, u8)
  | set_local(u8, u8, u8)
  | end_call(u8)
  | add_site(u8, u8)
  | remove_site(u8)
  | resolve(u8, u8)
  | add_table(u8)
  | remove_table(u8)
  | put_entry(u8, u8, u8)
  | remove_entry(u8, u8)
  | collect

const method_names: List<Text> = ["render", "measure", "wrap", "print"]

type Pair {
  runtime: Runtime = Runtime.new(),
  model: Model = Model {},
  loads: Int = 0,
  // Every id that has been freed, which has to stay stale for good.
  freed: Set<Holder> = Set(),
  freed_tables: List<TableId> = [],
  longest_path: Int = 0,
  emptied_fields: Int = 0,
  removed_entries: Int = 0,
  removed_imports: Int = 0,
  imports_in_use: Int = 0,
  // How many steps on holding paths were entries, by their holder.
  steps_from_keys: Int = 0,
  steps_from_tables: Int = 0,
}

fn pick<K: Key + Copy, V>(things: Map<K, V>, choice: u8) -> K? {
  if things.is_empty() { none } else { things.key_at(Int(choice) % things.size) }
}

fn pick_or_none<K: Key + Copy, V>(things: Map<K, V>, choice: u8) -> K? {
  if choice % 5 == 4 { none } else { pick(things, choice / 5) }
}

fn pick_position(places: [ObjectId?], choice: u8) -> Int? {
  if places.is_empty() { none } else { Int(choice) % places.size }
}

fn Pair.apply(edit self, action: Action) {
  match action {
    :load(name, shape) => @load(@random_manifest("plug-in {name % 3}", shape))
    :retire(choice) => {
      plugin = pick(@model.plugins, choice) else return
      @runtime.retire(plugin)
      @model.plugins[plugin].is_retired = true
    }
    :add_import(from, to) => {
      importer = pick(@model.plugins, from) else return
      imported = pick(@model.plugins, to) else return
      @runtime.add_import(importer, imported)
      @model.plugins[importer].imports.push(imported)
    }
    :remove_import(from, to) => {
      importer = pick(@model.plugins, from) else return

      // Two plug-ins that are picked at random seldom have an import between them.
      imports = @model.plugins[importer].imports
      imported = imports.get(to % 3) else pick(@model.plugins, to / 3) else return
      @remove_import(importer, imported)
    }
    :allocate(choice, value) => {
      type_id = pick(@model.types, choice) else return
      object = @runtime.allocate(type_id, value, extra_fields: value % 3)
      expect not @model.objects.has(object)
      @model.objects[object] = plain.Object {
        type_id,
        value,
        fields: List.filled(@model.types[type_id].declared.fields.size + value % 3, none),
      }
    }
    :set_field(from, place, to) => {
      object = pick(@model.objects, from) else return
      position = pick_position(@model.objects[object].fields, place) else return
      target = pick_or_none(@model.objects, to)
      @runtime.set_field(object, position, target)
      @model.objects[object].fields[position] = target
    }
    :set_global(from, place, to) => {
      plugin = pick(@model.plugins, from) else return
      position = pick_position(@model.plugins[plugin].globals, place) else return
      target = pick_or_none(@model.objects, to)
      @runtime.set_global(plugin, position, target)
      @model.plugins[plugin].globals[position] = target
    }
    :pin(choice) => {
      object = pick(@model.objects, choice) else return
      @model.pins[@runtime.pin("pin", object)] = object
    }
    :unpin(choice) => {
      pin = pick(@model.pins, choice) else return
      @runtime.unpin(pin)
      @model.pins.swap_remove(pin)
    }
    :begin_call(choice, which, on) => {
      plugin = pick(@model.plugins, choice) else return
      function = pick(@model.plugins[plugin].functions, which) else return
      receiver = pick_or_none(@model.objects, on)
      local_count = @model.plugins[plugin].functions[function].local_count
      call = @runtime.begin_call(function, receiver)
      @model.calls[call] = plain.Call { plugin, receiver, locals: List.filled(local_count, none) }
    }
    :set_local(from, place, to) => {
      call = pick(@model.calls, from) else return
      position = pick_position(@model.calls[call].locals, place) else return
      target = pick_or_none(@model.objects, to)
      @runtime.set_local(call, position, target)
      @model.calls[call].locals[position] = target
    }
    :end_call(choice) => {
      call = pick(@model.calls, choice) else return
      @runtime.end_call(call)
      @model.calls.swap_remove(call)
    }
    :add_site(name, owner) => {
      method = method_names[Int(name) % method_names.size]
      inside = if owner % 2 == 0 { none } else { pick(@model.plugins, owner / 2) }
      @model.sites[@runtime.add_call_site(method, inside)] = plain.Site { method, inside }
    }
    :remove_site(choice) => {
      site = pick(@model.sites, choice) else return
      @runtime.remove_call_site(site)
      @model.sites.swap_remove(site)
    }
    :resolve(at, on) => {
      site = pick(@model.sites, at) else return
      object = pick(@model.objects, on) else return
      methods = @model.types[@model.objects[object].type_id].methods
      if methods.get(@model.sites[site].method) is some(function) {
        expect @runtime.resolve(site, object) == function
      } else {
        expect @runtime.resolve(site, object) fails :unknown_name(_)
      }
    }
    :add_table(owner) => {
      inside = if owner % 4 == 0 { none } else { pick(@model.plugins, owner / 4) }
      id = @runtime.add_table("table", inside)
      expect not @model.tables.has(id)
      @model.tables[id] = plain.Table { inside }
    }
    :remove_table(choice) => {
      id = pick(@model.tables, choice) else return
      @runtime.remove_table(id)
      @model.tables.swap_remove(id)
      @freed_tables.push(id)
    }
    :put_entry(choice, from, to) => {
      id = pick(@model.tables, choice) else return
      key = pick(@model.objects, from) else return
      value = pick(@model.objects, to) else return
      @runtime.put_entry(id, key, value)
      @model.tables[id].entries[key] = value
    }
    :remove_entry(choice, from) => {
      id = pick(@model.tables, choice) else return
      key = pick(@model.objects, from) else return
      expect @runtime.entry(id, key) == @model.tables[id].entries.get(key)
      @runtime.remove_entry(id, key)
      @model.tables[id].entries.swap_remove(key)
    }
    :collect => @collect()
  }
}

fn Pair.remove_import(edit self, importer: PluginId, imported: PluginId) {
  if @model.borrowed_methods(importer, imported).first() is some(method) {
    expect @runtime.remove_import(importer, imported) fails :import_in_use(name) and name == method
    @imports_in_use += 1
    return
  }

  @runtime.remove_import(importer, imported)
  edit imports = @model.plugins[importer].imports
  if imports.has(imported) { @removed_imports += 1 }
  imports.retain(id => id != imported)
}

// Mostly a few, sometimes none, and now and then many.
fn random_count(edit rng: random.Rng) -> Int {
  if rng.below(8) == 0 { rng.below(12) } else { rng.below(4) }
}

// Each version has a shape of its own. The same names come up in each, but at other positions.
fn Pair.random_manifest(edit self, name: Str, seed: Int) -> Manifest {
  @loads += 1
  var rng = random.new(seed), manifest = Manifest { name, version: "v{@loads}" }
  while rng.below(3) == 0 and pick(@model.plugins, u8(rng.below(256))) is some(imported) {
    manifest.imports.push(imported)
  }

  for function in numbered("function", random_count(edit rng)) {
    code = copy "{function} of v{@loads}".bytes
    local_count = u32(random_count(edit rng))
    manifest.functions.push(Function { name: function, code, local_count })
  }

  rng.shuffle(edit manifest.functions)
  for type_name in numbered("type", random_count(edit rng)) {
    fields = numbered("field", random_count(edit rng))
    methods = method_names.filter_map(method => @random_method(edit rng, method, manifest))
    var weak_fields = fields.filter(_ => rng.below(4) == 0)
    rng.shuffle(edit weak_fields)
    has_weak_extra_fields = rng.below(4) == 0
    manifest.types.push(TypeSpec {
      name: type_name,
      fields,
      methods,
      weak_fields,
      has_weak_extra_fields,
    })
  }

  manifest.globals = numbered("global", random_count(edit rng))
  manifest
}

// A type lacks some methods, and borrows some from its imports.
fn Pair.random_method(self, edit rng: random.Rng, name: Str, manifest: Manifest) -> Method? {
  if rng.below(4) == 0 { return none }
  from = manifest.imports.get(rng.below(manifest.imports.size + 1))
  functions = if from is some(lender) {
    @model.plugins[lender].functions.values()
  } else {
    manifest.functions
  }

  Method { name, function: (try rng.choice(functions)).name, from }
}

fn Pair.load(edit self, manifest: Manifest) {
  id = @runtime.load(manifest)
  for _, edit plugin in @model.plugins {
    if plugin.name == manifest.name { plugin.is_retired = true }
  }

  @model.plugins[id] = plain.Plugin {
    name: manifest.name,
    is_retired: false,
    imports: manifest.imports,
    globals: List.filled(manifest.globals.size, none),
    functions: Map.of(
      manifest.functions,
      function => (@runtime.function_named(id, function.name), function),
    ),
  }

  for type_spec in manifest.types {
    methods = Map.of(type_spec.methods, method => {
      (method.name, @model.function_named(method.from else id, method.function))
    })

    @model.types[@runtime.type_named(id, type_spec.name)] = plain.Type {
      plugin: id,
      declared: type_spec,
      methods,
    }
  }
}

fn Pair.collect(edit self) {
  before = copy @model
  cleared = @model.collect()
  report = @runtime.collect()
  unloaded = before.plugins.keys().filter(id => not @model.plugins.has(id))
  lingering = @model.plugins.filter((_, plugin) => plugin.is_retired).keys()
  expect report.unloaded.size == unloaded.size and report.lingering.size == lingering.size
  expect Set.of(report.unloaded.map(version => version.id)) == Set.of(unloaded)
  expect Set.of(report.lingering.map(version => version.id)) == Set.of(lingering)
  expect report.freed_objects == before.objects.size - @model.objects.size
  expect report.emptied_fields == cleared.fields and report.removed_entries == cleared.entries
  @emptied_fields += cleared.fields
  @removed_entries += cleared.entries

  for id in unloaded { @freed.add(:plugin(id)) }
  for id, _ in before.types {
    if not @model.types.has(id) { @freed.add(:object_type(id)) }
  }

  for id, _ in before.objects {
    if not @model.objects.has(id) { @freed.add(:object(id)) }
  }

  @freed_tables.extend(before.tables.keys().filter(id => not @model.tables.has(id)))
  for id in @freed_tables { expect @runtime.remove_table(id) fails :stale_table }

  @check_paths(report, lingering)
  @check_contents()
}

// Ties may be broken either way, so this asks for a real path of the least length.
fn Pair.check_paths(edit self, report: Report, lingering: [PluginId]) {
  distances = @model.distances()
  references = @model.references() + @model.entry_references(distances)
  for id in lingering {
    path = report.holding_path(id) else panic("a lingering version has no path")
    expect path.size == distances[:plugin(id)] and distances[path[0].holder] == 0
    for at, step in path {
      to: Holder = if at + 1 < path.size { path[at + 1].holder } else { :plugin(id) }
      expect references.has(plain.Reference { from: step.holder, link: step.link, to })
      expect distances[step.holder] == at
      if step.link is :entry(_) {
        if step.holder is :object(_) { @steps_from_keys += 1 } else { @steps_from_tables += 1 }
      }
    }

    expect report.explain(id) == plain.in_words(@runtime.version(id), path)
    @longest_path = max(@longest_path, path.size)
  }
}

fn Pair.check_contents(self) {
  usage = @runtime.usage()
  expect usage.plugins == @model.plugins.size and usage.types == @model.types.size
  expect usage.objects == @model.objects.size and usage.call_sites == @model.sites.size
  expect usage.tables == @model.tables.size
  expect usage.entries == @model.tables.values().sum(table => table.entries.size)
  plugins = @model.plugins.values()
  expect usage.globals == plugins.sum(plugin => plugin.globals.size)
  expect usage.code_bytes
    == plugins.sum(plugin => plugin.functions.values().sum(function => function.code.size))

  for id, plugin in @model.plugins {
    for function_id, function in plugin.functions {
      expect @runtime.function(function_id) == function
    }

    expect (@runtime.current_version(plugin.name) == id) == not plugin.is_retired
    for position, target in plugin.globals { expect @runtime.global(id, position) == target }
  }

  for id, entry in @model.types { expect @runtime.plugin_of(id) == entry.plugin }
  for id, call in @model.calls {
    for position, target in call.locals { expect @runtime.local(id, position) == target }
  }

  for id, object in @model.objects {
    expect @runtime.type_of(id) == object.type_id and @runtime.value(id) == object.value
    expect @runtime.field_count(id) == object.fields.size
    for position, target in object.fields { expect @runtime.field(id, position) == target }
  }

  for id, table in @model.tables {
    expect @runtime.entry_count(id) == table.entries.size
    listed = @runtime.entries(id)
    expect listed.size == table.entries.size
    expect table.entries.all((key, value) => listed.has(Entry { key, value }))
    for key, _ in @model.objects { expect @runtime.entry(id, key) == table.entries.get(key) }
  }

  for thing in @freed {
    if thing is :plugin(id) { expect not @runtime.is_loaded(id) }
    if thing is :object_type(id) { expect @runtime.plugin_of(id) fails :stale_type }
    if thing is :object(id) { expect not @runtime.is_allocated(id) }
  }
}

// However tangled the heap was, nothing may be left once the roots have gone.
fn Pair.shut_down(edit self) {
  @collect()
  while not @model.pins.is_empty() { @apply(:unpin(0)) }
  while not @model.calls.is_empty() { @apply(:end_call(0)) }
  for id, _ in @model.plugins { @runtime.retire(id) }
  _ = @runtime.collect()
  usage = @runtime.usage()
  expect usage.plugins == 0 and usage.types == 0 and usage.objects == 0
  expect usage.code_bytes == 0 and usage.globals == 0 and usage.cached_targets == 0
  expect usage.entries == 0
}

test "any list of actions agrees with the plain model" (actions: List<Action>, tag: u32) {
  var pair = Pair { runtime: Runtime.new(tag) }
  for action in actions { pair.apply(action) }
  pair.shut_down()
}

fn random_byte(edit rng: random.Rng) -> u8 { u8(rng.below(256)) }

// Generated lists are short. This mix keeps few roots and many links, so that paths get long and
// numbers are reused many times.
fn random_action(edit rng: random.Rng) -> Action {
  (a, b, c) = (random_byte(edit rng), random_byte(edit rng), random_byte(edit rng))
  match rng.below(230) {
    0..=9 => :load(a, u16(rng.below(1 << 16)))
    10 => :retire(a)
    11 => :add_import(a, b)
    12..=56 => :allocate(a, b)
    57..=131 => :set_field(a, b, c)
    132..=137 => :set_global(a, b, c)
    138..=140 => :pin(a)
    141..=144 => :unpin(a)
    145..=147 => :begin_call(a, b, c)
    148..=150 => :set_local(a, b, c)
    151..=154 => :end_call(a)
    155..=157 => :add_site(a, b)
    158 => :remove_site(a)
    159..=195 => :resolve(a, b)
    196..=198 => :add_table(a)
    199 => :remove_table(a)
    200..=216 => :put_entry(a, b, c)
    217..=219 => :remove_entry(a, b)
    220..=225 => :remove_import(a, b)
    else => :collect
  }
}

fn long_run(seed: Int, length: Int) -> Pair {
  var pair = Pair {}, rng = random.new(seed)
  for _ in 0..length { pair.apply(random_action(edit rng)) }
  pair.shut_down()
  pair
}

test "a long random run agrees with the plain model" (seed: Int) { _ = long_run(seed, 600) }

test "random runs do reach long paths and unload many versions" {
  pair = long_run(1, 5000)
  expect pair.longest_path >= 8 and pair.freed.count(thing => thing is :plugin(_)) >= 100
  expect pair.emptied_fields >= 10 and pair.removed_entries >= 10
  expect pair.removed_imports >= 5 and pair.imports_in_use >= 5
}

// A heap that's held together mostly by entries, in the tables of many retired versions. It has few
// roots, so a key and its table's plug-in are often far from them, and either may be the farther.
fn tangle_of_tables(seed: Int) -> Pair {
  var pair = Pair {}, rng = random.new(seed)
  for n in 0..12 { pair.load(layout("v{n}")) }
  for _ in 0..12 { pair.apply(:add_table(random_byte(edit rng))) }
  for _ in 0..30 { pair.apply(:allocate(random_byte(edit rng), 0)) }
  for _ in 0..rng.below(200) {
    (a, b, c) = (random_byte(edit rng), random_byte(edit rng), random_byte(edit rng))
    pair.apply(if rng.below(8) == 0 { :set_field(a, b, c) } else { :put_entry(a, b, c) })
  }

  for _ in 0..3 { pair.apply(:pin(random_byte(edit rng))) }
  for _ in 0..3 {
    pair.collect()
    pair.apply(:unpin(0))
  }

  pair
}

test "any tangle of tables agrees with the plain model" (seed: Int) {
  var pair = tangle_of_tables(seed)
  pair.shut_down()
}

test "tangles do have paths through entries, from keys and from plug-ins" {
  pairs = List.filled_by(25, seed => tangle_of_tables(seed))
  expect pairs.sum(pair => pair.steps_from_keys) >= 50
  expect pairs.sum(pair => pair.steps_from_tables) >= 50
  expect pairs.sum(pair => pair.removed_entries) >= 50
}

test "the same calls list entries in the same order" (seed: Int) {
  var first = Pair {}, second = Pair {}, rng = random.new(seed)
  for _ in 0..400 {
    action = random_action(edit rng)
    first.apply(action)
    second.apply(action)
  }

  for id, _ in first.model.tables {
    expect first.runtime.entries(id) == second.runtime.entries(id)
  }
}

// Returns a random heap whose newest plug-in, object, call, site and table are good in any
// argument.
fn busy_pair(tag: u32, seed: Int) -> Pair {
  var pair = Pair { runtime: Runtime.new(tag) }, rng = random.new(seed)
  for _ in 0..200 { pair.apply(random_action(edit rng)) }
  pair.load(layout("newest"))
  pair.apply(:allocate(u8(pair.model.types.size - 1), 0))
  pair.apply(:pin(0))
  pair.apply(:begin_call(u8(pair.model.plugins.size - 1), 0, 0))
  pair.apply(:add_site(0, 0))
  pair.apply(:add_table(0))
  pair
}

fn newest<K: Key + Copy, V>(things: Map<K, V>) -> K { things.key_at(things.size - 1) }

// Tries each of the other's ids in each place that takes one, with nothing else wrong.
fn Pair.check_refusals(edit self, other: Model) {
  (plugin, object) = (newest(@model.plugins), newest(@model.objects))
  (call, site) = (newest(@model.calls), newest(@model.sites))
  own_table = newest(@model.tables)
  function = newest(@model.plugins[plugin].functions)
  for id, entry in other.plugins {
    expect not @model.plugins.has(id) and not @runtime.is_loaded(id)
    expect @runtime.version(id) fails :foreign_id
    expect @runtime.retire(id) fails :foreign_id
    expect @runtime.add_import(id, plugin) fails :foreign_id
    expect @runtime.add_import(plugin, id) fails :foreign_id
    expect @runtime.remove_import(id, plugin) fails :foreign_id
    expect @runtime.remove_import(plugin, id) fails :foreign_id
    expect @runtime.type_named(id, "Page") fails :foreign_id
    expect @runtime.function_named(id, "render") fails :foreign_id
    expect @runtime.global(id, 0) fails :foreign_id
    expect @runtime.set_global(id, 0, object) fails :foreign_id
    expect @runtime.add_call_site("render", inside: id) fails :foreign_id
    expect @runtime.add_table("table", inside: id) fails :foreign_id
    expect @runtime.load(Manifest { ..layout("next"), imports: [plugin, id] }) fails :foreign_id
    methods: List<Method> = [Method { name: "render", function: "render", from: id }]
    types: List<TypeSpec> = [TypeSpec { name: "Page", methods }]
    expect @runtime.load(Manifest { ..layout("next"), imports: [plugin], types }) fails :foreign_id

    for function_id, _ in entry.functions {
      expect function_id != function
      expect @runtime.function(function_id) fails :foreign_id
      expect @runtime.begin_call(function_id, object) fails :foreign_id
    }
  }

  for id, _ in other.types {
    expect not @model.types.has(id)
    expect @runtime.plugin_of(id) fails :foreign_id
    expect @runtime.allocate(id) fails :foreign_id
  }

  for id, _ in other.objects {
    expect not @model.objects.has(id) and not @runtime.is_allocated(id)
    expect @runtime.type_of(id) fails :foreign_id
    expect @runtime.value(id) fails :foreign_id
    expect @runtime.set_value(id, -1) fails :foreign_id
    expect @runtime.field_count(id) fails :foreign_id
    expect @runtime.field(id, 0) fails :foreign_id
    expect @runtime.set_field(id, 0, object) fails :foreign_id
    expect @runtime.set_field(object, 0, id) fails :foreign_id
    expect @runtime.set_global(plugin, 0, id) fails :foreign_id
    expect @runtime.set_local(call, 0, id) fails :foreign_id
    expect @runtime.pin("pin", id) fails :foreign_id
    expect @runtime.begin_call(function, id) fails :foreign_id
    expect @runtime.resolve(site, id) fails :foreign_id
    expect @runtime.put_entry(own_table, id, object) fails :foreign_id
    expect @runtime.put_entry(own_table, object, id) fails :foreign_id
    expect @runtime.entry(own_table, id) fails :foreign_id
    expect @runtime.remove_entry(own_table, id) fails :foreign_id
  }

  for id, _ in other.pins {
    expect not @model.pins.has(id)
    expect @runtime.unpin(id) fails :foreign_id
  }

  for id, _ in other.calls {
    expect not @model.calls.has(id)
    expect @runtime.local(id, 0) fails :foreign_id
    expect @runtime.set_local(id, 0, object) fails :foreign_id
    expect @runtime.end_call(id) fails :foreign_id
  }

  for id, _ in other.sites {
    expect not @model.sites.has(id)
    expect @runtime.resolve(id, object) fails :foreign_id
    expect @runtime.remove_call_site(id) fails :foreign_id
  }

  for id, _ in other.tables {
    expect not @model.tables.has(id)
    expect @runtime.put_entry(id, object, object) fails :foreign_id
    expect @runtime.entry(id, object) fails :foreign_id
    expect @runtime.remove_entry(id, object) fails :foreign_id
    expect @runtime.entry_count(id) fails :foreign_id
    expect @runtime.entries(id) fails :foreign_id
    expect @runtime.remove_table(id) fails :foreign_id
  }
}

// Tags that differ in just one bit are the easiest to confuse.
type Bit = Int where 0 <= it < 32

test "no call acts on an id with another tag" (tag: u32, bit: Bit, seed: Int) {
  var pair = busy_pair(tag, seed)

  // With the same seed, each id has a twin. With another, some match what's stale or isn't there.
  other = busy_pair(tag ^ (u32(1) << bit), each(seed, ~seed))
  pair.check_refusals(other.model)
  pair.collect()
  report = pair.runtime.collect()
  for id, _ in other.model.plugins {
    expect report.holding_path(id) is none and report.explain(id) is none
  }

  pair.shut_down()
}
