// The calls that a random run can make. Each is made on the Runtime and on the plain model.

import random
import ../model as plain
import ./comparing { Pair }
import ./manifests { method_names, random_manifest }
import ./picking { pick, pick_or_none, pick_position, random_byte }

// The numbers choose among the things that exist at that point. A load's are its name and the seed
// of its shape.
pub type Action =
  | load(u8, u16)
  | retire(u8)
  | add_import(u8, u8)
  | remove_import(u8, u8)
  | allocate(u8, u8)
  | set_field(u8, u8, u8)
  | set_global(u8, u8, u8)
  | pin(u8)
  | unpin(u8)
  | begin_call(u8, u8, u8)
  | set_local(u8, u8, u8)
  | end_call(u8)
  | add_site(u8, u8)
  | remove_site(u8)
  | resolve(u8, u8)
  | add_table(u8)
  | remove_table(u8)
  | put_entry(u8, u8, u8)
  | remove_entry(u8, u8)
  | collect

// Generated lists are short. This mix keeps few roots and many links, so that paths get long and
// numbers are reused many times. Each action has a weight, and they needn't add up to anything.
pub fn random_action(edit rng: random.Rng) -> Action {
  (a, b, c) = (random_byte(edit rng), random_byte(edit rng), random_byte(edit rng))
  mix: List<(Action, F64)> = [
    (:load(a, u16(b) * 256 + c), 10),
    (:retire(a), 1),
    (:add_import(a, b), 1),
    (:allocate(a, b), 45),
    (:set_field(a, b, c), 75),
    (:set_global(a, b, c), 6),
    (:pin(a), 3),
    (:unpin(a), 4),
    (:begin_call(a, b, c), 3),
    (:set_local(a, b, c), 3),
    (:end_call(a), 4),
    (:add_site(a, b), 3),
    (:remove_site(a), 1),
    (:resolve(a, b), 37),
    (:add_table(a), 3),
    (:remove_table(a), 1),
    (:put_entry(a, b, c), 17),
    (:remove_entry(a, b), 3),
    (:remove_import(a, b), 6),
    (:collect, 4),
  ]

  chosen = rng.weighted(mix.map(((_, weight)) => weight)) else panic("the weights are positive")
  mix[chosen].0
}

// Does nothing if there's nothing for one of the numbers to choose.
pub fn apply(edit pair: Pair, action: Action) {
  match action {
    :load(name, shape) => load(edit pair, name, shape)
    :retire(choice) => retire(edit pair, choice)
    :add_import(from, to) => add_import(edit pair, from, to)
    :remove_import(from, to) => remove_import(edit pair, from, to)
    :allocate(choice, value) => allocate(edit pair, choice, value)
    :set_field(from, place, to) => set_field(edit pair, from, place, to)
    :set_global(from, place, to) => set_global(edit pair, from, place, to)
    :pin(choice) => pin(edit pair, choice)
    :unpin(choice) => unpin(edit pair, choice)
    :begin_call(choice, which, on) => begin_call(edit pair, choice, which, on)
    :set_local(from, place, to) => set_local(edit pair, from, place, to)
    :end_call(choice) => end_call(edit pair, choice)
    :add_site(name, owner) => add_site(edit pair, name, owner)
    :remove_site(choice) => remove_site(edit pair, choice)
    :resolve(at, on) => resolve(edit pair, at, on)
    :add_table(owner) => add_table(edit pair, owner)
    :remove_table(choice) => remove_table(edit pair, choice)
    :put_entry(choice, from, to) => put_entry(edit pair, choice, from, to)
    :remove_entry(choice, from) => remove_entry(edit pair, choice, from)
    :collect => pair.collect()
  }
}

fn load(edit pair: Pair, name: u8, shape: u16) {
  pair.loads += 1
  pair.load(random_manifest(pair.model, "plug-in {name % 3}", "v{pair.loads}", shape))
}

fn retire(edit pair: Pair, choice: u8) {
  plugin = pick(pair.model.plugins, choice) else return
  pair.runtime.retire(plugin)
  pair.model.plugins[plugin].is_retired = true
}

fn add_import(edit pair: Pair, from: u8, to: u8) {
  importer = pick(pair.model.plugins, from) else return
  imported = pick(pair.model.plugins, to) else return
  pair.runtime.add_import(importer, imported)
  pair.model.plugins[importer].imports.push(imported)
}

fn remove_import(edit pair: Pair, from: u8, to: u8) {
  importer = pick(pair.model.plugins, from) else return

  // Two plug-ins that are picked at random seldom have an import between them.
  imports = pair.model.plugins[importer].imports
  imported = imports.get(to % 3) else pick(pair.model.plugins, to / 3) else return
  if pair.model.borrowed_methods(importer, imported).first() is some(method) {
    expect pair.runtime.remove_import(importer, imported) fails :import_in_use(name)
      and name == method
    pair.imports_in_use += 1
    return
  }

  pair.runtime.remove_import(importer, imported)
  if imports.has(imported) { pair.removed_imports += 1 }
  pair.model.plugins[importer].imports.retain(id => id != imported)
}

fn allocate(edit pair: Pair, choice: u8, value: u8) {
  type_id = pick(pair.model.types, choice) else return
  object = pair.runtime.allocate(type_id, value, extra_fields: value % 3)
  expect not pair.model.objects.has(object)
  pair.model.objects[object] = plain.Object {
    type_id,
    value,
    fields: List.filled(pair.model.types[type_id].declared.fields.size + value % 3, none),
  }
}

fn set_field(edit pair: Pair, from: u8, place: u8, to: u8) {
  object = pick(pair.model.objects, from) else return
  position = pick_position(pair.model.objects[object].fields, place) else return
  target = pick_or_none(pair.model.objects, to)
  pair.runtime.set_field(object, position, target)
  pair.model.objects[object].fields[position] = target
}

fn set_global(edit pair: Pair, from: u8, place: u8, to: u8) {
  plugin = pick(pair.model.plugins, from) else return
  position = pick_position(pair.model.plugins[plugin].globals, place) else return
  target = pick_or_none(pair.model.objects, to)
  pair.runtime.set_global(plugin, position, target)
  pair.model.plugins[plugin].globals[position] = target
}

fn pin(edit pair: Pair, choice: u8) {
  object = pick(pair.model.objects, choice) else return
  pair.model.pins[pair.runtime.pin("pin", object)] = object
}

fn unpin(edit pair: Pair, choice: u8) {
  pin = pick(pair.model.pins, choice) else return
  pair.runtime.unpin(pin)
  pair.model.pins.swap_remove(pin)
}

fn begin_call(edit pair: Pair, choice: u8, which: u8, on: u8) {
  plugin = pick(pair.model.plugins, choice) else return
  function = pick(pair.model.plugins[plugin].functions, which) else return
  receiver = pick_or_none(pair.model.objects, on)
  local_count = pair.model.plugins[plugin].functions[function].local_count
  call = pair.runtime.begin_call(function, receiver)
  pair.model.calls[call] = plain.Call { plugin, receiver, locals: List.filled(local_count, none) }
}

fn set_local(edit pair: Pair, from: u8, place: u8, to: u8) {
  call = pick(pair.model.calls, from) else return
  position = pick_position(pair.model.calls[call].locals, place) else return
  target = pick_or_none(pair.model.objects, to)
  pair.runtime.set_local(call, position, target)
  pair.model.calls[call].locals[position] = target
}

fn end_call(edit pair: Pair, choice: u8) {
  call = pick(pair.model.calls, choice) else return
  pair.runtime.end_call(call)
  pair.model.calls.swap_remove(call)
}

fn add_site(edit pair: Pair, name: u8, owner: u8) {
  method = method_names[Int(name) % method_names.size]
  inside = if owner % 2 == 0 { none } else { pick(pair.model.plugins, owner / 2) }
  pair.model.sites[pair.runtime.add_call_site(method, inside)] = plain.Site { method, inside }
}

fn remove_site(edit pair: Pair, choice: u8) {
  site = pick(pair.model.sites, choice) else return
  pair.runtime.remove_call_site(site)
  pair.model.sites.swap_remove(site)
}

fn resolve(edit pair: Pair, at: u8, on: u8) {
  site = pick(pair.model.sites, at) else return
  object = pick(pair.model.objects, on) else return
  methods = pair.model.types[pair.model.objects[object].type_id].methods
  if methods.get(pair.model.sites[site].method) is some(function) {
    expect pair.runtime.resolve(site, object) == function
  } else {
    expect pair.runtime.resolve(site, object) fails :unknown_name(_)
  }
}

fn add_table(edit pair: Pair, owner: u8) {
  inside = if owner % 4 == 0 { none } else { pick(pair.model.plugins, owner / 4) }
  id = pair.runtime.add_table("table", inside)
  expect not pair.model.tables.has(id)
  pair.model.tables[id] = plain.Table { inside }
}

fn remove_table(edit pair: Pair, choice: u8) {
  id = pick(pair.model.tables, choice) else return
  pair.runtime.remove_table(id)
  pair.model.tables.swap_remove(id)
  pair.freed_tables.push(id)
}

fn put_entry(edit pair: Pair, choice: u8, from: u8, to: u8) {
  id = pick(pair.model.tables, choice) else return
  key = pick(pair.model.objects, from) else return
  value = pick(pair.model.objects, to) else return
  pair.runtime.put_entry(id, key, value)
  pair.model.tables[id].entries[key] = value
}

fn remove_entry(edit pair: Pair, choice: u8, from: u8) {
  id = pick(pair.model.tables, choice) else return
  key = pick(pair.model.objects, from) else return
  expect pair.runtime.entry(id, key) == pair.model.tables[id].entries.get(key)
  pair.runtime.remove_entry(id, key)
  pair.model.tables[id].entries.swap_remove(key)
}

// However tangled the heap was, nothing may be left once the roots have gone.
pub fn shut_down(edit pair: Pair) {
  pair.collect()
  while not pair.model.pins.is_empty() { apply(edit pair, :unpin(0)) }
  while not pair.model.calls.is_empty() { apply(edit pair, :end_call(0)) }
  for id, _ in pair.model.plugins { pair.runtime.retire(id) }
  _ = pair.runtime.collect()
  usage = pair.runtime.usage()
  expect usage.plugins == 0 and usage.types == 0 and usage.objects == 0
  expect usage.code_bytes == 0 and usage.globals == 0 and usage.cached_targets == 0
  expect usage.entries == 0
}
