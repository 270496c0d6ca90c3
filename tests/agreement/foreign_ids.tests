// Gives a random heap each id of another runtime, and compares it with the model afterward.

import random
import unload { Manifest, Method, Runtime, TypeSpec }
import ../helpers { layout }
import ../model { Model }
import ./actions { apply, random_action, shut_down }
import ./comparing { Pair }

// Returns a random heap whose newest plug-in, object, call, site and table are good in any
// argument.
fn busy_pair(tag: u32, seed: Int) -> Pair {
  var pair = Pair { runtime: Runtime.new(tag) }, rng = random.new(seed)
  for _ in 0..200 { apply(edit pair, random_action(edit rng)) }
  pair.load(layout("newest"))
  apply(edit pair, :allocate(u8(pair.model.types.size - 1), 0))
  apply(edit pair, :pin(0))
  apply(edit pair, :begin_call(u8(pair.model.plugins.size - 1), 0, 0))
  apply(edit pair, :add_site(0, 0))
  apply(edit pair, :add_table(0))
  pair
}

fn newest<K: Key + Copy, V>(things: Map<K, V>) -> K { things.key_at(things.size - 1) }

// Tries each of the other's ids in each place that takes one, with nothing else wrong.
fn Pair.check_refusals(edit self, other: Model) {
  (plugin, object) = (newest(@model.plugins), newest(@model.objects))
  (call, site) = (newest(@model.calls), newest(@model.sites))
  own_table = newest(@model.tables)
  function = newest(@model.plugins[plugin].functions)
  for id, foreign in other.plugins {
    expect not @model.plugins.has(id) and not @runtime.is_loaded(id)
    expect @runtime.version(id) fails :foreign_id
    expect @runtime.retire(id) fails :foreign_id
    expect @runtime.add_import(id, plugin) fails :foreign_id
    expect @runtime.add_import(plugin, id) fails :foreign_id
    expect @runtime.remove_import(id, plugin) fails :foreign_id
    expect @runtime.remove_import(plugin, id) fails :foreign_id
    expect @runtime.type_named(id, "Page") fails :foreign_id
    expect @runtime.function_named(id, "render") fails :foreign_id
    expect @runtime.global(id, 0) fails :foreign_id
    expect @runtime.set_global(id, 0, object) fails :foreign_id
    expect @runtime.add_call_site("render", inside: id) fails :foreign_id
    expect @runtime.add_table("table", inside: id) fails :foreign_id
    expect @runtime.load(Manifest { ..layout("next"), imports: [plugin, id] }) fails :foreign_id
    methods: List<Method> = [Method { name: "render", function: "render", from: id }]
    types: List<TypeSpec> = [TypeSpec { name: "Page", methods }]
    expect @runtime.load(Manifest { ..layout("next"), imports: [plugin], types }) fails :foreign_id

    for function_id, _ in foreign.functions {
      expect function_id != function
      expect @runtime.function(function_id) fails :foreign_id
      expect @runtime.begin_call(function_id, object) fails :foreign_id
    }
  }

  for id, _ in other.types {
    expect not @model.types.has(id)
    expect @runtime.plugin_of(id) fails :foreign_id
    expect @runtime.allocate(id) fails :foreign_id
  }

  for id, _ in other.objects {
    expect not @model.objects.has(id) and not @runtime.is_allocated(id)
    expect @runtime.type_of(id) fails :foreign_id
    expect @runtime.value(id) fails :foreign_id
    expect @runtime.set_value(id, -1) fails :foreign_id
    expect @runtime.field_count(id) fails :foreign_id
    expect @runtime.field(id, 0) fails :foreign_id
    expect @runtime.set_field(id, 0, object) fails :foreign_id
    expect @runtime.set_field(object, 0, id) fails :foreign_id
    expect @runtime.set_global(plugin, 0, id) fails :foreign_id
    expect @runtime.set_local(call, 0, id) fails :foreign_id
    expect @runtime.pin("pin", id) fails :foreign_id
    expect @runtime.begin_call(function, id) fails :foreign_id
    expect @runtime.resolve(site, id) fails :foreign_id
    expect @runtime.put_entry(own_table, id, object) fails :foreign_id
    expect @runtime.put_entry(own_table, object, id) fails :foreign_id
    expect @runtime.entry(own_table, id) fails :foreign_id
    expect @runtime.remove_entry(own_table, id) fails :foreign_id
  }

  for id, _ in other.pins {
    expect not @model.pins.has(id)
    expect @runtime.unpin(id) fails :foreign_id
  }

  for id, _ in other.calls {
    expect not @model.calls.has(id)
    expect @runtime.local(id, 0) fails :foreign_id
    expect @runtime.set_local(id, 0, object) fails :foreign_id
    expect @runtime.end_call(id) fails :foreign_id
  }

  for id, _ in other.sites {
    expect not @model.sites.has(id)
    expect @runtime.resolve(id, object) fails :foreign_id
    expect @runtime.remove_call_site(id) fails :foreign_id
  }

  for id, _ in other.tables {
    expect not @model.tables.has(id)
    expect @runtime.put_entry(id, object, object) fails :foreign_id
    expect @runtime.entry(id, object) fails :foreign_id
    expect @runtime.remove_entry(id, object) fails :foreign_id
    expect @runtime.entry_count(id) fails :foreign_id
    expect @runtime.entries(id) fails :foreign_id
    expect @runtime.remove_table(id) fails :foreign_id
  }
}

// Tags that differ in just one bit are the easiest to confuse.
type Bit = Int where 0 <= it < 32

test "no call acts on an id with another tag" (tag: u32, bit: Bit, seed: Int) {
  var pair = busy_pair(tag, seed)

  // With the same seed, each id has a twin. With another, some match what's stale or isn't there.
  other = busy_pair(tag ^ (u32(1) << bit), each(seed, ~seed))
  pair.check_refusals(other.model)
  pair.collect()
  report = pair.runtime.collect()
  for id, _ in other.model.plugins {
    expect report.holding_path(id) is none and report.explain(id) is none
  }

  shut_down(edit pair)
}
