// A simulated heap whose collector frees a plug-in's types, code and globals as one unit once
// nothing uses them, and explains what keeps a retired version loaded.

pub module

part plugins, objects, calls, call_sites, tables
part collector, collector/pass, collector/waiting, collector/sweep, collector/promises
part report, report/paths, report/outlines, report/words
part soundness, holding, methods, changes, tags

// These can't go in proofs/. Importers aren't given that folder, and claims on types use them.
part lemmas/search, lemmas/tracing, lemmas/entries, lemmas/sweeping
part lemmas/loading, lemmas/dispatching, lemmas/paths, lemmas/outlines

import bitset { BitSet }
import json { Json }
import ./internals/dispatch { Dispatch, Target }
import ./internals/lines { line_breaks, one_line }
import ./internals/object_store { Header, ObjectStore, fields_in, no_object }
import ./internals/slots { SlotKey, Slots }

// An id doesn't keep anything alive. Once what it names is freed, it's refused as stale, even if
// the memory has been reused. It has the tag of the Runtime that it came from, and one with
// another tag refuses it.
pub type PluginId { key: SlotKey }
pub type TypeId { key: SlotKey }
pub type FunctionId { pub readonly plugin: PluginId, position: u32 }
pub type ObjectId { key: SlotKey }
pub type PinId { key: SlotKey }
pub type CallId { key: SlotKey }
pub type CallSiteId { key: SlotKey }
pub type TableId { key: SlotKey }

PluginId is Equal
TypeId is Equal
FunctionId is Equal
ObjectId is Equal
PinId is Equal
CallId is Equal
CallSiteId is Equal
TableId is Equal

// A call that fails with one of these has changed nothing.
pub type Problem =
  | stale_plugin
  | stale_type
  | stale_object
  | stale_pin
  | stale_call
  | stale_call_site
  | stale_table
  | foreign_id
  | out_of_range(Int)
  | unknown_name(Text)
  | duplicate_name(Text)
  | not_imported(Text)
  | import_in_use(Text)
  | full

Problem is Shown {
  fn text(self) -> Text {
    one_line(match self {
      :stale_plugin => "the plug-in has been unloaded"
      :stale_type => "the type's plug-in has been unloaded"
      :stale_object => "the object has been freed"
      :stale_pin => "the pin has been removed"
      :stale_call => "the call has ended"
      :stale_call_site => "the call site has been freed"
      :stale_table => "the table has been freed"
      :foreign_id => "the id belongs to another runtime"
      :out_of_range(position) => "there's nothing at position {position}"
      :unknown_name(name) => "nothing there is named {name}"
      :duplicate_name(name) => "the manifest declares {name} twice"
      :not_imported(name) => "the function {name} is in a plug-in that the manifest doesn't import"
      :import_in_use(name) => "the method {name} runs a function of the imported plug-in"
      :full => "the runtime has run out of 32-bit numbers"
    })
  }
}

pub type Runtime { tag: u32, graph: Graph, dispatch: Dispatch }
  // The collector starts from the current versions, so none may be missing or retired.
  claim @graph.lists_current_versions()
  // Nothing refers to anything that was freed, and no plug-in is loaded in part.
  claim @graph.is_sound()
  // Each type number's methods are what its present owner's manifest says.
  claim @graph.matches(@dispatch)
  // Each store of ids has the runtime's tag for good, so none finds anything for an id with
  // another.
  claim @graph.has_tag(@tag) and @dispatch.has_tag(@tag)
  claim every pub method { @tag == old @tag }
  claim every pub method {
    if fails { identical(self, old self) }
  }
  // An id never comes to name something else.
  claim every pub method {
    @graph.keeps_ids_of(old @graph) and @dispatch.keeps_sites_of(old @dispatch)
  }
  // Only a collection frees a plug-in or an object, and only the host lets go of a call, a pin
  // or an import.
  claim every pub method except [collect] {
    @graph.keeps_plugins_of(old @graph) and @graph.keeps_objects_of(old @graph)
  }
  claim every pub method except [end_call] { @graph.keeps_calls_of(old @graph) }
  claim every pub method except [unpin] { @graph.keeps_pins_of(old @graph) }
  claim every pub method except [remove_import, collect] { @graph.keeps_imports_of(old @graph) }
  // Nothing gains or loses a holder behind the host's back. The calls that are let off here say
  // for themselves what they change.
  claim every pub method except [load, retire, add_import, remove_import, set_global, collect] {
    identical(@graph.plugins, old @graph.plugins)
  }
  claim every pub method except [allocate, set_value, set_field, collect] {
    identical(@graph.objects, old @graph.objects)
  }
  claim every pub method except [begin_call, set_local, end_call] {
    identical(@graph.calls, old @graph.calls)
  }
  claim every pub method except [pin, unpin] { identical(@graph.pins, old @graph.pins) }
  claim every pub method except [add_table, remove_table, put_entry, remove_entry, collect] {
    identical(@graph.tables, old @graph.tables)
  }

// Everything that can hold or be held. A Runtime's claims have to be true whenever it's passed to a
// function, so a helper that runs in the middle of a load or a collection takes only this.
type Graph {
  plugins: Slots<Plugin>,
  // The version of each plug-in that hasn't been retired, by its name.
  current: Map<Text, PluginId>,
  types: Slots<Type>,
  objects: ObjectStore,
  pins: Slots<Pin>,
  calls: Slots<Call>,
  tables: Slots<Table>,
}

// Give each of a host's runtimes its own tag. Those that share one can't tell their ids apart. A
// copy keeps its original's tag, so an id made after the copying is only for the one that made it.
pub fn Runtime.new(tag: u32 = 0) -> Runtime {
  claim result.tag == tag

  graph = Graph {
    plugins: Slots.new(tag),
    current: Map(),
    types: Slots.new(tag),
    objects: ObjectStore.new(tag),
    pins: Slots.new(tag),
    calls: Slots.new(tag),
    tables: Slots.new(tag),
  }

  Runtime { tag, graph, dispatch: Dispatch.new(tag) }
}

// Says why nothing was found for this key. `if_own` is the reason if it has this runtime's tag.
fn Runtime.problem_with(self, key: SlotKey, take if_own: Problem) -> Problem {
  if key.tag == @tag { if_own } else { :foreign_id }
}

// What a runtime holds, including what the next collection will free.
pub data Usage {
  plugins: Size,
  types: Size,
  code_bytes: Int,
  globals: Int,
  objects: Size,
  call_sites: Size,
  cached_targets: Int,
  tables: Size = 0,
  entries: Int = 0,
}

pub fn Runtime.usage(self) -> Usage {
  var code_bytes = 0, globals = 0, entries = 0
  @graph.plugins.each((_, plugin) => {
    code_bytes += plugin.functions.sum(function => function.code.size)
    globals += plugin.global_names.size
  })

  @graph.tables.each((_, table) => { entries += table.entries.size })
  Usage {
    plugins: @graph.plugins.size,
    types: @graph.types.size,
    code_bytes,
    globals,
    objects: @graph.objects.size,
    call_sites: @dispatch.site_count(),
    cached_targets: @dispatch.cached_count(),
    tables: @graph.tables.size,
    entries,
  }
}
