import unload { Manifest, Runtime, Usage }
import ./helpers { body, last_page, layout, names, new_page, next }

test "an empty runtime has nothing to collect" {
  var runtime = Runtime.new()
  report = runtime.collect()
  expect report.unloaded.is_empty() and report.lingering.is_empty() and report.freed_objects == 0
}

test "a retired plug-in goes whole, and the current one stays though nothing uses it" {
  var runtime = Runtime.new()
  v1 = runtime.load(layout("version 1"))
  page_type = runtime.type_named(v1, "Page")
  render = runtime.function_named(v1, "render")
  page = runtime.allocate(page_type)
  runtime.set_global(v1, last_page, page)
  _ = runtime.load(layout("v2"))

  report = runtime.collect()
  expect names(report.unloaded) == ["layout version 1"] and report.freed_objects == 1
  expect runtime.usage() == Usage {
    plugins: 1,
    types: 1,
    code_bytes: 2,
    globals: 1,
    objects: 0,
    call_sites: 0,
    cached_targets: 0,
  }

  expect runtime.allocate(page_type) fails :stale_type
  expect runtime.function(render) fails :stale_plugin
  expect runtime.global(v1, last_page) fails :stale_plugin
  expect runtime.type_of(page) fails :stale_object
}

test "one reachable object keeps all of its plug-in" {
  var runtime = Runtime.new()
  v1 = runtime.load(layout("v1"))
  page = new_page(edit runtime, v1)
  in_global = new_page(edit runtime, v1)
  runtime.set_global(v1, last_page, in_global)
  holder = new_page(edit runtime, runtime.load(layout("v2")))
  runtime.set_field(holder, body, page)
  pin = runtime.pin("front page", holder)

  expect names(runtime.collect().lingering) == ["layout v1"]
  expect runtime.field(holder, body) == page and runtime.global(v1, last_page) == in_global
  runtime.unpin(pin)
  report = runtime.collect()
  expect names(report.unloaded) == ["layout v1"] and report.freed_objects == 3
}

test "an import holds the version that was imported, and not the importer" {
  var runtime = Runtime.new()
  fonts = runtime.load(layout("v1", "fonts"))
  _ = runtime.load(Manifest { ..layout("v1"), imports: [fonts] })
  new_fonts = runtime.load(layout("v2", "fonts"))
  expect names(runtime.collect().lingering) == ["fonts v1"]
  runtime.retire(runtime.load(Manifest { ..layout("v2"), imports: [new_fonts] }))
  expect names(runtime.collect().unloaded) == ["fonts v1", "layout v1", "layout v2"]
}

type Tie = imports | globals | fields

test "retired plug-ins that hold only each other go together" {
  var runtime = Runtime.new()
  tie = each(Tie.all)
  ring = ["a", "b", "c"].map(name => runtime.load(layout("v1", name)))
  pages = ring.map(plugin => new_page(edit runtime, plugin))
  for at, plugin in ring {
    runtime.retire(plugin)
    neighbor = (at + 1) % 3
    match tie {
      :imports => runtime.add_import(plugin, ring[neighbor])
      :globals => runtime.set_global(plugin, last_page, pages[neighbor])
      :fields => runtime.set_field(pages[at], next, pages[neighbor])
    }
  }

  pin = runtime.pin("one page", pages[1])
  expect names(runtime.collect().lingering) == ["a v1", "b v1", "c v1"]
  runtime.unpin(pin)
  expect names(runtime.collect().unloaded) == ["a v1", "b v1", "c v1"]
  expect runtime.usage() == Usage {
    plugins: 0,
    types: 0,
    code_bytes: 0,
    globals: 0,
    objects: 0,
    call_sites: 0,
    cached_targets: 0,
  }
}

test "stale ids are refused, even after their numbers are reused" {
  var runtime = Runtime.new()
  v1 = runtime.load(layout("v1"))
  old_type = runtime.type_named(v1, "Page")
  old_page = runtime.allocate(old_type)
  runtime.retire(v1)
  _ = runtime.collect()
  v2 = runtime.load(layout("v2"))
  page = new_page(edit runtime, v2)

  expect runtime.type_of(page).number() == old_type.number()
  expect runtime.allocate(old_type) fails :stale_type
  expect not runtime.is_allocated(old_page) and not runtime.is_loaded(v1)
  expect runtime.value(old_page) fails :stale_object
  expect runtime.set_value(old_page, 1) fails :stale_object
  expect runtime.set_field(old_page, next, page) fails :stale_object
  expect runtime.set_field(page, next, old_page) fails :stale_object
  expect runtime.set_global(v2, last_page, old_page) fails :stale_object
  expect runtime.pin("late", old_page) fails :stale_object
  expect runtime.retire(v1) fails :stale_plugin
  expect runtime.add_import(v2, v1) fails :stale_plugin
  expect runtime.add_import(v1, v2) fails :stale_plugin
  expect runtime.load(Manifest { ..layout("v3"), imports: [v1] }) fails :stale_plugin
  expect runtime.current_version("layout") == v2
}
