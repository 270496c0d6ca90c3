// Removing imports, on a server whose ads v1 imports a layout that has since been reloaded.

import unload { Manifest, Method, ObjectId, PluginId, Problem, Runtime, TypeSpec }
import ./helpers { layout, names, new_page }

type Server { runtime: Runtime, layout_v1: PluginId, layout_v2: PluginId, ads: PluginId }

fn Server.new(tag: u32 = 0) -> Server {
  var runtime = Runtime.new(tag)
  types: List<TypeSpec> = [TypeSpec { name: "Page", fields: ["next"] }]
  layout_v1 = runtime.load(Manifest { name: "layout", version: "v1", types })
  ads = runtime.load(Manifest {
    name: "ads",
    version: "v1",
    imports: [layout_v1],
    types: [TypeSpec { name: "Banner" }],
  })

  layout_v2 = runtime.load(Manifest { name: "layout", version: "v2", types })
  Server { runtime, layout_v1, layout_v2, ads }
}

fn Server.remove_the_import(edit self) { @runtime.remove_import(@ads, @layout_v1) }

fn Server.new_page(edit self) -> ObjectId { new_page(edit @runtime, @layout_v1) }

fn Server.new_banner(edit self, extra_fields: Size = 0) -> ObjectId {
  @runtime.allocate(@runtime.type_named(@ads, "Banner"), extra_fields: extra_fields)
}

fn Server.load_search(edit self, imports: [PluginId] = []) -> PluginId {
  @runtime.load(Manifest { name: "search", version: "v1", imports })
}

fn imported_by(importer: Str) -> Text {
  """
    layout v1 is still loaded, because
      the runtime keeps the current {importer}, which imports
      layout v1
    """
}

test "the collection after a removal unloads the version, and an earlier report stays" {
  var server = Server.new()
  first = server.runtime.collect()
  expect first.explain(server.layout_v1) == imported_by("ads v1")

  before = server.runtime.usage()
  server.remove_the_import()
  expect server.runtime.is_loaded(server.layout_v1) and server.runtime.usage() == before
  expect names(server.runtime.collect().unloaded) == ["layout v1"]
  expect server.runtime.current_version("ads") == server.ads
  expect first.explain(server.layout_v1) == imported_by("ads v1")
}

test "a version that's held another way stays, with that path" {
  var server = Server.new()
  page = server.new_page()
  pin = server.runtime.pin("proof", page)
  expect server.runtime.collect().holding_path(server.layout_v1)?.size == 1

  server.remove_the_import()
  held = server.runtime.collect()
  path = held.holding_path(server.layout_v1) else panic("it lingers")
  expect held.unloaded.is_empty() and path.size == 3 and path[0].holder == :pin(pin)

  server.runtime.unpin(pin)
  freed = server.runtime.collect()
  expect names(freed.unloaded) == ["layout v1"] and freed.freed_objects == 1
}

test "another plug-in's import stays, and one removal ends it however often it was made" {
  var server = Server.new()
  (declared, added) = each((0, 2), (2, 0), (1, 1))
  search = server.load_search(List.filled(declared, server.layout_v1))
  for _ in 0..added { server.runtime.add_import(search, server.layout_v1) }
  server.remove_the_import()
  expect server.runtime.collect().explain(server.layout_v1) == imported_by("search v1")

  server.runtime.remove_import(search, server.layout_v1)
  expect names(server.runtime.collect().unloaded) == ["layout v1"]
}

test "the import in the opposite direction stays, between two retired versions" {
  var server = Server.new()
  server.runtime.add_import(server.layout_v1, server.ads)
  page = server.new_page()
  _ = server.runtime.pin("proof", page)
  server.runtime.retire(server.ads)
  server.remove_the_import()
  report = server.runtime.collect()
  path = report.holding_path(server.ads) else panic("it lingers")
  expect report.unloaded.is_empty() and path.size == 4
  expect path[3].text == "layout v1, which imports"

  server.runtime.remove_import(server.layout_v1, server.ads)
  expect names(server.runtime.collect().unloaded) == ["ads v1"]
}

test "removing an import that isn't there does nothing, and one can be added again" {
  var server = Server.new()
  server.remove_the_import()
  server.remove_the_import()
  server.runtime.add_import(server.ads, server.layout_v1)
  server.runtime.remove_import(server.ads, server.layout_v2)
  expect server.runtime.collect().explain(server.layout_v1) == imported_by("ads v1")
}

test "a removal refuses another runtime's plug-in or an unloaded one, in either place" {
  var server = Server.new()
  other = Server.new(tag: 1)
  expect server.runtime.remove_import(other.ads, server.layout_v1) fails :foreign_id
  expect server.runtime.remove_import(server.ads, other.layout_v1) fails :foreign_id
  expect "{Problem.foreign_id}" == "the id belongs to another runtime"
  expect names(server.runtime.collect().lingering) == ["layout v1"]

  server.remove_the_import()
  expect names(server.runtime.collect().unloaded) == ["layout v1"]
  search = server.load_search()
  loaded = each(server.ads, search)
  expect server.runtime.remove_import(loaded, server.layout_v1) fails :stale_plugin
  expect server.runtime.remove_import(server.layout_v1, loaded) fails :stale_plugin
  expect "{Problem.stale_plugin}" == "the plug-in has been unloaded"
}

test "a table inside the version goes with it" {
  var server = Server.new()
  (banner, page) = (server.new_banner(), server.new_page())
  _ = server.runtime.pin("banner", banner)
  pages = server.runtime.add_table("pages", inside: server.layout_v1)
  server.runtime.put_entry(pages, banner, page)
  held = server.runtime.collect()
  expect held.unloaded.is_empty() and held.freed_objects == 0

  server.remove_the_import()
  freed = server.runtime.collect()
  expect names(freed.unloaded) == ["layout v1"] and freed.freed_objects == 1
  expect server.runtime.usage().tables == 0
}

test "the links of the path that's left can be printed" {
  var server = Server.new()
  (key, value, page) = (server.new_banner(), server.new_banner(extra_fields: 1), server.new_page())
  _ = server.runtime.pin("banner", key)
  server.runtime.put_entry(server.runtime.add_table("banners"), key, value)
  server.runtime.set_field(value, 0, page)
  server.remove_the_import()
  path = server.runtime.collect().holding_path(server.layout_v1) else panic("it lingers")
  expect path.map(step => "{step.link}")
    == ["pinned", "entry", "field(0)", "instance_of", "defined_by"]
}

// Only the last method of its last type is the lender's.
fn borrower(lender: PluginId, other_import: PluginId) -> Manifest {
  var manifest = Manifest { ..layout("v1", "ads"), imports: [lender, other_import] }
  manifest.types.push(TypeSpec {
    name: "Banner",
    methods: [
      Method { name: "render", function: "render" },
      Method { name: "frame", function: "render", from: lender },
    ],
  })

  manifest
}

test "an import that a method borrows from can't be removed, but the borrower's others can" {
  var runtime = Runtime.new()
  (v1, v2) = (runtime.load(layout("v1")), runtime.load(layout("v2")))
  runtime.retire(v2)
  ads = runtime.load(borrower(v1, v2))
  expect runtime.remove_import(ads, v1) fails :import_in_use("frame")

  banner = runtime.allocate(runtime.type_named(ads, "Banner"))
  _ = runtime.pin("banner", banner)
  site = runtime.add_call_site("frame")
  if each(false, true) { _ = runtime.resolve(site, banner) }
  if each(false, true) { runtime.retire(ads) }
  expect runtime.remove_import(ads, v1) fails :import_in_use("frame")
  expect "{Problem.import_in_use("frame")}"
    == "the method frame runs a function of the imported plug-in"

  runtime.add_import(v1, ads)
  runtime.remove_import(v1, ads)
  runtime.remove_import(ads, v2)
  expect names(runtime.collect().unloaded) == ["layout v2"]
  expect runtime.function(runtime.resolve(site, banner)).code == "v1".bytes
}

test "a plug-in's import of itself can be removed, and its methods go on working" {
  var runtime = Runtime.new()
  v1 = runtime.load(layout("v1"))
  runtime.add_import(v1, v1)
  runtime.remove_import(v1, v1)
  page = new_page(edit runtime, v1)
  expect runtime.resolve(runtime.add_call_site("render"), page).plugin == v1
}
