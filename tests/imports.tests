// Removing imports, on a server whose ads v1 imports a layout that has since been reloaded.

import unload { Manifest, Method, PluginId, Runtime, TypeSpec }
import ./helpers { layout, names, new_page }
import ./newsroom { Newsroom }

// Loads ads v1, which imports layout v1, and then layout v2. Returns ads v1.
fn import_then_reload(edit room: Newsroom) -> PluginId {
  ads = room.load_ads("v1", imports: [room.layout])
  room.reload()
  ads
}

fn load_search(edit room: Newsroom, imports: [PluginId] = []) -> PluginId {
  room.runtime.load(Manifest { name: "search", version: "v1", imports })
}

fn imported_by(importer: Str) -> Text {
  """
    layout v1 is still loaded, because
      the runtime keeps the current {importer}, which imports
      layout v1
    """
}

test "the collection after a removal unloads the version, and an earlier report stays" {
  var room = Newsroom.new()
  ads = import_then_reload(edit room)
  first = room.runtime.collect()
  expect first.explain(room.layout) == imported_by("ads v1")

  before = room.runtime.usage()
  room.runtime.remove_import(ads, room.layout)
  expect room.runtime.is_loaded(room.layout) and room.runtime.usage() == before
  expect names(room.runtime.collect().unloaded) == ["layout v1"]
  expect room.runtime.current_version("ads") == ads
  expect first.explain(room.layout) == imported_by("ads v1")
}

test "a version that's held another way stays, with that path" {
  var room = Newsroom.new()
  ads = import_then_reload(edit room)
  (_, pin) = room.new_pinned_page("proof")
  expect room.runtime.collect().holding_path(room.layout)?.size == 1

  room.runtime.remove_import(ads, room.layout)
  held = room.runtime.collect()
  path = held.holding_path(room.layout) else panic("it lingers")
  expect held.unloaded.is_empty() and path.size == 3 and path[0].holder == :pin(pin)

  room.runtime.unpin(pin)
  freed = room.runtime.collect()
  expect names(freed.unloaded) == ["layout v1"] and freed.freed_objects == 1
}

test "another plug-in's import stays, and one removal ends it however often it was made" {
  var room = Newsroom.new()
  ads = import_then_reload(edit room)
  (declared, added) = each((0, 2), (2, 0), (1, 1))
  search = load_search(edit room, List.filled(declared, room.layout))
  for _ in 0..added { room.runtime.add_import(search, room.layout) }
  room.runtime.remove_import(ads, room.layout)
  expect room.runtime.collect().explain(room.layout) == imported_by("search v1")

  room.runtime.remove_import(search, room.layout)
  expect names(room.runtime.collect().unloaded) == ["layout v1"]
}

test "the import in the opposite direction stays, between two retired versions" {
  var room = Newsroom.new()
  ads = import_then_reload(edit room)
  room.runtime.add_import(room.layout, ads)
  _ = room.new_pinned_page("proof")
  room.runtime.retire(ads)
  room.runtime.remove_import(ads, room.layout)
  report = room.runtime.collect()
  path = report.holding_path(ads) else panic("it lingers")
  expect report.unloaded.is_empty() and path.size == 4
  expect path[3].text == "layout v1, which imports"

  room.runtime.remove_import(room.layout, ads)
  expect names(room.runtime.collect().unloaded) == ["ads v1"]
}

test "removing an import that isn't there does nothing, and one can be added again" {
  var room = Newsroom.new()
  ads = import_then_reload(edit room)
  room.runtime.remove_import(ads, room.layout)
  room.runtime.remove_import(ads, room.layout)
  room.runtime.add_import(ads, room.layout)
  room.runtime.remove_import(ads, room.current_layout())
  expect room.runtime.collect().explain(room.layout) == imported_by("ads v1")
}

test "a removal refuses another runtime's plug-in or an unloaded one, in either place" {
  var room = Newsroom.new()
  ads = import_then_reload(edit room)
  var other = Newsroom.new(tag: 1)
  other_ads = import_then_reload(edit other)
  expect room.runtime.remove_import(other_ads, room.layout) fails :foreign_id
  expect room.runtime.remove_import(ads, other.layout) fails :foreign_id
  expect names(room.runtime.collect().lingering) == ["layout v1"]

  room.runtime.remove_import(ads, room.layout)
  expect names(room.runtime.collect().unloaded) == ["layout v1"]
  search = load_search(edit room)
  loaded = each(ads, search)
  expect room.runtime.remove_import(loaded, room.layout) fails :stale_plugin
  expect room.runtime.remove_import(room.layout, loaded) fails :stale_plugin
}

test "a table inside the version goes with it" {
  var room = Newsroom.new()
  ads = import_then_reload(edit room)
  (banner, page) = (room.new_banner(ads), room.new_page())
  _ = room.runtime.pin("banner", banner)
  pages = room.runtime.add_table("pages", inside: room.layout)
  room.runtime.put_entry(pages, banner, page)
  held = room.runtime.collect()
  expect held.unloaded.is_empty() and held.freed_objects == 0

  room.runtime.remove_import(ads, room.layout)
  freed = room.runtime.collect()
  expect names(freed.unloaded) == ["layout v1"] and freed.freed_objects == 1
  expect room.runtime.usage().tables == 0
}

test "the links of the path that's left can be printed" {
  var room = Newsroom.new()
  ads = import_then_reload(edit room)
  (key, value, page) =
    (room.new_banner(ads), room.new_banner(ads, extra_fields: 1), room.new_page())
  _ = room.runtime.pin("banner", key)
  room.runtime.put_entry(room.runtime.add_table("banners"), key, value)
  room.runtime.set_field(value, 0, page)
  room.runtime.remove_import(ads, room.layout)
  path = room.runtime.collect().holding_path(room.layout) else panic("it lingers")
  expect path.map(step => "{step.link}")
    == ["pinned", "entry", "field(0)", "instance_of", "defined_by"]
}

// Only the last method of its last type is the lender's.
fn borrower(lender: PluginId, other_import: PluginId) -> Manifest {
  var manifest = Manifest { ..layout("v1", "ads"), imports: [lender, other_import] }
  manifest.types.push(TypeSpec {
    name: "Banner",
    methods: [
      Method { name: "render", function: "render" },
      Method { name: "frame", function: "render", from: lender },
    ],
  })

  manifest
}

test "an import that a method borrows from can't be removed, but the borrower's others can" {
  var runtime = Runtime.new()
  (v1, v2) = (runtime.load(layout("v1")), runtime.load(layout("v2")))
  runtime.retire(v2)
  ads = runtime.load(borrower(v1, v2))
  expect runtime.remove_import(ads, v1) fails :import_in_use("frame")

  banner = runtime.allocate(runtime.type_named(ads, "Banner"))
  _ = runtime.pin("banner", banner)
  site = runtime.add_call_site("frame")
  if each(false, true) { _ = runtime.resolve(site, banner) }
  if each(false, true) { runtime.retire(ads) }
  expect runtime.remove_import(ads, v1) fails :import_in_use("frame")

  runtime.add_import(v1, ads)
  runtime.remove_import(v1, ads)
  runtime.remove_import(ads, v2)
  expect names(runtime.collect().unloaded) == ["layout v2"]
  expect runtime.function(runtime.resolve(site, banner)).code == "v1".bytes
}

fn load_borrowing_ads(edit room: Newsroom, version: Str) -> PluginId {
  lender = room.current_layout()
  room.load_ads(version, [lender], [Method { name: "frame", function: "render", from: lender }])
}

test "reloading a borrower lets it go together with its lender" {
  var room = Newsroom.new()
  ads = load_borrowing_ads(edit room, "v1")
  room.reload()
  expect room.runtime.remove_import(ads, room.layout) fails :import_in_use("frame")

  _ = load_borrowing_ads(edit room, "v2")
  report = room.runtime.collect()
  expect report.unloaded.map(version => version.id) == [room.layout, ads]
  expect report.lingering.is_empty()
}

test "a plug-in's import of itself can be removed, and its methods go on working" {
  var runtime = Runtime.new()
  v1 = runtime.load(layout("v1"))
  runtime.add_import(v1, v1)
  runtime.remove_import(v1, v1)
  page = new_page(edit runtime, v1)
  expect runtime.resolve(runtime.add_call_site("render"), page).plugin == v1
}
