// A server with two runtimes, whose ids have the same numbers.

import unload { Function, Manifest, ObjectId, PinId, PluginId, Runtime, TypeSpec }
import ./helpers { layout, names }

type Server { runtime: Runtime, v1: PluginId, page: ObjectId, pin: PinId }

fn Server.new(tag: u32, functions: [Text], value: Int, label: Str) -> Server {
  var runtime = Runtime.new(tag)
  v1 = runtime.load(Manifest {
    name: "layout",
    version: "v1",
    types: [TypeSpec { name: "Page" }],
    functions: functions.map(name => Function { name }),
  })

  page = runtime.allocate(runtime.type_named(v1, "Page"), value)
  pin = runtime.pin(label, page)
  Server { runtime, v1, page, pin }
}

fn live_server() -> Server { Server.new(1, ["draw"], 1, "front page") }

fn preview_server() -> Server { Server.new(2, ["draw", "proof"], 2, "draft") }

test "another runtime's pin doesn't let go of the front page" {
  var live = live_server()
  preview = preview_server()
  _ = live.runtime.load(layout("v2"))
  expect live.runtime.unpin(preview.pin) fails :foreign_id

  report = live.runtime.collect()
  expect report.freed_objects == 0 and names(report.lingering) == ["layout v1"]
  expect report.holding_path(live.v1)?.first()?.text == "the pin \"front page\" holds"
  expect report.holding_path(preview.v1) is none and report.explain(preview.v1) is none

  live.runtime.unpin(live.pin)
  later = live.runtime.collect()
  expect later.freed_objects == 1 and names(later.unloaded) == ["layout v1"]
}

test "another runtime's page is neither read, changed nor pinned" {
  var live = live_server()
  preview = preview_server()
  expect live.page != preview.page and not live.runtime.is_allocated(preview.page)
  expect live.runtime.value(preview.page) fails :foreign_id
  expect live.runtime.set_value(preview.page, 7) fails :foreign_id
  expect live.runtime.pin("draft", preview.page) fails :foreign_id
  expect live.runtime.value(live.page) == 1
}

test "another runtime's function is refused, whether or not this one has its position" {
  var live = live_server()
  preview = preview_server()
  function = preview.runtime.function_named(preview.v1, each("draw", "proof"))
  expect live.runtime.function(function) fails :foreign_id
  expect live.runtime.begin_call(function) fails :foreign_id
}

test "a manifest that imports another runtime's plug-in changes nothing" {
  var live = live_server()
  before = live.runtime.usage()
  manifest = Manifest { ..layout("v2"), imports: [preview_server().v1] }
  expect live.runtime.load(manifest) fails :foreign_id
  expect live.runtime.current_version("layout") == live.v1 and live.runtime.usage() == before
}

test "a runtime with no tag is told from one with the largest" {
  var untagged = Runtime.new(), tagged = Runtime.new(tag: 4_294_967_295)
  (first, second) = (untagged.load(layout("v1")), tagged.load(layout("v1")))
  expect untagged.is_loaded(first) and not untagged.is_loaded(second)
  expect tagged.is_loaded(second) and not tagged.is_loaded(first)
  expect untagged.retire(second) fails :foreign_id
  expect tagged.retire(first) fails :foreign_id
}

test "no tag is tag 0, and runtimes that share a tag can't be told apart" {
  var untagged = Runtime.new(), tagged = Runtime.new(0)
  id = untagged.load(layout("v1"))
  expect tagged.load(layout("v1")) == id and tagged.is_loaded(id)
}

test "a copy keeps its original's tag, and the ids from before the copying work in both" {
  var live = live_server()
  var trial = copy live.runtime
  trial.set_value(live.page, 2)
  expect live.runtime.value(live.page) == 1 and trial.value(live.page) == 2

  // This is the limit that README.md warns of.
  page_type = trial.type_of(live.page)
  expect live.runtime.allocate(page_type, 1) == trial.allocate(page_type, 2)
}
