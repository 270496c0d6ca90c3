// A server with two runtimes, whose ids have the same numbers.

import unload { Function, Manifest, Runtime }
import ./helpers { layout, names }
import ./newsroom { Newsroom }

test "another runtime's pin doesn't let go of the front page" {
  var live = Newsroom.new(tag: 1), preview = Newsroom.new(tag: 2)
  (_, pin) = live.new_pinned_page("front page")
  (_, draft_pin) = preview.new_pinned_page("draft")
  live.reload()
  expect live.runtime.unpin(draft_pin) fails :foreign_id

  report = live.runtime.collect()
  expect report.freed_objects == 0 and names(report.lingering) == ["layout v1"]
  expect report.holding_path(live.layout)?.first()?.text == "the pin \"front page\" holds"
  expect report.holding_path(preview.layout) is none and report.explain(preview.layout) is none

  live.runtime.unpin(pin)
  later = live.runtime.collect()
  expect later.freed_objects == 1 and names(later.unloaded) == ["layout v1"]
}

test "another runtime's page is neither read, changed nor pinned" {
  var live = Newsroom.new(tag: 1), preview = Newsroom.new(tag: 2)
  (page, draft) = (live.new_page(), preview.new_page())
  live.runtime.set_value(page, 1)
  preview.runtime.set_value(draft, 2)
  expect page != draft and not live.runtime.is_allocated(draft)
  expect live.runtime.value(draft) fails :foreign_id
  expect live.runtime.set_value(draft, 7) fails :foreign_id
  expect live.runtime.pin("draft", draft) fails :foreign_id
  expect live.runtime.value(page) == 1
}

test "another runtime's function is refused, whether or not this one has its position" {
  var live = Runtime.new(tag: 1), preview = Runtime.new(tag: 2), manifest = layout("v1")
  _ = live.load(manifest)
  manifest.functions.push(Function { name: "proof" })
  function = preview.function_named(preview.load(manifest), each("render", "proof"))
  expect live.function(function) fails :foreign_id
  expect live.begin_call(function) fails :foreign_id
}

test "a manifest that imports another runtime's plug-in changes nothing" {
  var live = Newsroom.new(tag: 1)
  before = live.runtime.usage()
  manifest = Manifest { ..layout("v2"), imports: [Newsroom.new(tag: 2).layout] }
  expect live.runtime.load(manifest) fails :foreign_id
  expect live.runtime.current_version("layout") == live.layout and live.runtime.usage() == before
}

test "a runtime with no tag is told from one with the largest" {
  var untagged = Runtime.new(), tagged = Runtime.new(tag: 4_294_967_295)
  (first, second) = (untagged.load(layout("v1")), tagged.load(layout("v1")))
  expect untagged.is_loaded(first) and not untagged.is_loaded(second)
  expect tagged.is_loaded(second) and not tagged.is_loaded(first)
  expect untagged.retire(second) fails :foreign_id
  expect tagged.retire(first) fails :foreign_id
}

test "no tag is tag 0, and runtimes that share a tag can't be told apart" {
  var untagged = Runtime.new(), tagged = Runtime.new(0)
  id = untagged.load(layout("v1"))
  expect tagged.load(layout("v1")) == id and tagged.is_loaded(id)
}

test "a copy keeps its original's tag, and the ids from before the copying work in both" {
  var live = Newsroom.new(tag: 1)
  page = live.new_page()
  live.runtime.set_value(page, 1)
  var trial = copy live.runtime
  trial.set_value(page, 2)
  expect live.runtime.value(page) == 1 and trial.value(page) == 2

  // This is the limit that README.md warns of.
  page_type = trial.type_of(page)
  expect live.runtime.allocate(page_type, 1) == trial.allocate(page_type, 2)
}
