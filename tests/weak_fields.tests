import unload { Holder, Manifest, Runtime, TypeSpec }
import ./helpers { last_page, names }
import ./newsroom { Newsroom, first_extra, last, rest }

test "weak fields hold nothing, and stay empty once their object is freed" {
  var room = Newsroom.new()
  (lead, _) = room.new_lead()
  slot = room.new_slot(extra_fields: 2)
  page = room.new_page()
  _ = room.runtime.pin("listeners", slot)
  room.runtime.set_global(room.layout, last_page, page)
  room.runtime.set_field(slot, last, page)
  room.runtime.set_field(slot, first_extra, page)
  room.runtime.set_field(slot, first_extra + 1, lead)
  first = room.runtime.collect()
  expect first.freed_objects == 0 and first.emptied_fields == 0
  expect room.runtime.field(slot, last) == page and room.runtime.field(slot, first_extra) == page

  room.reload()
  report = room.runtime.collect()
  expect names(report.unloaded) == ["layout v1"]
  expect report.freed_objects == 1 and report.emptied_fields == 2
  expect room.runtime.field(slot, first_extra + 1) == lead

  for _ in 0..10 { _ = room.new_article() }
  expect room.runtime.field(slot, last) is none and room.runtime.field(slot, first_extra) is none
}

test "an object that's read from a weak field before a collection can be held again" {
  var room = Newsroom.new()
  (slot, page) = (room.new_slot(), room.new_page())
  _ = room.runtime.pin("listeners", slot)
  room.runtime.set_field(slot, last, page)
  room.reload()
  found = room.runtime.field(slot, last) else panic("only a collection empties it")
  pin = room.runtime.pin("proof", found)

  held = room.runtime.collect()
  expect held.freed_objects == 0 and held.emptied_fields == 0
  expect held.unloaded.is_empty() and names(held.lingering) == ["layout v1"]
  path = held.holding_path(room.layout) else panic("layout v1 lingers")
  expect path.size == 3 and path[0].holder == :pin(pin)

  room.runtime.unpin(pin)
  freed = room.runtime.collect()
  expect names(freed.unloaded) == ["layout v1"]
  expect freed.freed_objects == 1 and freed.emptied_fields == 1
}

test "a holding path goes round a weak field, though that would be shorter" {
  var room = Newsroom.new()
  first = room.new_slot()
  second = room.new_slot()
  page = room.new_page()
  _ = room.runtime.pin("slots", first)
  room.runtime.set_field(first, last, page)
  room.runtime.set_field(first, rest, second)
  room.runtime.set_field(second, rest, page)
  room.reload()

  report = room.runtime.collect()
  expect report.emptied_fields == 0 and room.runtime.field(first, last) == page
  path = report.holding_path(room.layout) else panic("layout v1 lingers")
  expect path.map(step => step.link)
    == [:pinned, :field(rest), :field(rest), :instance_of, :defined_by]
  expect path[1].holder == Holder.object(first) and path[2].holder == Holder.object(second)
}

test "the weak fields of an object that goes aren't counted" {
  var room = Newsroom.new()
  slot = room.new_slot(extra_fields: 1)
  room.runtime.set_field(slot, last, room.new_page())
  room.runtime.set_field(slot, first_extra, slot)
  report = room.runtime.collect()
  expect report.freed_objects == 2 and report.emptied_fields == 0
}

test "a type that takes a weak type's number has strong fields" {
  var runtime = Runtime.new()
  strong = TypeSpec { name: "Slot", fields: ["next"] }
  weak = TypeSpec { ..strong, weak_fields: ["next"], has_weak_extra_fields: true }
  v1 = runtime.load(Manifest { name: "server", version: "v1", types: [weak] })
  number = runtime.type_named(v1, "Slot").number()
  runtime.retire(v1)
  _ = runtime.collect()

  v2 = runtime.load(Manifest { name: "server", version: "v2", types: [strong] })
  slot_type = runtime.type_named(v2, "Slot")
  expect slot_type.number() == number
  slot = runtime.allocate(slot_type, extra_fields: 1)
  _ = runtime.pin("slot", slot)
  for position in 0..2 {
    runtime.set_field(slot, position, runtime.allocate(slot_type))
  }

  expect runtime.collect().freed_objects == 0
}

test "a manifest can only mark the fields that a type has, and may mark one twice" {
  var room = Newsroom.new()
  before = room.runtime.usage()
  slot = TypeSpec { name: "Slot", fields: ["last"], weak_fields: ["last", "last"] }
  good = Manifest { name: "server", version: "v2", types: [slot] }
  bad = Manifest { ..good, types: [slot, TypeSpec { name: "Article", weak_fields: ["last"] }] }
  expect room.runtime.load(bad) fails :unknown_name("last")
  expect room.runtime.usage() == before and room.runtime.current_version("server") == room.server
  v2 = room.runtime.load(good)
  expect room.runtime.current_version("server") == v2
}
