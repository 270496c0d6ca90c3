import unload { Runtime }
import ./helpers { body, last_page, layout, new_page, next }

test "fields and globals start empty, and keep what's stored" {
  var runtime = Runtime.new()
  v1 = runtime.load(layout("v1"))
  first = new_page(edit runtime, v1)
  second = new_page(edit runtime, v1)
  expect runtime.field(first, next) is none and runtime.global(v1, last_page) is none
  runtime.set_field(first, next, second)
  runtime.set_global(v1, last_page, first)
  expect runtime.field(first, next) == second and runtime.global(v1, last_page) == first
  expect runtime.field(first, body) is none and runtime.field(second, next) is none
  runtime.set_field(first, next, none)
  expect runtime.field(first, next) is none
}

test "an object has a type, a value and any extra fields" {
  var runtime = Runtime.new()
  page_type = runtime.type_named(runtime.load(layout("v1")), "Page")
  page = runtime.allocate(page_type, value: 7, extra_fields: 3)
  expect runtime.type_of(page) == page_type
  expect runtime.value(page) == 7 and runtime.field_count(page) == 5
  runtime.set_value(page, -1)
  runtime.set_field(page, 4, page)
  expect runtime.value(page) == -1 and runtime.field(page, 4) == page
  expect runtime.allocate(page_type, extra_fields: 1 << 56) fails :full
}

test "a position past an object's end doesn't reach its neighbor" {
  var runtime = Runtime.new()
  v1 = runtime.load(layout("v1"))
  pages = List.filled_by(3, _ => new_page(edit runtime, v1))
  position = each(-1, 2, Int.min_value(), Int.max_value())
  expect runtime.field(pages[1], position) fails :out_of_range(_)
  expect runtime.set_field(pages[1], position, pages[0]) fails :out_of_range(_)
  expect runtime.global(v1, position) fails :out_of_range(_)
  expect runtime.set_global(v1, position, pages[0]) fails :out_of_range(_)
}

test "unpinning twice doesn't remove a later pin" {
  var runtime = Runtime.new()
  page = new_page(edit runtime, runtime.load(layout("v1")))
  first = runtime.pin("first", page)
  runtime.unpin(first)
  second = runtime.pin("second", page)
  expect runtime.unpin(first) fails :stale_pin
  runtime.unpin(second)
}
