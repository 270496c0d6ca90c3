test "an object is refused when the slots or the fields have run out" {
  var store = ObjectStore { max_objects: 2, max_fields: 5 }
  expect store.allocate(0, 6, 0) is none and store.allocate(0, Int.max_value(), 0) is none
  expect store.allocate(0, 5, 0) is not none
  expect store.allocate(0, 1, 0) is none
  expect store.allocate(0, 0, 0) is not none
  expect store.allocate(0, 0, 0) is none
  expect store.size == 2 and store.fields.size == 5
}
