test "an object is refused when the slots or the fields have run out" {
  var store = ObjectStore { tag: 0, max_objects: 2, max_fields: 5 }
  expect store.allocate(0, 6, 0) is none and store.allocate(0, Int.max_value(), 0) is none
  expect store.allocate(0, 5, 0) is not none
  expect store.allocate(0, 1, 0) is none
  expect store.allocate(0, 0, 0) is not none
  expect store.allocate(0, 0, 0) is none
  expect store.size == 2 and store.fields.size == 5
}

test "a collection closes the gaps between fields, and frees slots for reuse" {
  var store = ObjectStore.new(0), kept_fields = List<u32>()
  dead = store.allocate(0, 100, 0) else panic("there's room")
  live = store.allocate(0, 2, 0) else panic("there's room")
  store.fields[101] = live.number
  _ = store.evacuate(live.number, edit kept_fields)
  store.keep_only(BitSet.of([live.number]), kept_fields)
  expect store.fields == [no_object, live.number] and store.header(live)?.first_field == 0
  expect store.header(dead) is none
  expect store.allocate(0, 0, 0)?.number == dead.number and store.header(dead) is none
}

test "a slot is given up before its generation could start over" {
  var store = ObjectStore.new(0)
  _ = store.allocate(0, 0, 0)
  store.headers[0].generation = worn_out - 1
  store.keep_only(BitSet.new(), [])
  expect store.allocate(0, 0, 0) == SlotKey { tag: 0, number: 0, generation: worn_out }
  store.keep_only(BitSet.new(), [])
  expect store.allocate(0, 0, 0)?.number == 1 and store.size == 1
}
