test "a number is reused, but the old key doesn't find its new owner" {
  var names = Slots<Text>.new(0)
  first = names.insert("first")
  expect names.remove(first) == "first"
  second = names.insert("second")
  expect second.number == first.number and names.number_limit() == 1
  expect names.get(first) is none and names.remove(first) is none
  expect names.at(second.number) == "second" and names.key_at(second.number) == second
}

test "a slot is given up before its generation could start over" {
  var numbers = Slots<Int>.new(0)
  _ = numbers.remove(numbers.insert(1))
  numbers.slots[0].generation = worn_out - 1
  _ = numbers.remove(numbers.insert(2))
  expect numbers.insert(3).number == 1
}

test "a vacant slot counts as room, and a used one doesn't" {
  var numbers = Slots<Int>.new(0)
  key = numbers.insert(1)
  expect numbers.has_room(max_slots - 1) and not numbers.has_room(max_slots)
  _ = numbers.remove(key)
  expect numbers.has_room(max_slots) and not numbers.has_room(max_slots + 1)
}

type Change = insert(u8) | remove(u8)

test "it acts like a map whose keys are never reused" (changes: List<Change>) {
  var slots = Slots<u8>.new(0), model = Map<SlotKey, u8>(), keys = List<SlotKey>()
  for change in changes {
    match change {
      :insert(item) => {
        key = slots.insert(item)
        expect not keys.has(key)
        keys.push(key)
        model[key] = item
      }
      :remove(pick) => if not keys.is_empty() {
        key = keys[Int(pick) % keys.size]
        expect slots.remove(key) == model.swap_remove(key)
      }
    }
  }

  var visited = Map<SlotKey, u8>()
  slots.each((key, item) => { visited[key] = item })
  expect visited == model and slots.size == model.size
  expect keys.all(key => slots.get(key) == model.get(key))
}
