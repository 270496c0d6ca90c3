// A store that reuses the numbers of removed items, so that the numbers stay small and dense.
// Items are found by a key that also has a generation, so a stale key finds nothing, and the
// store's tag, so neither does the key of a store with another.

// The collector counts objects, pins, calls, types and plug-ins with one u32. Objects get half of
// that range, and the stores of the other four share the rest.
const max_slots = 1 << 29

// A slot that reaches this generation isn't used again, since starting over would revive old keys.
const worn_out = u32.max_value()

pub data SlotKey { tag: u32, number: u32, generation: u32 }

type Slot<T: Owned> { generation: u32, item: T? }

pub type Slots<T: Owned> {
  pub readonly tag: u32,
  slots: List<Slot<T>>,
  vacant: List<u32>,
  pub readonly size: Size,
}
  // A new item can't land on top of another.
  claim every number in @vacant { number < @slots.size and @slots[number].item is none }
  claim every later in 0..@vacant.size {
    every earlier in 0..later { @vacant[earlier] != @vacant[later] }
  }

pub fn Slots.new(tag: u32) -> Slots<T> {
  claim every key: SlotKey { result.get(key) is none }

  Slots { tag, slots: [], vacant: [], size: 0 }
}

// Every item's number is below this.
pub fn Slots.number_limit(self) -> Size { @slots.size }

pub fn Slots.has_room(self, count: Size) -> Bool { count <= @vacant.size + max_slots - @slots.size }

pub fn Slots.insert(edit self, take item: T) -> SlotKey {
  require @has_room(1)
  claim (old self).get(result) is none and identical(@get(result), some(old item))
  claim every key: SlotKey { key == result or identical(@get(key), (old self).get(key)) }
  claim every key: SlotKey {
    if (old self).is_stale(key) { @is_stale(key) }
  }

  number = @vacant.pop() else {
    @slots.push(Slot { generation: 0, item: none })
    u32(@slots.size - 1)
  }

  @slots[number].item = item
  @size += 1
  @key_at(number)
}

pub fn Slots.get(self, key: SlotKey) -> edit T? {
  edit slot = try @slots.get(key.number)
  if key.tag == @tag and slot.generation == key.generation { try slot.item } else { none }
}

// Returns the item that has this number now. The caller has to know that there is one.
pub fn Slots.at(self, number: u32) -> edit T {
  @slots[number].item else panic("a stored number outlived its item")
}

pub fn Slots.key_at(self, number: u32) -> SlotKey {
  SlotKey { tag: @tag, number, generation: @slots[number].generation }
}

pub fn Slots.remove(edit self, key: SlotKey) -> T? {
  claim identical(result, (old self).get(key)) and @get(key) is none
  claim if result is not none { @is_stale(key) }
  claim every number: u32 {
    @has_number(number)
      == ((old self).has_number(number) and (result is none or number != key.number))
  }

  claim every other: SlotKey {
    other == key or identical(@get(other), (old self).get(other))
  }

  claim every other: SlotKey {
    if (old self).is_stale(other) { @is_stale(other) }
  }

  edit slot = try @slots.get(key.number)
  if key.tag != @tag or slot.generation != key.generation { return none }
  item = try slot.item.take()
  slot.generation += 1
  if slot.generation != worn_out { @vacant.push(key.number) }
  @size -= 1
  item
}

// Visits the items in the order of their numbers.
pub fn Slots.each(self, visit: fn(SlotKey, T)) {
  for number, slot in @slots {
    if slot.item is some(item) {
      visit(SlotKey { tag: @tag, number: u32(number), generation: slot.generation }, item)
    }
  }
}

// Whether the key's item has been removed. No change makes a stale key fresh again.
pub spec fn Slots.is_stale(self, key: SlotKey) -> Bool {
  claim if result { @get(key) is none }

  key.number < @slots.size and key.generation < @slots[key.number].generation
}

// The item that has this number now, whatever its generation.
pub spec fn Slots.numbered(self, number: u32) -> T? {
  if number < @slots.size { @slots[number].item } else { none }
}

pub spec fn Slots.has_number(self, number: u32) -> Bool { @numbered(number) is not none }

// The key of the item that has this number now.
pub spec fn Slots.key_for(self, number: u32) -> SlotKey {
  claim result.number == number and identical(@get(result), @numbered(number))

  SlotKey { tag: @tag, number, generation: @slots.get(number)?.generation else 0 }
}

// A key that was stale still is, and so is that of any item that has gone since.
pub spec fn Slots.revives_none_of(self, before: Slots<T>) -> Bool {
  every key: SlotKey {
    if before.is_stale(key) or (before.get(key) is not none and @get(key) is none) {
      @is_stale(key)
    }
  }
}

// Every other key finds what it did before.
pub spec fn Slots.has_only_changed(self, before: Slots<T>, key: SlotKey) -> Bool {
  every other: SlotKey { other == key or identical(@get(other), before.get(other)) }
}
