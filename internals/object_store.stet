// The memory of the simulated heap. An object is a slot, which never moves, and a run of fields in
// one shared list. A field holds the number of another object's slot.

import bitset { BitSet }
import ./slots { SlotKey }

// What an empty field holds.
pub const no_object = u32.max_value()

// A slot that reaches this generation isn't used again, since starting over would revive old keys.
const worn_out = u32.max_value()

pub data Header { generation: u32, type_number: u32, first_field: u32, field_count: u32 }

pub type ObjectStore {
  // Every key has this, so no header needs it.
  pub readonly tag: u32,
  headers: List<Header> = [],
  // These are apart from the headers, since the collector has no need to read them.
  values: List<Int> = [],
  fields: List<u32> = [],
  vacant: BitSet = BitSet.new(),
  // No slot below this can be reused.
  search_from: Size = 0,
  pub readonly size: Size = 0,
  // Only tests lower these. They leave room in a u32 for the collector to number other things.
  max_objects: Size = 1 << 31,
  max_fields: Size = (1 << 32) - 1,
}
  claim @headers.size == @values.size <= @max_objects <= 1 << 31
  claim every number: Size {
    if @vacant.has(number) { number < @headers.size }
  }

pub fn ObjectStore.new(tag: u32) -> ObjectStore { ObjectStore { tag } }

// Returns none if the slots or the fields have run out.
pub fn ObjectStore.allocate(edit self, type_number: u32, field_count: Int, value: Int) -> SlotKey? {
  require field_count >= 0

  // The key is new, and no other object is replaced or brought back.
  claim if result is some(key) {
    (old self).header(key) is none and not (old self).is_stale(key)
  }

  claim if result is some(key) { @header(key)?.type_number == type_number }
  claim if result is some(key) {
    @has_its_fields(key.number)
      and every reference in @references(key.number) { reference == no_object }
  }

  claim every number: u32 {
    @is_live(number) == ((old self).is_live(number) or result?.number == number)
  }

  claim every number: u32 {
    if (old self).is_live(number) and (old self).has_its_fields(number) {
      @has_same_object(old self, number)
    }
  }

  claim every key: SlotKey { result == key or @header(key) == (old self).header(key) }
  claim every key: SlotKey {
    if (old self).is_stale(key) { @is_stale(key) }
  }

  if field_count > @max_fields - @fields.size { return none }
  number = try @claim_slot()
  edit header = @headers[number]
  header = Header {
    generation: header.generation + 1,
    type_number,
    first_field: u32(@fields.size),
    field_count: u32(field_count),
  }

  @values[number] = value
  @fields.grow_by(field_count, no_object)
  @size += 1
  SlotKey { tag: @tag, number, generation: header.generation }
}

fn ObjectStore.claim_slot(edit self) -> u32? {
  var from = @search_from
  while from < @headers.size {
    number = @vacant.first_from(from) else break
    from = number + 1
    if @headers[number].generation != worn_out {
      @search_from = from
      @vacant.remove(number)
      return u32(number)
    }
  }

  if @headers.size >= @max_objects { return none }
  @headers.push(Header { generation: 0, type_number: 0, first_field: 0, field_count: 0 })
  @values.push(0)
  @search_from = @headers.size
  u32(@headers.size - 1)
}

// Returns none if the key has another tag, or its object has been freed.
pub fn ObjectStore.header(self, key: SlotKey) -> Header? {
  if key.tag != @tag { return none }
  header = try @headers.get(key.number)
  if header.generation == key.generation and not @vacant.has(key.number) { header } else { none }
}

pub fn ObjectStore.key_at(self, number: u32) -> SlotKey {
  SlotKey { tag: @tag, number, generation: @headers[number].generation }
}

pub fn ObjectStore.type_at(self, number: u32) -> u32 { @headers[number].type_number }

// This is the only way to read a field. It doesn't lend them for editing, since a claim can't limit
// who calls a function that does.
pub fn ObjectStore.fields_of(self, header: Header) -> [u32] {
  @fields[header.first_field..Int(header.first_field) + header.field_count]
}

pub fn ObjectStore.set_field(edit self, header: Header, position: Int, reference: u32) {
  require 0 <= position < header.field_count

  @fields[header.first_field + position] = reference
}

pub fn ObjectStore.value_at(self, number: u32) -> edit Int { @values[number] }

pub fn ObjectStore.prefetch_header(self, number: u32) { @headers.prefetch(number) }

// This reads the header, so prefetch that some time before.
pub fn ObjectStore.prefetch_fields(self, number: u32) {
  @fields.prefetch(@headers[number].first_field)
}

// A collection calls this once for each object that it reaches, and then calls `keep_only`. It
// copies the object's fields to the end of `kept_fields`, which leaves the gaps behind, and returns
// the new header. In between, the object's fields are only found in `kept_fields`.
pub fn ObjectStore.evacuate(edit self, number: u32, edit kept_fields: List<u32>) -> Header {
  claim @has_objects_of(old self) and @has_moved(old self, number, kept_fields)
  claim @slot(number) == result and (old kept_fields).is_prefix_of(kept_fields)
  claim result.first_field == old kept_fields.size
  claim kept_fields.size == result.first_field + result.field_count
  claim every other: u32 { other == number or @slot(other) == (old self).slot(other) }

  header = @headers[number]
  moved = Header { ..header, first_field: u32(kept_fields.size) }
  kept_fields.extend(@fields_of(header))
  @headers[number] = moved
  moved
}

// Frees every object that wasn't reached. Only bits change, so a dead object is never read.
pub fn ObjectStore.keep_only(edit self, reached: BitSet, take kept_fields: List<u32>) {
  claim @has_kept(old self, reached, kept_fields)
  claim every key: SlotKey {
    if (old self).header(key) is some(header) {
      if reached.has(key.number) { @header(key) == header } else { @is_stale(key) }
    }
  }

  @fields = kept_fields
  @vacant = reached.complement(@headers.size)
  @search_from = 0
  @size = reached.count()
}

// Whether the key's object has been freed.
spec fn ObjectStore.is_stale(self, key: SlotKey) -> Bool {
  claim if result { @header(key) is none }

  @headers.get(key.number) is some(header)
    and (key.generation < header.generation
      or (key.generation == header.generation and @vacant.has(key.number)))
}

// A key that was stale still is, and so is that of any object that has gone since.
pub spec fn ObjectStore.revives_none_of(self, before: ObjectStore) -> Bool {
  every key: SlotKey {
    if before.is_stale(key) or (before.header(key) is not none and @header(key) is none) {
      @is_stale(key)
    }
  }
}

pub spec fn ObjectStore.is_live(self, number: Int) -> Bool {
  0 <= number < @headers.size and not @vacant.has(number)
}

pub spec fn ObjectStore.has_its_fields(self, number: u32) -> Bool {
  @slot(number) is some(header) and header.first_field + header.field_count <= @fields.size
}

// Whether this slot has the generation, the type, the value and the fields that it had.
pub spec fn ObjectStore.has_same_object(self, before: ObjectStore, number: u32) -> Bool {
  @has_its_fields(number)
    and @slot(number)?.generation == before.slot(number)?.generation
    and @type_number(number) == before.type_number(number)
    and @values.get(number) == before.values.get(number)
    and @references(number) == before.references(number)
}

// The same, except that each field that referred to an object that has gone is empty.
pub spec fn ObjectStore.has_swept_object(self, before: ObjectStore, number: u32) -> Bool {
  @has_its_fields(number)
    and @slot(number)?.generation == before.slot(number)?.generation
    and @type_number(number) == before.type_number(number)
    and @values.get(number) == before.values.get(number)
    and @references(number).size == before.references(number).size
    and every position, was in before.references(number) {
      @references(number)[position] == if @is_live(was) { was } else { no_object }
    }
}

// Whether this is the store that `keep_only` makes of `before`.
pub spec fn ObjectStore.has_kept(
  self,
  before: ObjectStore,
  reached: BitSet,
  kept_fields: [u32],
) -> Bool {
  @headers == before.headers
    and @values == before.values
    and @fields == kept_fields
    and every number: u32 {
      @is_live(number) == (number < @headers.size and reached.has(number))
    }
}

pub spec fn ObjectStore.type_number(self, number: u32) -> u32? {
  if number < @headers.size { @headers[number].type_number } else { none }
}

pub spec fn ObjectStore.value_of(self, number: u32) -> Int? { @values.get(number) }

// Whether this slot has the value, and nothing else has changed.
pub spec fn ObjectStore.has_set_value(self, before: ObjectStore, number: u32, value: Int) -> Bool {
  identical(self, ObjectStore { ..before, values: @values }) and every other: u32 {
    @value_of(other) == if other == number { some(value) } else { before.value_of(other) }
  }
}

// What the fields of the object in this slot hold.
pub spec fn ObjectStore.references(self, number: u32) -> [u32] {
  if number < @headers.size { fields_in(@fields, @headers[number]) } else { [] }
}

pub spec fn fields_in(fields: [u32], header: Header) -> [u32] {
  end = header.first_field + header.field_count
  if end <= fields.size { fields[header.first_field..end] } else { [] }
}

// Whether nothing has changed but where some objects' fields start.
pub spec fn ObjectStore.has_objects_of(self, before: ObjectStore) -> Bool {
  @tag == before.tag
    and @headers.size == before.headers.size
    and @values == before.values
    and @fields == before.fields
    and identical(@vacant, before.vacant)
    and every number, header in @headers {
      header == Header { ..before.headers[number], first_field: header.first_field }
    }
}

pub spec fn ObjectStore.slot(self, number: u32) -> Header? { @headers.get(number) }

// Whether this object's header now finds its fields in `kept_fields`.
pub spec fn ObjectStore.has_moved(
  self,
  before: ObjectStore,
  number: u32,
  kept_fields: [u32],
) -> Bool {
  @slot(number) is some(header)
    and header.first_field + header.field_count <= kept_fields.size
    and fields_in(kept_fields, header) == before.references(number)
}
