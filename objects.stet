// Objects, and the places that hold them: fields, globals and the host's pins.

part of unload

type Pin { label: Text, object: u32 }

// Makes an object whose fields are empty. It has its type's fields, and then `extra_fields` more,
// as an array would. The next collection frees it unless something holds it by then.
pub fn Runtime.allocate(
  edit self,
  type_id: TypeId,
  value: Int = 0,
  extra_fields: Size = 0,
) -> ObjectId fails Problem {
  claim if @is_foreign(type_id.key) { fails :foreign_id }
  claim if succeeds {
    @is_allocated(result)
      and identical(@graph.type_of_object(result), @graph.types.get(type_id.key))
  }

  claim if succeeds {
    @graph.objects.value_of(result.key.number) == value
      and every reference in @graph.objects.references(result.key.number) { reference == no_object }
  }

  claim every other: ObjectId {
    if (old self).is_allocated(other) {
      @graph.objects.has_same_object(old @graph.objects, other.key.number)
    }
  }

  field_count = @object_type(type_id).field_names.size + extra_fields
  key = @graph.objects.allocate(type_id.key.number, field_count, value) else fail :full
  ObjectId { key }
}

pub fn Runtime.is_allocated(self, object: ObjectId) -> Bool {
  claim if @is_foreign(object.key) { not result }

  @graph.objects.header(object.key) is not none
}

pub fn Runtime.type_of(self, object: ObjectId) -> TypeId fails Problem {
  claim if @is_foreign(object.key) { fails :foreign_id }
  claim succeeds == @is_allocated(object)

  TypeId { key: @graph.types.key_at(@header(object).type_number) }
}

// Each object carries one number for the host's own use.
pub fn Runtime.value(self, object: ObjectId) -> Int fails Problem {
  claim if @is_foreign(object.key) { fails :foreign_id }
  claim succeeds == @is_allocated(object)
  claim if succeeds { @graph.objects.value_of(object.key.number) == result }

  _ = @header(object)
  @graph.objects.value_at(object.key.number)
}

pub fn Runtime.set_value(edit self, object: ObjectId, value: Int) fails Problem {
  claim if @is_foreign(object.key) { fails :foreign_id }
  claim succeeds == (old self).is_allocated(object)
  claim if succeeds {
    @graph.objects.has_set_value(old @graph.objects, object.key.number, value)
  }

  _ = @header(object)
  @graph.objects.value_at(object.key.number) = value
}

pub fn Runtime.field_count(self, object: ObjectId) -> Size fails Problem {
  claim if @is_foreign(object.key) { fails :foreign_id }
  claim succeeds == @is_allocated(object)

  @header(object).field_count
}

pub fn Runtime.field(self, object: ObjectId, position: Int) -> ObjectId? fails Problem {
  claim if @is_foreign(object.key) { fails :foreign_id }
  claim succeeds == @has_field(object, position)
  claim if succeeds {
    @is_id_of(result, @graph.objects.references(object.key.number)[position])
  }

  @object_in(@graph.objects.fields_of(@header(object)), position)
}

pub fn Runtime.set_field(edit self, object: ObjectId, position: Int, target: ObjectId?)
    fails Problem {
  claim if @is_foreign(object.key) or @is_foreign(target?.key) { fails }
  claim succeeds == ((old self).has_field(object, position) and (old self).can_store(target))
  claim if succeeds {
    number = object.key.number
    has_stored(
      @graph.objects.references(number),
      (old @graph.objects).references(number),
      position,
      target,
    )
  }

  header = @header(object)
  reference = @reference_to(target)
  if not 0 <= position < header.field_count { fail :out_of_range(position) }
  @graph.objects.set_field(header, position, reference)
}

pub fn Runtime.global(self, plugin: PluginId, position: Int) -> ObjectId? fails Problem {
  claim if @is_foreign(plugin.key) { fails :foreign_id }
  claim succeeds == @has_global(plugin, position)
  claim if succeeds and @graph.plugins.get(plugin.key) is some(owner) {
    @is_id_of(result, owner.globals[position])
  }

  @object_in(@plugin(plugin).globals, position)
}

pub fn Runtime.set_global(edit self, plugin: PluginId, position: Int, target: ObjectId?)
    fails Problem {
  claim if @is_foreign(plugin.key) or @is_foreign(target?.key) { fails }
  claim succeeds == ((old self).has_global(plugin, position) and (old self).can_store(target))
  claim @graph.plugins.has_only_changed(old @graph.plugins, plugin.key)
  claim if succeeds {
    (old @graph.plugins).get(plugin.key) is some(was)
      and @graph.plugins.get(plugin.key) is some(owner)
      and identical(owner, Plugin { ..was, globals: owner.globals })
      and has_stored(owner.globals, was.globals, position, target)
  }

  reference = @reference_to(target)
  store(edit @plugin(plugin).globals, position, reference)
}

// Keeps an object alive for the host until `unpin`. The label names the pin in holding paths.
pub fn Runtime.pin(edit self, label: Str, object: ObjectId) -> PinId fails Problem {
  claim if @is_foreign(object.key) { fails :foreign_id }
  claim succeeds == ((old self).is_allocated(object) and (old @graph.pins).has_room(1))
  claim if succeeds { @graph.pins.get(result.key)?.object == object.key.number }
  claim if succeeds { @graph.pins.has_only_changed(old @graph.pins, result.key) }

  _ = @header(object)
  if not @graph.pins.has_room(1) { fail :full }
  PinId { key: @graph.pins.insert(Pin { label, object: object.key.number }) }
}

pub fn Runtime.unpin(edit self, pin: PinId) fails Problem {
  claim if @is_foreign(pin.key) { fails :foreign_id }
  claim succeeds == ((old @graph.pins).get(pin.key) is not none)
  claim @graph.pins.get(pin.key) is none
  claim @graph.pins.has_only_changed(old @graph.pins, pin.key)

  if @graph.pins.remove(pin.key) is none { fail @problem_with(pin.key, :stale_pin) }
}

fn Runtime.header(self, object: ObjectId) -> Header fails Problem {
  @graph.objects.header(object.key) else fail @problem_with(object.key, :stale_object)
}

// A stored reference needs no generation, since its object lives for as long as its holder does.
fn Runtime.reference_to(self, target: ObjectId?) -> u32 fails Problem {
  object = target else return no_object
  _ = @header(object)
  object.key.number
}

fn Runtime.object_in(self, references: [u32], position: Int) -> ObjectId? fails Problem {
  reference = references.get(position) else fail :out_of_range(position)
  if reference == no_object { none } else { @object_at(reference) }
}

fn Runtime.object_at(self, number: u32) -> ObjectId {
  ObjectId { key: @graph.objects.key_at(number) }
}

fn store(edit references: [u32], position: Int, reference: u32) fails Problem {
  if not 0 <= position < references.size { fail :out_of_range(position) }
  references[position] = reference
}

spec fn Runtime.has_field(self, object: ObjectId, position: Int) -> Bool {
  @graph.objects.header(object.key) is some(header) and 0 <= position < header.field_count
}

spec fn Runtime.has_global(self, id: PluginId, position: Int) -> Bool {
  @graph.plugins.get(id.key) is some(plugin) and 0 <= position < plugin.globals.size
}

spec fn Runtime.can_store(self, target: ObjectId?) -> Bool {
  if target is some(object) { @is_allocated(object) } else { true }
}

spec fn Runtime.is_id_of(self, target: ObjectId?, reference: u32) -> Bool {
  @can_store(target) and reference == (target?.key.number else no_object)
}
