// What a call may not change. Only claims use this. The functions are `internal` because
// `stet check` reports a private one as unused if only a `claim every pub method` names it.

part of unload

// The id of what has been freed stays stale, and any other names the same thing as before.
internal spec fn Graph.keeps_ids_of(self, before: Graph) -> Bool {
  @plugins.revives_none_of(before.plugins)
    and @types.revives_none_of(before.types)
    and @objects.revives_none_of(before.objects)
    and @pins.revives_none_of(before.pins)
    and @calls.revives_none_of(before.calls)
    and @tables.revives_none_of(before.tables)
    and (every key: SlotKey {
      if before.types.get(key) is some(was) and @types.get(key) is some(object_type) {
        identical(object_type, was)
      }
    })
    and every key: SlotKey {
      if before.objects.header(key) is some(was) and @objects.header(key) is some(header) {
        header.type_number == was.type_number
      }
    }
}

// Each plug-in is still loaded, with the same functions.
internal spec fn Graph.keeps_plugins_of(self, before: Graph) -> Bool {
  every key: SlotKey {
    if before.plugins.get(key) is some(was) {
      @plugins.get(key) is some(plugin) and plugin.functions == was.functions
    }
  }
}

internal spec fn Graph.keeps_imports_of(self, before: Graph) -> Bool {
  every key: SlotKey {
    if before.plugins.get(key) is some(was) {
      @plugins.get(key) is some(plugin)
        and every imported in was.imports { plugin.imports.has(imported) }
    }
  }
}

internal spec fn Graph.keeps_objects_of(self, before: Graph) -> Bool {
  every key: SlotKey {
    if before.objects.header(key) is not none { @objects.header(key) is not none }
  }
}

internal spec fn Graph.keeps_calls_of(self, before: Graph) -> Bool {
  every key: SlotKey {
    if before.calls.get(key) is some(was) {
      @calls.get(key) is some(call)
        and call.function == was.function
        and call.receiver == was.receiver
    }
  }
}

internal spec fn Graph.keeps_pins_of(self, before: Graph) -> Bool {
  every key: SlotKey {
    if before.pins.get(key) is some(was) { @pins.get(key) == was }
  }
}

spec fn Graph.keeps_strong_fields_of(self, before: Graph, object: u32) -> Bool {
  every position, was in before.objects.references(object) {
    if before.is_strong(object, position) { @objects.references(object).get(position) == was }
  }
}

// The plug-ins of this name have been retired, and only `added` is new.
spec fn Graph.has_replaced(self, before: Graph, name: Str, added: PluginId) -> Bool {
  before.plugins.get(added.key) is none and every key: SlotKey {
    if before.plugins.get(key) is some(was) {
      identical(
        @plugins.get(key),
        some(Plugin { ..was, is_retired: was.is_retired or was.name == name }),
      )
    } else {
      key == added.key or @plugins.get(key) is none
    }
  }
}

// The place at this position holds the target, and the others are as they were.
spec fn has_stored(references: [u32], before: [u32], position: Int, target: ObjectId?) -> Bool {
  references.size == before.size and every at, reference in references {
    reference == if at == position { target?.key.number else no_object } else { before[at] }
  }
}

// The key has this value in this table, or no entry, and all else in the tables is as it was.
spec fn Graph.has_set_entry(
  self,
  before: Graph,
  id: TableId,
  key: ObjectId,
  value: ObjectId?,
) -> Bool {
  @tables.has_only_changed(before.tables, id.key)
    and before.tables.get(id.key) is some(was)
    and @tables.get(id.key) is some(table)
    and identical(table, Table { ..was, entries: table.entries })
    and every number: u32 {
      table.entries.get(number)
        == if number == key.key.number { value?.key.number } else { was.entries.get(number) }
    }
}
