// Tables, which map key objects to value objects and hold no key.

part of unload

// The keys and the values are the numbers of objects. They need no generations, since the
// collection that frees a key removes its entry, and a value lives for as long as its entry does.
type Table { label: Text, inside: PluginId?, entries: Map<u32, u32> = Map() }

pub data Entry { key: ObjectId, value: ObjectId }

// Makes an empty table. One that's `inside` a plug-in doesn't hold it, and is freed with it. Any
// other lasts until it's removed. The label names the table in holding paths.
pub fn Runtime.add_table(edit self, label: Str, inside: PluginId? = none) -> TableId fails Problem {
  claim if @is_foreign(inside?.key) { fails :foreign_id }
  claim succeeds == ((old self).can_be_inside(inside) and (old @graph.tables).has_room(1))
  claim if succeeds {
    (old @graph.tables).get(result.key) is none
      and @graph.tables.get(result.key) is some(table)
      and table.label == label
      and table.inside == inside
      and table.entries.is_empty()
  }

  claim if succeeds {
    @graph.tables.has_only_changed(old @graph.tables, result.key)
  }

  if inside is some(plugin) { _ = @plugin(plugin) }
  if not @graph.tables.has_room(1) { fail :full }
  TableId { key: @graph.tables.insert(Table { label, inside }) }
}

pub fn Runtime.remove_table(edit self, id: TableId) fails Problem {
  claim if @is_foreign(id.key) { fails :foreign_id }
  claim succeeds == (old self).has_table(id)
  claim not @has_table(id) and @graph.tables.has_only_changed(old @graph.tables, id.key)

  if @graph.tables.remove(id.key) is none { fail @problem_with(id.key, :stale_table) }
}

// Gives the key this value, in place of any that it had. The entry holds the value for as long as
// the key is reachable and the table stays.
pub fn Runtime.put_entry(edit self, id: TableId, key: ObjectId, value: ObjectId) fails Problem {
  claim if @is_foreign(id.key) or @is_foreign(key.key) or @is_foreign(value.key) { fails }
  claim succeeds
    == ((old self).has_table(id)
      and (old self).is_allocated(key)
      and (old self).is_allocated(value))
  claim if succeeds { @graph.has_set_entry(old @graph, id, key, value) }

  _ = @header(key)
  _ = @header(value)
  @table(id).entries[key.key.number] = value.key.number
}

// Returns the key's value, or none if it has no entry.
pub fn Runtime.entry(self, id: TableId, key: ObjectId) -> ObjectId? fails Problem {
  claim if @is_foreign(id.key) or @is_foreign(key.key) { fails }
  claim succeeds == (@has_table(id) and @is_allocated(key))
  claim if succeeds and @graph.tables.get(id.key) is some(table) {
    @can_store(result) and result?.key.number == table.entries.get(key.key.number)
  }

  _ = @header(key)
  @object_at(try @table(id).entries.get(key.key.number))
}

// Does nothing if the key has no entry.
pub fn Runtime.remove_entry(edit self, id: TableId, key: ObjectId) fails Problem {
  claim if @is_foreign(id.key) or @is_foreign(key.key) { fails }
  claim succeeds == ((old self).has_table(id) and (old self).is_allocated(key))
  claim if succeeds { @graph.has_set_entry(old @graph, id, key, none) }

  _ = @header(key)
  @table(id).entries.swap_remove(key.key.number)
}

pub fn Runtime.entry_count(self, id: TableId) -> Size fails Problem {
  claim if @is_foreign(id.key) { fails :foreign_id }
  claim succeeds == @has_table(id)
  claim if succeeds and @graph.tables.get(id.key) is some(table) { result == table.entries.size }

  @table(id).entries.size
}

// The entries come in no particular order, but the same calls give the same one.
pub fn Runtime.entries(self, id: TableId) -> List<Entry> fails Problem {
  claim if @is_foreign(id.key) { fails :foreign_id }
  claim succeeds == @has_table(id)
  claim if succeeds and @graph.tables.get(id.key) is some(table) {
    result.size == table.entries.size and every at, entry in result {
      @is_allocated(entry.key)
        and @is_allocated(entry.value)
        and entry.key.key.number == table.entries.keys()[at]
        and table.entries.get(entry.key.key.number) == entry.value.key.number
    }
  }

  @table(id).entries.map((key, value) => Entry { key: @object_at(key), value: @object_at(value) })
}

fn Runtime.table(self, id: TableId) -> edit Table fails Problem {
  @graph.tables.get(id.key) else fail @problem_with(id.key, :stale_table)
}

spec fn Runtime.has_table(self, id: TableId) -> Bool { @graph.tables.get(id.key) is not none }

spec fn Runtime.can_be_inside(self, inside: PluginId?) -> Bool {
  if inside is some(plugin) { @is_loaded(plugin) } else { true }
}
