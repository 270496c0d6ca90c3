// Tables, which map key objects to value objects and hold no key.

part of unload

// The keys and the values are the numbers of objects. They need no generations, since the
// collection that frees a key removes its entry, and a value lives for as long as its entry does.
type Table { label: Text, inside: PluginId?, entries: Map<u32, u32> = Map() }

pub data Entry { key: ObjectId, value: ObjectId }

// Makes an empty table. One that's `inside` a plug-in doesn't hold it, and is freed with it. Any
// other lasts until it's removed. The label names the table in holding paths.
pub fn Runtime.add_table(edit self, label: Str, inside: PluginId? = none) -> TableId fails Problem {
  if inside is some(plugin) { _ = @plugin(plugin) }
  if not @graph.tables.has_room(1) { fail :full }
  TableId { key: @graph.tables.insert(Table { label, inside }) }
}

pub fn Runtime.remove_table(edit self, id: TableId) fails Problem {
  if @graph.tables.remove(id.key) is none { fail @problem_with(id.key, :stale_table) }
}

// Gives the key this value, in place of any that it had. The entry holds the value for as long as
// the key is reachable and the table stays.
pub fn Runtime.put_entry(edit self, id: TableId, key: ObjectId, value: ObjectId) fails Problem {
  _ = @header(key)
  _ = @header(value)
  @table(id).entries[key.key.number] = value.key.number
}

// Returns the key's value, or none if it has no entry.
pub fn Runtime.entry(self, id: TableId, key: ObjectId) -> ObjectId? fails Problem {
  _ = @header(key)
  @object_at(try @table(id).entries.get(key.key.number))
}

// Does nothing if the key has no entry.
pub fn Runtime.remove_entry(edit self, id: TableId, key: ObjectId) fails Problem {
  _ = @header(key)
  @table(id).entries.swap_remove(key.key.number)
}

pub fn Runtime.entry_count(self, id: TableId) -> Size fails Problem { @table(id).entries.size }

// The entries come in no particular order, but the same calls give the same one.
pub fn Runtime.entries(self, id: TableId) -> List<Entry> fails Problem {
  @table(id).entries.map((key, value) => Entry { key: @object_at(key), value: @object_at(value) })
}

fn Runtime.table(self, id: TableId) -> edit Table fails Problem {
  @graph.tables.get(id.key) else fail @problem_with(id.key, :stale_table)
}
