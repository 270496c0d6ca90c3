// Tables, which map key objects to value objects and hold no key.

part of unload

type Table { label: Text, inside: PluginId? }

// Makes an empty table. One that's `inside` a plug-in doesn't hold it, and is freed with it. Any
// other lasts until it's removed. The label names the table in holding paths.
pub fn Runtime.add_table(edit self, label: Str, inside: PluginId? = none) -> TableId fails Problem {
  if inside is some(plugin) { _ = @plugin(plugin) }
  if not @graph.tables.has_room(1) { fail :full }
  TableId { key: @graph.tables.insert(Table { label, inside }) }
}

pub fn Runtime.remove_table(edit self, id: TableId) fails Problem {
  if @graph.tables.remove(id.key) is none { fail @problem_with(id.key, :stale_table) }
}
