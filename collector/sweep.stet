// Clearing and freeing what the pass didn't reach.

part of unload

// Empties those of these fields whose objects weren't reached, and returns how many there were.
fn empty_weak_fields(edit fields: [u32], places: [u32], reached: BitSet) -> Int {
  claim has_emptied(old fields, fields, places, reached)

  var emptied = 0
  for place in places {
    if not reached.has(fields[place]) {
      fields[place] = no_object
      emptied += 1
    }
  }

  emptied
}

// Frees the tables of the plug-ins that weren't reached. From the others it removes the entries
// whose keys weren't, and returns how many those were.
fn sweep_tables(edit tables: Slots<Table>, plugins: Map<u32, u32>, objects: BitSet) -> Int {
  claim every key: SlotKey {
    has_swept((old tables).get(key), tables.get(key), plugins, objects)
  }

  claim tables.revives_none_of(old tables) and tables.tag == old tables.tag

  var removed = 0
  for number in 0..tables.number_limit() {
    invariant every other: SlotKey {
      if other.number < number {
        has_swept((old tables).get(other), tables.get(other), plugins, objects)
      } else {
        identical(tables.get(other), (old tables).get(other))
      }
    }

    key = tables.key_at(u32(number))
    edit table = tables.get(key) else continue
    if table.inside is some(plugin) and not plugins.has(plugin.key.number) {
      _ = tables.remove(key)
    } else {
      size_before = table.entries.size
      table.entries.retain((object, _) => objects.has(object))
      removed += size_before - table.entries.size
    }
  }

  removed
}

// A Plugin owns its code and globals, and a type is only ever removed along with it.
// Returns how many cached targets were cleared.
fn Graph.unload(edit self, versions: [Version], edit dispatch: Dispatch) -> Int {
  proved require @owns_its_types()
  claim @has_unloaded(old self, versions)
  claim has_cleared(old dispatch, dispatch, old @types, @types)
  claim @plugins.revives_none_of(old @plugins) and @types.revives_none_of(old @types)
  claim dispatch.keeps_sites_of(old dispatch)

  if versions.is_empty() { return 0 }
  var plugins = BitSet.new(), types = BitSet.new()
  for done, version in versions {
    invariant @has_unloaded(old self, versions[..done])
    invariant @plugins.revives_none_of(old @plugins) and @types.revives_none_of(old @types)
    invariant notes_removals(old @types, @types, BitSet.new(), types)

    plugin = @plugins.remove(version.id.key) else panic("a plug-in is unloaded only once")
    plugins.add(version.id.key.number)
    remove_types(edit @types, plugin, edit types)
  }

  dispatch.unload(plugins, types)
}

// Adds the numbers of the plug-in's types to `numbers`, so that their cached targets can be
// cleared.
fn remove_types(edit types: Slots<Type>, plugin: Plugin, edit numbers: BitSet) {
  proved require every _, id in plugin.types { types.get(id.key) is not none }
  claim every key: SlotKey {
    identical(
      types.get(key),
      if any _, id in plugin.types { id.key == key } { none } else { (old types).get(key) },
    )
  }

  claim notes_removals(old types, types, old numbers, numbers) and types.revives_none_of(old types)

  for _, type_id in plugin.types {
    invariant every key: SlotKey {
      identical(
        types.get(key),
        if any name, id in plugin.types { id.key == key and not _rest.has(name) } {
          none
        } else {
          (old types).get(key)
        },
      )
    }

    prove types.has_number(type_id.key.number) == (types.get(type_id.key) is not none) by {
      prove identical(
        types.get(types.key_for(type_id.key.number)),
        types.numbered(type_id.key.number),
      )
    }

    _ = types.remove(type_id.key)
    numbers.add(type_id.key.number)
  }
}
