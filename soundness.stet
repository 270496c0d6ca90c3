// What it means for nothing to dangle. Only claims use this. It asks nothing about reachability, so
// it doesn't share the collector's idea of what holds what.

part of unload

spec fn Graph.is_sound(self) -> Bool {
  (every key: SlotKey {
    if @pins.get(key) is some(pin) { @objects.is_live(pin.object) }
  })
    and (every key: SlotKey {
      if @calls.get(key) is some(call) { @can_run(call) }
    })
    and (every number: u32 {
      if @objects.is_live(number) { @can_read(number) }
    })
    and @owns_its_types()
    and (every key: SlotKey {
      if @plugins.get(key) is some(plugin) { @is_whole(plugin) }
    })
    and (every key: SlotKey {
      if @tables.get(key) is some(table) { @can_look_in(table) }
    })
}

// Each type and its plug-in name each other.
spec fn Graph.owns_its_types(self) -> Bool {
  (every key: SlotKey {
    if @types.get(key) is some(object_type) {
      @plugins.get(object_type.plugin.key) is some(plugin)
        and plugin.types.get(object_type.name) == TypeId { key }
    }
  })
    and (every key: SlotKey {
      if @plugins.get(key) is some(plugin) {
        every _, id in plugin.types {
          @types.get(id.key) is some(object_type) and object_type.plugin.key == key
        }
      }
    })
}

spec fn Graph.can_run(self, call: Call) -> Bool {
  @plugins.get(call.function.plugin.key) is not none
    and (call.receiver == no_object or @objects.is_live(call.receiver))
    and can_follow(@objects, call.locals)
}

spec fn Graph.can_read(self, object: u32) -> Bool {
  @objects.has_its_fields(object)
    and @objects.type_number(object) is some(number)
    and @types.has_number(number)
    and can_follow(@objects, @objects.references(object))
}

spec fn Graph.is_whole(self, plugin: Plugin) -> Bool {
  (every id in plugin.imports { @plugins.get(id.key) is not none })
    and can_follow(@objects, plugin.globals)
}

spec fn Graph.can_look_in(self, table: Table) -> Bool {
  (if table.inside is some(plugin) { @plugins.get(plugin.key) is not none })
    and every key, value in table.entries { @objects.is_live(key) and @objects.is_live(value) }
}

spec fn can_follow(objects: ObjectStore, references: [u32]) -> Bool {
  every reference in references { reference == no_object or objects.is_live(reference) }
}

// `current` has each plug-in that isn't retired, under its own name, and nothing else.
spec fn Graph.lists_current_versions(self) -> Bool {
  (every name, id in @current {
    @plugins.get(id.key) is some(plugin) and plugin.name == name and not plugin.is_retired
  })
    and (every key: SlotKey {
      if @plugins.get(key) is some(plugin) and not plugin.is_retired {
        @current.get(plugin.name) == PluginId { key }
      }
    })
}
