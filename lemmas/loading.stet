// Why loading a plug-in keeps the runtime's claims.

part of unload

// The type has been added under this key and listed in its plug-in, and nothing else has changed.
spec fn Graph.has_added_type(self, before: Graph, key: SlotKey, object_type: Type) -> Bool {
  identical(self, Graph { ..before, plugins: @plugins, types: @types })
    and before.types.get(key) is none
    and not before.types.has_number(key.number)
    and identical(@types.get(key), some(object_type))
    and (every other: SlotKey {
      other == key or identical(@types.get(other), before.types.get(other))
    })
    and (every number: u32 {
      if before.types.has_number(number) { @types.has_number(number) }
    })
    and (every other: SlotKey {
      other == object_type.plugin.key or identical(@plugins.get(other), before.plugins.get(other))
    })
    and before.plugins.get(object_type.plugin.key) is some(was)
    and @plugins.get(object_type.plugin.key) is some(plugin)
    and identical(plugin, Plugin { ..was, types: plugin.types })
    and every name: Text {
      plugin.types.get(name)
        == if name == object_type.name { some(TypeId { key }) } else { was.types.get(name) }
    }
}

proof fn adding_a_type_is_sound(before: Graph, after: Graph, key: SlotKey, object_type: Type) {
  require before.is_sound(),
    before.lists_current_versions(),
    after.has_added_type(before, key, object_type)
  require before.plugins.get(object_type.plugin.key) is some(plugin)
    and not plugin.types.has(object_type.name)
  claim after.is_sound() and after.lists_current_versions()

  prove after.owns_its_types()
}

spec fn are_positions_of(positions: Map<Text, u32>, functions: [Function]) -> Bool {
  every name, position in positions {
    position < functions.size and functions[position].name == name
  }
}

// No two of the methods have one name, and they only borrow from these imports.
spec fn are_checked(methods: [Method], imports: Set<PluginId>) -> Bool {
  (every method in methods {
    if method.from is some(lender) { imports.has(lender) }
  })
    and every later in 0..methods.size {
      every earlier in 0..later { methods[earlier].name != methods[later].name }
    }
}

spec fn Graph.can_add(self, id: PluginId, types: [TypeSpec]) -> Bool {
  @plugins.get(id.key) is some(plugin) and not plugin.imports.has(id) and every type_spec in types {
    not plugin.types.has(type_spec.name) and are_checked(type_spec.methods, plugin.imports)
  }
}

spec fn Graph.has_only_added_to(self, before: Graph) -> Bool {
  @keeps_plugins_of(before)
    and @keeps_imports_of(before)
    and @plugins.revives_none_of(before.plugins)
    and @types.revives_none_of(before.types)
    and every key: SlotKey {
      if before.types.get(key) is some(object_type) {
        identical(@types.get(key), some(object_type))
      }
    }
}

spec fn Graph.has_changed_only_types_of(self, before: Graph, id: PluginId) -> Bool {
  @plugins.has_only_changed(before.plugins, id.key)
    and before.plugins.get(id.key) is some(was)
    and @plugins.get(id.key) is some(plugin)
    and identical(plugin, Plugin { ..was, types: plugin.types })
}
