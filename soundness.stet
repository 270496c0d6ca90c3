// What it means for nothing to dangle. Only claims use this. It asks nothing about reachability, so
// it doesn't share the collector's idea of what holds what.

part of unload

spec fn Runtime.is_sound(self) -> Bool {
  @graph.pins.all(pin => @graph.objects.is_live(pin.object))
    and @graph.calls.all(
      call => @is_loaded(call.function.plugin)
        and @can_follow([call.receiver])
        and @can_follow(call.locals)
    )
    and @graph.objects.all(
      header => @graph.types.has_number(header.type_number)
        and @can_follow(@graph.objects.fields_of(header))
    )
    and @graph.types.all(entry => @is_loaded(entry.plugin))
    and @graph.plugins.all(plugin => @is_whole(plugin))
    and @graph.current.all((_, id) => @is_loaded(id))
    and @dispatch.all_cached(
      (number, target) => @graph.types.has_number(number)
        and @graph.plugins.get(target.plugin) is not none
    )
}

spec fn Runtime.is_whole(self, plugin: Plugin) -> Bool {
  plugin.types.all((_, id) => @graph.types.get(id.key) is not none)
    and plugin.imports.all(id => @is_loaded(id))
    and @can_follow(plugin.globals)
}

spec fn Runtime.can_follow(self, references: [u32]) -> Bool {
  every reference in references { reference == no_object or @graph.objects.is_live(reference) }
}

// `current` has each plug-in that isn't retired, under its own name, and nothing else.
spec fn Graph.lists_current_versions(self) -> Bool {
  (every name, id in @current {
    @plugins.get(id.key) is some(plugin) and plugin.name == name and not plugin.is_retired
  })
    and (every key: SlotKey {
      if @plugins.get(key) is some(plugin) and not plugin.is_retired {
        @current.get(plugin.name) == PluginId { key }
      }
    })
}
