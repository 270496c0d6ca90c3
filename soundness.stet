// What it means for nothing to dangle. Only claims use this. It asks nothing about reachability, so
// it doesn't share the collector's idea of what holds what.

part of unload

spec fn Runtime.is_sound(self) -> Bool {
  @pins.all(pin => @objects.is_live(pin.object))
    and @calls.all(
      call => @is_loaded(call.function.plugin)
        and @can_follow([call.receiver])
        and @can_follow(call.locals)
    )
    and @objects.all(
      header => @types.has_number(header.type_number) and @can_follow(@objects.fields_of(header))
    )
    and @types.all(entry => @is_loaded(entry.plugin))
    and @plugins.all(plugin => @is_whole(plugin))
    and @current.all((_, id) => @is_loaded(id))
    and @dispatch.all_cached(
      (number, target) => @types.has_number(number) and @plugins.get(target.plugin) is not none
    )
}

spec fn Runtime.is_whole(self, plugin: Plugin) -> Bool {
  plugin.types.all((_, id) => @types.get(id.key) is not none)
    and plugin.imports.all(id => @is_loaded(id))
    and @can_follow(plugin.globals)
}

spec fn Runtime.can_follow(self, references: [u32]) -> Bool {
  every reference in references { reference == no_object or @objects.is_live(reference) }
}
