// Call sites, which find a method by the receiver's type and cache what they find.

part of unload

// Makes a site that calls the method of this name. A site `inside` a plug-in's code is freed with
// that plug-in, and any other lasts until it's removed. Neither it nor its cache holds anything.
pub fn Runtime.add_call_site(edit self, method: Str, inside: PluginId? = none) -> CallSiteId
    fails Problem {
  claim if @is_foreign(inside?.key) { fails :foreign_id }
  claim if succeeds { @dispatch.method_at(result.key) == method }
  claim if succeeds and inside is some(plugin) { @is_loaded(plugin) }

  if inside is some(plugin) { _ = @plugin(plugin) }
  key = @dispatch.add_site(method, inside?.key.number) else fail :full
  CallSiteId { key }
}

pub fn Runtime.remove_call_site(edit self, site: CallSiteId) fails Problem {
  claim if @is_foreign(site.key) { fails :foreign_id }
  claim succeeds == ((old @dispatch).method_at(site.key) is not none)
  claim @dispatch.method_at(site.key) is none

  if not @dispatch.remove_site(site.key) { fail @problem_with(site.key, :stale_call_site) }
}

// Returns the function that this site calls for this receiver, to pass to `begin_call`.
pub fn Runtime.resolve(edit self, site: CallSiteId, receiver: ObjectId) -> FunctionId
    fails Problem {
  spec name = (old @dispatch).method_at(site.key)
  spec receiver_type = (old @graph).type_of_object(receiver)

  claim if @is_foreign(site.key) or @is_foreign(receiver.key) { fails }

  // It succeeds exactly if both ids are good, and the receiver's manifest gave it that method.
  claim succeeds
    == (receiver_type is some(object_type)
      and any method in object_type.methods { method.name == name })

  // The result is the function that the manifest names, and its plug-in is loaded.
  claim if succeeds and receiver_type is some(object_type) {
    every method in object_type.methods {
      if method.name == name {
        result.plugin == (method.from else object_type.plugin)
          and @graph.plugins.get(result.plugin.key) is some(plugin)
          and result.position < plugin.functions.size
          and plugin.functions[result.position].name == method.function
      }
    }
  }

  proof dispatch_answers_for(@graph, @dispatch, receiver)
  target = @dispatch.resolve(site.key, @header(receiver).type_number) else {
    method = @dispatch.method_at(site.key) else fail @problem_with(site.key, :stale_call_site)
    fail :unknown_name(method)
  }

  FunctionId { plugin: PluginId { key: target.plugin }, position: target.position }
}

// How many times `resolve` has had to fill a cache.
pub fn Runtime.cache_misses(self) -> Int { @dispatch.misses }
