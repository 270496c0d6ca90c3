// Call sites, which find a method by the receiver's type and cache what they find.

part of unload

// Makes a site that calls the method of this name. A site `inside` a plug-in's code is freed with
// that plug-in, and any other lasts until it's removed. Neither it nor its cache holds anything.
pub fn Runtime.add_call_site(edit self, method: Str, inside: PluginId? = none) -> CallSiteId
    fails Problem {
  if inside is some(plugin) { _ = @plugin(plugin) }
  key = @dispatch.add_site(method, inside?.key.number) else fail :full
  CallSiteId { key }
}

pub fn Runtime.remove_call_site(edit self, site: CallSiteId) fails Problem {
  if not @dispatch.remove_site(site.key) { fail :stale_call_site }
}

// Returns the function that this site calls for this receiver, to pass to `begin_call`.
pub fn Runtime.resolve(edit self, site: CallSiteId, receiver: ObjectId) -> FunctionId
    fails Problem {
  target = @dispatch.resolve(site.key, @header(receiver).type_number) else {
    method = @dispatch.method_at(site.key) else fail :stale_call_site
    fail :unknown_name(method)
  }

  FunctionId { plugin: PluginId { key: target.plugin }, position: target.position }
}

// How many times `resolve` has had to fill a cache.
pub fn Runtime.cache_misses(self) -> Int { @dispatch.misses }
