// The collector. It makes one pass from the roots, reads the holding paths from what that noted,
// and then frees whatever it didn't reach.

part of unload

// Frees the objects that nothing holds, and unloads the retired plug-ins that nothing holds.
// Nothing is ever freed at any other time.
pub fn Runtime.collect(edit self) -> Report {
  spec before = old @graph

  // What can be reached stays, and all else goes. collector/promises.stet spells these out.
  claim @keeps_just_reachable_plugins(old self)
  claim @keeps_whole_plugins(old self)
  claim @keeps_just_reachable_objects(old self)
  claim @keeps_whole_objects(old self)
  claim @keeps_just_live_entries(old self)
  claim result.lists_retired_versions(old self, self)
  claim identical(@graph.pins, before.pins) and identical(@graph.calls, before.calls)

  // Each version that lingers has a holding path that's real, and as short as any.
  claim every id: PluginId {
    if result.holding_path(id) returns found {
      (found is not none) == @graph.is_retired(id.key)
        and if found is some(path) { before.is_shortest_path(path, id) }
    }
  }

  claim every id: PluginId {
    if @is_foreign(id.key) { not result.paths.endings.has(id) }
  }

  // No cached target is for a type that has gone, or points into a plug-in that has.
  claim @has_no_stale_target()

  // There's one pass over the heap, and nothing else reads a field from it.
  claim Graph.trace_from_roots.calls.size == 1
  claim never uses ObjectStore.evacuate except [Graph.trace_from_roots]
  claim never uses ObjectStore.fields_of except [ObjectStore.evacuate]

  // Find all that can be reached.
  var trace = @graph.roots()
  @graph.trace_from_roots(edit trace)
  spec finished = trace
  spec queue = trace.queue
  proof search_finds_the_reachable(before, queue)
  proof reached_objects_are_live(before, queue)

  // Empty the weak fields that refer to anything else.
  emptied_fields = empty_weak_fields(edit trace.kept_fields, trace.weak_places, trace.objects)
  spec kept_fields = trace.kept_fields

  // Read the holding paths from the queue.
  (lingering, unloaded) = @graph.retired_versions(trace)
  paths = @graph.paths_to(lingering, take trace.queue, trace.plugins, proof_only(before))

  // Free the objects that weren't reached.
  objects_before = @graph.objects.size
  spec moved = @graph
  @graph.objects.keep_only(trace.objects, take trace.kept_fields)
  proof objects_are_swept(before, moved, @graph, finished, kept_fields)

  // Sweep the tables, and unload the plug-ins that weren't reached.
  removed_entries = sweep_tables(edit @graph.tables, trace.plugins, trace.objects)
  cleared_targets = @graph.unload(unloaded, edit @dispatch)
  proof plugins_are_swept(before, @graph, finished, unloaded)
  proof tables_are_swept(before, @graph, finished)

  // Nothing that's left dangles, and each method still runs the right code.
  proof sweep_is_sound(before, @graph, queue)
  proof strong_fields_are_kept(before, @graph, queue)
  proof methods_match_after_sweep(before, @graph, old @dispatch, @dispatch, queue)
  proof no_target_is_stale(self)

  Report {
    unloaded,
    lingering,
    freed_objects: objects_before - @graph.objects.size,
    emptied_fields,
    removed_entries,
    cleared_targets,
    paths,
  }
}

// Returns the retired versions that were reached, and then those that weren't.
fn Graph.retired_versions(self, trace: Trace) -> (List<Version>, List<Version>) {
  claim every key: SlotKey {
    lists(result.0, key) == (@is_retired(key) and trace.plugins.has(key.number))
  }

  claim every key: SlotKey {
    lists(result.1, key) == (@is_retired(key) and not trace.plugins.has(key.number))
  }

  var reached = List<Version>(), unreached = List<Version>()
  @plugins.each((key, plugin) => {
    if plugin.is_retired {
      edit versions = if trace.plugins.has(key.number) { reached } else { unreached }
      versions.push(Version { id: PluginId { key }, name: plugin.name, version: plugin.version })
    }
  })

  (reached, unreached)
}

spec fn Graph.is_retired(self, key: SlotKey) -> Bool {
  @plugins.get(key) is some(plugin) and plugin.is_retired
}

spec fn lists(versions: [Version], key: SlotKey) -> Bool {
  any version in versions { version.id.key == key }
}
