// The collector. It makes one pass from the roots, reads the holding paths from what that noted,
// and then frees whatever it didn't reach.

part of unload

// Frees the objects that nothing holds, and unloads the retired plug-ins that nothing holds.
// Nothing is ever freed at any other time.
pub fn Runtime.collect(edit self) -> Report {
  spec before = old @graph

  // A plug-in stays exactly if it can be reached, and the report says which retired ones did.
  claim every id: PluginId {
    @is_loaded(id) == ((old self).is_loaded(id) and before.is_reachable(:plugin(id.key.number)))
  }

  claim every id: PluginId {
    lists(result.unloaded, id.key) == ((old self).is_loaded(id) and not @is_loaded(id))
      and lists(result.lingering, id.key) == @graph.is_retired(id.key)
  }

  // A plug-in that stays keeps all of its code, globals and types, and one that goes leaves no
  // type.
  claim every id: PluginId {
    if @is_loaded(id) {
      identical(@graph.plugins.get(id.key), before.plugins.get(id.key))
    }
  }

  claim every key: SlotKey {
    if before.types.get(key) is some(object_type) and @is_loaded(object_type.plugin) {
      identical(@graph.types.get(key), some(object_type))
    } else {
      @graph.types.get(key) is none
    }
  }

  // An object stays exactly if it can be reached, and keeps its type, its value and its fields,
  // apart from emptying those that referred to what has gone.
  claim every id: ObjectId {
    @is_allocated(id)
      == ((old self).is_allocated(id) and before.is_reachable(:object(id.key.number)))
  }

  claim every id: ObjectId {
    if @is_allocated(id) {
      @graph.objects.has_swept_object(before.objects, id.key.number)
    }
  }

  // No strong field is emptied.
  claim every id: ObjectId {
    if @is_allocated(id) { @graph.keeps_strong_fields_of(before, id.key.number) }
  }

  // A table stays unless its plug-in goes, with just the entries whose keys stay.
  claim every key: SlotKey {
    if before.tables.get(key) is some(was) and @can_be_inside(was.inside) {
      @graph.tables.get(key) is some(table)
        and identical(table, Table { ..was, entries: table.entries })
        and every number: u32 {
          table.entries.get(number)
            == if @graph.objects.is_live(number) { was.entries.get(number) } else { none }
        }
    } else {
      @graph.tables.get(key) is none
    }
  }

  claim identical(@graph.pins, before.pins) and identical(@graph.calls, before.calls)

  // Each version that lingers has a holding path that's real, and as short as any.
  claim every id: PluginId {
    if result.holding_path(id) returns found {
      (found is not none) == @graph.is_retired(id.key)
        and if found is some(path) { before.is_shortest_path(path, id) }
    }
  }

  claim every id: PluginId {
    if @is_foreign(id.key) { not result.paths.endings.has(id) }
  }

  // No cached target is for a type that has gone, or points into a plug-in that has.
  claim @has_no_stale_target()

  // There's one pass over the heap, and nothing else reads a field from it.
  claim Graph.trace_from_roots.calls.size == 1
  claim never uses ObjectStore.evacuate except [Graph.trace_from_roots]
  claim never uses ObjectStore.fields_of except [ObjectStore.evacuate]

  var trace = @graph.roots()
  @graph.trace_from_roots(edit trace)
  spec queue = trace.queue
  proof search_finds_the_reachable(before, queue)
  proof reached_objects_are_live(before, queue)

  (lingering, unloaded) = @graph.retired_versions(trace)
  spec finished = trace
  emptied_fields = empty_weak_fields(edit trace.kept_fields, trace.weak_places, trace.objects)
  spec kept_fields = trace.kept_fields
  paths = @graph.paths_to(lingering, take trace.queue, trace.plugins, proof_only(before))
  objects_before = @graph.objects.size
  spec moved = @graph
  @graph.objects.keep_only(trace.objects, take trace.kept_fields)
  proof objects_are_swept(before, moved, @graph, finished, kept_fields)
  removed_entries = sweep_tables(edit @graph.tables, trace.plugins, trace.objects)
  cleared_targets = @graph.unload(unloaded, edit @dispatch)
  proof plugins_are_swept(before, @graph, finished, unloaded)
  proof tables_are_swept(before, @graph, finished)
  proof sweep_is_sound(before, @graph, queue)
  proof strong_fields_are_kept(before, @graph, queue)
  proof methods_match_after_sweep(before, @graph, old @dispatch, @dispatch, queue)
  proof no_target_is_stale(self)
  Report {
    unloaded,
    lingering,
    freed_objects: objects_before - @graph.objects.size,
    emptied_fields,
    removed_entries,
    cleared_targets,
    paths,
  }
}

// Returns the retired versions that were reached, and then those that weren't.
fn Graph.retired_versions(self, trace: Trace) -> (List<Version>, List<Version>) {
  claim every key: SlotKey {
    lists(result.0, key) == (@is_retired(key) and trace.plugins.has(key.number))
  }

  claim every key: SlotKey {
    lists(result.1, key) == (@is_retired(key) and not trace.plugins.has(key.number))
  }

  var reached = List<Version>(), unreached = List<Version>()
  @plugins.each((key, plugin) => {
    if plugin.is_retired {
      edit versions = if trace.plugins.has(key.number) { reached } else { unreached }
      versions.push(Version { id: PluginId { key }, name: plugin.name, version: plugin.version })
    }
  })

  (reached, unreached)
}

spec fn Graph.is_retired(self, key: SlotKey) -> Bool {
  @plugins.get(key) is some(plugin) and plugin.is_retired
}

spec fn lists(versions: [Version], key: SlotKey) -> Bool {
  any version in versions { version.id.key == key }
}
