// What a collection does to each kind of thing. Only the claims on `collect` use this, and `before`
// is the runtime as that found it.

part of unload

spec fn Runtime.keeps_just_reachable_plugins(self, before: Runtime) -> Bool {
  every id: PluginId {
    @is_loaded(id) == (before.is_loaded(id) and before.graph.is_reachable(:plugin(id.key.number)))
  }
}

// A plug-in that stays keeps all of its code, globals and types, and one that goes leaves no type.
spec fn Runtime.keeps_whole_plugins(self, before: Runtime) -> Bool {
  (every id: PluginId {
    if @is_loaded(id) {
      identical(@graph.plugins.get(id.key), before.graph.plugins.get(id.key))
    }
  })
    and every key: SlotKey {
      if before.graph.types.get(key) is some(object_type) and @is_loaded(object_type.plugin) {
        identical(@graph.types.get(key), some(object_type))
      } else {
        @graph.types.get(key) is none
      }
    }
}

spec fn Runtime.keeps_just_reachable_objects(self, before: Runtime) -> Bool {
  every id: ObjectId {
    @is_allocated(id)
      == (before.is_allocated(id) and before.graph.is_reachable(:object(id.key.number)))
  }
}

// An object that stays keeps its type, its value and its fields, apart from emptying those that
// referred to what has gone. No strong field is emptied.
spec fn Runtime.keeps_whole_objects(self, before: Runtime) -> Bool {
  every id: ObjectId {
    if @is_allocated(id) {
      @graph.objects.has_swept_object(before.graph.objects, id.key.number)
        and @graph.keeps_strong_fields_of(before.graph, id.key.number)
    }
  }
}

// A table stays unless its plug-in goes, with just the entries whose keys stay.
spec fn Runtime.keeps_just_live_entries(self, before: Runtime) -> Bool {
  every key: SlotKey {
    if before.graph.tables.get(key) is some(was) and @can_be_inside(was.inside) {
      @graph.tables.get(key) is some(table)
        and identical(table, Table { ..was, entries: table.entries })
        and every number: u32 {
          table.entries.get(number)
            == if @graph.objects.is_live(number) { was.entries.get(number) } else { none }
        }
    } else {
      @graph.tables.get(key) is none
    }
  }
}

// The report lists just the versions that went, and the retired ones that stayed.
spec fn Report.lists_retired_versions(self, before: Runtime, after: Runtime) -> Bool {
  every id: PluginId {
    lists(@unloaded, id.key) == (before.is_loaded(id) and not after.is_loaded(id))
      and lists(@lingering, id.key) == after.graph.is_retired(id.key)
  }
}
