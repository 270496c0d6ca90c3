// What a manifest's methods mean. Only claims use this.

part of unload

// The plug-in has a type of this name, with these fields and methods.
spec fn Graph.declares(self, id: PluginId, type_spec: TypeSpec) -> Bool {
  @plugins.get(id.key) is some(plugin)
    and plugin.types.get(type_spec.name) is some(type_id)
    and @types.get(type_id.key) is some(object_type)
    and object_type.plugin == id
    and object_type.field_names == type_spec.fields
    and object_type.methods == type_spec.methods
    and every position: Size {
      is_weak(object_type.weakness, position) == type_spec.marks_as_weak(position)
    }
}

spec fn TypeSpec.marks_as_weak(self, position: Size) -> Bool {
  if position < @fields.size { @weak_fields.has(@fields[position]) } else { @has_weak_extra_fields }
}

spec fn Graph.function_at(self, id: FunctionId) -> Function? {
  if @plugins.get(id.plugin.key) is some(plugin) { plugin.functions.get(id.position) } else { none }
}

spec fn Graph.type_of_object(self, object: ObjectId) -> Type? {
  if @objects.header(object.key) is some(header) {
    @types.numbered(header.type_number)
  } else {
    none
  }
}

// The borrower's manifest has a method that's `from` the lender.
spec fn Graph.borrows_from(self, borrower: PluginId, lender: PluginId) -> Bool {
  any key: SlotKey {
    @types.get(key) is some(object_type)
      and object_type.plugin == borrower
      and any method in object_type.methods { method.from == lender }
  }
}

// Dispatch has the methods of each type's manifest, and no others.
spec fn Graph.matches(self, dispatch: Dispatch) -> Bool {
  (every key: SlotKey {
    if @types.get(key) is some(object_type) {
      every method in object_type.methods {
        dispatch.target(key.number, method.name) is some(target)
          and @is_target(object_type.plugin, method, target)
      }
    }
  })
    and (every number: u32 {
      every name: Text {
        if dispatch.target(number, name) is not none {
          @types.numbered(number) is some(object_type)
            and any method in object_type.methods { method.name == name }
        }
      }
    })
}

// The target is the function that the method names, in its owner or in another that that imports.
spec fn Graph.is_target(self, owner: PluginId, method: Method, target: Target) -> Bool {
  target.plugin == (method.from else owner).key
    and @plugins.get(target.plugin) is some(plugin)
    and target.position < plugin.functions.size
    and plugin.functions[target.position].name == method.function
    and if method.from is some(lender) {
      lender != owner and @plugins.get(owner.key) is some(borrower) and borrower.imports.has(lender)
    }
}

spec fn Runtime.has_no_stale_target(self) -> Bool {
  every site: SlotKey {
    every number: u32 {
      every target: Target {
        if @dispatch.has_cached(site, number, target) {
          @graph.types.has_number(number) and @graph.plugins.get(target.plugin) is not none
        }
      }
    }
  }
}
