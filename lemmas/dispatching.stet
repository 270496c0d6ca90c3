// Why the methods that Dispatch has go on matching the manifests as plug-ins come and go.

part of unload

proof fn methods_still_match(before: Graph, after: Graph, dispatch: Dispatch) {
  require before.matches(dispatch),
    after.keeps_plugins_of(before),
    after.keeps_imports_of(before),
    identical(after.types, before.types)
  claim after.matches(dispatch)
}

proof fn new_methods_match(
  before: Graph,
  after: Graph,
  was: Dispatch,
  dispatch: Dispatch,
  key: SlotKey,
  object_type: Type,
  targets: Map<Text, Target>,
) {
  require before.matches(was),
    after.keeps_plugins_of(before),
    after.keeps_imports_of(before),
    after.has_added_type(before, key, object_type)
  require every method in object_type.methods {
    targets.get(method.name) is some(target) and after.is_target(object_type.plugin, method, target)
  }

  require every name, _ in targets {
    any method in object_type.methods { method.name == name }
  }

  require every number: u32 {
    every name: Text {
      dispatch.target(number, name)
        == if number == key.number { targets.get(name) } else { was.target(number, name) }
    }
  }

  claim after.matches(dispatch)

  prove every number: u32 {
    if before.types.has_number(number) {
      identical(after.types.numbered(number), before.types.numbered(number))
    }
  } by {
    prove before.types.key_for(number) != key
      and after.types.get(before.types.key_for(number)) is not none
  }
}

// The types that were removed have no methods, and the others have those that they had.
spec fn has_cleared(
  was: Dispatch,
  dispatch: Dispatch,
  before: Slots<Type>,
  after: Slots<Type>,
) -> Bool {
  every number: u32 {
    every name: Text {
      dispatch.target(number, name)
        == if before.has_number(number) and not after.has_number(number) {
          none
        } else {
          was.target(number, name)
        }
    }
  }
}

proof fn methods_match_after_sweep(
  before: Graph,
  after: Graph,
  was: Dispatch,
  dispatch: Dispatch,
  queue: [Visit],
) {
  require before.matches(was), before.owns_its_types(), after.is_sound()
  require after.has_only_plugins_in(before, queue),
    has_cleared(was, dispatch, before.types, after.types)
  claim after.matches(dispatch)

  prove every key: SlotKey {
    if after.types.get(key) is some(object_type) {
      identical(before.types.get(key), some(object_type))
    }
  }

  prove every number: u32 {
    if after.types.has_number(number) {
      identical(after.types.numbered(number), before.types.numbered(number))
    }
  } by {
    prove before.types.get(after.types.key_for(number)) is not none
  }

  // A borrowed function stays for as long as its borrower, which imports it.
  prove every key: SlotKey {
    if after.types.get(key) is some(object_type) {
      every method in object_type.methods {
        dispatch.target(key.number, method.name) is some(target)
          and after.is_target(object_type.plugin, method, target)
      }
    }
  }
}

proof fn no_target_is_stale(runtime: Runtime) {
  claim runtime.has_no_stale_target()

  prove every number: u32 {
    every name: Text {
      if runtime.dispatch.target(number, name) is some(target) {
        runtime.graph.plugins.get(target.plugin) is not none
      }
    }
  } by {
    prove runtime.graph.types.get(runtime.graph.types.key_for(number)) is not none
  }
}

proof fn dispatch_answers_for(graph: Graph, dispatch: Dispatch, object: ObjectId) {
  require graph.matches(dispatch)
  claim if graph.objects.header(object.key) is some(header)
      and graph.types.numbered(header.type_number) is some(object_type) {
    every method in object_type.methods {
      dispatch.target(header.type_number, method.name) is some(target)
        and graph.is_target(object_type.plugin, method, target)
    }
  }

  if graph.objects.header(object.key) is some(header) {
    prove identical(
      graph.types.get(graph.types.key_for(header.type_number)),
      graph.types.numbered(header.type_number),
    )
  }
}

// No type was added, and the set has gained the numbers of just those that were removed.
spec fn notes_removals(
  before: Slots<Type>,
  after: Slots<Type>,
  noted: BitSet,
  numbers: BitSet,
) -> Bool {
  every number: u32 {
    (before.has_number(number) or not after.has_number(number))
      and numbers.has(number)
        == (noted.has(number) or (before.has_number(number) and not after.has_number(number)))
  }
}
