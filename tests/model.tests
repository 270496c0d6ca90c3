// A plain version of the collector, written from the spec. It lists every reference, finds
// distances by repeating until nothing changes, and has no caches and no numbers to reuse. It uses
// the package's ids as names, and calls none of its code.

import unload {
  CallId, CallSiteId, Function, FunctionId, Holder, Link, ObjectId, PinId, PluginId, Step, TableId,
  TypeId, TypeSpec, Version,
}

pub data Plugin {
  name: Text,
  is_retired: Bool,
  imports: List<PluginId>,
  globals: List<ObjectId?>,
  functions: Map<FunctionId, Function>,
}

pub data Type { plugin: PluginId, declared: TypeSpec, methods: Map<Text, FunctionId> }
pub data Object { type_id: TypeId, value: Int, fields: List<ObjectId?> }
pub data Call { plugin: PluginId, receiver: ObjectId?, locals: List<ObjectId?> }
pub data Site { method: Text, inside: PluginId? }
pub data Table { inside: PluginId?, entries: Map<ObjectId, ObjectId> = Map() }
pub data Reference { from: Holder, link: Link, to: Holder }

pub data Model {
  plugins: Map<PluginId, Plugin> = Map(),
  types: Map<TypeId, Type> = Map(),
  objects: Map<ObjectId, Object> = Map(),
  pins: Map<PinId, ObjectId> = Map(),
  calls: Map<CallId, Call> = Map(),
  sites: Map<CallSiteId, Site> = Map(),
  tables: Map<TableId, Table> = Map(),
}

pub fn Model.function_named(self, plugin: PluginId, name: Str) -> FunctionId {
  for id, function in @plugins[plugin].functions {
    if function.name == name { return id }
  }

  panic("the plug-in has that function")
}

// The methods that would be left without their code if the lender went and the borrower stayed.
pub fn Model.borrowed_methods(self, borrower: PluginId, lender: PluginId) -> List<Text> {
  types = @types.values().filter(object_type => object_type.plugin == borrower)
  methods = types.flat_map(object_type => object_type.declared.methods)
  methods.filter(method => method.from == lender).map(method => method.name)
}

fn Model.is_weak(self, object: Object, position: Int) -> Bool {
  declared = @types[object.type_id].declared
  name = declared.fields.get(position) else return declared.has_weak_extra_fields
  declared.weak_fields.has(name)
}

pub fn Model.references(self) -> List<Reference> {
  var all = List<Reference>()
  for id, object in @pins {
    all.push(Reference { from: :pin(id), link: :pinned, to: :object(object) })
  }

  for id, object_type in @types {
    all.push(Reference {
      from: :object_type(id),
      link: :defined_by,
      to: :plugin(object_type.plugin),
    })
  }

  for id, call in @calls {
    all.push(Reference { from: :call(id), link: :running, to: :plugin(call.plugin) })
    add_places(edit all, :call(id), [call.receiver], _ => :receiver)
    add_places(edit all, :call(id), call.locals, position => :local(position))
  }

  for id, object in @objects {
    all.push(Reference { from: :object(id), link: :instance_of, to: :object_type(object.type_id) })
    strong = List.filled_by(object.fields.size, position => {
      if @is_weak(object, position) { none } else { object.fields[position] }
    })

    add_places(edit all, :object(id), strong, position => :field(position))
  }

  for id, plugin in @plugins {
    add_places(edit all, :plugin(id), plugin.globals, position => :global(position))
    for other in plugin.imports {
      all.push(Reference { from: :plugin(id), link: :imports, to: :plugin(other) })
    }
  }

  all
}

fn add_places(edit all: List<Reference>, from: Holder, places: [ObjectId?], link: fn(Int) -> Link) {
  for position, place in places {
    if place is some(object) {
      all.push(Reference { from, link: link(position), to: :object(object) })
    }
  }
}

// The entries that hold their values if these things are at these distances. Each is a reference
// from the farther of its key and its table's plug-in, and on a tie from both.
pub fn Model.entry_references(self, distances: Map<Holder, Int>) -> List<Reference> {
  var all = List<Reference>()
  for id, table in @tables {
    for key, value in table.entries {
      var needed: List<Holder> = [:object(key)]
      if table.inside is some(plugin) { needed.push(:plugin(plugin)) }
      if not needed.all(thing => distances.has(thing)) { continue }
      for from in needed {
        if needed.all(other => distances[other] <= distances[from]) {
          all.push(Reference { from, link: :entry(id), to: :object(value) })
        }
      }
    }
  }

  all
}

// Returns how many steps each thing is from the nearest root. What can't be reached is left out.
pub fn Model.distances(self) -> Map<Holder, Int> {
  var distances = Map<Holder, Int>()
  for id, _ in @pins { distances[:pin(id)] = 0 }
  for id, _ in @calls { distances[:call(id)] = 0 }
  for id, plugin in @plugins {
    if not plugin.is_retired { distances[:plugin(id)] = 0 }
  }

  references = @references()
  loop {
    var has_changed = false
    so_far = copy distances
    for reference in references + @entry_references(so_far) {
      distance = so_far.get(reference.from) else continue
      if distances.get(reference.to) is some(known) and known <= distance + 1 { continue }
      distances[reference.to] = distance + 1
      has_changed = true
    }

    if not has_changed { return distances }
  }
}

pub data Cleared { fields: Int = 0, entries: Int = 0 }

pub fn Model.collect(edit self) -> Cleared {
  reached = @distances()
  var cleared = Cleared {}
  @objects.retain((id, _) => reached.has(:object(id)))
  for _, edit object in @objects {
    for edit field in object.fields {
      if field is some(target) and not reached.has(:object(target)) {
        field = none
        cleared.fields += 1
      }
    }
  }

  @plugins.retain((id, _) => reached.has(:plugin(id)))
  @types.retain((_, object_type) => reached.has(:plugin(object_type.plugin)))
  @sites.retain((_, site) => stays(site.inside, reached))
  @tables.retain((_, table) => stays(table.inside, reached))
  for _, edit table in @tables {
    cleared.entries += table.entries.count((key, _) => not reached.has(:object(key)))
    table.entries.retain((key, _) => reached.has(:object(key)))
  }

  cleared
}

fn stays(inside: PluginId?, reached: Map<Holder, Int>) -> Bool {
  if inside is some(plugin) { reached.has(:plugin(plugin)) } else { true }
}

// What `explain` should say, worked out from the whole path.
pub fn in_words(version: Version, path: [Step]) -> Text {
  runs = path.map(step => (step.text, step.link)).chunks_by(words_and_link => words_and_link)
  var lines = runs.map(run => {
    text = run[0].0
    if run.size == 1 { text } else { "{text} ({run.size.with_commas()} of these in a row)" }
  })

  if lines.size > 41 {
    left_out = runs[20..runs.size - 20].sum(run => run.size)
    lines.remove_range(20, lines.size - 20)
    lines.insert(20, "({left_out.with_commas()} steps left out)")
  }

  "{version} is still loaded, because\n  {lines.join("\n  ")}\n  {version}"
}

// How a name, a version or a label should look in words.
pub fn shown(name: Str) -> Text {
  name.char_list()
    .map(char => {
      code = Int(char)
      if code == 10 { return `\n` }
      if code == 13 { return `\r` }
      if code == 9 { return `\t` }
      is_numbered = code <= 0x1f or 0x7f <= code <= 0x9f or code == 0x2028 or code == 0x2029
      if is_numbered { `\u{` + code.to_radix(16, 1) + "}" } else { "{char}" }
    })
    .join("")
}
