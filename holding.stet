// What holds what, as the spec has it. Only claims use this, and it calls nothing of the
// collector's.

part of unload

// Pins, running calls and the plug-ins that aren't retired are alive by themselves.
spec fn Graph.is_root(self, node: Node) -> Bool {
  match node {
    :pin(number) => @pins.has_number(number)
    :call(number) => @calls.has_number(number)
    :plugin(number) => @plugins.numbered(number) is some(plugin) and not plugin.is_retired
    :object(_) | :object_type(_) => false
  }
}

// Whether `from` holds `to` for as long as `partner` is reachable too. An entry's key and its
// table's plug-in are each other's partners. In any other case a holder is its own.
spec fn Graph.holds_with(self, from: Node, partner: Node, link: Link, to: Node) -> Bool {
  opaque
  if link is :entry(id) {
    @tables.get(id.key) is some(table)
      and (table.holds(from, partner, to) or table.holds(partner, from, to))
  } else {
    partner == from and @holds(from, link, to)
  }
}

spec fn Table.holds(self, key: Node, partner: Node, to: Node) -> Bool {
  key is :object(number)
    and @entries.get(number) is some(value)
    and to == :object(value)
    and if @inside is some(plugin) { partner == :plugin(plugin.key.number) } else { partner == key }
}

// Whether `from` has a strong reference of this kind to `to`. An entry isn't one.
spec fn Graph.holds(self, from: Node, link: Link, to: Node) -> Bool {
  opaque
  match from {
    :pin(number) => @pins.numbered(number) is some(pin) and pin.holds(link, to)
    :call(number) => @calls.numbered(number) is some(call) and call.holds(link, to)
    :object(number) => @object_holds(number, link, to)
    :object_type(number) =>
      @types.numbered(number) is some(object_type) and object_type.holds(link, to)
    :plugin(number) => @plugins.numbered(number) is some(plugin) and plugin.holds(link, to)
  }
}

spec fn Pin.holds(self, link: Link, to: Node) -> Bool { link is :pinned and refers(@object, to) }

spec fn Call.holds(self, link: Link, to: Node) -> Bool {
  match link {
    :running => to == :plugin(@function.plugin.key.number)
    :receiver => refers(@receiver, to)
    :local(position) => refers_at(@locals, position, to)
    else => false
  }
}

spec fn Graph.object_holds(self, number: u32, link: Link, to: Node) -> Bool {
  match link {
    :instance_of => to is :object_type(type_number) and @objects.type_number(number) == type_number
    :field(position) =>
      refers_at(@objects.references(number), position, to) and @is_strong(number, position)
    else => false
  }
}

spec fn Graph.is_strong(self, object: u32, position: Int) -> Bool {
  @objects.type_number(object) is some(number)
    and @types.numbered(number) is some(object_type)
    and not is_weak(object_type.weakness, position)
}

spec fn is_weak(weakness: Weakness?, position: Int) -> Bool {
  weakness is some(marks)
    and if 0 <= position < marks.named.size { marks.named[position] } else { marks.extra }
}

spec fn Type.holds(self, link: Link, to: Node) -> Bool {
  link is :defined_by and to == :plugin(@plugin.key.number)
}

spec fn Plugin.holds(self, link: Link, to: Node) -> Bool {
  match link {
    :global(position) => refers_at(@globals, position, to)
    :imports => any imported in @imports { to == :plugin(imported.key.number) }
    else => false
  }
}

spec fn refers(reference: u32, to: Node) -> Bool {
  reference != no_object and to == :object(reference)
}

spec fn refers_at(references: [u32], position: Int, to: Node) -> Bool {
  0 <= position < references.size and refers(references[position], to)
}

// Whether a chain of at most this many references leads from a root to the node. An entry is one
// step beyond the farther of its key and its table's plug-in.
spec fn Graph.is_within(self, steps: Int, node: Node) -> Bool {
  decreases max(steps, 0)

  if steps < 0 { return false }
  @is_root(node)
    or (steps > 0 and any from: Node {
      any partner: Node {
        any link: Link {
          @holds_with(from, partner, link, node)
            and @is_within(steps - 1, from)
            and @is_within(steps - 1, partner)
        }
      }
    })
}

spec fn Graph.is_reachable(self, node: Node) -> Bool {
  any steps: Size { @is_within(steps, node) }
}

// Whether the steps lead from a root to the plug-in, and no chain of references is shorter.
spec fn Graph.is_shortest_path(self, path: [Step], plugin: PluginId) -> Bool {
  end: Node = :plugin(plugin.key.number)
  @is_path(path, end) and not @is_within(path.size - 1, end)
}

spec fn Graph.is_path(self, path: [Step], end: Node) -> Bool {
  path.size > 0 and @is_root(path[0].holder.node()) and every at, step in path {
    @has(step.holder)
      and @is_step(
        at,
        step.holder.node(),
        step.link,
        if at + 1 < path.size { path[at + 1].holder.node() } else { end },
      )
  }
}

// Whether `from` holds `to`, with a partner that's within this many steps of a root, and isn't any
// nearer than that itself. So an entry's holder is the farther of its key and its table's plug-in.
spec fn Graph.is_step(self, steps: Int, from: Node, link: Link, to: Node) -> Bool {
  opaque
  not @is_within(steps - 1, from) and any partner: Node {
    @holds_with(from, partner, link, to) and @is_within(steps, partner)
  }
}

// Whether the id is of something that hasn't been freed.
spec fn Graph.has(self, holder: Holder) -> Bool {
  match holder {
    :pin(id) => @pins.get(id.key) is not none
    :call(id) => @calls.get(id.key) is not none
    :object(id) => @objects.header(id.key) is not none
    :object_type(id) => @types.get(id.key) is not none
    :plugin(id) => @plugins.get(id.key) is not none
  }
}

spec fn Holder.node(self) -> Node {
  match self {
    :pin(id) => :pin(id.key.number)
    :call(id) => :call(id.key.number)
    :object(id) => :object(id.key.number)
    :object_type(id) => :object_type(id.key.number)
    :plugin(id) => :plugin(id.key.number)
  }
}
