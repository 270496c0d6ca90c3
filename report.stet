// A collection's report, and the holding paths in it.

part of unload

// What one collection did. It has its own copy of all that it mentions, so it still describes that
// moment after the runtime has changed.
pub type Report {
  pub readonly unloaded: List<Version>,
  // The retired versions that are still loaded. Each has a holding path.
  pub readonly lingering: List<Version>,
  pub readonly freed_objects: Size,
  // How many cached targets were cleared from the call sites that remain.
  pub readonly cleared_targets: Int,
  paths: Paths,
}

// One reference on a holding path. It leads to the next step's holder, and the last step's leads
// to the lingering version. The text says so in words.
pub data Step { holder: Holder, link: Link, text: Text }

pub type Holder =
  | pin(PinId)
  | call(CallId)
  | object(ObjectId)
  | object_type(TypeId)
  | plugin(PluginId)

pub type Link =
  | pinned       // from a pin to its object
  | running      // from a call to its code's plug-in
  | receiver     // from a call to an object
  | local(Int)   // from a call to an object
  | field(Int)   // from an object to an object
  | instance_of  // from an object to its type
  | defined_by   // from a type to its plug-in
  | global(Int)  // from a plug-in to an object
  | imports      // from a plug-in to a plug-in

// Paths share their common steps. A typical leak is one long list that holds many versions, and
// separate paths would take the list's length times their number.
type Paths {
  steps: List<SharedStep> = [],
  // Objects of one type share a text, so their key has the type in place of the object.
  texts: Map<(Node, Link), Text> = Map(),
  endings: Map<PluginId, Ending> = Map(),
  // For proofs: the heap as the collection found it, and where each step leads.
  graph: ProofOnly<Graph>,
  arrivals: ProofOnly<List<Arrival>> = proof_only([]),
}
  claim @arrivals.size == @steps.size
  claim every at in 0..@steps.size { is_real_step(@graph, @steps, @arrivals, at) }
  claim every id, ending in @endings {
    ending.last_step < @arrivals.size
      and is_nearest_arrival(@graph, @arrivals[ending.last_step], id)
  }

// `text` is a position in `texts`, and `previous` is the step that's one nearer to the root.
type SharedStep { holder: Holder, link: Link, text: u32, previous: u32?, run: Run }

// The steps in a row that end with this one and share its text. `start` is the first of them.
type Run { start: u32, size: u32 }

type Ending { last_step: u32, title: Text }

// Returns a shortest chain of references from a pin, a running call or a current plug-in to this
// version, or none if it isn't one of `lingering`.
pub fn Report.holding_path(self, plugin: PluginId) -> List<Step>? {
  claim (result is not none) == @paths.endings.has(plugin)
  claim if result is some(path) { @paths.graph.is_shortest_path(path, plugin) }

  ending = try @paths.endings.get(plugin)
  chain = @paths.steps_to(ending)
  path = chain.map(at => {
    step = @paths.steps[at]
    Step { holder: step.holder, link: step.link, text: @paths.texts.value_at(step.text) }
  })

  proof chain_is_a_path(@paths, chain, path)
  path
}

// Returns the holding path in words, with a line for each step. Steps in a row through the same
// field of the same type, as along a linked list, share a line, and take no longer than one step.
pub fn Report.explain(self, plugin: PluginId) -> Text? {
  ending = try @paths.endings.get(plugin)
  var lines = "{ending.title} is still loaded, because\n"
  for run in @paths.runs_to(ending) {
    lines.add("  {@paths.texts.value_at(@paths.steps[run.start].text)}")
    if run.size > 1 {
      lines.add(" ({Int(run.size).with_commas()} of these in a row)")
    }

    lines.add("\n")
  }

  lines + "  {ending.title}"
}

fn Paths.runs_to(self, ending: Ending) -> List<Run> {
  var runs = List<Run>(), last_step: u32? = ending.last_step
  while last_step is some(at) {
    run = @steps[at].run
    runs.push(run)
    last_step = @steps[run.start].previous
  }

  runs.reverse()
  runs
}

fn Paths.steps_to(self, ending: Ending) -> List<u32> {
  proved require ending.last_step < @steps.size
  claim @is_chain(result) and result.last() == ending.last_step
  claim result.size == @arrivals[ending.last_step].distance

  var path: List<u32> = [ending.last_step]
  while @steps[path[path.size - 1]].previous is some(previous) {
    invariant every at in 1..path.size { @steps[path[at - 1]].previous == path[at] }
    invariant @arrivals[path[path.size - 1]].distance + path.size - 1 == @arrivals[path[0]].distance

    path.push(previous)
  }

  path.reverse()
  path
}

// Moves the paths out of the collector's queue. It follows no field, and stops each walk where it
// joins an earlier one, so it takes time only for the distinct steps on the paths.
fn Graph.paths_to(
  self,
  lingering: [Version],
  take queue: List<Visit>,
  places: Map<u32, u32>,
  before: ProofOnly<Graph>,
) -> Paths {
  proved require @has_tables_of(before) and before.is_finished_search(queue)
  proved require every number, place in places { queue.get(place)?.node == :plugin(number) }
  claim identical(result.graph, before)
  claim every id: PluginId { result.endings.has(id) == lists(lingering, id.key) }

  var paths = Paths { graph: before }, unmoved = List<u32>()
  for version in lingering {
    place = places[version.id.key.number]
    last_step = @move_path(edit paths, edit queue, edit unmoved, place, proof_only(old queue))
    proof no_arrival_is_nearer(before, old queue, place)
    paths.endings[version.id] = Ending {
      last_step: last_step else panic("a retired version is never a root"),
      title: "{version}",
    }
  }

  paths
}

// Returns the last step of the path to the visit at `end`, or none if that's a root. `unmoved` is
// scratch space, and `visits` is the queue as the pass left it.
fn Graph.move_path(
  self,
  edit paths: Paths,
  edit queue: List<Visit>,
  edit unmoved: List<u32>,
  end: u32,
  visits: ProofOnly<List<Visit>>,
) -> u32? {
  proved require @has_tables_of(paths.graph) and paths.graph.is_finished_search(visits)
  proved require paths.has_moved(visits, queue) and unmoved.is_empty() and end < queue.size
  claim paths.has_moved(visits, queue) and unmoved.is_empty()
  claim paths.arrives_at(result, visits, end)
  claim identical(paths.graph, old paths.graph) and identical(paths.endings, old paths.endings)

  proof holders_come_first(paths.graph, visits)
  var at = end
  while queue[at].holder != at {
    invariant at < queue.size and is_walk(queue, unmoved, end, at)

    unmoved.push(at)
    at = queue[at].holder
  }

  var last_step = queue[at].moved_to()
  spec var reached = at
  while unmoved.pop() is some(place) {
    invariant reached < queue.size and is_walk(queue, unmoved, end, reached)
    invariant paths.has_moved(visits, queue) and paths.arrives_at(last_step, visits, reached)

    visit = queue[place]
    prove visit == visits[place] and visit.holder == reached and reached < place
    prove paths.graph.is_explained(visits, place) and paths.graph.is_explained(visits, reached)
    proof holder_exists(paths.graph, visits, place)
    step = @add_step(edit paths, queue[visit.holder].node, visit, last_step)
    prove paths.arrives_at(step, visits, place)
    queue[place] = Visit { node: visit.node, holder: place, position: step + 1 }
    last_step = step
    spec reached = place
  }

  last_step
}

// A visit that has become a step is made its own holder, so that later walks stop there as they do
// at a root. Its position is then one more than the step's number, where a root's is 0.
fn Visit.moved_to(self) -> u32? {
  if @position == 0 { none } else { @position - 1 }
}

fn Graph.add_step(self, edit paths: Paths, holder: Node, held: Visit, previous: u32?) -> u32 {
  spec distance = distance_after(old paths.arrivals, previous)
  proved require @has_tables_of(paths.graph) and paths.graph.has_numbered(holder)
  proved require paths.graph.leads_to(holder, held)
    and can_precede(paths.graph, paths.arrivals, previous, holder)
  claim paths.arrivals == old paths.arrivals + [Arrival { node: held.node, distance }]
  claim result == old paths.arrivals.size
  claim identical(paths.graph, old paths.graph) and identical(paths.endings, old paths.endings)

  link = link_between(holder, held)
  subject: Node = if holder is :object(number) {
    :object_type(@objects.type_at(number))
  } else {
    holder
  }

  text = paths.texts.position((subject, link)) else {
    paths.texts.position_or_insert((subject, link), @describe(holder, link))
  }

  number = u32(paths.steps.size)
  run = if previous is some(at) and paths.steps[at].text == text {
    Run { start: paths.steps[at].run.start, size: paths.steps[at].run.size + 1 }
  } else {
    Run { start: number, size: 1 }
  }

  paths.steps.push(SharedStep { holder: @holder(holder), link, text: u32(text), previous, run })
  paths.arrivals = proof_only(paths.arrivals + [Arrival { node: held.node, distance }])
  number
}

fn link_between(holder: Node, held: Visit) -> Link {
  holds_object = held.node is :object(_)
  match holder {
    :pin(_) => :pinned
    :call(_) if not holds_object => :running
    :call(_) if held.position == receiver_position => :receiver
    :call(_) => :local(held.position)
    :object(_) => if holds_object { :field(held.position) } else { :instance_of }
    :object_type(_) => :defined_by
    :plugin(_) => if holds_object { :global(held.position) } else { :imports }
  }
}

fn Graph.holder(self, node: Node) -> Holder {
  claim result.node() == node
  claim every before: Graph {
    if @has_tables_of(before) and before.has_numbered(node) { before.has(result) }
  }

  match node {
    :pin(number) => :pin(PinId { key: @pins.key_at(number) })
    :call(number) => :call(CallId { key: @calls.key_at(number) })
    :object(number) => :object(ObjectId { key: @objects.key_at(number) })
    :object_type(number) => :object_type(TypeId { key: @types.key_at(number) })
    :plugin(number) => :plugin(PluginId { key: @plugins.key_at(number) })
  }
}

// Each text leaves its sentence open, for the next step's text to go on with.
fn Graph.describe(self, holder: Node, link: Link) -> Text {
  match holder {
    :pin(number) => "the pin \"{@pins.at(number).label}\" holds"
    :call(number) => {
      function = @calls.at(number).function
      name = @plugins.at(function.plugin.key.number).functions[function.position].name
      match link {
        :running => "a call of {name} is running in"
        :local(position) =>
          "local {position} of a call of {name} in {@title(function.plugin)} holds"
        else => "a call of {name} in {@title(function.plugin)} is running on"
      }
    }
    :object(number) => {
      object_type = @types.at(@objects.type_at(number))
      subject = "an object of type {object_type.name}"
      :field(position) = link else return "{subject}, which keeps"
      field = if position < object_type.field_names.size {
        object_type.field_names[position]
      } else {
        "{position}"
      }

      "{subject} from {@title(object_type.plugin)}, whose field {field} holds"
    }
    :object_type(number) => "the type {@types.at(number).name}, which belongs to"
    :plugin(number) => {
      plugin = @plugins.at(number)
      action = if link is :global(position) {
        "whose global {plugin.global_names[position]} holds"
      } else {
        "which imports"
      }

      clause = "{plugin.name} {plugin.version}, {action}"
      if plugin.is_retired { clause } else { "the runtime keeps the current {clause}" }
    }
  }
}

fn Graph.title(self, id: PluginId) -> Text {
  plugin = @plugins.at(id.key.number)
  "{plugin.name} {plugin.version}"
}
