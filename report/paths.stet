// Building the holding paths from the collector's queue, and reading one back.

part of unload

// Paths share their common steps. A typical leak is one long list that holds many versions, and
// separate paths would take the list's length times their number.
type Paths {
  steps: List<SharedStep> = [],
  // Objects of one type share a text, so their key has the type in place of the object.
  texts: Map<(Node, Link), Text> = Map(),
  endings: Map<PluginId, Ending> = Map(),
  // For proofs: the heap as the collection found it, and where each step leads.
  graph: ProofOnly<Graph>,
  arrivals: ProofOnly<List<Arrival>> = proof_only([]),
}
  claim @arrivals.size == @steps.size
  claim every at in 0..@steps.size {
    is_real_step(@graph, @texts, @arrivals, @steps[at], @arrivals[at])
  }
  claim every at in 0..@steps.size {
    has_right_progress(@steps, at) and @steps[at].progress.steps == @arrivals[at].distance
  }
  claim every id, ending in @endings {
    ending.last_step < @arrivals.size
      and is_nearest_arrival(@graph, @arrivals[ending.last_step], id)
  }
  // No name adds a line to an explanation.
  claim every _, text in @texts { line_breaks(text) == 0 }
  claim every _, ending in @endings { line_breaks(ending.title) == 0 }

// `text` is a position in `texts`, whose key there has the step's link. `previous` is the step
// that's one nearer to the root.
type SharedStep { holder: Holder, text: u32, previous: u32?, progress: Progress }

type Ending { last_step: u32, title: Text }

// Returns a shortest chain of references from a pin, a running call or a current plug-in to this
// version, or none if it isn't one of `lingering`.
pub fn Report.holding_path(self, plugin: PluginId) -> List<Step>? {
  claim (result is not none) == @paths.endings.has(plugin)
  claim if result is some(path) { @paths.graph.is_shortest_path(path, plugin) }
  claim if result is some(path) and @paths.endings.get(plugin) is some(ending) {
    path.size == @paths.arrivals[ending.last_step].distance
  }

  ending = try @paths.endings.get(plugin)
  chain = @paths.steps_to(ending)
  path = chain.map(at => {
    step = @paths.steps[at]
    Step {
      holder: step.holder,
      link: @paths.texts.key_at(step.text).1,
      text: @paths.texts.value_at(step.text),
    }
  })

  proof chain_is_a_path(@paths, chain, path)
  path
}

fn Paths.steps_to(self, ending: Ending) -> List<u32> {
  proved require ending.last_step < @steps.size
  claim @is_chain(result) and result.last() == ending.last_step
  claim result.size == @arrivals[ending.last_step].distance

  var path: List<u32> = [ending.last_step]
  while @steps[path[path.size - 1]].previous is some(previous) {
    invariant every at in 1..path.size { @steps[path[at - 1]].previous == path[at] }
    invariant @arrivals[path[path.size - 1]].distance + path.size - 1 == @arrivals[path[0]].distance

    path.push(previous)
  }

  path.reverse()
  path
}

// Moves the paths out of the collector's queue. It follows no field, and stops each walk where it
// joins an earlier one, so it takes time only for the distinct steps on the paths.
fn Graph.paths_to(
  self,
  lingering: [Version],
  take queue: List<Visit>,
  places: Map<u32, u32>,
  before: ProofOnly<Graph>,
) -> Paths {
  proved require @has_only_moved_fields_of(before) and before.is_finished_search(queue)
  proved require every number, place in places { queue.get(place)?.node == :plugin(number) }
  claim identical(result.graph, before)
  claim every id: PluginId { result.endings.has(id) == lists(lingering, id.key) }

  var paths = Paths { graph: before }, unmoved = List<u32>()
  for version in lingering {
    place = places[version.id.key.number]
    last_step = @move_path(edit paths, edit queue, edit unmoved, place, proof_only(old queue))
    proof no_arrival_is_nearer(before, old queue, place)
    paths.endings[version.id] = Ending {
      last_step: last_step else panic("a retired version is never a root"),
      title: "{version}",
    }
  }

  paths
}

// Returns the last step of the path to the visit at `end`, or none if that's a root. `unmoved` is
// scratch space, and `visits` is the queue as the pass left it.
fn Graph.move_path(
  self,
  edit paths: Paths,
  edit queue: List<Visit>,
  edit unmoved: List<u32>,
  end: u32,
  visits: ProofOnly<List<Visit>>,
) -> u32? {
  proved require @has_only_moved_fields_of(paths.graph) and paths.graph.is_finished_search(visits)
  proved require paths.has_moved(visits, queue) and unmoved.is_empty() and end < queue.size
  claim paths.has_moved(visits, queue) and unmoved.is_empty()
  claim paths.arrives_at(result, visits, end)
  claim identical(paths.graph, old paths.graph) and identical(paths.endings, old paths.endings)

  proof holders_come_first(paths.graph, visits)
  var at = end
  while queue[at].holder != at {
    invariant at < queue.size and is_walk(queue, unmoved, end, at)

    unmoved.push(at)
    at = queue[at].holder
  }

  var last_step = queue[at].moved_to()
  spec var reached = at
  while unmoved.pop() is some(place) {
    invariant reached < queue.size and is_walk(queue, unmoved, end, reached)
    invariant paths.has_moved(visits, queue) and paths.arrives_at(last_step, visits, reached)

    visit = queue[place]
    prove visit == visits[place] and visit.holder == reached and reached < place
    prove paths.graph.is_explained(visits, place) and paths.graph.is_explained(visits, reached)
    proof holder_exists(paths.graph, visits, place)
    proof visit_is_a_step(paths.graph, visits, place)
    step = @add_step(edit paths, queue[visit.holder].node, visit, last_step)
    prove paths.arrives_at(step, visits, place)
    queue[place] = Visit { node: visit.node, holder: place, via: :step(step) }
    last_step = step
    spec reached = place
  }

  last_step
}

// A visit that has become a step is made its own holder, so that later walks stop there as they do
// at a root. Returns that step, or none for a root.
fn Visit.moved_to(self) -> u32? {
  if @via is :step(number) { number } else { none }
}

fn Graph.add_step(self, edit paths: Paths, holder: Node, held: Visit, previous: u32?) -> u32 {
  spec distance = distance_after(old paths.arrivals, previous)
  proved require @has_only_moved_fields_of(paths.graph) and paths.graph.has_numbered(holder)
  proved require paths.graph.is_step(
    distance - 1,
    holder,
    paths.graph.link_of(holder, held),
    held.node,
  ) and can_precede(paths.graph, paths.arrivals, previous, holder)
  claim paths.arrivals == old paths.arrivals + [Arrival { node: held.node, distance }]
  claim result == old paths.arrivals.size
  claim identical(paths.graph, old paths.graph) and identical(paths.endings, old paths.endings)

  link = @link_to(holder, held)
  subject: Node = if holder is :object(number) {
    :object_type(@objects.type_at(number))
  } else {
    holder
  }

  text = paths.texts.position((subject, link)) else {
    paths.texts.position_or_insert((subject, link), one_line(@describe(holder, link)))
  }

  number = u32(paths.steps.size)
  progress = paths.progress_after(previous, u32(text))
  paths.steps.push(SharedStep { holder: @holder(holder), text: u32(text), previous, progress })
  paths.arrivals = proof_only(paths.arrivals + [Arrival { node: held.node, distance }])
  number
}

fn Graph.link_to(self, holder: Node, held: Visit) -> Link {
  if held.via is :entry(table) {
    :entry(TableId { key: @tables.key_at(table) })
  } else {
    link_between(holder, held)
  }
}

fn link_between(holder: Node, held: Visit) -> Link {
  match holder {
    :pin(_) => :pinned
    :call(_) => link_from_call(held.via)
    :object(_) => if held.via is :position(position) { :field(position) } else { :instance_of }
    :object_type(_) => :defined_by
    :plugin(_) => if held.via is :position(position) { :global(position) } else { :imports }
  }
}

fn link_from_call(via: Via) -> Link {
  match via {
    :position(position) => :local(position)
    :receiver => :receiver
    else => :running
  }
}

fn Graph.holder(self, node: Node) -> Holder {
  claim result.node() == node
  claim every before: Graph {
    if @has_only_moved_fields_of(before) and before.has_numbered(node) { before.has(result) }
  }

  match node {
    :pin(number) => :pin(PinId { key: @pins.key_at(number) })
    :call(number) => :call(CallId { key: @calls.key_at(number) })
    :object(number) => :object(ObjectId { key: @objects.key_at(number) })
    :object_type(number) => :object_type(TypeId { key: @types.key_at(number) })
    :plugin(number) => :plugin(PluginId { key: @plugins.key_at(number) })
  }
}
