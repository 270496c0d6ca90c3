// A collection's report, and the holding paths in it.

part of unload

// What one collection did. It has its own copy of all that it mentions, so it still describes that
// moment after the runtime has changed.
pub type Report {
  pub readonly unloaded: List<Version>,
  // The retired versions that are still loaded. Each has a holding path.
  pub readonly lingering: List<Version>,
  pub readonly freed_objects: Size,
  // How many weak fields were emptied in the objects that remain.
  pub readonly emptied_fields: Int,
  // How many entries were removed from the tables that remain.
  pub readonly removed_entries: Int,
  // How many cached targets were cleared from the call sites that remain.
  pub readonly cleared_targets: Int,
  paths: Paths,
}

// One reference on a holding path. It leads to the next step's holder, and the last step's leads
// to the lingering version. The text says so in words.
pub data Step { holder: Holder, link: Link, text: Text }

pub type Holder =
  | pin(PinId)
  | call(CallId)
  | object(ObjectId)
  | object_type(TypeId)
  | plugin(PluginId)

pub type Link =
  | pinned          // from a pin to its object
  | running         // from a call to its code's plug-in
  | receiver        // from a call to an object
  | local(Int)      // from a call to an object
  | field(Int)      // from an object to an object
  | instance_of     // from an object to its type
  | defined_by      // from a type to its plug-in
  | global(Int)     // from a plug-in to an object
  | imports         // from a plug-in to a plug-in
  | entry(TableId)  // from a key, or its table's plug-in, to the value

// A TableId can't be printed, so Link needs wording of its own. It's a LogLine because a log would
// put a Text such as `field(0)` in quotes.
Link is Shown {
  fn text(self) -> LogLine {
    match self {
      :pinned => "pinned"
      :running => "running"
      :receiver => "receiver"
      :local(position) => "local({position})"
      :field(position) => "field({position})"
      :instance_of => "instance_of"
      :defined_by => "defined_by"
      :global(position) => "global({position})"
      :imports => "imports"
      :entry(_) => "entry"
    }
  }
}

// A link as JSON and other formats have it. An entry's leaves out its table, so that no id can be
// made by reading one. It's public so that a host's record can have a link in any format.
pub type WrittenLink =
  | pinned
  | running
  | receiver
  | local(Int)
  | field(Int)
  | instance_of
  | defined_by
  | global(Int)
  | imports
  | entry

pub WrittenLink is Json

pub Link is StandIn {
  rejection = "can't be an entry's link, since that names no table"

  fn stand_in(self) -> WrittenLink {
    match self {
      :pinned => :pinned
      :running => :running
      :receiver => :receiver
      :local(position) => :local(position)
      :field(position) => :field(position)
      :instance_of => :instance_of
      :defined_by => :defined_by
      :global(position) => :global(position)
      :imports => :imports
      :entry(_) => :entry
    }
  }

  fn from_stand_in(take written: WrittenLink) -> Link? {
    match written {
      :pinned => :pinned
      :running => :running
      :receiver => :receiver
      :local(position) => :local(position)
      :field(position) => :field(position)
      :instance_of => :instance_of
      :defined_by => :defined_by
      :global(position) => :global(position)
      :imports => :imports
      :entry => none
    }
  }
}

// Paths share their common steps. A typical leak is one long list that holds many versions, and
// separate paths would take the list's length times their number.
type Paths {
  steps: List<SharedStep> = [],
  // Objects of one type share a text, so their key has the type in place of the object.
  texts: Map<(Node, Link), Text> = Map(),
  endings: Map<PluginId, Ending> = Map(),
  // For proofs: the heap as the collection found it, and where each step leads.
  graph: ProofOnly<Graph>,
  arrivals: ProofOnly<List<Arrival>> = proof_only([]),
}
  claim @arrivals.size == @steps.size
  claim every at in 0..@steps.size {
    is_real_step(@graph, @texts, @arrivals, @steps[at], @arrivals[at])
  }
  claim every at in 0..@steps.size {
    has_right_progress(@steps, at) and @steps[at].progress.steps == @arrivals[at].distance
  }
  claim every id, ending in @endings {
    ending.last_step < @arrivals.size
      and is_nearest_arrival(@graph, @arrivals[ending.last_step], id)
  }
  // No name adds a line to an explanation.
  claim every _, text in @texts { line_breaks(text) == 0 }
  claim every _, ending in @endings { line_breaks(ending.title) == 0 }

// `text` is a position in `texts`, whose key there has the step's link. `previous` is the step
// that's one nearer to the root.
type SharedStep { holder: Holder, text: u32, previous: u32?, progress: Progress }

// What `explain` needs to know of the path up to and including a step, so that it needn't walk it.
type Progress {
  steps: u32,
  lines: u32,
  // The steps in a row that end with this one and share its text.
  run: Run,
  // The last step in the first `end_lines` lines.
  head_end: u32,
}

// The steps that share a line. `start` is the first of them.
type Run { start: u32, size: u32 }

// How many lines an explanation shows at each end of a long path.
const end_lines = 20

// The lines that an explanation shows, and how many steps it leaves out between them.
type Outline { head: List<Run>, left_out: Int, tail: List<Run> }

type Ending { last_step: u32, title: Text }

// Returns a shortest chain of references from a pin, a running call or a current plug-in to this
// version, or none if it isn't one of `lingering`.
pub fn Report.holding_path(self, plugin: PluginId) -> List<Step>? {
  claim (result is not none) == @paths.endings.has(plugin)
  claim if result is some(path) { @paths.graph.is_shortest_path(path, plugin) }
  claim if result is some(path) and @paths.endings.get(plugin) is some(ending) {
    path.size == @paths.arrivals[ending.last_step].distance
  }

  ending = try @paths.endings.get(plugin)
  chain = @paths.steps_to(ending)
  path = chain.map(at => {
    step = @paths.steps[at]
    Step {
      holder: step.holder,
      link: @paths.texts.key_at(step.text).1,
      text: @paths.texts.value_at(step.text),
    }
  })

  proof chain_is_a_path(@paths, chain, path)
  path
}

// Returns the holding path in words, with a line for each step. Steps in a row through the same
// field or table from objects of the same type, as along a linked list, share a line. Of more than
// 41 lines it shows the first 20 and the last 20, and says how many steps are between them. It
// never walks the path.
pub fn Report.explain(self, plugin: PluginId) -> Text? {
  claim (result is not none) == @paths.endings.has(plugin)

  // Whatever things are named, it has just the path's lines, a heading and the version.
  claim if result is some(words) { line_breaks(words) + 1 <= 43 }
  claim if result is some(words) and @paths.endings.get(plugin) is some(ending) {
    line_breaks(words) + 1 == min(@paths.steps[ending.last_step].progress.lines, 41) + 2
  }

  ending = try @paths.endings.get(plugin)
  outline = @paths.outline(ending)
  var words = "{ending.title} is still loaded, because\n"
  @paths.add_lines(edit words, outline.head)
  if outline.left_out > 0 {
    words.add("  ({outline.left_out.with_commas()} steps left out)\n")
  }

  @paths.add_lines(edit words, outline.tail)
  words + "  {ending.title}"
}

fn Paths.add_lines(self, edit words: Text, runs: [Run]) {
  claim line_breaks(words) == line_breaks(old words) + runs.size

  for run in runs {
    words.add("  {@texts.value_at(@steps[run.start].text)}")
    if run.size > 1 {
      words.add(" ({Int(run.size).with_commas()} of these in a row)")
    }

    words.add("\n")
  }
}

fn Paths.outline(self, ending: Ending) -> Outline {
  proved require ending.last_step < @steps.size
  spec lines = @steps[ending.last_step].progress.lines

  // However long the path is, the outline is short, and each step is either shown or counted.
  claim result.head.size + result.tail.size <= 41
  claim steps_in(result.head) + result.left_out + steps_in(result.tail)
    == @arrivals[ending.last_step].distance

  // Nothing is left out of 41 lines, and of more, 20 are kept at each end.
  claim if lines <= 41 {
    result.head.size == lines and result.left_out == 0 and result.tail.is_empty()
  } else {
    result.head.size == 20 and result.left_out >= 2 and result.tail.size == 20
  }

  whole = @steps[ending.last_step].progress

  // It would take a line to say that one line was left out.
  if whole.lines <= 2 * end_lines + 1 {
    return Outline { head: @runs_to(ending.last_step, whole.lines), left_out: 0, tail: [] }
  }

  head = @runs_to(whole.head_end, end_lines)
  tail = @runs_to(ending.last_step, end_lines)
  shown = head.sum(run => Int(run.size)) + tail.sum(run => Int(run.size))
  Outline { head, left_out: whole.steps - shown, tail }
}

// Returns the last `count` lines of the path that ends with this step.
fn Paths.runs_to(self, last_step: u32, count: Size) -> List<Run> {
  proved require last_step < @steps.size and count <= @steps[last_step].progress.lines
  claim result.size == count
  claim any rest: u32? { has_walked(@steps, last_step, result, rest) }

  var runs = List<Run>(), next: u32? = last_step
  while runs.size < count and next is some(at) {
    invariant runs.size <= count and has_walked(@steps, last_step, runs, next)

    run = @steps[at].progress.run
    runs.push(run)
    next = @steps[run.start].previous
  }

  runs.reverse()
  runs
}

fn Paths.steps_to(self, ending: Ending) -> List<u32> {
  proved require ending.last_step < @steps.size
  claim @is_chain(result) and result.last() == ending.last_step
  claim result.size == @arrivals[ending.last_step].distance

  var path: List<u32> = [ending.last_step]
  while @steps[path[path.size - 1]].previous is some(previous) {
    invariant every at in 1..path.size { @steps[path[at - 1]].previous == path[at] }
    invariant @arrivals[path[path.size - 1]].distance + path.size - 1 == @arrivals[path[0]].distance

    path.push(previous)
  }

  path.reverse()
  path
}

// Moves the paths out of the collector's queue. It follows no field, and stops each walk where it
// joins an earlier one, so it takes time only for the distinct steps on the paths.
fn Graph.paths_to(
  self,
  lingering: [Version],
  take queue: List<Visit>,
  places: Map<u32, u32>,
  before: ProofOnly<Graph>,
) -> Paths {
  proved require @has_only_moved_fields_of(before) and before.is_finished_search(queue)
  proved require every number, place in places { queue.get(place)?.node == :plugin(number) }
  claim identical(result.graph, before)
  claim every id: PluginId { result.endings.has(id) == lists(lingering, id.key) }

  var paths = Paths { graph: before }, unmoved = List<u32>()
  for version in lingering {
    place = places[version.id.key.number]
    last_step = @move_path(edit paths, edit queue, edit unmoved, place, proof_only(old queue))
    proof no_arrival_is_nearer(before, old queue, place)
    paths.endings[version.id] = Ending {
      last_step: last_step else panic("a retired version is never a root"),
      title: "{version}",
    }
  }

  paths
}

// Returns the last step of the path to the visit at `end`, or none if that's a root. `unmoved` is
// scratch space, and `visits` is the queue as the pass left it.
fn Graph.move_path(
  self,
  edit paths: Paths,
  edit queue: List<Visit>,
  edit unmoved: List<u32>,
  end: u32,
  visits: ProofOnly<List<Visit>>,
) -> u32? {
  proved require @has_only_moved_fields_of(paths.graph) and paths.graph.is_finished_search(visits)
  proved require paths.has_moved(visits, queue) and unmoved.is_empty() and end < queue.size
  claim paths.has_moved(visits, queue) and unmoved.is_empty()
  claim paths.arrives_at(result, visits, end)
  claim identical(paths.graph, old paths.graph) and identical(paths.endings, old paths.endings)

  proof holders_come_first(paths.graph, visits)
  var at = end
  while queue[at].holder != at {
    invariant at < queue.size and is_walk(queue, unmoved, end, at)

    unmoved.push(at)
    at = queue[at].holder
  }

  var last_step = queue[at].moved_to()
  spec var reached = at
  while unmoved.pop() is some(place) {
    invariant reached < queue.size and is_walk(queue, unmoved, end, reached)
    invariant paths.has_moved(visits, queue) and paths.arrives_at(last_step, visits, reached)

    visit = queue[place]
    prove visit == visits[place] and visit.holder == reached and reached < place
    prove paths.graph.is_explained(visits, place) and paths.graph.is_explained(visits, reached)
    proof holder_exists(paths.graph, visits, place)
    proof visit_is_a_step(paths.graph, visits, place)
    step = @add_step(edit paths, queue[visit.holder].node, visit, last_step)
    prove paths.arrives_at(step, visits, place)
    queue[place] = Visit { node: visit.node, holder: place, via: :step(step) }
    last_step = step
    spec reached = place
  }

  last_step
}

// A visit that has become a step is made its own holder, so that later walks stop there as they do
// at a root. Returns that step, or none for a root.
fn Visit.moved_to(self) -> u32? {
  if @via is :step(number) { number } else { none }
}

fn Graph.add_step(self, edit paths: Paths, holder: Node, held: Visit, previous: u32?) -> u32 {
  spec distance = distance_after(old paths.arrivals, previous)
  proved require @has_only_moved_fields_of(paths.graph) and paths.graph.has_numbered(holder)
  proved require paths.graph.is_step(
    distance - 1,
    holder,
    paths.graph.link_of(holder, held),
    held.node,
  ) and can_precede(paths.graph, paths.arrivals, previous, holder)
  claim paths.arrivals == old paths.arrivals + [Arrival { node: held.node, distance }]
  claim result == old paths.arrivals.size
  claim identical(paths.graph, old paths.graph) and identical(paths.endings, old paths.endings)

  link = @link_to(holder, held)
  subject: Node = if holder is :object(number) {
    :object_type(@objects.type_at(number))
  } else {
    holder
  }

  text = paths.texts.position((subject, link)) else {
    paths.texts.position_or_insert((subject, link), one_line(@describe(holder, link)))
  }

  number = u32(paths.steps.size)
  progress = paths.progress_after(previous, u32(text))
  paths.steps.push(SharedStep { holder: @holder(holder), text: u32(text), previous, progress })
  paths.arrivals = proof_only(paths.arrivals + [Arrival { node: held.node, distance }])
  number
}

// Returns the progress of the next step to be added, which has this text.
fn Paths.progress_after(self, previous: u32?, text: u32) -> Progress {
  number = u32(@steps.size)
  new_run = Run { start: number, size: 1 }
  at = previous else return Progress { steps: 1, lines: 1, run: new_run, head_end: number }
  before = @steps[at].progress
  (run, lines) = if @steps[at].text == text {
    (Run { ..before.run, size: before.run.size + 1 }, before.lines)
  } else {
    (new_run, before.lines + 1)
  }

  head_end = if lines <= end_lines { number } else { before.head_end }
  Progress { steps: before.steps + 1, lines, run, head_end }
}

fn Graph.link_to(self, holder: Node, held: Visit) -> Link {
  if held.via is :entry(table) {
    :entry(TableId { key: @tables.key_at(table) })
  } else {
    link_between(holder, held)
  }
}

fn link_between(holder: Node, held: Visit) -> Link {
  match holder {
    :pin(_) => :pinned
    :call(_) => link_from_call(held.via)
    :object(_) => if held.via is :position(position) { :field(position) } else { :instance_of }
    :object_type(_) => :defined_by
    :plugin(_) => if held.via is :position(position) { :global(position) } else { :imports }
  }
}

fn link_from_call(via: Via) -> Link {
  match via {
    :position(position) => :local(position)
    :receiver => :receiver
    else => :running
  }
}

fn Graph.holder(self, node: Node) -> Holder {
  claim result.node() == node
  claim every before: Graph {
    if @has_only_moved_fields_of(before) and before.has_numbered(node) { before.has(result) }
  }

  match node {
    :pin(number) => :pin(PinId { key: @pins.key_at(number) })
    :call(number) => :call(CallId { key: @calls.key_at(number) })
    :object(number) => :object(ObjectId { key: @objects.key_at(number) })
    :object_type(number) => :object_type(TypeId { key: @types.key_at(number) })
    :plugin(number) => :plugin(PluginId { key: @plugins.key_at(number) })
  }
}

// Each text leaves its sentence open, for the next step's text to go on with.
fn Graph.describe(self, holder: Node, link: Link) -> Text {
  match holder {
    :pin(number) => "the pin \"{@pins.at(number).label}\" holds"
    :call(number) => {
      function = @calls.at(number).function
      name = @plugins.at(function.plugin.key.number).functions[function.position].name
      match link {
        :running => "a call of {name} is running in"
        :local(position) =>
          "local {position} of a call of {name} in {@title(function.plugin)} holds"
        else => "a call of {name} in {@title(function.plugin)} is running on"
      }
    }
    :object(number) => {
      object_type = @types.at(@objects.type_at(number))
      subject = "an object of type {object_type.name}"
      if link is :entry(id) {
        table = @tables.at(id.key.number).label
        return "{subject} from {@title(object_type.plugin)}, whose entry in the table \"{table}\" holds"
      }

      :field(position) = link else return "{subject}, which keeps"
      field = if position < object_type.field_names.size {
        object_type.field_names[position]
      } else {
        "{position}"
      }

      "{subject} from {@title(object_type.plugin)}, whose field {field} holds"
    }
    :object_type(number) => "the type {@types.at(number).name}, which belongs to"
    :plugin(number) => {
      plugin = @plugins.at(number)
      action = match link {
        :global(position) => "whose global {plugin.global_names[position]} holds"
        :entry(id) => "whose table \"{@tables.at(id.key.number).label}\" holds"
        else => "which imports"
      }

      clause = "{plugin.name} {plugin.version}, {action}"
      if plugin.is_retired { clause } else { "the runtime keeps the current {clause}" }
    }
  }
}

fn Graph.title(self, id: PluginId) -> Text {
  plugin = @plugins.at(id.key.number)
  "{plugin.name} {plugin.version}"
}
