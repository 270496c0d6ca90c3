// Runs large heaps through the built package, checks the answers and prints the times. An argument
// sets the number of objects.

import random
import unload { Function, Manifest, Method, ObjectId, PluginId, Report, Runtime, TypeId, TypeSpec }

const versions = 1000

data WrongAnswer { rule: Text }

WrongAnswer is Shown {
  fn text(self) -> Text { "expected that {@rule}" }
}

fn verify(is_true: Bool, rule: Str) {
  if not is_true { fail WrongAnswer { rule } }
}

fn layout(version: Int, name: Str = "layout") -> Manifest {
  methods: List<Method> = [Method { name: "render", function: "render" }]
  Manifest {
    name,
    version: "v{version}",
    types: [TypeSpec { name: "Page", fields: ["next", "body"], methods }],
    functions: [Function { name: "render", code: List.filled(4096, u8(0)) }],
  }
}

fn reload(edit runtime: Runtime, version: Int) -> TypeId {
  runtime.type_named(runtime.load(layout(version)), "Page")
}

fn print_time(label: Str, start: MonotonicTime, count: Int) {
  elapsed = Clock.monotonic() - start
  each_ns = F64(elapsed.micros()) * 1000.0 / F64(count)
  Console.print(
    "{label.pad_end(52)}{"{elapsed.ms()}".pad_start(6)} ms{each_ns.to_fixed(1).pad_start(9)} ns each"
  )
}

// A collection that went round again for each entry would take hours. This allows five seconds for
// a million.
fn timed_collect(edit runtime: Runtime, label: Str, count: Int) -> Report {
  start = Clock.monotonic()
  report = runtime.collect()
  print_time(label, start, count)
  verify(Clock.monotonic() - start <= 5us * max(count, 1_000_000), "it's quick to {label}")
  report
}

// Each version imports the one before, so one path leads through them all. Returns the oldest and
// the newest.
fn load_import_chain(edit runtime: Runtime, count: Int) -> (PluginId, PluginId) {
  oldest = runtime.load(Manifest { name: "layout", version: "v0" })
  var newest = oldest
  for n in 1..count {
    newest = runtime.load(Manifest { name: "layout", version: "v{n}", imports: [newest] })
  }

  (oldest, newest)
}

// The worst case for the processor's caches, since each reference leads somewhere far away.
fn tangle(count: Int) {
  var runtime = Runtime.new(), rng = random.new(1), pages = List<ObjectId>()
  types = List.filled_by(versions, version => reload(edit runtime, version))
  start = Clock.monotonic()
  for n in 0..count { pages.push(runtime.allocate(types[n % versions])) }
  print_time("allocate", start, count)

  // The first fields make one ring, so everything can be reached.
  rng.shuffle(edit pages)
  for n, page in pages {
    runtime.set_field(page, 0, pages[(n + 1) % count])
    runtime.set_field(page, 1, pages[rng.below(count)])
  }

  pin = runtime.pin("tangle", pages[0])
  for label in ["collect a random graph", "collect it again"] {
    report = timed_collect(edit runtime, label, count)
    verify(report.freed_objects == 0 and report.lingering.size == versions - 1, "all is held")
  }

  runtime.unpin(pin)
  report = timed_collect(edit runtime, "collect it once it's garbage", count)
  verify(report.freed_objects == count and report.unloaded.size == versions - 1, "all is freed")
}

// The worst case for holding paths: one list, with the oldest version at its far end.
fn history(count: Int) {
  var runtime = Runtime.new(), head: ObjectId? = none
  per_version = count / versions
  for version in 0..versions {
    page_type = reload(edit runtime, version)
    for _ in 0..per_version {
      page = runtime.allocate(page_type)
      runtime.set_field(page, 0, head)
      head = page
    }
  }

  _ = runtime.pin("history", head else panic("there are pages"))
  report = timed_collect(edit runtime, "collect one list that holds every version", count)
  verify(report.lingering.size == versions - 1, "every old version lingers")
  oldest = report.lingering[0].id
  verify(
    report.holding_path(oldest)?.size == per_version * (versions - 1) + 3,
    "the path is the list",
  )

  // The pin, the oldest page and its type take 3 of the 40 lines that are shown.
  left_out = per_version * (versions - 1 - 37)
  lines = (report.explain(oldest) else panic("it lingers")).lines()
  verify(
    lines.size == 43 and lines[21] == "  ({left_out.with_commas()} steps left out)",
    "each version takes one line, and the middle ones are left out",
  )
}

// One list of the archive's own cells leads to a page of each version. So the paths are long, and
// their explanations are short.
fn archive(count: Int) {
  var runtime = Runtime.new(), head: ObjectId? = none
  cell_type = runtime.type_named(runtime.load(layout(0, "archive")), "Page")
  for version in 0..versions {
    page = runtime.allocate(reload(edit runtime, version))
    for n in 0..count / versions {
      cell = runtime.allocate(cell_type)
      runtime.set_field(cell, 0, head)
      if n == 0 { runtime.set_field(cell, 1, page) }
      head = cell
    }
  }

  _ = runtime.pin("archive", head else panic("there are cells"))
  start = Clock.monotonic()
  report = runtime.collect()
  collected = Clock.monotonic()
  line_count = explain_all(report)
  explaining = Clock.monotonic() - collected
  print_time("explain each version that one list holds", collected, versions - 1)
  verify(line_count == 7 * (versions - 1), "the list takes one line")
  verify(explaining <= (collected - start) * 10, "explaining doesn't dwarf the collection")
}

// Grows a random tree of lists from a pin, with a page of a new version at the end of each. A list
// has `length` cells, and starts at the end of an earlier one, through either field.
fn tree_of_lists(seed: Int, list_count: Int, length: Int) -> Report {
  var runtime = Runtime.new(), rng = random.new(seed)
  cell_types =
    ["archive", "index"].map(name => { runtime.type_named(runtime.load(layout(0, name)), "Page") })

  var page_types = List.filled_by(list_count, version => reload(edit runtime, version))
  rng.shuffle(edit page_types)
  root = runtime.allocate(cell_types[0], extra_fields: list_count)
  _ = runtime.pin("tree", root)

  // The further back a list may start, the bushier the tree is.
  reach = 1 << rng.below(8)
  var ends: List<ObjectId> = [root]
  for n, page_type in page_types {
    (cell_type, link) = (cell_types[rng.below(2)], rng.below(2))
    end = runtime.allocate(cell_type, extra_fields: list_count)
    runtime.set_field(end, 0, runtime.allocate(page_type))
    var head = end
    for _ in 1..length {
      cell = runtime.allocate(cell_type)
      runtime.set_field(cell, link, head)
      head = cell
    }

    runtime.set_field(ends[n - rng.below(min(reach, n + 1))], 2 + n, head)
    ends.push(end)
  }

  runtime.collect()
}

// An explanation's time should depend on its lines, and not on how many objects they stand for. So
// longer lists in the same tree should change only the counts.
fn stretched_trees(count: Int) {
  list_count = 200
  for seed in 0..8 {
    short = tree_of_lists(seed, list_count, 3)
    long = tree_of_lists(seed, list_count, count / list_count)
    verify(explain_all(long) == explain_all(short), "longer lists take no more lines")
    verify(
      micros_to_explain_all(long) <= micros_to_explain_all(short) * 10,
      "longer lists take no more time",
    )
  }
}

// What a path goes through: one field of one type, two types in turn, any field of any type, or
// plug-ins.
type Route = run | alternating | mixed | imports

// Returns a report whose first lingering version has a path of this many steps.
fn one_path(route: Route, steps: Int) -> Report {
  var runtime = Runtime.new(), rng = random.new(steps)
  if route is :imports {
    _ = load_import_chain(edit runtime, steps + 1)
    return runtime.collect()
  }

  oldest = runtime.load(layout(0))
  cell_types =
    List.filled_by(8, n => runtime.type_named(runtime.load(layout(0, "list {n}")), "Page"))
  var head = runtime.allocate(runtime.type_named(oldest, "Page"))
  for n in 0..steps - 3 {
    (kind, link) = match route {
      :alternating => (n % 2, 0)
      :mixed => (rng.below(8), rng.below(2))
      else => (0, 0)
    }

    cell = runtime.allocate(cell_types[kind])
    runtime.set_field(cell, link, head)
    head = cell
  }

  _ = runtime.pin("list", head)
  runtime.retire(oldest)
  runtime.collect()
}

// Whatever is on a path, explaining it takes no longer than if it had a hundred steps.
fn long_paths(count: Int) {
  for route in Route.all {
    steps = if route is :imports { count / 10 } else { count }
    (short, long) = (one_path(route, 100), one_path(route, steps))
    (short_end, long_end) = (short.lingering[0].id, long.lingering[0].id)
    verify(long.holding_path(long_end)?.size == steps, "the path is whole")
    verify(
      micros_to_explain(long, long_end) <= micros_to_explain(short, short_end) * 10,
      "a longer path takes no more time ({route})",
    )
  }
}

// This is the best of five tries. A try takes microseconds, so a busy machine can't interrupt them
// all, and it has ten calls, so that the clock can see it.
fn micros_to_explain(report: Report, id: PluginId) -> Int {
  var best = Int.max_value()
  for _ in 0..5 {
    start = Clock.monotonic()
    for _ in 0..10 { verify(report.explain(id) is not none, "it lingers") }
    best = min(best, (Clock.monotonic() - start).micros())
  }

  best
}

fn micros_to_explain_all(report: Report) -> Int {
  report.lingering.sum(version => micros_to_explain(report, version.id))
}

// Returns how many lines that took.
fn explain_all(report: Report) -> Int {
  report.lingering.sum(version => {
    (report.explain(version.id) else panic("it lingers")).count("\n") + 1
  })
}

fn import_chain(count: Int) {
  var runtime = Runtime.new()
  (oldest, newest) = load_import_chain(edit runtime, count)
  report = timed_collect(edit runtime, "collect a chain of {count.with_commas()} imports", count)
  verify(report.holding_path(oldest)?.size == count - 1, "the path is the chain")
  runtime.retire(newest)
  verify(runtime.collect().unloaded.size == count, "the chain goes at once")
}

// One plug-in imports every version, and lets go of the even ones and then of the odd ones.
fn many_imports(count: Int) {
  var runtime = Runtime.new()
  imports = List.filled_by(count, n => runtime.load(Manifest { name: "layout", version: "v{n}" }))
  runtime.retire(imports[count - 1])
  ads = runtime.load(Manifest { ..layout(1, "ads"), imports })
  for parity in 0..2 {
    half = shuffled(count).filter(n => n % 2 == parity).map(n => imports[n])
    start = Clock.monotonic()
    for imported in half { runtime.remove_import(ads, imported) }
    print_time("remove {half.size.with_commas()} imports of one plug-in", start, half.size)
    unloaded = runtime.collect().unloaded.map(version => version.id)
    verify(Set.of(unloaded) == Set.of(half), "just the versions whose imports were removed go")
  }
}

// Each reload renders 100 pages, and the server keeps one page from each of the last three.
fn busy_day(count: Int) {
  var runtime = Runtime.new(), recent = Deque<unload.PinId>()
  site = runtime.add_call_site("render")
  start = Clock.monotonic()
  for version in 0..count / 100 {
    page_type = reload(edit runtime, version)
    plugin = runtime.plugin_of(page_type)
    for n in 0..100 {
      page = runtime.allocate(page_type)
      function = runtime.resolve(site, page)
      verify(function.plugin == plugin, "a page is rendered by its own version")
      runtime.end_call(runtime.begin_call(function, page))
      if n == 0 { recent.push_back(runtime.pin("recent page", page)) }
    }

    if recent.size > 3 and recent.pop_front() is some(pin) { runtime.unpin(pin) }
    _ = runtime.collect()
    verify(runtime.usage().plugins <= 3 and page_type.number() < 4, "versions don't pile up")
  }

  print_time(
    "render pages over {(count / 100).with_commas()} reloads and collections",
    start,
    count,
  )
}

fn cached_calls(count: Int) {
  var runtime = Runtime.new(), found = 0
  site = runtime.add_call_site("render")
  pages = List.filled_by(4, version => runtime.allocate(reload(edit runtime, version)))
  first = runtime.resolve(site, pages[0])
  start = Clock.monotonic()
  for n in 0..count { found += Int(runtime.resolve(site, pages[n % 4]) == first) }
  print_time("resolve calls on four types", start, count)
  verify(found == count.ceil_div(4) and runtime.cache_misses() == 4, "each type misses once")
}

// The server's Articles have no fields, and its Slots have just weak ones.
fn server_type(edit runtime: Runtime, name: Str) -> TypeId {
  types: List<TypeSpec> = [
    TypeSpec { name: "Article" },
    TypeSpec { name: "Slot", has_weak_extra_fields: true },
  ]
  runtime.type_named(runtime.load(Manifest { name: "server", version: "v1", types }), name)
}

fn shuffled(count: Int) -> List<Int> {
  var order = List.filled_by(count, n => n), rng = random.new(count)
  rng.shuffle(edit order)
  order
}

// One table maps each article to the next, and the last to a page.
fn entry_chain(count: Int) {
  var runtime = Runtime.new()
  article_type = server_type(edit runtime, "Article")
  page_type = reload(edit runtime, 1)
  v1 = runtime.plugin_of(page_type)
  objects = List.filled_by(
    count + 1,
    n => runtime.allocate(if n < count { article_type } else { page_type }),
  )
  pin = runtime.pin("lead", objects[0])
  links = runtime.add_table("links")
  order = shuffled(count)
  start = Clock.monotonic()
  for n in order { runtime.put_entry(links, objects[n], objects[n + 1]) }
  print_time("put entries in a shuffled order", start, count)

  _ = reload(edit runtime, 2)
  held = timed_collect(edit runtime, "collect a chain of entries", count)
  verify(held.freed_objects == 0 and held.holding_path(v1)?.size == count + 3, "the chain holds")
  lines = (held.explain(v1) else panic("it lingers")).lines()
  verify(
    lines.size == 6 and lines[2].ends_with("({count.with_commas()} of these in a row)"),
    "the chain takes one line",
  )

  verify(runtime.entries(links).size == count, "every entry is listed")
  again = Clock.monotonic()
  for n in order {
    verify(runtime.entry(links, objects[n]) == objects[n + 1], "each key has its value")
    runtime.remove_entry(links, objects[n])
    runtime.put_entry(links, objects[n], objects[n + 1])
  }

  print_time("get, remove and put each entry", again, count)
  verify(Clock.monotonic() - again <= 5us * max(count, 1_000_000), "a large table is quick")

  runtime.unpin(pin)
  freed = timed_collect(edit runtime, "collect the chain once it's garbage", count)
  verify(
    freed.freed_objects == count + 1 and freed.removed_entries == count,
    "the chain goes at once",
  )
}

// Each version has a table that maps the lead to a page of the version before. So the lead is a key
// in every table, and each entry has to wait for its plug-in.
fn table_chain(count: Int) {
  var runtime = Runtime.new()
  lead = runtime.allocate(server_type(edit runtime, "Article"))
  pin = runtime.pin("lead", lead)
  plugins = List.filled_by(count, n => {
    runtime.load(Manifest { name: "layout", version: "v{n}", types: [TypeSpec { name: "Page" }] })
  })

  for n in shuffled(count - 1) {
    page = runtime.allocate(runtime.type_named(plugins[n], "Page"))
    runtime.put_entry(runtime.add_table("pages", inside: plugins[n + 1]), lead, page)
  }

  held = timed_collect(edit runtime, "collect a chain of {count.with_commas()} tables", count)
  verify(held.holding_path(plugins[0])?.size == 3 * count - 2, "the path goes through every table")
  runtime.unpin(pin)
  freed = timed_collect(edit runtime, "collect it once their key has gone", count)
  verify(freed.unloaded.size == count - 1 and freed.removed_entries == 1, "the tables go at once")
}

// One list of weak fields, of which every other one refers to a page that nothing holds.
fn listeners(count: Int) {
  var runtime = Runtime.new()
  list = runtime.allocate(server_type(edit runtime, "Slot"), extra_fields: count)
  _ = runtime.pin("listeners", list)
  page_type = reload(edit runtime, 1)
  for n in shuffled(count) {
    runtime.set_field(list, n, if n % 2 == 0 { list } else { runtime.allocate(page_type) })
  }

  report = timed_collect(edit runtime, "collect a list of weak fields", count)
  verify(
    report.freed_objects == count / 2 and report.emptied_fields == count / 2,
    "half are emptied",
  )
}

fn main() {
  count = if Env.args().first() is some(arg) { arg.to_int() else 0 } else { 1_000_000 }
  verify(count >= versions, "the argument is a number of objects, from {versions} up")
  Console.print("{count.with_commas()} objects")
  tangle(count)
  history(count)
  stretched_trees(count)
  long_paths(count)
  archive(count)
  import_chain(count / 10)
  many_imports(count / 10)
  busy_day(count)
  cached_calls(count)
  entry_chain(count)
  table_chain(count / 10)
  listeners(count)
}
