// Explanations of paths that are too long to show in full.

import random
import unload { Manifest, ObjectId, PluginId, Report, Runtime, TypeSpec }
import ./helpers { last_page, layout, new_page }
import ./model as plain

type Cell = node | job

// Returns the report on a server whose queue is a list of these cells, and the retired version
// whose page the last of them holds.
fn queue_of(cells: [Cell]) -> (Report, PluginId) {
  var runtime = Runtime.new()
  server = runtime.load(Manifest {
    name: "server",
    version: "v1",
    types: [
      TypeSpec { name: "Node", fields: ["next"] },
      TypeSpec { name: "Job", fields: ["rest"] },
    ],
    globals: ["queue"],
  })

  types = ["Node", "Job"].map(name => runtime.type_named(server, name))
  v1 = runtime.load(layout("v1"))
  var head = new_page(edit runtime, v1)
  for cell in reverse cells {
    object = runtime.allocate(types[Int(cell)])
    runtime.set_field(object, 0, head)
    head = object
  }

  runtime.set_global(server, 0, head)
  runtime.retire(v1)
  (runtime.collect(), v1)
}

fn alternating(count: Int, first: Cell = :node) -> List<Cell> {
  List.filled_by(count, n => Cell.all[(Int(first) + n) % 2])
}

const opening = """
  layout v1 is still loaded, because
    the runtime keeps the current server v1, whose global queue holds

  """

const node = "  an object of type Node from server v1, whose field next holds\n"
const job = "  an object of type Job from server v1, whose field rest holds\n"

const closing =
  "  an object of type Page, which keeps\n  the type Page, which belongs to\n  layout v1"

test "a path of 41 lines is explained in full" {
  (report, v1) = queue_of(alternating(38))
  expect report.holding_path(v1)?.size == 41
  expect report.explain(v1) == opening + (node + job).repeat(19) + closing
}

test "a path of 42 lines has its middle two left out" {
  (report, v1) = queue_of(alternating(39))
  first = opening + (node + job).repeat(9) + node
  last = (job + node).repeat(9) + closing
  expect report.explain(v1) == "{first}  (2 steps left out)\n{last}"
}

test "a queue of 100,000 objects is explained by its two ends, and its path is whole" {
  (report, v1) = queue_of(alternating(100_000))
  expect report.holding_path(v1)?.size == 100_003
  words = report.explain(v1) else panic("v1 lingers")
  expect words.lines().size == 43
  first = opening + (node + job).repeat(9) + node
  last = (node + job).repeat(9) + closing
  expect words == "{first}  (99,963 steps left out)\n{last}"
}

test "what's left out is counted in steps, and not in lines" {
  (report, v1) = queue_of(
    List.filled(1000, Cell.node)
      + alternating(60, :job)
      + List.filled(500, Cell.job)
      + alternating(60)
  )

  expect report.holding_path(v1)?.size == 1623
  lines = (report.explain(v1) else panic("v1 lingers")).lines()
  expect lines.size == 43
  expect lines[2].ends_with("(1,000 of these in a row)") and lines[21] == "  (584 steps left out)"
}

// Grows a random tree from a pin. Each branch is a run of pages of any version, and a few also go
// through a new version's global. So the paths share their steps, and part ways within runs too.
fn random_tree(seed: Int) -> Report {
  var runtime = Runtime.new(), rng = random.new(seed)
  var versions = List.filled_by(3, n => runtime.load(layout("v{n}")))
  var pages: List<ObjectId> = [new_page(edit runtime, versions[0])]
  _ = runtime.pin("tree", pages[0])

  // The further back a branch may start, the bushier the tree is.
  reach = 1 << rng.below(4)
  for n in 3..120 {
    var end = pages[pages.size - 1 - rng.below(min(reach, pages.size))]
    (version, link) = (versions[rng.below(3)], rng.below(2))
    for _ in 0..=rng.below(4) {
      page = new_page(edit runtime, version)
      free = if runtime.field(end, link) is none { link } else { 1 - link }
      if runtime.field(end, free) is not none { break }
      runtime.set_field(end, free, page)
      pages.push(page)
      end = page
    }

    if runtime.field(end, 1 - link) is not none { continue }
    versions.push(runtime.load(layout("v{n}")))
    runtime.set_field(end, 1 - link, new_page(edit runtime, versions[versions.size - 1]))
    if rng.below(8) == 0 {
      pages.push(new_page(edit runtime, version))
      runtime.set_global(versions[versions.size - 1], last_page, pages[pages.size - 1])
    }
  }

  runtime.collect()
}

// How many steps a reader would take this line to stand for.
fn steps_in(line: Str) -> Int {
  count = line.cut('(').1 else return 1
  count.cut(' ').0.replace(",", "").to_int() else panic("a count follows the bracket")
}

test "any explanation is short, and accounts for each step of its path" (seed: Int) {
  report = random_tree(seed)
  for version in report.lingering {
    path = report.holding_path(version.id) else panic("it lingers")
    words = report.explain(version.id) else panic("it lingers")
    lines = words.lines()
    expect lines.size <= 43 and lines[1..lines.size - 1].sum(line => steps_in(line)) == path.size
    expect words == plain.in_words(version, path)
  }
}

test "random trees do have paths on both sides of the limit" {
  report = random_tree(1)
  shortened =
    report.lingering.count(version => { report.explain(version.id)?.contains("left out") == true })

  expect shortened >= 10 and report.lingering.size - shortened >= 10
}
