// Explanations of paths that are too long to show in full.

import unload { Manifest, PluginId, Report, Runtime, TypeSpec }
import ./helpers { layout, new_page }

type Cell = node | entry

// Returns the report on a server whose queue is a list of these cells, and the retired version
// whose page the last of them holds.
fn queue_of(cells: [Cell]) -> (Report, PluginId) {
  var runtime = Runtime.new()
  server = runtime.load(Manifest {
    name: "server",
    version: "v1",
    types: [
      TypeSpec { name: "Node", fields: ["next"] },
      TypeSpec { name: "Entry", fields: ["rest"] },
    ],
    globals: ["queue"],
  })

  types = ["Node", "Entry"].map(name => runtime.type_named(server, name))
  v1 = runtime.load(layout("v1"))
  var head = new_page(edit runtime, v1)
  for cell in reverse cells {
    object = runtime.allocate(types[Int(cell)])
    runtime.set_field(object, 0, head)
    head = object
  }

  runtime.set_global(server, 0, head)
  runtime.retire(v1)
  (runtime.collect(), v1)
}

fn alternating(count: Int, first: Cell = :node) -> List<Cell> {
  List.filled_by(count, n => Cell.all[(Int(first) + n) % 2])
}

const opening = """
  layout v1 is still loaded, because
    the runtime keeps the current server v1, whose global queue holds

  """

const node = "  an object of type Node from server v1, whose field next holds\n"
const entry = "  an object of type Entry from server v1, whose field rest holds\n"

const closing =
  "  an object of type Page, which keeps\n  the type Page, which belongs to\n  layout v1"

test "a path of 41 lines is explained in full" {
  (report, v1) = queue_of(alternating(38))
  expect report.holding_path(v1)?.size == 41
  expect report.explain(v1) == opening + (node + entry).repeat(19) + closing
}

test "a path of 42 lines has its middle two left out" {
  (report, v1) = queue_of(alternating(39))
  first = opening + (node + entry).repeat(9) + node
  last = (entry + node).repeat(9) + closing
  expect report.explain(v1) == "{first}  (2 steps left out)\n{last}"
}

test "a queue of 100,000 objects is explained by its two ends, and its path is whole" {
  (report, v1) = queue_of(alternating(100_000))
  expect report.holding_path(v1)?.size == 100_003
  words = report.explain(v1) else panic("v1 lingers")
  expect words.lines().size == 43
  first = opening + (node + entry).repeat(9) + node
  last = (node + entry).repeat(9) + closing
  expect words == "{first}  (99,963 steps left out)\n{last}"
}

test "what's left out is counted in steps, and not in lines" {
  (report, v1) = queue_of(
    List.filled(1000, Cell.node)
      + alternating(60, :entry)
      + List.filled(500, Cell.entry)
      + alternating(60)
  )

  expect report.holding_path(v1)?.size == 1623
  lines = (report.explain(v1) else panic("v1 lingers")).lines()
  expect lines.size == 43
  expect lines[2].ends_with("(1,000 of these in a row)") and lines[21] == "  (584 steps left out)"
}
