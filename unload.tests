// These tests look at what callers can't see. The rest are in tests/.

import bytes { Bytes }

fn one_type(version: Str) -> Manifest {
  Manifest { name: "layout", version, types: [TypeSpec { name: "Page", fields: ["next"] }] }
}

test "a list that holds many versions is visited once, and stored once in their paths" {
  var runtime = Runtime.new(), head: ObjectId? = none
  for version in 0..50 {
    page_type = runtime.type_named(runtime.load(one_type("v{version}")), "Page")
    for _ in 0..10 {
      page = runtime.allocate(page_type)
      runtime.set_field(page, 0, head)
      head = page
    }
  }

  _ = runtime.pin("history", head else panic("there are pages"))
  var traced = copy runtime.graph
  var trace = traced.roots()
  traced.trace_from_roots(edit trace)
  expect trace.queue.size == 1 + 500 + 50 + 50

  // The steps are the pin, the pages before v0's first, and two more for each retired version.
  report = runtime.collect()
  expect report.lingering.size == 49 and report.paths.steps.size == 1 + 490 + 2 * 49
  expect report.holding_path(report.lingering[0].id)?.size == 1 + 490 + 2
}

// A test in tests/ couldn't draw a link, since it can't make a TableId.
data Row is Json, Bytes { link: Link }

test "any link can be written in a host's record, and reads back unless it has an id" (link: Link) {
  row = Row { link }
  expected: Row? = if link is :entry(_) { none } else { row }
  expect json.try_decode<Row>(json.encode(row)) == expected
  expect bytes.try_decode<Row>(bytes.encode(row)) == expected
}
