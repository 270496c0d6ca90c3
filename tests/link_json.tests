// Links in a host's own records, written as JSON and read back.

import json { Json }
import unload { Link, Runtime }
import ./helpers { last_page, layout, new_page, next }

data Row is Json { link: Link }

test "each link but an entry's is written as it was before tables, and reads back" {
  (link, written) = each(
    (Link.pinned, `"pinned"`),
    (Link.running, `"running"`),
    (Link.receiver, `"receiver"`),
    (Link.local(2), `{"local":2}`),
    (Link.field(0), `{"field":0}`),
    (Link.instance_of, `"instance_of"`),
    (Link.defined_by, `"defined_by"`),
    (Link.global(1), `{"global":1}`),
    (Link.imports, `"imports"`),
  )

  record = `{"link":` + written + "}"
  expect json.encode(Row { link }) == record
  expect json.decode<Row>(record) == Row { link }
}

test "an entry's link says which table, but is written without it" {
  var runtime = Runtime.new()
  server = runtime.load(layout("v1", "server"))
  v1 = runtime.load(layout("v1"))
  first = new_page(edit runtime, server)
  second = new_page(edit runtime, server)
  runtime.set_global(server, last_page, first)
  runtime.set_field(first, next, second)
  pages = runtime.add_table("pages")
  runtime.put_entry(pages, second, new_page(edit runtime, v1))
  _ = runtime.load(layout("v2"))

  links = (runtime.collect().holding_path(v1) else panic("v1 lingers")).map(step => step.link)
  expect links[2] == :entry(pages)
  expect json.encode(links) == `[{"global":0},{"field":0},"entry","instance_of","defined_by"]`
}

test "an entry's link is refused when it's read, even with the parts of an id" {
  record = each(
    `{"link":"entry"}`,
    `{"link":{"entry":0}}`,
    `{"link":{"entry":{"key":{"tag":0,"number":0,"generation":0}}}}`,
  )

  expect json.decode<Row>(record) fails json.Error { .. }
}
