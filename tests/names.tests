// Names, versions and labels that have line breaks or other control characters in them.

import unload { Manifest, PluginId, Problem, Report, Runtime, TypeSpec }
import ./helpers { layout, new_page }

// Returns the report on a retired layout whose page is held by a pin with this label.
fn pinned_page(label: Str, version: Str = "v1") -> (Report, PluginId) {
  var runtime = Runtime.new()
  retired = runtime.load(layout(version))
  _ = runtime.pin(label, new_page(edit runtime, retired))
  _ = runtime.load(layout("v2"))
  (runtime.collect(), retired)
}

test "a headline of two lines takes one line of an explanation" {
  (report, v1) = pinned_page("Storm hits coast\nThousands without power")
  path = report.holding_path(v1) else panic("v1 lingers")
  expect path[0].text == `the pin "Storm hits coast\nThousands without power" holds`
  expect report.explain(v1) == """
    layout v1 is still loaded, because
      the pin "Storm hits coast\\nThousands without power" holds
      an object of type Page, which keeps
      the type Page, which belongs to
      layout v1
    """
}

test "a version with its line ending prints on one line, and is kept as it was given" {
  (report, v1) = pinned_page("front page", "v1\r\n")
  lines = (report.explain(v1) else panic("v1 lingers")).lines()
  expect lines.size == 5
  expect lines[0] == `layout v1\r\n is still loaded, because` and lines[4] == `  layout v1\r\n`
  expect "{report.lingering[0]}" == `layout v1\r\n`
  expect report.lingering[0].version == "v1\r\n"
}

test "the names of a global, a type, a field and a table each stay on their line" {
  var runtime = Runtime.new()
  server = runtime.load(Manifest {
    name: "server",
    version: "v1",
    types: [TypeSpec { name: "c\nd", fields: ["e\nf"] }],
    globals: ["a\nb"],
  })

  v1 = runtime.load(layout("v1"))
  cell_type = runtime.type_named(server, "c\nd")
  first = runtime.allocate(cell_type)
  second = runtime.allocate(cell_type)
  runtime.set_global(server, 0, first)
  runtime.set_field(first, 0, second)
  table = runtime.add_table("g\nh")
  runtime.put_entry(table, second, new_page(edit runtime, v1))
  _ = runtime.load(layout("v2"))
  expect runtime.collect().explain(v1) == """
    layout v1 is still loaded, because
      the runtime keeps the current server v1, whose global a\\nb holds
      an object of type c\\nd from server v1, whose field e\\nf holds
      an object of type c\\nd from server v1, whose entry in the table "g\\nh" holds
      an object of type Page, which keeps
      the type Page, which belongs to
      layout v1
    """
}

test "a label is shown whole, and only its control characters are spelled out" {
  (label, shown) = each(
    (`Mayor says "no" in C:\news, café`, `Mayor says "no" in C:\news, café`),
    ("a\tb\u{1b}c\u{2028}", `a\tb\u{1b}c\u{2028}`),
    ("a\n  (5 steps left out)\n", `a\n  (5 steps left out)\n`),
    ("\n".repeat(100_000), `\n`.repeat(100_000)),
  )

  (report, v1) = pinned_page(label)
  lines = (report.explain(v1) else panic("v1 lingers")).lines()
  expect lines.size == 5 and lines[1] == "  the pin \"{shown}\" holds"
}

test "names that are shown alike are still different, and a problem has the name as it was given" {
  var runtime = Runtime.new()
  types: List<TypeSpec> = [TypeSpec { name: "A\nB", fields: ["only"] }, TypeSpec { name: `A\nB` }]
  v1 = runtime.load(Manifest { name: "layout", version: "v1", types })
  for type_spec in types {
    object = runtime.allocate(runtime.type_named(v1, type_spec.name))
    expect runtime.field_count(object) == type_spec.fields.size
  }

  expect runtime.type_named(v1, "X\nY") fails :unknown_name("X\nY")
  expect "{Problem.unknown_name("X\nY")}" == `nothing there is named X\nY`
}
