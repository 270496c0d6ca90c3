// Names, versions and labels that have line breaks or other control characters in them.

import unload { Function, Manifest, PluginId, Problem, Report, Runtime, TypeSpec }
import ./helpers { layout, new_page }
import ./model as plain

// Returns the report on a retired layout whose page is held by a pin with this label.
fn pinned_page(label: Str, version: Str = "v1") -> (Report, PluginId) {
  var runtime = Runtime.new()
  retired = runtime.load(layout(version))
  _ = runtime.pin(label, new_page(edit runtime, retired))
  _ = runtime.load(layout("v2"))
  (runtime.collect(), retired)
}

test "a headline of two lines takes one line of an explanation" {
  (report, v1) = pinned_page("Storm hits coast\nThousands without power")
  path = report.holding_path(v1) else panic("v1 lingers")
  expect path[0].text == `the pin "Storm hits coast\nThousands without power" holds`
  expect report.explain(v1) == """
    layout v1 is still loaded, because
      the pin "Storm hits coast\\nThousands without power" holds
      an object of type Page, which keeps
      the type Page, which belongs to
      layout v1
    """
}

test "a version with its line ending prints on one line, and is kept as it was given" {
  (report, v1) = pinned_page("front page", "v1\r\n")
  lines = (report.explain(v1) else panic("v1 lingers")).lines()
  expect lines.size == 5
  expect lines[0] == `layout v1\r\n is still loaded, because` and lines[4] == `  layout v1\r\n`
  expect "{report.lingering[0]}" == `layout v1\r\n`
  expect report.lingering[0].version == "v1\r\n"
}

test "the names of a global, a type, a field and a table each stay on their line" {
  var runtime = Runtime.new()
  server = runtime.load(Manifest {
    name: "server",
    version: "v1",
    types: [TypeSpec { name: "c\nd", fields: ["e\nf"] }],
    globals: ["a\nb"],
  })

  v1 = runtime.load(layout("v1"))
  cell_type = runtime.type_named(server, "c\nd")
  first = runtime.allocate(cell_type)
  second = runtime.allocate(cell_type)
  runtime.set_global(server, 0, first)
  runtime.set_field(first, 0, second)
  table = runtime.add_table("g\nh")
  runtime.put_entry(table, second, new_page(edit runtime, v1))
  _ = runtime.load(layout("v2"))
  expect runtime.collect().explain(v1) == """
    layout v1 is still loaded, because
      the runtime keeps the current server v1, whose global a\\nb holds
      an object of type c\\nd from server v1, whose field e\\nf holds
      an object of type c\\nd from server v1, whose entry in the table "g\\nh" holds
      an object of type Page, which keeps
      the type Page, which belongs to
      layout v1
    """
}

test "a label is shown whole, and only its control characters are spelled out" {
  (label, shown) = each(
    (`Mayor says "no" in C:\news, café`, `Mayor says "no" in C:\news, café`),
    ("a\tb\u{1b}c\u{2028}", `a\tb\u{1b}c\u{2028}`),
    ("a\n  (5 steps left out)\n", `a\n  (5 steps left out)\n`),
    ("\n".repeat(100_000), `\n`.repeat(100_000)),
  )

  (report, v1) = pinned_page(label)
  lines = (report.explain(v1) else panic("v1 lingers")).lines()
  expect lines.size == 5 and lines[1] == "  the pin \"{shown}\" holds"
}

test "names that are shown alike are still different, and a problem has the name as it was given" {
  var runtime = Runtime.new()
  types: List<TypeSpec> = [TypeSpec { name: "A\nB", fields: ["only"] }, TypeSpec { name: `A\nB` }]
  v1 = runtime.load(Manifest { name: "layout", version: "v1", types })
  for type_spec in types {
    object = runtime.allocate(runtime.type_named(v1, type_spec.name))
    expect runtime.field_count(object) == type_spec.fields.size
  }

  expect runtime.type_named(v1, "X\nY") fails :unknown_name("X\nY")
  expect "{Problem.unknown_name("X\nY")}" == `nothing there is named X\nY`
}

// Returns the report on a heap in which everything has this name. Its paths have each kind of step,
// and one is too long to show in full.
fn report_with_name(name: Str) -> Report {
  var runtime = Runtime.new(), versions = List<PluginId>()
  for _ in 0..7 {
    versions.push(runtime.load(Manifest {
      name,
      version: name,
      types: [TypeSpec { name, fields: [name] }],
      functions: [Function { name, local_count: 1 }],
      globals: [name],
    }))
  }

  objects = versions.map(id => runtime.allocate(runtime.type_named(id, name), extra_fields: 1))
  call = runtime.begin_call(runtime.function_named(versions[0], name), objects[1])
  runtime.set_local(call, 0, objects[2])
  runtime.put_entry(runtime.add_table(name), objects[2], objects[3])
  runtime.put_entry(runtime.add_table(name, inside: versions[3]), objects[2], objects[4])
  runtime.set_global(versions[4], 0, objects[5])
  runtime.add_import(versions[6], runtime.load(Manifest { name: "fonts", version: name }))
  _ = runtime.load(Manifest { name: "fonts", version: name })

  var head = new_page(edit runtime, runtime.load(layout(name)))
  for n in 0..100 {
    cell = runtime.allocate(runtime.type_named(versions[6], name), extra_fields: 1)
    runtime.set_field(cell, n / 2 % 2, head)
    head = cell
  }

  _ = runtime.pin(name, head)
  _ = runtime.load(layout(name))
  runtime.collect()
}

// All that the package says of that heap, and each problem that has a name in it.
fn all_words(name: Str) -> List<Text> {
  report = report_with_name(name)
  var words = [
    Problem.unknown_name(name),
    :duplicate_name(name),
    :not_imported(name),
    :import_in_use(name),
  ].map(problem => "{problem}")

  for version in report.lingering {
    expect version.version == name
    words.push("{version}")
    words.push(report.explain(version.id) else panic("it lingers"))
    for step in report.holding_path(version.id) else panic("it lingers") { words.push(step.text) }
  }

  words
}

// Any character at all would seldom be a control character.
type NamePart = early(u8) | near_separators(u8) | anything(Text)

fn NamePart.text(self) -> Text {
  match self {
    :early(code) => "{Char(code)}"
    :near_separators(n) => "{Char.of(0x2026 + u32(n % 6)) else panic("these are characters")}"
    :anything(text) => text
  }
}

test "whatever things are named, the words differ only in the names" (parts: List<NamePart>) {
  name = parts.map(part => part.text()).join("")
  expect all_words(name) == all_words("@").map(words => words.replace("@", plain.shown(name)))
}

test "that heap does have each kind of step, and an explanation of 43 lines" {
  report = report_with_name("@")
  steps = report.lingering.flat_map(version => report.holding_path(version.id) else [])
  links = steps.map(step => "{step.link}")
  expect Set.of(links.map(link => link.cut('(').0)).size == 10
  words = all_words("@")
  expect words.any(text => text.lines().size == 43 and text.contains("in a row"))
  for phrase in ["entry in the table", "whose table", "whose field @", "keeps the current @"] {
    expect words.any(text => text.contains(phrase))
  }
}

test "each character is shown as the rule says" {
  for code in 0..=0x10ffff {
    char = Char.of(u32(code)) else continue
    expect "{Problem.unknown_name("{char}")}" == "nothing there is named {plain.shown("{char}")}"
  }
}
