// A morning at a newspaper's publishing server. The layout plug-in is reloaded twice, and each
// collection says which old versions went and what holds the others.

import unload { CallSiteId, Function, Manifest, Method, ObjectId, PluginId, Runtime, TypeSpec }

// The positions of Edition's field and of the archive's global.
const cover = 0
const latest = 0

fn layout(version: Str, style: Str) -> Manifest {
  Manifest {
    name: "layout",
    version,
    types: [TypeSpec { name: "Page", methods: [Method { name: "render", function: "draw_page" }] }],
    functions: [Function { name: "draw_page", code: copy style.bytes }],
  }
}

fn archive() -> Manifest {
  Manifest {
    name: "archive",
    version: "v1",
    types: [TypeSpec { name: "Edition", fields: ["cover"] }],
    globals: ["latest"],
  }
}

fn new_page(edit runtime: Runtime, plugin: PluginId) -> ObjectId {
  runtime.allocate(runtime.type_named(plugin, "Page"))
}

// A real host would run the code. This one prints it.
fn render(edit runtime: Runtime, site: CallSiteId, page: ObjectId) {
  function = runtime.resolve(site, page)
  call = runtime.begin_call(function, page)
  style = runtime.function(function).code.utf8_lossy()
  number = runtime.type_of(page).number()
  Console.print("rendered a page with type number {number} in {style}")
  runtime.end_call(call)
}

fn collect(edit runtime: Runtime) {
  report = runtime.collect()
  for version in report.unloaded { Console.print("unloaded {version}") }
  Console.print(
    "objects freed: {report.freed_objects}, cached targets cleared: {report.cleared_targets}"
  )
  for version in report.lingering {
    if report.explain(version.id) is some(reason) { Console.print(reason) }
  }
}

fn main() {
  var runtime = Runtime.new()
  site = runtime.add_call_site("render")

  Console.print("06:00 The first edition goes into the archive.")
  shelf = runtime.load(archive())
  front_page = new_page(edit runtime, runtime.load(layout("v1", "five columns")))
  render(edit runtime, site, front_page)
  edition = runtime.allocate(runtime.type_named(shelf, "Edition"))
  runtime.set_field(edition, cover, front_page)
  runtime.set_global(shelf, latest, edition)

  Console.print("\n09:00 The layout is reloaded twice, while a slow request is running.")
  v2 = runtime.load(layout("v2", "six columns"))
  slow_call = runtime.begin_call(runtime.function_named(v2, "draw_page"))
  _ = runtime.load(layout("v3", "four columns"))
  collect(edit runtime)

  Console.print("\n09:05 The request ends, and the archive lets go of the cover.")
  runtime.end_call(slow_call)
  runtime.set_field(edition, cover, none)
  collect(edit runtime)

  Console.print("\n12:00 Two new versions take the freed type numbers, and each runs its own code.")
  render(edit runtime, site, new_page(edit runtime, runtime.load(layout("v4", "tabloid"))))
  render(edit runtime, site, new_page(edit runtime, runtime.load(layout("v5", "broadsheet"))))
}
