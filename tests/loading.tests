import unload { Function, Manifest, Method, Runtime, TypeSpec, Usage }
import ./helpers { layout }
import ./newsroom { Newsroom }

test "a plug-in's types and code are found by name" {
  var runtime = Runtime.new()
  v1 = runtime.load(layout("v1"))
  expect "{runtime.version(v1)}" == "layout v1"
  expect runtime.plugin_of(runtime.type_named(v1, "Page")) == v1
  expect runtime.function(runtime.function_named(v1, "render")).code == "v1".bytes
  expect runtime.type_named(v1, "render") fails :unknown_name("render")
  expect runtime.function_named(v1, "Page") fails :unknown_name("Page")
  expect runtime.usage() == Usage {
    plugins: 1,
    types: 1,
    code_bytes: 2,
    globals: 1,
    objects: 0,
    call_sites: 0,
    cached_targets: 0,
  }
}

test "a reload makes the new version current, with types of its own" {
  var runtime = Runtime.new()
  v1 = runtime.load(layout("v1"))
  v2 = runtime.load(layout("v2"))
  expect runtime.current_version("layout") == v2 and runtime.is_loaded(v1)
  expect runtime.type_named(v1, "Page") != runtime.type_named(v2, "Page")
}

test "two loads with the same version are still two plug-ins" {
  var room = Newsroom.new()
  (_, pin) = room.new_pinned_page("front page")
  second = room.runtime.load(layout("v1"))
  expect second != room.layout and room.current_layout() == second
  expect room.runtime.collect().lingering.map(version => version.id) == [room.layout]

  room.runtime.unpin(pin)
  expect room.runtime.collect().unloaded.map(version => version.id) == [room.layout]
  expect room.current_layout() == second
}

test "retiring an old version again leaves its successor current" {
  var runtime = Runtime.new()
  v1 = runtime.load(layout("v1"))
  v2 = runtime.load(layout("v2"))
  runtime.retire(v1)
  expect runtime.current_version("layout") == v2
  runtime.retire(v2)
  expect runtime.current_version("layout") is none
}

test "a manifest that declares a name twice changes nothing" {
  var runtime = Runtime.new()
  v1 = runtime.load(layout("v1"))
  before = runtime.usage()
  bad = each(
    Manifest { ..layout("v2"), globals: ["x", "x"] },
    Manifest { ..layout("v2"), functions: [Function { name: "x" }, Function { name: "x" }] },
    Manifest { ..layout("v2"), types: [TypeSpec { name: "x" }, TypeSpec { name: "x" }] },
    Manifest { ..layout("v2"), types: [TypeSpec { name: "Page", fields: ["x", "x"] }] },
    with_methods(List.filled(2, Method { name: "x", function: "render" })),
  )

  expect runtime.load(bad) fails :duplicate_name("x")
  expect runtime.usage() == before and runtime.current_version("layout") == v1
}

test "a method has to name a function of its own plug-in or of an import" {
  var runtime = Runtime.new()
  v1 = runtime.load(layout("v1"))
  before = runtime.usage()
  missing = with_methods([Method { name: "m", function: "x" }])
  expect runtime.load(missing) fails :unknown_name("x")
  missing_in_import = with_methods([Method { name: "m", function: "x", from: v1 }])
  expect runtime.load(Manifest { ..missing_in_import, imports: [v1] }) fails :unknown_name("x")
  borrowed = with_methods([Method { name: "m", function: "render", from: v1 }])
  expect runtime.load(borrowed) fails :not_imported("render")
  expect runtime.usage() == before and runtime.current_version("layout") == v1
}

fn with_methods(methods: [Method]) -> Manifest {
  Manifest { ..layout("v2"), types: [TypeSpec { name: "Page", methods }] }
}
