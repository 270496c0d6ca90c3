// The layout plug-in that most tests load, and other small helpers.

import unload { Function, Manifest, Method, ObjectId, PluginId, Runtime, TypeSpec, Version }

// Page's fields and layout's global, by position.
pub const next = 0
pub const body = 1
pub const last_page = 0

pub fn layout(version: Str, name: Str = "layout") -> Manifest {
  Manifest {
    name,
    version,
    types: [
      TypeSpec {
        name: "Page",
        fields: ["next", "body"],
        methods: [Method { name: "render", function: "render" }],
      },
    ],
    functions: [Function { name: "render", code: copy version.bytes, local_count: 2 }],
    globals: ["last_page"],
  }
}

pub fn new_page(edit runtime: Runtime, plugin: PluginId) -> ObjectId {
  runtime.allocate(runtime.type_named(plugin, "Page"))
}

pub fn names(versions: [Version]) -> List<Text> { versions.map(version => "{version}").sorted() }

pub fn numbered(noun: Str, count: Int) -> List<Text> { List.filled_by(count, n => "{noun} {n}") }
