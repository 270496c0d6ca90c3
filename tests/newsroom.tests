// A server with a layout and an ads plug-in, for the tests of weak fields and tables.

import unload { Manifest, ObjectId, PinId, PluginId, Runtime, TypeSpec }

// Slot's fields, Page's field and layout's global, by position.
pub const next = 0
pub const last = 1
pub const first_extra = 2
pub const article = 0
pub const listener = 0

pub data Newsroom { runtime: Runtime, server: PluginId, layout: PluginId, ads: PluginId }

fn layout_manifest(version: Str) -> Manifest {
  Manifest {
    name: "layout",
    version,
    types: [TypeSpec { name: "Page", fields: ["article"] }],
    globals: ["listener"],
  }
}

pub fn Newsroom.new(tag: u32 = 0) -> Newsroom {
  var runtime = Runtime.new(tag)
  slot = TypeSpec {
    name: "Slot",
    fields: ["next", "last"],
    weak_fields: ["last"],
    has_weak_extra_fields: true,
  }

  server = runtime.load(Manifest {
    name: "server",
    version: "v1",
    types: [TypeSpec { name: "Article" }, slot],
  })

  layout = runtime.load(layout_manifest("v1"))
  ads = runtime.load(Manifest { name: "ads", version: "v1", types: [TypeSpec { name: "Banner" }] })
  Newsroom { runtime, server, layout, ads }
}

// `layout` goes on naming v1.
pub fn Newsroom.reload(edit self) { _ = @runtime.load(layout_manifest("v2")) }

pub fn Newsroom.new_article(edit self) -> ObjectId {
  @runtime.allocate(@runtime.type_named(@server, "Article"))
}

pub fn Newsroom.new_lead(edit self) -> (ObjectId, PinId) {
  lead = @new_article()
  (lead, @runtime.pin("lead", lead))
}

pub fn Newsroom.new_slot(edit self, extra_fields: Size = 0) -> ObjectId {
  @runtime.allocate(@runtime.type_named(@server, "Slot"), extra_fields: extra_fields)
}

pub fn Newsroom.new_page(edit self) -> ObjectId {
  @runtime.allocate(@runtime.type_named(@layout, "Page"))
}

pub fn Newsroom.new_banner(edit self) -> ObjectId {
  @runtime.allocate(@runtime.type_named(@ads, "Banner"))
}
