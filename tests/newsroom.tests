// The setup that tests share: a runtime with server v1 and layout v1 loaded.

import unload { Manifest, Method, ObjectId, PinId, PluginId, Runtime, TypeSpec }
import ./helpers

// Slot's fields, by position. Only `rest` is strong.
pub const rest = 0
pub const last = 1
pub const first_extra = 2

pub data Newsroom { runtime: Runtime, server: PluginId, layout: PluginId }

pub fn Newsroom.new(tag: u32 = 0) -> Newsroom {
  var runtime = Runtime.new(tag)
  slot = TypeSpec {
    name: "Slot",
    fields: ["rest", "last"],
    weak_fields: ["last"],
    has_weak_extra_fields: true,
  }

  server = runtime.load(Manifest {
    name: "server",
    version: "v1",
    types: [TypeSpec { name: "Article" }, slot],
  })

  layout = runtime.load(helpers.layout("v1"))
  Newsroom { runtime, server, layout }
}

// Loads layout v2. `layout` goes on naming v1.
pub fn Newsroom.reload(edit self) { _ = @runtime.load(helpers.layout("v2")) }

pub fn Newsroom.current_layout(self) -> PluginId {
  @runtime.current_version("layout") else panic("a layout is current")
}

// Ads has one type, Banner, with these methods.
pub fn Newsroom.load_ads(
  edit self,
  version: Str,
  imports: [PluginId] = [],
  methods: [Method] = [],
) -> PluginId {
  types: List<TypeSpec> = [TypeSpec { name: "Banner", methods }]
  @runtime.load(Manifest { name: "ads", version, imports, types })
}

pub fn Newsroom.new_article(edit self) -> ObjectId {
  @runtime.allocate(@runtime.type_named(@server, "Article"))
}

pub fn Newsroom.new_lead(edit self) -> (ObjectId, PinId) {
  lead = @new_article()
  (lead, @runtime.pin("lead", lead))
}

pub fn Newsroom.new_slot(edit self, extra_fields: Size = 0) -> ObjectId {
  @runtime.allocate(@runtime.type_named(@server, "Slot"), extra_fields: extra_fields)
}

pub fn Newsroom.new_page(edit self) -> ObjectId { helpers.new_page(edit @runtime, @layout) }

pub fn Newsroom.new_pinned_page(edit self, label: Str) -> (ObjectId, PinId) {
  page = @new_page()
  (page, @runtime.pin(label, page))
}

pub fn Newsroom.new_banner(edit self, ads: PluginId, extra_fields: Size = 0) -> ObjectId {
  @runtime.allocate(@runtime.type_named(ads, "Banner"), extra_fields: extra_fields)
}
