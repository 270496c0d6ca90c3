// Which ids belong to another runtime. Only claims use this.

part of unload

// An id that was left out isn't foreign.
spec fn Runtime.is_foreign(self, key: SlotKey?) -> Bool { key is some(given) and given.tag != @tag }

spec fn Runtime.names_a_foreign_id(self, manifest: Manifest) -> Bool {
  (any imported in manifest.imports { @is_foreign(imported.key) })
    or any type_spec in manifest.types {
      any method in type_spec.methods { @is_foreign(method.from?.key) }
    }
}

spec fn Graph.has_tag(self, tag: u32) -> Bool {
  @plugins.tag == tag
    and @types.tag == tag
    and @objects.tag == tag
    and @pins.tag == tag
    and @calls.tag == tag
    and @tables.tag == tag
}
