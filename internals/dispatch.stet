// Each type's methods, and the call sites that cache their targets. A cache compares bare type
// numbers, which are reused, so a type's methods and its cached targets are removed together.

import bitset { BitSet }
import ./slots { SlotKey, Slots }

// How many types one site remembers.
const ways = 4

// A function, by its position in its plug-in.
pub data Target { plugin: SlotKey, position: u32 }

type CachedTarget { type_number: u32, target: Target }

// A site in a plug-in's code has that plug-in's number as its owner. The newest target is first.
type Site { method: Text, owner: u32?, cache: [CachedTarget?; ways] }

pub type Dispatch {
  // The target of each method, by type number and then by name. A number that's not in use has
  // none.
  targets: List<Map<Text, Target>>,
  sites: Slots<Site>,
  pub readonly misses: Int,
}
  // Whatever a site has cached is what the number's present owner would give.
  claim every key: SlotKey {
    if @sites.get(key) is some(site) { agrees(site, @targets) }
  }

pub fn Dispatch.new(tag: u32) -> Dispatch {
  Dispatch { targets: [], sites: Slots.new(tag), misses: 0 }
}

// Gives a type its methods. A number that had some has to go through `unload` first.
pub fn Dispatch.define(edit self, type_number: u32, take methods: Map<Text, Target>) {
  require type_number >= @targets.size or @targets[type_number].is_empty()
  claim identical(@targets[type_number], old methods) and identical(@sites, old @sites)
  claim every number: u32 {
    every name: Text {
      @target(number, name)
        == if number == type_number { methods.get(name) } else { (old self).target(number, name) }
    }
  }

  claim every number, was in old @targets {
    number == type_number or identical(@targets[number], was)
  }

  @targets.grow_to(Int(type_number) + 1, Map())
  @targets[type_number] = methods
}

// Returns the name of the type's first method whose target is in this plug-in.
pub fn Dispatch.method_into(self, type_number: u32, plugin: SlotKey) -> Str? {
  claim if result is some(name) {
    @target(type_number, name)?.plugin == plugin
  } else {
    every name: Text { @target(type_number, name)?.plugin != plugin }
  }

  for name, target in try @targets.get(type_number) {
    if target.plugin == plugin { return name }
  }

  none
}

// Returns none if the numbers for sites have run out.
pub fn Dispatch.add_site(edit self, method: Str, owner: u32?) -> SlotKey? {
  if not @sites.has_room(1) { return none }
  @sites.insert(Site { method, owner, cache: [none; ways] })
}

// Returns false if the site was already gone.
pub fn Dispatch.remove_site(edit self, key: SlotKey) -> Bool { @sites.remove(key) is not none }

pub fn Dispatch.method_at(self, key: SlotKey) -> Str? { (try @sites.get(key)).method }

// Returns none if the site is gone, or the type lacks its method.
pub fn Dispatch.resolve(edit self, key: SlotKey, type_number: u32) -> Target? {
  claim result
    == if (old @sites).get(key) is some(site) {
      look_up(old @targets, type_number, site.method)
    } else {
      none
    }

  claim identical(@targets, old @targets) and @keeps_sites_of(old self)

  edit site = try @sites.get(key)
  for way in site.cache {
    if way is some(cached) and cached.type_number == type_number { return cached.target }
  }

  target = try (try @targets.get(type_number)).get(site.method)
  @misses += 1
  site.remember(CachedTarget { type_number, target })
  target
}

// Moves the newer targets back into the first gap, or over the oldest one if there's no gap.
fn Site.remember(edit self, cached: CachedTarget) {
  gap = @cache.find_where(way => way is none) else ways - 1
  for at in reverse 0..gap { @cache[at + 1] = @cache[at] }
  @cache[0] = cached
}

// Removes these plug-ins' sites and these types' methods, and returns how many cached targets that
// cleared from the sites that are left.
//
// Targets are cleared by their type, and not by where they point. A type can borrow a method from
// an import that outlives it, and that target would otherwise match the number's next owner. The
// reverse can't happen, since a type's plug-in holds that import, which can't be removed.
pub fn Dispatch.unload(edit self, plugins: BitSet, types: BitSet) -> Int {
  claim every number: u32 {
    every name: Text {
      @target(number, name)
        == if types.has(number) { none } else { (old self).target(number, name) }
    }
  }

  claim @keeps_sites_of(old self)
  claim @targets.size == old @targets.size
  claim every number, methods in @targets {
    if types.has(number) { methods.is_empty() } else { identical(methods, (old @targets)[number]) }
  }

  var cleared = 0
  for number in 0..@sites.number_limit() {
    invariant every other: SlotKey {
      if @sites.get(other) is some(site) {
        agrees(site, @targets) and (other.number >= number or has_none_of(site, types))
      }
    }

    key = @sites.key_at(u32(number))
    edit site = @sites.get(key) else continue
    if site.owner is some(owner) and plugins.has(owner) {
      _ = @sites.remove(key)
    } else {
      cleared += site.forget(types)
    }
  }

  for number in 0..@targets.size {
    if types.has(number) { @targets[number] = Map() }
  }

  cleared
}

fn Site.forget(edit self, types: BitSet) -> Int {
  claim @method == old @method and has_none_of(self, types)
  claim every at in 0..ways { @cache[at] is none or @cache[at] == (old @cache)[at] }

  var cleared = 0
  for edit way in @cache {
    if way is some(cached) and types.has(cached.type_number) {
      way = none
      cleared += 1
    }
  }

  cleared
}

pub fn Dispatch.site_count(self) -> Size { @sites.size }

pub fn Dispatch.cached_count(self) -> Int {
  var count = 0
  @sites.each((_, site) => { count += site.cache.count(way => way is not none) })
  count
}

pub spec fn Dispatch.target(self, type_number: u32, method: Str) -> Target? {
  look_up(@targets, type_number, method)
}

pub spec fn Dispatch.has_tag(self, tag: u32) -> Bool { @sites.tag == tag }

pub spec fn Dispatch.has_sites_of(self, before: Dispatch) -> Bool {
  identical(@sites, before.sites)
}

// No site has come back, and each one that's left calls the same method.
pub spec fn Dispatch.keeps_sites_of(self, before: Dispatch) -> Bool {
  @sites.revives_none_of(before.sites) and every key: SlotKey {
    if before.sites.get(key) is some(was) and @sites.get(key) is some(site) {
      site.method == was.method
    }
  }
}

// What a call would find if there were no caches.
spec fn look_up(targets: [Map<Text, Target>], type_number: u32, method: Str) -> Target? {
  if type_number < targets.size { targets[type_number].get(method) } else { none }
}

spec fn agrees(site: Site, targets: [Map<Text, Target>]) -> Bool {
  every way in site.cache {
    if way is some(cached) {
      look_up(targets, cached.type_number, site.method) == cached.target
    }
  }
}

spec fn has_none_of(site: Site, types: BitSet) -> Bool {
  every way in site.cache {
    if way is some(cached) { not types.has(cached.type_number) }
  }
}

// Whether this site has cached this target for this type number.
pub spec fn Dispatch.has_cached(self, key: SlotKey, type_number: u32, target: Target) -> Bool {
  claim if result {
    @method_at(key) is some(method) and @target(type_number, method) == target
  }

  @sites.get(key) is some(site)
    and any way in site.cache { way == CachedTarget { type_number, target } }
}
