import unload { Manifest, Method, Runtime, TypeSpec }
import ./helpers { layout, names, new_page }
import ./newsroom { Newsroom }

test "a site runs each version's own code, and looks it up only once" {
  var runtime = Runtime.new()
  site = runtime.add_call_site("render")
  versions = List.filled_by(4, n => runtime.load(layout("v{n}")))
  pages = versions.map(version => new_page(edit runtime, version))
  for _ in 0..3 {
    for n, page in pages {
      expect runtime.function(runtime.resolve(site, page)).code == "v{n}".bytes
    }
  }

  expect runtime.cache_misses() == 4
}

test "a full cache gives up its oldest target" {
  var runtime = Runtime.new()
  site = runtime.add_call_site("render")
  versions = List.filled_by(5, n => runtime.load(layout("v{n}")))
  pages = versions.map(version => new_page(edit runtime, version))
  for n in [0, 1, 2, 3, 4, 1, 2, 3, 4] {
    expect runtime.resolve(site, pages[n]).plugin == versions[n]
  }

  expect runtime.cache_misses() == 5
  expect runtime.resolve(site, pages[0]).plugin == versions[0] and runtime.cache_misses() == 6
}

test "a cached target holds nothing, and only those into unloaded plug-ins are cleared" {
  var runtime = Runtime.new()
  site = runtime.add_call_site("render")
  old_page = new_page(edit runtime, runtime.load(layout("v1")))
  page = new_page(edit runtime, runtime.load(layout("v2")))
  _ = runtime.pin("front page", page)
  _ = runtime.resolve(site, old_page)
  target = runtime.resolve(site, page)

  report = runtime.collect()
  expect names(report.unloaded) == ["layout v1"] and report.cleared_targets == 1
  expect runtime.usage().cached_targets == 1
  expect runtime.resolve(site, page) == target and runtime.cache_misses() == 2
  expect runtime.resolve(site, old_page) fails :stale_object
}

test "a lingering version's targets stay cached, and a site that goes with it isn't counted" {
  var room = Newsroom.new()
  in_v1 = room.runtime.add_call_site("render", inside: room.layout)
  in_host = room.runtime.add_call_site("render")
  (page, pin) = room.new_pinned_page("front page")
  for site in [in_v1, in_host] { _ = room.runtime.resolve(site, page) }
  room.reload()

  expect room.runtime.collect().cleared_targets == 0
  render = room.runtime.function_named(room.layout, "render")
  for site in [in_v1, in_host] { expect room.runtime.resolve(site, page) == render }
  expect room.runtime.cache_misses() == 2

  room.runtime.unpin(pin)
  report = room.runtime.collect()
  expect names(report.unloaded) == ["layout v1"] and report.cleared_targets == 1
  usage = room.runtime.usage()
  expect usage.call_sites == 1 and usage.cached_targets == 0
}

test "a reused type number doesn't match a call cached for its former owner" {
  var runtime = Runtime.new()
  site = runtime.add_call_site("render")
  base = runtime.load(layout("v1", "base"))

  // A method from base has a target that's still valid after the type has gone.
  methods: List<Method> = [
    Method { name: "render", function: "render", from: each(none, some(base)) },
  ]
  v1 = runtime.load(Manifest {
    ..layout("v1"),
    imports: [base],
    types: [TypeSpec { name: "Page", methods }],
  })

  old_page = new_page(edit runtime, v1)
  number = runtime.type_of(old_page).number()
  expect runtime.resolve(site, old_page).plugin == (methods[0].from else v1)
  runtime.retire(v1)
  expect runtime.collect().cleared_targets == 1

  has_method = each(true, false)
  v2 = runtime.load(
    if has_method {
      layout("v2")
    } else {
      Manifest { ..layout("v2"), types: [TypeSpec { name: "Page" }] }
    }
  )
  page = new_page(edit runtime, v2)
  expect runtime.type_of(page).number() == number
  if has_method {
    expect runtime.resolve(site, page) == runtime.function_named(v2, "render")
  } else {
    expect runtime.resolve(site, page) fails :unknown_name("render")
  }
}

test "a site goes with the plug-in that it's in, or when it's removed" {
  var runtime = Runtime.new()
  v1 = runtime.load(layout("v1"))
  in_v1 = runtime.add_call_site("render", inside: v1)
  in_host = runtime.add_call_site("render")
  page = new_page(edit runtime, runtime.load(layout("v2")))
  _ = runtime.pin("front page", page)
  _ = runtime.collect()

  expect runtime.usage().call_sites == 1
  expect runtime.resolve(in_v1, page) fails :stale_call_site
  expect runtime.add_call_site("render", inside: v1) fails :stale_plugin
  runtime.remove_call_site(in_host)
  expect runtime.resolve(in_host, page) fails :stale_call_site
  expect runtime.remove_call_site(in_host) fails :stale_call_site
}
