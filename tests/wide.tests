// Plug-ins, calls and objects with many parts, so that a loop that stops early shows.

import unload { Function, Link, Manifest, Method, Runtime, TypeSpec }
import ./helpers { layout, new_page, numbered }

// More than a byte can count, and more than a word of a bit set holds.
const width = 300

// Each type's `render` runs the function with its own number.
fn wide() -> Manifest {
  Manifest {
    name: "wide",
    version: "v1",
    types: List.filled_by(width, n => TypeSpec {
      name: "type {n}",
      methods: [Method { name: "render", function: "function {n}" }],
    }),
    functions: numbered("function", width)
      .map(name => Function { name, code: [1], local_count: width }),
    globals: numbered("global", width),
  }
}

type Place = global | local | field | imports | pin | receiver

test "each of many places holds a version by itself" {
  var runtime = Runtime.new()
  host = runtime.load(wide())
  function = runtime.function_named(host, "function 0")
  call = runtime.begin_call(function)
  list = runtime.allocate(runtime.type_named(host, "type 0"), extra_fields: width)
  _ = runtime.pin("list", list)
  versions = List.filled_by(width, n => runtime.load(layout("v{n}")))
  _ = runtime.load(layout("newest"))

  place = each(Place.all)
  for n, version in versions {
    page = new_page(edit runtime, version)
    match place {
      :global => runtime.set_global(host, n, page)
      :local => runtime.set_local(call, n, page)
      :field => runtime.set_field(list, n, page)
      :imports => runtime.add_import(host, version)
      :pin => _ = runtime.pin("page", page)
      :receiver => _ = runtime.begin_call(function, page)
    }
  }

  report = runtime.collect()
  expect report.unloaded.is_empty() and report.lingering.size == width
  expect report.freed_objects == if place is :imports { width } else { 0 }
  for n, version in versions {
    links = report.holding_path(version)?.map(step => step.link)
    expected: List<Link> = match place {
      :global => [:global(n), :instance_of, :defined_by]
      :local => [:local(n), :instance_of, :defined_by]
      :field => [:pinned, :field(n), :instance_of, :defined_by]
      :imports => [:imports]
      :pin => [:pinned, :instance_of, :defined_by]
      :receiver => [:receiver, :instance_of, :defined_by]
    }

    expect links == expected

    // Steps share their texts, so each explanation has to name its own place and version.
    words = report.explain(version) else panic("it lingers")
    expect words.starts_with("layout v{n} is still loaded") and words.ends_with("layout v{n}")
    if place is :global {
      expect words.contains("wide v1, whose global global {n} holds")
    }

    if place is :local {
      expect words.contains("local {n} of a call of function 0 in wide v1")
    }

    if place is :field {
      expect words.contains("type 0 from wide v1, whose field {n} holds")
    }
  }
}

test "all of a plug-in's many types stay together, and go together with their cached targets" {
  var runtime = Runtime.new()
  empty = runtime.usage()
  plugin = runtime.load(wide())
  types = numbered("type", width).map(name => runtime.type_named(plugin, name))
  sites = types.map(_ => runtime.add_call_site("render"))
  for n, type_id in types {
    function = runtime.resolve(sites[n], runtime.allocate(type_id))
    expect runtime.function(function).name == "function {n}"
  }

  pin = runtime.pin("one object", runtime.allocate(types[each(0, width - 1)]))
  runtime.retire(plugin)
  expect runtime.collect().cleared_targets == 0
  for type_id in types { expect runtime.plugin_of(type_id) == plugin }

  runtime.unpin(pin)
  expect runtime.collect().cleared_targets == width
  for type_id in types { expect runtime.allocate(type_id) fails :stale_type }
  for site in sites { runtime.remove_call_site(site) }
  expect runtime.usage() == empty
}
