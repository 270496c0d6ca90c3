# unload

A collector that frees a plug-in's types, code and globals as one unit once nothing uses them, and explains what keeps a retired version loaded.

It's a simulated heap, for a host that reloads its plug-ins all day. Each object keeps its type alive, each type keeps its plug-in alive, and running calls and imports count too. Retired plug-ins that hold only each other go together.

Add it to your program with `stet add PATH/TO/THIS/FOLDER news/unload`.

```stet
import news/unload { Manifest, Runtime, TypeSpec }

fn layout(version: Str) -> Manifest {
  Manifest { name: "layout", version, types: [TypeSpec { name: "Page" }] }
}

fn main() {
  var runtime = Runtime.new()
  v1 = runtime.load(layout("v1"))
  page = runtime.allocate(runtime.type_named(v1, "Page"))
  pin = runtime.pin("front page", page)
  _ = runtime.load(layout("v2"))  // This retires v1.

  report = runtime.collect()
  for version in report.lingering {
    if report.explain(version.id) is some(reason) { Console.print(reason) }
  }

  runtime.unpin(pin)
  for version in runtime.collect().unloaded { Console.print("unloaded {version}") }
}
```
```text
layout v1 is still loaded, because
  the pin "front page" holds
  an object of type Page, which keeps
  the type Page, which belongs to
  layout v1
unloaded layout v1
```

demo/main.stet goes on to globals, running calls and call sites. Build and run it with `stet build demo/main.stet -o tmp/demo && tmp/demo`.

## Calls

| To | Call on a `Runtime` |
|-|-|
| Load and retire | `load`, `retire`, `add_import`, `current_version`, `is_loaded`, `version` |
| Find what a plug-in declares | `type_named`, `function_named`, `function`, `plugin_of` |
| Make and read objects | `allocate`, `is_allocated`, `type_of`, `field_count`, `value`, `set_value` |
| Hold objects | `field`, `set_field`, `global`, `set_global`, `pin`, `unpin` |
| Say what's running | `begin_call`, `end_call`, `local`, `set_local` |
| Find a method, with a cache | `add_call_site`, `resolve`, `remove_call_site`, `cache_misses` |
| Free memory | `collect`, `usage` |

`collect` returns a `Report` with the versions that were `unloaded` and those that are `lingering`. For each that lingers, `holding_path` returns a shortest path as data, and `explain` puts it in words.

- The roots are pins, running calls and the plug-ins that aren't retired. A cached call target holds nothing.
- **An id holds nothing either.** Pin an object, or store it in something that's held, before the next `collect`. Nothing is freed at any other time.
- A call with the id of something that was freed fails with a `Problem`. Use an id only with the runtime that returned it, since that isn't checked.
- The runtime stores a function's code as bytes. Running them is up to the host.

## How it works

A collection is one breadth-first pass. Its queue notes what first led to each object, type and plug-in, so the holding paths are read from the queue, with no second scan. The same pass compacts the fields of live objects. Dead objects are never read, only marked vacant in a bit set.

Call sites cache up to four targets by bare type number. When a type is unloaded, its cache entries are cleared before its number can be reused, even those whose target is in a plug-in that stays.

test/large_heaps.stet checks and times large heaps: `stet build test/large_heaps.stet -o tmp/large && tmp/large 10000000`. On one core, with ten million objects of 1,000 versions:

| Work | Time |
|-|-|
| Collect a random graph that's all live | 0.7 s |
| Collect it once it's garbage | 1 ms |
| Collect one list that holds every version, with all their paths | 0.8 s |
| Allocate an object | 25 ns |
| Resolve a cached call | 7 ns |

An object takes 24 bytes, and 4 for each field. A collection borrows 16 more for each live object, and a second copy of its fields. A report stores each step once, however many paths share it.

## What's proved

- A call site gives the same answer as a fresh lookup in the method table that the type number has now, and unloading a type empties its table. So a reused type number never matches a call cached for its former owner. That the runtime fills each table from the manifest, and passes on every type that it unloads, is only tested.
- Allocating an object never takes a live one's slot, or brings back a freed one's id.
- In the tables of plug-ins, types, pins, calls and call sites, adding or removing an entry leaves the others alone, and a removed entry's id finds nothing after later additions and removals.
- A call on a `Runtime` that fails changes nothing. Which calls fail is only tested.

## What's only tested

The collector's pass isn't proved. Tests run generated actions on the runtime and on a plain model (tests/model.tests), and check that:

- a plug-in stays while one of its objects is reachable, one of its calls is running, or a plug-in that stays imports it
- any other retired plug-in goes whole in one collection, cycles included
- the objects that stay keep their fields, and the ids of the others stay stale
- each holding path is real, and as short as any

The tests also check, after collections, that no field, root or cached target refers to anything that was freed.

Indexes and counts are checked at run time. Running out of 32-bit numbers is tested for objects and fields, with lowered limits, and not for the other tables.
