# unload

A server that reloads its plug-ins all day can fill its memory with old versions. This package frees a version's types, code and globals as one unit once nothing uses them. If an old version stays loaded, it tells you why.

It works on a simulated heap, which is called a `Runtime`. Your program, the host, tells the runtime which plug-ins it loads, which objects it makes and which calls are running. The runtime stores each function's code as bytes, and running them is up to the host.

## Load, reload and collect

If you don't have a project yet, make one in an empty folder with `stet new . tool empty`. Add the package to it with `stet add PATH/TO/THIS/FOLDER news/unload`. Each example on this page is a whole program, followed by what it prints. Save one as src/main.stet, and run it with `stet run src/main.stet`.

```stet
import news/unload { Manifest, Runtime, TypeSpec }

fn layout(version: Str) -> Manifest {
  Manifest { name: "layout", version, types: [TypeSpec { name: "Page" }] }
}

fn main() {
  var runtime = Runtime.new()
  v1 = runtime.load(layout("v1"))
  page = runtime.allocate(runtime.type_named(v1, "Page"))
  pin = runtime.pin("front page", page)
  _ = runtime.load(layout("v2"))  // This retires v1.

  report = runtime.collect()
  for version in report.lingering {
    if report.explain(version.id) is some(reason) { Console.print(reason) }
  }

  runtime.unpin(pin)
  for version in runtime.collect().unloaded { Console.print("unloaded {version}") }
}
```
```text
layout v1 is still loaded, because
  the pin "front page" holds
  an object of type Page, which keeps
  the type Page, which belongs to
  layout v1
unloaded layout v1
```

1. **Load.** A `Manifest` describes one version of a plug-in. This program loads layout v1, makes a Page and pins it, which tells the runtime that the host still needs it.
2. **Reload.** Loading a plug-in retires the current version of the same name. A retired version goes on working until it's unloaded.
3. **Collect.** `collect` frees all that can't be reached from a root, which is a pin, a running call or a plug-in that isn't retired. Its `Report` lists the versions that were `unloaded`, and the retired ones that are still `lingering`.
4. **Read the explanation.** It starts at a root, and each line holds the next. Here the pin is what keeps layout v1, so the collection after `unpin` unloads it. An explanation shows one shortest path, and if there's another, the next report shows that.

**An id holds nothing.** Pin an object, or store it in something that's held, before the next `collect`. No object or plug-in is freed at any other time. A call with the id of something that was freed fails with a `Problem`.

An object holds its type and what's in its fields, and a type holds its plug-in. A plug-in holds its imports and what's in its globals. A running call holds its code, its receiver and its locals. A cached call target holds nothing.

`explain` gives a path in words, and `holding_path` gives every step of it as data. In words, steps in a row share a line if they go through the same field or table from objects of the same type. If that leaves more than 41 lines, you get the first 20 and the last 20, with a line such as `(99,963 steps left out)` between them.

## The other calls

| To | Call on a `Runtime` |
|-|-|
| Load and retire | `load`, `retire`, `add_import`, `remove_import`, `current_version`, `is_loaded`, `version` |
| Find what a plug-in declares | `type_named`, `function_named`, `function`, `plugin_of` |
| Make and read objects | `allocate`, `is_allocated`, `type_of`, `field_count`, `value`, `set_value` |
| Hold objects | `field`, `set_field`, `global`, `set_global`, `pin`, `unpin` |
| Map objects to objects | `add_table`, `remove_table`, `put_entry`, `entry`, `remove_entry`, `entry_count`, `entries` |
| Say what's running | `begin_call`, `end_call`, `local`, `set_local` |
| Find a method, with a cache | `add_call_site`, `resolve`, `remove_call_site`, `cache_misses` |
| Free memory | `collect`, `usage` |

demo/main.stet shows globals, running calls and call sites. Run it from this folder with `stet run demo/main.stet`.

**Imports.** An import holds one version, and doesn't move to its successor. It lasts until the importer is unloaded, or until you call `remove_import(importer, imported)`. That fails with `:import_in_use` if a `Method` of the importer is `from` the imported version. Reload the importer to let go of that one.

**Weak fields.** A weak field is set and read like any other, but it holds nothing, and the collection that frees its object empties it. To make one, name it in a `TypeSpec`'s `weak_fields`, or set `has_weak_extra_fields` for a list of them.

**Tables.** A table maps key objects to value objects. An entry holds its value only while its key is reachable and its table stays. It doesn't hold its key, and a table doesn't hold the plug-in that it's `inside`, even if a value leads back to them. So put a cache of a plug-in's objects inside that plug-in, and they'll go together:

```stet
import news/unload { Manifest, Runtime, TypeSpec }

fn layout(version: Str) -> Manifest {
  Manifest { name: "layout", version, types: [TypeSpec { name: "Page" }] }
}

fn main() {
  var runtime = Runtime.new()
  server =
    runtime.load(Manifest { name: "server", version: "v1", types: [TypeSpec { name: "Article" }] })
  lead = runtime.allocate(runtime.type_named(server, "Article"))
  _ = runtime.pin("lead", lead)

  v1 = runtime.load(layout("v1"))
  pages = runtime.add_table("pages", inside: v1)
  runtime.put_entry(pages, lead, runtime.allocate(runtime.type_named(v1, "Page")))
  _ = runtime.collect()
  if runtime.entry(pages, lead) is not none { Console.print("the lead's page is cached") }

  _ = runtime.load(layout("v2"))
  for version in runtime.collect().unloaded { Console.print("unloaded {version}") }
  _ = runtime.entry(pages, lead) catch problem { Console.print("{problem}") }
}
```
```text
the lead's page is cached
unloaded layout v1
the table has been freed
```

## What's proved

These hold after any sequence of calls on a runtime. holding.stet defines what's *reachable* without using the collector's code.

- **What stays.** A collection keeps exactly the plug-ins and the objects that are reachable, so retired plug-ins that hold only each other go together. `unloaded` and `lingering` have just the versions that went and the retired ones that stayed.
- **Whole plug-ins.** A plug-in that stays keeps all of its types, code and globals, and one that goes leaves none of its types.
- **Objects.** An object that stays keeps its type, its value and its fields, except that a weak field is emptied if its object goes. A type's weak fields are just those that its manifest marks.
- **Tables.** A collection keeps a table unless it unloads the table's plug-in, and removes just the entries whose keys it frees. Otherwise a table changes only as the host asks, and reading it gives what it has.
- **Nothing dangles.** No pin, call, object, global, import, type, table or cached target refers to anything that was freed.
- **Holding paths.** Each lingering version has a path, and no other does. It starts at a root, each step is a reference that held when `collect` was called, and no path is shorter.
- **Short explanations.** An explanation has at most 43 lines, counting line feeds, and no name adds one. The steps that it picks to show and those that it leaves out add up to the path. That they're the right lines is only tested.
- **One scan.** A collection copies each reachable object's fields out of the heap once, and makes no other use of the heap's call for reading fields. This doesn't limit how long it takes.
- **The right code.** `resolve` returns the function that the receiver's own manifest names, in a plug-in that's loaded, whatever is cached and however type numbers were reused. It fails only for a bad id, or a type that lacks the method.
- **Ids.** Once something is freed, its id is refused for good. Every call that can fail refuses an id with another runtime's tag, even inside a manifest.
- **No hidden changes.** Only `collect` frees a plug-in or an object, and a pin or a call lasts until the host ends it. Only `load` and `retire` retire a version, and none becomes current again.
- **What's stored.** Fields, globals and locals start empty. They and an object's value read back what was set, until a weak field is emptied. That `set_field` leaves values and other objects' fields alone is only tested.
- **Imports.** A plug-in imports just what its manifest and `add_import` said, less what was removed. `remove_import` ends just that import and frees nothing. It's refused only for a bad id or a borrowed method.
- **Failures.** A call that fails changes nothing. Most calls fail only for a bad id, a position or a name that isn't there, a borrowed method, or a runtime that says it's `full`.

The proofs are about calls that return, so they don't rule out a panic or a loop that never ends. Indexes and counts are checked at run time. The proofs rely on the claims of Stet's `bitset` package. A program that marks a published release as `trusted` assumes the claims, and any other proves again those that it relies on.

## What's only tested

Tests run random actions on the runtime and on a plain model, and compare the two. Those and the other tests are all that check the following:

- `load`, `allocate`, `add_call_site` and `function_named` accept what's valid, `load` refuses each kind of bad manifest, and a call fails with the right `Problem`.
- A new object has the right number of fields, and `current_version`, `version`, `type_named`, `type_of`, `plugin_of` and `field_count` give the right answers.
- The words of steps, links, versions and problems are right, and so are the names and counts in a report and in `usage`.
- A call site lasts until it's removed or its plug-in is unloaded, and its cache saves lookups.
- A step's link can go in JSON, and a host that reads an id from JSON doesn't compile.
- The same calls give the same path, and list a table's entries in the same order.
- Large heaps and tables are collected within seconds, and a long path takes no longer to explain than a short one.
- Objects and fields are refused when their numbers run out. That's tested with lowered limits, and not for anything else that has a number.

## More than one runtime

**Give each runtime its own tag,** from 0 to 4,294,967,295, as in `Runtime.new(tag: 1)`. Every id has the tag of the runtime that it came from, and a call with an id of another tag fails with `:foreign_id`.

**Runtimes that share a tag can't be told apart,** and `Runtime.new()` always gives tag 0. Each takes the other's id for whatever has its numbers there. So `unpin` can remove the wrong pin, and the other's function can cause a panic. No proof protects you from that.

**A copy of a runtime keeps its original's tag, so an id made after the copying must go only to the runtime that made it.** The other may take it for something of its own, and answer with the wrong object's value, or change it. An id from before the copying works in both. Stet also copies a runtime without the word `copy`, if you store it and go on using it.

## Memory and time

An object takes 24 bytes, and 4 for each field. A collection borrows 16 more for each live object, and a second copy of its fields. It also borrows 4 bytes for each weak field that isn't empty. An entry takes about 25 bytes, and a collection borrows about 100 more.

**Leave room for holding paths, which take about 52 more bytes a step.** Every collection builds the path of each version that lingers, even if you never ask for it. A pinned list of ten million objects that ends in a Page peaks at 470 MiB while that layout is current, and at 968 MiB once it's retired. These were measured in an optimized build:

| For | Bytes | Kept until |
|-|-|-|
| Each step in a report, counted once however many paths share it | 48 | you drop the `Report` |
| Each step of the longest path, while it's built | 4 | `collect` returns |
| Each lingering version in a chain of imports, with its step, its words and short names | about 270 in all | you drop the `Report` |
| Each step that `holding_path` returns, with 60 bytes of words | about 120 more | you drop that list |

Steps through the same field or table, from objects of the same type, share their words, and any other step adds its own. Each report has its own steps, so drop one before the next `collect`. With the last report still held, that list peaks at 1,428 MiB.

On one core, collecting ten million live objects takes about 0.7 s, and a chain of ten million entries takes about 10 s. A collection also looks at the slot of every pin, call, call site and table that was ever used, so a burst of a million of each adds up to 55 ms to every later one. To measure your own machine, run `stet build test/large_heaps.stet -o tmp/large && tmp/large 10000000`.

NOTES.md has the finer rules, such as how a link is written in JSON and how a control character in a name is shown.
