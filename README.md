# unload

A collector that frees a plug-in's types, code and globals as one unit once nothing uses them, and explains what keeps a retired version loaded.

It's a simulated heap, for a host that reloads its plug-ins all day. Each object keeps its type alive, each type keeps its plug-in alive, and running calls and imports count too. Retired plug-ins that hold only each other go together.

Add it to your program with `stet add PATH/TO/THIS/FOLDER news/unload`.

```stet
import news/unload { Manifest, Runtime, TypeSpec }

fn layout(version: Str) -> Manifest {
  Manifest { name: "layout", version, types: [TypeSpec { name: "Page" }] }
}

fn main() {
  var runtime = Runtime.new()
  v1 = runtime.load(layout("v1"))
  page = runtime.allocate(runtime.type_named(v1, "Page"))
  pin = runtime.pin("front page", page)
  _ = runtime.load(layout("v2"))  // This retires v1.

  report = runtime.collect()
  for version in report.lingering {
    if report.explain(version.id) is some(reason) { Console.print(reason) }
  }

  runtime.unpin(pin)
  for version in runtime.collect().unloaded { Console.print("unloaded {version}") }
}
```
```text
layout v1 is still loaded, because
  the pin "front page" holds
  an object of type Page, which keeps
  the type Page, which belongs to
  layout v1
unloaded layout v1
```

demo/main.stet goes on to globals, running calls and call sites. Build and run it with `stet build demo/main.stet -o tmp/demo && tmp/demo`.

## Removing an import

An import holds one version until it's removed or the importer is unloaded. Once ads has no more use for layout v1, the host can let that go without reloading ads:

```stet
fn main() {
  var runtime = Runtime.new()
  v1 = runtime.load(layout("v1"))
  ads = runtime.load(Manifest { name: "ads", version: "v1", imports: [v1] })
  _ = runtime.load(layout("v2"))
  if runtime.collect().explain(v1) is some(reason) { Console.print(reason) }

  runtime.remove_import(ads, v1)
  for version in runtime.collect().unloaded { Console.print("unloaded {version}") }
}
```
```text
layout v1 is still loaded, because
  the runtime keeps the current ads v1, which imports
  layout v1
unloaded layout v1
```

- One removal ends an import, however many times it was declared or added, and `add_import` can add it again. Removing one that isn't there does nothing. Either plug-in may be retired, but both have to be loaded.
- **An import that a method borrows from can't be removed.** If a type of ads has a `Method` that's `from` layout v1, the import is what keeps that code loaded, so the call fails with `:import_in_use` and the method's name. Reload ads to let go of that one.

## Weak fields and tables

A host's own bookkeeping shouldn't keep old versions loaded. A table maps key objects to value objects, and an entry holds its value only while its key is reachable and its table stays. So this page cache keeps the page that a layout made of each article, and goes with that layout:

```stet
fn main() {
  var runtime = Runtime.new()
  server =
    runtime.load(Manifest { name: "server", version: "v1", types: [TypeSpec { name: "Article" }] })
  lead = runtime.allocate(runtime.type_named(server, "Article"))
  _ = runtime.pin("lead", lead)

  v1 = runtime.load(layout("v1"))
  pages = runtime.add_table("pages", inside: v1)
  runtime.put_entry(pages, lead, runtime.allocate(runtime.type_named(v1, "Page")))
  _ = runtime.collect()
  if runtime.entry(pages, lead) is not none { Console.print("the lead's page is cached") }

  _ = runtime.load(layout("v2"))
  for version in runtime.collect().unloaded { Console.print("unloaded {version}") }
  _ = runtime.entry(pages, lead) catch problem { Console.print("{problem}") }
}
```
```text
the lead's page is cached
unloaded layout v1
the table has been freed
```

- **Put a cache of a plug-in's objects `inside` that plug-in.** In a table that's in none, the page would keep layout v1 loaded for as long as the lead lives, and the explanation would name the table.
- An entry doesn't hold its key, and a table doesn't hold its plug-in, even if a value leads back to them. The collection that frees a key removes its entries.
- On a holding path an entry is one step, with the link `:entry(table)`. Its holder is the key or the table's plug-in, whichever is farther from the roots.

For a list of listeners, use weak fields, as in `TypeSpec { name: "Slot", fields: ["next", "last"], weak_fields: ["last"], has_weak_extra_fields: true }`. A weak field is set and read like any other, but holds nothing, and the collection that frees its object empties it.

A report counts the `emptied_fields` of the objects that stay, and the `removed_entries` of the tables that stay. `usage` counts `tables` and `entries`.

## Calls

| To | Call on a `Runtime` |
|-|-|
| Load and retire | `load`, `retire`, `add_import`, `remove_import`, `current_version`, `is_loaded`, `version` |
| Find what a plug-in declares | `type_named`, `function_named`, `function`, `plugin_of` |
| Make and read objects | `allocate`, `is_allocated`, `type_of`, `field_count`, `value`, `set_value` |
| Hold objects | `field`, `set_field`, `global`, `set_global`, `pin`, `unpin` |
| Map objects to objects | `add_table`, `remove_table`, `put_entry`, `entry`, `remove_entry`, `entry_count`, `entries` |
| Say what's running | `begin_call`, `end_call`, `local`, `set_local` |
| Find a method, with a cache | `add_call_site`, `resolve`, `remove_call_site`, `cache_misses` |
| Free memory | `collect`, `usage` |

`collect` returns a `Report` with the versions that were `unloaded` and those that are `lingering`. For each that lingers, `holding_path` returns a shortest path as data, and `explain` puts it in words. There, steps in a row through the same field or table, from objects of the same type, share a line. If the steps still take more than 41 lines, it shows the first 20 and the last 20, with a line such as `(99,963 steps left out)` between them. `holding_path` always has every step. A step's `link` can go in a message, where it prints as `pinned`, `field(0)`, `instance_of` and so on, and an entry's as just `entry`.

- **A link can go in JSON,** alone or in a record of yours, as `"pinned"`, `{"field":0}` and so on, and reads back. **An entry's link is written as `"entry"`, and can't be read back,** since that names no table. Reading it fails like any other bad input. No id can be put in JSON or made from it, so nor can a whole `Step`.
- **In words, a name, a version or a label takes one line.** That goes for an explanation, a step's `text`, a printed `Version` and a `Problem`'s message. A line feed is shown as `\n`, a carriage return as `\r` and a tab as `\t`. Any other character from U+0000 to U+001F or from U+007F to U+009F, and U+2028 and U+2029, is shown by its number, as in `\u{1b}`. All else is shown as it is, even quotes and backslashes, so two names may look alike. As data, a name is always just what the host gave.
- The roots are pins, running calls and the plug-ins that aren't retired. A cached call target holds nothing.
- **An id holds nothing either.** Pin an object, or store it in something that's held, before the next `collect`. Nothing is freed at any other time.
- A call with the id of something that was freed fails with a `Problem`.
- **Give each runtime its own tag,** from 0 to 4,294,967,295, as in `Runtime.new(tag: 1)`. Every id has the tag of the runtime that it came from, and ids with different tags are never equal. A call with an id of another tag, even inside a manifest, fails with `:foreign_id` and changes nothing. For such an id, `is_loaded` and `is_allocated` answer false, and `holding_path` and `explain` answer none.
- **Runtimes that share a tag can't be told apart,** and `Runtime.new()` always gives tag 0. Each takes the other's id for whatever has its numbers there. So `unpin` can remove the wrong pin, and the other's function can cause a panic.
- **A copy of a runtime keeps its original's tag, so an id made after the copying must go only to the runtime that made it.** The other may take it for something of its own, and answer with the wrong object's value, or change it. An id from before the copying works in both. Stet also copies a runtime without the word `copy`, if you store it and go on using it.
- The runtime stores a function's code as bytes. Running them is up to the host.

## How it works

A collection is one breadth-first pass. Its queue notes what first led to each object, type and plug-in, so the holding paths are read from the queue, with no second scan. The same pass compacts the fields of live objects. Dead objects are never read, only marked vacant in a bit set.

Before the pass, each entry is listed under its key and under its table's plug-in, and whichever is visited later adds the value to the queue. So one pass settles any chain of entries. Afterward the collection looks again at just the weak fields and the entries, to clear them.

Call sites cache up to four targets by bare type number. When a type is unloaded, its cache entries are cleared before its number can be reused, even those whose target is in a plug-in that stays.

test/large_heaps.stet checks and times large heaps: `stet build test/large_heaps.stet -o tmp/large && tmp/large 10000000`. On one core, with ten million objects of 1,000 versions:

| Work | Time |
|-|-|
| Collect a random graph that's all live | 0.7 s |
| Collect it once it's garbage | 1 ms |
| Collect one list that holds every version, with all their paths | 0.8 s |
| Explain each of the versions that one list leads to | 2 ms |
| Collect a chain of entries, put in a shuffled order | 10 s (0.6 s for a million) |
| Collect it once it's garbage | 2 s |
| Put an entry in a table of that size | 200 ns |
| Allocate an object | 25 ns |
| Resolve a cached call | 7 ns |

An object takes 24 bytes, and 4 for each field. A collection borrows 16 more for each live object, and a second copy of its fields. A weak field takes no more room than another, but a collection borrows 4 more bytes for each that isn't empty. An entry takes about 25 bytes, and a collection borrows about 100 more. `holding_path` takes time for each step that it returns, and `explain` only for the lines that it shows. `remove_import` looks at each of the importer's types and methods, but not at its other imports. It takes about 200 ns for a plug-in with a million imports and one method, and 8 ms for one with a million methods.

**Leave room for holding paths: about 52 bytes a step, on top of the figures above.** Every collection builds the path of each version that lingers, even if you never ask for it. A pinned list of ten million objects that ends in a Page peaks at 470 MiB while that layout is current, and at 968 MiB once it's retired. These were measured in an optimized build:

| For | Bytes | Kept until |
|-|-|-|
| Each step in a report, counted once however many paths share it | 48 | you drop the `Report` |
| Each step of the longest path, while it's built | 4 | `collect` returns |
| Each lingering version in a chain of imports, with its step, its words and short names | about 270 in all | you drop the `Report` |
| Each step that `holding_path` returns, with 60 bytes of words | about 120 more | you drop that list |

The runtime keeps none of this, and `explain` needs no memory for the steps that it doesn't show. Steps through the same field or table, from objects of the same type, share their words, and any other step adds its own. Each report has its own steps, so drop one before the next `collect`. With the last report still held, that list peaks at 1,428 MiB.

A collection doesn't get cheaper again after a burst, since it looks at the slot of every pin, call, call site and table that was ever used. After a million each of pins, calls and call sites at once, it takes up to 30 ms, even on an empty heap, and a million tables add 25 ms.

## What's proved

These hold after any sequence of calls on a runtime. A thing is *reachable* if a chain of references leads to it from a pin, a running call or a plug-in that isn't retired. A weak field doesn't count. An entry counts only while its key is reachable, and its table's plug-in too if it has one. holding.stet defines this without using the collector's code.

- **What stays and what goes.** A collection keeps exactly the plug-ins and the objects that are reachable. So a plug-in stays while one of its objects is reachable, one of its calls is running, or a plug-in that stays imports it, and retired plug-ins that hold only each other go together. `unloaded` and `lingering` have just the versions that went and the retired ones that stayed.
- **Whole plug-ins.** One that stays keeps all of its types, code and globals, and one that goes leaves none of its types. An object that stays keeps its type, its value and its strong fields.
- **Weak fields.** A type's weak fields are just those that its manifest marks. A collection empties each field that referred to an object that it frees, and changes no other.
- **Tables.** A collection keeps a table unless it unloads the table's plug-in. It removes just the entries whose keys it frees, and the others keep their values. Otherwise a table changes only as `put_entry`, `remove_entry` and `remove_table` are asked to, and `entry`, `entry_count` and `entries` give what it has.
- **Nothing dangles.** No pin, call, field, global, import, type, table or entry refers to anything that was freed, and an object's type is always loaded (soundness.stet). No cached target is left pointing into an unloaded plug-in.
- **Holding paths.** `holding_path` has a path for each lingering version, and for no other. It starts at a root, each step is a reference that was there when `collect` was called, and no chain is shorter. No step is a weak field. An entry's holder is its key or its table's plug-in, whichever is farther from the roots.
- **Short explanations.** `explain` answers for just the versions that have a path. It picks as many lines as the path has, or 20 for each end if that's more than 41. The steps in those lines and the steps left out add up to the holding path. Whatever things are named, the text has just those lines, a heading, the version and a line for any steps left out, so it has at most 43. That counts line feeds. That they're the right lines, what they say, and that no other control character gets into them are only tested.
- **One scan.** A collection makes one pass, which copies each reachable object's fields out of the heap once. Nothing else in it uses the heap's call for reading fields. This doesn't limit how often it reads that copy or the tables, or how long it takes.
- **The right code.** `resolve` returns the function that the receiver's own manifest names for the site's method, in a plug-in that's loaded, whatever is cached and however type numbers were reused. It fails only if the site or the receiver is gone or has another tag, or the type lacks that method (methods.stet).
- **Ids.** The id of a plug-in, type, object, pin, call, call site or table that was freed is refused by every call on the runtime from then on. Only `collect` frees a plug-in or an object. A pin holds its object until its own `unpin`, a call holds its code and its receiver until its own `end_call`, and an import lasts until its own `remove_import` or until its importer is unloaded (changes.stet).
- **Ids with another tag.** A runtime keeps the tag that it was given. Every call that can fail refuses an id with another tag, in any argument or inside a manifest, and changes nothing. For such an id, `is_loaded` and `is_allocated` are false, and a report has no path. A call that takes just one id fails with `:foreign_id`. For `load` and the calls that take more, the choice of problem is only tested. None of this protects runtimes that share a tag, as they do by default, and as a copy and its original always do.
- **Retiring.** `load` retires just the other versions of the same name, and `retire` just the one that it's given. No other call retires a version, and none makes one current again.
- **What's stored.** Fields, globals and locals start empty. They and an object's value read back what was set, and change only through their setters, or when a collection empties a weak field. One part of that is only tested: that `set_field` leaves values and other objects' fields alone. A plug-in imports just what its manifest and `add_import` said, less what `remove_import` has ended.
- **Removing an import.** `remove_import` ends the import that it's given, changes no other, and frees nothing. It's refused if either id is stale or has another tag, or if the importer's manifest has a method `from` the imported version, and in no other case.
- **Failures.** A call on a `Runtime` that fails changes nothing. Most calls can fail only for an id that's stale or has another tag, a position or a name that isn't there, an import that a method borrows from, or because the runtime says it's `full`. How much fits before it's full isn't proved. For `load`, `allocate`, `add_call_site` and `function_named`, it's only tested that they accept what's valid.

The proofs are about calls that return, so they don't rule out a panic or a loop that never ends. They rely on the claims of Stet's `bitset` package. Their lemmas are in lemmas/.

`stet publish` proves the claims for any importer, so a program that marks a published release as `trusted` assumes them. For any other, `stet prove` proves again those that it relies on. slow/publishing.sh checks publishing. It takes a minute or two, so `stet test --scripts` doesn't run it.

## What's only tested

Tests run generated actions on the runtime and on a plain model (tests/model.tests), with plug-ins of random shapes and tangles of tables. Others have hundreds of types, globals, locals, fields or imports in one place. They check most of the above again, and are all that checks:

- the parts that the rules above call only tested
- that `load` refuses each kind of bad manifest, and which `Problem` a call fails with, apart from the `:foreign_id` above
- how many fields a new object has, and the answers of `current_version`, `version`, `type_named`, `type_of`, `plugin_of` and `field_count`
- the words of each step and link, how a name is shown in them and in a version or a problem, the names in a report, and the counts in a report and in `usage`
- that a call site lasts until it's removed or the plug-in that it's in is unloaded, that a cache saves lookups, and which entry a full one drops
- how links are written as JSON and read back, and that a host which reads an id from JSON doesn't compile
- that the same calls list a table's entries in the same order
- that a million entries or weak fields are collected within seconds, whether the entries are chained through keys or through plug-ins, and that a large table stays quick
- that paths share their steps, that a long path takes no longer to explain than a short one, and that large heaps are collected without a panic

Indexes and counts are checked at run time. Running out of 32-bit numbers is tested for objects and fields, with lowered limits, and not for anything else.
