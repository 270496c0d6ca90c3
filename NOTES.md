# Notes

## Open questions about the spec
None.

## Rules that must always hold
1. A plug-in is never unloaded while one of its objects is reachable, one of its calls is running, or a plug-in that stays imports it.
2. A plug-in is unloaded whole. Its types, code and globals all go in the same collection, or all stay.
3. A retired plug-in that nothing holds is gone after one collection, even if other retired plug-ins hold it and it holds them.
4. A call never runs the wrong code. No cached target points into an unloaded plug-in, and a reused type number never matches a call cached for its former owner.
5. Every retired version that lingers has a holding path that's real and as short as any, and finding it takes no second scan of the heap.
6. No id, weak field or table ever gives back something that was freed, or whatever took its place.
7. A runtime never reads, changes or holds anything through an id with another tag.
8. An explanation has at most 43 lines, however long its path is, and no name adds a line to it. The steps that it shows and those that it says it left out add up to the holding path.
9. An entry keeps its value for as long as its key is reachable and its table stays, and keeps nothing after that.
10. Removing an import changes no other import, including one in the opposite direction, and frees nothing. Only a collection does that.
11. No id can be made by reading JSON.

## Other rules
- A version is only a label, so two loads may share one.
- Retiring a version twice does nothing.
- A retired version may gain new users and new tables, and each new use can show up in a holding path.
- A manifest is refused if it repeats a name among its types, its functions, its globals, or one type's fields or methods.
- A manifest is refused with `unknown_name` if it marks a field as weak that the type doesn't have. Marking a field twice is the same as marking it once.
- One removal ends an import, however many times it was declared or added, and `add_import` can add it again. Removing one that isn't there does nothing. Either plug-in may be retired, but both have to be loaded.
- A method may run a function of another plug-in only if the manifest imports that plug-in. Removing that import is refused even if the importer is retired or the type has no objects. If several methods borrow from it, the problem names the manifest's first.
- `begin_call` takes a receiver of any type, even one that doesn't have that function, and calls may end in any order.
- A call site whose cache is full drops its oldest target.
- Until a collection frees it, an object that nothing holds can still be read from a weak field or a table, and held again.
- A table's keys and values may be of any plug-in's type.
- A table's label is only for holding paths, so two tables may share one. Their steps don't share a line.
- Getting or removing the entry of a freed key is refused, and doesn't count as a key with no entry.
- Ids with different tags are never equal. For an id with another tag, `is_loaded` and `is_allocated` answer false, and `holding_path` and `explain` answer none. If a call has such an id and something else is wrong with it too, either problem may be given.
- "Shortest" counts one step for each reference, so from an object to its plug-in is two: one to its type, and one from there. Of several shortest paths the report gives one, and the same calls on a new runtime give the same one.
- On a holding path an entry is one step, with the link `:entry(table)`. Its holder is the key or the table's plug-in, whichever is farther from the roots.
- A report's `emptied_fields`, `removed_entries` and `cleared_targets` count only those of the objects, tables and call sites that stay.
- A link prints as `pinned`, `field(0)` and so on, and an entry's as just `entry`.
- A link goes in JSON, alone or in a host's record, as `"pinned"`, `{"field":0}` and so on, and reads back. An entry's is written as `"entry"`, and reading that fails, since it names no table. Other formats, such as `bytes`, do the same. No id can be put in JSON, so nor can a whole `Step`.
- A name, a version or a label takes one line in an explanation, a step's `text`, a printed `Version` and a `Problem`'s message. A line feed is shown as `\n`, a carriage return as `\r` and a tab as `\t`. Any other character from U+0000 to U+001F or from U+007F to U+009F, and U+2028 and U+2029, is shown by its number, as in `\u{1b}`. All else is shown as it is, even quotes and backslashes, so two names may look alike. As data, a name is just what the host gave.
- Numbers are 32 bits, so a runtime has room for 2^31 objects, 2^32 - 1 fields in all, and 2^29 each of plug-ins, types, pins, calls, call sites and tables. Past that a call fails with `full`.
- The slots of objects, and of all else that has an id, are reused but never given back, so that stale ids can be recognized.
