# Notes

## Open questions about the spec
None.

## Rules that must always hold
1. A plug-in is never unloaded while one of its objects is reachable, one of its calls is running, or a plug-in that stays imports it.
2. A plug-in is unloaded whole. Its types, code and globals all go in the same collection, or all stay.
3. A retired plug-in that nothing holds is gone after one collection, even if other retired plug-ins hold it and it holds them.
4. A call never runs the wrong code. No cached target points into an unloaded plug-in, and a reused type number never matches a call cached for its former owner.
5. Every retired version that lingers has a holding path that's real and as short as any, and finding it takes no second scan of the heap.
6. An id of something that was freed never finds what took its place.
7. A runtime never reads, changes or holds anything through an id with another tag.
8. An explanation is short however long its path is, and the steps that it shows and those that it says it left out add up to the holding path.
9. A weak field or a table never gives back an object that was freed, or whatever took its place.
10. An entry keeps its value for as long as its key is reachable and its table stays, and keeps nothing after that.
11. Removing an import changes no other import, including one in the opposite direction.
12. Removing an import frees nothing by itself. Only a collection does.
13. Whatever things are named, an explanation has at most 43 lines, and no name adds a line to it.
14. No id can be made by reading JSON.

## Other rules
- A version that isn't retired stays loaded, even if nothing uses it.
- "Shortest" counts one step for each reference, so from an object to its plug-in is two: one to its type, and one from there. An entry's value is one step beyond its key or its table's plug-in, whichever is farther from the roots.
- A retired version may gain new users, and each new use can show up in a holding path.
- `begin_call` takes a receiver of any type, even one that doesn't have that function.
- If a call has an id with another tag and something else is wrong with it too, either problem may be given.
- Loading a plug-in retires the current version of the same name. A version is only a label, so two loads may share one.
- Retiring a version twice does nothing, and a retired version never becomes current again.
- An import is of one version, and doesn't move to its successor. It lasts until it's removed or the importer is unloaded.
- A method may run a function of another plug-in only if the manifest imports that plug-in. Removing that import is refused with `import_in_use`, even if the importer is retired or the type has no objects, and the cure is to reload the importer. If several methods borrow from it, the problem names the manifest's first.
- A manifest is refused if it repeats a name among its types, its functions, its globals, or one type's fields or methods.
- A manifest marks a field as weak by its name, and is refused with `unknown_name` if that type has no such field. Marking a field twice is the same as marking it once.
- Until a collection frees it, an object that nothing holds can still be read from a weak field or a table, and held again.
- A table's label is only for holding paths, so two tables may share one. Their steps don't share a line.
- A table may be added inside a retired version, and a key or a value may be of any plug-in's type.
- Getting or removing the entry of a freed key is refused, and doesn't count as a key with no entry.
- A call site that's inside a plug-in is freed with it. A full cache drops its oldest entry.
- Other formats, such as `bytes`, treat a link as JSON does, so an entry's is written without its table and can't be read back.
- Calls may end in any order.
- Of several shortest paths, the report gives one. The same calls on a new runtime give the same one.
- Numbers are 32 bits, so a runtime has room for 2^31 objects, 2^32 - 1 fields in all, and 2^29 each of plug-ins, types, pins, calls, call sites and tables. Past that a call fails with `full`.
- The slots of objects, and of all else that has an id, are reused but never given back, so that stale ids can be recognized.
