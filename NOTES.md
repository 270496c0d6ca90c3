# Notes

## Open questions about the spec
- **Does a plug-in that isn't retired stay loaded when nothing uses it?** We assume so, since the server may call it at any time. Only retired versions are unloaded.
- **What does "shortest" count?** We count one step for each reference, so getting from an object to its plug-in takes two: one to its type, and one from there.
- **May a retired version gain new users?** We assume so, since its running calls still allocate its types and call its code. Each new use shows up in a holding path.
- **Should `begin_call` refuse a receiver whose type doesn't have that function?** We assume not, since a helper or an imported function may run on any object. So a host that skips `resolve` can run one version's code on another's object.
- **Should a collection get cheaper again after a burst?** We assume that it needn't. It looks at every table entry that was ever used, so after a million each of pins, calls and call sites at once, it takes 30 ms even on an empty heap. A bit set of the entries in use would avoid that.

## Rules that must always hold
1. A plug-in is never unloaded while one of its objects is reachable, one of its calls is running, or a plug-in that stays imports it.
2. A plug-in is unloaded whole. Its types, code and globals all go in the same collection, or all stay.
3. A retired plug-in that nothing holds is gone after one collection, even if other retired plug-ins hold it and it holds them.
4. A call never runs the wrong code. No cached target points into an unloaded plug-in, and a reused type number never matches a call cached for its former owner.
5. Every retired version that lingers has a holding path that's real and as short as any, and finding it takes no second scan of the heap.
6. An id of something that was freed never finds what took its place.
7. A runtime never reads, changes or holds anything through an id with another tag.
8. An explanation is short however long its path is, and the steps that it shows and those that it says it left out add up to the holding path.

## Other rules
- Loading a plug-in retires the current version of the same name. A version is only a label, so two loads may share one.
- Retiring a version twice does nothing, and a retired version never becomes current again.
- An import is of one version, and doesn't move to its successor. It lasts until the importer is unloaded.
- A method may run a function of another plug-in only if the manifest imports that plug-in.
- A manifest is refused if it repeats a name among its types, its functions, its globals, or one type's fields or methods.
- A call site that's inside a plug-in is freed with it. A full cache drops its oldest entry.
- Calls may end in any order.
- Of several shortest paths, the report gives one. The same calls on a new runtime give the same one.
- Numbers are 32 bits, so a runtime has room for 2^31 objects, 2^32 - 1 fields in all, and 2^29 each of plug-ins, types, pins, calls and call sites. Past that a call fails with `full`.
- Object slots and table entries are reused but never given back, so that stale ids can be recognized.
