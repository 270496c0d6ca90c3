# Notes

## Open questions about the spec
- **Does a plug-in that isn't retired stay loaded when nothing uses it?** We assume so, since the server may call it at any time. Only retired versions are unloaded.
- **What does "shortest" count?** We count one step for each reference, so getting from an object to its plug-in takes two: one to its type, and one from there.
- **May a retired version gain new users?** We assume so, since its running calls still allocate its types and call its code. Each new use shows up in a holding path.

## Rules that must always hold
1. A plug-in is never unloaded while one of its objects is reachable, one of its calls is running, or a plug-in that stays imports it.
2. A plug-in is unloaded whole. Its types, code and globals all go in the same collection, or all stay.
3. A retired plug-in that nothing holds is gone after one collection, even if other retired plug-ins hold it and it holds them.
4. A call never runs the wrong code. No cached target points into an unloaded plug-in, and a reused type number never matches a call cached for its former owner.
5. Every retired version that lingers has a holding path that's real and as short as any, and finding it takes no second scan of the heap.
6. An id of something that was freed never finds what took its place.
