# Reviews

## 2027-01-07, at 3ddf5b8

**No bug found.**

### What was tried
All of it went through callers that aren't committed.
- 1.2 million random calls in 2,000 runs, against a new model written from README.md and NOTES.md. They mixed reloads, removed imports, borrowed methods, weak fields, tables and full caches. The counts of 20,044 collections agreed, and so did the steps and words of 87,395 explanations, 588 of them with steps left out.
- The same work at two sizes, four times apart: 400,000 versions in a chain of imports, one importer of them all, one key in 400,000 tables, keys at a fixed stride, and one plug-in with 400,000 each of fields, methods, globals and locals. No step took two seconds.
- Links printed alone and inside lists, tuples, maps, records, failures and panics, in texts and in logs. They match the build from before tables.
- Empty names, line breaks in labels, two loads with one label, positions at both ends of Int, and more fields than there are numbers for.
- 4.3 billion calls begun and ended in turn, which wears out a slot. The first call's id stayed stale.
- README.md's three examples through `stet add`, the demo, the table of times, and the memory per object. All are as it says.

Not tried: a heap that really has 2^31 objects or fields, or 2^29 of anything else.

### For the owner to decide
The first two are gaps that README.md names.
1. **One kind of import still can't be removed.** Ads v1 has a method `frame` that's `from` layout v1, and layout is reloaded. `remove_import(ads, v1)` fails with "the method frame runs a function of the imported plug-in", though no object of ads exists and the method was never called. The report goes on saying `the runtime keeps the current ads v1, which imports`, and the only cure is to reload ads. The ticket makes no such exception. This is the open question in NOTES.md.
2. **Runtimes that share a tag act on each other's ids without warning, and sharing is the default.** With two from `Runtime.new()`, giving the first the second's pin removed the first's "front page" pin, and the next collection unloaded layout v1. Giving the second a function of the first panicked. A copy of a runtime shares its tag too, and can't be given another: after `var b = copy a`, `b.value` of an object that `a` then allocated answered with the value of another object.
3. **A host can't put a link in JSON, as it could before tables.** `data Row { link: Link }` with `Row is json.Json` gave `{"link":{"field":0}}` at de45091. Now it doesn't compile, because an entry's link has a `TableId`. The ticket asked only for printing back, and `"{link}"` can be stored instead.
4. **Names and labels go into an explanation as they are.** A pin whose label has line breaks adds lines that look like steps, such as `(5 steps left out)`. That matters only if labels come from outside text, such as a headline.
