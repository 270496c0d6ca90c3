# Reviews

## 2027-01-07, at 3ddf5b8

**No bug found.**

### What was tried
All of it went through callers that aren't committed.
- 1.2 million random calls in 2,000 runs, against a new model written from README.md and NOTES.md. They mixed reloads, removed imports, borrowed methods, weak fields, tables and full caches. The counts of 20,044 collections agreed, and so did the steps and words of 87,395 explanations, 588 of them with steps left out.
- The same work at two sizes, four times apart: 400,000 versions in a chain of imports, one importer of them all, one key in 400,000 tables, keys at a fixed stride, and one plug-in with 400,000 each of fields, methods, globals and locals. No step took two seconds.
- Links printed alone and inside lists, tuples, maps, records, failures and panics, in texts and in logs. They match the build from before tables.
- Empty names, line breaks in labels, two loads with one label, positions at both ends of Int, and more fields than there are numbers for.
- 4.3 billion calls begun and ended in turn, which wears out a slot. The first call's id stayed stale.
- README.md's three examples through `stet add`, the demo, the table of times, and the memory per object. All are as it says.

Not tried: a heap that really has 2^31 objects or fields, or 2^29 of anything else.

### For the owner to decide
The first two are gaps that README.md names.
1. **One kind of import still can't be removed.** Ads v1 has a method `frame` that's `from` layout v1, and layout is reloaded. `remove_import(ads, v1)` fails with "the method frame runs a function of the imported plug-in", though no object of ads exists and the method was never called. The report goes on saying `the runtime keeps the current ads v1, which imports`, and the only cure is to reload ads. The ticket makes no such exception. This is the open question in NOTES.md.
2. **Runtimes that share a tag act on each other's ids without warning, and sharing is the default.** With two from `Runtime.new()`, giving the first the second's pin removed the first's "front page" pin, and the next collection unloaded layout v1. Giving the second a function of the first panicked. A copy of a runtime shares its tag too, and can't be given another: after `var b = copy a`, `b.value` of an object that `a` then allocated answered with the value of another object.
3. **A host can't put a link in JSON, as it could before tables.** `data Row { link: Link }` with `Row is json.Json` gave `{"link":{"field":0}}` at de45091. Now it doesn't compile, because an entry's link has a `TableId`. The ticket asked only for printing back, and `"{link}"` can be stored instead.
4. **Names and labels go into an explanation as they are.** A pin whose label has line breaks adds lines that look like steps, such as `(5 steps left out)`. That matters only if labels come from outside text, such as a headline.

## 2027-01-07, at 4526cee

**No bug found.** This review looked where the one above didn't. It left README.md's "What's proved" unchecked, as its issue asked.

### What was tried
All of it went through hosts that used `stet add`, and aren't committed.
- **The real limit on fields.** With all 2^32 - 1 in use, one more was refused with `full`, the last ones read back, and a collection made room again. A live object of over 2^31 fields was collected and explained, with a weak field beyond it, and so was a list of 100 million objects.
- **A long life.** Two million reloads, each with a collection, tables, call sites, a removed import and a refused manifest. The counts were right each time, it didn't slow down, and it took the same 13 MiB as 20,000 did.
- **Bad manifests.** Of 242,968 random ones, the 121,867 with a fault were refused for a fault that they had, and the rest loaded.
- **Paths as data.** The ids and positions of two million steps agreed with the runtime's getters and the host's own pins and calls. Cutting a step by its ids never made a path shorter, a second collection in a row freed nothing, and old reports stayed as they were after numbers were reused. Each of 8,960 `import_in_use` problems named the manifest's first borrower.
- **Other builds.** Those random runs gave the same answers from the optimized, `--dev`, JavaScript and WebAssembly builds, with names such as `__proto__`, tags near 2^32 and values past 2^53.
- **Busy tables.** Two million entries moved in their listed order, passed through sliding windows, and lost a third of their keys to each of four collections. No object inherited an entry with its slot. Four times the entries took three to seven times as long.
- **A large plug-in,** with 200,000 each of types and imports, and 100 MB of code that was called through 200,000 sites.
- **Hosts.** 64 tasks shared one runtime through 64,000 reloads. Ids, links and steps work as keys of a set. `stet release` passes for the package and for README.md's first example.

Not tried, for lack of memory: 2^31 objects, or 2^29 of anything but fields.

### For the owner to decide
The four points above are still open. Neither of these gives a wrong answer.
1. **`stet publish` passes, but prints six `malformed-claim` errors,** about 19 claims and requirements in collector.stet, plugins.stet and report.stet that use the proofs folder. It says that programs which trust the package "will have to prove the claims that they rely on". They can: a host that added the folder proved three claims of its own, such as that a pinned object outlives a collection, and the first took 14 s. It also says that there's no LICENSE.
2. **A long holding path can double a host's peak memory.** A pinned list of ten million objects ends in a Page of layout v1. Building and collecting it peaks at 472 MiB while that version is current, and at 972 MiB if it's retired. That's about 50 bytes a step. README.md says that a report stores each step once, but its figures for memory leave the steps out.
