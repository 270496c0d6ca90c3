import system { FakeLog }
import unload { Holder, Link, Manifest, ObjectId, PluginId, Runtime, Step }
import ./helpers { body, last_page, layout, new_page, next }
import ./newsroom { Newsroom }

// Returns the first of `count` linked pages, whose last has `tail` as its next.
fn chain(edit runtime: Runtime, plugin: PluginId, count: Int, tail: ObjectId) -> ObjectId {
  var head = tail
  for _ in 0..count {
    page = new_page(edit runtime, plugin)
    runtime.set_field(page, next, head)
    head = page
  }

  head
}

test "a path names each holder and each reference, and outlasts them" {
  var runtime = Runtime.new()
  v1 = runtime.load(layout("v1"))
  old_page = new_page(edit runtime, v1)
  old_type = runtime.type_of(old_page)
  v2 = runtime.load(layout("v2"))
  page = new_page(edit runtime, v2)
  runtime.set_field(page, body, old_page)
  pin = runtime.pin("front page", page)
  report = runtime.collect()
  runtime.unpin(pin)
  later = runtime.collect()

  path = report.holding_path(v1) else panic("v1 lingers")
  expect path.map(step => step.holder)
    == [Holder.pin(pin), :object(page), :object(old_page), :object_type(old_type)]
  expect path.map(step => step.link) == [Link.pinned, :field(body), :instance_of, :defined_by]
  expect path[0].text == "the pin \"front page\" holds"
  expect report.explain(v1) == """
    layout v1 is still loaded, because
      the pin "front page" holds
      an object of type Page from layout v2, whose field body holds
      an object of type Page, which keeps
      the type Page, which belongs to
      layout v1
    """

  expect report.holding_path(v2) is none
    and later.holding_path(v1) is none
    and later.explain(v1) is none
}

test "the shorter of two paths is chosen, whichever was made first" {
  var runtime = Runtime.new()
  v1 = runtime.load(layout("v1"))
  old_page = new_page(edit runtime, v1)
  v2 = runtime.load(layout("v2"))
  for length in each([2, 3], [3, 2]) {
    _ = runtime.pin("{length}", chain(edit runtime, v2, length, old_page))
  }

  expect runtime.collect().explain(v1) == """
    layout v1 is still loaded, because
      the pin "2" holds
      an object of type Page from layout v2, whose field next holds (2 of these in a row)
      an object of type Page, which keeps
      the type Page, which belongs to
      layout v1
    """
}

// Returns layout v1's path and explanation, when two pins each hold a page of their own.
fn tied_path() -> (List<Step>?, Text?) {
  var room = Newsroom.new()
  for label in ["front page", "back page"] { _ = room.new_pinned_page(label) }
  room.reload()
  report = room.runtime.collect()
  (report.holding_path(room.layout), report.explain(room.layout))
}

test "of two equal paths, the same calls on a new runtime give the same one" {
  (path, explanation) = tied_path()
  expect path?.size == 3 and explanation is not none
  expect tied_path() == (path, explanation)
}

test "versions along one list each count just the steps that lead to them" {
  var runtime = Runtime.new()
  versions = List.filled_by(3, n => runtime.load(layout("v{n}")))
  current = runtime.load(layout("current"))

  // Paths are stored in the versions' order, so a later one may extend a run or leave it midway.
  order = each([0, 1, 2], [0, 2, 1], [1, 0, 2], [1, 2, 0], [2, 0, 1], [2, 1, 0])
  var head = new_page(edit runtime, current)
  for n in reverse order {
    runtime.set_field(head, body, new_page(edit runtime, versions[n]))
    head = chain(edit runtime, current, 4, head)
  }

  _ = runtime.pin("list", head)
  report = runtime.collect()
  for place, n in order {
    expect report.explain(versions[n]) == """
      layout v{n} is still loaded, because
        the pin "list" holds
        an object of type Page from layout current, whose field next holds ({4 * (place + 1)} of these in a row)
        an object of type Page from layout current, whose field body holds
        an object of type Page, which keeps
        the type Page, which belongs to
        layout v{n}
      """
  }
}

test "a path can lead through other retired versions, by imports and globals" {
  var runtime = Runtime.new()
  fonts = runtime.load(layout("v1", "fonts"))
  ads = runtime.load(layout("v1", "ads"))
  list = runtime.allocate(runtime.type_named(ads, "Page"), extra_fields: 9)
  runtime.set_field(list, 10, new_page(edit runtime, fonts))
  runtime.set_global(ads, last_page, list)
  _ = runtime.load(Manifest { ..layout("v1"), imports: [ads] })
  runtime.retire(fonts)
  runtime.retire(ads)
  expect runtime.collect().explain(fonts) == """
    fonts v1 is still loaded, because
      the runtime keeps the current layout v1, which imports
      ads v1, whose global last_page holds
      an object of type Page from ads v1, whose field 10 holds
      an object of type Page, which keeps
      the type Page, which belongs to
      fonts v1
    """
}

test "a path can begin at a call's code, its receiver or a local" {
  var runtime = Runtime.new()
  versions = List.filled_by(3, n => runtime.load(layout("v{n}")))
  receiver = new_page(edit runtime, versions[1])
  call = runtime.begin_call(runtime.function_named(versions[0], "render"), receiver)
  runtime.set_local(call, 1, new_page(edit runtime, versions[2]))
  runtime.retire(versions[2])
  report = runtime.collect()
  firsts = versions.map(version => (report.holding_path(version) else panic("it lingers"))[0])
  expect firsts.all(step => step.holder == :call(call))
  expect firsts.map(step => step.link) == [Link.running, :receiver, :local(1)]
  expect firsts[0].text == "a call of render is running in"
  expect firsts[1].text == "a call of render in layout v0 is running on"
  expect firsts[2].text == "local 1 of a call of render in layout v0 holds"
}

test "each link prints the same in a text and in a log" {
  var runtime = Runtime.new(), log = FakeLog.new()
  pages = runtime.add_table("pages")
  (link, words) = each(
    (Link.pinned, "pinned"),
    (Link.running, "running"),
    (Link.receiver, "receiver"),
    (Link.local(1), "local(1)"),
    (Link.field(0), "field(0)"),
    (Link.field(1_234_567), "field(1234567)"),
    (Link.instance_of, "instance_of"),
    (Link.defined_by, "defined_by"),
    (Link.global(2), "global(2)"),
    (Link.imports, "imports"),
    (Link.entry(pages), "entry"),
  )

  expect "{link}" == words
  with Log = edit log { Log.line("{link} is the link {link}") }
  expect log.lines == ["{words} is the link {words}"]
}
