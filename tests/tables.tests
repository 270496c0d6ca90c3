import unload { Entry, Holder, Link, ObjectId, PinId, TableId }
import ./helpers { body, names }
import ./newsroom { Newsroom }

test "a table doesn't hold its plug-in, and is freed with it" {
  var room = Newsroom.new()
  pages = room.runtime.add_table("pages", inside: room.layout)
  index = room.runtime.add_table("index")
  _ = room.runtime.collect()
  expect room.runtime.usage().tables == 2

  room.reload()
  expect names(room.runtime.collect().unloaded) == ["layout v1"]
  expect room.runtime.remove_table(pages) fails :stale_table
  expect room.runtime.add_table("pages", inside: room.layout) fails :stale_plugin
  room.runtime.remove_table(index)
  expect room.runtime.remove_table(index) fails :stale_table
  expect room.runtime.usage().tables == 0
}

// Maps the lead to a page that holds the lead.
fn cache_the_lead(edit room: Newsroom, pages: TableId) -> (ObjectId, PinId, ObjectId) {
  (lead, pin) = room.new_lead()
  page = room.new_page()
  room.runtime.set_field(page, body, lead)
  room.runtime.put_entry(pages, lead, page)
  (lead, pin, page)
}

test "a value that leads to its table's plug-in doesn't keep it" {
  var room = Newsroom.new()
  pages = room.runtime.add_table("pages", inside: room.layout)
  (lead, _, page) = cache_the_lead(edit room, pages)
  expect room.runtime.collect().freed_objects == 0 and room.runtime.entry(pages, lead) == page

  room.reload()
  report = room.runtime.collect()
  expect names(report.unloaded) == ["layout v1"]
  expect report.freed_objects == 1 and report.removed_entries == 0
  expect room.runtime.entry(pages, lead) fails :stale_table

  _ = room.runtime.add_table("pages")
  expect room.runtime.put_entry(pages, lead, lead) fails :stale_table
  expect room.runtime.entry(pages, lead) fails :stale_table
  expect room.runtime.remove_entry(pages, lead) fails :stale_table
  expect room.runtime.entry_count(pages) fails :stale_table
  expect room.runtime.entries(pages) fails :stale_table
  expect room.runtime.remove_table(pages) fails :stale_table
}

test "a value that leads to its own key doesn't keep it" {
  var room = Newsroom.new()
  pages = room.runtime.add_table("pages")
  (_, pin, _) = cache_the_lead(edit room, pages)
  room.reload()
  expect room.runtime.collect().explain(room.layout) == """
    layout v1 is still loaded, because
      the pin "lead" holds
      an object of type Article from server v1, whose entry in the table "pages" holds
      an object of type Page, which keeps
      the type Page, which belongs to
      layout v1
    """

  room.runtime.unpin(pin)
  report = room.runtime.collect()
  expect names(report.unloaded) == ["layout v1"]
  expect report.freed_objects == 2 and report.removed_entries == 1
  expect room.runtime.entry_count(pages) == 0 and room.runtime.entries(pages).is_empty()
}

test "an entry that maps a page to itself adds no step, and doesn't keep the page" {
  var room = Newsroom.new()
  pages = room.runtime.add_table("pages")
  (page, pin) = room.new_pinned_page("front page")
  room.runtime.put_entry(pages, page, page)
  room.reload()

  held = room.runtime.collect()
  expect held.removed_entries == 0 and room.runtime.entry(pages, page) == page
  path = held.holding_path(room.layout) else panic("layout v1 lingers")
  expect path.map(step => step.link) == [:pinned, :instance_of, :defined_by]

  room.runtime.unpin(pin)
  freed = room.runtime.collect()
  expect names(freed.unloaded) == ["layout v1"]
  expect freed.freed_objects == 1 and freed.removed_entries == 1
}

test "a table's plug-in is the holder if it's farther from the roots than the key" {
  var room = Newsroom.new()
  ads = room.load_ads("v1")
  banners = room.runtime.add_table("banners", inside: room.layout)
  (lead, _) = room.new_lead()
  banner = room.new_banner(ads)
  room.runtime.put_entry(banners, lead, banner)
  (_, proof_pin) = room.new_pinned_page("proof")
  room.runtime.retire(ads)
  room.reload()
  first = room.runtime.collect()
  expect first.explain(ads) == """
    ads v1 is still loaded, because
      the pin "proof" holds
      an object of type Page, which keeps
      the type Page, which belongs to
      layout v1, whose table "banners" holds
      an object of type Banner, which keeps
      the type Banner, which belongs to
      ads v1
    """

  step = (first.holding_path(ads) else panic("ads v1 lingers"))[3]
  expect step.holder == Holder.plugin(room.layout) and step.link == Link.entry(banners)

  room.runtime.unpin(proof_pin)
  report = room.runtime.collect()
  expect names(report.unloaded) == ["ads v1", "layout v1"] and report.freed_objects == 2
}

test "two tables that lead to each other's keys keep nothing of a plug-in that nothing holds" {
  var room = Newsroom.new()
  ads = room.load_ads("v1")
  (page, banner) = (room.new_page(), room.new_banner(ads))
  pages = room.runtime.add_table("pages", inside: room.layout)
  banners = room.runtime.add_table("banners", inside: ads)
  room.runtime.put_entry(pages, banner, page)
  room.runtime.put_entry(banners, page, banner)
  _ = room.runtime.pin("page", page)
  room.runtime.retire(room.layout)
  room.runtime.retire(ads)

  report = room.runtime.collect()
  expect names(report.unloaded) == ["ads v1"] and names(report.lingering) == ["layout v1"]
  expect report.freed_objects == 1 and not room.runtime.is_allocated(banner)
  expect report.removed_entries == 1
  usage = room.runtime.usage()
  expect usage.tables == 1 and usage.entries == 0
}

test "putting replaces a value, and what's freed or foreign is refused" {
  var room = Newsroom.new()
  pages = room.runtime.add_table("pages")
  (lead, _) = room.new_lead()
  (first, second) = (room.new_page(), room.new_page())
  room.runtime.put_entry(pages, lead, first)
  room.runtime.put_entry(pages, lead, second)
  expect room.runtime.entry_count(pages) == 1
  expect room.runtime.entries(pages) == [Entry { key: lead, value: second }]

  other = room.new_article()
  expect room.runtime.entry(pages, other) is none
  room.runtime.remove_entry(pages, other)
  expect room.runtime.collect().freed_objects == 2
  expect not room.runtime.is_allocated(first) and not room.runtime.is_allocated(other)

  expect room.runtime.put_entry(pages, lead, first) fails :stale_object
  expect room.runtime.put_entry(pages, other, second) fails :stale_object
  expect room.runtime.entry(pages, other) fails :stale_object
  expect room.runtime.remove_entry(pages, other) fails :stale_object
  expect room.runtime.entries(pages) == [Entry { key: lead, value: second }]

  var preview = Newsroom.new(tag: 1)
  _ = preview.runtime.add_table("pages")
  expect preview.runtime.entry_count(pages) fails :foreign_id

  room.runtime.remove_table(pages)
  report = room.runtime.collect()
  expect report.freed_objects == 1 and report.removed_entries == 0
}

test "steps share a line only through one table, from keys of one type" {
  var room = Newsroom.new()
  (first, second) = (room.runtime.add_table("links"), room.runtime.add_table("links"))
  (lead, _) = room.new_lead()
  keys = [lead, room.new_article(), room.new_article(), room.new_slot(), room.new_page()]
  for n, links in [first, first, second, second] {
    room.runtime.put_entry(links, keys[n], keys[n + 1])
  }

  room.reload()
  expect room.runtime.collect().explain(room.layout) == """
    layout v1 is still loaded, because
      the pin "lead" holds
      an object of type Article from server v1, whose entry in the table "links" holds (2 of these in a row)
      an object of type Article from server v1, whose entry in the table "links" holds
      an object of type Slot from server v1, whose entry in the table "links" holds
      an object of type Page, which keeps
      the type Page, which belongs to
      layout v1
    """
}
