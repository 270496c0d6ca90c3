import unload { Problem }
import ./helpers { names }
import ./newsroom { Newsroom }

test "a table doesn't hold its plug-in, and is freed with it" {
  var room = Newsroom.new()
  pages = room.runtime.add_table("pages", inside: room.layout)
  index = room.runtime.add_table("index")
  _ = room.runtime.collect()
  expect room.runtime.usage().tables == 2

  room.reload()
  expect names(room.runtime.collect().unloaded) == ["layout v1"]
  expect room.runtime.remove_table(pages) fails :stale_table
  expect room.runtime.add_table("pages", inside: room.layout) fails :stale_plugin
  room.runtime.remove_table(index)
  expect room.runtime.remove_table(index) fails :stale_table
  expect room.runtime.usage().tables == 0
}

expect "{Problem.stale_table}" == "the table has been freed"
