import unload { Problem }

test "each problem has a message of its own" {
  messages: List<(Problem, Text)> = [
    (:stale_plugin, "the plug-in has been unloaded"),
    (:stale_type, "the type's plug-in has been unloaded"),
    (:stale_object, "the object has been freed"),
    (:stale_pin, "the pin has been removed"),
    (:stale_call, "the call has ended"),
    (:stale_call_site, "the call site has been freed"),
    (:stale_table, "the table has been freed"),
    (:foreign_id, "the id belongs to another runtime"),
    (:out_of_range(7), "there's nothing at position 7"),
    (:unknown_name("x"), "nothing there is named x"),
    (:duplicate_name("x"), "the manifest declares x twice"),
    (:not_imported("x"), "the function x is in a plug-in that the manifest doesn't import"),
    (:import_in_use("frame"), "the method frame runs a function of the imported plug-in"),
    (:full, "the runtime has run out of 32-bit numbers"),
  ]

  for (problem, message) in messages { expect "{problem}" == message }
  expect Set.of(messages.map(((problem, _)) => "{problem}")).size == messages.size
}
