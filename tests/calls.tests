import unload { Runtime }
import ./helpers { layout, names, new_page }

test "a plug-in stays until the last of its overlapping calls has ended" {
  var runtime = Runtime.new()
  render = runtime.function_named(runtime.load(layout("v1")), "render")
  calls = List.filled_by(2, _ => runtime.begin_call(render))
  _ = runtime.load(layout("v2"))

  first = each(0, 1)
  runtime.end_call(calls[first])
  expect runtime.end_call(calls[first]) fails :stale_call
  expect names(runtime.collect().lingering) == ["layout v1"]
  expect runtime.function(render).code == "v1".bytes
  runtime.end_call(calls[1 - first])
  expect names(runtime.collect().unloaded) == ["layout v1"]
  expect runtime.begin_call(render) fails :stale_plugin
}

test "a call holds its receiver and its locals" {
  var runtime = Runtime.new()
  receiver = new_page(edit runtime, runtime.load(layout("v1")))
  local = new_page(edit runtime, runtime.load(layout("v2")))
  render = runtime.function_named(runtime.load(layout("v3")), "render")
  call = runtime.begin_call(render, receiver)
  runtime.set_local(call, 1, local)
  expect runtime.set_local(call, 2, local) fails :out_of_range(2)

  expect names(runtime.collect().lingering) == ["layout v1", "layout v2"]
  expect runtime.local(call, 0) is none and runtime.local(call, 1) == local
  runtime.set_local(call, 1, none)
  expect names(runtime.collect().unloaded) == ["layout v2"]
  expect runtime.set_local(call, 1, local) fails :stale_object
  runtime.end_call(call)
  expect names(runtime.collect().unloaded) == ["layout v1"]
  expect runtime.local(call, 0) fails :stale_call
  expect runtime.begin_call(render, receiver) fails :stale_object
}
