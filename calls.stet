// Running calls, which hold their code, their receiver and their locals.

part of unload

type Call { function: FunctionId, receiver: u32, locals: List<u32> }
  // The collector notes a local's position in a u32.
  claim @locals.size <= u32.max_value()

// Records that a function is running, until `end_call`. Calls may end in any order, as those of
// different requests do.
pub fn Runtime.begin_call(edit self, function: FunctionId, receiver: ObjectId? = none) -> CallId
    fails Problem {
  claim if @is_foreign(function.plugin.key) or @is_foreign(receiver?.key) { fails }
  claim succeeds
    == ((old self).is_loaded(function.plugin)
      and (old self).can_store(receiver)
      and (old @graph.calls).has_room(1))

  claim if succeeds {
    @graph.calls.get(result.key) is some(call)
      and call.function == function
      and call.receiver == (receiver?.key.number else no_object)
      and call.locals.size == @graph.function_at(function)?.local_count
      and every local in call.locals { local == no_object }
  }

  claim if succeeds { @graph.calls.has_only_changed(old @graph.calls, result.key) }

  local_count = @function(function).local_count
  reference = @reference_to(receiver)
  if not @graph.calls.has_room(1) { fail :full }
  call = Call { function, receiver: reference, locals: List.filled(local_count, no_object) }
  CallId { key: @graph.calls.insert(call) }
}

pub fn Runtime.end_call(edit self, call: CallId) fails Problem {
  claim if @is_foreign(call.key) { fails :foreign_id }
  claim succeeds == ((old @graph.calls).get(call.key) is not none)
  claim @graph.calls.get(call.key) is none
  claim @graph.calls.has_only_changed(old @graph.calls, call.key)

  if @graph.calls.remove(call.key) is none { fail @problem_with(call.key, :stale_call) }
}

pub fn Runtime.local(self, call: CallId, position: Int) -> ObjectId? fails Problem {
  claim if @is_foreign(call.key) { fails :foreign_id }
  claim succeeds == @has_local(call, position)
  claim if succeeds and @graph.calls.get(call.key) is some(running) {
    @is_id_of(result, running.locals[position])
  }

  @object_in(@call(call).locals, position)
}

pub fn Runtime.set_local(edit self, call: CallId, position: Int, target: ObjectId?) fails Problem {
  claim if @is_foreign(call.key) or @is_foreign(target?.key) { fails }
  claim succeeds == ((old self).has_local(call, position) and (old self).can_store(target))
  claim @graph.calls.has_only_changed(old @graph.calls, call.key)
  claim if succeeds {
    (old @graph.calls).get(call.key) is some(was)
      and @graph.calls.get(call.key) is some(running)
      and has_stored(running.locals, was.locals, position, target)
  }

  reference = @reference_to(target)
  store(edit @call(call).locals, position, reference)
}

fn Runtime.call(self, id: CallId) -> edit Call fails Problem {
  @graph.calls.get(id.key) else fail @problem_with(id.key, :stale_call)
}

spec fn Runtime.has_local(self, id: CallId, position: Int) -> Bool {
  @graph.calls.get(id.key) is some(call) and 0 <= position < call.locals.size
}
