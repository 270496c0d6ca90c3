// Compares random runs of actions with the plain model.

import random
import unload { Runtime }
import ./actions { Action, apply, random_action, shut_down }
import ./comparing { Pair }

test "any list of actions agrees with the plain model" (actions: List<Action>, tag: u32) {
  var pair = Pair { runtime: Runtime.new(tag) }
  for action in actions { apply(edit pair, action) }
  shut_down(edit pair)
}

fn long_run(seed: Int, length: Int) -> Pair {
  var pair = Pair {}, rng = random.new(seed)
  for _ in 0..length { apply(edit pair, random_action(edit rng)) }
  shut_down(edit pair)
  pair
}

test "a long random run agrees with the plain model" (seed: Int) { _ = long_run(seed, 600) }

test "random runs do reach long paths and unload many versions" {
  pair = long_run(1, 5000)
  expect pair.longest_path >= 8 and pair.freed.count(thing => thing is :plugin(_)) >= 100
  expect pair.emptied_fields >= 10 and pair.removed_entries >= 10
  expect pair.removed_imports >= 5 and pair.imports_in_use >= 5
}

test "the same calls list entries in the same order" (seed: Int) {
  var first = Pair {}, second = Pair {}, rng = random.new(seed)
  for _ in 0..400 {
    action = random_action(edit rng)
    apply(edit first, action)
    apply(edit second, action)
  }

  for id, _ in first.model.tables {
    expect first.runtime.entries(id) == second.runtime.entries(id)
  }
}
