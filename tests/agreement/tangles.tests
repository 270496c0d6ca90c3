// Compares tangles of tables with the plain model.

import random
import ../helpers { layout }
import ./actions { apply, shut_down }
import ./comparing { Pair }
import ./picking { random_byte }

// A heap that's held together mostly by entries, in the tables of many retired versions. It has few
// roots, so a key and its table's plug-in are often far from them, and either may be the farther.
fn tangle_of_tables(seed: Int) -> Pair {
  var pair = Pair {}, rng = random.new(seed)
  for n in 0..12 { pair.load(layout("v{n}")) }
  for _ in 0..12 { apply(edit pair, :add_table(random_byte(edit rng))) }
  for _ in 0..30 { apply(edit pair, :allocate(random_byte(edit rng), 0)) }
  for _ in 0..rng.below(200) {
    (a, b, c) = (random_byte(edit rng), random_byte(edit rng), random_byte(edit rng))
    apply(edit pair, if rng.below(8) == 0 { :set_field(a, b, c) } else { :put_entry(a, b, c) })
  }

  for _ in 0..3 { apply(edit pair, :pin(random_byte(edit rng))) }
  for _ in 0..3 {
    pair.collect()
    apply(edit pair, :unpin(0))
  }

  pair
}

test "any tangle of tables agrees with the plain model" (seed: Int) {
  var pair = tangle_of_tables(seed)
  shut_down(edit pair)
}

test "tangles do have paths through entries, from keys and from plug-ins" {
  pairs = List.filled_by(25, seed => tangle_of_tables(seed))
  expect pairs.sum(pair => pair.steps_from_keys) >= 50
  expect pairs.sum(pair => pair.steps_from_tables) >= 50
  expect pairs.sum(pair => pair.removed_entries) >= 50
}
