// Uses a random byte to choose among the things that exist.

import random
import unload { ObjectId }

pub fn random_byte(edit rng: random.Rng) -> u8 { u8(rng.below(256)) }

pub fn pick<K: Key + Copy, V>(things: Map<K, V>, choice: u8) -> K? {
  if things.is_empty() { none } else { things.key_at(Int(choice) % things.size) }
}

pub fn pick_or_none<K: Key + Copy, V>(things: Map<K, V>, choice: u8) -> K? {
  if choice % 5 == 4 { none } else { pick(things, choice / 5) }
}

pub fn pick_position(places: [ObjectId?], choice: u8) -> Int? {
  if places.is_empty() { none } else { Int(choice) % places.size }
}
