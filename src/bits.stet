// A word as a set of places from 0 to 63.

pub spec fn is_set(word: u64, at: Int) -> Bool {
  opaque

  claim if result { 0 <= at < 64 and word != 0 }

  0 <= at < 64 and ((word >> at) & 1) == 1
}

pub fn has(word: u64, at: Int) -> Bool {
  require 0 <= at < 64
  claim result == is_set(word, at)

  ((word >> at) & 1) == 1
}

pub fn is_empty(word: u64) -> Bool {
  claim result == not any at: Int { is_set(word, at) }

  word == 0
}

pub fn only(place: Int) -> u64 {
  require 0 <= place < 64
  claim every at: Int { is_set(result, at) == (at == place) }

  u64(1) << place
}

pub fn both(a: u64, b: u64) -> u64 {
  claim every at: Int { is_set(result, at) == (is_set(a, at) and is_set(b, at)) }

  a & b
}

pub fn either(a: u64, b: u64) -> u64 {
  claim every at: Int { is_set(result, at) == (is_set(a, at) or is_set(b, at)) }

  a | b
}

// Returns the places that are set in any of the words from 0 to `count - 1`.
pub inline fn union(count: Int, word_at: pure fn(Int) -> u64) -> u64 {
  claim every at: Int {
    is_set(result, at) == any i in 0..count { is_set(word_at(i), at) }
  }

  var all = u64(0)
  for next in 0..count { all = either(all, word_at(next)) }
  all
}

pub fn without(a: u64, b: u64) -> u64 {
  claim every at: Int { is_set(result, at) == (is_set(a, at) and not is_set(b, at)) }

  a & ~b
}

pub fn lowered(word: u64) -> u64 {
  claim every at: Int { is_set(result, at) == (at >= 0 and is_set(word, at + 1)) }

  word >> 1
}

// Returns the seeds that are in the room, each with the unbroken run of room above it.
pub fn climb(seeds: u64, room: u64) -> u64 {
  claim every at: Int {
    is_set(result, at) == (is_set(room, at) and (is_set(seeds, at) or is_set(result, at - 1)))
  }

  // Adding a seed to the room sends a carry up through its run.
  rooted = seeds & room
  (((room +% rooted) ^ room) & room) | rooted
}
