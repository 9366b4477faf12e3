// Lemmas for level.stet.

part of level

// What a place holds until its member is copied there.
spec fn blank() -> Sample {
  Sample { place: Place { symbols: [0], focus: 0 }, sound: "", in_capitalized: false }
}

proof fn having_counts(
  members: [Occurrence],
  count: Int,
  symbols: [u32],
  distance: Int,
  key: u32,
  cast: [u32],
) {
  require 0 <= count <= members.size, cast.size == members.size
  require every i, it in members { symbols.get(it.at + distance) == cast[i] }
  decreases count
  claim having(members, count, symbols, distance, key).size
    == cast[..count].count(each => each == key)

  if count > 0 {
    having_counts(members, count - 1, symbols, distance, key, cast)
  }
}

// How many of `cast` are among the first `done` keys.
spec fn count_among(cast: [u32], keys: [u32], done: Int) -> Int {
  opaque

  require 0 <= done <= keys.size
  claim 0 <= result <= cast.size and (done > 0 or result == 0)

  last = cast.last() else return 0
  count_among(cast[..cast.size - 1], keys, done) + Int(any j in 0..done { keys[j] == last })
}

spec fn is_filled_to(
  occurrences: [Occurrence],
  group: Group,
  place: Int,
  members: [Occurrence],
) -> Bool {
  opaque

  claim if result {
    place == group.start + members.size and place <= group.end <= occurrences.size
  }

  group.start <= place <= group.end <= occurrences.size
    and occurrences[group.start..place] == members
}
