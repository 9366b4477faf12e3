// Lemmas for level.stet.

part of level

// What a place holds until its member is copied there.
spec fn blank() -> Sample {
  Sample { place: Place { symbols: [0], focus: 0 }, sound: "" }
}

proof fn having_counts(
  members: [Occurrence],
  count: Int,
  symbols: [u32],
  distance: Int,
  key: u32,
  cast: [u32],
) {
  require 0 <= count <= members.size, cast.size == members.size
  require every i, it in members { symbols.get(it.at + distance) == cast[i] }
  decreases count
  claim having(members, count, symbols, distance, key).size
    == cast[..count].count(each => each == key)

  unfold having(members, count, symbols, distance, key)
  if count > 0 {
    having_counts(members, count - 1, symbols, distance, key, cast)
  }
}

proof fn having_grows(members: [Occurrence], count: Int, symbols: [u32], distance: Int, key: u32) {
  require 0 <= count <= members.size
  decreases members.size - count
  claim having(members, count, symbols, distance, key).size
    <= having(members, members.size, symbols, distance, key).size

  if count < members.size {
    having_grows(members, count + 1, symbols, distance, key)
    unfold having(members, count + 1, symbols, distance, key)
  }
}

// How many of `cast` are among the first `done` keys.
spec fn count_among(cast: [u32], keys: [u32], done: Int) -> Int {
  opaque

  require 0 <= done <= keys.size
  claim 0 <= result <= cast.size and (done > 0 or result == 0)

  last = cast.last() else return 0
  count_among(cast[..cast.size - 1], keys, done) + Int(any j in 0..done { keys[j] == last })
}

proof fn one_more_key(cast: [u32], keys: [u32], done: Int) {
  require 0 <= done < keys.size, are_distinct(keys)
  decreases cast.size
  claim count_among(cast, keys, done + 1)
    == count_among(cast, keys, done) + cast.count(each => each == keys[done])

  unfold count_among(cast, keys, done + 1)
  unfold count_among(cast, keys, done)
  if cast.size > 0 { one_more_key(cast[..cast.size - 1], keys, done) }
}

spec fn is_filled_to(
  occurrences: [Occurrence],
  group: Group,
  place: Int,
  members: [Occurrence],
) -> Bool {
  opaque

  claim if result {
    place == group.start + members.size and place <= group.end <= occurrences.size
  }

  group.start <= place <= group.end <= occurrences.size
    and occurrences[group.start..place] == members
}

// A member that's written at `at` extends its own group, and leaves any other alone.
proof fn fills_one(
  was: [Occurrence],
  group: Group,
  place: Int,
  members: [Occurrence],
  at: Int,
  member: Occurrence,
) {
  spec now = was.with_item_at(at, member)

  require is_filled_to(was, group, place, members), 0 <= at < was.size

  claim if at < group.start or at >= group.end { is_filled_to(now, group, place, members) }
  claim if at == place < group.end { is_filled_to(now, group, place + 1, members + [member]) }
}
