// The groups of training letters at one width, and the counting sort that splits a group.

part proofs/level

import ./corpus { Occurrence }
import ./limits { max_count }
import ./model { Place, Sample, are_distinct }
import ./tally { Tally }

// The occurrences from `start` to `end` share a context, with `before` symbols left of its letter.
// Splits are stable, so they're in the order that they were supplied.
pub data Group { start: u32, end: u32, before: u32, inherited: u32? }

// A way to split a group: by the symbol that's `distance` to the right of each member. The new
// groups get `before` and `inherited`.
pub data Split { distance: Int, before: u32, inherited: u32? }

// The groups that are still undecided at one width.
pub data Level { occurrences: List<Occurrence> = [], groups: List<Group> = [] }

// Of the first `count` members, those that have this symbol `distance` to their right.
pub spec fn having(
  members: [Occurrence],
  count: Int,
  symbols: [u32],
  distance: Int,
  symbol: u32,
) -> [Occurrence] {
  opaque

  claim result.size <= max(count, 0)

  if not (0 < count <= members.size) { return [] }
  earlier = having(members, count - 1, symbols, distance, symbol)
  last = members[count - 1]
  if symbols.get(last.at + distance) == symbol { earlier + [last] } else { earlier }
}

// The groups from `first` on aren't empty, and lie in order between `start` and `end`.
pub spec fn are_in_order(groups: [Group], first: Int, start: Int, end: Int) -> Bool {
  0 <= first <= groups.size
    and (every i in first..groups.size { start <= groups[i].start < groups[i].end <= end })
    and every j in first..groups.size {
      every i in first..j { groups[i].end <= groups[j].start }
    }
}

// It's `was`, and then a group for each of `keys`, which has just the members with that symbol.
pub spec fn Level.has_split(
  self,
  was: Level,
  members: [Occurrence],
  symbols: [u32],
  distance: Int,
  keys: [u32],
) -> Bool {
  opaque

  first = was.groups.size
  @occurrences.size == was.occurrences.size + members.size
    and @occurrences[..was.occurrences.size] == was.occurrences
    and @groups.size == first + keys.size
    and @groups[..first] == was.groups
    and are_in_order(@groups, first, was.occurrences.size, @occurrences.size)
    and are_distinct(keys)
    and (every it in members { symbols.get(it.at + distance) is some(key) and keys.has(key) })
    and every j, key in keys {
      @occurrences[@groups[first + j].start..@groups[first + j].end]
        == having(members, members.size, symbols, distance, key)
    }
}

// Adds a group for each symbol that the split finds among the members, by a counting sort.
pub fn Level.add_split(
  edit self,
  symbols: [u32],
  members: [Occurrence],
  split: Split,
  edit tally: Tally,
) {
  proved require tally.is_clearable() and @occurrences.size + members.size <= max_count
  proved require every it in members {
    0 <= it.at + split.distance < symbols.size
      and symbols[it.at + split.distance] < tally.counts.size
  }

  claim tally.is_clearable() and tally.counts.size == old tally.counts.size
  claim @has_split(old self, members, symbols, split.distance, tally.keys)
  claim every i in old @groups.size..@groups.size {
    @groups[i].before == split.before and @groups[i].inherited == split.inherited
  }

  spec cast = members.map(it => symbols[it.at + split.distance])
  tally.clear()
  for done, member in members {
    // The tally has the next symbols of the members so far.
    invariant tally.has_counted(cast[..done])

    tally.add(symbols[member.at + split.distance], proof_only(cast[..done]))
  }

  prove every key in tally.keys {
    tally.counts[key] == having(members, members.size, symbols, split.distance, key).size
  } by {
    having_counts(members, members.size, symbols, split.distance, key, cast)
  }

  @open_groups(split, edit tally, proof_only(cast))
  @fill_groups(symbols, members, split.distance, edit tally)
}

// Adds an empty group of the right size for each key. Its count becomes its group's start.
inline fn Level.open_groups(
  edit self,
  split: Split,
  edit tally: Tally,
  cast: ProofOnly<List<u32>>,
) {
  spec first = old @groups.size
  spec counts = old tally.counts

  proved require tally.has_counted(cast) and @occurrences.size + cast.size <= max_count
  claim tally.is_clearable() and tally.keys == old tally.keys and tally.counts.size == counts.size
  claim @occurrences == old @occurrences
  claim @groups.size == first + tally.keys.size and @groups[..first] == old @groups
  claim are_in_order(@groups, first, @occurrences.size, @occurrences.size + cast.size)
  claim every j, key in tally.keys {
    @groups[first + j].start == tally.counts[key]
      and @groups[first + j].end == tally.counts[key] + counts[key]
  }

  claim every i in first..@groups.size {
    @groups[i].before == split.before and @groups[i].inherited == split.inherited
  }

  var start = u32(@occurrences.size)
  for done, symbol in tally.keys {
    invariant start == @occurrences.size + count_among(cast, tally.keys, done)
    invariant are_in_order(@groups, first, @occurrences.size, start)
    invariant every j in done..tally.keys.size {
      tally.counts[tally.keys[j]] == counts[tally.keys[j]]
    }

    end = start + replace(edit tally.counts[symbol], start)
    @groups.push(Group { start, end, before: split.before, inherited: split.inherited })
    start = end
  }
}

// Copies the members into the last groups. A symbol's count is the place for its next member.
inline fn Level.fill_groups(
  edit self,
  symbols: [u32],
  members: [Occurrence],
  distance: Int,
  edit tally: Tally,
) {
  spec keys = old tally.keys
  spec first = old @groups.size - keys.size
  spec base = old @occurrences.size

  proved require tally.is_clearable() and are_distinct(keys)
  proved require are_in_order(@groups, first, base, base + members.size)
  proved require base + members.size <= max_count
  proved require every it in members {
    symbols.get(it.at + distance) is some(key) and keys.has(key)
  }

  proved require every j, key in keys {
    @groups[first + j].start == tally.counts[key]
      and @groups[first + j].end
        == tally.counts[key] + having(members, members.size, symbols, distance, key).size
  }

  claim tally.is_clearable() and tally.keys == keys and tally.counts.size == old tally.counts.size
  claim @groups == old @groups
  claim @occurrences.size == base + members.size and @occurrences[..base] == old @occurrences
  claim every j, key in keys {
    @occurrences[@groups[first + j].start..@groups[first + j].end]
      == having(members, members.size, symbols, distance, key)
  }

  @occurrences.grow_by(members.size, Occurrence { at: 0, sound: 0, sample: proof_only(blank()) })
  for done, member in members {
    invariant tally.is_clearable() and tally.counts.size == old tally.counts.size
    invariant every j, key in keys {
      is_filled_to(
        @occurrences,
        @groups[first + j],
        tally.counts[key],
        having(members, done, symbols, distance, key),
      )
    }

    spec symbol = symbols[member.at + distance]
    spec home = keys.find(symbol) else 0
    prove 0 <= home < keys.size and keys[home] == symbol

    edit place = tally.counts[symbols[member.at + distance]]
    @occurrences[place] = member
    place += 1
  }
}
