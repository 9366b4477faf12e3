// The terms of ways.stet's claims: which words and ways have to be kept.

part of ways

pub spec fn are_numbers_of(ids: [u32], names: [Text], sounds: [Text]) -> Bool {
  ids.size == names.size and every i, id in ids { id < sounds.size and sounds[id] == names[i] }
}

// They're the ways of `firsts`, counted among these examples of one word.
pub spec fn are_ways(ways: [Way], firsts: [Example], said: [Example], sounds: [Text]) -> Bool {
  opaque

  claim if result { ways.size == firsts.size }

  ways.size == firsts.size and every i, first in firsts {
    are_numbers_of(ways[i].sounds, first.sounds, sounds)
      and ways[i].count == count_alike(said, first)
  }
}

// Some words with their ways, for some way of numbering the sounds.
pub spec data Listings { items: List<Listing>, sounds: List<Text> }

// Each word was taught several ways, and is there once, with those ways.
pub spec fn Listings.are_needed(self, examples: [Example]) -> Bool {
  are_sorted(@items) and every it in @items {
    said = examples_of(examples, it.word)
    it.ways.size > 1 and are_ways(it.ways, ways_in(said), said, @sounds)
  }
}

pub spec fn Listings.are_all(self, examples: [Example]) -> Bool {
  @are_needed(examples) and every word: Text {
    if ways_in(examples_of(examples, word)).size > 1 {
      any it in @items { it.word == word }
    }
  }
}
