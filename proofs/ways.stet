// Lemmas for ways.stet.

part of ways

proof fn one_more_way(said: [Example], done: Int) {
  spec earlier = ways_in(said[..done])
  spec is_new = every way in earlier { spoken(way) != spoken(said[done]) }

  require 0 <= done < said.size

  claim ways_in(said[..done + 1]) == if is_new { earlier + [said[done]] } else { earlier }
  claim if is_new { count_alike(said[..done + 1], said[done]) == 1 }
  claim every way in earlier {
    count_alike(said[..done], way) <= done
      and count_alike(said[..done + 1], way)
        == count_alike(said[..done], way) + Int(spoken(way) == spoken(said[done]))
  }

  model.ways_cover(said[..done])
}

// A word's ways are fixed, once the sounds are numbered.
proof fn ways_are_fixed(a: [Way], b: [Way], said: [Example], sounds: [Text]) {
  require model.are_distinct(sounds)
  require are_ways(a, ways_in(said), said, sounds), are_ways(b, ways_in(said), said, sounds)
  claim a == b
}

// No choice of needed words takes more than all of them.
pub proof fn all_words_are_largest(chosen: Listings, all: Listings, examples: [Example]) {
  require model.are_distinct(all.sounds), chosen.sounds == all.sounds
  require chosen.are_needed(examples), all.are_all(examples)
  claim size_of(chosen.items) <= size_of(all.items)

  prove every a in chosen.items {
    every b in all.items {
      if a.word == b.word { a.ways == b.ways }
    }
  } by {
    ways_are_fixed(a.ways, b.ways, examples_of(examples, a.word), all.sounds)
  }

  way_table.some_words_take_less(chosen.items, all.items)
}
