// Lemmas for way_table.stet.

part of way_table

spec fn packed_ways(ways: [Way]) -> [u8] {
  opaque

  number(ways.size) + all_ways(ways)
}

spec fn all_ways(ways: [Way]) -> [u8] { ways.flat_map(way => packed_way(way)) }

spec fn packed_way(way: Way) -> [u8] {
  opaque

  number(way.count) + number(way.sounds.size) + all_sounds(way.sounds)
}

spec fn all_sounds(sounds: [u32]) -> [u8] { sounds.flat_map(sound => number(sound)) }

spec fn is_span_of(bytes: [u8], span: Span, listing: Listing) -> Bool {
  span.start <= span.end <= bytes.size
    and bytes[span.start..span.end] == listing.word.bytes
    and listing.ways.size <= 1 << 56
    and lies_at(bytes, packed_ways(listing.ways), span.end)
}

pub proof fn some_words_take_less(chosen: [Listing], all: [Listing]) {
  require are_sorted(chosen), every it in chosen { all.has(it) }
  claim size_of(chosen) <= size_of(all)

  model.part_sums_to_less(chosen, all, it => it.word, it => it.byte_count())
}
