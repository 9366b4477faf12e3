// The ways of the words that were taught several ways, packed into one list of bytes.
//
// The words are in byte order, for a binary search. Each is in UTF-8, and is followed by varints:
//
//     number of ways, and for each: examples, number of letters, sound, sound, ...

part proofs/way_table

import leb128
import ./flat_table { Full }
import ./footprint { span_bytes }
import ./model
import ./varints { lies_at, number, read_number }

// A way to say a word, which `count` examples gave. Its sounds are indexes into a list of sounds.
pub data Way { sounds: List<u32>, count: u32 }

// A word as it was added. Only proofs keep these.
pub spec data Listing { word: Text, ways: List<Way> }

// Where a word's letters are. Its ways start at `end`.
type Span { start: u32, end: u32 }

pub type WayTable {
  spans: List<Span> = [],
  bytes: List<u8> = [],
  pub readonly added: ProofOnly<List<Listing>> = proof_only([]),
}
  claim @spans.size == @added.size and are_sorted(@added)
  claim @bytes.size + @spans.size * span_bytes == size_of(@added)
  claim every i, span in @spans { is_span_of(@bytes, span, @added[i]) }

pub spec fn are_sorted(listings: [Listing]) -> Bool {
  every j in 0..listings.size {
    every i in 0..j { listings[i].word < listings[j].word }
  }
}

// The bytes that these words take.
pub spec fn size_of(listings: [Listing]) -> Int { listings.sum(it => it.byte_count()) }

spec fn Listing.byte_count(self) -> Int {
  // A span is two u32s. This doesn't use `span_bytes`, so that it checks that number.
  span = 2 * 4
  span + @word.size + packed_ways(@ways).size
}

pub fn WayTable.new() -> WayTable {
  claim result.added.is_empty()

  WayTable {}
}

// Words have to be added in byte order. It fails if the table would be over `limit` bytes.
pub fn WayTable.add(edit self, word: Str, ways: [Way], limit: u32) fails Full {
  spec extended = old @added + [Listing { word, ways }]

  proved require every it in @added { it.word < word }
  claim succeeds == (size_of(extended) <= limit)
  claim @added == if succeeds { extended } else { old @added }

  packed = write_ways(ways)
  if @byte_size() + span_bytes + word.size + packed.size > limit { fail Full {} }

  @spans.push(Span { start: u32(@bytes.size), end: u32(@bytes.size + word.size) })
  @bytes.extend(word)
  @bytes.extend(packed)
  @added = proof_only(extended)
}

// Frees the room for more words, which `byte_size` doesn't count.
pub fn WayTable.shrink_to_fit(edit self) {
  claim @added == old @added

  @spans.shrink_to_fit()
  @bytes.shrink_to_fit()
}

// It's empty if the word wasn't added.
pub fn WayTable.get(self, word: Str) -> List<Way> {
  claim every it in @added { it.word != word or result == it.ways }
  claim result.is_empty() or any it in @added { it.word == word }

  index = @spans.partition_point(span => @bytes[span.start..span.end] < word.bytes)
  span = @spans.get(index) else return []
  if @bytes[span.start..span.end] != word.bytes { return [] }
  read_ways(@bytes, span.end, proof_only(@added[index].ways))
}

pub fn WayTable.byte_size(self) -> Int {
  claim result == size_of(@added)

  @bytes.size + @spans.size * span_bytes
}

fn write_ways(ways: [Way]) -> List<u8> {
  claim result == packed_ways(ways)

  var out = List<u8>()
  leb128.put(edit out, u64(ways.size))
  for done, way in ways {
    invariant out == number(ways.size) + all_ways(ways[..done])

    write_way(edit out, way)
  }

  out
}

fn write_way(edit out: List<u8>, way: Way) {
  claim out == old out + packed_way(way)

  leb128.put(edit out, way.count)
  leb128.put(edit out, u64(way.sounds.size))
  spec before = out
  for done, sound in way.sounds {
    invariant out == before + all_sounds(way.sounds[..done])

    prove way.sounds[..done + 1] == way.sounds[..done] + [sound]
    leb128.put(edit out, sound)
  }
}

fn read_ways(bytes: [u8], start: Int, written: ProofOnly<List<Way>>) -> List<Way> {
  proved require lies_at(bytes, packed_ways(written), start) and written.size <= 1 << 56
  claim result == written

  var ways = List<Way>(), at = start
  for done in 0..Int(read_number(bytes, edit at, proof_only(written.size))) {
    invariant ways == written[..done] and lies_at(bytes, all_ways(written[done..]), at)

    ways.push(read_way(bytes, edit at, proof_only(written[done])))
  }

  ways
}

fn read_way(bytes: [u8], edit at: Int, written: ProofOnly<Way>) -> Way {
  proved require lies_at(bytes, packed_way(written), at)
  claim result == written and at == old at + packed_way(written).size

  count = u32(read_number(bytes, edit at, proof_only(written.count)))
  var sounds = List<u32>()
  for done in 0..Int(read_number(bytes, edit at, proof_only(written.sounds.size))) {
    invariant sounds == written.sounds[..done]
    invariant lies_at(bytes, all_sounds(written.sounds[done..]), at)
    invariant at + all_sounds(written.sounds[done..]).size == old at + packed_way(written).size

    sounds.push(u32(read_number(bytes, edit at, proof_only(written.sounds[done]))))
  }

  Way { sounds, count }
}
