// The ways of the words that were taught several ways, packed into one list of bytes.
//
// The words are in byte order, for a binary search. Each is in UTF-8, and is followed by varints:
//
//     number of ways, and for each: examples, number of letters, sound, sound, ...

import leb128
import ./flat_table { Full }
import ./varints { lies_at, number, read_number }

// A way to say a word, which `count` examples gave. Its sounds are indexes into a list of sounds.
pub data Way { sounds: List<u32>, count: u32 }

// A word as it was added. Only proofs keep these.
pub spec data Listing { word: Text, ways: List<Way> }

// Where a word's letters are. Its ways start at `end`.
type Span { start: u32, end: u32 }

pub type WayTable {
  spans: List<Span> = [],
  bytes: List<u8> = [],
  pub readonly added: ProofOnly<List<Listing>> = proof_only([]),
}

pub fn WayTable.new() -> WayTable { WayTable {} }

// Words have to be added in byte order. It fails if the table would be over `limit` bytes.
pub fn WayTable.add(edit self, word: Str, ways: [Way], limit: u32) fails Full {
  packed = write_ways(ways)
  if @byte_size() + 8 + word.size + packed.size > limit { fail Full {} }

  @spans.push(Span { start: u32(@bytes.size), end: u32(@bytes.size + word.size) })
  @bytes.extend(word)
  @bytes.extend(packed)
  @added = proof_only(@added + [Listing { word, ways }])
}

// It's empty if the word wasn't added.
pub fn WayTable.get(self, word: Str) -> List<Way> {
  index = @spans.partition_point(span => @bytes[span.start..span.end] < word.bytes)
  span = @spans.get(index) else return []
  if @bytes[span.start..span.end] != word.bytes { return [] }
  read_ways(@bytes, span.end, proof_only(@added[index].ways))
}

pub fn WayTable.byte_size(self) -> Int { @bytes.size + @spans.size * 8 }

fn write_ways(ways: [Way]) -> List<u8> {
  var out = List<u8>()
  leb128.put(edit out, u64(ways.size))
  for way in ways {
    leb128.put(edit out, way.count)
    leb128.put(edit out, u64(way.sounds.size))
    for sound in way.sounds { leb128.put(edit out, sound) }
  }

  out
}

fn read_ways(bytes: [u8], start: Int, written: ProofOnly<List<Way>>) -> List<Way> {
  var ways = List<Way>(), at = start
  for done in 0..Int(read_number(bytes, edit at, proof_only(written.size))) {
    ways.push(read_way(bytes, edit at, proof_only(written[done])))
  }

  ways
}

fn read_way(bytes: [u8], edit at: Int, written: ProofOnly<Way>) -> Way {
  count = u32(read_number(bytes, edit at, proof_only(written.count)))
  var sounds = List<u32>()
  for done in 0..Int(read_number(bytes, edit at, proof_only(written.sounds.size))) {
    sounds.push(u32(read_number(bytes, edit at, proof_only(written.sounds[done]))))
  }

  Way { sounds, count }
}
