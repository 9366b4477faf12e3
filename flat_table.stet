// A hash table from contexts to verdicts, which is built once and then only read.
//
// All entries, of every width, are packed into one list of bytes, bucket after bucket. An entry is
// these fields, where each number is a varint:
//
//     shape, size of the letters, the letters in UTF-8, sound, agreeing, disagreeing
//
// The letters are there so that a lookup can compare them. Two contexts with one hash only cost
// time, and are never mistaken for each other.

import leb128
import ./contexts { Context }

const entries_per_bucket = 2

// A context's sound, as an index into a list of sounds. Of the `seen` training letters that had
// this context, `agreeing` had this sound.
pub data Verdict { sound: u32, agreeing: u32, seen: u32 }

// A bucket's entries run from its `start` to the next bucket's. Each sets three bits of `filter`.
// Most lookups are for a context that isn't stored, and the filter ends nearly all of those.
type Bucket { start: u32, filter: u32 }

// The last bucket only marks where the entries end.
pub type FlatTable { buckets: List<Bucket>, entries: List<u8>, pub readonly size: Size }

fn bucket_index(hash: u64, bucket_count: Int) -> Int { Int(hash.mul_high(u64(bucket_count))) }

fn filter_bits(hash: u64) -> u32 {
  (u32(1) << Int(hash & 31))
    | (u32(1) << Int((hash >> 5) & 31))
    | (u32(1) << Int((hash >> 10) & 31))
}

// All of a context but its letters, as one number.
fn shape_of(context: Context) -> Int {
  context.letter_at * 4 + Int(context.starts_word) * 2 + Int(context.ends_word)
}

// If this is false, no context with this hash is stored.
pub inline fn FlatTable.may_have(self, hash: u64) -> Bool {
  bits = filter_bits(hash)
  (@buckets[bucket_index(hash, @buckets.size - 1)].filter & bits) == bits
}

// `hash` is the one that the context was added with.
pub fn FlatTable.get(self, context: Context, hash: u64) -> Verdict? {
  index = bucket_index(hash, @buckets.size - 1)
  shape = shape_of(context)
  var at = Int(@buckets[index].start)
  while at < @buckets[index + 1].start {
    entry = read_entry(@entries, edit at)
    if entry.shape == shape and entry.letters == context.letters.bytes { return entry.verdict }
  }

  none
}

// Every entry, in no particular order.
pub fn FlatTable.list(self) -> List<(Context, Verdict)> {
  var all = List<(Context, Verdict)>(), at = 0
  for _ in 0..@size {
    entry = read_entry(@entries, edit at)
    context = Context {
      letters: entry.letters.utf8() else panic("an entry's letters came from text"),
      letter_at: entry.shape / 4,
      starts_word: (entry.shape & 2) != 0,
      ends_word: (entry.shape & 1) != 0,
    }

    all.push((context, entry.verdict))
  }

  all
}

pub fn FlatTable.byte_size(self) -> Int { @entries.size + @buckets.size * 8 }

type PackedEntry { shape: Int, letters: [u8], verdict: Verdict }

fn write_entry(edit out: List<u8>, context: Context, verdict: Verdict) {
  require verdict.agreeing <= verdict.seen

  leb128.put(edit out, u64(shape_of(context)))
  leb128.put(edit out, u64(context.letters.size))
  out.extend(context.letters)
  leb128.put(edit out, verdict.sound)
  leb128.put(edit out, verdict.agreeing)
  leb128.put(edit out, verdict.seen - verdict.agreeing)
}

inline fn read_entry(bytes: [u8], edit at: Int) -> PackedEntry {
  shape = Int(read_number(bytes, edit at))
  size = Int(read_number(bytes, edit at))
  letters = bytes[at..at + size]
  at += size
  sound = u32(read_number(bytes, edit at))
  agreeing = u32(read_number(bytes, edit at))
  seen = agreeing + u32(read_number(bytes, edit at))
  PackedEntry { shape, letters, verdict: Verdict { sound, agreeing, seen } }
}

inline fn read_number(bytes: [u8], edit at: Int) -> u64 {
  first = bytes[at]
  if first < 0x80 {
    at += 1
    return first
  }

  leb128.read(bytes, edit at) else panic("write_entry wrote a whole number here")
}

// A bucket's start is a u32, so that's all the bytes of entries that a table can have.
pub const max_entry_bytes: u32 = 0xffff_ffff

pub data Full {}

// Where an entry is in a builder's bytes.
type Pending { hash: u64, start: u32, end: u32 }

pub type Builder { limit: u32, entries: List<u8> = [], pending: List<Pending> = [] }

pub fn Builder.new(limit: u32 = max_entry_bytes) -> Builder { Builder { limit } }

// Each context may be added once. Within a bucket, those that were added first are found soonest.
pub fn Builder.add(edit self, context: Context, hash: u64, verdict: Verdict) fails Full {
  start = @entries.size
  write_entry(edit @entries, context, verdict)
  if @entries.size > @limit {
    @entries.truncate(start)
    fail Full {}
  }

  @pending.push(Pending { hash, start: u32(start), end: u32(@entries.size) })
}

// Puts the entries in their buckets' order, by a counting sort.
pub fn Builder.finish(self) -> FlatTable {
  bucket_count = @pending.size / entries_per_bucket + 1
  var buckets = List.filled(bucket_count + 1, Bucket { start: 0, filter: 0 })
  for entry in @pending {
    edit bucket = buckets[bucket_index(entry.hash, bucket_count)]
    bucket.start += entry.end - entry.start
    bucket.filter |= filter_bits(entry.hash)
  }

  // Each start is set to its bucket's end, and moves back as the bucket is filled from there.
  for index in 1..buckets.size { buckets[index].start += buckets[index - 1].start }

  var entries = List.filled(@entries.size, u8(0))
  for entry in reverse @pending {
    edit bucket = buckets[bucket_index(entry.hash, bucket_count)]
    end = bucket.start
    bucket.start -= entry.end - entry.start
    entries[bucket.start..end].copy_from(@entries[entry.start..entry.end])
  }

  FlatTable { buckets, entries, size: @pending.size }
}
