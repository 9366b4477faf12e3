// A hash table from contexts to verdicts, which is built once and then only read.
//
// All entries, of every width, are packed into one list of bytes, bucket after bucket. An entry is
// these fields, where each number is a varint:
//
//     shape, size of the letters, the letters in UTF-8, sound, agreeing, disagreeing
//
// If any disagree, it goes on with their sounds. The size in bytes lets a lookup skip them:
//
//     size of the rest, sound, count, sound, count, ...
//
// The letters are there so that a lookup can compare them. Two contexts with one hash only cost
// time, and are never mistaken for each other.

part proofs/flat_table

import leb128
import ./contexts { Context }
import ./footprint { bucket_bytes }
import ./limits { max_packed_bytes }
import ./model
import ./varints { lies_at, number, read_number }

const entries_per_bucket = 2

// A context's sound, as an index into a list of sounds. Of the `seen` training letters that had
// this context, `agreeing` had this sound.
pub data Verdict { sound: u32, agreeing: u32, seen: u32 } where agreeing <= seen

// How many of a context's training letters had this sound.
pub data Votes { sound: u32, count: u32 }

// An entry as it was added. Only proofs keep these.
pub spec data Item { context: Context, hash: u64, verdict: Verdict, others: List<Votes> }
  where others.is_empty() or verdict.agreeing < verdict.seen

// A bucket's entries run from its `start` to the next bucket's. Each sets three bits of `filter`.
// Most lookups are for a context that isn't stored, and the filter ends nearly all of those.
type Bucket { start: u32, filter: u32 }

// The last bucket only marks where the entries end.
pub type FlatTable {
  buckets: List<Bucket>,
  entries: List<u8>,
  pub readonly size: Size,
  pub readonly added: ProofOnly<List<Item>>,
}
  claim @size == @added.size and @buckets.size >= 2
  claim is_laid_out(@buckets, @entries, @added)
  claim every item in @added {
    has_bits(@buckets[bucket_of(item.hash, @buckets.size - 1)].filter, filter_bits(item.hash))
  }

fn bucket_index(hash: u64, bucket_count: Size) -> Int {
  proved require bucket_count > 0
  claim 0 <= result < bucket_count and result == bucket_of(hash, bucket_count)

  Int(hash.mul_high(u64(bucket_count)))
}

fn filter_bits(hash: u64) -> u32 {
  (u32(1) << Int(hash & 31))
    | (u32(1) << Int((hash >> 5) & 31))
    | (u32(1) << Int((hash >> 10) & 31))
}

// All of a context but its letters, as one number.
fn shape_of(context: Context) -> Int {
  context.letter_at * 4 + Int(context.starts_word) * 2 + Int(context.ends_word)
}

// If this is false, no context with this hash is stored.
pub inline fn FlatTable.may_have(self, hash: u64) -> Bool {
  claim result or every item in @added { item.hash != hash }

  bits = filter_bits(hash)
  (@buckets[bucket_index(hash, @buckets.size - 1)].filter & bits) == bits
}

// `hash` is the one that the context was added with. The entry that comes back is the table's own,
// so it can outlive the context that was asked for.
pub inline fn FlatTable.get(self, context: Context, hash: u64) -> Entry? {
  from self
  claim if result is some(entry) { @added.has(entry.item) and entry.item.context == context }
  claim if result is none {
    every item in @added { item.context != context or item.hash != hash }
  }

  index = bucket_index(hash, @buckets.size - 1)
  spec items = in_bucket(@added, 0, @buckets.size - 1, index)
  spec var done = 0
  proof bucket_members(@added, 0, @buckets.size - 1, index)
  shape = shape_of(context)
  var at = Int(@buckets[index].start)
  while at < @buckets[index + 1].start {
    invariant 0 <= done <= items.size and lies_at(@entries, all_packed(items[done..]), at)
    invariant at + all_packed(items[done..]).size == @buckets[index + 1].start
    invariant every i in 0..done { items[i].context != context }
    decreases items.size - done

    entry = read_entry(@entries, edit at, proof_only(items[done]))
    if entry.shape == shape and entry.letters == context.letters.bytes { return entry }
    spec done += 1
  }

  none
}

// The order that `list` has. It's just what was added, each entry as often as it was added.
pub spec fn FlatTable.listed(self) -> [Item] {
  claim result.size == @added.size and is_permutation(result, @added)

  sorting_keeps_all(@added, 0, @buckets.size - 1)
  prove @added[0..] == @added
  in_buckets_below(@added, 0, @buckets.size - 1, @buckets.size - 1)
}

// Every entry, in no particular order.
pub fn FlatTable.list(self) -> List<(Context, Verdict)> {
  spec items = @listed()

  claim result.size == items.size
  claim every i, item in items { result[i].0 == item.context and result[i].1 == item.verdict }

  var all = List<(Context, Verdict)>(), at = 0
  proof buckets_lie_in_order(@buckets, @entries, @added, @buckets.size - 1)
  for done in 0..@size {
    invariant all.size == done and lies_at(@entries, all_packed(items[done..]), at)
    invariant every i in 0..done {
      all[i].0 == items[i].context and all[i].1 == items[i].verdict
    }

    proof next_lies_at(@entries, items, done, at)
    entry = read_entry(@entries, edit at, proof_only(items[done]))
    all.push((entry.context(), entry.verdict))
  }

  all
}

pub fn FlatTable.byte_size(self) -> Int { @entries.size + @buckets.size * bucket_bytes }

// An entry in the table's bytes. Its context and its other votes are only unpacked on request.
pub type Entry {
  shape: Int,
  letters: [u8],
  pub readonly verdict: Verdict,
  others: [u8],
  pub readonly item: ProofOnly<Item>,
}
  claim @shape == shape_of(@item.context) and @letters == @item.context.letters.bytes
  claim @verdict == @item.verdict and @others == packed_votes(@item.others)

pub inline fn Entry.context(self) -> Context {
  claim result == @item.context

  Context {
    letters: @letters.utf8() else never,
    letter_at: @shape / 4,
    starts_word: (@shape & 2) != 0,
    ends_word: (@shape & 1) != 0,
  }
}

// The votes that the verdict went against.
pub fn Entry.other_votes(self) -> List<Votes> {
  claim result == @item.others

  read_votes(@others, proof_only(@item.others))
}

fn write_entry(edit out: List<u8>, context: Context, verdict: Verdict, others: [Votes]) {
  claim out == old out + packed(context, verdict, others)

  leb128.put(edit out, u64(shape_of(context)))
  leb128.put(edit out, u64(context.letters.size))
  out.extend(context.letters)
  leb128.put(edit out, verdict.sound)
  leb128.put(edit out, verdict.agreeing)
  leb128.put(edit out, verdict.seen - verdict.agreeing)
  if verdict.agreeing == verdict.seen { return }

  votes = write_votes(others)
  leb128.put(edit out, u64(votes.size))
  out.extend(votes)
}

fn write_votes(votes: [Votes]) -> List<u8> {
  claim result == packed_votes(votes)

  var out = List<u8>()
  for done, it in votes {
    invariant out == packed_votes(votes[..done])

    prove votes[..done + 1] == votes[..done] + [it]
    leb128.put(edit out, it.sound)
    leb128.put(edit out, it.count)
  }

  out
}

fn read_votes(bytes: [u8], written: ProofOnly<List<Votes>>) -> List<Votes> {
  proved require bytes == packed_votes(written)
  claim result == written

  var votes = List<Votes>(), at = 0
  while at < bytes.size {
    invariant votes.size <= written.size and votes == written[..votes.size]
    invariant at + packed_votes(written[votes.size..]).size == bytes.size
    decreases bytes.size - at

    sound = u32(read_number(bytes, edit at, proof_only(written[votes.size].sound)))
    count = u32(read_number(bytes, edit at, proof_only(written[votes.size].count)))
    votes.push(Votes { sound, count })
  }

  votes
}

// `item` is what was written at `at`. It's read back, and the read stops where the write did.
inline fn read_entry(bytes: [u8], edit at: Int, item: ProofOnly<Item>) -> Entry {
  proved require lies_at(bytes, item.bytes(), at)
  claim result.item == item
  claim at == old at + item.bytes().size

  shape = Int(read_number(bytes, edit at, proof_only(shape_of(item.context))))
  size = Int(read_number(bytes, edit at, proof_only(item.context.letters.size)))
  letters = bytes[at..at + size]
  at += size
  sound = u32(read_number(bytes, edit at, proof_only(item.verdict.sound)))
  agreeing = u32(read_number(bytes, edit at, proof_only(item.verdict.agreeing)))
  against = u32(read_number(bytes, edit at, proof_only(item.verdict.seen - item.verdict.agreeing)))
  verdict = Verdict { sound, agreeing, seen: agreeing + against }
  others_size = if against == 0 {
    0
  } else {
    Int(read_number(bytes, edit at, proof_only(packed_votes(item.others).size)))
  }

  others = bytes[at..at + others_size]
  at += others_size
  Entry { shape, letters, verdict, others, item }
}

pub data Full {}

// Where an entry is in a builder's bytes.
type Pending { hash: u64, start: u32, end: u32 }

pub type Builder {
  pub readonly limit: u32,
  entries: List<u8> = [],
  pending: List<Pending> = [],
  pub readonly added: ProofOnly<List<Item>> = proof_only([]),
}
  claim @pending.size == @added.size and @entries.size == packed_size(@added) <= @limit
  claim every i, entry in @pending { is_pending(@entries, entry, @added[i]) }

// The bytes that these entries take.
pub spec fn packed_size(items: [Item]) -> Int { items.sum(item => item.bytes().size) }

pub fn Builder.new(limit: u32 = max_packed_bytes) -> Builder {
  claim result.added.is_empty() and result.limit == limit

  Builder { limit }
}

// Each context may be added once. Within a bucket, those that were added first are found soonest.
pub fn Builder.add(edit self, context: Context, hash: u64, verdict: Verdict, others: [Votes] = [])
    fails Full {
  spec extended = old @added + [Item { context, hash, verdict, others }]

  require others.is_empty() or verdict.agreeing < verdict.seen
  claim succeeds == (packed_size(extended) <= @limit) and @limit == old @limit
  claim @added == if succeeds { extended } else { old @added }

  start = @entries.size
  write_entry(edit @entries, context, verdict, others)
  if @entries.size > @limit {
    @entries.truncate(start)
    fail Full {}
  }

  @pending.push(Pending { hash, start: u32(start), end: u32(@entries.size) })
  @added = proof_only(extended)
}

// Puts the entries in their buckets' order, by a counting sort.
pub fn Builder.finish(self) -> FlatTable {
  claim result.added == @added

  var buckets = @measure_buckets()
  entries = @fill_buckets(edit buckets)
  FlatTable { buckets, entries, size: @pending.size, added: @added }
}

// Each start is set to its bucket's end, and moves back as the bucket is filled from there.
fn Builder.measure_buckets(self) -> List<Bucket> {
  claim result.size >= 2
  claim every b, bucket in result {
    bucket.start == bytes_below(@added, 0, result.size - 1, b + 1)
  }

  claim every item in @added {
    has_bits(result[bucket_of(item.hash, result.size - 1)].filter, filter_bits(item.hash))
  }

  bucket_count = @pending.size / entries_per_bucket + 1
  var buckets = List.filled(bucket_count + 1, Bucket { start: 0, filter: 0 })
  proof buckets_fit(@added, bucket_count)
  for done, entry in @pending {
    invariant every b, each in buckets {
      each.start + contents(@added, done, bucket_count, b).size
        == contents(@added, 0, bucket_count, b).size
    }

    invariant every i in 0..done {
      has_bits(buckets[bucket_of(@added[i].hash, bucket_count)].filter, filter_bits(@added[i].hash))
    }

    proof contents_step(@added, done, bucket_count)
    edit bucket = buckets[bucket_index(entry.hash, bucket_count)]
    proof bits_are_kept(bucket.filter, filter_bits(entry.hash))
    bucket.start += entry.end - entry.start
    bucket.filter |= filter_bits(entry.hash)
  }

  for index in 1..buckets.size {
    invariant every b in 0..index {
      buckets[b].start == bytes_below(@added, 0, bucket_count, b + 1)
    }

    invariant every b in index..buckets.size {
      buckets[b].start == contents(@added, 0, bucket_count, b).size
    }

    buckets[index].start += buckets[index - 1].start
  }

  buckets
}

fn Builder.fill_buckets(self, edit buckets: List<Bucket>) -> List<u8> {
  proved require buckets.size >= 2
  proved require every b, bucket in buckets {
    bucket.start == bytes_below(@added, 0, buckets.size - 1, b + 1)
  }

  claim buckets.size == old buckets.size and is_laid_out(buckets, result, @added)
  claim every b, bucket in buckets { bucket.filter == (old buckets)[b].filter }

  bucket_count = buckets.size - 1
  var entries = List.filled(@entries.size, u8(0))
  proof starts_unfilled(buckets, entries, @added)
  for left, entry in reverse @pending {
    // Each bucket has its entries from `left` on, up against its end.
    invariant is_filled(buckets, entries, @added, left)

    spec old_buckets = buckets
    spec old_entries = entries
    prove is_pending(@entries, entry, @added[left])
    proof has_room(buckets, entries, @added, left)
    edit bucket = buckets[bucket_index(entry.hash, bucket_count)]
    end = bucket.start
    bucket.start -= entry.end - entry.start
    entries[bucket.start..end].copy_from(@entries[entry.start..entry.end])
    proof fills_one(old_buckets, old_entries, buckets, entries, @added, left)
  }

  proof ends_laid_out(buckets, entries, @added)
  entries
}
