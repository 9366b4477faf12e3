// Lemmas for flat_table.stet.

part of flat_table

pub spec fn Item.bytes(self) -> [u8] { packed(@context, @verdict, @others) }

// An entry's bytes.
spec fn packed(context: Context, verdict: Verdict, others: [Votes]) -> [u8] {
  opaque

  claim result.size > 0

  number(shape_of(context))
    + number(context.letters.size)
    + context.letters.bytes
    + number(verdict.sound)
    + number(verdict.agreeing)
    + number(verdict.seen - verdict.agreeing)
    + if verdict.agreeing == verdict.seen { [] } else { with_size(packed_votes(others)) }
}

spec fn with_size(bytes: [u8]) -> [u8] { number(bytes.size) + bytes }

spec fn packed_votes(votes: [Votes]) -> [u8] {
  votes.flat_map(it => number(it.sound) + number(it.count))
}

// The order of an entry's other votes doesn't change its size.
pub proof fn order_of_votes_is_free(a: Item, b: Item) {
  require a.context == b.context, a.verdict == b.verdict
  require model.are_distinct(a.others), every it in a.others { b.others.has(it) }
  require model.are_distinct(b.others), every it in b.others { a.others.has(it) }

  claim a.bytes().size == b.bytes().size

  votes_add_up(a.others)
  votes_add_up(b.others)
  model.part_sums_to_less(a.others, b.others, it => it, it => it.byte_count())
  model.part_sums_to_less(b.others, a.others, it => it, it => it.byte_count())
}

spec fn Votes.byte_count(self) -> Int { number(@sound).size + number(@count).size }

proof fn votes_add_up(votes: [Votes]) {
  claim packed_votes(votes).size == votes.sum(it => it.byte_count())
}

spec fn all_packed(items: [Item]) -> [u8] {
  opaque

  claim (result.size == 0) == (items.size == 0)

  if items.size == 0 { return [] }
  items[0].bytes() + all_packed(items[1..])
}

proof fn next_lies_at(bytes: [u8], items: [Item], done: Int, at: Int) {
  spec next = items[done].bytes()

  require 0 <= done < items.size, lies_at(bytes, all_packed(items[done..]), at)

  claim lies_at(bytes, next, at) and lies_at(bytes, all_packed(items[done + 1..]), at + next.size)
  claim all_packed(items[done..]).size == next.size + all_packed(items[done + 1..]).size
}

proof fn packing_joins(a: [Item], b: [Item]) {
  claim all_packed(a + b) == all_packed(a) + all_packed(b)

  if a.size > 0 { packing_joins(a[1..], b) }
}

spec fn is_pending(bytes: [u8], entry: Pending, item: Item) -> Bool {
  entry.hash == item.hash
    and entry.end == entry.start + item.bytes().size
    and lies_at(bytes, item.bytes(), entry.start)
}

spec fn has_bits(filter: u32, bits: u32) -> Bool {
  opaque

  (filter & bits) == bits
}

proof fn bits_are_kept(filter: u32, added: u32) {
  claim has_bits(filter | added, added)
  claim every bits: u32 {
    if has_bits(filter, bits) { has_bits(filter | added, bits) }
  }
}

spec fn bucket_of(hash: u64, count: Int) -> Int {
  opaque

  claim count <= 0 or 0 <= result < count

  Int(hash) * count / (1 << 64)
}

// The items from the index `from` on that go in one of `count` buckets.
spec fn in_bucket(items: [Item], from: Int, count: Int, bucket: Int) -> [Item] {
  opaque

  decreases items.size - from

  if not (0 <= from < items.size) { return [] }
  later = in_bucket(items, from + 1, count, bucket)
  if bucket_of(items[from].hash, count) == bucket { [items[from]] + later } else { later }
}

proof fn bucket_members(items: [Item], from: Int, count: Int, bucket: Int) {
  spec members = in_bucket(items, from, count, bucket)

  require 0 <= from <= items.size
  decreases items.size - from

  claim every member in members {
    items.has(member) and bucket_of(member.hash, count) == bucket
  }

  claim every i in from..items.size {
    if bucket_of(items[i].hash, count) == bucket { members.has(items[i]) }
  }

  if from < items.size { bucket_members(items, from + 1, count, bucket) }
}

spec fn contents(items: [Item], from: Int, count: Int, bucket: Int) -> [u8] {
  all_packed(in_bucket(items, from, count, bucket))
}

proof fn contents_step_of(items: [Item], from: Int, count: Int, bucket: Int) {
  spec later = contents(items, from + 1, count, bucket)

  require 0 <= from < items.size

  claim contents(items, from, count, bucket)
    == if bucket_of(items[from].hash, count) == bucket {
      items[from].bytes() + later
    } else {
      later
    }
}

proof fn contents_step(items: [Item], from: Int, count: Int) {
  spec size = items[from].bytes().size

  require 0 <= from < items.size

  claim every b in 0..count + 1 {
    contents(items, from, count, b).size
      == contents(items, from + 1, count, b).size
        + if bucket_of(items[from].hash, count) == b { size } else { 0 }
  }
}

proof fn contents_shrink(items: [Item], from: Int, count: Int, bucket: Int) {
  require 0 <= from <= items.size
  decreases from
  claim contents(items, from, count, bucket).size <= contents(items, 0, count, bucket).size

  if from > 0 { contents_shrink(items, from - 1, count, bucket) }
}

spec fn bytes_below(items: [Item], from: Int, count: Int, bucket: Int) -> Int {
  opaque

  decreases bucket
  claim result >= 0

  if bucket <= 0 { return 0 }
  bytes_below(items, from, count, bucket - 1) + contents(items, from, count, bucket - 1).size
}

proof fn bytes_rise(items: [Item], count: Int, low: Int, high: Int) {
  require 0 <= low <= high
  decreases high
  claim bytes_below(items, 0, count, low) <= bytes_below(items, 0, count, high)

  if low < high { bytes_rise(items, count, low, high - 1) }
}

proof fn bytes_step(items: [Item], from: Int, count: Int, bucket: Int) {
  require 0 <= from <= items.size, count > 0
  decreases bucket
  claim bytes_below(items, from, count, bucket)
    == if from == items.size {
      0
    } else if bucket_of(items[from].hash, count) < bucket {
      bytes_below(items, from + 1, count, bucket) + items[from].bytes().size
    } else {
      bytes_below(items, from + 1, count, bucket)
    }

  if bucket > 0 { bytes_step(items, from, count, bucket - 1) }
}

proof fn bytes_total(items: [Item], from: Int, count: Int, bucket: Int) {
  require 0 <= from <= items.size, 0 < count <= bucket
  decreases items.size - from
  claim bytes_below(items, from, count, bucket) == packed_size(items[from..])

  bytes_step(items, from, count, bucket)
  if from < items.size { bytes_total(items, from + 1, count, bucket) }
}

proof fn buckets_fit(items: [Item], count: Int) {
  require count > 0
  claim bytes_below(items, 0, count, 0) == 0
  claim every b in 0..count + 1 {
    contents(items, items.size, count, b).size == 0
      and contents(items, 0, count, b).size <= bytes_below(items, 0, count, b + 1)
      and bytes_below(items, 0, count, b + 1) <= packed_size(items)
  } by {
    bytes_total(items, 0, count, count + 1)
  }
}

// Each bucket has the items from the index `from` on, up against its end.
spec fn is_filled(buckets: [Bucket], bytes: [u8], items: [Item], from: Int) -> Bool {
  opaque

  buckets.size >= 2 and bytes.size == packed_size(items) and every b in 0..buckets.size {
    is_bucket_filled(buckets[b].start, bytes, items, from, buckets.size - 1, b)
  }
}

spec fn is_bucket_filled(
  start: Int,
  bytes: [u8],
  items: [Item],
  from: Int,
  count: Int,
  b: Int,
) -> Bool {
  start + contents(items, from, count, b).size == bytes_below(items, 0, count, b + 1)
    and lies_at(bytes, contents(items, from, count, b), start)
}

proof fn starts_unfilled(buckets: [Bucket], bytes: [u8], items: [Item]) {
  require buckets.size >= 2, bytes.size == packed_size(items)
  require every b, bucket in buckets {
    bucket.start == bytes_below(items, 0, buckets.size - 1, b + 1)
  }

  claim is_filled(buckets, bytes, items, items.size)

  buckets_fit(items, buckets.size - 1)
}

proof fn has_room(buckets: [Bucket], bytes: [u8], items: [Item], at: Int) {
  spec count = buckets.size - 1
  spec b = bucket_of(items[at].hash, count)

  require 0 <= at < items.size, buckets.size >= 2, is_filled(buckets, bytes, items, at + 1)

  claim bytes_below(items, 0, count, b) + items[at].bytes().size <= buckets[b].start
  claim buckets[b].start <= bytes.size

  contents_shrink(items, at, count, b)
}

// `after` has `part` at `at`, and is `before` everywhere else.
spec fn is_overwritten(before: [u8], after: [u8], part: [u8], at: Int) -> Bool {
  after.size == before.size
    and lies_at(after, part, at)
    and every i in 0..after.size { at <= i < at + part.size or after[i] == before[i] }
}

// Writing an entry just before its bucket's contents leaves the other buckets alone.
proof fn fills_one(
  was: [Bucket],
  before: [u8],
  now: [Bucket],
  after: [u8],
  items: [Item],
  at: Int,
) {
  spec count = was.size - 1
  spec home = bucket_of(items[at].hash, count)
  spec part = items[at].bytes()

  require 0 <= at < items.size, now.size == was.size >= 2, is_filled(was, before, items, at + 1)
  require every b in 0..was.size {
    now[b].start == was[b].start - if b == home { part.size } else { 0 }
  }

  require is_overwritten(before, after, part, now[home].start)

  claim is_filled(now, after, items, at)

  prove is_bucket_filled(was[home].start, before, items, at + 1, count, home)
  prove every b in 0..now.size { is_bucket_filled(now[b].start, after, items, at, count, b) } by {
    contents_step_of(items, at, count, b)
    contents_shrink(items, at + 1, count, b)
    if b < home { bytes_rise(items, count, b + 1, home) }
  }
}

// From its start to the next one's, each bucket has just the entries whose hashes choose it.
spec fn is_laid_out(buckets: [Bucket], bytes: [u8], items: [Item]) -> Bool {
  buckets.size >= 2 and buckets[0].start == 0 and every b in 0..buckets.size - 1 {
    lies_at(bytes, contents(items, 0, buckets.size - 1, b), buckets[b].start)
      and buckets[b].start + contents(items, 0, buckets.size - 1, b).size == buckets[b + 1].start
  }
}

proof fn ends_laid_out(buckets: [Bucket], bytes: [u8], items: [Item]) {
  require is_filled(buckets, bytes, items, 0)
  claim is_laid_out(buckets, bytes, items)
}

spec fn in_buckets_below(items: [Item], from: Int, count: Int, bucket: Int) -> [Item] {
  opaque

  decreases bucket

  if bucket <= 0 { return [] }
  in_buckets_below(items, from, count, bucket - 1) + in_bucket(items, from, count, bucket - 1)
}

proof fn buckets_lie_in_order(buckets: [Bucket], bytes: [u8], items: [Item], bucket: Int) {
  spec count = buckets.size - 1
  spec below = all_packed(in_buckets_below(items, 0, count, bucket))

  require is_laid_out(buckets, bytes, items), 0 <= bucket <= count
  decreases bucket

  claim lies_at(bytes, below, 0) and below.size == buckets[bucket].start

  if bucket > 0 {
    earlier = in_buckets_below(items, 0, count, bucket - 1)
    buckets_lie_in_order(buckets, bytes, items, bucket - 1)
    packing_joins(earlier, in_bucket(items, 0, count, bucket - 1))
  }
}

proof fn sorting_step(items: [Item], from: Int, count: Int, bucket: Int, item: Item) {
  require 0 <= from <= items.size, count > 0
  decreases bucket
  claim in_buckets_below(items, from, count, bucket).count_of(item)
    == if from == items.size {
      0
    } else {
      in_buckets_below(items, from + 1, count, bucket).count_of(item)
        + Int(identical(items[from], item) and bucket_of(item.hash, count) < bucket)
    }

  if bucket > 0 { sorting_step(items, from, count, bucket - 1, item) }
}

proof fn sorting_keeps_each(items: [Item], from: Int, count: Int, item: Item) {
  require 0 <= from <= items.size, count > 0
  decreases items.size - from
  claim in_buckets_below(items, from, count, count).count_of(item) == items[from..].count_of(item)

  sorting_step(items, from, count, count, item)
  if from < items.size { sorting_keeps_each(items, from + 1, count, item) }
}

proof fn sorting_keeps_all(items: [Item], from: Int, count: Int) {
  spec sorted = in_buckets_below(items, from, count, count)

  require 0 <= from <= items.size, count > 0

  claim is_permutation(sorted, items[from..])

  prove every item in sorted + items[from..] {
    sorted.count_of(item) == items[from..].count_of(item)
  } by {
    sorting_keeps_each(items, from, count, item)
  }
}
