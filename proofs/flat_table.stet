// Lemmas for flat_table.stet.

part of flat_table

// An entry's bytes.
spec fn packed(context: Context, verdict: Verdict) -> [u8] {
  opaque

  claim result.size > 0

  number(shape_of(context))
    + number(context.letters.size)
    + context.letters.bytes
    + number(verdict.sound)
    + number(verdict.agreeing)
    + number(verdict.seen - verdict.agreeing)
}

spec fn number(n: Int) -> [u8] {
  opaque

  claim result.size > 0

  leb128.encoding(max(n, 0))
}

spec fn lies_at(bytes: [u8], part: [u8], at: Int) -> Bool {
  opaque

  claim if result { 0 <= at and at + part.size <= bytes.size }

  0 <= at and at + part.size <= bytes.size and bytes[at..at + part.size] == part
}

proof fn both_lie_at(bytes: [u8], first: [u8], second: [u8], at: Int) {
  claim lies_at(bytes, first + second, at)
    == (lies_at(bytes, first, at) and lies_at(bytes, second, at + first.size))
}

proof fn fields_lie_at(bytes: [u8], context: Context, verdict: Verdict, at: Int) {
  spec shape = number(shape_of(context))
  spec size = number(context.letters.size)
  spec letters = context.letters.bytes
  spec sound = number(verdict.sound)
  spec agreeing = number(verdict.agreeing)
  spec others = number(verdict.seen - verdict.agreeing)
  spec letters_end = at + shape.size + size.size + letters.size

  require lies_at(bytes, packed(context, verdict), at)

  claim lies_at(bytes, shape, at) and lies_at(bytes, size, at + shape.size)
  claim lies_at(bytes, letters, at + shape.size + size.size)
  claim lies_at(bytes, sound, letters_end) and lies_at(bytes, agreeing, letters_end + sound.size)
  claim lies_at(bytes, others, letters_end + sound.size + agreeing.size)
  claim at + packed(context, verdict).size == letters_end + sound.size + agreeing.size + others.size

  unfold packed(context, verdict)
  both_lie_at(bytes, shape + size + letters + sound + agreeing, others, at)
  both_lie_at(bytes, shape + size + letters + sound, agreeing, at)
  both_lie_at(bytes, shape + size + letters, sound, at)
  both_lie_at(bytes, shape + size, letters, at)
  both_lie_at(bytes, shape, size, at)
}

spec fn all_packed(items: [Item]) -> [u8] {
  opaque

  claim (result.size == 0) == (items.size == 0)

  if items.size == 0 { return [] }
  packed(items[0].context, items[0].verdict) + all_packed(items[1..])
}

proof fn next_lies_at(bytes: [u8], items: [Item], done: Int, at: Int) {
  spec next = packed(items[done].context, items[done].verdict)

  require 0 <= done < items.size, lies_at(bytes, all_packed(items[done..]), at)

  claim lies_at(bytes, next, at) and lies_at(bytes, all_packed(items[done + 1..]), at + next.size)
  claim all_packed(items[done..]).size == next.size + all_packed(items[done + 1..]).size

  unfold all_packed(items[done..])
  prove items[done..][1..] == items[done + 1..]
  both_lie_at(bytes, next, all_packed(items[done + 1..]), at)
}

proof fn packing_joins(a: [Item], b: [Item]) {
  claim all_packed(a + b) == all_packed(a) + all_packed(b)

  if a.size > 0 {
    packing_joins(a[1..], b)
    prove (a + b)[1..] == a[1..] + b
    unfold all_packed(a + b)
    unfold all_packed(a)
  } else {
    prove a + b == b
  }
}

spec fn is_pending(bytes: [u8], entry: Pending, item: Item) -> Bool {
  entry.hash == item.hash
    and entry.end == entry.start + packed(item.context, item.verdict).size
    and lies_at(bytes, packed(item.context, item.verdict), entry.start)
}

proof fn stays_pending(bytes: [u8], more: [u8], entry: Pending, item: Item) {
  require is_pending(bytes, entry, item)
  claim is_pending(bytes + more, entry, item)
}

spec fn has_bits(filter: u32, bits: u32) -> Bool {
  opaque

  (filter & bits) == bits
}

proof fn bits_are_kept(filter: u32, added: u32) {
  claim has_bits(filter | added, added)
  claim every bits: u32 {
    if has_bits(filter, bits) { has_bits(filter | added, bits) }
  }
}

spec fn bucket_of(hash: u64, count: Int) -> Int {
  opaque

  claim count <= 0 or 0 <= result < count

  Int(hash) * count / (1 << 64)
}

// The items from the index `from` on that go in one of `count` buckets.
spec fn in_bucket(items: [Item], from: Int, count: Int, bucket: Int) -> [Item] {
  opaque

  decreases items.size - from

  if not (0 <= from < items.size) { return [] }
  later = in_bucket(items, from + 1, count, bucket)
  if bucket_of(items[from].hash, count) == bucket { [items[from]] + later } else { later }
}

proof fn bucket_members(items: [Item], from: Int, count: Int, bucket: Int) {
  spec members = in_bucket(items, from, count, bucket)

  require 0 <= from <= items.size
  decreases items.size - from

  claim every member in members {
    items.has(member) and bucket_of(member.hash, count) == bucket
  }

  claim every i in from..items.size {
    if bucket_of(items[i].hash, count) == bucket { members.has(items[i]) }
  }

  unfold in_bucket(items, from, count, bucket)
  if from < items.size { bucket_members(items, from + 1, count, bucket) }
}

spec fn contents(items: [Item], from: Int, count: Int, bucket: Int) -> [u8] {
  all_packed(in_bucket(items, from, count, bucket))
}

proof fn contents_step_of(items: [Item], from: Int, count: Int, bucket: Int) {
  spec later = contents(items, from + 1, count, bucket)

  require 0 <= from < items.size

  claim contents(items, from, count, bucket)
    == if bucket_of(items[from].hash, count) == bucket {
      packed(items[from].context, items[from].verdict) + later
    } else {
      later
    }

  unfold in_bucket(items, from, count, bucket)
  unfold all_packed(in_bucket(items, from, count, bucket))
  rest = in_bucket(items, from + 1, count, bucket)
  prove ([items[from]] + rest)[1..] == rest
}

proof fn contents_step(items: [Item], from: Int, count: Int) {
  spec size = packed(items[from].context, items[from].verdict).size

  require 0 <= from < items.size

  claim every b in 0..count + 1 {
    contents(items, from, count, b).size
      == contents(items, from + 1, count, b).size
        + if bucket_of(items[from].hash, count) == b { size } else { 0 }
  } by {
    contents_step_of(items, from, count, b)
  }
}

proof fn contents_shrink(items: [Item], from: Int, count: Int, bucket: Int) {
  require 0 <= from <= items.size
  decreases from
  claim contents(items, from, count, bucket).size <= contents(items, 0, count, bucket).size

  if from > 0 {
    contents_shrink(items, from - 1, count, bucket)
    contents_step_of(items, from - 1, count, bucket)
  }
}

spec fn bytes_below(items: [Item], from: Int, count: Int, bucket: Int) -> Int {
  opaque

  decreases bucket
  claim result >= 0

  if bucket <= 0 { return 0 }
  bytes_below(items, from, count, bucket - 1) + contents(items, from, count, bucket - 1).size
}

proof fn bytes_rise(items: [Item], count: Int, low: Int, high: Int) {
  require 0 <= low <= high
  decreases high
  claim bytes_below(items, 0, count, low) <= bytes_below(items, 0, count, high)

  unfold bytes_below(items, 0, count, high)
  if low < high { bytes_rise(items, count, low, high - 1) }
}

proof fn bytes_step(items: [Item], from: Int, count: Int, bucket: Int) {
  require 0 <= from <= items.size, count > 0
  decreases bucket
  claim bytes_below(items, from, count, bucket)
    == if from == items.size {
      0
    } else if bucket_of(items[from].hash, count) < bucket {
      bytes_below(items, from + 1, count, bucket)
        + packed(items[from].context, items[from].verdict).size
    } else {
      bytes_below(items, from + 1, count, bucket)
    }

  unfold bytes_below(items, from, count, bucket)
  unfold bytes_below(items, from + 1, count, bucket)
  if bucket > 0 {
    bytes_step(items, from, count, bucket - 1)
    unfold in_bucket(items, items.size, count, bucket - 1)
    if from < items.size { contents_step_of(items, from, count, bucket - 1) }
  }
}

proof fn bytes_total(items: [Item], from: Int, count: Int, bucket: Int) {
  require 0 <= from <= items.size, 0 < count <= bucket
  decreases items.size - from
  claim bytes_below(items, from, count, bucket) == packed_size(items[from..])

  bytes_step(items, from, count, bucket)
  if from < items.size { bytes_total(items, from + 1, count, bucket) }
}

proof fn buckets_fit(items: [Item], count: Int) {
  require count > 0
  claim bytes_below(items, 0, count, 0) == 0
  claim every b in 0..count + 1 {
    contents(items, items.size, count, b).size == 0
      and contents(items, 0, count, b).size <= bytes_below(items, 0, count, b + 1)
      and bytes_below(items, 0, count, b + 1) <= packed_size(items)
  } by {
    unfold in_bucket(items, items.size, count, b)
    unfold bytes_below(items, 0, count, b + 1)
    bytes_rise(items, count, b + 1, count + 1)
    bytes_total(items, 0, count, count + 1)
    prove items[0..] == items
  }
}

// Each bucket has the items from the index `from` on, up against its end.
spec fn is_filled(buckets: [Bucket], bytes: [u8], items: [Item], from: Int) -> Bool {
  opaque

  buckets.size >= 2 and bytes.size == packed_size(items) and every b in 0..buckets.size {
    is_bucket_filled(buckets[b].start, bytes, items, from, buckets.size - 1, b)
  }
}

spec fn is_bucket_filled(
  start: Int,
  bytes: [u8],
  items: [Item],
  from: Int,
  count: Int,
  b: Int,
) -> Bool {
  start + contents(items, from, count, b).size == bytes_below(items, 0, count, b + 1)
    and lies_at(bytes, contents(items, from, count, b), start)
}

proof fn starts_unfilled(buckets: [Bucket], bytes: [u8], items: [Item]) {
  require buckets.size >= 2, bytes.size == packed_size(items)
  require every b, bucket in buckets {
    bucket.start == bytes_below(items, 0, buckets.size - 1, b + 1)
  }

  claim is_filled(buckets, bytes, items, items.size)

  buckets_fit(items, buckets.size - 1)
  prove every b in 0..buckets.size {
    is_bucket_filled(buckets[b].start, bytes, items, items.size, buckets.size - 1, b)
  }
}

proof fn has_room(buckets: [Bucket], bytes: [u8], items: [Item], at: Int) {
  spec count = buckets.size - 1
  spec b = bucket_of(items[at].hash, count)

  require 0 <= at < items.size, buckets.size >= 2, is_filled(buckets, bytes, items, at + 1)

  claim bytes_below(items, 0, count, b) + packed(items[at].context, items[at].verdict).size
    <= buckets[b].start
  claim buckets[b].start <= bytes.size

  unfold is_filled(buckets, bytes, items, at + 1)
  prove is_bucket_filled(buckets[b].start, bytes, items, at + 1, count, b)
  contents_step_of(items, at, count, b)
  contents_shrink(items, at, count, b)
  unfold bytes_below(items, 0, count, b + 1)
}

// `after` has `part` at `at`, and is `before` everywhere else.
spec fn is_overwritten(before: [u8], after: [u8], part: [u8], at: Int) -> Bool {
  after.size == before.size
    and lies_at(after, part, at)
    and every i in 0..after.size { at <= i < at + part.size or after[i] == before[i] }
}

proof fn stays_put(before: [u8], after: [u8], part: [u8], at: Int, other: [u8], other_at: Int) {
  require is_overwritten(before, after, part, at), lies_at(before, other, other_at)
  require other_at + other.size <= at or at + part.size <= other_at
  claim lies_at(after, other, other_at)
}

// Writing an entry just before its bucket's contents leaves the other buckets alone.
proof fn fills_one(
  was: [Bucket],
  before: [u8],
  now: [Bucket],
  after: [u8],
  items: [Item],
  at: Int,
) {
  spec count = was.size - 1
  spec home = bucket_of(items[at].hash, count)
  spec part = packed(items[at].context, items[at].verdict)

  require 0 <= at < items.size, now.size == was.size >= 2, is_filled(was, before, items, at + 1)
  require every b in 0..was.size {
    now[b].start == was[b].start - if b == home { part.size } else { 0 }
  }

  require is_overwritten(before, after, part, now[home].start)

  claim is_filled(now, after, items, at)

  has_room(was, before, items, at)
  unfold is_filled(was, before, items, at + 1)
  prove is_bucket_filled(was[home].start, before, items, at + 1, count, home)
  prove every b in 0..now.size { is_bucket_filled(now[b].start, after, items, at, count, b) } by {
    later = contents(items, at + 1, count, b)
    prove is_bucket_filled(was[b].start, before, items, at + 1, count, b)
    contents_step_of(items, at, count, b)
    contents_shrink(items, at + 1, count, b)
    unfold bytes_below(items, 0, count, b + 1)
    if b < home { bytes_rise(items, count, b + 1, home) }
    if b > home { bytes_rise(items, count, home + 1, b) }
    stays_put(before, after, part, now[home].start, later, was[b].start)
    both_lie_at(after, part, later, now[b].start)
  }

  unfold is_filled(now, after, items, at)
}

// From its start to the next one's, each bucket has just the entries whose hashes choose it.
spec fn is_laid_out(buckets: [Bucket], bytes: [u8], items: [Item]) -> Bool {
  buckets.size >= 2 and buckets[0].start == 0 and every b in 0..buckets.size - 1 {
    lies_at(bytes, contents(items, 0, buckets.size - 1, b), buckets[b].start)
      and buckets[b].start + contents(items, 0, buckets.size - 1, b).size == buckets[b + 1].start
  }
}

proof fn ends_laid_out(buckets: [Bucket], bytes: [u8], items: [Item]) {
  require is_filled(buckets, bytes, items, 0)
  claim is_laid_out(buckets, bytes, items)

  count = buckets.size - 1
  unfold is_filled(buckets, bytes, items, 0)
  unfold bytes_below(items, 0, count, 0)
  prove every b in 0..buckets.size { buckets[b].start == bytes_below(items, 0, count, b) } by {
    unfold bytes_below(items, 0, count, b + 1)
  }
}

spec fn in_buckets_below(items: [Item], from: Int, count: Int, bucket: Int) -> [Item] {
  opaque

  decreases bucket

  if bucket <= 0 { return [] }
  in_buckets_below(items, from, count, bucket - 1) + in_bucket(items, from, count, bucket - 1)
}

proof fn buckets_lie_in_order(buckets: [Bucket], bytes: [u8], items: [Item], bucket: Int) {
  spec count = buckets.size - 1
  spec below = all_packed(in_buckets_below(items, 0, count, bucket))

  require is_laid_out(buckets, bytes, items), 0 <= bucket <= count
  decreases bucket

  claim lies_at(bytes, below, 0) and below.size == buckets[bucket].start

  unfold in_buckets_below(items, 0, count, bucket)
  if bucket > 0 {
    earlier = in_buckets_below(items, 0, count, bucket - 1)
    buckets_lie_in_order(buckets, bytes, items, bucket - 1)
    packing_joins(earlier, in_bucket(items, 0, count, bucket - 1))
    both_lie_at(bytes, all_packed(earlier), contents(items, 0, count, bucket - 1), 0)
  }
}

proof fn sorting_step(items: [Item], from: Int, count: Int, bucket: Int, item: Item) {
  require 0 <= from <= items.size, count > 0
  decreases bucket
  claim in_buckets_below(items, from, count, bucket).count_of(item)
    == if from == items.size {
      0
    } else {
      in_buckets_below(items, from + 1, count, bucket).count_of(item)
        + Int(identical(items[from], item) and bucket_of(item.hash, count) < bucket)
    }

  unfold in_buckets_below(items, from, count, bucket)
  unfold in_buckets_below(items, from + 1, count, bucket)
  if bucket > 0 {
    sorting_step(items, from, count, bucket - 1, item)
    unfold in_bucket(items, from, count, bucket - 1)
  }
}

proof fn sorting_keeps_each(items: [Item], from: Int, count: Int, item: Item) {
  require 0 <= from <= items.size, count > 0
  decreases items.size - from
  claim in_buckets_below(items, from, count, count).count_of(item) == items[from..].count_of(item)

  sorting_step(items, from, count, count, item)
  if from < items.size {
    sorting_keeps_each(items, from + 1, count, item)
    prove items[from..] == [items[from]] + items[from + 1..]
  }
}

proof fn sorting_keeps_all(items: [Item], from: Int, count: Int) {
  spec sorted = in_buckets_below(items, from, count, count)

  require 0 <= from <= items.size, count > 0

  claim is_permutation(sorted, items[from..])

  prove every item in sorted + items[from..] {
    sorted.count_of(item) == items[from..].count_of(item)
  } by {
    sorting_keeps_each(items, from, count, item)
  }
}
