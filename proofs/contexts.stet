// Lemmas for contexts.stet.

part of contexts

// The first `count` letters of the word end at this byte.
spec fn is_offset(word: [u8], offset: Int, count: Int) -> Bool {
  opaque

  claim if result { 0 <= offset <= word.size and word.is_boundary(offset) }

  word.is_boundary(offset) and letter_count(word[..offset]) == count
}

proof fn next_offset(word: [u8], offset: Int, count: Int) {
  require is_utf8(word), is_offset(word, offset, count), offset < word.size
  claim is_offset(word, offset + utf8_width(word[offset]), count + 1)
  claim 0 <= count < letter_count(word) and utf8_whole(word[offset..], 0)
  claim utf8_chars(word)[count] == utf8_point(word[offset..], 0)

  end = offset + utf8_width(word[offset])
  utf8_chars_cut(word, offset)
  utf8_chars_cut(word, end)
}

// The bytes between two offsets hold the letters between their counts.
proof fn letters_between(word: [u8], start: Int, first: Int, end: Int, last: Int) {
  require is_utf8(word), is_offset(word, start, first), is_offset(word, end, last), start <= end
  claim 0 <= first <= last <= letter_count(word), (first == last) == (start == end)
  claim utf8_chars(word[start..end]) == utf8_chars(word)[first..last]

  utf8_chars_cut(word, end)
  utf8_chars_cut(word[..end], start)
}

proof fn offsets_rise(word: [u8], start: Int, first: Int, end: Int, last: Int) {
  require is_utf8(word), is_offset(word, start, first), is_offset(word, end, last), first <= last
  claim start <= end and (first == last) == (start == end) and 0 <= first
  claim last <= letter_count(word)
  claim utf8_chars(word[start..end]) == utf8_chars(word)[first..last]

  if start <= end {
    letters_between(word, start, first, end, last)
  } else {
    letters_between(word, end, last, start, first)
  }
}

// `base` to this power, which may be negative, modulo 2^64.
spec fn power_of(exponent: Int) -> u64 {
  opaque

  decreases exponent.abs()

  if exponent == 0 { return 1 }
  if exponent > 0 { power_of(exponent - 1) *% base } else { power_of(exponent + 1) *% inverse_base }
}

// What's hashed: the sum of the first `count` symbols' terms, around the one at `focus`.
spec fn sum_of(symbols: [Int], count: Int, focus: Int) -> u64 {
  opaque

  if not (0 < count <= symbols.size) { return 0 }
  sum_of(symbols, count - 1, focus) +% term_of(symbols[count - 1], power_of(count - 1 - focus))
}

spec fn term_of(symbol: Int, power: u64) -> u64 {
  if 0 <= symbol <= word_edge { u64(symbol + 1) *% power } else { 0 }
}

proof fn regroups(a: u64, b: u64, c: u64) { claim (a *% b) *% c == a *% (b *% c) }

proof fn distributes(a: u64, b: u64, c: u64) { claim (a +% b) *% c == a *% c +% b *% c }

proof fn power_steps(exponent: Int) {
  claim power_of(0) == 1
  claim power_of(exponent + 1) == power_of(exponent) *% base
  claim power_of(exponent - 1) == power_of(exponent) *% inverse_base

  regroups(power_of(exponent + 1), inverse_base, base)
  regroups(power_of(exponent - 1), base, inverse_base)
}

proof fn powers_add(a: Int, b: Int) {
  decreases b.abs()
  claim power_of(a) *% power_of(b) == power_of(a + b)

  if b != 0 {
    nearer = if b > 0 { b - 1 } else { b + 1 }
    powers_add(a, nearer)
    power_steps(a + nearer)
    regroups(power_of(a), power_of(nearer), base)
    regroups(power_of(a), power_of(nearer), inverse_base)
  }
}

proof fn term_moves(symbol: Int, exponent: Int, by: Int) {
  claim term_of(symbol, power_of(exponent)) *% power_of(by)
    == term_of(symbol, power_of(exponent + by))

  powers_add(exponent, by)
  if 0 <= symbol <= word_edge { regroups(u64(symbol + 1), power_of(exponent), power_of(by)) }
}

// The difference of two running sums gives the sum of the part between them.
proof fn running_sums(row: [Int], part: [Int], start: Int, count: Int, focus: Int) {
  require 0 <= start, start + part.size <= row.size, part == row[start..start + part.size]
  require 0 <= count <= part.size
  decreases count
  claim (sum_of(row, start + count, 0) -% sum_of(row, start, 0)) *% power_of(-focus)
    == sum_of(part, count, focus - start)

  if count > 0 {
    last = start + count - 1
    before = sum_of(row, last, 0) -% sum_of(row, start, 0)
    added = term_of(row[last], power_of(last))
    running_sums(row, part, start, count - 1, focus)
    distributes(before, added, power_of(-focus))
    term_moves(row[last], last, -focus)
  }
}

// Two contexts that stand for the same place are the same.
pub proof fn place_is_exact(a: Context, b: Context) {
  require a.place() == b.place()
  claim a == b

  has_letters(a)
  has_letters(b)
  utf8_back(a.letters, b.letters)
  count = letter_count(a.letters[..a.letter_at])
  offsets_rise(a.letters, a.letter_at, count, b.letter_at, count)
}

proof fn has_letters(context: Context) {
  spec symbols = context.place().symbols

  claim (symbols[0] == word_edge) == context.starts_word
  claim (symbols[symbols.size - 1] == word_edge) == context.ends_word
  claim utf8_chars(context.letters)
    == symbols[Int(context.starts_word)..symbols.size - Int(context.ends_word)]

  model.letters_are_not_edges(context.letters)
}
