// What a context is, the order in which contexts widen, and how they're hashed.
//
// A word is treated as a row of symbols: an edge, its letters, and another edge. A letter's
// narrowest context is the letter alone. Each wider one takes in one more symbol, on the right and
// the left in turn, and only on the other side once it has reached an edge.

part proofs/contexts

import ./model { Place, letter_count, place_in, row_of, word_edge }

// A letter with some of its surroundings. The letter starts at the byte `letter_at` of `letters`.
pub data Context { letters: Str, letter_at: Size, starts_word: Bool, ends_word: Bool }
  where letter_at < letters.size and letters.is_boundary(letter_at)

// What the context stands for in model.stet.
internal spec fn Context.place(self) -> Place {
  opaque

  claim result.width() == letter_count(@letters) + Int(@starts_word) + Int(@ends_word)

  left: [Int] = if @starts_word { [word_edge] } else { [] }
  right: [Int] = if @ends_word { [word_edge] } else { [] }
  utf8_chars_cut(@letters, @letter_at)
  utf8_rest(@letters[@letter_at..])
  Place {
    symbols: left + utf8_chars(@letters) + right,
    focus: left.size + letter_count(@letters[..@letter_at]),
  }
}

// The number of letters and word edges that the context covers.
pub fn Context.width(self) -> Int {
  claim result == @place().width()

  @letters.char_count() + Int(@starts_word) + Int(@ends_word)
}

pub Context is Shown {
  // The letter is in brackets and an edge is a #, so the c of "chord" may show as "#[c]ho".
  fn text(self) -> Text {
    var after = @letters[@letter_at..]
    letter = after.next_char() else never
    start = if @starts_word { "#" } else { "" }
    end = if @ends_word { "#" } else { "" }
    "{start}{escaped(@letters[..@letter_at])}[{escaped("{letter}")}]{escaped(after)}{end}"
  }
}

// Puts a backslash before each letter that could be taken for a mark, as the # of "c#" could.
fn escaped(letters: Str) -> Text {
  var text = ""
  for letter in letters.chars {
    if letter is '#' | '[' | ']' | '\\' { text.push('\\') }
    text.push_char(letter)
  }

  text
}

// A letter is hashed by its code point, and a word edge by the first number past those.
const edge_code_point: u32 = 0x11_0000

fn symbol_of(letter: Char) -> u32 { u32(Int(letter)) }

// The index of the first symbol in the context of this width, for the letter at `focus` in a row of
// `size` symbols.
pub fn window_start(focus: Size, width: Size, size: Size) -> Size {
  require focus < size, 1 <= width <= size

  claim result <= focus < result + width <= size

  min(max(focus - (width - 1) / 2, 0), size - width)
}

// The same order, a step at a time, for code that knows a context but not the word that it's from.
// Training widens by this and lookup by `window_start`. Both are proved to follow model.stet.
pub fn widens_rightward(width: Size, starts_word: Bool, ends_word: Bool) -> Bool {
  not ends_word and (starts_word or width % 2 == 1)
}

// A context's hash is the sum of its symbols, each times `base` to the power of its distance from
// the letter, modulo 2^64. That makes it a difference of two running sums, whatever its width.
const base: u64 = 0x9e37_79b9_7f4a_7c15
const inverse_base: u64 = 0xf1de_83e1_9937_733d

// The 1 keeps the character 0 from adding nothing.
fn term(symbol: u32, power: u64) -> u64 { (u64(symbol) + 1) *% power }

// Spreads a sum over all 64 bits, since the table uses both ends of a hash.
fn mix(sum: u64) -> u64 {
  multiplier: u64 = 0xd6e8_feb8_6659_fd93
  sum.mul_high(multiplier) ^ (sum *% multiplier)
}

// The hash that a context has, however it's worked out.
pub spec fn hash_of(place: Place) -> u64 {
  opaque

  mix(sum_of(place.symbols, place.width(), place.focus))
}

internal fn Context.hash_code(self) -> u64 {
  claim result == hash_of(@place())

  spec symbols = @place().symbols
  spec focus = @place().focus
  spec before = letter_count(@letters[..@letter_at])
  spec var count = 0
  proof power_steps(-before)

  var sum: u64 = 0, power: u64 = 1
  for _ in @letters[..@letter_at].chars {
    invariant power == power_of(letter_count(_rest) - before)

    proof power_steps(letter_count(_rest) - before)
    power = power *% inverse_base
  }

  if @starts_word { sum = term(edge_code_point, power *% inverse_base) }
  spec count = Int(@starts_word)
  prove sum == sum_of(symbols, count, focus) by { unfold sum_of(symbols, count, focus) 2 }
  for letter in @letters.chars {
    invariant 0 <= count <= symbols.size - Int(@ends_word)
    invariant utf8_chars(_rest) == symbols[count..symbols.size - Int(@ends_word)]
    invariant power == power_of(count - focus) and sum == sum_of(symbols, count, focus)

    proof power_steps(count - focus)
    prove count < symbols.size and symbols[count] == Int(letter)
    sum = sum +% term(symbol_of(letter), power)
    power = power *% base
    spec count += 1
  }

  proof unfold sum_of(symbols, count + 1, focus)
  if @ends_word { sum = sum +% term(edge_code_point, power) }
  mix(sum)
}

// What's known just before a symbol: its offset in the word, the sum of the earlier terms, and the
// factor that makes such a sum relative to this symbol.
type Mark { offset: Size, sum: u64, inverse_power: u64 }

// A word that's been prepared to give any of its contexts, or the hash of one, in constant time.
pub type Spelling { pub readonly word: Str, marks: List<Mark> }
  claim @marks.size == letter_count(@word) + 3
  claim every index, mark in @marks {
    is_offset(@word, mark.offset, min(max(index - 1, 0), @marks.size - 3))
  }
  claim every index, mark in @marks { mark.sum == sum_of(row_of(@word), index, 0) }
  claim every index in 0..@marks.size - 1 { @marks[index].inverse_power == power_of(-index) }

pub fn Spelling.new(word: Str) -> Spelling {
  claim result.word == word

  spec row = row_of(word)

  var marks = List<Mark>()
  marks.reserve_exact(word.size + 3)
  marks.push(Mark { offset: 0, sum: 0, inverse_power: 1 })

  var offset = 0, sum = term(edge_code_point, 1), power = base, inverse_power = inverse_base
  for letter in word.chars {
    invariant marks.size >= 1 and is_offset(word, offset, marks.size - 1)
    invariant _rest == word[offset..]
    invariant every index, mark in marks { is_offset(word, mark.offset, max(index - 1, 0)) }
    invariant every index, mark in marks { mark.sum == sum_of(row, index, 0) }
    invariant every index, mark in marks { mark.inverse_power == power_of(-index) }
    invariant sum == sum_of(row, marks.size, 0)
    invariant power == power_of(marks.size) and inverse_power == power_of(-marks.size)

    proof {
      next_offset(word, offset, marks.size - 1)
      prove row[marks.size] == Int(letter)
    }

    marks.push(Mark { offset, sum, inverse_power })
    offset += letter.utf8_size()
    sum = sum +% term(symbol_of(letter), power)
    power = power *% base
    inverse_power = inverse_power *% inverse_base
  }

  proof unfold sum_of(row, marks.size + 1, 0)
  marks.push(Mark { offset, sum, inverse_power })
  marks.push(Mark { offset, sum: sum +% term(edge_code_point, power), inverse_power: 0 })
  Spelling { word, marks }
}

// The number of symbols, which includes both edges. So the first letter's `focus` is 1.
pub fn Spelling.symbol_count(self) -> Size {
  claim result == letter_count(@word) + 2

  @marks.size - 1
}

pub inline fn Spelling.context(self, focus: Size, width: Size) -> Context {
  from self
  proved require 1 <= focus < @symbol_count() - 1, 1 <= width <= @symbol_count()
  claim result.place() == place_in(@word, focus - 1).narrowed(width)

  start = window_start(focus, width, @symbol_count())
  offset = @marks[start].offset
  spec first = max(start - 1, 0)
  spec last = min(start + width - 1, @marks.size - 3)
  proof {
    offsets_rise(@word, offset, first, @marks[focus].offset, focus - 1)
    offsets_rise(@word, @marks[focus].offset, focus - 1, @marks[start + width].offset, last)
    offsets_rise(@word, offset, first, @marks[start + width].offset, last)
  }

  Context {
    letters: @word[offset..@marks[start + width].offset],
    letter_at: @marks[focus].offset - offset,
    starts_word: start == 0,
    ends_word: start + width == @symbol_count(),
  }
}

// The letter's widest context.
pub inline fn Spelling.whole_word(self, focus: Size) -> Context {
  from self
  require 1 <= focus < @symbol_count() - 1
  claim result.place() == place_in(@word, focus - 1) and result.letters == @word

  Context { letters: @word, letter_at: @marks[focus].offset, starts_word: true, ends_word: true }
}

pub inline fn Spelling.hash_code(self, focus: Size, width: Size) -> u64 {
  proved require 1 <= focus < @symbol_count() - 1, 1 <= width <= @symbol_count()
  claim result == hash_of(place_in(@word, focus - 1).narrowed(width))

  start = window_start(focus, width, @symbol_count())
  proof {
    running_sums(row_of(@word), row_of(@word)[start..start + width], start, width, focus)
  }

  mix((@marks[start + width].sum -% @marks[start].sum) *% @marks[focus].inverse_power)
}
