// What a pronouncer has to do, in the terms that the claims use. It's written from SPEC.md and
// NOTES.md, calls none of the package's code, and is never built.

part proofs/model

import ./corpus { Example }

// A letter's symbol is its code point, and a word's edge is a number that isn't one.
pub const word_edge = 0x11_0000

// A letter among its surroundings. They may be its whole word, or just one of its contexts.
pub spec data Place { symbols: List<Int>, focus: Int } where 0 <= focus < symbols.size

pub spec fn Place.width(self) -> Int { @symbols.size }

pub spec fn Place.letter(self) -> Int { @symbols[@focus] }

pub spec fn row_of(word: [u8]) -> [Int] { [word_edge] + utf8_chars(word) + [word_edge] }

pub spec fn letter_count(word: [u8]) -> Int { utf8_chars(word).size }

// A capital from A to Z is read as its small letter, and any other letter as itself.
pub spec fn small_letter(letter: Int) -> Int {
  if Int('A') <= letter <= Int('Z') { letter - Int('A') + Int('a') } else { letter }
}

pub spec fn has_capital(word: Str) -> Bool {
  any byte in word.bytes { 'A' <= byte <= 'Z' }
}

// The word as it's read. Spellings that are the same in small letters are one word.
pub spec fn small(word: Str) -> Text {
  opaque

  claim result == word.lower_ascii() and letter_count(result) == letter_count(word)
  claim every i, letter in utf8_chars(word) { utf8_chars(result)[i] == small_letter(letter) }

  lowers_each_letter(word, word.lower_ascii())
  word.lower_ascii()
}

// The letter at this index, in its whole word.
pub spec fn place_in(word: [u8], index: Int) -> Place {
  require 0 <= index < letter_count(word)

  Place { symbols: row_of(word), focus: index + 1 }
}

// It's a letter in its whole word, which has an edge at each end and none inside.
pub spec fn Place.is_in_word(self) -> Bool {
  1 <= @focus < @width() - 1
    and every i, symbol in @symbols { (symbol == word_edge) == (i == 0 or i == @width() - 1) }
}

// How many symbols the context of this width has to the left of the letter. The right side gets
// the odd one, and either side gets those that the other has no room for.
pub spec fn Place.reach_left(self, width: Int) -> Int {
  require 1 <= width <= @width()

  room_on_right = @width() - 1 - @focus
  min(@focus, max((width - 1) / 2, width - 1 - room_on_right))
}

// The letter's context of this width.
pub spec fn Place.narrowed(self, width: Int) -> Place {
  opaque

  require 1 <= width <= @width()
  claim result.width() == width and result.focus == @reach_left(width)

  start = @focus - @reach_left(width)
  Place { symbols: @symbols[start..start + width], focus: @focus - start }
}

pub spec fn Place.is_context_of(self, place: Place) -> Bool {
  @width() <= place.width() and place.narrowed(@width()) == self
}

// The context is there around the letter. This knows nothing of how contexts widen.
pub spec fn Place.fits(self, place: Place) -> Bool {
  start = place.focus - @focus
  0 <= start
    and start + @width() <= place.width()
    and place.symbols[start..start + @width()] == @symbols
}

pub spec fn Place.is_whole_word(self) -> Bool {
  @symbols[0] == word_edge and @symbols[@width() - 1] == word_edge
}

// One letter of one example, and whether that example has a capital anywhere.
pub spec data Sample { place: Place, sound: Text, in_capitalized: Bool }

pub spec fn samples_in(example: Example) -> [Sample] {
  opaque

  claim result.size == min(letter_count(example.word), example.sounds.size)
  claim every i, sample in result {
    sample.place == place_in(small(example.word), i)
      and sample.sound == example.sounds[i]
      and sample.in_capitalized == has_capital(example.word)
  }

  range_list(0, min(letter_count(example.word), example.sounds.size)).map(i => Sample {
    place: place_in(small(example.word), i),
    sound: example.sounds[i],
    in_capitalized: has_capital(example.word),
  })
}

// Every training letter, in the order that they were supplied.
pub spec fn samples_of(examples: [Example]) -> [Sample] {
  opaque

  last = examples.last() else return []
  samples_of(examples[..examples.size - 1]) + samples_in(last)
}

// Each sound once, in the order first taught. A sound is stored as its index here.
pub spec fn sounds_in(samples: [Sample]) -> [Text] {
  opaque

  last = samples.last() else return []
  earlier = sounds_in(samples[..samples.size - 1])
  if earlier.has(last.sound) { earlier } else { earlier + [last.sound] }
}

// The sounds of the training letters that have this context.
pub spec fn heard_in(samples: [Sample], context: Place) -> [Text] {
  opaque

  last = samples.last() else return []
  earlier = heard_in(samples[..samples.size - 1], context)
  if context.is_context_of(last.place) { earlier + [last.sound] } else { earlier }
}

// The first of those sounds that's from an example with no capital.
pub spec fn first_in_small(samples: [Sample], context: Place) -> Text? {
  opaque

  claim if result is some(sound) { heard_in(samples, context).has(sound) }

  last = samples.last() else return none
  if first_in_small(samples[..samples.size - 1], context) is some(sound) { return sound }
  if context.is_context_of(last.place) and not last.in_capitalized { last.sound } else { none }
}

// The sound that a table of every context would give. A context that no training letter has leaves
// it to the next narrower one, and a whole word has its main example's sound.
pub spec fn unpruned(samples: [Sample], context: Place) -> Text? {
  opaque

  decreases context.width()

  heard = heard_in(samples, context)
  width = context.width()
  narrower = if width > 1 { unpruned(samples, context.narrowed(width - 1)) } else { none }
  if heard.size == 0 { return narrower }
  if context.is_whole_word() { return first_in_small(samples, context) else heard[0] }
  vote(heard, narrower)
}

pub spec fn narrower_sound(samples: [Sample], context: Place) -> Text? {
  if context.width() > 1 { unpruned(samples, context.narrowed(context.width() - 1)) } else { none }
}

// These are the contexts that have to be stored.
pub spec fn overrules(samples: [Sample], context: Place) -> Bool {
  opaque

  unpruned(samples, context) != narrower_sound(samples, context)
}

// None of the letter's contexts that are wider than `width` overrules.
pub spec fn Place.is_quiet_above(self, samples: [Sample], width: Int) -> Bool {
  every wider in max(width, 0) + 1..@width() + 1 { not overrules(samples, @narrowed(wider)) }
}

// The sound with the most votes. Of several, it's the narrower context's if that's one of them, and
// otherwise the first in byte order.
pub spec fn vote(heard: [Text], narrower: Text?) -> Text {
  opaque

  require heard.size > 0
  claim heard.has(result)

  best = favorite(heard, heard.size)
  if narrower is some(sound) and heard.count_of(sound) == heard.count_of(best) {
    sound
  } else {
    best
  }
}

pub spec fn beats(heard: [Text], sound: Text, other: Text) -> Bool {
  heard.count_of(sound) > heard.count_of(other)
    or (heard.count_of(sound) == heard.count_of(other) and sound < other)
}

// The best of the first `count` sounds.
pub spec fn favorite(heard: [Text], count: Int) -> Text {
  require 1 <= count <= heard.size
  claim heard.has(result)
  claim every i in 0..count { not beats(heard, heard[i], result) }

  if count == 1 { return heard[0] }
  best = favorite(heard, count - 1)
  if beats(heard, heard[count - 1], best) { heard[count - 1] } else { best }
}

// What's left of an example once its silent letters are dropped.
pub spec fn spoken(example: Example) -> [Text] {
  opaque

  example.sounds.filter(sound => sound != "")
}

// The examples of a word that's given in small letters, however they're spelled.
pub spec fn examples_of(examples: [Example], word: [u8]) -> [Example] {
  examples.filter(example => small(example.word).bytes == word)
}

// Of a word's examples, it's the first that has no capital. If they all have one, it's the first.
pub spec fn main_example(said: [Example]) -> Example {
  opaque

  require said.size > 0
  claim said.has(result)

  said.first_where(it => not has_capital(it.word)) else said[0]
}

// The first of these examples that has exactly this spelling.
pub spec fn first_spelled(examples: [Example], word: Str) -> Example? {
  examples.first_where(it => it.word == word)
}

// Among a word's examples, this is its spelling's first, and its sounds aren't the main one's.
pub spec fn is_capitonym(said: [Example], own: Example) -> Bool {
  first_spelled(said, own.word) == own and said.has(own) and own.sounds != main_example(said).sounds
}

// The spelling's first example, if it's a capitonym.
pub spec fn capitonym_in(examples: [Example], word: Str) -> Example? {
  opaque

  spec said = examples_of(examples, small(word))

  claim if result is some(own) { own.word == word and is_capitonym(said, own) }
  claim every it in said {
    if it.word == word and is_capitonym(said, it) { result == it }
  }

  all = examples_of(examples, small(word))
  own = try first_spelled(all, word)
  if is_capitonym(all, own) { own } else { none }
}

// The example that this spelling of a taught word gets.
pub spec fn example_for(examples: [Example], word: Str) -> Example {
  require examples_of(examples, small(word)).size > 0

  capitonym_in(examples, word) else main_example(examples_of(examples, small(word)))
}

// A capitonym's sound for this letter, if it differs from the main example's. These have to be
// stored.
pub spec fn own_sound(examples: [Example], word: Str, index: Int) -> Text? {
  own = try capitonym_in(examples, word)
  sound = own.sounds.get(index)
  main = main_example(examples_of(examples, small(word)))
  if sound == main.sounds.get(index) { none } else { sound }
}

// The sound that a table of every context would give this letter of this spelling.
pub spec fn sound_for(examples: [Example], word: Str, index: Int) -> Text? {
  require 0 <= index < letter_count(word)

  own_sound(examples, word, index) else unpruned(samples_of(examples), place_in(small(word), index))
}

// How many of a word's examples have this sound for this letter.
pub spec fn votes_for(said: [Example], index: Int, sound: Str) -> Int {
  said.count(it => it.sounds.get(index) == sound)
}

// The first example of each way that they sound, in the order listed.
pub spec fn ways_in(examples: [Example]) -> [Example] {
  opaque

  claim result.size <= examples.size

  last = examples.last() else return []
  earlier = ways_in(examples[..examples.size - 1])
  if any way in earlier { spoken(way) == spoken(last) } { earlier } else { earlier + [last] }
}

// A word's ways as they're suggested for this spelling. The one that it gets comes first.
pub spec fn ways_for(examples: [Example], word: Str) -> [Example] {
  opaque

  claim result.size == ways_in(examples_of(examples, small(word))).size

  ways = ways_in(examples_of(examples, small(word)))
  if ways.size == 0 { return ways }
  own = example_for(examples, word)
  at = ways.find_where(way => spoken(way) == spoken(own)) else return ways
  [own] + ways[..at] + ways[at + 1..]
}

pub spec fn count_alike(examples: [Example], way: Example) -> Int {
  examples.count(example => spoken(example) == spoken(way))
}

pub spec fn are_distinct<T: Exact>(items: [T]) -> Bool {
  every j in 0..items.size {
    every i in 0..j { not identical(items[i], items[j]) }
  }
}
