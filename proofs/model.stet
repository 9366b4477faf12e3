// Lemmas for model.stet.

part of model

pub proof fn letters_are_not_edges(word: [u8]) {
  decreases word.size
  claim every symbol in utf8_chars(word) { 0 <= symbol < word_edge }

  if word.size > 0 and utf8_whole(word, 0) { letters_are_not_edges(word[utf8_width(word[0])..]) }
}

// Lowering a word's bytes lowers its letters, since a longer character has no ASCII byte.
proof fn lowers_each_letter(word: [u8], lowered: [u8]) {
  require is_utf8(word), is_utf8(lowered), lowered.size == word.size
  require every i, byte in word { lowered[i] == byte.lower_ascii() }
  decreases word.size
  claim letter_count(lowered) == letter_count(word)
  claim every i, letter in utf8_chars(word) { utf8_chars(lowered)[i] == small_letter(letter) }

  if word.size > 0 {
    width = utf8_width(word[0])
    lowers_each_letter(word[width..], lowered[width..])
  }
}

pub proof fn places_are_in_words(word: [u8], index: Int) {
  require 0 <= index < letter_count(word)
  claim place_in(word, index).is_in_word()

  letters_are_not_edges(word)
}

pub proof fn narrows_twice(place: Place, wide: Int, narrow: Int) {
  require 1 <= narrow <= wide <= place.width()
  claim place.narrowed(wide).narrowed(narrow) == place.narrowed(narrow)
}

pub proof fn is_own_context(place: Place) { claim place.narrowed(place.width()) == place }

pub proof fn heard_is_of_samples(samples: [Sample], context: Place) {
  spec heard = heard_in(samples, context)

  decreases samples.size

  claim every it in samples {
    if context.is_context_of(it.place) { heard.has(it.sound) }
  }

  claim every sound in heard {
    any it in samples { context.is_context_of(it.place) and it.sound == sound }
  }

  if samples.size > 0 { heard_is_of_samples(samples[..samples.size - 1], context) }
}

pub proof fn overruling_is_heard(samples: [Sample], context: Place) {
  require overrules(samples, context)
  claim any it in samples { context.is_context_of(it.place) }

  unfold overrules(samples, context)
}

// Once all of a context's letters have its sound, so does every wider context.
pub proof fn unanimous_stays(samples: [Sample], context: Place, sound: Text, wider: Place) {
  require unpruned(samples, context) == sound, context.is_context_of(wider)
  require every each in heard_in(samples, context) { each == sound }
  decreases wider.width()
  claim unpruned(samples, wider) == sound
  claim wider.width() == context.width() or not overrules(samples, wider)

  if wider.width() > context.width() {
    unanimous_stays(samples, context, sound, wider.narrowed(wider.width() - 1))
    heard_is_of_samples(samples, context)
    heard_is_of_samples(samples, wider)
    prove every it in samples {
      if wider.is_context_of(it.place) { it.sound == sound }
    }
  }
}

// Each way is an example, no two sound alike, and each example sounds like one of them.
pub proof fn ways_cover(examples: [Example]) {
  spec ways = ways_in(examples)

  decreases examples.size

  claim every way in ways { examples.has(way) }
  claim every j in 0..ways.size {
    every i in 0..j { spoken(ways[i]) != spoken(ways[j]) }
  }

  claim every example in examples {
    any way in ways { spoken(way) == spoken(example) }
  }

  if examples.size > 0 { ways_cover(examples[..examples.size - 1]) }
}

pub proof fn sounds_are_sampled(examples: [Example]) {
  require every example in examples { example.is_aligned() }
  decreases examples.size
  claim every example in examples {
    every sound in example.sounds {
      any it in samples_of(examples) { it.sound == sound }
    }
  }

  if examples.last() is some(last) { sounds_are_sampled(examples[..examples.size - 1]) }
}

// Only a word's widest context has both of its edges.
pub proof fn whole_word_is_widest(place: Place, width: Int) {
  require place.is_in_word(), 1 <= width <= place.width()
  claim place.narrowed(width).is_whole_word() == (width == place.width())
}

pub proof fn overruling_was_voted(samples: [Sample], context: Place, other: Text) {
  spec heard = heard_in(samples, context)

  require overrules(samples, context)

  claim unpruned(samples, context) is some(sound)
    and heard.count_of(sound) >= 1
    and (context.is_whole_word() or heard.count_of(other) <= heard.count_of(sound))
}

// Past the last context that overrules, the sound stays the same.
pub proof fn quiet_keeps_sound(samples: [Sample], place: Place, narrow: Int, wide: Int) {
  require 0 <= narrow <= wide <= place.width(), wide >= 1, place.is_quiet_above(samples, narrow)
  decreases wide
  claim unpruned(samples, place.narrowed(wide))
    == if narrow == 0 { none } else { unpruned(samples, place.narrowed(narrow)) }

  if wide > narrow {
    if wide > 1 { quiet_keeps_sound(samples, place, narrow, wide - 1) }
  }
}

proof fn heard_joins(a: [Sample], b: [Sample], context: Place) {
  decreases b.size
  claim heard_in(a + b, context) == heard_in(a, context) + heard_in(b, context)

  if b.size == 0 {} else { heard_joins(a, b[..b.size - 1], context) }
}

// The sample at `index`, if there is one, is the only one that has this context.
proof fn heard_once(samples: [Sample], context: Place, index: Int) {
  require every i, it in samples { context.is_context_of(it.place) == (i == index) }
  decreases samples.size
  claim heard_in(samples, context)
    == if 0 <= index < samples.size { [samples[index].sound] } else { [] }

  if samples.size > 0 { heard_once(samples[..samples.size - 1], context, index) }
}

// A whole word is only heard in the examples of that word.
proof fn whole_word_in_example(example: Example, word: Str, index: Int) {
  spec heard = heard_in(samples_in(example), place_in(word, index))

  require 0 <= index < letter_count(word), example.is_aligned()

  claim if small(example.word) == word {
    index < example.sounds.size and heard == [example.sounds[index]]
  } else {
    heard.size == 0
  }

  place = place_in(word, index)
  utf8_chars_size(example.word)
  is_own_context(place)
  prove every i, it in samples_in(example) {
    if place.is_context_of(it.place) { small(example.word) == word and i == index }
  } by {
    places_are_in_words(small(example.word), i)
    utf8_back(small(example.word), word)
  }

  heard_once(samples_in(example), place, if small(example.word) == word { index } else { -1 })
}

// What's heard in a whole word is what its examples have for that letter, in order.
pub proof fn whole_word_is_heard(examples: [Example], word: Str, index: Int, sound: Text) {
  spec said = examples_of(examples, word)
  spec heard = heard_in(samples_of(examples), place_in(word, index))

  require 0 <= index < letter_count(word), every example in examples { example.is_aligned() }
  decreases examples.size

  claim heard.size == said.size and heard.count_of(sound) == votes_for(said, index, sound)
  claim if said.size > 0 { said[0].sounds.get(index) == heard[0] }

  unfold samples_of(examples)
  if examples.last() is some(last) {
    earlier = examples[..examples.size - 1]
    prove examples == earlier + [last]
    whole_word_is_heard(earlier, word, index, sound)
    heard_joins(samples_of(earlier), samples_in(last), place_in(word, index))
    whole_word_in_example(last, word, index)
  }
}

proof fn first_in_small_joins(a: [Sample], b: [Sample], context: Place) {
  decreases b.size
  claim first_in_small(a + b, context)
    == (first_in_small(a, context) else first_in_small(b, context))

  if b.size == 0 {} else { first_in_small_joins(a, b[..b.size - 1], context) }
}

// The samples of one example all have its capitals, or lack of them.
proof fn first_in_small_of_one(samples: [Sample], context: Place, in_capitalized: Bool) {
  require every it in samples { it.in_capitalized == in_capitalized }
  decreases samples.size
  claim first_in_small(samples, context)
    == if in_capitalized { none } else { heard_in(samples, context).first() }

  if samples.size > 0 {
    first_in_small_of_one(samples[..samples.size - 1], context, in_capitalized)
  }
}

proof fn whole_word_in_small(examples: [Example], word: Str, index: Int) {
  spec first = examples_of(examples, word).first_where(it => not has_capital(it.word))

  require 0 <= index < letter_count(word), every example in examples { example.is_aligned() }
  decreases examples.size

  claim if first is some(it) {
    index < it.sounds.size
      and first_in_small(samples_of(examples), place_in(word, index)) == it.sounds[index]
  } else {
    first_in_small(samples_of(examples), place_in(word, index)) is none
  }

  if examples.last() is some(last) {
    earlier = examples[..examples.size - 1]
    whole_word_in_small(earlier, word, index)
    first_in_small_joins(samples_of(earlier), samples_in(last), place_in(word, index))
    first_in_small_of_one(samples_in(last), place_in(word, index), has_capital(last.word))
    whole_word_in_example(last, word, index)
  }
}

pub proof fn whole_word_is_as_main(examples: [Example], word: Str, index: Int) {
  spec said = examples_of(examples, word)

  require 0 <= index < letter_count(word), every example in examples { example.is_aligned() }
  require said.size > 0

  claim index < main_example(said).sounds.size
    and unpruned(samples_of(examples), place_in(word, index)) == main_example(said).sounds[index]

  whole_word_is_heard(examples, word, index, "")
  whole_word_in_small(examples, word, index)
}

pub proof fn first_way_is_first_listed(said: [Example]) {
  require said.size > 0
  decreases said.size
  claim ways_in(said).size > 0 and ways_in(said)[0] == said[0]

  if said.size > 1 { first_way_is_first_listed(said[..said.size - 1]) }
}

// If each of `chosen` has its own match in `all`, of the same size, then they add up to no more.
pub proof fn part_sums_to_less<T: Exact, K: Exact>(
  chosen: [T],
  all: [T],
  key: fn(T) -> K,
  size: fn(T) -> Int,
) {
  require every j in 0..chosen.size {
    every i in 0..j { not identical(key(chosen[i]), key(chosen[j])) }
  }

  require every a in chosen {
    any b in all { identical(key(a), key(b)) and size(a) == size(b) }
  }

  require every it in all { size(it) >= 0 }
  decreases chosen.size

  claim chosen.sum(size) <= all.sum(size)

  if chosen.last() is some(last)
      and all.find_where(it => identical(key(last), key(it)) and size(last) == size(it))
        is some(at) {
    // The last one and its match are taken from both sides.
    sum_without(all, at, size)
    part_sums_to_less(chosen[..chosen.size - 1], all.without(at), key, size)
  }
}
