// Lemmas for model.stet.

part of model

pub proof fn letters_are_not_edges(word: [u8]) {
  decreases word.size
  claim every symbol in utf8_chars(word) { 0 <= symbol < word_edge }

  if word.size > 0 and utf8_whole(word, 0) { letters_are_not_edges(word[utf8_width(word[0])..]) }
}

// Lowering a word's bytes lowers its letters, since a longer character has no ASCII byte.
proof fn lowers_each_letter(word: [u8], lowered: [u8]) {
  require is_utf8(word), is_utf8(lowered), lowered.size == word.size
  require every i, byte in word { lowered[i] == byte.lower_ascii() }
  decreases word.size
  claim letter_count(lowered) == letter_count(word)
  claim every i, letter in utf8_chars(word) { utf8_chars(lowered)[i] == small_letter(letter) }

  if word.size > 0 {
    width = utf8_width(word[0])
    lowers_each_letter(word[width..], lowered[width..])
  }
}

pub proof fn places_are_in_words(word: [u8], index: Int) {
  require 0 <= index < letter_count(word)
  claim place_in(word, index).is_in_word()

  letters_are_not_edges(word)
}

pub proof fn narrows_twice(place: Place, wide: Int, narrow: Int) {
  require 1 <= narrow <= wide <= place.width()
  claim place.narrowed(wide).narrowed(narrow) == place.narrowed(narrow)
}

pub proof fn is_own_context(place: Place) { claim place.narrowed(place.width()) == place }

pub proof fn heard_is_of_samples(samples: [Sample], context: Place) {
  spec heard = heard_in(samples, context)

  decreases samples.size

  claim every it in samples {
    if context.is_context_of(it.place) { heard.has(it.sound) }
  }

  claim every sound in heard {
    any it in samples { context.is_context_of(it.place) and it.sound == sound }
  }

  if samples.size > 0 { heard_is_of_samples(samples[..samples.size - 1], context) }
}

pub proof fn overruling_is_heard(samples: [Sample], context: Place) {
  require overrules(samples, context)
  claim any it in samples { context.is_context_of(it.place) }

  unfold overrules(samples, context)
}

// Once all of a context's letters have its sound, so does every wider context.
pub proof fn unanimous_stays(samples: [Sample], context: Place, sound: Text, wider: Place) {
  require unpruned(samples, context) == sound, context.is_context_of(wider)
  require every each in heard_in(samples, context) { each == sound }
  decreases wider.width()
  claim unpruned(samples, wider) == sound
  claim wider.width() == context.width() or not overrules(samples, wider)

  if wider.width() > context.width() {
    unanimous_stays(samples, context, sound, wider.narrowed(wider.width() - 1))
    heard_is_of_samples(samples, context)
    heard_is_of_samples(samples, wider)
    prove every it in samples {
      if wider.is_context_of(it.place) { it.sound == sound }
    }
  }
}

// Each way is an example, no two sound alike, and each example sounds like one of them.
pub proof fn ways_cover(examples: [Example]) {
  spec ways = ways_in(examples)

  decreases examples.size

  claim every way in ways { examples.has(way) }
  claim every j in 0..ways.size {
    every i in 0..j { spoken(ways[i]) != spoken(ways[j]) }
  }

  claim every example in examples {
    any way in ways { spoken(way) == spoken(example) }
  }

  if examples.size > 0 { ways_cover(examples[..examples.size - 1]) }
}

pub proof fn sounds_are_sampled(examples: [Example]) {
  require every example in examples { example.is_aligned() }
  decreases examples.size
  claim every example in examples {
    every sound in example.sounds {
      any it in samples_of(examples) { it.sound == sound }
    }
  }

  if examples.last() is some(last) { sounds_are_sampled(examples[..examples.size - 1]) }
}

// Only a word's widest context has both of its edges.
pub proof fn whole_word_is_widest(place: Place, width: Int) {
  require place.is_in_word(), 1 <= width <= place.width()
  claim place.narrowed(width).is_whole_word() == (width == place.width())
}

pub proof fn overruling_was_voted(samples: [Sample], context: Place, other: Text) {
  spec heard = heard_in(samples, context)

  require overrules(samples, context)

  claim unpruned(samples, context) is some(sound)
    and heard.count_of(sound) >= 1
    and (context.is_whole_word() or heard.count_of(other) <= heard.count_of(sound))
}
