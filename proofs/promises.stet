// Lemmas for proved.stet. They're about the model, and not about how the table is built.

part of proved

proof fn samples_are_in_words(examples: [Example]) {
  decreases examples.size
  claim every it in samples_of(examples) { it.place.is_in_word() }

  if examples.last() is some(last) {
    samples_are_in_words(examples[..examples.size - 1])
    prove every i, it in samples_in(last) { it.place.is_in_word() } by {
      model.places_are_in_words(small(last.word), i)
    }
  }
}

// A context that some word has can only fit another as its context of that width.
proof fn fits_as_context(samples: [Sample], context: Place, place: Place) {
  require overrules(samples, context) or heard_in(samples, context).size > 0,
    place.is_in_word(),
    every it in samples { it.place.is_in_word() }
  claim context.fits(place) == context.is_context_of(place)
}

// A context has a sound exactly when some training letter is the same letter.
proof fn has_sound_if_seen(samples: [Sample], context: Place) {
  decreases context.width()
  claim (unpruned(samples, context) is not none)
    == any it in samples { it.place.letter() == context.letter() }

  model.heard_is_of_samples(samples, context)

  if context.width() > 1 {
    has_sound_if_seen(samples, context.narrowed(context.width() - 1))
  }
}

proof fn letters_are_sampled(examples: [Example], letter: Int) {
  require every example in examples { example.is_aligned() }
  decreases examples.size
  claim (any it in samples_of(examples) { it.place.letter() == letter })
    == any example in examples { utf8_chars(small(example.word)).has(letter) }

  if examples.last() is some(last) { letters_are_sampled(examples[..examples.size - 1], letter) }
}

proof fn own_sound_overrules(examples: [Example], word: Str, index: Int) {
  require 0 <= index < letter_count(word), every example in examples { example.is_aligned() }
  claim (own_sound(examples, word, index) is not none) == needs_own_entry(examples, word, index)

  said = examples_of(examples, small(word))
  spelling_is_among_word(examples, word)
  if said.size > 0 { model.whole_word_is_as_main(examples, small(word), index) }
}

// A capitonym's own entry is for a whole word that's heard, and has that context's counts.
proof fn own_entry_is_heard(examples: [Example], entry: Evidence, word: Str, index: Int) {
  spec heard = heard_in(samples_of(examples), entry.context.place())

  require entry.is_own(examples, word, index), every example in examples { example.is_aligned() }

  claim entry.seen == heard.size and entry.agreeing == heard.count_of(entry.sound)
  claim entry.agreeing >= 1 and entry.context.place().is_whole_word()

  model.whole_word_is_heard(examples, small(word), index, entry.sound)
}

proof fn heard_where_it_fits(samples: [Sample], context: Place) {
  require every it in samples { context.fits(it.place) == context.is_context_of(it.place) }
  decreases samples.size
  claim heard_in(samples, context)
    == samples.filter(it => context.fits(it.place)).map(it => it.sound)

  if samples.size > 0 { heard_where_it_fits(samples[..samples.size - 1], context) }
}

// A spelling's first example is also its first among its word's examples.
proof fn spelling_is_among_word(examples: [Example], word: Str) {
  decreases examples.size
  claim first_spelled(examples_of(examples, small(word)), word) == first_spelled(examples, word)

  if examples.last() is some(last) {
    earlier = examples[..examples.size - 1]
    spelling_is_among_word(earlier, word)
  }
}

// Whichever way leads, each is an example, no two sound alike, and each example sounds like one.
proof fn ways_for_cover(examples: [Example], word: Str) {
  spec said = examples_of(examples, small(word))
  spec ways = ways_for(examples, word)

  claim every way in ways { said.has(way) }
  claim every j in 0..ways.size {
    every i in 0..j { spoken(ways[i]) != spoken(ways[j]) }
  }

  claim every example in said {
    any way in ways { spoken(way) == spoken(example) }
  }

  claim if said.size > 0 { ways.size > 0 and ways[0] == example_for(examples, word) }

  model.ways_cover(said)
}
