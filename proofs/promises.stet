// Lemmas for proved.stet. They're about the model, and not about how the table is built.

part of proved

// Past the last context that overrules, the sound stays the same.
proof fn quiet_keeps_sound(samples: [Sample], place: Place, narrow: Int, wide: Int) {
  require 0 <= narrow <= wide <= place.width(), wide >= 1, place.is_quiet_above(samples, narrow)
  decreases wide
  claim unpruned(samples, place.narrowed(wide))
    == if narrow == 0 { none } else { unpruned(samples, place.narrowed(narrow)) }

  if wide > narrow {
    if wide > 1 { quiet_keeps_sound(samples, place, narrow, wide - 1) }
  }
}

proof fn reads_as_unpruned(samples: [Sample], place: Place, reading: Reading) {
  require reading.is_right(samples, place)
  claim match reading {
    :known(evidence) => unpruned(samples, place) is some(sound) and evidence.sound == sound
    :unfamiliar(_) => unpruned(samples, place) is none
  }

  decided_at = if reading is :known(evidence) { evidence.context.place().width() } else { 0 }
  quiet_keeps_sound(samples, place, decided_at, place.width())
}

proof fn samples_are_in_words(examples: [Example]) {
  decreases examples.size
  claim every it in samples_of(examples) { it.place.is_in_word() }

  if examples.last() is some(last) {
    samples_are_in_words(examples[..examples.size - 1])
    prove every i, it in samples_in(last) { it.place.is_in_word() } by {
      model.places_are_in_words(last.word, i)
    }
  }
}

// A context that some word has can only fit another as its context of that width.
proof fn fits_as_context(samples: [Sample], context: Place, place: Place) {
  require overrules(samples, context),
    place.is_in_word(),
    every it in samples { it.place.is_in_word() }
  claim context.fits(place) == context.is_context_of(place)

  model.overruling_is_heard(samples, context)
}

// A context has a sound exactly when some training letter is the same letter.
proof fn has_sound_if_seen(samples: [Sample], context: Place) {
  decreases context.width()
  claim (unpruned(samples, context) is not none)
    == any it in samples { it.place.letter() == context.letter() }

  model.heard_is_of_samples(samples, context)

  if context.width() > 1 {
    has_sound_if_seen(samples, context.narrowed(context.width() - 1))
  }
}

proof fn letters_are_sampled(examples: [Example], letter: Int) {
  require every example in examples { example.is_aligned() }
  decreases examples.size
  claim (any it in samples_of(examples) { it.place.letter() == letter })
    == any example in examples { utf8_chars(example.word).has(letter) }

  unfold samples_of(examples)
  if examples.last() is some(last) {
    letters_are_sampled(examples[..examples.size - 1], letter)
    utf8_chars_size(last.word)
  }
}

proof fn heard_joins(a: [Sample], b: [Sample], context: Place) {
  decreases b.size
  claim heard_in(a + b, context) == heard_in(a, context) + heard_in(b, context)

  if b.size == 0 {} else { heard_joins(a, b[..b.size - 1], context) }
}

// A whole word is only heard in the examples of that word.
proof fn whole_word_in_example(example: Example, word: Str, index: Int) {
  spec heard = heard_in(samples_in(example), place_in(word, index))

  require 0 <= index < letter_count(word), example.is_aligned()

  claim if example.word == word {
    heard.size > 0 and index < example.sounds.size and heard[0] == example.sounds[index]
  } else {
    heard.size == 0
  }

  place = place_in(word, index)
  model.heard_is_of_samples(samples_in(example), place)
  prove every i, it in samples_in(example) {
    if place.is_context_of(it.place) { example.word == word and i == index }
  } by {
    model.places_are_in_words(example.word, i)
    model.whole_word_is_widest(it.place, place.width())
    utf8_back(example.word, word)
  }
}

proof fn first_heard(examples: [Example], count: Int, taught: Int, index: Int) {
  spec word = examples[taught].word
  spec sounds = examples[taught].sounds
  spec heard = heard_in(samples_of(examples[..count]), place_in(word, index))

  require 0 <= taught < examples.size, 0 <= count <= examples.size
  require 0 <= index < letter_count(word), index < sounds.size
  require every example in examples { example.is_aligned() }
  require every i in 0..taught { examples[i].word != word or examples[i].sounds == sounds }
  decreases count

  claim if heard.size > 0 { heard[0] == sounds[index] } else { count <= taught }

  if count == 0 {} else {
    first_heard(examples, count - 1, taught, index)
    heard_joins(
      samples_of(examples[..count - 1]),
      samples_in(examples[count - 1]),
      place_in(word, index),
    )
    whole_word_in_example(examples[count - 1], word, index)
  }
}

proof fn whole_word_is_as_taught(examples: [Example], taught: Int, index: Int) {
  spec word = examples[taught].word
  spec sounds = examples[taught].sounds

  require 0 <= taught < examples.size, 0 <= index < letter_count(word), index < sounds.size
  require every example in examples { example.is_aligned() }
  require every i in 0..taught { examples[i].word != word or examples[i].sounds == sounds }

  claim unpruned(samples_of(examples), place_in(word, index)) == sounds[index]

  first_heard(examples, examples.size, taught, index)
}

proof fn heard_where_it_fits(samples: [Sample], context: Place) {
  require every it in samples { context.fits(it.place) == context.is_context_of(it.place) }
  decreases samples.size
  claim heard_in(samples, context)
    == samples.filter(it => context.fits(it.place)).map(it => it.sound)

  if samples.size > 0 { heard_where_it_fits(samples[..samples.size - 1], context) }
}

// The index of a word's first example.
spec fn first_example(examples: [Example], word: Str) -> Int {
  opaque

  require examples_of(examples, word).size > 0
  decreases examples.size
  claim 0 <= result < examples.size and examples[result] == examples_of(examples, word)[0]
  claim examples[result].word == word and every i in 0..result { examples[i].word != word }

  prove examples == [examples[0]] + examples[1..]

  if examples[0].word == word { 0 } else { 1 + first_example(examples[1..], word) }
}

proof fn first_way_is_first_listed(said: [Example]) {
  require said.size > 0
  decreases said.size
  claim ways_in(said).size > 0 and ways_in(said)[0] == said[0]

  if said.size > 1 { first_way_is_first_listed(said[..said.size - 1]) }
}

spec fn are_named(sounds: [LetterSound], names: [Text]) -> Bool {
  sounds.size == names.size
    and every i, sound in sounds { sound is :known(name) and name == names[i] }
}

proof fn audible_are_spoken(sounds: [LetterSound], names: [Text]) {
  require are_named(sounds, names)
  decreases sounds.size
  claim are_named(audible(sounds), names.filter(name => name != ""))

  if sounds.size > 0 {
    last = sounds.size - 1
    audible_are_spoken(sounds[..last], names[..last])
  }
}

proof fn ways_sound_as_taught(
  a: Suggestion,
  a_way: Example,
  b: Suggestion,
  b_way: Example,
  said: [Example],
) {
  require a.is_way(a_way, said), b.is_way(b_way, said)
  claim if sound_alike(a.sounds, b.sounds) { spoken(a_way) == spoken(b_way) }

  audible_are_spoken(a.sounds, a_way.sounds)
  audible_are_spoken(b.sounds, b_way.sounds)
}
