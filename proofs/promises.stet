// Lemmas for proved.stet. They're about the model, and not about how the table is built.

part of proved

// Past the last context that overrules, the sound stays the same.
proof fn quiet_keeps_sound(samples: [Sample], place: Place, narrow: Int, wide: Int) {
  require 0 <= narrow <= wide <= place.width(), wide >= 1, place.is_quiet_above(samples, narrow)
  decreases wide
  claim unpruned(samples, place.narrowed(wide))
    == if narrow == 0 { none } else { unpruned(samples, place.narrowed(narrow)) }

  if wide > narrow {
    if wide > 1 { quiet_keeps_sound(samples, place, narrow, wide - 1) }
  }
}

proof fn reads_as_unpruned(samples: [Sample], place: Place, reading: Reading) {
  require reading.is_right(samples, place)
  claim match reading {
    :known(evidence) => unpruned(samples, place) is some(sound) and evidence.sound == sound
    :unfamiliar(_) => unpruned(samples, place) is none
  }

  decided_at = if reading is :known(evidence) { evidence.context.place().width() } else { 0 }
  quiet_keeps_sound(samples, place, decided_at, place.width())
}

proof fn samples_are_in_words(examples: [Example]) {
  decreases examples.size
  claim every it in samples_of(examples) { it.place.is_in_word() }

  if examples.last() is some(last) {
    samples_are_in_words(examples[..examples.size - 1])
    prove every i, it in samples_in(last) { it.place.is_in_word() } by {
      model.places_are_in_words(small(last.word), i)
    }
  }
}

// A context that some word has can only fit another as its context of that width.
proof fn fits_as_context(samples: [Sample], context: Place, place: Place) {
  require overrules(samples, context) or heard_in(samples, context).size > 0,
    place.is_in_word(),
    every it in samples { it.place.is_in_word() }
  claim context.fits(place) == context.is_context_of(place)
}

// A context has a sound exactly when some training letter is the same letter.
proof fn has_sound_if_seen(samples: [Sample], context: Place) {
  decreases context.width()
  claim (unpruned(samples, context) is not none)
    == any it in samples { it.place.letter() == context.letter() }

  model.heard_is_of_samples(samples, context)

  if context.width() > 1 {
    has_sound_if_seen(samples, context.narrowed(context.width() - 1))
  }
}

proof fn letters_are_sampled(examples: [Example], letter: Int) {
  require every example in examples { example.is_aligned() }
  decreases examples.size
  claim (any it in samples_of(examples) { it.place.letter() == letter })
    == any example in examples { utf8_chars(small(example.word)).has(letter) }

  if examples.last() is some(last) { letters_are_sampled(examples[..examples.size - 1], letter) }
}

proof fn heard_joins(a: [Sample], b: [Sample], context: Place) {
  decreases b.size
  claim heard_in(a + b, context) == heard_in(a, context) + heard_in(b, context)

  if b.size == 0 {} else { heard_joins(a, b[..b.size - 1], context) }
}

// The sample at `index`, if there is one, is the only one that has this context.
proof fn heard_once(samples: [Sample], context: Place, index: Int) {
  require every i, it in samples { context.is_context_of(it.place) == (i == index) }
  decreases samples.size
  claim heard_in(samples, context)
    == if 0 <= index < samples.size { [samples[index].sound] } else { [] }

  if samples.size > 0 { heard_once(samples[..samples.size - 1], context, index) }
}

// A whole word is only heard in the examples of that word.
proof fn whole_word_in_example(example: Example, word: Str, index: Int) {
  spec heard = heard_in(samples_in(example), place_in(word, index))

  require 0 <= index < letter_count(word), example.is_aligned()

  claim if small(example.word) == word {
    index < example.sounds.size and heard == [example.sounds[index]]
  } else {
    heard.size == 0
  }

  place = place_in(word, index)
  utf8_chars_size(example.word)
  model.is_own_context(place)
  prove every i, it in samples_in(example) {
    if place.is_context_of(it.place) { small(example.word) == word and i == index }
  } by {
    model.places_are_in_words(small(example.word), i)
    utf8_back(small(example.word), word)
  }

  heard_once(samples_in(example), place, if small(example.word) == word { index } else { -1 })
}

// What's heard in a whole word is what its examples have for that letter, in order.
proof fn whole_word_is_heard(examples: [Example], word: Str, index: Int, sound: Text) {
  spec said = examples_of(examples, word)
  spec heard = heard_in(samples_of(examples), place_in(word, index))

  require 0 <= index < letter_count(word), every example in examples { example.is_aligned() }
  decreases examples.size

  claim heard.size == said.size and heard.count_of(sound) == votes_for(said, index, sound)
  claim if said.size > 0 { said[0].sounds.get(index) == heard[0] }

  unfold samples_of(examples)
  if examples.last() is some(last) {
    earlier = examples[..examples.size - 1]
    prove examples == earlier + [last]
    whole_word_is_heard(earlier, word, index, sound)
    heard_joins(samples_of(earlier), samples_in(last), place_in(word, index))
    whole_word_in_example(last, word, index)
  }
}

proof fn whole_word_is_as_first_taught(examples: [Example], word: Str, index: Int) {
  spec said = examples_of(examples, word)

  require 0 <= index < letter_count(word), every example in examples { example.is_aligned() }
  require said.size > 0

  claim index < said[0].sounds.size
    and unpruned(samples_of(examples), place_in(word, index)) == said[0].sounds[index]

  whole_word_is_heard(examples, word, index, "")
}

proof fn own_sound_overrules(examples: [Example], word: Str, index: Int) {
  require 0 <= index < letter_count(word), every example in examples { example.is_aligned() }
  claim (own_sound(examples, word, index) is not none) == needs_own_entry(examples, word, index)

  said = examples_of(examples, small(word))
  utf8_chars_size(word)
  spelling_is_among_word(examples, word)
  prove every it in said { examples.has(it) }
  if said.size > 0 { whole_word_is_as_first_taught(examples, small(word), index) }
  prove if needs_own_entry(examples, word, index) { own_sound(examples, word, index) is not none }
  prove if own_sound(examples, word, index) is not none { needs_own_entry(examples, word, index) }
}

// A capitonym's own entry is for a whole word that's heard, and has that context's counts.
proof fn own_entry_is_heard(examples: [Example], entry: Evidence, word: Str, index: Int) {
  spec heard = heard_in(samples_of(examples), entry.context.place())

  require entry.is_own(examples, word, index), every example in examples { example.is_aligned() }

  claim entry.seen == heard.size and entry.agreeing == heard.count_of(entry.sound)
  claim entry.agreeing >= 1 and entry.context.place().is_whole_word()

  whole_word_is_heard(examples, small(word), index, entry.sound)
}

proof fn heard_where_it_fits(samples: [Sample], context: Place) {
  require every it in samples { context.fits(it.place) == context.is_context_of(it.place) }
  decreases samples.size
  claim heard_in(samples, context)
    == samples.filter(it => context.fits(it.place)).map(it => it.sound)

  if samples.size > 0 { heard_where_it_fits(samples[..samples.size - 1], context) }
}

// A spelling's first example is also its first among its word's examples.
proof fn spelling_is_among_word(examples: [Example], word: Str) {
  decreases examples.size
  claim first_spelled(examples_of(examples, small(word)), word) == first_spelled(examples, word)

  if examples.last() is some(last) {
    earlier = examples[..examples.size - 1]
    prove examples == earlier + [last]
    spelling_is_among_word(earlier, word)
  }
}

// Whichever way leads, each is an example, no two sound alike, and each example sounds like one.
proof fn ways_for_cover(examples: [Example], word: Str) {
  spec said = examples_of(examples, small(word))
  spec ways = ways_for(examples, word)

  claim every way in ways { said.has(way) }
  claim every j in 0..ways.size {
    every i in 0..j { spoken(ways[i]) != spoken(ways[j]) }
  }

  claim every example in said {
    any way in ways { spoken(way) == spoken(example) }
  }

  claim if said.size > 0 {
    ways.size > 0 and ways[0] == (capitonym_in(examples, word) else said[0])
  }

  model.ways_cover(said)
  if said.size > 0 { first_way_is_first_listed(said) }
}

proof fn first_way_is_first_listed(said: [Example]) {
  require said.size > 0
  decreases said.size
  claim ways_in(said).size > 0 and ways_in(said)[0] == said[0]

  if said.size > 1 { first_way_is_first_listed(said[..said.size - 1]) }
}

spec fn are_named(sounds: [LetterSound], names: [Text]) -> Bool {
  sounds.size == names.size
    and every i, sound in sounds { sound is :known(name) and name == names[i] }
}

proof fn audible_are_spoken(sounds: [LetterSound], names: [Text]) {
  require are_named(sounds, names)
  decreases sounds.size
  claim are_named(audible(sounds), names.filter(name => name != ""))

  if sounds.size > 0 {
    last = sounds.size - 1
    audible_are_spoken(sounds[..last], names[..last])
  }
}

proof fn ways_sound_as_taught(
  a: Suggestion,
  a_way: Example,
  b: Suggestion,
  b_way: Example,
  said: [Example],
) {
  require a.is_way(a_way, said), b.is_way(b_way, said)
  claim if sound_alike(a.sounds, b.sounds) { spoken(a_way) == spoken(b_way) }

  audible_are_spoken(a.sounds, a_way.sounds)
  audible_are_spoken(b.sounds, b_way.sounds)
}
