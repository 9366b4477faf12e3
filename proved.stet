// The promises of SPEC.md, and the rules of NOTES.md, for any examples and any word. Each is about
// what the package's own calls return. The words that they use are defined in model.stet.

part proofs/promises

import ./alike { LetterSound, audible, sound_alike }
import ./contexts
import ./corpus { Example }
import ./model {
  Place, Sample, examples_of, heard_in, letter_count, narrower_sound, overrules, place_in,
  samples_in, samples_of, spoken, unpruned, ways_in, capitonym_in, own_sound, small, small_letter,
  example_for, first_spelled, has_capital, main_example, sound_for, votes_for, ways_for,
}
import ./pronouncer { Evidence, Pronouncer, Reading, Suggestion, are_apart, are_read_as }

// Rule 1. A spelling comes back exactly as it was first taught, whatever else was taught.
pub proof fn taught_words_come_back(examples: [Example], index: Int) {
  spec taught = examples[index]

  require 0 <= index < examples.size
  require every earlier in examples[..index] { earlier.word != taught.word }

  claim if Pronouncer.train(examples) returns voice {
    voice.sounds(taught.word).size == taught.sounds.size
      and every i, sound in voice.sounds(taught.word) { sound == taught.sounds[i] }
  }

  spelling_is_among_word(examples, taught.word)
  just_capitonyms_are_told_apart(examples, taught.word)
}

// A spelling that wasn't taught gets its word's main example, if the word has any.
pub proof fn untaught_spellings_get_the_main_example(examples: [Example], word: Str) {
  spec said = examples_of(examples, small(word))

  require said.size > 0, every it in examples { it.word != word }

  claim if Pronouncer.train(examples) returns voice {
    voice.sounds(word).size == main_example(said).sounds.size
      and every i, sound in voice.sounds(word) { sound == main_example(said).sounds[i] }
  }

  just_capitonyms_are_told_apart(examples, word)
}

// A word that was taught gets the sounds of its main example, in any spelling but a capitonym.
pub proof fn just_capitonyms_are_told_apart(examples: [Example], word: Str) {
  spec said = examples_of(examples, small(word))
  spec taught = capitonym_in(examples, word) else main_example(said)

  require said.size > 0

  claim if Pronouncer.train(examples) returns voice {
    voice.pronounce(word).size == taught.sounds.size and every i, reading in voice.pronounce(word) {
      reading is :known(it) and it.sound == taught.sounds[i]
    }
  }

  if Pronouncer.train(examples) returns voice {
    pronouncer.taught_word_gets_its_example(voice, word)
  }
}

// The entry's context is there around this letter, and it isn't for some other spelling.
spec fn matches(entry: Evidence, word: Str, index: Int) -> Bool {
  require 0 <= index < letter_count(word)

  entry.context.place().fits(place_in(small(word), index))
    and (entry.spelling is none or entry.spelling == word)
}

// An entry for one spelling is a step wider than its context.
spec fn width_of(entry: Evidence) -> Int {
  entry.context.place().width() + Int(entry.spelling is not none)
}

// Rule 2. A letter's evidence is one of the stored entries, its context is in the word, and every
// other entry that matches there is narrower. If the letter is flagged, no entry matches.
pub proof fn widest_match_decides(examples: [Example], word: Str, index: Int) {
  require 0 <= index < letter_count(word)

  claim if Pronouncer.train(examples) returns voice {
    match voice.pronounce(word)[index] {
      :known(evidence) => voice.stored().has(evidence)
        and matches(evidence, word, index)
        and every other in voice.stored() {
          if matches(other, word, index) {
            other == evidence or width_of(other) < width_of(evidence)
          }
        }
      :unfamiliar(_) => every other in voice.stored() { not matches(other, word, index) }
    }
  }

  if Pronouncer.train(examples) returns voice {
    place = place_in(small(word), index)
    samples_are_in_words(examples)
    model.places_are_in_words(small(word), index)
    reading = voice.pronounce(word)[index]
    prove every other in voice.stored() {
      if other.spelling is none {
        other.context.place().fits(place) == other.context.place().is_context_of(place)
      }
    } by {
      if other.spelling is none {
        fits_as_context(samples_of(examples), other.context.place(), place)
      }
    }

    prove every other in voice.stored() {
      if other.spelling is not none and matches(other, word, index) {
        other.is_own(examples, word, index)
      }
    }

    if reading is :known(evidence) {
      prove every other in voice.stored() {
        if other.context.place() == evidence.context.place()
            and other.spelling == evidence.spelling {
          other == evidence
        }
      } by {
        if other.context.place() == evidence.context.place() {
          contexts.place_is_exact(other.context, evidence.context)
        }
      }
    }
  }
}

// Rule 1. Each letter of any word, taught or new, gets the sound that a table of every context
// would give it.
pub proof fn pruning_changes_no_sound(examples: [Example], word: Str, index: Int) {
  spec expected = sound_for(examples, word, index)

  require 0 <= index < letter_count(word)

  claim if Pronouncer.train(examples) returns voice {
    match voice.pronounce(word)[index] {
      :known(evidence) => expected is some(sound) and evidence.sound == sound
      :unfamiliar(_) => expected is none
    }
  }

  if Pronouncer.train(examples) returns voice and own_sound(examples, word, index) is none {
    pronouncer.reads_as_unpruned(
      samples_of(examples),
      place_in(small(word), index),
      voice.pronounce(word)[index],
    )
  }
}

// Rule 3. A letter is flagged, as it was written, exactly when no example has it in either form.
pub proof fn just_unfamiliar_letters_are_flagged(examples: [Example], word: Str, index: Int) {
  spec letter = utf8_chars(word)[index]
  spec is_familiar = any example in examples {
    any other in utf8_chars(example.word) { small_letter(other) == small_letter(letter) }
  }

  require 0 <= index < letter_count(word)

  claim if Pronouncer.train(examples) returns voice {
    match voice.pronounce(word)[index] {
      :known(_) => is_familiar
      :unfamiliar(flagged) => not is_familiar and Int(flagged) == letter
    }
  }

  if Pronouncer.train(examples) returns _ {
    pruning_changes_no_sound(examples, word, index)
    if own_sound(examples, word, index) is not none {
      model.whole_word_is_as_main(examples, small(word), index)
    }

    has_sound_if_seen(samples_of(examples), place_in(small(word), index))
    letters_are_sampled(examples, small_letter(utf8_chars(word)[index]))
    prove every example in examples {
      utf8_chars(small(example.word)).has(small_letter(utf8_chars(word)[index]))
        == any other in utf8_chars(example.word) {
          small_letter(other) == small_letter(utf8_chars(word)[index])
        }
    }
  }
}

// Rule 4. A context is stored exactly when its sound differs from the next narrower one's, and then
// only once.
pub proof fn just_overruling_contexts_are_stored(examples: [Example], context: Place) {
  spec samples = samples_of(examples)
  spec differs = unpruned(samples, context) != narrower_sound(samples, context)

  claim if Pronouncer.train(examples) returns voice {
    differs == (any it in voice.stored() { it.context.place() == context and it.spelling is none })
      and are_apart(voice.stored())
  }
}

// The spelling was taught, and its whole word in small letters would give this letter another sound
// than its first example has.
spec fn needs_own_entry(examples: [Example], word: Str, index: Int) -> Bool {
  opaque

  require 0 <= index < letter_count(word)

  first_spelled(examples, word) is some(own)
    and own.sounds.get(index) != unpruned(samples_of(examples), place_in(small(word), index))
}

// Rule 4. A spelling has an entry for a letter exactly when it needs one to come back as taught.
pub proof fn just_overruling_spellings_are_stored(examples: [Example], word: Str, index: Int) {
  spec place = place_in(small(word), index)

  require 0 <= index < letter_count(word)

  claim if Pronouncer.train(examples) returns voice {
    needs_own_entry(examples, word, index)
      == any it in voice.stored() { it.context.place() == place and it.spelling == word }
  }

  if Pronouncer.train(examples) returns voice {
    own_sound_overrules(examples, word, index)
    prove (own_sound(examples, word, index) is not none) == any it in voice.stored() {
      it.context.place() == place_in(small(word), index) and it.spelling == word
    }
  }
}

// Rule 5. An entry's counts are those of the training letters that its context fits. At least one
// of them had its sound, so no sound is made up. Only a whole word's can have been outvoted.
pub proof fn evidence_is_true(examples: [Example], evidence: Evidence, other: Text) {
  spec context = evidence.context.place()
  spec heard = samples_of(examples).filter(it => context.fits(it.place)).map(it => it.sound)

  claim if Pronouncer.train(examples) returns voice and voice.stored().has(evidence) {
    evidence.seen == heard.size
      and evidence.agreeing == heard.count(sound => sound == evidence.sound)
      and evidence.agreeing >= 1
      and (context.is_whole_word() or heard.count_of(other) <= evidence.agreeing)
  }

  if Pronouncer.train(examples) returns voice and voice.stored().has(evidence) {
    samples = samples_of(examples)
    samples_are_in_words(examples)
    if evidence.spelling is some(word) {
      own_entry_is_heard(examples, evidence, word, context.focus - 1)
    } else {
      model.overruling_was_voted(samples, context, other)
    }

    prove every it in samples { context.fits(it.place) == context.is_context_of(it.place) } by {
      fits_as_context(samples, context, it.place)
    }

    heard_where_it_fits(samples, context)
  }
}

// Rule 6. The first suggestion has the sounds and the flags that `pronounce` gives.
pub proof fn first_suggestion_is_the_answer(examples: [Example], word: Str, limit: Int) {
  require limit > 0

  claim if Pronouncer.train(examples) returns voice {
    voice.suggest(word, limit).size > 0
      and are_read_as(voice.suggest(word, limit)[0].sounds, voice.pronounce(word))
  }

  if Pronouncer.train(examples) returns voice and ways_for(examples, word).size > 1 {
    ways_for_cover(examples, word)
    just_capitonyms_are_told_apart(examples, word)
    prove voice.suggest(word, limit)[0]
      .is_way(ways_for(examples, word)[0], examples_of(examples, small(word)))
  }
}

// Rule 6. Asking for fewer gives the start of the longer list, and as much of it as was asked for.
pub proof fn asking_for_more_only_adds(voice: Pronouncer, word: Str, fewer: Int, more: Int) {
  require fewer <= more

  claim if voice.suggest(word, fewer) returns short and voice.suggest(word, more) returns long {
    short.size == min(max(fewer, 0), long.size) and every i, it in short { it == long[i] }
  }
}

// Rule 7. If two of a word's examples don't sound alike, each suggestion is one of its examples,
// whole and truly counted. Unless the list is full, each of its examples sounds like one of those.
pub proof fn taught_ways_are_never_blended(examples: [Example], word: Str, limit: Int) {
  spec said = examples_of(examples, small(word))

  require any a in said {
    any b in said { spoken(a) != spoken(b) }
  }

  claim if Pronouncer.train(examples) returns voice {
    every it in voice.suggest(word, limit) {
      any way in said { it.is_way(way, said) }
    }
  }

  claim if Pronouncer.train(examples) returns voice and voice.suggest(word, limit).size < limit {
    every example in said {
      any way in said {
        spoken(way) == spoken(example)
          and any it in voice.suggest(word, limit) { it.is_way(way, said) }
      }
    }
  }

  ways = ways_for(examples, word)
  ways_for_cover(examples, word)
  prove ways.size > 1
  if Pronouncer.train(examples) returns voice {
    prove every i, it in voice.suggest(word, limit) {
      it.is_way(ways[i], said) and said.has(ways[i])
    }
  }
}

// Rule 5. A guess changes one letter of the first suggestion, to the sound of its evidence. That
// context is stored and is there in the word, and its counts are those of the letters that it fits.
pub proof fn guesses_are_true(examples: [Example], word: Str, limit: Int, rank: Int) {
  claim if Pronouncer.train(examples) returns voice
      and voice.suggest(word, limit).get(rank) is some(it)
      and it.kind is :guess(guess) {
    best = voice.suggest(word, limit)[0].sounds
    context = guess.evidence.context.place()
    heard = samples_of(examples).filter(each => context.fits(each.place)).map(each => each.sound)
    guess.index < best.size
      and best.size == letter_count(word)
      and it.sounds == best.with_item_at(guess.index, :known(guess.evidence.sound))
      and it.sounds != best
      and context.fits(place_in(small(word), guess.index))
      and (any stored in voice.stored() {
        stored.context.place() == context and stored.spelling is none
      })
      and guess.evidence.seen == heard.size
      and guess.evidence.agreeing == heard.count_of(guess.evidence.sound)
      and guess.evidence.agreeing >= 1
  }

  if Pronouncer.train(examples) returns voice
      and voice.suggest(word, limit).get(rank) is some(it)
      and it.kind is :guess(guess) {
    samples = samples_of(examples)
    context = guess.evidence.context.place()
    prove guess.is_rival(voice.suggest(word, limit)[0].sounds, samples, word)
    unfold guess.evidence.is_heard_at(samples, place_in(small(word), guess.index))
    samples_are_in_words(examples)
    prove every each in samples {
      context.fits(each.place) == context.is_context_of(each.place)
    } by {
      fits_as_context(samples, context, each.place)
    }

    heard_where_it_fits(samples, context)
    model.places_are_in_words(small(word), guess.index)
    fits_as_context(samples, context, place_in(small(word), guess.index))
  }
}

// Rule 8. No two suggestions sound alike, of whatever kind.
pub proof fn no_two_sound_alike(voice: Pronouncer, word: Str, limit: Int, i: Int, j: Int) {
  spec ways = ways_for(voice.training_examples(), word)

  claim if voice.suggest(word, limit) returns all and 0 <= i < j < all.size {
    not sound_alike(all[i].sounds, all[j].sounds)
  }

  if voice.suggest(word, limit) returns all and 0 <= i < j < all.size and ways.size > 1 {
    ways_for_cover(voice.training_examples(), word)
    pronouncer.named_sound_as_taught(all[i].sounds, ways[i], all[j].sounds, ways[j])
  }
}

// Rule 9. Two spellings of a word, neither of which was taught, get the same sounds, by the same
// evidence, and have the same letters flagged.
pub proof fn capitals_change_no_new_word(examples: [Example], a: Str, b: Str, index: Int) {
  require small(a) == small(b), 0 <= index < letter_count(a)
  require every it in examples { it.word != a and it.word != b }

  claim if Pronouncer.train(examples) returns voice {
    match voice.pronounce(a)[index] {
      :known(evidence) => voice.pronounce(b)[index] == :known(evidence)
      :unfamiliar(_) => voice.pronounce(b)[index] is :unfamiliar(_)
    }
  }

  if Pronouncer.train(examples) returns voice {
    prove own_sound(examples, a, index) is none and own_sound(examples, b, index) is none
    if voice.pronounce(a)[index] is :known(x) and voice.pronounce(b)[index] is :known(y) {
      contexts.place_is_exact(x.context, y.context)
    }
  }
}

// Without capitals, every word is read as it's written, and none is a capitonym. So the claims
// above then say what they would if letters were compared exactly.
pub proof fn small_letters_are_read_exactly(examples: [Example], word: Str) {
  require not has_capital(word), every it in examples { not has_capital(it.word) }

  claim small(word) == word and every it in examples { small(it.word) == it.word }
  claim every spelling: Text { capitonym_in(examples, spelling) is none }
  claim if Pronouncer.train(examples) returns voice {
    every it in voice.stored() { it.spelling is none }
  }
}
