// The promises of SPEC.md, and the rules of NOTES.md, for any examples and any word. Each is about
// what the package's own calls return. The words that they use are defined in model.stet.

part proofs/promises

import ./alike { LetterSound, audible, sound_alike }
import ./contexts
import ./corpus { Example }
import ./model {
  Place, Sample, are_distinct, examples_of, heard_in, letter_count, narrower_sound, overrules,
  place_in, samples_in, samples_of, spoken, unpruned, ways_in,
}
import ./pronouncer { Evidence, Pronouncer, Reading, Suggestion, are_read_as }

// Rule 1. A word comes back as it was first taught. So one that has a single pronunciation comes
// back exactly, however often it was supplied.
pub proof fn taught_words_come_back(examples: [Example], index: Int) {
  spec taught = examples[index]

  require 0 <= index < examples.size
  require every earlier in examples[..index] {
    earlier.word != taught.word or earlier.sounds == taught.sounds
  }

  claim if Pronouncer.train(examples) returns voice {
    voice.sounds(taught.word).size == taught.sounds.size
      and every i, sound in voice.sounds(taught.word) { sound == taught.sounds[i] }
  }

  if Pronouncer.train(examples) returns voice {
    prove every i, reading in voice.pronounce(taught.word) {
      reading is :known(it) and it.sound == taught.sounds[i]
    } by {
      whole_word_is_as_taught(examples, index, i)
      reads_as_unpruned(samples_of(examples), place_in(taught.word, i), reading)
    }
  }
}

// Rule 2. A letter's evidence is one of the stored entries, its context is in the word, and every
// other entry that fits there is narrower. If the letter is flagged, no entry fits.
pub proof fn widest_match_decides(examples: [Example], word: Str, index: Int) {
  spec place = place_in(word, index)

  require 0 <= index < letter_count(word)

  claim if Pronouncer.train(examples) returns voice {
    match voice.pronounce(word)[index] {
      :known(evidence) => voice.stored().has(evidence)
        and evidence.context.place().fits(place)
        and every other in voice.stored() {
          if other.context.place().fits(place) {
            other == evidence or other.context.width() < evidence.context.width()
          }
        }
      :unfamiliar(_) => every other in voice.stored() { not other.context.place().fits(place) }
    }
  }

  if Pronouncer.train(examples) returns voice {
    samples_are_in_words(examples)
    reading = voice.pronounce(word)[index]
    prove every other in voice.stored() {
      other.context.place().fits(place) == other.context.place().is_context_of(place)
    } by {
      fits_as_context(samples_of(examples), other.context.place(), place)
    }

    if reading is :known(evidence) {
      prove every other in voice.stored() {
        if other.context.place() == evidence.context.place() { other == evidence }
      } by {
        contexts.place_is_exact(other.context, evidence.context)
      }
    }
  }
}

// Rule 3. Each letter of any word, taught or new, gets the sound that a table of every context
// would give it.
pub proof fn pruning_changes_no_sound(examples: [Example], word: Str, index: Int) {
  spec expected = unpruned(samples_of(examples), place_in(word, index))

  require 0 <= index < letter_count(word)

  claim if Pronouncer.train(examples) returns voice {
    match voice.pronounce(word)[index] {
      :known(evidence) => expected is some(sound) and evidence.sound == sound
      :unfamiliar(_) => expected is none
    }
  }

  if Pronouncer.train(examples) returns voice {
    reads_as_unpruned(samples_of(examples), place_in(word, index), voice.pronounce(word)[index])
  }
}

// Rule 4. A letter is flagged, as itself, exactly when it's in none of the examples.
pub proof fn just_unfamiliar_letters_are_flagged(examples: [Example], word: Str, index: Int) {
  spec letter = utf8_chars(word)[index]
  spec is_familiar = any example in examples { utf8_chars(example.word).has(letter) }

  require 0 <= index < letter_count(word)

  claim if Pronouncer.train(examples) returns voice {
    match voice.pronounce(word)[index] {
      :known(_) => is_familiar
      :unfamiliar(flagged) => not is_familiar and Int(flagged) == letter
    }
  }

  if Pronouncer.train(examples) returns voice {
    reads_as_unpruned(samples_of(examples), place_in(word, index), voice.pronounce(word)[index])
    has_sound_if_seen(samples_of(examples), place_in(word, index))
    letters_are_sampled(examples, letter)
  }
}

// Rule 5. A context is stored exactly when its sound differs from the next narrower one's, and then
// only once.
pub proof fn just_overruling_contexts_are_stored(examples: [Example], context: Place) {
  spec samples = samples_of(examples)
  spec differs = unpruned(samples, context) != narrower_sound(samples, context)

  claim if Pronouncer.train(examples) returns voice {
    differs == (any it in voice.stored() { it.context.place() == context })
      and are_distinct(voice.stored().map(it => it.context))
  }
}

// Rule 6. An entry's counts are those of the training letters that its context fits. At least one
// of them had its sound, so no sound is made up. Only a whole word's can have been outvoted.
pub proof fn evidence_is_true(examples: [Example], evidence: Evidence, other: Text) {
  spec context = evidence.context.place()
  spec heard = samples_of(examples).filter(it => context.fits(it.place)).map(it => it.sound)

  claim if Pronouncer.train(examples) returns voice and voice.stored().has(evidence) {
    evidence.seen == heard.size
      and evidence.agreeing == heard.count(sound => sound == evidence.sound)
      and evidence.agreeing >= 1
      and (context.is_whole_word() or heard.count_of(other) <= evidence.agreeing)
  }

  if Pronouncer.train(examples) returns voice and voice.stored().has(evidence) {
    samples = samples_of(examples)
    samples_are_in_words(examples)
    prove every it in samples { context.fits(it.place) == context.is_context_of(it.place) } by {
      fits_as_context(samples, context, it.place)
    }

    heard_where_it_fits(samples, context)
    model.overruling_was_voted(samples, context, other)
  }
}

// Rule 7. The first suggestion has the sounds and the flags that `pronounce` gives.
pub proof fn first_suggestion_is_the_answer(examples: [Example], word: Str, limit: Int) {
  require limit > 0

  claim if Pronouncer.train(examples) returns voice {
    voice.suggest(word, limit).size > 0
      and are_read_as(voice.suggest(word, limit)[0].sounds, voice.pronounce(word))
  }

  if Pronouncer.train(examples) returns voice and ways_in(examples_of(examples, word)).size > 1 {
    first = first_example(examples, word)
    first_way_is_first_listed(examples_of(examples, word))
    taught_words_come_back(examples, first)
    prove voice.suggest(word, limit)[0].is_way(examples[first], examples_of(examples, word))
  }
}

// Rule 7. Asking for fewer gives the start of the longer list, and as much of it as was asked for.
pub proof fn asking_for_more_only_adds(voice: Pronouncer, word: Str, fewer: Int, more: Int) {
  require fewer <= more

  claim if voice.suggest(word, fewer) returns short and voice.suggest(word, more) returns long {
    short.size == min(max(fewer, 0), long.size) and every i, it in short { it == long[i] }
  }
}

// Rule 8. If two of a word's examples don't sound alike, each suggestion is one of its examples,
// whole and truly counted. Unless the list is full, each of its examples sounds like one of those.
pub proof fn taught_ways_are_never_blended(examples: [Example], word: Str, limit: Int) {
  spec said = examples_of(examples, word)

  require any a in said {
    any b in said { spoken(a) != spoken(b) }
  }

  claim if Pronouncer.train(examples) returns voice {
    every it in voice.suggest(word, limit) {
      any way in said { it.is_way(way, said) }
    }
  }

  claim if Pronouncer.train(examples) returns voice and voice.suggest(word, limit).size < limit {
    every example in said {
      any way in said {
        spoken(way) == spoken(example)
          and any it in voice.suggest(word, limit) { it.is_way(way, said) }
      }
    }
  }

  model.ways_cover(said)
  prove ways_in(said).size > 1
  if Pronouncer.train(examples) returns voice {
    prove every i, it in voice.suggest(word, limit) {
      it.is_way(ways_in(said)[i], said) and said.has(ways_in(said)[i])
    }
  }
}

// Rule 9. A guess changes one letter of the first suggestion, to the sound of its evidence. That
// context is stored and is there in the word, and its counts are those of the letters that it fits.
pub proof fn guesses_are_true(examples: [Example], word: Str, limit: Int, rank: Int) {
  claim if Pronouncer.train(examples) returns voice
      and voice.suggest(word, limit).get(rank) is some(it)
      and it.kind is :guess(guess) {
    best = voice.suggest(word, limit)[0].sounds
    context = guess.evidence.context.place()
    heard = samples_of(examples).filter(each => context.fits(each.place)).map(each => each.sound)
    guess.index < best.size
      and best.size == letter_count(word)
      and it.sounds == best.with_item_at(guess.index, :known(guess.evidence.sound))
      and it.sounds != best
      and context.fits(place_in(word, guess.index))
      and (any stored in voice.stored() { stored.context.place() == context })
      and guess.evidence.seen == heard.size
      and guess.evidence.agreeing == heard.count_of(guess.evidence.sound)
      and guess.evidence.agreeing >= 1
  }

  if Pronouncer.train(examples) returns voice
      and voice.suggest(word, limit).get(rank) is some(it)
      and it.kind is :guess(guess) {
    samples = samples_of(examples)
    context = guess.evidence.context.place()
    prove guess.is_rival(voice.suggest(word, limit)[0].sounds, samples, word)
    unfold guess.evidence.is_heard_at(samples, place_in(word, guess.index))
    samples_are_in_words(examples)
    prove every each in samples {
      context.fits(each.place) == context.is_context_of(each.place)
    } by {
      fits_as_context(samples, context, each.place)
    }

    heard_where_it_fits(samples, context)
    model.places_are_in_words(word, guess.index)
    fits_as_context(samples, context, place_in(word, guess.index))
  }
}

// Rule 9. No two suggestions sound alike, of whatever kind.
pub proof fn no_two_sound_alike(voice: Pronouncer, word: Str, limit: Int, i: Int, j: Int) {
  spec said = examples_of(voice.lessons(), word)

  claim if voice.suggest(word, limit) returns all and 0 <= i < j < all.size {
    not sound_alike(all[i].sounds, all[j].sounds)
  }

  if voice.suggest(word, limit) returns all and 0 <= i < j < all.size and ways_in(said).size > 1 {
    model.ways_cover(said)
    ways_sound_as_taught(all[i], ways_in(said)[i], all[j], ways_in(said)[j], said)
  }
}
