// Lemmas for pronouncer.stet.

part of pronouncer

// A context that overrules was added just as lookup will ask for it.
proof fn is_stored(voice: Pronouncer, place: Place) {
  claim if overrules(voice.samples, place) {
    place.width() <= voice.widest and any it in voice.entries.added {
      it.context.place() == place and it.hash == hash_of(place)
    }
  }
}

proof fn is_stored_as(voice: Pronouncer, context: Context) {
  claim if overrules(voice.samples, context.place()) {
    any it in voice.entries.added {
      it.context == context and it.hash == hash_of(context.place())
    }
  }

  prove every it in voice.entries.added {
    if it.context.place() == context.place() { it.context == context }
  } by {
    contexts.place_is_exact(it.context, context)
  }
}

proof fn corpus_has_sounds(corpus: Corpus, examples: [Example]) {
  require corpus.samples() == samples_of(examples),
    every example in examples { example.is_aligned() }
  claim corpus.has_sounds_of(examples)
  claim every example in examples { letter_count(example.word) == example.sounds.size }

  model.sounds_are_sampled(examples)
}

// If all the words' ways and the whole table fit, then so does any part of them.
proof fn is_within(examples: [Example], all: Listings, items: [Item], limit: Int) {
  spec samples = samples_of(examples)

  require all.sounds == sounds_in(samples), are_distinct(all.sounds)
  require all.are_all(examples), is_table_for(items, samples, all.sounds)
  require size_of(all.items) + packed_size(items) <= limit

  claim not is_too_large(examples, limit)

  prove every listings: Listings {
    if listings.sounds == all.sounds and listings.are_needed(examples) {
      size_of(listings.items) <= limit
        and not outgrows(samples, all.sounds, limit - size_of(listings.items))
    }
  } by {
    ways.all_words_are_largest(listings, all, examples)
    training.table_is_largest(items, samples, all.sounds, limit - size_of(listings.items))
  }
}

internal proof fn reads_as_unpruned(samples: [Sample], place: Place, reading: Reading) {
  require reading.is_right(samples, place)
  claim match reading {
    :known(evidence) => unpruned(samples, place) is some(sound) and evidence.sound == sound
    :unfamiliar(_) => unpruned(samples, place) is none
  }

  decided_at = if reading is :known(evidence) { evidence.context.place().width() } else { 0 }
  model.quiet_keeps_sound(samples, place, decided_at, place.width())
}

internal proof fn taught_word_gets_its_example(voice: Pronouncer, word: Str) {
  spec taught = example_for(voice.training_examples(), word)

  require examples_of(voice.training_examples(), small(word)).size > 0

  claim voice.pronounce(word).size == taught.sounds.size
  claim every i, reading in voice.pronounce(word) {
    reading is :known(it) and it.sound == taught.sounds[i]
  }

  prove voice.training_examples().has(taught) and small(taught.word) == small(word)
  prove every i, reading in voice.pronounce(word) {
    reading is :known(it) and it.sound == taught.sounds[i]
  } by {
    model.whole_word_is_as_main(voice.training_examples(), small(word), i)
    if own_sound(voice.training_examples(), word, i) is none {
      reads_as_unpruned(voice.training_letters(), place_in(small(word), i), reading)
    }
  }
}
