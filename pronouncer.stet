// Suggests pronunciations for new words, from words whose letters are lined up with their sounds.
//
//     voice = Pronouncer.train([
//       Example { word: "cat", sounds: ["K", "AE", "T"] },
//       Example { word: "tab", sounds: ["T", "AE", "B"] },
//     ])
//     voice.sounds("bat")      // ["B", "AE", "T"]
//     voice.pronounce("bat")   // The same, with the evidence for each sound.
//     voice.suggest("bat", 5)  // That, and up to four other ways to say it.
//
// The public calls are all here, apart from `suggest`, which is in suggestions.stet.

pub module

must only panic explicitly

part lookup, own_entries, suggestions
part specs/pronouncer, specs/suggestions, proofs/pronouncer, proofs/suggestions

import ./alike { Effect, Runs, audible, effect_of, sound_alike }
import ./capitonyms { Capitonym, is_kept, verdicts_in }
import ./contexts { Spelling, hash_of }
import ./corpus { Corpus, is_first_misaligned, symbols_in }
import ./flat_table { Entry, FlatTable, Item, Verdict, packed_size }
import ./footprint { record_bytes, text_bytes }
import ./limits { max_packed_bytes }
import ./model {
  Place, Sample, are_distinct, count_alike, examples_of, heard_in, letter_count, overrules,
  place_in, samples_of, unpruned, ways_in, capitonym_in, own_sound, small, spoken, votes_for,
  example_for, sounds_in, ways_for,
}
import ./repeats
import ./training { is_table_for, outgrows, places_of }
import ./way_table { Way, WayTable, size_of }
import ./ways { Listings, are_numbers_of, are_ways }

pub type Context = contexts.Context
pub type Example = corpus.Example
pub type TrainingError = corpus.TrainingError

// A stored context, in small letters, and its sound. Of the `seen` letters in the examples that had
// this context, `agreeing` had this sound. An entry that has a `spelling` matches only that one, as
// where "Polish" was taught other sounds than "polish".
pub data Evidence { sound: Str, context: Context, agreeing: Int, seen: Int, spelling: Str? = none }

// What's suggested for one letter. It's unfamiliar if no example had it, as a capital or a small
// letter, and is then given as it was written.
pub type Reading = known(Evidence) | unfamiliar(Char)

pub data UnfamiliarLetter { letter: Char }

pub UnfamiliarLetter is Shown {
  fn text(self) -> Text { "no example has the letter '{@letter}'" }
}

// `samples` are the training letters. Only proofs keep them, or the examples.
pub type Pronouncer {
  entries: FlatTable,
  widest: Size,
  ways: WayTable,
  capitonyms: Map<Text, Capitonym>,
  sound_names: List<Text>,
  samples: ProofOnly<List<Sample>>,
  examples: ProofOnly<List<Example>>,
}
  claim @samples == samples_of(@examples) and every it in @examples { it.is_aligned() }
  claim Listings { items: @ways.added, sounds: @sound_names }.are_all(@examples)
  claim capitonyms.are_all(@capitonyms, @examples, @sound_names)
  claim is_table_for(@entries.added, @samples, @sound_names)
  claim every it in @entries.added { it.context.place().width() <= @widest }

// Learns from the examples, and keeps no reference to them. A capital from A to Z is read as its
// small letter. Each spelling gets its own first example. One that has none gets its word's main
// example, which is the first that has no capital, or the first if they all have one.
pub fn Pronouncer.train(examples: [Example]) -> Pronouncer fails TrainingError {
  spec are_aligned = every example in examples { example.is_aligned() }

  claim never panics
  claim terminates
  claim if succeeds {
    are_aligned and result.training_letters() == samples_of(examples)
  }

  claim if succeeds {
    result.training_examples() == examples and symbols_in(examples) < 1 << 32
  }

  claim if fails :misaligned(i, letters, sounds) {
    is_first_misaligned(examples, i, letters, sounds)
  }

  // This goes both ways, so `is_too_large` can't be true of anything that's accepted.
  claim (fails :too_large)
    == (are_aligned and (symbols_in(examples) >= 1 << 32 or is_too_large(examples, (1 << 32) - 1)))

  train_within(examples, max_packed_bytes)
}

// Returns a reading for each letter of the word, in order.
pub fn Pronouncer.pronounce(self, word: Str) -> List<Reading> {
  claim never panics
  claim terminates
  claim result.size == word.char_count() and result.size == letter_count(word)
  claim every i, reading in result {
    if own_sound(@training_examples(), word, i) is none {
      reading.is_right(@training_letters(), place_in(small(word), i))
    } else {
      reading is :known(it) and it.is_own(@training_examples(), word, i)
    }
  }

  claim every i, reading in result {
    if reading is :unfamiliar(letter) { Int(letter) == utf8_chars(word)[i] }
  }

  capitonym: read Capitonym? = @capitonyms.get(word)
  lowered = word.lower_ascii()
  spelling = Spelling(lowered)
  var readings = List<Reading>()
  readings.reserve_exact(spelling.symbol_count() - 2)
  for letter in word.chars {
    invariant readings.size <= letter_count(word)
      and utf8_chars(_rest) == utf8_chars(word)[readings.size..]

    // A capitonym's own entry is wider than any other.
    focus = readings.size + 1
    own = if capitonym is some(it) { @own_entry(word, it, spelling, focus) } else { none }
    readings.push(match own else @decide(spelling, focus) {
      some(evidence) => :known(evidence)
      none => :unfamiliar(letter)
    })
  }

  readings
}

// Returns just the sound of each letter, and fails at the first unfamiliar one.
pub fn Pronouncer.sounds(self, word: Str) -> List<Str> fails UnfamiliarLetter {
  spec readings = @pronounce(word)

  claim never panics
  claim terminates
  claim succeeds == every reading in readings { reading is :known(_) }
  claim if succeeds {
    result.size == readings.size
      and every i, reading in readings { reading is :known(it) and result[i] == it.sound }
  }

  claim if fails UnfamiliarLetter { letter } {
    readings.first_where(reading => reading is :unfamiliar(_)) is some(:unfamiliar(first))
      and first == letter
  }

  @pronounce(word).map(reading => match reading {
    :known(evidence) => evidence.sound
    :unfamiliar(letter) => fail UnfamiliarLetter { letter }
  })
}

// Lists all that's stored, in no particular order.
pub fn Pronouncer.stored(self) -> List<Evidence> {
  claim never panics
  claim terminates
  claim every it in result {
    if it.spelling is some(word) {
      it.is_own(@training_examples(), word, it.context.place().focus - 1)
    } else {
      it.is_true_of(@training_letters())
    }
  }

  claim every context: Place {
    if overrules(@training_letters(), context) {
      any it in result { it.context.place() == context and it.spelling is none }
    }
  }

  claim every word: Text {
    every index in 0..letter_count(word) {
      own_sound(@training_examples(), word, index) is none
        or any it in result { it.is_own(@training_examples(), word, index) }
    }
  }

  claim are_apart(result) and result.size == @entry_count()

  @shared_entries() + @all_own_entries()
}

// Says how many entries `stored` lists.
pub fn Pronouncer.entry_count(self) -> Size {
  Size.of(@entries.size + capitonyms.entry_count(@capitonyms))
    else panic("all of these entries are in memory")
}

// About how much memory it keeps: the table, the words' ways, the capitonyms and the sounds' text,
// with what it takes to hold each of those.
pub fn Pronouncer.byte_size(self) -> Int {
  var total = record_bytes + @sound_names.sum(name => text_bytes(name))
  total += @entries.byte_size() + @ways.byte_size() + capitonyms.byte_size(@capitonyms)
  Int.of(total) else panic("all of these bytes are in memory")
}

// The entries and the words' ways share one limit.
fn train_within(examples: [Example], byte_limit: u32) -> Pronouncer fails TrainingError {
  claim if fails :too_large {
    symbols_in(examples) >= 1 << 32 or is_too_large(examples, byte_limit)
  }

  claim if succeeds { not is_too_large(examples, byte_limit) }

  corpus = Corpus(examples)
  proof corpus_has_sounds(corpus, examples)
  repeated = repeats.find(examples)
  taught_ways = ways.learn(repeated, corpus, byte_limit, proof_only(examples))
  learned = training.learn(corpus, byte_limit - u32(taught_ways.byte_size()))
  spec all_ways = Listings { items: taught_ways.added, sounds: corpus.sounds }
  proof is_within(examples, all_ways, learned.entries.added, byte_limit)
  Pronouncer {
    entries: learned.entries,
    widest: learned.widest,
    ways: taught_ways,
    capitonyms: capitonyms.learn(repeated, corpus, proof_only(examples)),
    sound_names: corpus.sounds,
    samples: proof_only(corpus.samples()),
    examples: proof_only(examples),
  }
}
