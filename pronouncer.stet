// Suggests pronunciations for new words, from words whose letters are lined up with their sounds.
//
//     voice = Pronouncer.train([
//       Example { word: "cat", sounds: ["K", "AE", "T"] },
//       Example { word: "tab", sounds: ["T", "AE", "B"] },
//     ])
//     voice.sounds("bat")      // ["B", "AE", "T"]
//     voice.pronounce("bat")   // The same, with the evidence for each sound.
//     voice.suggest("bat", 5)  // That, and up to four other ways to say it.

pub module

must only panic explicitly

part suggestions, proofs/pronouncer, proofs/suggestions

import ./alike { Effect, Runs, effect_of, sound_alike }
import ./capitonyms { Capitonym }
import ./contexts { Spelling, hash_of }
import ./corpus { Corpus, is_first_misaligned, symbols_in }
import ./flat_table { FlatTable, Item, Poll, Verdict, max_entry_bytes }
import ./model {
  Place, Sample, are_distinct, count_alike, examples_of, heard_in, letter_count, overrules,
  place_in, samples_of, unpruned, ways_in,
}
import ./training { is_table_for, outgrows, places_of }
import ./way_table { Way, WayTable, size_of }
import ./ways { Listings, are_ways }

pub type Context = contexts.Context
pub type Example = corpus.Example
pub type TrainingError = corpus.TrainingError

// A stored context, in small letters, and its sound. Of the `seen` letters in the examples that had
// this context, `agreeing` had this sound. An entry that has a `spelling` matches only that one, as
// where "polish" was taught other sounds than "Polish".
pub data Evidence { sound: Str, context: Context, agreeing: Int, seen: Int, spelling: Str? = none }

// What's suggested for one letter. It's unfamiliar if no example had it, as a capital or a small
// letter, and is then given as it was written.
pub type Reading = known(Evidence) | unfamiliar(Char)

pub data UnfamiliarLetter { letter: Char }

pub UnfamiliarLetter is Shown {
  fn text(self) -> Text { "no example has the letter '{@letter}'" }
}

// `samples` are the training letters. Only proofs keep them, or the examples.
pub type Pronouncer {
  entries: FlatTable,
  widest: Size,
  ways: WayTable,
  capitonyms: Map<Text, Capitonym>,
  sound_names: List<Text>,
  samples: ProofOnly<List<Sample>>,
  examples: ProofOnly<List<Example>>,
}
  claim Listings { items: @ways.added, sounds: @sound_names }.are_all(@examples)
  claim is_table_for(@entries.added, @samples, @sound_names)
  claim every it in @entries.added { it.context.place().width() <= @widest }

internal spec fn Pronouncer.taught(self) -> [Sample] { @samples }

internal spec fn Pronouncer.lessons(self) -> [Example] { @examples }

// What has to be stored takes more than `limit` bytes: some words' ways, and then some entries.
internal spec fn is_too_large(examples: [Example], limit: Int) -> Bool {
  any words: Listings {
    words.are_needed(examples)
      and (size_of(words.items) > limit
        or outgrows(samples_of(examples), limit - size_of(words.items)))
  }
}

// Its context overrules a narrower one, and it has that context's sound and true counts.
internal spec fn Evidence.is_true_of(self, samples: [Sample]) -> Bool {
  heard = heard_in(samples, @context.place())
  overrules(samples, @context.place())
    and unpruned(samples, @context.place()) is some(sound)
    and @sound == sound
    and @agreeing == heard.count_of(sound)
    and @seen == heard.size
}

// It's true, and is for the widest of the letter's contexts that overrules.
internal spec fn Evidence.decides(self, samples: [Sample], place: Place) -> Bool {
  @is_true_of(samples)
    and @context.place().is_context_of(place)
    and place.is_quiet_above(samples, @context.place().width())
}

internal spec fn Reading.is_right(self, samples: [Sample], place: Place) -> Bool {
  match self {
    :known(evidence) => evidence.decides(samples, place)
    :unfamiliar(letter) => Int(letter) == place.letter() and place.is_quiet_above(samples, 0)
  }
}

// Learns from the examples, and keeps no reference to them. A capital from A to Z is read as its
// small letter. A word that's given several pronunciations gets the first, except in a spelling
// that was given just one.
pub fn Pronouncer.train(examples: [Example]) -> Pronouncer fails TrainingError {
  spec are_aligned = every example in examples { example.is_aligned() }

  claim never panics
  claim terminates
  claim if succeeds { are_aligned and result.taught() == samples_of(examples) }
  claim if succeeds {
    result.lessons() == examples and symbols_in(examples) < 1 << 32
  }

  claim if fails :misaligned(i, letters, sounds) {
    is_first_misaligned(examples, i, letters, sounds)
  }

  claim if fails :too_large {
    are_aligned and (symbols_in(examples) >= 1 << 32 or is_too_large(examples, (1 << 32) - 1))
  }

  train_within(examples, max_entry_bytes)
}

// The entries and the words' ways share one limit.
fn train_within(examples: [Example], byte_limit: u32) -> Pronouncer fails TrainingError {
  claim if fails :too_large {
    symbols_in(examples) >= 1 << 32 or is_too_large(examples, byte_limit)
  }

  words = Corpus(examples)
  proof corpus_has_sounds(words, examples)
  repeated = ways.repeated_words(examples)
  taught_ways = ways.learn(repeated, words.sounds, byte_limit, proof_only(examples))
  learned = training.learn(words, byte_limit - u32(taught_ways.byte_size()))
  Pronouncer {
    entries: learned.entries,
    widest: learned.widest,
    ways: taught_ways,
    capitonyms: capitonyms.learn(repeated, ways.numbered(words.sounds)),
    sound_names: words.sounds,
    samples: proof_only(words.samples()),
    examples: proof_only(examples),
  }
}

// Returns a reading for each letter of the word, in order.
pub fn Pronouncer.pronounce(self, word: Str) -> List<Reading> {
  claim never panics
  claim terminates
  claim result.size == word.char_count() and result.size == letter_count(word)
  claim every i, reading in result { reading.is_right(@taught(), place_in(word, i)) }

  small = word.lower_ascii()
  spelling = Spelling(small)
  var readings = List<Reading>()
  readings.reserve_exact(spelling.symbol_count() - 2)
  for letter in word.chars {
    invariant readings.size <= letter_count(word)
      and utf8_chars(_rest) == utf8_chars(word)[readings.size..]

    readings.push(match @decide(spelling, readings.size + 1) {
      some(evidence) => :known(evidence)
      none => :unfamiliar(letter)
    })
  }

  // A capitonym's own entries are wider than any other.
  if @capitonyms.get(word) is some(capitonym) {
    for index, entry in @own_entries(word, capitonym) {
      if entry is some(evidence) { readings[index] = :known(evidence) }
    }
  }

  readings
}

// Returns just the sound of each letter, and fails at the first unfamiliar one.
pub fn Pronouncer.sounds(self, word: Str) -> List<Str> fails UnfamiliarLetter {
  spec readings = @pronounce(word)

  claim never panics
  claim terminates
  claim succeeds == every reading in readings { reading is :known(_) }
  claim if succeeds {
    result.size == readings.size
      and every i, reading in readings { reading is :known(it) and result[i] == it.sound }
  }

  claim if fails UnfamiliarLetter { letter } {
    readings.first_where(reading => reading is :unfamiliar(_)) is some(:unfamiliar(first))
      and first == letter
  }

  @pronounce(word).map(reading => match reading {
    :known(evidence) => evidence.sound
    :unfamiliar(letter) => fail UnfamiliarLetter { letter }
  })
}

// Finds the widest stored context of a letter. Pruning leaves gaps among the widths, so a miss says
// nothing about the others. Each letter that was seen is stored by itself, at width 1.
inline fn Pronouncer.decide(self, spelling: Spelling, focus: Size) -> Evidence? {
  spec place = place_in(spelling.word, focus - 1)

  from self
  proved require 1 <= focus <= letter_count(spelling.word)
  claim if result is some(evidence) {
    evidence.decides(@samples, place)
  } else {
    place.is_quiet_above(@samples, 0)
  }

  prove every width in @widest + 1..place.width() + 1 {
    not overrules(@samples, place.narrowed(width))
  } by {
    is_stored(self, place.narrowed(width))
  }

  for width in reverse 1..min(@widest, spelling.symbol_count()) + 1 {
    invariant place.is_quiet_above(@samples, width - 1)

    hash = spelling.hash_code(focus, width)
    if not @entries.may_have(hash) { continue }
    context = spelling.context(focus, width)
    proof is_stored_as(self, context)
    if @entries.get(context, hash) is some((stored, verdict)) { return @evidence(stored, verdict) }
  }

  none
}

// The entry that the capitonym has for each of its letters, if any.
fn Pronouncer.own_entries(self, spelling: Str, capitonym: Capitonym) -> List<Evidence?> {
  word = Spelling(capitonym.word)
  List.filled_by(capitonym.verdicts.size, index => {
    verdict = try capitonym.verdicts[index]
    Evidence { ..@evidence(word.context(index + 1, word.symbol_count()), verdict), spelling }
  })
}

fn Pronouncer.evidence(self, context: Context, verdict: Verdict) -> Evidence {
  proved require verdict.sound < @sound_names.size

  Evidence {
    sound: @sound_names[verdict.sound],
    context,
    agreeing: verdict.agreeing,
    seen: verdict.seen,
  }
}

// Lists all that's stored, in no particular order.
pub fn Pronouncer.stored(self) -> List<Evidence> {
  claim never panics
  claim terminates
  claim every it in result { it.is_true_of(@taught()) }
  claim every context: Place {
    if overrules(@taught(), context) {
      any it in result { it.context.place() == context }
    }
  }

  claim every j in 0..result.size {
    every i in 0..j { result[i].context != result[j].context }
  }

  spec listed = @entries.listed()
  proof listed_are_distinct(@entries.added, listed)
  prove every it in listed { @entries.added.has(it) }
  prove every context: Place {
    if overrules(@samples, context) {
      any it in listed { it.context.place() == context }
    }
  } by {
    is_stored(self, context)
  }

  var all = @entries.list().map(((context, verdict)) => @evidence(context, verdict))
  for spelling, capitonym in @capitonyms {
    for entry in @own_entries(spelling, capitonym) {
      if entry is some(evidence) { all.push(evidence) }
    }
  }

  all
}

pub fn Pronouncer.entry_count(self) -> Size {
  claim result == @stored().size

  var count = @entries.size
  for _, capitonym in @capitonyms { count += capitonym.verdicts.count(it => it is not none) }
  count
}

// The bytes of the table, the words' ways, the capitonyms and the sounds' text, without the
// allocator's overhead.
pub fn Pronouncer.byte_size(self) -> Int {
  var total = @sound_names.sum(name => i128(name.size)) + @entries.byte_size() + @ways.byte_size()
  for spelling, capitonym in @capitonyms { total += spelling.size + capitonym.byte_size() }
  Int.of(total) else panic("all of these bytes are in memory")
}
