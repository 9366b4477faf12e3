// Suggests pronunciations for new words, from words whose letters are lined up with their sounds.
//
//     voice = Pronouncer.train([
//       Example { word: "cat", sounds: ["K", "AE", "T"] },
//       Example { word: "tab", sounds: ["T", "AE", "B"] },
//     ])
//     voice.sounds("bat")      // ["B", "AE", "T"]
//     voice.pronounce("bat")   // The same, with the evidence for each sound.

pub module

import ./contexts { Spelling }
import ./corpus { Corpus }
import ./flat_table { FlatTable, Verdict }
import ./training

pub type Context = contexts.Context
pub type Example = corpus.Example
pub type TrainingError = corpus.TrainingError

// A stored context and its sound. Of the `seen` letters in the examples that had this context,
// `agreeing` had this sound.
pub data Evidence { sound: Str, context: Context, agreeing: Int, seen: Int }

// What's suggested for one letter. It's unfamiliar if it was in none of the examples.
pub type Reading = known(Evidence) | unfamiliar(Char)

pub data UnfamiliarLetter { letter: Char }

pub UnfamiliarLetter is Shown {
  fn text(self) -> Text { "no example has the letter '{@letter}'" }
}

pub type Pronouncer { entries: FlatTable, widest: Size, sound_names: List<Text> }

// Learns from the examples, and keeps no reference to them. A word that's given several
// pronunciations gets the first.
pub fn Pronouncer.train(examples: [Example]) -> Pronouncer fails TrainingError {
  words = Corpus(examples)
  learned = training.learn(words)
  Pronouncer { entries: learned.entries, widest: learned.widest, sound_names: words.sounds }
}

// Returns a reading for each letter of the word, in order.
pub fn Pronouncer.pronounce(self, word: Str) -> List<Reading> {
  claim result.size == word.char_count()

  spelling = Spelling(word)
  var readings = List<Reading>()
  readings.reserve_exact(spelling.symbol_count() - 2)
  for letter in word.chars {
    readings.push(match @decide(spelling, readings.size + 1) {
      some(evidence) => :known(evidence)
      none => :unfamiliar(letter)
    })
  }

  readings
}

// Returns just the sound of each letter, and fails at the first unfamiliar one.
pub fn Pronouncer.sounds(self, word: Str) -> List<Str> fails UnfamiliarLetter {
  @pronounce(word).map(reading => match reading {
    :known(evidence) => evidence.sound
    :unfamiliar(letter) => fail UnfamiliarLetter { letter }
  })
}

// Finds the widest stored context of a letter. Pruning leaves gaps among the widths, so a miss says
// nothing about the others. Each letter that was seen is stored by itself, at width 1.
inline fn Pronouncer.decide(self, spelling: Spelling, focus: Size) -> Evidence? {
  for width in reverse 1..min(@widest, spelling.symbol_count()) + 1 {
    hash = spelling.hash_code(focus, width)
    if not @entries.may_have(hash) { continue }
    context = spelling.context(focus, width)
    if @entries.get(context, hash) is some(verdict) { return @evidence(context, verdict) }
  }

  none
}

fn Pronouncer.evidence(self, context: Context, verdict: Verdict) -> Evidence {
  Evidence {
    sound: @sound_names[verdict.sound],
    context,
    agreeing: verdict.agreeing,
    seen: verdict.seen,
  }
}

// Lists all that's stored, in no particular order.
pub fn Pronouncer.stored(self) -> List<Evidence> {
  @entries.list().map(((context, verdict)) => @evidence(context, verdict))
}

pub fn Pronouncer.entry_count(self) -> Size { @entries.size }

// The bytes of the table and of the sounds' text, without the allocator's overhead.
pub fn Pronouncer.byte_size(self) -> Int {
  @entries.byte_size() + @sound_names.sum(name => name.size)
}
