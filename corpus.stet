// Checks the training words, and lays them out as rows of numbers for training to sort.

// A word, with one sound for each of its letters. A letter is a Unicode code point, and a sound is
// any text. By convention a silent letter has "", and one like the x of "box" has "K S".
pub data Example { word: Text, sounds: List<Text> }

pub type TrainingError = misaligned(index: Int, letter_count: Int, sound_count: Int) | too_large

pub TrainingError is Shown {
  fn text(self) -> Text {
    match self {
      :misaligned(index, letter_count, sound_count) => {
        letters = letter_count.with_noun("letter", "letters")
        "the example at index {index} has {letters} but {sound_count.with_noun("sound", "sounds")}"
      }
      :too_large =>
        "a table is limited to 2^32 training letters and word edges, and 4 GiB of entries"
    }
  }
}

// Any other symbol is one more than its letter's index in the alphabet.
pub const edge: u32 = 0

// One letter of one example. It's at `symbols[at]`, and has the sound `sounds[sound]`.
pub data Occurrence { at: u32, sound: u32 }

// `symbols` has the words in order, with an edge before the first and after each.
pub data Corpus {
  symbols: List<u32>,
  occurrences: List<Occurrence>,
  alphabet: List<Char>,
  sounds: List<Text>,
}

// An occurrence's position is a u32, so that's all the symbols that a corpus can have.
const max_symbols: u32 = 0xffff_ffff

pub spec fn Example.is_aligned(self) -> Bool { @word.char_count() == @sounds.size }

// The letters of all the words, and the edges around and between them.
pub spec fn symbols_in(examples: [Example]) -> Int {
  examples.sum(example => example.sounds.size) + examples.size + 1
}

// The error names the first example that has the wrong number of sounds, and gives its counts.
pub spec fn is_first_misaligned(
  examples: [Example],
  index: Int,
  letters: Int,
  sounds: Int,
) -> Bool {
  0 <= index < examples.size
    and (every i in 0..index { examples[i].is_aligned() })
    and letters == examples[index].word.char_count()
    and sounds == examples[index].sounds.size
    and letters != sounds
}

pub fn Corpus.new(examples: [Example], limit: u32 = max_symbols) -> Corpus fails TrainingError {
  spec are_aligned = every example in examples { example.is_aligned() }

  claim succeeds == (are_aligned and symbols_in(examples) <= limit)
  claim if fails :too_large { are_aligned }
  claim if fails :misaligned(i, letters, sounds) {
    is_first_misaligned(examples, i, letters, sounds)
  }

  letter_count = count_letters(examples)
  symbol_count = letter_count + examples.size + 1
  if symbol_count > limit { fail :too_large }

  var symbols: List<u32> = [edge], occurrences = List<Occurrence>()
  symbols.reserve_exact(symbol_count - 1)
  occurrences.reserve_exact(letter_count)
  var letter_ids = Map<Char, u32>(), sound_ids = Map<Text, u32>()
  for example in examples {
    var index = 0
    for letter in example.word.chars {
      sound = sound_ids.get_or_insert(example.sounds[index], u32(sound_ids.size))
      occurrences.push(Occurrence { at: u32(symbols.size), sound })
      symbols.push(letter_ids.get_or_insert(letter, u32(letter_ids.size + 1)))
      index += 1
    }

    symbols.push(edge)
  }

  Corpus { symbols, occurrences, alphabet: letter_ids.keys(), sounds: sound_ids.keys() }
}

fn count_letters(examples: [Example]) -> Int fails TrainingError {
  claim succeeds == examples.all(example => example.word.char_count() == example.sounds.size)
  claim if succeeds { result == examples.sum(example => example.sounds.size) }
  claim never fails :too_large
  claim if fails :misaligned(i, letters, sounds) {
    is_first_misaligned(examples, i, letters, sounds)
  }

  var total = 0
  for index, example in examples {
    letter_count = example.word.char_count()
    if letter_count != example.sounds.size {
      fail :misaligned(index, letter_count, example.sounds.size)
    }

    total += letter_count
  }

  total
}
