// Checks the training words, and lays them out as rows of numbers for training to sort.

part proofs/corpus

import ./limits { max_symbols }
import ./model {
  Place, Sample, are_distinct, has_capital, place_in, row_of, samples_in, samples_of, small,
  sounds_in, word_edge,
}

// A word, with one sound for each of its letters. A letter is a Unicode code point, and a sound is
// any text. By convention a silent letter has "", and one like the x of "box" has "K S".
pub data Example { word: Text, sounds: List<Text> }

internal fn Example.is_capitalized(self) -> Bool {
  claim result == has_capital(@word)

  @word.bytes.any(byte => byte is 'A'..='Z')
}

pub type TrainingError = misaligned(index: Int, letter_count: Int, sound_count: Int) | too_large

pub TrainingError is Shown {
  fn text(self) -> Text {
    match self {
      :misaligned(index, letter_count, sound_count) => {
        letters = letter_count.with_noun("letter", "letters")
        "the example at index {index} has {letters} but {sound_count.with_noun("sound", "sounds")}"
      }
      :too_large =>
        "a table is limited to 2^32 training letters and word edges, and 4 GiB of entries"
    }
  }
}

// A word edge's number in the corpus. A letter's is one more than its index in the alphabet.
pub const edge_id: u32 = 0

// One letter of one example. It's at `symbols[at]`, and has the sound `sounds[sound]`.
pub data Occurrence { at: u32, sound: u32, sample: ProofOnly<Sample> }

// `symbols` has the words in order and in small letters, with an edge before the first and after
// each. `text` is the same in the model's symbols. `in_capitalized` says, for each symbol, whether
// its example had a capital anywhere, which is what `repeats.main_index` goes by.
pub type Corpus {
  pub readonly symbols: List<u32>,
  pub readonly in_capitalized: List<Bool>,
  pub readonly occurrences: List<Occurrence>,
  pub readonly alphabet: List<Char>,
  pub readonly sounds: List<Text>,
  sound_ids: Map<Text, u32>,
  pub readonly text: ProofOnly<List<Int>>,
}
  claim @occurrences.size < @symbols.size <= max_symbols and @text.size == @symbols.size
  claim are_distinct(@alphabet) and are_distinct(@sounds) and @sounds.size <= @occurrences.size
  claim every i, symbol in @symbols {
    symbol <= @alphabet.size and @text[i] == meaning(symbol, @alphabet)
  }
  claim every it in @occurrences {
    @sounds.get(it.sound) == it.sample.sound and is_at(@text, it.sample.place, it.at)
  }
  claim every it in @occurrences { @in_capitalized.get(it.at) == it.sample.in_capitalized }
  claim every sound in @sounds { @sound_ids.has(sound) }
  claim every sound, id in @sound_ids { @sounds.get(id) == sound }

// The number that stands for this sound in every table.
pub inline fn Corpus.sound_id(self, sound: Str) -> u32 {
  proved require @sounds.has(sound)
  claim result < @sounds.size and @sounds[result] == sound

  @sound_ids.get(sound) else never
}

// Each sound of these examples has a number.
pub spec fn Corpus.has_sounds_of(self, examples: [Example]) -> Bool {
  every example in examples {
    every sound in example.sounds { @sounds.has(sound) }
  }
}

pub spec fn meaning(symbol: u32, alphabet: [Char]) -> Int {
  require symbol <= alphabet.size

  if symbol == edge_id { word_edge } else { Int(alphabet[symbol - 1]) }
}

// The text has this letter at `at`, and the rest of its word around it.
pub spec fn is_at(text: [Int], place: Place, at: Int) -> Bool {
  opaque

  start = at - place.focus
  place.is_in_word()
    and 0 <= start
    and start + place.width() <= text.size
    and text[start..start + place.width()] == place.symbols
}

pub spec fn Corpus.samples(self) -> [Sample] { samples_at(@occurrences) }

pub spec fn samples_at(occurrences: [Occurrence]) -> [Sample] { occurrences.map(it => it.sample) }

pub spec fn Example.is_aligned(self) -> Bool { @word.char_count() == @sounds.size }

// The letters of all the words, and the edges around and between them.
pub spec fn symbols_in(examples: [Example]) -> Int {
  examples.sum(example => example.sounds.size) + examples.size + 1
}

// The error names the first example that has the wrong number of sounds, and gives its counts.
pub spec fn is_first_misaligned(
  examples: [Example],
  index: Int,
  letters: Int,
  sounds: Int,
) -> Bool {
  0 <= index < examples.size
    and (every i in 0..index { examples[i].is_aligned() })
    and letters == examples[index].word.char_count()
    and sounds == examples[index].sounds.size
    and letters != sounds
}

pub fn Corpus.new(examples: [Example], limit: u32 = max_symbols) -> Corpus fails TrainingError {
  spec are_aligned = every example in examples { example.is_aligned() }

  claim succeeds == (are_aligned and symbols_in(examples) <= limit)
  claim if succeeds { result.samples() == samples_of(examples) }
  claim if succeeds { result.sounds == sounds_in(samples_of(examples)) }
  claim if fails :too_large { are_aligned }
  claim if fails :misaligned(i, letters, sounds) {
    is_first_misaligned(examples, i, letters, sounds)
  }

  letter_count = count_letters(examples)
  symbol_count = letter_count + examples.size + 1
  if symbol_count > limit { fail :too_large }

  var layout = Layout {}
  layout.symbols.reserve_exact(Int(symbol_count) - 1)
  layout.in_capitalized.reserve_exact(Int(symbol_count) - 1)
  layout.occurrences.reserve_exact(Int(letter_count))
  for done, example in examples {
    invariant layout.is_valid(layout.text) and layout.text.size == layout.symbols.size
    invariant layout.text[layout.text.size - 1] == word_edge
    invariant layout.symbols.size == symbols_in(examples[..done])
    invariant samples_at(layout.occurrences) == samples_of(examples[..done])
    invariant layout.sound_ids.keys() == sounds_in(samples_at(layout.occurrences))

    proof one_more_example(examples, done)
    layout.add(example)
  }

  prove examples[..examples.size] == examples
  Corpus {
    symbols: take layout.symbols,
    in_capitalized: take layout.in_capitalized,
    occurrences: take layout.occurrences,
    alphabet: layout.letter_ids.keys(),
    sounds: layout.sound_ids.keys(),
    sound_ids: take layout.sound_ids,
    text: layout.text,
  }
}

// A corpus that's being built.
type Layout {
  symbols: List<u32> = [edge_id],
  in_capitalized: List<Bool> = [false],
  occurrences: List<Occurrence> = [],
  letter_ids: Map<Char, u32> = Map(),
  sound_ids: Map<Text, u32> = Map(),
  text: ProofOnly<List<Int>> = proof_only([word_edge]),
}

inline fn Layout.add(edit self, example: Example) {
  proved require @is_valid(@text) and @text.size == @symbols.size
  proved require @text[@text.size - 1] == word_edge
  proved require @sound_ids.keys() == sounds_in(samples_at(@occurrences))
  proved require example.is_aligned() and @symbols.size + example.sounds.size < max_symbols
  claim @is_valid(@text) and @text.size == @symbols.size and @text[@text.size - 1] == word_edge
  claim @symbols.size == old @symbols.size + example.sounds.size + 1
  claim samples_at(@occurrences) == samples_at(old @occurrences) + samples_in(example)
  claim @sound_ids.keys() == sounds_in(samples_at(@occurrences))

  spec written = utf8_chars(example.word)
  spec letters = utf8_chars(small(example.word))
  spec samples = samples_in(example)
  spec start = @symbols.size
  proof appends_word(@text, small(example.word))
  spec text = @text + letters + [word_edge]

  @in_capitalized.grow_by(example.sounds.size + 1, example.is_capitalized())
  var index = 0
  for letter in example.word.chars {
    invariant 0 <= index <= letters.size and utf8_chars(_rest) == written[index..]
    invariant @is_valid(text) and @symbols.size == start + index
    invariant @sound_ids.keys() == sounds_in(samples_at(@occurrences))

    prove index < letters.size and text[@symbols.size] == Int(letter.lower_ascii())
    spec earlier = samples_at(@occurrences)
    proof one_more_sound(earlier, samples[index])

    // Nearly every sound has been met before, and `get` finds those sooner than `get_or_insert`.
    name = example.sounds[index]
    sound = @sound_ids.get(name) else @sound_ids.get_or_insert(name, u32(@sound_ids.size))
    @occurrences.push(Occurrence {
      at: u32(@symbols.size),
      sound,
      sample: proof_only(samples[index]),
    })

    prove samples_at(@occurrences) == earlier + [samples[index]]
    @symbols.push(@letter_ids.get_or_insert(letter.lower_ascii(), u32(@letter_ids.size + 1)))
    index += 1
  }

  @symbols.push(edge_id)
  @text = proof_only(text)
}

// The total is an i128, which no list of examples can overflow.
fn count_letters(examples: [Example]) -> i128 fails TrainingError {
  claim succeeds == examples.all(example => example.word.char_count() == example.sounds.size)
  claim if succeeds { result == examples.sum(example => example.sounds.size) }
  claim if succeeds { 0 <= result <= examples.size << 56 }
  claim never fails :too_large
  claim if fails :misaligned(i, letters, sounds) {
    is_first_misaligned(examples, i, letters, sounds)
  }

  var total: i128 = 0
  for index, example in examples {
    letter_count = example.word.char_count()
    if letter_count != example.sounds.size {
      fail :misaligned(index, letter_count, example.sounds.size)
    }

    total += letter_count
  }

  total
}
