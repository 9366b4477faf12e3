// Tries each rule in NOTES.md on generated dictionaries.

import pronouncer { Context, Evidence, Example, Pronouncer }
import random
import ./plain { Entry, Offer, Plain, small }

// With so few letters and sounds, contexts overlap, votes tie and words repeat.
table Letter | spelled: Str {
  a          | "a"
  b          | "b"
  accented   | "é"
  nul        | "\u{0}"
  emoji      | "🙂"
  sharp      | "#"
  bracket    | "["
  capital_a  | "A"
  capital_b  | "B"
  foreign    | "É"
}

table Sound | said: Str {
  silent    | ""
  short     | "AE"
  double    | "K S"
}

fn word_of(letters: [Letter]) -> Text { letters.first_items(12).map(it => it.spelled).join("") }

fn example_of(pairs: [(Letter, Sound)]) -> Example {
  Example {
    word: word_of(pairs.map(pair => pair.0)),
    sounds: pairs.first_items(12).map(pair => "{pair.1.said}"),
  }
}

fn entry_of(it: Evidence) -> Entry {
  Entry {
    context: "{it.context}",
    sound: it.sound,
    agreeing: it.agreeing,
    seen: it.seen,
    spelling: it.spelling.map(spelling => "{spelling}"),
  }
}

fn sounds_of(voice: Pronouncer, word: Str) -> List<Text?> {
  voice.pronounce(word).map(reading => {
    if reading is :known(evidence) { some("{evidence.sound}") } else { none }
  })
}

fn offers_of(voice: Pronouncer, word: Str, limit: Int) -> List<Offer> {
  voice.suggest(word, limit).map(suggestion => Offer {
    sounds: suggestion.sounds.map(it => if it is :known(name) { some("{name}") } else { none }),
    reason: match suggestion.kind {
      :taught(count) => :taught(count)
      :best => :best
      :guess(guess) => :guess(guess.index, entry_of(guess.evidence))
    },
  })
}

fn expect_suggestions(voice: Pronouncer, unpruned: Plain, word: Str) {
  offers = offers_of(voice, word, Int.max_value())
  expect offers == unpruned.offers(word)

  // The first is the usual answer, and asking for more only adds to the end.
  expect offers[0].sounds == sounds_of(voice, word)
  for limit in [1, 2, offers.size - 1] {
    expect offers_of(voice, word, limit) == offers.first_items(limit)
  }
}

// Whether a context fits around the letter at this byte. It knows nothing of how contexts widen.
fn fits(context: Context, word: Str, offset: Int) -> Bool {
  start = offset - context.letter_at
  end = start + context.letters.size
  small(word).slice(start, end) == context.letters
    and (start == 0 or not context.starts_word)
    and (end == word.size or not context.ends_word)
}

// A spelling comes back as it was first taught.
fn expect_words_come_back(voice: Pronouncer, examples: [Example]) {
  for example in examples {
    first = examples.filter(it => it.word == example.word)[0]
    expect voice.sounds(example.word).map(sound => "{sound}") == first.sounds
  }
}

// Any other spelling gets its word's first example in small letters, or failing that its first.
fn expect_main_example(voice: Pronouncer, examples: [Example], word: Str) {
  said = examples.filter(it => small(it.word) == small(word))
  if said.is_empty() or said.any(it => it.word == word) { return }
  main = said.first_where(it => it.word == small(word)) else said[0]
  expect voice.sounds(word).map(sound => "{sound}") == main.sounds
}

fn expect_rules(examples: [Example], new_words: [Text]) {
  voice = Pronouncer.train(examples)
  unpruned = plain.train(examples)
  stored = voice.stored()

  expect_words_come_back(voice, examples)

  // Just the contexts that overrule are stored, each once and with its true counts.
  needed = unpruned.overruling.values() + unpruned.own_entries()
  expect Set.of(stored.map(it => entry_of(it))) == Set.of(needed)
  expect stored.size == needed.size and voice.entry_count() == stored.size

  familiar = Set.of(examples.flat_map(example => small(example.word).char_list()))
  for word in Set.of(examples.map(example => example.word) + new_words) {
    expect_main_example(voice, examples, word)

    // Pruning changes no sound, even of a new word.
    expect sounds_of(voice, word) == unpruned.sounds(word)
    expect_suggestions(voice, unpruned, word)

    readings = voice.pronounce(word)
    var offset = 0
    for index, letter in word.char_list() {
      if familiar.has(small(word).char_list()[index]) {
        // The widest stored context that fits is the one that decides.
        fitting =
          stored.filter(it => fits(it.context, word, offset) and (it.spelling else word) == word)
        widest = fitting.max_by(it => it.context.width() + Int(it.spelling is not none))
        expect readings[index] == :known(try widest)
      } else {
        expect readings[index] == :unfamiliar(letter)
      }

      offset += letter.utf8_size()
    }
  }
}

test "the rules hold for any small dictionary" (
  words: List<List<(Letter, Sound)>>,
  new_words: List<List<Letter>>,
) {
  expect_rules(
    words.first_items(12).map(pairs => example_of(pairs)),
    new_words.first_items(6).map(letters => word_of(letters)),
  )
}

// All the words of up to `size` letters that use a and b.
fn words_up_to(size: Int) -> List<Text> {
  var words: List<Text> = [""]
  for index in 0..(1 << size) - 1 { words.append(["{words[index]}a", "{words[index]}b"]) }
  words
}

test "the rules hold for every pair of examples of up to three letters and two sounds" {
  set_time_limit(120s)
  words = words_up_to(3)
  examples = words.flat_map(word => {
    words.filter(sounds => sounds.size == word.size).map(sounds => {
      Example { word, sounds: sounds.char_list().map(sound => "{sound}") }
    })
  })

  for first in examples {
    for second in examples { expect_rules([first, second], words) }
  }
}

test "the rules hold for a crowded dictionary, with counts and sound numbers over 127" {
  set_time_limit(120s)
  var rng = random.new(each(1, 2))
  var examples = List<Example>()
  for _ in 0..250 {
    letters = List.filled_by(rng.between(1, 8), _ => Letter.all[rng.below(3)])
    sounds =
      letters.map(letter => if rng.chance(0.2) { "{rng.below(500)}" } else { "{letter.name}" })
    examples.push(Example { word: word_of(letters), sounds })
  }

  expect_rules(examples, words_up_to(5))
}

// Generated words seldom repeat, so here a few words are each taught many times.
test "the rules hold where most words are taught several ways" (
  lessons: List<(Letter, Sound, Sound, Sound)>,
  new_words: List<List<Letter>>,
) {
  expect_rules(
    lessons.first_items(30).map(((letter, x, y, z)) => example_of([(:a, x), (letter, y), (:a, z)])),
    new_words.first_items(6).map(letters => word_of(letters)),
  )
}

const spellings: List<Text> = ["aa", "Aa", "aA", "AA"]

test "the rules hold where one word is taught in several spellings" (
  lessons: List<(Bool, Bool, Sound, Sound)>,
) {
  examples = lessons.first_items(8).map(((p, q, x, y)) => {
    example_of([(if p { :capital_a } else { :a }, x), (if q { :capital_a } else { :a }, y)])
  })

  expect_rules(examples, spellings + ["A", "aAa"])
}

test "the rules hold for every three examples of two spellings and two sounds" {
  set_time_limit(120s)
  sounds: List<List<Text>> = [["", ""], ["", "K"], ["K", ""], ["K", "K"]]
  examples = spellings[..2].flat_map(word => sounds.map(it => Example { word, sounds: it }))
  expect_rules([each(examples), each(examples), each(examples)], spellings)
}

test "a new word gets the same sounds, however it's capitalized" (
  words: List<List<(Letter, Sound)>>,
  letters: List<Letter>,
) {
  word = word_of(letters)
  examples = words.map(pairs => example_of(pairs)).filter(it => small(it.word) != small(word))
  voice = Pronouncer.train(examples)
  for other in [small(word), word.upper_ascii()] {
    expect offers_of(voice, other, 10) == offers_of(voice, word, 10)
  }
}

test "capitals in the examples change nothing for a word that was taught in no spelling" (
  lessons: List<(Bool, Bool, Sound, Sound)>,
) {
  examples = lessons.first_items(8).map(((p, q, x, y)) => {
    example_of([(if p { :capital_a } else { :a }, x), (if q { :capital_b } else { :b }, y)])
  })

  voice = Pronouncer.train(examples)
  lowered = Pronouncer.train(examples.map(it => Example { ..it, word: small(it.word) }))
  for word in words_up_to(4).filter(word => word != "ab") {
    expect voice.pronounce(word) == lowered.pronounce(word)
    expect voice.suggest(word, 10) == lowered.suggest(word, 10)
  }
}

test "any text can be taught, and comes back" (words: List<List<(Char, Text)>>) {
  examples = words.map(pairs => {
    Example { word: Text.from_chars(pairs.map(pair => pair.0)), sounds: pairs.map(pair => pair.1) }
  })

  expect_words_come_back(Pronouncer.train(examples), examples)
}

test "the order of different words doesn't matter" (words: List<List<(Letter, Sound)>>) {
  examples = words.map(pairs => example_of(pairs))
  as_given = Pronouncer.train(examples)
  sorted = Pronouncer.train(examples.sorted_by(example => small(example.word)))
  expect Set.of(as_given.stored().map(it => entry_of(it)))
    == Set.of(sorted.stored().map(it => entry_of(it)))
}
