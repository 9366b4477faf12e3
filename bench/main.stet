// Times training and lookup on an invented dictionary, and shows how much pruning saves. Its one
// argument is the number of words.

import pronouncer { Example, Pronouncer }
import ./invented

// The number of entries that an unpruned table would have. A letter's contexts form a chain, so
// this counts the distinct links, each of which is a narrower context and the next symbol.
fn count_contexts(examples: [Example]) -> Int {
  var ids = Map<(Int, u8), Int>()
  for example in examples {
    row = "#{example.word}#"
    for focus in 1..row.size - 1 {
      var id = copy ids.get_or_insert((-1, row[focus]), ids.size)
      for distance in 1..row.size {
        for at in [focus + distance, focus - distance] {
          if row.get(at) is some(symbol) { id = ids.get_or_insert((id, symbol), ids.size) }
        }
      }
    }
  }

  ids.size
}

fn count_right_letters(voice: Pronouncer, examples: [Example]) -> Int {
  var count = 0
  for example in examples {
    for index, reading in voice.pronounce(example.word) {
      count += Int(reading is :known(evidence) and evidence.sound == example.sounds[index])
    }
  }

  count
}

fn time_lookups(label: Str, voice: Pronouncer, examples: [Example]) {
  letters = examples.sum(example => example.sounds.size)
  start = Clock.monotonic()
  right = count_right_letters(voice, examples)
  nanoseconds = (Clock.monotonic() - start).micros() * 1000 / letters
  Console.print("{label}: {right} of {letters} letters right, {nanoseconds} ns a letter")
}

fn main() -> u8 {
  size = (Env.args().first() else "130000").to_int() else 0
  if size < 10 {
    Log.line("usage: bench [WORDS], with at least 10 words")
    return 2
  }

  examples = invented.dictionary(size + size / 10)
  start = Clock.monotonic()
  voice = Pronouncer.train(examples[..size])
  Console.print("trained on {size} words in {Clock.monotonic() - start}")
  time_lookups("training words", voice, examples[..size])
  time_lookups("new words", voice, examples[size..])

  all = count_contexts(examples[..size])
  Console.print("kept {voice.entry_count()} of {all} contexts, in {voice.byte_size()} bytes")
  0
}
