// Checks `byte_size` against the memory that one more pronouncer really takes. Its one argument is
// the name of a dictionary, or --list. It fails unless the two are within a quarter.

import pronouncer { Example, Pronouncer }
import unix { Process }
import ./invented { double_ls }

// In each of these, a different part of the pronouncer takes most of its memory.
type Dictionary =
  | tiny
  | plain
  | many_sounds
  | many_ways
  | merged
  | merged_in_small_letters
  | merged_invented
  | short_capitonyms
  | long_capitonyms

fn Dictionary.examples(self) -> List<Example> {
  match self {
    :tiny => invented.dictionary(3)
    :plain => invented.dictionary(10_000)
    :many_sounds => List.filled_by(5000, n => Example { word: "a", sounds: ["{n}"] })
    :many_ways => twice(numbers(3000, 12), word => word)
    :merged => double_ls(true, ["", "L"]) + double_ls(false, ["L", ""])
    :merged_in_small_letters => double_ls(false, ["", "L"]) + double_ls(false, ["L", ""])
    :merged_invented => twice(invented.dictionary(2100), word => word.upper_ascii())
    :short_capitonyms => twice(numbers(1030, 3), word => word.upper_ascii())
    :long_capitonyms => twice(numbers(70, 65), word => word.upper_ascii())
  }
}

// Words of one length, each an x and then a number, in which a letter sounds as itself.
fn numbers(count: Int, length: Int) -> List<Example> {
  List.filled_by(count, n => {
    word = "x{n.to_radix(36, length - 1)}"
    Example { word, sounds: word.char_list().map(letter => "{letter}") }
  })
}

// Each word is taught again, respelled and with another first sound.
fn twice(examples: [Example], respell: fn(Str) -> Text) -> List<Example> {
  examples + examples.map(it => {
    var sounds = copy it.sounds
    sounds[0] = "other"
    Example { word: respell(it.word), sounds }
  })
}

fn peak_memory() -> Int {
  :ok(_, _, bytes) = Process.resource_usage() else panic("a process can measure itself")
  bytes
}

// Training's own memory is reused each time, so after the first few, the peak only grows by what's
// kept.
fn bytes_kept(examples: [Example], count: Int) -> Int {
  var voices = List<Pronouncer>()
  voices.reserve(count)
  first_few = count / 5
  for _ in 0..first_few { voices.push(Pronouncer.train(examples)) }
  before = peak_memory()
  for _ in first_few..count { voices.push(Pronouncer.train(examples)) }
  (peak_memory() - before) / (voices.size - first_few)
}

fn main() -> u8 {
  name = Env.args().first() else ""
  if name == "--list" {
    for it in Dictionary.all { Console.print(it.name) }
    return 0
  }

  dictionary = Dictionary.from_name(name) else {
    Log.line("usage: memory DICTIONARY | --list")
    return 2
  }

  examples = dictionary.examples()
  reported = Pronouncer.train(examples).byte_size()

  // A small pronouncer is kept more times, so that the growth is large enough to measure.
  kept = bytes_kept(examples, max(100, 20_000_000 / reported))
  Console.print("{dictionary.name}: reports {reported} bytes, and keeps {kept}")
  if (reported - kept).abs() * 4 <= kept { 0 } else { 1 }
}
