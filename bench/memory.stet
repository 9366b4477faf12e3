// Checks `byte_size` against the memory that one more pronouncer really takes. Its one argument is
// the name of a dictionary. It fails unless the two are within a quarter.

import pronouncer { Example, Pronouncer }
import unix { Process }

type Dictionary = merged

fn Dictionary.examples(self) -> List<Example> {
  match self {
    :merged => double_ls(true, ["", "L"]) + double_ls(false, ["L", ""])
  }
}

// Each word of three letters and then "ll". The three sound as their capitals.
fn double_ls(in_capitals: Bool, ending: [Text]) -> List<Example> {
  List.filled_by(26 * 26 * 26, n => {
    sounds = [n / 676, n / 26 % 26, n % 26].map(letter => "{Char('A' + u8(letter))}")
    word = "{sounds.join("")}LL"
    Example { word: if in_capitals { word } else { word.lower_ascii() }, sounds: sounds + ending }
  })
}

fn peak_memory() -> Int {
  :ok(_, _, bytes) = Process.resource_usage() else panic("a process can measure itself")
  bytes
}

// Training's own memory is reused each time, so after the first few, the peak only grows by what's
// kept.
fn bytes_kept(examples: [Example], count: Int) -> Int {
  var voices = List<Pronouncer>()
  voices.reserve(count + 10)
  for _ in 0..10 { voices.push(Pronouncer.train(examples)) }
  before = peak_memory()
  for _ in 0..count { voices.push(Pronouncer.train(examples)) }
  (peak_memory() - before) / (voices.size - 10)
}

fn main() -> u8 {
  dictionary = Dictionary.from_name(Env.args().first() else "") else {
    Log.line("usage: memory {Dictionary.all.map(it => it.name).join("|")}")
    return 2
  }

  examples = dictionary.examples()
  reported = Pronouncer.train(examples).byte_size()
  kept = bytes_kept(examples, 90)
  Console.print("{dictionary.name}: reports {reported} bytes, and keeps {kept}")
  if (reported - kept).abs() * 4 <= kept { 0 } else { 1 }
}
