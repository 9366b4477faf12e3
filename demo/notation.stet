// How the demo and the tests write sounds. There's one for each letter, with spaces between them.
// A - is a silent letter, a + joins two sounds on one letter, and a ? is a flagged letter.

import pronouncer { Example, LetterSound }

// A line has a word and then its sounds, as in "box B AA K+S". A blank one has the empty word,
// which teaches nothing.
pub fn example_from(line: Str) -> Example {
  parts = line.words().list()
  word = parts.first() else return Example { word: "", sounds: [] }
  Example { word, sounds: parts[1..].map(it => it.replace("-", "").replace("+", " ")) }
}

pub fn written(sounds: [LetterSound]) -> Text {
  sounds
    .map(sound => match sound {
      :known(name) => if name == "" { "-" } else { name.replace(" ", "+") }
      :unfamiliar(_) => "?"
    })
    .join(" ")
}

expect example_from("axe AE K+S -") == Example { word: "axe", sounds: ["AE", "K S", ""] }
expect example_from("") == Example { word: "", sounds: [] }
expect written([:known("K S"), :known(""), :unfamiliar('!')]) == "K+S - ?"
