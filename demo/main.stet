// Learns from a small dictionary, and suggests how to say each word on the command line.

import pronouncer { Example, Pronouncer, Suggestion }
import ./notation { example_from, written }

const dictionary: [u8] = embed "dictionary.txt"

fn examples() -> List<Example> {
  dictionary.utf8_lossy().lines().map(line => example_from(line))
}

fn explain(voice: Pronouncer, word: Str) {
  var spoken = List<Str>(), reasons = ""
  for reading in voice.pronounce(word) {
    match reading {
      :known(evidence) => {
        if evidence.sound != "" { spoken.push(evidence.sound) }
        sound = if evidence.sound == "" { "silent" } else { evidence.sound }
        context = "{evidence.context}".pad_end(10)
        reasons.add("\n  {context} {sound.pad_end(6)} {evidence.agreeing} of {evidence.seen}")
      }
      :unfamiliar(letter) => {
        spoken.push("?")
        reasons.add("\n  {letter} is unfamiliar")
      }
    }
  }

  Console.print("{word}: {spoken.join(" ")}{reasons}")
  for index, suggestion in voice.suggest(word, 5) {
    Console.print("  {index + 1}. {described(suggestion)}")
  }
}

// The sounds are written as in the dictionary, one for each letter. Letters are counted from 1.
fn described(suggestion: Suggestion) -> Text {
  reason = match suggestion.kind {
    :taught(count) => "taught, {count.with_noun("example", "examples")}"
    :best => "best"
    :guess(guess) => {
      it = guess.evidence
      "guess at letter {guess.index + 1}, {it.context} {it.agreeing} of {it.seen}"
    }
  }

  "{written(suggestion.sounds)} ({reason})"
}

fn main() -> u8 {
  words = Env.args()
  if words.is_empty() {
    Log.line("usage: demo WORD...")
    return 2
  }

  voice = Pronouncer.train(examples())
  for word in words { explain(voice, word) }
  0
}
