// Trains pronouncers and shows their answers as short texts, in the notation of demo/notation.stet.

import pronouncer { Example, Guess, Pronouncer }
import /demo/notation { example_from, written }

pub fn examples_from(lines: [Str]) -> List<Example> { lines.map(line => example_from(line)) }

pub fn trained_on(lines: [Str]) -> Pronouncer { Pronouncer.train(examples_from(lines)) }

pub fn three_cs() -> Pronouncer { trained_on(["cat K AE T", "cot K AA T", "cell S EH L -"]) }

// Each letter's context, sound and counts, as in "[c]e=S:2/3".
pub fn explained(voice: Pronouncer, word: Str) -> Text {
  voice.pronounce(word)
    .map(reading => match reading {
      :known(it) => "{it.context}={it.sound}:{it.agreeing}/{it.seen}"
      :unfamiliar(letter) => "{letter}?"
    })
    .join(" ")
}

// Each stored entry in the same form, with its spelling if it has one.
pub fn listed(voice: Pronouncer) -> List<Text> {
  voice.stored()
    .map(it => {
      only = if it.spelling is some(spelling) { " in {spelling}" } else { "" }
      "{it.context}={it.sound}:{it.agreeing}/{it.seen}{only}"
    })
    .sorted()
}

// Each suggestion's sounds and kind. Letters are counted from 1.
pub fn suggested(voice: Pronouncer, word: Str, limit: Int = 10) -> List<Text> {
  voice.suggest(word, limit).map(suggestion => {
    kind = match suggestion.kind {
      :taught(count) => "taught, {count}"
      :best => "best"
      :guess(Guess { index, evidence }) =>
        "letter {index + 1}, {evidence.context} {evidence.agreeing} of {evidence.seen}"
    }

    "{written(suggestion.sounds)}: {kind}"
  })
}
