// Long words and large dictionaries. No claim is about time, so these would show that something had
// become slow by running over their time limits.

import pronouncer { Example, Pronouncer }
import /bench/invented { double_ls }
import ./helpers { suggested, trained_on }

// Widening each letter's context to the whole word would take some 10^10 steps.
test "a long word is quick to learn and to read, if near letters decide its sounds" {
  voice = trained_on(["cace".repeat(25_000) + " K AE S EH".repeat(25_000)])
  expect voice.sounds("ceca".repeat(25_000)).join("") == "SEHKAE".repeat(25_000)
}

test "a long word's first suggestions are quick" {
  voice = trained_on(["cace".repeat(25_000) + " K AE S EH".repeat(25_000)])
  rest = " S EH K AE".repeat(24_999)
  expect suggested(voice, "ceca".repeat(25_000), 3) == [
    "S EH K AE{rest}: best",
    "K EH K AE{rest}: letter 1, [c] 25000 of 50000",
    "S EH S AE{rest}: letter 3, [c] 25000 of 50000",
  ]
}

// Writing out each guess to compare it would take some 10^10 steps.
test "a long word is quick even if nearly all its guesses sound alike" {
  voice = trained_on(["ak AE K", "ka K AE", "kn - N"])
  expect voice.suggest("k".repeat(100_000), 3).size == 2
}

// Pronouncing it would try some 10^10 widths.
test "a long word's ways are quick to suggest, if there are no capitonyms" {
  word = "a".repeat(200_000)
  rest = " A".repeat(199_999)
  expect suggested(trained_on(["{word} A{rest}", "{word} E{rest}"]), word)
    == ["A{rest}: taught, 1", "E{rest}: taught, 1"]
}

// Comparing each example with every earlier way would take some 10^9 steps.
test "a word with very many ways is quick to learn" {
  voice = Pronouncer.train(List.filled_by(50_000, n => Example { word: "a", sounds: ["{n}"] }))
  expect suggested(voice, "a", 2) == ["0: taught, 1", "1: taught, 1"]
}

// Comparing each spelling with every other would take some 10^9 steps.
test "a word with very many capitonyms is quick to learn" {
  examples = List.filled_by(32_768, n => Example {
    word: n.to_radix(2, 15).replace("0", "a").replace("1", "A"),
    sounds: List.filled_by(15, index => if index == 0 { "{n}" } else { "" }),
  })

  expect Pronouncer.train(examples).sounds("A".repeat(15))[0] == "32767"
}

test "a dictionary in capitals can be merged with one that's lined up another way" {
  set_time_limit(120s)
  examples = double_ls(true, ["", "L"]) + double_ls(false, ["L", ""])
  voice = Pronouncer.train(examples)
  for it in examples {
    expect voice.sounds(it.word).map(sound => "{sound}") == it.sounds
  }
}
