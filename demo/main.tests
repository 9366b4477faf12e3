import pronouncer { LetterSound }
import system { FakeEnv, FakeStdout }
import /tests/helpers { examples_from, suggested }

test "every word of the dictionary comes back, and read as it's first listed" {
  voice = Pronouncer.train(examples())
  for example in examples() {
    expected = if example.word == "read" { "R,IY,,D" } else { example.sounds.join(",") }
    expect voice.sounds(example.word).join(",") == expected
  }
}

test "it shows each sound with its evidence" {
  var stdout = FakeStdout.new()
  with Console = edit stdout { explain(Pronouncer.train(examples()), "knaïf") }
  expect stdout.out.utf8_lossy() == """
    knaïf: N AE ? F
      [k]n       silent 3 of 3
      [n]        N      34 of 38
      [a]        AE     24 of 35
      ï is unfamiliar
      [f]        F      9 of 9
      1. - N AE ? F (best)
      2. K N AE ? F (guess at letter 1, [k] 15 of 24)
      3. - N EY ? F (guess at letter 3, [a] 7 of 35)
      4. - N - ? F (guess at letter 3, [a] 4 of 35)
      5. - NG AE ? F (guess at letter 2, [n] 4 of 38)

    """
}

fn first_five(word: Str) -> List<Text> {
  Pronouncer.train(examples()).suggest(word, 5).map(suggestion => described(suggestion))
}

test "a new word gets guesses, and one that was taught two ways gets both" {
  expect first_five("hook") == [
    "HH UH - K (best)",
    "- UH - K (guess at letter 1, [h] 21 of 26)",
    "HH UW - K (guess at letter 2, [o]o 3 of 6)",
    "HH AA - K (guess at letter 2, [o] 11 of 28)",
    "HH UH AA K (guess at letter 3, [o] 11 of 28)",
  ]

  expect first_five("read") == ["R IY - D (taught, 1 example)", "R EH - D (taught, 1 example)"]
  expect first_five("x") == ["K+S (best)"]
}

// Where each example is among the first five suggestions, when its word is left out.
fn ranks_of(all: [Example]) -> List<Int> {
  all.filter_map(example => {
    voice = Pronouncer.train(all.filter(other => other.word != example.word))
    spoken = example.sounds.filter(sound => sound != "")
    voice.suggest(example.word, 5).find_where(suggestion => {
      heard = suggestion.sounds.filter(sound => sound != :known(""))
      heard == spoken.map(sound => LetterSound.known(sound))
    })
  })
}

test "a word that's left out is usually among the first five suggestions" {
  ranks = ranks_of(examples())
  expect examples().size == 124
  expect [1, 3, 5].map(places => ranks.count(rank => rank < places)) == [78, 95, 114]
}

test "capitals in the examples cost nothing" {
  all = examples().map(it => {
    word = if it.word.size == 4 { it.word[..1].upper_ascii() + it.word[1..] } else { it.word }
    Example { ..it, word }
  })

  expect all.count(it => it.word != it.word.lower_ascii()) == 71
  expect Pronouncer.train(all).entry_count() == 85
  expect ranks_of(all).count(rank => rank == 0) == 78
}

// README.md warns of this, with the same example.
test "acronyms that are spelled out teach new words, as any example does" {
  acronyms = examples_from([
    "US Y+UW EH+S", "UK Y+UW K+EY", "IT AY T+IY", "AM EY EH+M", "BBC B+IY B+IY S+IY",
  ])
  expect Pronouncer.train(examples()).sounds("bus") == ["B", "AH", "S"]
  expect Pronouncer.train(examples() + acronyms).sounds("bus") == ["B", "Y UW", "EH S"]
}

// README.md warns of this too.
test "a short new word can be wholly silent, with nothing flagged" {
  voice = Pronouncer.train(examples())
  expect voice.sounds("he") == ["", ""]
  expect suggested(voice, "he") == [
    "- -: best",
    "- EH: letter 2, [e] 21 of 53",
    "HH -: letter 1, [h] 5 of 26",
    "- IY: letter 2, [e] 9 of 53",
  ]
}

fn printed_for(word: Str) -> Text {
  var stdout = FakeStdout.new()
  with Console = edit stdout, Env = FakeEnv { arguments: [word] } { expect main() == 0 }
  stdout.out.utf8_lossy()
}

test "a word is headed as it was typed" {
  lines = printed_for("Knight").lines().map(line => "{line}")
  expect lines[0] == "Knight: N AY T"
  expect lines[1..] == printed_for("knight").lines().map(line => "{line}")[1..]
}
