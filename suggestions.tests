// Guesses, and then the ways of words that were taught several.

import ./tests/helpers { explained, suggested, three_cs, trained_on }

fn read_and_red() -> Pronouncer {
  trained_on([
    "read R IY - D",
    "read R EH - D",
    "read R EH - D",
    "read R - IY D",
    "read R EH - D",
    "red R EH D",
  ])
}

test "the best answer is followed by guesses, greatest share first" {
  all: List<Text> = [
    "S EH - T: best",
    "K EH - T: letter 1, [c] 2 of 3",
    "S EH L T: letter 3, [l] 1 of 2",
  ]
  expect suggested(three_cs(), "celt") == all
  expect suggested(three_cs(), "celt", Int.max_value()) == all
  expect suggested(three_cs(), "celt", 2) == all[..2]
  expect suggested(three_cs(), "celt", each(0, -1, Int.min_value())).is_empty()
}

test "an unfamiliar letter is flagged in every suggestion" {
  expect suggested(three_cs(), "ce!l")
    == ["S EH ? -: best", "K EH ? -: letter 1, [c] 2 of 3", "S EH ? L: letter 4, [l] 1 of 2"]
  expect three_cs().suggest("ce!l", 10).all(it => it.sounds[2] == :unfamiliar('!'))
}

test "a word that was taught one way gets guesses too, if its letters have rivals" {
  expect suggested(three_cs(), "cat") == ["K AE T: best", "S AE T: letter 1, [c] 1 of 3"]
  expect suggested(three_cs(), "to") == ["T AA: best"]
  expect three_cs().suggest("", 10) == [Suggestion { sounds: [], kind: :best }]
}

test "equal shares at one letter go by their sounds' bytes" {
  expect suggested(read_and_red(), "dread") == [
    "D R EH - D: best",
    "D R EH IY D: letter 4, [a] 1 of 5",
    "D R - - D: letter 3, [e] 1 of 6",
    "D R IY - D: letter 3, [e] 1 of 6",
  ]
}

test "shares are compared exactly, even where floats would round them alike" {
  context = Context { letters: "a", letter_at: 0, starts_word: false, ends_word: false }
  less = Evidence { sound: "A", context, agreeing: 0xffff_fffd, seen: 0xffff_fffe }
  more = Evidence { sound: "B", context, agreeing: 0xffff_fffe, seen: 0xffff_ffff }
  expect has_greater_share(more, less) and not has_greater_share(less, more)
}

test "a guess that sounds like an earlier one is left out" {
  voice = trained_on(["cat K AE T", "tack T AE - K", "kit K IH T", "knit - N IH T", "cot K AA T"])
  expect suggested(voice, "kc") == ["K K: best", "- K: letter 1, [k] 1 of 3"]
  expect suggested(voice, "k!c").size == 3
}

test "a new word can get a blend of two taught ways" {
  voice = trained_on(["record R EH K ER - D", "record R IH K AO R D", "s Z"])
  expect suggested(voice, "records") == [
    "R EH K AO R D Z: best",
    "R IH K AO R D Z: letter 2, [e] 1 of 2",
    "R EH K ER R D Z: letter 4, [o] 1 of 2",
    "- EH K AO R D Z: letter 1, [r] 1 of 4",
    "R EH K AO - D Z: letter 5, [r] 1 of 4",
  ]
}

test "a word that was taught several ways gets just those, in the order first listed" {
  expect suggested(read_and_red(), "read") == ["R IY - D: taught, 2", "R EH - D: taught, 3"]
  expect suggested(read_and_red(), "read", 1) == ["R IY - D: taught, 2"]
  expect suggested(read_and_red(), "read", each(0, -1)).is_empty()
}

test "the first way leads, even against 100 examples of another" {
  voice = trained_on(List.filled_by(101, n => if n == 0 { "the T HH IY" } else { "the DH - AH" }))
  word = each("the", "The")
  expect explained(voice, word) == "#[t]he#=T:1/101 #t[h]e#=HH:1/101 #th[e]#=IY:1/101"
  expect suggested(voice, word) == ["T HH IY: taught, 1", "DH - AH: taught, 100"]
}

test "examples that only differ in their silent letters are a single way" {
  expect suggested(trained_on(["ck K -", "ck - K"]), "ck")
    == ["K -: best", "- -: letter 1, #[c]k# 1 of 2", "K K: letter 2, [k] 1 of 2"]
}

test "sounds are compared whole" {
  voice = trained_on(["xs K+S -", "xs K S"])
  expect voice.suggest("xs", 10).map(it => it.kind) == [:taught(1), :taught(1)]
}
