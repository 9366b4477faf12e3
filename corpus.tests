const ox = Example { word: "ox", sounds: ["AA", "K S"] }

test "words are laid out between edges, with a number for each letter and sound" {
  corpus =
    Corpus([ox, Example { word: "", sounds: [] }, Example { word: "éo", sounds: ["", "AA"] }])
  expect corpus.symbols == [edge, 1, 2, edge, edge, 3, 1, edge]
  expect corpus.alphabet == ['o', 'x', 'é']
  expect corpus.sounds == ["AA", "K S", ""]
  expect corpus.occurrences.map(each => (each.at, each.sound)) == [(1, 0), (2, 1), (5, 2), (6, 0)]
}

test "an example needs exactly one sound for each letter" {
  expect Corpus([ox, Example { word: "ox", sounds: ["AA"] }]) fails :misaligned(1, 2, 1)
  expect Corpus([Example { word: "é", sounds: ["EY", ""] }, ox]) fails :misaligned(0, 1, 2)
}

expect "{TrainingError.misaligned(4, 2, 1)}" == "the example at index 4 has 2 letters but 1 sound"
