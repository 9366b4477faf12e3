const ox = Example { word: "ox", sounds: ["AA", "K S"] }

test "words are laid out between edges, with a number for each letter and sound" {
  corpus =
    Corpus([ox, Example { word: "", sounds: [] }, Example { word: "éo", sounds: ["", "AA"] }])
  expect corpus.symbols == [edge_id, 1, 2, edge_id, edge_id, 3, 1, edge_id]
  expect corpus.alphabet == ['o', 'x', 'é']
  expect corpus.sounds == ["AA", "K S", ""]
  expect corpus.occurrences.map(each => (each.at, each.sound)) == [(1, 0), (2, 1), (5, 2), (6, 0)]
}

test "an example needs exactly one sound for each letter" {
  expect Corpus([ox, Example { word: "ox", sounds: ["AA"] }]) fails :misaligned(1, 2, 1)
  expect Corpus([Example { word: "é", sounds: ["EY", ""] }, ox]) fails :misaligned(0, 1, 2)
}

// The real limit would take some 100 GB of examples, so these pass a small one.
test "a corpus may reach its limit of letters and edges, but not pass it" {
  expect Corpus([ox, ox], 7).symbols.size == 7
  expect Corpus([ox, ox], 6) fails :too_large
}

test "the limit counts letters and not bytes, and an empty word's edge too" {
  accented = Example { word: "éé", sounds: ["EY", "EY"] }
  expect Corpus([accented], 4).symbols.size == 4
  expect Corpus([accented, Example { word: "", sounds: [] }], 4) fails :too_large
}

test "a misaligned example is reported, even past the limit" {
  expect Corpus([ox, ox, Example { word: "ox", sounds: [] }], 3) fails :misaligned(2, 2, 0)
}

expect Int(max_symbols) == (1 << 32) - 1
expect "{TrainingError.misaligned(4, 2, 1)}" == "the example at index 4 has 2 letters but 1 sound"

expect "{TrainingError.too_large}"
  == "a table is limited to 2^32 training letters and word edges, and 4 GiB of entries"
