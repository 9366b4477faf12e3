import ./limits { max_packed_bytes }

test "it holds what a Map does" (words: Map<Text, List<Way>>, others: List<Text>) {
  var packed = WayTable()
  for word in words.keys().sorted() { packed.add(word, try words.get(word), max_packed_bytes) }
  for word in words.keys() + others + words.keys().map(word => "{word}s") {
    expect packed.get(word) == (words.get(word) else [])
  }
}

// That's eight bytes to find the word, two for its letters, and one and four for its way.
test "a word that would pass the limit is refused, and leaves no trace" {
  ways = [Way { sounds: [0, 1], count: 1 }]
  var packed = WayTable()
  packed.add("ab", ways, 15)
  expect packed.add("ba", ways, 29) fails Full {}
  expect packed.byte_size() == 15 and packed.get("ba").is_empty()
  packed.add("ba", ways, 30)
  expect packed.byte_size() == 30 and packed.get("ba") == ways
}
