expect count_contexts([Example { word: "aa", sounds: ["A", "A"] }]) == 7

test "a large dictionary comes back exactly, from a small share of its contexts" {
  set_time_limit(120s)
  examples = invented.dictionary(10_000)
  voice = Pronouncer.train(examples)
  expect count_right_letters(voice, examples) == examples.sum(example => example.sounds.size)
  expect voice.entry_count() * 30 < count_contexts(examples)
  expect voice.byte_size() < voice.entry_count() * 18
}

// Before there were suggestions, this table took 805,327 bytes.
test "suggestions add at most a quarter to the benchmark's table, and no entries" {
  set_time_limit(120s)
  voice = Pronouncer.train(invented.dictionary(130_000))
  expect voice.byte_size() <= 805_327 * 5 / 4 and voice.entry_count() == 52_612
}
