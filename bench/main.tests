expect count_contexts([Example { word: "aa", sounds: ["A", "A"] }]) == 7

test "a large dictionary comes back exactly, from a small share of its contexts" {
  set_time_limit(120s)
  examples = invented.dictionary(10_000)
  voice = Pronouncer.train(examples)
  expect count_right_letters(voice, examples) == examples.sum(example => example.sounds.size)
  expect voice.entry_count() * 30 < count_contexts(examples)
  expect voice.byte_size() < voice.entry_count() * 18
}
