// Finds the words that were taught several ways, and keeps just those.

import ./corpus { Example, TrainingError }
import ./way_table { Way, WayTable }

// `sounds` has every sound of the examples. The table takes at most `limit` bytes.
pub fn learn(examples: [Example], sounds: [Text], limit: u32) -> WayTable fails TrainingError {
  var ids = Map<Str, u32>()
  for id, sound in sounds { ids[sound] = u32(id) }

  repeated = repeated_words(examples)
  var kept = WayTable()
  for word in repeated.keys().sorted() {
    ways = ways_among(repeated.get(word) else never, ids)
    if ways.size > 1 {
      kept.add(word, ways, limit) catch _ { fail :too_large }
    }
  }

  kept
}

// The examples of each word that has more than one. Most have just one, and never get a list.
fn repeated_words(examples: [Example]) -> Map<Str, List<read Example>> {
  var firsts = Map<Str, Size>(), repeated = Map<Str, List<read Example>>()
  firsts.reserve(examples.size)
  for index, example in examples {
    first = firsts.get_or_insert(example.word, index)
    if first != index {
      repeated.get_or_insert(example.word, [examples[first]]).push(example)
    }
  }

  repeated
}

// Examples that sound alike are one way, which is lined up as the first of them was.
fn ways_among(examples: [read Example], ids: Map<Str, u32>) -> List<Way> {
  var ways = Map<List<Text>, Way>()
  for example in examples {
    sounds = example.sounds.map(sound => ids.get(sound) else never)
    spoken = example.sounds.filter(sound => sound != "")
    ways.get_or_insert(spoken, Way { sounds, count: 0 }).count += 1
  }

  ways.values()
}
