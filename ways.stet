// Finds the words that were taught several ways, and keeps just those.

part specs/ways, proofs/ways

import ./corpus { Example, TrainingError }
import ./model { count_alike, examples_of, spoken, ways_in }
import ./repeats { are_repeated }
import ./way_table { Listing, Way, WayTable, are_sorted, size_of }

// The table takes at most `limit` bytes.
pub fn learn(
  repeated: Map<Text, List<read Example>>,
  sounds: [Text],
  limit: u32,
  examples: ProofOnly<List<Example>>,
) -> WayTable fails TrainingError {
  proved require are_repeated(repeated, examples)
  proved require examples.size <= 0xffff_ffff and sounds.size <= 0xffff_ffff
  proved require every example in examples {
    every sound in example.sounds { sounds.has(sound) }
  }

  claim if succeeds { Listings { items: result.added, sounds }.are_all(examples) }
  claim if succeeds { size_of(result.added) <= limit }
  claim if fails {
    fails :too_large and any some_words: Listings {
      some_words.sounds == sounds
        and some_words.are_needed(examples)
        and size_of(some_words.items) > limit
    }
  }

  ids = numbered(sounds)
  words = repeated.keys().sorted()
  prove every j in 0..words.size {
    every i in 0..j { words[i] < words[j] }
  }

  prove every word in words { repeated.has(word) }
  prove every word, _ in repeated { words.has(word) }
  var kept = WayTable()
  for done, word in words {
    invariant Listings { items: kept.added, sounds }.are_needed(examples)
    invariant size_of(kept.added) <= limit
    invariant every it in kept.added { done > 0 and it.word <= words[done - 1] }
    invariant every i in 0..done {
      ways_in(examples_of(examples, words[i])).size <= 1
        or any it in kept.added { it.word == words[i] }
    }

    ways = ways_among(repeated.get(word) else never, ids, proof_only(sounds))
    if ways.size > 1 {
      // If the word doesn't fit, these are the words that outgrow the limit.
      spec extended = Listings { items: kept.added + [Listing { word, ways }], sounds }
      prove extended.are_needed(examples)
      kept.add(word, ways, limit) catch _ { fail :too_large }
    }
  }

  kept.shrink_to_fit()
  kept
}

pub fn numbered(sounds: [Text]) -> Map<Str, u32> {
  proved require sounds.size <= 0xffff_ffff
  claim every sound in sounds { result.has(sound) }
  claim every sound, id in result { id < sounds.size and sounds[id] == sound }

  var ids = Map<Str, u32>()
  for id, sound in sounds { ids[sound] = u32(id) }
  ids
}

// Examples that sound alike are one way, which is lined up as the first of them was.
fn ways_among(said: [read Example], ids: Map<Str, u32>, names: ProofOnly<List<Text>>) -> List<Way> {
  proved require said.size <= 0xffff_ffff
  proved require every sound, id in ids { id < names.size and names[id] == sound }
  proved require every example in said {
    every sound in example.sounds { ids.has(sound) }
  }

  claim are_ways(result, ways_in(said), said, names)

  var ways = Map<List<Text>, Way>()
  for done, example in said {
    invariant ways.size == ways_in(said[..done]).size
    invariant every i, entry in ways.entry_list() {
      first = ways_in(said[..done])[i]
      entry.key == spoken(first)
        and are_numbers_of(entry.value.sounds, first.sounds, names)
        and entry.value.count == count_alike(said[..done], first)
    }

    proof one_more_way(said, done)
    sounds = example.sounds.map(sound => ids.get(sound) else never)
    heard = example.sounds.filter(sound => sound != "")
    prove heard == spoken(example)
    ways.get_or_insert(heard, Way { sounds, count: 0 }).count += 1
  }

  ways.values()
}
