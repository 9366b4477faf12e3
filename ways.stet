// Finds the words that were taught several ways, and keeps just those.

part specs/ways, proofs/ways

import ./corpus { Corpus, Example, TrainingError }
import ./limits { max_count }
import ./model { count_alike, examples_of, spoken, ways_in }
import ./repeats { are_repeated }
import ./way_table { Listing, Way, WayTable, are_sorted, size_of }

// The table takes at most `limit` bytes.
pub fn learn(
  repeated: Map<Text, List<read Example>>,
  corpus: Corpus,
  limit: u32,
  examples: ProofOnly<List<Example>>,
) -> WayTable fails TrainingError {
  spec sounds = corpus.sounds

  proved require are_repeated(repeated, examples)
  proved require examples.size <= max_count and corpus.has_sounds_of(examples)
  claim if succeeds { Listings { items: result.added, sounds }.are_all(examples) }
  claim if succeeds { size_of(result.added) <= limit }
  claim if fails {
    fails :too_large and any some_words: Listings {
      some_words.sounds == sounds
        and some_words.are_needed(examples)
        and size_of(some_words.items) > limit
    }
  }

  words = repeated.keys().sorted()
  prove every j in 0..words.size {
    every i in 0..j { words[i] < words[j] }
  }

  prove every word in words { repeated.has(word) }
  prove every word, _ in repeated { words.has(word) }
  var kept = WayTable()
  for done, word in words {
    invariant Listings { items: kept.added, sounds }.are_needed(examples)
    invariant size_of(kept.added) <= limit
    invariant every it in kept.added { done > 0 and it.word <= words[done - 1] }
    invariant every i in 0..done {
      ways_in(examples_of(examples, words[i])).size <= 1
        or any it in kept.added { it.word == words[i] }
    }

    ways = ways_among(repeated.get(word) else never, corpus)
    if ways.size > 1 {
      // If the word doesn't fit, these are the words that outgrow the limit.
      spec extended = Listings { items: kept.added + [Listing { word, ways }], sounds }
      prove extended.are_needed(examples)
      kept.add(word, ways, limit) catch _ { fail :too_large }
    }
  }

  kept.shrink_to_fit()
  kept
}

// Examples that sound alike are one way, which is lined up as the first of them was.
fn ways_among(said: [read Example], corpus: Corpus) -> List<Way> {
  proved require said.size <= max_count and corpus.has_sounds_of(said)
  claim are_ways(result, ways_in(said), said, corpus.sounds)

  var ways = Map<List<Text>, Way>()
  for done, example in said {
    invariant ways.size == ways_in(said[..done]).size
    invariant every i, entry in ways.entry_list() {
      first = ways_in(said[..done])[i]
      entry.key == spoken(first)
        and are_numbers_of(entry.value.sounds, first.sounds, corpus.sounds)
        and entry.value.count == count_alike(said[..done], first)
    }

    proof one_more_way(said, done)
    sounds = example.sounds.map(sound => corpus.sound_id(sound))
    heard = example.sounds.filter(sound => sound != "")
    prove heard == spoken(example)
    ways.get_or_insert(heard, Way { sounds, count: 0 }).count += 1
  }

  ways.values()
}
