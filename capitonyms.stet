// Finds the spellings that have to keep their own sounds.
//
// Capitals are read as small letters, so "Polish" and "polish" are one word, which gets the sounds
// of its main example. But each spelling has to come back as it was first taught. If that differs
// from the main example, the spelling is a capitonym, and is kept here.

import ./corpus { Corpus, Example }
import ./flat_table { Verdict }
import ./footprint { block_bytes, handle_bytes, map_slot_bytes, text_bytes, verdict_bytes }
import ./limits { max_count }
import ./model {
  capitonym_in, examples_of, first_spelled, is_capitonym, letter_count, main_example, small,
  votes_for,
}
import ./repeats { are_repeated, main_index }

// `word` is in small letters. There's a verdict for each letter whose sound isn't the main
// example's, and it counts the examples of all the word's spellings.
pub data Capitonym { word: Text, verdicts: List<Verdict?> }

// Each verdict stands for one entry of the table.
pub inline fn entry_count(found: Map<Text, Capitonym>) -> i128 {
  claim result == verdicts_in(found.entry_list())

  var total: i128 = 0
  for _, it in found { total += it.verdicts.count(verdict => verdict is not none) }
  total
}

pub fn byte_size(found: Map<Text, Capitonym>) -> i128 {
  var total: i128 = 0
  for spelling, it in found {
    total += map_slot_bytes + text_bytes(spelling) + it.byte_size()
  }

  total
}

fn Capitonym.byte_size(self) -> i128 {
  text_bytes(@word) + handle_bytes + block_bytes(@verdicts.size * verdict_bytes)
}

pub spec fn verdicts_in(found: [MapEntry<Text, Capitonym>]) -> Int {
  found.sum(it => it.value.verdicts.count(verdict => verdict is not none))
}

// It has true verdicts for this example's sounds, just where they differ from the main one's.
pub spec fn Capitonym.is_for(self, own: Example, said: [Example], names: [Text]) -> Bool {
  @word == small(own.word)
    and @verdicts.size == own.sounds.size
    and @verdicts.size == letter_count(own.word)
    and said.size > 0
    and main_example(said).sounds.size == own.sounds.size
    and every i, verdict in @verdicts {
      (verdict is none) == (own.sounds[i] == main_example(said).sounds[i])
        and if verdict is some(it) {
          names.get(it.sound) == own.sounds[i]
            and it.agreeing == votes_for(said, i, own.sounds[i])
            and it.seen == said.size
        }
    }
}

// The spelling is a capitonym, and this is what's kept for it.
pub spec fn is_kept(kept: Capitonym, spelling: Str, examples: [Example], names: [Text]) -> Bool {
  opaque

  capitonym_in(examples, spelling) is some(own)
    and kept.is_for(own, examples_of(examples, small(spelling)), names)
}

pub spec fn are_all(found: Map<Text, Capitonym>, examples: [Example], names: [Text]) -> Bool {
  (every spelling, it in found { is_kept(it, spelling, examples, names) })
    and every spelling: Text {
      capitonym_in(examples, spelling) is none or found.has(spelling)
    }
}

spec fn are_aligned(examples: [Example]) -> Bool {
  every it in examples { letter_count(it.word) == it.sounds.size }
}

// `repeated` has the examples of each word that has more than one. The result is by spelling.
pub fn learn(
  repeated: Map<Text, List<read Example>>,
  corpus: Corpus,
  examples: ProofOnly<List<Example>>,
) -> Map<Text, Capitonym> {
  spec sounds = corpus.sounds

  proved require are_repeated(repeated, examples) and examples.size <= max_count
  proved require are_aligned(examples) and corpus.has_sounds_of(examples)
  claim are_all(result, examples, sounds)

  var found = Map<Text, Capitonym>()
  for word, said in repeated {
    invariant every spelling, it in found { is_kept(it, spelling, examples, sounds) }
    invariant every spelling: Text {
      capitonym_in(examples, spelling) is none or _rest.has(small(spelling)) or found.has(spelling)
    }

    main = said[main_index(said.map(it => it.is_capitalized()))]
    prove main == main_example(said)
    apart = set_apart(said, main)
    prove every spelling: Text {
      if capitonym_in(examples, spelling) is not none and small(spelling) == word {
        any it in apart { it.word == spelling }
      }
    } by {
      if capitonym_in(examples, spelling) is some(own) and small(spelling) == word {
        prove is_capitonym(said, own) and apart.has(own)
      }
    }

    if apart.is_empty() { continue }
    votes = count_votes(said)

    // Without these steps, the proof only passes by a long search.
    prove every it in said { examples.has(it) }
    prove are_aligned(said) and corpus.has_sounds_of(said)
    spec before = found
    for done, example in apart {
      invariant every spelling, it in found { is_kept(it, spelling, examples, sounds) }
      invariant every spelling: Text {
        if before.has(spelling) { found.has(spelling) }
      }

      invariant every i in 0..done { found.has(apart[i].word) }

      kept = capitonym(word, example, main, said, votes, corpus)
      prove is_kept(kept, example.word, examples, sounds)
      found[example.word] = kept
    }
  }

  found.shrink_to_fit()
  found
}

// The first example of each spelling, if its sounds aren't the main one's.
fn set_apart(said: [read Example], main: Example) -> List<read Example> {
  from said
  proved require said.size > 0 and main == main_example(said)
  claim every it in result { is_capitonym(said, it) }
  claim every it in said {
    if is_capitonym(said, it) { result.has(it) }
  }

  if said.all(it => it.word == said[0].word) { return [] }

  by_spelling = said.group_by(it => it.word[..])
  var apart = List<read Example>()
  for _, same in by_spelling {
    invariant every it in apart { is_capitonym(said, it) }
    invariant every it in said {
      if is_capitonym(said, it) { _rest.has(it.word) or apart.has(it) }
    }

    own = same[0]
    prove first_spelled(said, own.word) == own
    if own.sounds != main.sounds { apart.push(own) }
  }

  apart
}

spec fn are_votes(votes: Map<(Size, Str), u32>, said: [Example]) -> Bool {
  every key: (Size, Text) {
    (votes.get((key.0, key.1)) else 0) == votes_for(said, key.0, key.1)
  }
}

// How many of the examples have each sound at each index.
fn count_votes(said: [read Example]) -> Map<(Size, Str), u32> {
  proved require said.size <= max_count
  claim are_votes(result, said)

  var votes = Map<(Size, Str), u32>()
  for done, example in said {
    invariant are_votes(votes, said[..done])

    prove said[..done + 1] == said[..done] + [example]
    for index, sound in example.sounds {
      invariant every key: (Size, Text) {
        (votes.get((key.0, key.1)) else 0)
          == votes_for(said[..done], key.0, key.1)
            + Int(key.0 < index and example.sounds[key.0] == key.1)
      }

      votes.get_or_insert((index, sound), 0) += 1
    }
  }

  votes
}

fn capitonym(
  word: Str,
  own: Example,
  main: Example,
  said: [read Example],
  votes: Map<(Size, Str), u32>,
  corpus: Corpus,
) -> Capitonym {
  proved require said.has(own) and main == main_example(said) and said.size <= max_count
  proved require every it in said { small(it.word) == word }
  proved require are_votes(votes, said) and are_aligned(said) and corpus.has_sounds_of(said)
  claim never panics
  claim result.is_for(own, said, corpus.sounds)

  var verdicts = List<Verdict?>()
  verdicts.reserve_exact(own.sounds.size)
  for index, sound in own.sounds {
    prove 0 < votes_for(said, index, sound) <= said.size and corpus.sounds.has(sound)
    verdicts.push(
      if sound == main.sounds[index] {
        none
      } else {
        agreeing = votes.get((index, sound)) else never
        prove agreeing == votes_for(said, index, sound)
        Verdict { sound: corpus.sound_id(sound), agreeing, seen: u32(said.size) }
      }
    )
  }

  Capitonym { word, verdicts }
}
