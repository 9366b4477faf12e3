// Finds the spellings that have to keep their own sounds.
//
// Capitals are read as small letters, so "Polish" and "polish" are one word, which gets the sounds
// that were listed first. But a spelling that was taught one pronunciation has to come back as it
// was taught. If that isn't the word's first, the spelling is a capitonym, and is kept here.

import ./corpus { Example }
import ./flat_table { Verdict }

// `word` is in small letters. There's a verdict for each letter whose sound isn't the word's first,
// and it counts the examples of all the word's spellings.
pub data Capitonym { word: Text, sounds: List<u32>, verdicts: List<Verdict?> }

pub fn Capitonym.byte_size(self) -> Int { @word.size + @sounds.size * 4 + @verdicts.size * 16 }

// `repeated` has the examples of each word that has more than one. The result is by spelling.
pub fn learn(repeated: Map<Text, List<read Example>>, ids: Map<Str, u32>) -> Map<Text, Capitonym> {
  var found = Map<Text, Capitonym>()
  for word, said in repeated {
    apart = set_apart(said)
    if apart.is_empty() { continue }
    votes = count_votes(said)
    for example in apart {
      found[example.word] = capitonym(word, example, said, votes, ids)
    }
  }

  found
}

// An example of each spelling that has just one pronunciation, which isn't the word's first.
fn set_apart(said: [read Example]) -> List<read Example> {
  if said.all(it => it.word == said[0].word) { return [] }

  var apart = List<read Example>()
  for _, same in said.group_by(it => it.word[..]) {
    own = same[0]
    if own.sounds != said[0].sounds and same.all(it => it.sounds == own.sounds) { apart.push(own) }
  }

  apart
}

// How many of the examples have each sound at each index.
fn count_votes(said: [read Example]) -> Map<(Size, Str), u32> {
  var votes = Map<(Size, Str), u32>()
  for example in said {
    for index, sound in example.sounds { votes.get_or_insert((index, sound), 0) += 1 }
  }

  votes
}

fn capitonym(
  word: Str,
  own: Example,
  said: [read Example],
  votes: Map<(Size, Str), u32>,
  ids: Map<Str, u32>,
) -> Capitonym {
  sounds = own.sounds.map(sound => ids.get(sound) else never)
  var verdicts = List<Verdict?>()
  for index, sound in own.sounds {
    verdicts.push(
      if sound == said[0].sounds[index] {
        none
      } else {
        agreeing = votes.get((index, sound)) else never
        Verdict { sound: sounds[index], agreeing, seen: u32(said.size) }
      }
    )
  }

  Capitonym { word, sounds, verdicts }
}
