// Finds the words that have more than one example, and says which of those is the main one.
//
// ways.stet keeps such a word's ways, and capitonyms.stet its spellings that differ from the main
// example. The table's whole-word contexts take the main example's sounds.

part proofs/repeats

import ./corpus { Example }
import ./model { examples_of, small }

// It has all the examples of each word that has more than one.
pub spec fn are_repeated(repeated: Map<Text, List<read Example>>, examples: [Example]) -> Bool {
  (every word, said in repeated { said == examples_of(examples, word) and said.size > 1 })
    and every word: Text { examples_of(examples, word).size <= 1 or repeated.has(word) }
}

// The examples of each word that has more than one, by its small letters. Most have just one, and
// never get a list.
pub fn find(examples: [Example]) -> Map<Text, List<read Example>> {
  claim are_repeated(result, examples)

  words = examples.map(example => example.word.lower_ascii())
  var firsts = Map<Str, Size>(), repeated = Map<Text, List<read Example>>()
  firsts.reserve(examples.size)
  for index, example in examples {
    invariant every word: Text {
      is_filed(examples, examples_of(examples[..index], word), firsts.get(word), repeated.get(word))
    }

    invariant every _, first in firsts { first < index }

    prove words[index] == small(example.word)
    proof one_more_example(examples, index)
    first = firsts.get_or_insert(words[index], index)
    if first != index {
      repeated.get_or_insert(words[index], [examples[first]]).push(example)
    }
  }

  repeated
}

// Which of a word's examples is its main one: the first that has no capital, or the first if they
// all have one. Both training.stet and capitonyms.stet ask here. They have to agree, since a
// capitonym only keeps the sounds that differ from the table's.
pub fn main_index(are_capitalized: [Bool]) -> Size { are_capitalized.find(false) else 0 }
