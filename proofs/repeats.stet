// Lemmas for repeats.stet.

part of repeats

// What's been noted of a word, whose examples so far are `said`.
spec fn is_filed(
  examples: [Example],
  said: [Example],
  first: Size?,
  all: List<read Example>?,
) -> Bool {
  (first is none) == (said.size == 0)
    and (all is none) == (said.size <= 1)
    and (if first is some(i) { i < examples.size and examples[i] == said[0] })
    and if all is some(list) { list == said }
}

proof fn one_more_example(examples: [Example], done: Int) {
  require 0 <= done < examples.size
  claim every word: Text {
    examples_of(examples[..done + 1], word)
      == examples_of(examples[..done], word)
        + if small(examples[done].word) == word { [examples[done]] } else { [] }
  }
}
