// Lemmas for ways.stet.

part of ways

// What's been noted of a word, whose examples so far are `said`.
spec fn is_filed(
  examples: [Example],
  said: [Example],
  first: Size?,
  all: List<read Example>?,
) -> Bool {
  (first is none) == (said.size == 0)
    and (all is none) == (said.size <= 1)
    and (if first is some(i) { i < examples.size and examples[i] == said[0] })
    and if all is some(list) { list == said }
}

proof fn one_more_example(examples: [Example], done: Int) {
  require 0 <= done < examples.size
  claim every word: Text {
    examples_of(examples[..done + 1], word)
      == examples_of(examples[..done], word)
        + if small(examples[done].word) == word { [examples[done]] } else { [] }
  }
}

proof fn one_more_way(said: [Example], done: Int) {
  spec earlier = ways_in(said[..done])
  spec is_new = every way in earlier { spoken(way) != spoken(said[done]) }

  require 0 <= done < said.size

  claim ways_in(said[..done + 1]) == if is_new { earlier + [said[done]] } else { earlier }
  claim if is_new { count_alike(said[..done + 1], said[done]) == 1 }
  claim every way in earlier {
    count_alike(said[..done], way) <= done
      and count_alike(said[..done + 1], way)
        == count_alike(said[..done], way) + Int(spoken(way) == spoken(said[done]))
  }

  model.ways_cover(said[..done])
}
