// Lemmas for corpus.stet.

part of corpus

// What's been laid out so far agrees with `text`, which may run on to the end of the word.
spec fn Layout.is_valid(self, text: [Int]) -> Bool {
  letters = @letter_ids.entry_list()
  sounds = @sound_ids.entry_list()
  @occurrences.size < @symbols.size <= text.size
    and @in_capitalized.size == text.size
    and letters.size <= @occurrences.size
    and sounds.size <= @occurrences.size
    and (every i, entry in letters { entry.value == i + 1 })
    and (every i, entry in sounds { entry.value == i })
    and (every i, symbol in @symbols {
      symbol <= letters.size
        and text[i] == if symbol == edge_id { word_edge } else { Int(letters[symbol - 1].key) }
    })
    and (every it in @occurrences {
      it.sound < sounds.size and sounds[it.sound].key == it.sample.sound
    })
    and (every it in @occurrences { @in_capitalized.get(it.at) == it.sample.in_capitalized })
    and every it in @occurrences { is_at(text, it.sample.place, it.at) }
}

proof fn one_more_example(examples: [Example], done: Int) {
  require 0 <= done < examples.size
  claim symbols_in(examples[..done + 1])
    == symbols_in(examples[..done]) + examples[done].sounds.size + 1
  claim symbols_in(examples[..done + 1]) <= symbols_in(examples)
  claim samples_of(examples[..done + 1])
    == samples_of(examples[..done]) + samples_in(examples[done])
}

proof fn one_more_sound(samples: [Sample], last: Sample) {
  spec earlier = sounds_in(samples)

  claim sounds_in(samples + [last])
    == if earlier.has(last.sound) { earlier } else { earlier + [last.sound] }
}

// A word shares its first edge with the one before it.
proof fn appends_word(text: [Int], word: Str) {
  spec longer = text + utf8_chars(word) + [word_edge]

  require text.size > 0, text[text.size - 1] == word_edge

  claim utf8_chars(word).size == word.char_count()
  claim every i in 0..utf8_chars(word).size { is_at(longer, place_in(word, i), text.size + i) }
}
