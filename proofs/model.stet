// Lemmas for model.stet.

part of model

proof fn letters_are_not_edges(word: [u8]) {
  decreases word.size
  claim every symbol in utf8_chars(word) { 0 <= symbol < word_edge }

  unfold utf8_chars(word)
  if word.size > 0 and utf8_whole(word, 0) { letters_are_not_edges(word[utf8_width(word[0])..]) }
}

pub proof fn places_are_in_words(word: [u8], index: Int) {
  require 0 <= index < letter_count(word)
  claim place_in(word, index).is_in_word()

  letters_are_not_edges(word)
}
