// Lemmas for contexts.stet.

part of contexts

// The first `count` letters of the word end at this byte.
spec fn is_offset(word: [u8], offset: Int, count: Int) -> Bool {
  opaque

  claim if result { 0 <= offset <= word.size and word.is_boundary(offset) }

  word.is_boundary(offset) and letter_count(word[..offset]) == count
}

proof fn next_offset(word: [u8], offset: Int, count: Int) {
  require is_utf8(word), is_offset(word, offset, count), offset < word.size
  claim is_offset(word, offset + utf8_width(word[offset]), count + 1)
  claim 0 <= count < letter_count(word) and utf8_whole(word[offset..], 0)
  claim utf8_chars(word)[count] == utf8_point(word[offset..], 0)

  unfold is_offset(word, offset, count)
  end = offset + utf8_width(word[offset])
  utf8_chars_cut(word, offset)
  utf8_rest(word[offset..])
  prove word[offset..][utf8_width(word[offset])..] == word[end..]
  prove word.is_boundary(end)
  utf8_chars_cut(word, end)
  unfold utf8_chars(word[offset..])
  unfold is_offset(word, end, count + 1)
}

proof fn end_offsets(word: [u8]) {
  claim is_offset(word, word.size, letter_count(word))
  claim every count: Int {
    if is_offset(word, word.size, count) { count == letter_count(word) }
  }

  claim if is_utf8(word) { is_offset(word, 0, 0) }
}

// The bytes between two offsets hold the letters between their counts.
proof fn letters_between(word: [u8], start: Int, first: Int, end: Int, last: Int) {
  require is_utf8(word), is_offset(word, start, first), is_offset(word, end, last), start <= end
  claim 0 <= first <= last <= letter_count(word), (first == last) == (start == end)
  claim utf8_chars(word[start..end]) == utf8_chars(word)[first..last]

  unfold is_offset(word, start, first)
  unfold is_offset(word, end, last)
  utf8_chars_cut(word, end)
  utf8_chars_cut(word[..end], start)
  prove word[..end][..start] == word[..start] and word[..end][start..] == word[start..end]
  if start < end { utf8_rest(word[start..end]) }
}

proof fn offsets_rise(word: [u8], start: Int, first: Int, end: Int, last: Int) {
  require is_utf8(word), is_offset(word, start, first), is_offset(word, end, last), first <= last
  claim start <= end and (first == last) == (start == end) and 0 <= first
  claim last <= letter_count(word)
  claim utf8_chars(word[start..end]) == utf8_chars(word)[first..last]

  if start <= end {
    letters_between(word, start, first, end, last)
  } else {
    letters_between(word, end, last, start, first)
  }
}
