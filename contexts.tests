fn contexts_of(word: Str, focus: Size) -> Text {
  require 1 <= focus <= word.char_count()

  spelling = Spelling(word)
  List.filled_by(spelling.symbol_count(), i => "{spelling.context(focus, i + 1)}").join(" ")
}

test "contexts widen to the right and the left in turn" {
  expect contexts_of("chord", 3) == "[o] [o]r h[o]r h[o]rd ch[o]rd ch[o]rd# #ch[o]rd#"
}

test "past one edge, they widen toward the other" {
  expect contexts_of("chin", 1) == "[c] [c]h #[c]h #[c]hi #[c]hin #[c]hin#"
  expect contexts_of("chin", 4) == "[n] [n]# i[n]# hi[n]# chi[n]# #chi[n]#"
  expect contexts_of("a", 1) == "[a] [a]# #[a]#"
}

test "a letter may take several bytes" {
  expect contexts_of("éß字", 2) == "[ß] [ß]字 é[ß]字 é[ß]字# #é[ß]字#"
}

expect base *% inverse_base == 1

test "the running sums give each context's own hash" (text: Text) {
  spelling = Spelling(text.first_chars(20))
  for focus in 1..spelling.symbol_count() - 1 {
    for width in 1..=spelling.symbol_count() {
      context = spelling.context(focus, width)
      expect context.width() == width
      expect spelling.hash_code(focus, width) == context.hash_code()
    }
  }
}

test "the hash depends on the edges, and on which letter is meant" {
  spelling = Spelling("aaaa")
  var contexts = Set<Text>(), hashes = Set<u64>()
  for focus in 1..=4 {
    for width in 1..=6 {
      contexts.add("{spelling.context(focus, width)}")
      hashes.add(spelling.hash_code(focus, width))
    }
  }

  expect hashes.size == contexts.size
}
