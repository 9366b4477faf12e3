fn contexts_of(word: Str, focus: Size) -> Text {
  require 1 <= focus <= word.char_count()

  spelling = Spelling(word)
  List.filled_by(spelling.symbol_count(), i => "{spelling.context(focus, i + 1)}").join(" ")
}

test "contexts widen to the right and the left in turn" {
  expect contexts_of("chord", 3) == "[o] [o]r h[o]r h[o]rd ch[o]rd ch[o]rd# #ch[o]rd#"
}

test "past one edge, they widen toward the other" {
  expect contexts_of("chin", 1) == "[c] [c]h #[c]h #[c]hi #[c]hin #[c]hin#"
  expect contexts_of("chin", 4) == "[n] [n]# i[n]# hi[n]# chi[n]# #chi[n]#"
  expect contexts_of("a", 1) == "[a] [a]# #[a]#"
}

test "a letter may take several bytes" {
  expect contexts_of("éß字", 2) == "[ß] [ß]字 é[ß]字 é[ß]字# #é[ß]字#"
}

// Reads a context's text as README.md tells a person to.
fn read_back(shown: Str) -> (Text, Int, Bool, Bool) {
  var letters = "", letter_at = -1, starts_word = false, ends_word = false, is_escaped = false
  for char in shown.chars {
    match char {
      _ if is_escaped => letters.push_char(char)
      '#' => if letter_at < 0 { starts_word = true } else { ends_word = true }
      '[' => letter_at = letters.size
      ']' | '\\' => {}
      else => letters.push_char(char)
    }

    is_escaped = char == '\\' and not is_escaped
  }

  (letters, letter_at, starts_word, ends_word)
}

fn expect_contexts_read_back(word: Str) {
  spelling = Spelling(word)
  for focus in 1..spelling.symbol_count() - 1 {
    for width in 1..=spelling.symbol_count() {
      it = spelling.context(focus, width)
      expect read_back("{it}") == ("{it.letters}", it.letter_at, it.starts_word, it.ends_word)
    }
  }
}

test "any context can be read back from its text, so no two look alike" (text: Text) {
  expect_contexts_read_back(text.first_chars(20))
}

test "a context can be read back when its letters look like the marks around them" {
  marks = `é#[]\`.char_list()
  expect_contexts_read_back(Text.from_chars([each(marks), each(marks), each(marks)]))
}

expect base *% inverse_base == 1

test "the running sums give each context's own hash" (text: Text) {
  spelling = Spelling(text.first_chars(20))
  for focus in 1..spelling.symbol_count() - 1 {
    for width in 1..=spelling.symbol_count() {
      context = spelling.context(focus, width)
      expect context.width() == width
      expect spelling.hash_code(focus, width) == context.hash_code()
    }
  }
}

test "the hash depends on the edges, and on which letter is meant" {
  spelling = Spelling("aaaa")
  var contexts = Set<Text>(), hashes = Set<u64>()
  for focus in 1..=4 {
    for width in 1..=6 {
      contexts.add("{spelling.context(focus, width)}")
      hashes.add(spelling.hash_code(focus, width))
    }
  }

  expect hashes.size == contexts.size
}
