import ./corpus { Example }

// Each line is a word and then its sounds, one character for each letter.
fn corpus_of(lines: [Str]) -> Corpus {
  Corpus(lines.map(line => {
    (word, sounds) = line.cut(' ')
    Example { word, sounds: (sounds else "").char_list().map(sound => "{sound}") }
  }))
}

fn stored(lines: [Str]) -> Text {
  corpus = corpus_of(lines)
  entries = learn(corpus).entries.list().map(((context, verdict)) => {
    "{context}={corpus.sounds[verdict.sound]}:{verdict.agreeing}/{verdict.seen}"
  })

  entries.sorted().join(" ")
}

test "a regular spelling needs only its letters" {
  expect stored(["ab AB", "ba BA", "abba ABBA"]) == "[a]=A:4/4 [b]=B:4/4"
  expect stored([]) == "" and stored([""]) == ""
}

test "a wider context is stored where it overrules" {
  expect stored(["ca KA", "ac AK", "ce SE"]) == "[a]=A:2/2 [c]=K:2/3 [c]e=S:1/1 [e]=E:1/1"
}

test "contexts that only lead to an exception aren't stored" {
  expect stored(["ab AB", "ab AB", "abb XBB"]) == "#[a]bb=X:1/1 [a]=A:2/3 [b]=B:4/4"
}

test "an exception to an exception is stored, though it repeats the bare letter" {
  lines: List<Str> = ["a A", "a A", "a A", "ab XB", "ab XB", "bab BAB"]
  expect stored(lines) == "[a]=A:4/6 [a]b=X:2/3 [b]=B:4/4 b[a]b=A:1/1"
}

test "a tie doesn't overrule, even for a sound that sorts first" {
  expect stored(["a Z", "ab AB", "bab BZB"]) == "#[a]b=A:1/1 [a]=Z:2/3 [b]=B:3/3"
}

test "any other tie goes to the sound that sorts first, in either order" {
  expect stored(["a Z", "ab AB"]) == "[a]#=Z:1/1 [a]=A:1/2 [b]=B:1/1"
  expect stored(["ab AB", "a Z"]) == "[a]#=Z:1/1 [a]=A:1/2 [b]=B:1/1"
}

test "a whole word keeps its main example's sound, even if it's outvoted" {
  expect stored(["a Z", "a A", "a A"]) == "#[a]#=Z:1/3 [a]=A:2/3"
  expect stored(["A A", "a Z", "A A"]) == "#[a]#=Z:1/3 [a]=A:2/3"
  expect stored(["A Z", "A A", "A A"]) == "#[a]#=Z:1/3 [a]=A:2/3"
}

test "the width of the widest stored context is noted" {
  expect learn(corpus_of(["ab AB", "ab AB", "abb XBB"])).widest == 4
}

test "training fails if the entries don't fit" {
  expect learn(corpus_of(["ab AB"]), 12).entries.size == 2
  expect learn(corpus_of(["ab AB"]), 11) fails :too_large
}

test "an entry keeps the votes for its other sounds" {
  corpus = corpus_of(["a Z", "a A", "a A", "a E"])
  letter = Context { letters: "a", letter_at: 0, starts_word: false, ends_word: false }
  learned = learn(corpus)
  entry = try learned.entries.get(letter, letter.hash_code())
  expect entry.other_votes().map(it => "{corpus.sounds[it.sound]}:{it.count}") == ["Z:1", "E:1"]
}

// The one entry takes six bytes, and three more for its other sound.
test "the other votes count toward the limit" {
  expect learn(corpus_of(["a A", "a B"]), 9).entries.size == 1
  expect learn(corpus_of(["a A", "a B"]), 8) fails :too_large
}
