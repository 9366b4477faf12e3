// A group of training letters, seen as the context that they share.

part of training

// A context that may have to be stored. `window` has its symbols, `before` of them left of its
// letter. `members` are the training letters that have it, and `inherited` is the sound of the next
// narrower context.
type Candidate {
  window: [u32],
  before: u32,
  starts_word: Bool,
  ends_word: Bool,
  members: [Occurrence],
  inherited: u32?,
  place: ProofOnly<Place>,
}

inline fn Candidate.new(
  corpus: Corpus,
  level: Level,
  group: Group,
  width: Size,
  place: ProofOnly<Place>,
) -> Candidate {
  proved require is_group(corpus, level.occurrences, group, place) and width == place.width()
  claim result.place == place and result.is_from(corpus)
  claim result.members.size == group.end - group.start

  proof group_has_window(corpus, level.occurrences, group, place)
  members = level.occurrences[group.start..group.end]
  start = Int(members[0].at) - group.before
  window = corpus.symbols[start..start + width]
  Candidate {
    window,
    before: group.before,
    starts_word: window[0] == edge_id,
    ends_word: window[width - 1] == edge_id,
    members,
    inherited: group.inherited,
    place,
  }
}

fn Candidate.is_whole_word(self) -> Bool { @starts_word and @ends_word }

// How its members are split: by one more symbol, on the side that it widens to. The wider contexts
// inherit `sound`.
inline fn Candidate.widening(self, sound: u32) -> Split {
  proved require @has_shape_of_place() and @window.size <= max_count
  claim result.distance == next_distance(@place) and result.before == next_focus(@place)
  claim result.inherited == sound

  if widens_rightward(@window.size, @starts_word, @ends_word) {
    Split { distance: @window.size - @before, before: @before, inherited: sound }
  } else {
    Split { distance: -Int(@before) - 1, before: @before + 1, inherited: sound }
  }
}

// Sets `letters` to its letters, and returns the offset there of the one that it's a context of.
fn Candidate.spell(self, alphabet: [Char], edit letters: Text) -> Size {
  spec first = Int(@window[0] == edge_id)
  spec end = @window.size - Int(@window[@window.size - 1] == edge_id)

  proved require is_window(@window, alphabet, @place) and @before == @place.focus
  claim utf8_chars(letters) == @place.symbols[first..end]
  claim result < letters.size and letters.is_boundary(result)
  claim letter_count(letters[..result]) == @before - first

  letters.clear()
  var letter_at: Size = 0
  for index, symbol in @window {
    invariant utf8_chars(letters) == @place.symbols[first..min(max(index, first), end)]
    invariant if index > @before {
      letter_at < letters.size
        and letters.is_boundary(letter_at)
        and letter_count(letters[..letter_at]) == @before - first
    }

    spec was = letters.bytes
    if index == @before { letter_at = letters.size }
    if symbol != edge_id { letters.push_char(alphabet[symbol - 1]) }
    prove index < @before or letters[..letter_at] == was[..letter_at]
  }

  letter_at
}
