// Lemmas for training.stet: each group has just the training letters of one context.

part of training

// A parent is the context that's being split. There's none for the first split, into bare letters.
spec fn width_of(parent: Place?) -> Int {
  if parent is some(it) { it.width() } else { 0 }
}

spec fn is_under(parent: Place?, place: Place) -> Bool {
  if parent is some(it) { it.is_context_of(place) } else { true }
}

// Where a parent's next symbol is, counting from its letter.
spec fn next_distance(parent: Place?) -> Int {
  some(it) = parent else return 0
  starts_word = it.symbols[0] == word_edge
  ends_word = it.symbols[it.width() - 1] == word_edge
  if not ends_word and (starts_word or it.width() % 2 == 1) {
    it.width() - it.focus
  } else {
    -it.focus - 1
  }
}

spec fn next_focus(parent: Place?) -> Int {
  some(it) = parent else return 0
  if next_distance(parent) > 0 { it.focus } else { it.focus + 1 }
}

spec fn child_of(parent: Place?, symbol: Int) -> Place {
  opaque

  claim result.width() == width_of(parent) + 1 and result.focus == next_focus(parent)
  claim result.symbols[result.focus + next_distance(parent)] == symbol

  some(it) = parent else return Place { symbols: [symbol], focus: 0 }
  if next_distance(parent) > 0 {
    Place { symbols: it.symbols + [symbol], focus: it.focus }
  } else {
    Place { symbols: [symbol] + it.symbols, focus: it.focus + 1 }
  }
}

spec fn can_widen(parent: Place?) -> Bool { not (parent is some(it) and it.is_whole_word()) }

// Widening a step at a time, as training does, gives the model's next context.
proof fn widens(text: [Int], place: Place, at: Int, parent: Place?) {
  spec next = at + next_distance(parent)

  require is_at(text, place, at), is_under(parent, place), can_widen(parent)

  claim width_of(parent) < place.width() and 0 <= next < text.size
  claim place.narrowed(width_of(parent) + 1) == child_of(parent, text[next])
}

// Of the first `count` occurrences, those that have this context.
spec fn members_of(occurrences: [Occurrence], count: Int, context: Place?) -> [Occurrence] {
  opaque

  claim result.size <= max(count, 0)

  if not (0 < count <= occurrences.size) { return [] }
  earlier = members_of(occurrences, count - 1, context)
  last = occurrences[count - 1]
  if is_under(context, last.sample.place) { earlier + [last] } else { earlier }
}

spec fn members_in(corpus: Corpus, context: Place?) -> [Occurrence] {
  members_of(corpus.occurrences, corpus.occurrences.size, context)
}

proof fn members_match(occurrences: [Occurrence], count: Int, context: Place?) {
  spec members = members_of(occurrences, count, context)

  require 0 <= count <= occurrences.size
  decreases count

  claim every it in members { occurrences.has(it) and is_under(context, it.sample.place) }
  claim every i in 0..count {
    if is_under(context, occurrences[i].sample.place) { members.has(occurrences[i]) }
  }

  claim if context is none { members == occurrences[..count] }

  if count > 0 { members_match(occurrences, count - 1, context) }
}

proof fn members_are_heard(occurrences: [Occurrence], count: Int, context: Place) {
  spec members = members_of(occurrences, count, context)
  spec heard = heard_in(samples_at(occurrences)[..count], context)

  require 0 <= count <= occurrences.size
  decreases count

  claim heard.size == members.size and every i, it in members { heard[i] == it.sample.sound }

  if count > 0 { members_are_heard(occurrences, count - 1, context) }
}

proof fn first_small_member(corpus: Corpus, count: Int, context: Place) {
  spec members = members_of(corpus.occurrences, count, context)
  spec first = first_in_small(corpus.samples()[..count], context)

  require 0 <= count <= corpus.occurrences.size
  decreases count

  claim (first is none) == every it in members { it.sample.in_capitalized }
  claim every i, it in members {
    if not it.sample.in_capitalized and (every j in 0..i { members[j].sample.in_capitalized }) {
      first == it.sample.sound
    }
  }

  if count > 0 { first_small_member(corpus, count - 1, context) }
}

// A letter has a child's context exactly when it has the parent's, and then the child's symbol.
proof fn has_child(corpus: Corpus, it: Occurrence, parent: Place?, key: u32) {
  spec child = child_of(parent, meaning(key, corpus.alphabet))

  require corpus.occurrences.has(it), can_widen(parent), key <= corpus.alphabet.size
  require is_under(parent, child)

  claim child.is_context_of(it.sample.place)
    == (is_under(parent, it.sample.place)
      and corpus.symbols.get(it.at + next_distance(parent)) == key)
}

proof fn split_gives_child(corpus: Corpus, count: Int, parent: Place?, key: u32) {
  spec members = members_of(corpus.occurrences, count, parent)
  spec child = child_of(parent, meaning(key, corpus.alphabet))

  require 0 <= count <= corpus.occurrences.size, can_widen(parent), key <= corpus.alphabet.size
  require is_under(parent, child)
  decreases count

  claim having(members, members.size, corpus.symbols, next_distance(parent), key)
    == members_of(corpus.occurrences, count, child)

  if count > 0 {
    earlier = members_of(corpus.occurrences, count - 1, parent)
    split_gives_child(corpus, count - 1, parent, key)
    has_child(corpus, corpus.occurrences[count - 1], parent, key)
    having_ignores_later(earlier, members, earlier.size, corpus.symbols, next_distance(parent), key)
  }
}

proof fn having_ignores_later(
  members: [Occurrence],
  more: [Occurrence],
  count: Int,
  symbols: [u32],
  distance: Int,
  key: u32,
) {
  require 0 <= count <= members.size <= more.size, every i, it in members { more[i] == it }
  decreases count
  claim having(members, count, symbols, distance, key)
    == having(more, count, symbols, distance, key)

  if count > 0 {
    having_ignores_later(members, more, count - 1, symbols, distance, key)
  }
}

spec fn is_group(corpus: Corpus, occurrences: [Occurrence], group: Group, context: Place) -> Bool {
  opaque

  group.start < group.end <= occurrences.size
    and occurrences[group.start..group.end] == members_in(corpus, context)
    and group.before == context.focus
    and (group.inherited is none or name_of(group.inherited, corpus.sounds) is not none)
    and name_of(group.inherited, corpus.sounds) == narrower_sound(corpus.samples(), context)
}

spec fn stands_for(corpus: Corpus, it: Level, contexts: [Place]) -> Bool {
  it.groups.size == contexts.size
    and are_in_order(it.groups, 0, 0, it.occurrences.size)
    and every i, context in contexts { is_group(corpus, it.occurrences, it.groups[i], context) }
}

spec fn children_of(corpus: Corpus, parent: Place?, keys: [u32]) -> [Place] {
  opaque

  require every key in keys { key <= corpus.alphabet.size }
  claim result.size == keys.size
  claim every j, key in keys { result[j] == child_of(parent, meaning(key, corpus.alphabet)) }

  keys.map(key => child_of(parent, meaning(key, corpus.alphabet)))
}

// They're one wider than the parent, and every wider context that overrules is under one of them.
spec fn are_children(samples: [Sample], parent: Place?, children: [Place]) -> Bool {
  opaque

  width = width_of(parent) + 1
  are_distinct(children)
    and (every child in children { child.width() == width and is_under(parent, child) })
    and every wider: Place {
      if overrules(samples, wider) and wider.width() >= width and is_under(parent, wider) {
        children.has(wider.narrowed(width))
      }
    }
}

// Each member's next symbol is in the corpus.
proof fn can_split(corpus: Corpus, parent: Place?) {
  require can_widen(parent)
  claim every it in members_in(corpus, parent) {
    0 <= it.at + next_distance(parent) < corpus.symbols.size
  }
}

// A symbol that some member has next gives a child, whose group is the members that have it.
proof fn key_gives_child(corpus: Corpus, parent: Place?, key: u32) {
  spec members = members_in(corpus, parent)
  spec chosen = having(members, members.size, corpus.symbols, next_distance(parent), key)
  spec child = child_of(parent, meaning(key, corpus.alphabet))

  require can_widen(parent), key <= corpus.alphabet.size, chosen.size > 0

  claim is_under(parent, child) and chosen == members_in(corpus, child)

  members_match(corpus.occurrences, corpus.occurrences.size, parent)

  split_gives_child(corpus, corpus.occurrences.size, parent, key)
}

proof fn overruling_has_key(corpus: Corpus, parent: Place?, keys: [u32], wider: Place) {
  spec distance = next_distance(parent)

  require can_widen(parent), every key in keys { key <= corpus.alphabet.size }
  require every it in members_in(corpus, parent) {
    corpus.symbols.get(it.at + distance) is some(key) and keys.has(key)
  }

  require overrules(corpus.samples(), wider),
    wider.width() > width_of(parent),
    is_under(parent, wider)

  claim children_of(corpus, parent, keys).has(wider.narrowed(width_of(parent) + 1))

  it = corpus.occurrences[witness(corpus, wider)]

  model.narrows_twice(it.sample.place, wider.width(), width_of(parent) + 1)
  members_match(corpus.occurrences, corpus.occurrences.size, parent)
  widens(corpus.text, it.sample.place, it.at, parent)
}

// The index of a training letter that has this context.
spec fn witness(corpus: Corpus, context: Place) -> Int {
  opaque

  require overrules(corpus.samples(), context)
  claim 0 <= result < corpus.occurrences.size
  claim context.is_context_of(corpus.occurrences[result].sample.place)

  model.overruling_is_heard(corpus.samples(), context)
  corpus.samples().find_where(it => context.is_context_of(it.place)) else 0
}

spec fn is_sound_of(corpus: Corpus, parent: Place?, sound: u32?) -> Bool {
  some(it) = parent else return sound is none
  name_of(sound, corpus.sounds) is some(name) and name == unpruned(corpus.samples(), it)
}

// After `add_split`, the level stands for the parent's children too.
proof fn split_adds_children(
  corpus: Corpus,
  was: Level,
  contexts: [Place],
  now: Level,
  parent: Place?,
  inherited: u32?,
  keys: [u32],
) {
  spec members = members_in(corpus, parent)
  spec children = children_of(corpus, parent, keys)

  require stands_for(corpus, was, contexts), can_widen(parent)
  require every key in keys { key <= corpus.alphabet.size }
  require now.has_split(was, members, corpus.symbols, next_distance(parent), keys)
  require every i in was.groups.size..now.groups.size {
    now.groups[i].before == next_focus(parent) and now.groups[i].inherited == inherited
  }

  require is_sound_of(corpus, parent, inherited)

  claim stands_for(corpus, now, contexts + children)
  claim are_children(corpus.samples(), parent, children)
  claim now.occurrences.size == was.occurrences.size + members.size

  first = was.groups.size
  prove every j, child in children {
    is_under(parent, child) and is_group(corpus, now.occurrences, now.groups[first + j], child)
  } by {
    key_gives_child(corpus, parent, keys[j])
  }

  prove every wider: Place {
    if overrules(corpus.samples(), wider)
        and wider.width() > width_of(parent)
        and is_under(parent, wider) {
      children.has(wider.narrowed(width_of(parent) + 1))
    }
  } by {
    overruling_has_key(corpus, parent, keys, wider)
  }
}
