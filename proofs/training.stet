// Lemmas for training.stet: going through the groups stores just the contexts that overrule.

part of training

// The window of the corpus spells this context, whose edges can only be at its ends.
spec fn is_window(window: [u32], alphabet: [Char], context: Place) -> Bool {
  window.size == context.width()
    and window[context.focus] != edge_id
    and (every i in 1..window.size - 1 { window[i] != edge_id })
    and every i, symbol in window {
      symbol <= alphabet.size and context.symbols[i] == meaning(symbol, alphabet)
    }
}

spec fn Candidate.has_shape_of_place(self) -> Bool {
  @window.size == @place.width()
    and @before == @place.focus
    and @starts_word == (@place.symbols[0] == word_edge)
    and @ends_word == (@place.symbols[@place.width() - 1] == word_edge)
}

// It's what the corpus has for its place.
spec fn Candidate.is_from(self, corpus: Corpus) -> Bool {
  @has_shape_of_place()
    and @window.size <= corpus.symbols.size
    and is_window(@window, corpus.alphabet, @place)
    and @members == members_in(corpus, @place)
    and @members.size > 0
    and (if @inherited is some(sound) { sound < corpus.sounds.size })
    and name_of(@inherited, corpus.sounds) == narrower_sound(corpus.samples(), @place)
}

proof fn group_has_window(corpus: Corpus, occurrences: [Occurrence], group: Group, context: Place) {
  spec start = occurrences[group.start].at - group.before

  require is_group(corpus, occurrences, group, context)

  claim group.start < group.end <= occurrences.size and group.before == context.focus
  claim occurrences[group.start..group.end] == members_in(corpus, context)
  claim 0 <= start and start + context.width() <= corpus.symbols.size
  claim is_window(corpus.symbols[start..start + context.width()], corpus.alphabet, context)
  claim if group.inherited is some(sound) { sound < corpus.sounds.size }
  claim name_of(group.inherited, corpus.sounds) == narrower_sound(corpus.samples(), context)

  members_match(corpus.occurrences, corpus.occurrences.size, context)
}

// No group's context is wider than the corpus.
proof fn groups_fit_corpus(corpus: Corpus, level: Level, contexts: [Place]) {
  require stands_for(corpus, level, contexts)
  claim level.groups.is_empty() or contexts[0].width() <= corpus.symbols.size

  if not level.groups.is_empty() {
    group_has_window(corpus, level.occurrences, level.groups[0], contexts[0])
  }
}

proof fn members_cast_votes(corpus: Corpus, context: Place) {
  spec cast = members_in(corpus, context).map(it => it.sound)

  claim every sound in cast { sound < corpus.sounds.size }
  claim names_of(cast, corpus.sounds) == heard_in(corpus.samples(), context)

  members_match(corpus.occurrences, corpus.occurrences.size, context)
  members_are_heard(corpus.occurrences, corpus.occurrences.size, context)
}

// A whole word has the sound of its first member with no capital, or failing that of its first.
proof fn main_member_decides(corpus: Corpus, context: Place) {
  spec members = members_in(corpus, context)

  require context.is_whole_word(), members.size > 0

  claim every it in members { corpus.in_capitalized.get(it.at) == it.sample.in_capitalized }
  claim every it in members { corpus.sounds.get(it.sound) == it.sample.sound }
  claim if (every it in members { it.sample.in_capitalized }) {
    unpruned(corpus.samples(), context) == members[0].sample.sound
  }

  claim every i, it in members {
    if not it.sample.in_capitalized and (every j in 0..i { members[j].sample.in_capitalized }) {
      unpruned(corpus.samples(), context) == it.sample.sound
    }
  }

  members_match(corpus.occurrences, corpus.occurrences.size, context)
  members_are_heard(corpus.occurrences, corpus.occurrences.size, context)
  first_small_member(corpus, corpus.occurrences.size, context)
}

// The tally lists the sounds that were heard, each once and with its count.
spec fn has_votes_of(votes: Tally, heard: [Text], sounds: [Text]) -> Bool {
  opaque

  votes.counts.size == sounds.size
    and are_distinct(votes.keys)
    and (every id, name in sounds {
      heard.count_of(name) == 0 or any key in votes.keys { key == id }
    })
    and every id in votes.keys {
      id < sounds.size and votes.counts[id] > 0 and votes.counts[id] == heard.count_of(sounds[id])
    }
}

proof fn counts_are_apart(heard: [Text], a: Text, b: Text) {
  require a != b
  claim heard.count_of(a) + heard.count_of(b) <= heard.size
}

// A group that's unanimous, or is a whole word, has no wider context that overrules.
proof fn has_no_children(corpus: Corpus, context: Place, sound: Text) {
  spec samples = corpus.samples()

  require unpruned(samples, context) == sound
  require context.is_whole_word() or every each in heard_in(samples, context) { each == sound }

  claim are_children(samples, context, [])

  prove every wider: Place {
    if wider.width() > context.width() and context.is_context_of(wider) {
      not overrules(samples, wider)
    }
  } by {
    if not context.is_whole_word() {
      model.unanimous_stays(samples, context, sound, wider)
    } else if overrules(samples, wider) {
      it = corpus.occurrences[witness(corpus, wider)]
      unfold is_at(corpus.text, it.sample.place, it.at)
    }
  }
}

// Where training has got to. The first `done` of the `current` contexts have been decided, and
// `next` has their children.
spec data Progress {
  width: Int,
  stored: List<Place>,
  current: List<Place>,
  done: Int,
  next: List<Place>,
}

// Nothing comes up twice, and every context that overrules is stored or still to come.
spec fn Progress.is_sound(self, samples: [Sample]) -> Bool {
  opaque

  claim if result {
    @width >= 1 and 0 <= @done <= @current.size and are_distinct(@stored)
  }

  claim if result {
    every it in @current { it.width() == @width }
  }

  @width >= 1
    and 0 <= @done <= @current.size
    and are_distinct(@stored)
    and are_distinct(@current)
    and are_distinct(@next)
    and (every it in @current { it.width() == @width })
    and (every it in @stored {
      it.width() < @width or any i in 0..@done { @current[i] == it }
    })
    and (every it in @next {
      it.width() == @width + 1 and any i in 0..@done { @current[i] == it.narrowed(@width) }
    })
    and every it: Place {
      if overrules(samples, it) { @covers(it) }
    }
}

spec fn Progress.covers(self, it: Place) -> Bool {
  require @width >= 1, 0 <= @done

  @stored.has(it)
    or (it.width() >= @width
      and any i in @done..@current.size { @current[i] == it.narrowed(@width) })
    or (it.width() > @width and @next.has(it.narrowed(@width + 1)))
}

spec fn no_progress() -> Progress {
  Progress { width: 0, stored: [], current: [], done: 0, next: [] }
}

spec fn Progress.decided(self, samples: [Sample], children: [Place]) -> Progress {
  require 0 <= @done < @current.size

  context = @current[@done]
  stored = if overrules(samples, context) { @stored + [context] } else { @stored }
  Progress { ..self, stored, done: @done + 1, next: @next + children }
}

proof fn deciding_is_sound(samples: [Sample], was: Progress, children: [Place]) {
  spec now = was.decided(samples, children)

  require was.is_sound(samples), was.done < was.current.size
  require are_children(samples, was.current[was.done], children)

  claim now.is_sound(samples)
}

spec fn Progress.widened(self) -> Progress {
  Progress { width: @width + 1, stored: @stored, current: @next, done: 0, next: [] }
}

// Its table and its next groups are those that its progress lists, and its tallies can be reused.
spec fn Trainer.is_in_step(self, corpus: Corpus) -> Bool {
  @votes.is_clearable()
    and @votes.counts.size == corpus.sounds.size
    and @symbols.is_clearable()
    and @symbols.counts.size == corpus.alphabet.size + 1
    and @progress.stored == places_of(@builder.added)
    and are_needed(@builder.added, corpus.samples(), corpus.sounds)
    and @widest <= @progress.width
    and (every it in @progress.stored { it.width() <= @widest })
    and stands_for(corpus, @next, @progress.next)
}

// Every context that overrules is either stored, or under one of the next groups. So once those run
// out, all of them are stored.
spec fn Trainer.is_ready_for(self, corpus: Corpus, width: Int) -> Bool {
  @is_in_step(corpus)
    and @progress.width + 1 == width
    and @progress.widened().is_sound(corpus.samples())
    and @next.occurrences.size <= corpus.occurrences.size
}

// It has decided the first `done` groups of the level, and split just those.
spec fn Trainer.has_decided(self, corpus: Corpus, level: Level, width: Int, done: Int) -> Bool {
  @is_in_step(corpus)
    and @progress.is_sound(corpus.samples())
    and @progress.width == width
    and @progress.done == done
    and stands_for(corpus, level, @progress.current)
    and level.occurrences.size <= corpus.occurrences.size
    and @next.occurrences.size <= if done == 0 { 0 } else { level.groups[done - 1].end }
}

// The entry that a context needs is fixed, but for the order of its other votes.
proof fn needed_are_alike(a: Item, b: Item, samples: [Sample], sounds: [Text]) {
  spec heard = heard_in(samples, a.context.place())

  require are_distinct(sounds), a.context.place() == b.context.place()
  require is_verdict(a.verdict, a.context.place(), samples, sounds)
  require is_verdict(b.verdict, a.context.place(), samples, sounds)
  require are_others(a.others, a.verdict, heard, sounds)
  require are_others(b.others, b.verdict, heard, sounds)

  claim a.bytes().size == b.bytes().size

  contexts.place_is_exact(a.context, b.context)
  flat_table.order_of_votes_is_free(a, b)
}

// No choice of needed entries takes more than the whole table.
pub proof fn table_is_largest(items: [Item], samples: [Sample], sounds: [Text], limit: Int) {
  require are_distinct(sounds), is_table_for(items, samples, sounds), packed_size(items) <= limit
  claim not outgrows(samples, sounds, limit)

  prove every chosen: Entries { not chosen.outgrow(samples, sounds, limit) } by {
    if chosen.outgrow(samples, sounds, limit) {
      chosen_take_less(chosen.items, items, samples, sounds)
    }
  }
}

proof fn chosen_take_less(chosen: [Item], items: [Item], samples: [Sample], sounds: [Text]) {
  require are_distinct(sounds), is_table_for(items, samples, sounds)
  require are_distinct(places_of(chosen)), are_needed(chosen, samples, sounds)
  claim packed_size(chosen) <= packed_size(items)

  prove every a in chosen {
    every b in items {
      if a.context.place() == b.context.place() { a.bytes().size == b.bytes().size }
    }
  } by {
    needed_are_alike(a, b, samples, sounds)
  }

  model.part_sums_to_less(chosen, items, it => it.context.place(), it => it.bytes().size)
}
