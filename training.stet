// Works out which contexts to store, without ever listing them all.
//
// It's a radix sort of the training letters by their surroundings. At each width, the letters that
// share a context are side by side, as a group. The group votes on a sound, and its context is
// stored if that overrules the sound that it inherited from the narrower one. A unanimous group
// goes no further, since no wider context could overrule it. The others are split by their next
// symbol. So the time depends on how far out each letter has to look, and not on its word's length.

part candidate, specs/training, proofs/groups, proofs/training

import ./contexts { Context, hash_of, widens_rightward }
import ./corpus { Corpus, Occurrence, TrainingError, edge_id, is_at, meaning, samples_at }
import ./flat_table { Builder, FlatTable, Item, Verdict, Votes, packed_size }
import ./level { Group, Level, Split, are_in_order, having }
import ./limits { max_count, max_packed_bytes }
import ./model {
  Place, Sample, are_distinct, first_in_small, heard_in, letter_count, narrower_sound, overrules,
  unpruned, word_edge,
}
import ./repeats { main_index }
import ./tally { Tally, name_of, names_of, winner }

// The first split, of all the training letters by the letter itself.
const by_letter = Split { distance: 0, before: 0, inherited: none }

// No stored context is wider than `widest`.
pub data Learned { entries: FlatTable, widest: Size }

// It fails if the entries would take more than `byte_limit` bytes.
pub fn learn(corpus: Corpus, byte_limit: u32 = max_packed_bytes) -> Learned fails TrainingError {
  spec samples = corpus.samples()

  claim if succeeds { is_table_for(result.entries.added, samples, corpus.sounds) }
  claim if succeeds { packed_size(result.entries.added) <= byte_limit }
  claim if succeeds {
    every it in result.entries.added { it.context.place().width() <= result.widest }
  }

  claim if fails {
    fails :too_large and outgrows(samples, corpus.sounds, byte_limit)
  }

  var trainer = Trainer(corpus, byte_limit), level = Level {}

  // No context is wider than the corpus, so the groups have run out by then.
  for width in 1..corpus.symbols.size + 1 {
    invariant trainer.is_ready_for(corpus, width) and trainer.builder.limit == byte_limit

    if trainer.next.groups.is_empty() { break }
    trainer.widen(edit level)
    for done, group in level.groups {
      invariant trainer.has_decided(corpus, level, width, done)

      trainer.decide(corpus, level, group, width)
    }
  }

  proof groups_fit_corpus(corpus, trainer.next, trainer.progress.next)
  Learned { entries: trainer.builder.finish(), widest: trainer.widest }
}

// `next` has the groups of the width after the one being decided. The tallies and `letters` are
// only kept so that each group needn't allocate its own.
type Trainer {
  builder: Builder,
  widest: Size = 0,
  next: Level = Level {},
  votes: Tally,
  symbols: Tally,
  letters: Text = "",
  progress: ProofOnly<Progress> = proof_only(no_progress()),
}

// It starts with a group for each letter.
inline fn Trainer.new(corpus: Corpus, byte_limit: u32) -> Trainer {
  claim result.is_ready_for(corpus, 1) and result.builder.limit == byte_limit

  var trainer = Trainer {
    builder: Builder(byte_limit),
    votes: Tally { counts: List.filled(corpus.sounds.size, u32(0)) },
    symbols: Tally { counts: List.filled(corpus.alphabet.size + 1, u32(0)) },
  }

  proof members_match(corpus.occurrences, corpus.occurrences.size, none)
  trainer.add_children(corpus, corpus.occurrences, by_letter, proof_only(none))
  spec letters = children_of(corpus, none, trainer.symbols.keys)
  trainer.progress = proof_only(Progress { ..no_progress(), next: letters })
  trainer
}

// Goes on to the next width, whose groups are left in `level`.
inline fn Trainer.widen(edit self, edit level: Level) {
  swap(edit level, edit @next)
  @next.occurrences.clear()
  @next.groups.clear()
  @progress = proof_only(@progress.widened())
}

// The group votes, is stored if it overrules, and is split unless nothing wider could overrule it.
inline fn Trainer.decide(edit self, corpus: Corpus, level: Level, group: Group, width: Size)
    fails TrainingError {
  spec samples = corpus.samples()
  spec done = old @progress.done

  proved require @has_decided(corpus, level, width, done) and level.groups.get(done) == group
  claim if succeeds { @has_decided(corpus, level, width, done + 1) }
  claim @builder.limit == old @builder.limit
  claim if fails {
    fails :too_large and outgrows(samples, corpus.sounds, @builder.limit)
  }

  candidate = Candidate(corpus, level, group, width, proof_only(@progress.current[done]))
  verdict = hold_vote(corpus, candidate, edit @votes)
  if candidate.inherited != verdict.sound { @store(corpus, candidate, verdict) }

  spec var children: [Place] = []
  if @votes.keys.size == 1 or candidate.is_whole_word() {
    proof has_no_children(corpus, candidate.place, corpus.sounds[verdict.sound])
  } else {
    split = candidate.widening(verdict.sound)
    @add_children(corpus, candidate.members, split, proof_only(candidate.place))
    spec children = children_of(corpus, candidate.place, @symbols.keys)
  }

  proof deciding_is_sound(samples, @progress, children)
  @progress = proof_only(@progress.decided(samples, children))
}

// Counts the members' sounds into `votes`, and chooses their context's sound.
inline fn hold_vote(corpus: Corpus, candidate: Candidate, edit votes: Tally) -> Verdict {
  spec samples = corpus.samples()
  spec context = candidate.place

  proved require votes.is_clearable() and votes.counts.size == corpus.sounds.size
  proved require candidate.is_from(corpus)
  claim votes.is_clearable() and votes.counts.size == corpus.sounds.size
  claim has_votes_of(votes, heard_in(samples, context), corpus.sounds)
  claim is_verdict(result, context, samples, corpus.sounds)
  claim overrules(samples, context) == (candidate.inherited != result.sound)
  claim if votes.keys.size == 1 {
    every sound in heard_in(samples, context) { sound == corpus.sounds[result.sound] }
  }

  members = candidate.members
  spec cast = members.map(it => it.sound)
  proof members_cast_votes(corpus, context)
  votes.clear()
  for done, member in members {
    invariant votes.has_counted(cast[..done]) and votes.counts.size == corpus.sounds.size

    votes.add(member.sound, proof_only(cast[..done]))
  }

  // A whole word's members are its pronunciations, and the main one is kept so as not to mix them.
  sound = if candidate.is_whole_word() {
    proof main_member_decides(corpus, context)
    members[main_index(members.map(it => corpus.in_capitalized[it.at]))].sound
  } else {
    winner(votes, candidate.inherited, corpus.sounds, proof_only(cast))
  }

  proof tally.names_count_alike(cast, corpus.sounds, sound)
  prove every id in 0..corpus.sounds.size {
    votes.counts[id] == heard_in(samples, context).count_of(corpus.sounds[id])
  } by {
    tally.names_count_alike(cast, corpus.sounds, id)
  }

  prove votes.keys.size != 1 or every each in cast { each == votes.keys[0] }
  Verdict { sound, agreeing: votes.counts[sound], seen: u32(members.size) }
}

// Adds the candidate's entry to the table, with the votes that were just counted.
inline fn Trainer.store(edit self, corpus: Corpus, candidate: Candidate, verdict: Verdict)
    fails TrainingError {
  spec samples = corpus.samples()
  spec place = candidate.place

  proved require candidate.is_from(corpus) and overrules(samples, place)
  proved require is_verdict(verdict, place, samples, corpus.sounds)
  proved require has_votes_of(@votes, heard_in(samples, place), corpus.sounds)
  proved require are_needed(@builder.added, samples, corpus.sounds)
  proved require are_distinct(places_of(@builder.added) + [place])
  claim @builder.limit == old @builder.limit and are_needed(@builder.added, samples, corpus.sounds)
  claim if succeeds {
    places_of(@builder.added) == places_of(old @builder.added) + [place]
  }

  claim if succeeds { @widest == place.width() }
  claim if fails {
    fails :too_large and outgrows(samples, corpus.sounds, @builder.limit)
  }

  letter_at = candidate.spell(corpus.alphabet, edit @letters)
  context = Context {
    letters: @letters,
    letter_at,
    starts_word: candidate.starts_word,
    ends_word: candidate.ends_word,
  }

  prove context.place() == place
  others = other_votes(corpus, @votes, verdict, candidate.place)

  // If the entry doesn't fit, these are the entries that outgrow the limit.
  spec entries = Entries {
    items: @builder.added + [Item { context, hash: hash_of(place), verdict, others }],
  }

  prove places_of(entries.items) == places_of(@builder.added) + [place]

  // So a refusal is always justified.
  prove packed_size(entries.items) <= @builder.limit
    or entries.outgrow(samples, corpus.sounds, @builder.limit)
  @builder.add(context, context.hash_code(), verdict, others) catch _ { fail :too_large }
  @widest = candidate.window.size
}

// The votes that the verdict went against. Suggestions draw their guesses from these.
fn other_votes(
  corpus: Corpus,
  votes: Tally,
  verdict: Verdict,
  context: ProofOnly<Place>,
) -> List<Votes> {
  spec heard = heard_in(corpus.samples(), context)

  proved require has_votes_of(votes, heard, corpus.sounds)
  proved require is_verdict(verdict, context, corpus.samples(), corpus.sounds)
  claim are_others(result, verdict, heard, corpus.sounds)
  claim result.is_empty() or verdict.agreeing < verdict.seen

  var others = List<Votes>()
  for done, sound in votes.keys {
    invariant every it in others {
      any i in 0..done { votes.keys[i] == it.sound }
    }

    // No sound is left out.
    invariant every i in 0..done {
      votes.keys[i] == verdict.sound or any it in others { it.sound == votes.keys[i] }
    }

    proof if sound != verdict.sound {
      counts_are_apart(heard, corpus.sounds[sound], corpus.sounds[verdict.sound])
    }

    if sound != verdict.sound { others.push(Votes { sound, count: votes.counts[sound] }) }
  }

  others
}

// Splits the members of `parent` into groups of the next width.
inline fn Trainer.add_children(
  edit self,
  corpus: Corpus,
  members: [Occurrence],
  split: Split,
  parent: ProofOnly<Place?>,
) {
  proved require @symbols.is_clearable() and @symbols.counts.size == corpus.alphabet.size + 1
  proved require stands_for(corpus, @next, @progress.next) and can_widen(parent)
  proved require members == members_in(corpus, parent)
  proved require @next.occurrences.size + members.size <= corpus.occurrences.size
  proved require split.distance == next_distance(parent) and split.before == next_focus(parent)
  proved require is_sound_of(corpus, parent, split.inherited)
  claim @symbols.is_clearable() and @symbols.counts.size == corpus.alphabet.size + 1
  claim stands_for(corpus, @next, @progress.next + children_of(corpus, parent, @symbols.keys))
  claim are_children(corpus.samples(), parent, children_of(corpus, parent, @symbols.keys))
  claim @next.occurrences.size == old @next.occurrences.size + members.size

  spec was = @next
  proof can_split(corpus, parent)
  @next.add_split(corpus.symbols, members, split, edit @symbols)
  proof {
    split_adds_children(corpus, was, @progress.next, @next, parent, split.inherited, @symbols.keys)
  }
}
