// A short, ranked list of pronunciations for a word.

part of pronouncer

pub type LetterSound = alike.LetterSound

// A sound for each letter of a word, and why it's suggested.
pub data Suggestion { sounds: List<LetterSound>, kind: SuggestionKind }

// A taught way was given by that many examples. The best is what `pronounce` gives.
pub type SuggestionKind = taught(example_count: Int) | best | guess(Guess)

// The best pronunciation, but with the evidence's sound for the letter at `index`, counted from 0.
pub data Guess { index: Size, evidence: Evidence }

// Returns at most `limit` pronunciations, best first. No two sound alike. A word that was taught
// several ways gets just those. Any other gets what `pronounce` gives, and then guesses.
pub fn Pronouncer.suggest(self, word: Str, limit: Int) -> List<Suggestion> {
  spec said = examples_of(@training_examples(), small(word))
  spec taught_ways = ways_for(@training_examples(), word)

  claim never panics
  claim terminates
  claim result.size <= max(limit, 0) and (result.size == 0) == (limit <= 0)
  claim if taught_ways.size > 1 and limit > 0 {
    result.size == min(limit, taught_ways.size)
      and every i, it in result { it.is_way(taught_ways[i], said) }
  }

  claim if taught_ways.size <= 1 and limit > 0 {
    result[0].kind is :best
      and are_read_as(result[0].sounds, @pronounce(word))
      and are_guesses(result, @training_letters(), word)
  }

  if limit <= 0 { return [] }

  var taught = @ways_of(word)
  if taught.is_empty() { return @best_and_guesses(word, limit) }
  taught.truncate(limit)
  taught
}

// It's empty unless the word was taught several ways.
fn Pronouncer.ways_of(self, word: Str) -> List<Suggestion> {
  spec said = examples_of(@examples, small(word))

  claim result.is_empty() == (ways_in(said).size <= 1)
  claim result.is_empty() or are_taught_as(result, ways_for(@examples, word), said)

  var all = @ways.get(word.lower_ascii()).map(way => @as_taught(way))
  if all.is_empty() { return all }
  prove are_taught_as(all, ways_in(said), said)

  // This shortcut is only for speed. If no spelling differs from its main example, each gets the
  // way that was listed first, so the word needn't be pronounced, which is slow for a very long
  // one.
  if @capitonyms.is_empty() {
    proof first_way_leads(all, @examples, word)
    return all
  }

  // The way that this spelling gets goes first, lined up as `pronounce` gives it.
  best = @best_sounds(word)
  proof answer_is_a_way(self, word, all, best)
  at = all.find_where(way => alike.are_alike(way.sounds, best)) else never
  spec was = all
  way = all.remove(at)
  all.insert(0, Suggestion { sounds: best, kind: way.kind })
  proof own_way_leads(was, all, at, @examples, word)
  all
}

fn Pronouncer.as_taught(self, way: Way) -> Suggestion {
  from self
  proved require every id in way.sounds { id < @sound_names.size }

  Suggestion { sounds: way.sounds.map(id => :known(@sound_names[id])), kind: :taught(way.count) }
}

fn Pronouncer.best_and_guesses(self, word: Str, limit: Int) -> List<Suggestion> {
  spec first = @best_sounds(word)
  spec all = @guesses(word, first)

  require limit > 0
  claim result.size == min(limit, all.size + 1)
    and result[0].kind is :best
    and result[0].sounds == first
  claim every i in 1..result.size {
    result[i].kind == :guess(all[i - 1]) and result[i].sounds == all[i - 1].applied_to(first)
  }

  claim are_read_as(result[0].sounds, @pronounce(word)) and are_guesses(result, @samples, word)

  best = @best_sounds(word)
  guesses = @guesses(word, best)
  var suggestions: List<Suggestion> = [Suggestion { sounds: best, kind: :best }]
  for done, guess in guesses.first_items(limit - 1) {
    invariant suggestions.size == done + 1
      and suggestions[0].kind is :best
      and suggestions[0].sounds == best

    var sounds = copy best
    sounds[guess.index] = :known(guess.evidence.sound)
    suggestions.push(Suggestion { sounds, kind: :guess(guess) })
  }

  suggestions
}

fn Pronouncer.best_sounds(self, word: Str) -> List<LetterSound> {
  claim are_read_as(result, @pronounce(word)) and result.size == letter_count(word)

  @pronounce(word).map(reading => match reading {
    :known(evidence) => :known(evidence.sound)
    :unfamiliar(letter) => :unfamiliar(letter)
  })
}

// Every guess in order, but for those that sound like an earlier one.
fn Pronouncer.guesses(self, word: Str, best: [LetterSound]) -> List<Guess> {
  from self
  proved require best.size == letter_count(word)
  claim every it in result { it.is_rival(best, @samples, word) }
  claim are_unlike(result, best)

  lowered = word.lower_ascii()
  spelling = Spelling(lowered)
  var guesses = List<Guess>()
  for index, sound in best {
    invariant every it in guesses { it.is_rival(best, @samples, word) }

    for _, evidence in @heard_at(spelling, index + 1) {
      if sound != :known(evidence.sound) { guesses.push(Guess { index, evidence }) }
    }
  }

  guesses.sort_with(ranks_before)
  without_repeats(guesses, best)
}

fn without_repeats(take guesses: List<Guess>, best: [LetterSound]) -> List<Guess> {
  from guesses
  proved require every it in guesses { it.is_change_to(best) }
  claim every it in result { (old guesses).has(it) }
  claim are_unlike(result, best)

  runs = Runs(best)
  var kept = List<Guess>(), effects = Set<Effect>()
  for guess in take guesses {
    invariant every it in kept { (old guesses).has(it) and it.is_change_to(best) }
    invariant every it in kept { effects.has(it.effect_on(best)) }

    if effects.add(runs.effect(guess.index, :known(guess.evidence.sound))) { kept.push(guess) }
  }

  proof effects_tell_apart(kept, best)
  kept
}

// Each sound that a letter's stored contexts had, by its number, and the context where its share is
// greatest. The widest comes first, and so keeps its place against an equal share.
fn Pronouncer.heard_at(self, spelling: Spelling, focus: Size) -> Map<u32, Evidence> {
  spec place = place_in(spelling.word, focus - 1)

  from self
  proved require 1 <= focus <= letter_count(spelling.word)
  claim every _, it in result { it.is_heard_at(@samples, place) }

  var heard = Map<u32, Evidence>()
  for width in reverse 1..@widest_for(spelling) + 1 {
    invariant every _, it in heard { it.is_heard_at(@samples, place) }

    entry = @entry_at(spelling, focus, width) else continue
    proof entry_is_true(self, entry.item)
    context = entry.context()
    keep_greater(edit heard, entry.verdict.sound, @evidence(context, entry.verdict))
    for votes in entry.other_votes() {
      verdict = Verdict { sound: votes.sound, agreeing: votes.count, seen: entry.verdict.seen }
      keep_greater(edit heard, votes.sound, @evidence(context, verdict))
    }
  }

  heard
}

fn keep_greater(edit heard: Map<u32, Evidence>, sound: u32, take evidence: Evidence) {
  if heard.get(sound) is some(kept) and not has_greater_share(evidence, kept) { return }
  heard[sound] = evidence
}

fn has_greater_share(a: Evidence, b: Evidence) -> Bool {
  i128(a.agreeing) * b.seen > i128(b.agreeing) * a.seen
}

fn ranks_before(a: Guess, b: Guess) -> Bool {
  if has_greater_share(a.evidence, b.evidence) { return true }
  if has_greater_share(b.evidence, a.evidence) { return false }
  if a.index != b.index { a.index < b.index } else { a.evidence.sound < b.evidence.sound }
}
