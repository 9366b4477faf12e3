// A short, ranked list of pronunciations for a word.

part of pronouncer

pub type LetterSound = alike.LetterSound

// A sound for each letter of a word, and why it's suggested.
pub data Suggestion { sounds: List<LetterSound>, kind: SuggestionKind }

// A taught way was given by that many examples. The best is what `pronounce` gives.
pub type SuggestionKind = taught(example_count: Int) | best | guess(Guess)

// The best pronunciation, but with the evidence's sound for the letter at `index`, counted from 0.
pub data Guess { index: Size, evidence: Evidence }

// Returns at most `limit` pronunciations, best first. No two sound alike. A word that was taught
// several ways gets just those. Any other gets what `pronounce` gives, and then guesses.
pub fn Pronouncer.suggest(self, word: Str, limit: Int) -> List<Suggestion> {
  if limit <= 0 { return [] }

  taught = @ways.get(word)
  if taught.is_empty() { return @best_and_guesses(word, limit) }
  taught.first_items(limit).map(way => @as_taught(way))
}

fn Pronouncer.as_taught(self, way: Way) -> Suggestion {
  from self

  Suggestion { sounds: way.sounds.map(id => :known(@sound_names[id])), kind: :taught(way.count) }
}

fn Pronouncer.best_and_guesses(self, word: Str, limit: Int) -> List<Suggestion> {
  require limit > 0

  best = @pronounce(word).map(reading => reading.sound())
  guesses = @guesses(word, best)
  var suggestions: List<Suggestion> = [Suggestion { sounds: best, kind: :best }]
  for guess in guesses.first_items(limit - 1) {
    var sounds = copy best
    sounds[guess.index] = :known(guess.evidence.sound)
    suggestions.push(Suggestion { sounds, kind: :guess(guess) })
  }

  suggestions
}

fn Reading.sound(self) -> LetterSound {
  match self {
    :known(evidence) => :known(evidence.sound)
    :unfamiliar(letter) => :unfamiliar(letter)
  }
}

// Every guess in order, but for those that sound like an earlier one.
fn Pronouncer.guesses(self, word: Str, best: [LetterSound]) -> List<Guess> {
  from self, word

  spelling = Spelling(word)
  var guesses = List<Guess>()
  for index, sound in best {
    for _, evidence in @heard_at(spelling, index + 1) {
      if sound != :known(evidence.sound) { guesses.push(Guess { index, evidence }) }
    }
  }

  guesses.sort_with(ranks_before)
  without_repeats(guesses, best)
}

fn without_repeats(take guesses: List<Guess>, best: [LetterSound]) -> List<Guess> {
  from guesses

  runs = Runs(best)
  var kept = List<Guess>(), effects = Set<Effect>()
  for guess in take guesses {
    if effects.add(runs.effect(guess.index, :known(guess.evidence.sound))) { kept.push(guess) }
  }

  kept
}

// Each sound that a letter's stored contexts had, by its number, and the context where its share is
// greatest. The widest comes first, and so keeps its place against an equal share.
fn Pronouncer.heard_at(self, spelling: Spelling, focus: Size) -> Map<u32, Evidence> {
  var heard = Map<u32, Evidence>()
  for width in reverse 1..min(@widest, spelling.symbol_count()) + 1 {
    hash = spelling.hash_code(focus, width)
    if not @entries.may_have(hash) { continue }
    context = spelling.context(focus, width)
    poll = @entries.poll(context, hash) else continue
    keep_greater(edit heard, poll.verdict.sound, @evidence(context, poll.verdict))
    for votes in poll.others {
      verdict = Verdict { sound: votes.sound, agreeing: votes.count, seen: poll.verdict.seen }
      keep_greater(edit heard, votes.sound, @evidence(context, verdict))
    }
  }

  heard
}

fn keep_greater(edit heard: Map<u32, Evidence>, sound: u32, take evidence: Evidence) {
  if heard.get(sound) is some(kept) and not has_greater_share(evidence, kept) { return }
  heard[sound] = evidence
}

fn has_greater_share(a: Evidence, b: Evidence) -> Bool {
  i128(a.agreeing) * b.seen > i128(b.agreeing) * a.seen
}

fn ranks_before(a: Guess, b: Guess) -> Bool {
  if has_greater_share(a.evidence, b.evidence) { return true }
  if has_greater_share(b.evidence, a.evidence) { return false }
  if a.index != b.index { a.index < b.index } else { a.evidence.sound < b.evidence.sound }
}
