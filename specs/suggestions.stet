// The terms of suggestions.stet's claims: what makes a way or a guess true.

part of pronouncer

// It has this example's sounds, and counts the examples that sound like it.
internal spec fn Suggestion.is_way(self, way: Example, said: [Example]) -> Bool {
  @kind is :taught(count)
    and count == count_alike(said, way)
    and @sounds.size == way.sounds.size
    and every i, sound in @sounds { sound is :known(name) and name == way.sounds[i] }
}

// They're the sounds of these readings, with the same letters flagged.
internal spec fn are_read_as(sounds: [LetterSound], readings: [Reading]) -> Bool {
  sounds.size == readings.size and every i, reading in readings {
    match reading {
      :known(evidence) => sounds[i] == :known(evidence.sound)
      :unfamiliar(letter) => sounds[i] == :unfamiliar(letter)
    }
  }
}

// Its context is a stored one of the letter's, where `agreeing` of `seen` letters had its sound.
internal spec fn Evidence.is_heard_at(self, samples: [Sample], place: Place) -> Bool {
  opaque

  heard = heard_in(samples, @context.place())
  @spelling is none
    and overrules(samples, @context.place())
    and @context.place().is_context_of(place)
    and @agreeing == heard.count_of(@sound)
    and @agreeing > 0
    and @seen == heard.size
}

internal spec fn Guess.is_rival(self, best: [LetterSound], samples: [Sample], word: Str) -> Bool {
  @index < best.size
    and @index < letter_count(word)
    and best[@index] != :known(@evidence.sound)
    and @evidence.is_heard_at(samples, place_in(small(word), @index))
}

internal spec fn Guess.applied_to(self, best: [LetterSound]) -> [LetterSound] {
  if @index < best.size { best.with_item_at(@index, :known(@evidence.sound)) } else { best }
}

// After the first, each is the first with one letter changed to a rival. No two sound alike.
internal spec fn are_guesses(all: [Suggestion], samples: [Sample], word: Str) -> Bool {
  (every i in 1..all.size {
    all[i].kind is :guess(guess)
      and guess.is_rival(all[0].sounds, samples, word)
      and all[i].sounds == guess.applied_to(all[0].sounds)
  })
    and every j in 0..all.size {
      every i in 0..j { not sound_alike(all[i].sounds, all[j].sounds) }
    }
}
