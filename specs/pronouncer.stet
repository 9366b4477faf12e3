// The terms of pronouncer.stet's claims: what's too large, and what makes evidence true.

part of pronouncer

internal spec fn Pronouncer.training_letters(self) -> [Sample] { @samples }

internal spec fn Pronouncer.training_examples(self) -> [Example] { @examples }

// What has to be stored takes more than `limit` bytes: some words' ways, and then some entries.
internal spec fn is_too_large(examples: [Example], limit: Int) -> Bool {
  samples = samples_of(examples)
  any listings: Listings {
    listings.sounds == sounds_in(samples)
      and listings.are_needed(examples)
      and (size_of(listings.items) > limit
        or outgrows(samples, sounds_in(samples), limit - size_of(listings.items)))
  }
}

// Its context overrules a narrower one, and it has that context's sound and true counts.
internal spec fn Evidence.is_true_of(self, samples: [Sample]) -> Bool {
  heard = heard_in(samples, @context.place())
  @spelling is none
    and overrules(samples, @context.place())
    and unpruned(samples, @context.place()) is some(sound)
    and @sound == sound
    and @agreeing == heard.count_of(sound)
    and @seen == heard.size
}

// It's true, and is for the widest of the letter's contexts that overrules.
internal spec fn Evidence.decides(self, samples: [Sample], place: Place) -> Bool {
  @is_true_of(samples)
    and @context.place().is_context_of(place)
    and place.is_quiet_above(samples, @context.place().width())
}

internal spec fn Reading.is_right(self, samples: [Sample], place: Place) -> Bool {
  match self {
    :known(evidence) => evidence.decides(samples, place)
    :unfamiliar(_) => place.is_quiet_above(samples, 0)
  }
}

// It's this spelling's own entry for this letter. It has the whole word, and true counts.
internal spec fn Evidence.is_own(self, examples: [Example], word: Str, index: Int) -> Bool {
  said = examples_of(examples, small(word))
  0 <= index < letter_count(word)
    and @spelling == word
    and own_sound(examples, word, index) == @sound
    and @context.place() == place_in(small(word), index)
    and @agreeing == votes_for(said, index, @sound)
    and @seen == said.size
}

// No entry is there twice.
internal spec fn are_apart(all: [Evidence]) -> Bool {
  every j in 0..all.size {
    every i in 0..j {
      all[i].context != all[j].context or all[i].spelling != all[j].spelling
    }
  }
}
