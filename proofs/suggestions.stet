// Lemmas for suggestions.stet.

part of pronouncer

spec fn Guess.is_change_to(self, best: [LetterSound]) -> Bool {
  @index < best.size and best[@index] != :known(@evidence.sound)
}

spec fn Guess.effect_on(self, best: [LetterSound]) -> Effect {
  require @index < best.size

  effect_of(best, @index, :known(@evidence.sound))
}

// None sounds like the best, or like another.
spec fn are_unlike(guesses: [Guess], best: [LetterSound]) -> Bool {
  (every it in guesses { not sound_alike(best, it.applied_to(best)) })
    and every j in 0..guesses.size {
      every i in 0..j {
        not sound_alike(guesses[i].applied_to(best), guesses[j].applied_to(best))
      }
    }
}

proof fn effects_tell_apart(guesses: [Guess], best: [LetterSound]) {
  require every it in guesses { it.is_change_to(best) }
  require every j in 0..guesses.size {
    every i in 0..j { guesses[i].effect_on(best) != guesses[j].effect_on(best) }
  }

  claim are_unlike(guesses, best)

  prove every a in guesses {
    every b in guesses {
      if sound_alike(a.applied_to(best), b.applied_to(best)) {
        a.effect_on(best) == b.effect_on(best)
      }
    }
  } by {
    alike.alike_have_one_effect(
      best,
      a.index,
      :known(a.evidence.sound),
      b.index,
      :known(b.evidence.sound),
    )
  }
}

proof fn entry_is_true(voice: Pronouncer, item: Item) {
  spec heard = heard_in(voice.samples, item.context.place())
  spec names = voice.sound_names

  require voice.entries.added.has(item)

  claim overrules(voice.samples, item.context.place()) and item.verdict.seen == heard.size
  claim item.verdict.sound < names.size and item.verdict.agreeing > 0
  claim item.verdict.agreeing == heard.count_of(names[item.verdict.sound])
  claim every it in item.others {
    it.sound < names.size
      and 0 < it.count <= heard.size
      and it.count == heard.count_of(names[it.sound])
  }

  model.overruling_was_voted(voice.samples, item.context.place(), "")
}

spec fn are_taught_as(all: [Suggestion], ways: [Example], said: [Example]) -> Bool {
  all.size == ways.size and every i, it in all { it.is_way(ways[i], said) }
}

proof fn first_way_leads(all: [Suggestion], examples: [Example], word: Str) {
  spec said = examples_of(examples, small(word))

  require said.size > 0, are_taught_as(all, ways_in(said), said)
  require every spelling: Text { capitonym_in(examples, spelling) is none }

  claim are_taught_as(all, ways_for(examples, word), said)

  model.first_way_is_first_listed(said)
  prove small(said[0].word) == small(word) and capitonym_in(examples, said[0].word) is none
  prove example_for(examples, word).sounds == said[0].sounds
}

// The answer is the spelling's example, so it sounds like just the way that that example does.
proof fn answer_is_a_way(voice: Pronouncer, word: Str, all: [Suggestion], best: [LetterSound]) {
  spec said = examples_of(voice.examples, small(word))
  spec own = example_for(voice.examples, word)

  require said.size > 0, are_taught_as(all, ways_in(said), said)
  require are_read_as(best, voice.pronounce(word))

  claim are_named(best, own.sounds)
  claim every i, it in all {
    sound_alike(it.sounds, best) == (spoken(ways_in(said)[i]) == spoken(own))
  }

  claim any it in all { sound_alike(it.sounds, best) }

  taught_word_gets_its_example(voice, word)
  model.ways_cover(said)
  prove said.has(own)
  prove every i, it in all {
    sound_alike(it.sounds, best) == (spoken(ways_in(said)[i]) == spoken(own))
  } by {
    named_sound_as_taught(it.sounds, ways_in(said)[i], best, own)
  }
}

proof fn own_way_leads(
  was: [Suggestion],
  now: [Suggestion],
  at: Int,
  examples: [Example],
  word: Str,
) {
  spec said = examples_of(examples, small(word))
  spec own = example_for(examples, word)

  require said.size > 0, are_taught_as(was, ways_in(said), said)
  require 0 <= at < was.size, now.size == was.size, now[1..] == was[..at] + was[at + 1..]
  require spoken(ways_in(said)[at]) == spoken(own)
  require are_named(now[0].sounds, own.sounds), now[0].kind == was[at].kind

  claim are_taught_as(now, ways_for(examples, word), said)

  firsts = ways_in(said)
  model.ways_cover(said)
  prove ways_for(examples, word) == [own] + firsts[..at] + firsts[at + 1..]
}

spec fn are_named(sounds: [LetterSound], names: [Text]) -> Bool {
  sounds.size == names.size
    and every i, sound in sounds { sound is :known(name) and name == names[i] }
}

proof fn audible_are_spoken(sounds: [LetterSound], names: [Text]) {
  require are_named(sounds, names)
  decreases sounds.size
  claim are_named(audible(sounds), names.filter(name => name != ""))

  if sounds.size > 0 {
    last = sounds.size - 1
    audible_are_spoken(sounds[..last], names[..last])
  }
}

internal proof fn named_sound_as_taught(
  a: [LetterSound],
  a_way: Example,
  b: [LetterSound],
  b_way: Example,
) {
  require are_named(a, a_way.sounds), are_named(b, b_way.sounds)
  claim sound_alike(a, b) == (spoken(a_way) == spoken(b_way))

  audible_are_spoken(a, a_way.sounds)
  audible_are_spoken(b, b_way.sounds)
}
