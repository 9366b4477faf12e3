// Lemmas for suggestions.stet.

part of pronouncer

spec fn Guess.is_change_to(self, best: [LetterSound]) -> Bool {
  @index < best.size and best[@index] != :known(@evidence.sound)
}

spec fn Guess.effect_on(self, best: [LetterSound]) -> Effect {
  require @index < best.size

  effect_of(best, @index, :known(@evidence.sound))
}

// None sounds like the best, or like another.
spec fn are_unlike(guesses: [Guess], best: [LetterSound]) -> Bool {
  (every it in guesses { not sound_alike(best, it.applied_to(best)) })
    and every j in 0..guesses.size {
      every i in 0..j {
        not sound_alike(guesses[i].applied_to(best), guesses[j].applied_to(best))
      }
    }
}

proof fn effects_tell_apart(guesses: [Guess], best: [LetterSound]) {
  require every it in guesses { it.is_change_to(best) }
  require every j in 0..guesses.size {
    every i in 0..j { guesses[i].effect_on(best) != guesses[j].effect_on(best) }
  }

  claim are_unlike(guesses, best)

  prove every a in guesses {
    every b in guesses {
      if sound_alike(a.applied_to(best), b.applied_to(best)) {
        a.effect_on(best) == b.effect_on(best)
      }
    }
  } by {
    alike.alike_have_one_effect(
      best,
      a.index,
      :known(a.evidence.sound),
      b.index,
      :known(b.evidence.sound),
    )
  }
}

proof fn poll_is_true(voice: Pronouncer, context: Context, poll: Poll) {
  spec heard = heard_in(voice.samples, context.place())
  spec names = voice.sound_names

  require any item in voice.entries.added {
    item.context == context and item.verdict == poll.verdict and item.others == poll.others
  }

  claim overrules(voice.samples, context.place()) and poll.verdict.seen == heard.size
  claim poll.verdict.sound < names.size and poll.verdict.agreeing > 0
  claim poll.verdict.agreeing == heard.count_of(names[poll.verdict.sound])
  claim every it in poll.others {
    it.sound < names.size
      and 0 < it.count <= heard.size
      and it.count == heard.count_of(names[it.sound])
  }

  model.overruling_was_voted(voice.samples, context.place(), "")
}

proof fn own_way_leads(
  was: [Way],
  now: [Way],
  at: Int,
  own: Example,
  said: [Example],
  names: [Text],
) {
  spec firsts = ways_in(said)

  require are_ways(was, firsts, said, names), 0 <= at < was.size, now.size == was.size
  require spoken(firsts[at]) == spoken(own), now[1..] == was[..at] + was[at + 1..]
  require are_numbers_of(now[0].sounds, own.sounds, names), now[0].count == was[at].count

  claim are_ways(now, [own] + firsts[..at] + firsts[at + 1..], said, names)
}

spec fn are_named(sounds: [LetterSound], names: [Text]) -> Bool {
  sounds.size == names.size
    and every i, sound in sounds { sound is :known(name) and name == names[i] }
}

proof fn audible_are_spoken(sounds: [LetterSound], names: [Text]) {
  require are_named(sounds, names)
  decreases sounds.size
  claim are_named(audible(sounds), names.filter(name => name != ""))

  if sounds.size > 0 {
    last = sounds.size - 1
    audible_are_spoken(sounds[..last], names[..last])
  }
}

internal proof fn ways_sound_as_taught(
  a: Suggestion,
  a_way: Example,
  b: Suggestion,
  b_way: Example,
  said: [Example],
) {
  require a.is_way(a_way, said), b.is_way(b_way, said)
  claim if sound_alike(a.sounds, b.sounds) { spoken(a_way) == spoken(b_way) }

  audible_are_spoken(a.sounds, a_way.sounds)
  audible_are_spoken(b.sounds, b_way.sounds)
}
