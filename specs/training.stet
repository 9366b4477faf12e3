// The terms of training.stet's claims: which entries a table needs, and when they don't fit.

part of training

// It has the model's sound for the context, and the true counts.
pub spec fn is_verdict(
  verdict: Verdict,
  context: Place,
  samples: [Sample],
  sounds: [Text],
) -> Bool {
  verdict.sound < sounds.size
    and unpruned(samples, context) == sounds[verdict.sound]
    and verdict.agreeing == heard_in(samples, context).count_of(sounds[verdict.sound])
    and verdict.seen == heard_in(samples, context).size
}

// They're all the sounds that the context's letters had, besides the verdict's, each once and truly
// counted.
pub spec fn are_others(others: [Votes], verdict: Verdict, heard: [Text], sounds: [Text]) -> Bool {
  opaque

  (every j in 0..others.size {
    every i in 0..j { others[i].sound != others[j].sound }
  })
    and (every id, name in sounds {
      id == verdict.sound or heard.count_of(name) == 0 or any it in others { it.sound == id }
    })
    and every it in others {
      it.sound != verdict.sound
        and it.sound < sounds.size
        and 0 < it.count
        and it.count == heard.count_of(sounds[it.sound])
    }
}

pub spec fn places_of(items: [Item]) -> [Place] {
  opaque

  claim result.size == items.size and every i, it in items { result[i] == it.context.place() }

  items.map(it => it.context.place())
}

// Each entry overrules, and has the right hash, verdict and other votes.
pub spec fn are_needed(items: [Item], samples: [Sample], sounds: [Text]) -> Bool {
  every it in items {
    overrules(samples, it.context.place())
      and it.hash == hash_of(it.context.place())
      and is_verdict(it.verdict, it.context.place(), samples, sounds)
      and are_others(it.others, it.verdict, heard_in(samples, it.context.place()), sounds)
  }
}

// The entries are the contexts that overrule, each once.
pub spec fn is_table_for(items: [Item], samples: [Sample], sounds: [Text]) -> Bool {
  are_needed(items, samples, sounds) and are_distinct(places_of(items)) and every context: Place {
    if overrules(samples, context) { places_of(items).has(context) }
  }
}

// Some of the entries that have to be stored already take more than `limit` bytes.
pub spec fn outgrows(samples: [Sample], sounds: [Text], limit: Int) -> Bool {
  any some_entries: Entries { some_entries.outgrow(samples, sounds, limit) }
}

pub spec data Entries { items: List<Item> }

pub spec fn Entries.outgrow(self, samples: [Sample], sounds: [Text], limit: Int) -> Bool {
  are_distinct(places_of(@items))
    and are_needed(@items, samples, sounds)
    and packed_size(@items) > limit
}
