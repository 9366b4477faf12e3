// Finds a letter's contexts in the flat table, and gives its entries as evidence.

part of pronouncer

// A lookup starts at this width, and tries each narrower one. Pruning leaves gaps among the widths,
// so a miss says nothing about the others.
fn Pronouncer.widest_for(self, spelling: Spelling) -> Size { min(@widest, spelling.symbol_count()) }

// The entry for the letter's context of this width, if that's stored.
inline fn Pronouncer.entry_at(self, spelling: Spelling, focus: Size, width: Size) -> Entry? {
  spec place = place_in(spelling.word, focus - 1)

  from self
  proved require 1 <= focus <= letter_count(spelling.word) and 1 <= width <= place.width()
  claim if result is some(entry) {
    @entries.added.has(entry.item) and entry.item.context.place() == place.narrowed(width)
  } else {
    not overrules(@samples, place.narrowed(width))
  }

  hash = spelling.hash_code(focus, width)
  if not @entries.may_have(hash) { return none }
  context = spelling.context(focus, width)
  proof is_stored_as(self, context)
  @entries.get(context, hash)
}

// The widest stored context decides. Each letter that was seen is stored by itself, at width 1, so
// only an unfamiliar one has none.
inline fn Pronouncer.decide(self, spelling: Spelling, focus: Size) -> Evidence? {
  spec place = place_in(spelling.word, focus - 1)

  from self
  proved require 1 <= focus <= letter_count(spelling.word)
  claim if result is some(evidence) {
    evidence.decides(@samples, place)
  } else {
    place.is_quiet_above(@samples, 0)
  }

  // The widths that aren't tried have no entries.
  prove every width in @widest + 1..place.width() + 1 {
    not overrules(@samples, place.narrowed(width))
  } by {
    is_stored(self, place.narrowed(width))
  }

  for width in reverse 1..@widest_for(spelling) + 1 {
    invariant place.is_quiet_above(@samples, width - 1)

    entry = @entry_at(spelling, focus, width) else continue
    return @evidence(entry.context(), entry.verdict)
  }

  none
}

fn Pronouncer.evidence(self, context: Context, verdict: Verdict) -> Evidence {
  proved require verdict.sound < @sound_names.size

  Evidence {
    sound: @sound_names[verdict.sound],
    context,
    agreeing: verdict.agreeing,
    seen: verdict.seen,
  }
}

// The entries that match any spelling.
fn Pronouncer.shared_entries(self) -> List<Evidence> {
  claim result.size == @entries.size
  claim every j in 0..result.size {
    every i in 0..j { result[i].context != result[j].context }
  }

  claim every it in result { it.is_true_of(@samples) }
  claim every context: Place {
    if overrules(@samples, context) {
      any it in result { it.context.place() == context }
    }
  }

  spec listed = @entries.listed()
  prove every context: Place {
    if overrules(@samples, context) {
      any it in listed { it.context.place() == context }
    }
  }

  @entries.list().map(((context, verdict)) => @evidence(context, verdict))
}
