// Finds a letter's contexts in the flat table, and gives its entries as evidence.

part of pronouncer

// A stored context of some letter.
type Match { entry: Entry, width: Size }

// Finds the letter's widest stored context that's no wider than `max_width`. Pruning leaves gaps
// among the widths, so a miss says nothing about the others.
inline fn Pronouncer.widest_match(
  self,
  spelling: Spelling,
  focus: Size,
  max_width: Size,
) -> Match? {
  spec place = place_in(spelling.word, focus - 1)
  spec last = min(max_width, place.width())

  from self
  proved require 1 <= focus <= letter_count(spelling.word)
  claim if result is some(it) {
    1 <= it.width <= last
      and @entries.added.has(it.entry.item)
      and it.entry.item.context.place() == place.narrowed(it.width)
  }

  claim every wider in (result?.width else 0) + 1..last + 1 {
    not overrules(@samples, place.narrowed(wider))
  }

  for width in reverse 1..min(max_width, spelling.symbol_count()) + 1 {
    invariant every wider in width..last + 1 { not overrules(@samples, place.narrowed(wider)) }

    hash = spelling.hash_code(focus, width)
    if not @entries.may_have(hash) { continue }
    context = spelling.context(focus, width)
    proof is_stored_as(self, context)
    if @entries.get(context, hash) is some(entry) { return Match { entry, width } }
  }

  none
}

// The widest stored context decides. Each letter that was seen is stored by itself, at width 1, so
// only an unfamiliar one has none.
inline fn Pronouncer.decide(self, spelling: Spelling, focus: Size) -> Evidence? {
  spec place = place_in(spelling.word, focus - 1)

  from self
  proved require 1 <= focus <= letter_count(spelling.word)
  claim if result is some(evidence) {
    evidence.decides(@samples, place)
  } else {
    place.is_quiet_above(@samples, 0)
  }

  prove every width in @widest + 1..place.width() + 1 {
    not overrules(@samples, place.narrowed(width))
  } by {
    is_stored(self, place.narrowed(width))
  }

  found = try @widest_match(spelling, focus, @widest)
  @evidence(found.entry.context(), found.entry.verdict)
}

fn Pronouncer.evidence(self, context: Context, verdict: Verdict) -> Evidence {
  proved require verdict.sound < @sound_names.size

  Evidence {
    sound: @sound_names[verdict.sound],
    context,
    agreeing: verdict.agreeing,
    seen: verdict.seen,
  }
}

// The entries that match any spelling.
fn Pronouncer.shared_entries(self) -> List<Evidence> {
  claim result.size == @entries.size
  claim every j in 0..result.size {
    every i in 0..j { result[i].context != result[j].context }
  }

  claim every it in result { it.is_true_of(@samples) }
  claim every context: Place {
    if overrules(@samples, context) {
      any it in result { it.context.place() == context }
    }
  }

  spec listed = @entries.listed()
  prove every context: Place {
    if overrules(@samples, context) {
      any it in listed { it.context.place() == context }
    }
  }

  @entries.list().map(((context, verdict)) => @evidence(context, verdict))
}
