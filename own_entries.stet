// Gives the capitonyms' verdicts as entries, each of which matches just one spelling.

part of pronouncer

// The entry that this spelling has for one of its letters, if any. Its context is the whole word.
inline fn Pronouncer.own_entry(
  self,
  spelling: Str,
  capitonym: Capitonym,
  lowered: Spelling,
  focus: Size,
) -> Evidence? {
  from self, spelling, capitonym
  proved require is_kept(capitonym, spelling, @examples, @sound_names)
  proved require lowered.word == small(spelling) and 1 <= focus <= letter_count(spelling)
  claim (result is none) == (capitonym.verdicts[focus - 1] is none)
  claim if result is some(it) {
    it.is_own(@examples, spelling, focus - 1)
  } else {
    own_sound(@examples, spelling, focus - 1) is none
  }

  verdict = try capitonym.verdicts[focus - 1]

  // The context takes the capitonym's copy of the letters, so that it can outlive `lowered`.
  context = Context { ..lowered.whole_word(focus), letters: capitonym.word }
  Evidence { ..@evidence(context, verdict), spelling }
}

// The entries of every capitonym.
fn Pronouncer.all_own_entries(self) -> List<Evidence> {
  claim are_apart(result) and result.size == verdicts_in(@capitonyms.entry_list())
  claim every it in result {
    it.spelling is some(word) and it.is_own(@examples, word, it.context.place().focus - 1)
  }

  claim every word: Text {
    every index in 0..letter_count(word) {
      own_sound(@examples, word, index) is none
        or any it in result { it.is_own(@examples, word, index) }
    }
  }

  var all = List<Evidence>()
  for spelling, capitonym in @capitonyms {
    invariant all.size + verdicts_in(_rest.entry_list()) == verdicts_in(@capitonyms.entry_list())
    invariant every it in all {
      it.spelling is some(word)
        and not _rest.has(word)
        and it.is_own(@examples, word, it.context.place().focus - 1)
    }

    // No entry of an earlier capitonym is missing.
    invariant every word: Text {
      every index in 0..letter_count(word) {
        _rest.has(word)
          or own_sound(@examples, word, index) is none
          or any it in all { it.is_own(@examples, word, index) }
      }
    }

    prove capitonym.verdicts.size == letter_count(spelling)
    lowered = Spelling(capitonym.word)
    spec before = all
    for done in 0..capitonym.verdicts.size {
      invariant are_apart(all) and before.size <= all.size and all[..before.size] == before
      invariant all.size == before.size + capitonym.verdicts[..done].count(it => it is not none)
      invariant every j in before.size..all.size {
        all[j].is_own(@examples, spelling, all[j].context.place().focus - 1)
          and all[j].context.place().focus <= done
      }

      invariant every i in 0..done {
        own_sound(@examples, spelling, i) is none
          or any it in all { it.is_own(@examples, spelling, i) }
      }

      entry = @own_entry(spelling, capitonym, lowered, done + 1)
      if entry is some(evidence) { all.push(evidence) }
    }
  }

  all
}
