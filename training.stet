// Works out which contexts to store, without ever listing them all.
//
// It's a radix sort of the training letters by their surroundings. At each width, the letters that
// share a context are side by side, as a group. The group votes on a sound, and its context is
// stored if that overrules the sound that it inherited from the narrower one. A unanimous group
// goes no further, since no wider context could overrule it. The others are split by their next
// symbol. So the time depends on how far out each letter has to look, and not on its word's length.

part proofs/groups

import ./contexts { Context, widens_rightward }
import ./corpus { Corpus, Occurrence, TrainingError, edge, is_at, meaning, samples_at }
import ./flat_table { Builder, FlatTable, Verdict, max_entry_bytes }
import ./level { Group, Level, are_in_order, having }
import ./model {
  Place, Sample, are_distinct, heard_in, narrower_sound, overrules, unpruned, word_edge,
}
import ./tally { Tally, name_of, winner }

// No stored context is wider than `widest`.
pub data Learned { entries: FlatTable, widest: Size }

pub fn learn(corpus: Corpus, byte_limit: u32 = max_entry_bytes) -> Learned fails TrainingError {
  var builder = Builder(byte_limit), widest: Size = 0, letters = ""
  var votes = Tally { counts: List.filled(corpus.sounds.size, u32(0)) }
  var symbols = Tally { counts: List.filled(corpus.alphabet.size + 1, u32(0)) }
  var current = Level {}, next = Level {}, width = 1
  current.add_split(corpus.symbols, corpus.occurrences, 0, 0, none, edit symbols)

  // This ends, since a group is never split once it covers a whole word.
  while not current.groups.is_empty() {
    for group in current.groups {
      members = current.occurrences[group.start..group.end]
      start = Int(members[0].at) - group.before
      window = corpus.symbols[start..start + width]
      starts_word = window[0] == edge
      ends_word = window[width - 1] == edge
      is_whole_word = starts_word and ends_word

      votes.clear()
      spec cast = members.map(member => member.sound)
      for i, member in members { votes.add(member.sound, proof_only(cast[..i])) }

      // A whole word's members are its pronunciations, and the first is kept so as not to mix them.
      sound = if is_whole_word {
        members[0].sound
      } else {
        winner(votes, group.inherited, corpus.sounds, proof_only(cast))
      }

      if group.inherited != sound {
        letter_at = spell(window, group.before, corpus.alphabet, edit letters)
        context = Context { letters, letter_at, starts_word, ends_word }
        verdict = Verdict { sound, agreeing: votes.counts[sound], seen: u32(members.size) }
        builder.add(context, context.hash_code(), verdict) catch _ { fail :too_large }
        widest = width
      }

      if votes.keys.size == 1 or is_whole_word { continue }
      if widens_rightward(width, starts_word, ends_word) {
        next.add_split(
          corpus.symbols,
          members,
          width - group.before,
          group.before,
          sound,
          edit symbols,
        )
      } else {
        before = group.before + 1
        next.add_split(corpus.symbols, members, -Int(before), before, sound, edit symbols)
      }
    }

    swap(edit current, edit next)
    next.occurrences.clear()
    next.groups.clear()
    width += 1
  }

  Learned { entries: builder.finish(), widest }
}

// Sets `letters` to the window's letters, and returns the offset there of the symbol at `focus`.
fn spell(window: [u32], focus: Size, alphabet: [Char], edit letters: Text) -> Size {
  letters.clear()
  var letter_at: Size = 0
  for index, symbol in window {
    if index == focus { letter_at = letters.size }
    if symbol != edge { letters.push_char(alphabet[symbol - 1]) }
  }

  letter_at
}
