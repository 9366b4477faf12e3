# Notes

## Open questions
None.

## Rules that must always hold
1. A spelling that I taught comes back exactly as I first taught it, whatever else I teach. Pruning
   never changes the sounds of a word that I taught.
2. Of the stored contexts that match a letter, the widest decides its sound. One that doesn't match
   never does, whatever its hash.
3. A letter that was in none of my words is flagged, and never given a sound. No other letter is.
4. A longer context is stored only where it overrules a shorter one, so the table is much smaller
   than one that keeps every context.
5. The evidence for an answer or a guess is true: its context is in my word, and its counts are
   those of my training words.
6. The first suggestion is always the answer that `pronounce` gives me, and asking for more only
   adds to the end of the list.
7. A word that I taught several ways gets those ways as its suggestions, and never a blend of them.
8. No two suggestions sound alike.
9. A word that I taught in no spelling gets the same sounds, however I capitalize it. It gets the
   same sounds, evidence and suggestions, whatever capitals my examples have.

## Other rules
These are the ones that neither SPEC.md nor README.md gives.

### Training
- If sounds tie for the most votes in a context, the narrower context's sound stays if it's one of
  them. Otherwise the first in byte order wins.
- An example that's supplied twice votes twice.
- An empty word, or no examples at all, is accepted and teaches nothing.
- If the examples are both misaligned and too large, the error is the first misaligned one.
- No table is saved. A program trains when it starts.

### Reading
- A new word can get a blend: with both "record"s taught, "records" can get R EH K AO R D Z.
- Punctuation is a letter like any other. The caller splits text into words.
- An unfamiliar letter keeps its place in the word. Its neighbors are decided by contexts that stop
  short of it.
- `UnfamiliarLetter`'s message has just the letter, even an invisible one, since the failure holds it.
- The evidence of a capitonym's own entry counts the word's examples in all their spellings.

### Suggestions
- A flagged letter isn't silent, so it's kept when two pronunciations are compared.
- Each taught way after the leading one is lined up as its first example was.
- A letter's rivals are the other sounds that training letters had in any stored context that matches
  it. A capitonym's rivals too come from the entries that any spelling matches.
- Of the contexts where a rival's share is greatest, the widest is its evidence.
- Shares are compared exactly. Guesses with equal shares go by the earlier letter, and then by the
  sound's bytes.
- A guess that sounds like an earlier suggestion is left out, and doesn't use up a place.
- What suggestions need counts in the table's size and its limit. It may add at most a quarter on the
  benchmark's 130,000 words, which took 805,327 bytes without it.
