# Notes

## Open questions
- **What should a word with several pronunciations get?** SPEC.md promises nothing for it. It gets
  the one that was listed first, whole. Voting letter by letter could blend the noun and the verb
  "record" into something that nobody says. The others still count in the evidence. That
  leaves three things to decide:
  - Nothing says that a word had several. The "read" that was taught both ways can show just
    `[e]`, 3 of 4, like any other word. The alternative is to flag it, or to return them all.
  - The first wins even against 100 examples of another. The alternative is the most common one.
  - A new word can still get a blend. With both "record"s taught, "records" can get R EH K AO R D Z.
- **What is a letter?** Here it's one Unicode code point, compared exactly. "A" isn't "a", and an
  "é" that's one code point isn't an "e" and an accent. The caller folds case and normalizes.
- **Should punctuation end a word?** Here it's a letter like any other. In "bake," the comma is
  flagged, and the e is no longer last, so it may be sounded. The caller splits text into words.
- **Should a failure give the letter's code point?** `UnfamiliarLetter`'s message has just the
  letter, so for a soft hyphen it looks empty.
- **Should a word's length be limited?** SPEC.md gives no limit, so there's none. One odd example
  of 100,000 letters can cost a minute and gigabytes. README.md has the figures.
- **Should a table be saved?** SPEC.md doesn't ask for it, so there's no file format. A program
  trains when it starts.

## Rules that must always hold
1. A word that I taught with one pronunciation comes back exactly as I taught it.
2. Of the stored contexts that match a letter, the widest decides its sound. One that doesn't match
   never does, whatever its hash.
3. Pruning never changes the sounds of a word that I taught.
4. A letter that was in none of my words is flagged, and never given a sound. No other letter is.
5. A longer context is stored only where it overrules a shorter one, so the table is much smaller
   than one that keeps every context.
6. The evidence is true: its context is in my word, and its counts are those of my training words.

## Other rules
- If sounds tie for the most votes in a context, the narrower context's sound stays if it's one of
  them. Otherwise the first in byte order wins. So the order of the examples only matters among
  the pronunciations of one word.
- An example that's supplied twice votes twice.
- An empty word, or no examples at all, is accepted and teaches nothing.
- An unfamiliar letter keeps its place in the word. Its neighbors are decided by contexts that stop
  short of it.
- If the examples are both misaligned and too large, the error is the first misaligned one.
