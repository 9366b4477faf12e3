# Notes

## Open questions
None.

## Rules that must always hold
1. A spelling that I taught comes back exactly as I first taught it, whatever else I teach.
2. Of the stored contexts that match a letter, the widest decides its sound. One that doesn't match
   never does, whatever its hash.
3. Pruning never changes the sounds of a word that I taught.
4. A letter that was in none of my words is flagged, and never given a sound. No other letter is.
5. A longer context is stored only where it overrules a shorter one, so the table is much smaller
   than one that keeps every context.
6. The evidence is true: its context is in my word, and its counts are those of my training words.
7. The first suggestion is always the answer that `pronounce` gives me, and asking for more only
   adds to the end of the list.
8. A word that I taught several ways gets those ways as its suggestions, and never a blend of them.
9. A guess's evidence is true of my word and my examples, and no two suggestions sound alike.
10. A new word gets the same sounds, however I capitalize it.
11. If neither my examples nor my word has a capital, every answer is what comparing letters exactly
    would give.
12. A word that I taught in no spelling gets the same sounds, evidence and suggestions, whatever
    capitals my examples have.

## Other rules
- A spelling with several pronunciations gets the one that was listed first, whole, even against 100
  examples of another. A new word can still get a blend: with both "record"s taught, "records" can
  get R EH K AO R D Z.
- A letter is one Unicode code point. A capital from A to Z is read as its small letter, in examples
  and in words that are asked about, so spellings that differ only in those are one word. Any other
  letter is compared exactly, and the caller normalizes.
- Evidence and stored entries count both forms of a letter together, and show small letters.
- A letter is familiar if an example has it in either form. One that isn't is flagged as it was
  written.
- Punctuation is a letter like any other. The caller splits text into words.
- `UnfamiliarLetter`'s message has just the letter, even an invisible one, since the failure holds it.
- A word's length has no limit.
- The reported size is within a quarter of the memory that a pronouncer keeps. That includes what it
  takes to hold each sound and capitonym, which the 4 GiB limit doesn't.
- No table is saved. A program trains when it starts.
- If sounds tie for the most votes in a context, the narrower context's sound stays if it's one of
  them. Otherwise the first in byte order wins. So the order of the examples only matters among
  the pronunciations of one word.
- Every example votes, even an acronym that's spelled out. One that's supplied twice votes twice.
- An empty word, or no examples at all, is accepted and teaches nothing.
- An unfamiliar letter keeps its place in the word. Its neighbors are decided by contexts that stop
  short of it.
- If the examples are both misaligned and too large, the error is the first misaligned one.

### Capitonyms
- A word's main example is its first that has no capital from A to Z, or its first if they all have
  one. The word's whole-word contexts take its sounds, and so does any spelling that wasn't taught.
- A capitonym is a taught spelling whose first example has other sounds than the main one, or has
  them on other letters. Beside "polish", "Polish" is one. It gets its own first example.
- It has an entry for each letter where the two differ. That entry matches just that spelling, and
  counts as wider than the whole word. Its evidence has the whole word in small letters, the counts
  of all the word's examples, and the spelling.
- If its word has no other way, its guesses come from the entries that any spelling matches.
- Capitonyms count in the table's size, but not toward its limit.

### Suggestions
- A caller gets at most the number that it asks for, best first. Zero or less gives none.
- An unfamiliar letter doesn't fail the call. It's flagged in its place in every suggestion.
- A letter whose sound is the empty text is silent, and a flagged one isn't. Two pronunciations
  sound alike if they're the same once silent letters are dropped. Sounds are compared whole.
- If a word's examples don't all sound alike, its suggestions are just those ways, each with its
  number of examples in all spellings. Examples that sound alike are one way. The way that the
  spelling gets comes first, lined up as the answer is. The rest follow in the order first listed,
  each lined up as its first example was.
- Any other word gets `pronounce`'s answer, and then guesses. Each changes one letter to a rival,
  which is another sound that training letters had in any stored context that matches the letter.
- A rival takes its greatest share of a context's letters, and among equal shares the widest context.
- Guesses go by share, compared exactly, then by the earlier letter, and then by the sound's bytes.
  One that sounds like an earlier suggestion is left out, and doesn't use up a place.
- The table doesn't keep the dictionary, or which words were taught a single way, apart from
  capitonyms. What suggestions need counts in its size and its limit, and may add at most a quarter
  on the benchmark's 130,000 words, which took 805,327 bytes without it.
