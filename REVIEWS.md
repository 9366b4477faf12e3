# Reviews

## 2027-01-09, after "Read a capital as its small letter"
**No bug found.**

### What I tried
- A separate pronouncer, made from the rules in NOTES.md, on 6,000 random dictionaries. They had
  many ties, repeated words, mixed capitals, shifted silent letters, empty words, and letters such
  as NUL, `#`, `[`, `\`, É, İ and the Kelvin sign. All 152,720 answers of `pronounce`, `suggest`,
  `stored` and `entry_count` agreed, with limits from -1 to the largest Int.
- Large input: 500,000 capitonyms (3 s to train), a capitonym of a million letters, one word taught a
  million times, 21,000 different letters, 300,000 words with random sounds, and the 4 GiB refusal.
- README.md's example from another project, by `stet add`, the benchmark at both sizes, and the demo
  on odd words.

### For the owner to decide
Each of these follows NOTES.md or README.md, but could hurt a user. A `-` is a silent letter.

1. **An acronym that's listed first takes over the ordinary word at the start of a sentence.** Teach
   US `Y+UW EH+S` and then us `AH S`. "Us" gets `Y+UW EH+S`. A dictionary in byte order always lists
   "US", "IT" and "WHO" first. Should an untaught spelling prefer the one in small letters?
2. **Teaching a spelling a second time can give it another spelling's sounds.** Add us `AX S` to
   those two, and "us" itself gets `Y+UW EH+S`, which it was never taught. This is NOTES.md's second
   open question, but it happens even when the two examples sound alike. Teach Polish
   `P OW L IH SH -`, polish `P AA L IH SH -` and polish `P AA L IH - SH`. "polish" gets
   `P OW L IH SH -`, though it was only ever taught to sound one way. `sounds` gives no warning.
3. **One wrong first example beats any number of right ones.** Teach the `T HH IY` once, and then
   the `DH - AH` 100 times. "the" gets `T HH IY`, with evidence of 1 of 101.
4. **A new word can get a blend.** Teach record `R EH K ER - D`, record `R IH K AO R D` and s `Z`.
   "records" gets `R EH K AO R D Z`, and none of its five suggestions is `R EH K ER - D Z`.
5. **Two suggestions can be the same when spoken,** since sounds are compared whole. Teach ax as
   "AE", "K S" and as "AE K", "S", and both are suggested.
6. **Very long words are costly, as README.md warns.** No real word is this long, but an unsplit
   text could be.
   - A word of 40,000 letters, taught twice with every sound different, takes 35 s to train.
   - One of 100,000, taught twice with one sound different, takes 25 s to pronounce.
   - 100,000 a's with two random sounds aren't refused. They take 19 s and 4.8 GB, for a table of
     2.5 GB. With 40 sounds they're refused, after 4 GB.
   - Two suggestions for 100,000 letters with 200 rivals each take 6 s and 4.6 GB.

### A claim that says too little
`train`'s claim for `:too_large` would let it refuse nearly any dictionary, such as cat, cot and
cell. `Entries.outgrow` doesn't ask for the sounds' names to be distinct, so an entry may list one
rival again and again under new numbers, until it passes 4 GiB. A lemma that adds one such repeat was
proved, and isn't committed. So the claim allows a refusal whenever some letter has two sounds. I saw
no wrong refusal. README.md called this proved to within 4 bytes a sound, and now calls it tested.

## 2027-01-09, a second look
**No bug found.** The review above used random dictionaries and very long words, so this one didn't.

### What I tried
- Five dictionaries made from real text, with invented sounds: 37,000 words as printed, 40,000 in
  small letters, running prose with its punctuation, phrases, and words moved into other scripts.
  The readings and first 40 suggestions for 31,198 words, and every stored entry, agreed with a
  separate pronouncer in Python. I had no real pronouncing dictionary.
- Each of those from an importing program, built four ways: for development, optimized, as
  JavaScript, and as a release whose threads share one pronouncer. All gave the same output.
- The code from before the capitals ticket. Without capitals its answers are the same. The
  benchmark's table is 813,914 bytes in both, lookups are as fast, and training took 125 ms, against
  95 to 125.
- Five accents in one dictionary, every word in three cases, a million numbers as words, 36,000 sets
  of sounds, a word taught 100,000 times at random, and 256 words built for their hashes to collide.
  Each trained in under a second.
- Training 1,200 times in one process, where memory stayed level. `stet release` of the package. The
  demo on bytes that aren't UTF-8, control characters and an empty word.

### For the owner to decide
Each of these follows the tickets or NOTES.md, but could hurt a user.

1. **An acronym now teaches ordinary words its letters' names.** Add US `Y+UW EH+S`, UK `Y+UW K+EY`,
   IT `AY T+IY`, AM `EY EH+M` and BBC `B+IY B+IY S+IY` to the demo's dictionary. "bus" gets
   `B Y+UW EH+S`, "its" gets `AY T S` and "ham" gets `HH EY M`. Before the capitals ticket, the same
   examples gave `B AH S`, `IH T S` and `HH AE M`. Unlike gap 1 above, no order of the examples helps.
   README.md says to pass words as they're printed, with no warning. Should it say to leave out
   acronyms that are spelled out?
2. **A word can get no sound at all, with nothing flagged.** In the demo, "he", "eh" and the initials
   "H" and "E" are wholly silent, and that's ranked best. The heading is just `he: `. Should an
   answer that can be heard come first?
3. **Merging a dictionary in capitals with one in small letters can make most words capitonyms,**
   even if they sound alike and only their silent letters are lined up differently. I taught 29,804
   words twice, with 19,608 of them lined up differently. With both copies in small letters, the
   pronouncer took 1.8 MB. With the first in capitals, `byte_size` said 6.2 MB, and it took 11.4 MB.
   So README.md's 22 bytes a letter is about half of what a capitonym costs in memory.
