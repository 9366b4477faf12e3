# pronouncer
Suggests pronunciations for words that aren't in a dictionary. It learns from words whose letters are already lined up with sounds, and gives each letter of a new word a sound and the evidence for it.

Add it with `stet add PATH_TO_THIS_FOLDER books/pronouncer`, and then:

```stet
import books/pronouncer { Example, Pronouncer }

fn main() {
  voice = Pronouncer.train([
    Example { word: "cat", sounds: ["K", "AE", "T"] },
    Example { word: "cot", sounds: ["K", "AA", "T"] },
    Example { word: "cell", sounds: ["S", "EH", "L", ""] },
  ])

  Console.print(voice.sounds("celt").join(" "))

  for reading in voice.pronounce("ceo!") {
    match reading {
      :known(it) => Console.print("{it.context} is {it.sound} in {it.agreeing} of {it.seen}")
      :unfamiliar(letter) => Console.print("{letter} is unfamiliar")
    }
  }

  for suggestion in voice.suggest("celt", 3) {
    Console.print(match suggestion.kind {
      :taught(count) => "taught by {count} examples"
      :best => "the best answer"
      :guess(it) => "or {it.evidence.sound} at index {it.index}, by {it.evidence.context}"
    })
  }
}
```
```text
S EH  T
[c]e is S in 1 of 1
[e] is EH in 1 of 1
[o] is AA in 1 of 1
! is unfamiliar
the best answer
or K at index 0, by [c]
or L at index 2, by [l]
```

An example has one sound for each letter. A sound is any text, such as `""` for a silent letter or `"K S"` for an x. If a spelling is given several pronunciations, it gets the first, and `suggest` lists them all.

A letter is a Unicode code point. A capital from A to Z is read as its small letter, both in the examples and in the words that you ask about, so you can pass words as they're printed. **But acronyms that are spelled out can spoil new words.** Some dictionaries are wholly in capitals, so training doesn't guess which examples are acronyms, and every example teaches. If you add US (`"Y UW", "EH S"`), UK, IT, AM and BBC to the demo's dictionary, "bus" goes from B AH S to B Y UW EH S. If that hurts, leave spelled-out acronyms out of training.

A letter outside A to Z is compared exactly, so É and é are different letters, and you should normalize accents first. An unfamiliar letter is flagged just as you wrote it.

| Call | What it does |
|-|-|
| `Pronouncer.train(examples)` | Builds the table. It fails with `:misaligned` if an example has the wrong number of sounds, and with `:too_large` at 2^32 letters and word edges, or 4 GiB of entries and taught ways. Neighboring words share an edge. |
| `pronounce(word)` | Returns a reading for each letter: `:known(evidence)` or `:unfamiliar(letter)`. |
| `sounds(word)` | Returns just the sounds, and fails with `UnfamiliarLetter` at the first letter that it can't read. |
| `suggest(word, limit)` | Returns at most `limit` pronunciations, best first. Zero or less gives none. |
| `stored()` | Lists every entry of the table, as evidence. |
| `entry_count()` | Says how many entries the table has. |
| `byte_size()` | Estimates the memory that the pronouncer keeps, to within a quarter in a native build. Training needs more while it runs. |

Evidence has the `sound`, the `context` that decided it, how many training letters were `seen` in that context, and how many of those were `agreeing`. It counts a capital and its small letter together, and its context is in small letters. It borrows from the pronouncer and the word, and so do the results of `sounds` and `suggest`.

A context is shown with its letter in brackets, and a `#` for each edge of the word that it reaches. A `#`, `[`, `]` or `\` that's a letter of the word gets a backslash before it. So `[c]#` is a c that ends a word, and `[c]\#` is the c of "c#".

## Capitonyms
A spelling that you taught always comes back as you first taught it. Any other spelling of that word gets the word's *main example*, which is its first that has no capital from A to Z. If they all have one, it's the first listed. A taught spelling whose first example differs from the main one is a *capitonym*. So if you teach "US" and "us" with different sounds, in either order, "US" is a capitonym, and "Us" gets the sounds of "us".

Capitals can't always tell which word is meant, and the pronouncer doesn't see the sentence. If you teach "Polish" and "polish", then "Polish" always gets the nationality's sounds, even in "Polish the silver". "POLISH" always gets the verb's, even in the headline "POLISH ELECTION". `suggest` lists both ways for either.

A capitonym has an entry for each letter where its sound differs. That entry's evidence has the whole word as its context, and a `spelling`, which is the only one that it matches. For any other entry, `spelling` is none. A capitonym takes about 140 bytes, and 16 to 20 more for each of its letters. That counts in `byte_size`, but not toward the 4 GiB limit. It adds up if you merge a dictionary in capitals with one that lines up its silent letters differently: 17,576 capitonyms of five letters take about 4 MB.

## Suggestions
A `Suggestion` has `sounds`, which has `:known(sound)` or `:unfamiliar(letter)` for each letter, and a `kind`. No two sound alike, which means being the same once silent letters are dropped.

| Kind | What it is |
|-|-|
| `:taught(example_count)` | One way of a word whose examples don't all sound alike. Such a word gets just its ways, each counted over all its spellings. The one that this spelling gets leads, lined up as `pronounce` gives it, and the rest follow in the order first listed. |
| `:best` | What `pronounce` gives. Any other word gets this first. |
| `:guess(guess)` | The best, with another sound for the letter at `guess.index`, counted from 0. `guess.evidence` has that sound, and the stored context of the letter where its share of the votes is greatest. |

Guesses go by that share. NOTES.md has the rules for ties.

## The demo
demo/main.stet learns from 124 English examples, and explains the words that you give it.

```text
$ stet build demo/main.stet -o tmp/demo
$ tmp/demo Knight
Knight: N AY T
  [k]n       silent 3 of 3
  [n]        N      34 of 38
  [i]g       AY     3 of 4
  [g]h       silent 3 of 3
  [h]        silent 21 of 26
  [t]        T      33 of 36
  1. - N AY - - T (best)
  2. - N IH - - T (guess at letter 3, [i] 25 of 34)
  3. K N AY - - T (guess at letter 1, [k] 15 of 24)
  4. - N AY G - T (guess at letter 4, [g] 8 of 14)
  5. - N AY - HH T (guess at letter 5, [h] 5 of 26)
```

With each example's word left out in turn, the first suggestion is right for 78 of the 124, and one of the five is for 114.

## How it works
A letter's contexts widen by one letter or word edge (`#`) at a time, to the right and the left in turn, until they cover the word:

    [o]   [o]r   h[o]r   h[o]rd   ch[o]rd   ch[o]rd#   #ch[o]rd#

Each context takes the sound that most of its training letters have. A bare letter is always stored, and a wider context only if its sound differs from the next narrower one's. The entries are packed into one flat hash table. A lookup tries the widest context first, and compares the letters of any entry that it finds, so a hash collision can't give a wrong sound.

For guesses, an entry also keeps the votes for its other sounds, which adds 1% to the benchmark's table. The words that were taught several ways are packed beside it, with their ways. No other word is kept, apart from capitonyms, which are in a map by their spelling.

bench/main.stet measures it on invented words that resemble English. It hasn't been measured on a real dictionary. On one core:

| Words | Contexts | Kept | Table | Training | Lookup |
|-:|-:|-:|-:|-:|-:|
| 130,000 | 8.8 million | 52,612 | 0.8 MB | 0.1 s | 90 ns a letter |
| 1,000,000 | 64.7 million | 419,125 | 6.9 MB | 1.3 s | 130 ns a letter |

A word can have any length, but each entry holds its own letters. So if letters can only be told apart from far away, time and space grow with the square of that distance: a "word" of 10,000 a's with random sounds takes under a second and 49 MB. One of 100,000 is refused as `:too_large`, but only after 45 s and 4 GB.

A lookup may try every width up to that of the widest entry, for each letter. So one very wide entry slows down every long word: if it's 40,000 wide, a word of 40,000 letters takes 4 s. Limit the length of examples that you don't trust.

`suggest` ranks every rival sound of every letter, however few suggestions you ask for. With the benchmark's table, a word takes about 12 µs, and one of a million letters takes 4 s and 850 MB. If 100,000 letters each have 200 rivals, it takes 16 s and over 4 GB. Each suggestion that's returned is as long as the word. A word that was taught several ways needs no ranking, but if the pronouncer has any capitonym, it's looked up as `pronounce` would, to find which way leads.

## What's proved, and what's tested
These rules are proved for any word, and any examples that `train` accepts. They hold for the real packed table, even if hashes collide. proved.stet states them. Capitals from A to Z are read as small letters throughout.
- A spelling comes back exactly as it was first taught, whatever else was taught.
- Any other spelling of a taught word gets the word's main example.
- Two spellings of a word, neither of which was taught, get the same sounds and evidence from `pronounce`. That they get the same guesses is only tested.
- If the examples and the word have no capitals, each is read exactly as it's written, and there are no capitonyms.
- A letter's evidence is a stored entry whose context is there in the word, and every other entry that matches there is narrower. A capitonym's entry counts as wider than the whole word.
- Pruning changes no sound, for a training word or a new one. Each letter gets what a table of every context would give it.
- A letter is flagged, as it was written, exactly when no example has it in either form.
- A context is stored exactly when its sound differs from the next narrower one's, and then only once. A spelling has its own entry for a letter exactly when it needs one to come back as taught.
- An entry's counts are those of the training letters that its context fits. At least one of them had its sound, and no other sound has more votes, unless the context is a whole word.
- The first suggestion is what `pronounce` gives, and asking for more only adds to the end of the list.
- If a word's examples don't all sound alike, its suggestions are those ways, each with its true count, and never a blend.
- A guess changes one letter of the first suggestion. Its context is stored and is there in the word, and its counts are true.
- No two suggestions sound alike. Sounds are compared whole, so "K S" on one letter differs from "K" and "S" on two.

The proofs rest on some definitions, which have to be read to be trusted. model.stet defines "a table of every context", the order of widening, the rule for ties, main examples, capitonyms and a word's ways, and calls none of the package's code. The others are `Context.place` in contexts.stet, `sound_alike` in alike.stet, and the spec functions in specs/. The size limit also rests on the packed sizes in flat_table.stet and way_table.stet.

The claims in pronouncer.stet and suggestions.stet prove that:
- `train`, `pronounce`, `sounds`, `suggest` and `stored` always end, and never panic. Running out of memory isn't covered.
- `pronounce` returns a reading for each letter. `sounds` returns their sounds, or fails with the first flagged letter.
- `suggest` returns at most the number asked for. Taught ways come in the order first listed, after the one that the spelling gets, and any other word gets the best answer and then only guesses.
- `train` refuses a misaligned example, and names the first.
- `train` accepts any other dictionary that fits, and refuses any that doesn't. That's exact to the byte, for entries and taught ways alike: it's `:too_large` just when it has 2^32 or more letters and word edges, or when its entries and ways, as they're packed, take 4 GiB or more. The table's buckets, the sounds' text and capitonyms don't count.

No index or sum in the package can fail. Two `panic`s are left, in `byte_size` and `entry_count`, for totals that no memory could hold. A `Context` that you build yourself is checked at run time to have its letter at `letter_at`.

These are only tested:
- That no guess is missed, that each has the context where its share is greatest, and that they come in the right order.
- That the table is small. On 10,000 invented words, it keeps under a thirtieth of the contexts, at under 18 bytes each. On 130,000, suggestions add under a quarter.
- That the filters stop most lookups of what isn't there, and that a word of 100,000 letters is quick to read and to make suggestions for, if near letters decide its sounds. Any other speed is only measured, by the benchmark.
- That the order of different words doesn't matter, and that the examples' capitals change nothing for a word that was taught in no spelling.
- That `byte_size` is within a quarter of the memory that one more pronouncer takes. test/memory.sh measures that in a real process, for nine kinds of dictionary.
- How a context or a failure is shown as text, and the demo.

The tests also try the proved rules, and the whole list of suggestions, against a second plain pronouncer, in tests/, and on a real hash collision. They try both of the size limits with small numbers in their place.

The lemmas are in proofs/. To read a file without its proof, run `stet doc FILE --code`.
