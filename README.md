# pronouncer
This package suggests how to say words that aren't in a dictionary. You train it on words whose letters are already lined up with their sounds. It then gives each letter of a new word a sound, along with the evidence for that sound, and can list other likely ways to say the word. It was made for a talking book library, whose narrators meet words that their dictionary lacks.

## Getting started
Add it to your project with `stet add PATH_TO_THIS_FOLDER books/pronouncer`. This program trains it on three words, and then asks about two that it has never seen.

```stet
import books/pronouncer { Example, Pronouncer }

fn main() {
  // Each letter has one sound. The last l of "cell" is silent, so its sound is "".
  voice = Pronouncer.train([
    Example { word: "cat", sounds: ["K", "AE", "T"] },
    Example { word: "cot", sounds: ["K", "AA", "T"] },
    Example { word: "cell", sounds: ["S", "EH", "L", ""] },
  ])

  for suggestion in voice.suggest("celt", 3) {
    sounds = suggestion.sounds.map(sound => match sound {
      :known(name) => if name == "" { "-" } else { name }
      :unfamiliar(_) => "?"
    })

    reason = match suggestion.kind {
      :taught(count) => "taught by {count} examples"
      :best => "the best answer"
      :guess(it) => "a guess from {it.evidence.context}"
    }

    Console.print("{sounds.join(" ")} is {reason}")
  }

  for reading in voice.pronounce("ceo!") {
    match reading {
      :known(it) => Console.print("{it.context} is {it.sound} in {it.agreeing} of {it.seen}")
      :unfamiliar(letter) => Console.print("{letter} is unfamiliar")
    }
  }
}
```
```text
S EH - T is the best answer
K EH - T is a guess from [c]
S EH L T is a guess from [l]
[c]e is S in 1 of 1
[e] is EH in 1 of 1
[o] is AA in 1 of 1
! is unfamiliar
```

The first three lines are the suggestions for "celt". The program prints `-` for a silent letter. The best answer leaves the l silent, because only one of the two l's that it was taught had a sound. The other lines explain "ceo!", a letter at a time. For instance, the examples had one c before an e, and it sounded as S.

## The calls
| Call | What it does |
|-|-|
| `Pronouncer.train(examples)` | Learns from the examples. It fails with `:misaligned` if one has the wrong number of sounds, and with `:too_large` if they pass the [limits](#limits). |
| `suggest(word, limit)` | Returns at most `limit` pronunciations, best first. A limit of zero or less gives none. |
| `pronounce(word)` | Returns a reading for each letter, which is `:known(evidence)` or `:unfamiliar(letter)`. |
| `sounds(word)` | Returns just the sounds. It fails with `UnfamiliarLetter` at the first letter that it can't read. |
| `stored()` | Lists every entry of the table, as evidence. |
| `entry_count()` | Says how many entries the table has. |
| `byte_size()` | Estimates all the memory that the pronouncer keeps, to within a quarter in a native build. |

The results of `suggest`, `pronounce` and `sounds` borrow from the pronouncer and the word.

### Examples
An example has a word, and one sound for each of its letters. A letter is a Unicode code point. A sound is any text, such as `""` for a silent letter or `"K S"` for an x. If you teach a spelling several pronunciations, it gets the first one, and `suggest` lists them all.

A capital from A to Z is read as its small letter, both in the examples and in the words that you ask about. So you can pass words as they're printed. A letter that no example has in either form is *unfamiliar*. It gets no sound, and is flagged just as you wrote it.

### Evidence
Evidence has the `sound` and the `context` that decided it. It also says how many training letters were `seen` in that context, and how many of those were `agreeing`. Capitals and small letters are counted together, and the context is in small letters.

A context is shown with its letter in brackets, and a `#` for each edge of the word that it reaches. So `[c]#` is a c that ends a word. If `#`, `[`, `]` or `\` is a letter of the word, it gets a backslash, so `[c]\#` is the c of "c#".

### Suggestions
A `Suggestion` has a `kind`, and `sounds`, which holds `:known(sound)` or `:unfamiliar(letter)` for each letter. An unfamiliar letter is flagged in every suggestion, and doesn't make the call fail. No two suggestions *sound alike*, which means being the same once silent letters are dropped.

Most words get `:best` first, which is the answer that `pronounce` gives, and then guesses. A `:guess(guess)` is the best answer with another sound for the letter at `guess.index`, counted from 0. `guess.evidence` has that sound, and the letter's stored context where the sound had its greatest share of the votes. Guesses are ranked by that share. NOTES.md has the rules for ties.

If a word's examples don't all sound alike, its suggestions are just the ways that it was taught. Each is a `:taught(example_count)`, which counts the examples that sound that way, in all of the word's spellings. The way that your spelling gets comes first, lined up as `pronounce` gives it. The rest follow in the order that they were first listed.

### Words that differ only in their capitals
Spellings such as "Polish" and "polish" count as one word, but each spelling that you taught comes back as you first taught it. Any other spelling gets the word's *main example*. That's its first example that has no capital from A to Z, or simply its first if they all have one.

A taught spelling is a *capitonym* if its first example has other sounds than the main one, or has them on other letters. So if you teach "US" and "us" with different sounds, in either order, "US" is a capitonym, and "Us" gets the sounds of "us".

A capitonym has an entry for each letter where it differs from the main example. That entry's evidence has the whole word as its context, and a `spelling`, which is the only one that it matches. For any other entry, `spelling` is none.

## Limits
### Where an answer can mislead
- **A short new word can be wholly silent, with nothing flagged.** With the demo's dictionary, the best answer for "he" leaves both letters silent, since silence gets the most votes there for both h and e. Check for an answer with no sound in it, and look at the later suggestions.
- **Acronyms that are spelled out can spoil new words.** Some dictionaries are wholly in capitals, so training doesn't guess which examples are acronyms, and every example teaches. If you add US (`"Y UW", "EH S"`), UK, IT, AM and BBC to the demo's dictionary, "bus" goes from B AH S to B Y UW EH S. If that hurts, leave spelled-out acronyms out of training.
- **Capitals can't always tell which word is meant,** and the pronouncer doesn't see the sentence. If you teach "Polish" and "polish", then "Polish" always gets the nationality's sounds, even in "Polish the silver". "POLISH" always gets the verb's, even in the headline "POLISH ELECTION". `suggest` lists both ways for either.
- **A letter outside A to Z is compared exactly.** So É and é are different letters, and you should normalize accents first.
- **Sounds are compared whole.** "K S" on one letter differs from "K" and "S" on two, so two suggestions can be the same when they're spoken.

### Size
- Training fails with `:too_large` if the examples have 2^32 or more letters and word edges. Neighboring words share an edge.
- It also fails if the packed entries and taught ways would take 4 GiB or more. The table's buckets, the sounds' text and capitonyms don't count toward that, though they do count in `byte_size`.
- Training needs more memory while it runs than `byte_size` reports.
- A capitonym takes about 140 bytes, and 16 to 20 more for each of its letters. That adds up if you merge a dictionary in capitals with one that lines up its silent letters differently: 17,576 capitonyms of five letters take about 4 MB.

### Very long words
A word can have any length, but a very long one can be costly. **Limit the length of examples that you don't trust.**
- Each entry holds its own letters. So if letters can only be told apart from far away, time and space grow with the square of that distance. A "word" of 10,000 a's with random sounds takes under a second and 49 MB. One of 100,000 is refused as `:too_large`, but only after 45 s and 4 GB.
- For each letter, a lookup may try every width up to that of the widest entry. So one very wide entry slows down every long word. If it's 40,000 wide, a word of 40,000 letters takes 4 s.
- `suggest` ranks every rival sound of every letter, however few suggestions you ask for, and each one that it returns is as long as the word. With the benchmark's table, an ordinary word takes about 12 µs, but one of a million letters takes 4 s and 850 MB. If 100,000 letters each have 200 rivals, it takes 16 s and over 4 GB.
- A word that was taught several ways needs no ranking. But if the pronouncer has any capitonym, `suggest` pronounces that word to find which way leads.

## The demo
demo/main.stet learns from 124 English examples, and explains the words that you give it. A `-` is a silent letter.

```text
$ stet build demo/main.stet -o tmp/demo
$ tmp/demo Knight
Knight: N AY T
  [k]n       silent 3 of 3
  [n]        N      34 of 38
  [i]g       AY     3 of 4
  [g]h       silent 3 of 3
  [h]        silent 21 of 26
  [t]        T      33 of 36
  1. - N AY - - T (best)
  2. - N IH - - T (guess at letter 3, [i] 25 of 34)
  3. K N AY - - T (guess at letter 1, [k] 15 of 24)
  4. - N AY G - T (guess at letter 4, [g] 8 of 14)
  5. - N AY - HH T (guess at letter 5, [h] 5 of 26)
```

If each example's word is left out of training in turn, the first suggestion is right for 78 of the 124, and one of the five is for 114.

## How it works
A letter's contexts widen by one letter or word edge (`#`) at a time, to the right and the left in turn, until they cover the word:

    [o]   [o]r   h[o]r   h[o]rd   ch[o]rd   ch[o]rd#   #ch[o]rd#

Each context takes the sound that most of its training letters have, except that a whole word takes its main example's. A bare letter is always stored. A wider context is stored only if its sound differs from the next narrower one's. The entries are packed into one flat hash table. A lookup tries the widest context first, and compares the letters of any entry that it finds, so a hash collision can't give a wrong sound.

For guesses, an entry also keeps the votes for its other sounds, which adds 1% to the benchmark's table. The words that were taught several ways are packed beside the table, and capitonyms are kept in a map. No other word is kept.

bench/main.stet measures it on invented words that resemble English. It hasn't been measured on a real dictionary. These are the results on one core:

| Words | Contexts | Kept | Table | Training | Lookup |
|-:|-:|-:|-:|-:|-:|
| 130,000 | 8.8 million | 52,612 | 0.8 MB | 0.1 s | 90 ns a letter |
| 1,000,000 | 64.7 million | 419,125 | 6.9 MB | 1.3 s | 130 ns a letter |

To read the code, start at pronouncer.stet, and go on to training.stet and lookup.stet. `stet doc FILE --code` prints a file without its proofs. The lemmas are in proofs/.

## What's proved
These rules are proved for any word, and for any examples that `train` accepts. They hold for the real packed table, even if hashes collide. proved.stet states them. Capitals from A to Z are read as small letters throughout.
- A spelling comes back exactly as it was first taught, whatever else was taught.
- Any other spelling of a taught word gets the word's main example.
- Two spellings of a word, neither of which was taught, get the same sounds and evidence from `pronounce`.
- If the examples and the word have no capitals, each is read exactly as it's written, and there are no capitonyms.
- A letter's evidence is a stored entry whose context is there in the word, and every other entry that matches there is narrower. A capitonym's entry counts as wider than the whole word.
- Pruning changes no sound, for a training word or a new one. Each letter gets what a table of every context would give it.
- A letter is flagged, as it was written, exactly when no example has it in either form.
- A context is stored exactly when its sound differs from the next narrower one's, and then only once. A spelling has its own entry for a letter exactly when it needs one to come back as taught.
- An entry's counts are those of the training letters that its context fits. At least one of them had its sound, and no other sound has more votes, unless the context is a whole word.
- The first suggestion is what `pronounce` gives, and asking for more only adds to the end of the list.
- If a word's examples don't all sound alike, its suggestions are those ways, each with its true count, and never a blend.
- A guess changes one letter of the first suggestion. Its context is stored and is there in the word, and its counts are true.
- No two suggestions sound alike.

The claims on the calls themselves, in pronouncer.stet and suggestions.stet, prove these:
- `train`, `pronounce`, `sounds`, `suggest` and `stored` always end, and never panic. Running out of memory isn't covered.
- `pronounce` returns a reading for each letter. `sounds` returns their sounds, or fails with the first flagged letter.
- `suggest` returns at most the number asked for. Taught ways come in the order first listed, after the one that the spelling gets, and any other word gets the best answer and then only guesses.
- `train` refuses a misaligned example, and names the first.
- `train` accepts any other dictionary that fits, and refuses any that doesn't. It's `:too_large` just when it reaches one of the two limits under [Size](#size), exact to the byte.
- `entry_count` is the number of entries that `stored` lists.

No index or sum in the package can fail. Two `panic`s are left, in `byte_size` and `entry_count`, for totals that no memory could hold. A `Context` that you build yourself is checked at run time to have its letter at `letter_at`.

The proofs rest on some definitions, which have to be read to be trusted. model.stet defines "a table of every context", the order of widening, the rule for ties, main examples, capitonyms and a word's ways. It calls none of the package's code. The others are the spec functions in specs/, `Context.place` in contexts.stet and `sound_alike` in alike.stet. The size limit also rests on the packed sizes in flat_table.stet and way_table.stet.

## What's only tested
- No guess is missed, each has the context where its share is greatest, and they come in the right order.
- The table is small. On 10,000 invented words, it keeps under a thirtieth of the contexts, at under 18 bytes each. On 130,000, suggestions add under a quarter.
- The filters stop most lookups of what isn't there. A word of 100,000 letters is quick to read and to make suggestions for, if near letters decide its sounds. Any other speed is only measured, by the benchmark.
- The order of different words doesn't matter.
- A word that was taught in no spelling gets the same guesses however it's capitalized, and the examples' capitals change nothing for it.
- `byte_size` is within a quarter of the memory that one more pronouncer takes. test/memory.sh measures that in a real process, for nine kinds of dictionary.
- Contexts and failures are shown as described, and the demo and this page's example print what they should.

The tests in tests/ also try the proved rules, and the whole list of suggestions, against a second, plain pronouncer. Others try a real hash collision, and both of the size limits with small numbers in their place.
