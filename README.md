# pronouncer
Suggests pronunciations for words that aren't in a dictionary. It learns from words whose letters are already lined up with sounds, and gives each letter of a new word a sound and the evidence for it.

Add it with `stet add PATH_TO_THIS_FOLDER books/pronouncer`, and then:

```stet
import books/pronouncer { Example, Pronouncer }

fn main() {
  voice = Pronouncer.train([
    Example { word: "cat", sounds: ["K", "AE", "T"] },
    Example { word: "cot", sounds: ["K", "AA", "T"] },
    Example { word: "cell", sounds: ["S", "EH", "L", ""] },
  ])

  Console.print(voice.sounds("celt").join(" "))

  for reading in voice.pronounce("ceo!") {
    match reading {
      :known(it) => Console.print("{it.context} is {it.sound} in {it.agreeing} of {it.seen}")
      :unfamiliar(letter) => Console.print("{letter} is unfamiliar")
    }
  }
}
```
```text
S EH  T
[c]e is S in 1 of 1
[e] is EH in 1 of 1
[o] is AA in 1 of 1
! is unfamiliar
```

An example has one sound for each letter. A sound is any text, such as `""` for a silent letter or `"K S"` for an x. A letter is a Unicode code point, compared exactly, so fold case and normalize accents first. If a word is given several pronunciations, it gets the first.

| Call | What it does |
|-|-|
| `Pronouncer.train(examples)` | Builds the table. It fails with `:misaligned` if an example has the wrong number of sounds, and with `:too_large` at 2^32 letters and word edges, or 4 GiB of entries. Neighboring words share an edge. |
| `pronounce(word)` | Returns a reading for each letter: `:known(evidence)` or `:unfamiliar(letter)`. |
| `sounds(word)` | Returns just the sounds, and fails with `UnfamiliarLetter` at the first letter that it can't read. |
| `stored()` | Lists every entry of the table, as evidence. |
| `entry_count()`, `byte_size()` | Say how large the table is. |

Evidence has the `sound`, the `context` that decided it, how many training letters were `seen` in that context, and how many of those were `agreeing`. It borrows from the pronouncer and the word, and so does the result of `sounds`.

A context is shown with its letter in brackets, and a `#` for each edge of the word that it reaches. A `#`, `[`, `]` or `\` that's a letter of the word gets a backslash before it. So `[c]#` is a c that ends a word, and `[c]\#` is the c of "c#".

## The demo
demo/main.stet learns from 124 English examples, and explains the words that you give it.

```text
$ stet build demo/main.stet -o tmp/demo
$ tmp/demo knight
knight: N AY T
  [k]n       silent 3 of 3
  [n]        N      34 of 38
  [i]g       AY     3 of 4
  [g]h       silent 3 of 3
  [h]        silent 21 of 26
  [t]        T      33 of 36
```

## How it works
A letter's contexts widen by one letter or word edge (`#`) at a time, to the right and the left in turn, until they cover the word:

    [o]   [o]r   h[o]r   h[o]rd   ch[o]rd   ch[o]rd#   #ch[o]rd#

Each context takes the sound that most of its training letters have. A bare letter is always stored, and a wider context only if its sound differs from the next narrower one's. The entries are packed into one flat hash table. A lookup tries the widest context first, and compares the letters of any entry that it finds, so a hash collision can't give a wrong sound.

bench/main.stet measures it on invented words that resemble English. It hasn't been measured on a real dictionary. On one core:

| Words | Contexts | Kept | Table | Training | Lookup |
|-:|-:|-:|-:|-:|-:|
| 130,000 | 8.8 million | 52,612 | 0.8 MB | 0.1 s | 90 ns a letter |
| 1,000,000 | 64.7 million | 419,125 | 6.9 MB | 1.3 s | 130 ns a letter |

A word can have any length, but each entry holds its own letters. So if letters can only be told apart from far away, time and space grow with the square of that distance: a "word" of 10,000 a's with random sounds takes under a second and 49 MB. One of 100,000 is refused as `:too_large`, but only after 45 s and 4 GB.

A lookup may try every width up to that of the widest entry, for each letter. So one very wide entry slows down every long word: if it's 40,000 wide, a word of 40,000 letters takes 4 s. Limit the length of examples that you don't trust.

## What's proved, and what's tested
These are proved for any examples that `train` accepts and any word, of the real packed table, whatever its hashes do. proved.stet states them.
- A word comes back as it was first taught, so one with a single pronunciation comes back exactly.
- A letter's evidence is a stored entry whose context is there in the word, and every other stored context that fits there is narrower.
- Pruning changes no sound, for a training word or a new one. Each letter gets what a table of every context would give it.
- A letter is flagged exactly when no example has it.
- A context is stored exactly when its sound differs from the next narrower one's, and then only once.
- An entry's counts are those of the training letters that its context fits. At least one of them had its sound, and no other sound has more votes, unless the context is a whole word.

"A table of every context" is the one that model.stet describes, with the order of widening and the rule for ties. It calls none of the package's code, and has to be read to be trusted, along with `Context.place` in contexts.stet.

The claims in pronouncer.stet prove that:
- `train`, `pronounce`, `sounds` and `stored` always end, and never panic. Running out of memory isn't covered.
- `pronounce` returns a reading for each letter. `sounds` returns their sounds, or fails with the first flagged letter.
- `train` refuses a misaligned example, and names the first. It refuses 2^32 letters and word edges. Its only other refusal is when the entries that it has to store take 4 GiB. That claim doesn't fix how the sounds are numbered, so it's loose by up to 4 bytes an entry.

No index or sum in the package can fail. One `panic` is left, in `byte_size`, for a total of over 2^63 bytes. A `Context` that you build yourself is checked at run time to have its letter at `letter_at`.

These are only tested:
- That the table is small. On 10,000 invented words, it keeps under a thirtieth of the contexts, at under 18 bytes each.
- That the filters stop most lookups of what isn't there, and that a word of 100,000 letters is quick if near letters decide its sounds. Any other speed is only measured, by the benchmark.
- That the order of different words doesn't matter.
- `byte_size`, how a context or a failure is shown as text, and the demo.

The tests also try the proved rules against a second plain pronouncer, in tests/, and on a real hash collision. They try both of the size limits with small numbers in their place.

The lemmas are in proofs/. To read a file without its proof, run `stet doc FILE --code`.
