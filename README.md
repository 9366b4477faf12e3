# pronouncer
Suggests pronunciations for words that aren't in a dictionary. It learns from words whose letters are already lined up with sounds, and gives each letter of a new word a sound and the evidence for it.

Add it with `stet add PATH_TO_THIS_FOLDER books/pronouncer`, and then:

```stet
import books/pronouncer { Example, Pronouncer }

fn main() {
  voice = Pronouncer.train([
    Example { word: "cat", sounds: ["K", "AE", "T"] },
    Example { word: "cot", sounds: ["K", "AA", "T"] },
    Example { word: "cell", sounds: ["S", "EH", "L", ""] },
  ])

  Console.print(voice.sounds("celt").join(" "))

  for reading in voice.pronounce("ceo!") {
    match reading {
      :known(it) => Console.print("{it.context} is {it.sound} in {it.agreeing} of {it.seen}")
      :unfamiliar(letter) => Console.print("{letter} is unfamiliar")
    }
  }
}
```
```text
S EH  T
[c]e is S in 1 of 1
[e] is EH in 1 of 1
[o] is AA in 1 of 1
! is unfamiliar
```

An example has one sound for each letter. A sound is any text, such as `""` for a silent letter or `"K S"` for an x. A letter is a Unicode code point, compared exactly, so fold case and normalize accents first. If a word is given several pronunciations, it gets the first.

| Call | What it does |
|-|-|
| `Pronouncer.train(examples)` | Builds the table. It fails with `:misaligned` if an example has the wrong number of sounds, and with `:too_large` past 2^32 letters and word edges, or 4 GiB of entries. |
| `pronounce(word)` | Returns a reading for each letter: `:known(evidence)` or `:unfamiliar(letter)`. |
| `sounds(word)` | Returns just the sounds, and fails with `UnfamiliarLetter` at the first letter that it can't read. |
| `stored()` | Lists every entry of the table, as evidence. |
| `entry_count()`, `byte_size()` | Say how large the table is. |

Evidence has the `sound`, the `context` that decided it, how many training letters were `seen` in that context, and how many of those were `agreeing`. It borrows from the pronouncer and the word.

## The demo
demo/main.stet learns from 124 English examples, and explains the words that you give it.

```text
$ stet build demo/main.stet -o tmp/demo
$ tmp/demo knight
knight: N AY T
  [k]n       silent 3 of 3
  [n]        N      34 of 38
  [i]g       AY     3 of 4
  [g]h       silent 3 of 3
  [h]        silent 21 of 26
  [t]        T      33 of 36
```

## How it works
A letter's contexts widen by one letter or word edge (`#`) at a time, to the right and the left in turn, until they cover the word:

    [o]   [o]r   h[o]r   h[o]rd   ch[o]rd   ch[o]rd#   #ch[o]rd#

Each context takes the sound that most of its training letters have. A bare letter is always stored, and a wider context only if its sound differs from the next narrower one's. The entries are packed into one flat hash table. A lookup tries the widest context first, and compares the letters of any entry that it finds, so a hash collision can't give a wrong sound.

bench/main.stet measures it on invented words that resemble English. It hasn't been measured on a real dictionary. On one core:

| Words | Contexts | Kept | Table | Training | Lookup |
|-:|-:|-:|-:|-:|-:|
| 130,000 | 8.8 million | 52,612 | 0.8 MB | 0.1 s | 90 ns a letter |
| 1,000,000 | 64.7 million | 419,125 | 6.9 MB | 1.3 s | 130 ns a letter |

A word can have any length, but each entry holds its own letters. So if letters can only be told apart from far away, time and space grow with the square of that distance: a "word" of 10,000 a's with random sounds takes 0.2 s and 49 MB.

## What's proved, and what's tested
Proved, for calls that return:
- `pronounce` returns as many readings as the word has letters.
- The check on the examples refuses them exactly when one has the wrong number of sounds.
- The formula that places a context covers the letter, stays within the word's edges, and widens by one letter or edge on the same side as training's does. Applying them to a word is only tested.
- No sound in a tally has more votes than the one that's picked from it. Counting the votes is only tested.

The main rules are only tested, on generated dictionaries, and against a plain version in tests/ that keeps every context:
- A word with one pronunciation comes back exactly.
- The widest stored context that matches decides, even when hashes collide.
- Pruning changes no sound, for a training word or a new one.
- A letter is flagged exactly when no example has it.
- A wider context is stored exactly when it overrules, and the counts in the evidence are true.

Indexes and arithmetic that the compiler can't prove safe are checked at run time. The limit of 2^32 training letters has no test.
