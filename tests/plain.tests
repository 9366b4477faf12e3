// A slow pronouncer that keeps every context and prunes nothing. It's written from SPEC.md and
// NOTES.md, and shares no code with the package.

import pronouncer { Example }

// A context is kept as it's shown, as in "#[c]ho". A capitonym's entry has its spelling.
pub data Entry { context: Text, sound: Text, agreeing: Int, seen: Int, spelling: Text? = none }

pub fn small(word: Str) -> Text {
  Text.from_chars(word.char_list().map(letter => {
    at = "ABCDEFGHIJKLMNOPQRSTUVWXYZ".char_list().find(letter) else return letter
    "abcdefghijklmnopqrstuvwxyz".char_list()[at]
  }))
}

// Every context of a letter, from the narrowest to the whole word.
pub fn contexts_of(word: Str, index: Int) -> List<Text> {
  var row: List<Text> = ["#"]
  for letter in small(word).chars {
    row.push(if `#[]\`.contains("{letter}") { "\\{letter}" } else { "{letter}" })
  }

  row.push("#")
  var context = "[{row[index + 1]}]", left = index, right = index + 2
  var all: List<Text> = [context]
  while left >= 0 or right < row.size {
    if right < row.size {
      context = "{context}{row[right]}"
      all.push(context)
      right += 1
    }

    if left >= 0 {
      context = "{row[left]}{context}"
      all.push(context)
      left -= 1
    }
  }

  all
}

// `overruling` has the entries that don't just repeat the next narrower context. `heard` has the
// sounds of each context's training letters.
pub data Plain {
  entries: Map<Text, Entry>,
  overruling: Map<Text, Entry>,
  heard: Map<Text, List<Text>>,
  examples: List<Example>,
}

pub fn train(examples: [Example]) -> Plain {
  var heard = Map<Text, List<Text>>()
  for example in examples {
    for index, sound in example.sounds {
      for context in contexts_of(example.word, index) {
        heard.get_or_insert(context, []).push(sound)
      }
    }
  }

  var plain = Plain { entries: Map(), overruling: Map(), heard, examples }
  for example in examples {
    said = examples.filter(it => small(it.word) == small(example.word))
    main = said.first_where(it => it.word == small(it.word)) else said[0]
    for index in 0..example.sounds.size {
      var narrower: Text? = none
      contexts = contexts_of(example.word, index)
      for context in contexts {
        if not plain.entries.has(context) {
          sounds = heard.get(context) else panic("it was filed above")
          whole = if context == contexts.last() { main.sounds[index] } else { none }
          entry = vote(context, whole, sounds, narrower)
          plain.entries[context] = entry
          if narrower != entry.sound { plain.overruling[context] = entry }
        }

        narrower = plain.entries.get(context)?.sound
      }
    }
  }

  plain
}

// `whole` is the main example's sound, if the context is a whole word.
fn vote(context: Str, whole: Text?, sounds: [Text], narrower: Text?) -> Entry {
  choices = Set.of(sounds).keys().sorted()
  most = choices.map(choice => sounds.count(each => each == choice)).max() else 0
  leaders = choices.filter(choice => sounds.count(each => each == choice) == most)
  sound = if whole is some(it) {
    it
  } else if narrower is some(it) and leaders.has(it) {
    it
  } else {
    leaders[0]
  }

  Entry { context, sound, agreeing: sounds.count(each => each == sound), seen: sounds.size }
}

// The first sounds that this very spelling was taught, if any.
fn Plain.own_sounds(self, word: Str) -> List<Text>? {
  @examples.first_where(it => it.word == word)?.sounds
}

// The entries that it takes for each taught spelling to come back.
pub fn Plain.own_entries(self) -> List<Entry> {
  var all = List<Entry>()
  for spelling in Set.of(@examples.map(it => it.word)) {
    for index, sound in @own_sounds(spelling) else continue {
      context = contexts_of(spelling, index).last() else panic("a letter has a context")
      if @entries.get(context)?.sound == sound { continue }
      sounds = @heard.get(context) else panic("it was taught")
      agreeing = sounds.count(each => each == sound)
      all.push(Entry { context, sound, agreeing, seen: sounds.size, spelling })
    }
  }

  all
}

// Each letter's sound by its widest context, or none for a letter that has no context here.
pub fn Plain.sounds(self, word: Str) -> List<Text?> {
  if @own_sounds(word) is some(sounds) { return sounds.map(sound => some(sound)) }
  List.filled_by(word.char_count(), index => {
    contexts_of(word, index).filter_map(context => @entries.get(context)?.sound).last()
  })
}

// A flagged letter's sound is none.
pub data Offer { sounds: List<Text?>, reason: Reason }
pub type Reason = taught(Int) | best | guess(Int, Entry)

pub fn spoken(sounds: [Text?]) -> List<Text?> { sounds.filter(sound => sound != some("")) }

// Every suggestion for the word, best first.
pub fn Plain.offers(self, word: Str) -> List<Offer> {
  best = @sounds(word)
  said = @examples
    .filter(it => small(it.word) == small(word))
    .map(it => it.sounds.map(sound => some(sound)))

  ways = unlike_earlier(([best] + said).map(sounds => {
    Offer { sounds, reason: :taught(said.count(other => spoken(other) == spoken(sounds))) }
  }))

  if ways.size > 1 { return ways }
  var rivals = List<(Int, Entry)>()
  for index, sound in best {
    for rival in @rivals(word, index, sound) { rivals.push((index, rival)) }
  }

  var offers: List<Offer> = [Offer { sounds: best, reason: :best }]
  for (index, rival) in rivals.sorted_by(((index, it)) => (-share(it), index, it.sound[..])) {
    var sounds = copy best
    sounds[index] = rival.sound
    offers.push(Offer { sounds, reason: :guess(index, rival) })
  }

  unlike_earlier(offers)
}

fn Plain.rivals(self, word: Str, index: Int, best: Text?) -> List<Entry> {
  var all = List<Entry>()
  for context in contexts_of(word, index).filter(context => @overruling.has(context)) {
    sounds = @heard.get(context) else panic("it's stored")
    for sound in Set.of(sounds) {
      if best == sound { continue }
      agreeing = sounds.count(each => each == sound)
      all.push(Entry { context, sound, agreeing, seen: sounds.size })
    }
  }

  // The contexts came narrowest first, and the sort is stable.
  all.group_by(it => it.sound).values().filter_map(entries => entries.sorted_by(share).last())
}

// A float tells apart any two shares whose counts are as small as the tests' are.
fn share(entry: Entry) -> F64 { F64(entry.agreeing) / F64(entry.seen) }

fn unlike_earlier(offers: [Offer]) -> List<Offer> {
  var kept = List<Offer>(), heard = Set<List<Text?>>()
  for offer in offers {
    if heard.add(spoken(offer.sounds)) { kept.push(offer) }
  }

  kept
}
