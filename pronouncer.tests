// Reading words, and then training, the table's size and its limit. The other subjects have their
// tests in suggestions.tests and in tests/.

import ./tests/helpers { examples_from, explained, trained_on }

const hard_and_soft: List<Text> = [
  "cat K AE T",
  "cot K AA T",
  "can K AE N",
  "cent S EH N T",
  "cell S EH L -",
  "let L EH T",
  "cello CH EH L - OW",
]

fn english() -> Pronouncer { trained_on(hard_and_soft.map(line => line[..])) }

// A long Thue-Morse string and its complement have the same polynomial hash modulo 2^64.
fn thue_morse(even: Str, odd: Str) -> Text {
  List.filled_by(1024, i => if u32(i).count_ones() % 2 == 0 { even } else { odd }).join("")
}

test "a new word gets a sound for each letter, and the evidence for it" {
  voice = english()
  expect voice.sounds("lance") == ["L", "AE", "N", "S", "EH"]
  expect explained(voice, "cet") == "[c]e=S:2/3 [e]=EH:4/4 [t]=T:4/4"
}

test "an exception doesn't spread past its context" {
  voice = english()
  expect explained(voice, "cellot").starts_with("#[c]ello=CH:1/1 ")
  expect explained(voice, "cella").starts_with("[c]e=S:2/3 ")
  expect explained(voice, "ocello").contains(" [c]e=S:2/3 ")
}

test "an unfamiliar letter is flagged, and its neighbors are still read" {
  voice = english()
  expect explained(voice, "cé#Zat") == "[c]=K:3/6 é? #? Z? [a]=AE:2/2 [t]=T:4/4"
  expect voice.sounds("caxy") fails UnfamiliarLetter { letter: 'x' }
}

expect "{UnfamiliarLetter { letter: 'é' }}" == "no example has the letter 'é'"

test "nothing in, nothing out" {
  expect english().pronounce("").is_empty()
  expect explained(trained_on([]), "ab") == "a? b?"
}

test "a word with two pronunciations gets the first whole, and the other shows in the counts" {
  voice = trained_on(["record R EH K ER - D", "record R IH K AO R D", "sick S IH K -", "or AO R"])
  expect voice.sounds("record") == ["R", "EH", "K", "ER", "", "D"]
  expect explained(voice, "record").contains(" #rec[o]rd#=ER:1/2 ")
}

test "a # in a word isn't taken for its edge" {
  voice = trained_on(["a X", "#a# H Y H"])
  expect voice.sounds("a") == ["X"] and voice.sounds("#a#") == ["H", "Y", "H"]
}

test "the evidence doesn't show a # in a word as its edge" {
  voice = trained_on(["cat K AE T", "cot K AA T", "tac T AE S", "c# SEE SHARP"])
  expect explained(voice, "toc").ends_with(" [c]#=S:1/1")
  expect explained(voice, "c#") == `[c]\#=SEE:1/1 [\#]=SHARP:1/1`
}

test "long words that differ only at their far ends are told apart" {
  middle = "m".repeat(300)
  hum = " M".repeat(300)
  voice = trained_on(["a{middle}x A{hum} X", "a{middle}y E{hum} Y"])
  expect voice.sounds("a{middle}x")[0] == "A" and voice.sounds("a{middle}y")[0] == "E"
  expect voice.entry_count() == 5
}

test "a context that only has a stored one's hash doesn't decide" {
  set_time_limit(120s)
  real = thue_morse("a", "b")
  impostor = thue_morse("b", "a")
  expect Spelling("x{real}q").hash_code(1, 1027) == Spelling("x{impostor}q").hash_code(1, 1027)

  hum = " M".repeat(1024)
  voice = trained_on(["x{real}p A{hum} P", "x{real}q B{hum} Q"])
  expect voice.pronounce("x{real}q")[0] is :known(it) and it.context.width() == 1027
  expect voice.sounds("x{impostor}q")[0] == "A"
}

test "a misaligned example is refused" {
  expect trained_on(["at AE T", "the DH AH"]) fails :misaligned(1, 3, 2)
}

test "the table can be listed and measured" {
  voice = trained_on(["at AE T"])
  expect voice.stored().map(it => "{it.context}={it.sound}").sorted() == ["[a]=AE", "[t]=T"]

  // That's two entries of six bytes, three buckets of eight, and two sounds of 40.
  expect voice.entry_count() == 2 and voice.byte_size() == record_bytes + 12 + 24 + 80
}

test "a sound's text is measured once, in bytes" {
  sound = "é".repeat(9)
  voice = trained_on(["at {sound} {sound}", "ta {sound} {sound}"])

  // Its 18 bytes take a block of 32, and a handle of 24.
  expect voice.byte_size() == record_bytes + 12 + 24 + 56
}

test "a word that was taught a single way isn't remembered" {
  expect trained_on(["at AE T", "at AE T", "ck K -", "ck - K"]).ways.byte_size() == 0
}

// Here the entries take 56 bytes, and no word has several ways.
test "a dictionary that fits is accepted" {
  examples = examples_from(["cat K AE T", "cot K AA T", "cell S EH L -"])
  expect Pronouncer.train(examples).entry_count() == 8
  expect train_within(examples, 56).entry_count() == 8
  expect train_within(examples, 55) fails :too_large
}

test "a word's ways count in the table's size, and toward its limit" {
  examples = examples_from(["a A", "a B"])

  // The entry takes nine bytes, and the word and its ways take 16. Then come buckets and sounds.
  expect train_within(examples, 25).byte_size() == record_bytes + 25 + 16 + 80
  expect train_within(examples, u32(each(0..25))) fails :too_large
}

test "capitonyms don't count toward the limit" {
  examples = examples_from(["A B", "a A"])
  expect train_within(examples, 25).sounds("A") == ["B"]
}
