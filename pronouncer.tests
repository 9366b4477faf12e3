// Each line is a word and then its sounds, with - for a silent letter.
fn taught(lines: [Str]) -> Pronouncer {
  Pronouncer.train(lines.map(line => {
    parts = line.words().list()
    Example { word: parts[0], sounds: parts[1..].map(sound => sound.replace("-", "")) }
  }))
}

fn explained(voice: Pronouncer, word: Str) -> Text {
  voice.pronounce(word)
    .map(reading => match reading {
      :known(it) => "{it.context}={it.sound}:{it.agreeing}/{it.seen}"
      :unfamiliar(letter) => "{letter}?"
    })
    .join(" ")
}

const hard_and_soft: List<Text> = [
  "cat K AE T",
  "cot K AA T",
  "can K AE N",
  "cent S EH N T",
  "cell S EH L -",
  "let L EH T",
  "cello CH EH L - OW",
]

fn english() -> Pronouncer { taught(hard_and_soft.map(line => line[..])) }

test "a new word gets a sound for each letter, and the evidence for it" {
  voice = english()
  expect voice.sounds("lance") == ["L", "AE", "N", "S", "EH"]
  expect explained(voice, "cet") == "[c]e=S:2/3 [e]=EH:4/4 [t]=T:4/4"
}

test "an exception doesn't spread past its context" {
  voice = english()
  expect explained(voice, "cellot").starts_with("#[c]ello=CH:1/1 ")
  expect explained(voice, "cella").starts_with("[c]e=S:2/3 ")
  expect explained(voice, "ocello").contains(" [c]e=S:2/3 ")
}

test "an unfamiliar letter is flagged, and its neighbors are still read" {
  voice = english()
  expect explained(voice, "cé#Cat") == "[c]=K:3/6 é? #? C? [a]=AE:2/2 [t]=T:4/4"
  expect voice.sounds("caxy") fails UnfamiliarLetter { letter: 'x' }
}

test "nothing in, nothing out" {
  expect english().pronounce("").is_empty()
  expect explained(taught([]), "ab") == "a? b?"
}

test "a word with two pronunciations gets the first whole, and the other shows in the counts" {
  voice = taught(["record R EH K ER - D", "record R IH K AO R D", "sick S IH K -", "or AO R"])
  expect voice.sounds("record") == ["R", "EH", "K", "ER", "", "D"]
  expect explained(voice, "record").contains(" #rec[o]rd#=ER:1/2 ")
}

test "a # in a word isn't taken for its edge" {
  voice = taught(["a X", "#a# H Y H"])
  expect voice.sounds("a") == ["X"] and voice.sounds("#a#") == ["H", "Y", "H"]
}

test "the evidence doesn't show a # in a word as its edge" {
  voice = taught(["cat K AE T", "cot K AA T", "tac T AE S", "c# SEE SHARP"])
  expect explained(voice, "toc").ends_with(" [c]#=S:1/1")
  expect explained(voice, "c#") == `[c]\#=SEE:1/1 [\#]=SHARP:1/1`
}

test "long words that differ only at their far ends are told apart" {
  middle = "m".repeat(300)
  hum = " M".repeat(300)
  voice = taught(["a{middle}x A{hum} X", "a{middle}y E{hum} Y"])
  expect voice.sounds("a{middle}x")[0] == "A" and voice.sounds("a{middle}y")[0] == "E"
  expect voice.entry_count() == 5
}

// No claim is about time. If training or lookup widened each letter's context to the whole word,
// this would take some 10^10 steps, and run over the test's time limit.
test "a long word is quick to learn and to read, if near letters decide its sounds" {
  voice = taught(["cace".repeat(25_000) + " K AE S EH".repeat(25_000)])
  expect voice.sounds("ceca".repeat(25_000)).join("") == "SEHKAE".repeat(25_000)
}

test "a misaligned example is refused" {
  expect taught(["at AE T", "the DH AH"]) fails :misaligned(1, 3, 2)
}

test "the table can be listed and measured" {
  voice = taught(["at AE T"])
  expect voice.stored().map(it => "{it.context}={it.sound}").sorted() == ["[a]=AE", "[t]=T"]

  // That's two entries of six bytes, three buckets of eight, and the sounds.
  expect voice.entry_count() == 2 and voice.byte_size() == 12 + 24 + 3
}

test "a sound's text is measured once, in bytes" {
  expect taught(["at éé éé", "ta éé éé"]).byte_size() == 12 + 24 + 4
}

expect "{UnfamiliarLetter { letter: 'é' }}" == "no example has the letter 'é'"

// A long Thue-Morse string and its complement have the same polynomial hash modulo 2^64.
fn thue_morse(even: Str, odd: Str) -> Text {
  List.filled_by(1024, i => if u32(i).count_ones() % 2 == 0 { even } else { odd }).join("")
}

test "a context that only has a stored one's hash doesn't decide" {
  set_time_limit(120s)
  real = thue_morse("a", "b")
  impostor = thue_morse("b", "a")
  expect Spelling("x{real}q").hash_code(1, 1027) == Spelling("x{impostor}q").hash_code(1, 1027)

  hum = " M".repeat(1024)
  voice = taught(["x{real}p A{hum} P", "x{real}q B{hum} Q"])
  expect voice.pronounce("x{real}q")[0] is :known(it) and it.context.width() == 1027
  expect voice.sounds("x{impostor}q")[0] == "A"
}
