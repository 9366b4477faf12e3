import ./bench/invented { double_ls }
import ./tests/helpers { examples_from, explained, listed, suggested, three_cs, trained_on }

const hard_and_soft: List<Text> = [
  "cat K AE T",
  "cot K AA T",
  "can K AE N",
  "cent S EH N T",
  "cell S EH L -",
  "let L EH T",
  "cello CH EH L - OW",
]

fn english() -> Pronouncer { trained_on(hard_and_soft.map(line => line[..])) }

test "a new word gets a sound for each letter, and the evidence for it" {
  voice = english()
  expect voice.sounds("lance") == ["L", "AE", "N", "S", "EH"]
  expect explained(voice, "cet") == "[c]e=S:2/3 [e]=EH:4/4 [t]=T:4/4"
}

test "an exception doesn't spread past its context" {
  voice = english()
  expect explained(voice, "cellot").starts_with("#[c]ello=CH:1/1 ")
  expect explained(voice, "cella").starts_with("[c]e=S:2/3 ")
  expect explained(voice, "ocello").contains(" [c]e=S:2/3 ")
}

test "an unfamiliar letter is flagged, and its neighbors are still read" {
  voice = english()
  expect explained(voice, "cé#Zat") == "[c]=K:3/6 é? #? Z? [a]=AE:2/2 [t]=T:4/4"
  expect voice.sounds("caxy") fails UnfamiliarLetter { letter: 'x' }
}

test "nothing in, nothing out" {
  expect english().pronounce("").is_empty()
  expect explained(trained_on([]), "ab") == "a? b?"
}

test "a word with two pronunciations gets the first whole, and the other shows in the counts" {
  voice = trained_on(["record R EH K ER - D", "record R IH K AO R D", "sick S IH K -", "or AO R"])
  expect voice.sounds("record") == ["R", "EH", "K", "ER", "", "D"]
  expect explained(voice, "record").contains(" #rec[o]rd#=ER:1/2 ")
}

test "a # in a word isn't taken for its edge" {
  voice = trained_on(["a X", "#a# H Y H"])
  expect voice.sounds("a") == ["X"] and voice.sounds("#a#") == ["H", "Y", "H"]
}

test "the evidence doesn't show a # in a word as its edge" {
  voice = trained_on(["cat K AE T", "cot K AA T", "tac T AE S", "c# SEE SHARP"])
  expect explained(voice, "toc").ends_with(" [c]#=S:1/1")
  expect explained(voice, "c#") == `[c]\#=SEE:1/1 [\#]=SHARP:1/1`
}

test "long words that differ only at their far ends are told apart" {
  middle = "m".repeat(300)
  hum = " M".repeat(300)
  voice = trained_on(["a{middle}x A{hum} X", "a{middle}y E{hum} Y"])
  expect voice.sounds("a{middle}x")[0] == "A" and voice.sounds("a{middle}y")[0] == "E"
  expect voice.entry_count() == 5
}

// No claim is about time. If training or lookup widened each letter's context to the whole word,
// this would take some 10^10 steps, and run over the test's time limit.
test "a long word is quick to learn and to read, if near letters decide its sounds" {
  voice = trained_on(["cace".repeat(25_000) + " K AE S EH".repeat(25_000)])
  expect voice.sounds("ceca".repeat(25_000)).join("") == "SEHKAE".repeat(25_000)
}

test "a misaligned example is refused" {
  expect trained_on(["at AE T", "the DH AH"]) fails :misaligned(1, 3, 2)
}

test "the table can be listed and measured" {
  voice = trained_on(["at AE T"])
  expect voice.stored().map(it => "{it.context}={it.sound}").sorted() == ["[a]=AE", "[t]=T"]

  // That's two entries of six bytes, three buckets of eight, and two sounds of 40.
  expect voice.entry_count() == 2 and voice.byte_size() == record_bytes + 12 + 24 + 80
}

test "a sound's text is measured once, in bytes" {
  sound = "é".repeat(9)
  voice = trained_on(["at {sound} {sound}", "ta {sound} {sound}"])

  // Its 18 bytes take a block of 32, and a handle of 24.
  expect voice.byte_size() == record_bytes + 12 + 24 + 56
}

expect "{UnfamiliarLetter { letter: 'é' }}" == "no example has the letter 'é'"

// A long Thue-Morse string and its complement have the same polynomial hash modulo 2^64.
fn thue_morse(even: Str, odd: Str) -> Text {
  List.filled_by(1024, i => if u32(i).count_ones() % 2 == 0 { even } else { odd }).join("")
}

test "a context that only has a stored one's hash doesn't decide" {
  set_time_limit(120s)
  real = thue_morse("a", "b")
  impostor = thue_morse("b", "a")
  expect Spelling("x{real}q").hash_code(1, 1027) == Spelling("x{impostor}q").hash_code(1, 1027)

  hum = " M".repeat(1024)
  voice = trained_on(["x{real}p A{hum} P", "x{real}q B{hum} Q"])
  expect voice.pronounce("x{real}q")[0] is :known(it) and it.context.width() == 1027
  expect voice.sounds("x{impostor}q")[0] == "A"
}

test "the best answer is followed by guesses, greatest share first" {
  all: List<Text> = [
    "S EH - T: best",
    "K EH - T: letter 1, [c] 2 of 3",
    "S EH L T: letter 3, [l] 1 of 2",
  ]
  expect suggested(three_cs(), "celt") == all
  expect suggested(three_cs(), "celt", Int.max_value()) == all
  expect suggested(three_cs(), "celt", 2) == all[..2]
  expect suggested(three_cs(), "celt", each(0, -1, Int.min_value())).is_empty()
}

test "an unfamiliar letter is flagged in every suggestion" {
  expect suggested(three_cs(), "ce!l")
    == ["S EH ? -: best", "K EH ? -: letter 1, [c] 2 of 3", "S EH ? L: letter 4, [l] 1 of 2"]
  expect three_cs().suggest("ce!l", 10).all(it => it.sounds[2] == :unfamiliar('!'))
}

test "a word that was taught one way gets guesses too, if its letters have rivals" {
  expect suggested(three_cs(), "cat") == ["K AE T: best", "S AE T: letter 1, [c] 1 of 3"]
  expect suggested(three_cs(), "to") == ["T AA: best"]
  expect three_cs().suggest("", 10) == [Suggestion { sounds: [], kind: :best }]
}

fn read_and_red() -> Pronouncer {
  trained_on([
    "read R IY - D",
    "read R EH - D",
    "read R EH - D",
    "read R - IY D",
    "read R EH - D",
    "red R EH D",
  ])
}

test "equal shares at one letter go by their sounds' bytes" {
  expect suggested(read_and_red(), "dread") == [
    "D R EH - D: best",
    "D R EH IY D: letter 4, [a] 1 of 5",
    "D R - - D: letter 3, [e] 1 of 6",
    "D R IY - D: letter 3, [e] 1 of 6",
  ]
}

test "a guess that sounds like an earlier one is left out" {
  voice = trained_on(["cat K AE T", "tack T AE - K", "kit K IH T", "knit - N IH T", "cot K AA T"])
  expect suggested(voice, "kc") == ["K K: best", "- K: letter 1, [k] 1 of 3"]
  expect suggested(voice, "k!c").size == 3
}

test "shares are compared exactly, even where floats would round them alike" {
  context = Context { letters: "a", letter_at: 0, starts_word: false, ends_word: false }
  less = Evidence { sound: "A", context, agreeing: 0xffff_fffd, seen: 0xffff_fffe }
  more = Evidence { sound: "B", context, agreeing: 0xffff_fffe, seen: 0xffff_ffff }
  expect has_greater_share(more, less) and not has_greater_share(less, more)
}

test "a long word's first suggestions are quick" {
  voice = trained_on(["cace".repeat(25_000) + " K AE S EH".repeat(25_000)])
  rest = " S EH K AE".repeat(24_999)
  expect suggested(voice, "ceca".repeat(25_000), 3) == [
    "S EH K AE{rest}: best",
    "K EH K AE{rest}: letter 1, [c] 25000 of 50000",
    "S EH S AE{rest}: letter 3, [c] 25000 of 50000",
  ]
}

// Writing out each guess to compare it would take some 10^10 steps.
test "a long word is quick even if nearly all its guesses sound alike" {
  voice = trained_on(["ak AE K", "ka K AE", "kn - N"])
  expect voice.suggest("k".repeat(100_000), 3).size == 2
}

test "a word that was taught several ways gets just those, in the order first listed" {
  expect suggested(read_and_red(), "read") == ["R IY - D: taught, 2", "R EH - D: taught, 3"]
  expect suggested(read_and_red(), "read", 1) == ["R IY - D: taught, 2"]
  expect suggested(read_and_red(), "read", each(0, -1)).is_empty()
}

test "examples that only differ in their silent letters are a single way" {
  expect suggested(trained_on(["ck K -", "ck - K"]), "ck")
    == ["K -: best", "- -: letter 1, #[c]k# 1 of 2", "K K: letter 2, [k] 1 of 2"]
}

test "sounds are compared whole" {
  voice = trained_on(["xs K+S -", "xs K S"])
  expect voice.suggest("xs", 10).map(it => it.kind) == [:taught(1), :taught(1)]
}

test "a word that was taught a single way isn't remembered" {
  expect trained_on(["at AE T", "at AE T", "ck K -", "ck - K"]).ways.byte_size() == 0
}

test "a word's ways count in the table's size, and toward its limit" {
  examples = examples_from(["a A", "a B"])

  // The entry takes nine bytes, and the word and its ways take 16. Then come buckets and sounds.
  expect train_within(examples, 25).byte_size() == record_bytes + 25 + 16 + 80
  expect train_within(examples, u32(each(0..25))) fails :too_large
}

// Here the entries take 56 bytes, and no word has several ways.
test "a dictionary that fits is accepted" {
  examples = examples_from(["cat K AE T", "cot K AA T", "cell S EH L -"])
  expect Pronouncer.train(examples).entry_count() == 8
  expect train_within(examples, 56).entry_count() == 8
  expect train_within(examples, 55) fails :too_large
}

// Comparing each example with every earlier way would take some 10^9 steps.
test "a word with very many ways is quick to learn" {
  voice = Pronouncer.train(List.filled_by(50_000, n => Example { word: "a", sounds: ["{n}"] }))
  expect suggested(voice, "a", 2) == ["0: taught, 1", "1: taught, 1"]
}

// Pronouncing it would try some 10^10 widths.
test "a long word's ways are quick to suggest, if there are no capitonyms" {
  word = "a".repeat(200_000)
  rest = " A".repeat(199_999)
  expect suggested(trained_on(["{word} A{rest}", "{word} E{rest}"]), word)
    == ["A{rest}: taught, 1", "E{rest}: taught, 1"]
}

fn expect_celt(voice: Pronouncer, word: Str) {
  expect voice.sounds(word) == ["S", "EH", "", "T"]
  expect explained(voice, word) == "[c]e=S:1/1 [e]=EH:1/1 [l]=:1/2 [t]=T:2/2"
  expect suggested(voice, word)
    == ["S EH - T: best", "K EH - T: letter 1, [c] 2 of 3", "S EH L T: letter 3, [l] 1 of 2"]
}

test "a capital in a word is read as its small letter" {
  expect_celt(three_cs(), each("Celt", "CELT"))
}

test "a capital in an example is read as its small letter" {
  voice = trained_on(["Cat K AE T", "COT K AA T", "cell S EH L -"])
  expect_celt(voice, "celt")
  expect listed(voice) == listed(three_cs()) and voice.entry_count() == 8
}

test "a capital and its small letter vote together" {
  voice = trained_on(["Kent K EH N T", "knit - N IH T", "Knot - N AA T"])
  expect suggested(voice, "Knet") == ["- N EH T: best", "K N EH T: letter 1, [k] 1 of 3"]
  expect explained(voice, "Knet").starts_with("[k]=:2/3 ")
  expect suggested(voice, "ken")[0] == "K EH N: best"
  expect explained(voice, "ken").starts_with("[k]e=K:1/1 ")
}

test "an unfamiliar capital is flagged as it was written" {
  expect suggested(three_cs(), "Zoe") == ["? AA EH: best"]
  expect three_cs().pronounce("Zoe")[0] == :unfamiliar('Z')
  expect three_cs().suggest("Zoe", 10)[0].sounds[0] == :unfamiliar('Z')
  expect three_cs().sounds("Zoe") fails UnfamiliarLetter { letter: 'Z' }
  expect "{UnfamiliarLetter { letter: 'Z' }}" == "no example has the letter 'Z'"
}

test "a word gets its ways however it's capitalized" {
  voice = trained_on(["read R IY - D", "read R EH - D", "read R EH - D", "red R EH D"])
  expect suggested(voice, "Read") == ["R IY - D: taught, 1", "R EH - D: taught, 2"]
}

test "only the capitals from A to Z are read as small letters" {
  voice = trained_on(["café K AE F EY"])
  expect suggested(voice, "CAFé") == ["K AE F EY: best"]
  expect suggested(voice, "CAFÉ") == ["K AE F ?: best"]
  expect voice.pronounce("CAFÉ")[3] == :unfamiliar('É')

  // These are the neighbors of A and Z, and the Kelvin sign, whose small letter is k.
  expect explained(trained_on(["`az\{k 1 2 3 4 5"]), "@AZ[\u{212a}")
    == "@? [a]=2:1/1 [z]=3:1/1 [? \u{212a}?"
}

const nationality: Str = "Polish P OW L IH SH -"
const verb: Str = "polish P AA L IH SH -"

test "each spelling gets its own first example, and an untaught one gets the main example" {
  // In the last of these, the verb is lined up in a second way too.
  lines: List<Str> =
    each([nationality, verb], [verb, nationality], [nationality, verb, "polish P AA L IH - SH"])
  voice = trained_on(lines)
  as_nationality: Text = "P OW L IH SH -: taught, 1"
  as_verb = "P AA L IH SH -: taught, {lines.size - 1}"

  expect voice.sounds("Polish") == ["P", "OW", "L", "IH", "SH", ""]
  expect suggested(voice, "Polish") == [as_nationality, as_verb]
  expect explained(voice, "Polish").contains(" #p[o]lish#=OW:1/{lines.size} ")
  expect voice.pronounce("Polish")[1] is :known(it) and it.spelling == "Polish"

  word = each("polish", "POLISH")
  expect voice.sounds(word) == ["P", "AA", "L", "IH", "SH", ""]
  expect suggested(voice, word) == [as_verb, as_nationality]
  expect suggested(voice, word, 1) == [as_verb]

  expect voice.entry_count() == 7
  expect listed(voice).filter(it => it.contains(" in "))
    == ["#p[o]lish#=OW:1/{lines.size} in Polish"]
}

test "a capitonym's entry counts every spelling, and matches just its own" {
  voice = trained_on(["us AH S", "US Y S", "US Y S"])
  expect listed(voice) == ["#[u]s#=AH:1/3", "#[u]s#=Y:2/3 in US", "[s]=S:3/3", "[u]=Y:2/3"]
  expect voice.entry_count() == 4
  expect explained(voice, "US") == "#[u]s#=Y:2/3 [s]=S:3/3"
  expect explained(voice, each("us", "Us", "uS")) == "#[u]s#=AH:1/3 [s]=S:3/3"
  expect suggested(voice, "Us") == ["AH S: taught, 1", "Y S: taught, 2"]

  // It takes 32 bytes in the map, 40 each for its spelling and its word, and 24 for a list that has
  // 16 for each letter.
  expect voice.byte_size() == trained_on(["us AH S", "us Y S", "us Y S"]).byte_size() + 168
}

test "a capitonym comes back lined up as it was taught" {
  expect suggested(trained_on(["ck K -", "Ck - K"]), "Ck")
    == ["- K: best", "K K: letter 1, #[c]k# 1 of 2", "- -: letter 2, [k] 1 of 2"]
  expect suggested(trained_on(["ck S S", "ck K -", "ck S K", "Ck - K"]), "Ck")
    == ["- K: taught, 2", "S S: taught, 1", "S K: taught, 1"]
}

test "a spelling's own first way leads, and the rest follow as they were listed" {
  voice =
    trained_on(["Reading R EH - D IH NG -", "reading R IY - D IH NG -", "reading R IY - D IH N -"])
  first: Text = "R EH - D IH NG -: taught, 1"
  second: Text = "R IY - D IH NG -: taught, 1"
  third: Text = "R IY - D IH N -: taught, 1"
  expect voice.sounds("reading") == ["R", "IY", "", "D", "IH", "NG", ""]
  expect suggested(voice, "reading") == [second, first, third]
  expect voice.sounds("Reading") == ["R", "EH", "", "D", "IH", "NG", ""]
  expect suggested(voice, "Reading") == [first, second, third]
}

test "a capitonym may have been taught several ways" {
  voice = trained_on(["nice N AY S -", "Nice N IY S -", "Nice N IH S -"])
  expect voice.sounds("Nice") == ["N", "IY", "S", ""]
  expect explained(voice, "Nice").contains(" #n[i]ce#=IY:1/3 ")
  expect voice.pronounce("Nice")[1] is :known(it) and it.spelling == "Nice"
  expect suggested(voice, "Nice")
    == ["N IY S -: taught, 1", "N AY S -: taught, 1", "N IH S -: taught, 1"]
  expect voice.sounds(each("nice", "NICE")) == ["N", "AY", "S", ""]
}

const acronym: Str = "US Y+UW EH+S"
const pronoun: Str = "us AH S"

test "an acronym doesn't take over the ordinary word, in either order" {
  voice = trained_on(each([acronym, pronoun], [pronoun, acronym]))
  word = each("us", "Us", "uS")
  expect explained(voice, word) == "[u]=AH:1/2 #u[s]#=S:1/2"
  expect voice.pronounce(word).all(reading => reading is :known(it) and it.spelling is none)
  expect suggested(voice, word) == ["AH S: taught, 1", "Y+UW EH+S: taught, 1"]
  expect voice.sounds("US") == ["Y UW", "EH S"]
  expect voice.pronounce("US").all(reading => reading is :known(it) and it.spelling == "US")
  expect voice.entry_count() == 5
}

test "the main example is the first of those that have no capital" {
  voice = trained_on([acronym, pronoun, "us AX S"])
  expect voice.sounds(each("us", "Us")) == ["AH", "S"]
}

test "if every example has a capital, the main one is the first listed" {
  voice = trained_on(["LIMA L AY M AH", "Lima L IY M AH"])
  expect voice.sounds(each("lima", "LIMA")) == ["L", "AY", "M", "AH"]
  expect voice.sounds("Lima") == ["L", "IY", "M", "AH"]
}

test "only a capital from A to Z keeps an example from being the main one" {
  expect trained_on(["ÉAB X X X", "Éab Y Y Y"]).sounds("ÉAb") == ["Y", "Y", "Y"]
}

test "spellings that sound alike each lead their guesses, lined up as they were taught" {
  voice = trained_on(["BELL B EH - L", "bell B EH L -"])
  expect suggested(voice, "Bell")
    == ["B EH L -: best", "B EH - -: letter 3, #be[l]l# 1 of 2", "B EH L L: letter 4, [l] 2 of 4"]
  expect suggested(voice, "BELL")
    == ["B EH - L: best", "B EH L L: letter 3, #be[l]l# 1 of 2", "B EH - -: letter 4, [l] 2 of 4"]
}

test "the main example's way is lined up as the answer is, but only where it leads" {
  voice = trained_on(["CK S S", "Ck K -", "ck - K"])
  expect suggested(voice, each("ck", "cK")) == ["- K: taught, 2", "S S: taught, 1"]
  expect suggested(voice, "CK") == ["S S: taught, 1", "K -: taught, 2"]
}

test "capitonyms don't count toward the limit" {
  examples = examples_from(["A B", "a A"])
  expect train_within(examples, 25).sounds("A") == ["B"]
}

test "a dictionary in capitals can be merged with one that's lined up another way" {
  set_time_limit(120s)
  examples = double_ls(true, ["", "L"]) + double_ls(false, ["L", ""])
  voice = Pronouncer.train(examples)
  for it in examples {
    expect voice.sounds(it.word).map(sound => "{sound}") == it.sounds
  }
}

// Comparing each spelling with every other would take some 10^9 steps.
test "a word with very many capitonyms is quick to learn" {
  examples = List.filled_by(32_768, n => Example {
    word: n.to_radix(2, 15).replace("0", "a").replace("1", "A"),
    sounds: List.filled_by(15, index => if index == 0 { "{n}" } else { "" }),
  })

  expect Pronouncer.train(examples).sounds("A".repeat(15))[0] == "32767"
}
