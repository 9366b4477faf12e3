// How capitals are read, and then which example each spelling of a word gets.

import pronouncer { Pronouncer, UnfamiliarLetter }
import ./helpers { explained, listed, suggested, three_cs, trained_on }

const nationality: Str = "Polish P OW L IH SH -"
const verb: Str = "polish P AA L IH SH -"
const acronym: Str = "US Y+UW EH+S"
const pronoun: Str = "us AH S"

fn expect_celt(voice: Pronouncer, word: Str) {
  expect voice.sounds(word) == ["S", "EH", "", "T"]
  expect explained(voice, word) == "[c]e=S:1/1 [e]=EH:1/1 [l]=:1/2 [t]=T:2/2"
  expect suggested(voice, word)
    == ["S EH - T: best", "K EH - T: letter 1, [c] 2 of 3", "S EH L T: letter 3, [l] 1 of 2"]
}

test "a capital in a word is read as its small letter" {
  expect_celt(three_cs(), each("Celt", "CELT"))
}

test "a capital in an example is read as its small letter" {
  voice = trained_on(["Cat K AE T", "COT K AA T", "cell S EH L -"])
  expect_celt(voice, "celt")
  expect listed(voice) == listed(three_cs()) and voice.entry_count() == 8
}

test "a capital and its small letter vote together" {
  voice = trained_on(["Kent K EH N T", "knit - N IH T", "Knot - N AA T"])
  expect suggested(voice, "Knet") == ["- N EH T: best", "K N EH T: letter 1, [k] 1 of 3"]
  expect explained(voice, "Knet").starts_with("[k]=:2/3 ")
  expect suggested(voice, "ken")[0] == "K EH N: best"
  expect explained(voice, "ken").starts_with("[k]e=K:1/1 ")
}

test "an unfamiliar capital is flagged as it was written" {
  expect suggested(three_cs(), "Zoe") == ["? AA EH: best"]
  expect three_cs().pronounce("Zoe")[0] == :unfamiliar('Z')
  expect three_cs().suggest("Zoe", 10)[0].sounds[0] == :unfamiliar('Z')
  expect three_cs().sounds("Zoe") fails UnfamiliarLetter { letter: 'Z' }
  expect "{UnfamiliarLetter { letter: 'Z' }}" == "no example has the letter 'Z'"
}

test "only the capitals from A to Z are read as small letters" {
  voice = trained_on(["café K AE F EY"])
  expect suggested(voice, "CAFé") == ["K AE F EY: best"]
  expect suggested(voice, "CAFÉ") == ["K AE F ?: best"]
  expect voice.pronounce("CAFÉ")[3] == :unfamiliar('É')

  // These are the neighbors of A and Z, and the Kelvin sign, whose small letter is k.
  expect explained(trained_on(["`az\{k 1 2 3 4 5"]), "@AZ[\u{212a}")
    == "@? [a]=2:1/1 [z]=3:1/1 [? \u{212a}?"
}

test "a word gets its ways however it's capitalized" {
  voice = trained_on(["read R IY - D", "read R EH - D", "read R EH - D", "red R EH D"])
  expect suggested(voice, "Read") == ["R IY - D: taught, 1", "R EH - D: taught, 2"]
}

test "a word's ways are in the same order, whether or not another word has a capitonym" {
  reads: List<Str> = ["read R IY - D", "read R EH - D", "read R EH - D"]
  voice = trained_on(each(reads, reads + [acronym, pronoun]))
  expect suggested(voice, "READ") == ["R IY - D: taught, 1", "R EH - D: taught, 2"]
}

test "the main example is the first of those that have no capital" {
  voice = trained_on([acronym, pronoun, "us AX S"])
  expect voice.sounds(each("us", "Us")) == ["AH", "S"]
}

test "if every example has a capital, the main one is the first listed" {
  voice = trained_on(["LIMA L AY M AH", "Lima L IY M AH"])
  expect voice.sounds(each("lima", "LIMA")) == ["L", "AY", "M", "AH"]
  expect voice.sounds("Lima") == ["L", "IY", "M", "AH"]
}

test "only a capital from A to Z keeps an example from being the main one" {
  expect trained_on(["ÉAB X X X", "Éab Y Y Y"]).sounds("ÉAb") == ["Y", "Y", "Y"]
}

test "an acronym doesn't take over the ordinary word, in either order" {
  voice = trained_on(each([acronym, pronoun], [pronoun, acronym]))
  word = each("us", "Us", "uS")
  expect explained(voice, word) == "[u]=AH:1/2 #u[s]#=S:1/2"
  expect voice.pronounce(word).all(reading => reading is :known(it) and it.spelling is none)
  expect suggested(voice, word) == ["AH S: taught, 1", "Y+UW EH+S: taught, 1"]
  expect voice.sounds("US") == ["Y UW", "EH S"]
  expect voice.pronounce("US").all(reading => reading is :known(it) and it.spelling == "US")
  expect voice.entry_count() == 5
}

test "each spelling gets its own first example, and an untaught one gets the main example" {
  // In the last of these, the verb is lined up in a second way too.
  lines: List<Str> =
    each([nationality, verb], [verb, nationality], [nationality, verb, "polish P AA L IH - SH"])
  voice = trained_on(lines)
  as_nationality: Text = "P OW L IH SH -: taught, 1"
  as_verb = "P AA L IH SH -: taught, {lines.size - 1}"

  expect voice.sounds("Polish") == ["P", "OW", "L", "IH", "SH", ""]
  expect suggested(voice, "Polish") == [as_nationality, as_verb]
  expect explained(voice, "Polish").contains(" #p[o]lish#=OW:1/{lines.size} ")
  expect voice.pronounce("Polish")[1] is :known(it) and it.spelling == "Polish"

  word = each("polish", "POLISH")
  expect voice.sounds(word) == ["P", "AA", "L", "IH", "SH", ""]
  expect suggested(voice, word) == [as_verb, as_nationality]
  expect suggested(voice, word, 1) == [as_verb]

  expect voice.entry_count() == 7
  expect listed(voice).filter(it => it.contains(" in "))
    == ["#p[o]lish#=OW:1/{lines.size} in Polish"]
}

test "a capitonym's entry counts every spelling, and matches just its own" {
  voice = trained_on(["us AH S", "US Y S", "US Y S"])
  expect listed(voice) == ["#[u]s#=AH:1/3", "#[u]s#=Y:2/3 in US", "[s]=S:3/3", "[u]=Y:2/3"]
  expect voice.entry_count() == 4
  expect explained(voice, "US") == "#[u]s#=Y:2/3 [s]=S:3/3"
  expect explained(voice, each("us", "Us", "uS")) == "#[u]s#=AH:1/3 [s]=S:3/3"
  expect suggested(voice, "Us") == ["AH S: taught, 1", "Y S: taught, 2"]

  // It takes 32 bytes in the map, 40 each for its spelling and its word, and 24 for a list that has
  // 16 for each letter.
  expect voice.byte_size() == trained_on(["us AH S", "us Y S", "us Y S"]).byte_size() + 168
}

test "a capitonym's entry doesn't match a longer word" {
  expect suggested(trained_on([acronym, pronoun]), "US!")
    == ["AH EH+S ?: best", "Y+UW EH+S ?: letter 1, [u] 1 of 2", "AH S ?: letter 2, [s] 1 of 2"]
}

test "the entries of several capitonyms are all listed and counted" {
  voice = trained_on([pronoun, acronym, "Us AH Z", "it IH T", "IT AY T+IY", "It IH T"])
  expect voice.entry_count() == 10 and voice.stored().size == 10
  expect voice.stored().filter_map(it => it.spelling).sorted() == ["IT", "IT", "US", "US", "Us"]
  expect suggested(voice, "Us") == ["AH Z: taught, 1", "AH S: taught, 1", "Y+UW EH+S: taught, 1"]
  expect suggested(voice, "It") == ["IH T: taught, 2", "AY T+IY: taught, 1"]
}

test "a capitonym may have letters outside A to Z" {
  voice = trained_on(["rosé R OW Z EY", "Rosé R AA S EY", "ROSé R OW Z EY", "éa EY AH", "éA EY EY"])
  expect explained(voice, "éA") == "[é]=EY:5/5 #é[a]#=EY:1/2"
  expect voice.pronounce("éA")[1] is :known(it) and it.spelling == "éA"
  expect suggested(voice, "ROSÉ")
    == ["R OW Z ?: best", "R AA Z ?: letter 2, [o] 1 of 3", "R OW S ?: letter 3, [s] 1 of 3"]
}

test "a capitonym may have been taught several ways" {
  voice = trained_on(["nice N AY S -", "Nice N IY S -", "Nice N IH S -"])
  expect voice.sounds("Nice") == ["N", "IY", "S", ""]
  expect explained(voice, "Nice").contains(" #n[i]ce#=IY:1/3 ")
  expect voice.pronounce("Nice")[1] is :known(it) and it.spelling == "Nice"
  expect suggested(voice, "Nice")
    == ["N IY S -: taught, 1", "N AY S -: taught, 1", "N IH S -: taught, 1"]
  expect voice.sounds(each("nice", "NICE")) == ["N", "AY", "S", ""]
}

test "a spelling's own first way leads, and the rest follow as they were listed" {
  voice =
    trained_on(["Reading R EH - D IH NG -", "reading R IY - D IH NG -", "reading R IY - D IH N -"])
  first: Text = "R EH - D IH NG -: taught, 1"
  second: Text = "R IY - D IH NG -: taught, 1"
  third: Text = "R IY - D IH N -: taught, 1"
  expect voice.sounds("reading") == ["R", "IY", "", "D", "IH", "NG", ""]
  expect suggested(voice, "reading") == [second, first, third]
  expect voice.sounds("Reading") == ["R", "EH", "", "D", "IH", "NG", ""]
  expect suggested(voice, "Reading") == [first, second, third]
}

test "a capitonym comes back lined up as it was taught" {
  expect suggested(trained_on(["ck K -", "Ck - K"]), "Ck")
    == ["- K: best", "K K: letter 1, #[c]k# 1 of 2", "- -: letter 2, [k] 1 of 2"]
  expect suggested(trained_on(["ck S S", "ck K -", "ck S K", "Ck - K"]), "Ck")
    == ["- K: taught, 2", "S S: taught, 1", "S K: taught, 1"]
}

test "the main example's way is lined up as the answer is, but only where it leads" {
  voice = trained_on(["CK S S", "Ck K -", "ck - K"])
  expect suggested(voice, each("ck", "cK")) == ["- K: taught, 2", "S S: taught, 1"]
  expect suggested(voice, "CK") == ["S S: taught, 1", "K -: taught, 2"]
}

test "spellings that sound alike each lead their guesses, lined up as they were taught" {
  voice = trained_on(["BELL B EH - L", "bell B EH L -"])
  expect suggested(voice, "Bell")
    == ["B EH L -: best", "B EH - -: letter 3, #be[l]l# 1 of 2", "B EH L L: letter 4, [l] 2 of 4"]
  expect suggested(voice, "BELL")
    == ["B EH - L: best", "B EH L L: letter 3, #be[l]l# 1 of 2", "B EH - -: letter 4, [l] 2 of 4"]
}
