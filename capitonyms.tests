// Each line is a spelling of "us" and then its sounds, one digit for each letter.
fn found_in(lines: [Str]) -> Map<Text, Capitonym> {
  examples = lines.map(line => {
    Example { word: line[..2], sounds: line[3..].char_list().map(sound => "{sound}") }
  })

  // The first example gives each digit its own number.
  all = [Example { word: "abc", sounds: ["0", "1", "2"] }] + examples
  learn(repeats.find(all), Corpus(all), proof_only(all))
}

test "a spelling keeps its sounds, with a verdict just where they differ from the main example" {
  found = found_in(["US 21", "us 01", "Us 01", "US 21", "us 20"])
  verdict = Verdict { sound: 2, agreeing: 3, seen: 5 }
  expect found.keys() == ["US"]
  expect found.get("US") == Capitonym { word: "us", verdicts: [verdict, none] }
}

test "each spelling that differs from the main example is kept" {
  expect found_in(["us 00", "Us 01", "US 01", "uS 22"]).keys() == ["Us", "US", "uS"]
}

test "a spelling is kept just if its own first example differs" {
  expect found_in(["us 01", "US 01"]).is_empty()
  expect found_in(["us 01", "us 21"]).is_empty()
  expect found_in(["us 01", "US 01", "US 21"]).is_empty()
  expect found_in(["us 01", "US 21", "US 22"]).keys() == ["US"]
  expect found_in(["us 01", "US 21", "US 01"]).keys() == ["US"]
}
