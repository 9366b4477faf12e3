import system { FakeStdout }

test "every word of the dictionary comes back, and read as it's first listed" {
  voice = Pronouncer.train(examples())
  for example in examples() {
    expected = if example.word == "read" { "R,IY,,D" } else { example.sounds.join(",") }
    expect voice.sounds(example.word).join(",") == expected
  }
}

test "it shows each sound with its evidence" {
  var stdout = FakeStdout.new()
  with Console = edit stdout { explain(Pronouncer.train(examples()), "knaïf") }
  expect stdout.out.utf8_lossy() == """
    knaïf: N AE ? F
      [k]n       silent 3 of 3
      [n]        N      34 of 38
      [a]        AE     24 of 35
      ï is unfamiliar
      [f]        F      9 of 9

    """
}
