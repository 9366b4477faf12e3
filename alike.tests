const choices: List<LetterSound> = [
  :known(""),
  :known("K"),
  :known("S"),
  :known("K S"),
  :unfamiliar('?'),
]

fn heard_with(sounds: [LetterSound], index: Size, sound: LetterSound) -> List<LetterSound> {
  var changed = copy sounds
  changed[index] = sound
  changed.filter(it => it != :known(""))
}

test "two changes have the same effect exactly when they sound alike" {
  sounds = [each(choices), each(choices), each(choices), each(choices)]
  runs = Runs(sounds)
  var changes = List<(Effect, List<LetterSound>)>()
  for index, was in sounds {
    for sound in choices.filter(it => it != was) {
      changes.push((runs.effect(index, sound), heard_with(sounds, index, sound)))
    }
  }

  for a in changes {
    for b in changes { expect (a.0 == b.0) == (a.1 == b.1) }
  }
}
