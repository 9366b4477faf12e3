// When pronunciations sound alike, which is when they're the same once silent letters are dropped.

part proofs/alike

// A letter's sound in a suggestion. A silent letter has `:known("")`.
pub type LetterSound = known(Str) | unfamiliar(Char)

fn LetterSound.is_silent(self) -> Bool { self == :known("") }

pub spec fn audible(sounds: [LetterSound]) -> [LetterSound] {
  sounds.filter(sound => sound != :known(""))
}

pub spec fn sound_alike(a: [LetterSound], b: [LetterSound]) -> Bool {
  opaque

  audible(a) == audible(b)
}

pub fn are_alike(a: [LetterSound], b: [LetterSound]) -> Bool {
  claim result == sound_alike(a, b)

  a.filter(sound => not sound.is_silent()) == b.filter(sound => not sound.is_silent())
}

// How changing one letter's sound is heard. Two changes to a pronunciation sound alike exactly when
// their effects are equal, so a long word's guesses needn't be written out to be compared.
pub data Effect { at: Size, dropped: LetterSound, added: LetterSound }

// A pronunciation that's been prepared to give the effect of any change in constant time.
//
// A run of a sound is a row of letters that each have that sound or are silent. Wherever in a run
// that sound is dropped or added, it's heard the same. `starts` has the start of each letter's run.
pub type Runs { pub readonly sounds: [LetterSound], starts: List<Size> }
  claim @starts.size == @sounds.size and are_starts(@starts, @sounds)

pub fn Runs.new(sounds: [LetterSound]) -> Runs {
  claim result.sounds == sounds

  var starts = List<Size>(), silence: Size = 0
  for index, sound in sounds {
    invariant starts.size == index and are_starts(starts, sounds)
    invariant silence == start_of(sounds, index, :known(""))

    proof runs_take_in_silence(sounds, index, sound)
    starts.push(run_start(sounds, starts, silence, sound))
    if not sound.is_silent() { silence = index + 1 }
  }

  Runs { sounds, starts }
}

// Where a run of `sound` starts, if it takes in the silent letters that start at `silence`.
fn run_start(sounds: [LetterSound], starts: [Size], silence: Size, sound: LetterSound) -> Size {
  require silence <= sounds.size and silence <= starts.size

  if silence > 0 and sounds[silence - 1] == sound { starts[silence - 1] } else { silence }
}

pub fn Runs.effect(self, index: Size, added: LetterSound) -> Effect {
  require index < @sounds.size
  claim if added != @sounds[index] { result == effect_of(@sounds, index, added) }

  dropped = @sounds[index]
  at = if added.is_silent() {
    @starts[index]
  } else if dropped.is_silent() {
    run_start(@sounds, @starts, @starts[index], added)
  } else {
    index
  }

  Effect { at, dropped, added }
}
