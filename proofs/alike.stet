// Lemmas for alike.stet.

part of alike

// The start of the longest run of `sound` that ends just before `end`.
spec fn start_of(sounds: [LetterSound], end: Int, sound: LetterSound) -> Int {
  opaque

  decreases end
  claim 0 <= result <= max(end, 0) and result <= sounds.size

  if not (0 < end <= sounds.size) { return 0 }
  last = sounds[end - 1]
  if last == sound or last == :known("") { start_of(sounds, end - 1, sound) } else { end }
}

spec fn are_starts(starts: [Size], sounds: [LetterSound]) -> Bool {
  starts.size <= sounds.size
    and every i, start in starts { start == start_of(sounds, i, sounds[i]) }
}

proof fn runs_take_in_silence(sounds: [LetterSound], end: Int, sound: LetterSound) {
  spec silence = start_of(sounds, end, :known(""))

  require 0 <= end <= sounds.size
  decreases end

  claim start_of(sounds, end, sound)
    == if silence > 0 and sounds[silence - 1] == sound {
      start_of(sounds, silence - 1, sound)
    } else {
      silence
    }

  if end > 0 { runs_take_in_silence(sounds, end - 1, sound) }
}

pub spec fn effect_of(sounds: [LetterSound], index: Size, added: LetterSound) -> Effect {
  opaque

  require index < sounds.size

  dropped = sounds[index]
  at = if added == :known("") {
    start_of(sounds, index, dropped)
  } else if dropped == :known("") {
    start_of(sounds, index, added)
  } else {
    index
  }

  Effect { at, dropped, added }
}

spec fn heard_of(sound: LetterSound) -> [LetterSound] {
  if sound == :known("") { [] } else { [sound] }
}

proof fn audible_around(sounds: [LetterSound], index: Int) {
  require 0 <= index < sounds.size
  claim audible(sounds)
    == audible(sounds[..index]) + heard_of(sounds[index]) + audible(sounds[index + 1..])
}

// If a sound can be moved from one end of a row to the other unheard, the row is a run of it.
proof fn is_a_run(row: [LetterSound], first: LetterSound, last: LetterSound) {
  require [first] + row == row + [last]
  decreases row.size
  claim first == last and every sound in row { sound == first }

  if row.size > 0 { is_a_run(row[1..], first, last) }
}

proof fn run_has_one_start(sounds: [LetterSound], from: Int, to: Int, sound: LetterSound) {
  require 0 <= from <= to <= sounds.size
  require every i in from..to { sounds[i] == sound or sounds[i] == :known("") }
  decreases to
  claim start_of(sounds, to, sound) == start_of(sounds, from, sound)

  if from < to { run_has_one_start(sounds, from, to - 1, sound) }
}

proof fn audible_around_both(sounds: [LetterSound], i: Int, j: Int) {
  require 0 <= i < j < sounds.size
  claim audible(sounds)
    == audible(sounds[..i])
      + (heard_of(sounds[i]) + audible(sounds[i + 1..j]) + heard_of(sounds[j]))
      + audible(sounds[j + 1..])

  audible_around(sounds, j)
}

proof fn ends_trade_a_sound(
  row: [LetterSound],
  a: LetterSound,
  x: LetterSound,
  y: LetterSound,
  b: LetterSound,
) {
  spec sound = if a == :known("") { x } else { a }

  require a != x, b != y, heard_of(a) + row + heard_of(y) == heard_of(x) + row + heard_of(b)

  claim a == b and x == y and (a == :known("") or x == :known(""))
  claim every it in row { it == sound }

  if a == :known("") {
    is_a_run(row, x, y)
  } else if x == :known("") {
    is_a_run(row, a, b)
  } else {
    prove (heard_of(a) + row + heard_of(y))[0] == a
  }
}

proof fn apart_have_one_effect(
  sounds: [LetterSound],
  i: Size,
  a: LetterSound,
  j: Size,
  b: LetterSound,
) {
  spec first = sounds.with_item_at(i, a)
  spec second = sounds.with_item_at(j, b)

  require i < j < sounds.size, a != sounds[i], b != sounds[j], audible(first) == audible(second)

  claim effect_of(sounds, i, a) == effect_of(sounds, j, b)

  row = audible(sounds[i + 1..j])
  sound = if a == :known("") { sounds[i] } else { a }
  audible_around_both(first, i, j)
  audible_around_both(second, i, j)
  ends_trade_a_sound(row, a, sounds[i], sounds[j], b)
  run_has_one_start(sounds, i, j, sound)
}

// Two changes that sound alike have the same effect.
pub proof fn alike_have_one_effect(
  sounds: [LetterSound],
  i: Size,
  a: LetterSound,
  j: Size,
  b: LetterSound,
) {
  spec first = sounds.with_item_at(i, a)
  spec second = sounds.with_item_at(j, b)

  require i < sounds.size, j < sounds.size, a != sounds[i], b != sounds[j]

  claim if sound_alike(first, second) { effect_of(sounds, i, a) == effect_of(sounds, j, b) }

  if sound_alike(first, second) {
    if i < j {
      apart_have_one_effect(sounds, i, a, j, b)
    } else if j < i {
      apart_have_one_effect(sounds, j, b, i, a)
    }
  }
}
