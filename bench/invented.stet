// Invents large dictionaries, for the benchmarks and the tests.

import pronouncer { Example }
import random

// Each choice is its letters and then their sounds, with - for a silent letter.
const onsets = "b:B c:K d:D f:F g:G h:HH j:JH k:K l:L m:M n:N p:P r:R s:S t:T v:V w:W y:Y z:Z "
  + "ch:CH,- sh:SH,- th:TH,- ph:F,- qu:K,W st:S,T tr:T,R pl:P,L br:B,R kn:-,N wr:-,R"

const vowels =
  "a:AE a:AE e:EH e:EH i:IH i:IH o:AA o:AA u:AH ee:IY,- ea:IY,- ai:EY,- oo:UW,- ou:AW,-"

const codas = ": : : : : : n:N r:R l:L s:S t:T m:M x:KS ck:K,- ng:NG,- ll:L,- nd:N,D"
const endings = ": : : : s:Z ed:-,D ing:IH,NG,- er:ER,- ly:L,IY e:- tion:SH,-,AH,N"
const irregular_sounds: List<Text> = ["AH", "AH", "IH", "EY", "IY", "AY", "OW"]

fn pieces(choices: Str) -> List<Example> {
  choices.words().map(choice => {
    (word, sounds) = choice.cut(':')
    names = (sounds else panic("a choice has a colon")).split(',').filter(name => name != "")
    Example { word, sounds: names.map(name => name.replace("-", "")) }
  })
}

fn add_one_of(choices: [Example], edit rng: random.Rng, edit example: Example) {
  piece = choices[rng.below(choices.size)]
  example.word.add(piece.word)
  example.sounds.extend(piece.sounds)
}

// It's spelled about as badly as English: words are built from syllables, some letters depend on
// their neighbors, and some vowels follow no rule at all. The words are all different, and the same
// on every run.
pub fn dictionary(size: Int) -> List<Example> {
  syllable = [pieces(onsets), pieces(vowels), pieces(codas)]
  last_pieces = pieces(endings)
  var rng = random.new(1), words = Set<Text>(), examples = List<Example>()
  while examples.size < size {
    var example = Example { word: "", sounds: [] }
    for _ in 0..rng.between(1, 3) {
      for choices in syllable { add_one_of(choices, edit rng, edit example) }
    }

    add_one_of(last_pieces, edit rng, edit example)
    if words.has(example.word) { continue }
    words.add(example.word)

    for index, letter in example.word.bytes {
      if letter == 'c' and example.word.get(index + 1) is some('e' | 'i') {
        example.sounds[index] = "S"
      } else if "aeiou".has(letter) and rng.chance(0.1) {
        example.sounds[index] = irregular_sounds[rng.below(irregular_sounds.size)]
      }
    }

    examples.push(example)
  }

  examples
}

// All 17,576 words of three letters and then "ll". The three sound as their capitals.
pub fn double_ls(in_capitals: Bool, ending: [Text]) -> List<Example> {
  List.filled_by(26 * 26 * 26, n => {
    sounds = [n / 676, n / 26 % 26, n % 26].map(letter => "{Char('A' + u8(letter))}")
    word = "{sounds.join("")}LL"
    Example { word: if in_capitals { word } else { word.lower_ascii() }, sounds: sounds + ending }
  })
}
