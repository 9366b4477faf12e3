// With so few choices, generated contexts often differ in just one field.
type Letters = a | aa | ab | aba
type Key { letters: Letters, is_last_letter: Bool, starts_word: Bool, ends_word: Bool }

fn Key.context(self) -> Context {
  Context {
    letters: @letters.name,
    letter_at: if @is_last_letter { @letters.name.size - 1 } else { 0 },
    starts_word: @starts_word,
    ends_word: @ends_word,
  }
}

fn bare(letters: Str) -> Context {
  Context { letters, letter_at: 0, starts_word: false, ends_word: false }
}

const once = Verdict { sound: 0, agreeing: 1, seen: 1 }

fn FlatTable.unpacked(self, context: Context, hash: u64) -> (Context, Verdict, List<Votes>)? {
  from self

  entry = try @get(context, hash)
  (entry.context(), entry.verdict, entry.other_votes())
}

test "it holds what a Map does, even if every hash is the same" (
  items: List<(Key, u32, u32, u32)>,
  others: List<Key>,
  is_colliding: Bool,
) {
  var builder = Builder(), model = Map<Text, Verdict>()
  for (key, sound, a, b) in items {
    context = key.context()
    if model.has("{context}") { continue }
    verdict = Verdict { sound, agreeing: min(a, b), seen: max(a, b) }
    builder.add(context, if is_colliding { 7 } else { context.hash_code() }, verdict)
    model["{context}"] = verdict
  }

  flat = builder.finish()
  expect flat.size == model.size
  expect Map.of(flat.list(), ((context, verdict)) => ("{context}", verdict)) == model
  for key in items.map(item => item.0) + others {
    context = key.context()
    hash = if is_colliding { 7 } else { context.hash_code() }
    expect flat.unpacked(context, hash)
      == model.get("{context}").map(verdict => (context, verdict, List<Votes>()))
    expect flat.may_have(hash) or not model.has("{context}")
  }
}

test "a long context's sizes take several bytes" {
  letters = "é".repeat(9000)
  context = Context { ..bare(letters), letter_at: 17_000 }
  var builder = Builder()
  builder.add(context, 1, once)
  flat = builder.finish()
  expect flat.unpacked(context, 1) == (context, once, []) and flat.get(bare(letters), 1) is none
  expect flat.list() == [(context, once)]
}

test "the filters stop nearly all lookups of what isn't there" {
  var builder = Builder()
  for n in 0..2000 { builder.add(bare("{n}"), bare("{n}").hash_code(), once) }
  flat = builder.finish()
  var passed = 0
  for n in 2000..12_000 { passed += Int(flat.may_have(bare("{n}").hash_code())) }
  expect passed < 200
}

test "an entry that would pass the limit is refused, and leaves no trace" {
  var builder = Builder(12)
  builder.add(bare("a"), 1, once)
  expect builder.add(bare("bc"), 2, once) fails Full {}
  builder.add(bare("d"), 3, once)
  expect builder.finish().list() == [(bare("a"), once), (bare("d"), once)]
}

test "other votes come back, and a lookup skips those of the entries before its own" (
  first: List<Votes>,
  second: List<Votes>,
) {
  split = Verdict { sound: 0, agreeing: 1, seen: 2 }
  var builder = Builder()
  builder.add(bare("a"), 7, split, first)
  builder.add(bare("b"), 7, split, second)
  builder.add(bare("c"), 7, once)
  flat = builder.finish()
  expect flat.unpacked(bare("a"), 7) == (bare("a"), split, first)
  expect flat.unpacked(bare("b"), 7) == (bare("b"), split, second)
  expect flat.unpacked(bare("c"), 7) == (bare("c"), once, [])
  expect flat.unpacked(bare("d"), 7) is none
  expect flat.list() == [(bare("a"), split), (bare("b"), split), (bare("c"), once)]
}
