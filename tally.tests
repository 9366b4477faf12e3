// Z has the lowest number, so that an order by number would differ from one by text.
const names: List<Text> = ["Z", "A", "AA", "É"]

fn elected(cast: [u32], inherited: u32?) -> Text {
  var votes = Tally { counts: List.filled(names.size, u32(0)) }
  for i, sound in cast { votes.add(sound, proof_only(cast[..i])) }
  names[winner(votes, inherited, names, proof_only(cast))]
}

test "the most votes win, even over the inherited sound" {
  expect elected([1, 0, 0], 1) == "Z" and elected([3], 0) == "É"
}

test "a tie keeps the inherited sound, but only if it's among the leaders" {
  expect elected([1, 0], 0) == "Z"
  expect elected([3, 3, 0, 2, 2], 0) == "AA"
}

test "any other tie goes by the bytes of the sounds' text" {
  expect elected([3, 0, 2, 1], none) == "A" and elected([3, 0], none) == "Z"
}
