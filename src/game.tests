// Plays one typed line, and returns what the game says to it.
fn Game.answer(edit self, typed: Str) -> Text {
  _ = @take_replies()
  @play(command.parse(typed))
  @take_replies().join("\n")
}

test "warns as soon as a word leaves awkward letters" {
  var game = Game.new("the quiet sun")
  expect not game.take_replies().join("\n").contains("Careful")
  expect game.answer("nut us").contains("Careful: there's a q with no u to go with it.")
}
