fn advice_for(text: Str) -> List<Text> {
  warnings(Letters.of(text)).map(warning => warning.advice())
}

test "ordinary heaps draw no warning" {
  text = each("", "a", "rhythm and blues", "the quiet morning", "William Shakespeare")
  expect advice_for(text).is_empty()
}

test "each kind of awkward heap has its warning" {
  expect advice_for("Iraqi students in Qom") == ["there's a q with no u to go with it."]
  expect advice_for("str") == ["the vowels are all gone."]
  expect advice_for("strengths") == ["vowels are running out, with just 1 left."]
  expect advice_for("eerie aura") == ["vowels are piling up, with 7 to place."]
  expect advice_for("jazz in the van") == ["awkward letters are piling up: j v zz."]
  expect advice_for("a mammoth memo") == ["the m's are piling up, with 5 to place."]
}

test "an awkward mix is under more strain than an ordinary one" {
  awkward = each("jazzquiz", "strngths", "aeiouaei", "llllaaee")
  expect strain(Letters.of(awkward)) > strain(Letters.of("relation"))
}

test "ten z's draw a warning even in a long line" {
  line = "we hear the lone sea moan in a tired old stone harbor at dawn and rest near it as rain"
  expect advice_for(line + " eases on zzzzzzzzzz") == ["awkward letters are piling up: zzzzzzzzzz."]
}

test "a pile that draws a warning still does when its letter is a rarer one" (
  repeats: u8,
  count: u8,
) {
  rest = "the moon is a lantern ".repeat(Int(repeats) % 20)
  rarer = each("j", "k", "q", "v", "x", "z").repeat(Int(count) % 50)
  if advice_for(rest + "c".repeat(rarer.size)).any(advice => advice.starts_with("the c's")) {
    expect advice_for(rest + rarer).has("awkward letters are piling up: {rarer}.")
  }
}
