import ./samples { built_in }

test "a kind adds to a word's uses, and leaves its spelling and moods" {
  var vocabulary = copy built_in
  vocabulary.teach(lesson.parse("adverb: WEPT"))
  (before, after) = (built_in.find("wept"), vocabulary.find("wept"))
  expect after?.text == "wept" and after?.moods == before?.moods
  expect after?.roles == (before?.roles else []) + [:adverb]
  expect vocabulary.words.size == built_in.words.size
}
