import ./samples { built_in }

test "a kind adds to a word's uses, and leaves its spelling and moods" {
  var vocabulary = copy built_in
  vocabulary.teach(lesson.parse(:learned, "adverb: WEPT"))
  (before, after) = (built_in.find("wept"), vocabulary.find("wept"))
  expect after?.text == "wept" and after?.moods == before?.moods
  expect after?.roles == (before?.roles else []) + [:adverb]
  expect vocabulary.words.size == built_in.words.size
}

test "a word whose ban is lifted is just as it was" {
  var vocabulary = copy built_in
  vocabulary.teach(lesson.parse(:banned, "noun: WEPT"))
  expect vocabulary.find("wept")?.is_banned == true
  vocabulary.teach(lesson.parse(:learned, "Wept"))
  expect vocabulary.words == built_in.words
}

test "a ban teaches neither a spelling nor a kind" {
  var vocabulary = Vocabulary {}
  vocabulary.teach(lesson.parse(:banned, "noun: KIM"))
  vocabulary.teach(lesson.parse(:learned, "Kim"))
  expect vocabulary.words == [Word.new("Kim")]
  expect vocabulary.named(:learned) == ["kim"] and vocabulary.named(:banned) == ["kims"]
}
