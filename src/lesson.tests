fn texts(typed: Str) -> Text {
  parse(:learned, typed).forms.map(form => form.text).join(" ")
}

expect texts("I'm jack-o'-lantern") fails Flaw.not_a_word("jack-o'-lantern")
expect texts("I'm K mother-in-law o'clock") == "I'm K mother-in-law o'clock"
expect texts("noun: action elf/elves") == "action actions elf elves"
expect texts("VERB: zap sing/sang") == "zap zaps zapped zapping sing sings sang singing"
expect texts("verb: begin/began/beginning") == "begin begins began beginning"
expect parse(:learned, "adjective: odd").forms == [Form { text: "odd", role: :adjective }]
expect parse(:learned, "adverb: oddly").forms == [Form { text: "oddly", role: :adverb }]
expect parse(:learned, "noun").forms == [Form { text: "noun" }]

expect parse(:learned, "verb: Put/put zap PUT/put").names()
  == ["put", "puts", "putting", "zap", "zapped", "zapping", "zaps"]

test "capitals are kept, and don't change an ending" {
  expect texts("noun: Kim BOX CITY Elf/ELVES") == "Kim Kims BOX BOXes CITY CITies Elf ELVES"
  expect texts("verb: Edge/edged ZAP") == "Edge Edges edged Edging ZAP ZAPs ZAPped ZAPping"
}

test "a lesson needs a word" { expect parse(:learned, each("", "noun:")) fails :no_words }

test "the first thing that isn't a word is named" {
  (typed, culprit) = each(
    ("Liz r2d2 x-", "r2d2"),
    ("x-", "x-"),
    ("'tis", "'tis"),
    ("jack--daw", "jack--daw"),
    ("owl, rat", "owl,"),
    ("pronoun: Liz", "pronoun:"),
    ("mass: mud", "mass:"),
    ("noun:owl", "noun:owl"),
    ("noun: owl verb: zap", "verb:"),
    ("elf/elves", "elf/elves"),
    ("noun: elf/", "elf/"),
    ("noun: elf/elves/elfs", "elf/elves/elfs"),
    ("verb: go/went/going/gone", "go/went/going/gone"),
    ("adjective: good/better", "good/better"),
  )
  expect parse(:learned, typed) fails Flaw.not_a_word(named) and named == culprit
}

fn spell(picks: [u8]) -> Text {
  signs = "aEeiYysoqu-'/2"
  picks.first_items(6).map(pick => "{Char(signs[Int(pick) % signs.size])}").join("")
}

test "a word is runs of letters with one sign between each two" (picks: List<u8>) {
  text = spell(picks)
  runs = text.replace("'", "-").split('-')
  expect is_word(text) == runs.all(run => run != "" and run.bytes.all(byte => byte.is_letter()))
}

test "every form is a word, and case doesn't change which" (kind: Kind, picks: List<u8>) {
  typed = "{kind.name}: {spell(picks)}"
  lesson = parse(:learned, typed) catch _ { return }
  expect lesson.forms.all(form => is_word(form.text))
  expect lesson.names() == parse(:learned, typed.lower_ascii()).names()
}
