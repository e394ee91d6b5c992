import ./samples { built_in }

expect forms("noun", "wolf/wolves") == [("wolf", :noun(:one)), ("wolves", :noun(:many))]
expect forms("intransitive", "go/went").map(form => form.0) == ["go", "goes", "went", "going"]
expect built_in.find("\"Her,")?.roles == [:determiner(none), :object_pronoun]
expect built_in.find("wept")?.moods == [:dark]
expect built_in.find("xyzzy") is none

test "every word is made of letters alone" {
  for word in words {
    expect word.text.size == word.letters.size() and word.text.size > 0
  }
}

test "every mood has plenty of words" {
  mood = each(Mood.all)
  expect words.count(word => word.moods.has(mood)) > 300
}

test "a verb that ends in one vowel and a consonant doubles it, unless it's known not to" {
  // These aren't stressed on their last syllable, so they don't double its consonant.
  unstressed = """
    alter answer banter caper cover cower edit enter equal flicker flutter frolic gallop gather
    glimmer glisten glitter happen hover linger listen murmur offer open orbit order pamper remember
    revel scamper scatter sever shatter shelter shimmer shiver shudder slumber smother suffer summon
    thunder travel utter visit wander whimper whisper wither wonder yodel
    """
  for word in words {
    if not word.roles.any(role => role is :verb(:base, _)) { continue }
    sounds = word.text.replace("qu", "q").bytes.map(byte => "aeiou".has(byte))
    if sounds.last_items(3) != [false, true, false] { continue }
    last = word.text.last_bytes(1)
    if last is "w" | "x" | "y" { continue }
    expect (built_in.find("{word.text}{last}ing") is none) == unstressed.words().has(word.text)
  }
}
