// English's regular endings. The word lists spell out the exceptions.

fn is_vowel(byte: u8) -> Bool { "aeiou".has(byte) }

// The stem of "cry" is "cr". "play" has none, since its y never changes.
fn stem_before_y(word: Str) -> Str? {
  stem = try word.strip_suffix("y")
  if is_vowel(try stem.bytes.last()) { none } else { stem }
}

// One syllable that ends in a single vowel and a consonant doubles that consonant.
fn doubled(word: Str) -> Text {
  sounds = word.replace("qu", "q")
  is_short = sounds.bytes.count(is_vowel) == 1
    and sounds.size >= 3
    and is_vowel(sounds[sounds.size - 2])
    and not "wxy".has(sounds[sounds.size - 1])
  if is_short { word + word.last_bytes(1) } else { word }
}

pub fn with_s(word: Str) -> Text {
  if stem_before_y(word) is some(stem) { return "{stem}ies" }
  is_hissed = ["s", "x", "z", "sh", "ch"].any(ending => word.ends_with(ending))
  if is_hissed { "{word}es" } else { "{word}s" }
}

pub fn with_ed(word: Str) -> Text {
  if stem_before_y(word) is some(stem) { return "{stem}ied" }
  if word.ends_with("e") { "{word}d" } else { "{doubled(word)}ed" }
}

pub fn with_ing(word: Str) -> Text {
  if word.strip_suffix("ie") is some(stem) { return "{stem}ying" }
  if ["ee", "oe", "ye"].any(ending => word.ends_with(ending)) { return "{word}ing" }
  if word.strip_suffix("e") is some(stem) { "{stem}ing" } else { "{doubled(word)}ing" }
}

expect ["star", "sky", "day", "ash", "box"].map(word => with_s(word))
  == ["stars", "skies", "days", "ashes", "boxes"]

expect ["love", "cry", "play", "stop", "quip", "rain", "open", "glow"].map(word => with_ed(word))
  == ["loved", "cried", "played", "stopped", "quipped", "rained", "opened", "glowed"]

expect ["love", "die", "see", "run", "cry", "melt"].map(word => with_ing(word))
  == ["loving", "dying", "seeing", "running", "crying", "melting"]
