fn letters_in(text: Str) -> Text { text.bytes.filter(byte => byte.is_letter()).utf8_lossy() }

test "each respelling in NOTES.md holds in either case" {
  (lower, upper, ascii) = each(
    ("ß", "ẞ", "ss"),
    ("æ", "Æ", "ae"),
    ("œ", "Œ", "oe"),
    ("þ", "Þ", "th"),
    ("ø", "Ø", "o"),
    ("ł", "Ł", "l"),
    ("đ", "Đ", "d"),
    ("ð", "Ð", "d"),
    ("ı", "I", "i"),
  )
  expect plain("x{lower}x") == "x{ascii}x"
  expect plain("x{upper}x").lower_ascii() == "x{ascii}x"
}

// The rest of Latin-1 and Latin Extended-A, under the letters that their Unicode names give.
const accented: List<(Text, Text)> = [
  ("a", "ÀÁÂÃÄÅàáâãäåĀāĂăĄą"),
  ("c", "ÇçĆćĈĉĊċČč"),
  ("d", "Ďď"),
  ("e", "ÈÉÊËèéêëĒēĔĕĖėĘęĚě"),
  ("g", "ĜĝĞğĠġĢģ"),
  ("h", "Ĥĥ"),
  ("i", "ÌÍÎÏìíîïĨĩĪīĬĭĮįİ"),
  ("ij", "Ĳĳ"),
  ("j", "Ĵĵ"),
  ("k", "Ķķ"),
  ("l", "ĹĺĻļĽľĿŀ"),
  ("n", "ÑñŃńŅņŇňŉ"),
  ("o", "ÒÓÔÕÖòóôõöŌōŎŏŐő"),
  ("r", "ŔŕŖŗŘř"),
  ("s", "ŚśŜŝŞşŠšſ"),
  ("t", "ŢţŤť"),
  ("u", "ÙÚÛÜùúûüŨũŪūŬŭŮůŰűŲų"),
  ("w", "Ŵŵ"),
  ("y", "ÝýÿŶŷŸ"),
  ("z", "ŹźŻżŽž"),
]

test "an accented letter counts as its plain one, whether or not the accent is typed apart" {
  for (ascii, chars) in accented {
    for char in chars.chars {
      expect letters_in(plain("{char}")).lower_ascii() == ascii
      expect letters_in(plain(unicode.nfd("{char}"))).lower_ascii() == ascii
    }
  }
}

test "a letter with no spelling in a to z is refused by name" {
  letter = each("ĦħĸŊŋŦŧяΩ字".char_list())
  expect plain("a{letter}z") fails ForeignLetter { letter }
}

test "printable ASCII stays as it was typed" {
  for byte in u8(' ')..='~' { expect plain("{Char(byte)}") == "{Char(byte)}" }
}

test "every kind of apostrophe stays inside its word" {
  expect plain("o{each("'‘’ʼʻ".char_list())}er") == "o'er"
}

// Unicode files these under letters, but they're apostrophes, or accents that stand alone.
const marks = "ʻʼ\u{37a}\u{fc5e}\u{fc5f}\u{fc60}\u{fc61}\u{fc62}\u{fc63}\u{fe70}\u{fe72}\u{fe74}"
  + "\u{fe76}\u{fe78}\u{fe7a}\u{fe7c}\u{fe7e}\u{ff9e}\u{ff9f}"

test "in all of Unicode, no letter is dropped, and nothing else becomes a letter" {
  for code in 0..0x11_0000 {
    char = Char.of(u32(code)) else continue
    is_letter = unicode.is_letter(char) and not marks.contains("{char}")
    text = plain("{char}") catch _ {
      expect is_letter
      continue
    }

    expect letters_in(text).is_empty() != is_letter
    expect text.bytes.all(byte => byte is ' '..='~')
  }
}

test "in all of Unicode, a capital stays a capital, and a small letter stays small" {
  for code in 0..0x11_0000 {
    char = Char.of(u32(code)) else continue
    if unicode.category(char) is not :uppercase_letter | :lowercase_letter { continue }
    letters = letters_in(plain("{char}") catch _ { continue })
    expect (letters[0] is 'A'..='Z') == (unicode.category(char) is :uppercase_letter)
  }
}

test "a character is respelled the same way wherever it stands" (picks: List<u8>) {
  chars = "aZ ,7\téþÆ\u{301}\u{ad}’ﬁ™".char_list()
  typed = picks.map(pick => "{chars[Int(pick) % chars.size]}")
  expect plain(typed.join("")) == typed.map(char => plain(char)).join("")
}

// The signs that have a plain spelling, by their code points.
table plain_sign(code: Int) -> Str? {
  0x2018 or 0x2019                           => "'"
  0x201c or 0x201d or 0x201e or 0xab or 0xbb => "\""
  0x2010 or 0x2011 or 0x2013                 => "-"
  0x2014                                     => "--"
  0x2026                                     => "..."
  else                                       => none
}

test "in all of Unicode, a sign has its plain spelling, or else counts as a space" {
  for code in 0x80..0x11_0000 {
    char = Char.of(u32(code)) else continue
    is_unseen = unicode.category(char) is :nonspacing_mark or unicode.is_default_ignorable(char)
    if unicode.is_letter(char) or is_unseen { continue }
    expect plain("{char}") == (plain_sign(code) else " ")
  }
}
