// Respells what a person typed in plain ASCII, so that every letter they can see gets counted.
import unicode

pub data ForeignLetter { letter: Char }

// The letters and signs that don't come apart into an ASCII letter and its accents.
table respelling(lower_case: Char) -> Str? {
  'ß'                             => "ss"
  'æ'                             => "ae"
  'œ'                             => "oe"
  'þ'                             => "th"
  'ø'                             => "o"
  'ł'                             => "l"
  'đ' or 'ð'                      => "d"
  'ı'                             => "i"
  '‘' or '’' or 'ʼ' or 'ʻ'        => "'"
  '“' or '”' or '„' or '«' or '»' => "\""
  '\u{2010}' or '\u{2011}' or '–' => "-"
  '—'                             => "--"
  '…'                             => "..."
  else                            => none
}

// Takes off accents, and turns control characters and signs with no respelling into spaces.
pub fn plain(typed: Str) -> Text {
  var text = ""
  for char in typed.chars {
    if unicode.is_letter(char) {
      for part in unicode.nfkd("{char}").chars { text.add(plain_char(part)) }
    } else {
      text.add(plain_char(char))
    }
  }

  text
}

fn plain_char(char: Char) -> Text {
  if char is ' '..='~' { return "{char}" }
  if respelling(unicode.lower_char(char)) is some(ascii) {
    return if unicode.is_upper(char) { ascii[..1].upper_ascii() + ascii[1..] } else { ascii }
  }

  if unicode.is_letter(char) { fail ForeignLetter { letter: char } }
  is_accent = unicode.category(char) is :nonspacing_mark
  if is_accent or unicode.is_default_ignorable(char) { "" } else { " " }
}

expect plain("Zoë Brontë’s café") == "Zoe Bronte's cafe"
expect plain("cafe\u{301}s") == "cafes"
expect plain("Søren Straße, Ǽsop") == "Soren Strasse, Aesop"
expect plain("ﬁne\tＡrt™") == "fine Art "
expect plain("rain\u{ad}bow\u{1b}") == "rainbow "
expect plain("da, да") fails ForeignLetter { letter: 'д' }
