test "a line joins the poem when it empties the heap" {
  var poem = Poem.new("Dormitory!")
  expect not poem.lay("dirty")
  expect poem.draft == "dirty" and poem.heap().piles() == "m oo r"
  expect poem.lay("Room.")
  expect poem.lines == ["dirty Room."] and poem.heap() == Letters.of("dormitory")
}

test "a refused move names what's missing, and lays none of its words" {
  var poem = Poem.new("dormitory")
  expect poem.lay("dirty rooms too") fails Shortage { missing: Letters.of("stoo") }
  expect poem == Poem.new("dormitory")
}

test "words come back one at a time, even from a finished line" {
  var poem = Poem.new("dormitory")
  expect poem.lay("dirty room")
  expect poem.take_back() == "room"
  expect poem.lines.is_empty() and poem.draft == "dirty"
  expect poem.take_back() == "dirty"
  expect poem.take_back() is none
  expect poem == Poem.new("dormitory")
}

test "a word that's typed with a comma in front is still a word of its own" {
  var poem = Poem.new("dormitory")
  expect not poem.lay("dirty") and poem.lay(",room")
  expect poem.take_back() == ",room" and poem.draft == "dirty"
}

test "between lines, only the last one is reopened" {
  var poem = Poem.new("dormitory")
  for line in ["dirty room", "dormitory", "my rid root"] { expect poem.lay(line) }
  expect poem.take_back() == "root"
  expect poem.lines == ["dirty room", "dormitory"] and poem.draft == "my rid"
  expect poem.take_back() == "rid" and poem.take_back() == "my"
  expect poem.lines == ["dirty room", "dormitory"] and poem.draft == ""
  expect poem.take_back() == "dormitory"
  expect poem.lines == ["dirty room"] and poem.draft == ""
}

test "a word that's taken back leaves the comma that came with it" {
  var poem = Poem.new("dormitory")
  expect not poem.lay("dirty") and poem.lay("room", needs_comma: true)
  expect poem.take_back() == "room" and poem.draft == "dirty,"
}

test "a finished line that loses only a mark stays in the poem" {
  var poem = Poem.new("dormitory")
  expect poem.lay("( dirty room !")
  expect poem.take_back() == "!"
  expect poem.lines == ["( dirty room"] and poem.draft == ""
  expect poem.take_back() == "room" and poem.take_back() == "dirty"
  expect poem.lines.is_empty() and poem.draft == "("
}

test "lines are the same whatever their capitals and stops, but not their order or other marks" {
  var poem = Poem.new("Dormitory")
  expect poem.lay("Dirty, room!")
  for same in ["dirty room", "DIRTY;ROOM", "? dirty : room ...", "dirty.room"] {
    expect poem.is_repeated_by(same)
  }

  for new in ["room dirty", "dirty - room", "dirty room 1", "(dirty room)", "dirty-room"] {
    expect not poem.is_repeated_by(new)
  }

  expect not poem.lay("dirty")
  expect poem.is_repeated_by("room") and not poem.is_repeated_by("moor")
}

test "neither the title nor a reopened line can be repeated" {
  var poem = Poem.new("dirty room")
  expect not poem.is_repeated_by("dirty room")
  expect poem.lay("dirty room") and poem.take_back() == "room"
  expect not poem.is_repeated_by("room")
}
