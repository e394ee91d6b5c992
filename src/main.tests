// These tests run the real main on a simulated machine.
import server/scenarios {
  CommandResult, becomes_true, main_host, read_file, run_command, start_command, write_file,
}
import ./transcript { Transcript }

fn with_tool(scene: fn()) { scenarios.run(main, autostart: false, scene) }

// Starting and leaving

test "the example in README.md runs as shown" with scenarios {
  with_tool(() => {
    result = run_command("--mood dark Emily Dickinson", input: "no\n/finish\n/quit\n")
    expect result.exit_code == 0 and result.stderr.is_empty()
    expect result.stdout == """
      Crash! "Emily Dickinson" lies in 14 pieces.
      I'm in a dark mood: graves and grief.
      Lay a word from the heap, and I'll lay the next. /help lists the commands.

        Line 1: ...
        Heap:   c d e iii k l m nn o s y  (14)
      This line can be finished.
      I lay "mice".

        Line 1: no mice ...
        Heap:   d ii k l n s y  (8)
      This line can be finished.
      I lay "sink idly".
      Every letter is used! The line joins the poem.

          Emily Dickinson
          ~~~~~~~~~~~~~~~
          no mice sink idly

        Line 2: ...
        Heap:   c d e iii k l m nn o s y  (14)
      This line can be finished.

          Emily Dickinson
          ~~~~~~~~~~~~~~~
          no mice sink idly

      """
  })
}

test "asks for a sentence until it gets one" with scenarios {
  with_tool(() => {
    output = run_command("", input: "42\nда\n/undo\nZoë Bell\n").stdout
    expect output.contains("There are no letters in that.")
    expect output.contains("Please respell \"д\".")
    expect output.contains("Heap:   b ee ll o z  (7)")
    expect run_command("", input: "/quit\nZoë\n")
      == CommandResult { stdout: "Type a name or a sentence to smash, or /quit.\n" }
  })
}

test "the opening prompt refuses what it can't smash, and ignores a command" with scenarios {
  with_tool(() => {
    prompt = "Type a name or a sentence to smash, or /quit."
    var game = Transcript.blank("")
    game.prints(prompt)
    game.answers("1984!", "There are no letters in that.\n{prompt}")
    game.answers("да", "I only have tiles for a to z. Please respell \"д\".\n{prompt}")
    game.answers("/ban tinsel", prompt)
    game.types("Straße")
    game.opens("Strasse")
    game.answers("/words", "Learned: none\nBanned: none")
    game.check()
  })
}

test "a sentence on the command line has to have letters" with scenarios {
  with_tool(() => {
    expect run_command("42")
      == CommandResult { exit_code: 2, stderr: "mosaic: There are no letters in that.\n" }
  })
}

test "the game opens by counting the letters, in a dreamy mood" with scenarios {
  with_tool(() => {
    expect run_command("R2 D2!").stdout.lines()[..2]
      == ["Crash! \"R2 D2!\" lies in 2 pieces.", "I'm in a dreamy mood: moons and mirrors."]
  })
}

test "the poem is read out when the input ends" with scenarios {
  with_tool(() => {
    result = run_command("Dormitory", input: "dirty room\nmid\n")
    expect result.exit_code == 0
    expect result.stdout.ends_with("\n    Dormitory\n    ~~~~~~~~~\n    dirty room\n")
  })
}

// Turns and commands

test "answers each line as it arrives, and carries on after a mistake" with scenarios {
  with_tool(() => {
    process = start_command("dormitory")
    process.type_bytes([0xff, '\n'])
    expect becomes_true(1s, () => process.stdout().ends_with("That isn't UTF-8 text.\n"))
    process.type_text("moody zoo\n")
    expect becomes_true(1s, () => process.stdout().ends_with("is short of oo z for that.\n"))
    process.type_text("/quit\n")
    expect process.wait_for_exit(1s) == 0
    expect process.stdout().ends_with("The poem has no lines yet.\n")
  })
}

test "play goes on after /poem and /help, and stops at /quit" with scenarios {
  with_tool(() => {
    input = "/poem\n/help\ndirty room\ndirty room\n/quit\nmy rid root\n"
    output = run_command("Dormitory", input: input).stdout
    expect output.contains("The poem has no lines yet.\n{command.help_lines.join("\n")}\n")
    expect output.ends_with("~\n    dirty room\n    dirty room\n")
  })
}

test "play goes on after a slip of the keys, and nothing is read after /quit" with scenarios {
  with_tool(() => {
    var game = Transcript.new("dormitory")
    game.answers("/poem", "The poem has no lines yet.")
    game.answers("/undo 2", `I don't understand "/undo 2". Try /help.`)
    game.answers(
      "dirty\u{1b}[D room",
      "I can't follow arrow or control keys. Please type that again.",
    )
    game.lays_line("dirty room")
    game.types("/poem")
    game.shows_poem()
    game.types("/quit")
    game.types("dirty moor")
    game.check()
  })
}

test "an arrow key or a stray backspace adds no letter to the sentence or the line" with scenarios {
  with_tool(() => {
    input = "Emly\u{1b}[D\u{1b}[Di\ncay\u{8}t\nAda Lovelace\n\u{1b}[A\n"
    output = run_command("", input: input).stdout
    expect output.contains("Crash! \"Ada Lovelace\"")
    expect output.count("Line 1:") == 1
  })
}

test "/help lists the commands for teaching" with scenarios {
  with_tool(() => {
    result = run_command("Ada", input: "/help\n")
    expect result.exit_code == 0 and result.stderr.is_empty() and result.stdout.ends_with("\n")
    expect result.stdout.contains(each("\n/learn ", "\n/ban ", "\n/words "))
  })
}

test "the mood can be chosen on the command line" with scenarios {
  with_tool(() => {
    expect run_command("--mood wild Ada").stdout.contains("I'm in a wild mood")
    expect run_command("--mood blue Ada").exit_code == 2
  })
}

const moods = [
  "  plain    no leaning at all",
  "  tender   hearts and lullabies",
  "  dark     graves and grief",
  "  merry    feasts and fiddles",
  "  wild     wolves and weather",
  "  dreamy   moons and mirrors",
].join("\n")

test "/mood stars the mood, and chooses one in any case" with scenarios {
  with_tool(() => {
    var game = Transcript.blank("--mood wild dormitory")
    game.opens("dormitory", mood: "wild mood: wolves and weather")
    game.answers("/mood", moods.replace("  wild ", "* wild "))
    game.answers("/mood blue", `I know no "blue" mood. /mood lists them.`)
    game.answers("/MOOD Dark", "I'm in a dark mood: graves and grief.")
    game.answers("/mood", moods.replace("  dark ", "* dark "))
    game.check()
  })
}

test "the partner passes rather than lay a dead end" with scenarios {
  with_tool(() => {
    warning = "awkward letters are piling up: kk vvv zz."
    var game = Transcript.new("Khrushchev Krzysztof Vivaldi", :unknown, warnings: [warning])
    game.plays("", "I pass. I see no word that would help.", verdict: :unknown)
    game.check()
  })
}

test "the player's own word finishes a line that the partner can't" with scenarios {
  with_tool(() => {
    no_u = "there's a q with no u to go with it."
    var game = Transcript.new("Iraq", :dead_end, warnings: [no_u])
    game.warnings = [no_u, "the vowels are all gone."]
    game.plays("air", "I pass. I see no word that would help.", draft: "air", verdict: :dead_end)
    game.answers("/hint", "None of my words fits this heap.")
    game.warnings = [no_u]
    reply = `"Q." is new to me, but I'll take your word for it.`
    game.finishes("Q.", reply, line: "air Q.", verdict: :dead_end)
    game.check()
  })
}

// Spelling and punctuation

test "the sentence and the player's words are respelled alike" with scenarios {
  with_tool(() => {
    output = run_command("Þóra Œdipuß", input: "opus Théa, ðoris\n").stdout
    expect output.contains("Heap:   a d e h i oo p r ss t u  (13)\n")
    expect output.ends_with("\n    opus Thea, doris\n")
  })
}

test "a name keeps its capitals in the title and in the poem" with scenarios {
  with_tool(() => {
    output = run_command("Łukasz Ørsted", input: "Ørsted, Łukasz\n").stdout
    expect output.ends_with("\n    Lukasz Orsted\n    ~~~~~~~~~~~~~\n    Orsted, Lukasz\n")
  })
}

test "marks stay where they're typed" with scenarios {
  with_tool(() => {
    var game = Transcript.new("dormitory")
    game.lays_line("dirty - room")
    game.lays_line("( dirty room 101 ) !")
    game.check()
  })
}

test "/undo takes back a mark by itself" with scenarios {
  with_tool(() => {
    var game = Transcript.new("dormitory")
    game.lays_line("dirty - room")
    game.takes_back("room", draft: "dirty -")
    game.takes_back("-", draft: "dirty")
    game.check()
  })
}

test "a move with no letters is refused, and so is one that the heap is short for" with scenarios {
  with_tool(() => {
    var game = Transcript.new("dormitory")
    game.answers("-", `There are no letters in "-".`)
    game.answers("—", `There are no letters in "--".`)
    game.answers("dirty - rooms", "The heap is short of s for that.")
    game.check()
  })
}

test "pasted punctuation stays in the poem" with scenarios {
  with_tool(() => {
    var game = Transcript.new("dormitory")
    game.lays_line("“Dirty” — room…", respelled: `"Dirty" -- room...`)
    game.lays_line("« dirty » – „room“", respelled: `" dirty " - "room"`)
    game.check()
  })
}

test "pasted punctuation stays in the title, and other signs count as spaces" with scenarios {
  with_tool(() => {
    var game = Transcript.blank("'“Dor\u{2010}mi\u{2011}tory” — Ⅷ …'")
    game.opens(`"Dor-mi-tory" -- ...`)
    game.lays_line("dirty™ room", respelled: "dirty room")
    game.check()
  })
}

test "a pasted dash draws no comma, just as a typed one doesn't" with scenarios {
  with_tool(() => {
    var game = Transcript.new("Zoe Davis", warnings: ["awkward letters are piling up: v z."])
    game.finishes("via -", `I lay "dozes".`, line: "via - dozes")
    game.finishes("via—", `I lay "dozes".`, line: "via-- dozes")
    game.check()
  })
}

test "a stop or a dash inside quotes or brackets draws no comma" with scenarios {
  with_tool(() => {
    var game = Transcript.new("I sweep vowel")
    game.finishes(`"wolves weep."`, `I lay "I".`, line: `"wolves weep." I`)
    game.finishes("(wolves weep!)", `I lay "I".`, line: "(wolves weep!) I")
    game.finishes("“wolves weep—”", `I lay "I".`, line: `"wolves weep--" I`)
    game.finishes("['wolves weep?']", `I lay "I".`, line: "['wolves weep?'] I")
    game.finishes(`"wolves weep"`, `I lay "I".`, line: `"wolves weep", I`)
    game.check()
  })
}

// Teaching and banning

test "lessons change the verdict, and a word is laid as it was first learned" with scenarios {
  with_tool(() => {
    var game = Transcript.new("Kim", :dead_end)
    game.plays("/ban I", "I won't lay: i.", verdict: :dead_end)
    game.answers("/hint", "None of my words fits this heap.")
    game.plays("/learn I’m K", "I know: i'm k.", verdict: :finishable)
    game.plays("/ban k i'm", "I won't lay: i'm k.", verdict: :dead_end)
    game.plays("/learn Kim", "I know: kim.", verdict: :finishable)
    game.plays("/learn KIM", "I know: kim.")
    game.answers("/hint", "  Kim            uses the last letter")
    game.finishes("/finish", `I lay "Kim".`, line: "Kim")
    game.lays_line("kim")
    game.check()
  })
}

test "nouns and verbs bring their endings" with scenarios {
  with_tool(() => {
    var game = Transcript.new("zapped", :dead_end)
    game.plays("/learn verb: zap", "I know: zap zapped zapping zaps.")
    game.finishes("/finish", `I lay "zapped".`, line: "zapped")
    game.plays("/learn noun: action elf/elves", "I know: action actions elf elves.")
    game.plays("/ban verb: sing/sang", "I won't lay: sang sing singing sings.")
    game.plays("/ban actions", "I won't lay: actions.")
    game.answers("/words", "Learned: action elf elves zap zapped zapping zaps")
    game.prints("Banned: actions sang sing singing sings")
    game.check()
  })
}

test "a ban withdraws a promise, even of a finished line" with scenarios {
  with_tool(() => {
    var game = Transcript.new("Zoe Davis", warnings: ["awkward letters are piling up: v z."])
    game.plays("/ban dozes", "I won't lay: dozes.", verdict: :dead_end)
    game.plays("/finish", "I have no finish to lay.", verdict: :dead_end)
    game.lays_line("via dozes", verdict: :dead_end)
    game.plays("/learn Dozes", "I know: dozes.", verdict: :finishable)
    game.finishes("via -", `I lay "dozes".`, line: "via - dozes")
    game.check()
  })
}

test "a lesson that's refused changes nothing" with scenarios {
  with_tool(() => {
    var game = Transcript.new("Liz", :dead_end)
    game.answers("/learn", "Name a word or more. Try /help.")
    game.answers("/ban noun:", "Name a word or more. Try /help.")
    game.answers("/learn Liz r2d2 x-", `"r2d2" isn't a word.`)
    game.answers("/learn pronoun: Liz", `"pronoun:" isn't a word.`)
    game.answers("/ban elf/elves", `"elf/elves" isn't a word.`)
    game.answers("/learn jack--daw", `"jack--daw" isn't a word.`)
    game.answers("/undo", "There's nothing to take back.")
    game.answers("/words", "Learned: none\nBanned: none")
    game.plays("/finish", "I have no finish to lay.", verdict: :dead_end)
    game.check()
  })
}

// Word lists

test "a list's words are the partner's, but aren't among those that were named" with scenarios {
  with_tool(() => {
    write_file("list.txt", "Liz\r\nl\r\n\r\n  Zoë \r\nice cream\r\nz\r\nr2d2\r\nowl")
    var game = Transcript.blank("--words list.txt Liz")
    game.prints("Word list: 3 read, 4 skipped.")
    game.opens("Liz")
    game.finishes("/finish", `I lay "Liz".`, line: "Liz")
    game.answers("/words", "Learned: none\nBanned: none")
    game.plays("/ban liz", "I won't lay: liz.", verdict: :dead_end)
    game.check()
  })
}

test "a list's count comes before the question, and a byte-order mark is ignored" with scenarios {
  with_tool(() => {
    write_file("list.txt", "\u{feff}zorb\n")
    expect run_command("--words list.txt").stdout
      == "Word list: 1 read, 0 skipped.\nType a name or a sentence to smash, or /quit.\n"
  })
}

test "a list that can't be read stops the program before play" with scenarios {
  with_tool(() => {
    expect run_command("--words lost.txt Ada", input: each("", "/finish\n")) == CommandResult {
      exit_code: 2,
      stderr: "mosaic: can't read the word list \"lost.txt\": no such file or folder\n",
    }
  })
}

// The book

test "the book carries lessons to the next game" with scenarios {
  with_tool(() => {
    write_file("book.txt", "/ban evil\n\n/learn noun: action\n")
    var game = Transcript.new("evil", options: "--book book.txt")
    game.plays("/ban live VEIL", "I won't lay: live veil.")
    game.answers("/ban r2d2", `"r2d2" isn't a word.`)
    game.finishes("/finish", `I lay "vile".`, line: "vile")
    game.check()

    game = Transcript.new("evil", options: "--book book.txt")
    game.answers("/words", "Learned: action actions\nBanned: evil live veil")
    game.plays("/ban vile", "I won't lay: vile.", verdict: :dead_end)
    game.plays("/learn veil", "I know: veil.")
    game.finishes("/finish", `I lay "veil".`, line: "veil")
    game.check()
  })
}

test "a missing book is made at the first change, and Ctrl-C loses no line" with scenarios {
  with_tool(() => {
    expect run_command("--book b evil", input: "/ban r2d2\n/words\n").exit_code == 0
    expect read_file("b") is none
    process = start_command("--book b evil")
    process.type_text("/LEARN  noun: Zoë\n/ban evil\n")
    expect becomes_true(1s, () => process.stdout().contains("I won't lay: evil."))
    process.signal(:int)
    expect read_file("b") == "/learn noun: Zoe\n/ban evil\n"
  })
}

test "an edited book is followed after the list, and added to on a new line" with scenarios {
  with_tool(() => {
    write_file("list", "Zorb\nborz\n")
    write_file("b", "\u{feff}/learn ZORB\r\n \r\n  /ban borz")
    output = run_command("--book b --words list zorb", input: "/hint\n/ban um\n").stdout
    expect output.contains("  Zorb           uses the last letter") and not output.contains("borz")
    expect run_command("--book b zorb", input: "/words\n").stdout
      .contains("Learned: zorb\nBanned: borz um\n")
  })
}

test "a bad line in the book stops the program, and the book is left alone" with scenarios {
  with_tool(() => {
    (line, reason) = each(
      ("/ban r2d2", "\"r2d2\" isn't a word."),
      ("/learn noun:", "Name a word or more. Try /help."),
      ("/lern owl", "I don't understand \"/lern owl\". Try /help."),
      ("/words", "A book has only /learn and /ban lines."),
      ("owl", "A book has only /learn and /ban lines."),
    )
    write_file("list", "zorb\n")
    write_file("b", "/ban um\n\n{line}\n/ban er")
    expect run_command("--words list --book b Ada", input: "/ban ad\n")
      == CommandResult { exit_code: 2, stderr: "mosaic: \"b\", line 3: {reason}\n" }
    expect read_file("b") == "/ban um\n\n{line}\n/ban er"
  })
}

test "a book with another move in it is refused by name" with scenarios {
  with_tool(() => {
    write_file("mine.txt", "/ban evil\n/finish\n")
    result = run_command("--book mine.txt evil", input: "/words\n")
    expect result.exit_code == 2 and result.stdout.is_empty() and result.stderr.contains("mine.txt")
  })
}

test "a book that can't be read stops the program" with scenarios {
  with_tool(() => {
    write_file("shelf/b", [0xff])
    expect run_command("--book shelf/b Ada") == CommandResult {
      exit_code: 2,
      stderr: "mosaic: \"shelf/b\", line 1: That isn't UTF-8 text.\n",
    }

    result = run_command("--book shelf Ada")
    expect result.exit_code == 2 and result.stdout.is_empty()
    expect result.stderr.starts_with("mosaic: can't read the book \"shelf\": ")
  })
}

test "a lesson that can't be written is refused, and play goes on" with scenarios {
  with_tool(() => {
    write_file("b", "/ban evil\n")
    main_host().edit_disk(disk => disk.free_bytes = 3)
    result = run_command("--book b evil", input: "/learn evil\n/words\n")
    expect result.exit_code == 0 and read_file("b") == "/ban evil\n"
    expect result.stdout.lines().last_items(4) == [
      "Nothing has changed, as I can't write to your book \"b\": the disk is full.",
      "Learned: none",
      "Banned: evil",
      "The poem has no lines yet.",
    ]
  })
}

test "two games that share a book both keep their lessons" with scenarios {
  with_tool(() => {
    (first, second) = (start_command("--book b evil"), start_command("--book b evil"))
    first.type_text("/ban um\n/learn zorb\n/quit\n")
    second.type_text("/ban er\n/learn quix\n/quit\n")
    expect first.wait_for_exit(5s) == 0 and second.wait_for_exit(5s) == 0
    expect run_command("--book b evil", input: "/words\n").stdout
      .contains("Learned: quix zorb\nBanned: er um\n")
  })
}

table Teaching | typed: Str {
  learn        | "/learn Wlo"
  learn_again  | "/Learn  WLO l’ow"
  noun         | "/learn NOUN: olw/Łow"
  verb         | "/learn verb: ow"
  ban          | "/ban wlo★owl"
  ban_noun     | "/ban noun: low/olw"
  lift         | "/learn owl low"
  refused      | "/ban owl r2d2"
  undo         | "/undo"
}

test "the next game knows and bans just what this one did" (teachings: List<Teaching>)
    with scenarios {
  with_tool(() => {
    write_file("list", "WOL\nwlo\n")
    questions = "/words\n/hint\n/finish\n"
    input = teachings.first_items(6).map(teaching => "{teaching.typed}\n").join("")
    answers = [input + questions, questions].map(typed => {
      output = run_command("--words list --book b owl", input: typed).stdout
      "{output.cut_text("Learned: ").1 else panic("/words wasn't answered")}"
    })

    expect answers[0] == answers[1]
  })
}

// Repeats

test "its answer doesn't repeat a line of the player's" with scenarios {
  with_tool(() => {
    var game = Transcript.new("dormitory")
    game.lays_line("dirty room")
    game.lays_line("moor dirty")
    game.finishes("dirty", `I lay "moor".`, line: "dirty moor")
    game.check()
  })
}

test "capitals and stops don't make a line new" with scenarios {
  with_tool(() => {
    var game = Transcript.new("dormitory")
    game.lays_line("Dirty, ROOM!")
    game.lays_line("moor dirty")
    game.finishes("dirty", `I lay "moor".`, line: "dirty moor")
    game.check()
  })
}

test "a mark makes a line new, and the player may repeat one" with scenarios {
  with_tool(() => {
    var game = Transcript.new("dormitory")
    game.lays_line("dirty - room")
    game.lays_line("dirty moor")
    game.finishes("dirty", `I lay "room".`, line: "dirty room")
    game.lays_line("dirty room")
    game.check()
  })
}

test "it passes when only repeats are left, and /finish lays one with no banned word"
    with scenarios {
  with_tool(() => {
    var game = Transcript.new("dormitory")
    game.lays_line("dirty room")
    game.lays_line("dirty moor")
    game.plays("dirty", "I pass. I see no word that would help.", draft: "dirty")
    game.plays("/ban moor", "I won't lay: moor.", draft: "dirty")
    game.finishes("/finish", `I lay "room".`, line: "dirty room")
    game.check()
  })
}

test "/finish may lay a reopened line again" with scenarios {
  with_tool(() => {
    var game = Transcript.new("dormitory")
    game.lays_line("dirty room")
    game.lays_line("dirty moor")
    game.takes_back("moor", draft: "dirty")
    game.finishes("/finish", `I lay "moor".`, line: "dirty moor")
    game.check()
  })
}

test "/pass may lay a reopened line again" with scenarios {
  with_tool(() => {
    var game = Transcript.new("dormitory")
    game.lays_line("dirty moor")
    game.lays_line("dirty room")
    game.takes_back("room", draft: "dirty")
    game.finishes("/pass", `I lay "room".`, line: "dirty room")
    game.check()
  })
}

test "one word at a time, it heads for a new line" with scenarios {
  with_tool(() => {
    var game = Transcript.new("dormitory")
    game.lays_line("room - dirty")
    game.lays_line("room - dry it")
    game.plays("room -", `I lay "it".`, draft: "room - it")
    game.check()
  })
}

test "for a new line it turns to a word with no kind" with scenarios {
  with_tool(() => {
    var game = Transcript.new("dormitory")
    game.plays("/learn Moro", "I know: moro.")
    game.lays_line("dirty room")
    game.lays_line("dirty moor")
    game.finishes("dirty", `I lay "Moro".`, line: "dirty Moro")
    game.check()
  })
}

test "a hint leaves out a repeat" with scenarios {
  with_tool(() => {
    var game = Transcript.new("Kim", :dead_end)
    game.plays("/ban I", "I won't lay: i.", verdict: :dead_end)
    game.plays("/learn Kim Mik", "I know: kim mik.")
    game.lays_line("Kim")
    game.answers("/hint", "  Mik            uses the last letter")
    game.check()
  })
}

test "a heap of one piece has only a repeat to hint" with scenarios {
  with_tool(() => {
    var game = Transcript.new("I")
    game.lays_line("i")
    game.answers("/hint", "Any word of mine that fits this heap would repeat a line.")
    game.check()
  })
}

// Words that are taken back

test "a line that's finished again keeps the words that were taken back from it" with scenarios {
  with_tool(() => {
    var game = Transcript.new("later")
    game.lays_line("alert")
    game.takes_back("alert")
    game.lays_line("alter")
    game.takes_back("alter")
    game.finishes("/finish", `I lay "later".`, line: "later")
    game.check()
  })
}

test "each line has its own words that were taken back" with scenarios {
  with_tool(() => {
    var game = Transcript.new("space")
    game.plays("/learn Pesca", "I know: pesca.")
    game.lays_line("paces")
    game.takes_back("paces")
    game.lays_line("space")
    game.lays_line("capes")
    game.finishes("/finish", `I lay "paces".`, line: "paces")
    game.takes_back("paces")
    game.takes_back("capes")
    game.takes_back("space")
    game.finishes("/finish", `I lay "capes".`, line: "capes")
    game.check()
  })
}

test "a reopened line's words are hinted last, and not laid" with scenarios {
  with_tool(() => {
    var game = Transcript.new("later")
    shorter = "a ale are art at ate ear earl eat era late let rat rate real tale tar tea tear"
    game.plays("/ban {shorter}", "I won't lay: {shorter}.")
    game.lays_line("alter")
    game.lays_line("alert")
    game.takes_back("alert")
    game.lays_line("alter")
    game.takes_back("alter")
    game.answers("/hint", "  later          uses the last letter")
    game.prints("  alert          uses the last letter")
    game.finishes("/pass", `I lay "later".`, line: "later")
    game.check()
  })
}

test "a word that was taken back is laid when no other will do" with scenarios {
  with_tool(() => {
    var game = Transcript.new("later")
    game.plays("/ban alter later", "I won't lay: alter later.")
    game.finishes("/finish", `I lay "alert".`, line: "alert")
    game.takes_back("alert")
    game.finishes("/finish", `I lay "alert".`, line: "alert")
    game.check()
  })
}

test "/finish lays the title sooner than a short word that was taken back" with scenarios {
  with_tool(() => {
    var game = Transcript.new("attic")
    game.lays_line("it cat")
    game.takes_back("cat", draft: "it")
    game.takes_back("it")
    game.finishes("/finish", `I lay "attic".`, line: "attic")
    game.check()
  })
}

test "/pass doesn't head for a word that was taken back" with scenarios {
  with_tool(() => {
    var game = Transcript.new("beloved")
    game.lays_line("bed vole")
    game.takes_back("vole", draft: "bed")
    game.takes_back("bed")
    game.finishes("/pass", `I lay "beloved".`, line: "beloved")
    game.check()
  })
}

test "taking back two words that a dash joins counts against neither" with scenarios {
  with_tool(() => {
    var game = Transcript.new("dormitory")
    game.lays_line("dirty moor")
    game.takes_back("moor", draft: "dirty")
    game.takes_back("dirty")
    reply = `"dirty--room" is new to me, but I'll take your word for it.`
    game.finishes("dirty—room", reply, line: "dirty--room")
    game.takes_back("dirty--room")
    game.plays("/learn Moro", "I know: moro.")
    game.finishes("dirty", `I lay "room".`, line: "dirty room")
    game.check()
  })
}
