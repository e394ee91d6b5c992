// These tests run the real main on a simulated machine.
import shlex
import server/scenarios {
  CommandResult, becomes_true, main_host, read_file, run_command, start_command, write_file,
}

fn with_tool(scene: fn()) { scenarios.run(main, autostart: false, scene) }

test "the poem is read out when the input ends" with scenarios {
  with_tool(() => {
    result = run_command("Dormitory", input: "dirty room\nmid\n")
    expect result.exit_code == 0
    expect result.stdout.ends_with("\n    Dormitory\n    ~~~~~~~~~\n    dirty room\n")
  })
}

test "asks for a sentence until it gets one" with scenarios {
  with_tool(() => {
    output = run_command("", input: "42\nда\n/undo\nZoë Bell\n").stdout
    expect output.contains("There are no letters in that.")
    expect output.contains("Please respell \"д\".")
    expect output.contains("Heap:   b ee ll o z  (7)")
    expect run_command("", input: "/quit\nZoë\n")
      == CommandResult { stdout: "Type a name or a sentence to smash, or /quit.\n" }
  })
}

test "a sentence on the command line has to have letters" with scenarios {
  with_tool(() => {
    expect run_command("42")
      == CommandResult { exit_code: 2, stderr: "mosaic: There are no letters in that.\n" }
  })
}

test "answers each line as it arrives, and carries on after a mistake" with scenarios {
  with_tool(() => {
    process = start_command("dormitory")
    process.type_bytes([0xff, '\n'])
    expect becomes_true(1s, () => process.stdout().ends_with("That isn't UTF-8 text.\n"))
    process.type_text("moody zoo\n")
    expect becomes_true(1s, () => process.stdout().ends_with("is short of oo z for that.\n"))
    process.type_text("/quit\n")
    expect process.wait_for_exit(1s) == 0
    expect process.stdout().ends_with("The poem has no lines yet.\n")
  })
}

test "the mood can be chosen on the command line" with scenarios {
  with_tool(() => {
    expect run_command("--mood wild Ada").stdout.contains("I'm in a wild mood")
    expect run_command("--mood blue Ada").exit_code == 2
  })
}

test "the sentence and the player's words are respelled alike" with scenarios {
  with_tool(() => {
    output = run_command("Þóra Œdipuß", input: "opus Théa, ðoris\n").stdout
    expect output.contains("Heap:   a d e h i oo p r ss t u  (13)\n")
    expect output.ends_with("\n    opus Thea, doris\n")
  })
}

test "the game opens by counting the letters, in a dreamy mood" with scenarios {
  with_tool(() => {
    expect run_command("R2 D2!").stdout.lines()[..2]
      == ["Crash! \"R2 D2!\" lies in 2 pieces.", "I'm in a dreamy mood: moons and mirrors."]
  })
}

test "play goes on after /poem and /help, and stops at /quit" with scenarios {
  with_tool(() => {
    input = "/poem\n/help\ndirty room\ndirty room\n/quit\nmy rid root\n"
    output = run_command("Dormitory", input: input).stdout
    expect output.contains("The poem has no lines yet.\n{command.help_lines.join("\n")}\n")
    expect output.ends_with("~\n    dirty room\n    dirty room\n")
  })
}

test "an arrow key or a stray backspace adds no letter to the sentence or the line" with scenarios {
  with_tool(() => {
    input = "Emly\u{1b}[D\u{1b}[Di\ncay\u{8}t\nAda Lovelace\n\u{1b}[A\n"
    output = run_command("", input: input).stdout
    expect output.contains("Crash! \"Ada Lovelace\"")
    expect output.count("Line 1:") == 1
  })
}

test "a name keeps its capitals in the title and in the poem" with scenarios {
  with_tool(() => {
    output = run_command("Łukasz Ørsted", input: "Ørsted, Łukasz\n").stdout
    expect output.ends_with("\n    Lukasz Orsted\n    ~~~~~~~~~~~~~\n    Orsted, Lukasz\n")
  })
}

// All that a game prints, without the last newline.
fn transcript(sentence: Str, input: Str, options: Str = "") -> Text {
  result = run_command("{options} {shlex.join([sentence])}", input: input)
  expect result.exit_code == 0 and result.stderr.is_empty() and result.stdout.ends_with("\n")
  result.stdout.trim_suffix("\n")
}

test "marks stay where they're typed" with scenarios {
  with_tool(() => {
    expect transcript("dormitory", "dirty - room\n( dirty room 101 ) !\n") == """
      Crash! "dormitory" lies in 9 pieces.
      I'm in a dreamy mood: moons and mirrors.
      Lay a word from the heap, and I'll lay the next. /help lists the commands.

        Line 1: ...
        Heap:   d i m oo rr t y  (9)
      This line can be finished.
      Every letter is used! The line joins the poem.

          dormitory
          ~~~~~~~~~
          dirty - room

        Line 2: ...
        Heap:   d i m oo rr t y  (9)
      This line can be finished.
      Every letter is used! The line joins the poem.

          dormitory
          ~~~~~~~~~
          dirty - room
          ( dirty room 101 ) !

        Line 3: ...
        Heap:   d i m oo rr t y  (9)
      This line can be finished.

          dormitory
          ~~~~~~~~~
          dirty - room
          ( dirty room 101 ) !
      """
  })
}

test "/undo takes back a mark by itself" with scenarios {
  with_tool(() => {
    expect transcript("dormitory", "dirty - room\n/undo\n/undo\n") == """
      Crash! "dormitory" lies in 9 pieces.
      I'm in a dreamy mood: moons and mirrors.
      Lay a word from the heap, and I'll lay the next. /help lists the commands.

        Line 1: ...
        Heap:   d i m oo rr t y  (9)
      This line can be finished.
      Every letter is used! The line joins the poem.

          dormitory
          ~~~~~~~~~
          dirty - room

        Line 2: ...
        Heap:   d i m oo rr t y  (9)
      This line can be finished.
      "room" goes back on the heap.

        Line 1: dirty - ...
        Heap:   m oo r  (4)
      This line can be finished.
      "-" goes back on the heap.

        Line 1: dirty ...
        Heap:   m oo r  (4)
      This line can be finished.
      The poem has no lines yet.
      """
  })
}

test "a move with no letters is refused, and so is one that the heap is short for" with scenarios {
  with_tool(() => {
    expect transcript("dormitory", "-\n—\ndirty - rooms\n") == """
      Crash! "dormitory" lies in 9 pieces.
      I'm in a dreamy mood: moons and mirrors.
      Lay a word from the heap, and I'll lay the next. /help lists the commands.

        Line 1: ...
        Heap:   d i m oo rr t y  (9)
      This line can be finished.
      There are no letters in "-".
      There are no letters in "--".
      The heap is short of s for that.
      The poem has no lines yet.
      """
  })
}

test "pasted punctuation stays in the poem" with scenarios {
  with_tool(() => {
    expect transcript("dormitory", "“Dirty” — room…\n« dirty » – „room“\n") == """
      Crash! "dormitory" lies in 9 pieces.
      I'm in a dreamy mood: moons and mirrors.
      Lay a word from the heap, and I'll lay the next. /help lists the commands.

        Line 1: ...
        Heap:   d i m oo rr t y  (9)
      This line can be finished.
      Every letter is used! The line joins the poem.

          dormitory
          ~~~~~~~~~
          "Dirty" -- room...

        Line 2: ...
        Heap:   d i m oo rr t y  (9)
      This line can be finished.
      Every letter is used! The line joins the poem.

          dormitory
          ~~~~~~~~~
          "Dirty" -- room...
          " dirty " - "room"

        Line 3: ...
        Heap:   d i m oo rr t y  (9)
      This line can be finished.

          dormitory
          ~~~~~~~~~
          "Dirty" -- room...
          " dirty " - "room"
      """
  })
}

test "pasted punctuation stays in the title, and other signs count as spaces" with scenarios {
  with_tool(() => {
    expect transcript("“Dor\u{2010}mi\u{2011}tory” — Ⅷ …", "dirty™ room\n") == """
      Crash! ""Dor-mi-tory" -- ..." lies in 9 pieces.
      I'm in a dreamy mood: moons and mirrors.
      Lay a word from the heap, and I'll lay the next. /help lists the commands.

        Line 1: ...
        Heap:   d i m oo rr t y  (9)
      This line can be finished.
      Every letter is used! The line joins the poem.

          "Dor-mi-tory" -- ...
          ~~~~~~~~~~~~~~~~~~~~
          dirty room

        Line 2: ...
        Heap:   d i m oo rr t y  (9)
      This line can be finished.

          "Dor-mi-tory" -- ...
          ~~~~~~~~~~~~~~~~~~~~
          dirty room
      """
  })
}

test "a pasted dash draws no comma, just as a typed one doesn't" with scenarios {
  with_tool(() => {
    expect transcript("Zoe Davis", "via -\nvia—\n") == """
      Crash! "Zoe Davis" lies in 8 pieces.
      I'm in a dreamy mood: moons and mirrors.
      Lay a word from the heap, and I'll lay the next. /help lists the commands.

        Line 1: ...
        Heap:   a d e i o s v z  (8)
      Careful: awkward letters are piling up: v z.
      This line can be finished.
      I lay "dozes".
      Every letter is used! The line joins the poem.

          Zoe Davis
          ~~~~~~~~~
          via - dozes

        Line 2: ...
        Heap:   a d e i o s v z  (8)
      Careful: awkward letters are piling up: v z.
      This line can be finished.
      I lay "dozes".
      Every letter is used! The line joins the poem.

          Zoe Davis
          ~~~~~~~~~
          via - dozes
          via-- dozes

        Line 3: ...
        Heap:   a d e i o s v z  (8)
      Careful: awkward letters are piling up: v z.
      This line can be finished.

          Zoe Davis
          ~~~~~~~~~
          via - dozes
          via-- dozes
      """
  })
}

test "the partner passes rather than lay a dead end" with scenarios {
  with_tool(() => {
    expect transcript("Khrushchev Krzysztof Vivaldi", "\n") == """
      Crash! "Khrushchev Krzysztof Vivaldi" lies in 26 pieces.
      I'm in a dreamy mood: moons and mirrors.
      Lay a word from the heap, and I'll lay the next. /help lists the commands.

        Line 1: ...
        Heap:   a c d e f hhh ii kk l o rr ss t u vvv y zz  (26)
      Careful: awkward letters are piling up: kk vvv zz.
      My search was cut short, so I don't know if there's a finish.
      I pass. I see no word that would help.

        Line 1: ...
        Heap:   a c d e f hhh ii kk l o rr ss t u vvv y zz  (26)
      Careful: awkward letters are piling up: kk vvv zz.
      My search was cut short, so I don't know if there's a finish.
      The poem has no lines yet.
      """
  })
}

test "a list's count comes before the question, and a byte-order mark is ignored" with scenarios {
  with_tool(() => {
    write_file("list.txt", "\u{feff}zorb\n")
    expect run_command("--words list.txt").stdout
      == "Word list: 1 read, 0 skipped.\nType a name or a sentence to smash, or /quit.\n"
  })
}

test "a list that can't be read stops the program before play" with scenarios {
  with_tool(() => {
    expect run_command("--words lost.txt Ada") == CommandResult {
      exit_code: 2,
      stderr: "mosaic: can't read the word list \"lost.txt\": no such file or folder\n",
    }
  })
}

test "a missing book is made at the first change, and Ctrl-C loses no line" with scenarios {
  with_tool(() => {
    expect run_command("--book b evil", input: "/ban r2d2\n/words\n").exit_code == 0
    expect read_file("b") is none
    process = start_command("--book b evil")
    process.type_text("/LEARN  noun: Zoë\n/ban evil\n")
    expect becomes_true(1s, () => process.stdout().contains("I won't lay: evil."))
    process.signal(:int)
    expect read_file("b") == "/learn noun: Zoe\n/ban evil\n"
  })
}

test "an edited book is followed after the list, and added to on a new line" with scenarios {
  with_tool(() => {
    write_file("list", "Zorb\nborz\n")
    write_file("b", "\u{feff}/learn ZORB\r\n \r\n  /ban borz")
    output = run_command("--book b --words list zorb", input: "/hint\n/ban um\n").stdout
    expect output.contains("  Zorb           uses the last letter") and not output.contains("borz")
    expect run_command("--book b zorb", input: "/words\n").stdout
      .contains("Learned: zorb\nBanned: borz um\n")
  })
}

test "a bad line in the book stops the program, and the book is left alone" with scenarios {
  with_tool(() => {
    (line, reason) = each(
      ("/ban r2d2", "\"r2d2\" isn't a word."),
      ("/learn noun:", "Name a word or more. Try /help."),
      ("/lern owl", "I don't understand \"/lern owl\". Try /help."),
      ("/words", "A book has only /learn and /ban lines."),
      ("owl", "A book has only /learn and /ban lines."),
    )
    write_file("list", "zorb\n")
    write_file("b", "/ban um\n\n{line}\n/ban er")
    expect run_command("--words list --book b Ada", input: "/ban ad\n")
      == CommandResult { exit_code: 2, stderr: "mosaic: \"b\", line 3: {reason}\n" }
    expect read_file("b") == "/ban um\n\n{line}\n/ban er"
  })
}

test "a book that can't be read stops the program" with scenarios {
  with_tool(() => {
    write_file("shelf/b", [0xff])
    expect run_command("--book shelf/b Ada") == CommandResult {
      exit_code: 2,
      stderr: "mosaic: \"shelf/b\", line 1: That isn't UTF-8 text.\n",
    }

    result = run_command("--book shelf Ada")
    expect result.exit_code == 2 and result.stdout.is_empty()
    expect result.stderr.starts_with("mosaic: can't read the book \"shelf\": ")
  })
}

test "a lesson that can't be written is refused, and play goes on" with scenarios {
  with_tool(() => {
    write_file("b", "/ban evil\n")
    main_host().edit_disk(disk => disk.free_bytes = 3)
    result = run_command("--book b evil", input: "/learn evil\n/words\n")
    expect result.exit_code == 0 and read_file("b") == "/ban evil\n"
    expect result.stdout.lines().last_items(4) == [
      "Nothing has changed, as I can't write to your book \"b\": the disk is full.",
      "Learned: none",
      "Banned: evil",
      "The poem has no lines yet.",
    ]
  })
}

test "two games that share a book both keep their lessons" with scenarios {
  with_tool(() => {
    (first, second) = (start_command("--book b evil"), start_command("--book b evil"))
    first.type_text("/ban um\n/learn zorb\n/quit\n")
    second.type_text("/ban er\n/learn quix\n/quit\n")
    expect first.wait_for_exit(5s) == 0 and second.wait_for_exit(5s) == 0
    expect run_command("--book b evil", input: "/words\n").stdout
      .contains("Learned: quix zorb\nBanned: er um\n")
  })
}

table Teaching | typed: Str {
  learn        | "/learn Wlo"
  learn_again  | "/Learn  WLO l’ow"
  noun         | "/learn NOUN: olw/Łow"
  verb         | "/learn verb: ow"
  ban          | "/ban wlo★owl"
  ban_noun     | "/ban noun: low/olw"
  lift         | "/learn owl low"
  refused      | "/ban owl r2d2"
  undo         | "/undo"
}

test "the next game knows and bans just what this one did" (teachings: List<Teaching>)
    with scenarios {
  with_tool(() => {
    write_file("list", "WOL\nwlo\n")
    questions = "/words\n/hint\n/finish\n"
    input = teachings.first_items(6).map(teaching => "{teaching.typed}\n").join("")
    answers = [input + questions, questions].map(typed => {
      output = run_command("--words list --book b owl", input: typed).stdout
      "{output.cut_text("Learned: ").1 else panic("/words wasn't answered")}"
    })

    expect answers[0] == answers[1]
  })
}

test "lessons change the verdict, and a word is laid as it was first learned" with scenarios {
  with_tool(() => {
    input = "/ban I\n/hint\n/learn I’m K\n/ban k i'm\n/learn Kim\n/learn KIM\n/hint\n/finish\nkim\n"
    expect transcript("Kim", input) == """
      Crash! "Kim" lies in 3 pieces.
      I'm in a dreamy mood: moons and mirrors.
      Lay a word from the heap, and I'll lay the next. /help lists the commands.

        Line 1: ...
        Heap:   i k m  (3)
      None of my words will finish this line. Use one of your own, or /undo.
      I won't lay: i.

        Line 1: ...
        Heap:   i k m  (3)
      None of my words will finish this line. Use one of your own, or /undo.
      None of my words fits this heap.
      I know: i'm k.

        Line 1: ...
        Heap:   i k m  (3)
      This line can be finished.
      I won't lay: i'm k.

        Line 1: ...
        Heap:   i k m  (3)
      None of my words will finish this line. Use one of your own, or /undo.
      I know: kim.

        Line 1: ...
        Heap:   i k m  (3)
      This line can be finished.
      I know: kim.

        Line 1: ...
        Heap:   i k m  (3)
      This line can be finished.
        Kim            uses the last letter
      I lay "Kim".
      Every letter is used! The line joins the poem.

          Kim
          ~~~
          Kim

        Line 2: ...
        Heap:   i k m  (3)
      This line can be finished.
      Every letter is used! The line joins the poem.

          Kim
          ~~~
          Kim
          kim

        Line 3: ...
        Heap:   i k m  (3)
      This line can be finished.

          Kim
          ~~~
          Kim
          kim
      """
  })
}

test "nouns and verbs bring their endings" with scenarios {
  with_tool(() => {
    input = "/learn verb: zap\n/finish\n/learn noun: action elf/elves\n/ban verb: sing/sang\n/ban actions\n/words\n"
    expect transcript("zapped", input) == """
      Crash! "zapped" lies in 6 pieces.
      I'm in a dreamy mood: moons and mirrors.
      Lay a word from the heap, and I'll lay the next. /help lists the commands.

        Line 1: ...
        Heap:   a d e pp z  (6)
      None of my words will finish this line. Use one of your own, or /undo.
      I know: zap zapped zapping zaps.

        Line 1: ...
        Heap:   a d e pp z  (6)
      This line can be finished.
      I lay "zapped".
      Every letter is used! The line joins the poem.

          zapped
          ~~~~~~
          zapped

        Line 2: ...
        Heap:   a d e pp z  (6)
      This line can be finished.
      I know: action actions elf elves.

        Line 2: ...
        Heap:   a d e pp z  (6)
      This line can be finished.
      I won't lay: sang sing singing sings.

        Line 2: ...
        Heap:   a d e pp z  (6)
      This line can be finished.
      I won't lay: actions.

        Line 2: ...
        Heap:   a d e pp z  (6)
      This line can be finished.
      Learned: action elf elves zap zapped zapping zaps
      Banned: actions sang sing singing sings

          zapped
          ~~~~~~
          zapped
      """
  })
}

test "a ban withdraws a promise, even of a finished line" with scenarios {
  with_tool(() => {
    input = "/ban dozes\n/finish\nvia dozes\n/learn Dozes\nvia -\n"
    expect transcript("Zoe Davis", input) == """
      Crash! "Zoe Davis" lies in 8 pieces.
      I'm in a dreamy mood: moons and mirrors.
      Lay a word from the heap, and I'll lay the next. /help lists the commands.

        Line 1: ...
        Heap:   a d e i o s v z  (8)
      Careful: awkward letters are piling up: v z.
      This line can be finished.
      I won't lay: dozes.

        Line 1: ...
        Heap:   a d e i o s v z  (8)
      Careful: awkward letters are piling up: v z.
      None of my words will finish this line. Use one of your own, or /undo.
      I have no finish to lay.

        Line 1: ...
        Heap:   a d e i o s v z  (8)
      Careful: awkward letters are piling up: v z.
      None of my words will finish this line. Use one of your own, or /undo.
      Every letter is used! The line joins the poem.

          Zoe Davis
          ~~~~~~~~~
          via dozes

        Line 2: ...
        Heap:   a d e i o s v z  (8)
      Careful: awkward letters are piling up: v z.
      None of my words will finish this line. Use one of your own, or /undo.
      I know: dozes.

        Line 2: ...
        Heap:   a d e i o s v z  (8)
      Careful: awkward letters are piling up: v z.
      This line can be finished.
      I lay "dozes".
      Every letter is used! The line joins the poem.

          Zoe Davis
          ~~~~~~~~~
          via dozes
          via - dozes

        Line 3: ...
        Heap:   a d e i o s v z  (8)
      Careful: awkward letters are piling up: v z.
      This line can be finished.

          Zoe Davis
          ~~~~~~~~~
          via dozes
          via - dozes
      """
  })
}

test "a lesson that's refused changes nothing" with scenarios {
  with_tool(() => {
    input = "/learn\n/ban noun:\n/learn Liz r2d2 x-\n/learn pronoun: Liz\n/ban elf/elves\n/learn jack--daw\n/undo\n/words\n/finish\n"
    expect transcript("Liz", input) == """
      Crash! "Liz" lies in 3 pieces.
      I'm in a dreamy mood: moons and mirrors.
      Lay a word from the heap, and I'll lay the next. /help lists the commands.

        Line 1: ...
        Heap:   i l z  (3)
      None of my words will finish this line. Use one of your own, or /undo.
      Name a word or more. Try /help.
      Name a word or more. Try /help.
      "r2d2" isn't a word.
      "pronoun:" isn't a word.
      "elf/elves" isn't a word.
      "jack--daw" isn't a word.
      There's nothing to take back.
      Learned: none
      Banned: none
      I have no finish to lay.

        Line 1: ...
        Heap:   i l z  (3)
      None of my words will finish this line. Use one of your own, or /undo.
      The poem has no lines yet.
      """
  })
}

test "a list's words are the partner's, but aren't among those that were named" with scenarios {
  with_tool(() => {
    write_file("list.txt", "Liz\r\nl\r\n\r\n  Zoë \r\nice cream\r\nz\r\nr2d2\r\nowl")
    input = "/finish\n/words\n/ban liz\n"
    expect transcript("Liz", input, options: "--words list.txt") == """
      Word list: 3 read, 4 skipped.
      Crash! "Liz" lies in 3 pieces.
      I'm in a dreamy mood: moons and mirrors.
      Lay a word from the heap, and I'll lay the next. /help lists the commands.

        Line 1: ...
        Heap:   i l z  (3)
      This line can be finished.
      I lay "Liz".
      Every letter is used! The line joins the poem.

          Liz
          ~~~
          Liz

        Line 2: ...
        Heap:   i l z  (3)
      This line can be finished.
      Learned: none
      Banned: none
      I won't lay: liz.

        Line 2: ...
        Heap:   i l z  (3)
      None of my words will finish this line. Use one of your own, or /undo.

          Liz
          ~~~
          Liz
      """
  })
}

test "the book carries lessons to the next game" with scenarios {
  with_tool(() => {
    write_file("book.txt", "/ban evil\n\n/learn noun: action\n")
    input = "/ban live VEIL\n/ban r2d2\n/finish\n"
    expect transcript("evil", input, options: "--book book.txt") == """
      Crash! "evil" lies in 4 pieces.
      I'm in a dreamy mood: moons and mirrors.
      Lay a word from the heap, and I'll lay the next. /help lists the commands.

        Line 1: ...
        Heap:   e i l v  (4)
      This line can be finished.
      I won't lay: live veil.

        Line 1: ...
        Heap:   e i l v  (4)
      This line can be finished.
      "r2d2" isn't a word.
      I lay "vile".
      Every letter is used! The line joins the poem.

          evil
          ~~~~
          vile

        Line 2: ...
        Heap:   e i l v  (4)
      This line can be finished.

          evil
          ~~~~
          vile
      """

    next_input = "/words\n/ban vile\n/learn veil\n/finish\n"
    expect transcript("evil", next_input, options: "--book book.txt") == """
      Crash! "evil" lies in 4 pieces.
      I'm in a dreamy mood: moons and mirrors.
      Lay a word from the heap, and I'll lay the next. /help lists the commands.

        Line 1: ...
        Heap:   e i l v  (4)
      This line can be finished.
      Learned: action actions
      Banned: evil live veil
      I won't lay: vile.

        Line 1: ...
        Heap:   e i l v  (4)
      None of my words will finish this line. Use one of your own, or /undo.
      I know: veil.

        Line 1: ...
        Heap:   e i l v  (4)
      This line can be finished.
      I lay "veil".
      Every letter is used! The line joins the poem.

          evil
          ~~~~
          veil

        Line 2: ...
        Heap:   e i l v  (4)
      This line can be finished.

          evil
          ~~~~
          veil
      """
  })
}

test "a book with another move in it is refused by name" with scenarios {
  with_tool(() => {
    write_file("mine.txt", "/ban evil\n/finish\n")
    result = run_command("--book mine.txt evil", input: "/words\n")
    expect result.exit_code == 2 and result.stdout.is_empty() and result.stderr.contains("mine.txt")
  })
}

test "/help lists the commands for teaching" with scenarios {
  with_tool(() => {
    expect transcript("Ada", "/help\n").contains(each("\n/learn ", "\n/ban ", "\n/words "))
  })
}

test "its answer doesn't repeat a line of the player's" with scenarios {
  with_tool(() => {
    expect transcript("dormitory", "dirty room\nmoor dirty\ndirty\n") == """
      Crash! "dormitory" lies in 9 pieces.
      I'm in a dreamy mood: moons and mirrors.
      Lay a word from the heap, and I'll lay the next. /help lists the commands.

        Line 1: ...
        Heap:   d i m oo rr t y  (9)
      This line can be finished.
      Every letter is used! The line joins the poem.

          dormitory
          ~~~~~~~~~
          dirty room

        Line 2: ...
        Heap:   d i m oo rr t y  (9)
      This line can be finished.
      Every letter is used! The line joins the poem.

          dormitory
          ~~~~~~~~~
          dirty room
          moor dirty

        Line 3: ...
        Heap:   d i m oo rr t y  (9)
      This line can be finished.
      I lay "moor".
      Every letter is used! The line joins the poem.

          dormitory
          ~~~~~~~~~
          dirty room
          moor dirty
          dirty moor

        Line 4: ...
        Heap:   d i m oo rr t y  (9)
      This line can be finished.

          dormitory
          ~~~~~~~~~
          dirty room
          moor dirty
          dirty moor
      """
  })
}

test "capitals and stops don't make a line new" with scenarios {
  with_tool(() => {
    expect transcript("dormitory", "Dirty, ROOM!\nmoor dirty\ndirty\n") == """
      Crash! "dormitory" lies in 9 pieces.
      I'm in a dreamy mood: moons and mirrors.
      Lay a word from the heap, and I'll lay the next. /help lists the commands.

        Line 1: ...
        Heap:   d i m oo rr t y  (9)
      This line can be finished.
      Every letter is used! The line joins the poem.

          dormitory
          ~~~~~~~~~
          Dirty, ROOM!

        Line 2: ...
        Heap:   d i m oo rr t y  (9)
      This line can be finished.
      Every letter is used! The line joins the poem.

          dormitory
          ~~~~~~~~~
          Dirty, ROOM!
          moor dirty

        Line 3: ...
        Heap:   d i m oo rr t y  (9)
      This line can be finished.
      I lay "moor".
      Every letter is used! The line joins the poem.

          dormitory
          ~~~~~~~~~
          Dirty, ROOM!
          moor dirty
          dirty moor

        Line 4: ...
        Heap:   d i m oo rr t y  (9)
      This line can be finished.

          dormitory
          ~~~~~~~~~
          Dirty, ROOM!
          moor dirty
          dirty moor
      """
  })
}

test "a mark makes a line new, and the player may repeat one" with scenarios {
  with_tool(() => {
    expect transcript("dormitory", "dirty - room\ndirty moor\ndirty\ndirty room\n") == """
      Crash! "dormitory" lies in 9 pieces.
      I'm in a dreamy mood: moons and mirrors.
      Lay a word from the heap, and I'll lay the next. /help lists the commands.

        Line 1: ...
        Heap:   d i m oo rr t y  (9)
      This line can be finished.
      Every letter is used! The line joins the poem.

          dormitory
          ~~~~~~~~~
          dirty - room

        Line 2: ...
        Heap:   d i m oo rr t y  (9)
      This line can be finished.
      Every letter is used! The line joins the poem.

          dormitory
          ~~~~~~~~~
          dirty - room
          dirty moor

        Line 3: ...
        Heap:   d i m oo rr t y  (9)
      This line can be finished.
      I lay "room".
      Every letter is used! The line joins the poem.

          dormitory
          ~~~~~~~~~
          dirty - room
          dirty moor
          dirty room

        Line 4: ...
        Heap:   d i m oo rr t y  (9)
      This line can be finished.
      Every letter is used! The line joins the poem.

          dormitory
          ~~~~~~~~~
          dirty - room
          dirty moor
          dirty room
          dirty room

        Line 5: ...
        Heap:   d i m oo rr t y  (9)
      This line can be finished.

          dormitory
          ~~~~~~~~~
          dirty - room
          dirty moor
          dirty room
          dirty room
      """
  })
}

test "/finish may lay a reopened line again" with scenarios {
  with_tool(() => {
    expect transcript("dormitory", "dirty room\ndirty moor\n/undo\n/finish\n") == """
      Crash! "dormitory" lies in 9 pieces.
      I'm in a dreamy mood: moons and mirrors.
      Lay a word from the heap, and I'll lay the next. /help lists the commands.

        Line 1: ...
        Heap:   d i m oo rr t y  (9)
      This line can be finished.
      Every letter is used! The line joins the poem.

          dormitory
          ~~~~~~~~~
          dirty room

        Line 2: ...
        Heap:   d i m oo rr t y  (9)
      This line can be finished.
      Every letter is used! The line joins the poem.

          dormitory
          ~~~~~~~~~
          dirty room
          dirty moor

        Line 3: ...
        Heap:   d i m oo rr t y  (9)
      This line can be finished.
      "moor" goes back on the heap.

        Line 2: dirty ...
        Heap:   m oo r  (4)
      This line can be finished.
      I lay "moor".
      Every letter is used! The line joins the poem.

          dormitory
          ~~~~~~~~~
          dirty room
          dirty moor

        Line 3: ...
        Heap:   d i m oo rr t y  (9)
      This line can be finished.

          dormitory
          ~~~~~~~~~
          dirty room
          dirty moor
      """
  })
}

test "/pass may lay a reopened line again" with scenarios {
  with_tool(() => {
    expect transcript("dormitory", "dirty moor\ndirty room\n/undo\n/pass\n") == """
      Crash! "dormitory" lies in 9 pieces.
      I'm in a dreamy mood: moons and mirrors.
      Lay a word from the heap, and I'll lay the next. /help lists the commands.

        Line 1: ...
        Heap:   d i m oo rr t y  (9)
      This line can be finished.
      Every letter is used! The line joins the poem.

          dormitory
          ~~~~~~~~~
          dirty moor

        Line 2: ...
        Heap:   d i m oo rr t y  (9)
      This line can be finished.
      Every letter is used! The line joins the poem.

          dormitory
          ~~~~~~~~~
          dirty moor
          dirty room

        Line 3: ...
        Heap:   d i m oo rr t y  (9)
      This line can be finished.
      "room" goes back on the heap.

        Line 2: dirty ...
        Heap:   m oo r  (4)
      This line can be finished.
      I lay "room".
      Every letter is used! The line joins the poem.

          dormitory
          ~~~~~~~~~
          dirty moor
          dirty room

        Line 3: ...
        Heap:   d i m oo rr t y  (9)
      This line can be finished.

          dormitory
          ~~~~~~~~~
          dirty moor
          dirty room
      """
  })
}

test "one word at a time, it heads for a new line" with scenarios {
  with_tool(() => {
    expect transcript("dormitory", "room - dirty\nroom - dry it\nroom -\n") == """
      Crash! "dormitory" lies in 9 pieces.
      I'm in a dreamy mood: moons and mirrors.
      Lay a word from the heap, and I'll lay the next. /help lists the commands.

        Line 1: ...
        Heap:   d i m oo rr t y  (9)
      This line can be finished.
      Every letter is used! The line joins the poem.

          dormitory
          ~~~~~~~~~
          room - dirty

        Line 2: ...
        Heap:   d i m oo rr t y  (9)
      This line can be finished.
      Every letter is used! The line joins the poem.

          dormitory
          ~~~~~~~~~
          room - dirty
          room - dry it

        Line 3: ...
        Heap:   d i m oo rr t y  (9)
      This line can be finished.
      I lay "it".

        Line 3: room - it ...
        Heap:   d r y  (3)
      This line can be finished.

          dormitory
          ~~~~~~~~~
          room - dirty
          room - dry it
      """
  })
}

test "for a new line it turns to a word with no kind" with scenarios {
  with_tool(() => {
    expect transcript("dormitory", "/learn Moro\ndirty room\ndirty moor\ndirty\n") == """
      Crash! "dormitory" lies in 9 pieces.
      I'm in a dreamy mood: moons and mirrors.
      Lay a word from the heap, and I'll lay the next. /help lists the commands.

        Line 1: ...
        Heap:   d i m oo rr t y  (9)
      This line can be finished.
      I know: moro.

        Line 1: ...
        Heap:   d i m oo rr t y  (9)
      This line can be finished.
      Every letter is used! The line joins the poem.

          dormitory
          ~~~~~~~~~
          dirty room

        Line 2: ...
        Heap:   d i m oo rr t y  (9)
      This line can be finished.
      Every letter is used! The line joins the poem.

          dormitory
          ~~~~~~~~~
          dirty room
          dirty moor

        Line 3: ...
        Heap:   d i m oo rr t y  (9)
      This line can be finished.
      I lay "Moro".
      Every letter is used! The line joins the poem.

          dormitory
          ~~~~~~~~~
          dirty room
          dirty moor
          dirty Moro

        Line 4: ...
        Heap:   d i m oo rr t y  (9)
      This line can be finished.

          dormitory
          ~~~~~~~~~
          dirty room
          dirty moor
          dirty Moro
      """
  })
}

test "a hint leaves out a repeat" with scenarios {
  with_tool(() => {
    expect transcript("Kim", "/ban I\n/learn Kim Mik\nKim\n/hint\n") == """
      Crash! "Kim" lies in 3 pieces.
      I'm in a dreamy mood: moons and mirrors.
      Lay a word from the heap, and I'll lay the next. /help lists the commands.

        Line 1: ...
        Heap:   i k m  (3)
      None of my words will finish this line. Use one of your own, or /undo.
      I won't lay: i.

        Line 1: ...
        Heap:   i k m  (3)
      None of my words will finish this line. Use one of your own, or /undo.
      I know: kim mik.

        Line 1: ...
        Heap:   i k m  (3)
      This line can be finished.
      Every letter is used! The line joins the poem.

          Kim
          ~~~
          Kim

        Line 2: ...
        Heap:   i k m  (3)
      This line can be finished.
        Mik            uses the last letter

          Kim
          ~~~
          Kim
      """
  })
}

test "a stop or a dash inside quotes or brackets draws no comma" with scenarios {
  with_tool(() => {
    input = "\"wolves weep.\"\n(wolves weep!)\n“wolves weep—”\n['wolves weep?']\n\"wolves weep\"\n"
    expect transcript("I sweep vowel", input) == """
      Crash! "I sweep vowel" lies in 11 pieces.
      I'm in a dreamy mood: moons and mirrors.
      Lay a word from the heap, and I'll lay the next. /help lists the commands.

        Line 1: ...
        Heap:   eee i l o p s v ww  (11)
      This line can be finished.
      I lay "I".
      Every letter is used! The line joins the poem.

          I sweep vowel
          ~~~~~~~~~~~~~
          "wolves weep." I

        Line 2: ...
        Heap:   eee i l o p s v ww  (11)
      This line can be finished.
      I lay "I".
      Every letter is used! The line joins the poem.

          I sweep vowel
          ~~~~~~~~~~~~~
          "wolves weep." I
          (wolves weep!) I

        Line 3: ...
        Heap:   eee i l o p s v ww  (11)
      This line can be finished.
      I lay "I".
      Every letter is used! The line joins the poem.

          I sweep vowel
          ~~~~~~~~~~~~~
          "wolves weep." I
          (wolves weep!) I
          "wolves weep--" I

        Line 4: ...
        Heap:   eee i l o p s v ww  (11)
      This line can be finished.
      I lay "I".
      Every letter is used! The line joins the poem.

          I sweep vowel
          ~~~~~~~~~~~~~
          "wolves weep." I
          (wolves weep!) I
          "wolves weep--" I
          ['wolves weep?'] I

        Line 5: ...
        Heap:   eee i l o p s v ww  (11)
      This line can be finished.
      I lay "I".
      Every letter is used! The line joins the poem.

          I sweep vowel
          ~~~~~~~~~~~~~
          "wolves weep." I
          (wolves weep!) I
          "wolves weep--" I
          ['wolves weep?'] I
          "wolves weep", I

        Line 6: ...
        Heap:   eee i l o p s v ww  (11)
      This line can be finished.

          I sweep vowel
          ~~~~~~~~~~~~~
          "wolves weep." I
          (wolves weep!) I
          "wolves weep--" I
          ['wolves weep?'] I
          "wolves weep", I
      """
  })
}

test "a line that's finished again keeps the words that were taken back from it" with scenarios {
  with_tool(() => {
    expect transcript("later", "alert\n/undo\nalter\n/undo\n/finish\n") == """
      Crash! "later" lies in 5 pieces.
      I'm in a dreamy mood: moons and mirrors.
      Lay a word from the heap, and I'll lay the next. /help lists the commands.

        Line 1: ...
        Heap:   a e l r t  (5)
      This line can be finished.
      Every letter is used! The line joins the poem.

          later
          ~~~~~
          alert

        Line 2: ...
        Heap:   a e l r t  (5)
      This line can be finished.
      "alert" goes back on the heap.

        Line 1: ...
        Heap:   a e l r t  (5)
      This line can be finished.
      Every letter is used! The line joins the poem.

          later
          ~~~~~
          alter

        Line 2: ...
        Heap:   a e l r t  (5)
      This line can be finished.
      "alter" goes back on the heap.

        Line 1: ...
        Heap:   a e l r t  (5)
      This line can be finished.
      I lay "later".
      Every letter is used! The line joins the poem.

          later
          ~~~~~
          later

        Line 2: ...
        Heap:   a e l r t  (5)
      This line can be finished.

          later
          ~~~~~
          later
      """
  })
}

test "each line has its own words that were taken back" with scenarios {
  with_tool(() => {
    input = "/learn Pesca\npaces\n/undo\nspace\ncapes\n/finish\n/undo\n/undo\n/undo\n/finish\n"
    expect transcript("space", input) == """
      Crash! "space" lies in 5 pieces.
      I'm in a dreamy mood: moons and mirrors.
      Lay a word from the heap, and I'll lay the next. /help lists the commands.

        Line 1: ...
        Heap:   a c e p s  (5)
      This line can be finished.
      I know: pesca.

        Line 1: ...
        Heap:   a c e p s  (5)
      This line can be finished.
      Every letter is used! The line joins the poem.

          space
          ~~~~~
          paces

        Line 2: ...
        Heap:   a c e p s  (5)
      This line can be finished.
      "paces" goes back on the heap.

        Line 1: ...
        Heap:   a c e p s  (5)
      This line can be finished.
      Every letter is used! The line joins the poem.

          space
          ~~~~~
          space

        Line 2: ...
        Heap:   a c e p s  (5)
      This line can be finished.
      Every letter is used! The line joins the poem.

          space
          ~~~~~
          space
          capes

        Line 3: ...
        Heap:   a c e p s  (5)
      This line can be finished.
      I lay "paces".
      Every letter is used! The line joins the poem.

          space
          ~~~~~
          space
          capes
          paces

        Line 4: ...
        Heap:   a c e p s  (5)
      This line can be finished.
      "paces" goes back on the heap.

        Line 3: ...
        Heap:   a c e p s  (5)
      This line can be finished.
      "capes" goes back on the heap.

        Line 2: ...
        Heap:   a c e p s  (5)
      This line can be finished.
      "space" goes back on the heap.

        Line 1: ...
        Heap:   a c e p s  (5)
      This line can be finished.
      I lay "capes".
      Every letter is used! The line joins the poem.

          space
          ~~~~~
          capes

        Line 2: ...
        Heap:   a c e p s  (5)
      This line can be finished.

          space
          ~~~~~
          capes
      """
  })
}

test "a reopened line's words are hinted last, and not laid" with scenarios {
  with_tool(() => {
    input = "/ban a ale are art at ate ear earl eat era late let rat rate real tale tar tea tear\nalter\nalert\n/undo\nalter\n/undo\n/hint\n/pass\n"
    expect transcript("later", input) == """
      Crash! "later" lies in 5 pieces.
      I'm in a dreamy mood: moons and mirrors.
      Lay a word from the heap, and I'll lay the next. /help lists the commands.

        Line 1: ...
        Heap:   a e l r t  (5)
      This line can be finished.
      I won't lay: a ale are art at ate ear earl eat era late let rat rate real tale tar tea tear.

        Line 1: ...
        Heap:   a e l r t  (5)
      This line can be finished.
      Every letter is used! The line joins the poem.

          later
          ~~~~~
          alter

        Line 2: ...
        Heap:   a e l r t  (5)
      This line can be finished.
      Every letter is used! The line joins the poem.

          later
          ~~~~~
          alter
          alert

        Line 3: ...
        Heap:   a e l r t  (5)
      This line can be finished.
      "alert" goes back on the heap.

        Line 2: ...
        Heap:   a e l r t  (5)
      This line can be finished.
      Every letter is used! The line joins the poem.

          later
          ~~~~~
          alter
          alter

        Line 3: ...
        Heap:   a e l r t  (5)
      This line can be finished.
      "alter" goes back on the heap.

        Line 2: ...
        Heap:   a e l r t  (5)
      This line can be finished.
        later          uses the last letter
        alert          uses the last letter
      I lay "later".
      Every letter is used! The line joins the poem.

          later
          ~~~~~
          alter
          later

        Line 3: ...
        Heap:   a e l r t  (5)
      This line can be finished.

          later
          ~~~~~
          alter
          later
      """
  })
}

test "a word that was taken back is laid when no other will do" with scenarios {
  with_tool(() => {
    expect transcript("later", "/ban alter later\n/finish\n/undo\n/finish\n") == """
      Crash! "later" lies in 5 pieces.
      I'm in a dreamy mood: moons and mirrors.
      Lay a word from the heap, and I'll lay the next. /help lists the commands.

        Line 1: ...
        Heap:   a e l r t  (5)
      This line can be finished.
      I won't lay: alter later.

        Line 1: ...
        Heap:   a e l r t  (5)
      This line can be finished.
      I lay "alert".
      Every letter is used! The line joins the poem.

          later
          ~~~~~
          alert

        Line 2: ...
        Heap:   a e l r t  (5)
      This line can be finished.
      "alert" goes back on the heap.

        Line 1: ...
        Heap:   a e l r t  (5)
      This line can be finished.
      I lay "alert".
      Every letter is used! The line joins the poem.

          later
          ~~~~~
          alert

        Line 2: ...
        Heap:   a e l r t  (5)
      This line can be finished.

          later
          ~~~~~
          alert
      """
  })
}

test "/finish lays the title sooner than a short word that was taken back" with scenarios {
  with_tool(() => {
    expect transcript("attic", "it cat\n/undo\n/undo\n/finish\n") == """
      Crash! "attic" lies in 5 pieces.
      I'm in a dreamy mood: moons and mirrors.
      Lay a word from the heap, and I'll lay the next. /help lists the commands.

        Line 1: ...
        Heap:   a c i tt  (5)
      This line can be finished.
      Every letter is used! The line joins the poem.

          attic
          ~~~~~
          it cat

        Line 2: ...
        Heap:   a c i tt  (5)
      This line can be finished.
      "cat" goes back on the heap.

        Line 1: it ...
        Heap:   a c t  (3)
      This line can be finished.
      "it" goes back on the heap.

        Line 1: ...
        Heap:   a c i tt  (5)
      This line can be finished.
      I lay "attic".
      Every letter is used! The line joins the poem.

          attic
          ~~~~~
          attic

        Line 2: ...
        Heap:   a c i tt  (5)
      This line can be finished.

          attic
          ~~~~~
          attic
      """
  })
}

test "/pass doesn't head for a word that was taken back" with scenarios {
  with_tool(() => {
    expect transcript("beloved", "bed vole\n/undo\n/undo\n/pass\n") == """
      Crash! "beloved" lies in 7 pieces.
      I'm in a dreamy mood: moons and mirrors.
      Lay a word from the heap, and I'll lay the next. /help lists the commands.

        Line 1: ...
        Heap:   b d ee l o v  (7)
      This line can be finished.
      Every letter is used! The line joins the poem.

          beloved
          ~~~~~~~
          bed vole

        Line 2: ...
        Heap:   b d ee l o v  (7)
      This line can be finished.
      "vole" goes back on the heap.

        Line 1: bed ...
        Heap:   e l o v  (4)
      This line can be finished.
      "bed" goes back on the heap.

        Line 1: ...
        Heap:   b d ee l o v  (7)
      This line can be finished.
      I lay "beloved".
      Every letter is used! The line joins the poem.

          beloved
          ~~~~~~~
          beloved

        Line 2: ...
        Heap:   b d ee l o v  (7)
      This line can be finished.

          beloved
          ~~~~~~~
          beloved
      """
  })
}
