# Mosaic of Broken Words

Smash a name or a sentence into letters, and rebuild it with a partner who watches the leftovers.
You take turns laying words from the heap. The partner favors words that continue the grammar, suit
its mood and leave a usable remainder, and warns you when awkward letters pile up. Each line that
uses every letter joins a poem.

    stet build
    tmp/main --mood dark Emily Dickinson

With no sentence on the command line, it asks for one. Here the player types `no`, and then `/finish`:

      Line 1: ...
      Heap:   c d e iii k l m nn o s y  (14)
    This line can be finished.
    no
    I lay "mice".

      Line 1: no mice ...
      Heap:   d ii k l n s y  (8)
    This line can be finished.
    /finish
    I lay "sink idly".
    Every letter is used! The line joins the poem.

| Type | To |
|-|-|
| one word or more | lay them, with any capitals, digits and punctuation, as in `dirty - room` |
| nothing, or `/pass` | let the partner lay the next word, unless it sees only dead ends |
| `/hint` | see the words that it would lay, and where they lead |
| `/finish` | let it lay the rest of the line |
| `/undo` | take back the latest word or mark, whoever laid it |
| `/mood`, `/mood NAME` | list the moods, or choose one: plain, tender, dark, merry, wild or dreamy |
| `/learn WORDS`, `/ban WORDS` | teach it words, or keep it from laying them |
| `/words` | list the words that you've taught and banned |
| `/poem`, `/help`, `/quit` | read the poem, list the commands, or read the poem and leave |

A mark is digits or punctuation that stand between spaces. It stays where you type it, and takes
nothing from the heap, but a move needs a letter somewhere.

In the sentence and in your words, these signs act just as if you had typed their plain spelling:

| Signs | Plain spelling |
|-|-|
| ‘ ’ | `'` |
| “ ” „ « » | `"` |
| the hyphens U+2010 and U+2011, and the en dash – | `-` |
| the em dash — | `--` |
| the ellipsis … | `...` |

Every other sign outside ASCII counts as a space, and is left out of the poem. That includes those
drawn with letters, such as ™, Ⓐ and Ⅷ, so "Henry Ⅷ" is smashed as "Henry".

The partner knows about 7,800 English words and inflections, from the lists in words/. You may lay
words that it doesn't know. Nothing is saved but your book, if you name one.

## No line twice
The partner looks for a line that the poem doesn't have yet, whoever laid the others, and that
matters more to it than its mood or its other tastes. Capitals and `, . ; : ! ?` don't make a line
new, so "Dirty, room!" repeats "dirty room", but "room dirty" and "dirty - room" don't. `/hint`
leaves out a word that would complete a repeat, and lists those that lead to a new line first. You
may repeat any line yourself.

When it finds only repeats, it answers your words with a pass. It still says "This line can be
finished", and keeps that promise if you ask: `/finish` lays the repeat, and `/pass` its next word.

## Words that you take back
Each line keeps the words that you've taken back from it for the whole game, even if it's finished
and reopened. If the partner finds a new line without laying any of them, `/finish` lays such a
line, and `/pass`, its answer to your words and the first hint head for one. That matters more to it
than its mood or its other tastes. If every new line that it finds needs one, it lays that all the
same.

## Your own words
    /learn I'm hi-fi
    /learn noun: action elf/elves
    /learn verb: zap begin/began/beginning
    /ban um

A word is letters, perhaps with single apostrophes or hyphens between them. Case doesn't tell words
apart, and the partner lays a word as it first learned it. A kind may come first: `noun:`, `verb:`,
`adjective:` or `adverb:`. Nouns and verbs bring their endings, with irregular ones after a slash.
The partner prefers words whose kind it knows, and turns to the others when it finds no finish
without them.

`/ban` takes the same form. You may still lay a banned word yourself, and `/learn` lifts the ban.
`/undo` takes back neither command.

    tmp/main --words dictionary.txt --book mine.txt John Wilson

- `--words FILE` teaches a word from each line, with no kind. A line that isn't one word of two
  letters or more is skipped. With 200,000 words and a name of 30 letters, a reply takes about a
  third of a second, and about a second if every one of those words fits the name. On a longer
  sentence, up to a page, it takes about two seconds at most. Where it can find no finish, and
  you've taken a word back from the line, it can take three or four on a slow machine.
- `--book FILE` gets a line for each `/learn` and `/ban`, and the next game follows those lines,
  after any list. You may edit it. A command that can't be written there is refused. A power cut
  during a write can leave part of that one line.

A list or a book that can't be read, or a bad line in the book, stops the program with exit code 2.

## What's proved
The proofs cover the game from the point where what you type has been respelled in a to z and read
as a move. Of what it prints, they cover only the verdict under the heap and the lines of a hint.
They hold for any vocabulary and any search budget.

"Its words" are those that the partner knows and that aren't banned at that moment. A "finish" is a
list of its words with exactly the heap's letters. It "holds" one that it has found and kept.

The proofs don't say that the partner's searches find anything. That they do find finishes, dead
ends and new lines is only tested, and on a hard heap they can be cut short.

Your letters and lines:
- Every line of the poem has exactly the original's letters a to z, each as many times.
- Every letter of the original is either in the heap or in the line being laid. A line that's being
  laid always has letters left to lay.
- Your words are accepted exactly when the heap has their letters, whatever punctuation comes with
  them. A move that the game refuses changes nothing.
- Your words and marks go on the end of the line exactly as they were read, with a space after what
  was there.
- The partner puts no comma straight after a mark, or after a word that ends in a dash or one of
  `, . ; : ! ?`, even with any of `" ' ) ]` behind it.
- No move loses or changes a finished line, except that `/undo` between lines works on the last one.
  `/undo` takes back just what follows the line's last space, or the whole line if it has none.

Verdicts and hints:
- The partner says "This line can be finished" exactly when it holds a finish. It says "None of my
  words will finish this line" only when there's no finish. Otherwise it says that it doesn't know.
- A hint names one of its words that fits the heap. What it says of the letters that the word would
  leave is true in the same way.
- When it holds a finish, its first hint has one, unless the finish that it holds is one word that
  completes a repeat. Before the poem has a line, there's no exception.
- Once it has said that a line can be finished, `/finish` completes the line with its own words.
  `/pass` completes it too, or lays one of its words and still holds a finish. The same goes when a
  hint has said that a word leaves a finish.
- It never forgets that a heap has a finish. Only a ban on a word of the finish that it holds can
  withdraw the promise.
- Its answer to your words doesn't spoil the line. If it holds or finds a finish of what you leave,
  then afterward the line is complete, or it still holds a finish. That answer is then a pass only
  if the poem has a line and its search finds no new one.
- It never lays a word and, in the same reply, says that none of its words will finish that line.

Repeats (which lines count as the same is only tested):
- The partner's answer to your words never completes a line that the poem has, and no hint names a
  word that would.
- `/finish` and `/pass` can complete a repeat, but only when the partner has a finish to promise and
  its search finds no new line.

Words that you take back (that case and punctuation don't tell them apart is only tested):
- `/undo` notes the word against the line in progress, and no other. No move forgets it, or notes
  any other word.
- The partner lays a word that was taken back from this line only when its search finds no new line
  without such words. The promises above hold whatever has been taken back.

Teaching and banning (that case doesn't tell words apart is only tested):
- The partner never lays or hints a word whose latest command was `/ban`, nor holds a finish with
  one.
- `/learn` makes each word that it names one of the partner's words, and `/ban` bans each. Neither
  bans or frees any other word, and no word loses its spelling, its moods or a kind that it had. The
  poem stays as it is, and the reply ends with a true verdict. No other move changes its words.
- With a book, a `/learn` or `/ban` that you type is carried out only after a write to the book has
  succeeded. What's written, and reading it back, are only tested.

## What's checked as it runs
- The planner, which looks for finishes that read well, isn't proved. Each finish from it is filed
  under the letters that it really has, and each word is checked against the heap and the bans.
- The searches' way of steering clear of repeats isn't proved either. The rule on repeats holds
  because each choice and each hint is checked against the poem's lines. In the same way, each
  choice is checked against the words that were taken back.
- The proofs say nothing of a run that crashes or never ends. An index that's out of range, or a
  word of the partner's that the heap refuses, would stop the game.

## What's only tested
- Respelling. Each respelling in NOTES.md and each accented letter of Latin-1 and Latin Extended-A
  is tried, and so is every Unicode character, to see that no letter is dropped, invented or changed
  in case, and that each sign gets its plain spelling or a space.
- Reading commands, marks and punctuation, and refusing a move with no letters, arrow keys and text
  that isn't UTF-8.
- Reading the word lists, the endings of their words, the exit codes, and printing the replies.
- Reading `/learn`, `/ban` and a dictionary, the kinds and endings that they teach, `/words`, and
  that a banned word isn't "new to me". Generated games with lessons are compared with a slow model.
- That the next game with your book and list knows and bans just what this one did, that a bad book
  or a full disk leaves the book as it was, and that two games can share one.
- That a list never costs a game its opening "This line can be finished".
- That 200,000 words or a long poem don't make a reply take many seconds, and that a list still
  finishes a long sentence that needs it. The times above were measured by hand.
- How the line, the heap and the poem are shown. Generated games are compared with one on paper.
- That the search does find finishes and dead ends, and doesn't just say that it doesn't know. It's
  compared with a slow model.
- That the partner finds a new line while there is one, and keeps heading for it word by word. Short
  heaps are played until their lines run out, and compared with a slow model. On a hard heap the
  search may be cut short first.
- That it finds a new line with no word that you took back while there is one, and that the first
  hint heads for it. Also that hints with a new line come before those with only repeats. Generated
  games on short heaps are compared with a slow model.
- That a finished line in the partner's own words counts as a finish of the next one, whatever marks
  stand in it, and that a mark is never "new to me".
- That without a finish the partner still lays a word when it doesn't know where that leads, which
  hints are listed, and what `/hint` says when it lists none.
- The partner's taste: grammar, where a clause needs a comma, moods, the words that it avoids, its
  preference for words with a kind, and warnings.
