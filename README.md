# Mosaic of Broken Words

This is a word game for people who love anagrams, played in a terminal. You type a name or a
sentence, and it's smashed into a heap of letters. You and a partner, the program, then take turns
laying words from the heap. Each line that uses every letter joins a poem, so all of the poem's
lines are anagrams of its title.

The partner favors words that continue the grammar, suit its mood and leave a usable remainder. It
warns you when awkward letters pile up, and tells you whether the line can still be finished.

## How to play
Build the program, and give it something to smash. If you leave that out, it asks.

    stet build
    tmp/main --mood dark Emily Dickinson

In this game the player types three lines: `no`, `/finish` and `/quit`.

    Crash! "Emily Dickinson" lies in 14 pieces.
    I'm in a dark mood: graves and grief.
    Lay a word from the heap, and I'll lay the next. /help lists the commands.

      Line 1: ...
      Heap:   c d e iii k l m nn o s y  (14)
    This line can be finished.
    no
    I lay "mice".

      Line 1: no mice ...
      Heap:   d ii k l n s y  (8)
    This line can be finished.
    /finish
    I lay "sink idly".
    Every letter is used! The line joins the poem.

        Emily Dickinson
        ~~~~~~~~~~~~~~~
        no mice sink idly

      Line 2: ...
      Heap:   c d e iii k l m nn o s y  (14)
    This line can be finished.
    /quit

        Emily Dickinson
        ~~~~~~~~~~~~~~~
        no mice sink idly

You start each line, and you may lay words that the partner doesn't know. It knows about 7,800
English words and inflections, from the lists in words/. Its mood is dreamy until you choose
another.

| Type | To |
|-|-|
| one word or more | lay them, with any capitals, digits and punctuation, as in `dirty - room` |
| nothing, or `/pass` | let the partner lay the next word, unless it sees only dead ends |
| `/hint` | see some words that it would lay, and where they lead |
| `/finish` | let it lay the rest of the line |
| `/undo` | take back the latest word or mark, whoever laid it, even from the last finished line |
| `/mood`, `/mood NAME` | list the moods, or choose one: plain, tender, dark, merry, wild or dreamy |
| `/learn WORDS`, `/ban WORDS` | teach it words, or keep it from laying them |
| `/words` | list the words that you've taught and banned |
| `/poem`, `/help`, `/quit` | read the poem, list the commands, or read the poem and leave |

### Punctuation
A mark is digits or punctuation that stand between spaces. It stays where you type it, and takes
nothing from the heap, but a move needs a letter somewhere.

In the sentence and in your words, these signs act just as if you had typed their plain spelling:

| Signs | Plain spelling |
|-|-|
| ‘ ’ | `'` |
| “ ” „ « » | `"` |
| the hyphens U+2010 and U+2011, and the en dash – | `-` |
| the em dash — | `--` |
| the ellipsis … | `...` |

Every other sign outside ASCII counts as a space, and is left out of the poem. That includes those
drawn with letters, such as ™, Ⓐ and Ⅷ, so "Henry Ⅷ" is smashed as "Henry".

### No line twice
The partner looks for a line that the poem doesn't have yet, whoever laid the others, and that
matters more to it than its mood or its other tastes. Capitals and `, . ; : ! ?` don't make a line
new, so "Dirty, room!" repeats "dirty room", but "room dirty" and "dirty - room" don't. `/hint`
leaves out a word that would complete a repeat, and lists those that lead to a new line first. You
may repeat any line yourself.

When it finds only repeats, it answers your words with a pass. It still says "This line can be
finished", and keeps that promise if you ask: `/finish` lays the repeat, and `/pass` its next word.

### Words that you take back
Each line keeps the words that you've taken back from it for the whole game, even if it's finished
and reopened. They don't count against any other line. If the partner finds a new line without any
of them, `/finish` lays such a line, and `/pass`, its answer to your words and the first hint head
for one. That matters more to it than its mood or its other tastes. If every new line that it finds
needs one, it lays that all the same.

### Your own words
You can teach the partner words, and keep it from laying others.

    /learn I'm hi-fi
    /learn noun: action elf/elves
    /learn verb: zap begin/began/beginning
    /ban um

A word is letters, perhaps with single apostrophes or hyphens between them. Case doesn't tell words
apart, and the partner lays a word as it first learned it. A kind may come first: `noun:`, `verb:`,
`adjective:` or `adverb:`. Nouns and verbs bring their endings, with irregular ones after a slash.
The partner prefers words whose kind it knows, and turns to the others when it finds no finish
without them.

`/ban` takes the same form. You may still lay a banned word yourself, and `/learn` lifts the ban.
`/undo` takes back neither command.

You can also give it a dictionary, and a book in which to keep your lessons. Nothing else is saved.

    tmp/main --words dictionary.txt --book mine.txt John Wilson

- `--words FILE` teaches a word from each line, with no kind. A line that isn't one word of two
  letters or more is skipped. [NOTES.md](NOTES.md) says how long a reply takes with 200,000 words.
- `--book FILE` gets a line for each `/learn` and `/ban`, and the next game follows those lines,
  after any list. You may edit it. A command that can't be written there is refused.

A list or a book that can't be read, or a bad line in the book, stops the program with exit code 2.

## Limits that you may meet
- A command at the opening prompt, other than `/quit`, does nothing.
- `/ban noun: wolf` leaves "wolves", unless you write `wolf/wolves`.
- `/hint` isn't a full list, and may leave out a word that has a finish.
- Late in a long poem, a new line may be an earlier line's words in another order.
- A power cut during a write can cut a book's line short, and that line is followed as it stands.
- A terminal may cut a pasted sentence at about 4,000 characters, and a pipe doesn't.

## What's proved
The compiler proves these rules for any game, with any vocabulary and however long the partner may
search. The proofs begin once what you type has been read as a move. Of what's printed, they cover
only the verdict under the heap and the lines of a hint. A "finish" is a list of the partner's
words, none of them banned, that has exactly the heap's letters.

**No letter is lost or invented.** Every line of the poem has exactly the original's letters a to z,
each as many times, and during a line each letter is either in it or in the heap. Your words are
accepted exactly when the heap has their letters, and a move that's refused changes nothing.

**Your words stay as you laid them.** They go on the end of the line as they were read, and the
partner puts no comma straight after a mark, a stop or a dash. Only `/undo` can change a finished
line, and then only the last one. It takes back one word or mark and no more.

**The partner tells the truth.** It says "This line can be finished" exactly when it has found and
kept a finish, and says that none of its words will finish the line only when there's no finish.
Otherwise it says that it doesn't know. A hint names a word that fits the heap, and is true in the
same way. If it has a finish, so does its first hint, unless that finish is one word that completes
a repeat.

**The partner keeps its promises.** Once it has said that a line can be finished, `/finish`
completes it, and `/pass` completes it or lays a word that keeps a finish open. Only a ban on a word
of its finish can withdraw the promise. Its answer to your words never spoils a finish that it
finds, and it never lays a word and calls the line hopeless in the same reply.

**The partner follows your lessons.** `/learn` and `/ban` free or ban just the words that they name,
and it never lays or hints a banned word. With a book, a lesson is carried out only after a write to
the book has succeeded.

**The partner avoids repeats and the words that you take back.** It completes a repeat only for
`/finish` or `/pass`, when it has a finish to promise and its search finds no new line. No hint
names a word that would complete one. It lays a word that you took back from this line only when its
search finds no new line without such words. These rules hold because each choice is checked as the
game runs. The same goes for the letters of every word and finish that it plans.

The proofs don't say that a search finds anything, and they say nothing of a run that crashes or
never ends.

## What's only tested
Tests show that the partner does find finishes, dead ends and new lines, that it heads for a line
with no word that you took back, and that its hints are in order. They compare random games on short
heaps with slow, plain models. On a hard heap a search may be cut short first.

Reading and printing are only tested too. That covers respelling, commands and marks, which lines
count as the same, and that case and punctuation don't tell words apart. It also covers the endings
of nouns and verbs, word lists, the exit codes, and how the line, the heap and the poem are shown.
Tests show that the next game with your book knows just what this one did, that a full disk leaves
the book as it was, and that a list never costs a game its opening promise.

The partner's taste is only tested: its grammar, commas, moods and warnings, and which words it
prefers. Scripts check that a long list or a long poem doesn't make a reply take many seconds, but
the times in NOTES.md were measured by hand.

To check all of this, run `stet prove --thorough` and then `stet test --thorough --scripts`. The
script in slow/ is run by hand. [NOTES.md](NOTES.md) has the game's finer rules.
