# Notes
"I" is the player. There are no open questions.

## Rules that must always hold
1. Every finished line uses exactly the letters of my original, each as many times. No letter is
   lost or invented while we play, and punctuation neither takes one from the heap nor adds one.
2. A move that's refused changes nothing.
3. I may lay any words that the heap can spell, even a repeat. They and my marks appear in the line
   as I typed them, apart from respelling, spacing and the partner's commas. It adds no comma after
   a mark, nor after my own , . ; : ! ? or dash, even when quotes or brackets close behind it.
4. The partner never lays or hints a banned word, and every verdict and hint is true of the words
   that it may lay at that moment. So it never promises a finish that needs a banned word, nor calls
   a line hopeless that its words could finish. When its search is cut short, it says that it
   doesn't know.
5. When the partner says that the line can be finished, it has a finish, and will lay it if I ask,
   whatever words it's avoiding. Only a ban on a word of that finish can withdraw the promise.
6. The partner never spoils a line: if it knows of a finish, the word that it lays keeps one open.
   Nor does it lay a word and then call what's left hopeless, unless I ban a word in between.
7. The partner doesn't complete a line that the poem already has, even to avoid a word. The one
   exception is rule 5: I ask with `/finish` or `/pass`, it has promised a finish, and it finds no
   new one.
8. The partner doesn't lay a word that I took back from this line when it finds a new line without
   any.
9. The next game with my book and list knows and bans just what this one did.
10. If a game opens with "This line can be finished", it does with a word list too.

## Other rules
These are the ones that neither SPEC.md nor README.md gives.

### What I type
- A letter is a to z, in either case. Accents come off, so "Zoë" gives z, o and e. ß, æ, œ and þ
  count as ss, ae, oe and th, and ø, ł, đ, ð and ı as o, l, d, d and i. A letter with no such
  spelling, such as я, is refused and never dropped.
- A line with an arrow key or another control character in it is refused. A tab counts as a space.
- A sign that counts as a space never parts a word that's laid from its punctuation, and never
  splits a mark, so "2×3" is laid as "23".
- A slash that stands apart in front of words is a mark, so "/ dirty" is laid and isn't a command.
- The partner never calls a mark or a banned word "new to me".
- `/undo` takes back what follows the last space, and leaves any comma that the partner put before
  it. A finished line that loses only a mark still uses every letter, so it stays in the poem.
- A word that's taken back counts in any case and without the punctuation around it, so taking back
  "Cat," counts against "cat".
- "cat,dog" and "dirty--room" are each one word, and taking one back counts against neither half.
- The end of the input counts as `/quit`, and an unfinished line isn't part of the poem. Ctrl-C ends
  the game at once, without the poem.
- The exit code is 2 for a command line that can't be used, and 1 if the input can't be read.

### How the partner chooses
- Two lines are the same if they have the same words and marks in the same order, ignoring capitals
  and reading each of , . ; : ! ? as a space. Only finished lines count, so not the title, nor a
  line that `/undo` has reopened.
- Of the new lines that it finds, it takes one with the fewest words of no kind. Only rule 8 comes
  before that. After that, it avoids the words of the title and of the poem so far.
- It passes in a dead end, and when every word that it tries leaves one. Where it doesn't know what
  a word leads to, it still lays it.
- `/hint` may list dead ends, marked as such. A word that can only be followed by a repeat still
  "leaves a finish". If every word that fits would complete a repeat, `/hint` says so.
- A finished line is a finish that it knows, whatever marks stand in it, so long as every word is
  now its own and none is banned.
- It puts a comma before a word that starts a new clause, where rule 3 allows, as in
  `"wolves weep", I`.
- Its grammar reads past a mark, and past any of " ' ) ] at the end of a word or a mark. One that
  then ends in , . ; : ! ? closes the clause.

### Lessons, lists and books
- A kind is in any case, and has a space after it. A noun may have one irregular form and a verb
  two. An entry with more, or with an empty one, isn't a word.
- An ending is in lower case, and what comes before it keeps its capitals: `noun: Kim` gives "Kims".
- A kind in a `/ban` only chooses the forms to ban, and teaches no grammar. Nor does a ban fix how a
  word is spelled. A ban is of whole words, so banning "rat" leaves "rats" and "rat-race".
- A word with no kind is taken for a name, a noun or an adjective, until it's given one.
- In a word list, a word that comes twice or that the partner knew counts as read. A line that isn't
  UTF-8 or can't be respelled is skipped. A list or a book may begin with a byte-order mark.
- The book gets each command respelled, with single spaces. Games that share a book each add their
  lines, and see the other's only when they next start.

### Time and size
- The search's budget is counted in steps and not in time, so the same moves get the same replies.
- A sentence can be of any length, but that budget doesn't grow with it, so not knowing is a fair
  answer on a page of prose. Above 600 letters the partner stops planning its grammar ahead.
- With 200,000 listed words and a name of 30 letters, a reply takes about a third of a second, and
  about a second if every one of those words fits the name. On a longer sentence, up to a page, it
  takes about two seconds at most. The exception is a heap where it finds no finish, after I've
  taken a word back from the line: that can take three or four seconds on a slow machine.
- To answer in that time with a long list, it tries fewer words before it passes. On a heap longer
  than a name, it plans with the list only when its words with a kind won't do, and then mostly with
  the listed words that suit the heap best. If that fails too, it may lay a line that ignores
  grammar. Its verdict may be that it doesn't know, where a move would find a finish.
