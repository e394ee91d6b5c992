# Notes

## Open questions
- `/undo` takes back "cat,dog" or "dirty--room" as one word. Should the partner then avoid each
  half? For now it avoids neither, just as it calls the whole "new to me".

## Rules that must always hold
1. Every finished line uses exactly the letters of my original, each as many times.
2. No letter is lost or invented while we play. A move that's refused changes nothing.
3. When the partner says that the line can be finished, it has a finish, and will lay it if I ask.
   A ban may withdraw that promise, but a finish that it holds with no banned word still stands.
4. When its search is cut short, the partner says that it doesn't know. It never calls a line
   hopeless that its own words could finish.
5. The partner never spoils a line: if it knows of a finish, the word that it lays keeps one open.
6. Punctuation never takes a letter from the heap or adds one to it.
7. The words and marks that I lay appear in the line as I typed them, apart from respelling, spacing
   and the partner's commas.
8. The partner never lays a word and then calls what that word leaves hopeless, unless I ban a word
   in between.
9. The partner never lays or hints a banned word, nor promises a finish that needs one.
10. Every verdict and hint is true of the words that it may lay at that moment.
11. The next game with my book and list knows and bans just what this one did.
12. If a game opens with "This line can be finished", it does with a word list too.
13. The partner doesn't complete a line that the poem already has. The one exception is rule 3: I
    ask with `/finish` or `/pass`, it has promised a finish, and it finds no new one.
14. I may still lay any line that the heap can spell, even a repeat.
15. The partner adds no comma after my own , . ; : ! ? or dash, even when quotes or brackets close
    behind it.
16. The partner doesn't lay a word that I took back from this line when it finds a new line without
    any.
17. Avoiding a word never costs a promised finish, and never causes a repeat.

## Other rules
- A letter is a to z, in either case. Accents come off, so "Zoë" gives z, o and e. A letter with no
  such spelling, such as я, is refused and never dropped.
- I may lay any word that the heap can spell. So when the partner sees no finish, it speaks only of
  the words that it knows.
- ß, æ, œ and þ count as ss, ae, oe and th, and ø, ł, đ, ð and ı as o, l, d, d and i.
- A mark is digits or punctuation that stand between spaces. It stays where I typed it, and is never
  new to the partner. A move needs a letter somewhere, and one with none is refused.
- A slash that stands apart in front of words is a mark, so "/ dirty" is laid and isn't a command.
- The partner's grammar reads past a mark, and past any of " ' ) ] at the end of a word or a mark.
  One that then ends in , . ; : ! ? closes the clause.
- A finished line of its own words is a finish that it knows, whatever marks stand in it. That
  includes words taught since, and leaves out a line with a word that's banned now.
- A sign that README.md says counts as a space never parts a word that's laid from its punctuation,
  and never splits a mark, so "2×3" is laid as "23".
- A line with an arrow key or another control character in it is refused. A tab counts as a space.
- The original is the poem's title. The player starts each line.
- Two lines are the same if they have the same words and marks in the same order, ignoring capitals
  and reading each of , . ; : ! ? as a space. Only finished lines count, so not the title, nor a
  line that `/undo` has reopened.
- A new line comes before all of the partner's taste. When it finds only repeats, it answers my
  words with a pass, since I haven't asked for its finish. A verdict counts a repeat as a finish,
  and there's no fourth verdict for that.
- `/hint` leaves out a word that would complete a repeat, and says so if that leaves none. A word
  that it can only follow with a repeat still "leaves a finish", but comes after those with a new
  one.
- The mood starts as dreamy.
- The partner passes in a dead end, and when every word that it tries leaves one. The board and the
  verdict then stay as they were. Where it doesn't know what a word leads to, it still lays it.
  `/hint` may list dead ends, marked as such. With a long list it tries fewer words before it
  passes, so as to answer in time.
- Each line, by its number, keeps the words that were taken back from it for the whole game, even
  when it's finished and reopened. They don't count against any other line.
- A word that's taken back counts in any case and without the punctuation around it, so taking back
  "Cat," counts against "cat".
- It avoids the words of the title and of the poem so far, but rules 5, 13 and 16 come first.
- It puts a comma before a word that starts a new clause, but never straight after a mark, nor
  against rule 15. So `"wolves weep", I` has one. Taking that word back leaves the comma.
- `/undo` takes back what follows the last space: a mark by itself, or "cat,dog" as one. Between
  lines it reopens the last finished one, but a line that loses only a mark still uses every letter,
  so it stays in the poem.
- A kind is in any case, and has a space after it. A noun may have one irregular form and a verb
  two, as in `begin/began/beginning`. An entry with more, or with an empty one, isn't a word.
- An ending is in lower case, and what comes before it keeps its capitals: `noun: Kim` gives "Kims".
- A `/learn` or `/ban` with a letter that can't be respelled, or with a control character, is
  refused as any such line is. Before there's a sentence they do nothing, like the other commands.
- A kind in a `/ban` only chooses the forms to ban, and teaches no grammar. Nor does a ban fix how a
  word is spelled. A ban is of whole words, so banning "rat" leaves "rats" and "rat-race".
- A word with no kind is taken for a name, a noun or an adjective, until it's given one.
- Of the new lines that it finds, the partner takes one with the fewest words of no kind, even if
  that uses words of the title or the poem. Only avoiding a word that I took back comes before that.
- In a word list, a repeated word or one that the partner knew counts as read. A line that isn't
  UTF-8 or can't be respelled is skipped. A list or a book may begin with a byte-order mark.
- The book gets each command respelled, with single spaces. Games that share a book each add their
  lines, and see the other's only when they next start.
- The search's budget is counted in steps and not in time, so the same moves get the same replies.
- That budget doesn't grow with the sentence. Not knowing is a fair answer on a page of prose.
- A sentence can be of any length. Above 600 letters the partner stops planning its grammar ahead.
- With 200,000 listed words, a reply takes about two seconds at most, on a sentence of up to a page.
  To that end, on a heap longer than a name it plans with a long list only when its words with a
  kind won't do, and then mostly with those of the list that suit the heap best. If that fails too,
  it may lay a line that ignores grammar. Its verdict may be that it doesn't know, where a move
  would find a finish.
- The end of the input counts as `/quit`. An unfinished line isn't part of the poem.
- Ctrl-C ends the game at once. `/quit` is the way to leave with the poem.
- The exit code is 2 for a command line, list or book that can't be used, and 1 if the input can't
  be read.
