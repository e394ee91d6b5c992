# Notes

## Open questions
None.

## Rules that must always hold
1. Every finished line uses exactly the letters of my original, each as many times.
2. No letter is lost or invented while we play. A move that's refused changes nothing.
3. When the partner says that the line can be finished, it has a finish, and will lay it if I ask.
4. When its search is cut short, the partner says that it doesn't know. It never calls a line
   hopeless that its own words could finish.
5. The partner never spoils a line: if it knows of a finish, the word that it lays keeps one open.
6. Punctuation never takes a letter from the heap or adds one to it.
7. The words and marks that I lay appear in the line as I typed them, apart from respelling, spacing
   and the partner's commas.
8. The partner never lays a word and then calls what that word leaves hopeless.

## Other rules
- A letter is a to z, in either case. Accents come off, so "Zoë" gives z, o and e. A letter with no
  such spelling, such as я, is refused and never dropped.
- I may lay any word that the heap can spell. So when the partner sees no finish, it speaks only of
  the words that it knows.
- ß, æ, œ and þ count as ss, ae, oe and th, and ø, ł, đ, ð and ı as o, l, d, d and i.
- A mark is digits or punctuation that stand between spaces. It stays where I typed it, and is never
  new to the partner. A move needs a letter somewhere, and one with none is refused.
- A slash that stands apart in front of words is a mark, so "/ dirty" is laid and isn't a command.
- The partner's grammar reads past a mark, unless it ends in one of , . ; : ! ? and so closes the
  clause. A finished line of its own words is a finish that it knows, whatever marks stand in it.
- A sign that README.md says counts as a space never parts a word that's laid from its punctuation,
  and never splits a mark, so "2×3" is laid as "23".
- A line with an arrow key or another control character in it is refused. A tab counts as a space.
- The original is the poem's title. The player starts each line, and may repeat an earlier one.
- The mood starts as dreamy.
- The partner passes in a dead end, and when every word that it tries leaves one. The board and the
  verdict then stay as they were. Where it doesn't know what a word leads to, it still lays it.
  `/hint` may list dead ends, marked as such.
- It avoids the words of the title, of the poem so far, and those taken back from this line, but
  rule 5 comes first.
- It puts a comma before a word that starts a new clause, but never straight after a mark or a word
  that ends in a dash. Taking that word back leaves the comma.
- `/undo` takes back what follows the last space: a mark by itself, or "cat,dog" as one. Between
  lines it reopens the last finished one, but a line that loses only a mark still uses every letter,
  so it stays in the poem.
- The search's budget is counted in steps and not in time, so the same moves get the same replies.
- That budget doesn't grow with the sentence. Not knowing is a fair answer on a page of prose.
- A sentence can be of any length. Above 600 letters the partner stops planning its grammar ahead.
- The end of the input counts as `/quit`. An unfinished line isn't part of the poem.
- Ctrl-C ends the game at once. `/quit` is the way to leave with the poem.
- The exit code is 2 for a command line that can't be used, and 1 if the input can't be read.
