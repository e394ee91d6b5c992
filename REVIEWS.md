# Reviews

## 2027-01-09, at 220f13e
Two bugs were seen, and neither loses a letter, a line or a lesson.

### Bugs, worst first
**1. With a dictionary, a long sentence takes minutes to play.**
- Input: `--words` with 200,000 words, as made by `word_list etaoinshrdlucm ''` in
  test/long_list.sh. The sentence is one or more copies of this one, and each move is Enter:
  "Four score and seven years ago our fathers brought forth on this continent, a new nation,
  conceived in Liberty, and dedicated to the proposition that all men are created equal."
- Right: a reply in a second or so. NOTES.md allows a sentence of any length, and README.md says
  that 200,000 words "don't make a reply take many seconds". The ticket on lists set its limit only
  for 30 letters, and that limit is met.
- Seen: the times below, for starting and the first reply. On two copies, 40 moves took 188 s, and
  12 s without the list. A list of English-like words was about as slow. So was the program before
  the ticket on repeats, which was tried on one copy.

| Letters | With the list | Without it |
|-|-|-|
| 143 | 6 s, 400 MB | 0.4 s |
| 286 | 10 s, 550 MB | 0.4 s |
| 572 | 21 s, 1.1 GB | 0.8 s |
| 715 | 0.2 s, 130 MB | 0.1 s |

**2. `/hint` can put a word that leads only to a repeat ahead of one that leads to a new line.**
This one is small.
- Input: on `morose`, `/finish` four times and then `/hint`. The poem has "morose", "or some",
  "so more" and "some, or".
- Right: "so" before "some". NOTES.md says that a word that it can only follow with a repeat "comes
  after those with a new one". "some" leaves only "or", while "so me or" is new.
- Seen: more, me, or, some, so, room. If I lay "some", the partner passes. If I lay "so", it lays
  "me". The order is also wrong on `freedom` after six `/finish`, and on `mouse` after seven.

### For the owner to decide
- **The partner still repeats lines, and doesn't say so.** On `listen`, the 13th `/finish` and those
  after it lay "it, lens" again, with the usual "The line joins the poem". `/pass` also leads to a
  repeat. README.md and NOTES.md allow this, to keep the promise "This line can be finished". But
  the ticket's first must-hold has no exception, and you still have to spot each repeat yourself.
  Should it refuse, or at least warn? (The example in NOTES.md, `zapped`, needs `/learn verb: zap`
  first.)
- **Its pass doesn't say why.** On `dormitory`, with "dirty room" and "dirty moor" in the poem,
  `dirty` gets "I pass. I see no word that would help.", and then "This line can be finished." And
  `/hint` says "leaves a finish" of a word that leaves only a repeat, as of "some" above.
- **`/hint` can list dead ends and leave out a word that has a finish.** On `charm` it lists "a" and
  "ham", which have none, but not "car", though it knows "car" and "hm". No rule forbids that.
- **A book that's cut short is believed.** README.md says that a power cut can do this. If the last
  line is `/ban vei`, the next game bans "vei" and frees "veil", with no warning. If it's
  `/learn noun:`, no game starts until you edit the line that the message names.

### Tried, with nothing else found
- About 4,000 random games (337,000 moves) on heaps of up to 12 letters, against a separate model
  that knows every finish. They mixed all the moves with marks, capitals, lessons and short lists.
  Every verdict and every hint's outlook was true, and no banned word was laid. The partner headed
  for a new line whenever there was one, and no hint completed a repeat.
- 200 poems of up to 120 lines, by `/finish` or `/pass`: half on short words with 200,000 listed
  words, and half on phrases full of awkward letters. No search that was cut short led to a repeat,
  and no listed word was laid while the partner's own could make a new line.
- Long poems, with and without a list, are as quick as before the ticket on repeats.
- Books that are linked, replaced or removed during play, shared by four games at once, in a missing
  folder, written with a byte-order mark and Windows line ends, or 200,000 lines long. Lists from a
  pipe, in UTF-16 or with bare carriage returns. Pasted punctuation, accents, and the program piped
  into itself.

## 2027-01-09, at 70a4128
A second look at the same code, where the review above didn't go. Three small bugs were seen. None
loses a letter, a line or a lesson, or gives a false verdict.

### Bugs, worst first
**1. The partner goes back and forth between two endings that I've taken back.**
- Input: on `listen`, `/finish`, `/undo`, `/finish`, `/undo`, `/finish`, and so on.
- Right: the third try is a new one, such as "silent". NOTES.md says that it avoids the words "taken
  back from this line", and this is still line 1. The poem is empty, so no repeat is at stake. It
  gets this right in the middle of a line: on `Emily Dickinson`, Enter and `/undo` by turns give
  "milky", "no", "one", "I" and "my".
- Seen: "tinsel", "inlets", "tinsel", "inlets", "tinsel". `/hint` after the second `/undo` puts
  "tinsel" first. On `Emily Dickinson`, taking back each whole `/finish` gives "milky coins dine",
  "no inky mice slid", and then "milky coins dine" again. The third try was the first one again on
  all 25 names and phrases that I tried.

**2. `/finish` lays a word that I've just taken back, when it needn't.**
- Input: on `start wrong`, `/finish` ("grown tarts"), `/undo` twice, and `/finish`.
- Right: a line with neither word. NOTES.md puts only rules 5 and 13 ahead of avoiding them, and
  neither is at stake. After `/ban grown tarts` it finds "grant worst".
- Seen: "wrong tarts", which has a word that I took back and a word of the title. On 138 of 1,500
  random pairs of words, the second `/finish` reused a word although a line without any was there.
  Most of those words had three letters or fewer.

**3. The partner doubles the punctuation at the end of a quotation.**
- Input: on `Mark Twain`, `"ink,"` with its quotes, and then `/finish`.
- Right: `"ink," raw mat`, or any line with no second comma. My comma has closed the clause, and
  without the quotes it adds none after a comma or a full stop.
- Seen: `"ink,", raw mat`. On `wolves weep oh`, `"wolves weep."` gives `"wolves weep.", ho`, and
  pasted curly quotes do the same. `/undo` leaves that comma, so I have to retype my own word.

### For the owner to decide
- **A command at the opening prompt is dropped without a word.** With `--book`, type `/ban tinsel`,
  `listen` and `/finish`. It lays "tinsel", and the book gets nothing. `/mood dark` and `/help` only
  bring the prompt back too. NOTES.md says so, but the player isn't told.
- **A kind ignores the irregular forms that the partner already knows.** `/ban noun: wolf` bans
  "wolf" and "wolfs", and it still hints "wolves" on `vowels`. `/learn noun: child` teaches "childs",
  which it then lays. The reply does list the forms.
- **Two words joined by an em dash count as one.** On `dormitory`, `dirty—room` is "new to me", and
  `/undo` takes back both words. That's the usual way to print that dash.
- **A sign inside a number changes the number.** `1½`, `3⁄4` and `5−2` join the poem as "1", "34" and
  "52", with no warning. NOTES.md gives this rule for "2×3".
- **A terminal cuts a long pasted sentence.** Of 6,000 characters pasted at the prompt, the first
  4,095 were smashed, with no warning. That's the terminal's limit on a line, and a pipe has none.
  NOTES.md says that a sentence can be of any length.

### Tried, with nothing else found
- About 1,200 random games (53,000 moves) on heaps of two to six words, mostly awkward names, with
  bans, moods, marks and half-retyped earlier lines, and a quarter of them with a list. There was no
  panic, wrong letter, banned word or broken promise, and no reply took over 4 s. No answer to my
  words was a repeat, and nor was a `/finish` whose words would have made a new line in reverse.
- 600 random games against the program from before the ticket on repeats, half with a list. Up to
  the poem's first line, they printed just the same.
- 400 hard sentences with no list, with 200,000 words, and with a book as well. The list never cost
  the opening promise.
- Books that teach 5,000 to 200,000 words. The slowest reply took 6 s, for a pass on "Iraqi and
  Qatari ministers are in a long dispute on oil" with the largest, against 0.4 s with the same words
  as a list.
- A book with no last line end, or with only a byte-order mark. Odd entries for `/learn`, single
  letters, and finishes of 2,000 words. Dashes and empty paths on the command line, a closed input
  and a full output. Ctrl-D, backspace and arrow keys on a real terminal. Each mood on eight names.
