# Reviews

## 2027-01-09, at 220f13e
Two bugs were seen, and neither loses a letter, a line or a lesson.

### Bugs, worst first
**1. With a dictionary, a long sentence takes minutes to play.**
- Input: `--words` with 200,000 words, as made by `word_list etaoinshrdlucm ''` in
  test/long_list.sh. The sentence is one or more copies of this one, and each move is Enter:
  "Four score and seven years ago our fathers brought forth on this continent, a new nation,
  conceived in Liberty, and dedicated to the proposition that all men are created equal."
- Right: a reply in a second or so. NOTES.md allows a sentence of any length, and README.md says
  that 200,000 words "don't make a reply take many seconds". The ticket on lists set its limit only
  for 30 letters, and that limit is met.
- Seen: the times below, for starting and the first reply. On two copies, 40 moves took 188 s, and
  12 s without the list. A list of English-like words was about as slow. So was the program before
  the ticket on repeats, which was tried on one copy.

| Letters | With the list | Without it |
|-|-|-|
| 143 | 6 s, 400 MB | 0.4 s |
| 286 | 10 s, 550 MB | 0.4 s |
| 572 | 21 s, 1.1 GB | 0.8 s |
| 715 | 0.2 s, 130 MB | 0.1 s |

**2. `/hint` can put a word that leads only to a repeat ahead of one that leads to a new line.**
This one is small.
- Input: on `morose`, `/finish` four times and then `/hint`. The poem has "morose", "or some",
  "so more" and "some, or".
- Right: "so" before "some". NOTES.md says that a word that it can only follow with a repeat "comes
  after those with a new one". "some" leaves only "or", while "so me or" is new.
- Seen: more, me, or, some, so, room. If I lay "some", the partner passes. If I lay "so", it lays
  "me". The order is also wrong on `freedom` after six `/finish`, and on `mouse` after seven.

### For the owner to decide
- **The partner still repeats lines, and doesn't say so.** On `listen`, the 13th `/finish` and those
  after it lay "it, lens" again, with the usual "The line joins the poem". `/pass` also leads to a
  repeat. README.md and NOTES.md allow this, to keep the promise "This line can be finished". But
  the ticket's first must-hold has no exception, and you still have to spot each repeat yourself.
  Should it refuse, or at least warn? (The example in NOTES.md, `zapped`, needs `/learn verb: zap`
  first.)
- **Its pass doesn't say why.** On `dormitory`, with "dirty room" and "dirty moor" in the poem,
  `dirty` gets "I pass. I see no word that would help.", and then "This line can be finished." And
  `/hint` says "leaves a finish" of a word that leaves only a repeat, as of "some" above.
- **`/hint` can list dead ends and leave out a word that has a finish.** On `charm` it lists "a" and
  "ham", which have none, but not "car", though it knows "car" and "hm". No rule forbids that.
- **A book that's cut short is believed.** README.md says that a power cut can do this. If the last
  line is `/ban vei`, the next game bans "vei" and frees "veil", with no warning. If it's
  `/learn noun:`, no game starts until you edit the line that the message names.

### Tried, with nothing else found
- About 4,000 random games (337,000 moves) on heaps of up to 12 letters, against a separate model
  that knows every finish. They mixed all the moves with marks, capitals, lessons and short lists.
  Every verdict and every hint's outlook was true, and no banned word was laid. The partner headed
  for a new line whenever there was one, and no hint completed a repeat.
- 200 poems of up to 120 lines, by `/finish` or `/pass`: half on short words with 200,000 listed
  words, and half on phrases full of awkward letters. No search that was cut short led to a repeat,
  and no listed word was laid while the partner's own could make a new line.
- Long poems, with and without a list, are as quick as before the ticket on repeats.
- Books that are linked, replaced or removed during play, shared by four games at once, in a missing
  folder, written with a byte-order mark and Windows line ends, or 200,000 lines long. Lists from a
  pipe, in UTF-16 or with bare carriage returns. Pasted punctuation, accents, and the program piped
  into itself.
