# Mosaic of Broken Words

Smash a name or a sentence into letters, and rebuild it with a partner who watches the leftovers.
You take turns laying words from the heap. The partner favors words that continue the grammar, suit
its mood and leave a usable remainder, and warns you when awkward letters pile up. Each line that
uses every letter joins a poem.

    stet build
    tmp/main --mood dark Emily Dickinson

With no sentence on the command line, it asks for one. Here the player types `no`, and then `/finish`:

      Line 1: ...
      Heap:   c d e iii k l m nn o s y  (14)
    This line can be finished.
    no
    I lay "mice".

      Line 1: no mice ...
      Heap:   d ii k l n s y  (8)
    This line can be finished.
    /finish
    I lay "sink idly".
    Every letter is used! The line joins the poem.

| Type | To |
|-|-|
| one word or more | lay them, with any capitals and punctuation |
| nothing, or `/pass` | let the partner lay the next word |
| `/hint` | see the words that it would lay, and where they lead |
| `/finish` | let it lay the rest of the line |
| `/undo` | put the latest word back on the heap, whoever laid it |
| `/mood`, `/mood NAME` | list the moods, or choose one: plain, tender, dark, merry, wild or dreamy |
| `/poem`, `/help`, `/quit` | read the poem, list the commands, or read the poem and leave |

The partner knows about 7,800 English words and inflections, from the lists in words/. You may lay
words that it doesn't know. Nothing is saved.

## What's proved
- Every line of the poem has exactly the original's letters a to z, each as many times.
- Every letter of the original is either in the heap or in the line being laid. Words are accepted
  exactly when the heap has their letters, and a refusal leaves the poem as it was.
- When the partner judges that a heap can be finished, it holds a finish with exactly those letters.
- When it judges a heap to be a dead end, no list of its words has those letters. So a search that's
  cut short can't be reported as a dead end.

## What's only tested
- Taking accents off what you type, and printing the poem and the partner's judgments in words.
- That the partner does find finishes, and doesn't just say that it doesn't know. Its search is
  compared with a slow model. Its finishes are made of words that it knows.
- That after "This line can be finished", its next word keeps a finish open and `/finish` lays one.
- Which word `/undo` takes back, and the partner's taste: grammar, moods and warnings.
