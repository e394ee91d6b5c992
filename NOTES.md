# Notes

## Open questions
- **What is a letter?** SPEC.md doesn't say. Here it's a to z, in either case. Accents come off, so
  "Zoë" gives z, o and e. A letter with no such spelling, such as я, is refused and never dropped.
- **What is a word?** SPEC.md names no dictionary. The partner has its own English vocabulary, but
  the player may lay anything that the heap can spell, since names and rare words are half the fun.
  So when the partner sees no finish, it speaks only of the words that it knows.

## Rules that must always hold
1. Every finished line uses exactly the letters of my original, each as many times.
2. No letter is lost or invented while we play. A move that's refused changes nothing.
3. When the partner says that the line can be finished, it has a finish, and will lay it if I ask.
4. When its search is cut short, the partner says that it doesn't know. It never calls a line
   hopeless that its own words could finish.
5. The partner never spoils a line: if it knows of a finish, the word that it lays keeps one open.
