determiner: the my your his her its our their no thy some any
determiner one: a an each every this that one another
determiner many: these those all both few many two three four five six seven eight nine ten twelve
subject one: he she it someone nobody nothing everyone something
subject many: we they you ye
subject speaker: I
object: me him her it us them you thee myself itself someone nobody nothing everyone something
have: have
has: has hath
had: had
be one: is was
be many: are were
be speaker: am was
modal: can may must will shall could would should might cannot
preposition: of in on at to by for from with into onto upon over under above below across after
preposition: against along amid among around atop before behind beneath beside between beyond
preposition: inside like near off past through toward until unto up down via within without about
conjunction: and but or yet so as if when while where till though because since unless then
interjection: O oh ah lo yes hey
adverb: again ago alone aloud also always anew apart aside away back down early even ever far
adverb: fast forth here home indeed instead just late later long never now often once only out
adverb: soon still there thus today together tonight too twice up well ahead abroad ashore afar
adverb: almost already anyway daily nightly slowly quickly simply truly surely nearly rarely
adverb: newly easily openly plainly neatly firmly badly outside indoors onward upward somehow
