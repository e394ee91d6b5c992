noun: apple balloon banjo banquet berry biscuit bubble bun cake candy carnival carol cherry clown
noun: comedy comic cookie dance dancer ditty doll donkey drum duck fair feast fiddle fiesta flute
noun: fool game giggle goat goose/geese grape grin hobby holiday horn imp jest jester jig joke
noun: juggler kazoo kite lark laugh melon monkey muffin noodle olive orange pal pancake parade
noun: parrot party piano pickle picnic pie pig piper plum pony potato/potatoes prank present prize
noun: pudding pun pup puppet puppy puzzle quip quiz/quizzes raisin rascal rhyme riddle scone song tart
noun: tavern toast tomato/tomatoes toy treat trick trumpet tuba tune waltz yam zoo

mass: ale beer bliss butter cheer cheese cider cocoa delight fizz fun gin ginger glee ham humor jam
mass: jazz jelly joy juice laughter mirth mischief music nonsense pasta rum soda spice sport sugar
mass: summer sunshine tinsel wine wit zest

adjective: agile bonny bright brisk cheery clever comic crisp daft dizzy droll elated fancy festive
adjective: fizzy funny giddy happy hearty jaunty jolly juicy lively lucky merry nimble nutty perky
adjective: playful plump quirky silly sly spry sunny tasty tipsy witty zany

verb: bounce cheer dance hum juggle munch nibble play pop ring/rang sing/sang sip skip spill tease
verb: tickle toast toss twirl whistle wiggle

transitive: amuse delight enjoy entertain relish taste trick

intransitive: beam buzz chat chuckle clap feast frolic/frolicked/frolicking giggle grin hop jest jingle jog joke jump
intransitive: laugh prance quack rejoice revel romp skate sneeze snore strut trot tumble waltz wink
intransitive: yodel

adverb: gaily gladly happily merrily

interjection: aha ha hello ho hooray wow
