noun: apple bagel balloon banana banjo banquet bash bean berry biscuit bongo bow bubble bugle bun
noun: cake candy carnival carol carrot cartoon cherry chimp clown comedy comic cone cookie cracker
noun: cupcake dance dancer ditty doll donkey drum duck dumpling fair feast fez/fezzes fiddle fiesta fig
noun: flute fool gag gala game giggle goat goose/geese grape grin guitar hippo hobby holiday horn
noun: imp jamboree jape jaunt jest jester jig joke juggler kazoo kite kiwi lark laugh lemon llama
noun: lollipop mango/mangoes melon monkey muffin noodle nugget olive orange pal pancake panda papaya parade
noun: parrot party peanut penguin piano pickle picnic pie pig piper pizza plum polka pony poodle
noun: potato/potatoes prank present prize prune pudding pumpkin pun pup puppet puppy puzzle quip
noun: quiz/quizzes raisin rascal rhyme riddle rumba salad samba scone snowman/snowmen song spree
noun: taco tango tart tavern toast toffee tomato/tomatoes toy treat trick trumpet tuba tune turkey
noun: waffle walnut waltz yam yarn zoo

mass: ale banter beer bliss broth butter cheer cheese cider cocoa delight fizz folly fudge fun gin
mass: ginger glee gravy ham humor jam jazz jelly joy juice laughter luck mirth mischief music
mass: nonsense pasta pep pop punch rum slapstick soda spice sport sugar summer sunshine taffy tinsel
mass: vim whimsy wine wit zest

adjective: agile bonny bouncy breezy bright brisk bubbly cheeky cheery chubby clever comic crisp
adjective: daft dandy dizzy droll elated fancy festive fizzy frisky funky funny giddy goofy happy
adjective: hearty jaunty jazzy jolly jovial juicy lively loopy lucky merry nimble nutty peppy perky
adjective: playful plump quirky ripe saucy silly sly snappy spry sunny tasty tipsy wacky witty zany
adjective: zesty zippy

verb: bounce cheer dance hum juggle munch nibble play pop ring/rang sing/sang sip skip spill tease
verb: tickle toast toss twirl whistle wiggle

transitive: amuse delight enjoy entertain relish taste trick

intransitive: banter beam bop buzz caper cavort chat chirp chortle chuckle clap clown cluck feast
intransitive: fizz frisk frolic/frolicked/frolicking giggle grin hop jest jingle jive jog joke jump
intransitive: laugh moo prance quack quip rejoice revel romp scamper skate skip sneeze snore strut
intransitive: toot trot tumble waltz whirl whoop wink yodel

adverb: gaily gladly happily merrily

interjection: aha ha hello ho hooray hurrah whee wow yay yum
