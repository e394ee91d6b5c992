noun: acorn adder alder animal antler badger bat bay bear beast bee beetle birch bird bison/bison
noun: bluff boar bog bough boulder bramble branch briar brook buck bull burrow cactus/cacti canyon
noun: carp cave cedar claw cliff coast cobra cove coyote crab crag crane creek cricket crow cub dale
noun: deer/deer delta desert doe dune eagle eel elk elm falcon fang fen fern finch fir fire
noun: fish/fish fjord flame flea flock flood flower fly foal forest fox frog gale gazelle geyser
noun: glacier glade glen gnat gnu gorge grove gulf gull gully gust hare hawk hazel heath hedge heron
noun: hill hive hog hoof/hooves hornet horse hound hunter hyena ibex ibis island isle jackal jaguar
noun: jay jungle knoll lair lake larch leaf/leaves leopard lion lizard loon lynx maple mare marsh
noun: meadow mink mole moor moose/moose mountain mouse/mice nettle newt oak ocean otter owl oyster
noun: panther paw peak pike pine pirate plain pond prairie puma quail rabbit ram reed reef
noun: reindeer/reindeer ridge rill river rock rook root rush salmon/salmon sea seal seed serpent
noun: shark shoal shore shrew shrimp/shrimp skunk slope snail snake snipe spark sparrow spruce
noun: squall squid squirrel stag stoat stone stork storm stream summit swamp swift tempest tern
noun: thicket thistle thrush tide tiger toad tor torrent trail tree trout/trout tundra turtle twig
noun: vale valley vine vixen volcano/volcanoes vole walrus wasp wave weasel weed whale wind wing
noun: wolf/wolves wood yak yew zebra

mass: bark brine brush clover drought fire flint foam freedom frost fury gorse granite grass hail
mass: heather holly ice ivy kelp lava lightning loam mire moss muck mud peat prey quartz rage rain
mass: rock sap scrub shale silt sleet slush snow spray spring surf thunder timber weather wilderness
mass: wind

adjective: blown bold brave burly bushy craggy feral fierce fiery free frosty green gusty hardy
adjective: hungry husky icy jagged keen lush lusty mad mighty muddy naked rapid raw restless rocky
adjective: rough rude rugged salty savage shaggy sharp steep stormy strong swift tawny thorny thrown
adjective: tough unruly untamed wild windy woolly

verb: beat/beat bite/bit blow/blew buck burst/burst charge climb crash dare dig/dug fight/fought
verb: flee/fled fly/flew grow/grew gulp hunt jolt kick lap maul race rattle rip run/ran scatter
verb: shake/shook shout snap split/split strike/struck sweep/swept swim/swam swing/swung thrash
verb: throw/threw thrust/thrust whirl

transitive: chase claw defy devour fling/flung gnaw grab grip hurl lash raid seize sow stalk tame

intransitive: bark bay bellow blaze bleat bolt caw churn crawl croak dart dash dive erupt flit
intransitive: flutter gallop graze growl grunt gush hiss hoot howl leap lope lunge neigh plunge
intransitive: pounce prowl quake rage rain rear roam roar rove rumble rush rustle screech
intransitive: slink/slunk snarl snort soar sprint sprout stray surge swarm swoop thunder yell yelp
intransitive: yip

adverb: alive boldly freely madly wildly
