noun: acorn adder alder animal antler badger bear beast bee beetle bird boar bog bough bramble
noun: branch briar brook canyon cave cedar claw cliff coast cobra crab crag crane creek cub dale
noun: deer/deer delta desert dune eagle eel elk elm falcon fang fern fir fire fish/fish flame flea
noun: flock flood flower fly forest fox frog gale glen gorge grove gull gust hare hawk heath hedge
noun: heron hill hive hog hoof/hooves hornet horse hound hunter island isle jackal jay jungle lake
noun: leaf/leaves lion lizard lynx maple mare marsh meadow mole moor mountain mouse/mice nettle newt
noun: oak ocean otter owl panther paw peak pine pirate pond quail rabbit ram reed reef ridge river
noun: rock root salmon/salmon sea seal seed serpent shark shore snail snake spark stag stone storm
noun: stream swamp tempest tern thicket thistle tide tiger toad torrent trail tree trout/trout twig
noun: vale valley vine volcano/volcanoes wasp wave weed whale wind wing wolf/wolves yak yew zebra

mass: bark clover fire flint foam freedom frost fury granite grass hail heather ice ivy lava
mass: lightning moss mud peat prey quartz rage rain sap sleet snow spray spring surf thunder timber
mass: weather wind

adjective: bold brave burly feral fierce fiery free green hardy hungry icy keen lush mad mighty
adjective: muddy naked rapid restless rocky rough rude rugged salty savage sharp steep stormy strong
adjective: swift tawny tough untamed wild windy woolly

verb: beat/beat bite/bit blow/blew burst/burst charge climb crash dare fight/fought flee/fled
verb: fly/flew grow/grew hunt kick race rattle rip run/ran scatter shake/shook shout snap
verb: split/split strike/struck sweep/swept swim/swam swing/swung throw/threw

transitive: chase claw defy devour fling/flung gnaw grab grip hurl lash raid seize sow stalk tame

intransitive: bark blaze bolt crawl dart dash dive erupt gallop graze growl hiss howl leap plunge
intransitive: pounce prowl rage rain rear roam roar rush snarl soar sprint stray surge swarm thunder
intransitive: yell

adverb: alive boldly freely madly wildly
