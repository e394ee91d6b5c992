determiner: the my your his her its our their no thy some any
determiner one: a an each every this that one another
determiner many: these those all both few many two three four five six seven eight nine ten twelve
subject one: he she it someone nobody nothing everyone something
subject many: we they you ye
subject speaker: I
object: me him her it us them you thee myself itself someone nobody nothing everyone something
have: have
has: has hath
had: had
be one: is was
be many: are were
be speaker: am was
modal: can may must will shall could would should might cannot
preposition: of in on at to by for from with into onto upon over under above below across after
preposition: against along amid among around atop before behind beneath beside between beyond
preposition: inside like near off past through toward until unto up down via within without about
conjunction: and but or yet so as if when while where till though because since unless then
interjection: O oh ah lo yes hey
adverb: again ago alone aloud also always anew apart aside away back down early even ever far
adverb: fast forth here home indeed instead just late later long never now often once only out
adverb: soon still there thus today together tonight too twice up well ahead abroad ashore afar
adverb: almost already anyway daily nightly slowly quickly simply truly surely nearly rarely
adverb: newly easily openly plainly neatly firmly badly outside indoors onward upward somehow

noun: ace acre act age agent aid aim aisle altar angle ankle answer ant ape apron arc arch area
noun: arena arm art artist atlas atom attic aunt author axe axis/axes badge bag bale ball band bank
noun: bar barn barrel base basin basket bat bath bay bead beam bean beard bed beet beggar bell belt
noun: bench bid bin bit blanket block board boat body bolt bonnet book boot border bottle bottom
noun: bowl box boy brain brick bridge bridle brother brush bucket bud bug bundle bus bush button cab
noun: cabin cable camp can canal cane canoe cap cape car card carpet cart case cat cause cell cellar
noun: cent center chair chance chapel chapter chart chest chin chord circle city class clerk cloak
noun: clock cloth club clue coach coat code coin collar color comb cone copy cord cork corner cot
noun: country course court cousin cow crate crew crop crowd cube cue cup curtain curve dam date day
noun: dealer deck deed degree den dent desk detail dial diary diet dime diner dinner dish doctor dog
noun: dome door dose dot dozen dress drill duty ear edge editor egg ego elbow elder empire end
noun: engine entry envelope era errand estate event exit eye face fact fan fare farm farmer feat fee
noun: fence field fig figure file film fin finger flag flask floor fold foot/feet fork form frame
noun: fruit gap gate gear gene genre girl giver glass glove goal gown grain grid grocer group guard
noun: guest guide habit hair hall hammer handle hat head heel hen herd hero/heroes hinge hint hip
noun: hole hook hose host hotel hour house hub hut icon idea image inch inlet inn ion iota item
noun: jacket jar jaw jet job joint judge jug key kid kiln king kit kitchen knee knot lab lad ladder
noun: ladle lady lamp land lane lantern lap latch law lawn layer leader leg lemon lens lesson letter
noun: level lever liar lid life/lives limb lime limit line link list load loaf/loaves lock loft log
noun: loom lord lot machine maid maker man/men manner manor map mark market mason master mat match
noun: mate meal medal member menu mesh metal meter method mile mill mind miner minute mitten mode
noun: model moment monk month morning mosaic motion motor mouth mug mule nail name nation neck
noun: needle nerve net niece node noise noon nose note notion noun novel number nun nurse nut oar
noun: oat oath object ode office onion opera orator order organ oven owner ox/oxen pace pack pad
noun: page pail painter pair palace pan pane panel paper parcel parent park part path pattern pause
noun: pea pedal peer peg pen pencil period person/people phrase picture piece pier pile pillar pilot
noun: pin pint pipe pit place plan plane plant plate plot pocket pod point pole porch port post pot
noun: potter price priest prince print problem pupil purse queen question quota race rack radio rag
noun: rail rat rate ration reader reason recipe record region relic rent rib rider rim rite road
noun: robe rod role roof room rope route row rug rule ruler rung sack saddle sailor saint salon
noun: sample saucer scale scene school score screen seam seat section senator sense sentence sermon
noun: servant set shape shard shawl shed sheet shelf/shelves ship shirt shoe shop shutter side sign
noun: signal silo singer sir sister site size skin skirt slate sleeve slice slope slot sock sofa
noun: soldier son sonnet sort sound source spade speech spine spoon spot square stable stage stain
noun: stair stamp stanza state station statue steed stem step stick stitch stool store story stove
noun: strand stranger street string stripe student style subject suit suitor system table tablet
noun: tail tailor tale tank tap tape task tax taxi teacher team teller temple tenant tenor tent term
noun: test text theme thing thread throne thumb ticket tie tier tile time tin tip title toe toll ton
noun: tone tool tooth/teeth top tour towel tower town trace track trade train trait tray trial tribe
noun: trio trip truck trunk tub tube turn tutor type uncle unit urn usher van vase vat vein verb
noun: verse vessel vest view village visitor voice vote wagon waist waiter wall wallet way web week
noun: wheel window wire woman/women word work world writer yard year yolk zone

mass: air art brass bread cash chalk clay cloth coal coffee copper corn cotton data earth east flour
mass: food fuel fur gas glass glue hair hay health heat history ink iron labor land lead leather
mass: life linen lint luck lunch matter meat metal milk money nature news north oil order ore paint
mass: paper pepper power reason rice rubber rye salt sand science sense skill soap soil soup south
mass: speech steam steel stone tar tea time tin toil truth twine water wax wealth west wheat wood
mass: wool work worth yarn youth zinc

plural: cattle clothes folk

adjective: able alert alien antique apt ardent bad bare basic best better big blank blue brief broad
adjective: brown busy cheap chief civil clean clear close common cool daily damp dense direct dry
adjective: due dull eager early easy elder entire equal even exact extra fair false far fast fat
adjective: final fine firm first fit flat formal frank fresh full good grand great hard heavy hidden
adjective: high honest hot huge human idle inert inner intent large last late latent lean learned
adjective: level light linear literal little local long loose loud low main major mere minor modern
adjective: moral more narrow native near neat neutral new next nice noble normal odd old older
adjective: oldest open ornate other outer oval past patient plain polite poor prime proper proud
adjective: public quick rare raw ready real recent red rich right ripe round royal rural same sane
adjective: second senior sheer short silent simple single slim slow small smart sober sole solid
adjective: spare square stale steady stern stiff still stout strict sure tall tame tan tart terse
adjective: thick thin third tidy tight tiny tired total trim true unsaid unseen untold upper usual
adjective: vain vast wet white whole wide wise worn wrong yellow young

verb: add alter answer ask attend bake begin/began/beginning bend/bent bet/bet boil borrow
verb: build/built buy/bought call change choose/chose clean close cook count cross cut/cut
verb: deal/dealt decide dig/dug dine draw/drew dress drink/drank drive/drove drop dry earn eat/ate
verb: edit end enter explain feed/fed feel/felt fill finish fit fold follow gain gather give/gave
verb: guess hang/hung hear/heard heed help hit/hit join knit know/knew lead/led learn leave/left
verb: lend/lent lift load meet/met mind mix move note notice obey open order pack paint pass
verb: pay/paid pick plan pour press print pull push reach read/read recite relate remember repeat
verb: reply return ride/rode rinse roll rule sell/sold serve settle sew shift show shut/shut sign
verb: sort speak/spoke spell spin/spun start steer stir stitch stop study teach/taught tell/told
verb: test think/thought tie tilt tip trade train travel try turn type unite untie visit vote walk
verb: wash watch weigh win/won write/wrote

transitive: accept admit/admitted/admitting aid allow await bear/bore bring/brought carry
transitive: catch/caught cause cover create do/did find/found fix form get/got hand hire hold/held
transitive: insert invent invite keep/kept lay/laid let/let like make/made mark mean/meant name need
transitive: obtain offer own place put/put raise rent retain rub save say/said see/saw seek/sought
transitive: send/sent set/set shape spend/spent store take/took tap trace treat use utter want
transitive: wear/wore wipe wrap

intransitive: act agree appear arise/arose arrive come/came depart err exist go/went happen
intransitive: kneel/knelt knock last lean lie/lay listen live look nod pause remain reside retire
intransitive: rise/rose sit/sat stand/stood stare stay step talk toil wait work
