determiner: the my your his her its our their no thy some any
determiner one: a an each every this that one another
determiner many: these those all both few many two three four five six seven eight nine ten twelve
subject one: he she it someone nobody nothing everyone something
subject many: we they you ye
subject speaker: I
object: me him her it us them you thee myself itself someone nobody nothing everyone something
have: have
has: has hath
had: had
be one: is was
be many: are were
be speaker: am was
modal: can may must will shall could would should might cannot
preposition: of in on at to by for from with into onto upon over under above below across after
preposition: against along amid among around atop before behind beneath beside between beyond inside
preposition: like near off past through toward until unto up down via within without about
conjunction: and as because but for if nor or since so then though till unless when whence where
conjunction: while yet
interjection: O ah behold eh hark hey hi hm hmm huh hush lo oh oho ooh ow shh ugh um yes

adverb: abroad afar afoot again ago ahead almost alone aloud already also always amiss anew anyway
adverb: apart ashore aside away awry back badly barely briskly calmly coyly daily deeply dimly down
adverb: downhill dryly duly early easily even ever fairly far fast firmly forth freshly fully hardly
adverb: hence here highly hither home homeward hotly indeed indoors instead inward just justly
adverb: keenly late lately later lightly long loudly lowly meekly mildly nearly neatly never newly
adverb: nicely nigh nightly nobly north now oddly off often once only onward openly out outside
adverb: plainly poorly proudly quickly quietly rarely richly rudely safely seldom sharply simply
adverb: slowly slyly somehow soon south still surely swiftly there thinly thrice thus today together
adverb: tonight too truly twice up uphill upward vainly well wisely wryly yearly

noun: ace acre act ad age agent aid aim aisle alarm album alley altar angle ankle answer ant ape
noun: apron arc arch area arena arm arrow art artist atlas atom attic aunt author axe axis/axes axle
noun: babe back badge bag bale ball ban band bank bar barn baron barrel base basin basket bat bath
noun: bay bead beak beam bean beard bed beet beggar bell belly belt bench bib bid bike bill bin
noun: birth bit blanket blob block blot blouse board boat body bolt bond bonnet book boot border
noun: boss bottle bottom bow bowl box boy brain brand brick bridge bridle brim broom brother brow
noun: brush bucket buckle bud bug bulb bulk bull bump bunch bundle bunk bus bush button buyer cab
noun: cabin cable cadet cafe calf/calves call camel camera camp can canal cane canoe cap cape
noun: captain car card carpet cart case cask cast cat cause cell cellar cent center chair chance
noun: chap chapel chapter chart check chef chest chick chief chin chip choice chord chore chunk
noun: church circle city clam clamp clan clasp class cleft clerk client clip cloak clock clod clot
noun: cloth club clue coach coat cob cod code coil coin collar color colt column comb cone cook coop
noun: cop copy cord core cork corner cot couch cough country course court cousin cover cow craft
noun: crate crew crib crop crowd crumb crust cube cue cuff cult cup curb curl curtain curve cycle
noun: dad dam dash date day deal dealer deck deed degree den dent depth desk detail dial diary diet
noun: dime diner dinner dish ditch dock doctor dog dome door dose dot dozen draft drain drawer dress
noun: drill drink driver drop drug duct duke duty dye ear earl edge editor effort egg ego elbow
noun: elder empire end engine entry envelope era errand estate event exit eye face fact fad fan fang
noun: fare farm farmer feat fee fence fib field fig figure file film fin finger fist fix flag flake
noun: flap flash flask flaw fleck fleet flight floor fold foot/feet fork form fort fowl fox frame
noun: frill front fruit fund gang gap gate gavel gear gene genre girl giver glance glass globe glove
noun: goal gown grain gram graph grid grill grip grocer groom ground group growth guard guest guide
noun: gulf gum gut guy gym habit hair hall hammer hand handle hat hatch haul head heap heel height
noun: helm helmet hem hen herb herd hero/heroes hike hilt hinge hint hip hitch hoe hole hood hook
noun: hoop hose host hotel hour house hub hull hump hunch husk hut hymn icon idea image inch
noun: index/indexes inlet inn ion iota item jab jack jacket jar jaw jeep jet jinx job joint jolt jot
noun: journal journey judge jug jury keel keg kettle key kick kid kiln kilt kind king kit kitchen
noun: knack knee knight knob knot lab lad ladder ladle lady lamp land lane lantern lap lash latch
noun: law lawn layer leader lease ledge leg lemon length lens lesson letter level lever liar lid
noun: life/lives lift limb lime limit line link list load loaf/loaves lobby lobe lock lodge loft log
noun: look loom loop lord lot lump lung machine maid maker mall man/men manner manor map mark market
noun: mask mason mast master mat match mate mayor meal medal member menu mesh metal meter method
noun: middle mile mill mind miner mint minute mitten mob mode model mold mom moment monk month mood
noun: mop morning mosaic motion motor mound mount mouth movie mug mule nail name nap napkin nation
noun: neck needle nerve net niche niece node noise noon nose notch note notion noun novel number nun
noun: nurse nut oaf oar oat oath object ode odor office onion opera orator order organ ounce outlaw
noun: oven owner ox/oxen pace pack pact pad paddle page pail painter pair palace pan pane panel
noun: paper parcel parent park part patch path pattern pause pea peak peck pedal peer peg pelt pen
noun: pencil perch period person/people pew phase phone photo phrase picture piece pier pile pillar
noun: pilot pin pint pipe pit pitch place plan plane plank plant plate play plea plot plow plug
noun: plume pocket pod point pole poll porch port porter pose post pot potter pouch pound price
noun: priest prince print problem prop prow pulse pump punch pupil purse quart queen question quill
noun: quirk quota quote race rack radio raft rag rail rake ramp ranch range rank rat rate ration
noun: razor reader reason recipe record region relic rent rest rhythm rib rider rift rim rind ring
noun: risk rite rival road robe rod role roll roof room roost rope route rover row rug rule ruler
noun: rung rut sack saddle saga sailor saint salon sample sash sauce saucer saw scale scarf/scarves
noun: scene scheme school scoop score scout scrap screen screw script scroll seam seat sect section
noun: senator sense sentence sermon servant set shack shaft shape shard share shawl sheaf/sheaves
noun: shed sheep/sheep sheet shelf/shelves shell shield shift ship shirt shoe shop shot shovel show
noun: shrine shrub shutter side sight sign signal silk silo singer sink sir sister site size sketch
noun: ski skiff skin skirt slab slat slate sled sleeve slice sling slip slit slope slot slug smith
noun: snack snob snout sock sofa soldier son sonnet sort sound source spade span spear speck speech
noun: sphere spike spine spool spoon spot sprig spur spy squad square stable stack staff stage stain
noun: stair stake stalk stall stamp stand stanza start state station statue steed stem step stew
noun: stick sting stitch stock stool stop store story stove strand stranger strap straw streak
noun: street string strip stripe stub student stump style subject suit suitor sum swamp switch
noun: symbol system tab table tablet tack tag tail tailor tale talk tank tap tape task tassel tax
noun: taxi teacher team teller temple tenant tenor tent term test text theme thigh thing thought
noun: thread throat throne throng thud thumb ticket tie tier tile time tin tint tip title toe toll
noun: tomb ton tone tool tooth/teeth top tot touch tour towel tower town trace track tract trade
noun: train trait tramp tray trench trial tribe trio trip troop trough trowel truck trunk tub tube
noun: tuft tunic tunnel turn turnip tusk tutor twist type uncle unit urn use usher valve van vase
noun: vat vault vein verb verse vessel vest view village visitor voice vote vow wage wagon waist
noun: waiter walk wall wallet ward watch way web wedge week weight well wharf/wharves wheel whim
noun: whip whisk wick width wig will window wire woman/women word work world wreath wrist writer
noun: yacht yard year yoke yolk zero zipper zone

mass: acid air art bacon barley beef brass bread cash chalk chaos clay cloth coal coffee copper cork
mass: corn cotton data dough earth east felt flax flesh flour fluff food froth fruit fuel fur gas
mass: glass glory glue gravel gravy grease grit ground hair hay health heat help hemp history honor
mass: ink iron justice kelp knowledge labor land law lead leather liberty life linen lint logic luck
mass: lumber lunch malt math matter meat metal milk mint mold money nature news north oil order ore
mass: oxygen paint paper pepper plastic plenty pork power pride proof quiet reason rhythm rice room
mass: rubber rye safety sage salt sand sauce science sense sight skill slate smog soap soil sound
mass: soup south speech speed sport starch steam steel stock stone straw strength stuff style sweat
mass: syrup talk tar taste tea thirst thought thrift thyme time tin tobacco toil trade traffic trash
mass: trouble truth turf twine value virtue water wax wealth west wheat wisdom wood wool work worth
mass: yarn yeast youth zinc

plural: cattle clothes folk goods jeans pants thanks

adjective: able acute aged ajar alert alien ample antique apt ardent arid avid aware bad bald bare
adjective: basic best better big bland blank blond blue blunt bony born brief broad brown bulky busy
adjective: cheap chic chief chilly chosen civil classic clean clear close coarse common cool coy
adjective: crooked crude curly curt cute daily damp dense direct drawn dry due dull dusty eager
adjective: early earthy easy elder elderly entire epic equal even exact extra fair false famous far
adjective: fast fat fickle final fine firm first fit flat flimsy foggy foreign formal frank fresh
adjective: frozen full furry fussy fuzzy given glassy glib good grand grassy great grown hairy handy
adjective: hard hasty healthy heavy hidden high higher hoarse homely honest hot huge human humid
adjective: ideal idle inert inky inner intent itchy jumpy junior known lanky large larger last late
adjective: latent leafy lean learned legal lesser level light limp linear literal little local lofty
adjective: long longer loose loud low lower lowly lumpy main major manly mere milky minor modern
adjective: moist moody moral more mossy mown musty naive narrow native near neat neutral new newer
adjective: next nice noble normal nosy oaken odd oily old older oldest opaque open ornate other
adjective: outer oval past patient perfect pert petty pious plain polite poor posh prim prime proper
adjective: proud public puffy quaint quick rainy rare rash raw ready real recent red rich right
adjective: rigid ripe risky roomy round royal ruddy rural rustic rusty same sandy sane scant second
adjective: senior sewn shabby shaky shallow sharp sheer shiny shorn short showy shrill silent simple
adjective: single skinny slack sleek slender slick slight slim slimy slow small smart smoky smooth
adjective: smug snowy soapy sober soggy sole solid sooty sound sown spare spicy spoken square stale
adjective: steady steely stern sticky stiff still stony stormy stout strict sturdy subtle sulky sure
adjective: sworn taken tall tame tan tart tense terse thick thin third thirsty thorny tidy tight
adjective: timid tinny tiny tired total trim true trusty twin unfair unkind unsaid unseen untold
adjective: unwise upper urban useful usual vain valid vast vital vivid vocal wary watery wavy waxy
adjective: wealthy wet white whole wide wily wiry wise wooden wordy worldly worn worthy written
adjective: wrong wry yellow young younger

verb: add aim alter answer ask attend bake bang bathe beg begin/began/beginning bend/bent bet/bet
verb: blend blink board bob boil borrow bow box brew brush build/built bump buy/bought call carve
verb: cast/cast change chew chip choose/chose chop clean clip close coil comb cook copy count crop
verb: cross curl cut/cut deal/dealt decide dig/dug dine dip dodge drag drain draw/drew dress drill
verb: drink/drank drip drive/drove drop dry dust dye earn eat/ate edit end enter explain feed/fed
verb: feel/felt fetch file fill finish fish fit flap flash flip fold follow fry gain gather
verb: give/gave grill grind/ground guess hang/hung haul hear/heard heed help hike hit/hit hitch hook
verb: jab jam join jolt knead knit know/knew land lead/led learn leave/left lend/lent lick lift link
verb: load lock march mash match meet/met milk mind mix mop move mow nip note notice obey open order
verb: pace pack paint park pass pay/paid peck peel pick pin pinch pitch plan plant plow pluck point
verb: poke pose pour press print pull pump punch push quit/quit quote rake reach read/read recite
verb: relate remember repeat reply rest return ride/rode rinse rock roll row rub rule scan scrape
verb: scratch scrub sell/sold serve settle sew shave shift shop shove show shut/shut sign ski skim
verb: slam slap slice smell smoke snip soak sort sound speak/spoke spell spin/spun spit/spat splash
verb: spoil spread/spread squeeze stack stamp start steer stick/stuck stir stitch stop stretch strip
verb: study swallow swap switch teach/taught tell/told test think/thought tie tilt tip trade train
verb: travel try tug turn twist type unite untie visit vote wag wake/woke walk wash watch wave weigh
verb: whip win/won wind/wound wrestle write/wrote yield zip

transitive: accept admit/admitted/admitting aid allow avoid await ban bear/bore bind/bound block
transitive: bolt bring/brought cap carry catch/caught cause check claim coax cover create dab dare
transitive: do/did earn equal expect eye face fan feed/fed find/found fix flank fool form frame
transitive: get/got grant grasp hand hem hire hoist hold/held insert invent invite jot judge
transitive: keep/kept lace lack lay/laid let/let like lug lure make/made mark mask mean/meant mock
transitive: mold nab nag name need nudge obtain offer owe own pen pierce place prod prove put/put
transitive: quench raise reap rent retain rid/rid rig rob rouse rub save say/said seal see/saw
transitive: seek/sought send/sent set/set shape shed/shed shun snatch spare spend/spent spot spy
transitive: store sue suit tag take/took tap tax tempt thread tint tow trace treat trim urge use
transitive: utter vex want wear/wore wield wipe wrap yank yoke

intransitive: act agree appear arise/arose arrive bask blab brag burp camp come/came cope cough
intransitive: depart dwell/dwelt err exist fib fish fret frown fuss gasp glance go/went gulp happen
intransitive: hurry itch jog jut kneel/knelt knock lag last lean lie/lay listen live look nod pant
intransitive: pause peek peep peer plod pry remain reside retire rise/rose sag scoff shrug sit/sat
intransitive: sniff snort sprawl squat squint stand/stood stare stay step stink/stank stoop stroll
intransitive: sulk sweat talk thrive throb thud toil trek vie waddle wade wait wobble work zoom
