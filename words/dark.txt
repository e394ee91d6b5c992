noun: abyss ash bane blade blight blow bomb bone brute burden cage chain cinder coffin corpse crime
noun: crook cross crow crypt curse cyst dagger debt demon devil dirge doubt dungeon elegy enemy
noun: error exile fault fear fever fiend foe fraud fright funeral gash ghost ghoul gibbet grave
noun: grudge gun hag hangman/hangmen hearse hex hoax jail jinx killer knife/knives liar lie loss maw
noun: monster morgue moth mourner night noose ogre omen orphan pang pit plague poison prison pyre
noun: rat raven regret robber rogue ruin scab scar scream scythe shade shadow shock shriek shroud
noun: sin sinner skull slave slum smear snare sore sorrow specter spider stench sword tear terror
noun: thief/thieves thorn threat thug tomb traitor trap troll tyrant vampire vice victim villain
noun: viper void vulture war whip widow witch woe worm wound wraith wreck wretch zombie

mass: agony anger anguish ash bile blame blood chill cold darkness death debt decay despair dirt
mass: doom doubt dread dust envy evil famine fate fear filth gloom gore greed grief grime guilt harm
mass: hate hatred havoc hell horror hunger ire lust malice misery mold murder murk need pain panic
mass: pox remorse rot ruin rust scorn scum shame sin slime sloth smoke soot sorrow spite strife
mass: terror treason venom want war winter woe wrath

adjective: angry ashen awful beaten bitter black bleak blind broken cold cruel cursed dank dark dead
adjective: deadly deaf dim dire dirty dismal dour drab dreary dumb empty evil fallen fatal forgotten
adjective: forlorn forsaken foul frail gaunt ghastly ghostly gloomy glum gory gray grim grisly
adjective: guilty harsh hollow ill jealous joyless lame lone lonely lost lurid macabre mangy mean
adjective: morbid morose mortal murky mute nasty numb pale rank rotten sad savage shaken sick sickly
adjective: sinful sinister slain somber sore sorry sour stark stolen sullen sunken torn toxic tragic
adjective: ugly undone unholy vile wan weak weary wicked woeful worse worst

verb: bleed/bled break/broke burn cheat choke crack crumble crush doubt drown fear
verb: forget/forgot/forgetting hide/hid hurt/hurt kill lament lose/lost mourn rot shatter
verb: shrink/shrank sink/sank smash smother snarl starve steal/stole sting/stung tear/tore wither

transitive: abhor/abhorred/abhorring
transitive: betray blame bury curse damn deny desert destroy detest doom dread envy erase flog
transitive: harm hate haunt jilt loathe maim mangle mar maul regret/regretted/regretting resent rue
transitive: ruin scar scorn sever shame slash slay/slew smite/smote spurn stab stain strangle taint
transitive: torment trap whip wound wreck wrong

intransitive: ache brood cower creep/crept cringe cry decay die droop fail fall/fell flinch fume
intransitive: grieve groan languish limp loom lurk moan mope perish rot rust scowl scream shiver
intransitive: shriek shudder sin skulk sneer sob suffer tremble wail weep/wept whimper whine wilt
intransitive: wince writhe

adverb: afraid coldly darkly grimly nevermore sadly

interjection: alas
