noun: ash bane blade bone cage chain cinder coffin corpse crime crow crypt curse dagger debt demon
noun: devil dirge dungeon elegy enemy error exile fault fear fiend foe funeral ghost ghoul grave gun
noun: hearse hex jail knife/knives lie loss monster moth mourner night noose omen orphan pang plague
noun: poison prison pyre raven regret ruin scar scream shade shadow shroud sin sinner skull slave
noun: snare sore sorrow spider sword tear terror thief/thieves thorn threat tomb traitor trap tyrant
noun: victim villain viper vulture war widow witch woe worm wound wraith wreck

mass: agony anger blame blood cold darkness death decay despair dirt doom dread dust envy evil
mass: famine fate fear gloom greed grief guilt harm hate hatred hell horror hunger ire malice misery
mass: murder pain remorse rot ruin rust scorn shame sin smoke soot sorrow spite strife terror
mass: treason venom war winter woe

adjective: ashen bitter black bleak blind broken cold cruel dark dead deadly deaf dim dire dirty dismal
adjective: dour drab dreary empty evil forlorn foul frail gaunt gray grim guilty harsh hollow ill
adjective: lame lone lonely lost mean morose mortal mute numb pale rotten sad sick sinister slain
adjective: somber sore sorry sour stark sullen torn toxic ugly undone vile wan weak weary wicked
adjective: worse worst

verb: bleed/bled break/broke burn choke crack crush drown fear forget/forgot/forgetting hide/hid
verb: hurt/hurt kill lament lose/lost mourn shatter sink/sank smash starve steal/stole sting/stung
verb: tear/tore wither

transitive: betray blame bury curse damn deny desert destroy detest doom dread erase harm hate haunt
transitive: mar regret/regretted/regretting resent rue ruin scar scorn sever slay/slew stab stain taint torment trap
transitive: wound

intransitive: ache creep/crept cry decay die fail fall/fell grieve groan limp loom lurk moan perish
intransitive: rot rust scream shiver sin sob suffer tremble wail weep/wept wilt

adverb: afraid coldly darkly grimly nevermore sadly

interjection: alas
