noun: aura aurora castle charm chime cloud comet crescent crown crystal dawn dragon dream dreamer
noun: echo/echoes elf/elves ember evening fable fairy fountain galaxy gem giant gleam glimmer god
noun: halo harp heaven horizon idol jewel lagoon legend lotus lute lyre marvel maze melody memory
noun: mermaid meteor mirage mirror moon muse mystery myth nebula nymph oasis/oases opal oracle orb
noun: orbit phantom planet poem poet pool prism quest rainbow ray realm reverie ripple rune sail
noun: secret siren sky sleeper spell sphinx spire spirit sprite star sun sunrise sunset swan trance
noun: unicorn veil vision voyage wand willow wish wisp wizard wonder

mass: amber autumn awe dawn dew distance dusk eternity ether fog glitter gold haze incense ivory
mass: jade light lore magic midnight mist moonlight poetry silence silver sleep slumber space
mass: starlight twilight vapor wonder

adjective: airy ancient astral azure cosmic deep distant divine dreamy drowsy eerie endless eternal
adjective: ethereal faint golden hazy holy hushed lazy lucid lunar magic misty moonlit mystic purple
adjective: remote sacred secret serene silken silver sleepy solar starlit starry strange timeless
adjective: unreal vague violet

verb: chant dissolve echo melt sail sway unfold wake/woke weave/wove

transitive: charm conjure enchant imagine inspire light/lit lull recall reveal summon veil

intransitive: doze dream drift ebb fade flicker float flow gaze gleam glide glisten glow hover
intransitive: linger muse nap pray ripple shimmer shine/shone sleep/slept slide/slid slip sparkle
intransitive: swirl twinkle vanish wander wane wish wonder yawn

adverb: adrift aloft asleep faintly forever idly lazily silently yonder
