noun: amulet aura aurora beam breeze castle chalice charm cherub chime cloud comet crescent crown
noun: crystal dawn dragon dream dreamer echo/echoes eclipse elf/elves elixir ember enigma eon
noun: evening fable fairy fountain galaxy gem giant gleam glimmer glint glyph gnome god grail grotto
noun: halo harp heaven horizon hush idol idyll jewel lagoon legend lotus lute lyre mage marvel maze
noun: melody memory mermaid meteor mirage mirror moon moonbeam muse mystery myth nebula nova nymph
noun: oasis/oases omen opal oracle orb orbit phantom pixie planet poem poet pool prism psalm quest
noun: rainbow ray realm reverie ripple rune sage sail sapphire scroll secret seer seraph shadow
noun: siren sky sleeper spark spell sphere sphinx spire spirit sprite star sun sunrise sunset swan
noun: sylph talisman topaz trance unicorn veil vigil vision voyage wand whisper willow wish wisp
noun: wizard wonder zenith zephyr zodiac

mass: alchemy amber autumn awe calm dawn dew distance dusk eternity ether fancy fog glitter gold
mass: haze heaven hush incense infinity ivory jade light lore magic midnight mist moonlight myrrh
mass: onyx opal poetry silence silver sleep slumber space stardust starlight stillness twilight
mass: vapor wonder

adjective: airy ancient astral azure cosmic deep dewy distant divine dreamy drowsy dusky eerie elfin
adjective: elvish endless eternal ethereal fabled faint fey filmy gauzy gilded golden hazy holy
adjective: hushed lazy lilac lucid lunar magic milky misty moonlit mystic mythic pearly purple
adjective: remote sacred secret serene shadowy silken silver silvery sleepy slow solar starlit
adjective: starry stellar strange timeless unknown unreal vague violet weightless wispy wistful
adjective: woven

verb: chant dissolve echo melt sail sway unfold wake/woke weave/wove

transitive: charm conjure enchant imagine inspire light/lit lull recall reveal summon veil

intransitive: doze dream drift ebb fade flicker float flow gaze gleam glide glimmer glint glisten
intransitive: glitter glow hover linger loll muse nap orbit pray ripple shimmer shine/shone sigh
intransitive: sleep/slept slide/slid slip slumber sparkle swirl swoon twinkle vanish waft wander
intransitive: wane wish wonder yawn

adverb: adrift aloft asleep faintly forever idly lazily silently yonder
