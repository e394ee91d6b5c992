noun: angel aster baby balm beau blossom bride bud bunny candle cheek child/children chum cottage
noun: cradle cub cushion daisy darling daughter dear dimple doe dove duckling embrace ewe family
noun: father fawn feather fold friend garden gift hand harbor haven heart hearth home honeybee hug
noun: husband hymn infant iris keepsake kid kiss kitten lamb lamp lass lilac lily lip locket lover
noun: lullaby mama mother mum nanny neighbor nest nook orchard palm pansy papa peach pear pearl
noun: peony pet petal pillow poppy posy promise quilt ribbon ring robin rose shelter shoulder
noun: sibling sigh smile sonny soul sparrow spouse sweetheart touch treasure tulip twin valentine
noun: violet vow wife/wives wren

mass: affection amity ardor beauty bliss care charity comfort cream desire devotion ease faith
mass: fleece friendship grace health honey hope joy kin kindness kinship lace love mercy milk
mass: patience peace pity praise rest romance satin silk solace tenderness trust velvet warmth

adjective: beloved calm comely cozy cute dainty dear dearer dearest delicate devoted downy fair
adjective: faithful fluffy fond gentle glad humble kind kindly kindred lovely loving loyal meek
adjective: mellow mild modest nearer pink precious pretty pure quiet rosy safe shy silky sincere
adjective: smitten snug soft sweet tame tender warm

verb: cuddle forgive/forgave heal hug kiss love marry mend nurse share touch trust warm wed/wed
verb: whisper woo

transitive: admire adore befriend bless caress cherish comfort console cradle ease embrace enfold
transitive: esteem greet guard hush miss nourish nurture pamper pat please praise protect rescue
transitive: restore shelter soothe stroke tend thank treasure tuck

intransitive: belong bloom blush care cling/clung coo dote hope murmur nestle purr rest sigh smile
intransitive: yearn

adverb: closer dearly fondly gently kindly shyly softly sweetly tenderly warmly
