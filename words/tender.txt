noun: angel aster baby balm blossom bride candle cheek child/children cottage cradle cushion daisy
noun: darling daughter dear dimple doe dove embrace ewe family father fawn feather friend garden
noun: gift hand harbor haven heart hearth home honeybee hug husband infant iris kiss kitten lamb
noun: lilac lily lip locket lover lullaby mama mother neighbor nest nook orchard palm papa peach
noun: pear pearl pet petal pillow posy promise quilt ribbon ring robin rose shelter shoulder sigh
noun: smile soul sparrow spouse sweetheart touch treasure tulip twin valentine violet vow wife/wives
noun: wren

mass: amity ardor beauty care charity comfort cream desire devotion ease faith fleece grace honey
mass: hope kindness lace love mercy patience peace pity praise rest romance satin silk solace
mass: tenderness trust velvet warmth

adjective: beloved calm cozy dainty dear dearer dearest delicate devoted downy faithful fond gentle
adjective: glad humble kind kindly lovely loyal meek mellow mild modest nearer pink precious pretty
adjective: pure quiet rosy safe shy sincere smitten snug soft sweet tender warm

verb: cuddle forgive/forgave heal hug kiss love marry mend nurse share touch trust warm wed/wed
verb: whisper woo

transitive: admire adore bless caress cherish comfort console cradle ease embrace enfold esteem
transitive: greet guard miss pat please protect rescue restore shelter soothe stroke tend thank
transitive: treasure tuck

intransitive: belong bloom blush care cling/clung coo dote hope murmur nestle purr rest sigh smile
intransitive: yearn

adverb: closer dearly fondly gently kindly shyly softly sweetly tenderly warmly
