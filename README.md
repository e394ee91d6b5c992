# Mosaic of Broken Words

Smash a sentence into letters and rebuild it with a partner who watches the leftovers.
