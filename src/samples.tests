// What several modules' tests share.
import ./lexicon
import ./vocabulary { Vocabulary }

pub const built_in = Vocabulary.new(lexicon.words)
