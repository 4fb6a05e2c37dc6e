// When two names are the same name.

import unicode

// Whether the remote takes `b` and `B` for the same name. It keeps a name's spelling either way.
pub type Case =
  // Two names are the same only if their bytes are.
  | sensitive
  // Two names are the same if they're equal under Unicode's simple case folding.
  | ignored

// What all the spellings of a name have in common.
pub spec fn Case.key_of(self, name: [u8]) -> [u8] {
  match self {
    :sensitive => name
    :ignored => unicode.folded(name)
  }
}

pub spec fn Case.is_same_name(self, a: [u8], b: [u8]) -> Bool { @key_of(a) == @key_of(b) }
