// When two names are the same name.

import unicode

// Whether the remote takes `b` and `B` for the same name. It keeps a name's spelling either way.
pub type Case =
  // Two names are the same only if their bytes are.
  | sensitive
  // Two names are the same if they're equal under Unicode's simple case folding.
  | ignored

// What all the spellings of a name have in common.
pub spec fn Case.key_of(self, name: [u8]) -> [u8] {
  match self {
    :sensitive => name
    :ignored => unicode.folded(name)
  }
}

pub spec fn Case.is_same_name(self, a: [u8], b: [u8]) -> Bool { @key_of(a) == @key_of(b) }

pub spec fn is_lower_ascii(name: [u8]) -> Bool {
  every byte in name { byte < 128 and not ('A' <= byte <= 'Z') }
}

pub proof fn lower_ascii_is_its_own_key(name: [u8]) {
  require is_lower_ascii(name)
  claim every case: Case { case.key_of(name) == name }
}

// Lends a name's key to `use`, so that a name which is its own key isn't copied.
pub inline fn Case.with_key<T: Owned>(self, name: Str, use: fn(Str) -> T) -> T {
  match self {
    :sensitive => use(name)
    :ignored => use(unicode.fold_simple(name))
  }
}
