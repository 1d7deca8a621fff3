// Says which ids name the same entity.
//
// Throughout the program, an `id` is spelled as it is in a file, and an `entity` is an id's key.

pub type IdCase = exact | ignored

// Two ids name the same entity just when they have the same key. A key is never written out.
pub fn IdCase.key(self, id: Str) -> Text {
  claim result == @key_of(id)

  match self {
    :exact => id
    :ignored => id.lower_ascii()
  }
}

// The rest defines the term that the claims use, and proves that it's what README.md describes.

pub spec fn IdCase.key_of(self, id: [u8]) -> [u8] {
  if self is :ignored { id.lower_ascii() } else { id }
}

pub proof fn only_a_to_z_lose_their_case(a: [u8], b: [u8]) {
  claim (IdCase.exact.key_of(a) == IdCase.exact.key_of(b)) == (a == b)
  claim (IdCase.ignored.key_of(a) == IdCase.ignored.key_of(b))
    == (a.size == b.size and every i in 0..a.size {
      a[i] == b[i] or is_capital_of(a[i], b[i]) or is_capital_of(b[i], a[i])
    })
}

spec fn is_capital_of(capital: u8, small: u8) -> Bool {
  'A' <= capital <= 'Z' and capital - 'A' == small - 'a'
}
