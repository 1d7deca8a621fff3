// Says which ids name the same entity.

pub type IdCase = exact | ignored

// Two ids name the same entity just when they have the same key. A key is never written out.
pub fn IdCase.key(self, id: Str) -> Text {
  claim result == @key_of(id)

  match self {
    :exact => id
    :ignored => id.lower_ascii()
  }
}

// The rest defines the terms that the claims use.

pub spec fn IdCase.key_of(self, id: [u8]) -> [u8] {
  if self is :ignored { id.lower_ascii() } else { id }
}
