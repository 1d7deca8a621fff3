// Assigns each entity to the training set or the test set.
import siphash

pub type Side = train | test

// One entity in this many goes to the test set.
const entities_per_test_entity = 5

// Analysts rely on old seeds giving their old splits, so the key's layout and the hash must not
// change. The key needn't be secret, since the hash is only there to spread ids evenly.
pub fn side_of(entity: Str, seed: u64) -> Side uses nothing {
  var key: [u8; 16] = [0; 16]
  for at, byte in seed.le_bytes() { key[at] = byte }
  if siphash.siphash(key, entity.bytes) % entities_per_test_entity == 0 { :test } else { :train }
}
