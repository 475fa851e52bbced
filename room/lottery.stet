// Shuffles those who came before opening.

import siphash
import ./visitor { Visitor }

// Sixteen random bytes that visitors mustn't learn, or they could try ids until one drew well.
pub type Secret = [u8; 16]

// The order depends on nothing but the secret and the ids, so it doesn't matter when a visitor
// came, or how often they reloaded, or left and came back.
pub fn shuffle(edit visitors: [Visitor], secret: Secret) {
  claim is_permutation(visitors, old visitors)

  visitors.sort_by(visitor => (draw(visitor, secret), visitor))
}

fn draw(visitor: Visitor, secret: Secret) -> u64 {
  id = i128(visitor)
  siphash.siphash13(secret, u64.wrap(id), u64.wrap(id >> 64).le_bytes())
}
