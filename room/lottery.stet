// Shuffles those who came before opening.

import siphash
import ./visitor { Visitor }

// Sixteen random bytes that visitors mustn't learn, or they could try ids until one drew well.
pub type Secret = [u8; 16]

// The first visitor goes ahead of the second, whoever else is there.
pub spec fn beats(first: Visitor, second: Visitor, secret: Secret) -> Bool {
  opaque

  draw(first, secret) < draw(second, secret)
    or (draw(first, secret) == draw(second, secret) and first < second)
}

// So there's only one order in which each visitor beats all of those behind.
pub proof fn one_of_any_two_wins(a: Visitor, b: Visitor, secret: Secret) {
  claim a == b or beats(a, b, secret) != beats(b, a, secret)
}

// The order depends on nothing but the secret and the ids, so it doesn't matter when a visitor
// came, or how often they reloaded, or left and came back.
pub fn shuffle(edit visitors: [Visitor], secret: Secret) {
  claim is_permutation(visitors, old visitors)
  claim every j in 0..visitors.size {
    every i in 0..j {
      visitors[i] == visitors[j] or beats(visitors[i], visitors[j], secret)
    }
  }

  visitors.sort_by(visitor => (draw(visitor, secret), visitor))
}

fn draw(visitor: Visitor, secret: Secret) -> u64 {
  id = i128(visitor)
  siphash.siphash13(secret, u64.wrap(id), u64.wrap(id >> 64).le_bytes())
}
