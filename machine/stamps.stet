// A hash of what a question, a condition or a rule says. Each handle carries one beside its number,
// so a handle from another rulebook is noticed, even if that began as a copy of this one.
//
// Stamps catch mistakes. They wouldn't stop someone who searched for two that are the same.

import splitmix
import xxh

internal type Stamp = distinct u64

internal fn Stamp.of_text(text: Str) -> Stamp { Stamp(xxh.xxh64(text)) }

// Returns the stamp of one thing followed by another. Their order matters.
internal fn Stamp.then(self, next: Stamp) -> Stamp {
  Stamp(splitmix.mix(splitmix.mix(u64(self) +% splitmix.increment) ^ u64(next)))
}

internal fn Stamp.then_number(self, number: Int) -> Stamp { @then(Stamp(u64.wrap(number))) }
