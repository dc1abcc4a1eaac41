// Laws that join one module's terms to another's.

import ./format/promise
import ./hubtimes { is_fair_answer }

// The fitting of tiles is proved against `is_kept`, so that has to say what a traveler needs.
pub proof fn is_kept_is_fair(answer: u32?, original: u32, tolerance: u32) {
  claim promise.is_kept(original, answer, tolerance) == is_fair_answer(answer, original, tolerance)
}
