// The promise about one journey's time, and the plain arithmetic that keeps it. shrinking/v1 uses
// that arithmetic. For version 2 it's only a model: shrinking/v2/fitting does it for whole tiles,
// with proofs of its own, and its tests compare the two.

must not panic

// In a table, this stands for a journey that can't be made.
pub const unreachable: u32 = 0xFFFF_FFFF

pub const max_seconds = 0xFFFF_FFFE

// What `time` says for a number in a row.
pub spec fn as_optional(seconds: u32) -> u32? {
  if seconds == unreachable { none } else { seconds }
}

// In a row that was read with a limit, `unreachable` may stand for an answer that's over it.
pub spec fn stands_for(seconds: u32, answer: u32, limit: u32) -> Bool {
  seconds == answer or (seconds == unreachable and answer > limit)
}

// An estimate, or a bound on one. It can stray outside the range of real times on either side.
pub type Estimate = Int where -(1 << 48) <= it <= 1 << 48

// The number of seconds that one unit of a correction comes to.
pub type Step = Int where 1 <= it <= 1 << 33

// The estimates from `low` to `high`, inclusive.
pub data Window { low: Estimate, high: Estimate } where low <= high

// What a file has to say of one journey.
pub type Target = anything | no_journey | inside(Window)

// Whether `answer` may be given for a journey whose time in the table is `original`.
pub fn is_kept(original: u32, answer: u32?, tolerance: u32) -> Bool {
  seconds = answer else return original == unreachable
  original != unreachable and (Int(seconds) - Int(original)).abs() <= tolerance
}

pub fn target_for(original: u32, tolerance: u32) -> Target {
  claim (result is :no_journey) == (original == unreachable)
  claim original == unreachable or result is :inside(_)
  claim if result is :inside(window) {
    every estimate: Estimate {
      if window.has(estimate) { is_kept(original, to_seconds(estimate), tolerance) }
    }
  }

  if original == unreachable { return :no_journey }
  :inside(Window { low: Int(original) - tolerance, high: Int(original) + tolerance })
}

// Returns what one answer needs if it's to serve two journeys, or none if no answer can.
pub fn shared_target(there: Target, back: Target) -> Target? {
  claim every estimate: Estimate? {
    (result is some(both) and both.allows(estimate))
      == (there.allows(estimate) and back.allows(estimate))
  }

  match (there, back) {
    (:anything, other) | (other, :anything) => other
    (:no_journey, :no_journey) => :no_journey
    (:no_journey, :inside(_)) | (:inside(_), :no_journey) => none
    (:inside(a), :inside(b)) => {
      (low, high) = (max(a.low, b.low), min(a.high, b.high))
      if low <= high { :inside(Window { low, high }) } else { none }
    }
  }
}

spec fn Target.allows(self, estimate: Estimate?) -> Bool {
  match self {
    :anything => true
    :no_journey => estimate is none
    :inside(window) => estimate is some(seconds) and window.low <= seconds <= window.high
  }
}

pub fn Window.has(self, estimate: Int) -> Bool { @low <= estimate <= @high }

pub fn Window.size(self) -> Int { @high - @low + 1 }

// Returns how many steps to add to an estimate to bring it into the window.
pub fn Window.steps_up(self, estimate: Estimate, step: Step) -> Int {
  require estimate <= @high
  require estimate >= @low or step <= @size()
  claim result >= 0 and @has(estimate + result * step)
  claim (result == 0) == @has(estimate)

  if estimate >= @low { 0 } else { (@low - estimate + step - 1) / step }
}

// Returns how many steps to take off an estimate to bring it into the window.
pub fn Window.steps_down(self, estimate: Estimate, step: Step) -> Int {
  require estimate >= @low
  require estimate <= @high or step <= @size()
  claim result >= 0 and @has(estimate - result * step)
  claim (result == 0) == @has(estimate)

  if estimate <= @high { 0 } else { (estimate - @high + step - 1) / step }
}

// A window can reach past the range of real times. The original is inside that range, so moving an
// estimate to its edge only brings the two closer.
pub fn to_seconds(estimate: Int) -> u32 { u32(estimate.clamp(0, max_seconds)) }
