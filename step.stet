// Every conversion reads one character at a time, and answers with a Step.

// The characters that could still become several things.
pub data Held { chars: List<Char> = [], follows: Follows = :other }

// What was settled last, where that changes what the next characters become. A conversion that
// doesn't care leaves it as `other`.
pub type Follows =
  | digit    // In typing and the lossless style. numbers.stet has the rule.
  | first_n  // In typing, the first n of "nn". The held characters start with the second.
  | other

// Takes back the last character. With the second n of "nn" gone, the first is like any other ん.
pub fn Held.pop(edit self) -> Char? {
  last = try @chars.pop()
  if @chars.is_empty() and @follows == :first_n { @follows = :other }
  last
}

// The text that a character settled, and what's held for the next one.
pub data Step { settled: List<Char> = [], held: Held = Held {} }

pub fn settle(take chars: List<Char>) -> Step { Step { settled: chars } }

pub fn hold(take chars: List<Char>) -> Step { Step { held: Held { chars } } }

// The same step, with some other text settled ahead of it.
pub fn Step.after(take self, take earlier: List<Char>) -> Step {
  if earlier.is_empty() { self } else { Step { settled: earlier + @settled, held: @held } }
}
