// Every conversion reads one character at a time, and answers with a Step.

// The characters that could still become several things.
pub data Held {
  chars: List<Char> = [],
  // In typing, whether they start with the second n of "nn", whose ん has already been written.
  follows_n: Bool = false,
  // In typing, whether the last is a slip: a consonant that can't continue the others. They're only
  // held in case a backspace takes it back.
  ends_in_slip: Bool = false,
  // In typing and the lossless style, whether the last character that was settled is a digit. It's
  // kept while others are held, since a backspace could take those back.
  follows_digit: Bool = false,
}

// Whether the next character comes straight after a digit.
pub fn Held.is_at_digit(self) -> Bool { @follows_digit and @chars.is_empty() }

// The text that a character settled, and what's held for the next one.
pub data Step { settled: List<Char> = [], held: Held = Held {} }

pub fn settle(take chars: List<Char>) -> Step { Step { settled: chars } }

pub fn hold(take chars: List<Char>) -> Step { Step { held: Held { chars } } }

// The same step, with some other text settled ahead of it.
pub fn Step.after(take self, take earlier: List<Char>) -> Step {
  Step { settled: earlier + @settled, held: @held }
}

// The same step, with `follows_digit` brought up to date from what was held before it.
pub fn Step.noting_digit(take self, before: Held) -> Step {
  follows_digit = @settled.last()?.is_digit() else before.follows_digit
  Step { settled: @settled, held: Held { ..@held, follows_digit } }
}
