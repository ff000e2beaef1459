// Every conversion reads one character at a time, and answers with a Step.

// The characters that could still become several things.
pub data Held {
  chars: List<Char> = [],
  // In typing, whether they start with the second n of "nn", whose ん has already been written.
  follows_n: Bool = false,
}

// The text that a character settled, and what's held for the next one.
pub data Step { settled: List<Char> = [], held: Held = Held {} }

pub fn settle(take chars: List<Char>) -> Step { Step { settled: chars } }

pub fn hold(take chars: List<Char>) -> Step { Step { held: Held { chars } } }

// The same step, with some other text settled ahead of it.
pub fn Step.after(take self, take earlier: List<Char>) -> Step {
  Step { settled: earlier + @settled, held: @held }
}
