// The rule that keeps 3.14, 1,000 and 090-1234 whole. Typing and the lossless style have to agree
// on it, or that style wouldn't convert back.

import ./step { Held, Step, settle }

// Straight after a digit, a full stop, a comma or a hyphen stays as it is. So does what one of
// those types elsewhere, since no key can stand for it there. Any other character takes the usual
// step.
pub fn advance(held: Held, char: Char, usual_step: fn() -> Step) -> Step {
  if is_at_digit(held) and char is '.' | ',' | '-' | '。' | '、' | 'ー' { return settle([char]) }

  // The digit is remembered while other characters are held, since a backspace could take those
  // back.
  var next = usual_step()
  follows_digit = next.settled.last()?.is_digit() else (held.follows == :digit)
  if follows_digit { next.held.follows = :digit }
  next
}

// Whether the next character comes straight after a digit.
pub fn is_at_digit(held: Held) -> Bool { held.follows == :digit and held.chars.is_empty() }
