// The rule that keeps 3.14, 1,000 and 090-1234 whole. Typing and the lossless style have to agree
// on it, or that style wouldn't convert back.

import ./step { Held, Step, settle }

// A full stop, a comma or a hyphen that's straight after a digit stays as it is. So do 。、 and ー,
// since no key can stand for them there. Any other character takes the usual step.
pub fn advance(held: Held, char: Char, usual_step: fn() -> Step) -> Step {
  if is_at_digit(held) and char is '.' | ',' | '-' | '。' | '、' | 'ー' { return settle([char]) }

  // The digit is remembered while characters are held, since a backspace could take those back.
  var next = usual_step()
  follows_digit = next.settled.last()?.is_digit() else (held.follows == :digit)
  if follows_digit { next.held.follows = :digit }
  next
}

// Whether the next character comes straight after a digit.
pub fn is_at_digit(held: Held) -> Bool { held.follows == :digit and held.chars.is_empty() }
