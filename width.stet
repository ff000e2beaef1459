// Widens half-width katakana and punctuation.

import ./step { Held, Step, hold, settle }
import ./voicing

// The full-width form of each character from U+FF61 to U+FF9F, in order.
const full_forms: List<Char> = (
  "。「」、・ヲァィゥェォャュョッー"
    + "アイウエオカキクケコサシスセソタチツテトナニヌネノハヒフヘホマミムメモヤユヨラリルレロワン゛゜"
).char_list()

pub fn is_half_width(char: Char) -> Bool { char is '｡'..='ﾟ' }

pub fn full_width(char: Char) -> Char {
  if is_half_width(char) { full_forms[Int(char) - Int('｡')] } else { char }
}

// A half-width kana has its voicing mark after it, so it's held if one could follow.
pub fn widen(held: Held, char: Char) -> Step {
  if held.chars is [kana] and voicing.with_mark(full_width(kana), char) is some(voiced) {
    return settle([voiced])
  }

  wide = full_width(char)
  can_take_mark = is_half_width(char) and voicing.voiced(wide) is not none
  (if can_take_mark { hold([char]) } else { settle([wide]) }).after(release(held))
}

pub fn release(held: Held) -> List<Char> { held.chars.map(full_width) }
