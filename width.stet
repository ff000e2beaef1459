// Widens half-width katakana and punctuation.

import ./step { Held, Step, hold, settle }
import ./voicing

// The full-width form of each character from U+FF61 to U+FF9F, in order.
const full_forms: List<Char> = (
  "。「」、・ヲァィゥェォャュョッー"
    + "アイウエオカキクケコサシスセソタチツテトナニヌネノハヒフヘホマミムメモヤユヨラリルレロワン゛゜"
).char_list()

const half_forms: Map<Char, List<Char>> = list_half_forms()

pub fn is_half_width(char: Char) -> Bool { char is '｡'..='ﾟ' }

pub fn full_width(char: Char) -> Char {
  if is_half_width(char) { full_forms[Int(char) - Int('｡')] } else { char }
}

// Returns none if the character has no half-width form. That of a voiced kana ends in its mark.
pub fn half_width(char: Char) -> List<Char>? { copy try half_forms.get(char) }

fn list_half_forms() -> Map<Char, List<Char>> {
  var found = Map<Char, List<Char>>()
  for at, wide in full_forms {
    half = Char(u32('｡') + u32(at))
    found[wide] = [half]
    for mark in ['ﾞ', 'ﾟ'] {
      if voicing.with_mark(wide, mark) is some(voiced) { found[voiced] = [half, mark] }
    }
  }

  found
}

// A half-width kana has its voicing mark after it, so it's held if one could follow.
pub fn widen(held: Held, char: Char) -> Step {
  if held.chars is [kana] and voicing.with_mark(full_width(kana), char) is some(voiced) {
    return settle([voiced])
  }

  wide = full_width(char)
  can_take_mark = is_half_width(char) and voicing.voiced(wide) is not none
  (if can_take_mark { hold([char]) } else { settle([wide]) }).after(release(held))
}

pub fn release(held: Held) -> List<Char> { held.chars.map(full_width) }
