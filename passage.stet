// Reads the text that letters are matched against, as the styles for readers do.

import ./kana_sets
import ./reading
import ./spellings
import ./width

// A character of the text, along with any voicing mark that joins it.
pub data Unit {
  written: Char,
  mark: Char? = none,
  // What it's read as: full-width, with its voicing, and for an iteration mark, the kana repeated.
  char: Char,
  // Whether it's the second kana of a syllable, as the ょ of きょ is.
  ends_pair: Bool = false,
}

pub fn read_units(chars: [Char]) -> List<Unit> {
  var units = List<Unit>()
  for written in chars {
    char = width.full_width(written)
    if units.last() is some(last) and reading.is_kana(last.char) {
      match reading.with_next([last.char], char) {
        [voiced] => units[units.size - 1] = Unit { ..last, mark: written, char: voiced }
        [_, next] => units.push(Unit { written, char: next, ends_pair: is_pair(last.char, next) })
        else => {}
      }
    } else {
      units.push(Unit { written, char })
    }
  }

  units
}

fn is_pair(first: Char, second: Char) -> Bool {
  spellings.letters_for(:kunrei, [kana_sets.hiragana(first), kana_sets.hiragana(second)])
    is not none
}
