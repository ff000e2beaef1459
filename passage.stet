// Reads the text that letters are matched against, as the styles for readers do.

import ./kana_kinds { can_end_pair, is_kana }
import ./kana_sets
import ./reading
import ./spellings
import ./width

// A character of the text, along with any voicing mark that joins it.
pub data Unit {
  // How many of the text's characters are before it.
  start: Size,
  written: Char,
  mark: Char? = none,
  // What it's read as: full-width, with its voicing, and for an iteration mark, the kana repeated.
  char: Char,
  // Whether it's the second kana of a syllable, as the ょ of きょ is.
  ends_pair: Bool = false,
  // If it ends a syllable that the next kana can lengthen, that syllable's vowel.
  long_vowel: Char? = none,
}

// A place between two units. `lengthens` says that the next unit can make the vowel before it long.
// That depends on how the place was reached, since no kana is part of two long vowels. If the
// second お of おおお is taken to lengthen the first, the third can't lengthen it.
pub data Place { at: Size, lengthens: Bool = false }

// The place one unit further on.
pub fn Place.next(self, units: [Unit]) -> Place {
  unit = units.get(@at) else return self
  Place { at: @at + 1, lengthens: not @lengthens and unit.long_vowel is not none }
}

// The same place, with the unit before it taken to lengthen nothing, as if the text began there.
pub fn Place.afresh(self, units: [Unit]) -> Place {
  Place { at: @at, lengthens: units.get(@at - 1)?.long_vowel is not none }
}

// Whether it's between the two kana of a syllable.
pub fn Place.is_inside(self, units: [Unit]) -> Bool { units.get(@at)?.ends_pair else false }

// The first place from here on that splits neither a syllable nor its long vowel.
pub fn Place.past_syllable(self, units: [Unit]) -> Place {
  end = if @is_inside(units) { @next(units) } else { self }
  if end.lengthens { end.next(units) } else { end }
}

pub fn read_units(chars: [Char]) -> List<Unit> {
  claim are_in_order(result, chars.size)

  var units = join_marks(chars)
  as_read = units.map(unit => unit.char)
  for at in 1..units.size {
    // A syllable ends just before any unit but the second of a pair.
    if units[at].ends_pair { continue }
    start = if at >= 2 and units[at - 1].ends_pair { at - 2 } else { at - 1 }
    units[at - 1].long_vowel = reading.lengthened_vowel(as_read[start..])
  }

  units
}

fn join_marks(chars: [Char]) -> List<Unit> {
  claim are_in_order(result, chars.size)

  var units = List<Unit>()
  for start, written in chars {
    invariant are_in_order(units, start)

    char = width.full_width(written)
    if units.last() is some(last) and is_kana(last.char) {
      match reading.with_next([last.char], char) {
        [voiced] => units[units.size - 1] = Unit { ..last, mark: written, char: voiced }
        [_, next] =>
          units.push(Unit { start, written, char: next, ends_pair: is_pair(last.char, next) })
        else => {}
      }
    } else {
      units.push(Unit { start, written, char })
    }
  }

  units
}

fn is_pair(first: Char, second: Char) -> Bool {
  pair = [kana_sets.hiragana(first), kana_sets.hiragana(second)]
  can_end_pair(second) and spellings.letters_for(:kunrei, pair) is not none
}

// Each unit starts inside a text of this size, and none before an earlier one.
pub spec fn are_in_order(units: [Unit], size: Int) -> Bool {
  every i in 0..units.size {
    units[i].start < size and every j in 0..i { units[j].start <= units[i].start }
  }
}
