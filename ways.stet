// The ways to spell each part of a text. A spelling of the whole is a chain of these.

import unicode
import ./kana_sets
import ./keyboard
import ./passage { Unit }
import ./spellings { System }
import ./typing
import ./width

// Some folded letters, and the unit that's next once they've been typed.
pub data Way { letters: List<Char>, to: Size }

// Drops the differences that matching ignores, which are case and kana set.
pub fn fold(char: Char) -> Char { kana_sets.hiragana(unicode.fold_char(char)) }

// Every way to go on from the unit at this index.
pub fn ways_from(units: [Unit], at: Size) -> List<Way> {
  unit = units.get(at) else return []
  var ways = List<Way>()
  for letters in take alone(unit) { ways.push(Way { letters, to: at + 1 }) }

  kana = fold(unit.char)
  next = units.get(at + 1)
  if next is some(second) {
    pair = [kana, fold(second.char)]
    for letters in take keyboard.keys_for(pair) + in_styles(pair) {
      ways.push(Way { letters, to: at + 2 })
    }
  }

  // The styles spell a whole syllable, so "yo" is no way to spell the ょ of きょ.
  if not unit.ends_pair and not (next?.ends_pair else false) {
    for letters in take in_styles([kana]) { ways.push(Way { letters, to: at + 1 }) }
  }

  ways
}

// The ways to spell a unit that don't depend on what's around it.
fn alone(unit: Unit) -> List<List<Char>> {
  (char, written) = (fold(unit.char), fold(unit.written))
  var found = keyboard.keys_for([char])
  found.push([char])
  if width.half_width(kana_sets.katakana(char)) is some(half) { found.push(half) }
  if typing.needs_escape(char) { found.push(['\\', char]) }

  if unit.mark is some(mark) {
    // The lossless style writes か゛ as "ka゛". No keys type ｶ, so "ka" doesn't begin ｶﾞ.
    for letters in take keyboard.keys_for([written]) + [[written]] { found.push(letters + [mark]) }
  } else if written != char {
    found.push([written])
  }

  found
}

fn in_styles(syllable: [Char]) -> List<List<Char>> {
  var found = List<List<Char>>()
  for system in System.all {
    if spellings.letters_for(system, syllable) is some(letters) { found.push_unique(letters) }
  }

  found
}
