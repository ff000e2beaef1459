// Matches typed letters against a text.
//
// It goes through the text once, and carries along every way of reading the letters so far. Those
// that reach the same place with the same letters are merged, so the work is at most the size of
// the text times that of the letters.

import ./passage { Place }
import ./ways { Strictness, fold, ways_from }

pub type Verdict = match | unfinished | wrong

pub fn check(typed: Str, text: Str, strictness: Strictness) -> Verdict {
  letters = typed.chars.map(fold)
  units = passage.read_units(text.char_list())

  // For each place ahead, how many letters can spell the text before it.
  var attempts = Map<Place, Set<Size>>(), runs_out = false
  attempts[Place { at: 0 }] = Set.of([Size(0)])
  for at in 0..units.size {
    for lengthens in [false, true] {
      place = Place { at, lengthens }
      here = attempts.swap_remove(place) else continue
      for way in ways_from(units, place, strictness) {
        for used in here {
          rest = letters[used..]
          if way.letters.starts_with(rest) { runs_out = true }
          if rest.starts_with(way.letters) {
            attempts.get_or_insert(way.to, Set()).add(used + way.letters.size)
          }
        }
      }
    }
  }

  if attempts.any((_, last) => last.has(letters.size)) { return :match }
  if runs_out { :unfinished } else { :wrong }
}
