// Matches typed letters against a text.
//
// It goes through the text once, and carries along every way of reading the letters so far. Those
// that reach the same place with the same letters are merged, so the work is at most the size of
// the text times that of the letters.

import ./passage
import ./ways { fold, ways_from }

pub type Verdict = match | unfinished | wrong

pub fn check(typed: Str, text: Str) -> Verdict {
  letters = typed.chars.map(fold)
  units = passage.read_units(text.char_list())

  // For each unit ahead, how many letters can spell the text before it.
  var attempts = Map<Size, Set<Size>>(), runs_out = false
  attempts[0] = Set.of([Size(0)])
  for at in 0..units.size {
    here = attempts.swap_remove(at) else continue
    for way in ways_from(units, at) {
      for used in here {
        rest = letters[used..]
        if way.letters.starts_with(rest) { runs_out = true }
        if rest.starts_with(way.letters) {
          attempts.get_or_insert(way.to, Set()).add(used + way.letters.size)
        }
      }
    }
  }

  if attempts.get(units.size) is some(last) and last.has(letters.size) { return :match }
  if runs_out { :unfinished } else { :wrong }
}
