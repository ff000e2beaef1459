// Matches typed letters against a text.
//
// It goes through the text once, and carries along every way of reading the letters so far. Those
// that reach the same place with the same letters are merged, so the work is at most the size of
// the text times that of the letters.

import ./passage { Place }
import ./ways { Strictness, Target, fold }

pub type Verdict = match | unfinished | wrong

// How many letters have spelled the text before some place, and what the next one has to be.
data Attempt { used: Size, owed: Char? = none }

pub fn check(typed: Str, text: Str, strictness: Strictness) -> Verdict {
  letters = typed.chars.map(fold)
  target = Target.new(text.char_list(), strictness)

  var attempts = Map<Place, Set<Attempt>>(), runs_out = false
  attempts[Place { at: 0 }] = Set.of([Attempt { used: 0 }])
  for at in 0..target.units.size {
    for lengthens in [false, true] {
      place = Place { at, lengthens }
      here = attempts.swap_remove(place) else continue
      for way in target.ways_from(place) {
        for attempt in here {
          [first, ..] = way.letters else {
            attempts.get_or_insert(way.to, Set()).add(attempt)
            continue
          }

          if attempt.owed is some(owed) and owed != first { continue }
          rest = letters[attempt.used..]
          if way.letters.starts_with(rest) { runs_out = true }
          if rest.starts_with(way.letters) {
            next = Attempt { used: attempt.used + way.letters.size, owed: way.owed }
            attempts.get_or_insert(way.to, Set()).add(next)
          }
        }
      }
    }
  }

  if attempts.any((_, last) => last.has(Attempt { used: letters.size })) { return :match }
  if runs_out { :unfinished } else { :wrong }
}
