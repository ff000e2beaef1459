// Matches typed letters against a text.
//
// It goes through the text once, and carries along every way of reading the letters so far. Those
// that reach the same place with the same letters are merged, so the work is at most the size of
// the text times that of the letters.

import ./passage { Place }
import ./ways { Strictness, Target, Way, fold, is_ignored }

pub type Verdict = match | unfinished | wrong

// What was typed, folded. `past_gap` has for each position the first from there on that isn't
// ignored, or else the end.
type Letters { chars: List<Char>, past_gap: List<Size> }

// How many letters have spelled the text before some place, and what the next one has to be.
data Attempt { used: Size, owed: Char? = none }

// What comes of trying a way. With `half_typed`, the letters end partway through it.
type Outcome = taken(Attempt) | half_typed | refused

pub fn check(typed: Str, text: Str, strictness: Strictness) -> Verdict {
  letters = Letters.new(typed, strictness)
  target = Target.new(text.char_list(), strictness)

  var attempts = Map<Place, Set<Attempt>>(), runs_out = letters.are_spent(0)
  attempts[Place { at: 0 }] = Set.of([Attempt { used: 0 }])
  for at in 0..target.units.size {
    for lengthens in [false, true] {
      place = Place { at, lengthens }
      here = attempts.swap_remove(place) else continue
      for way in target.ways_from(place) {
        for attempt in here {
          match letters.try_way(attempt, way, place.is_inside(target.units)) {
            :taken(next) => {
              attempts.get_or_insert(way.to, Set()).add(next)
              if letters.end_at(next.used, way.to.is_inside(target.units)) { runs_out = true }
            }
            :half_typed => runs_out = true
            :refused => {}
          }
        }
      }
    }
  }

  if attempts.any((_, last) => last.any(end => end.owed is none and letters.are_spent(end.used))) {
    return :match
  }

  if runs_out { :unfinished } else { :wrong }
}

fn Letters.new(typed: Str, strictness: Strictness) -> Letters {
  chars = typed.chars.map(fold)
  var past_gap = List.filled(chars.size + 1, Size(chars.size))
  for at, char in reverse chars {
    past_gap[at] = if is_ignored(char, strictness) { past_gap[at + 1] } else { at }
  }

  Letters { chars, past_gap }
}

// Whether all the letters after the first `used` are ignored.
fn Letters.are_spent(self, used: Size) -> Bool { @past_gap[used] == @chars.size }

// The same, at a place that may be inside a syllable, where nothing is ignored.
fn Letters.end_at(self, used: Size, is_inside: Bool) -> Bool {
  if is_inside { used == @chars.size } else { @are_spent(used) }
}

fn Letters.try_way(self, attempt: Attempt, way: Way, is_inside: Bool) -> Outcome {
  [first, ..] = way.letters else return :taken(attempt)
  if attempt.owed is some(owed) and owed != first { return :refused }
  if way.is_particle and attempt.used == 0 { return :refused }

  from = if is_inside { attempt.used } else { @start_for(first, attempt.used) }
  rest = @chars[from..]
  if rest.starts_with(way.letters) {
    return :taken(Attempt { used: from + way.letters.size, owed: way.owed })
  }

  if not rest.is_empty() and way.letters.starts_with(rest) { :half_typed } else { :refused }
}

// Where a way that starts with this letter has to start, once what's ignored is skipped. A hyphen
// that could be skipped may spell a ー. Taking the first loses nothing, since the rest still can
// be.
fn Letters.start_for(self, first: Char, used: Size) -> Size {
  end = @past_gap[used]
  if first == '-' and @chars[used..end].find('-') is some(at) { used + at } else { end }
}
