// Matches typed letters against a text.
//
// It goes through the text once, and carries along every way of reading the letters so far. Those
// that reach the same place with the same letters are merged, so the work is at most the size of
// the text times that of the letters.

import ./passage { Place }
import ./ways { Strictness, Target, Way, fold, is_ignored }

pub type Verdict = match | unfinished | wrong

pub data Parts { before: Text, found: Text, after: Text }

// What was typed, folded. `past_gap` has for each position the first from there on that isn't
// ignored, or else the end.
type Letters { chars: List<Char>, past_gap: List<Size> }

// How many letters have spelled the text before some place, and what the next one has to be.
data Attempt { used: Size, owed: Char? = none }

// What comes of trying a way. With `half_typed`, the letters end partway through it.
type Outcome = taken(Attempt) | half_typed | refused

// The units from `start` up to `end`.
data Stretch { start: Size, end: Size }

// The attempts that have reached each place ahead, with the earliest unit that each started at.
type Attempts = Map<Place, Map<Attempt, Size>>

// `best` is the earliest and then the shortest stretch that has taken all the letters.
type Sweep { attempts: Attempts = Map(), best: Stretch? = none }

const fresh = Attempt { used: 0 }

pub fn check(typed: Str, text: Str, strictness: Strictness) -> Verdict {
  letters = Letters.new(typed, strictness)
  target = Target.new(text.char_list(), strictness)

  var sweep = Sweep {}
  sweep.keep(Place { at: 0 }, fresh, 0)
  for at in 0..target.units.size { sweep.pass(at, letters, target) }

  is_spelled = sweep.attempts.any(
    (_, at_end) => at_end.any((last, _) => last.owed is none and letters.are_spent(last.used))
  )
  if is_spelled { return :match }
  if sweep.best is not none or letters.are_spent(0) { :unfinished } else { :wrong }
}

pub fn search(typed: Str, text: Str, strictness: Strictness) -> Parts? {
  letters = Letters.new(typed, strictness)
  if letters.are_spent(0) { return Parts { before: "", found: "", after: text } }

  chars = text.char_list()
  target = Target.new(chars, strictness)

  // Once there's a best stretch, only the attempts that have already started could beat it.
  var sweep = Sweep {}
  for at, unit in target.units {
    if sweep.best is none and not unit.ends_pair { sweep.keep(Place { at }, fresh, at) }
    sweep.pass(at, letters, target)
  }

  best = try sweep.best
  start = target.units[best.start].start
  end = target.units.get(best.end)?.start else chars.size
  Parts {
    before: Text.from_chars(chars[..start]),
    found: Text.from_chars(chars[start..end]),
    after: Text.from_chars(chars[end..]),
  }
}

// Takes each attempt that has reached this unit along each way from it.
fn Sweep.pass(edit self, at: Size, letters: Letters, target: Target) {
  for lengthens in [false, true] {
    place = Place { at, lengthens }
    here = @attempts.swap_remove(place) else continue
    is_inside = place.is_inside(target.units)
    for way in target.ways_from(place) {
      for attempt, earliest in here {
        // A stretch starts with its first letter, and not with a space or a silent っ.
        start = if attempt == fresh { at } else { earliest }
        runs_out = match letters.try_way(attempt, way, is_inside) {
          :taken(next) => {
            @keep(way.to, next, start)
            letters.end_at(next.used, way.to.is_inside(target.units))
          }
          :half_typed => true
          :refused => false
        }

        if runs_out {
          @offer(Stretch { start, end: way.to.past_syllable(target.units).at })
        }
      }
    }
  }
}

fn Sweep.keep(edit self, place: Place, attempt: Attempt, start: Size) {
  edit earliest = @attempts.get_or_insert(place, Map()).get_or_insert(attempt, start)
  earliest = min(earliest, start)
}

fn Sweep.offer(edit self, stretch: Stretch) {
  if @best is some(best) and (best.start, best.end) <= (stretch.start, stretch.end) { return }
  @best = stretch
}

fn Letters.new(typed: Str, strictness: Strictness) -> Letters {
  chars = typed.chars.map(fold)
  var past_gap = List.filled(chars.size + 1, Size(chars.size))
  for at, char in reverse chars {
    past_gap[at] = if is_ignored(char, strictness) { past_gap[at + 1] } else { at }
  }

  Letters { chars, past_gap }
}

// Whether all the letters after the first `used` are ignored.
fn Letters.are_spent(self, used: Size) -> Bool { @past_gap[used] == @chars.size }

// The same, at a place that may be inside a syllable, where nothing is ignored.
fn Letters.end_at(self, used: Size, is_inside: Bool) -> Bool {
  if is_inside { used == @chars.size } else { @are_spent(used) }
}

fn Letters.try_way(self, attempt: Attempt, way: Way, is_inside: Bool) -> Outcome {
  [first, ..] = way.letters else return :taken(attempt)
  if attempt.owed is some(owed) and owed != first { return :refused }
  if way.is_particle and attempt.used == 0 { return :refused }

  from = if is_inside { attempt.used } else { @start_for(first, attempt.used) }
  rest = @chars[from..]
  if rest.starts_with(way.letters) {
    return :taken(Attempt { used: from + way.letters.size, owed: way.owed })
  }

  if not rest.is_empty() and way.letters.starts_with(rest) { :half_typed } else { :refused }
}

// Where a way that starts with this letter has to start, once what's ignored is skipped. A hyphen
// that could be skipped may spell a ー. Taking the first loses nothing, since the rest still can
// be.
fn Letters.start_for(self, first: Char, used: Size) -> Size {
  end = @past_gap[used]
  if first == '-' and @chars[used..end].find('-') is some(at) { used + at } else { end }
}
