// Matches typed letters against a text.
//
// It goes through the text once, and carries along every way of reading the letters so far. Those
// that reach the same place with the same letters are merged, so the work is at most the size of
// the text times that of the letters.

import ./demands { Demand }
import ./passage { Place, Unit }
import ./ways { Strictness, Target, Way, fold, is_ignored }

pub type Verdict = match | unfinished | wrong

pub data Parts { before: Text, found: Text, after: Text }

// What was typed, folded. `past_gap` has for each position the first from there on that isn't
// ignored, or else the end.
type Letters { chars: List<Char>, past_gap: List<Size> }
  claim @past_gap.size == @chars.size + 1
  claim every at, next in @past_gap { at <= next <= @chars.size }

// How many letters have spelled the text before some place, and what they ask of the next ones.
data Attempt { used: Size, demand: Demand = :nothing }

// What comes of trying a way. With `half_typed`, the letters end partway through it.
type Outcome = taken(Attempt) | half_typed | refused

// The units from `start` up to `end`.
data Stretch { start: Size, end: Size }

// The attempts that have reached each place ahead, with the earliest unit that each started at.
type Attempts = Map<Place, Map<Attempt, Size>>

// `best` is the earliest and then the shortest stretch that has taken all the letters.
type Sweep { attempts: Attempts = Map(), best: Stretch? = none }

const fresh = Attempt { used: 0 }

pub fn check(typed: Str, text: Str, strictness: Strictness) -> Verdict {
  letters = Letters.new(typed, strictness)
  target = Target.new(text.char_list(), strictness)

  var sweep = Sweep {}
  sweep.keep(Place { at: 0 }, fresh, 0)
  for at in 0..target.units.size {
    invariant sweep.is_within(at, at, letters)

    sweep.pass(at, letters, target)
  }

  is_spelled = sweep.attempts.any(
    (_, at_end) => at_end.any((last, _) => last.demand == :nothing and letters.are_spent(last.used))
  )
  if is_spelled { return :match }
  if sweep.best is not none or letters.are_spent(0) { :unfinished } else { :wrong }
}

pub fn search(typed: Str, text: Str, strictness: Strictness) -> Parts? {
  claim if result is some(parts) { parts.before + parts.found + parts.after == text }

  letters = Letters.new(typed, strictness)
  if letters.are_spent(0) { return Parts { before: "", found: "", after: text } }

  chars = text.char_list()
  target = Target.new(chars, strictness)

  // Once there's a best stretch, only the attempts that have already started could beat it.
  var sweep = Sweep {}
  for at, unit in target.units {
    invariant sweep.is_within(at, at, letters)

    if sweep.best is none and not unit.ends_pair { sweep.keep(Place { at }, fresh, at) }
    sweep.pass(at, letters, target)
  }

  best = try sweep.best
  start = target.units[best.start].start
  end = target.units.get(best.end)?.start else chars.size
  cut(text, start, end)
}

// Cuts a text at two counts of characters.
fn cut(text: Str, start: Size, end: Size) -> Parts {
  proved require start <= end <= text.char_list().size

  claim result.before + result.found + result.after == text

  chars = text.char_list()
  before = Text.from_chars(chars[..start])
  found = Text.from_chars(chars[start..end])
  after = Text.from_chars(chars[end..])
  proof utf8_back(before + found + after, text)
  Parts { before, found, after }
}

// Takes each attempt that has reached this unit along each way from it.
fn Sweep.pass(edit self, at: Size, letters: Letters, target: Target) {
  proved require at < target.units.size, @is_within(at, at + 1, letters)

  claim @is_within(at, at + 1, letters)

  for lengthens in [false, true] {
    invariant @is_within(at, at + 1, letters)

    place = Place { at, lengthens }
    here = @attempts.swap_remove(place) else continue
    for way in target.ways_from(place) {
      invariant @is_within(at, at + 1, letters)

      for attempt, earliest in here {
        invariant @is_within(at, at + 1, letters)

        // A stretch starts with its first letter, and not with a space or a silent っ.
        start = if attempt == fresh { at } else { earliest }
        runs_out = match letters.try_way(attempt, way, target.units[at]) {
          :taken(next) => {
            @keep(way.to, next, start)
            letters.end_at(next.used, way.to.is_inside(target.units))
          }
          :half_typed => true
          :refused => false
        }

        if runs_out {
          @offer(Stretch { start, end: way.to.past_syllable(target.units).at })
        }
      }
    }
  }
}

fn Sweep.keep(edit self, place: Place, attempt: Attempt, start: Size) {
  edit earliest = @attempts.get_or_insert(place, Map()).get_or_insert(attempt, start)
  earliest = min(earliest, start)
}

fn Sweep.offer(edit self, stretch: Stretch) {
  if @best is some(best) and (best.start, best.end) <= (stretch.start, stretch.end) { return }
  @best = stretch
}

fn Letters.new(typed: Str, strictness: Strictness) -> Letters {
  chars = typed.chars.map(fold)
  var past_gap = List.filled(chars.size + 1, Size(chars.size))
  for at, char in reverse chars {
    past_gap[at] = if is_ignored(char, strictness) { past_gap[at + 1] } else { at }
  }

  Letters { chars, past_gap }
}

// Whether all the letters after the first `used` are ignored.
fn Letters.are_spent(self, used: Size) -> Bool {
  proved require used <= @chars.size

  @past_gap[used] == @chars.size
}

// The same, at a place that may be inside a syllable, where nothing is ignored.
fn Letters.end_at(self, used: Size, is_inside: Bool) -> Bool {
  proved require used <= @chars.size

  if is_inside { used == @chars.size } else { @are_spent(used) }
}

// Tries the next letters against a way that starts at this unit.
fn Letters.try_way(self, attempt: Attempt, way: Way, unit: Unit) -> Outcome {
  proved require attempt.used <= @chars.size

  [first, ..] = way.letters else return :taken(attempt)
  if not attempt.demand.allows(first, unit.char) { return :refused }
  if way.is_particle and attempt.used == 0 { return :refused }

  from = if unit.ends_pair { attempt.used } else { @start_for(first, attempt.used) }
  rest = @chars[from..]
  if rest.starts_with(way.letters) {
    used = from + way.letters.size
    return :taken(Attempt { used, demand: way.demand.before(@chars.get(used)) })
  }

  if not rest.is_empty() and way.letters.starts_with(rest) { :half_typed } else { :refused }
}

// Where a way that starts with this letter has to start, once what's ignored is skipped. A hyphen
// that could be skipped may spell a ー. Taking the first loses nothing, since the rest still can
// be.
fn Letters.start_for(self, first: Char, used: Size) -> Size {
  proved require used <= @chars.size

  end = @past_gap[used]
  if first == '-' and @chars[used..end].find('-') is some(at) { used + at } else { end }
}

// No attempt has used more letters than there are, and nothing has started past the units that have
// been passed.
spec fn Sweep.is_within(self, latest: Int, passed: Int, letters: Letters) -> Bool {
  (if @best is some(best) { best.start < passed and best.start <= best.end })
    and every _, here in @attempts {
      every attempt, start in here { attempt.used <= letters.chars.size and start <= latest }
    }
}
