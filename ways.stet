// The ways to spell each part of a text. A spelling of the whole is a chain of these.

import unicode
import ./demands { Demand }
import ./kana_kinds { can_end_pair, is_lead, is_n, is_small_tsu }
import ./kana_sets
import ./keyboard
import ./latin { is_consonant }
import ./passage { Place, Unit }
import ./punctuation
import ./reading { Rules }
import ./spellings { System, Vowel }
import ./typing
import ./voicing
import ./width

pub type Strictness = strict | loose

// Some folded letters, and the place that typing them leads to. There may be no letters.
pub data Way {
  letters: List<Char>,
  to: Place,
  demand: Demand = :nothing,
  // Whether it reads は or へ as a particle, which can't come first.
  is_particle: Bool = false,
}

// A text, ready to be spelled.
pub type Target {
  pub readonly units: List<Unit>,
  strictness: Strictness,
  // For each unit that a ん or a っ may go by, the consonants that a spelling from there can start
  // with. No other is ever demanded, so every way can be carried on to the end of the text.
  initials: Map<Size, List<Char>> = Map(),
}

// Drops the differences that matching ignores, which are case and kana set.
pub fn fold(char: Char) -> Char { kana_sets.hiragana(unicode.fold_char(char)) }

pub fn is_ignored(char: Char, strictness: Strictness) -> Bool {
  is_space(char) or (char == '-' and strictness == :loose)
}

// A middle dot counts as a space, since it stands for one between foreign words.
fn is_space(char: Char) -> Bool { char is ' ' | '\u{3000}' | '・' | '･' }

// Whether the letters needn't have this character of the text, which has been widened.
fn can_leave_out(char: Char, strictness: Strictness) -> Bool {
  is_ignored(char, strictness)
    or (strictness == :loose and char is '。' | '、' | '？' | '！' | '「' | '」' | '＝')
}

pub fn Target.new(chars: [Char], strictness: Strictness) -> Target {
  claim passage.are_in_order(result.units, chars.size)

  var target = Target { units: passage.read_units(chars), strictness }
  for at in reverse 1..target.units.size {
    before = target.units[at - 1].char
    if is_lead(before) or can_leave_out(before, strictness) {
      target.initials[at] = target.find_initials(at)
    }
  }

  target
}

fn Target.find_initials(self, at: Size) -> List<Char> {
  var found = List<Char>()
  for way in @ways_from(Place { at }) {
    firsts = if way.letters.is_empty() { @initials_at(way.to) } else { way.letters[..1] }
    for letter in firsts {
      if is_consonant(letter) { found.push_unique(letter) }
    }
  }

  found
}

fn Target.initials_at(self, place: Place) -> [Char] { @initials.get(place.at) else return [] }

// Every way to go on from a place.
pub fn Target.ways_from(self, place: Place) -> List<Way> {
  claim every way in result { way.to.at > place.at }

  unit = @units.get(place.at) else return []
  to = place.next(@units)

  // A space takes no letters. Whatever else can be left out may still be typed.
  if is_space(unit.char) { return [Way { letters: [], to }] }

  // Only a unit's own spellings can begin a long vowel. Letters that stand for the end of one
  // can't, since no kana is part of two, and the other ways here have no vowel.
  var ways = with_long_vowels(@units, own_spellings(@units, place))
  if place.lengthens { ways.append(@ending_long_vowel(place)) }
  if can_leave_out(unit.char, @strictness) { ways.push(Way { letters: [], to }) }
  if is_n(unit.char) { ways.append(@syllabic_n(to)) }
  if is_small_tsu(unit.char) { ways.append(@small_tsu(to)) }
  ways
}

// The other ways to spell a kana that lengthens the vowel before it, as the second o of "too" does.
fn Target.ending_long_vowel(self, place: Place) -> List<Way> {
  claim every way in result { way.to == place.next(@units) }

  vowel = @units.get(place.at - 1)?.long_vowel else return []
  var ways = List<Way>()
  for letters in take lengtheners(vowel, @strictness) {
    ways.push(Way { letters, to: place.next(@units) })
  }

  ways
}

fn Target.syllabic_n(self, to: Place) -> List<Way> {
  claim every way in result { way.to == to }

  var ways = ["nn", "n'", "n’"].map(letters => Way { letters: letters.char_list(), to })
  ways.push(Way {
    letters: ['n'],
    to,
    demand: if @strictness == :strict { :apart_from_n } else { :nothing },
  })

  for initial in @initials_at(to) {
    if initial is 'b' | 'm' | 'p' {
      ways.push(Way { letters: ['m'], to, demand: :initial(initial) })
    }
  }

  ways
}

fn Target.small_tsu(self, to: Place) -> List<Way> {
  claim every way in result { way.to == to }

  var ways = List<Way>()
  for initial in @initials_at(to) {
    ways.push(Way { letters: [initial], to, demand: :initial(initial) })
    if initial == 'c' {
      ways.push(Way { letters: ['t'], to, demand: :initial(initial) })
    }
  }

  if not starts_with_consonant(@units, to.at) {
    for letters in ["'", "’", ""] { ways.push(Way { letters: letters.char_list(), to }) }
  }

  ways
}

// Whether a syllable starts here that has a consonant in every style. を has none in Hepburn.
fn starts_with_consonant(units: [Unit], at: Size) -> Bool {
  first = units.get(at) else return false
  var syllable: List<Char> = [fold(first.char)]
  if units.get(at + 1) is some(second) and second.ends_pair { syllable.push(fold(second.char)) }
  spellings.letters_for(:hepburn, syllable) is some(letters) and is_consonant(letters[0])
}

// The ways to spell the next unit, or the next two together, whatever the vowel's length.
fn own_spellings(units: [Unit], place: Place) -> List<Way> {
  claim every way in result { way.to.at > place.at }

  unit = units.get(place.at) else return []
  to = place.next(units)
  var ways = List<Way>()
  for letters in take alone(unit) { ways.push(Way { letters, to }) }

  kana = fold(unit.char)
  if units.get(to.at) is some(second) and can_end_pair(second.char) {
    pair = [kana, fold(second.char)]
    for letters in take keyboard.all_keys_for(pair) + in_styles(pair) {
      ways.push(Way { letters, to: to.next(units) })
    }
  }

  // The styles spell a whole syllable, so "yo" is no way to spell the ょ of きょ.
  if not place.is_inside(units) and not to.is_inside(units) {
    for letters in take in_styles([kana]) { ways.push(Way { letters, to }) }
  }

  if as_particle(unit.char) is some(letters) { ways.push(Way { letters, to, is_particle: true }) }
  ways
}

table as_particle(char: Char) -> List<Char>? {
  'は' => ['w', 'a']
  'へ' => ['e']
  else => none
}

// Adds the ways in which these spellings begin a long vowel. Length marks come second, so that they
// also go on a kana that starts its long vowel afresh.
fn with_long_vowels(units: [Unit], take ways: List<Way>) -> List<Way> {
  var all = ways
  all.append(all.filter_map(way => starting_long_vowel(units, way)))
  all.append(all.flat_map(way => with_length_marks(units, way)))
  all
}

// If a way spells out a kana that lengthens a vowel, that kana may start a long vowel instead, as
// the お of のおう does in "noō".
fn starting_long_vowel(units: [Unit], way: Way) -> Way? {
  claim if result is some(other) { other.to.at == way.to.at }

  to = way.to.afresh(units)
  if to == way.to { none } else { Way { ..way, to } }
}

// If a way ends in a long vowel, a macron or a circumflex on that spells the next kana too.
fn with_length_marks(units: [Unit], way: Way) -> List<Way> {
  if not way.to.lengthens { return [] }
  [.., last] = way.letters else return []
  vowel = Vowel.of(last) else return []
  [Rules.hepburn, :kunrei].map(rules => Way {
    ..way,
    letters: way.letters[..way.letters.size - 1] + [reading.long_vowel(rules, vowel)],
    to: way.to.next(units),
  })
}

// What may stand for the kana that lengthens a vowel, besides that kana's own spellings.
table lengtheners(vowel: Char, strictness: Strictness) -> List<List<Char>> {
  _   | :strict => [[vowel]]
  'o' | :loose  => [['o'], [], ['u'], ['h']]
  _   | :loose  => [[vowel], []]
}

// The ways to spell a unit that don't depend on what's around it.
fn alone(unit: Unit) -> List<List<Char>> {
  (char, written) = (fold(unit.char), fold(unit.written))
  var found = keyboard.all_keys_for([char])
  found.push([char])
  if width.half_width(kana_sets.katakana(char)) is some(half) { found.push(half) }
  if punctuation.key_for(char) is some(key) { found.push([key]) }
  if typing.needs_escape(char) { found.push(['\\', char]) }

  if unit.mark is some(mark) {
    // The lossless style writes か゛ as "ka゛". No keys type ｶ, so "ka" doesn't begin ｶﾞ.
    for letters in take keyboard.all_keys_for([written]) + [[written]] {
      for form in voicing.forms_of(mark) { found.push(letters + [form]) }
    }
  } else if written != char {
    found.push([written])
  }

  found
}

fn in_styles(syllable: [Char]) -> List<List<Char>> {
  var found = List<List<Char>>()
  for system in System.all {
    if spellings.letters_for(system, syllable) is some(letters) { found.push_unique(letters) }
  }

  found
}
