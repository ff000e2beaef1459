// Romanizes kana for people to read, which goes by sound and doesn't keep every distinction.
//
// It works on groups. A group is a syllable, along with any ん or っ before it and any kana that
// makes its vowel long. One group is held until a character comes that isn't part of it.

import ./kana_kinds { is_kana, is_lead, is_n }
import ./kana_sets
import ./latin { is_consonant }
import ./punctuation
import ./spellings { Sound, System, Vowel }
import ./step { Held, Step, hold, settle }
import ./voicing
import ./width

// `merges` has the vowels that are written as one long vowel when kana repeat them. `assimilates`
// says whether ん is m before b, m and p.
pub table Rules | system: System | merges: Str | apostrophe: Str | assimilates: Bool {
  hepburn       | :hepburn       | "aueo"      | "'"             | false
  passport      | :hepburn       | "uo"        | ""              | true
  kunrei        | :kunrei        | "aiueo"     | "'"             | false
  nihon         | :nihon         | "aiueo"     | "'"             | false
}

// The letters for the start of some kana, and how many of the kana they stand for.
data Reading { letters: List<Char>, size: Size }
data Syllable { letters: Sound, size: Size }

fn Syllable.vowel(self) -> Vowel { @letters[@letters.size - 1] }

pub fn advance(rules: Rules, held: Held, char: Char) -> Step {
  claim if held.chars.size <= 4 { result.held.chars.size <= 4 }

  wide = width.full_width(char)
  chars = with_next(held.chars, punctuation.key_for(wide) else wide)
  group = read_group(rules, chars) else return settle(chars)
  if group.size == chars.size { return hold(chars) }

  rest = copy chars[group.size..]
  (if read_group(rules, rest) is none { settle(rest) } else { hold(rest) }).after(group.letters)
}

pub fn release(rules: Rules, held: Held) -> List<Char> {
  group = read_group(rules, held.chars) else return held.chars
  group.letters + held.chars[group.size..]
}

// Adds a character to the held kana. A voicing mark changes the last one, and an iteration mark
// repeats it, as in こゝろ and いすゞ.
pub fn with_next(kana: [Char], next: Char) -> List<Char> {
  [.., last] = kana else return [next]
  if voicing.with_mark(last, next) is some(voiced) { return kana[..kana.size - 1] + [voiced] }

  added = match next {
    'ゝ' | 'ヽ' => voicing.unvoiced(last) else last
    'ゞ' | 'ヾ' => voicing.voiced(last) else last
    else => next
  }

  kana + [added]
}

// Reads the first group, or returns none if the characters don't start with kana.
fn read_group(rules: Rules, chars: [Char]) -> Reading? {
  claim if result is some(group) { 1 <= group.size <= min(chars.size, 4) }

  // A full-size vowel never merges into a kana of the other set. ん and っ only go by it.
  claim if result is some(group) {
    every at in 1..group.size {
      chars[at - 1] is 'ん' | 'ン' | 'っ' | 'ッ'
        or not is_vowel_of_other_set(chars[at - 1], chars[at])
    }
  }

  first = kana_sets.hiragana(try chars.first())
  if first == 'ー' { return Reading { letters: ['-'], size: 1 } }
  if not is_lead(first) { return read_long_syllable(rules, chars) }

  next = read_long_syllable(rules, chars[1..]) else Reading { letters: [], size: 0 }
  lead = if is_n(first) { syllabic_n(rules, next.letters) } else { small_tsu(rules, next.letters) }

  Reading { letters: lead + next.letters, size: 1 + next.size }
}

// The apostrophe tells きんえん, kin'en, from きねん, kinen.
fn syllabic_n(rules: Rules, next: [Char]) -> List<Char> {
  match next {
    ['b' | 'm' | 'p', ..] if rules.assimilates => ['m']
    [letter, ..] if letter == 'y' or not is_consonant(letter) => "n{rules.apostrophe}".char_list()
    else => ['n']
  }
}

// With no consonant to double, っ is a glottal stop.
fn small_tsu(rules: Rules, next: [Char]) -> List<Char> {
  match next {
    ['c', ..] => ['t']
    [letter, ..] if is_consonant(letter) => [letter]
    else => rules.apostrophe.char_list()
  }
}

// Reads a syllable, and the kana after it too if that makes its vowel long.
fn read_long_syllable(rules: Rules, chars: [Char]) -> Reading? {
  kana = chars.map(kana_sets.hiragana)
  syllable = try read_syllable(rules.system, kana)
  Syllable { letters, size } = syllable
  if not is_lengthened(rules, syllable, chars, kana) { return Reading { letters, size } }

  // The お of よこお has its own letter, but stays in the group, since a kana may yet follow it.
  if rules == :passport and is_last_o(kana[size..]) {
    return Reading { letters: letters + ['o'], size: size + 1 }
  }

  long = long_vowel(rules, syllable.vowel())
  Reading { letters: letters[..letters.size - 1] + [long], size: size + 1 }
}

// Returns the vowel of the syllable that starts the characters, if any style writes it long. That's
// so if Kunrei does, since it merges all five vowels.
pub fn lengthened_vowel(chars: [Char]) -> Char? {
  // A syllable has at most two kana, and so has the one that might lengthen it.
  start = chars.first_items(4)
  kana = start.map(kana_sets.hiragana)
  syllable = try read_syllable(:kunrei, kana)
  if is_lengthened(:kunrei, syllable, start, kana) { syllable.vowel() } else { none }
}

// Whether the kana after the first syllable makes its vowel long. `kana` is `chars` in hiragana.
fn is_lengthened(rules: Rules, syllable: Syllable, chars: [Char], kana: [Char]) -> Bool {
  proved require 1 <= syllable.size and kana.size == chars.size

  (size, vowel) = (syllable.size, syllable.vowel())
  next = kana.get(size) else return false
  if is_length_mark(vowel, next) { return true }
  if not merges(rules, vowel, next) { return false }

  // を is a word by itself, and a change of set is taken to start one.
  changes_set = kana_sets.is_hiragana(chars[size - 1]) != kana_sets.is_hiragana(chars[size])
  not (kana[0] == 'を' or changes_set or joins_next(rules.system, kana[size..]))
}

// Whether the first kana is an お that no kana follows.
fn is_last_o(kana: [Char]) -> Bool {
  kana is ['お', ..] and not (kana is [_, next, ..] and is_kana(next))
}

// Whether the first kana belongs with the second, as the ウ of ハロウィン and of メリノウール does.
fn joins_next(system: System, kana: [Char]) -> Bool {
  syllable = read_syllable(system, kana) else return false
  syllable.size == 2 or (kana is [_, next, ..] and is_length_mark(syllable.vowel(), next))
}

fn read_syllable(system: System, kana: [Char]) -> Syllable? {
  for size in reverse 1..=min(kana.size, 2) {
    if spellings.letters_for(system, kana[..size]) is some(letters) {
      return Syllable { letters, size }
    }
  }

  none
}

fn is_length_mark(vowel: Char, next: Char) -> Bool {
  (vowel, next) is (_, 'ー') | ('a', 'ぁ') | ('i', 'ぃ') | ('u', 'ぅ') | ('e', 'ぇ') | ('o', 'ぉ')
}

fn merges(rules: Rules, vowel: Char, next: Char) -> Bool {
  rules.merges.chars.has(vowel)
    and (vowel, next) is ('a', 'あ') | ('i', 'い') | ('u', 'う') | ('e', 'え') | ('o', 'う' | 'お')
}

pub table long_vowel(rules: Rules, vowel: Vowel) -> Char {
  :passport         | _   => vowel
  :hepburn          | 'a' => 'ā'
  :hepburn          | 'i' => 'ī'
  :hepburn          | 'u' => 'ū'
  :hepburn          | 'e' => 'ē'
  :hepburn          | 'o' => 'ō'
  :kunrei or :nihon | 'a' => 'â'
  :kunrei or :nihon | 'i' => 'î'
  :kunrei or :nihon | 'u' => 'û'
  :kunrei or :nihon | 'e' => 'ê'
  :kunrei or :nihon | 'o' => 'ô'
}

spec fn is_vowel_of_other_set(kana: Char, next: Char) -> Bool {
  (kana is 'ぁ'..='ゖ' and next is 'ア' | 'イ' | 'ウ' | 'エ' | 'オ')
    or (kana is 'ァ'..='ヺ' and next is 'あ' | 'い' | 'う' | 'え' | 'お')
}
