// Turns Roman letters into kana, one key at a time.

import ./kana_sets
import ./keyboard
import ./latin { is_consonant, is_vowel }
import ./punctuation
import ./step { Held, Step, hold, settle }

// Which kana set typing writes. With `by_case`, a syllable that's all in capitals is katakana, and
// any other is hiragana.
pub type Script = by_case | hiragana | katakana

pub fn press(script: Script, held: Held, key: Char) -> Step {
  claim if is_unfinished(held) { is_unfinished(result.held) }

  is_in_number = held.is_at_digit() and punctuation.stays_after_digit(key)
  (if is_in_number { settle([key]) } else { add_key(script, held, key) }).noting_digit(held)
}

// Handles a key by the letters that are held, whatever was settled before them.
internal fn add_key(script: Script, held: Held, key: Char) -> Step {
  // The slip wasn't taken back, so the letters before it come out as they were typed.
  if held.ends_in_slip and held.chars is [.., slip] {
    stray = held.chars[..held.chars.size - 1]
    return follow(script, Held { chars: [slip] }, key).after(stray)
  }

  follow(script, held, key)
}

// Handles a key after letters that have no slip.
internal fn follow(script: Script, held: Held, key: Char) -> Step {
  if held.chars.is_empty() { return begin(script, key) }
  if held.chars is ['\\'] and needs_escape(key) { return settle([key]) }
  if held.chars is [letter] and press_second(script, held, letter, key) is some(next) {
    return next
  }

  longer = if is_consonant(key) { add_consonant(held, key) } else { add_vowel(script, held, key) }
  longer else begin(script, key).after(release(script, held))
}

// Returns what the held letters come to when nothing completes them.
pub fn release(script: Script, held: Held) -> List<Char> {
  if held.ends_in_slip and held.chars is [.., n] and n is 'n' | 'N' {
    return held.chars[..held.chars.size - 1] + in_script(script, [n], ['ん'])
  }

  if held.chars is not ['n' | 'N', ..] { return held.chars }
  if held.follows_n { return copy held.chars[1..] }
  in_script(script, held.chars[..1], ['ん']) + held.chars[1..]
}

// Whether a character has to have a backslash before it to be typed as itself.
pub fn needs_escape(char: Char) -> Bool {
  char is 'a'..='z' | 'A'..='Z' | '-' | '\\'
    or without_length_mark(char) is not none
    or punctuation.mark_for(char) is not none
}

// Handles the pairs in which the first letter is a kana by itself: ん, or the っ of a doubled
// consonant. Returns none for any other pair.
fn press_second(script: Script, held: Held, letter: Char, key: Char) -> Step? {
  match (letter.lower_ascii(), key.lower_ascii()) {
    ('n', '\'' | '’') => settle(release(script, held))
    // The second n may start a syllable, as in "onna". If it doesn't, it was part of this ん.
    ('n', 'n') => Step {
      settled: release(script, held),
      held: Held { chars: [key], follows_n: not held.follows_n },
    }
    ('n', second) if is_consonant(second) and second != 'y' =>
      hold([key]).after(release(script, held))
    ('m', 'b' | 'm' | 'p') => hold([key]).after(in_script(script, [letter], ['ん']))
    (first, second) if first == second or (first == 't' and second == 'c') =>
      hold([key]).after(in_script(script, [letter], ['っ']))
    else => none
  }
}

// Handles a key that has nothing held before it.
fn begin(script: Script, key: Char) -> Step {
  if key == '-' { return settle(['ー']) }
  if punctuation.mark_for(key) is some(mark) { return settle([mark]) }
  if key == '\\' or is_consonant(key) { return hold([key]) }
  add_vowel(script, Held {}, key) else settle([key])
}

// Holds the key too. If no vowel could make a syllable of it and the held letters, it's a slip,
// which is only held with letters that don't begin with an n.
fn add_consonant(held: Held, key: Char) -> Step? {
  letters = held.chars + [key]
  ends_in_slip = not keyboard.begins_syllable(lower_case(letters))
  if ends_in_slip and held.chars is ['n' | 'N', ..] { return none }
  Step { held: Held { ..held, chars: letters, ends_in_slip } }
}

// Settles the held letters and the key, if that's a vowel which makes a syllable of them.
internal fn add_vowel(script: Script, held: Held, key: Char) -> Step? {
  vowel = without_length_mark(key) else key
  if not is_vowel(vowel) { return none }

  letters = held.chars + [vowel]
  syllable = in_script(script, letters, try keyboard.kana_for(lower_case(letters)))
  if vowel == key { return settle(syllable) }
  settle(syllable + [lengthener(vowel, is_for_katakana(script, letters))])
}

internal fn lower_case(letters: [Char]) -> List<Char> {
  letters.map(letter => letter.lower_ascii())
}

// Returns the plain vowel under a macron or a circumflex, or none if the letter has neither.
pub table without_length_mark(letter: Char) -> Char? {
  'ā' or 'â' => 'a'
  'ī' or 'î' => 'i'
  'ū' or 'û' => 'u'
  'ē' or 'ê' => 'e'
  'ō' or 'ô' => 'o'
  'Ā' or 'Â' => 'A'
  'Ī' or 'Î' => 'I'
  'Ū' or 'Û' => 'U'
  'Ē' or 'Ê' => 'E'
  'Ō' or 'Ô' => 'O'
  else       => none
}

// The kana that makes a vowel long. Hiragana spells a long o as おう far more often than as おお.
table lengthener(vowel: Char, is_katakana: Bool) -> Char {
  _          | true  => 'ー'
  'a' or 'A' | false => 'あ'
  'i' or 'I' | false => 'い'
  'e' or 'E' | false => 'え'
  _          | false => 'う'
}

fn in_script(script: Script, letters: [Char], hiragana: [Char]) -> List<Char> {
  if is_for_katakana(script, letters) { hiragana.map(kana_sets.katakana) } else { copy hiragana }
}

fn is_for_katakana(script: Script, letters: [Char]) -> Bool {
  match script {
    :by_case => letters.all(letter => letter is 'A'..='Z')
    :hiragana => false
    :katakana => true
  }
}

// Typing holds nothing but a backslash, or the consonants that a syllable starts with and perhaps a
// slip after them.
pub spec fn is_unfinished(held: Held) -> Bool {
  if held.ends_in_slip {
    not held.follows_n
      and held.chars is [.., slip]
      and is_consonant(slip)
      and held.chars is not ['n' | 'N', ..]
      and keyboard.is_beginning(held.chars[..held.chars.size - 1])
      and not keyboard.begins_syllable(lower_case(held.chars))
  } else if held.follows_n {
    not held.follows_digit and held.chars is ['n' | 'N'] | ['n' | 'N', 'y' | 'Y']
  } else {
    held.chars is [] | ['\\'] or keyboard.is_beginning(held.chars)
  }
}
