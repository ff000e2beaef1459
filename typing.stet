// Turns Roman letters into kana, one key at a time.
//
// It holds a backslash, or the consonants that a syllable starts with. A consonant that can't
// continue those is a slip. It starts a syllable of its own, and the stray letters in front of it
// are held for one more key, in case a backspace takes the slip back.

import ./kana_sets
import ./keyboard
import ./latin { is_consonant, is_vowel, without_length_mark }
import ./numbers
import ./punctuation
import ./step { Held, Step, hold, settle }

// Which kana set typing writes. With `by_case`, a syllable that's all in capitals is katakana, and
// any other is hiragana.
pub type Script = by_case | hiragana | katakana

// Some or all of the held letters. With `follows_n`, they start with the second n of "nn", whose ん
// has already been written.
internal data Letters { chars: [Char], follows_n: Bool = false }

pub fn advance(script: Script, held: Held, key: Char) -> Step {
  claim if is_unfinished(held) { is_unfinished(result.held) }

  numbers.advance(held, key, () => {
    (stray, letters) = split_at_slip(held)
    add_key(script, letters, key).after(stray)
  })
}

// Returns what the held letters come to when nothing completes them.
pub fn release(script: Script, held: Held) -> List<Char> { break_off(script, all_letters(held)) }

internal fn all_letters(held: Held) -> Letters {
  Letters { chars: held.chars, follows_n: held.follows == :first_n }
}

// Returns the stray letters in front of a slip, if there is one, and then those that a key could
// join.
inline fn split_at_slip(held: Held) -> (List<Char>, Letters) {
  if held.chars.size <= 1 or keyboard.begins_syllable(lower_case(held.chars)) {
    return ([], all_letters(held))
  }

  slip = held.chars.size - 1
  (copy held.chars[..slip], Letters { chars: held.chars[slip..] })
}

// A key joins the letters if it can. Otherwise it breaks them off, and starts afresh.
internal fn add_key(script: Script, letters: Letters, key: Char) -> Step {
  if letters.chars.is_empty() { return start_afresh(script, key) }
  if letters.chars is ['\\'] and needs_escape(key) { return settle([key]) }
  if n_or_small_tsu(script, letters, key) is some(next) { return next }

  joined = if is_consonant(key) {
    add_consonant(letters, key)
  } else {
    add_vowel(script, letters.chars, key)
  }

  joined else start_afresh(script, key).after(break_off(script, letters))
}

// Letters that make no syllable come out as they were typed, except that an n is ん. They never
// have more than one.
internal fn break_off(script: Script, letters: Letters) -> List<Char> {
  var chars = copy letters.chars
  at = chars.find_where(letter => letter is 'n' | 'N') else return chars
  if letters.follows_n {
    _ = chars.remove(at)
  } else {
    chars[at] = if is_for_katakana(script, [chars[at]]) { 'ン' } else { 'ん' }
  }

  chars
}

// Whether a character has to have a backslash before it to be typed as itself.
pub fn needs_escape(char: Char) -> Bool {
  char is 'a'..='z' | 'A'..='Z' | '-' | '\\'
    or without_length_mark(char) is not none
    or punctuation.mark_for(char) is not none
}

// Settles a single letter that the key makes a kana by itself: ん, or the っ of a doubled
// consonant. Returns none for any other letters and key.
fn n_or_small_tsu(script: Script, letters: Letters, key: Char) -> Step? {
  [letter] = letters.chars else return none
  match (letter.lower_ascii(), key.lower_ascii()) {
    ('n', '\'' | '’') => settle(break_off(script, letters))
    // The second n may start a syllable, as in "onna". If it doesn't, it was part of this ん.
    ('n', 'n') => Step {
      settled: break_off(script, letters),
      held: Held { chars: [key], follows: if letters.follows_n { :other } else { :first_n } },
    }
    ('n', second) if is_consonant(second) and second != 'y' =>
      hold([key]).after(break_off(script, letters))
    ('m', 'b' | 'm' | 'p') => hold([key]).after(in_script(script, [letter], ['ん']))
    (first, second) if first == second or (first == 't' and second == 'c') =>
      hold([key]).after(in_script(script, [letter], ['っ']))
    else => none
  }
}

// Handles a key that has no letters to join.
internal fn start_afresh(script: Script, key: Char) -> Step {
  if key == '-' { return settle(['ー']) }
  if punctuation.mark_for(key) is some(mark) { return settle([mark]) }
  if key == '\\' or is_consonant(key) { return hold([key]) }
  add_vowel(script, [], key) else settle([key])
}

// Holds a consonant with the others, even if it's a slip. But letters that begin with an n don't
// wait for a backspace, so it returns none for a slip after those.
fn add_consonant(letters: Letters, key: Char) -> Step? {
  chars = letters.chars + [key]
  if chars is ['n' | 'N', ..] and not keyboard.begins_syllable(lower_case(chars)) { return none }
  Step { held: Held { chars, follows: if letters.follows_n { :first_n } else { :other } } }
}

// Settles the consonants and the key, if that's a vowel which makes a syllable of them.
internal fn add_vowel(script: Script, consonants: [Char], key: Char) -> Step? {
  vowel = without_length_mark(key) else key
  if not is_vowel(vowel) { return none }

  letters = consonants + [vowel]
  syllable = in_script(script, letters, try keyboard.kana_for(lower_case(letters)))
  if vowel == key { return settle(syllable) }
  settle(syllable + [lengthener(vowel, is_for_katakana(script, letters))])
}

internal fn lower_case(letters: [Char]) -> List<Char> {
  letters.map(letter => letter.lower_ascii())
}

// The kana that makes a vowel long. Hiragana spells a long o as おう far more often than as おお.
table lengthener(vowel: Char, is_katakana: Bool) -> Char {
  _          | true  => 'ー'
  'a' or 'A' | false => 'あ'
  'i' or 'I' | false => 'い'
  'e' or 'E' | false => 'え'
  _          | false => 'う'
}

fn in_script(script: Script, letters: [Char], take hiragana: List<Char>) -> List<Char> {
  if is_for_katakana(script, letters) { hiragana.map(kana_sets.katakana) } else { hiragana }
}

fn is_for_katakana(script: Script, letters: [Char]) -> Bool {
  match script {
    :by_case => letters.all(letter => letter is 'A'..='Z')
    :hiragana => false
    :katakana => true
  }
}

// Typing holds nothing but a backslash, or the consonants that a syllable starts with and perhaps a
// slip after them.
pub spec fn is_unfinished(held: Held) -> Bool {
  if held.follows == :first_n {
    held.chars is ['n' | 'N'] | ['n' | 'N', 'y' | 'Y']
  } else {
    held.chars is [] | ['\\']
      or keyboard.is_beginning(held.chars)
      or (held.chars is [.., slip]
        and is_consonant(slip)
        and held.chars is not ['n' | 'N', ..]
        and keyboard.is_beginning(held.chars[..held.chars.size - 1]))
  }
}
