// Romanizes kana as the keys that would type them, so that `to_kana` gives the same text back.

import ./kana_kinds { is_lead, is_n, is_small_tsu }
import ./latin { is_consonant, is_vowel }
import ./numbers
import ./punctuation
import ./spellings
import ./step { Held, Step, hold, settle }
import ./typing

pub fn advance(held: Held, char: Char) -> Step {
  claim if is_unfinished(held) { is_unfinished(result.held) }

  numbers.advance(held, char, () => add_char(held, char))
}

// Handles a character by the kana that are held, whatever was settled before them.
internal fn add_char(held: Held, char: Char) -> Step {
  match held.chars {
    [kana] => follow(kana, char)
    [lead, kana] => follow(kana, char).after(spell_before(lead, kana))
    else => begin(char)
  }
}

pub fn release(held: Held) -> List<Char> {
  match held.chars {
    [kana] => spell(kana)
    [lead, kana] => spell_before(lead, kana) + spell(kana)
    else => []
  }
}

// Handles the character after a held kana.
internal fn follow(kana: Char, char: Char) -> Step {
  if spellings.lossless_keys_for([kana, char]) is some(keys) { return settle(keys) }

  // ん and っ wait for the syllable that they're spelled by, since a backspace could still take it.
  if is_lead(kana) and spellings.begins_pair(char) { return hold([kana, char]) }
  begin(char).after(spell_before(kana, char))
}

// Holds a kana whose spelling depends on what follows it.
internal fn begin(char: Char) -> Step {
  if is_lead(char) or spellings.begins_pair(char) { hold([char]) } else { settle(spell(char)) }
}

// Spells a character by itself. One that typing would turn into kana or a mark is escaped.
internal fn spell(char: Char) -> List<Char> {
  if is_n(char) { return [in_case_of(char, 'n')] }
  if spellings.lossless_keys_for([char]) is some(keys) { return keys }
  if punctuation.key_for(char) is some(key) { return [key] }
  if typing.needs_escape(char) { ['\\', char] } else { [char] }
}

internal fn spell_before(kana: Char, next: Char) -> List<Char> {
  if is_n(kana) and could_join_n(next) { return [in_case_of(kana, 'n'), '\''] }
  if is_small_tsu(kana) and doubling_letter(next) is some(letter) {
    return [in_case_of(kana, letter)]
  }

  spell(kana)
}

// Whether an n just before this character might be read as something other than ん.
internal fn could_join_n(next: Char) -> Bool {
  letter = first_letter(next)
  is_small_tsu(next) or is_vowel(letter) or letter is 'y' | 'n' | '\'' | '’'
}

// Returns the letter that types a っ before this character. There's none for n and m, since "nn"
// and "mm" type ん, or for another っ, whose own spelling isn't known yet.
internal fn doubling_letter(next: Char) -> Char? {
  if is_small_tsu(next) { return none }
  match first_letter(next) {
    'n' | 'm' => none
    'c' => 't'
    letter if is_consonant(letter) => letter
    else => none
  }
}

internal fn first_letter(char: Char) -> Char { spell(char)[0].lower_ascii() }

internal fn in_case_of(kana: Char, letter: Char) -> Char {
  if kana is 'ン' | 'ッ' { letter.upper_ascii() } else { letter }
}

// This style holds nothing but one or two kana.
pub spec fn is_unfinished(held: Held) -> Bool {
  held.follows != :first_n
    and held.chars.size <= 2
    and every char in held.chars { char is 'ぁ'..='ヶ' }
}
