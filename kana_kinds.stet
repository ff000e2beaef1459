// The kinds of full-width kana, in either set.

import ./kana_sets

// Whether it's a kana that the package romanizes, which ー is, and the iteration marks aren't.
pub fn is_kana(char: Char) -> Bool { char is 'ぁ'..='ゖ' | 'ァ'..='ヺ' | 'ー' }

pub fn is_n(char: Char) -> Bool { char is 'ん' | 'ン' }

pub fn is_small_tsu(char: Char) -> Bool { char is 'っ' | 'ッ' }

// Whether it's ん or っ, which lead into the next syllable and are spelled by it.
pub fn is_lead(char: Char) -> Bool { is_n(char) or is_small_tsu(char) }

// Whether a character can be the second of two kana that are spelled together. Few are, so asking
// this first saves looking most pairs up.
pub fn can_end_pair(char: Char) -> Bool {
  kana_sets.hiragana(char) is 'ぁ' | 'ぃ' | 'ぅ' | 'ぇ' | 'ぉ' | 'ゃ' | 'ゅ' | 'ょ' | 'ゎ'
}
