// The two kana sets, which Unicode lays out in the same order.

const distance: u32 = u32('ア') - u32('あ')

// Whether this is a hiragana that has a counterpart in katakana.
pub fn is_hiragana(char: Char) -> Bool { char is 'ぁ'..='ゖ' | 'ゝ' | 'ゞ' }

// Whether this is a katakana that has a counterpart in hiragana, which ヷ, ヸ, ヹ and ヺ don't.
pub fn is_katakana(char: Char) -> Bool { char is 'ァ'..='ヶ' | 'ヽ' | 'ヾ' }

pub fn hiragana(char: Char) -> Char {
  claim if is_katakana(char) { is_hiragana(result) } else { result == char }

  // The same, by Unicode's numbers and none of this file's.
  claim Int(result)
    == Int(char) - if Int(char) is 0x30a1..=0x30f6 | 0x30fd | 0x30fe { 0x60 } else { 0 }

  if is_katakana(char) { Char(u32(char) - distance) } else { char }
}

pub fn katakana(char: Char) -> Char {
  claim if is_hiragana(char) { is_katakana(result) } else { result == char }
  claim Int(result)
    == Int(char) + if Int(char) is 0x3041..=0x3096 | 0x309d | 0x309e { 0x60 } else { 0 }

  if is_hiragana(char) { Char(u32(char) + distance) } else { char }
}
