// In matching, what the letters for a ん or a っ ask of the next letters. A demand passes over any
// part of the text that takes none, such as a space.

import ./kana_kinds { is_kana, is_small_tsu }
import ./latin { is_vowel, without_length_mark }

pub type Demand =
  | nothing
  // They have to start with this consonant, as after the first t of "kitte" or the m of "shimbun".
  | initial(Char)
  // Strictly, a single n has to stay apart from the vowel or y of a kana, or it would spell another
  // word, as "kinen" does for きんえん.
  | apart_from_n

// What's left of a demand once the very next letter is known. An n is already apart from anything
// but a vowel or a y, and that includes a space.
pub fn Demand.before(self, next: Char?) -> Demand {
  if self != :apart_from_n or (next is some(letter) and is_vowel_or_y(letter)) {
    self
  } else {
    :nothing
  }
}

// Whether letters that start with `first` may go on to spell this character of the text. An n may
// touch the y that doubles for a っ, since the styles write んっや as "nyya".
pub fn Demand.allows(self, first: Char, spelled: Char) -> Bool {
  match self {
    :nothing => true
    :initial(consonant) => first == consonant
    :apart_from_n => not is_kana(spelled) or is_small_tsu(spelled)
  }
}

fn is_vowel_or_y(letter: Char) -> Bool {
  letter == 'y' or is_vowel(without_length_mark(letter) else letter)
}
