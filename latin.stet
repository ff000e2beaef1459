// The kinds of Latin letter, in either case. Only the ASCII ones count as vowels and consonants.

pub fn is_vowel(char: Char) -> Bool { char.lower_ascii() is 'a' | 'i' | 'u' | 'e' | 'o' }

pub fn is_consonant(char: Char) -> Bool { char.lower_ascii() is 'a'..='z' and not is_vowel(char) }

// Returns the plain vowel under a macron or a circumflex, or none if the letter has neither.
pub table without_length_mark(letter: Char) -> Char? {
  'ā' or 'â' => 'a'
  'ī' or 'î' => 'i'
  'ū' or 'û' => 'u'
  'ē' or 'ê' => 'e'
  'ō' or 'ô' => 'o'
  'Ā' or 'Â' => 'A'
  'Ī' or 'Î' => 'I'
  'Ū' or 'Û' => 'U'
  'Ē' or 'Ê' => 'E'
  'Ō' or 'Ô' => 'O'
  else       => none
}
