// The kinds of ASCII letter, in either case.

pub fn is_vowel(char: Char) -> Bool { char.lower_ascii() is 'a' | 'i' | 'u' | 'e' | 'o' }

pub fn is_consonant(char: Char) -> Bool { char.lower_ascii() is 'a'..='z' and not is_vowel(char) }
