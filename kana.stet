// Converts between kana and Roman letters.

pub module

import ./kana_sets

// Turns katakana into hiragana, and leaves everything else alone.
pub fn to_hiragana(text: Str) -> Text { Text.from_chars(text.char_list().map(kana_sets.hiragana)) }

// Turns hiragana into katakana, and leaves everything else alone.
pub fn to_katakana(text: Str) -> Text { Text.from_chars(text.char_list().map(kana_sets.katakana)) }
