// Lemmas for the laws in proved.stet on what changing the kana set and widening leave alone.

import ../kana { advance, converted, held_after, release, settled_by }
import ../kana_sets { hiragana, katakana }
import ../step { Held }
import ./runs { first_step, runs_join }

pub proof fn each_is_changed(text: [Char]) {
  claim settled_by(:to_hiragana, Held {}, text) == text.map(hiragana)
  claim settled_by(:to_katakana, Held {}, text) == text.map(katakana)

  if text.size > 0 { each_is_changed(text[..text.size - 1]) }
}

pub proof fn widening_splits(before: [Char], char: Char, after: [Char]) {
  require char is not '｡'..='ﾟ'
  require char is not '\u{3099}'..='゜' or before.last() is not some('｡'..='ﾟ')

  claim converted(:widen, Held {}, before + [char] + after)
    == converted(:widen, Held {}, before) + [char] + converted(:widen, Held {}, after)

  held = held_after(:widen, Held {}, before)
  holds_only_half_width(before)
  other_character_settles(held, char)
  runs_join(:widen, Held {}, before, [char] + after)
  first_step(:widen, held, char, after)
}

proof fn holds_only_half_width(text: [Char]) {
  spec held = held_after(:widen, Held {}, text)

  claim held.chars == [] or (held.chars.size == 1 and text.last() is some('｡'..='ﾟ'))

  if text.size > 0 { holds_only_half_width(text[..text.size - 1]) }
}

proof fn other_character_settles(held: Held, char: Char) {
  require held.chars.size <= 1, char is not '｡'..='ﾟ'
  require char is not '\u{3099}'..='゜' or held.chars == []

  claim advance(:widen, held, char).settled == release(:widen, held) + [char]
  claim advance(:widen, held, char).held == Held {}
}

pub proof fn nothing_to_widen(text: [Char]) {
  require every char in text { char is not '｡'..='ﾟ' }

  claim settled_by(:widen, Held {}, text) == text and held_after(:widen, Held {}, text) == Held {}

  if text.size > 0 { nothing_to_widen(text[..text.size - 1]) }
}
