// Lemmas about single keys, for the laws on a pending n in proved.stet.

import ../kana_sets { hiragana }
import ../keyboard { kana_for }
import ../latin
import ../step { Held }
import ../typing { Script, advance, is_unfinished, release }

// The kana that n makes with each vowel.
pub table na_row(key: Char) -> Char? {
  'a' or 'A' or 'ā' or 'Ā' or 'â' or 'Â' => 'な'
  'i' or 'I' or 'ī' or 'Ī' or 'î' or 'Î' => 'に'
  'u' or 'U' or 'ū' or 'Ū' or 'û' or 'Û' => 'ぬ'
  'e' or 'E' or 'ē' or 'Ē' or 'ê' or 'Ê' => 'ね'
  'o' or 'O' or 'ō' or 'Ō' or 'ô' or 'Ô' => 'の'
  else                                   => none
}

pub spec fn is_n_or_ny(letters: [Char]) -> Bool { letters is ['n' | 'N'] | ['n' | 'N', 'y' | 'Y'] }

pub proof fn n_is_held(script: Script, held: Held, n: Char) {
  require is_unfinished(held), held.chars != ['\\'], n is 'n' | 'N'

  spec next = advance(script, held, n)

  claim next.held.chars.last() == n
  claim next.settled + next.held.chars[..next.held.chars.size - 1] == release(script, held)
  claim if held.chars is [] | ['n' | 'N', ..] | [.., 'n' | 'N'] { next.held.chars == [n] }
  claim (next.held.follows == :first_n)
    == (held.chars is [.., 'n' | 'N'] and held.follows != :first_n)
}

pub proof fn n_is_released(script: Script, held: Held) {
  require is_unfinished(held)

  claim if held.chars is [.., n] and n is 'n' | 'N' {
    release(script, held)
      == held.chars[..held.chars.size - 1]
        + if held.follows == :first_n {
          []
        } else if script == :katakana or (script == :by_case and n == 'N') {
          ['ン']
        } else {
          ['ん']
        }
  }
}

pub proof fn y_is_held(script: Script, held: Held, y: Char) {
  require is_unfinished(held), held.chars is ['n' | 'N'], y is 'y' | 'Y'

  spec next = advance(script, held, y)

  claim next.settled == [] and next.held == Held { ..held, chars: held.chars + [y] }
  claim release(script, next.held) == release(script, held) + [y]
}

pub proof fn vowel_after_n(script: Script, held: Held, vowel: Char) {
  require is_unfinished(held), is_n_or_ny(held.chars), na_row(vowel) is not none

  spec next = advance(script, held, vowel)

  claim next.settled is [first, ..]
    and hiragana(first) == if held.chars.size == 1 { na_row(vowel) } else { 'に' }
  claim next.held == Held {}

  plain = latin.without_length_mark(vowel) else vowel
  letters = typing.lower_case(held.chars + [plain])
  prove letters
    == if held.chars.size == 1 {
      ['n', plain.lower_ascii()]
    } else {
      ['n', 'y', plain.lower_ascii()]
    }

  n_row_is_typed(vowel, plain.lower_ascii())
  prove typing.add_vowel(script, held.chars, vowel) == next
}

proof fn n_row_is_typed(key: Char, vowel: Char) {
  require na_row(key) is not none, vowel == (latin.without_length_mark(key) else key).lower_ascii()

  claim vowel is 'a' | 'i' | 'u' | 'e' | 'o'
  claim kana_for(['n', vowel]) is some([kana]) and kana == na_row(key)
  claim kana_for(['n', 'y', vowel]) is some(['に', _])
}

pub proof fn other_key_after_n(script: Script, held: Held, key: Char) {
  require is_unfinished(held),
    is_n_or_ny(held.chars),
    na_row(key) is none,
    held.chars.size == 2 or key is not ('y' | 'Y')

  spec next = advance(script, held, key)
  spec afresh = advance(script, Held {}, key)

  claim if held.chars.size == 1 and key is '\'' | '’' {
    next.settled == release(script, held) and next.held.chars == []
  } else {
    next.settled == release(script, held) + afresh.settled and next.held.chars == afresh.held.chars
  }
}

pub proof fn key_after_slip(script: Script, held: Held, alone: Held, key: Char) {
  require is_unfinished(held), held.chars is [_, .., 'n' | 'N']
  require is_unfinished(alone),
    alone.chars == held.chars[held.chars.size - 1..],
    alone.follows != :first_n

  spec stray = held.chars[..held.chars.size - 1]
  spec next = advance(script, held, key)
  spec next_alone = advance(script, alone, key)

  claim release(script, held) == stray + release(script, alone)
  claim next.settled == stray + next_alone.settled and next.held.chars == next_alone.held.chars
  claim release(script, next.held) == release(script, next_alone.held)
}
