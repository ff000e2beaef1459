// Lemmas on what a digit does to the keys after it, for the laws on numbers and the lossless style.

import ../kana { Conversion, converted, held_after }
import ../numbers { is_at_digit }
import ../step { Held, Step }
import ../typing { Script, advance, is_unfinished, release }
import ./last_key { last_key_is_known }
import ./runs { first_step, runs_join }

// What would be held if no digit had come before it.
pub spec fn without_digit(held: Held) -> Held {
  if held.follows == :digit { Held { chars: held.chars } } else { held }
}

// Unless the keys start with a full stop, a comma or a hyphen straight after a digit, they're typed
// as if there were no digit.
pub proof fn keys_ignore_digit(script: Script, held: Held, keys: [Char]) {
  require is_unfinished(held), not (is_at_digit(held) and keys is ['.' | ',' | '-', ..])
  decreases keys.size

  spec plain = without_digit(held)

  claim converted(:to_kana(script), held, keys) == converted(:to_kana(script), plain, keys)

  if keys.is_empty() or held.follows != :digit { return }
  next = advance(script, held, keys[0])
  prove keys == [keys[0]] + keys[1..]
  key_ignores_digit(script, held, keys[0])
  if next.settled == [] { keys_ignore_digit(script, next.held, keys[1..]) }
  plain_next = advance(script, plain, keys[0])
  prove converted(:to_kana(script), next.held, keys[1..])
    == converted(:to_kana(script), plain_next.held, keys[1..])
  first_step(:to_kana(script), held, keys[0], keys[1..])
  first_step(:to_kana(script), plain, keys[0], keys[1..])
}

proof fn key_ignores_digit(script: Script, held: Held, key: Char) {
  require is_unfinished(held),
    held.follows == :digit,
    not (is_at_digit(held) and key is '.' | ',' | '-')

  spec next = advance(script, held, key)
  spec plain = advance(script, without_digit(held), key)

  claim next.settled == plain.settled
  claim if next.settled == [] {
    next.held.chars != [] and plain.held == without_digit(next.held)
  } else {
    plain.held == next.held
  }
}

pub proof fn number_splits(script: Script, before: [Char], digit: Char, key: Char, after: [Char]) {
  require digit is '0'..='9', key is '.' | ',' | '-'

  spec conversion = Conversion.to_kana(script)

  claim converted(conversion, Held {}, before + [digit, key] + after)
    == converted(conversion, Held {}, before) + [digit, key] + converted(conversion, Held {}, after)

  held = held_after(conversion, Held {}, before)
  last_key_is_known(script, before)
  runs_join(conversion, Held {}, before, [digit] + ([key] + after))
  digit_is_typed(script, held, digit, [key] + after)
  key_stays(script, key, after)
}

proof fn key_stays(script: Script, key: Char, after: [Char]) {
  require key is '.' | ',' | '-'

  claim converted(:to_kana(script), Held { follows: :digit }, [key] + after)
    == [key] + converted(:to_kana(script), Held {}, after)

  prove advance(script, Held { follows: :digit }, key) == Step { settled: [key] }

  first_step(:to_kana(script), Held { follows: :digit }, key, after)
}

proof fn digit_is_typed(script: Script, held: Held, digit: Char, after: [Char]) {
  require is_unfinished(held), digit is '0'..='9'

  claim converted(:to_kana(script), held, [digit] + after)
    == release(script, held)
      + [digit]
      + converted(:to_kana(script), Held { follows: :digit }, after)

  digit_settles(script, held, digit)
  first_step(:to_kana(script), held, digit, after)
}

proof fn digit_settles(script: Script, held: Held, digit: Char) {
  require is_unfinished(held), digit is '0'..='9'

  spec next = advance(script, held, digit)

  claim next.settled == release(script, held) + [digit] and next.held == Held { follows: :digit }
}
