// Lemmas on what a digit does to the keys that are typed after it.

import ./kana { converted }
import ./runs { first_step }
import ./step { Held }
import ./typing { Script, add_key, is_unfinished, press }

// Any key but a full stop or a comma straight after a digit is typed as if there were no digit.
internal proof fn key_ignores_digit(script: Script, held: Held, key: Char) {
  require is_unfinished(held), not (held.is_at_digit() and key is '.' | ',')

  spec next = press(script, held, key)
  spec plain = add_key(script, Held { ..held, follows_digit: false }, key)

  claim next.settled == plain.settled and plain.held == Held { ..next.held, follows_digit: false }
  claim if held.follows_digit and next.settled == [] { next.held.chars != [] }
}

// So unless the keys start with one of those, the digit changes nothing.
internal proof fn keys_ignore_digit(script: Script, held: Held, keys: [Char]) {
  require is_unfinished(held), not (held.is_at_digit() and keys is ['.' | ',', ..])
  decreases keys.size

  spec plain = Held { ..held, follows_digit: false }

  claim converted(:to_kana(script), held, keys) == converted(:to_kana(script), plain, keys)

  if keys.is_empty() or not held.follows_digit { return }
  next = press(script, held, keys[0])
  prove keys == [keys[0]] + keys[1..]
  key_ignores_digit(script, held, keys[0])
  key_ignores_digit(script, plain, keys[0])
  first_step(:to_kana(script), held, keys[0], keys[1..])
  first_step(:to_kana(script), plain, keys[0], keys[1..])
  if next.settled == [] { keys_ignore_digit(script, next.held, keys[1..]) }
}
