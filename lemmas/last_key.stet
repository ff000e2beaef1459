// What typing's state tells of the last key, for the lemmas on marks and on digits.

import ../kana { held_after }
import ../numbers { is_at_digit }
import ../step { Held }
import ../typing { Script, advance, is_unfinished }

// What's held only says that the last key was a digit or a backslash if it was.
pub proof fn last_key_is_known(script: Script, keys: [Char]) {
  spec held = held_after(:to_kana(script), Held {}, keys)

  claim is_unfinished(held)
  claim if is_at_digit(held) { keys is [.., '0'..='9'] }
  claim if held.chars is ['\\'] { keys is [.., '\\'] }

  last = keys.last() else return
  earlier = keys[..keys.size - 1]
  last_key_is_known(script, earlier)
  key_is_known(script, held_after(:to_kana(script), Held {}, earlier), last)
}

proof fn key_is_known(script: Script, held: Held, key: Char) {
  require is_unfinished(held)

  spec next = advance(script, held, key)

  claim if is_at_digit(next.held) { key is '0'..='9' }
  claim if next.held.chars is ['\\'] { key == '\\' }
}
