// Lemmas for the law that the keys . , ? and ! type their marks.

import ../kana { Conversion, converted, held_after }
import ../numbers { is_at_digit }
import ../step { Held }
import ../typing { Script, advance, is_unfinished, release }
import ./last_key { last_key_is_known }
import ./runs { first_step, runs_join }

// The four keys and their marks. This doesn't use the tables that it's there to check.
pub spec fn is_key_of(key: Char, mark: Char) -> Bool {
  (key, mark) is ('.', '。') | (',', '、') | ('?', '？') | ('!', '！')
}

pub proof fn mark_splits(script: Script, before: [Char], key: Char, mark: Char, after: [Char]) {
  require is_key_of(key, mark), before is not [.., '\\']
  require key is '?' | '!' or before is not [.., '0'..='9']

  spec conversion = Conversion.to_kana(script)

  claim converted(conversion, Held {}, before + [key] + after)
    == converted(conversion, Held {}, before) + [mark] + converted(conversion, Held {}, after)

  held = held_after(conversion, Held {}, before)
  last_key_is_known(script, before)
  mark_settles(script, held, key, mark)
  runs_join(conversion, Held {}, before, [key] + after)
  first_step(conversion, held, key, after)
}

proof fn mark_settles(script: Script, held: Held, key: Char, mark: Char) {
  require is_unfinished(held), is_key_of(key, mark), held.chars is not ['\\']
  require key is '?' | '!' or not is_at_digit(held)

  spec next = advance(script, held, key)

  claim next.settled == release(script, held) + [mark] and next.held == Held {}
}
