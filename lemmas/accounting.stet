// What it means that nothing typed vanishes, and the proof of it.

import ../kana { converted }
import ../kana_sets { katakana }
import ../keyboard { kana_for }
import ../latin { is_consonant, is_vowel, without_length_mark }
import ../numbers { is_at_digit }
import ../step { Held, Step }
import ../typing {
  Letters, Script, add_key, advance, all_letters, is_unfinished, needs_escape, release,
  start_afresh,
}
import ./digits { without_digit }
import ./runs { first_step }

// Whether the keys and the text can be cut into as many pieces, none of them empty, so that each
// piece of the text is what its keys come out as.
pub spec fn accounts_for(keys: [Char], text: [Char]) -> Bool {
  decreases keys.size

  if keys.is_empty() { return text.is_empty() }
  any taken in 1..=keys.size {
    any written in 1..=text.size {
      comes_out_as(keys[..taken], keys[taken..].first(), text[..written])
        and accounts_for(keys[taken..], text[written..])
    }
  }
}

// Keys come out as they were typed, or as what they spell. `next` is the key after them.
spec fn comes_out_as(keys: [Char], next: Char?, text: [Char]) -> Bool {
  opaque

  text == keys
    or (keys is ['\\', key] and needs_escape(key) and text == [key])
    or (keys is ['-'] and text is ['ー'])
    or (keys, text) is (['.'], ['。']) | ([','], ['、']) | (['?'], ['？']) | (['!'], ['！'])
    or (spells_n(keys) and text is ['ん' | 'ン'])
    or (keys is [key] and next is some(following) and leans_on(key, following, text))
    or spells_syllable(keys, text)
}

spec fn spells_n(keys: [Char]) -> Bool {
  keys is ['n' | 'N'] | ['n' | 'N', 'n' | 'N' | '\'' | '’'] | ['n' | 'N', 'n' | 'N', '\'' | '’']
}

// A consonant can be ん or っ because of the one after it.
spec fn leans_on(key: Char, next: Char, text: [Char]) -> Bool {
  match (key.lower_ascii(), next.lower_ascii()) {
    ('m', 'b' | 'm' | 'p') => text is ['ん' | 'ン']
    ('t', 'c') => text is ['っ' | 'ッ']
    (first, second) => first == second and is_consonant(first) and text is ['っ' | 'ッ']
  }
}

// The text is the chart's kana for the keys, and one more if their vowel is marked as long.
spec fn spells_syllable(keys: [Char], text: [Char]) -> Bool {
  opaque

  if keys.size == 0 or keys.size > 4 { return false }
  (consonants, last) = (keys[..keys.size - 1], keys[keys.size - 1])
  vowel = without_length_mark(last) else last
  syllable = kana_for(typing.lower_case(consonants + [vowel])) else return false
  text.size == syllable.size + (if vowel == last { 0 } else { 1 })
    and (text[..syllable.size] == syllable or text[..syllable.size] == syllable.map(katakana))
    and (vowel == last or text[syllable.size] is 'あ' | 'い' | 'う' | 'え' | 'ー')
}

// # The proof
// It works back from the end of the text, one key at a time.

// `accounts_for`, of the held letters and then the keys. The second n of "nn", and an apostrophe
// after it, may instead belong to the ん that came before this text.
pub spec fn accounts_from(held: Held, keys: [Char], text: [Char]) -> Bool {
  accounts_for(held.chars + keys, text)
    or (held.follows == :first_n
      and held.chars.size > 0
      and accounts_for(held.chars[1..] + keys, text))
    or (held.follows == :first_n
      and held.chars.size == 1
      and keys is ['\'' | '’', ..]
      and accounts_for(keys[1..], text))
}

pub proof fn typing_accounts(script: Script, held: Held, keys: [Char]) {
  require is_unfinished(held)
  decreases keys.size

  claim accounts_from(held, keys, converted(:to_kana(script), held, keys))

  if keys.is_empty() {
    release_accounts(script, held, [], [])
    return
  }

  next = advance(script, held, keys[0])
  prove keys == [keys[0]] + keys[1..]
  typing_accounts(script, next.held, keys[1..])
  first_step(:to_kana(script), held, keys[0], keys[1..])
  text = converted(:to_kana(script), next.held, keys[1..])
  if is_at_digit(held) and keys[0] is '.' | ',' | '-' {
    add_unchanged([keys[0]], keys[1..], text)
  } else if has_no_slip(held) {
    advance_adds_key(script, held, keys[0])
    key_accounts(script, without_digit(held), keys[0], keys[1..], text)
  } else {
    slip_accounts(script, held, keys[0], keys[1..], text)
  }
}

spec fn has_no_slip(held: Held) -> Bool {
  held.chars.size <= 1 or keyboard.begins_syllable(typing.lower_case(held.chars))
}

// Outside a number, `advance` is `add_key` after any stray letters, and only notes a digit besides.
proof fn advance_adds_key(script: Script, held: Held, key: Char) {
  require is_unfinished(held), not (is_at_digit(held) and key is '.' | ',' | '-')

  spec next = advance(script, held, key)
  spec at = if has_no_slip(held) { 0 } else { held.chars.size - 1 }
  spec plain =
    add_key(script, Letters { chars: held.chars[at..], follows_n: held.follows == :first_n }, key)

  claim next.settled == held.chars[..at] + plain.settled and without_digit(next.held) == plain.held
  claim at == 0 or (held.follows != :first_n and is_consonant(held.chars[at]))
}

// The letters before a slip come out as they are, and the key follows the slip alone.
proof fn slip_accounts(script: Script, held: Held, key: Char, keys: [Char], text: [Char]) {
  spec next = advance(script, held, key)

  require is_unfinished(held), not has_no_slip(held), accounts_from(next.held, keys, text)

  claim accounts_from(held, [key] + keys, next.settled + text)

  (stray, slip) = (held.chars[..held.chars.size - 1], held.chars[held.chars.size - 1])
  settled = add_key(script, Letters { chars: [slip] }, key).settled
  advance_adds_key(script, held, key)
  key_accounts(script, Held { chars: [slip] }, key, keys, text)
  add_unchanged(stray, [slip] + ([key] + keys), settled + text)
}

proof fn key_accounts(script: Script, held: Held, key: Char, keys: [Char], text: [Char]) {
  spec next = add_key(script, all_letters(held), key)

  require is_unfinished(held), held.follows != :digit, has_no_slip(held)
  require accounts_from(next.held, keys, text)

  claim accounts_from(held, [key] + keys, next.settled + text)

  afresh = start_afresh(script, key)
  kind_of_step(script, held, key)
  if held.chars.is_empty() {
    first_key_accounts(script, key, keys, text)
  } else if only_holds(held, key, next) {
    // The key is only held, so the same keys are still to be accounted for.
    prove next.held.chars + keys == held.chars + ([key] + keys)
  } else if held.chars is ['n' | 'N'] and held.follows == :first_n and key is '\'' | '’' {
    // The apostrophe of "nn'" belongs to the ん that's already settled.
    prove accounts_for(keys, next.settled + text)
  } else if next.held.follows == :first_n {
    double_n_accounts(held.chars[0], key, next.settled[0], keys, text)
  } else if next.held == Held {} and is_piece(held.chars + [key], none, next.settled) {
    add_piece(held.chars + [key], none, next.settled, keys, text)
  } else if next.held == Held { chars: [key] } and is_piece(held.chars, key, next.settled) {
    add_piece(held.chars, key, next.settled, [key] + keys, text)
  } else {
    // The key breaks off the held letters, and starts afresh.
    first_key_accounts(script, key, keys, text)
    release_accounts(script, held, [key] + keys, afresh.settled + text)
  }
}

// The branches of `key_accounts` leave nothing out.
proof fn kind_of_step(script: Script, held: Held, key: Char) {
  require is_unfinished(held), held.follows != :digit, has_no_slip(held)

  spec next = add_key(script, all_letters(held), key)
  spec afresh = start_afresh(script, key)

  claim if held.chars.is_empty() {
    held == Held {}
  } else if only_holds(held, key, next) {
    key is not ('\'' | '’')
  } else if held.chars is ['n' | 'N'] and held.follows == :first_n and key is '\'' | '’' {
    next.settled == [] and next.held == Held {}
  } else if next.held.follows == :first_n {
    held.chars is ['n' | 'N']
      and key is 'n' | 'N'
      and next.held.chars == [key]
      and next.settled is ['ん' | 'ン']
  } else {
    (next.held == Held {} and is_piece(held.chars + [key], none, next.settled))
      or (next.held == Held { chars: [key] } and is_piece(held.chars, key, next.settled))
      or (next.held == afresh.held and next.settled == release(script, held) + afresh.settled)
  }

  syllable_is_piece(script, held, key)
}

spec fn only_holds(held: Held, key: Char, next: Step) -> Bool {
  next.settled == [] and next.held.chars == held.chars + [key] and next.held.follows == held.follows
}

proof fn syllable_is_piece(script: Script, held: Held, key: Char) {
  require held.chars.size <= 3

  claim if typing.add_vowel(script, held.chars, key) is some(next) {
    next.held == Held {} and is_piece(held.chars + [key], none, next.settled)
  }
}

proof fn first_key_accounts(script: Script, key: Char, keys: [Char], text: [Char]) {
  spec next = start_afresh(script, key)

  require accounts_from(next.held, keys, text)

  claim accounts_for([key] + keys, next.settled + text)

  if next.held.chars.is_empty() { add_piece([key], none, next.settled, keys, text) }
}

proof fn double_n_accounts(first: Char, second: Char, n: Char, keys: [Char], text: [Char]) {
  require first is 'n' | 'N', second is 'n' | 'N', n is 'ん' | 'ン'
  require accounts_from(Held { chars: [second], follows: :first_n }, keys, text)

  claim accounts_for([first, second] + keys, [n] + text)

  if accounts_for([second] + keys, text) {
    add_piece([first], none, [n], [second] + keys, text)
  } else if accounts_for(keys, text) {
    add_piece([first, second], none, [n], keys, text)
  } else {
    add_piece([first, second, keys[0]], none, [n], keys[1..], text)
  }
}

proof fn release_accounts(script: Script, held: Held, keys: [Char], text: [Char]) {
  require is_unfinished(held), accounts_for(keys, text)

  claim accounts_from(held, keys, release(script, held) + text)

  if held.chars is ['n' | 'N', ..] {
    rest = held.chars[1..]
    add_unchanged(rest, keys, text)
    if held.follows != :first_n {
      n = release(script, held)[..1]
      prove release(script, held) + text == n + (rest + text)

      // The n is a piece of its own, in front of the letters that come out unchanged.
      add_piece(held.chars[..1], none, n, rest + keys, rest + text)
    }
  } else if held.chars is [.., 'n' | 'N'] {
    size = held.chars.size - 1
    (stray, n) = (held.chars[..size], release(script, held)[size..])
    add_piece(held.chars[size..], none, n, keys, text)

    // This n is a slip, so the letters that come out unchanged are in front of it.
    add_unchanged(stray, held.chars[size..] + keys, n + text)
  } else {
    add_unchanged(held.chars, keys, text)
  }
}

spec fn is_piece(keys: [Char], next: Char?, text: [Char]) -> Bool {
  keys.size > 0 and text.size > 0 and comes_out_as(keys, next, text)
}

proof fn add_unchanged(piece: [Char], keys: [Char], text: [Char]) {
  require accounts_for(keys, text)

  claim accounts_for(piece + keys, piece + text)

  if piece.size > 0 { add_piece(piece, none, piece, keys, text) }
}

proof fn add_piece(typed: [Char], next: Char?, written: [Char], keys: [Char], text: [Char]) {
  require is_piece(typed, next, written), next is none or next == keys.first()
  require accounts_for(keys, text)

  claim accounts_for(typed + keys, written + text)

  prove comes_out_as(typed, keys.first(), written)
  prove (written + text)[..written.size] == written and (written + text)[written.size..] == text
}
