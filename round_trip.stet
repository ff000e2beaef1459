// The proof that `to_kana` undoes the lossless style.
//
// The constant `checked` types every syllable in the lossless chart, and doesn't compile if one
// comes out wrong. The lemmas carry that over to any text, one character at a time.

import ./kana { Converter, code_points, converted, held_after, settled_by }
import ./latin { is_consonant, is_vowel }
import ./lossless {
  begin, could_join_n, doubling_letter, first_letter, follow, in_case_of, is_lead, is_n,
  is_small_tsu, spell, spell_before,
}
import ./runs { first_step, runs_join, same_code_points }
import ./spellings { Chart, keys_for }
import ./step { Held, Step }
import ./typing

internal spec fn typed(keys: [Char]) -> [Char] { converted(:to_kana(:by_case), Held {}, keys) }

// What a text settles types back to all that's no longer held, whatever keys come after it.
internal proof fn settled_is_typed(held: Held, text: [Char], rest: [Char]) {
  require held.chars.size <= 2
  decreases text.size

  spec keys = settled_by(:romanize(:lossless), held, text)
  spec after = held_after(:romanize(:lossless), held, text)

  claim after.chars.size <= 2 and typed(keys) + after.chars == held.chars + text
  claim typed(keys + rest) == typed(keys) + typed(rest)

  last = text.last() else return
  earlier = text[..text.size - 1]
  between = held_after(:romanize(:lossless), held, earlier)
  next = lossless.advance(between, last)
  early_keys = settled_by(:romanize(:lossless), held, earlier)
  prove keys == early_keys + next.settled and after == next.held
  prove keys + rest == early_keys + (next.settled + rest)
  settled_is_typed(held, earlier, next.settled)
  settled_is_typed(held, earlier, next.settled + rest)
  step_converts_back(between, last, rest)
  prove typed(keys) == typed(early_keys) + typed(next.settled)
  prove typed(keys) + after.chars == typed(early_keys) + (typed(next.settled) + after.chars)
  prove typed(keys) + after.chars == (typed(early_keys) + between.chars) + [last]
}

internal proof fn release_is_typed(held: Held) {
  require held.chars.size <= 2

  claim typed(lossless.release(held)) == held.chars

  if held.chars.last() is some(kana) { character_is_typed(kana, []) }
  if held.chars is [lead, kana] { neighbor_is_typed(lead, kana, spell(kana)) }
}

// # One character

proof fn step_converts_back(held: Held, char: Char, rest: [Char]) {
  require held.chars.size <= 2

  spec next = lossless.advance(held, char)

  claim next.held.chars.size <= 2 and typed(next.settled) + next.held.chars == held.chars + [char]
  claim typed(next.settled + rest) == typed(next.settled) + typed(rest)

  prove next.settled + [] == next.settled and typed([]) == []
  step_is_typed(held, char, [])
  step_is_typed(held, char, rest)
}

// The step holds the last of the characters, and what it settles types the others.
spec fn step_is_right(chars: [Char], step: Step, rest: [Char]) -> Bool {
  size = chars.size - step.held.chars.size
  size >= 0
    and chars[size..] == step.held.chars
    and typed(step.settled + rest) == chars[..size] + typed(rest)
}

proof fn step_is_typed(held: Held, char: Char, rest: [Char]) {
  require held.chars.size <= 2

  claim step_is_right(held.chars + [char], lossless.advance(held, char), rest)

  kana = held.chars.last() else {
    begin_is_typed(char, rest)
    return
  }

  follow_is_typed(kana, char, rest)
  if held.chars is [lead, _] {
    keys = follow(kana, char).settled
    neighbor_is_typed(lead, kana, keys + rest)
  }
}

proof fn begin_is_typed(char: Char, rest: [Char]) {
  claim step_is_right([char], begin(char), rest)

  if not is_n(char) { character_is_typed(char, rest) }
}

proof fn follow_is_typed(kana: Char, char: Char, rest: [Char]) {
  claim step_is_right([kana, char], follow(kana, char), rest)
  claim is_lead(kana) or starts_as_expected(follow(kana, char).settled, kana)

  if keys_for([kana, char]) is some(keys) {
    chart_is_right([kana, char], keys)
    syllable_is_typed([kana, char], keys, rest)
  } else if not (is_lead(kana) and spellings.begins_pair(char)) {
    keys = begin(char).settled
    begin_is_typed(char, rest)
    neighbor_is_typed(kana, char, keys + rest)
  }
}

// ん and っ are spelled from the next character alone. This says that what's written for that
// character starts as they expect.
spec fn starts_as_expected(keys: [Char], char: Char) -> Bool {
  keys.size > 0 and (is_vowel(first_letter(char)) or keys[0] == spell(char)[0])
}

// # What typing makes of it

proof fn character_is_typed(char: Char, rest: [Char]) {
  require not is_n(char) or rest.size == 0
  claim typed(spell(char) + rest) == [char] + typed(rest)

  if is_n(char) {
    // This ん is the last character, so finishing settles it.
    first_step(:to_kana(:by_case), Held {}, in_case_of(char, 'n'), rest)
  } else if keys_for([char]) is some(keys) {
    syllable_is_typed([char], keys, rest)
  } else if typing.needs_escape(char) {
    two_keys('\\', char, rest)
  } else {
    first_step(:to_kana(:by_case), Held {}, char, rest)
  }
}

proof fn neighbor_is_typed(char: Char, next: Char, rest: [Char]) {
  require not is_lead(char) or is_lead(next) or starts_as_expected(rest, next)
  claim typed(spell_before(char, next) + rest) == [char] + typed(rest)

  prove rest.size == 0 or rest == [rest[0]] + rest[1..]

  if is_n(char) and could_join_n(next) {
    two_keys(in_case_of(char, 'n'), '\'', rest)
  } else if is_n(char) {
    if keys_for([next]) is some(keys) { chart_is_right([next], keys) }
    n_is_typed(char, rest[0], rest[1..])
  } else if is_small_tsu(char) and doubling_letter(next) is some(letter) {
    small_tsu_is_typed(char, letter, rest[0], rest[1..])
  } else {
    character_is_typed(char, rest)
  }
}

proof fn n_is_typed(n: Char, key: Char, rest: [Char]) {
  require is_n(n), not is_vowel(key), typing.without_length_mark(key) is none
  require key.lower_ascii() is not ('y' | 'n' | '\'' | '’')
  claim typed([in_case_of(n, 'n'), key] + rest) == [n] + typed([key] + rest)

  two_keys(in_case_of(n, 'n'), key, rest)
  first_step(:to_kana(:by_case), Held {}, key, rest)
}

proof fn small_tsu_is_typed(tsu: Char, letter: Char, key: Char, rest: [Char]) {
  require is_small_tsu(tsu), is_consonant(key), letter is not ('n' | 'm')
  require letter == if key is 'c' | 'C' { 't' } else { key.lower_ascii() }
  claim typed([in_case_of(tsu, letter), key] + rest) == [tsu] + typed([key] + rest)

  two_keys(in_case_of(tsu, letter), key, rest)
  first_step(:to_kana(:by_case), Held {}, key, rest)
}

proof fn syllable_is_typed(syllable: [Char], keys: [Char], rest: [Char]) {
  require keys_for(syllable) is some(found) and found == keys
  claim typed(keys + rest) == syllable + typed(rest)

  chart_is_right(syllable, keys)
  runs_join(:to_kana(:by_case), Held {}, keys, rest)
}

// The first of the two keys is one that typing holds.
proof fn two_keys(first: Char, second: Char, rest: [Char]) {
  require first == '\\' or is_consonant(first)

  spec next = typing.press(:by_case, Held { chars: [first] }, second)

  claim typed([first, second] + rest)
    == next.settled + converted(:to_kana(:by_case), next.held, rest)

  first_step(:to_kana(:by_case), Held {}, first, [second] + rest)
  first_step(:to_kana(:by_case), Held { chars: [first] }, second, rest)
}

// # The chart

// The keys type the syllable and leave nothing pending, and they start as ん and っ expect.
spec fn is_right(syllable: [Char], keys: [Char]) -> Bool {
  settled_by(:to_kana(:by_case), Held {}, keys) == syllable
    and held_after(:to_kana(:by_case), Held {}, keys) == Held {}
    and syllable.size > 0
    and starts_as_expected(keys, syllable[0])
    and typing.without_length_mark(keys[0]) is none
}

proof fn chart_is_right(syllable: [Char], keys: [Char]) {
  require keys_for(syllable) is some(found) and found == keys
  claim is_right(syllable, keys)

  prove identical(checked.entries, spellings.keys)
}

type CheckedChart { entries: Chart }
  claim every syllable, keys in @entries { is_right(syllable, keys) }

const checked: CheckedChart =
  check_chart(spellings.keys) else panic("some keys don't type their kana")

fn check_chart(chart: Chart) -> CheckedChart? {
  for syllable, keys in chart {
    if not check_entry(syllable, keys) { return none }
  }

  CheckedChart { entries: chart }
}

fn check_entry(syllable: [Char], keys: [Char]) -> Bool {
  claim if result { is_right(syllable, keys) }

  var converter = Converter.new()
  text = Text.from_chars(keys)
  settled = converter.feed(text).settled.char_list()
  ([first, ..], [key, ..]) = (syllable, keys) else return false
  settled == syllable
    and converter.held == Held {}
    and typing.without_length_mark(key) is none
    and (is_vowel(first_letter(first)) or key == spell(first)[0])
}
