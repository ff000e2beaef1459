// The proof that `to_kana` undoes the lossless style.
//
// The constant `checked` types every syllable in the lossless chart, and doesn't compile if one
// comes out wrong. The lemmas carry that over to any text, one syllable at a time.

import ./kana { Converter, code_points, converted, held_after, settled_by }
import ./latin { is_consonant, is_vowel }
import ./lossless {
  could_join_n, doubling_letter, first_letter, in_case_of, is_n, is_small_tsu, spell, spell_before,
}
import ./runs { first_step, runs_join, same_code_points }
import ./spellings { Chart, keys_for }
import ./step { Held }
import ./typing

internal spec fn typed(keys: [Char]) -> [Char] { converted(:to_kana(:by_case), Held {}, keys) }

internal spec fn spelled(text: [Char]) -> [Char] { converted(:romanize(:lossless), Held {}, text) }

internal proof fn typing_undoes_spelling(text: [Char]) {
  decreases text.size
  claim typed(spelled(text)) == text

  if text.size == 0 { return }
  first = text[0]
  rest = text[1..]
  prove text == [first] + rest
  typing_undoes_spelling(rest)
  spelling_of_first(first, rest)
  if rest.size == 0 or not is_held(first) {
    character_is_typed(first, spelled(rest))
  } else if keys_for([first, rest[0]]) is some(keys) {
    typing_undoes_spelling(rest[1..])
    syllable_is_typed([first, rest[0]], keys, spelled(rest[1..]))
  } else {
    start_of_spelling(rest[0], rest[1..])
    neighbor_is_typed(first, rest[0], spelled(rest))
  }
}

// # What the lossless style writes

spec fn is_held(char: Char) -> Bool {
  is_n(char) or is_small_tsu(char) or spellings.begins_pair(char)
}

proof fn spelling_of_first(first: Char, rest: [Char]) {
  claim spelled([first] + rest)
    == if rest.size == 0 or not is_held(first) {
      spell(first) + spelled(rest)
    } else if keys_for([first, rest[0]]) is some(keys) {
      keys + spelled(rest[1..])
    } else {
      spell_before(first, rest[0]) + spelled(rest)
    }

  spelling_starts(first, rest)
  if rest.size > 0 and is_held(first) { spelling_goes_on(first, rest[0], rest[1..]) }
}

spec fn spelled_after(kana: Char, rest: [Char]) -> [Char] {
  converted(:romanize(:lossless), Held { chars: [kana] }, rest)
}

proof fn spelling_starts(first: Char, rest: [Char]) {
  claim if is_held(first) { spelled([first] + rest) == spelled_after(first, rest) }
  claim if not is_held(first) { spelled([first] + rest) == spell(first) + spelled(rest) }

  first_step(:romanize(:lossless), Held {}, first, rest)
}

proof fn spelling_goes_on(kana: Char, next: Char, rest: [Char]) {
  claim if keys_for([kana, next]) is some(keys) {
    spelled_after(kana, [next] + rest) == keys + spelled(rest)
  } else {
    spelled_after(kana, [next] + rest) == spell_before(kana, next) + spelled([next] + rest)
  }

  first_step(:romanize(:lossless), Held { chars: [kana] }, next, rest)
  first_step(:romanize(:lossless), Held {}, next, rest)
}

// ん and っ are spelled from the next character alone. This says that what's written for that
// character starts as they expect, whatever comes after it.
spec fn starts_as_expected(keys: [Char], char: Char) -> Bool {
  keys.size > 0
    and (is_small_tsu(char) or is_vowel(first_letter(char)) or keys[0] == spell(char)[0])
}

proof fn start_of_spelling(first: Char, rest: [Char]) {
  claim starts_as_expected(spelled([first] + rest), first)

  spelling_of_first(first, rest)
  if rest.size > 0 and keys_for([first, rest[0]]) is some(keys) {
    chart_is_right([first, rest[0]], keys)
  }
}

// # What typing makes of it

proof fn character_is_typed(char: Char, rest: [Char]) {
  require not is_n(char) or rest.size == 0
  claim typed(spell(char) + rest) == [char] + typed(rest)

  if is_n(char) {
    // This ん is the last character, so finishing settles it.
    first_step(:to_kana(:by_case), Held {}, in_case_of(char, 'n'), rest)
  } else if keys_for([char]) is some(keys) {
    syllable_is_typed([char], keys, rest)
  } else if typing.needs_escape(char) {
    two_keys('\\', char, rest)
  } else {
    first_step(:to_kana(:by_case), Held {}, char, rest)
  }
}

proof fn neighbor_is_typed(char: Char, next: Char, rest: [Char]) {
  require starts_as_expected(rest, next)
  claim typed(spell_before(char, next) + rest) == [char] + typed(rest)

  prove rest == [rest[0]] + rest[1..]

  if is_n(char) and could_join_n(next) {
    two_keys(in_case_of(char, 'n'), '\'', rest)
  } else if is_n(char) {
    if keys_for([next]) is some(keys) { chart_is_right([next], keys) }
    n_is_typed(char, rest[0], rest[1..])
  } else if is_small_tsu(char) and doubling_letter(next) is some(letter) {
    small_tsu_is_typed(char, letter, rest[0], rest[1..])
  } else {
    character_is_typed(char, rest)
  }
}

proof fn n_is_typed(n: Char, key: Char, rest: [Char]) {
  require is_n(n), not is_vowel(key), typing.without_length_mark(key) is none
  require key.lower_ascii() is not ('y' | 'n' | '\'' | '’')
  claim typed([in_case_of(n, 'n'), key] + rest) == [n] + typed([key] + rest)

  two_keys(in_case_of(n, 'n'), key, rest)
  first_step(:to_kana(:by_case), Held {}, key, rest)
}

proof fn small_tsu_is_typed(tsu: Char, letter: Char, key: Char, rest: [Char]) {
  require is_small_tsu(tsu), is_consonant(key), letter is not ('n' | 'm')
  require letter == if key is 'c' | 'C' { 't' } else { key.lower_ascii() }
  claim typed([in_case_of(tsu, letter), key] + rest) == [tsu] + typed([key] + rest)

  two_keys(in_case_of(tsu, letter), key, rest)
  first_step(:to_kana(:by_case), Held {}, key, rest)
}

proof fn syllable_is_typed(syllable: [Char], keys: [Char], rest: [Char]) {
  require keys_for(syllable) is some(found) and found == keys
  claim typed(keys + rest) == syllable + typed(rest)

  chart_is_right(syllable, keys)
  runs_join(:to_kana(:by_case), Held {}, keys, rest)
}

// The first of the two keys is one that typing holds.
proof fn two_keys(first: Char, second: Char, rest: [Char]) {
  require first == '\\' or is_consonant(first)

  spec next = typing.press(:by_case, Held { chars: [first] }, second)

  claim typed([first, second] + rest)
    == next.settled + converted(:to_kana(:by_case), next.held, rest)

  first_step(:to_kana(:by_case), Held {}, first, [second] + rest)
  first_step(:to_kana(:by_case), Held { chars: [first] }, second, rest)
}

// # The chart

// The keys type the syllable and leave nothing pending, and they start as ん and っ expect.
spec fn is_right(syllable: [Char], keys: [Char]) -> Bool {
  settled_by(:to_kana(:by_case), Held {}, keys) == syllable
    and held_after(:to_kana(:by_case), Held {}, keys) == Held {}
    and syllable.size > 0
    and starts_as_expected(keys, syllable[0])
    and typing.without_length_mark(keys[0]) is none
}

proof fn chart_is_right(syllable: [Char], keys: [Char]) {
  require keys_for(syllable) is some(found) and found == keys
  claim is_right(syllable, keys)

  prove identical(checked.entries, spellings.keys)
}

type CheckedChart { entries: Chart }
  claim every syllable, keys in @entries { is_right(syllable, keys) }

const checked: CheckedChart =
  check_chart(spellings.keys) else panic("some keys don't type their kana")

fn check_chart(chart: Chart) -> CheckedChart? {
  for syllable, keys in chart {
    if not check_entry(syllable, keys) { return none }
  }

  CheckedChart { entries: chart }
}

fn check_entry(syllable: [Char], keys: [Char]) -> Bool {
  claim if result { is_right(syllable, keys) }

  var converter = Converter.new()
  text = Text.from_chars(keys)
  settled = converter.feed(text).settled.char_list()
  ([first, ..], [key, ..]) = (syllable, keys) else return false
  settled == syllable
    and converter.held == Held {}
    and typing.without_length_mark(key) is none
    and (is_vowel(first_letter(first)) or key == spell(first)[0])
}
