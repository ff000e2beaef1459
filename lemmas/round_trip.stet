// The proof that `to_kana` undoes the lossless style.
//
// The constant `checked` types every syllable in the lossless chart, and doesn't compile if one
// comes out wrong. The lemmas carry that over to any text, one character at a time.

import ../kana { Converter, code_points, converted, held_after, settled_by }
import ../kana_kinds { is_lead, is_n, is_small_tsu }
import ../latin { is_consonant, is_vowel, without_length_mark }
import ../lossless {
  add_char, begin, could_join_n, doubling_letter, first_letter, follow, in_case_of, is_unfinished,
  spell, spell_before,
}
import ../numbers { is_at_digit }
import ../punctuation
import ../spellings { Chart, lossless_keys_for }
import ../step { Follows, Held, Step }
import ../typing
import ./digits { keys_ignore_digit }
import ./runs { first_step, runs_join, same_code_points }

// What some keys type in the default script, after a digit or after something else.
pub spec fn typed(follows: Follows, keys: [Char]) -> [Char] {
  converted(:to_kana(:by_case), Held { follows }, keys)
}

// What the next keys follow, once these characters have been typed.
spec fn ending_of(chars: [Char]) -> Follows {
  if chars is [.., '0'..='9'] { :digit } else { :other }
}

// What a text settles types back to all that's no longer held, whatever keys come after it.
pub proof fn settled_is_typed(held: Held, text: [Char], rest: [Char]) {
  require is_unfinished(held)
  decreases text.size

  spec keys = settled_by(:romanize(:lossless), held, text)
  spec after = held_after(:romanize(:lossless), held, text)
  spec back = typed(held.follows, keys)

  claim is_unfinished(after) and back + after.chars == held.chars + text
  claim typed(held.follows, keys + rest) == back + typed(after.follows, rest)

  last = text.last() else return
  earlier = text[..text.size - 1]
  between = held_after(:romanize(:lossless), held, earlier)
  next = lossless.advance(between, last)
  early_keys = settled_by(:romanize(:lossless), held, earlier)
  prove keys == early_keys + next.settled and after == next.held
  prove keys + rest == early_keys + (next.settled + rest)
  settled_is_typed(held, earlier, next.settled)
  settled_is_typed(held, earlier, next.settled + rest)
  step_converts_back(between, last, rest)
  early = typed(held.follows, early_keys)
  late = typed(between.follows, next.settled)
  prove back == early + late
  prove back + after.chars == early + (late + after.chars)
  prove back + after.chars == (early + between.chars) + [last]
}

pub proof fn release_is_typed(held: Held) {
  require is_unfinished(held)

  spec keys = lossless.release(held)

  claim typed(:other, keys) == held.chars and typed(held.follows, keys) == held.chars

  if held.chars.last() is some(kana) { character_is_typed(kana, []) }
  if held.chars is [lead, kana] { neighbor_is_typed(lead, kana, spell(kana)) }
  if held.chars is [first, ..] { kana_has_letters(first, held.chars[held.chars.size - 1]) }
  keys_ignore_digit(:by_case, Held { follows: held.follows }, keys)
}

// # One character

proof fn step_converts_back(held: Held, char: Char, rest: [Char]) {
  require is_unfinished(held)

  spec next = lossless.advance(held, char)
  spec back = typed(held.follows, next.settled)

  claim back + next.held.chars == held.chars + [char]
  claim typed(held.follows, next.settled + rest) == back + typed(next.held.follows, rest)

  advance_is_typed(held, char, [])
  advance_is_typed(held, char, rest)
}

// Carries `step_is_typed` over to a step that may come straight after a digit.
proof fn advance_is_typed(held: Held, char: Char, rest: [Char]) {
  require is_unfinished(held)

  spec next = lossless.advance(held, char)
  spec chars = held.chars + [char]
  spec size = chars.size - next.held.chars.size

  claim size >= 0 and chars[size..] == next.held.chars
  claim typed(held.follows, next.settled + rest) == chars[..size] + typed(next.held.follows, rest)

  before = Held { follows: held.follows }
  if is_at_digit(held) and char is '.' | ',' | '-' | '。' | '、' | 'ー' {
    first_step(:to_kana(:by_case), before, char, rest)
  } else {
    step_is_typed(held, char, rest)
    ends_of_step(held, char)
    if next.settled != [] { keys_ignore_digit(:by_case, before, next.settled + rest) }
  }
}

// A step only starts with a full stop, a comma or a hyphen for what that types, and only ends in a
// digit for a digit.
proof fn ends_of_step(held: Held, char: Char) {
  require is_unfinished(held)

  spec next = add_char(held, char)

  claim if next.settled is ['.' | ',' | '-', ..] { held.chars == [] and char is '。' | '、' | 'ー' }
  claim match next.settled.last() {
    some(key) => key.is_digit() == char.is_digit()
    none => next.held.chars == held.chars + [char]
  }

  if lossless_keys_for([char]) is some(keys) { chart_is_right([char], keys) }
  kana = held.chars.last() else return
  if lossless_keys_for([kana, char]) is some(keys) { chart_is_right([kana, char], keys) }
  kana_has_letters(kana, char)
  kana_has_letters(held.chars[0], kana)
}

proof fn kana_has_letters(kana: Char, next: Char) {
  require kana is 'ぁ'..='ヶ'

  claim has_no_number_ends(spell(kana)) and has_no_number_ends(spell_before(kana, next))

  if lossless_keys_for([kana]) is some(keys) { chart_is_right([kana], keys) }
}

// The keys don't start with a full stop, a comma or a hyphen, or end in a digit.
fn has_no_number_ends(keys: [Char]) -> Bool {
  keys.size > 0 and keys[0] is not ('.' | ',' | '-') and not keys[keys.size - 1].is_digit()
}

// The step holds the last of the characters, and what it settles types the others.
spec fn step_is_right(chars: [Char], step: Step, rest: [Char]) -> Bool {
  size = chars.size - step.held.chars.size
  size >= 0
    and chars[size..] == step.held.chars
    and typed(:other, step.settled + rest) == chars[..size] + typed(ending_of(chars), rest)
}

proof fn step_is_typed(held: Held, char: Char, rest: [Char]) {
  require is_unfinished(held)

  claim step_is_right(held.chars + [char], add_char(held, char), rest)

  kana = held.chars.last() else {
    begin_is_typed(char, rest)
    return
  }

  follow_is_typed(kana, char, rest)
  if held.chars is [lead, _] {
    keys = follow(kana, char).settled
    neighbor_is_typed(lead, kana, keys + rest)
  }
}

proof fn begin_is_typed(char: Char, rest: [Char]) {
  claim step_is_right([char], begin(char), rest)

  if not is_n(char) { character_is_typed(char, rest) }
}

proof fn follow_is_typed(kana: Char, char: Char, rest: [Char]) {
  require kana is 'ぁ'..='ヶ'

  claim step_is_right([kana, char], follow(kana, char), rest)
  claim is_lead(kana) or starts_as_expected(follow(kana, char).settled, kana)

  if lossless_keys_for([kana, char]) is some(keys) {
    chart_is_right([kana, char], keys)
    syllable_is_typed([kana, char], keys, rest)
  } else if not (is_lead(kana) and spellings.begins_pair(char)) {
    keys = begin(char).settled
    begin_is_typed(char, rest)
    neighbor_is_typed(kana, char, keys + rest)
  }
}

// ん and っ are spelled from the next character alone. This says that what's written for that
// character starts as they expect.
spec fn starts_as_expected(keys: [Char], char: Char) -> Bool {
  keys.size > 0 and (is_vowel(first_letter(char)) or keys[0] == spell(char)[0])
}

// # What typing makes of it

proof fn character_is_typed(char: Char, rest: [Char]) {
  require not is_n(char) or rest.size == 0
  claim typed(:other, spell(char) + rest) == [char] + typed(ending_of([char]), rest)

  if is_n(char) {
    // This ん is the last character, so finishing settles it.
    first_step(:to_kana(:by_case), Held {}, in_case_of(char, 'n'), rest)
  } else if lossless_keys_for([char]) is some(keys) {
    chart_is_right([char], keys)
    syllable_is_typed([char], keys, rest)
  } else if punctuation.key_for(char) is some(key) {
    first_step(:to_kana(:by_case), Held {}, key, rest)
  } else if typing.needs_escape(char) {
    two_keys('\\', char, rest)
  } else {
    first_step(:to_kana(:by_case), Held {}, char, rest)
  }
}

proof fn neighbor_is_typed(char: Char, next: Char, rest: [Char]) {
  require char is 'ぁ'..='ヶ'
  require not is_lead(char) or is_lead(next) or starts_as_expected(rest, next)
  claim typed(:other, spell_before(char, next) + rest) == [char] + typed(:other, rest)

  prove rest.size == 0 or rest == [rest[0]] + rest[1..]

  if is_n(char) and could_join_n(next) {
    two_keys(in_case_of(char, 'n'), '\'', rest)
  } else if is_n(char) {
    if lossless_keys_for([next]) is some(keys) { chart_is_right([next], keys) }
    n_is_typed(char, rest[0], rest[1..])
  } else if is_small_tsu(char) and doubling_letter(next) is some(letter) {
    small_tsu_is_typed(char, letter, rest[0], rest[1..])
  } else {
    character_is_typed(char, rest)
  }
}

proof fn n_is_typed(n: Char, key: Char, rest: [Char]) {
  require is_n(n), not is_vowel(key), without_length_mark(key) is none
  require key.lower_ascii() is not ('y' | 'n' | '\'' | '’')
  claim typed(:other, [in_case_of(n, 'n'), key] + rest) == [n] + typed(:other, [key] + rest)

  afresh = typing.advance(:by_case, Held {}, key)
  prove typing.advance(:by_case, Held { chars: [in_case_of(n, 'n')] }, key)
    == Step { settled: [n] + afresh.settled, held: afresh.held }
  two_keys(in_case_of(n, 'n'), key, rest)
  first_step(:to_kana(:by_case), Held {}, key, rest)
}

proof fn small_tsu_is_typed(tsu: Char, letter: Char, key: Char, rest: [Char]) {
  require is_small_tsu(tsu), is_consonant(key), letter is not ('n' | 'm')
  require letter == if key is 'c' | 'C' { 't' } else { key.lower_ascii() }
  claim typed(:other, [in_case_of(tsu, letter), key] + rest) == [tsu] + typed(:other, [key] + rest)

  prove typing.advance(:by_case, Held { chars: [in_case_of(tsu, letter)] }, key)
    == Step { settled: [tsu], held: Held { chars: [key] } }

  two_keys(in_case_of(tsu, letter), key, rest)
  first_step(:to_kana(:by_case), Held {}, key, rest)
}

proof fn syllable_is_typed(syllable: [Char], keys: [Char], rest: [Char]) {
  require lossless_keys_for(syllable) is some(found) and found == keys
  claim typed(:other, keys + rest) == syllable + typed(:other, rest)

  chart_is_right(syllable, keys)
  runs_join(:to_kana(:by_case), Held {}, keys, rest)
}

// The first of the two keys is one that typing holds.
proof fn two_keys(first: Char, second: Char, rest: [Char]) {
  require first == '\\' or is_consonant(first)

  spec next = typing.advance(:by_case, Held { chars: [first] }, second)

  claim typed(:other, [first, second] + rest)
    == next.settled + converted(:to_kana(:by_case), next.held, rest)

  first_step(:to_kana(:by_case), Held {}, first, [second] + rest)
  first_step(:to_kana(:by_case), Held { chars: [first] }, second, rest)
}

// # The chart

// The keys type the syllable and leave nothing pending, and they start as ん and っ expect. Neither
// they nor the syllable can be taken for part of a number, except for the hyphen that types ー.
spec fn is_right(syllable: [Char], keys: [Char]) -> Bool {
  settled_by(:to_kana(:by_case), Held {}, keys) == syllable
    and held_after(:to_kana(:by_case), Held {}, keys) == Held {}
    and syllable.size > 0
    and starts_as_expected(keys, syllable[0])
    and without_length_mark(keys[0]) is none
    and (has_no_number_ends(keys) or (syllable, keys) is (['ー'], ['-']))
    and has_no_number_ends(syllable)
}

proof fn chart_is_right(syllable: [Char], keys: [Char]) {
  require lossless_keys_for(syllable) is some(found) and found == keys
  claim is_right(syllable, keys)

  prove identical(checked.entries, spellings.lossless_keys)
}

type CheckedChart { entries: Chart }
  claim every syllable, keys in @entries { is_right(syllable, keys) }

const checked: CheckedChart =
  check_chart(spellings.lossless_keys) else panic("some keys don't type their kana")

fn check_chart(chart: Chart) -> CheckedChart? {
  for syllable, keys in chart {
    if not check_entry(syllable, keys) { return none }
  }

  CheckedChart { entries: chart }
}

fn check_entry(syllable: [Char], keys: [Char]) -> Bool {
  claim if result { is_right(syllable, keys) }

  var converter = Converter.new()
  text = Text.from_chars(keys)
  settled = converter.feed(text).settled.char_list()
  ([first, ..], [key, ..]) = (syllable, keys) else return false
  settled == syllable
    and converter.held == Held {}
    and without_length_mark(key) is none
    and (has_no_number_ends(keys) or (syllable, keys) is (['ー'], ['-']))
    and has_no_number_ends(syllable)
    and (is_vowel(first_letter(first)) or key == spell(first)[0])
}
