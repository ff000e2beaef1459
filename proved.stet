// The package's laws. Each makes the calls that a user would, and is only here for its proof.
// They belong here because `stet add` gives users this file and all that it imports.
//
// The laws come first, by subject, and the helpers that make their calls are at the end. The longer
// proofs are in lemmas/.

import ./kana {
  Conversion, Converter, Progress, Script, advance, code_points, convert, converted, held_after,
  release, settled_by,
}
import ./kana_sets { hiragana, katakana }
import ./keyboard
import ./latin
import ./step { Held }
import ./typing
import ./lemmas/accounting { accounts_for, typing_accounts }
import ./lemmas/digits { number_splits }
import ./lemmas/left_alone { each_is_changed, nothing_to_widen, widening_splits }
import ./lemmas/marks { is_key_of, mark_splits }
import ./lemmas/round_trip { release_is_typed, settled_is_typed, typed }
import ./lemmas/runs { first_step, one_step, runs_join, same_code_points }
import ./lemmas/syllabic_n {
  is_n_or_ny, key_after_slip, n_is_held, n_is_released, na_row, other_key_after_n, vowel_after_n,
  y_is_held,
}

// # Whole strings and pieces

// Each function for a whole string is the conversion of the same name, so the laws cover it.
pub proof fn functions_are_conversions(text: Str, script: Script, style: kana.Style) {
  claim kana.to_kana(text, script) == convert(:to_kana(script), text)
  claim kana.romanize(text, style) == convert(:romanize(style), text)
  claim kana.to_hiragana(text) == convert(:to_hiragana, text)
  claim kana.to_katakana(text) == convert(:to_katakana, text)
  claim kana.widen(text) == convert(:widen, text)
}

// Feeding in one character at a time and then finishing gives the same text as converting the
// whole string.
pub fn one_at_a_time(conversion: Conversion, text: Str) -> Bool {
  claim result

  chars = text.char_list()
  var converter = Converter.new(conversion), settled = ""
  for at, char in chars {
    invariant converter.held == held_after(conversion, Held {}, chars[..at])
    invariant utf8_chars(settled) == code_points(settled_by(conversion, Held {}, chars[..at]))

    progress = feed_key(edit converter, char)
    proof utf8_chars_join(settled, progress.settled)
    settled += progress.settled
  }

  last = converter.finish().settled
  proof utf8_chars_join(settled, last)
  settled += last
  at_once = convert(conversion, text)
  proof utf8_back(settled, at_once)
  settled == at_once
}

// Cutting a text in two changes neither what's settled nor what's pending afterward, whatever the
// converter has been fed before. So it can be cut any number of times.
pub fn cut_in_two(converter: Converter, first: Str, second: Str) -> Bool {
  claim result

  var whole = copy converter, cut = copy converter
  both = first + second
  at_once = whole.feed(both)
  early = cut.feed(first)
  late = cut.feed(second)
  proof runs_join(converter.conversion, converter.held, first.char_list(), second.char_list())
  settled = early.settled + late.settled
  proof utf8_back(at_once.settled, settled)
  at_once.settled == settled and at_once.pending == late.pending and whole == cut
}

// # A pending n

// Typing an n leaves it pending. What was pending before it comes to what it would have at a
// finish, and is settled, except for any consonants that the n is a slip after.
pub proof fn n_is_pending(converter: Converter, script: Script, n: Char) {
  spec now = seen(converter)
  spec next = seen_after(converter, n)

  require converter.conversion == :to_kana(script), n is 'n' | 'N', now.pending != ['\\']

  claim next.pending.last() == n
  claim next.settled + next.pending[..next.pending.size - 1] == now.preview
  claim if now.pending is [] | ['n' | 'N', ..] | [.., 'n' | 'N'] { next.pending == [n] }

  // Finishing would make it ん, unless it's the second n of "nn", whose ん has just been settled.
  claim next.preview
    == next.pending[..next.pending.size - 1]
      + if now.pending is [.., 'n' | 'N'] and not now.preview.is_empty() {
        []
      } else if script == :katakana or (script == :by_case and n == 'N') {
        ['ン']
      } else {
        ['ん']
      }

  n_is_held(script, converter.held, n)
  n_is_released(script, converter.held)
}

// An n that's pending after other letters, as in "kn", does what it would `alone`, and they come
// out first as they were typed. So the next three laws cover it too.
pub proof fn n_after_letters(converter: Converter, alone: Converter, script: Script, key: Char) {
  spec now = seen(converter)
  spec next = seen_after(converter, key)
  spec next_alone = seen_after(alone, key)

  require converter.conversion == :to_kana(script), alone.conversion == :to_kana(script)
  require now.pending is [_, .., 'n' | 'N']
  require seen(alone).pending == now.pending[now.pending.size - 1..],
    not seen(alone).preview.is_empty()

  spec letters = now.pending[..now.pending.size - 1]

  claim now.preview == letters + seen(alone).preview
  claim next.settled == letters + next_alone.settled
  claim next.pending == next_alone.pending and next.preview == next_alone.preview

  key_after_slip(script, converter.held, alone.held, key)
}

// A y leaves a pending n as it was.
pub proof fn y_keeps_n_pending(converter: Converter, script: Script, y: Char) {
  spec now = seen(converter)
  spec next = seen_after(converter, y)

  require converter.conversion == :to_kana(script), now.pending is ['n' | 'N'], y is 'y' | 'Y'

  claim next.settled == [] and next.pending == now.pending + [y]
  claim next.preview == now.preview + [y]

  y_is_held(script, converter.held, y)
}

// A vowel makes a syllable of a pending "n" or "ny".
pub proof fn vowel_settles_n(converter: Converter, script: Script, vowel: Char) {
  spec now = seen(converter)
  spec next = seen_after(converter, vowel)

  require converter.conversion == :to_kana(script),
    is_n_or_ny(now.pending),
    na_row(vowel) is not none

  claim next.settled is [first, ..]
    and hiragana(first) == if now.pending.size == 1 { na_row(vowel) } else { 'に' }
  claim next.pending == []

  vowel_after_n(script, converter.held, vowel)
}

// Any other key settles it as finishing would. An apostrophe just after the n does nothing more,
// and the rest start afresh.
pub proof fn other_keys_settle_n(converter: Converter, script: Script, key: Char) {
  spec now = seen(converter)
  spec next = seen_after(converter, key)
  spec afresh = seen_after(Converter.new(:to_kana(script)), key)

  require converter.conversion == :to_kana(script), is_n_or_ny(now.pending), na_row(key) is none
  require now.pending.size == 2 or key is not ('y' | 'Y')

  claim if now.pending.size == 1 and key is '\'' | '’' {
    next.settled == now.preview and next.pending == []
  } else {
    next.settled == now.preview + afresh.settled and next.pending == afresh.pending
  }

  other_key_after_n(script, converter.held, key)
}

// # Backspace

// In typing, a backspace undoes a key that only added to what's pending. So the n of "ny" is as it
// was before the y.
pub fn backspace_undoes_key(converter: Converter, key: Char) -> Bool {
  require converter.conversion is :to_kana(_)

  claim result

  var fed = copy converter
  progress = feed_key(edit fed, key)
  was_only_held = progress.settled == ""
    and progress.pending.char_list() == converter.pending().char_list() + [key]
  not was_only_held or (fed.backspace() is not none and fed == converter)
}

// A mistyped consonant can be taken back. If the pending letters begin a syllable, and not with an
// n, any consonant either makes a っ or a ん of them, or is wholly undone by a backspace.
pub fn slip_can_be_mended(converter: Converter, key: Char) -> Bool {
  require converter.conversion is :to_kana(_), latin.is_consonant(key)
  require keyboard.begins_syllable(typing.lower_case(converter.pending().char_list()))
  require converter.pending().char_list() is not ['n' | 'N', ..]

  claim result

  var fed = copy converter
  settled = feed_key(edit fed, key).settled.char_list()
  settled is ['っ' | 'ッ' | 'ん' | 'ン']
    or (settled == [] and fed.backspace() is not none and fed == converter)
}

// # What typing writes

// Nothing that's typed vanishes. Every key comes out in order, as itself or in the kana or the
// mark that it helps to spell, or else is the backslash that escapes another.
pub proof fn nothing_vanishes(text: Str, script: Script) {
  claim accounts_for(text.char_list(), kana.to_kana(text, script).char_list())

  typing_accounts(script, Held {}, text.char_list())
}

// Each of the four keys types its mark, and has no effect on the text around it, unless it follows
// a backslash, or is a full stop or a comma that follows a digit.
pub proof fn keys_type_marks(script: Script, keys: [Char], at: Size, mark: Char) {
  require at < keys.size, is_key_of(keys[at], mark), at == 0 or keys[at - 1] != '\\'
  require keys[at] is '?' | '!' or at == 0 or keys[at - 1] is not '0'..='9'

  claim to_kana_chars(script, keys)
    == to_kana_chars(script, keys[..at]) + [mark] + to_kana_chars(script, keys[at + 1..])

  mark_splits(script, keys[..at], keys[at], mark, keys[at + 1..])
}

// A price, a decimal, a date or a phone number survives typing. A digit and a full stop, a comma or
// a hyphen after it come out as they are, whatever is on either side.
pub proof fn numbers_survive(script: Script, keys: [Char], at: Size) {
  require at + 1 < keys.size, keys[at] is '0'..='9', keys[at + 1] is '.' | ',' | '-'

  claim to_kana_chars(script, keys)
    == to_kana_chars(script, keys[..at]) + keys[at..at + 2] + to_kana_chars(script, keys[at + 2..])

  number_splits(script, keys[..at], keys[at], keys[at + 1], keys[at + 2..])
}

// # The kana sets and widening

// Changing the kana set changes each character by itself, and adds, drops and moves none.
pub proof fn sets_change_each_character(text: Str) {
  claim kana.to_hiragana(text).char_list() == text.char_list().map(hiragana)
  claim kana.to_katakana(text).char_list() == text.char_list().map(katakana)

  each_is_changed(text.char_list())
}

// Widening leaves each character that isn't half-width in its place, and it has no effect on the
// text around it. The one exception is a voicing mark just after a half-width character.
pub proof fn widening_leaves_the_rest(text: [Char], at: Size) {
  require at < text.size, text[at] is not '｡'..='ﾟ'
  require text[at] is not '\u{3099}'..='゜' or at == 0 or text[at - 1] is not '｡'..='ﾟ'

  claim widen_chars(text) == widen_chars(text[..at]) + [text[at]] + widen_chars(text[at + 1..])

  widening_splits(text[..at], text[at], text[at + 1..])
}

// So text with no half-width forms doesn't change at all.
pub proof fn wide_text_is_unchanged(text: [Char]) {
  require every char in text { char is not '｡'..='ﾟ' }

  claim widen_chars(text) == text

  nothing_to_widen(text)
}

// # The lossless style

// In the lossless style, any text converts back to itself.
pub fn converts_back(text: Str) -> Bool {
  claim result

  letters = kana.romanize(text, :lossless)
  back = kana.to_kana(letters)
  spec held = held_after(:romanize(:lossless), Held {}, text.char_list())
  proof settled_is_typed(Held {}, text.char_list(), release(:romanize(:lossless), held))
  proof release_is_typed(held)
  proof utf8_back(back, text)
  back == text
}

// In the lossless style, what a call settles converts back to just the characters that have stopped
// being pending, whatever is written after it. So taking back a pending one can't change its
// meaning. Each piece is typed after a digit if the converter had just settled one.
pub fn settled_converts_back(converter: Converter, text: Str, later: [Char]) -> Bool {
  require converter.conversion == :romanize(:lossless)

  claim result

  var fed = copy converter
  progress = fed.feed(text)
  (settled, pending) = (progress.settled.char_list(), progress.pending.char_list())
  proof same_code_points(
    settled,
    settled_by(converter.conversion, converter.held, text.char_list()),
  )
  proof settled_is_typed(converter.held, text.char_list(), later)
  back = to_kana_following(converter, settled)
  back + pending == converter.pending().char_list() + text.char_list()
    and to_kana_following(converter, settled + later) == back + to_kana_following(fed, later)
}

// And what's pending converts back from what `finish` would settle.
pub fn pending_converts_back(converter: Converter) -> Bool {
  require converter.conversion == :romanize(:lossless)

  claim result

  (back, pending) = (kana.to_kana(converter.preview()), converter.pending())
  proof release_is_typed(converter.held)
  proof utf8_back(back, pending)
  back == pending
    and to_kana_following(converter, converter.preview().char_list()) == pending.char_list()
}

// # The calls that the laws make

// Feeds in one character.
fn feed_key(edit converter: Converter, key: Char) -> Progress {
  spec next = advance(old converter.conversion, old converter.held, key)

  claim converter.conversion == old converter.conversion and converter.held == next.held
  claim result.settled.char_list() == next.settled and result.pending.char_list() == next.held.chars

  piece = Text.from_chars([key])
  prove piece.char_list() == [key]
  proof one_step(converter.conversion, converter.held, key)
  progress = converter.feed(piece)
  proof same_code_points(progress.settled.char_list(), next.settled)
  progress
}

// The answer to a call of `feed`, and then to one of `preview`.
data Seen { settled: List<Char>, pending: List<Char>, preview: List<Char> }

fn seen(converter: Converter) -> Seen {
  claim result.pending == converter.held.chars
  claim result.preview == release(converter.conversion, converter.held)

  Seen {
    settled: [],
    pending: converter.pending().char_list(),
    preview: converter.preview().char_list(),
  }
}

fn seen_after(converter: Converter, key: Char) -> Seen {
  spec next = advance(converter.conversion, converter.held, key)

  claim result.settled == next.settled and result.pending == next.held.chars
  claim result.preview == release(converter.conversion, next.held)

  var fed = copy converter
  progress = feed_key(edit fed, key)
  Seen {
    settled: progress.settled.char_list(),
    pending: progress.pending.char_list(),
    preview: fed.preview().char_list(),
  }
}

// `to_kana`, on characters.
fn to_kana_chars(script: Script, keys: [Char]) -> List<Char> {
  claim result == converted(:to_kana(script), Held {}, keys)

  kana.to_kana(Text.from_chars(keys), script).char_list()
}

// The same for keys that follow all that a converter has settled, which may have ended in a digit.
fn to_kana_following(writer: Converter, keys: [Char]) -> List<Char> {
  proved require writer.conversion == :romanize(:lossless)

  claim result == typed(writer.held.follows, keys)

  if writer.held.follows != :digit { return to_kana_chars(:by_case, keys) }
  proof first_step(:to_kana(:by_case), Held {}, '0', keys)
  copy to_kana_chars(:by_case, ['0'] + keys)[1..]
}

// `widen`, on characters.
fn widen_chars(chars: [Char]) -> List<Char> {
  claim result == converted(:widen, Held {}, chars)

  kana.widen(Text.from_chars(chars)).char_list()
}
