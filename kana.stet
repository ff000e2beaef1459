// Converts between kana and Roman letters. Use the functions for a whole string, and a Converter
// for text that arrives a little at a time, as it does from a keyboard.

pub module

// No text may crash or hang a conversion. These cover every module that this one imports.
must not panic
must terminate

import ./kana_sets
import ./lossless
import ./matching
import ./reading
import ./step { Held, Step, settle }
import ./typing
import ./ways
import ./width

// Which kana set typing writes: `:hiragana`, `:katakana` or `:by_case`, in which a syllable that's
// all in capitals is katakana and any other is hiragana.
pub type Script = typing.Script

// How `romanize` writes とうきょう, しんぶん and つづく.
pub type Style =
  | hepburn   // tōkyō, shinbun, tsuzuku
  | passport  // tokyo, shimbun, tsuzuku
  | kunrei    // tôkyô, sinbun, tuzuku
  | nihon     // tôkyô, sinbun, tuduku
  | lossless  // toukyou, shinbun, tsuduku, which `to_kana` turns back into the same text

// Turns romanized Japanese into kana, and the keys . , ? and ! into 。、？ and ！. Everything else
// stays as it is. So does a letter, a hyphen or one of those keys that has a backslash before it,
// and a full stop, a comma or a hyphen that's straight after a digit.
pub fn to_kana(text: Str, script: Script = :by_case) -> Text { convert(:to_kana(script), text) }

// Turns kana into Roman letters, and 。、？ and ！ into their keys. Kanji and other text stay as
// they are.
pub fn romanize(text: Str, style: Style = :hepburn) -> Text { convert(:romanize(style), text) }

// Turns katakana into hiragana, and leaves everything else alone.
pub fn to_hiragana(text: Str) -> Text { convert(:to_hiragana, text) }

// Turns hiragana into katakana, and leaves everything else alone.
pub fn to_katakana(text: Str) -> Text { convert(:to_katakana, text) }

// Turns half-width katakana and punctuation into their usual forms, as in ｶﾞｲﾄﾞ to ガイド.
pub fn widen(text: Str) -> Text { convert(:widen, text) }

// How closely letters have to spell a text: `:strict` for a quiz, or `:loose` for a search box.
pub type Strictness = ways.Strictness

// What `check` says of some letters: `:match`, `:unfinished` or `:wrong`.
pub type Verdict = matching.Verdict

// Says whether the letters spell the whole text, or else whether more letters could make them.
pub fn check(letters: Str, text: Str, strictness: Strictness) -> Verdict {
  matching.check(letters, text, strictness)
}

// A text cut in three for highlighting: `before`, `found` and `after`.
pub type Parts = matching.Parts

// Finds the earliest and then the shortest stretch of the text that the letters spell. Their last
// syllable may be half typed, and is found whole, with its long vowel.
pub fn search(letters: Str, text: Str, strictness: Strictness) -> Parts? {
  claim if result is some(parts) { parts.before + parts.found + parts.after == text }

  matching.search(letters, text, strictness)
}

// What a Converter does. Each case is named after the function that does it to a whole string.
pub type Conversion = to_kana(Script) | romanize(Style) | to_hiragana | to_katakana | widen

// Converts a whole string.
pub fn convert(conversion: Conversion, text: Str) -> Text {
  claim utf8_chars(result) == code_points(converted(conversion, Held {}, text.char_list()))

  var converter = Converter.new(conversion)
  converter.feed(text).settled + converter.finish().settled
}

// Converts text as it arrives, and holds whatever could still become several things.
pub type Converter { internal readonly conversion: Conversion, internal readonly held: Held }
  claim can_hold(@conversion, @held)

// `settled` is new with this call and won't change, so add it to what you have. `pending` is all
// that's now held, so show it in place of the last call's.
pub data Progress { settled: Text, pending: Text }

pub fn Converter.new(conversion: Conversion = :to_kana(:by_case)) -> Converter {
  claim result.conversion == conversion and result.held == Held {}

  Converter { conversion, held: Held {} }
}

// Takes the next piece of text, which may be of any length.
pub fn Converter.feed(edit self, text: Str) -> Progress {
  claim @conversion == old @conversion
  claim @held == held_after(@conversion, old @held, text.char_list())
  claim utf8_chars(result.settled)
    == code_points(settled_by(@conversion, old @held, text.char_list()))
  claim result.pending == @pending()

  var settled = List<Char>()
  chars = text.char_list()
  for at, char in chars {
    invariant @held == held_after(@conversion, old @held, chars[..at])
    invariant settled == settled_by(@conversion, old @held, chars[..at])

    next = advance(@conversion, @held, char)
    settled.extend(next.settled)
    @held = next.held
  }

  Progress { settled: Text.from_chars(settled), pending: @pending() }
}

// Settles what's pending, since nothing more will follow it. The converter can then be used again.
pub fn Converter.finish(edit self) -> Progress {
  claim result.settled == (old self).preview() and result.pending == ""
  claim self == Converter.new(old @conversion)

  settled = @preview()
  @held = Held {}
  Progress { settled, pending: "" }
}

// Takes back the last pending character. Returns none if there isn't one, and then it's for the
// caller to delete from the settled text.
pub fn Converter.backspace(edit self) -> Progress? {
  claim @conversion == old @conversion
  claim if old @held.chars.is_empty() {
    result is none and self == old self
  } else {
    result is some(progress)
      and progress.settled == ""
      and progress.pending == @pending()
      and @held.chars == (old @held.chars)[..old @held.chars.size - 1]
      and (@held.follows == :digit) == (old @held.follows == :digit)
  }

  _ = try @held.pop()
  Progress { settled: "", pending: @pending() }
}

// Returns what `finish` would settle, and leaves it pending. So a text box can show ほん while
// "hon" is still being typed.
pub fn Converter.preview(self) -> Text { Text.from_chars(release(@conversion, @held)) }

pub fn Converter.pending(self) -> Text {
  claim result.char_list() == @held.chars
  claim result.char_list().size <= 4

  Text.from_chars(@held.chars)
}

internal fn advance(conversion: Conversion, held: Held, char: Char) -> Step {
  claim if can_hold(conversion, held) { can_hold(conversion, result.held) }

  match conversion {
    :to_kana(script) => typing.advance(script, held, char)
    :romanize(style) => match reading_rules(style) {
      some(rules) => reading.advance(rules, held, char)
      none => lossless.advance(held, char)
    }
    :to_hiragana => settle([kana_sets.hiragana(char)])
    :to_katakana => settle([kana_sets.katakana(char)])
    :widen => width.widen(held, char)
  }
}

internal fn release(conversion: Conversion, held: Held) -> List<Char> {
  match conversion {
    :to_kana(script) => typing.release(script, held)
    :romanize(style) => match reading_rules(style) {
      some(rules) => reading.release(rules, held)
      none => lossless.release(held)
    }
    :to_hiragana | :to_katakana => []
    :widen => width.release(held)
  }
}

table reading_rules(style: Style) -> reading.Rules? {
  :hepburn  => :hepburn
  :passport => :passport
  :kunrei   => :kunrei
  :nihon    => :nihon
  :lossless => none
}

// The rest of this file is for the claims. It describes a run of `advance` over many characters.

// What a conversion can have pending.
internal spec fn can_hold(conversion: Conversion, held: Held) -> Bool {
  match conversion {
    :to_kana(_) => typing.is_unfinished(held)
    :romanize(:lossless) => lossless.is_unfinished(held)
    else => held.chars.size <= 4
  }
}

// What's held once the characters have been read.
internal spec fn held_after(conversion: Conversion, held: Held, chars: [Char]) -> Held {
  last = chars.last() else return held
  advance(conversion, held_after(conversion, held, chars[..chars.size - 1]), last).held
}

// All that the characters settle.
internal spec fn settled_by(conversion: Conversion, held: Held, chars: [Char]) -> [Char] {
  last = chars.last() else return []
  earlier = chars[..chars.size - 1]
  next = advance(conversion, held_after(conversion, held, earlier), last)
  settled_by(conversion, held, earlier) + next.settled
}

// All that the characters settle, and then what finishing does.
internal spec fn converted(conversion: Conversion, held: Held, chars: [Char]) -> [Char] {
  settled_by(conversion, held, chars) + release(conversion, held_after(conversion, held, chars))
}

internal spec fn code_points(chars: [Char]) -> [Int] { chars.map(char => Int(u32(char))) }
