// Compares typing with a model that's written from README.md and NOTES.md. The model sees the whole
// text, and looks ahead where the package holds letters back.

import kana { Converter, Progress, Script, to_kana, to_katakana }
import ./helpers { spelled }
import ./keyboard { syllables }

const long_vowels: List<Char> = "āīūēōâîûêôĀĪŪĒŌÂÎÛÊÔ".char_list()
const plain_vowels: List<Char> = "aiueoaiueoAIUEOAIUEO".char_list()
const mark_keys: List<Char> = ".,?!".char_list()
const marks: List<Char> = "。、？！".char_list()

// Each run of consonants that a syllable starts with.
const starts: Set<Text> = Set.of(syllables.keys()
  .flat_map(letters => { List.filled_by(letters.size, size => copy letters[..size]) }))

// What the first `size` keys come to.
data Piece { size: Size, text: Text }

fn model(script: Script, text: Str) -> Text {
  keys = text.char_list()
  var at = 0, typed = ""
  while at < keys.size {
    stays = keys[at] is '.' | ',' | '-' and at > 0 and keys[at - 1] is '0'..='9'
    piece = if stays {
      Piece { size: 1, text: "{keys[at]}" }
    } else {
      first_piece(script, keys[at..])
    }

    typed += piece.text
    at += piece.size
  }

  typed
}

fn first_piece(script: Script, keys: [Char]) -> Piece {
  if syllable(script, keys) is some(piece) { return piece }
  if mark_keys.find(keys[0]) is some(at) { return Piece { size: 1, text: "{marks[at]}" } }

  n = in_set(script, keys[..1], "ん")
  match lower(keys.first_items(3)).char_list() {
    ['-', ..] => Piece { size: 1, text: "ー" }
    ['\\', key, ..] if is_escapable(key) => Piece { size: 2, text: "{keys[1]}" }
    ['n', 'n', ..] if syllable(script, keys[1..]) is none => {
      second = n_and_what_follows(keys[1..])
      Piece { size: 1 + second.size, text: n + second.text }
    }
    ['n', ..] => {
      first = n_and_what_follows(keys)
      Piece { size: first.size, text: n + first.text }
    }
    ['m', 'b' | 'm' | 'p', ..] => Piece { size: 1, text: n }
    [key, next, ..] if (key == next and key is 'a'..='z') or (key, next) is ('t', 'c') => Piece {
      size: 1,
      text: in_set(script, keys[..1], "っ"),
    }
    else => unfinished(keys)
  }
}

fn is_escapable(key: Char) -> Bool {
  key is 'a'..='z' | '-' | '\\' or long_vowels.has(key) or mark_keys.has(key)
}

fn syllable(script: Script, keys: [Char]) -> Piece? {
  for size in 1..=min(keys.size, 4) {
    long = long_vowels.find(keys[size - 1])
    var letters = copy keys[..size]
    if long is some(at) { letters[size - 1] = plain_vowels[at] }
    hiragana = syllables.get(lower(letters)) else continue

    var text = in_set(script, letters, hiragana)
    if long is some(at) {
      text.push_char(if text == hiragana { "あいうえう".char_list()[at % 5] } else { 'ー' })
    }

    return Piece { size, text }
  }

  none
}

// An n that starts no syllable takes an apostrophe with it, or brings out the y of "ny".
fn n_and_what_follows(keys: [Char]) -> Piece {
  if keys is [_, '\'' | '’', ..] { return Piece { size: 2, text: "" } }
  piece = unfinished(keys)
  Piece { size: piece.size, text: piece.text[1..] }
}

// Letters that can't be completed come out together.
fn unfinished(keys: [Char]) -> Piece {
  var size = 1
  while size < keys.size and starts.has(lower(keys[..size + 1])) { size += 1 }
  Piece { size, text: Text.from_chars(keys[..size]) }
}

fn lower(keys: [Char]) -> Text { Text.from_chars(keys).lower_ascii() }

fn in_set(script: Script, letters: [Char], hiragana: Str) -> Text {
  is_capitals = letters.all(letter => letter is 'A'..='Z')
  is_katakana = script == :katakana or (script == :by_case and is_capitals)
  if is_katakana { to_katakana(hiragana) } else { hiragana }
}

fn expect_as_model(script: Script, text: Str) {
  expect (text, to_kana(text, script)) == (text, model(script, text))
}

test "any three letters type as the model says, alone and before a vowel" {
  ending = each("", "a", "i", "u", "e", "o")
  letters = "abcdefghijklmnopqrstuvwxyz".char_list()
  for first in letters {
    for second in letters {
      for third in letters { expect_as_model(:by_case, "{first}{second}{third}{ending}") }
    }
  }
}

test "any five of the keys that affect an n type as the model says" {
  keys = `nNmyaŌ'\k`.char_list()
  start = "{each(keys)}{each(keys)}"
  for third in keys {
    for fourth in keys {
      for fifth in keys { expect_as_model(:by_case, "{start}{third}{fourth}{fifth}") }
    }
  }
}

test "each Latin character and punctuation mark types as the model says, whatever is pending" {
  (script, pending) =
    (each(Script.all), each("", `\`, "n", "NN", "ny", "m", "t", "KY", "xts", "3", "3k", `3\`))
  (low, high) = each((0, 0x180), (0x2010, 0x2020))
  for code in low..high {
    key = Char(u32(code))
    expect_as_model(script, "{pending}{key}")
    expect_as_model(script, "{pending}{key}{key}a")
    expect_as_model(script, "{pending}{key}.{key},")
  }
}

test "longer text types as the model says" (script: Script, picks: List<u8>) {
  keys = `nnnNNmMbkKtTsSchHyYwxdzaAiIuUeoōÂ'’-\ 019東ん.,?!。`.char_list()
  expect_as_model(script, spelled(keys, picks))
}

test "a backspace undoes any consonant after any start of a syllable, unless it made a っ or a ん" {
  (script, earlier) = (each(Script.all), each("", "3", "ka", "qs1"))
  for lower_start in starts {
    if lower_start == "" or lower_start.starts_with("n") { continue }
    for start in [lower_start, lower_start.upper_ascii()] {
      for key in "bcdfghjklmnpqrstvwxyzBCKMNST".chars {
        var before = Converter.new(:to_kana(script))
        _ = before.feed(earlier + start)
        var converter = copy before
        progress = converter.feed("{key}")
        if model(:hiragana, "{start}{key}").char_list() is ['っ' | 'ん', ..] { continue }

        expect progress == Progress { settled: "", pending: "{start}{key}" }
        expect converter.preview() == model(script, "{start}{key}")
        expect converter.backspace() == Progress { settled: "", pending: start }
        expect converter == before
      }
    }
  }
}
