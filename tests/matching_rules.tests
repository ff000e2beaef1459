// The rules in NOTES.md that `check` and `search` must always keep. These use no model.

import kana { Strictness, Style, check, romanize, search, to_hiragana, to_katakana, widen }
import ./helpers { barred, between, spelled }

// Every start of the letters has to be on the way to a match, and has to be found.
fn expect_typed_to_match(letters: Str, text: Str, strictness: Strictness) {
  expect (letters, text, check(letters, text, strictness)) == (letters, text, :match)

  var typed = ""
  for letter in letters.chars {
    typed.push_char(letter)
    expect (typed, text, check(typed, text, strictness)) != (typed, text, :wrong)
    joined = search(typed, text, strictness).map(parts => parts.before + parts.found + parts.after)
    expect (typed, joined) == (typed, text)
  }
}

fn expect_styles_to_match(text: Str) {
  var strict = Set<Text>()
  for style in Style.all {
    if style != :passport { strict.add(romanize(text, style)) }
  }

  for letters in strict { expect_typed_to_match(letters, text, :strict) }
  for letters in strict.union(Set.of([romanize(text, :passport)])) {
    expect_typed_to_match(letters, text, :loose)
  }
}

const awkward: List<Char> =
  "んンっッーあいうおオをきちてなはへばょぁぃぉゝゞ゛ﾟｳｷｰヷ 　・-\\'nTō東。､？.3".char_list()

test "each style matches any character of the kana blocks, with what can go around it" {
  (before, after) = (each("", "ん", "っ"), each("", "ー", "う", "ぁ", "ょ", "ゞ", "\u{3099}", "ﾟ"))
  for char in between('\u{3040}', 'ヿ') + between('｡', 'ﾟ') {
    expect_styles_to_match("{before}{char}{after}")
  }
}

test "each style matches any two of the awkward characters" {
  for first in awkward {
    for second in awkward { expect_styles_to_match("{first}{second}") }
  }
}

test "each style matches longer text, and so does the text itself" (picks: List<u8>) {
  for some_picks in picks.first_items(24).chunks(6) {
    text = spelled(awkward, some_picks)
    expect_styles_to_match(text)
    for letters in [text, to_hiragana(text), to_katakana(text), widen(text)] {
      expect_typed_to_match(letters, text, :strict)
    }
  }
}

test "each style matches any text at all" (text: Text) {
  expect_styles_to_match(text.first_bytes(40))
}

test "a half-width kana matches its full-width form, each way round" {
  for half in between('｡', 'ﾟ') {
    for mark in ["", "ﾞ", "ﾟ"] {
      narrow = "{half}{mark}"
      for wide in [widen(narrow), to_hiragana(widen(narrow))] {
        expect_typed_to_match(narrow, wide, :strict)
        expect_typed_to_match(wide, narrow, :strict)
      }
    }
  }
}

test "a word is found whole between any other characters" (picks: List<u8>) {
  other = spelled(awkward, picks.first_items(8))
  for (letters, word) in [("sushi", "ｽｼ"), ("gyoza", "ぎょうざ"), ("sakka", "サッカー")] {
    expect barred(letters, "{other}𠮷{word}🗼{other}", :loose) == "{other}𠮷|{word}|🗼{other}"
  }
}

test "a long vowel that matches at the start of a word matches after any other word" {
  (word, strictness) = (
    each("ああ", "いい", "うう", "ええ", "おう", "おお", "オー", "ウー", "あぁ", "おゝ", "こう"),
    each(Strictness.all),
  )

  short = romanize(word.first_bytes(3))
  tried = Set.of(Style.all.map(style => romanize(word, style)) + [short, short + "h", short + "o"])
  for letters in tried {
    if check(letters, word, strictness) != :match { continue }
    for kana in between('ぁ', 'ゖ') + between('ァ', 'ヶ') {
      for before in ["{kana}", "と{kana}", "{kana}う"] {
        typed = "{romanize(before, :lossless)} {letters}"
        expect (typed, check(typed, before + word, strictness)) == (typed, :match)
        expect (typed, search(typed, before + word, strictness)?.before) == (typed, "")
      }
    }
  }
}

test "strictly, each kana of a run is spelled once, however its vowels are paired" {
  (kana, short, long) = each(("お", "o", "ō"), ("う", "u", "û"), ("ア", "a", "ā"))
  var letters = "", size = 0
  for _ in 0..4 {
    (piece, piece_size) = each(("", 0), (short, 1), (long, 2))
    letters += piece
    size += piece_size
  }

  for run in 0..=8 {
    expect (letters, run, check(letters, kana.repeat(run), :strict) == :match)
      == (letters, run, run == size)
  }
}

// Keyboards type ん as "nn", so letters that have that may spell two words.
test "strictly, a word's spelling matches no other word, unless it has a double n" {
  (style, parts) =
    (each(Style.hepburn, :kunrei, :lossless), ["", "ん", "い", "に", "おう", "のう", "や", "にゃ"])
  var words = Set<Text>()
  for first in parts {
    for second in parts {
      words.add_all(Set.of(["{first}{second}", "た{first}{second}"]))
    }
  }

  for word in words {
    letters = romanize(word, style)
    if letters.contains("nn") { continue }
    for other in words {
      expect (letters, other, check(letters, other, :strict) == :match)
        == (letters, other, other == word)
    }
  }
}

const optional_marks: List<Char> = "。、？！「」＝｡､｢｣".char_list()
const neighbors: List<Char> = "んっーあうおきてはへばょゝ゛ｷ".char_list()

test "loosely, a mark that's left out is checked and searched as a space would be" (
  picks: List<u8>,
) {
  for some_picks in picks.first_items(24).chunks(3) {
    kana = spelled(neighbors, some_picks).char_list()
    for mark in optional_marks {
      for at in 0..=kana.size {
        (before, after) = (Text.from_chars(kana[..at]), Text.from_chars(kana[at..]))
        (marked, spaced) = ("{before}{mark}{after}", "{before} {after}")
        for letters in [
          romanize(spaced),
          romanize(before + after),
          romanize(before),
          romanize(after),
        ] {
          expect (letters, marked, check(letters, marked, :loose))
            == (letters, marked, check(letters, spaced, :loose))
          expect barred(letters, marked, :loose)
            == barred(letters, spaced, :loose).replace(" ", "{mark}")
        }
      }
    }
  }
}

test "of the Basic Multilingual Plane, just the listed characters may be left out" {
  var strictly = Set<Char>(), loosely = Set<Char>()
  for char in between('\u{0}', '\u{D7FF}') + between('\u{E000}', '\u{FFFF}') {
    if check("12", "1{char}2", :strict) == :match { strictly.add(char) }
    if check("12", "1{char}2", :loose) == :match { loosely.add(char) }
  }

  expect strictly == Set.of(" 　・･っッｯ".char_list())
  expect loosely == strictly.union(Set.of(optional_marks + ['-']))
}
