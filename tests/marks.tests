// Which characters change the kana before them, and that no others do. Unicode's own composition
// says which kana have voiced forms.

import kana { Style, romanize, widen }
import unicode
import ./helpers { between, reading_styles }

// Each mark, and its combining form.
const marks: List<(Char, Char)> = [
  ('\u{3099}', '\u{3099}'),
  ('゛', '\u{3099}'),
  ('ﾞ', '\u{3099}'),
  ('\u{309A}', '\u{309A}'),
  ('゜', '\u{309A}'),
  ('ﾟ', '\u{309A}'),
]

fn every_kana() -> List<Char> { between('ぁ', 'ゖ') + between('ァ', 'ヺ') }

fn composed(kana: Str, combining: Char) -> Text? {
  joined = unicode.nfc("{kana}{combining}")
  if joined.char_count() == 1 { joined } else { none }
}

test "a voicing mark joins just the kana that Unicode joins it to" {
  (style, (mark, combining)) = (each(reading_styles), each(marks))
  for kana in every_kana() {
    expected = match composed("{kana}", combining) {
      some(joined) => romanize(joined, style)
      none => romanize("{kana}", style) + widen("{mark}")
    }

    expect (kana, romanize("{kana}{mark}", style)) == (kana, expected)
  }
}

test "widening joins any form of a mark to a half-width kana, and none to a full-width one" {
  (mark, combining) = each(marks)
  for half in between('｡', 'ﾟ') {
    wide = widen("{half}")
    expect widen("{half}{mark}") == (composed(wide, combining) else wide + widen("{mark}"))
  }

  for kana in every_kana() { expect widen("{kana}{mark}") == "{kana}" + widen("{mark}") }
}

test "an iteration mark repeats any kana, without or with its voicing" {
  (plain_mark, voiced_mark) = each(('ゝ', 'ゞ'), ('ヽ', 'ヾ'))
  for kana in every_kana() {
    plain = unicode.nfc(unicode.nfd("{kana}").replace("\u{3099}", ""))
    voiced = composed("{kana}", '\u{3099}') else "{kana}"
    expect romanize("{kana}{plain_mark}", :nihon) == romanize("{kana}{plain}", :nihon)
    expect romanize("{kana}{voiced_mark}", :nihon) == romanize("{kana}{voiced}", :nihon)
  }
}

// What the styles for readers write for a character that isn't a kana or a voicing mark.
table for_readers(char: Char) -> Text {
  '。' or '｡' => "."
  '、' or '､' => ","
  '？'        => "?"
  '！'        => "!"
  else        => widen("{char}")
}

test "no other character of the Basic Multilingual Plane changes, or changes the kana before it" {
  for char in between('\u{0}', '\u{D7FF}') + between('\u{E000}', '\u{FFFF}') {
    if char is '\u{3099}'..='゜' | '｡'..='ﾟ' { continue }
    expect widen("ﾊ{char}") == "ハ{char}"

    if char is 'ぁ'..='ゖ' | 'ァ'..='ヺ' | 'ゝ' | 'ゞ' | 'ー'..='ヾ' { continue }
    written = if char is '。' | '、' | '？' | '！' { for_readers(char) } else { "{char}" }
    expect romanize("は{char}") == "ha{written}"

    is_escaped = char is 'a'..='z' | 'A'..='Z' | '-' | '\\' | '.' | ',' | '?' | '!'
      or "āīūēōâîûêôĀĪŪĒŌÂÎÛÊÔ".chars.has(char)
    expect romanize("き{char}", :lossless) == if is_escaped { "ki\\{char}" } else { "ki{written}" }
  }
}

test "in passport style, an お ends a name before any character but a kana" {
  for char in between('\u{0}', '\u{D7FF}') + between('\u{E000}', '\u{FFFF}') + ['𠮷', '🗼'] {
    expected = match char {
      // These lengthen or repeat the お, which gives a second o and no third.
      'ー' | 'ｰ' | 'ぉ' | 'ォ' | 'ｫ' | 'ゝ' | 'ゞ' | 'ヽ' | 'ヾ' => "koo"
      'ぁ'..='ゖ' | 'ァ'..='ヺ' | 'ｦ'..='ﾝ' => "ko" + romanize("{char}", :passport)
      else => "koo" + for_readers(char)
    }

    expect (char, romanize("こお{char}", :passport)) == (char, expected)
  }
}

test "a character beyond that plane comes out in its place, in every style" {
  style = each(Style.all)
  for code in 0x10000..=0x10ffff by 251 {
    char = Char(u32(code))
    expect romanize("{char}か{char}ん{char}{char}", style) == "{char}ka{char}n{char}{char}"
  }
}
