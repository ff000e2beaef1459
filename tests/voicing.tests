// Voicing and iteration marks, which change or repeat the kana before them. Unicode's own
// composition says which kana have voiced forms.

import kana { romanize, widen }
import unicode
import ./helpers { between, reading_styles }

// Each voicing mark, and its combining form.
const voicing_marks: List<(Char, Char)> = [
  ('\u{3099}', '\u{3099}'),
  ('゛', '\u{3099}'),
  ('ﾞ', '\u{3099}'),
  ('\u{309A}', '\u{309A}'),
  ('゜', '\u{309A}'),
  ('ﾟ', '\u{309A}'),
]

fn every_kana() -> List<Char> { between('ぁ', 'ゖ') + between('ァ', 'ヺ') }

fn composed(kana: Str, combining: Char) -> Text? {
  joined = unicode.nfc("{kana}{combining}")
  if joined.char_count() == 1 { joined } else { none }
}

test "a voicing mark joins just the kana that Unicode joins it to" {
  (style, (mark, combining)) = (each(reading_styles), each(voicing_marks))
  for kana in every_kana() {
    expected = match composed("{kana}", combining) {
      some(joined) => romanize(joined, style)
      none => romanize("{kana}", style) + widen("{mark}")
    }

    expect (kana, romanize("{kana}{mark}", style)) == (kana, expected)
  }
}

test "widening joins any form of a mark to a half-width kana, and none to a full-width one" {
  (mark, combining) = each(voicing_marks)
  for half in between('｡', 'ﾟ') {
    wide = widen("{half}")
    expect widen("{half}{mark}") == (composed(wide, combining) else wide + widen("{mark}"))
  }

  for kana in every_kana() { expect widen("{kana}{mark}") == "{kana}" + widen("{mark}") }
}

test "an iteration mark repeats any kana, without or with its voicing" {
  (plain_mark, voiced_mark) = each(('ゝ', 'ゞ'), ('ヽ', 'ヾ'))
  for kana in every_kana() {
    plain = unicode.nfc(unicode.nfd("{kana}").replace("\u{3099}", ""))
    voiced = composed("{kana}", '\u{3099}') else "{kana}"
    expect romanize("{kana}{plain_mark}", :nihon) == romanize("{kana}{plain}", :nihon)
    expect romanize("{kana}{voiced_mark}", :nihon) == romanize("{kana}{voiced}", :nihon)
  }
}

test "an iteration mark repeats the kana before it" {
  expect romanize("こゝろ いすゞ じゞ づゝ バナヽ") == "kokoro isuzu jiji zutsu banana"
  expect romanize("ゝ 時ゞ") == "ゝ 時ゞ"
}
