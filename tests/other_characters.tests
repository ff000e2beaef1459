// Sweeps Unicode for what romanizing and widening do with the characters that aren't kana.

import kana { Style, romanize, widen }
import ./helpers { between }

// What the styles for readers write for a character that isn't a kana or a voicing mark.
table for_readers(char: Char) -> Text {
  '。' or '｡' => "."
  '、' or '､' => ","
  '？'        => "?"
  '！'        => "!"
  else        => widen("{char}")
}

test "no other character of the Basic Multilingual Plane changes, or changes the kana before it" {
  for char in between('\u{0}', '\u{D7FF}') + between('\u{E000}', '\u{FFFF}') {
    if char is '\u{3099}'..='゜' | '｡'..='ﾟ' { continue }
    expect widen("ﾊ{char}") == "ハ{char}"

    if char is 'ぁ'..='ゖ' | 'ァ'..='ヺ' | 'ゝ' | 'ゞ' | 'ー'..='ヾ' { continue }
    written = if char is '。' | '、' | '？' | '！' { for_readers(char) } else { "{char}" }
    expect romanize("は{char}") == "ha{written}"

    is_escaped = char is 'a'..='z' | 'A'..='Z' | '-' | '\\' | '.' | ',' | '?' | '!'
      or "āīūēōâîûêôĀĪŪĒŌÂÎÛÊÔ".chars.has(char)
    expect romanize("き{char}", :lossless) == if is_escaped { "ki\\{char}" } else { "ki{written}" }
  }
}

test "in passport style, an お ends a name before any character but a kana" {
  for char in between('\u{0}', '\u{D7FF}') + between('\u{E000}', '\u{FFFF}') + ['𠮷', '🗼'] {
    expected = match char {
      // These lengthen or repeat the お, which gives a second o and no third.
      'ー' | 'ｰ' | 'ぉ' | 'ォ' | 'ｫ' | 'ゝ' | 'ゞ' | 'ヽ' | 'ヾ' => "koo"
      'ぁ'..='ゖ' | 'ァ'..='ヺ' | 'ｦ'..='ﾝ' => "ko" + romanize("{char}", :passport)
      else => "koo" + for_readers(char)
    }

    expect (char, romanize("こお{char}", :passport)) == (char, expected)
  }
}

test "a character beyond that plane comes out in its place, in every style" {
  style = each(Style.all)
  for code in 0x10000..=0x10ffff by 251 {
    char = Char(u32(code))
    expect romanize("{char}か{char}ん{char}{char}", style) == "{char}ka{char}n{char}{char}"
  }
}
