import kana { widen }
import unicode
import ./helpers { answers }

test widen {
  "ｶﾞｲﾄﾞﾌﾞｯｸ"            => "ガイドブック"
  "｢ﾊﾟｰﾃｨｰ｣､ｳﾞｧｲｵﾘﾝ｡"    => "「パーティー」、ヴァイオリン。"
  "ﾞｱﾞｶﾟｶﾞﾞ"             => "゛ア゛カ゜ガ゛"
  "abc ＡＢＣ 東京 か゛" => "abc ＡＢＣ 東京 か゛"
}

test "a half-width kana is pending only if a mark could follow it" {
  expect answers(:widen, "ｶﾞｱﾊﾄ") == "|ｶ ガ| ア| |ﾊ ハ|ﾄ ト|"
}

test "every pair of half-width characters widens as Unicode's NFKC does" {
  for first in 0xff61..=0xff9f {
    for second in 0xff61..=0xff9f {
      text = "{Char(u32(first))}{Char(u32(second))}"

      // NFKC leaves a stray mark as a combining one, which would stick to whatever is before it.
      expect widen(text) == unicode.nfkc(text).replace("\u{3099}", "゛").replace("\u{309A}", "゜")
    }
  }
}

test "text with no half-width forms is left alone" (chars: List<Char>) {
  text = Text.from_chars(chars.filter(char => char is not '｡'..='ﾟ'))
  expect widen(text) == text
}

test "widening leaves the four marks and their keys as they are" {
  expect widen("ﾊｲ｡") == "ハイ。" and widen(".,?!。、？！") == ".,?!。、？！"
}
