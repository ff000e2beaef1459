import kana { check, to_katakana }
import ./keyboard { syllables }

test check {
  // A syllable is its keys, whole or a kana at a time, or its spelling in any style.
  "tsuzuku", "つづく"          => :match
  "tuduku", "つづく"           => :match
  "TsuDZUcu", "ツヅク"         => :match
  "tuduku", "つずく"           => :wrong
  "kyo", "きょ"                => :match
  "kilyo", "きょ"              => :match
  "kiyo", "きょ"               => :wrong
  "yo", "ょ"                   => :match
  "swa", "すぁ"                => :match
  "sua", "すぁ"                => :match
  "pa-thi-", "パーティー"      => :match
  "pa-chi-", "パーティー"      => :wrong

  "", ""                       => :match
  "a", ""                      => :wrong
  "", "とうきょう"             => :unfinished
  "touky", "とうきょう"        => :unfinished
  "touki", "とうきょう"        => :unfinished
  "toukyo", "とうきょう"       => :unfinished
  "toukyou", "とうきょう"      => :match
  "toukyouto", "とうきょう"    => :wrong

  // Marks and half-width forms.
  "gaido", "ｶﾞｲﾄﾞ"             => :match
  "がいど", "ｶﾞｲﾄﾞ"            => :match
  "ｶﾞｲﾄﾞ", "がいど"            => :match
  "ｶ", "がいど"                => :unfinished
  "か", "がいど"               => :wrong
  "ka", "ｶﾞｲﾄﾞ"                => :wrong
  "ga", "か゛"                 => :match
  "ka゛", "か゛"               => :match
  "か゛", "が"                 => :wrong
  "isuzu", "いすゞ"            => :match
  "いすず", "いすゞ"           => :match
  "イスヾ", "いすゞ"           => :match
  "kikyo", "きゝょ"            => :match

  // Other characters.
  "tshatsu", "Tシャツ"         => :match
  "\\TSHATSU", "Tシャツ"       => :match
  "\\", "Tシャツ"              => :unfinished
  "\\東", "東"                 => :wrong
  "CAFÉ", "café"               => :match
  "t", "Ｔ"                    => :wrong
  "｡", "。"                    => :match
  "。", "｡"                    => :match
  "東京tawa-", "東京タワー"    => :match
  "toukyoutawa-", "東京タワー" => :wrong
}

test "all the keys that type a syllable match it, in either set" {
  for letters, hiragana in syllables {
    expect (letters, check(letters, hiragana)) == (letters, :match)
    expect (letters, check(letters, to_katakana(hiragana))) == (letters, :match)
  }
}
