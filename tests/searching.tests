import kana { Strictness, check }
import ./helpers { barred }

fn found_loosely(letters: Str, text: Str) -> Text { barred(letters, text, :loose) }

fn found_strictly(letters: Str, text: Str) -> Text { barred(letters, text, :strict) }

test found_loosely {
  "kyo", "とうきょうタワー"        => "とう|きょう|タワー"
  "ky", "とうきょうタワー"         => "とう|きょう|タワー"
  "ki", "とうきょうタワー"         => "とう|きょう|タワー"
  "ga", "旅ｶﾞｲﾄﾞ"                  => "旅|ｶﾞ|ｲﾄﾞ"
  "ｶ", "旅ｶﾞｲﾄﾞ"                   => "旅|ｶﾞ|ｲﾄﾞ"
  "koro", "こゝろ"                 => "こ|ゝろ|"
  "a", ""                          => "nothing"

  // The earliest wins, and then the shortest.
  "to", "きょうととうきょう"       => "きょう|と|とうきょう"
  "tok", "きょうととうきょう"      => "きょうと|とうきょう|"
  "toh", "とうほく"                => "|とう|ほく"
  "konn", "こんな"                 => "|こん|な"
  "nnna", "んんんな"               => "ん|んんな|"
  "kit", "きって"                  => "|きっ|て"

  // It starts at a syllable, or at a kana that lengthens one.
  "umi", "このうみ"                => "この|うみ|"
  "omi", "このうみ"                => "nothing"
  "ōkina", "このおおきな"          => "この|おおきな|"
  "-men", "ラーメン"               => "ラ|ーメン|"
  "yo", "きょう"                   => "nothing"
  "xyo", "きょう"                  => "nothing"
  "ka", "ｶﾞｲﾄﾞ"                    => "nothing"
  "か", "ｶﾞｲﾄﾞ が"                 => "nothing"
  "ka", "が か゛"                  => "が |か゛|"
  "ｶ", "がいど"                    => "|が|いど"
  "wa", "ごはん"                   => "nothing"
  "gowa", "ごはん"                 => "|ごは|ん"

  // What takes no letter is left out at either end.
  "", "すし"                       => "||すし"
  "", ""                           => "||"
  " -・", "すし ー"                => "||すし ー"
  " su ", "ジョン・スミス"         => "ジョン・|ス|ミス"
  "jon ", "ジョン・スミス"         => "|ジョン|・スミス"
  "ns", "ジョン・スミス"           => "ジョ|ン・ス|ミス"
  "a", "っあっ"                    => "っ|あ|っ"
  "k ", "か"                       => "nothing"

  // The text's marks may be left out, and are then at neither end.
  "hai so", "はい、そうです。"     => "|はい、そう|です。"
  "hai so", "「はい、そうです。」" => "「|はい、そう|です。」"
  "hai", "「はい、そうです。」"    => "「|はい|、そうです。」"
  "hai,", "「はい、そうです。」"   => "「|はい、|そうです。」"
  "desu", "「はい、そうです。」"   => "「はい、そう|です|。」"
  "「h", "「はい、そうです。」"    => "|「は|い、そうです。」"
  "jon sumisu", "ジョン＝スミス"   => "|ジョン＝スミス|"

  // Other ways to write a word aren't found.
  "tshatsu", "Ｔシャツ"            => "nothing"
  "shatsu", "Ｔシャツ"             => "Ｔ|シャツ|"
  "sugoi", "すご〜い"              => "nothing"
}

test found_strictly {
  "tokyo", "とうきょう"  => "nothing"
  "toukyo", "とうきょう" => "|とうきょう|"
  "-", "ラーメン"        => "ラ|ー|メン"
}

test "a kana that could lengthen the one before it may start a long vowel instead" {
  title = "ほしのおうじさま"
  expect found_strictly("Hoshi no Ōjisama", title) == "|ほしのおうじさま|"
  expect found_loosely("no oji", title) == "ほし|のおうじ|さま"
  expect found_loosely("noō", title) == "ほし|のおう|じさま"

  // The shortest still wins, with the last syllable's long vowel.
  expect found_loosely("no", title) == "ほし|のお|うじさま"
  expect found_loosely("noo", title) == "ほし|のお|うじさま"
  expect found_strictly("nou", "のうう") == "|のう|う"
  expect kana.romanize(title) == "hoshinōujisama"
}

test "a strict search doesn't take a single n before a vowel for ん" {
  expect found_strictly("tani", "たんいとたに") == "たんいと|たに|"
  expect found_loosely("tani", "たんいとたに") == "|たんい|とたに"
  expect found_strictly("tan", "たんいとたに") == "|たん|いとたに"
}

test "letters that can be read in many ways are still quick to refuse" {
  (letters, text) = ("n".repeat(300) + "q", "ん".repeat(200))
  expect check(letters, text, :loose) == :wrong
  expect found_loosely(letters, text) == "nothing"
}

test "a key finds its mark" {
  expect barred("i,s", "はい、そうです。", each(Strictness.all)) == "は|い、そう|です。"
}
