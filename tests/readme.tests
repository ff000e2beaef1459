// The examples in README.md, apart from its first program, which test/as_a_user.sh runs.

import kana
import unicode
import ./helpers { barred }

expect kana.to_kana("matcha to RA-MEN") == "まっちゃ と ラーメン"
expect kana.to_kana("sūpā", :katakana) == "スーパー"
expect kana.to_kana("hai,1,000endesu.") == "はい、1,000えんです。"
expect kana.romanize("とうきょう") == "tōkyō"
expect kana.romanize("とうきょうタワー", :lossless) == "toukyouTAWA-"
expect kana.to_hiragana("カナ") == "かな"
expect kana.to_katakana("かな") == "カナ"
expect kana.widen("ｶﾞｲﾄﾞ") == "ガイド"

expect kana.to_kana("Ōsaka") == "オーさか"
expect kana.to_kana("Ōsaka", :hiragana) == "おうさか"

fn feedback(answer: Str, word: Str) -> Str {
  match kana.check(answer, word, :strict) {
    :match => "Right!"
    :unfinished => "Keep going"
    :wrong => "Try again"
  }
}

expect feedback("Tōkyō", "とうきょう") == "Right!"
expect feedback("touky", "とうきょう") == "Keep going"
expect feedback("tokyo", "とうきょう") == "Try again"

fn highlighted(query: Str, entries: [Str]) -> List<Text> {
  entries.filter_map(entry => {
    parts = try kana.search(query, entry, :loose)
    "{parts.before}[{parts.found}]{parts.after}"
  })
}

expect highlighted("ky", ["とうきょうタワー", "おおさか", "キョート"])
  == ["とう[きょう]タワー", "[キョー]ト"]

// # The limits that no other test shows

test "romanizing can't see where a word ends" {
  expect kana.romanize("おもう ではありません") == "omō dehārimasen"
  expect kana.romanize("まつうら", :passport) == "matsura"
}

// Feeds in the first text, deletes one character of what that settled, and feeds in the second.
fn with_deletion(conversion: kana.Conversion, first: Str, second: Str) -> Text {
  var converter = kana.Converter.new(conversion)
  var text = converter.feed(first).settled
  expect converter.backspace() is none
  _ = text.pop()
  text + converter.feed(second).settled + converter.finish().settled
}

test "a converter can't see what's deleted from the settled text" {
  expect with_deletion(:to_kana(:by_case), "3,", ".14") == "3。14"
  expect with_deletion(:romanize(:lossless), "ほんだ", "や") == "hondya"
  expect kana.to_kana("hondya") == "ほんぢゃ"
}

test "combining marks are matched as the usual forms are once they're composed" {
  (letters, text) = each(("か\u{3099}", "が"), ("to\u{304}kyo\u{304}", "とうきょう"))
  expect kana.check(letters, text, :loose) == :wrong
  expect kana.check(unicode.nfc(letters), text, :strict) == :match
}

test "a loose search misses some ordinary variations" {
  (letters, text) = each(
    ("3ji", "３じ"),
    ("neko inu", "ねこ\nいぬ"),
    ("neko\n", "ねこ"),
    ("kasumigaseki", "かすみヶせき"),
    ("konpyuutaa", "コンピュータ"),
    ("こうひい", "コーヒー"),
  )

  expect barred(letters, text, :loose) == "nothing"
}
