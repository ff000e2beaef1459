// The keys . , ? and !, and the marks that they stand for.

import kana {
  Converter, Progress, Script, Strictness, check, romanize, to_hiragana, to_kana, to_katakana,
  widen,
}
import ./helpers { answers, barred, reading_styles }

test to_kana {
  "hai,soudesu.", :by_case     => "はい、そうです。"
  "hontou? hai!", :by_case     => "ほんとう？ はい！"
  "ra-men!", :katakana         => "ラーメン！"
  "hai,1,000endesu.", :by_case => "はい、1,000えんです。"
  "honn,", :by_case            => "ほん、"

  // A full stop or a comma stays straight after a digit, and nowhere else.
  "3.14", :by_case             => "3.14"
  "1,000en", :by_case          => "1,000えん"
  "3ji.", :by_case             => "3じ。"
  "3!", :by_case               => "3！"
  "3..", :by_case              => "3.。"
  "3n. 3k, 3 . .5", :by_case   => "3ん。 3k、 3 。 。5"
  `k3.1 \3,1 3\.1`, :by_case   => `k3.1 \3,1 3.1`
  "３.１４", :by_case          => "３。１４"

  // So does a hyphen.
  "090-1234", :by_case         => "090-1234"
  "2027-01-07", :by_case       => "2027-01-07"
  "3--", :by_case              => "3-ー"
  "3ji-", :by_case             => "3じー"
  "3k-", :by_case              => "3kー"
  "-5", :by_case               => "ー5"
  "３-４", :by_case            => "３ー４"

  // A backslash types a key as itself.
  `desu\.`, :by_case           => "です."
  `\?\!\,`, :by_case           => "?!,"
  `a\\.`, :by_case             => `あ\。`
  `[a]\:`, :by_case            => `[あ]\:`
}

test "each key types its mark in every script, and no other punctuation changes" {
  expect to_kana(".,?! 。、？！｡､・「」;/", each(Script.all)) == "。、？！ 。、？！｡､・「」;/"
}

test "a mark is settled at once, after whatever was pending" {
  (earlier, key, settled) = each(("hon", ".", "ん。"), ("k", "?", "k？"), ("ny", "!", "んy！"))
  var converter = Converter.new()
  _ = converter.feed(earlier)
  expect converter.feed(key) == Progress { settled, pending: "" }
}

test "a converter remembers a digit from one call to the next, until it finishes" {
  expect answers(:to_kana(:by_case), "3.1,") == "3| .| 1| ,| |"

  (key, settled) = each((".", "。"), ("-", "ー"))
  var converter = Converter.new()
  expect converter.feed("3").settled + converter.finish().settled == "3"
  expect converter.feed(key) == Progress { settled, pending: "" }
}

test romanize {
  "はい、そうです。", :hepburn  => "hai,sōdesu."
  "はい、そうです。", :kunrei   => "hai,sôdesu."
  "はい、そうです。", :nihon    => "hai,sôdesu."
  "はい、そうです。", :passport => "hai,sodesu."
  "ﾊｲ､ｿｳ｡", :hepburn            => "hai,sō."
  "ほん。あ", :hepburn          => "hon.a"
  "の、お", :hepburn            => "no,o"
  "「あっ！」", :hepburn        => "「a'!」"
  "はい、そうです。", :lossless => "hai,soudesu."
  "ホント！？", :lossless       => "HONTO!?"

  // The lossless style keeps a mark apart from its key, and from its half-width form.
  "ほん. あっ,?!", :lossless    => `hon\. axtsu\,\?\!`
  `\。｡､`, :lossless            => `\\.｡､`

  // After a digit, a full stop or a comma types itself, so it can't stand for a mark.
  "3.14。え?", :lossless        => `3.14。e\?`
  "3、4。。", :lossless         => "3、4。."
  "3！ 3？ 3じ。", :lossless    => "3! 3? 3ji."
  "1,000.5..? 3!", :lossless    => `1,000.5.\.\? 3\!`

  // So does a hyphen, which can't stand for ー there.
  "090-1234", :lossless         => "090-1234"
  "3ー", :lossless              => "3ー"
  "3ーー 3--", :lossless        => `3ー- 3-\-`
  "3ー", :hepburn               => "3-"
}

test "a hyphen or ー after a digit converts back from the lossless style" {
  text = each("090-1234", "3ー")
  expect to_kana(romanize(text, :lossless)) == text
}

test "the styles for readers write each mark as its key, wherever it is" {
  style = each(reading_styles)
  expect romanize("。、？！ ｡､ .,?!", style) == ".,?! ., .,?!"
  expect romanize("3、4。 え？ ゝ。ゝ、゛", style) == "3,4. e? ゝ.ゝ,゛"
  expect romanize("「・」．，：…", style) == "「・」．，：…"
}

test "widening and changing the kana set leave marks and keys as they are" {
  expect widen("ﾊｲ｡") == "ハイ。" and widen(".,?!。、？！") == ".,?!。、？！"
  expect to_katakana("はい。a.b") == "ハイ。a.b" and to_hiragana("ハイ！a!b") == "はい！a!b"
}

test "a key matches its mark, and the mark still matches itself" {
  strictness = each(Strictness.all)
  expect check("hai, sōdesu.", "はい、そうです。", strictness) == :match
  expect check("hai、sōdesu。", "はい、そうです。", strictness) == :match
  expect check("hai,sō.", "ﾊｲ､ｿｳ｡", strictness) == :match
  expect check("honto!?", "ホント！？", strictness) == :match
  expect check("3.", "3。", strictness) == :match
  expect check("hai.", "はい.", strictness) == :match
  expect check(`hai\.`, "はい.", strictness) == :match
  expect barred("i,s", "はい、そうです。", strictness) == "は|い、そう|です。"
}

test "a mark in the letters isn't ignored, and a mark matches no other mark's key" {
  strictness = each(Strictness.all)
  expect check("hai,", "はい。", strictness) == :wrong
  expect check("hai.", "はい", strictness) == :wrong
  expect check(`hai\.`, "はい。", strictness) == :wrong
  expect check("hai。", "はい.", strictness) == :wrong
}
