// The keys . , ? and !, and the marks that they stand for.

import kana {
  Converter, Progress, Script, Strictness, Style, check, romanize, to_hiragana, to_kana,
  to_katakana, widen,
}
import ./helpers { barred }

test to_kana {
  "hai,soudesu.", :by_case => "はい、そうです。"
  "hontou? hai!", :by_case => "ほんとう？ はい！"
  "ra-men!", :katakana     => "ラーメン！"
  "honn,", :by_case        => "ほん、"

  // A backslash types a key as itself.
  `desu\.`, :by_case       => "です."
  `\?\!\,`, :by_case       => "?!,"
  `a\\.`, :by_case         => `あ\。`
  `[a]\:`, :by_case        => `[あ]\:`
}

test "each key types its mark in every script, and no other punctuation changes" {
  expect to_kana(".,?! 。、？！｡､・「」;/", each(Script.all)) == "。、？！ 。、？！｡､・「」;/"
}

test "a mark is settled at once, after whatever was pending" {
  (earlier, key, settled) = each(("hon", ".", "ん。"), ("k", "?", "k？"), ("ny", "!", "んy！"))
  var converter = Converter.new()
  _ = converter.feed(earlier)
  expect converter.feed(key) == Progress { settled, pending: "" }
}

test romanize {
  "はい、そうです。", :hepburn  => "hai,sōdesu."
  "はい、そうです。", :kunrei   => "hai,sôdesu."
  "はい、そうです。", :nihon    => "hai,sôdesu."
  "はい、そうです。", :passport => "hai,sodesu."
  "ﾊｲ､ｿｳ｡", :hepburn            => "hai,sō."
  "ほん。あ", :hepburn          => "hon.a"
  "の、お", :hepburn            => "no,o"
  "「あっ！」", :hepburn        => "「a'!」"
  "はい、そうです。", :lossless => "hai,soudesu."
  "ホント！？", :lossless       => "HONTO!?"

  // The lossless style keeps a mark apart from its key, and from its half-width form.
  "ほん. あっ,?!", :lossless    => `hon\. axtsu\,\?\!`
  `\。｡､`, :lossless            => `\\.｡､`
}

test "the styles for readers write each mark as its key, wherever it is" {
  style = each(Style.hepburn, :passport, :kunrei, :nihon)
  expect romanize("。、？！ ｡､ .,?!", style) == ".,?! ., .,?!"
  expect romanize("3、4。 え？ ゝ。ゝ、゛", style) == "3,4. e? ゝ.ゝ,゛"
  expect romanize("「・」．，：…", style) == "「・」．，：…"
}

test "widening and changing the kana set leave marks and keys as they are" {
  expect widen("ﾊｲ｡") == "ハイ。" and widen(".,?!。、？！") == ".,?!。、？！"
  expect to_katakana("はい。a.b") == "ハイ。a.b" and to_hiragana("ハイ！a!b") == "はい！a!b"
}

test "a key matches its mark, and the mark still matches itself" {
  strictness = each(Strictness.all)
  expect check("hai, sōdesu.", "はい、そうです。", strictness) == :match
  expect check("hai、sōdesu。", "はい、そうです。", strictness) == :match
  expect check("hai,sō.", "ﾊｲ､ｿｳ｡", strictness) == :match
  expect check("honto!?", "ホント！？", strictness) == :match
  expect check("3.", "3。", strictness) == :match
  expect check("hai.", "はい.", strictness) == :match
  expect check(`hai\.`, "はい.", strictness) == :match
  expect barred("i,s", "はい、そうです。", strictness) == "は|い、そう|です。"
}

test "a mark isn't ignored, and matches no other mark's key" {
  strictness = each(Strictness.all)
  expect check("hai", "はい。", strictness) == :unfinished
  expect check("hai,", "はい。", strictness) == :wrong
  expect check("hai.", "はい", strictness) == :wrong
  expect check(`hai\.`, "はい。", strictness) == :wrong
  expect check("hai。", "はい.", strictness) == :wrong
}
