// The keys . , ? and !, and the marks that they stand for.

import kana { Strictness, Style, check, romanize, to_hiragana, to_katakana, widen }
import ./helpers { barred }

test romanize {
  "はい、そうです。", :hepburn  => "hai,sōdesu."
  "はい、そうです。", :kunrei   => "hai,sôdesu."
  "はい、そうです。", :nihon    => "hai,sôdesu."
  "はい、そうです。", :passport => "hai,sodesu."
  "ﾊｲ､ｿｳ｡", :hepburn            => "hai,sō."
  "ほん。あ", :hepburn          => "hon.a"
  "の、お", :hepburn            => "no,o"
  "「あっ！」", :hepburn        => "「a'!」"
}

test "the styles for readers write each mark as its key, wherever it is" {
  style = each(Style.hepburn, :passport, :kunrei, :nihon)
  expect romanize("。、？！ ｡､ .,?!", style) == ".,?! ., .,?!"
  expect romanize("3、4。 え？ ゝ。ゝ、゛", style) == "3,4. e? ゝ.ゝ,゛"
  expect romanize("「・」．，：…", style) == "「・」．，：…"
}

test "widening and changing the kana set leave marks and keys as they are" {
  expect widen("ﾊｲ｡") == "ハイ。" and widen(".,?!。、？！") == ".,?!。、？！"
  expect to_katakana("はい。a.b") == "ハイ。a.b" and to_hiragana("ハイ！a!b") == "はい！a!b"
}

test "a key matches its mark, and the mark still matches itself" {
  strictness = each(Strictness.all)
  expect check("hai, sōdesu.", "はい、そうです。", strictness) == :match
  expect check("hai、sōdesu。", "はい、そうです。", strictness) == :match
  expect check("hai,sō.", "ﾊｲ､ｿｳ｡", strictness) == :match
  expect check("honto!?", "ホント！？", strictness) == :match
  expect check("3.", "3。", strictness) == :match
  expect barred("i,s", "はい、そうです。", strictness) == "は|い、そう|です。"
}

test "a mark isn't ignored, and matches no other mark's key" {
  strictness = each(Strictness.all)
  expect check("hai", "はい。", strictness) == :unfinished
  expect check("hai,", "はい。", strictness) == :wrong
  expect check("hai.", "はい", strictness) == :wrong
  expect check("hai。", "はい.", strictness) == :wrong
}
