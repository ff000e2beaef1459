import kana { to_hiragana, to_katakana }

test "each kana has its counterpart in the other set" {
  (hiragana, katakana) = each(
    (
      "いろはにほへとちりぬるをわかよたれそつねならむ",
      "イロハニホヘトチリヌルヲワカヨタレソツネナラム",
    ),
    (
      "うゐのおくやまけふこえてあさきゆめみしゑひもせすん",
      "ウヰノオクヤマケフコエテアサキユメミシヱヒモセスン",
    ),
    ("がじづでぼぱゔ", "ガジヅデボパヴ"),
    ("ぁっゃゎゕゖゝゞ", "ァッャヮヵヶヽヾ"),
  )

  expect to_katakana(hiragana) == katakana and to_katakana(katakana) == katakana
  expect to_hiragana(katakana) == hiragana and to_hiragana(hiragana) == hiragana
}

test "what has no counterpart is left alone" {
  text = each("", "Tokyo 東京 🗼", "ー・。゛゜゠", "ヷヸヹヺヿゟㇰ", "ｶﾅ")
  expect to_hiragana(text) == text and to_katakana(text) == text
}

test "the four marks and their keys are left alone" {
  expect to_katakana("はい。a.b") == "ハイ。a.b" and to_hiragana("ハイ！a!b") == "はい！a!b"
}
