# kana
A Stet package that converts romanized Japanese to kana as it's typed, and romanizes kana in five
styles. It also converts between hiragana and katakana, and widens half-width forms.

Add it with `stet add DIR you/kana`, where DIR is this folder, and write `import you/kana`.

```stet
expect kana.to_kana("matcha to RA-MEN") == "まっちゃ と ラーメン"
expect kana.to_kana("sūpā", :katakana) == "スーパー"
expect kana.romanize("とうきょう") == "tōkyō"
expect kana.romanize("とうきょうタワー", :lossless) == "toukyouTAWA-"
expect kana.to_hiragana("カナ") == "かな"
expect kana.to_katakana("かな") == "カナ"
expect kana.widen("ｶﾞｲﾄﾞ") == "ガイド"
```

## As it's typed
Each call of a `Converter` returns the text that it has just `settled`, and all that's still
`pending`. Keep the first, and show the second after it.

```stet
var converter = kana.Converter.new()
expect converter.feed("hon") == kana.Progress { settled: "ほ", pending: "n" }
expect converter.feed("d") == kana.Progress { settled: "ん", pending: "d" }
expect converter.feed("an") == kana.Progress { settled: "だ", pending: "n" }
expect converter.finish() == kana.Progress { settled: "ん", pending: "" }
```

| Call | What it does |
|-|-|
| `Converter.new(conversion)` | Starts `:to_kana(script)`, `:romanize(style)`, `:to_hiragana`, `:to_katakana` or `:widen`. The default is `:to_kana(:by_case)`. |
| `feed(text)` | Takes one character or many. |
| `finish()` | Settles what's pending, and leaves the converter ready for more. |
| `backspace()` | Takes back a pending character. It returns none if there isn't one, and then you delete from your own text. |
| `pending()`, `preview()` | Return what's pending, and what `finish` would make of it. |

demo/main.stet shows each keystroke. Run it with `stet run demo/main.stet -- konnichiha`.

## What you can type
| For | Type |
|-|-|
| A syllable | Hepburn, Kunrei or Nihon: `shi` or `si`, `cha` or `tya`. keyboard.stet has the chart. |
| Katakana | The whole syllable in capitals. With the script `:hiragana` or `:katakana`, case is ignored. |
| ん | `n` or `nn` before any consonant but y, or at the end, and `n'` anywhere. `onna` and `onnna` are both おんな. `m` works before b, m and p. |
| っ | A doubled consonant, `tch`, or `xtsu`. |
| A long vowel | Its kana (`ou`), a hyphen for ー, or a macron or a circumflex. `ō` is おう, and `Ō` is オー. |
| A small kana | `x` or `l` first: `xa`, `lya`. |
| A letter or a hyphen as itself | A backslash first: `\TSHATSU` is Tシャツ. |

Everything else, including digits and punctuation, comes out as it was typed.

## Styles
| Style | とうきょう | まっちゃ | しんぶん | きんえん | つづく | を | コーヒー |
|-|-|-|-|-|-|-|-|
| `:hepburn`, the default | tōkyō | matcha | shinbun | kin'en | tsuzuku | o | kōhī |
| `:passport` | tokyo | matcha | shimbun | kinen | tsuzuku | o | kohi |
| `:kunrei` | tôkyô | mattya | sinbun | kin'en | tuzuku | o | kôhî |
| `:nihon` | tôkyô | mattya | sinbun | kin'en | tuduku | wo | kôhî |
| `:lossless` | toukyou | matcha | shinbun | kin'en | tsuduku | wo | KO-HI- |

`to_kana`, with its default script, turns the lossless style back into exactly the text that it came
from. That style leaves alone the kana that no keys type, such as ゞ, ヷ and half-width forms, so
widen half-width text first if you want it in letters.

The package has no dictionary. It leaves kanji as they are, writes the particle は as `ha`, and
takes the おう of おもう for a long vowel. `to_hiragana` and `to_katakana` don't widen.

## What's proved
- Feeding a converter one character at a time and then finishing gives the same text as converting
  the whole string, in every conversion. Cutting the text anywhere else makes no difference either.
- `to_kana` turns the lossless style back into the text that it came from, for any text at all.
- An `n` that isn't escaped is pending after it's typed. It becomes ん when you finish, or when the
  next key is anything but a vowel or `y`. The second `n` of `nn` is only proved to be pending.
- A kana that's changed to the other set and back is the same kana, and any other character is left
  alone. This is proved of one character.

The proofs are about calls that return. That no text makes one panic is only tested.

## What's only tested
- That the charts have the right spellings, and each style's rules for ん, っ and long vowels.
- That what doesn't spell kana comes out as it was typed, and that at most four characters are pending.
- Widening, against Unicode's NFKC for every pair of half-width characters.
- `backspace` and `preview`, and a megabyte of text through each conversion.
