# kana
A Stet package that converts romanized Japanese to kana as it's typed, and romanizes kana in five
styles. It matches typed letters against kana, for quizzes and search boxes. It also converts between
hiragana and katakana, and widens half-width katakana and punctuation.

Add it with `stet add DIR you/kana`, where DIR is this folder, and write `import you/kana`.

```stet
expect kana.to_kana("matcha to RA-MEN") == "まっちゃ と ラーメン"
expect kana.to_kana("sūpā", :katakana) == "スーパー"
expect kana.to_kana("hai,1,000endesu.") == "はい、1,000えんです。"
expect kana.romanize("とうきょう") == "tōkyō"
expect kana.romanize("とうきょうタワー", :lossless) == "toukyouTAWA-"
expect kana.to_hiragana("カナ") == "かな"
expect kana.to_katakana("かな") == "カナ"
expect kana.widen("ｶﾞｲﾄﾞ") == "ガイド"
```

## As it's typed
Each call of a `Converter` returns the text that it has just `settled`, and all that's still
`pending`. Keep the first, and show the second after it.

```stet
var converter = kana.Converter.new()
expect converter.feed("hon") == kana.Progress { settled: "ほ", pending: "n" }
expect converter.feed("d") == kana.Progress { settled: "ん", pending: "d" }
expect converter.feed("an") == kana.Progress { settled: "だ", pending: "n" }
expect converter.finish() == kana.Progress { settled: "ん", pending: "" }
```

| Call | What it does |
|-|-|
| `Converter.new(conversion)` | Starts `:to_kana(script)`, `:romanize(style)`, `:to_hiragana`, `:to_katakana` or `:widen`. The default is `:to_kana(:by_case)`. |
| `feed(text)` | Takes one character or many. |
| `finish()` | Settles what's pending, and leaves the converter ready for more. |
| `backspace()` | Takes back a pending character. It returns none if there isn't one, and then you delete from your own text. |
| `pending()`, `preview()` | Return what's pending, and what `finish` would make of it. |

In typing, a consonant that can't continue the pending ones leaves them pending in front of it, so a
backspace can mend the slip: `ks`, a backspace and `a` type か. Any other key settles them as Latin
letters. So only the latest slip can be mended, and `ksj`, two backspaces and `a` type kあ. Nor can
a consonant be undone if it made a っ or a ん, as in `kk`, or broke off letters that begin with `n`.

demo/main.stet shows each keystroke. Run it with `stet run demo/main.stet -- konnichiha`.

## What you can type
| For | Type |
|-|-|
| A syllable | Hepburn, Kunrei or Nihon: `shi` or `si`, `cha` or `tya`. Where a style and a keyboard disagree, the keyboard wins, so `ti` is ち and `wi` is うぃ. keyboard.stet has the chart. |
| Katakana | The whole syllable in capitals. With the script `:hiragana` or `:katakana`, case is ignored. |
| ん | `n` or `nn` before any consonant but y, or at the end, and `n'` anywhere. `onna` and `onnna` are both おんな. `m` works before b, m and p. |
| っ | A doubled consonant, `t` before `c` as in `matcha`, or `xtsu`. |
| A long vowel | Its kana (`ou`), a hyphen for ー, or a macron or a circumflex. `ō` is おう, and `Ō` is オー. |
| A small kana | `x` or `l` first: `xa`, `lya`. |
| 。 、 ？ ！ | `.` `,` `?` `!`, in every script. No space is added or removed. |
| A letter, a hyphen or one of those four keys as itself | A backslash first: `\TSHATSU` is Tシャツ, and `desu\.` is `です.`. |

Everything else, including digits and other punctuation, comes out as it was typed. So do full-width
letters and combining accents, which aren't typed as kana.

A full stop, a comma or a hyphen straight after one of the digits 0 to 9 stays as it is, so `3.14`,
`1,000` and `090-1234` survive. Full-width digits don't count as digits, so `３-４` is ３ー４. A
converter goes by the keys that it was fed, so it can't see a digit from before it started or last
finished: feed `3`, finish, and `.` is 。. Nor can it see what you delete from your own text.

A lone capital vowel is a whole syllable in capitals, so by default it's katakana. A search box
that shows what's typed as kana should choose `:hiragana`, or for a converter, `:to_kana(:hiragana)`.
To find entries, give the letters themselves to `search`.

```stet
expect kana.to_kana("Ōsaka") == "オーさか"
expect kana.to_kana("Ōsaka", :hiragana) == "おうさか"
```

## Styles
| Style | とうきょう | まっちゃ | しんぶん | きんえん | つづく | を | コーヒー |
|-|-|-|-|-|-|-|-|
| `:hepburn`, the default | tōkyō | matcha | shinbun | kin'en | tsuzuku | o | kōhī |
| `:passport` | tokyo | matcha | shimbun | kinen | tsuzuku | o | kohi |
| `:kunrei` | tôkyô | mattya | sinbun | kin'en | tuzuku | o | kôhî |
| `:nihon` | tôkyô | mattya | sinbun | kin'en | tuduku | wo | kôhî |
| `:lossless` | toukyou | matcha | shinbun | kin'en | tsuduku | wo | KO-HI- |

The first four styles are for readers. In them, a full-size vowel doesn't lengthen a kana of the other
set, so このオレンジ is `konoorenji`. ー and a small vowel lengthen a syllable of either set. Foreign
sounds such as ミェ and デャ are one syllable, `mye` and `dya`. spellings.stet has the charts.

`:passport` writes a long vowel as a short one, but a full-size お or オ that no kana follows is its
own `o`. So よこお is `yokoo`, while おおの is `ono` and さとう is `sato`.

Every style writes 。、？ and ！ as their keys, so はい、そうです。 is `hai,sōdesu.`. The styles for readers
do the same for ｡ and ､. Brackets and ・ stay as they are.

`to_kana`, with its default script, turns the lossless style back into exactly the text that it came
from. That style leaves alone the kana that no keys type, such as ゞ, ヷ and half-width forms, so
widen half-width text first if you want it in letters. It writes the text's own `.` `,` `?` and `!`
with a backslash. Straight after a digit, where `.` `,` and `-` type themselves, it leaves those three
and 。、 and ー as they are. So `3.14。え?` is `3.14。e\?`, and 3ー stays 3ー.

The package has no dictionary. It leaves kanji as they are, writes the particle は as `ha`, and
takes the おう of おもう for a long vowel. Nor can it see that a name ends inside よこおさん, which is
`yokosan` in passport style. `to_hiragana` and `to_katakana` don't widen.

## Quizzes and search boxes
`check` and `search` each take some letters, a text, and `:strict` or `:loose`.

A quiz calls `check` at every key. It answers `:match` if the letters spell the whole text, or else
`:unfinished` if more letters could make them do so, or else `:wrong`.

```stet
fn feedback(answer: Str, word: Str) -> Str {
  match kana.check(answer, word, :strict) {
    :match => "Right!"
    :unfinished => "Keep going"
    :wrong => "Try again"
  }
}

expect feedback("Tōkyō", "とうきょう") == "Right!"
expect feedback("touky", "とうきょう") == "Keep going"
expect feedback("tokyo", "とうきょう") == "Try again"
```

A search box calls `search` for each entry. It returns the text in three parts, or none. The letters
may spell any stretch of the text, and their last syllable may be half typed. The found part is whole
syllables, with the last one's long vowel. The earliest wins, and then the shortest. Letters that are
empty, or all ignored, find an empty part at the start.

```stet
fn highlighted(query: Str, entries: [Str]) -> List<Text> {
  entries.filter_map(entry => {
    parts = try kana.search(query, entry, :loose)
    "{parts.before}[{parts.found}]{parts.after}"
  })
}

expect highlighted("ky", ["とうきょうタワー", "おおさか", "キョート"])
  == ["とう[きょう]タワー", "[キョー]ト"]
```

| For | These match | Loosely, so do |
|-|-|-|
| A syllable | Any keys that type it, whole or a kana at a time, or its spelling in any style: `kyo`, `kixyo`. Styles may be mixed, and case is ignored. | |
| ん | `nn` or `n'` anywhere, `m` before b, m or p, and `n` except just before the vowel or y of a kana. | `n` anywhere. |
| っ | Its keys, the next consonant doubled, or `t` before `c`. With no consonant to double, an apostrophe or nothing. | |
| A long vowel | Its kana (`ou`, or a hyphen for ー), the vowel doubled, or a macron or a circumflex. | The short vowel, and `ou` or `oh` for any long o. |
| Hiragana は and へ | `wa` and `e` too, unless it's first in the text or the found part. | |
| 。 、 ？ ！ ｡ ､ | Its key: `.` `,` `?` or `!`. | |
| Any character | Itself, with or without the backslash that typing needs. A kana also matches its counterpart in the other set or width. | |
| Nothing | Spaces of either width and ・, in the letters or the text, except inside a syllable. | Hyphens, and the text's 。、？！「」＝｡､｢ and ｣. |

A vowel is long wherever Kunrei would write it long if the text began at that syllable, but no kana is
part of two long vowels at once. So のおう is `nōu` or `noō`, and not `nōō`.

Strictly, a single `n` isn't ん if the very next letter is a vowel or a y that starts the spelling of a
kana other than っ. So `kinen` is wrong for きんえん, which needs `kin'en`, `kinnen` or `kin en`. Since
Japanese keyboards type ん as `nn`, that always counts. So a quiz accepts `konnyaku` for こんやく,
though it also spells こんにゃく.

A mark that the letters leave out counts as a space in the text does, and is never at either end of a
found part. So loosely, `hai so` finds はい、そう in 「はい、そうです。」. Typing a mark that the text
doesn't have there is still wrong, and so is leaving out punctuation that the table doesn't list.

The text's half-width forms, voicing marks and iteration marks are read as the styles for readers read
them, so `gaido` matches ｶﾞｲﾄﾞ, and `isuzu` matches いすゞ.

With no dictionary, any は or へ but a first one may be a particle, so `gowan` matches ごはん. Kanji
aren't read, so 東京タワー needs `東京tawā`. To find it by its sound, search its reading.

A call's time grows with the length of the text, and at worst with that times the number of letters,
as when many n's meet many ん's, or loosely, many full stops meet many 。.

## What's proved
The claims are in kana.stet and proved.stet, and are about the calls that you make, except for one in
reading.stet. `stet add` copies them with their proofs, and `stet prove deps` checks your copy.

`finish` ends a text, and nothing is proved of two texts that you join: lossless ほん, a `finish` and
then や give `honya`, which types ほにゃ. Nor is anything proved once you delete from the settled text.

- **Cutting.** Feeding a converter one character at a time and then finishing gives the same text as
  converting the whole string, in every conversion. Cutting the text anywhere else changes neither
  what's settled nor what's pending.
- **The lossless style.** `to_kana`, with its default script, turns it back into the text that it came
  from, for any text at all. That the style writes kana in letters, and marks as their keys, is only
  tested.
- **The lossless style in a converter.** What `feed` has settled converts back whatever is written
  after it, so a `backspace` can't change its meaning. `preview` converts back to what's pending. Join
  the pieces before you convert them back, since the `.` of `3.` would be 。 by itself.
- **A pending n.** When you feed an `n` with no backslash to escape it, it's left pending. It still is
  after one `y`. A vowel then makes a syllable that starts with な, に, ぬ, ね or の. Any other key, or
  finishing, makes it ん, though `nn` makes only one. Letters that are pending in front of it, as in
  `kn`, come out first and change none of that. The rest of such a syllable, and which set it's in,
  are only tested.
- **Mending a slip.** If the pending letters begin a syllable in the chart, and not with an `n`, any
  consonant either settles just a っ or a ん, or settles nothing and is wholly undone by a `backspace`.
  Which consonants make a っ or a ん, and what the key after a slip settles, are only tested.
- **Nothing typed vanishes.** Every key comes out in order, as itself, as its mark or in the kana that
  it helps to spell, unless it's a backslash that escapes the next one. lemmas/accounting.stet lists the
  ways to spell kana. It's only tested that letters which spell kana do become kana, and that the
  chart and the lists of long vowels and escapes are right.
- **Marks.** In every script, `.` `,` `?` and `!` type 。、？ and ！, and the text on either side types
  what it would alone. The exceptions are a full stop or a comma after a digit, which is the next
  rule, and a key after a backslash, which is only tested. It's also only tested that a mark is
  settled at once.
- **Numbers.** In every script, a digit from 0 to 9 and a full stop, a comma or a hyphen straight
  after it come out as they were typed, whatever is on either side.
- **The kana sets.** `to_hiragana` and `to_katakana` change each kana that has a counterpart in the
  other set to that counterpart, and leave every other character as it is and where it is.
- **Widening** leaves every character that isn't half-width as it is and in order, apart from a
  voicing mark just after a half-width one. What becomes of that mark, and of the half-width ones, is
  only tested.
- **A vowel of the other set.** In the styles for readers, a full-size vowel never lengthens a kana of
  the other set, as in のオ. That's proved of the step that cuts kana into syllables. How half-width
  kana and iteration marks are read before it, and the letters written after it, are only tested.
- **The converter.** At most four characters are ever pending. `finish` settles what `preview`
  returned, and leaves the converter as new. `backspace` takes back just the last pending character,
  and returns none just when there isn't one. In typing, it undoes a key that only added to what's
  pending.
- **A search's parts.** Whenever `search` finds something, its three parts join into exactly the text
  that it was given. Whether it finds anything, and where it cuts, are only tested.
- **No text makes a call panic or hang.** It can still run out of memory, and its speed is only
  tested.

## What's only tested
- Every spelling that can be typed, against a separate list. Typing as a whole is compared with a
  model, on any three letters and on longer text.
- Every syllable in every style, against a separate list, and each style's rules for ん, っ and long
  vowels, in either set and in text that mixes them. Both lists were written for this package, and
  weren't checked against a standard's text.
- A last お in passport style, after every syllable and before every character of the Basic
  Multilingual Plane.
- Voicing and iteration marks, against Unicode's composition, and that romanizing writes the four
  marks as their keys and leaves other text alone.
- Widening, against Unicode's NFKC for every pair of half-width kana and punctuation marks.
- That what each style writes for a text matches it loosely, and strictly too except for passport
  style. While it's typed, `check` never says `:wrong`, and `search` always finds something.
- That a long vowel which matches at the start of a word matches after another word too.
- That strictly, a short word with ん doesn't match another's spelling, unless that has `nn`.
- That a mark that's left out counts as a space, and which characters may be left out.
- The rest of what `check` and `search` answer, by examples, and against a model that lists every
  spelling of a short text. The model leaves out voicing and iteration marks and half-width forms,
  and its only punctuation mark is 。.
- A megabyte of text through each conversion, `check` and `search`, and that `stet add` warns of no
  panics.
