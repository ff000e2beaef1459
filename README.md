# kana
This Stet package lets people type Japanese on a Latin keyboard, as they do in a learning app or a
search box. It turns romanized Japanese into kana as it's typed, romanizes kana in five styles, and
checks typed letters against kana. It also converts between hiragana and katakana, and widens
half-width katakana and punctuation. It has no dictionary, so it doesn't read or write kanji.

## A first program
Make a program with `stet new app tool empty`. In its folder, run `stet add DIR you/kana`, where DIR
is this folder, and put this in src/main.stet. It feeds a `Converter` one key at a time, as a text
box would.

```stet
import you/kana

fn main() {
  var converter = kana.Converter.new(), text = ""
  for key in "nihon".chars {
    progress = converter.feed("{key}")
    text += progress.settled
    Console.print("{key}  {text}[{progress.pending}]")
  }

  text += converter.finish().settled
  Console.print("{text} is {kana.romanize(text)}")
}
```

Then `stet run src/main.stet` prints this:

```text
n  [n]
i  に[]
h  に[h]
o  にほ[]
n  にほ[n]
にほん is nihon
```

Each call returns the text that it has just `settled`, and all that's still `pending`. Add the first
to your own text, and show the second after it. The last `n` is pending because a vowel could still
follow it, and `finish` makes it ん.

To try other words, run `stet run demo/main.stet -- konnichiha` in this folder.

## Whole strings
Each conversion also has a function that takes a whole string, and leaves nothing pending.

```stet
expect kana.to_kana("matcha to RA-MEN") == "まっちゃ と ラーメン"
expect kana.to_kana("sūpā", :katakana) == "スーパー"
expect kana.to_kana("hai,1,000endesu.") == "はい、1,000えんです。"
expect kana.romanize("とうきょう") == "tōkyō"
expect kana.romanize("とうきょうタワー", :lossless) == "toukyouTAWA-"
expect kana.to_hiragana("カナ") == "かな"
expect kana.to_katakana("かな") == "カナ"
expect kana.widen("ｶﾞｲﾄﾞ") == "ガイド"
```

## The converter
A `Converter` runs any of those conversions on text that arrives a little at a time.

| Call | What it does |
|-|-|
| `Converter.new(conversion)` | Starts `:to_kana(script)`, `:romanize(style)`, `:to_hiragana`, `:to_katakana` or `:widen`. The default is `:to_kana(:by_case)`. |
| `feed(text)` | Takes one character or many. |
| `finish()` | Settles what's pending, and leaves the converter ready for more. |
| `backspace()` | Takes back a pending character. It returns none if there isn't one, and then you delete from your own text. |
| `pending()`, `preview()` | Return what's pending, and what `finish` would make of it. |

In typing, a consonant that can't continue the pending ones leaves them pending in front of it, so a
backspace can mend the slip: `ks`, a backspace and `a` type か. If you type on instead, they're settled
as Latin letters.

## What you can type
| For | Type |
|-|-|
| A syllable | Hepburn, Kunrei or Nihon: `shi` or `si`, `cha` or `tya`. Where a style and a keyboard disagree, the keyboard wins, so `ti` is ち and `wi` is うぃ. keyboard.stet has the chart. |
| Katakana | The whole syllable in capitals. With the script `:hiragana` or `:katakana`, case is ignored. |
| ん | `n` or `nn` before any consonant but y, or at the end, and `n'` anywhere. `onna` and `onnna` are both おんな. `m` works before b, m and p. |
| っ | A doubled consonant, `t` before `c` as in `matcha`, or `xtsu`. |
| A long vowel | Its kana (`ou`), a hyphen for ー, or a macron or a circumflex. `ō` is おう, and `Ō` is オー. |
| A small kana | `x` or `l` first: `xa`, `lya`. |
| 。 、 ？ ！ | `.` `,` `?` `!`, in every script. No space is added or removed. |
| A letter, a hyphen or one of those four keys as itself | A backslash first: `\TSHATSU` is Tシャツ, and `desu\.` is `です.`. |

Everything else, including digits and other punctuation, comes out as it was typed. A full stop, a
comma or a hyphen straight after one of the digits 0 to 9 stays as it is too, so `3.14`, `1,000` and
`090-1234` survive.

A lone capital vowel is a whole syllable in capitals, so by default it's katakana. A search box that
shows what's typed as kana should choose `:hiragana`, or for a converter, `:to_kana(:hiragana)`. To
find entries, give the letters themselves to `search`.

```stet
expect kana.to_kana("Ōsaka") == "オーさか"
expect kana.to_kana("Ōsaka", :hiragana) == "おうさか"
```

## Styles
| Style | とうきょう | まっちゃ | しんぶん | きんえん | つづく | を | コーヒー |
|-|-|-|-|-|-|-|-|
| `:hepburn`, the default | tōkyō | matcha | shinbun | kin'en | tsuzuku | o | kōhī |
| `:passport` | tokyo | matcha | shimbun | kinen | tsuzuku | o | kohi |
| `:kunrei` | tôkyô | mattya | sinbun | kin'en | tuzuku | o | kôhî |
| `:nihon` | tôkyô | mattya | sinbun | kin'en | tuduku | wo | kôhî |
| `:lossless` | toukyou | matcha | shinbun | kin'en | tsuduku | wo | KO-HI- |

`romanize` takes one of those five styles. The first four are for readers. In them, a full-size
vowel doesn't lengthen a kana of the other set, so このオレンジ is `konoorenji`. ー and a small vowel
lengthen a syllable of either set. Foreign sounds such as ミェ and デャ are one syllable, `mye` and
`dya`. spellings.stet has the charts.

`:passport` writes a long vowel as a short one, but a full-size お or オ that no kana follows is its
own `o`. So よこお is `yokoo`, while おおの is `ono` and さとう is `sato`.

Every style writes 。、？ and ！ as their keys, so はい、そうです。 is `hai,sōdesu.`. The styles for readers
do the same for ｡ and ､. Brackets and ・ stay as they are.

`to_kana`, with its default script, turns the lossless style back into exactly the text that it came
from. For that, the style writes katakana in capitals, and puts a backslash before the text's own
letters, hyphens, backslashes and `.` `,` `?` and `!`. Straight after a digit, where `.` `,` and `-`
type themselves, it leaves those three and 。、 and ー as they are. So `3.14。え?` is `3.14。e\?`, and
3ー stays 3ー.

## Quizzes and search boxes
`check` and `search` each take some letters, a text, and `:strict` or `:loose`.

A quiz calls `check` at every key. It answers `:match` if the letters spell the whole text, or else
`:unfinished` if more letters could make them do so, or else `:wrong`.

```stet
fn feedback(answer: Str, word: Str) -> Str {
  match kana.check(answer, word, :strict) {
    :match => "Right!"
    :unfinished => "Keep going"
    :wrong => "Try again"
  }
}

expect feedback("Tōkyō", "とうきょう") == "Right!"
expect feedback("touky", "とうきょう") == "Keep going"
expect feedback("tokyo", "とうきょう") == "Try again"
```

A search box calls `search` for each entry. It returns the text in three parts, or none. The letters
may spell any stretch of the text, and their last syllable may be half typed. The found part is
whole syllables, with the last one's long vowel. The earliest wins, and then the shortest. Letters
that are empty, or all ignored, find an empty part at the start.

```stet
fn highlighted(query: Str, entries: [Str]) -> List<Text> {
  entries.filter_map(entry => {
    parts = try kana.search(query, entry, :loose)
    "{parts.before}[{parts.found}]{parts.after}"
  })
}

expect highlighted("ky", ["とうきょうタワー", "おおさか", "キョート"])
  == ["とう[きょう]タワー", "[キョー]ト"]
```

| For | These match | Loosely, so do |
|-|-|-|
| A syllable | Any keys that type it, whole or a kana at a time, or its spelling in any style: `kyo`, `kixyo`. Styles may be mixed, and case is ignored. | |
| ん | `nn` or `n'` anywhere, `m` before b, m or p, and `n` except just before the vowel or y of a kana. | `n` anywhere. |
| っ | Its keys, the next consonant doubled, or `t` before `c`. With no consonant to double, an apostrophe or nothing. | |
| A long vowel | Its kana (`ou`, or a hyphen for ー), the vowel doubled, or a macron or a circumflex. | The short vowel, and `ou` or `oh` for any long o. |
| Hiragana は and へ | `wa` and `e` too, unless it's first in the text or the found part. | |
| 。 、 ？ ！ ｡ ､ | Its key: `.` `,` `?` or `!`. | |
| Any character | Itself, with or without the backslash that typing needs. A kana also matches its counterpart in the other set or width. | |
| Nothing | Spaces of either width and ・, in the letters or the text, except inside a syllable. | Hyphens, and the text's 。、？！「」＝｡､｢ and ｣. |

A vowel is long wherever Kunrei would write it long if the text began at that syllable, but no kana
is part of two long vowels at once. So のおう is `nōu` or `noō`, and not `nōō`.

Strictly, a single `n` isn't ん if the very next letter is a vowel or a y that starts the spelling of
a kana other than っ. So `kinen` is wrong for きんえん, which needs `kin'en`, `kinnen` or `kin en`.

A mark that the letters leave out counts as a space in the text does, and is never at either end of
a found part. So loosely, `hai so` finds はい、そう in 「はい、そうです。」. Typing a mark that the text doesn't
have there is still wrong, and so is leaving out punctuation that the table doesn't list.

The text's half-width forms, voicing marks and iteration marks are read as the styles for readers
read them, so `gaido` matches ｶﾞｲﾄﾞ, and `isuzu` matches いすゞ.

## Limits
### There's no dictionary
- Kanji are left as they are, so 東京タワー only matches letters such as `東京tawā`. To find a word by its
  sound, search its reading.
- Romanizing can't see where a word ends. It writes the particle は as `ha`, takes the おう of おもう for
  a long vowel, and writes ではありません as `dehārimasen`.
- So some common names are misspelled. いのうえ is `inōe` in Hepburn and `inoe` in passport style, まつうら
  is `matsura` there, and よこおさん is `yokosan`. If you know the parts of a name, romanize them
  separately and join the letters: いの is `ino` and うえ is `ue`.
- In matching, any は or へ but a first one may be a particle, so `gowan` matches ごはん.

### Typing
- English is typed as kana too, and a backslash before a letter is dropped. So `etc.` types えっc。,
  and `C:\data` types C:dあた. To keep a backslash, type two.
- Full-width letters and combining accents aren't typed as kana, and come out as they are. So an `ō`
  that's written as `o` and a combining macron types お with a loose macron on it.
- Full-width digits don't count as digits, so `３-４` types ３ー４.

### Backspace, finishing and deleting
- `backspace` never reopens what's settled, so only the latest slip can be mended: `ksj`, two
  backspaces and `a` type kあ. Nor can a consonant be undone if it made a っ or a ん, as in `kk` and
  `nk`, or broke off letters that begin with `n`.
- A converter only knows what it was fed since it started or last finished, and a `backspace` that
  returns none changes nothing in it. So mending a typo in a number can spoil the number. If you
  feed `3,`, delete the comma from your own text and feed `.14`, the text is 3。14. After `3` and a
  `finish`, `.` is 。 too.
- While romanizing, a backspace can change the word, since what comes next can't join what's
  settled. In Hepburn, とか, a backspace and う give `tou` and not `tō`. きんん, a backspace and えん give
  `kinen` and not `kin'en`.
- When `backspace` returns none, it doesn't say how many letters the last kana took. If you delete
  one letter from lossless ほんだ and feed や, you have `hondya`, which types ほんぢゃ.
- The lossless style may not convert back across a `finish`. ほん, a `finish` and や give `honya`,
  which types ほにゃ. Within one text, join the settled pieces before you convert them back, since the
  `.` of `3.` would be 。 by itself.

### Half-width and rare kana
- The lossless style leaves alone the kana that no keys type, such as ゞ, ヷ and half-width forms.
  Widen half-width text first if you want it in letters.
- `to_hiragana` and `to_katakana` don't widen.

### Quizzes and searches
- Some keys that type a word don't match it, even loosely. `konn'ya` types こんや and `wō` types をう,
  but each is wrong for it.
- Since Japanese keyboards type ん as `nn`, that always counts. So a strict quiz accepts `konnyaku`
  for こんやく, though it also spells こんにゃく.
- Text with combining marks, as in some file names, is matched differently, so compose the letters
  and the text first, as `unicode.nfc` does. Otherwise `ka` finds a が that's written as か and a
  separate mark, letters that are written that way are wrong for が, and `tōkyō` with combining
  macrons is wrong for とうきょう.
- Even a loose search misses some ordinary variations. It finds nothing for:
  - `tshatsu` in Ｔシャツ or `3ji` in ３じ, since a full-width letter or digit doesn't match an ASCII one
  - `neko inu` where a line break is between ねこ and いぬ, or `neko` pasted with a line break after it
  - `sugoi` in すご〜い, `kasumigaseki` in かすみヶせき, or `konpyuutaa` in コンピュータ
  - こうひい in コーヒー, though `kouhii` finds it

### Time and memory
- The time that `check` and `search` take grows with the length of the text. At worst it grows with
  that times the number of letters, as when many n's meet many ん's, or loosely, many full stops meet
  many 。.
- No text is refused for its length, so a long enough one can run out of memory.

## What's proved
The compiler proves these rules for every input. Each is about one text, up to a `finish`, from
whose settled part you haven't deleted. The claims are in kana.stet and proved.stet, apart from one
in reading.stet, and their longer proofs are in lemmas/. `stet add` copies them all, and
`stet prove deps` checks your copy.

- **Cutting the text up changes nothing.** In every conversion, feeding a converter one character at
  a time and then finishing gives the same text as converting the whole string. Cutting the text
  anywhere else changes neither what's settled nor what's pending.
- **The lossless style converts back.** `to_kana`, with its default script, turns it back into the
  text that it came from. In a converter, the pieces that `feed` has settled convert back once
  they're joined, whatever is written after them, so a `backspace` can't change their meaning.
  `preview` converts back to what's pending.
- **An n waits for what follows.** An `n` with no backslash to escape it is left pending, and still
  is after one `y`. A vowel then makes a syllable that starts with な, に, ぬ, ね or の, in one set or
  the other. Any other key, or finishing, makes it ん, though `nn` makes only one. Letters that are
  pending in front of it, as in `kn`, come out first and change none of that.
- **A slip can be mended.** If the pending letters begin a syllable in the chart, and not with an
  `n`, any consonant either settles just a っ or a ん, or settles nothing and is wholly undone by a
  `backspace`.
- **Nothing typed vanishes.** Every key comes out in order, as itself, as its mark or in the kana
  that it helps to spell, unless it's a backslash that escapes the next one. lemmas/accounting.stet
  lists the ways to spell kana.
- **Four keys type their marks.** In every script, `.` `,` `?` and `!` type 。、？ and ！, and the text
  on either side types what it would alone. This covers each of them unless it follows a backslash,
  or is a full stop or a comma after a digit.
- **Numbers survive.** In every script, a digit from 0 to 9 and a full stop, a comma or a hyphen
  straight after it come out as they were typed, whatever is on either side.
- **Changing the kana set changes only kana.** `to_hiragana` and `to_katakana` change each kana that
  has a counterpart in the other set to that counterpart, and leave every other character as it is
  and where it is.
- **Widening leaves other text alone.** Every character that isn't half-width stays as it is and in
  order, apart from a voicing mark just after a half-width one.
- **A full-size vowel never lengthens a kana of the other set,** as in のオ, in the step that cuts
  kana into syllables for the styles for readers.
- **A converter holds at most four characters.** `finish` settles what `preview` returned, and
  leaves the converter as new. `backspace` takes back just the last pending character, and returns
  none just when there isn't one. In typing, it undoes a key that only added to what's pending.
- **A search loses none of the text.** Whenever `search` finds something, its three parts join into
  exactly the text that it was given.
- **No text makes a call panic or hang.**

## What's only tested
Everything else is only tested, and that includes whether the charts are right. The tests' own lists
of spellings were written for this package, and weren't checked against a standard's text.

- **Typing** is compared with a separate list of every spelling, and with a model, on any three
  letters and on longer text. Only those tests and examples show that letters which spell kana
  become the right kana in the right set, which consonants make a っ or a ん, what the key after a
  slip settles, what a long vowel or an escaped key types, and that a mark is settled at once.
- **Romanizing** is compared with a separate list of every syllable in every style, and with a model
  of the rules for ん, っ and long vowels, in either set and in text that mixes them. So it's only
  tested that the lossless style writes kana in letters at all, that marks become their keys and
  other text is left alone, and which letters are written for のオ. A last お in passport style is
  tried after every syllable, and before every character of the Basic Multilingual Plane.
- **Voicing and iteration marks** are compared with Unicode's composition, and the reading of
  half-width kana is tested by examples.
- **Widening** is compared with Unicode's NFKC, for every pair of half-width kana and punctuation
  marks.
- **The answers of `check` and `search`,** including whether and where a search finds anything, are
  tested by examples, and against a model that lists every spelling of a short text. The model
  leaves out voicing and iteration marks and half-width forms, and its only punctuation mark is 。.
  These rules are tested without it:
  - What each style writes for a text matches it loosely, and strictly too except for passport
    style. While it's typed, `check` never says `:wrong`, and `search` always finds something.
  - A long vowel that matches at the start of a word matches after another word too.
  - Strictly, a short word with ん doesn't match another's spelling, unless that has `nn`.
  - A mark that's left out counts as a space, and only the listed characters may be left out.
- **Speed** is tested with a megabyte of text through each conversion, `check` and `search`.
- **Adding the package** is tested by a script, which sees that `stet add` copies every law and
  lemma and warns of no panics, and that the first program above prints what's shown.
