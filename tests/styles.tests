// Compares each style with a list of every syllable, and with a model of its rules that's written
// from README.md and NOTES.md.

import kana { Style, romanize, to_hiragana, to_katakana }
import unicode
import ./helpers { reading_styles, spelled }

// Each syllable has its Hepburn, Kunrei, Nihon and lossless spellings, or just one if they agree.
const listing = """
  あ a; い i; う u; え e; お o; いぇ ye; うぃ wi; うぇ we; うぉ wo wo wo who
  か ka; き ki; く ku; け ke; こ ko; きゃ kya; きゅ kyu; きぇ kye; きょ kyo
  くぁ kwa; くぃ kwi; くぇ kwe; くぉ kwo; くゎ kwa kwa kwa kuxwa
  が ga; ぎ gi; ぐ gu; げ ge; ご go; ぎゃ gya; ぎゅ gyu; ぎょ gyo; ぎぇ gye gye gye gixe
  ぐぁ gwa; ぐぃ gwi; ぐぇ gwe; ぐぉ gwo; ぐゎ gwa gwa gwa guxwa
  さ sa; し shi si si shi; す su; せ se; そ so; すぃ si si si suxi
  しゃ sha sya sya sha; しゅ shu syu syu shu; しぇ she sye sye she; しょ sho syo syo sho
  ざ za; じ ji zi zi ji; ず zu; ぜ ze; ぞ zo; ずぃ zi zi zi zuxi
  じゃ ja zya zya ja; じゅ ju zyu zyu ju; じぇ je zye zye je; じょ jo zyo zyo jo
  た ta; ち chi ti ti chi; つ tsu tu tu tsu; て te; と to; つぁ tsa; つぃ tsi; つぇ tse; つぉ tso
  ちゃ cha tya tya cha; ちゅ chu tyu tyu chu; ちぇ che tye tye che; ちょ cho tyo tyo cho
  てぃ ti ti ti thi; てゅ tyu tyu tyu thu; とぅ tu tu tu twu
  てゃ tya tya tya texya; てょ tyo tyo tyo texyo
  だ da; ぢ ji zi di di; づ zu zu du du; で de; ど do
  ぢゃ ja zya dya dya; ぢゅ ju zyu dyu dyu; ぢぇ je zye dye dye; ぢょ jo zyo dyo dyo
  でぃ di di di dhi; でゅ dyu dyu dyu dhu; どぅ du du du dwu
  でゃ dya dya dya dexya; でょ dyo dyo dyo dexyo
  な na; に ni; ぬ nu; ね ne; の no; にゃ nya; にゅ nyu; にぇ nye; にょ nyo
  は ha; ひ hi; ふ fu hu hu fu; へ he; ほ ho; ひゃ hya; ひゅ hyu; ひぇ hye; ひょ hyo
  ふぁ fa; ふぃ fi; ふぇ fe; ふぉ fo; ふゃ fya; ふゅ fyu; ふょ fyo
  ば ba; び bi; ぶ bu; べ be; ぼ bo; びゃ bya; びゅ byu; びょ byo; びぇ bye bye bye bixe
  ぱ pa; ぴ pi; ぷ pu; ぺ pe; ぽ po; ぴゃ pya; ぴゅ pyu; ぴょ pyo; ぴぇ pye pye pye pixe
  ま ma; み mi; む mu; め me; も mo; みゃ mya; みゅ myu; みょ myo; みぇ mye mye mye mixe
  や ya; ゆ yu; よ yo
  ら ra; り ri; る ru; れ re; ろ ro; りゃ rya; りゅ ryu; りょ ryo; りぇ rye rye rye rixe
  わ wa; ゐ i i wi wyi; ゑ e e we wye; を o o wo wo
  ゔぁ va; ゔぃ vi; ゔ vu; ゔぇ ve; ゔぉ vo; ゔゃ vya; ゔゅ vyu; ゔょ vyo
  ヷ va va va ヷ; ヸ vi vi vi ヸ; ヹ ve ve ve ヹ; ヺ vo vo vo ヺ
  ぁ a a a xa; ぃ i i i xi; ぅ u u u xu; ぇ e e e xe; ぉ o o o xo; ゎ wa wa wa xwa
  ゃ ya ya ya xya; ゅ yu yu yu xyu; ょ yo yo yo xyo; ゕ ka ka ka xka; ゖ ke ke ke xke
  """

const syllables: Map<Text, List<Text>> = Map.of(
  listing.replace("\n", ";").split(';').list(),
  entry => {
    words = entry.words().map(word => copy word)
    (words[0], copy words[1..])
  },
)

table column(style: Style) -> Size {
  :hepburn or :passport => 0
  :kunrei               => 1
  :nihon                => 2
  :lossless             => 3
}

pub fn spelling(style: Style, syllable: Str) -> Text? {
  spellings = try syllables.get(syllable)
  if spellings is [only] { only } else { spellings[column(style)] }
}

// Cuts text into syllables of two kana, and single characters.
pub fn units(text: Str) -> List<Text> {
  var found = List<Text>()
  for char in text.chars {
    if found.last() is some(last) and syllables.has(to_hiragana("{last}{char}")) {
      found[found.size - 1].push_char(char)
    } else {
      found.push("{char}")
    }
  }

  found
}

// Romanizes full-width kana in any style but the lossless one.
fn model(style: Style, text: Str) -> Text {
  written = units(text)
  all = written.map(unit => to_hiragana(unit))
  apostrophe = if style == :passport { "" } else { "'" }
  var letters = "", at = 0
  while at < all.size {
    (unit, next) = (all[at], all.get(at + 1) else "")
    initial = (spelling(style, next) else "").first_bytes(1)
    at += 1
    if spelling(style, unit) is some(short) {
      vowel = short.last_bytes(1)
      next_is_long = marks_length(initial, all.get(at + 1) else "")
      same_set = ends_in_katakana(written[at - 1]) == ends_in_katakana(written.get(at) else "")
      ends_name = style == :passport and next == "お" and not is_kana(all.get(at + 1) else "")
      is_apart = unit == "を" or not same_set or next_is_long or ends_name
      is_long = marks_length(vowel, next) or (merges(style, "{vowel}{next}") and not is_apart)
      letters += if is_long { short.trim_suffix(vowel) + long_vowel(style, vowel) } else { short }
      if is_long { at += 1 }
    } else {
      letters += match (unit, initial) {
        ("ん", "b" | "m" | "p") if style == :passport => "m"
        ("ん", "a" | "i" | "u" | "e" | "o" | "y") => "n{apostrophe}"
        ("ん", _) => "n"
        ("っ", "" | "a" | "i" | "u" | "e" | "o") => apostrophe
        ("っ", "c") => "t"
        ("っ", _) => initial
        ("ー", _) => "-"
        else => unit
      }
    }
  }

  letters
}

fn is_kana(unit: Str) -> Bool { syllables.has(unit) or unit is "ん" | "っ" | "ー" }

fn ends_in_katakana(unit: Str) -> Bool { unit.char_list().last() is some('ァ'..='ヺ') }

fn marks_length(vowel: Str, kana: Str) -> Bool {
  kana == "ー" or "{vowel}{kana}" is "aぁ" | "iぃ" | "uぅ" | "eぇ" | "oぉ"
}

table merges(style: Style, vowel_and_kana: Str) -> Bool {
  _                             | "uう" or "oう" or "oお" => true
  :hepburn or :kunrei or :nihon | "aあ" or "eえ"          => true
  :kunrei or :nihon             | "iい"                   => true
  _                             | _                       => false
}

fn long_vowel(style: Style, vowel: Str) -> Text {
  if style == :passport { return vowel }
  unicode.nfc(vowel + if style == :hepburn { "\u{304}" } else { "\u{302}" })
}

fn expect_as_model(style: Style, text: Str) {
  expect (text, romanize(text, style)) == (text, model(style, text))
}

test "every syllable has its spelling in every style, from either set" {
  style = each(Style.all)
  for syllable, _ in syllables {
    letters = spelling(style, syllable) else ""
    expect (syllable, romanize(syllable, style)) == (syllable, letters)
    expect romanize(to_katakana(syllable), style)
      == if style == :lossless { letters.upper_ascii() } else { letters }
  }
}

test "every syllable reads as the model says, after ん or っ and before any kana" {
  (style, lead) = (each(reading_styles), each("", "ん", "っ"))
  for syllable, _ in syllables {
    for next in 0x3041..=0x3096 { expect_as_model(style, "{lead}{syllable}{Char(u32(next))}") }
    expect_as_model(style, "{lead}{syllable}ー")
  }
}

const alphabet: List<Char> =
  "んんっっーーあいううえおをぁぃぅぇぉゃょきしちてとふぱばまやな 東a".char_list()

test "longer text reads as the model says" (picks: List<u8>) {
  text = spelled(alphabet, picks)
  for style in reading_styles {
    expect_as_model(style, text)
    expect romanize(to_katakana(text), style) == romanize(text, style)
  }
}

test "text that mixes the sets reads as the model says" (picks: List<(u8, Bool)>) {
  var text = ""
  for (pick, in_katakana) in picks {
    text += if in_katakana {
      to_katakana(spelled(alphabet, [pick]))
    } else {
      spelled(alphabet, [pick])
    }
  }

  for style in reading_styles { expect_as_model(style, text) }
}

// How some text reads when it's followed by a kana that has nothing to do with it.
fn before_kana(style: Style, text: Str) -> Text { romanize(text + "と", style).trim_suffix("to") }

// A word that starts with a vowel has to read as it does alone. This doesn't use the model.
fn expect_own_vowel(style: Style, before: Str, word: Str) {
  text = before + word
  expect (text, romanize(text, style)) == (text, before_kana(style, before) + romanize(word, style))
}

test "no syllable takes a full-size vowel of the other set" {
  (style, mark) = (each(reading_styles), each("", "ー", "ゝ", "ヾ"))
  for syllable, _ in syllables {
    for vowel in "あいうえお".chars {
      expect_own_vowel(style, to_katakana(syllable) + mark, "{vowel}")
    }

    if ends_in_katakana(syllable) { continue }
    for vowel in "アイウエオｱｲｳｴｵ".chars { expect_own_vowel(style, syllable + mark, "{vowel}") }
  }

  for half in "ｶｷｸｹｺｧｮ".chars {
    for vowel in "あいうえお".chars { expect_own_vowel(style, "{half}{mark}", "{vowel}") }
  }
}

test "a word in the other set keeps its first vowel, whatever is around it" (
  first: List<u8>,
  second: List<u8>,
) {
  for last in "かきくけこょあいうえお".chars {
    for vowel in "あいうえお".chars {
      (before, word) = (
        "{spelled(alphabet, first.last_items(4))}{last}",
        "{vowel}{spelled(alphabet, second.first_items(4))}",
      )
      for style in reading_styles {
        expect_own_vowel(style, before, to_katakana(word))
        expect_own_vowel(style, to_katakana(before), word)
      }
    }
  }
}

test "in passport style, a last お adds an o to whatever is before it" (
  first: List<u8>,
  second: List<u8>,
) {
  (start, rest) = (spelled(alphabet, first.last_items(4)), spelled(alphabet, second.first_items(4)))
  for syllable, _ in syllables {
    for after in ["", " {rest}"] {
      expect_own_vowel(:passport, start + syllable, "お{after}")
      expect_own_vowel(:passport, to_katakana(start + syllable), "オ{after}")
    }
  }
}

// Each syllable that's written with more than one character: two kana, or a length mark. A small
// kana can't start one, since it belongs to what's before it.
const wholes: List<Text> = list_wholes()

fn list_wholes() -> List<Text> {
  var found = List<Text>()
  for syllable, spellings in syllables {
    if "ぁぃぅぇぉゃゅょゎ".contains(syllable) { continue }
    if syllable.char_count() == 2 { found.push(syllable) }
    for mark in "ーぁぃぅぇぉ".chars {
      if marks_length(spellings[0].last_bytes(1), "{mark}") { found.push("{syllable}{mark}") }
    }
  }

  found
}

// This doesn't use the model, so it holds even if that shares a mistake with the package.
test "no text before a syllable takes part of it, or parts it from its length mark" (
  picks: List<u8>,
) {
  chars = "んっーあいうえおをぁぅぉゃょかきくけこ 東".char_list()
  text = spelled(chars, picks.last_items(4))
  before = if text.ends_with("ん") or text.ends_with("っ") { text + "と" } else { text }
  for style in reading_styles {
    start = if style == :passport { before_kana(style, before) } else { romanize(before, style) }
    for whole in wholes {
      expect (before + whole, romanize(before + whole, style))
        == (before + whole, start + romanize(whole, style))
    }
  }
}

test "the lossless style writes ん and っ by the one kana that follows" {
  for syllable, _ in syllables {
    keys = spelling(:lossless, syllable) else ""
    first = spelling(:lossless, "{syllable.char_list()[0]}") else ""
    (n, small_tsu) = match first.char_list()[0] {
      'a' | 'i' | 'u' | 'e' | 'o' | 'n' => ("n'", "xtsu")
      'y' => ("n'", "y")
      'c' => ("n", "t")
      'm' | 'ヷ'..='ヺ' => ("n", "xtsu")
      else => ("n", first.first_bytes(1))
    }

    expect romanize("ん{syllable}", :lossless) == n + keys
    expect romanize("っ{syllable}", :lossless) == small_tsu + keys
  }
}

test "the lossless style spells any other two kana one at a time" {
  for first, _ in syllables {
    for second, _ in syllables {
      pair = first + second
      if pair.char_count() > 2 or syllables.has(pair) { continue }
      expect romanize(pair, :lossless) == romanize(first, :lossless) + romanize(second, :lossless)
    }
  }
}
