// How each style of romanization spells each syllable. What ん, っ and ー do to their neighbors is
// left to the styles themselves.

import ./kana_sets

// The syllables that Hepburn spells as a keyboard does. Each is followed by its letters.
const shared_chart = """
  あ a       い i       う u       え e       お o
  か ka      き ki      く ku      け ke      こ ko      きゃ kya   きゅ kyu   きょ kyo
  が ga      ぎ gi      ぐ gu      げ ge      ご go      ぎゃ gya   ぎゅ gyu   ぎょ gyo
  さ sa      し shi     す su      せ se      そ so      しゃ sha   しゅ shu   しょ sho
  ざ za      じ ji      ず zu      ぜ ze      ぞ zo      じゃ ja    じゅ ju    じょ jo
  た ta      ち chi     つ tsu     て te      と to      ちゃ cha   ちゅ chu   ちょ cho
  な na      に ni      ぬ nu      ね ne      の no      にゃ nya   にゅ nyu   にょ nyo
  は ha      ひ hi      ふ fu      へ he      ほ ho      ひゃ hya   ひゅ hyu   ひょ hyo
  ば ba      び bi      ぶ bu      べ be      ぼ bo      びゃ bya   びゅ byu   びょ byo
  ぱ pa      ぴ pi      ぷ pu      ぺ pe      ぽ po      ぴゃ pya   ぴゅ pyu   ぴょ pyo
  ま ma      み mi      む mu      め me      も mo      みゃ mya   みゅ myu   みょ myo
  ら ra      り ri      る ru      れ re      ろ ro      りゃ rya   りゅ ryu   りょ ryo
  だ da      で de      ど do      や ya      ゆ yu      よ yo      わ wa
  ふぁ fa    ふぃ fi    ふぇ fe    ふぉ fo    ふゃ fya   ふゅ fyu   ふょ fyo
  ゔぁ va    ゔぃ vi    ゔ vu      ゔぇ ve    ゔぉ vo    ゔゃ vya   ゔゅ vyu   ゔょ vyo
  つぁ tsa   つぃ tsi   つぇ tse   つぉ tso   しぇ she   じぇ je    ちぇ che
  くぁ kwa   くぃ kwi   くぇ kwe   くぉ kwo   ぐぁ gwa   ぐぃ gwi   ぐぇ gwe   ぐぉ gwo
  いぇ ye    うぃ wi    うぇ we    きぇ kye   にぇ nye   ひぇ hye
  """

// Hepburn goes by sound, and the lossless style has other keys for these, or spells them a kana at
// a time.
const hepburn_chart = """
  ぢ ji      づ zu      ぢゃ ja    ぢゅ ju    ぢぇ je    ぢょ jo
  ゐ i       ゑ e       を o       ヷ va      ヸ vi      ヹ ve      ヺ vo
  てぃ ti    でぃ di    とぅ tu    どぅ du    てゅ tyu   でゅ dyu
  てゃ tya   てょ tyo   でゃ dya   でょ dyo
  ぎぇ gye   びぇ bye   ぴぇ pye   みぇ mye   りぇ rye
  うぉ wo    すぃ si    ずぃ zi    くゎ kwa   ぐゎ gwa
  ぁ a       ぃ i       ぅ u       ぇ e       ぉ o
  ゃ ya      ゅ yu      ょ yo      ゎ wa      ゕ ka      ゖ ke
  """

// Where Kunrei differs from Hepburn.
const kunrei_chart = """
  し si      しゃ sya   しゅ syu   しぇ sye   しょ syo
  じ zi      じゃ zya   じゅ zyu   じぇ zye   じょ zyo
  ち ti      ちゃ tya   ちゅ tyu   ちぇ tye   ちょ tyo
  ぢ zi      ぢゃ zya   ぢゅ zyu   ぢぇ zye   ぢょ zyo
  つ tu      ふ hu
  """

// Where Nihon differs from Kunrei.
const nihon_chart = """
  ぢ di      ぢゃ dya   ぢゅ dyu   ぢぇ dye   ぢょ dyo
  づ du      ゐ wi      ゑ we      を wo
  """

// The keys that tell apart the kana which Hepburn spells alike. っ and ー have keys of their own.
const keys_chart = """
  ぢ di      づ du      ぢゃ dya   ぢゅ dyu   ぢぇ dye   ぢょ dyo
  ゐ wyi     ゑ wye     を wo      うぉ who
  てぃ thi   でぃ dhi   とぅ twu   どぅ dwu   てゅ thu   でゅ dhu
  ぁ xa      ぃ xi      ぅ xu      ぇ xe      ぉ xo      っ xtsu
  ゃ xya     ゅ xyu     ょ xyo     ゎ xwa     ゕ xka     ゖ xke
  ー -
  """

pub type Letters = List<Char> where 1 <= it.size <= 4
pub type Chart = Map<List<Char>, Letters>

pub type Vowel = Char where it is 'a' | 'i' | 'u' | 'e' | 'o'

// A syllable that's spelled for reading ends in its vowel.
pub type Sound = Letters where it[it.size - 1] is 'a' | 'i' | 'u' | 'e' | 'o'

// A proof can't read the charts, so this type says that a syllable's second kana is a small one,
// and the build checks.
type Sounds = Map<List<Char>, Sound>
  where every kana, _ in it {
    kana is [_] | [_, 'ぁ' | 'ぃ' | 'ぅ' | 'ぇ' | 'ぉ' | 'ゃ' | 'ゅ' | 'ょ' | 'ゎ']
  }

const hepburn: Sounds = read_sounds([shared_chart, hepburn_chart]) else panic("bad Hepburn chart")

const kunrei: Sounds =
  read_sounds([shared_chart, hepburn_chart, kunrei_chart]) else panic("bad Kunrei chart")

const nihon: Sounds = read_sounds([shared_chart, hepburn_chart, kunrei_chart, nihon_chart])
  else panic("bad Nihon chart")

pub const lossless_keys: Chart =
  with_katakana(read_charts([shared_chart, keys_chart]) else panic("bad chart of keys"))

type KanaSet = Set<Char> where every kana in it { kana is 'ぁ'..='ヶ' }

const pair_starts: KanaSet = KanaSet.of(
  Set.of(lossless_keys.keys().filter(kana => kana.size == 2).map(kana => kana[0]))
) else panic("a pair doesn't start with a kana")

pub type System = hepburn | kunrei | nihon

// Returns the letters for a syllable of one or two hiragana, or none if it isn't one.
pub fn letters_for(system: System, syllable: [Char]) -> Sound? {
  match system {
    :hepburn => copy try hepburn.get(syllable)
    :kunrei => copy try kunrei.get(syllable)
    :nihon => copy try nihon.get(syllable)
  }
}

// Returns the one run of keys that the lossless style writes for a syllable of one or two kana.
// They're capitals for katakana.
pub fn lossless_keys_for(syllable: [Char]) -> Letters? { copy try lossless_keys.get(syllable) }

// Whether `lossless_keys_for` has a syllable of two kana that starts with this one.
pub fn begins_pair(kana: Char) -> Bool { pair_starts.has(kana) }

fn with_katakana(chart: Chart) -> Chart {
  var both = copy chart
  for kana, letters in chart {
    both[kana.map(kana_sets.katakana)] = letters.map(letter => letter.upper_ascii())
  }

  both
}

fn read_sounds(charts: [Str]) -> Sounds? {
  var found = Map<List<Char>, Sound>()
  for kana, letters in try read_charts(charts) { found[kana] = try Sound.of(letters) }
  Sounds.of(found)
}

// A later chart overrides an earlier one. Returns none if an entry is malformed.
fn read_charts(charts: [Str]) -> Chart? {
  var found = Chart()
  for chart in charts {
    for entry in chart.words().list().chunks(2) {
      [kana, letters] = entry else return none
      found[kana.char_list()] = try Letters.of(letters.char_list())
    }
  }

  found
}
