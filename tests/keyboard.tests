// Every syllable that can be typed. The list goes by kana, where keyboard.stet goes by consonant,
// so that a slip in one isn't copied to the other.

import kana { to_kana, to_katakana }

const listing = """
  あ a; い i yi; う u wu whu; え e; お o; いぇ ye; うぁ wha; うぃ wi whi; うぇ we whe; うぉ who
  か ka ca; き ki; く ku cu qu; け ke; こ ko co; きゃ kya; きぃ kyi; きゅ kyu; きぇ kye; きょ kyo
  くぁ kwa qa; くぃ kwi qi; くぅ kwu; くぇ kwe qe; くぉ kwo qo
  が ga; ぎ gi; ぐ gu; げ ge; ご go; ぎゃ gya; ぎぃ gyi; ぎゅ gyu; ぎぇ gye; ぎょ gyo
  ぐぁ gwa; ぐぃ gwi; ぐぅ gwu; ぐぇ gwe; ぐぉ gwo
  さ sa; し shi si ci; す su; せ se ce; そ so
  しゃ sha sya; しぃ syi; しゅ shu syu; しぇ she sye; しょ sho syo
  すぁ swa; すぃ swi; すぅ swu; すぇ swe; すぉ swo
  ざ za; じ ji zi; ず zu; ぜ ze; ぞ zo
  じゃ ja jya zya; じぃ jyi zyi; じゅ ju jyu zyu; じぇ je jye zye; じょ jo jyo zyo
  ずぁ zwa; ずぃ zwi; ずぅ zwu; ずぇ zwe; ずぉ zwo
  た ta; ち chi ti; つ tsu tu; て te; と to
  ちゃ cha cya tya; ちぃ cyi tyi; ちゅ chu cyu tyu; ちぇ che cye tye; ちょ cho cyo tyo
  つぁ tsa; つぃ tsi; つぇ tse; つぉ tso; てゃ tha; てぃ thi; てゅ thu; てぇ the; てょ tho
  とぁ twa; とぃ twi; とぅ twu; とぇ twe; とぉ two
  だ da; ぢ di; づ du dzu; で de; ど do; ぢゃ dya; ぢぃ dyi; ぢゅ dyu; ぢぇ dye; ぢょ dyo
  でゃ dha; でぃ dhi; でゅ dhu; でぇ dhe; でょ dho; どぁ dwa; どぃ dwi; どぅ dwu; どぇ dwe; どぉ dwo
  な na; に ni; ぬ nu; ね ne; の no; にゃ nya; にぃ nyi; にゅ nyu; にぇ nye; にょ nyo
  は ha; ひ hi; ふ fu hu; へ he; ほ ho; ひゃ hya; ひぃ hyi; ひゅ hyu; ひぇ hye; ひょ hyo
  ふぁ fa; ふぃ fi fyi; ふぇ fe fye; ふぉ fo; ふゃ fya; ふゅ fyu; ふょ fyo
  ば ba; び bi; ぶ bu; べ be; ぼ bo; びゃ bya; びぃ byi; びゅ byu; びぇ bye; びょ byo
  ぱ pa; ぴ pi; ぷ pu; ぺ pe; ぽ po; ぴゃ pya; ぴぃ pyi; ぴゅ pyu; ぴぇ pye; ぴょ pyo
  ま ma; み mi; む mu; め me; も mo; みゃ mya; みぃ myi; みゅ myu; みぇ mye; みょ myo
  や ya; ゆ yu; よ yo; わ wa; ゐ wyi; ゑ wye; を wo
  ら ra; り ri; る ru; れ re; ろ ro; りゃ rya; りぃ ryi; りゅ ryu; りぇ rye; りょ ryo
  ゔぁ va; ゔぃ vi vyi; ゔ vu; ゔぇ ve vye; ゔぉ vo; ゔゃ vya; ゔゅ vyu; ゔょ vyo
  ぁ xa la; ぃ xi li xyi lyi; ぅ xu lu; ぇ xe le xye lye; ぉ xo lo; ゎ xwa lwa
  ゃ xya lya; ゅ xyu lyu; ょ xyo lyo; ゕ xka lka; ゖ xke lke; っ xtu ltu xtsu ltsu
  """

// The hiragana for each spelling.
pub const syllables: Map<Text, Text> = read_listing()

fn read_listing() -> Map<Text, Text> {
  var found = Map<Text, Text>()
  for entry in listing.replace("\n", ";").split(';') {
    words = entry.words().list()
    for letters in words[1..] { found[letters] = words[0] }
  }

  found
}

test "every spelling types its kana, in either set" {
  for letters, hiragana in syllables {
    capitals = letters.upper_ascii()
    expect (letters, to_kana(letters)) == (letters, hiragana)
    expect to_kana(capitals) == to_katakana(hiragana)
    expect to_kana(capitals, :hiragana) == hiragana
    expect to_kana(letters, :katakana) == to_katakana(hiragana)
  }
}
