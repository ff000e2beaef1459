import kana { Converter, Progress, romanize, to_kana, to_katakana }
import ./helpers { answers, reading_styles }

fn in_each_style(text: Str) -> Text { reading_styles.map(style => romanize(text, style)).join(" ") }

test in_each_style {
  "しちつふじ"       => "shichitsufuji shichitsufuji sitituhuzi sitituhuzi"
  "ぢづをゐゑ"       => "jizuoie jizuoie zizuoie diduwowiwe"
  "しゃちゅじょぢゃ" => "shachujoja shachujoja syatyuzyozya syatyuzyodya"

  // Doubled consonants.
  "きって"           => "kitte kitte kitte kitte"
  "まっちゃ"         => "matcha matcha mattya mattya"
  "ざっし"           => "zasshi zasshi zassi zassi"
  "ワッフル"         => "waffuru waffuru wahhuru wahhuru"
  "バッファ"         => "baffa baffa baffa baffa"
  "あっ"             => "a' a a' a'"

  // Long vowels.
  "とうきょう"       => "tōkyō tokyo tôkyô tôkyô"
  "おおさか"         => "ōsaka osaka ôsaka ôsaka"
  "くうき"           => "kūki kuki kûki kûki"
  "おかあさん"       => "okāsan okaasan okâsan okâsan"
  "おねえさん"       => "onēsan oneesan onêsan onêsan"
  "にいがた"         => "niigata niigata nîgata nîgata"
  "せんせい"         => "sensei sensei sensei sensei"
  "コーヒー"         => "kōhī kohi kôhî kôhî"

  // The syllabic n.
  "しんぶん"         => "shinbun shimbun sinbun sinbun"
  "ぐんま"           => "gunma gumma gunma gunma"
  "きんえん"         => "kin'en kinen kin'en kin'en"
  "こんや"           => "kon'ya konya kon'ya kon'ya"
  "おんな"           => "onna onna onna onna"
  "けんおう"         => "ken'ō keno ken'ô ken'ô"
  "ほんを"           => "hon'o hono hon'o honwo"
}

fn hepburn(text: Str) -> Text { romanize(text) }

test hepburn {
  ""                                    => ""
  "東京タワーへ、Go!"                   => "東京tawāhe,Go!"
  "パーティー ヴァイオリン ウォッチ ヷ" => "pātī vaiorin wotchi va"
  "ものをうる"                          => "monoouru"
  "おおう ねぇ あーー ー んー"          => "ōu nē ā- - n-"
  "っっか んっ っん っあ ゃ"            => "'kka n' 'n 'a ya"
}

test "a group is pending until a character comes that isn't part of it" {
  expect answers(:romanize(:hepburn), "はっぴょう。")
    == "|は ha|っ |っぴ |っぴょ |っぴょう ppyō.| |"
  expect answers(:romanize(:hepburn), "ホン") == "|ホ ho|ン n|"
}

test "any two kana come out as letters, and the same from either set" {
  style = each(reading_styles)
  for first in 0x3041..=0x3096 {
    for second in 0x3041..=0x3096 {
      text = "{Char(u32(first))}{Char(u32(second))}"
      letters = romanize(text, style)
      expect letters.chars.all(char => char is 'a'..='z' | '\'' or "āīūēōâîûêô".chars.has(char))
      expect romanize(to_katakana(text), style) == letters
    }
  }
}

test "half-width kana and separate voicing marks read as the usual forms do" {
  expect hepburn("ｶﾞｲﾄﾞﾌﾞｯｸ ﾊﾟｰﾃｨｰ｡") == "gaidobukku pātī."
  expect hepburn("か\u{3099}っこう は\u{309A}ん か゛") == "gakkō pan ga"
  expect romanize("ｼﾝﾌﾞﾝ", :passport) == "shimbun"

  // The ｳ looks like the end of a long o until its mark comes.
  expect hepburn("ｿｳﾞｨｴﾄ") == "sovieto"
  expect hepburn("あ゛ ﾞ") == "a゛ ゛"
}

test "a ウ that starts a syllable doesn't lengthen the vowel before it" {
  expect hepburn("ハロウィン ソフトウェア ノルウェー ストップウォッチ")
    == "harowin sofutowea noruwē sutoppuwotchi"
  expect romanize("イイェ", :kunrei) == "iye"
  expect answers(:romanize(:hepburn), "ロウィン") == "|ロ |ロウ ro|ウィ wi|ン n|"
}

test "a vowel with its own length mark doesn't lengthen the vowel before it" {
  expect in_each_style("メリノウール") == "merinoūru merinouru merinoûru merinoûru"
  expect hepburn("ビジネスウーマン メディアアート このオーブン ﾒﾘﾉｳｰﾙ そうぅ")
    == "bijinesuūman mediaāto konoōbun merinoūru soū"
  expect answers(:romanize(:hepburn), "ノウール") == "|ノ |ノウ no|ウー ū|ル ru|"
}

test "a full-size vowel doesn't lengthen a kana of the other set" {
  expect hepburn("わたしはアメリカじんです") == "watashihaamerikajindesu"
  expect hepburn("いえでエアコン ココアあります のｵﾚﾝｼﾞ") == "iedeeakon kokoaarimasu noorenji"
  expect in_each_style("あのウイルス") == "anouirusu anouirusu anouirusu anouirusu"
  expect romanize("このオレンジ", :passport) == "konoorenji"
  expect romanize("ともだちにインタビュー", :kunrei) == "tomodatiniintabyû"
  expect answers(:romanize(:hepburn), "のオウ") == "|の no|オ |オウ ō|"

  // Of a syllable that mixes the sets, it's the last kana that counts.
  expect hepburn("キょう きョう") == "kyō kyou"
}

test "length marks, ん, っ and iteration marks work across the sets" {
  expect hepburn("トウキョウ らーめん ヤダぁ サボった オゝ おヽ") == "tōkyō rāmen yadā sabotta ō ō"
  expect in_each_style("ほんヤ パンぶん")
    == "hon'ya panbun honya pambun hon'ya panbun hon'ya panbun"
}

fn passport(text: Str) -> Text { romanize(text, :passport) }

test "passport style writes an お that no kana follows" {
  expect passport("よこお") == "yokoo"
  expect passport("ヨコオ") == "yokoo"
  expect passport("ﾖｺｵ") == "yokoo"
  expect passport("せのお たろう") == "senoo taro"
  expect passport("ヨコオ・タロウ よこお様 いっこお。 おお おゝ")
    == "yokoo・taro yokoo様 ikkoo. oo oo"
}

test "other long vowels are written as one" {
  expect passport("おおの さとう よこおさん よこぉ ヨコー") == "ono sato yokosan yoko yoko"
  expect in_each_style("よこおん") == "yokōn yokon yokôn yokôn"
  expect hepburn("よこお") == "yokō"

  // These end in a second o only because the お has a length mark, or is repeated.
  expect passport("よこおー よこおゝ") == "yokoo yokoo"
}

test "the parts of a name run together, unless they're romanized separately" {
  expect hepburn("いのうえ") == "inōe" and passport("いのうえ") == "inoe"
  expect passport("いの") == "ino" and passport("うえ") == "ue"
}

test "a passport お is pending until it's known whether a kana follows" {
  var converter = Converter.new(:romanize(:passport))
  expect converter.feed("よ").settled + converter.feed("こ").settled == "yo"
  expect converter.feed("お") == Progress { settled: "", pending: "こお" }
  expect converter.preview() == "koo"
  expect converter.finish().settled == "koo"

  expect answers(:romanize(:passport), "よこおか") == "|よ yo|こ |こお ko|か ka|"
  expect answers(:romanize(:passport), "よこお、") == "|よ yo|こ |こお koo,| |"
}

test "ミェ, デャ and their like are one syllable" {
  for style in reading_styles {
    expect romanize("ミェ ッピェ でゃ テョ ミエ", style) == "mye ppye dya tyo mie"
    expect romanize("ギェ びぇ ﾘｪ てゃ デョ", style) == "gye bye rye tya dyo"
  }

  expect in_each_style("ミェー") == "myē mye myê myê"
  expect in_each_style("ンビェ") == "nbye mbye nbye nbye"
  expect in_each_style("ってょう") == "ttyō ttyo ttyô ttyô"
}

fn count_vowels(letters: Str) -> Int {
  letters.char_list().count(letter => "aiueoāīūēōâîûêô".chars.has(letter))
}

// This uses no list of syllables, so it finds a gap that the tests' list shares with the chart.
test "a kana that makes one syllable with a small ya, yu or yo does so with each, and with ぇ" {
  style = each(reading_styles)
  for code in 0x3041..=0x3096 {
    kana = Char(u32(code))
    if kana is 'ん' | 'っ' { continue }
    if not "ゃゅょ".chars.any(small => count_vowels(romanize("{kana}{small}", style)) == 1) {
      continue
    }

    for small in "ゃゅょぇ".chars {
      pair = "{kana}{small}"
      expect count_vowels(romanize(pair, style)) == 1
    }
  }
}

test "each native syllable types back from its Nihon spelling, and from the others that tell it apart" {
  plain =
    "あいうえおかきくけこさしすせそたちつてとなにぬねのはひふへほまみむめもやゆよらりるれろわをん"
  voiced = "がぎぐげござじずぜぞだぢづでどばびぶべぼぱぴぷぺぽ"
  var syllables = (plain + voiced).chars.map(char => "{char}")
  for base in "きぎしじちぢにひびぴみり".chars {
    for small in "ゃゅょ".chars { syllables.push("{base}{small}") }
  }

  for syllable in syllables {
    expect to_kana(romanize(syllable, :nihon)) == syllable

    same_sound = syllable.replace("ぢ", "じ").replace("づ", "ず").replace("を", "お")
    expect to_kana(romanize(syllable, :hepburn)) == same_sound
    expect to_kana(romanize(syllable, :kunrei)) == same_sound
  }
}

// The marks 。、？ and ！, and ー after a digit.
test romanize {
  "はい、そうです。", :hepburn  => "hai,sōdesu."
  "はい、そうです。", :kunrei   => "hai,sôdesu."
  "はい、そうです。", :nihon    => "hai,sôdesu."
  "はい、そうです。", :passport => "hai,sodesu."
  "ﾊｲ､ｿｳ｡", :hepburn            => "hai,sō."
  "ほん。あ", :hepburn          => "hon.a"
  "の、お", :hepburn            => "no,o"
  "「あっ！」", :hepburn        => "「a'!」"
  "3ー", :hepburn               => "3-"
}

test "the styles for readers write each mark as its key, wherever it is" {
  style = each(reading_styles)
  expect romanize("。、？！ ｡､ .,?!", style) == ".,?! ., .,?!"
  expect romanize("3、4。 え？ ゝ。ゝ、゛", style) == "3,4. e? ゝ.ゝ,゛"
  expect romanize("「・」．，：…", style) == "「・」．，：…"
}
