import kana { Converter, Progress, Script, to_kana }
import ./helpers { answers }

fn typed(letters: Str) -> Text { to_kana(letters) }

fn keystrokes(letters: Str) -> Text { answers(:to_kana(:by_case), letters) }

test "the basic syllables" {
  expect typed("aiueo kakikukeko sasisuseso tatituteto naninuneno hahihuheho")
    == "あいうえお かきくけこ さしすせそ たちつてと なにぬねの はひふへほ"
  expect typed("mamimumemo yayuyo rarirurero wawo") == "まみむめも やゆよ らりるれろ わを"
  expect typed("gagigugego zazizuzezo dadidudedo babibubebo papipupepo")
    == "がぎぐげご ざじずぜぞ だぢづでど ばびぶべぼ ぱぴぷぺぽ"
}

test typed {
  "shi chi tsu fu ji dzu"   => "し ち つ ふ じ づ"
  "kyo sha sya cho tyo ju"  => "きょ しゃ しゃ ちょ ちょ じゅ"
  "fa vi she thi dhu twu"   => "ふぁ ゔぃ しぇ てぃ でゅ とぅ"
  "xa lyu xtu ltsu xke xwa" => "ぁ ゅ っ っ ゖ ゎ"
  "wi we wyi wye"           => "うぃ うぇ ゐ ゑ"
}

test "letters are held only while they could become several things" {
  expect keystrokes("kyou") == "|k |ky きょ| う| |"
  expect keystrokes("xtsu") == "|x |xt |xts っ| |"
  expect keystrokes("k1") == "|k k1| |"
}

test "what doesn't spell kana comes out as it was typed" {
  expect typed("") == ""
  expect typed("3.14, 東京 🗼 かな! 3:14;") == "3.14, 東京 🗼 かな！ 3:14;"
  expect typed("kSa Ky wya") == "kさ Ky wyあ"
  expect keystrokes("sh") == "|s |sh sh|"
}

test "capitals choose katakana, unless a script is chosen" {
  expect to_kana("Kyouto no HOTERU") == "きょうと の ホテル"
  expect to_kana("Kyouto no HOTERU", :hiragana) == "きょうと の ほてる"
  expect to_kana("Kyouto no HOTERU", :katakana) == "キョウト ノ ホテル"
}

test "a lone capital vowel is katakana by default" {
  expect to_kana("Ōsaka Kyōto") == "オーさか きょうと"
  expect to_kana("Ōsaka", :hiragana) == "おうさか"
}

test "full-width letters and combining accents aren't typed as kana" {
  expect typed("ｋａ ＫＡ ko\u{304} ko\u{302}") == "ｋａ ＫＡ こ\u{304} こ\u{302}"
}

test "a converter starts afresh after it finishes" {
  var converter = Converter.new()
  expect converter.feed("sak") == Progress { settled: "さ", pending: "k" }
  expect converter.feed("") == Progress { settled: "", pending: "k" }
  expect converter.finish() == Progress { settled: "k", pending: "" }
  expect converter.feed("a") == Progress { settled: "あ", pending: "" }
}

test "an n is pending until what follows settles it" {
  expect keystrokes("na") == "|n な| |"
  expect keystrokes("nya") == "|n |ny にゃ| |"
  expect keystrokes("nka") == "|n ん|k か| |"
  expect keystrokes("n'a") == "|n ん| あ| |"
  expect keystrokes("n.") == "|n ん。| |"
  expect keystrokes("n") == "|n ん|"
  expect keystrokes("ny") == "|n |ny んy|"
  expect keystrokes("nna") == "|n ん|n な| |"
  expect keystrokes("nn") == "|n ん|n |"
}

test "the syllabic n, as Hepburn and as keyboards spell it" {
  (letters, expected) = each(
    ("konnichiha", "こんにちは"),
    ("konnnichiha", "こんにちは"),
    ("kon'nichiha", "こんにちは"),
    ("kanji kannji", "かんじ かんじ"),
    ("hon honn hon'", "ほん ほん ほん"),
    ("kinen kin'en kin’en kinn'en", "きねん きんえん きんえん きんえん"),
    ("konyaku kon'yaku konnyaku", "こにゃく こんやく こんにゃく"),
    ("nnnn n'n nny", "んん んん んy"),
    ("shimbun tempura gumma", "しんぶん てんぷら ぐんま"),
    ("PANya panYA KOMBI", "パにゃ ぱにゃ コンビ"),
    ("PAN'ya PANnashi", "パンや パンなし"),
  )

  expect typed(letters) == expected
}

test "a doubled consonant is a small tsu" {
  expect typed("kitte zasshi mittsu matcha maccha") == "きって ざっし みっつ まっちゃ まっちゃ"
  expect typed("BEDDO BAGGU SUTAFFU Kitte") == "ベッド バッグ スタッフ きって"
  expect keystrokes("kkka") == "|k っ|k っ|k か| |"
  expect typed("aa 11 !!") == "ああ 11 ！！"
}

test "the t of tc is a small tsu at once" {
  expect keystrokes("tca") == "|t っ|c か| |"
  expect typed("etc.") == "えっc。"
}

test "a long vowel is typed in full, or with a hyphen, a macron or a circumflex" {
  expect typed("toukyou Tōkyō Tôkyô") == "とうきょう とうきょう とうきょう"
  expect typed("okāsan onīsan kūki onēsan") == "おかあさん おにいさん くうき おねえさん"
  expect typed("RA-MEN RĀMEN KÔHÎ ra-men") == "ラーメン ラーメン コーヒー らーめん"
  expect to_kana("Ā Ī Ū Ē Ō", :hiragana) == "ああ いい うう ええ おう"
  expect to_kana("sūpā", :katakana) == "スーパー"
  expect typed("konnō n- k- wyā") == "こんのう んー kー wyああ"
}

test "a backslash keeps the next letter as it is" {
  expect typed(`\TSHATSU \a\-\ō\\ n\a`) == `Tシャツ a-ō\ んa`
  expect typed(`\1 \あ \`) == `\1 \あ \`
  expect typed(`C:\data`) == "C:dあた"
  expect keystrokes(`\ka`) == `|\ k| あ| |`
}

// The keys . , ? and !, and numbers.
test to_kana {
  "hai,soudesu.", :by_case     => "はい、そうです。"
  "hontou? hai!", :by_case     => "ほんとう？ はい！"
  "ra-men!", :katakana         => "ラーメン！"
  "hai,1,000endesu.", :by_case => "はい、1,000えんです。"
  "honn,", :by_case            => "ほん、"

  // A full stop or a comma stays straight after a digit, and nowhere else.
  "3.14", :by_case             => "3.14"
  "1,000en", :by_case          => "1,000えん"
  "3ji.", :by_case             => "3じ。"
  "3!", :by_case               => "3！"
  "3..", :by_case              => "3.。"
  "3n. 3k, 3 . .5", :by_case   => "3ん。 3k、 3 。 。5"
  `k3.1 \3,1 3\.1`, :by_case   => `k3.1 \3,1 3.1`
  "３.１４", :by_case          => "３。１４"

  // So does a hyphen.
  "090-1234", :by_case         => "090-1234"
  "2027-01-07", :by_case       => "2027-01-07"
  "3--", :by_case              => "3-ー"
  "3ji-", :by_case             => "3じー"
  "3k-", :by_case              => "3kー"
  "-5", :by_case               => "ー5"
  "３-４", :by_case            => "３ー４"

  // A backslash types a key as itself.
  `desu\.`, :by_case           => "です."
  `\?\!\,`, :by_case           => "?!,"
  `a\\.`, :by_case             => `あ\。`
  `[a]\:`, :by_case            => `[あ]\:`
}

test "each key types its mark in every script, and no other punctuation changes" {
  expect to_kana(".,?! 。、？！｡､・「」;/", each(Script.all)) == "。、？！ 。、？！｡､・「」;/"
}

test "a mark is settled at once, after whatever was pending" {
  (earlier, key, settled) = each(("hon", ".", "ん。"), ("k", "?", "k？"), ("ny", "!", "んy！"))
  var converter = Converter.new()
  _ = converter.feed(earlier)
  expect converter.feed(key) == Progress { settled, pending: "" }
}
