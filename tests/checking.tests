import kana { Strictness, Verdict, check, to_katakana }
import ./keyboard { syllables }

fn strictly_and_loosely(letters: Str, text: Str) -> (Verdict, Verdict) {
  (check(letters, text, :strict), check(letters, text, :loose))
}

// Returns none if it matters how strict the check is.
fn either_way(letters: Str, text: Str) -> Verdict? {
  (strict, loose) = strictly_and_loosely(letters, text)
  if strict == loose { strict } else { none }
}

test either_way {
  // A syllable is its keys, whole or a kana at a time, or its spelling in any style.
  "tsuzuku", "つづく"                      => :match
  "tuduku", "つづく"                       => :match
  "TsuDZUcu", "ツヅク"                     => :match
  "tuduku", "つずく"                       => :wrong
  "kyo", "きょ"                            => :match
  "kilyo", "きょ"                          => :match
  "kiyo", "きょ"                           => :wrong
  "yo", "ょ"                               => :match
  "swa", "すぁ"                            => :match
  "sua", "すぁ"                            => :match
  "pa-thi-", "パーティー"                  => :match
  "pa-chi-", "パーティー"                  => :wrong

  "", ""                                   => :match
  "a", ""                                  => :wrong
  "", "とうきょう"                         => :unfinished
  "touky", "とうきょう"                    => :unfinished
  "touki", "とうきょう"                    => :unfinished
  "toukyou", "とうきょう"                  => :match
  "toukyouto", "とうきょう"                => :wrong

  // A long vowel is its kana, or doubled, or has a macron or a circumflex.
  "Tōkyô", "とうきょう"                    => :match
  "tookyoo", "とうきょう"                  => :match
  "TŌKIXYÔ", "とうきょう"                  => :match
  "pātī", "パーティー"                     => :match
  "paatii", "パーティー"                   => :match
  "nīgata", "にいがた"                     => :match
  "swā", "すぁー"                          => :match
  "towha", "とうぁ"                        => :match
  "東京tawā", "東京タワー"                 => :match
  "tōkyōtawā", "東京タワー"                => :wrong

  // It's long just where Kunrei writes it so.
  "obāsan", "おばさん"                     => :wrong
  "konorenji", "このオレンジ"              => :wrong
  "sē", "せい"                             => :wrong
  "wō", "をう"                             => :wrong
  "ōu", "おおう"                           => :match
  "nē-", "ねぇー"                          => :match
  "merinoūru", "メリノウール"              => :match
  "merinō-ru", "メリノウール"              => :wrong

  // Or where Kunrei would, if the text began at that syllable. No kana is in two long vowels.
  "oō", "おおう"                           => :match
  "Hoshi no Ōjisama", "ほしのおうじさま"   => :match
  "hoshinoōjisama", "ほしのおうじさま"     => :match
  "hoshinōujisama", "ほしのおうじさま"     => :match
  "hoshinō ujisama", "ほしのおうじさま"    => :match
  "hoshinōōjisama", "ほしのおうじさま"     => :wrong
  "hoshinojisama", "ほしのおうじさま"      => :wrong
  "kono ōkina", "このおおきな"             => :match
  "Kyōto Ōsaka", "きょうとおおさか"        => :match
  "neē", "ねぇー"                          => :match
  "kyī", "きぃー"                          => :match

  // ん.
  "kon'ya", "こんや"                       => :match
  "kon’ya", "こんや"                       => :match
  "konnya", "こんや"                       => :match
  "shimbun", "しんぶん"                    => :match
  "sinbunn", "しんぶん"                    => :match
  "shim", "しんぶん"                       => :unfinished
  "shimbum", "しんぶん"                    => :wrong
  "kom", "こんや"                          => :wrong
  "kin'en", "きねん"                       => :wrong
  "kin", "きんえん"                        => :unfinished
  "kin'en", "きんえん"                     => :match
  "kinnen", "きんえん"                     => :match
  "kin en", "きんえん"                     => :match
  "kin・en", "きんえん"                    => :match
  "kin'ō", "きんおう"                      => :match
  "kin ō", "きんおう"                      => :match
  "kiんen", "きんえん"                     => :match
  "kinえん", "きんえん"                    => :match
  "konnyaku", "こんやく"                   => :match
  "nihon e", "にほんへ"                    => :match
  "nihonhe", "にほんへ"                    => :match
  "honwo", "ほんを"                        => :match
  "hona", "ほんa"                          => :match
  "nyya", "んっや"                         => :match

  // っ.
  "matcha", "まっちゃ"                     => :match
  "maccha", "まっちゃ"                     => :match
  "maxtsutya", "まっちゃ"                  => :match
  "mactya", "まっちゃ"                     => :wrong
  "waffuru", "ワッフル"                    => :match
  "wahhuru", "ワッフル"                    => :match
  "wahfuru", "ワッフル"                    => :wrong
  "kit", "きって"                          => :unfinished
  "kik", "きって"                          => :wrong
  "kite", "きって"                         => :wrong
  "ki'te", "きって"                        => :wrong
  "a", "あっ"                              => :match
  "a'", "あっ"                             => :match
  "a’", "あっ"                             => :match
  "at", "あっ"                             => :wrong
  "o", "っを"                              => :match
  "wwo", "っを"                            => :match
  "kkka", "っっか"                         => :match
  "'kka", "っっか"                         => :match
  "x", "っっ"                              => :unfinished

  // は and へ.
  "konnichiwa", "こんにちは"               => :match
  "gowan", "ごはん"                        => :match
  "ekie", "えきへ"                         => :match
  "mawā", "まはあ"                         => :match
  "wana", "はな"                           => :wrong
  "eya", "へや"                            => :wrong
  " wana", " はな"                         => :wrong
  "gowan", "ゴハン"                        => :wrong

  // What's ignored.
  "watashi wa gakusei", "わたしはがくせい" => :match
  "watashi ", "わたしはがくせい"           => :unfinished
  "jon sumisu", "ジョン・スミス"           => :match
  "・jonsumisu\u{3000}", "ｼﾞｮﾝ･ｽﾐｽ"        => :match
  "kono umi", "このうみ"                   => :match
  "kit te", "きって"                       => :match
  "a te", "あっ て"                        => :match
  "atte", "あっ て"                        => :match
  "shimbun", "しん ぶん"                   => :match
  "", "\u{3000}・"                         => :match
  " ", "すし"                              => :unfinished
  "k a", "か"                              => :wrong
  "ki xyo", "きょ"                         => :wrong
  "ki ", "きょ"                            => :wrong
  "kyo", "き ょ"                           => :wrong
  "tō", "と う"                            => :wrong
  "a\\-i", "あ-い"                         => :match

  // Marks and half-width forms.
  "gaido", "ｶﾞｲﾄﾞ"                         => :match
  "がいど", "ｶﾞｲﾄﾞ"                        => :match
  "ｶﾞｲﾄﾞ", "がいど"                        => :match
  "ｶ", "がいど"                            => :unfinished
  "か", "がいど"                           => :wrong
  "ka", "ｶﾞｲﾄﾞ"                            => :wrong
  "ga", "か゛"                             => :match
  "ka゛", "か゛"                           => :match
  "は゜", "はﾟ"                            => :match
  "か゛", "が"                             => :wrong
  "isuzu", "いすゞ"                        => :match
  "いすず", "いすゞ"                       => :match
  "イスヾ", "いすゞ"                       => :match
  "kikyo", "きゝょ"                        => :match

  // Other characters.
  "tshatsu", "Tシャツ"                     => :match
  "\\TSHATSU", "Tシャツ"                   => :match
  "\\", "Tシャツ"                          => :unfinished
  "\\東", "東"                             => :wrong
  "CAFÉ", "café"                           => :match
  "МОСКВА", "Москва"                       => :match
  "istanbul", "İstanbul"                   => :wrong
  "STRASSE", "straße"                      => :wrong
  "let's go", "Let's Go"                   => :match
  "let’s go", "Let's Go"                   => :wrong
  "t", "Ｔ"                                => :wrong
  "｡", "。"                                => :match
  "。", "｡"                                => :match
  "東京tawa-", "東京タワー"                => :match
  "toukyoutawa-", "東京タワー"             => :wrong
}

test strictly_and_loosely {
  "tokyo", "とうきょう"              => (:wrong, :match)
  "tohkyoh", "とうきょう"            => (:wrong, :match)
  "toukyo", "とうきょう"             => (:unfinished, :match)
  "obasan", "おばあさん"             => (:wrong, :match)
  "Shin-Osaka", "しんおおさか"       => (:wrong, :match)
  "bi-ru", "ビル"                    => (:wrong, :match)
  "ai", "あ-い"                      => (:wrong, :match)
  "a- -n", "あーーん"                => (:match, :match)
  "a---n", "あーーん"                => (:wrong, :match)
  "k-a", "か"                        => (:wrong, :wrong)
  "ビル", "ビール"                   => (:wrong, :match)
  "kouhi", "コーヒー"                => (:wrong, :match)
  "ousaka", "おおさか"               => (:wrong, :match)
  "kuhki", "くうき"                  => (:wrong, :wrong)
  "ne", "ねぇー"                     => (:unfinished, :unfinished)

  // Strictly, a single n isn't ん just before the vowel or y of a kana.
  "kinen", "きんえん"                => (:wrong, :match)
  "kine", "きんえん"                 => (:wrong, :unfinished)
  "kinen", "きん えん"               => (:wrong, :match)
  "kin-en", "きんえん"               => (:wrong, :match)
  "kinō", "きんおう"                 => (:wrong, :match)
  "tani", "たんい"                   => (:wrong, :match)
  "tany", "たんい"                   => (:wrong, :unfinished)
  "konya", "こんや"                  => (:wrong, :match)
  "nihone", "にほんへ"               => (:wrong, :match)
  "KENŌ", "ｹﾝｵｳ"                     => (:wrong, :match)
  "na", "んっあ"                     => (:wrong, :match)
  "nyi", "んっい"                    => (:wrong, :match)

  // Loosely, the letters may leave out the text's marks.
  "hai", "はい。"                    => (:unfinished, :match)
  "hai sou desu", "はい、そうです。" => (:wrong, :match)
  "hai,soudesu.", "はい、そうです。" => (:match, :match)
  "hai soudesu.", "はい、そうです。" => (:wrong, :match)
  "jon sumisu", "ジョン＝スミス"     => (:wrong, :match)
  "haisou", "｢ﾊｲ､ｿｳ｣"                => (:wrong, :match)
  "e?", "え！？"                     => (:wrong, :match)

  // A mark that's left out counts as a space does.
  "wana", "「はな」"                 => (:wrong, :wrong)
  "nō", "の、お"                     => (:wrong, :wrong)
  "atte", "あっ、て"                 => (:wrong, :match)
  "shimbun", "しん「ぶん」"          => (:wrong, :match)

  // The letters can't add a mark, or leave out other punctuation.
  "hai.", "はい"                     => (:wrong, :wrong)
  "hai=", "はい＝"                   => (:wrong, :wrong)
  "314", "3.14"                      => (:wrong, :wrong)
  "hai", "『はい』"                  => (:wrong, :wrong)
}

test "loosely, a long vowel after the same vowel may be short or have an h" {
  letters = each("hoshi no ojisama", "hoshi no ohjisama")
  expect strictly_and_loosely(letters, "ほしのおうじさま") == (:wrong, :match)
}

test "all the keys that type a syllable match it, in either set" {
  for letters, hiragana in syllables {
    expect (letters, check(letters, hiragana, :strict)) == (letters, :match)
    expect (letters, check(letters, to_katakana(hiragana), :strict)) == (letters, :match)
  }
}

test "some keys that type a word don't match it" {
  expect kana.to_kana("konn'ya") == "こんや"
  expect either_way("konn'ya", "こんや") == :wrong
}

test "a key matches its mark, and the mark still matches itself" {
  strictness = each(Strictness.all)
  expect check("hai, sōdesu.", "はい、そうです。", strictness) == :match
  expect check("hai、sōdesu。", "はい、そうです。", strictness) == :match
  expect check("hai,sō.", "ﾊｲ､ｿｳ｡", strictness) == :match
  expect check("honto!?", "ホント！？", strictness) == :match
  expect check("3.", "3。", strictness) == :match
  expect check("hai.", "はい.", strictness) == :match
  expect check(`hai\.`, "はい.", strictness) == :match
}

test "a mark in the letters isn't ignored, and a mark matches no other mark's key" {
  strictness = each(Strictness.all)
  expect check("hai,", "はい。", strictness) == :wrong
  expect check("hai.", "はい", strictness) == :wrong
  expect check(`hai\.`, "はい。", strictness) == :wrong
  expect check("hai。", "はい.", strictness) == :wrong
}
